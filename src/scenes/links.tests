// Records that lead through links, what a link keeps by itself, and links in a restore.
import server/scenarios { main_host, run_command, wait, write_file }
import ./support/commands { Age, cdn, export_paths, restoring }
import ./support/reports { families, kept, moves, orphans, verdicts }
import ./support/shop { hard_link, hold, link, make_folder, move, upload, with_shop }

// Ways for a record to lead to store/2019/a.jpg, by one link or by two.
table Route | recorded: Str    | link: Str     | target: Str {
  file      | "b.jpg"          | "b.jpg"       | "store/2019/a.jpg"
  upward    | "x/b.jpg"        | "x/b.jpg"     | "../store/2019/a.jpg"
  sideways  | "store/b.jpg"    | "store/b.jpg" | "2019/a.jpg"
  absolute  | "x/b.jpg"        | "x/b.jpg"     | "/here/up/store/2019/a.jpg"
  and_back  | "b.jpg"          | "b.jpg"       | "../up/store/2019/a.jpg"
  folder    | "x/year/a.jpg"   | "x/year"      | "../store/2019"
  above     | "all/2019/a.jpg" | "all"         | "store"
  chain     | "x/b.jpg"        | "x/b.jpg"     | "../latest/a.jpg"
  far_chain | "x/b.jpg"        | "x/b.jpg"     | "/here/up/latest/a.jpg"
}

test "a record's links are followed" with scenarios {
  with_shop(["2019/a.jpg"], () => {
    link("current", "2019")
    link("broken.jpg", "nowhere.jpg")
    run = run_command(export_paths(["current/a.jpg", "broken.jpg", "current/x/lost.jpg"]))
    expect verdicts(run, "record") == ["present", "missing_or_deleted", "missing_or_deleted"]
    expect run.exit_code == 1
    expect run.stdout.contains(`{"kind":"skipped","path":"current"}`)
  })
}

test "a link that loops or leaves the tree isn't a fault, so orphans are still found"
    with scenarios {
  with_shop(["a.jpg"], () => {
    link("odd", each("odd", "../rules"))
    expect run_command(export_paths([])).exit_code == 1

    run = run_command(export_paths(["odd"]))
    expect verdicts(run, "record") == ["unreadable"] and run.stdout.contains(`"error":`)
    expect families(run) == ["abandoned a.jpg"]
    expect run.exit_code == 3
  })
}

test "a file that a record reaches through a link is kept, with its thumbnails" with scenarios {
  with_shop(["2019/a.jpg", "2019/thumbs/a_9.jpg"], () => {
    link("b.jpg", "2019/a.jpg")
    expect kept(run_command(export_paths(["b.jpg"])))
      == ["2019/a.jpg referenced 1", "2019/thumbs/a_9.jpg thumbnail 1"]
  })
}

test "a lost file's thumbnails are kept if a record's link points to it" with scenarios {
  with_shop(["2019/thumbs/a_9.jpg"], () => {
    link("b.jpg", "2019/a.jpg")
    expect kept(run_command(export_paths(["b.jpg"]))) == ["2019/thumbs/a_9.jpg lookalike 1"]
  })
}

test "by whatever links a record leads to a photo, losing it makes no new orphan" with scenarios {
  (route, lost) = (each(Route.all), each("store/2019/a.jpg", "store/2019"))
  thumbnails: List<Str> = ["cache/store/2019/a_9.jpg", "cache/store/2019/other_9.jpg"]
  with_shop(thumbnails + ["store/2019/a.jpg", "x/c.jpg"], () => {
    write_file("rules", `{dir/}{name}.jpg -> cache/{dir/}{name}_{width:digits}.jpg`)
    link("latest", "store/2019")
    link(route.link, route.target)
    wait(1h)
    arguments = export_paths([route.recorded, "x/c.jpg"])
    expect orphans(run_command(arguments)) == ["cache/store/2019/other_9.jpg"]

    move("up/{lost}", "lost")
    expect orphans(run_command(arguments)) == ["cache/store/2019/other_9.jpg"]
  })
}

test "a new file that a record reaches through a link is kept" with scenarios {
  with_shop([], () => {
    upload("2019/a.jpg")
    link("current", "2019")
    run = run_command(export_paths(["current/a.jpg"]))
    expect verdicts(run, "record") == ["appeared"] and kept(run) == ["2019/a.jpg referenced 1"]
  })
}

test "a URL that leads to a broken link keeps the lost photo's thumbnails" with scenarios {
  with_shop(["2019/thumbs/a_9.jpg"], () => {
    link("my cat.jpg", "2019/a.jpg")
    expect kept(Age.older.survey(["{cdn}my%20cat.jpg#top"])) == ["2019/thumbs/a_9.jpg lookalike 1"]
  })
}

test "a record may name a folder by a link, or in another case on a disk that ignores it"
    with scenarios {
  with_shop(["a.jpg", "x/y/b.jpg"], () => {
    main_host().edit_disk(disk => disk.ignores_case = true)
    write_file("elsewhere/readme", "")
    link("out", "../elsewhere")
    link("../elsewhere/back", "../up/x")
    link("../elsewhere/top", "../up")
    run = Age.older.survey([each("X", "out/back"), "out/top"])
    expect verdicts(run, "record") == ["not_a_file", "not_a_file"]
    expect kept(run) == ["x/y/b.jpg lookalike 1"] and families(run) == ["abandoned a.jpg"]
  })
}

test "hard links are each kept by their own record, if they have one" with scenarios {
  with_shop(["a.jpg"], () => {
    for path in ["b.jpg", "c.jpg"] { hard_link(path, "a.jpg") }
    expect kept(run_command(export_paths(["a.jpg", "b.jpg"])))
      == ["a.jpg referenced 1", "b.jpg referenced 2", "c.jpg referenced 1"]
  })
}

test "what a link leads to is kept, since the rules may know it by the link's name" with scenarios {
  with_shop(["a.jpg", "b.jpg", "c.jpg", "cache/v2/a_9.jpg"], () => {
    link("thumbs", "cache/v2")
    link("latest.jpg", "b.jpg")
    run = run_command(export_paths(["a.jpg"]))
    expect kept(run) == [
      "a.jpg referenced 1",
      "b.jpg behind_link latest.jpg",
      "cache/v2/a_9.jpg behind_link thumbs",
    ]
    expect families(run) == ["abandoned c.jpg"]

    link("uploads", ".")
    expect families(run_command(export_paths([]))).is_empty()
  })
}

test "a link to a folder keeps all that's below it, however deep" with scenarios {
  with_shop(["a.jpg", "cache/x/y/b_9.jpg"], () => {
    link("thumbs", "cache")
    expect kept(run_command(export_paths([]))) == ["cache/x/y/b_9.jpg behind_link thumbs"]
  })
}

test "by whatever links a record leads to a photo, it's restored" with scenarios {
  route = each(Route.all)
  with_shop(["x/c.jpg"], () => {
    hold(["store/2019/a.jpg", "store/2019/other.jpg"])
    make_folder("store")
    link("latest", "store/2019")
    link(route.link, route.target)
    run = run_command(restoring([route.recorded]))
    expect moves(run) == ["restored store/2019/a.jpg", "held store/2019/other.jpg"]
    expect verdicts(run, "record") == ["appeared"]
  })
}

test "a record of a folder gets its files back, even if the emptied folder was removed"
    with scenarios {
  with_shop([], () => {
    hold(["reviews/17/1.jpg", "reviews/170/1.jpg"])
    if each(true, false) { make_folder("reviews/17") }
    link("latest", each("reviews/17", "/here/up/reviews/17"))
    link("all", "reviews")
    run = run_command(restoring([each("reviews/17", "latest", "all/17")]))
    expect moves(run) == ["restored reviews/17/1.jpg", "held reviews/170/1.jpg"]
  })
}

test "a hard link to a referenced file is restored, but not what's only behind a link"
    with scenarios {
  with_shop(["a.jpg", "x/c.jpg"], () => {
    hold(["x/d.jpg"])
    hard_link("b.jpg", "a.jpg", top: "hold")
    link("current", "x")
    link("e.jpg", "b.jpg", top: "hold")
    run = run_command(restoring(["a.jpg", "e.jpg"]))
    expect moves(run) == ["restored b.jpg", "held x/d.jpg"]
  })
}

test "a restore follows no link in the tree, and still wants what a record reaches by it"
    with scenarios {
  with_shop(["y/a.jpg"], () => {
    hold(["x/a.jpg", "y/thumbs/a_9.jpg"])
    link("x", "y")
    expect moves(run_command(restoring(["x/a.jpg"])))
      == ["taken x/a.jpg", "restored y/thumbs/a_9.jpg"]
  })
}
