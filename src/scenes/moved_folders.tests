// Folders that someone moves once the export has begun, whose old files would pass for orphans.
import server/scenarios { run_command, wait, write_file }
import ./support/commands { cdn, export_paths, export_while, htaccess, keeping }
import ./support/faults { for_each_disk_call }
import ./support/reports { families, kept, orphans }
import ./support/shop { files_in, hard_link, hold, move, upload, with_shop }

// Runs a scene in which the export caught the move of x to w, and DIR has files for w and for y.
fn with_moved_folder(held_for_w: Str, scene: fn(Str)) {
  with_shop(["x/a.jpg", "x/b.jpg", "y/c.jpg", "y/d.jpg"], () => {
    hold([held_for_w, "y/.htaccess"])
    arguments = export_while(["w/a.jpg", "y/c.jpg"], () => move("up/x", "up/w"))
    scene(keeping("{arguments} --restore hold", [htaccess]))
  })
}

test "an old file whose folder is moved isn't an orphan, even if an upload then lands there"
    with scenarios {
  with_shop(["pending/7/x/a.jpg", "approved/6/b.jpg"], () => {
    arguments = export_paths(["pending/7/x/a.jpg"])
    move("up/pending/7", "up/approved/7")
    expected: List<Text> = [
      "abandoned approved/6/b.jpg",
      "too_recent approved/7/x/a.jpg:maybe_moved",
    ]
    expect families(run_command(arguments)) == expected

    upload("approved/7/y.jpg")
    expect families(run_command(arguments)) == expected + ["too_recent approved/7/y.jpg:changed"]
  })
}

test "only an old file that a record leads to shows that its folder wasn't moved" with scenarios {
  with_shop(["a.jpg", "pending/7/b.jpg", "approved/6/c.jpg", "pending/7/d.jpg"], () => {
    // The export has a new file, a misspelled one or one in another folder, near the new path.
    recorded = each("approved/7/new.jpg", "approved/7/D.JPG", "approved/6/c.jpg")
    arguments = export_while([recorded], () => {
      move("up/pending/7", "up/approved/7")
      upload("approved/7/new.jpg")
    })

    expect families(run_command(arguments)).has("too_recent approved/7/b.jpg:maybe_moved")
  })
}

test "a hard link moves with its folder, so it doesn't show that the folder wasn't moved"
    with scenarios {
  with_shop(["approved/6/a.jpg", "pending/7/b.jpg", "pending/7/thumbs/a_9.jpg"], () => {
    hard_link("pending/7/a.jpg", "approved/6/a.jpg")
    wait(1h)
    arguments = export_paths(["approved/6/a.jpg"])
    move("up/pending/7", "up/approved/7")
    upload("approved/7/new.jpg")
    run = run_command(arguments)
    expect kept(run) == [
      "approved/6/a.jpg referenced 1",
      "approved/7/a.jpg referenced 1",
      "approved/7/thumbs/a_9.jpg thumbnail 1",
    ]
    expect families(run)
      == ["too_recent approved/7/b.jpg:maybe_moved", "too_recent approved/7/new.jpg:changed"]
  })
}

test "an export that caught a move halfway doesn't make an orphan of a recorded file"
    with scenarios {
  with_shop(["pending/7/a.jpg", "pending/7/b.jpg", "live/8/c.jpg", "live/8/d.jpg"], () => {
    arguments = export_while(["pending/7/a.jpg", "live/7/b.jpg", "live/8/c.jpg"], () => {
      move("up/pending/7", "up/live/7")
      upload("live/7/new.jpg")
      upload("live/8/new.jpg")
    })

    expect families(run_command(arguments)) == [
      "too_recent live/7/a.jpg:maybe_moved",
      "too_recent live/7/new.jpg:changed",
      "abandoned live/8/d.jpg",
      "too_recent live/8/new.jpg:changed",
    ]
  })
}

test "a folder whose last change was its move is spared, whatever the export has" with scenarios {
  with_shop(["x/y/z/a.jpg", "x/y/z/b.jpg"], () => {
    arguments = export_while(["w/y/z/a.jpg"], () => move("up/x", "up/w"))
    expect families(run_command(arguments)) == ["too_recent w/y/z/b.jpg:maybe_moved"]
  })
}

test "uploads into a folder and its parent don't hide the orphans there" with scenarios {
  with_shop(["a.jpg", "b.jpg", "thumbs/a_9.jpg", "thumbs/b_9.jpg"], () => {
    arguments = export_paths(["a.jpg"])
    upload("c.jpg")
    upload("thumbs/c_9.jpg")
    expect families(run_command(arguments))
      == ["abandoned b.jpg thumbs/b_9.jpg", "too_recent c.jpg:changed thumbs/c_9.jpg:changed"]
  })
}

test "a file that went missing long ago doesn't hide an orphan of the same name in a busy folder"
    with scenarios {
  with_shop(["busy/a.jpg", "busy/b.jpg", "quiet/c.jpg"], () => {
    arguments = export_paths(["busy/a.jpg", "quiet/b.jpg"])
    upload("d.jpg")
    upload("busy/d.jpg")
    expect orphans(run_command(arguments)) == ["busy/b.jpg", "quiet/c.jpg"]
  })
}

test "a URL's photo isn't an orphan if the export caught its folder's move halfway" with scenarios {
  with_shop(["pending/7/a.jpg", "pending/7/b.jpg", "live/c.jpg"], () => {
    arguments = export_while(["{cdn}pending/7/a.jpg#top", "live/7/b.jpg", "live/c.jpg"], () => {
      move("up/pending/7", "up/live/7")
      upload("live/7/new.jpg")
    })

    expect orphans(run_command("{arguments} --prefix {cdn}")).is_empty()
  })
}

test "a photo that's kept by the end of its path still shows that its folder may have moved"
    with scenarios {
  with_shop(["7/a.jpg", "7/b.jpg", "7/c.jpg", "live/d.jpg"], () => {
    arguments = export_while(["7/a.jpg", "live/7/b.jpg", "live/d.jpg"], () => {
      move("up/7", "up/live/7")
      upload("live/7/new.jpg")
    })

    run = run_command(arguments)
    expect kept(run).has("live/7/a.jpg lookalike 1")
    expect families(run)
      == ["too_recent live/7/c.jpg:maybe_moved", "too_recent live/7/new.jpg:changed"]
  })
}

test "a protected file still shows that its folder may have moved, and never that it hasn't"
    with scenarios {
  with_shop(["pending/7/a.jpg", "pending/7/b.jpg", "pending/7/c.jpg", "live/d.jpg"], () => {
    recorded: List<Str> = each(["pending/7/a.jpg", "live/7/b.jpg"], ["live/d.jpg"])
    arguments = export_while(recorded, () => {
      move("up/pending/7", "up/live/7")
      upload("live/7/new.jpg")
    })

    run = run_command(keeping(arguments, [`{dir/}a.jpg`]))
    expect families(run).has("too_recent live/7/c.jpg:maybe_moved")
  })
}

test "restoring a protected file doesn't hide its folder's move" with scenarios {
  with_moved_folder(each("w/.htaccess", "w/new/.htaccess"), arguments => {
    expect families(run_command(arguments))
      == ["too_recent w/b.jpg:maybe_moved", "abandoned y/d.jpg"]
    expect files_in("hold").is_empty()
  })
}

test "no fault in restoring a protected file hides its folder's move, or goes unreported"
    with scenarios {
  for_each_disk_call((edit fault) => {
    with_moved_folder("w/.htaccess", arguments => {
      run = fault.run(arguments)
      expect orphans(run).all(path => path == "y/d.jpg")
      if run.exit_code < 2 {
        expect files_in("hold").is_empty() and orphans(run) == ["y/d.jpg"]
      }
    })
  })
}

// README.md gives this as a limit.
test "a move is missed if its lost file is only found by dropping the record's leading folders"
    with scenarios {
  with_shop(["old/7/a.jpg", "old/7/b.jpg", "old/7/c.jpg"], () => {
    arguments = export_while(["old/7/a.jpg", "7/b.jpg"], () => {
      move("up/old/7", "up/7")
      upload("7/new.jpg")
    })

    run = run_command(arguments)
    expect kept(run) == ["7/a.jpg lookalike 1", "7/b.jpg referenced 2"]
    expect families(run) == ["abandoned 7/c.jpg", "too_recent 7/new.jpg:changed"]
  })
}

// README.md gives this as a limit.
test "a relative hides its folder's move under a rule that drops folders" with scenarios {
  with_shop(["live/b.jpg", "old/7/a.jpg", "old/7/c.jpg", "thumbs/a_9.jpg"], () => {
    write_file("rules", `{dir/}{name}.jpg -> thumbs/{name}_{width:digits}.jpg`)
    arguments = export_while(["thumbs/a_9.jpg", "live/b.jpg"], () => {
      move("up/old/7", "up/live/7")
      upload("live/7/new.jpg")
    })

    run = run_command(arguments)
    expect kept(run).has("live/7/a.jpg relative 1")
    expect families(run) == ["abandoned live/7/c.jpg", "too_recent live/7/new.jpg:changed"]
  })
}
