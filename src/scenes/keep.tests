// What --keep protects, in a survey, in setting aside and in a restore.
import server/scenarios { CommandResult, read_file, run_command, wait }
import ./support/commands {
  Age, expect_refusal, export_paths, htaccess, keeping, long_ago, restoring, setting_aside,
}
import ./support/faults { expect_faults_to_be_reported }
import ./support/photos { Photo, Shield, model_shield }
import ./support/reports { families, kept, lines, moves, orphans, verdicts }
import ./support/shop { deny, disk_changes, files_in, hold, link, upload, with_shop }

const one_review: List<Str> = ["2019/a.jpg", "2019/thumbs/a_200.jpg"]
const review_lines: List<Text> = ["2019/a.jpg referenced 1", "2019/thumbs/a_200.jpg thumbnail 1"]
const placeholder: List<Str> = ["placeholder.png", "thumbs/placeholder_200.jpg"]
const large = `thumbs/{name}_800.jpg`

fn no_match(pattern: Str) -> Text { "upload-survey: warning: --keep {pattern} matches no file\n" }

test "a file that matches --keep is protected whatever its age, among the other kept files"
    with scenarios {
  age = each(Age.all)
  with_shop(one_review + [".htaccess", "2019/.htaccess", "2019/b.jpg"], () => {
    run = run_command(keeping(age.arguments(["2019/a.jpg"]), [htaccess]))
    expect run.stdout.lines()[1..3] == [
      `{"kind":"file","verdict":"protected","path":".htaccess","pattern":"{dir/}.htaccess"}`,
      `{"kind":"file","verdict":"protected","path":"2019/.htaccess","pattern":"{dir/}.htaccess"}`,
    ]
    expect kept(run)[2..] == review_lines and families(run) == age.strays(["2019/b.jpg"])
    expect run.stdout.contains(`"files":{"protected":2,"referenced":1,"thumbnail":1},`)
    expect run.exit_code == (if age == :older { 1 } else { 0 }) and run.stderr == ""
  })
}

test "a pattern has to match the whole path, and case counts" with scenarios {
  age = each(Age.all)
  strays: List<Str> = ["2019/index.html", "index.html.bak", "old/INDEX.HTML"]
  with_shop(one_review + strays + ["index.html"], () => {
    run = run_command(keeping(age.arguments(["2019/a.jpg"]), ["index.html"]))
    expect kept(run) == review_lines + ["index.html protected index.html"]
    expect families(run) == age.strays(strays)
  })
}

test "a protected file's line gives the first pattern that matches" with scenarios {
  age = each(Age.all)
  (in_tmp, partial) = (`tmp/{dir/}{name}`, `{dir/}{name}.part`)
  with_shop(one_review + ["c.part", "tmp/7/1.part", "tmp/lock", "tmp2/lock"], () => {
    run = run_command(keeping(age.arguments(["2019/a.jpg"]), [in_tmp, partial]))
    expect kept(run)
      == review_lines + [
        "c.part protected {partial}",
        "tmp/7/1.part protected {in_tmp}",
        "tmp/lock protected {in_tmp}",
      ]
    expect families(run) == age.strays(["tmp2/lock"])
  })
}

test "a protected file's line gives its own first pattern, or else its cluster's" with scenarios {
  with_shop(placeholder + ["index.html", "thumbs/placeholder_800.jpg"], () => {
    patterns: List<Str> = ["index.html", large, "placeholder.png"]
    expect kept(run_command(keeping(each(Age.all).arguments([]), patterns))) == [
      "index.html protected index.html",
      "placeholder.png protected placeholder.png",
      "thumbs/placeholder_200.jpg protected {large}",
      "thumbs/placeholder_800.jpg protected {large}",
    ]
  })
}

test "a file that matches --keep but is kept anyway has its usual line" with scenarios {
  (age, anything) = (each(Age.all), `{dir/}{name}`)
  with_shop(one_review + ["2019/c.jpg", "linked.jpg", "robots.txt"], () => {
    link("latest.jpg", "linked.jpg")
    run = run_command(keeping(age.arguments(["2019/a.jpg", "2019/C.JPG"]), [anything]))
    expect kept(run) == [
      "2019/a.jpg referenced 1",
      "2019/c.jpg lookalike 2",
      "2019/thumbs/a_200.jpg thumbnail 1",
      "linked.jpg behind_link latest.jpg",
      "robots.txt protected {anything}",
    ]
    expect families(run).is_empty() and run.exit_code == 1
  })
}

test "a pattern is read like a side of a rule, and reported as it was typed" with scenarios {
  (file, pattern, reported) = each(
    ("a b", " a b ", `" a b "`),
    ("#a#", "#a#", `"#a#"`),
    ("caf\u{10fee9}", "caf\u{10fee9}", `{"hex":"636166e9"}`),
  )
  with_shop([file], () => {
    run = run_command(keeping(export_paths([]), [pattern]))
    expect run.stdout.contains(`"pattern":` + reported) and run.exit_code == 0
  })
}

test "a pattern that a rule couldn't have is refused, and nothing moves" with scenarios {
  with_shop(one_review + ["b.jpg"], () => {
    hold([".htaccess", "2019/b.jpg"])
    arguments = each(setting_aside(["2019/a.jpg"]), "{restoring(["2019/a.jpg"])} --all")
    changes = disk_changes()
    for pattern in [
      "tmp/",
      "",
      " ",
      "/a",
      "../a",
      `{a`,
      `{a}{a}`,
      `{a:digit}`,
      `x{dir/}a`,
      "a -> b",
      "a # mine",
      "a\nb",
    ] {
      expect_refusal(keeping(arguments, [htaccess, pattern]), "--keep")
    }

    expect disk_changes() == changes
  })
}

test "a pattern that matches no regular file gets a warning, which changes nothing else"
    with scenarios {
  (age, pattern) = (each(Age.all), each("*.html", "2019", "broken", "held.jpg"))
  with_shop(one_review + ["index.html"], () => {
    hold(["held.jpg"])
    link("broken", "nowhere")
    arguments = age.arguments(["2019/a.jpg"])
    plain = run_command(arguments)
    expect run_command(keeping(arguments, [pattern]))
      == CommandResult { ..plain, stderr: no_match(pattern) }

    run = run_command(keeping("{arguments} --rows 1 --set-aside hold", [pattern]))
    expect run.stderr == no_match(pattern) and run.exit_code == plain.exit_code
    expect moves(run) == if age == :older { ["set_aside index.html"] } else { [] }
  })
}

test "--keep protects the cluster of each match, and changes no more" (
  older: List<Photo>,
  newer: List<Photo>,
  recorded: List<Photo>,
  shields: List<Shield>,
) with scenarios {
  with_shop(older.map(photo => photo.path), () => {
    arguments = "{export_paths(recorded.map(photo => photo.path))} --settle 0s"
    for photo in newer { upload(photo.path) }
    plain = run_command(arguments)
    var expected_kept = kept(plain), expected_families = List<Text>()
    for family in lines(plain, "family") {
      protected = Photo.all.filter(photo => family.paths().has(photo.path)).filter_map(photo => {
        shield = try model_shield(shields, photo, older + newer)
        "{photo.path} protected {shield.pattern}"
      })

      if protected.is_empty() { expected_families.push(family.phrase()) }
      expected_kept.append(protected)
    }

    run = run_command(keeping(arguments, shields.map(shield => shield.pattern)))
    expect kept(run) == expected_kept.sorted() and families(run) == expected_families
    expect verdicts(run, "record") == verdicts(plain, "record")

    unused =
      shields.filter(shield => not (older + newer).any(photo => shield.paths.has(photo.path)))
    expect run.stderr == plain.stderr + unused.map(shield => no_match(shield.pattern)).join("")

    is_healthy = orphans(run).is_empty() and recorded.all(photo => (older + newer).has(photo))
    expect run.exit_code == if is_healthy { 0 } else { 1 }
  })
}

test "a recent file protects the old files of its cluster" with scenarios {
  (protected, other) = each(("a.jpg", "thumbs/a_9.jpg"), ("thumbs/a_9.jpg", "a.jpg"))
  with_shop([other], () => {
    arguments = setting_aside([])
    upload(protected)
    run = run_command(keeping(arguments, [protected]))
    expect kept(run).has("{other} protected {protected}") and families(run).is_empty()
    expect files_in("hold").is_empty()
  })
}

test "a protected file still joins a cluster together" with scenarios {
  with_shop(["a.jpg", "thumbs/a_9.jpg"], () => {
    arguments = export_paths([])
    upload("a.png")
    expect kept(run_command(keeping(arguments, ["thumbs/a_9.jpg"])))
      == ["a.jpg", "a.png", "thumbs/a_9.jpg"].map(path => "{path} protected thumbs/a_9.jpg")
  })
}

test "a thumbnail that matches protects its original, and its other sizes even if that's lost"
    with scenarios {
  age = each(Age.all)
  protected: List<Str> = [
    "b.jpg", "thumbs/b_200.jpg", "thumbs/b_800.jpg", "thumbs/lost_200.jpg", "thumbs/lost_800.jpg",
  ]
  with_shop(one_review + protected + ["c.jpg", "thumbs/c_200.jpg"], () => {
    run = run_command(keeping(age.arguments(["2019/a.jpg"]), [large]))
    expect kept(run) == review_lines + protected.map(path => "{path} protected {large}")
    expect families(run) == ["{age.stray} c.jpg{age.doubt} thumbs/c_200.jpg{age.doubt}"]
  })
}

test "a match that a record keeps still protects what its thumbnails join to it" with scenarios {
  (age, pattern) = (each(Age.all), `{name}.jpg`)
  with_shop(["a.jpg", "a.png", "b.jpg", "b.png", "thumbs/a_200.jpg"], () => {
    run = run_command(keeping(age.arguments(["a.jpg", "b.jpg"]), [pattern]))
    expect kept(run) == [
      "a.jpg referenced 1",
      "a.png protected {pattern}",
      "b.jpg referenced 2",
      "thumbs/a_200.jpg thumbnail 1",
    ]
    expect families(run) == age.strays(["b.png"])
  })
}

test "a protected file that can't be looked at again is reported, and nothing is set aside"
    with scenarios {
  with_shop([".htaccess", "a.jpg", "b.jpg", "thumbs/a_9.jpg"], () => {
    arguments = keeping("{setting_aside(["lost.jpg"])} --settle 30s", [htaccess, "a.jpg"])
    process = scenarios.start_command(arguments)
    wait(10s)
    denied = each(".htaccess", "a.jpg", "thumbs/a_9.jpg")
    deny(denied)
    expect process.wait_for_exit(1m) == 3 and files_in("hold").is_empty()

    run = CommandResult { stdout: process.stdout() }
    expect run.stdout.contains(`{"kind":"unreadable","path":"` + denied + `","error":`)
    expect kept(run) == [
      ".htaccess protected {htaccess}",
      "a.jpg protected a.jpg",
      "thumbs/a_9.jpg protected a.jpg",
    ]
    expect families(run) == ["abandoned b.jpg"]
  })
}

test "a fault in looking at a protected file is reported" with scenarios {
  with_shop(["a.jpg", "b.jpg", "thumbs/a_9.jpg", "x/.htaccess"], () => {
    expect_faults_to_be_reported(keeping(export_paths(["a.jpg"]), [htaccess]))
  })
}

test "a protected file isn't set aside, though the rest of its folder is" with scenarios {
  with_shop([".htaccess", "blank.png", "thumbs/blank_9.jpg", "x/.htaccess", "x/b.jpg"], () => {
    arguments = keeping(setting_aside([]), [htaccess, "blank.png"])
    expect moves(run_command(arguments)) == ["set_aside x/b.jpg"]
    expect files_in("up") == [".htaccess", "blank.png", "thumbs/blank_9.jpg", "x/.htaccess"]
  })
}

test "a match keeps its whole cluster from being set aside" with scenarios {
  pattern = each(placeholder)
  with_shop(placeholder + ["b.jpg"], () => {
    run = run_command(keeping(setting_aside([]), [pattern]))
    expect kept(run) == placeholder.map(path => "{path} protected {pattern}")
    expect moves(run) == ["set_aside b.jpg"]
  })
}

test "a restore puts back the files that match --keep, without --all" with scenarios {
  with_shop(one_review, () => {
    hold([".htaccess", "2019/b.jpg"])
    run = run_command(keeping("{restoring(["2019/a.jpg"])} {each("", long_ago)}", [htaccess]))
    expect kept(run) == [".htaccess protected {htaccess}"] + review_lines
    expect moves(run) == ["restored .htaccess", "held 2019/b.jpg"]
    expect run.stdout.ends_with(`"moves":{"restored":1,"held":1},"bytes_moved":3}` + "\n")
    expect run.exit_code == 0 and run.stderr == ""
  })
}

test "a match isn't restored over the tree's own file, and the restore is then incomplete"
    with scenarios {
  with_shop(one_review + [".htaccess"], () => {
    hold([".htaccess", "2019/.htaccess"])
    run = run_command(keeping("{restoring(["2019/a.jpg"])} {long_ago}", [htaccess]))
    expect kept(run)
      == [".htaccess protected {htaccess}", "2019/.htaccess protected {htaccess}"] + review_lines
    expect moves(run) == ["taken .htaccess", "restored 2019/.htaccess"]
    expect run.exit_code == 3 and read_file("up/.htaccess") == "jpg"
  })
}

test "a file that matches brings its family back, and protects it" with scenarios {
  with_shop([], () => {
    hold(["blank.png", "thumbs/blank_9.jpg"])
    run = run_command(keeping(restoring([]), ["blank.png"]))
    expect moves(run) == ["restored blank.png thumbs/blank_9.jpg"]
    expect verdicts(run, "file") == ["protected", "protected"] and run.exit_code == 0
  })
}

test "a restore wants a family that would join a match in the tree" with scenarios {
  (in_tree, in_holding) = each((placeholder[0], placeholder[1]), (placeholder[1], placeholder[0]))
  with_shop([in_tree], () => {
    hold([in_holding, "b.jpg"])
    run = run_command(keeping(restoring([]), [in_tree]))
    expect moves(run) == ["held b.jpg", "restored {in_holding}"] and run.exit_code == 0
  })
}

test "a file that only shares its stem with a match stays in DIR" with scenarios {
  with_shop(["index.html", "thumbs/placeholder_800.jpg"], () => {
    hold(placeholder + ["index.jpg"])
    run = run_command(keeping(restoring([]), [large, "index.html"]))
    expect moves(run) == ["held index.jpg", "restored placeholder.png thumbs/placeholder_200.jpg"]
    expect kept(run).has("placeholder.png protected {large}") and run.exit_code == 0
  })
}

test "a match's family stays whole in DIR if one member's place is taken" with scenarios {
  with_shop(placeholder, () => {
    hold(["thumbs/placeholder_200.jpg", "thumbs/placeholder_800.jpg"])
    run = run_command(keeping(restoring([]), ["placeholder.png"]))
    expect moves(run) == ["taken thumbs/placeholder_200.jpg thumbs/placeholder_800.jpg"]
    expect run.exit_code == 3
  })
}
