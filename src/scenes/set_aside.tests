// What --set-aside moves, and when it's refused or withheld.
import server/scenarios { main_host, read_file, run_command, wait, write_file }
import ./support/commands { cdn, expect_refusal, long_ago, setting_aside }
import ./support/reports { moves, orphans }
import ./support/shop {
  deny, disk_changes, files_in, hard_link, hold, link, make_folder, upload, usual_rule, with_shop,
}

test "abandoned families are set aside, and reported just before the summary" with scenarios {
  with_shop(["a.jpg", "thumbs/b_9.jpg", "x/c.jpg", "x.jpg", "thumbs/x_9.jpg", "b.jpg"], () => {
    link("odd", "nowhere")
    arguments = setting_aside(["a.jpg"])
    upload("new.jpg")
    changes = disk_changes()
    survey = run_command(arguments.replace(" --set-aside hold", ""))
    expect disk_changes() == changes

    run = run_command(arguments)
    start = `{"kind":"move","verdict":"set_aside","files":[`
    expect run.stdout.lines()
      == survey.stdout.lines().first_items(7) + [
        start + `{"path":"b.jpg","bytes":3},{"path":"thumbs/b_9.jpg","bytes":3}]}`,
        start + `{"path":"thumbs/x_9.jpg","bytes":3},{"path":"x.jpg","bytes":3}]}`,
        start + `{"path":"x/c.jpg","bytes":3}]}`,
        `{"kind":"summary","outcome":"drifted","records":{"present":1},"files":{"referenced":1},`
          + `"families":{"abandoned":3,"too_recent":1},"moves":{"set_aside":3},"bytes_moved":15}`,
      ]
    expect run.exit_code == 1 and run.stderr == ""
    expect files_in("up") == ["a.jpg", "new.jpg"] and files_in("hold") == orphans(survey)
  })
}

test "moves are in the order of their paths' bytes, and not the walk's" with scenarios {
  with_shop(["a/b.jpg", "a.jpg", "thumbs.jpg", "thumbs/thumbs_9.jpg"], () => {
    expect moves(run_command(setting_aside([])))
      == ["set_aside a.jpg", "set_aside a/b.jpg", "set_aside thumbs.jpg thumbs/thumbs_9.jpg"]
  })
}

test "new files aren't set aside, and the summary still ends with the moves" with scenarios {
  with_shop(["a.jpg", "thumbs/a_200.jpg", "new.jpg"], () => {
    hold(["old.jpg"])
    run = run_command("{setting_aside(["a.jpg"])} {long_ago}")
    expect run.stdout.ends_with(`"families":{"too_recent":1},"moves":{},"bytes_moved":0}` + "\n")
    expect run.exit_code == 0 and files_in("hold") == ["old.jpg"]
  })
}

test "nothing is set aside if a rule gets a warning or the survey is incomplete" with scenarios {
  with_shop(["a.jpg", "b.jpg", "locked/c.jpg", "thumbs/a_200.jpg"], () => {
    arguments = "{setting_aside(["a.jpg"])} {each("", long_ago)}"
    reason = each("a rule has a warning", "the survey is incomplete")
    if reason.contains("rule") {
      write_file("rules", usual_rule.replace(`{ext:word}`, "*"))
    } else {
      deny("locked")
    }

    changes = disk_changes()
    run = run_command(arguments)
    expect run.stderr.ends_with("upload-survey: nothing was moved, since {reason}\n")
    expect run.stdout.contains(`"outcome":"incomplete"`) and run.exit_code == 3
    expect run.stdout.ends_with(`"moves":{},"bytes_moved":0}` + "\n") and disk_changes() == changes
  })
}

test "a lost photo behind a signed URL doesn't block a move" with scenarios {
  with_shop(["b.jpg", "thumbs/lost_200.jpg"], () => {
    run = run_command(setting_aside(["{cdn}lost.jpg?signature={"0".repeat(300)}"]))
    expect moves(run) == ["set_aside b.jpg"] and run.exit_code == 1
  })
}

test "a DIR that's no folder, overlaps the tree or is on another disk is refused" with scenarios {
  with_shop(["a.jpg", "thumbs/a_9.jpg", "../disk/b.jpg"], () => {
    arguments = setting_aside([])
    main_host().edit_disk(disk => disk.mount("disk"))
    for (at, target) in [("../in", "up/thumbs"), ("../../tmp/top", "/here"), ("../same", "up")] {
      link(at, target)
    }

    link("../inner", ".")  // The limits trust no link that's in a folder they let the run edit.
    link("out", "../hold")
    changes = disk_changes()
    for dir in ["inner", "up/out"] { expect_refusal("{arguments} --set-aside {dir}", "denied") }
    for dir in ["up", "up/", ".", "hold/../up/thumbs", "in", "/tmp/top", "same"] {
      expect_refusal("{arguments} --set-aside {dir}", "it is the tree, holds it or lies in it")
    }

    expect_refusal("{arguments.replace("up ", "in ")} --set-aside up", "holds it")
    expect_refusal("{arguments} --set-aside disk", "disk: it isn't on the tree's file system")
    expect_refusal("{arguments} --set-aside nowhere", "nowhere: no such file or folder")
    expect_refusal("{arguments} --set-aside rules", "rules: ")
    expect disk_changes() == changes
  })
}

test "setting aside needs --rows, and whatever else is refused moves nothing" with scenarios {
  with_shop(["a.jpg", "b.jpg", "thumbs/a_9.jpg"], () => {
    arguments = setting_aside(["a.jpg"])
    changes = disk_changes()
    expect_refusal(arguments.replace(" --rows 1", ""), "--set-aside needs --rows")
    expect_refusal("{arguments} --rows 2", "--rows is 2")
    expect_refusal("{arguments} --finished {Clock.now() + 1h}", "--finished is in the future")
    expect disk_changes() == changes
  })
}

test "a family that can't be set aside stays whole, and doesn't stop the others" with scenarios {
  with_shop(["a.jpg", "b.jpg", "thumbs/a_9.jpg", "x/c.jpg"], () => {
    obstacle = each("file", "file for a folder", "link for a folder", "another disk")
    arguments = setting_aside([])
    match obstacle {
      "file" => hold(["thumbs/a_9.jpg"], "older")
      "file for a folder" => hold(["thumbs"], "older")
      "link for a folder" => link("thumbs", ".", top: "hold")
      else => main_host().edit_disk(disk => disk.mount("up/thumbs"))
    }

    before = files_in("hold")
    run = run_command(arguments)
    verdict = if obstacle == "another disk" { "failed" } else { "taken" }
    expect moves(run) == ["{verdict} a.jpg thumbs/a_9.jpg", "set_aside b.jpg", "set_aside x/c.jpg"]
    expect run.stdout.contains(`"bytes":3}],"error":"`) == (verdict == "failed")
    expect run.stdout.contains(`"outcome":"incomplete"`) and run.exit_code == 3
    expect run.stdout.contains(`":1,"set_aside":2},"bytes_moved":6}`)
    expect files_in("up") == ["a.jpg", "thumbs/a_9.jpg"]
    expect files_in("hold") == (before + ["b.jpg", "x/c.jpg"]).sorted()
    expect before.all(path => read_file("hold/{path}") == "older")
  })
}

test "no member moves until all of its family's folders are made" with scenarios {
  with_shop(["a.jpg", "thumbs/a_9.jpg"], () => {
    arguments = setting_aside([])
    deny("thumbs", top: "hold")
    if each(true, false) {
      main_host().edit_disk(disk => (disk.denied, disk.failing_syncs) = ([], 1))
    }

    expect moves(run_command(arguments)) == ["failed a.jpg thumbs/a_9.jpg"]

    // A move and its undoing would have made the photo too recent to try again.
    main_host().edit_disk(disk => disk.denied = [])
    expect moves(run_command(arguments)) == ["set_aside a.jpg thumbs/a_9.jpg"]
  })
}

test "moving a file doesn't count as a change to its hard links" with scenarios {
  with_shop(["a.jpg"], () => {
    make_folder("thumbs")
    for path in ["b.jpg", "thumbs/a_9.jpg"] { hard_link(path, "a.jpg") }
    wait(1h)
    expect moves(run_command(setting_aside([])))
      == ["set_aside a.jpg thumbs/a_9.jpg", "set_aside b.jpg"]
  })
}
