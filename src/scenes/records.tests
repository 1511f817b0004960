// Each record's verdict, and the second look for a missing file.
import server/scenarios { CommandResult, main_host, remove_file, run_command, wait }
import ./support/commands { export_paths }
import ./support/reports { families, kept, verdicts }
import ./support/shop { link, move, upload, with_shop }

test "each record gets one verdict, in the export's order" with scenarios {
  with_shop(["a.jpg", "2019/b.jpg"], () => {
    run = run_command(export_paths([
      "a.jpg", "gone.jpg", "./a.jpg", "", "2019", "/etc/x", "a.jpg/x",
    ]))
    expect verdicts(run, "record")
      == ["present", "missing", "present", "blank", "not_a_file", "outside", "missing"]
    expect run.exit_code == 1
  })
}

test "a record's line has its own id and spelling, and its verdict sets the exit code"
    with scenarios {
  (path, verdict, exit_code) = each(
    ("./a.jpg", "present", 0),
    ("busy/new.jpg", "present", 0),
    ("", "blank", 0),
    ("quiet/lost.jpg", "missing", 1),
    ("busy/lost.jpg", "missing_or_deleted", 1),
    ("quiet", "not_a_file", 1),
    ("../a.jpg", "outside", 1),
  )
  with_shop(["a.jpg", "quiet/b.jpg", "busy/c.jpg"], () => {
    arguments = export_paths(["a.jpg", "quiet/b.jpg", "busy/c.jpg", path])
    upload("busy/new.jpg")
    run = run_command(arguments)
    expect run.stdout.lines()[3]
      == `{"kind":"record","verdict":"` + verdict + `","path":"` + path + `","line":5,"id":"4"}`
    expect run.exit_code == exit_code
  })
}

test "records may spell the tree's top as its real path, or with a prefix" with scenarios {
  with_shop(["a.jpg", "thumbs/a_9.jpg"], () => {
    arguments = export_paths(["/here/up/a.jpg", "https://cdn.example/a.jpg"])
    run = run_command("{arguments} --prefix https://cdn.example")
    expect verdicts(run, "record") == ["present", "present"]
    expect run.exit_code == 0 and run.stderr == ""
  })
}

test "a prefix needn't end at a slash" with scenarios {
  with_shop(["2019/a.jpg"], () => {
    arguments = export_paths(["https://shop.example/photo?file=2019/a.jpg"])
    run = run_command("{arguments} --prefix https://shop.example/photo?file=")
    expect families(run).is_empty() and verdicts(run, "record") == ["present"]
  })
}

test "records may spell the tree's top as the command line does, if that's a link" with scenarios {
  with_shop(["a.jpg"], () => {
    link("../alias", "up")
    run = run_command(export_paths(["/here/alias/a.jpg"]).replace("up ", "/here/alias "))
    expect verdicts(run, "record") == ["present"] and run.exit_code == 0
  })
}

test "the tree's own path is only a prefix as a whole name" with scenarios {
  with_shop(["a.jpg"], () => {
    link("../up_", "up")
    run = run_command(export_paths(["/here/up_a.jpg"]).replace("up ", "/here/up_ "))
    expect verdicts(run, "record") == ["outside"]
  })
}

test "a file that arrives after the walk is found by the second look" with scenarios {
  with_shop([], () => {
    process = scenarios.start_command(export_paths(["slow.jpg"]))
    wait(29s)
    upload("slow.jpg")
    expect process.wait_for_exit(1m) == 0
    expect verdicts(CommandResult { stdout: process.stdout() }, "record") == ["appeared"]
    expect process.stderr().contains("waiting 30s")
  })
}

test "the second look waits for --settle, even if other records' files are there" with scenarios {
  with_shop(["a.jpg"], () => {
    process = scenarios.start_command("{export_paths(["a.jpg", "slow.jpg"])} --settle 5m")
    wait(5m - 1s)
    upload("slow.jpg")
    expect process.wait_for_exit(2s) == 0
    expect verdicts(CommandResult { stdout: process.stdout() }, "record") == ["present", "appeared"]
  })
}

test "a file that was deleted after the export isn't simply called missing" with scenarios {
  with_shop(["new/a.jpg", "old/b.jpg"], () => {
    arguments = export_paths(["new/a.jpg", "old/lost.jpg", "old/sub/lost.jpg"])
    remove_file("up/new/a.jpg")
    expect verdicts(run_command(arguments), "record")
      == ["missing_or_deleted", "missing", "missing"]
  })
}

test "a file whose folder has been swapped for another isn't simply called missing" with scenarios {
  with_shop(["x/7/a.jpg", "y/7/b.jpg", "z/7/c.jpg"], () => {
    arguments = export_paths(["x/7/a.jpg", "z/7/lost.jpg"])
    move("up/x", "up/retired")
    move("up/y", "up/x")
    expect verdicts(run_command(arguments), "record") == ["missing_or_deleted", "missing"]
  })
}

test "the walk enters a disk that's mounted in the tree" with scenarios {
  with_shop(["a.jpg", "disk/b.jpg", "disk/c.jpg"], () => {
    main_host().edit_disk(disk => disk.mount("up/disk"))
    run = run_command(export_paths(["a.jpg", "disk/b.jpg"]))
    expect kept(run) == ["a.jpg referenced 1", "disk/b.jpg referenced 2"]
    expect families(run) == ["abandoned disk/c.jpg"]
  })
}

test "a disk that ignores case doesn't make a referenced file an orphan" with scenarios {
  with_shop(["photo.jpg"], () => {
    main_host().edit_disk(disk => disk.ignores_case = true)
    expect kept(run_command(export_paths(["Photo.JPG"]))) == ["photo.jpg referenced 1"]
  })
}
