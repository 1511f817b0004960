// The inputs that main refuses. The other tests that run it are in scenes/, a file for each
// subject.
import server/scenarios { run_command, wait, write_file }
import ./scenes/support/commands { expect_refusal, export_paths }
import ./scenes/support/reports { orphans }
import ./scenes/support/shop { with_shop }

// Runs a scene on a new simulated machine that has the real main. Links may lead to its folder
// `elsewhere`.
pub fn on_new_machine(scene: fn()) {
  scenarios.run(main, autostart: false, settings: ["UPLOAD_DISKS=/here/elsewhere"], scene)
}

test "inputs that can't be trusted are refused before anything is reported" with scenarios {
  with_shop(["a.jpg"], () => {
    arguments = export_paths(["a.jpg"])
    expect_refusal(arguments.replace("up ", "nowhere "), "nowhere: no such file or folder")
    expect_refusal("{arguments} --finished {Clock.now() - 1h}", "--started is after --finished")
    expect_refusal("{arguments} --finished {Clock.now() + 1h}", "--finished is in the future")
    expect_refusal("{arguments} --margin=-1s", "--margin")

    write_file("export.csv", "id,path\n1,a.j")
    expect_refusal(arguments, "export.csv: it doesn't end with a line break")

    write_file("rules", "thumbs")
    expect_refusal(arguments, "rules: line 1: expected ORIGINAL -> THUMBNAIL")

    wait(24h)
    expect_refusal("{arguments} --started {Clock.now()} --finished {Clock.now()}", "was written at")
  })
}

test "clocks may disagree by the margin, but by no more" with scenarios {
  with_shop(["a.jpg"], () => {
    arguments = export_paths(["a.jpg"])
    (near, far) = (Clock.now() + 9m, Clock.now() + 11m)
    expect run_command("{arguments} --finished {near}").exit_code == 0
    expect_refusal("{arguments} --finished {far}", "--finished is in the future")

    wait(1h)
    expect run_command("{arguments} --started {near} --finished {near}").exit_code == 0
    expect_refusal("{arguments} --started {far} --finished {far}", "was written at")
  })
}

test "an export that died after its header is refused" with scenarios {
  with_shop(["a.jpg"], () => {
    arguments = export_paths(["a.jpg"])
    write_file("export.csv", "id,path\n")
    expect_refusal(arguments, "export.csv: it has no records, which only --rows 0 allows")
    expect orphans(run_command("{arguments} --rows 0")) == ["a.jpg"]
  })
}

test "an export that has fewer records than --rows promises is refused" with scenarios {
  with_shop(["a.jpg", "b.jpg"], () => {
    arguments = export_paths(["a.jpg"])
    expect_refusal("{arguments} --rows 37", "export.csv: it has 1 record, but --rows is 37")
  })
}

test "wherever an export is cut, there's only a report if it has the rows promised" with scenarios {
  // A blank line isn't a record, a blank path is, and one record may take two lines.
  whole = "id,path\n1,a.jpg\n\n2,\"two\nlines.jpg\"\n3,\n"
  with_shop(["a.jpg", "two\nlines.jpg"], () => {
    arguments = export_paths(["a.jpg"])
    for size in 0..whole.size {
      write_file("export.csv", whole[..size])
      expect_refusal("{arguments} --rows 3", "export.csv: ")
    }

    write_file("export.csv", whole)
    expect run_command("{arguments} --rows 3").exit_code == 0
    for rows in [0, 2, 4] {
      expect_refusal("{arguments} --rows {rows}", "it has 3 records, but --rows is {rows}")
    }

    for rows in ["-3", "3.0", "three", ""] { expect_refusal("{arguments} --rows={rows}", "--rows") }
  })
}
