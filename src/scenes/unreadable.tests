// Parts of the tree or of the holding folder that are denied, and disks that fail.
import server/scenarios { CommandResult, remove_file, run_command, wait, write_file }
import /src/tree
import ./support/commands { export_paths, restoring }
import ./support/faults { expect_faults_to_be_reported, for_each_disk_call }
import ./support/reports { families, moves, orphans, verdicts }
import ./support/shop { deny, files_in, hold, link, with_shop }

// Where a rule puts a thumbnail. In `thumbnail`, D stands for the original's folder and W for a
// width.
table Placement | right_side: Str                           | thumbnail: Str {
  beside        | `{dir/}{name}-{width:digits}.webp`        | "Da-W.webp"
  below         | `{dir/}thumbs/{name}-{width:digits}.webp` | "Dthumbs/a-W.webp"
  mirrored      | `thumbs/{dir/}{name}-{width:digits}.webp` | "thumbs/Da-W.webp"
  by_width      | `cache/{width:digits}/{dir/}{name}.webp`  | "cache/W/Da.webp"
  by_choice     | `{dir/}{width:1|2}/{name}.webp`           | "DW/a.webp"
}

fn Placement.family(self, folder: Str) -> List<Text> {
  ["{folder}a.jpg"] + ["1", "2"].map(width => @thumbnail.replace("D", folder).replace("W", width))
}

test "a file in a folder that can't be read isn't called missing" with scenarios {
  with_shop(["locked/a.jpg", "b.jpg", "c.jpg", "z.jpg"], () => {
    deny("locked")
    run = run_command(export_paths(["locked/a.jpg", "b.jpg"]))
    expect verdicts(run, "record") == ["unreadable", "present"]
    expect run.stdout.contains(`{"kind":"unreadable","path":"locked","error":`)
    expect families(run) == ["abandoned c.jpg", "abandoned z.jpg"]
    expect run.exit_code == 3
  })
}

test "one member that can't be looked at leaves its family undecided" with scenarios {
  with_shop(["a.jpg", "thumbs/a_9.jpg"], () => {
    process = scenarios.start_command(export_paths(["lost.jpg"]))
    wait(10s)
    deny("a.jpg")
    expect process.wait_for_exit(1m) == 3
    expect families(CommandResult { stdout: process.stdout() })
      == ["undecided a.jpg:unreadable thumbs/a_9.jpg"]
  })
}

test "whichever call to the disk fails, no file is wrongly missing or an orphan" with scenarios {
  for_each_disk_call((edit fault) => {
    with_shop(["x/a.jpg", "x/thumbs/a_9.jpg", "x/b.jpg", "cache/c_9.jpg", "y/c.jpg"], () => {
      link("y/thumbs", "../cache")
      wait(1h)
      arguments = export_paths(["x/a.jpg", "y/c.jpg"])
      run = fault.run(arguments)
      expect verdicts(run, "record").all(verdict => verdict == "present")
      expect orphans(run).all(path => path == "x/b.jpg")
      if run.exit_code == 1 {
        expect orphans(run) == ["x/b.jpg"]
      } else {
        expect run.exit_code is 2 | 3
      }
    })
  })
}

test "a fault in looking up a record doesn't make an orphan of its file" with scenarios {
  with_shop(["a.jpg", "b.jpg", "c.jpg"], () => {
    // The walk never sees the link that leads back, so only the lookup ties the record to a.jpg.
    write_file("elsewhere/readme", "")
    link("out", "../elsewhere")
    link("../elsewhere/back.jpg", "../up/a.jpg")
    arguments = export_paths(["out/back.jpg"])
    expect orphans(run_command(arguments)) == ["b.jpg", "c.jpg"]
    expect_faults_to_be_reported(arguments)
  })
}

test "a fault in dating a missing file is reported" with scenarios {
  with_shop(["x/a.jpg", "y/b.jpg", "y/c.jpg"], () => {
    arguments = export_paths(["x/sub/lost.jpg", "y/b.jpg"])
    remove_file("up/y/b.jpg")
    expect_faults_to_be_reported(arguments)
  })
}

test "a part of DIR that can't be read is named, and the rest is restored" with scenarios {
  with_shop([], () => {
    hold(["a.jpg", "locked/b.jpg"])
    deny("locked", top: "hold")
    run = run_command("{restoring(["a.jpg"])} {each("", "--all")}")
    expect moves(run) == ["restored a.jpg"] and run.stderr.contains("couldn't read locked in DIR")
    expect run.stdout.contains(`"outcome":"incomplete"`) and run.exit_code == 3
  })
}

test "an old photo that can't be seen in DIR still keeps its thumbnails from a new one"
    with scenarios {
  with_shop(["full/a.jpg"], () => {
    hold(["full/a.jpg", "small/a.jpg"])
    write_file("rules", `full/{name} -> small/{name}`)
    deny(each("full", "full/a.jpg"), top: "hold")
    run = run_command("{restoring(["full/a.jpg"])} {each("", "--all")}")
    expect moves(run) == ["failed small/a.jpg"] and files_in("up") == ["full/a.jpg"]
  })
}

test "a family stays whole in DIR if its thumbnails' folder there can't be read" with scenarios {
  held: List<Str> = ["2019/b.jpg", "2019/thumbs/b_200.jpg", "2020/c.jpg", "2020/thumbs/c_200.jpg"]
  with_shop([], () => {
    hold(held)
    deny("2019/thumbs", top: "hold")
    run = run_command(restoring(["2019/b.jpg", "2020/c.jpg"]))
    expect moves(run) == ["failed 2019/b.jpg", "restored 2020/c.jpg 2020/thumbs/c_200.jpg"]
    expect files_in("up") == ["2020/c.jpg", "2020/thumbs/c_200.jpg"] and run.exit_code == 3
  })
}

test "whichever part of DIR can't be read, just the families with a member there fail"
    with scenarios {
  placement = each(Placement.all)
  albums = [placement.family("x/"), placement.family("y/z/")]
  files = albums.join([])
  parts = Set.of(files.flat_map(path => [copy path] + tree.folders_above(path).map(it => copy it)))
  denied = each(parts.keys().filter(part => not part.is_empty()))
  with_shop([], () => {
    write_file("rules", `{dir/}{name}.jpg -> ` + placement.right_side)
    hold(files.map(path => path[..]))
    deny(denied, top: "hold")
    run = run_command("{restoring(["x/a.jpg", "y/z/a.jpg"])} {each("", "--all")}")

    var expected = List<Text>(), restored = List<Text>()
    for album in albums {
      seen = album.filter(path => not "{path}/".starts_with("{denied}/")).sorted()
      if seen.size == album.size { restored.extend(seen) }
      verdict = if seen.size == album.size { "restored" } else { "failed" }
      if not seen.is_empty() { expected.push("{verdict} {seen.join(" ")}") }
    }

    expect moves(run).sorted() == expected.sorted() and run.exit_code == 3
    expect files_in("up") == restored.sorted()
  })
}
