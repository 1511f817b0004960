// Moves in either direction that meet an upload, another run, a failing disk or a kill.
import file_details
import io
import system
import server/scenarios {
  CommandResult, main_host, read_file, remove_file, run_command, wait, write_file,
}
import ./support/commands { restoring, run_with_pause, setting_aside }
import ./support/faults { for_each_disk_call }
import ./support/reports { is_in_a_family, lines, members_with, moves }
import ./support/shop { files_in, hold, upload, with_shop }

const family_a: List<Text> = ["a.jpg", "thumbs/a_9.jpg"]

// The photo c.jpg is recorded, and has a thumbnail so that the rule never gets a warning.
const small_shop: List<Str> = ["a.jpg", "b.jpg", "c.jpg", "thumbs/a_9.jpg", "thumbs/c_9.jpg"]

const small_hold: List<Str> = ["a.jpg", "b.jpg", "thumbs/a_9.jpg", "x/c.jpg"]

// What the shop may do to a file of the tree.
table Touch | contents: Str? {
  rewrite   | "new"
  replace   | "new"
  chmod     | "jpg"
  remove    | none
}

fn Touch.happen(self, path: Str) {
  place = system.any_path("up/{path}")
  main_host().run_function(() => {
    match self {
      :rewrite => io.open_to_write(place).write_at(0, "new")
      :replace => io.save(place, "new")
      :chmod => file_details.chmod(place, 0o600)
      :remove => io.remove(place)
    } catch e {
      panic("{e}")
    }
  })
}

// Runs a scene with an empty tree, and the arguments that restore all of `small_hold` but b.jpg.
fn with_small_hold(scene: fn(Str)) {
  with_shop([], () => {
    hold(small_hold)
    scene(restoring(["a.jpg", "x/c.jpg"]))
  })
}

// Expects the families with this verdict to have moved, and the rest of the files to have stayed.
fn expect_moves_to_be_true(run: CommandResult, verdict: Str, from: Str, to: Str, files: [Str]) {
  moved = members_with(run, "move", verdict)
  expect files_in(to) == moved
  expect files_in(from) == files.map(path => "{path}").filter(path => not moved.has(path)).sorted()
}

// Each file's contents are its own path.
fn expect_each_on_a_side(files: [Str]) {
  for path in files {
    copies = ["up", "hold"].filter_map(top => read_file("{top}/{path}"))
    expect not copies.is_empty() and copies.all(text => text == path)
  }
}

test "whenever a member is touched before its move, its family ends up in the tree" with scenarios {
  (touch, member, operation) = (each(Touch.all), each(family_a), each(1..=130))
  with_shop(small_shop, () => {
    (run, was_in_time) = run_with_pause(setting_aside(["c.jpg"]), operation, () => {
      is_in_tree = read_file("up/{member}") is not none
      if is_in_tree or touch == :replace { touch.happen(member) }
      is_in_tree
    })

    if operation == 130 { expect was_in_time is none }  // So no operation was left out.
    expect run.exit_code == 1 and run.stderr == ""
    if was_in_time == true and not is_in_a_family(run, member) {
      expect touch == :remove  // It went before the walk, so the rest are a family by themselves.
    } else if was_in_time == true {
      expect files_in("hold") == ["b.jpg"]
      expect moves(run).filter(move => move != "changed a.jpg thumbs/a_9.jpg")
        == ["set_aside b.jpg"]
      for path in family_a {
        expect read_file("up/{path}") == if path == member { touch.contents } else { "jpg" }
      }
    } else {
      expect moves(run) == ["set_aside a.jpg thumbs/a_9.jpg", "set_aside b.jpg"]
      expect family_a.all(path => read_file("hold/{path}") == "jpg")
      if was_in_time == false and touch == :replace { expect read_file("up/{member}") == "new" }
    }
  })
}

test "a new upload isn't overwritten to put a family back" with scenarios {
  operation = each(1..=130)
  with_shop(small_shop, () => {
    (run, was_halfway) = run_with_pause(setting_aside(["c.jpg"]), operation, () => {
      is_halfway = files_in("hold") == ["a.jpg"]
      if is_halfway {
        for path in family_a { Touch.replace.happen(path) }
      }

      is_halfway
    })

    if was_halfway == true {
      expect moves(run) == ["failed a.jpg thumbs/a_9.jpg", "set_aside b.jpg"] and run.exit_code == 3
      expect run.stderr.contains("a.jpg is left in DIR")
      expect family_a.all(path => read_file("up/{path}") == "new")
      expect files_in("hold") == ["a.jpg", "b.jpg"] and read_file("hold/a.jpg") == "jpg"
    }
  })
}

test "two runs that set aside at once move each family whole, and just one reports it"
    with scenarios {
  set_time_limit(120s)
  operation = each(1..=130)
  with_shop(small_shop, () => {
    arguments = setting_aside(["c.jpg"])
    (first, second) = run_with_pause(arguments, operation, () => run_command(arguments))
    expect files_in("hold") == ["a.jpg", "b.jpg", "thumbs/a_9.jpg"]
    expect files_in("up") == ["c.jpg", "thumbs/c_9.jpg"]
    expect moves(first) + moves(second else CommandResult {})
      == ["set_aside a.jpg thumbs/a_9.jpg", "set_aside b.jpg"]
  })
}

test "whichever call to the disk fails, each family is wholly where the report says"
    with scenarios {
  for_each_disk_call((edit fault) => {
    with_shop(small_shop, () => {
      arguments = setting_aside(["c.jpg"])
      run = fault.run(arguments)
      expect_moves_to_be_true(run, "set_aside", from: "up", to: "hold", small_shop)
      if run.exit_code < 2 { expect files_in("up") == ["c.jpg", "thumbs/c_9.jpg"] }
    })
  })
}

test "whenever an upload takes a member's place before its restore, its family stays in DIR"
    with scenarios {
  (member, operation) = (each(family_a), each(1..=200))
  with_small_hold(arguments => {
    (run, was_in_time) = run_with_pause(arguments, operation, () => {
      is_held = read_file("hold/{member}") is not none
      if is_held { upload(member) }
      is_held
    })

    if operation == 200 { expect was_in_time is none }  // So no operation was left out.
    verdict = if was_in_time == true { "taken" } else { "restored" }
    expect moves(run) == ["{verdict} a.jpg thumbs/a_9.jpg", "held b.jpg", "restored x/c.jpg"]
    if was_in_time == true {
      expect files_in("up") == [member, "x/c.jpg"] and read_file("up/{member}") == "jpg"
      expect family_a.all(path => read_file("hold/{path}") == "old")
    } else {
      expect files_in("hold") == ["b.jpg"]
    }

    expect (run.exit_code == 3) == (was_in_time == true)
  })
}

test "undoing a restore never takes a new upload out of the tree" with scenarios {
  operation = each(1..=200)
  with_small_hold(arguments => {
    (run, was_halfway) = run_with_pause(arguments, operation, () => {
      is_halfway = files_in("up") == ["a.jpg"]
      if is_halfway {
        for path in family_a { upload(path) }
      }

      is_halfway
    })

    if was_halfway == true {
      expect family_a.all(path => read_file("up/{path}") == "jpg")
      expect files_in("hold") == ["b.jpg", "thumbs/a_9.jpg"] and run.exit_code == 3
    }
  })
}

test "a restore is incomplete if a wanted member goes between the listing and its move"
    with scenarios {
  operation = each(1..=200)
  with_small_hold(arguments => {
    (run, was_in_time) = run_with_pause(arguments, operation, () => {
      is_held = read_file("hold/thumbs/a_9.jpg") is not none
      if is_held { remove_file("hold/thumbs/a_9.jpg") }
      is_held
    })

    if was_in_time == true and run.stdout.contains("a_9") {
      expect moves(run) == ["changed a.jpg thumbs/a_9.jpg", "held b.jpg", "restored x/c.jpg"]
      expect files_in("hold") == ["a.jpg", "b.jpg"] and run.exit_code == 3
      expect run.stdout.contains(`"outcome":"incomplete"`)
    }
  })
}

test "whichever call to the disk fails, a restore says so or has put back all that's wanted"
    with scenarios {
  for_each_disk_call((edit fault) => {
    with_small_hold(arguments => {
      run = fault.run(arguments)
      if run.stderr.contains("the survey failed after the restore") {
        expect run.exit_code == 3 and files_in("hold") == ["b.jpg"]
      } else {
        expect_moves_to_be_true(run, "restored", from: "hold", to: "up", small_hold)
        if run.exit_code < 2 { expect files_in("hold") == ["b.jpg"] }
      }
    })
  })
}

test "whatever kills a run or fails the disk, a restore then finds every file" with scenarios {
  files: List<Str> = ["a.jpg", "c.jpg", "thumbs/a_9.jpg", "thumbs/c_9.jpg", "x/y/b.jpg"]
  with_shop([], () => {
    for path in files { write_file("up/{path}", path) }
    wait(1h)
    out = setting_aside(["c.jpg"])
    back = "{out.replace("--set-aside", "--restore")} --all"
    is_going_out = each(true, false)
    if not is_going_out {
      expect run_command(out).exit_code == 1
      main_host().run_function(() => io.remove_tree("up/x") catch e { panic("{e}") })
    }

    simulate(() => _ = run_command(if is_going_out { out } else { back }))
    expect_each_on_a_side(files)

    // A power cut in a rename can leave a file on both sides, and then its family is `taken`.
    (in_tree, in_holding) = (files_in("up"), files_in("hold"))
    var found = List<Text>()
    for line in lines(run_command(back), "move") {
      is_doubled = line.paths().any(path => in_tree.has(path))
      expect line.verdict == if is_doubled { "taken" } else { "restored" }
      found.append(line.paths())
    }

    expect found.sorted() == in_holding

    // The simulation may cut the power again, which can return to DIR what the killed run moved.
    expect_each_on_a_side(files)
  })
}
