// Files that change shortly before the export, during it or during the survey.
import sim
import server/scenarios { CommandResult, remove_file, run_command, wait, write_file }
import ./support/commands { export_paths, export_while }
import ./support/reports { families, is_in_a_family, kept, orphans, verdicts }
import ./support/shop { deny, link, move, upload, with_shop }

table Activity {
  replace
  add
  restore
  delete
  rename
  move_folder
}

fn Activity.happen(self) {
  match self {
    :replace => upload("x/b.jpg")
    :add => upload("x/c.jpg")
    :restore => upload("lost.jpg")
    :delete => remove_file("up/x/b.jpg")
    :rename => move("up/x/b.jpg", "up/y/b.jpg")
    :move_folder => move("up/x", "up/y/x")
  }
}

// Ways to put another tree at `site/current`, which starts as a link to `up`.
table Swap {
  folder
  link
  parent
}

fn Swap.happen(self) {
  match self {
    :folder => move("up", "retired")
    :link => move("site/current", "retired")
    :parent => move("site", "retired")
  }

  write_file(if self == :folder { "up/x/a.jpg" } else { "site/current/x/a.jpg" }, "new")
}

// Each of these folders starts with two photos and their thumbnails, under names of their own.
table Album | path: Str {
  x         | "x"
  inner     | "x/inner"
  y         | "y"
}

data Original { album: Album, is_second: Bool }

fn Original.name(self) -> Text { "{@album.name}{if @is_second { 2 } else { 1 }}" }

fn Original.path(self) -> Text { "{@album.path}/{@name()}.jpg" }

fn Original.thumbnail(self) -> Text { "{@album.path}/thumbs/{@name()}_9.jpg" }

// A number picks one of the files or folders that are there by then.
type Change =
  | add(folder: u8)
  | replace(file: u8)
  | delete(file: u8)
  | rename(file: u8, folder: u8)
  | move_folder(folder: u8, into: u8)
  | pause

type Changes = List<Change> where it.size <= 6

// `files` has each file's path when the export began, or none if it has been written since.
data LiveShop { files: Map<Text, Text?>, folders: List<Text>, names_used: Int = 0 }

fn LiveShop.folder(self, number: u8) -> Text { @folders[Int(number) % @folders.size] }

fn LiveShop.file(self, number: u8) -> Text { @files.keys()[Int(number) % @files.size] }

fn LiveShop.new_path(edit self, folder: u8) -> Text {
  @names_used += 1
  "{@folder(folder)}new{@names_used}"
}

fn LiveShop.write(edit self, path: Str) {
  upload(path)
  @files[path] = none
}

fn LiveShop.make(edit self, change: Change) {
  match change {
    :add(folder) => @write(@new_path(folder))
    :replace(file) => @write(@file(file))
    :delete(file) => {
      path = @file(file)
      remove_file("up/{path}")
      _ = @files.swap_remove(path)
    }
    :rename(file, folder) => {
      (from, to) = (@file(file), @new_path(folder))
      move("up/{from}", "up/{to}")
      _ = @files.swap_remove(from)
      @files[to] = none
    }
    :move_folder(folder, into) => {
      (from, to) = (@folder(folder), "{@new_path(into)}/")
      if to.starts_with(from) { return }
      move("up/{from.trim_suffix("/")}", "up/{to.trim_suffix("/")}")
      @folders = @folders.map(path => moved(path, from, to))
      @files = Map.of_pairs(@files.map((path, origin) => (moved(path, from, to), copy origin)))
    }
    :pause => wait(1h)
  }
}

fn moved(path: Str, from: Str, to: Str) -> Text {
  if path.strip_prefix(from) is some(rest) { "{to}{rest}" } else { path }
}

test "one recent file spares its whole family" with scenarios {
  with_shop(["a.jpg", "c.jpg", "thumbs/b_9.jpg", "thumbs/c_9.jpg"], () => {
    arguments = export_paths(["c.jpg"])
    upload("thumbs/a_9.jpg")
    upload("b.jpg")
    run = run_command(arguments)
    expect families(run)
      == ["too_recent a.jpg thumbs/a_9.jpg:changed", "too_recent b.jpg:changed thumbs/b_9.jpg"]
    expect run.exit_code == 0
  })
}

test "what changes during a long export is judged by the export's start" with scenarios {
  with_shop(["a.jpg", "b.jpg", "old.jpg", "x/c.jpg", "y/d.jpg"], () => {
    arguments = export_while(["x/c.jpg", "y/d.jpg"], () => {
      upload("new.jpg")
      upload("a.jpg")
      move("up/b.jpg", "up/renamed.jpg")
      move("up/x", "up/z")
      remove_file("up/y/d.jpg")
      wait(3h)  // This is far longer than the margin, which would otherwise cover the changes.
    })

    run = run_command(arguments)
    expect verdicts(run, "record") == ["missing_or_deleted", "missing_or_deleted"]
    expect families(run) == [
      "too_recent a.jpg:changed",
      "too_recent new.jpg:changed",
      "abandoned old.jpg",
      "too_recent renamed.jpg:changed",
      "too_recent z/c.jpg:maybe_moved",
    ]
  })
}

test "the margin is ten minutes, and two seconds are added to it" with scenarios {
  with_shop([], () => {
    upload("a.jpg")
    wait(2s)
    upload("b.jpg")
    wait(10m + 1s)
    expect families(run_command(export_paths([])))
      == ["abandoned a.jpg", "too_recent b.jpg:changed"]
  })
}

test "a file from just before the export may be waiting for its record" with scenarios {
  with_shop([], () => {
    upload("a.jpg")
    wait(9m)
    arguments = export_paths([])
    expect families(run_command(arguments)) == ["too_recent a.jpg:changed"]
    expect families(run_command("{arguments} --margin 8m")) == ["abandoned a.jpg"]
  })
}

test "a file that changes or goes after the walk isn't an orphan" with scenarios {
  with_shop(["a.jpg", "b.jpg", "c.jpg", "d.jpg"], () => {
    process = scenarios.start_command(export_paths(["lost.jpg"]))
    wait(10s)
    upload("a.jpg")
    remove_file("up/b.jpg")
    deny("c.jpg")
    expect process.wait_for_exit(1m) == 3
    expect families(CommandResult { stdout: process.stdout() }) == [
      "too_recent a.jpg:changed",
      "too_recent b.jpg:vanished",
      "undecided c.jpg:unreadable",
      "abandoned d.jpg",
    ]
  })
}

test "a file that gives way to a link after the walk isn't an orphan" with scenarios {
  with_shop(["x/a.jpg"], () => {
    process = scenarios.start_command(export_paths(["lost.jpg"]))
    wait(10s)
    move("up/x/a.jpg", "up/b.jpg")
    link("x/a.jpg", "nowhere.jpg")
    expect process.wait_for_exit(1m) == 1
    expect families(CommandResult { stdout: process.stdout() }) == ["too_recent x/a.jpg:changed"]
  })
}

test "a file isn't an orphan if its tree took the old one's place during the survey"
    with scenarios {
  with_shop(["a.jpg"], () => {
    process = scenarios.start_command(export_paths(["lost.jpg"]))
    wait(10s)
    move("up", "retired")
    upload("a.jpg")
    exit_code = process.wait_for_exit(1m)
    expect families(CommandResult { stdout: process.stdout() }) == ["undecided a.jpg"]
    expect process.stdout().contains(`{"kind":"unreadable","path":"","error":`) and exit_code == 3
  })
}

test "an old file that's renamed after the export began isn't an orphan" with scenarios {
  with_shop(["a.jpg"], () => {
    arguments = export_paths(["a.jpg"])
    move("up/a.jpg", "up/b.jpg")
    expect families(run_command(arguments)) == ["too_recent b.jpg:changed"]
  })
}

test "whenever the shop changes the tree during a survey, nothing new is an orphan" with scenarios {
  (activity, operation) = (each(Activity.all), each(1..=70))
  with_shop(["a.jpg", "thumbs/a_9.jpg", "x/b.jpg", "x/d.jpg", "y/e.jpg"], () => {
    arguments = export_paths(["a.jpg", "lost.jpg", "x/d.jpg"])
    (run, change) = sim.pause_at_file_operation(
      operation,
      1m,
      () => run_command("{arguments} --settle 0s"),
      _ => activity.happen(),
    )

    if operation == 70 { expect change is none }  // So no operation was left out.
    expect run.exit_code is 0 | 1
    expect orphans(run).all(path => path is "x/b.jpg" | "y/e.jpg")
    expect kept(run).has("thumbs/a_9.jpg thumbnail 1")
    expect is_in_a_family(run, "y/e.jpg")  // The walk went on to the end.

    // A file that was there when the export began is never said to have been gone already.
    [first, _, third] = verdicts(run, "record") else panic("there are three records")
    expect first == "present" and third is "present" | "missing_or_deleted"
  })
}

test "however the tree is replaced before the last looks, its new files aren't orphans"
    with scenarios {
  (replacement, operation) = (each(Swap.all), each(1..=30))
  with_shop(["x/a.jpg"], () => {
    write_file("site/readme", "")
    link("../site/current", "../up")
    arguments = export_paths(["lost.jpg"]).replace("up ", "site/current ")
    settled = Clock.now() + 1h
    (run, swapped_at) = sim.pause_at_file_operation(
      operation,
      2h,
      () => run_command("{arguments} --settle 1h"),
      _ => {
        replacement.happen()
        Clock.now()
      },
    )

    is_before_last_looks = swapped_at is some(moment) and moment < settled - 1s
    if is_before_last_looks { expect orphans(run).is_empty() }
    if swapped_at is none { expect orphans(run) == ["x/a.jpg"] }
    if operation == 30 { expect not is_before_last_looks }  // So no operation was left out.
  })
}

test "whatever the shop does once the export has begun, only untouched strays are orphans" (
  recorded: List<Original>,
  during: Changes,
  afterward: Changes,
) with scenarios {
  var paths = List<Text>()
  for album in Album.all {
    for is_second in [false, true] {
      photo = Original { album, is_second }
      paths.append([photo.path(), photo.thumbnail()])
    }
  }

  with_shop(paths + ["quiet/orphan.jpg"], () => {
    var shop = LiveShop {
      files: Map.of(paths, path => (copy path, some(copy path))),
      folders: ["", "x/", "x/inner/", "x/thumbs/", "y/"],
    }

    exported: List<Text> = recorded.map(photo => photo.path())
    arguments = export_while(exported.map(path => path[..]), () => {
      for change in during { shop.make(change) }
    })

    for change in afterward { shop.make(change) }
    run = run_command(arguments)

    expect orphans(run).has("quiet/orphan.jpg")
    for path in orphans(run) {
      if path == "quiet/orphan.jpg" { continue }
      expect shop.files[path] == path
      expect recorded.all(photo => photo.path() != path and photo.thumbnail() != path)
    }

    expect verdicts(run, "record") == recorded.map(photo => {
      if shop.files.has(photo.path()) { copy "present" } else { copy "missing_or_deleted" }
    })
  })
}
