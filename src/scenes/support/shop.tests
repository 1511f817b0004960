// Makes, changes and inspects a simulated shop. Its tree is the folder `up`, and its holding folder
// is `hold`.
import file_details
import io
import system
import server/scenarios { main_host, wait, write_file }
import /src/main { on_new_machine }

pub const usual_rule = `{dir/}{name}.{ext:word} -> {dir/}thumbs/{name}_{width:digits}.jpg`

// Runs a scene in a shop whose files, of three bytes each, were all uploaded an hour ago.
pub fn with_shop(files: [Str], scene: fn()) {
  on_new_machine(() => {
    for top in ["up", "hold"] { make_folder("", top) }
    write_file("rules", usual_rule)
    for path in files { upload(path) }
    wait(1h)
    scene()
  })
}

pub fn upload(path: Str) { write_file("up/{path}", "jpg") }

pub fn make_folder(path: Str, top: Str = "up") {
  main_host().run_function(() => {
    io.make_folders(system.any_path("{top}/{path}")) catch e { panic("{e}") }
  })
}

pub fn link(at: Str, target: Str, top: Str = "up") {
  main_host().run_function(() => {
    file_details.make_symlink(system.any_path(target), system.any_path("{top}/{at}")) catch e {
      panic("{e}")
    }
  })
}

// The target is in the tree.
pub fn hard_link(at: Str, target: Str, top: Str = "up") {
  main_host().run_function(() => {
    file_details.make_hard_link(
      system.any_path("up/{target}"),
      system.any_path("{top}/{at}"),
    ) catch e {
      panic("{e}")
    }
  })
}

pub fn move(from: Str, to: Str) {
  main_host().run_function(() => {
    io.rename(system.any_path(from), system.any_path(to)) catch e { panic("{e}") }
  })
}

pub fn deny(path: Str, top: Str = "up") {
  main_host().edit_disk(disk => disk.denied.push("{top}/{path}"))
}

// Puts files in the holding folder, and lets an hour pass.
pub fn hold(paths: [Str], contents: Str = "old") {
  for path in paths { write_file("hold/{path}", contents) }
  wait(1h)
}

// Returns the paths of the regular files below a folder, in order.
pub fn files_in(folder: Str) -> List<Text> {
  main_host().run_function(() => {
    entries = io.walk(system.any_path(folder), _ => true) catch e { panic("{e}") }
    entries.filter(entry => entry.stat.kind == :file).map(entry => entry.name).sorted()
  })
}

pub fn disk_changes() -> Int { main_host().edit_disk(disk => disk.changes_tried) }
