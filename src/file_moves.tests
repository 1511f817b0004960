import system { FakeDisk }

with Fs, Disk, FileInfo, FileControl = FakeDisk.new()

// Returns an empty holding folder beside a tree that has one file, and that file as a walk would
// find it.
fn with_file(path: Str) -> (Mover, File) {
  Fs.write_file("up/{path}", "jpg")
  io.make_folders("hold")
  mover = Mover.open("up", "hold")
  (mover, File { path, details: tree.details_of(look_at_source(mover.uploads, path)) })
}

fn metadata(path: Path) -> unix.Metadata {
  file_details.metadata(path, follow: false) else panic("nothing is there")
}

fn permissions(path: Path) -> (Int, Int, Int) {
  found = metadata(path)
  (found.mode, found.user, found.group)
}

test "the same file goes out and comes back, even on a disk that lacks something" {
  match each("nothing", "exclusive renames", "folder syncs", "modes", "locks") {
    "exclusive renames" => Fs.supports_new_renames = false
    "folder syncs" => Fs.can_sync_folders = false
    "modes" => Fs.fixed_mode = 0o755
    "locks" => Fs.has_flock = false
    else => {}
  }

  var (mover, file) = with_file("x/y/a.jpg")
  before = metadata("up/x/y/a.jpg")
  _ = mover.take_out(file)
  expect Fs.files.keys() == ["hold/x/y/a.jpg"] and Fs.is_folder("up/x/y")

  mover.put_in(file.path)
  expect Fs.files.keys() == ["up/x/y/a.jpg"] and Fs.is_folder("hold/x/y")
  expect is_only_renamed(before, metadata("up/x/y/a.jpg"))
}

test "a folder that's made gets its twin's permissions and owner, and no other is touched" {
  var (mover, file) = with_file("x/y/z/a.jpg")
  io.make_folders("hold/x")
  file_details.set_metadata(mover.uploads, "x", mode: 0o700)
  file_details.set_metadata(mover.uploads, "x/y", mode: 0o2775, user: 33, group: 34)
  file_details.set_metadata(mover.uploads, "x/y/z", mode: 0o1777, user: 35, group: 36)
  _ = mover.take_out(file)
  expect permissions("hold/x") == (0o755, 0, 0)
  expect io.list_names("hold/x") == ["y"]

  io.remove_tree("up/x/y")
  mover.put_in(file.path)
  expect permissions("up/x/y") == (0o2775, 33, 34) and permissions("up/x/y/z") == (0o1777, 35, 36)
}

test "a user who can't give a folder away still gives it its twin's permissions" {
  var (mover, file) = with_file("x/a.jpg")
  file_details.set_metadata(mover.uploads, "x", mode: 0o775, user: 33, group: 34)
  (Fs.user, Fs.group) = (1000, 1000)
  _ = mover.take_out(file)
  expect permissions("hold/x") == (0o775, 1000, 1000)
}

test "nothing is replaced, and no link is followed to a destination" {
  var (mover, file) = with_file("x/y/a.jpg")
  io.make_folders("elsewhere/y")
  at = each("hold/x", "hold/x/y", "hold/x/y/a.jpg")
  io.make_folders(system.any_path(tree.parent(at)))
  if each(true, false) {
    Fs.write_file(at, "other")
  } else {
    file_details.make_symlink(system.any_path(each("/here/elsewhere", "gone")), system.any_path(at))
  }

  before = copy Fs.files
  expect mover.take_out(file) fails Obstacle.taken
  expect Fs.files == before
}

test "a file that has changed or gone stays, and so does one that's now behind a link" {
  var (mover, file) = with_file("x/a.jpg")
  match each("written", "removed", "linked") {
    "written" => Fs.write_file("up/x/a.jpg", "a new photo")
    "removed" => io.remove("up/x/a.jpg")
    else => {
      io.rename("up/x", "up/y")
      file_details.make_symlink("y", "up/x")
    }
  }

  before = copy Fs.files
  expect mover.take_out(file) fails Obstacle.changed
  expect Fs.files == before
}
