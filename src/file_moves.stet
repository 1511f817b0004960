// Moves single files between the tree and the holding folder, which the command line calls DIR.
// This is the only module that changes the disk, and it never replaces anything.
import file_details
import io
import system
import unix
import ./tree { Details, File }

// Out of the tree or into it. Messages call the holding folder DIR.
pub table Direction | destination: Str {
  outward           | "DIR"
  inward            | "the tree"
}

// Why a file can't move.
pub type Obstacle = changed | taken | failed(system.FsError)

pub table Obstacle.error(self) -> system.FsError {
  :changed       => :changed
  :taken         => :exists
  :failed(error) => error
}

pub table BadFolder | message: Str {
  overlaps_tree     | "it is the tree, holds it or lies in it"
  on_another_disk   | "it isn't on the tree's file system"
}

// The sets have the folders on each side whose names are known to survive a power cut.
pub type Mover {
  uploads: io.Folder,
  holding: io.Folder,
  lock: io.Lock?,
  synced_in_tree: Set<Text> = Set(),
  synced_in_holding: Set<Text> = Set(),
}

pub fn Mover.open(tree_path: Path, holding_path: Path) -> Mover {
  if io.is_within(holding_path, tree_path) or io.is_within(tree_path, holding_path) {
    fail BadFolder.overlaps_tree
  }

  (uploads, holding) = (io.Folder.open_to_edit(tree_path), io.Folder.open_to_edit(holding_path))
  if file_details.metadata_of(uploads).device != file_details.metadata_of(holding).device {
    fail BadFolder.on_another_disk
  }

  // Runs take turns, or one could move the rest of a family while the other puts it back.
  lock: io.Lock? = some(holding.lock()) catch io.Error { reason: :unsupported, .. } { none }
  Mover { uploads, holding, lock }
}

// Checks that a family can move, and makes its folders on the other side. That's the slow part of a
// move and the likeliest to fail, so it's best done while the family is still together.
pub fn Mover.prepare(edit self, files: [File], direction: Direction) {
  for file in files { @check_unchanged(file, direction) }
  for file in files { check_room(@destination(direction), file.path) }
  for file in files { @make_way(file.path, direction) }
}

// No file's age matters in the holding folder. So on the way in, this ignores the change time,
// which a hard link's move sets too.
pub fn Mover.check_unchanged(self, file: File, direction: Direction) {
  found = tree.details_of(look_at_source(@source(direction), file.path))
  is_unchanged = match direction {
    :outward => found == file.details
    :inward => is_same_file(found, file.details)
  }

  if not is_unchanged { fail Obstacle.changed }
}

fn Mover.source(self, direction: Direction) -> read io.Folder {
  if direction is :outward { @uploads } else { @holding }
}

fn Mover.destination(self, direction: Direction) -> read io.Folder {
  if direction is :outward { @holding } else { @uploads }
}

fn Mover.make_way(edit self, path: Str, direction: Direction) {
  match direction {
    :outward => make_folders(@uploads, @holding, path, edit @synced_in_holding)
    :inward => make_folders(@holding, @uploads, path, edit @synced_in_tree)
  }
}

// Moves a file from the tree to the holding folder, if it still has these details. Returns its new
// change time.
pub fn Mover.take_out(edit self, file: File) -> Moment {
  // The file only leaves if the latest look found it as it was. Any later rename is its way back.
  claim before rename(_, _, path) {
    path == file.path
      and (rename called
        or last look_at_source(_, seen) returned found
          and seen == path
          and shows(found, file.details))
  }

  // It only stays out if a look after the move found the same file, not written since.
  claim if succeeds {
    rename.calls.size == 1 and after rename(_, _, _) returned _ {
      any look_at_source(_, seen) returned found {
        seen == file.path and shows(found, Details { ..file.details, changed: result })
      }
    }
  }

  @make_way(file.path, :outward)
  before = look_at_source(@uploads, file.path)
  if tree.details_of(before) != file.details { fail Obstacle.changed }
  rename(@uploads, @holding, file.path)

  // Linux can't look and rename in one step, so an upload may have come between the two.
  {
    after = look_at_source(@holding, file.path)
    if not is_only_renamed(before, after) { fail Obstacle.changed }
    after.changed.moment()
  } catch obstacle {
    @put_in(file.path) catch e { fail strand(file.path, :outward, e) }
    fail obstacle
  }
}

spec fn shows(found: unix.Metadata, details: Details) -> Bool {
  found.device == details.identity.device
    and found.inode == details.identity.inode
    and found.size == details.bytes
    and found.modified.moment() == details.modified
    and found.changed.moment() == details.changed
}

// Moves whatever is at a path in the holding folder to the tree.
pub fn Mover.put_in(edit self, path: Str) {
  @make_way(path, :inward)
  rename(@holding, @uploads, path)
}

// Undoes a file's move to the tree, unless an upload has been there since.
pub fn Mover.take_back(edit self, file: File) {
  details = tree.details_of(look_at_source(@uploads, file.path))
  if not is_same_file(details, file.details) { fail Obstacle.changed }
  _ = @take_out(File { path: file.path, details })
}

// Makes the moves of these files last through a power cut, which could otherwise undo some.
pub fn Mover.sync(self, files: [File], direction: Direction) {
  folders = Set.of(files.map(file => copy tree.parent(file.path))).keys()

  // A file's new name has to be safe before its old one is gone for good.
  @destination(direction).sync_all(folders)
  @source(direction).sync_all(folders)
}

// Tells the user of a move that couldn't be undone, and returns its family's obstacle.
pub fn strand(path: Str, direction: Direction, obstacle: Obstacle) -> Obstacle {
  (place, error) = (system.unquoted_line(direction.destination), obstacle.error())
  Log.line("upload-survey: {path} is left in {place}, apart from its family: {error}")
  :failed(error)
}

// A rename sets the change time, so this compares what else that time would have shown.
fn is_only_renamed(before: unix.Metadata, after: unix.Metadata) -> Bool {
  is_same_file(tree.details_of(before), tree.details_of(after))
    and (before.mode, before.user, before.group, before.links)
      == (after.mode, after.user, after.group, after.links)
}

fn is_same_file(first: Details, second: Details) -> Bool {
  Details { ..second, changed: first.changed } == first
}

fn rename(from: io.Folder, to: io.Folder, path: Str) {
  from.rename_new(path, path, durable: false, into: to) catch e {
    if e.reason is :exists { fail Obstacle.taken }

    // A failing disk may have moved the file all the same.
    if e.reason is :other and is_free(from, path) and not is_free(to, path) { return }

    // The error doesn't say which side it's about.
    _ = look_at_source(from, path)
    check_room(to, path)
    fail Obstacle.failed(e.reason)
  }
}

fn look_at_source(from: io.Folder, path: Str) -> unix.Metadata {
  found = file_details.metadata_in(from, path) catch e { fail source_obstacle(e.reason) }
  found else fail Obstacle.changed
}

fn check_room(to: io.Folder, path: Str) {
  _ = missing_folders(to, path)
  if not is_free(to, path) { fail Obstacle.taken }
}

fn is_free(top: io.Folder, path: Str) -> Bool { look_at_destination(top, path) is none }

fn look_at_destination(to: io.Folder, path: Str) -> unix.Metadata? {
  file_details.metadata_in(to, path) catch e { fail destination_obstacle(e.reason) }
}

fn source_obstacle(error: system.FsError) -> Obstacle {
  if error is :missing | :not_folder | :link { :changed } else { :failed(error) }
}

fn destination_obstacle(error: system.FsError) -> Obstacle {
  if error is :exists | :not_folder | :link { :taken } else { :failed(error) }
}

// Returns the folders that a path lacks, from the nearest up. Fails if anything is in their way.
fn missing_folders(to: io.Folder, path: Str) -> List<Text> {
  var missing = List<Text>()
  for folder in tree.folders_above(path) {
    if folder.is_empty() { break }
    if look_at_destination(to, folder) is some(found) {
      if found.kind != :folder { fail Obstacle.taken }
      break
    }

    missing.push(folder)
  }

  missing
}

fn make_folders(from: io.Folder, to: io.Folder, path: Str, edit synced: Set<Text>) {
  missing = missing_folders(to, path)
  for folder in reverse missing {
    twin = from.subfolder(folder) catch e { fail source_obstacle(e.reason) }
    to.with_parent(folder, (parent, name) => make_folder(parent, name, twin)) catch e {
      fail destination_obstacle(e.reason)
    }
  }

  // A power cut could take a new folder away with the files that were moved into it. One that's
  // already there may be new too, if an upload or a run that was killed made it.
  for folder in tree.folders_above(path) {
    if folder.is_empty() or synced.has(folder) { continue }
    to.sync(tree.parent(folder)) catch e { fail destination_obstacle(e.reason) }
    synced.add(folder)
  }
}

// The folder is drafted under another name, so that neither an upload nor a later run can find it
// with the wrong owner or permissions. A draft that a kill left behind is used again.
fn make_folder(parent: io.Folder, name: Str, twin: io.Folder) {
  model = file_details.metadata_of(twin)
  draft = ".upload-survey-{model.inode}"
  parent.make_folders(draft, mode: 0o700, durable: false)
  {
    made = parent.subfolder(draft)
    _ = file_details.copy_permissions(twin, made)  // It's false if the group couldn't be kept.
    if file_details.metadata_of(made).mode != model.mode {
      file_details.set_metadata(made, mode: model.mode)
    }

    parent.rename_new(draft, name)
  } catch e {
    _ = parent.remove_folder_if_empty(draft, durable: false)
    if e.reason is not :exists { fail e }  // Otherwise an upload has made the folder meanwhile.
  }
}
