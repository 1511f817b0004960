// Finds folders that someone may have moved since the export began. The files in one keep their old
// times, but the export knows them by their old paths, so they would pass for orphans.
import ./timing { Window }
import ./tree { Details, Sight, Tree, Unreadable }

// A folder that couldn't be looked at is in both.
pub type MovedFolders { folders: Set<Text>, pub readonly unreadable: List<Unreadable> }

pub fn MovedFolders.covers(self, path: Str) -> Bool {
  tree.folders_above(path).any(folder => @folders.has(folder))
}

// Looks at each folder above `strays`. `lookalikes` has the paths of the lookalikes that were found
// by their exact names, `vouched` has those of old files that trace to a record's own path, and
// `lost` has those of records whose files may have gone since the export. `suspect_folders` showed
// a sign of a move earlier in this run.
pub fn find(
  strays: [Str],
  lookalikes: [Str],
  vouched: [Str],
  lost: [Text],
  suspect_folders: Set<Text>,
  uploads: Tree,
  window: Window,
) -> MovedFolders {
  // An export that ran during a move may have some of a folder's files at each path. So nothing
  // vouches for a folder that holds what may be a lost file.
  lost_names = Set.of(lost.map(path => tree.name(path)))
  suspects = (strays + lookalikes).filter(path => lost_names.has(tree.name(path)))
  vouched_folders =
    all_folders_above(vouched).difference(all_folders_above(suspects)).difference(suspect_folders)

  var sights = Map<Text, Sight>()
  for folder in all_folders_above(strays) { sights[folder] = uploads.look(folder) }
  judge(sights, vouched_folders, window)
}

// Returns the folders above `paths` whose last change may have been a move. Once a file is put into
// one, it only looks busy.
pub fn suspects_above(
  paths: [Str],
  uploads: Tree,
  window: Window,
  edit faults: List<Unreadable>,
) -> Set<Text> {
  var suspects = Set<Text>()
  for folder in all_folders_above(paths) {
    match uploads.look(folder) {
      :folder(own) => if window.is_recent(own) and own.modified != own.changed {
        suspects.add(folder)
      }
      :unreadable(error) => {
        suspects.add(folder)
        if tree.is_fault(error) { faults.push(Unreadable { path: folder, error }) }
      }
      :file(_) | :other | :absent => {}
    }
  }

  suspects
}

fn judge(sights: Map<Text, Sight>, vouched_folders: Set<Text>, window: Window) -> MovedFolders {
  // A folder is only cleared if it and its parent were both seen, and their times don't show a
  // move.
  claim every folder, sight in sights {
    if not folder.is_empty() and not result.folders.has(folder) {
      sight is :folder(own)
        and sights.get(tree.parent(folder)) is some(:folder(parent))
        and (own.changed < window.started
          or parent.changed < window.started
          or own.modified == own.changed and vouched_folders.has(folder))
    }
  }

  var folders = Set<Text>(), unreadable = List<Unreadable>()
  for folder, sight in sights {
    if sight is :unreadable(error) { unreadable.push(Unreadable { path: folder, error }) }
    if folder.is_empty() { continue }  // Moving the top changes no path below it.
    above = sights.get(tree.parent(folder)) else panic("a folder's parent is above the same file")
    is_in_place = sight is :folder(own)
      and above is :folder(parent)
      and not may_have_moved(own, parent, vouched_folders.has(folder), window)
    if not is_in_place { folders.add(folder) }
  }

  MovedFolders { folders, unreadable }
}

// A move is told apart from uploads by two signs. An upload sets both of a folder's times and a
// move sets only one, and an export can't have found old files in a folder that wasn't there yet.
fn may_have_moved(own: Details, parent: Details, is_vouched_for: Bool, window: Window) -> Bool {
  is_just_busy = own.modified == own.changed and is_vouched_for
  window.may_have_moved(own, parent) and not is_just_busy
}

fn all_folders_above(paths: [Str]) -> Set<Text> {
  var folders = Set<Text>()
  for path in paths {
    for folder in tree.folders_above(path) {
      if not folders.add(folder) { break }  // The rest were added along with it.
    }
  }

  folders
}

test "every folder above any of the paths is found" (names: List<List<Bool>>) {
  paths = names.map(path => path.map(name => "{name}/").join("") + "a.jpg")
  var expected = Set<Text>()
  for path in paths {
    expected.add("")
    for at, byte in path.bytes {
      if byte == '/' { expected.add(path[..at]) }
    }
  }

  expect all_folders_above(paths.map(path => path[..])) == expected
}
