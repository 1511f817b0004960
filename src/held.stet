// Groups the files in DIR into families, and finds the ones that an export wants back.
import ./export { Record }
import ./kinship { Kinship }
import ./lookalikes
import ./naming { Naming }
import ./records
import ./spelling
import ./timing { Window }
import ./trace
import ./tree { File, Identity, Listing, Tree, Unreadable }

pub data Family { files: List<File>, is_wanted: Bool }

// `unreadable` has what couldn't be read of DIR. `faults` has the disk's failures in the tree,
// which may have hidden a record's way to a family.
pub data Choice { families: List<Family>, unreadable: List<Unreadable>, faults: List<Unreadable> }

pub fn choose(
  dir: Tree,
  uploads: Tree,
  exported: [Record],
  naming: Naming,
  window: Window,
  wants_all: Bool,
) -> Choice {
  (in_dir, in_tree) = (dir.list(), uploads.walk())
  var faults = in_tree.unreadable.filter(failure => tree.is_fault(failure.error))
  paths: List<Text> = in_dir.files.map(file => file.path)
  wanted = if wants_all {
    Set.of(paths)
  } else {
    wanted_paths(in_dir, in_tree, uploads, exported, naming, window, edit faults)
  }

  families = Kinship(paths, naming).families(List.filled(paths.size, false)).map(group => {
    files = group.map(at => in_dir.files[at])
    Family { files, is_wanted: files.any(file => wanted.has(file.path)) }
  })

  Choice { families, unreadable: in_dir.unreadable, faults }
}

// Returns the paths that a record would keep, if all of DIR's files were in the tree. They're
// traced along with the tree's own, since a record may reach one by way of a link or of its kin.
fn wanted_paths(
  in_dir: Listing,
  take listing: Listing,
  uploads: Tree,
  exported: [Record],
  naming: Naming,
  window: Window,
  edit faults: List<Unreadable>,
) -> Set<Text> {
  // Where the tree has a file or a link already, that's still what a record leads to.
  var walked = Map.of(listing.files, file => (file.path, file.details))
  others = Set.of(listing.others)
  for file in in_dir.files {
    steps = [file.path[..]] + tree.folders_above(file.path)
    if not steps.any(step => others.has(step)) { _ = walked.get_or_insert(file.path, file.details) }
  }

  listing.files.extend(in_dir.files)
  for path, folder in in_dir.folders { _ = listing.folders.get_or_insert(path, folder) }

  var verdicts = records.judge_all(exported, walked, uploads, window, edit faults)
  for at, edit verdict in verdicts {
    if verdict is :missing | :missing_or_deleted
        and linked_folder(exported[at], listing) is some(folder) {
      verdict = :not_a_file(folder)
    }

    if verdict is :unreadable(error) and tree.is_fault(error) {
      faults.push(Unreadable { path: exported[at].path, error })
    }
  }

  var wanted = Set<Text>()
  for at, keep in trace.trace(listing, exported, verdicts, naming).keeps {
    if keep is some(reason) and reason is not :behind_link(_) { wanted.add(listing.files[at].path) }
  }

  wanted
}

// A link is broken for now if its folder is only in DIR, so this follows it by its spelling.
fn linked_folder(record: Record, listing: Listing) -> Identity? {
  for path in record.paths() {
    for place in lookalikes.destinations(path, listing.targets)[1..] {
      for tail in spelling.tails(place) {
        if listing.folders.get(tail) is some(folder) { return folder }
      }
    }
  }

  none
}
