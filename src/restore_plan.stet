// Groups the files in the holding folder into families, and finds the ones that an export or --keep
// wants back.
import system
import ./evidence { Evidence }
import ./export { Record }
import ./links
import ./moved_folders
import ./naming { Naming }
import ./protection { KeepRule }
import ./records
import ./thumbnail_graph { ThumbnailGraph }
import ./timing { Window }
import ./trace
import ./tree { File, Identity, Listing, Tree, Unreadable }
import ./unseen

// `gap` is the error from a part of the holding folder in which the family may have another member.
pub data HeldFamily { files: List<File>, is_wanted: Bool, gap: system.FsError? }

// `unreadable` has what couldn't be read of the holding folder. `faults` has the disk's failures in
// the tree, which may have hidden a record's way to a family. `suspect_folders` has the tree's
// folders with a sign of a move that restoring a protected file would wipe out.
pub data Plan {
  families: List<HeldFamily>,
  unreadable: List<Unreadable>,
  faults: List<Unreadable>,
  suspect_folders: Set<Text>,
}

// The paths that are wanted back, and those of them that --keep wants.
data Wanted { paths: Set<Text> = Set(), protected: Set<Text> = Set() }

pub fn choose(
  holding: Tree,
  uploads: Tree,
  exported: [Record],
  naming: Naming,
  window: Window,
  keep_rules: [KeepRule],
  wants_all: Bool,
) -> Plan {
  (in_holding, in_tree) = (holding.list(), uploads.walk())
  var faults = in_tree.unreadable.filter(failure => tree.is_fault(failure.error))
  wanted = if wants_all {
    paths: List<Text> = in_holding.files.map(file => file.path)
    matches = paths.filter(path => protection.is_protected(path, keep_rules))
    Wanted { paths: Set.of(paths), protected: Set.of(matches) }
  } else {
    find_wanted(in_holding, in_tree, uploads, exported, naming, window, keep_rules, edit faults)
  }

  families = group(in_holding, wanted.paths, naming)
  var arriving = List<Text>()
  for family in families {
    if family.files.any(file => wanted.protected.has(file.path)) {
      arriving.append(family.files.map(file => file.path))
    }
  }

  suspect_folders =
    moved_folders.suspects_above(arriving.map(path => path[..]), uploads, window, edit faults)
  Plan { families, unreadable: in_holding.unreadable, faults, suspect_folders }
}

// A part of the holding folder that couldn't be read may itself be a file of a family, or a folder
// that has one.
fn group(in_holding: Listing, wanted: Set<Text>, naming: Naming) -> List<HeldFamily> {
  (files, gaps) = (in_holding.files, in_holding.unreadable)
  errors = Map.of(gaps, gap => (gap.path, gap.error))
  paths: List<Text> = files.map(file => copy file.path) + gaps.map(gap => copy gap.path)
  var families = List<HeldFamily>()
  for members in ThumbnailGraph(paths, naming).families(List.filled(paths.size, false)) {
    seen = members.filter_map(at => files.get(at))
    if seen.is_empty() { continue }

    gap = members.first_where(at => at >= files.size).map(at => gaps[at - files.size].error)
      else error_near(seen, errors, naming)
    families.push(HeldFamily {
      files: seen,
      is_wanted: seen.any(file => wanted.has(file.path)),
      gap,
    })
  }

  families
}

// Returns the error of a folder below which the rules could put more of these files' family.
fn error_near(files: [File], errors: Map<Text, system.FsError>, naming: Naming) -> system.FsError? {
  if errors.is_empty() { return none }
  for outline in files.flat_map(file => unseen.joined_to(file.path, naming)) {
    area = outline.area() else continue
    for folder in [area.folder[..]] + tree.folders_above(area.folder) {
      if errors.get(folder) is some(error) { return error }
    }

    if area.depth == 0 and not area.is_open { continue }
    for folder, error in errors {
      if outline.can_be_below(folder) { return error }
    }
  }

  none
}

// Returns what a record or a pattern would keep, if all of the holding folder's files were in the
// tree. They're traced along with the tree's own, since either may reach one by way of a link or of
// a rule.
fn find_wanted(
  in_holding: Listing,
  take listing: Listing,
  uploads: Tree,
  exported: [Record],
  naming: Naming,
  window: Window,
  keep_rules: [KeepRule],
  edit faults: List<Unreadable>,
) -> Wanted {
  // Where the tree has a file or a link already, that's still what a record leads to.
  var walked = Map.of(listing.files, file => (file.path, file.details))
  others = Set.of(listing.others)
  for file in in_holding.files {
    steps = [file.path[..]] + tree.folders_above(file.path)
    if not steps.any(step => others.has(step)) { _ = walked.get_or_insert(file.path, file.details) }
  }

  listing.files.extend(in_holding.files)
  for path, folder in in_holding.folders { _ = listing.folders.get_or_insert(path, folder) }

  verdicts = records.judge_all(exported, walked, uploads, window, edit faults)
  for at, verdict in verdicts {
    if verdict is :unreadable(error) and tree.is_fault(error) {
      faults.push(Unreadable { path: exported[at].path, error })
    }
  }

  awaited_folders = find_awaited_folders(listing, exported, verdicts)
  traced = trace.trace(Evidence { listing, exported, verdicts, awaited_folders }, naming, uploads)
  faults.extend(traced.faults)
  patterns = protection.first_patterns(listing.files, traced.clusters, keep_rules)
  var wanted = Wanted {}
  for at, file in listing.files {
    is_protected = patterns.has(traced.clusters[at])
    if is_protected { wanted.protected.add(file.path) }
    if is_protected or traced.keeps[at] is some(reason) and reason is not :behind_link(_) {
      wanted.paths.add(file.path)
    }
  }

  wanted
}

// A link is broken for now if its folder is only in the holding folder, so the disk can't say where
// it leads. The folder's files are only wanted as lookalikes, so a guess will do.
fn find_awaited_folders(
  listing: Listing,
  exported: [Record],
  verdicts: [records.Verdict],
) -> Map<Size, Identity> {
  var awaited = Map<Size, Identity>()
  for at, verdict in verdicts {
    if verdict is not :missing | :missing_or_deleted { continue }
    for path in exported[at].paths() {
      awaited[at] = links.guess_folder(path, listing) else continue
      break
    }
  }

  awaited
}
