// Finds the files whose path a record gives only a part of. The names have to match exactly.
import ./evidence { Evidence }
import ./export { Record }
import ./records
import ./spelling
import ./tree { Identity }

// Both are positions, in the listing's files and in the export.
pub data Match { file: Size, record: Size }

// Returns the files that a record with no file may have meant, if it left out their leading
// folders.
pub fn by_end(evidence: Evidence) -> List<Match> {
  var meant_by = Map<Text, Size>()
  for record, verdict in evidence.verdicts {
    if verdict.file() is not none { continue }
    for end in ends(evidence.exported[record], verdict) { _ = meant_by.get_or_insert(end, record) }
  }

  var found = List<Match>()
  for file, listed in evidence.listing.files {
    var rest = listed.path[..]
    while rest.cut('/') is (_, some(end)) {
      if meant_by.get(end) is some(record) { found.push(Match { file, record }) }
      rest = end
    }
  }

  found
}

// The folders of a record that's outside may have nothing to do with the tree's.
fn ends(row: Record, verdict: records.Verdict) -> List<Text> {
  is_outside = verdict is :outside and row.location is not :top
  if is_outside { spelling.tails(row.path).last_items(1) } else { row.paths() }
}

// Returns the files below a folder that a record names, each with the record of the nearest.
pub fn by_start(evidence: Evidence) -> List<Match> {
  var found = List<Match>()
  named_by = named_folders(evidence)
  if named_by.is_empty() { return found }
  for file, listed in evidence.listing.files {
    above = tree.folders_above(listed.path).filter_map(folder => named_by.get(folder))
    if above.first() is some(record) { found.push(Match { file, record }) }
  }

  found
}

// Returns each folder below the top that a record leads to, by its path or under another name.
fn named_folders(evidence: Evidence) -> Map<Text, Size> {
  var named_by = Map<Text, Size>(), found_by = Map<Identity, Size>()
  for record, row in evidence.exported {
    for path in row.paths() {
      if evidence.listing.folders.has(path) { _ = named_by.get_or_insert(path, record) }
    }

    if evidence.folder_of(record) is some(folder) { _ = found_by.get_or_insert(folder, record) }
  }

  for path, folder in evidence.listing.folders {
    if not path.is_empty() and found_by.get(folder) is some(record) {
      _ = named_by.get_or_insert(path, record)
    }
  }

  named_by
}
