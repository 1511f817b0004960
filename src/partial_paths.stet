// Finds the files whose path a record gives only a part of. The names have to match exactly.
import ./export { Record }
import ./records
import ./spelling
import ./tree { Listing }

// Both are positions, in the listing's files and in the export.
pub data Match { file: Size, record: Size }

// Returns the files that a record with no file may have meant, if it left out their leading
// folders.
pub fn by_end(listing: Listing, exported: [Record], verdicts: [records.Verdict]) -> List<Match> {
  var meant_by = Map<Text, Size>()
  for record, verdict in verdicts {
    if verdict.file() is not none { continue }
    for end in ends(exported[record], verdict) { _ = meant_by.get_or_insert(end, record) }
  }

  var found = List<Match>()
  for file, listed in listing.files {
    var rest = listed.path[..]
    while rest.cut('/') is (_, some(end)) {
      if meant_by.get(end) is some(record) { found.push(Match { file, record }) }
      rest = end
    }
  }

  found
}

// The folders of a record that's outside may have nothing to do with the tree's.
fn ends(row: Record, verdict: records.Verdict) -> List<Text> {
  if verdict is :outside { spelling.tails(row.path).last_items(1) } else { row.paths() }
}
