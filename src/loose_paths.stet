// Finds the files that a misspelled record may have meant, with their thumbnails and relatives.
//
// The file that was meant may be lost, so it isn't enough to look for its name. Instead the rules
// are applied again, with the paths and the rules themselves spelled loosely.
import ./evidence { Evidence }
import ./export { Record }
import ./links
import ./naming { Naming }
import ./records
import ./spelling
import ./thumbnail_graph { ThumbnailGraph }

// Returns those of `paths` that are lookalikes, each with its record's position in the export.
pub fn find(paths: [Str], evidence: Evidence, naming: Naming) -> Map<Text, Size> {
  var found = Map<Text, Size>()
  meant_by = meant_paths(evidence)
  if meant_by.is_empty() { return found }

  var nodes = List<Text>(), their_paths = List<Str>()
  var seeds = List<Size>(), their_records = List<Size>()
  for path in paths {
    named_by = spelling.forms(path).filter_map(form => meant_by.get(form))
    for form in spelling.whole_forms(path) {
      if named_by.first() is some(record) {
        seeds.push(nodes.size)
        their_records.push(record)
      }

      nodes.push(form)
      their_paths.push(path)
    }
  }

  for meant, record in meant_by {
    seeds.push(nodes.size)
    their_records.push(record)
    nodes.push(meant)
  }

  ties = ThumbnailGraph(nodes, naming.loose()).ties(seeds)
  for node, path in their_paths {
    if ties[node] is some(tie) { found[path] = their_records[tie.seed] }
  }

  found
}

// Returns each loose path that may have been meant, with the first record that may have meant it.
fn meant_paths(evidence: Evidence) -> Map<Text, Size> {
  var meant_by = Map<Text, Size>()
  for record, verdict in evidence.verdicts {
    for path in doubtful_paths(evidence.exported[record], verdict) {
      // The record may have a prefix that we weren't told of.
      for form in links.guess(path, evidence.listing).flat_map(place => spelling.forms(place)) {
        for tail in spelling.tails(form) { _ = meant_by.get_or_insert(tail, record) }
      }
    }
  }

  meant_by
}

// Returns those of a record's paths that may not be quite what it meant.
fn doubtful_paths(row: Record, verdict: records.Verdict) -> List<Text> {
  var paths = List<Text>()
  written = if row.location is :inside(inside) { inside } else { row.path }
  if not verdict.is_found_as_written() or spelling.may_be_url(written) { paths.push(written) }
  if verdict.file() is none and row.decoded is some(decoded) { paths.push(decoded) }
  paths
}
