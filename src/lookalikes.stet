// Finds the files that a record may have meant, and their kin.
//
// The file that was meant may be lost, so it isn't enough to look for its name. Instead the rules
// are applied again, with the paths and the rules themselves spelled loosely.
import ./export { Record }
import ./kinship { Kinship }
import ./naming { Naming }
import ./records
import ./spelling

// Returns those of `paths` that are lookalikes, each with its record's position in the export.
pub fn find(
  paths: [Str],
  exported: [Record],
  verdicts: [records.Verdict],
  naming: Naming,
) -> Map<Text, Size> {
  var found = Map<Text, Size>()
  meant_by = guesses(exported, verdicts)
  if meant_by.is_empty() { return found }

  var nodes = List<Text>(), seeds = List<Size>(), their_records = List<Size>()
  for path in paths {
    if spelling.forms(path).filter_map(form => meant_by.get(form)).first() is some(record) {
      seeds.push(nodes.size)
      their_records.push(record)
    }

    nodes.push(spelling.loose(path))
  }

  for guess, record in meant_by {
    seeds.push(nodes.size)
    their_records.push(record)
    nodes.push(guess)
  }

  ties = Kinship(nodes, naming.loose()).ties(seeds)
  for node, path in paths {
    if ties[node] is some(tie) { found[path] = their_records[tie.seed] }
  }

  found
}

// Returns each loose path that may have been meant, with the first record that may have meant it.
fn guesses(exported: [Record], verdicts: [records.Verdict]) -> Map<Text, Size> {
  var meant_by = Map<Text, Size>()
  for record, verdict in verdicts {
    row = exported[record]
    path = if row.location is :inside(inside) { inside } else { row.path }
    if verdict.file() is not none and not spelling.may_be_url(path) { continue }

    // The record may have a prefix that we weren't told of.
    for form in spelling.forms(path) {
      for tail in spelling.tails(form) { _ = meant_by.get_or_insert(tail, record) }
    }
  }

  meant_by
}
