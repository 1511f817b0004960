// Writes a survey as JSON Lines, and sums it up.
import codec
import io
import json
import system
import ./export { Record }
import ./families { Doubt, Family }
import ./family_moves { Move, Moves }
import ./records
import ./survey { Survey }
import ./trace { Keep }
import ./tree { File }

// From best to worst. Something that couldn't be read outweighs drift, since it may hide more.
pub table Outcome | exit_code: u8 {
  clean           | 0
  drifted         | 1
  incomplete      | 3
}

// Passes each line to `add`. The last is the summary, so a report without one was cut short.
pub fn write(exported: [Record], found: Survey, moves: Moves?, add: fn([u8]) fails io.Error) {
  // Each record's line is made once, in order, and with its own verdict.
  claim before record_line(record, verdict) {
    at = record_line.calls.size
    exported.get(at) == record and found.verdicts.get(at) == verdict
  }

  claim if succeeds { record_line.calls.size == found.verdicts.size }

  var record_counts = Map<Text, Int>()
  for index, verdict in found.verdicts {
    record_counts.increment(verdict_name(verdict))
    add(finish(record_line(exported[index], verdict)))
  }

  var file_counts = Map<Text, Int>()
  for index, file in found.listing.files {
    keep = found.keeps[index] else continue
    file_counts.increment(keep_name(keep))
    add(finish(file_line(file.path, keep, exported)))
  }

  var family_counts = Map<Text, Int>()
  for family in found.families {
    family_counts.increment(family.verdict.name)
    add(finish(family_line(family)))
  }

  for path in found.listing.others { add(finish(with_name(begin("skipped"), "path", path))) }
  for failure in found.listing.unreadable {
    add(
      finish(with_name(begin("unreadable"), "path", failure.path).text("error", "{failure.error}"))
    )
  }

  var summary = begin("summary")
    .text("outcome", outcome_of_run(found, moves).name)
    .put("records", record_counts)
    .put("files", file_counts)
    .put("families", family_counts)
  if moves is some(made) {
    var move_counts = Map<Text, Int>()
    for move in made.families {
      move_counts.increment(move_name(move.verdict))
      add(finish(move_line(move)))
    }

    bytes_moved = made.moved_files().sum(file => file.details.bytes)
    summary = summary.put("moves", move_counts).int("bytes_moved", bytes_moved)
  }

  add(finish(summary))
}

pub fn outcome_of_run(found: Survey, moves: Moves?) -> Outcome {
  if moves is some(made) and made.is_incomplete() { :incomplete } else { outcome(found) }
}

pub fn outcome(found: Survey) -> Outcome {
  claim (result is :incomplete)
    == (found.listing.unreadable.size > 0
      or (any verdict in found.verdicts { verdict is :unreadable(_) })
      or any family in found.families { family.verdict is :undecided })

  // All is never said to be well while a file is missing or an orphan.
  claim if result is :clean {
    (every verdict in found.verdicts { verdict is :present(_) | :appeared(_) | :blank })
      and every family in found.families { family.verdict is :too_recent }
  }

  has_gaps = not found.listing.unreadable.is_empty()
    or found.verdicts.any(verdict => verdict is :unreadable(_))
    or found.families.any(family => family.verdict is :undecided)
  if has_gaps { return :incomplete }

  has_drift = found.verdicts.any(verdict => verdict is not :present(_) | :appeared(_) | :blank)
    or found.families.any(family => family.verdict is :abandoned)
  if has_drift { :drifted } else { :clean }
}

fn record_line(record: Record, verdict: records.Verdict) -> json.Writer {
  start = begin("record").text("verdict", verdict_name(verdict))
  line = with_record(with_name(start, "path", record.path), record)
  if verdict is :unreadable(error) { line.text("error", "{error}") } else { line }
}

fn verdict_name(verdict: records.Verdict) -> Str {
  match verdict {
    :present(_) => "present"
    :appeared(_) => "appeared"
    :missing => "missing"
    :missing_or_deleted => "missing_or_deleted"
    :not_a_file(_) => "not_a_file"
    :unreadable(_) => "unreadable"
    :outside => "outside"
    :blank => "blank"
  }
}

fn file_line(path: Str, keep: Keep, exported: [Record]) -> json.Writer {
  line = with_name(begin("file").text("verdict", keep_name(keep)), "path", path)
  match keep {
    :recorded(_, record, _) | :lookalike(record, _) => with_record(line, exported[record])
    :behind_link(link) => with_name(line, "link", link)
    :protected(pattern) => with_name(line, "pattern", pattern)
  }
}

fn keep_name(keep: Keep) -> Str {
  match keep {
    :recorded(:itself, _, _) => "referenced"
    :recorded(:thumbnail, _, _) => "thumbnail"
    :recorded(:relative, _, _) => "relative"
    :lookalike(_, _) => "lookalike"
    :behind_link(_) => "behind_link"
    :protected(_) => "protected"
  }
}

fn family_line(family: Family) -> json.Writer {
  var files = List<json.RawJson>()
  for index, member in family.members { files.push(member_json(member.file, family.doubts[index])) }
  begin("family").text("verdict", family.verdict.name).json_list("files", files)
}

fn move_line(move: Move) -> json.Writer {
  files = move.files.map(file => member_json(file, doubt: none))
  line = begin("move").text("verdict", move_name(move.verdict)).json_list("files", files)
  if move.verdict is :stopped(:failed(error)) { line.text("error", "{error}") } else { line }
}

fn move_name(verdict: family_moves.Verdict) -> Str {
  match verdict {
    :set_aside => "set_aside"
    :restored => "restored"
    :held => "held"
    :stopped(:changed) => "changed"
    :stopped(:taken) => "taken"
    :stopped(:failed(_)) => "failed"
  }
}

fn member_json(file: File, doubt: Doubt?) -> json.RawJson {
  var member = with_name(json.object(), "path", file.path).int("bytes", file.details.bytes)
  if doubt is some(reason) { member = member.text("doubt", reason.name) }
  member.finish_raw()
}

fn with_record(take line: json.Writer, record: Record) -> json.Writer {
  with_name(line.int("line", record.line), "id", record.id)
}

fn begin(kind: Str) -> json.Writer { json.object().text("kind", kind) }

fn finish(take line: json.Writer) -> Text { line.finish() + "\n" }

// JSON can't hold a name that isn't UTF-8, and a repaired one could be another file's. So that's
// written as {"hex":"…"}, which no script will take for a path.
fn with_name(take line: json.Writer, member: Str, name: Str) -> json.Writer {
  bytes = system.raw_name_bytes(name)
  if bytes.utf8() is some(text) { return line.text(member, text) }
  line.object(member, json.object().text("hex", codec.hex(bytes)))
}
