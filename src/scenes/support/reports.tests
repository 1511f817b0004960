// Reads a report back. Only `lines` parses it. The functions that return a phrase for each line are
// for comparing with what's expected, and a test that needs a part of a line asks `lines`.
import json
import server/scenarios { CommandResult }

// What a line doesn't have is empty. `cause` is its record's id, its link or its pattern.
pub data Line { verdict: Text, path: Text, cause: Text, members: List<Member> }

pub data Member { path: Text, doubt: Text }

// Returns the report's lines of one kind, in order.
pub fn lines(run: CommandResult, kind: Str) -> List<Line> {
  var found = List<Line>()
  for text in run.stdout.lines() {
    line = json.parse(text)
    if line.at("kind").text() != kind { continue }

    var members = List<Member>()
    if kind is "family" | "move" {
      for file in line.at("files").items() {
        doubt = file.at("doubt").opt_text() else ""
        members.push(Member { path: file.at("path").text(), doubt })
      }
    }

    found.push(Line {
      verdict: line.at("verdict").text(),
      path: line.at("path").opt_text() else "",
      cause: ["id", "link", "pattern"].filter_map(name => line.at(name).opt_text()).join(" "),
      members,
    })
  }

  found
}

pub fn Line.paths(self) -> List<Text> { @members.map(member => member.path) }

// Returns "a.jpg referenced 1" for a file, or "too_recent a.jpg thumbs/a_9.jpg:changed" for a
// family or a move.
pub fn Line.phrase(self) -> Text {
  if @members.is_empty() { return "{@path} {@verdict} {@cause}" }

  var phrase = copy @verdict
  for member in @members {
    phrase.add(" {member.path}")
    if not member.doubt.is_empty() { phrase.add(":{member.doubt}") }
  }

  phrase
}

pub fn verdicts(run: CommandResult, kind: Str) -> List<Text> {
  lines(run, kind).map(line => line.verdict)
}

pub fn kept(run: CommandResult) -> List<Text> { lines(run, "file").map(line => line.phrase()) }

pub fn families(run: CommandResult) -> List<Text> {
  lines(run, "family").map(line => line.phrase())
}

pub fn moves(run: CommandResult) -> List<Text> { lines(run, "move").map(line => line.phrase()) }

// Returns the files of all the families or moves that have a verdict, in order.
pub fn members_with(run: CommandResult, kind: Str, verdict: Str) -> List<Text> {
  lines(run, kind).filter(line => line.verdict == verdict).flat_map(line => line.paths()).sorted()
}

pub fn orphans(run: CommandResult) -> List<Text> { members_with(run, "family", "abandoned") }

pub fn is_in_a_family(run: CommandResult, path: Str) -> Bool {
  lines(run, "family").any(line => line.paths().has(path))
}

pub fn warning(line: Int) -> Text {
  "upload-survey: warning: rules: line {line}: no file in the tree is a thumbnail by this rule\n"
}
