// The database's side of the survey: the exported records, and where in the tree each one points.
import csv
import system

// Where a record's path leads.
pub type Location =
  | inside(Text)  // a path below the tree's top, spelled as a walk would spell it
  | outside       // a URL, an absolute path with no known prefix, or something that isn't a path
  | blank

// One row of the export. Ids needn't be unique, so `line` is what tells records apart.
pub data Record { line: Int, id: Text, path: Text, location: Location }

pub type BadExport = no_column(Text) | cut_short | bad_row(csv.ParseError)

pub BadExport is Shown {
  fn text(self) -> LogLine {
    match self {
      :no_column(name) => "the header has no column named {name}"
      :cut_short => "it doesn't end with a line break, so it may have been cut short"
      :bad_row(problem) => "{problem}"
    }
  }
}

// Reads CSV that has the columns `id` and `path`. One bad row refuses the whole export, because the
// file of any record that was passed over would look like an orphan.
pub fn parse(contents: [u8], prefixes: [Text]) -> List<Record> {
  if not contents.ends_with("\n") { fail BadExport.cut_short }

  // Paths are bytes, so those that aren't UTF-8 are escaped just as they are in a listing.
  text = system.decode_file_name(contents)
  var rows = csv.named_reader(text, ',') catch e { fail BadExport.bad_row(e) }
  id_column = column(rows.names, "id")
  path_column = column(rows.names, "path")
  var records = List<Record>()
  while rows.next() catch e { fail BadExport.bad_row(e) } {
    path = rows.row[path_column]
    records.push(Record {
      line: rows.line,
      id: rows.row[id_column],
      path,
      location: locate(path, prefixes),
    })
  }

  records
}

fn column(names: [Text], wanted: Str) -> Size {
  names.find_where(name => name == wanted) else fail BadExport.no_column(wanted)
}

// `prefixes` are the ways in which records spell the tree's top. The longest that fits is used.
pub fn locate(path: Str, prefixes: [Text]) -> Location {
  if path.is_empty() { return :blank }
  if path.has(0) { return :outside }

  below_prefix = prefixes.filter_map(prefix => below(path, prefix)).min_by(rest => rest.size)
  if below_prefix is some(rest) { return normalize(rest) }
  if path.starts_with("/") or is_url(path) { :outside } else { normalize(path) }
}

fn is_url(path: Str) -> Bool {
  path.cut_text("://") is (scheme, some(_)) and not scheme.has('/')
}

// A prefix can't end inside a word, so /uploads isn't a prefix of /uploads2/a.jpg.
fn below(path: Str, prefix: Str) -> Text? {
  rest = try path.strip_prefix(prefix)
  ends_in_punctuation = prefix.bytes.last() is some(last)
    and last < 128
    and not last.is_letter()
    and not last.is_digit()
  if ends_in_punctuation or rest.starts_with("/") { rest } else { none }
}

fn normalize(path: Str) -> Location {
  var names = List<Str>()
  for name in path.split('/') {
    match name {
      "" | "." => {}
      ".." => if names.pop() is none { return :outside }
      else => names.push(name)
    }
  }

  if names.is_empty() { :outside } else { :inside(names.join("/")) }
}
