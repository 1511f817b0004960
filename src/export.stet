// The database's side of the survey: the exported records, and where in the tree each one points.
import csv
import system

const query_or_fragment = ascii_set("?#")

// Where a record's path leads.
pub type Location =
  | inside(Text)  // a path below the tree's top, spelled as a walk would spell it
  | top           // the tree's top itself
  | outside       // a URL or an absolute path with no known prefix, or something that isn't a path
  | blank

// One row of the export. Ids needn't be unique, so `line` is what tells records apart.
pub data Record {
  line: Int,
  id: Text,
  path: Text,
  location: Location,     // where the path leads as it's written
  decoded: Text? = none,  // where else in the tree it leads, if it's a URL
  is_url: Bool = false,
}

// Returns the paths in the tree that the record leads to, as it's written and then as a URL.
pub fn Record.paths(self) -> List<Text> {
  claim if @location is :inside(written) { result.has(written) }
  claim if @decoded is some(decoded) { result.has(decoded) }

  var paths = List<Text>()
  if @location is :inside(path) { paths.push(path) }
  if @decoded is some(path) { paths.push(path) }
  paths
}

pub type BadExport = no_column(Text) | cut_short | bad_row(csv.ParseError)

pub BadExport is Shown {
  fn text(self) -> LogLine {
    match self {
      :no_column(name) => "the header has no column named {name}"
      :cut_short => "it doesn't end with a line break, so it may have been cut short"
      :bad_row(problem) => "{problem}"
    }
  }
}

// Reads CSV that has the columns `id` and `path`. One bad row refuses the whole export, because the
// file of any record that was passed over would look like an orphan.
pub fn parse(contents: [u8], prefixes: [Text]) -> List<Record> {
  if not contents.ends_with("\n") { fail BadExport.cut_short }

  // Paths are bytes, so those that aren't UTF-8 are escaped just as they are in a listing.
  text = system.decode_file_name(contents)
  var rows = csv.named_reader(text, ',') catch e { fail BadExport.bad_row(e) }
  id_column = column(rows.names, "id")
  path_column = column(rows.names, "path")
  var records = List<Record>()
  while rows.next() catch e { fail BadExport.bad_row(e) } {
    path = rows.row[path_column]
    records.push(Record {
      line: rows.line,
      id: rows.row[id_column],
      path,
      location: locate(path, prefixes),
      decoded: decode_url(path, prefixes),
      is_url: url_prefix_size(path, prefixes) is not none,
    })
  }

  records
}

fn column(names: [Text], wanted: Str) -> Size {
  names.find_where(name => name == wanted) else fail BadExport.no_column(wanted)
}

// `prefixes` are the ways in which records spell the tree's top.
pub fn locate(path: Str, prefixes: [Text]) -> Location {
  if path.is_empty() { return :blank }
  if longest_prefix(path, prefixes) is some(size) { return normalize(path[size..]) }
  if not path.starts_with("/") and not has_scheme(path) { return normalize(path) }
  if prefixes.has("{path}/") { :top } else { :outside }
}

// Returns the file that a web server would send for a URL, if that's in the tree and isn't simply
// its path as written.
fn decode_url(path: Str, prefixes: [Text]) -> Text? {
  rest = path[(try url_prefix_size(path, prefixes))..]
  escaped = rest[..rest.find_in(query_or_fragment) else rest.size]
  plain = system.decode_file_name(system.raw_name_bytes(escaped).percent_decode_lenient())
  :inside(decoded) = normalize(plain) else return none
  if normalize(rest) == :inside(decoded) { none } else { decoded }
}

// Returns none for a record that isn't a URL. Only the prefix makes a record a URL.
fn url_prefix_size(path: Str, prefixes: [Text]) -> Size? {
  size = try longest_prefix(path, prefixes)
  if path[..size].contains("://") { size } else { none }
}

fn has_scheme(path: Str) -> Bool {
  path.cut_text("://") is (scheme, some(_)) and not scheme.has('/')
}

// Returns the size of the longest prefix that fits.
fn longest_prefix(path: Str, prefixes: [Text]) -> Size? {
  prefixes.filter_map(prefix => if fits(prefix, path) { prefix.size } else { none }).max()
}

// A prefix can't end inside a word, so /uploads isn't a prefix of /uploads2/a.jpg.
fn fits(prefix: Str, path: Str) -> Bool {
  rest = path.strip_prefix(prefix) else return false
  ends_in_punctuation = prefix.bytes.last() is some(last)
    and last < 128
    and not last.is_letter()
    and not last.is_digit()
  ends_in_punctuation or rest.starts_with("/")
}

fn normalize(path: Str) -> Location {
  if path.has(0) { return :outside }

  var names = List<Str>()
  for name in path.split('/') {
    match name {
      "" | "." => {}
      ".." => if names.pop() is none { return :outside }
      else => names.push(name)
    }
  }

  if names.is_empty() { :top } else { :inside(names.join("/")) }
}
