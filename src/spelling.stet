// Guesses at what a record may have meant, when its path leads to no file.
import unicode

// Linux opens no path that's longer than this.
const max_path_bytes = 4095

// Returns what's left of a path as each leading folder is dropped, from the longest that a file
// could have.
pub fn tails(path: Str) -> List<Text> {
  // However long a record is, there's only so much to guess at.
  claim result.size <= max_path_bytes
  claim every tail in result { tail.size <= max_path_bytes }

  var names = List<Str>()
  for name in path.split('/') {
    match name {
      "" | "." => {}
      ".." => _ = names.pop()
      else => names.push(name)
    }
  }

  var found = List<Text>(), tail = ""
  for name in reverse names {
    invariant found.size <= tail.size <= max_path_bytes

    tail = if tail.is_empty() { name } else { "{name}/{tail}" }
    if tail.size > max_path_bytes { break }
    found.push(tail)
  }

  found.reversed()
}

// Paths have the same loose form if they differ only in the ways that stored paths tend to: case,
// how accents are encoded, spaces at the ends, a URL's escapes and query, or backslashes.
pub fn loose(path: Str) -> Text {
  decoded = path.percent_decode() else path
  (before_query, _) = decoded.cut('?')
  unicode.name_key(before_query.replace(`\`, "/"))
}

expect tails("/old/./a//b.jpg") == ["old/a/b.jpg", "a/b.jpg", "b.jpg"]
expect tails("../a/x/../b.jpg") == ["a/b.jpg", "b.jpg"]
expect tails("") == []
expect loose(" A\\Cafe\u{301}%201.JPG?v=2") == "a/café 1.jpg"
expect loose("100%.jpg") == "100%.jpg"
