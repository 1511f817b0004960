// Guesses at what a record may have meant, other than the very path that it has.
import system
import unicode
import ./tree { max_path_bytes }

// Returns what's left of a path as each leading folder is dropped, from the longest that a file
// could have.
pub fn tails(path: Str) -> List<Text> {
  // However long a record is, there's only so much to guess at.
  claim result.size <= max_path_bytes
  claim every tail in result { tail.size <= max_path_bytes }

  var names = List<Str>()
  for name in path.split('/') {
    match name {
      "" | "." => {}
      ".." => _ = names.pop()
      else => names.push(name)
    }
  }

  var found = List<Text>(), tail = ""
  for name in reverse names {
    invariant found.size <= tail.size <= max_path_bytes

    tail = if tail.is_empty() { name } else { "{name}/{tail}" }
    if tail.size > max_path_bytes { break }
    found.push(tail)
  }

  found.reversed()
}

// Two paths may mean the same file if they share one of these forms. Besides its whole forms, they
// do without the spaces at its ends and a URL's query, and take backslashes for slashes.
pub fn forms(path: Str) -> List<Text> {
  var found = whole_forms(path)
  whole = copy found[0]
  found.push_unique(unicode.trim(whole))

  // The query begins at the first question mark, unless that's escaped and part of a name.
  if whole.cut('?') is (before_query, some(_)) { found.push_unique(unicode.trim(before_query)) }
  if path.cut('?') is (before_query, some(_)) { found.push_unique(loose(before_query)) }
  if whole.has('\\') { found.append(found.map(form => form.replace(`\`, "/"))) }
  found
}

// Returns the loose path, and the same with its escapes left in, if it has any. What seems to be
// one may span two parts of a rule, as where 50%200.jpg is 50%.jpg at a width of 200.
pub fn whole_forms(path: Str) -> List<Text> {
  var found: List<Text> = [loose(path)]
  if path.has('%') { found.push_unique(fold(system.raw_name_bytes(path))) }
  found
}

// Whether a path would name another file if it were read as a URL.
pub fn may_be_url(path: Str) -> Bool { path.has('%') or path.has('+') or path.has('?') }

// Evens out the ways in which stored paths tend to differ: case, how accents are encoded and a
// URL's escapes. It adds no slash and trims nothing, so a name is alike wherever a rule puts it.
pub fn loose(path: Str) -> Text {
  var text = fold(unescape(system.raw_name_bytes(path)))

  // Splitting off an accent can complete an escape, as in %Dé.
  while text.has('%') {
    plain = unescape(text)
    if plain.size == text.size { break }
    text = fold(plain)
  }

  text
}

fn fold(path: [u8]) -> Text {
  unicode.nfd(unicode.fold_full(unicode.nfd(from_utf8_or_latin1(path)))).replace("+", " ")
}

// Decodes escapes until none is left, since a file's own name may have some. A stray % stays, and
// an escaped slash becomes a backslash, since that too may or may not be part of a name.
fn unescape(path: [u8]) -> List<u8> {
  var plain = List<u8>()
  for byte in path {
    plain.push(byte)
    while plain.last_items(3) is ['%', high, low]
        and high.to_digit(16) is some(sixteens)
        and low.to_digit(16) is some(ones) {
      plain.truncate(plain.size - 3)
      decoded = u8(sixteens * 16 + ones)
      plain.push(if decoded == '/' { '\\' } else { decoded })
    }
  }

  plain
}

fn from_utf8_or_latin1(bytes: [u8]) -> Text {
  if bytes.utf8() is some(text) { return text }

  var mixed = "", at = 0
  while at < bytes.size {
    (char, size) = bytes.decode_char(at) else (Char(bytes[at]), 1)
    mixed.push_char(char)
    at += size
  }

  mixed
}

expect tails("/old/./a//b.jpg") == ["old/a/b.jpg", "a/b.jpg", "b.jpg"]
expect tails("../a/x/../b.jpg") == ["a/b.jpg", "b.jpg"]
expect tails("") == []
expect forms(" A\\Café%201.JPG?v=2").has("a/cafe\u{301} 1.jpg")
expect forms("100%.jpg") == ["100%.jpg"]
