// Works out from the rules where files could be that the survey hasn't seen, since they're behind a
// link or in a folder that can't be read.
import ./naming { Key, Naming }
import ./pattern { Piece, Shape }
import ./tree

// The paths that such a file could have. It's a side of a rule, with some placeholders filled in.
pub type Outline { pieces: List<Piece> }

// Where an outline's paths are: in `folder`, or up to `depth` folders further down. `is_open` says
// that any number of folders may come among those.
pub data Area { folder: Text, depth: Size, is_open: Bool }

// Returns the outline of the paths that have this key as an original, unless none can.
pub fn originals_of(key: Key, naming: Naming) -> Outline? {
  filled(naming.rule_of(key).original.pattern.pieces, naming.values_of(key))
}

fn thumbnails_of(key: Key, naming: Naming) -> Outline? {
  filled(naming.rule_of(key).thumbnail.pattern.pieces, naming.values_of(key))
}

// Returns outlines of all that the rules join directly to a path: its thumbnails, its other sizes
// and its originals.
pub fn joined_to(path: Str, naming: Naming) -> List<Outline> {
  above = naming.keys_as_thumbnail(path)
  (naming.keys_as_original(path) + above).filter_map(key => thumbnails_of(key, naming))
    + above.filter_map(key => originals_of(key, naming))
}

// Puts these values in place of the placeholders so named. Returns none if one doesn't fit.
fn filled(open: [Piece], values: [(Text, [u8])]) -> Outline? {
  var pieces = copy open
  for at, piece in open {
    :placeholder(name, shape) = piece else continue
    (_, value) = values.first_where(((given, _)) => given == name) else continue
    if not shape.fits(value) { return none }

    // A value that has only part of a character is left open.
    if value.utf8() is some(text) { pieces[at] = :literal(text) }
  }

  Outline { pieces }
}

// Returns none if no path can be there, as when a folder's name was filled with "..".
pub fn Outline.area(self) -> Area? {
  var start = "", depth = 0, is_open = false, is_fixed = true
  for piece in @pieces {
    match piece {
      :literal(text) => if is_fixed { start.add(text) } else { depth += text.count("/") }
      :placeholder(_, shape) => {
        is_fixed = false
        is_open = is_open or shape is :folders
        depth += shape.samples().map(sample => sample.count("/")).max() else 0
      }
    }
  }

  folder = tree.parent(start)
  if start.has('/') and pattern.has_odd_name(folder) {
    none
  } else {
    Area { folder, depth, is_open }
  }
}

// Returns examples of the outline's paths below a folder. It's empty just if there are none.
pub fn Outline.examples_below(self, folder: Str) -> List<Text> {
  start = if folder.is_empty() { "" } else { "{folder}/" }
  endings(@pieces, start).map(ending => start + ending)
}

pub fn Outline.can_be_below(self, folder: Str) -> Bool { not @examples_below(folder).is_empty() }

// Returns examples of what the pieces may spell after `start`, which is empty or ends with a slash.
fn endings(pieces: [Piece], start: Str) -> List<Text> {
  piece = pieces.first() else return if start.is_empty() { [""] } else { [] }
  values: List<Text> = match piece {
    :literal(text) => [text]
    :placeholder(_, shape) => if start.is_empty() {
      shape.samples()
    } else {
      starts_of(start, shape)
    }
  }

  values.flat_map(value => {
    if start.strip_prefix(value) is some(rest) { return endings(pieces[1..], rest) }
    beyond = value.strip_prefix(start) else return []
    endings(pieces[1..], "").map(ending => beyond + ending)
  })
}

// Returns the values with which `text` may start, and any choice, since that may run on past it.
fn starts_of(text: Str, shape: Shape) -> List<Text> {
  if shape is :choice(choices) { return choices }

  var values = List<Text>()
  for size in 0..shape.longest_fit(text) + 1 {
    value = text.bytes[..size].utf8() else continue
    if shape.can_end(value) { values.push(value) }
  }

  values
}

// Makes up an original for each key that may have one in a hidden folder. Two rules may each leave
// out a part of its path that the other keeps, so a key is also tried along with a recorded one.
pub fn assumed_originals(
  hidden_in: Map<Key, Text>,
  recorded: Set<Key>,
  naming: Naming,
) -> List<Text> {
  var partners = Map<Overlap, Key>()
  for key, _ in hidden_in {
    if not recorded.has(key) { continue }
    for overlap in overlaps(key, naming) { partners[overlap] = key }
  }

  var paths = List<Text>()
  for key, folder in hidden_in {
    paths.append(originals_of(key, naming)?.examples_below(folder) else [])
    for overlap in overlaps(key, naming) {
      partner = partners.get(overlap.reversed()) else continue
      for outline in originals_of_both(key, partner, naming) {
        paths.append(outline.examples_below(folder) + outline.examples_below(hidden_in[partner]))
      }
    }
  }

  paths
}

// The lines of a key's rule and of another, and the key's values for the placeholders that both
// rules keep. Two keys can only have an original in common if they agree on those.
data Overlap { own_line: Int, other_line: Int, values: List<List<u8>> }

fn Overlap.reversed(self) -> Overlap {
  Overlap { own_line: @other_line, other_line: @own_line, values: @values }
}

fn overlaps(key: Key, naming: Naming) -> List<Overlap> {
  own_line = naming.rule_of(key).line
  values = naming.values_of(key).sorted_by(((name, _)) => name)
  var found = List<Overlap>()
  for other in naming.rules {
    if other.line == own_line { continue }
    names = other.shared_names()
    common = values.filter(((name, _)) => names.has(name)).map(((_, value)) => copy value)
    found.push(Overlap { own_line, other_line: other.line, values: common })
  }

  found
}

// Returns each key's outline for originals, with its gaps filled from the other key.
fn originals_of_both(first: Key, second: Key, naming: Naming) -> List<Outline> {
  [(first, second), (second, first)].filter_map(
    ((key, other)) => filled((try originals_of(key, naming)).pieces, naming.values_of(other))
  )
}
