// Patterns for paths, such as {dir/}{name}_{width:digits}.jpg.
import ./spelling

// What a placeholder can stand for.
pub type Shape =
  | text                // {name}: one byte or more, with no slash
  | digits              // {name:digits}
  | word                // {name:word}: ASCII letters and digits
  | folders             // {name/}: any number of folders, even none, each with its slash
  | choice(List<Text>)  // {name:small|large}

pub type Piece = literal(Text) | placeholder(name: Text, shape: Shape)

pub type Pattern { pub readonly pieces: List<Piece> }

pub table BadPattern | message: LogLine {
  not_relative       | "a pattern is a path below the tree's top, with no empty name, . or .."
  unmatched_brace    | "a brace has no partner"
  bad_name           | "a placeholder's name is made of letters, digits and _"
  repeated_name      | "a placeholder is used twice in one pattern"
  bad_shape          | "after a colon comes digits, word, or choices such as small|large"
  misplaced_folders  | "a placeholder for folders comes first, or after a slash"
}

pub fn Pattern.parse(source: Str) -> Pattern {
  // Such a pattern could never match, and the thumbnails that it was meant for would be orphans.
  if has_odd_name(source) { fail BadPattern.not_relative }

  var pattern = Pattern { pieces: [] }, rest = source
  loop {
    (literal, opened) = rest.cut('{')
    if literal.has('}') { fail BadPattern.unmatched_brace }
    if not literal.is_empty() { pattern.pieces.push(:literal(literal)) }

    after_brace = opened else return pattern
    (inside, some(after)) = after_brace.cut('}') else fail BadPattern.unmatched_brace
    pattern.add_placeholder(inside)
    rest = after
  }
}

pub fn has_odd_name(path: Str) -> Bool { path.split('/').any(name => name is "" | "." | "..") }

fn Pattern.add_placeholder(edit self, source: Str) {
  (name, shape) = parse_placeholder(source)
  if name.is_empty() or not name.bytes.all(byte => is_word_byte(byte) or byte == '_') {
    fail BadPattern.bad_name
  }

  if @names().has(name) { fail BadPattern.repeated_name }
  if shape is :folders and not @ends_between_names() { fail BadPattern.misplaced_folders }
  @pieces.push(:placeholder(name, shape))
}

fn parse_placeholder(source: Str) -> (Text, Shape) {
  if source.strip_suffix("/") is some(name) { return (name, :folders) }

  (name, after_colon) = source.cut(':')
  shape = after_colon else return (name, :text)
  if shape == "digits" { return (name, :digits) }
  if shape == "word" { return (name, :word) }

  // A lone choice is more likely a misspelled shape.
  if not shape.has('|') or shape.has('{') { fail BadPattern.bad_shape }
  var choices = List<Text>()
  for choice in shape.split('|') { choices.push_unique(choice) }
  (name, :choice(choices))
}

fn Pattern.ends_between_names(self) -> Bool {
  match @pieces.last() else return true {
    :literal(text) => text.ends_with("/")
    :placeholder(_, shape) => shape is :folders
  }
}

// Returns the placeholders' names, from left to right.
pub fn Pattern.names(self) -> List<Text> {
  @pieces.filter_map(piece => if piece is :placeholder(name, _) { name } else { none })
}

// Returns the pattern for the same paths when they're spelled loosely.
pub fn Pattern.loose(self) -> Pattern {
  pieces: List<Piece> = @pieces.map(piece => match piece {
    :literal(text) => Piece.literal(spelling.loose(text))
    :placeholder(name, :choice(choices)) =>
      Piece.placeholder(name, :choice(choices.map(choice => spelling.loose(choice))))
    :placeholder(_, _) => piece
  })

  Pattern { pieces }
}

// Whether the placeholder of this name can have the same value in both patterns.
pub fn Pattern.can_share(self, other: Pattern, name: Str) -> Bool {
  (own, theirs) = (@shape_of(name), other.shape_of(name))
  (own.samples() + theirs.samples()).any(value => own.fits(value) and theirs.fits(value))
}

fn Pattern.shape_of(self, wanted: Str) -> Shape {
  for piece in @pieces {
    if piece is :placeholder(name, shape) and name == wanted { return shape }
  }

  panic("a shared name is in both patterns")
}

// If two shapes have any value in common, it's so for one of their samples.
pub fn Shape.samples(self) -> List<Text> {
  match self {
    :text | :digits | :word => ["1"]
    :folders => [""]
    :choice(choices) => choices
  }
}

pub fn Shape.fits(self, value: [u8]) -> Bool {
  @longest_fit(value) == value.size and @can_end(value)
}

// Whether the placeholders can take these values, and the pattern then spells the path.
pub spec fn Pattern.spells(self, values: [[u8]], path: [u8]) -> Bool {
  spell(@pieces, values, path)
}

spec fn spell(pieces: [Piece], values: [[u8]], path: [u8]) -> Bool {
  piece = pieces.first() else return values.is_empty() and path.is_empty()
  match piece {
    :literal(text) => path.starts_with(text) and spell(pieces[1..], values, path[text.size..])
    :placeholder(_, shape) => values.first() is some(value)
      and shape.allows(value)
      and path.starts_with(value)
      and spell(pieces[1..], values[1..], path[value.size..])
  }
}

// This is README.md's table of placeholders.
spec fn Shape.allows(self, value: [u8]) -> Bool {
  match self {
    :text => value.size > 0 and every byte in value { byte != '/' }
    :digits => value.size > 0 and every byte in value { byte is '0'..='9' }
    :word => value.size > 0 and every byte in value { byte is '0'..='9' | 'a'..='z' | 'A'..='Z' }
    :folders => value.is_empty() or value.last() == '/'
    :choice(choices) => any choice in choices { choice.bytes == value }
  }
}

pub fn Pattern.matches(self, path: [u8]) -> Bool {
  claim every values: List<[u8]> {
    if @spells(values, path) { result }
  }

  not @readings(path).is_empty()
}

// Returns every way to read `path` as this pattern, and not just the first, since a_1_2.jpg may be
// a thumbnail of a.jpg or of a_1.jpg. Each has the placeholders' values, from left to right.
pub fn Pattern.readings(self, path: [u8]) -> List<List<[u8]>> {
  claim every values: List<[u8]> {
    if @spells(values, path) { result.has(values) }
  }

  var values = List<[u8]>(), found = List<List<[u8]>>()
  read_on(@pieces, path, edit values, edit found)
  found
}

fn read_on(pieces: [Piece], rest: [u8], edit values: List<[u8]>, edit found: List<List<[u8]>>) {
  from rest, values
  claim values == old values
  claim every reading in old found { found.has(reading) }
  claim every others: List<[u8]> {
    if spell(pieces, others, rest) { found.has(values + others) }
  }

  piece = pieces.first() else {
    if rest.is_empty() { found.push(copy values) }
    return
  }

  match piece {
    :literal(text) => if rest.strip_prefix(text) is some(after) {
      read_on(pieces[1..], after, edit values, edit found)
    }
    :placeholder(_, shape) => for size in 0..shape.longest_fit(rest) + 1 {
      invariant every others: List<[u8]> {
        if spell(pieces, others, rest) and others[0].size < size { found.has(values + others) }
      }

      if not shape.can_end(rest[..size]) { continue }
      values.push(rest[..size])
      read_on(pieces[1..], rest[size..], edit values, edit found)
      _ = values.pop()
    }
  }
}

// No longer start of `rest` has this shape.
pub fn Shape.longest_fit(self, rest: [u8]) -> Size {
  claim result <= rest.size
  claim every size in 0..=rest.size {
    if @allows(rest[..size]) { size <= result }
  }

  match self {
    :text => rest.find_or_end('/')
    :digits => rest.find_where(byte => not byte.is_digit()) else rest.size
    :word => rest.find_where(byte => not is_word_byte(byte)) else rest.size
    :folders => rest.size
    :choice(choices) => min(choices.max_by(choice => choice.size)?.size else 0, rest.size)
  }
}

// Whether a value that's within the longest fit has this shape.
pub fn Shape.can_end(self, value: [u8]) -> Bool {
  claim if @allows(value) { result }

  match self {
    :text | :digits | :word => not value.is_empty()
    :folders => value.is_empty() or value.last() == '/'
    :choice(choices) => choices.any(choice => choice.bytes == value)
  }
}

fn is_word_byte(byte: u8) -> Bool { byte.is_letter() or byte.is_digit() }
