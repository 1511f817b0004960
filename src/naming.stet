// The shop's rules for naming thumbnails, each a line such as
//
//     {dir/}{name}.{ext:word} -> {dir/}thumbs/{name}_{width:digits}.jpg
//
// A thumbnail's name may leave out part of its original's, so it can't be turned back into one.
// Instead both are reduced to keys. A path may be a thumbnail of another if they share a key.
import system
import ./pattern { Pattern }

// A rule's number, and the values of the placeholders that are on both of its sides.
pub type Key = List<u8>

// `shared` has the positions of those placeholders in this side's pattern.
type Side { pattern: Pattern, shared: List<Size> }

// The rules' left sides, their right sides and their line numbers, in the same order.
pub type Naming { originals: List<Side>, thumbnails: List<Side>, pub readonly lines: List<Int> }

pub data BadRule { line: Int, message: Text }

pub BadRule is Shown {
  fn text(self) -> LogLine { "line {@line}: {system.unquoted_line(@message)}" }
}

pub fn Naming.parse(source: Str) -> Naming {
  var naming = Naming { originals: [], thumbnails: [], lines: [] }
  for index, text in source.trim_prefix("\u{feff}").lines() {
    rule = text.trim()
    if not rule.is_empty() and not rule.starts_with("#") { naming.add_rule(rule, index + 1) }
  }

  naming
}

fn Naming.add_rule(edit self, rule: Str, line: Int) {
  (left, some(right)) = rule.cut_text("->")
    else fail BadRule { line, message: "expected ORIGINAL -> THUMBNAIL" }

  if runs_on(right) {
    fail BadRule { line, message: "each rule and each comment needs a line of its own" }
  }

  (original, thumbnail) = (Pattern.parse(left.trim()), Pattern.parse(right.trim())) catch e {
    fail BadRule { line, message: "{e.message}" }
  }

  shared = original.names().filter(name => thumbnail.names().has(name))
  if shared.is_empty() {
    fail BadRule { line, message: "the two sides share no placeholder" }
  }

  // The rule would never apply, and the thumbnails that it was meant for would be orphans.
  if shared.first_where(name => not original.can_share(thumbnail, name)) is some(name) {
    fail BadRule { line, message: "no value of \{{name}} fits both sides" }
  }

  @originals.push(Side(original, shared))
  @thumbnails.push(Side(thumbnail, shared))
  @lines.push(line)
}

// Whether a side goes on into another side, a comment or another line. That would become part of
// its pattern, which would then match nothing.
pub fn runs_on(side: Str) -> Bool {
  side.contains("->") or side.contains(" #") or side.contains("\t#") or side.has('\n')
}

fn Side.new(take pattern: Pattern, shared: [Text]) -> Side {
  names = pattern.names()
  positions: List<Size> =
    shared.map(name => names.find(name) else panic("a shared name is on both sides"))
  Side { pattern, shared: positions }
}

// Returns the same rules for paths that are spelled loosely.
pub fn Naming.loose(self) -> Naming {
  Naming {
    originals: @originals.map(side => side.loose()),
    thumbnails: @thumbnails.map(side => side.loose()),
    lines: @lines,
  }
}

fn Side.loose(self) -> Side { Side { pattern: @pattern.loose(), shared: @shared } }

pub fn Naming.keys_as_original(self, path: Str) -> List<Key> { keys(@originals, path) }

pub fn Naming.keys_as_thumbnail(self, path: Str) -> List<Key> { keys(@thumbnails, path) }

pub fn Naming.is_original_by(self, keys: Set<Key>, path: Str) -> Bool {
  @keys_as_original(path).any(key => keys.has(key))
}

// Returns the line of the rule that made a key.
pub fn Naming.line_of(self, key: Key) -> Int { @lines[rule_of(key)] }

// Returns a pattern for the paths that have this key as an original, unless none can.
pub fn Naming.originals_of(self, key: Key) -> Pattern? {
  @originals[rule_of(key)].pattern.filled(@values_of(key))
}

// Returns patterns for all that the rules join directly to a path: its thumbnails, its originals
// and its other sizes.
pub fn Naming.joined_to(self, path: Str) -> List<Pattern> {
  above = @keys_as_thumbnail(path)
  (@keys_as_original(path) + above).filter_map(
    key => @thumbnails[rule_of(key)].pattern.filled(@values_of(key))
  ) + above.filter_map(key => @originals_of(key))
}

// Returns each key's pattern for originals, with its gaps filled from the other key.
pub fn Naming.originals_of_both(self, first: Key, second: Key) -> List<Pattern> {
  [(first, second), (second, first)].filter_map(
    ((key, other)) => (try @originals_of(key)).filled(@values_of(other))
  )
}

// A key's rule and another, and the key's values for the placeholders that both rules keep.
pub data Overlap { rules: (Int, Int), values: List<List<u8>> }

pub fn Naming.overlaps(self, key: Key) -> List<Overlap> {
  (own, values) = (rule_of(key), @values_of(key).sorted_by(((name, _)) => name))
  var found = List<Overlap>()
  for other, side in @originals {
    if other == own { continue }
    names = side.shared_names()
    common = values.filter(((name, _)) => names.has(name))
    found.push(Overlap { rules: (own, other), values: common.map(((_, value)) => copy value) })
  }

  found
}

// Returns the values in a key, each with its placeholder's name.
fn Naming.values_of(self, key: Key) -> List<(Text, [u8])> {
  (names, parts) = (@originals[rule_of(key)].shared_names(), key.split(0).list())
  List.filled_by(names.size, at => (copy names[at], parts[at + 1]))
}

fn Side.shared_names(self) -> List<Text> {
  names = @pattern.names()
  @shared.map(position => names[position])
}

fn rule_of(key: Key) -> Int {
  key.cut(0).0.to_int() else panic("a key starts with its rule's number")
}

pub spec fn Naming.may_be_thumbnail(self, original: Str, thumbnail: Str) -> Bool {
  any key in @keys_as_original(original) { @keys_as_thumbnail(thumbnail).has(key) }
}

// If a rule's sides spell two paths, with the same values for the placeholders that they share,
// then one path may be a thumbnail of the other. That's so however else the paths can be read.
pub proof fn every_rule_applies(
  naming: Naming,
  rule: Size,
  original: Str,
  left_values: List<[u8]>,
  thumbnail: Str,
  right_values: List<[u8]>,
) {
  require rule < naming.originals.size and rule < naming.thumbnails.size

  spec left = naming.originals[rule]
  spec right = naming.thumbnails[rule]

  require left.pattern.spells(left_values, original)
  require right.pattern.spells(right_values, thumbnail)
  require left.shared_values(left_values) == right.shared_values(right_values)

  claim if naming.keys_as_original(original) returns _
      and naming.keys_as_thumbnail(thumbnail) returns _ {
    naming.may_be_thumbnail(original, thumbnail)
  }
}

// If the values are a reading of the path, their key is among those found.
spec fn has_key(found: [Key], side: Side, rule: Size, values: [[u8]], path: Str) -> Bool {
  if side.pattern.spells(values, path) {
    any key in found { key == key_of(rule, side.shared_values(values)) }
  } else {
    true
  }
}

spec fn Side.shared_values(self, values: [[u8]]) -> [[u8]] {
  @shared.map(position => values.get(position) else [])
}

spec fn key_of(rule: Size, shared_values: [[u8]]) -> [u8] {
  "{rule}".bytes + shared_values.flat_map(value => [0] + value)
}

fn keys(sides: [Side], path: Str) -> List<Key> {
  claim every rule in 0..sides.size {
    every values: List<[u8]> { has_key(result, sides[rule], rule, values, path) }
  }

  var found = List<Key>()
  for rule, side in sides {
    for values in side.pattern.readings(path) { found.push(side.key(rule, values)) }
  }

  found.sort()
  found.dedup()
  found
}

fn Side.key(self, rule: Size, values: [[u8]]) -> Key {
  claim result == key_of(rule, @shared_values(values))

  var key = copy "{rule}".bytes
  for position in @shared {
    key.push(0)  // No path holds this byte, so different values can't make the same key.
    key.extend(values[position])
  }

  key
}
