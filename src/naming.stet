// The shop's rules for naming thumbnails, each a line such as
//
//     {dir/}{name}.{ext:word} -> {dir/}thumbs/{name}_{width:digits}.jpg
//
// A thumbnail's name may leave out part of its original's, so it can't be turned back into one.
// Instead both are reduced to keys. A path may be a thumbnail of another if they share a key.
import system
import ./pattern { Pattern }

// A rule's number, and the values of the placeholders that are on both of its sides, each after a
// NUL. A survey keeps a key for each original that has thumbnails, and packing it makes that one
// allocation, where a list of values would take one more for each. `Side.key` packs it, and the
// functions after that one unpack it.
pub type Key = List<u8>

// `shared` has the positions in this side's pattern of the placeholders that are on both sides.
pub type Side { pub readonly pattern: Pattern, shared: List<Size> }

pub data Rule { line: Int, original: Side, thumbnail: Side }

pub type Naming { pub readonly rules: List<Rule> }

type Role = original | thumbnail

fn Rule.side(self, role: Role) -> read Side {
  if role is :original { @original } else { @thumbnail }
}

pub data BadRule { line: Int, message: Text }

pub BadRule is Shown {
  fn text(self) -> LogLine { "line {@line}: {system.unquoted_line(@message)}" }
}

pub fn Naming.parse(source: Str) -> Naming {
  var naming = Naming { rules: [] }
  for index, text in source.trim_prefix("\u{feff}").lines() {
    rule = text.trim()
    if not rule.is_empty() and not rule.starts_with("#") { naming.add_rule(rule, index + 1) }
  }

  naming
}

fn Naming.add_rule(edit self, rule: Str, line: Int) {
  (left, some(right)) = rule.cut_text("->")
    else fail BadRule { line, message: "expected ORIGINAL -> THUMBNAIL" }

  if runs_on(right) {
    fail BadRule { line, message: "each rule and each comment needs a line of its own" }
  }

  (original, thumbnail) = (Pattern.parse(left.trim()), Pattern.parse(right.trim())) catch e {
    fail BadRule { line, message: "{e.message}" }
  }

  shared = original.names().filter(name => thumbnail.names().has(name))
  if shared.is_empty() {
    fail BadRule { line, message: "the two sides share no placeholder" }
  }

  // The rule would never apply, and the thumbnails that it was meant for would be orphans.
  if shared.first_where(name => not original.can_share(thumbnail, name)) is some(name) {
    fail BadRule { line, message: "no value of \{{name}} fits both sides" }
  }

  @rules.push(Rule { line, original: Side(original, shared), thumbnail: Side(thumbnail, shared) })
}

// Whether a side goes on into another side, a comment or another line. That would become part of
// its pattern, which would then match nothing.
pub fn runs_on(side: Str) -> Bool {
  side.contains("->") or side.contains(" #") or side.contains("\t#") or side.has('\n')
}

fn Side.new(take pattern: Pattern, shared: [Text]) -> Side {
  names = pattern.names()
  positions: List<Size> =
    shared.map(name => names.find(name) else panic("a shared name is on both sides"))
  Side { pattern, shared: positions }
}

// Returns the same rules for paths that are spelled loosely.
pub fn Naming.loose(self) -> Naming {
  rules = @rules.map(rule => Rule {
    line: rule.line,
    original: rule.original.loose(),
    thumbnail: rule.thumbnail.loose(),
  })

  Naming { rules }
}

fn Side.loose(self) -> Side { Side { pattern: @pattern.loose(), shared: @shared } }

pub fn Naming.keys_as_original(self, path: Str) -> List<Key> { keys(@rules, :original, path) }

pub fn Naming.keys_as_thumbnail(self, path: Str) -> List<Key> { keys(@rules, :thumbnail, path) }

pub fn Naming.is_original_by(self, keys: Set<Key>, path: Str) -> Bool {
  @keys_as_original(path).any(key => keys.has(key))
}

pub spec fn Naming.may_be_thumbnail(self, original: Str, thumbnail: Str) -> Bool {
  any key in @keys_as_original(original) { @keys_as_thumbnail(thumbnail).has(key) }
}

// If a rule's sides spell two paths, with the same values for the placeholders that they share,
// then one path may be a thumbnail of the other. That's so however else the paths can be read.
pub proof fn every_rule_applies(
  naming: Naming,
  rule: Size,
  original: Str,
  left_values: List<[u8]>,
  thumbnail: Str,
  right_values: List<[u8]>,
) {
  require rule < naming.rules.size

  spec left = naming.rules[rule].original
  spec right = naming.rules[rule].thumbnail

  require left.pattern.spells(left_values, original)
  require right.pattern.spells(right_values, thumbnail)
  require left.shared_values(left_values) == right.shared_values(right_values)

  claim if naming.keys_as_original(original) returns _
      and naming.keys_as_thumbnail(thumbnail) returns _ {
    naming.may_be_thumbnail(original, thumbnail)
  }
}

// If the values are a reading of the path, their key is among those found.
spec fn has_key(found: [Key], side: Side, rule: Size, values: [[u8]], path: Str) -> Bool {
  if side.pattern.spells(values, path) {
    any key in found { key == key_of(rule, side.shared_values(values)) }
  } else {
    true
  }
}

spec fn Side.shared_values(self, values: [[u8]]) -> [[u8]] {
  @shared.map(position => values.get(position) else [])
}

spec fn key_of(rule: Size, shared_values: [[u8]]) -> [u8] {
  "{rule}".bytes + shared_values.flat_map(value => [0] + value)
}

fn keys(rules: [Rule], role: Role, path: Str) -> List<Key> {
  claim every number in 0..rules.size {
    every values: List<[u8]> {
      has_key(result, rules[number].side(role), number, values, path)
    }
  }

  var found = List<Key>()
  for number, rule in rules {
    side = rule.side(role)
    for values in side.pattern.readings(path) { found.push(side.key(number, values)) }
  }

  found.sort()
  found.dedup()
  found
}

fn Side.key(self, rule: Size, values: [[u8]]) -> Key {
  claim result == key_of(rule, @shared_values(values))

  var key = copy "{rule}".bytes
  for position in @shared {
    key.push(0)  // No path holds this byte, so different values can't make the same key.
    key.extend(values[position])
  }

  key
}

pub fn Naming.rule_of(self, key: Key) -> read Rule {
  @rules[key.cut(0).0.to_int() else panic("a key starts with its rule's number")]
}

// Returns the values in a key, each with its placeholder's name.
pub fn Naming.values_of(self, key: Key) -> List<(Text, [u8])> {
  (names, parts) = (@rule_of(key).shared_names(), key.split(0).list())
  List.filled_by(names.size, at => (copy names[at], parts[at + 1]))
}

pub fn Rule.shared_names(self) -> List<Text> {
  names = @original.pattern.names()
  @original.shared.map(position => names[position])
}
