// The shop's rules for naming thumbnails, each a line such as
//
//     {dir/}{name}.{ext:word} -> {dir/}thumbs/{name}_{width:digits}.jpg
//
// A thumbnail's name may leave out part of its original's, so it can't be turned back into one.
// Instead both are reduced to keys. A path may be a thumbnail of another if they share a key.
import system
import ./pattern { Pattern }

// A rule's number, and the values of the placeholders that are on both of its sides.
pub type Key = List<u8>

// `shared` has the positions of those placeholders in this side's pattern.
type Side { pattern: Pattern, shared: List<Size> }

// The rules' left sides and their right sides, in the same order.
pub type Naming { originals: List<Side>, thumbnails: List<Side> }

pub data BadRule { line: Int, message: Text }

pub BadRule is Shown {
  fn text(self) -> LogLine { "line {@line}: {system.unquoted_line(@message)}" }
}

pub fn Naming.parse(source: Str) -> Naming {
  var naming = Naming { originals: [], thumbnails: [] }
  for index, text in source.trim_prefix("\u{feff}").lines() {
    rule = text.trim()
    if not rule.is_empty() and not rule.starts_with("#") { naming.add_rule(rule, index + 1) }
  }

  naming
}

fn Naming.add_rule(edit self, rule: Str, line: Int) {
  (left, some(right)) = rule.cut_text("->")
    else fail BadRule { line, message: "expected ORIGINAL -> THUMBNAIL" }

  // Either would become part of the pattern, which would then match nothing.
  if right.contains("->") or right.contains(" #") or right.contains("\t#") {
    fail BadRule { line, message: "each rule and each comment needs a line of its own" }
  }

  (original, thumbnail) = (Pattern.parse(left.trim()), Pattern.parse(right.trim())) catch e {
    fail BadRule { line, message: "{e.message}" }
  }

  shared = original.names().filter(name => thumbnail.names().has(name))
  if shared.is_empty() {
    fail BadRule { line, message: "the two sides share no placeholder" }
  }

  @originals.push(Side(original, shared))
  @thumbnails.push(Side(thumbnail, shared))
}

fn Side.new(take pattern: Pattern, shared: [Text]) -> Side {
  names = pattern.names()
  positions: List<Size> =
    shared.map(name => names.find(name) else panic("a shared name is on both sides"))
  Side { pattern, shared: positions }
}

pub fn Naming.keys_as_original(self, path: Str) -> List<Key> { keys(@originals, path) }

pub fn Naming.keys_as_thumbnail(self, path: Str) -> List<Key> { keys(@thumbnails, path) }

pub spec fn Naming.may_be_thumbnail(self, original: Str, thumbnail: Str) -> Bool {
  any key in @keys_as_original(original) { @keys_as_thumbnail(thumbnail).has(key) }
}

fn keys(sides: [Side], path: Str) -> List<Key> {
  var found = List<Key>()
  for rule, side in sides {
    for values in side.pattern.readings(path) {
      var key = copy "{rule}".bytes
      for position in side.shared {
        key.push(0)  // No path holds this byte, so different values can't make the same key.
        key.extend(values[position])
      }

      found.push(key)
    }
  }

  found.sort()
  found.dedup()
  found
}
