import ./pattern { Pattern }

// Parts of a pattern, each with all the values that it has among the paths below.
table Token | source: Str   | values: List<Str> {
  literal   | "a"           | ["a"]
  slash     | "/"           | ["/"]
  text      | `{#}`         | ["a", "1"]
  digits    | `{#:digits}`  | ["1"]
  folders   | `{#/}`        | ["", "a/", "1/", "a/1/"]
  choice    | `{#:1|a/1/a}` | ["1", "a/1/a"]
}

type Tokens = List<Token> where it.size <= 5
type Folders = List<Bool> where it.size <= 8

fn Outline.matches(self, path: Str) -> Bool { pattern.of_pieces(@pieces).matches(path) }

test "a pattern is filled only with values that fit" {
  pieces = Pattern.parse(`{dir/}{name}_{size:digits}.jpg`).pieces
  outline = filled(pieces, [("size", "9".bytes), ("dir", "x/".bytes)]) else panic("they fit")
  expect outline.matches("x/a_9.jpg") and not outline.matches(each("x/a_8.jpg", "y/a_9.jpg"))
  expect outline.area() == Area { folder: "x", depth: 0, is_open: false }
  expect filled(pieces, [("size", "s".bytes)]) is none
}

test "a filled pattern can't lead out of the tree" {
  pieces = Pattern.parse(`{name}/full.jpg`).pieces
  expect filled(pieces, [("name", each(".", "..").bytes)])?.area() is none
}

test "a pattern's paths are in its area, and it has examples below each of their folders" (
  tokens: Tokens,
  picks: [u8; 5],
  other_folders: Folders,
) {
  var source = "", path = ""
  for at, token in tokens {
    source.add(token.source.replace("#", "p{at}"))
    path.add(token.values[Int(picks[at]) % token.values.size])
  }

  whole = Pattern.parse("{source}.jpg") catch _ { return }
  outline = Outline { pieces: whole.pieces }
  if pattern.has_odd_name("{path}.jpg") { return }

  area = outline.area() else panic("it has a path")
  above = tree.folders_above("{path}.jpg")
  expect above.find(area.folder) is some(depth) and (area.is_open or depth <= area.depth)
  expect above.all(folder => not outline.examples_below(folder).is_empty())

  other = other_folders.map(is_letter => if is_letter { "a" } else { "1" }).join("/")
  for folder in above + [other[..]] {
    for example in outline.examples_below(folder) {
      expect whole.matches(example) and tree.folders_above(example).has(folder)
    }
  }
}
