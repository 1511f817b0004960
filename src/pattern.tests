// Returns each reading as its values with commas between them.
fn readings(source: Str, path: Str) -> List<Text> {
  Pattern.parse(source).readings(path).map(values => values.map(it => it.utf8_lossy()).join(","))
}

test "an ambiguous name has all of its readings" {
  expect readings(`{name}_{size}.jpg`, "a_1_2.jpg") == ["a,1_2", "a_1,2"]
  expect readings(`{name}.{ext}`, "a.b.jpg") == ["a,b.jpg", "a.b,jpg"]
}

test "a placeholder only takes its own shape" {
  expect readings(`{name}_{size:digits}.jpg`, "a_1_2.jpg") == ["a_1,2"]
  expect readings(`{name}.{ext:word}`, "a.b.jp2") == ["a.b,jp2"]
  expect readings(`{name}{size:-s|-l|}.jpg`, "a-s.jpg") == ["a,-s", "a-s,"]
  expect readings(`{size:s|s-m}{name}`, "s-m1") == ["s,-m1", "s-m,1"]
  expect readings(`{size:s|xl}{name}`, "x1").is_empty()
  expect readings(`{a:digits}{b:word}`, each("x1", "1-", "1")).is_empty()
  expect readings(`{name}.jpg`, each("d/a.jpg", ".jpg", "a.jpg2", "a.JPG")).is_empty()
}

test "a placeholder for folders takes any number of them" {
  expect readings(`{dir/}t/{name}`, "t/a") == [",a"]
  expect readings(`{dir/}t/{name}`, "x/t/t/a") == ["x/t/,a"]
  expect readings(`{dir/}t/{name}`, "xt/a").is_empty()
  expect readings(`{a/}{b/}c`, "x/c") == [",x/", "x/,"]
}

test "a pattern that's probably a mistake is refused" {
  expect Pattern.parse(each("", `/{a}`, `./{a}`, `{a}/`, `t//{a}`)) fails BadPattern.not_relative
  expect Pattern.parse(each(`{a`, `a}`)) fails BadPattern.unmatched_brace
  expect Pattern.parse(each(`{}`, `{a b}`, `{a{b}`)) fails BadPattern.bad_name
  expect Pattern.parse(`{a}_{a}`) fails BadPattern.repeated_name
  expect Pattern.parse(`{a:digit}`) fails BadPattern.bad_shape
  expect Pattern.parse(`x{dir/}{a}`) fails BadPattern.misplaced_folders
}

test "a path that's made from a pattern reads back" (folders: List<u8>, name: Text, size: u16) {
  dir = folders.map(number => "{number}/").join("")
  stem = "é{name.replace("/", "_")}"
  expect readings(`{dir/}{name}_{size:digits}.jpg`, "{dir}{stem}_{size}.jpg")
    == ["{dir},{stem},{size}"]
}

test "no pattern or path causes a panic" (source: Text, path: List<u8>) {
  pattern = Pattern.parse(source) catch _ { return }
  expect pattern.readings(path).all(values => values.size == pattern.names().size)
}

test "a pattern is filled only with values that fit" {
  pattern = Pattern.parse(`{dir/}{name}_{size:digits}.jpg`)
  filled = pattern.filled([("size", "9".bytes), ("dir", "x/".bytes)]) else panic("they fit")
  expect filled.matches("x/a_9.jpg") and not filled.matches(each("x/a_8.jpg", "y/a_9.jpg"))
  expect filled.area() == Area { folder: "x", depth: 0, is_open: false }
  expect pattern.filled([("size", "s".bytes)]) is none
}

test "a filled pattern can't lead out of the tree" {
  expect Pattern.parse(`{name}/full.jpg`).filled([("name", each(".", "..").bytes)])?.area() is none
}

// Parts of a pattern, each with all the values that it has among the paths below.
table Token | source: Str   | values: List<Str> {
  literal   | "a"           | ["a"]
  slash     | "/"           | ["/"]
  text      | `{#}`         | ["a", "1"]
  digits    | `{#:digits}`  | ["1"]
  folders   | `{#/}`        | ["", "a/", "1/", "a/1/"]
  choice    | `{#:1|a/1/a}` | ["1", "a/1/a"]
}

type Tokens = List<Token> where it.size <= 5
type Folders = List<Bool> where it.size <= 8

test "a pattern's paths are in its area, and it has examples below each of their folders" (
  tokens: Tokens,
  picks: [u8; 5],
  other_folders: Folders,
) {
  var source = "", path = ""
  for at, token in tokens {
    source.add(token.source.replace("#", "p{at}"))
    path.add(token.values[Int(picks[at]) % token.values.size])
  }

  pattern = Pattern.parse("{source}.jpg") catch _ { return }
  if has_odd_name("{path}.jpg") { return }

  area = pattern.area() else panic("it has a path")
  above = tree.folders_above("{path}.jpg")
  expect above.find(area.folder) is some(depth) and (area.is_open or depth <= area.depth)
  expect above.all(folder => not pattern.examples_below(folder).is_empty())

  other = other_folders.map(is_letter => if is_letter { "a" } else { "1" }).join("/")
  for folder in above + [other[..]] {
    for example in pattern.examples_below(folder) {
      expect pattern.matches(example) and tree.folders_above(example).has(folder)
    }
  }
}
