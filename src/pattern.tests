// Returns each reading as its values with commas between them.
fn readings(source: Str, path: Str) -> List<Text> {
  Pattern.parse(source).readings(path).map(values => values.map(it => it.utf8_lossy()).join(","))
}

pub fn of_pieces(pieces: [Piece]) -> Pattern { Pattern { pieces } }

test "an ambiguous name has all of its readings" {
  expect readings(`{name}_{size}.jpg`, "a_1_2.jpg") == ["a,1_2", "a_1,2"]
  expect readings(`{name}.{ext}`, "a.b.jpg") == ["a,b.jpg", "a.b,jpg"]
}

test "a placeholder only takes its own shape" {
  expect readings(`{name}_{size:digits}.jpg`, "a_1_2.jpg") == ["a_1,2"]
  expect readings(`{name}.{ext:word}`, "a.b.jp2") == ["a.b,jp2"]
  expect readings(`{name}{size:-s|-l|}.jpg`, "a-s.jpg") == ["a,-s", "a-s,"]
  expect readings(`{size:s|s-m}{name}`, "s-m1") == ["s,-m1", "s-m,1"]
  expect readings(`{size:s|xl}{name}`, "x1").is_empty()
  expect readings(`{a:digits}{b:word}`, each("x1", "1-", "1")).is_empty()
  expect readings(`{name}.jpg`, each("d/a.jpg", ".jpg", "a.jpg2", "a.JPG")).is_empty()
}

test "a placeholder for folders takes any number of them" {
  expect readings(`{dir/}t/{name}`, "t/a") == [",a"]
  expect readings(`{dir/}t/{name}`, "x/t/t/a") == ["x/t/,a"]
  expect readings(`{dir/}t/{name}`, "xt/a").is_empty()
  expect readings(`{a/}{b/}c`, "x/c") == [",x/", "x/,"]
}

test "a pattern that's probably a mistake is refused" {
  expect Pattern.parse(each("", `/{a}`, `./{a}`, `{a}/`, `t//{a}`)) fails BadPattern.not_relative
  expect Pattern.parse(each(`{a`, `a}`)) fails BadPattern.unmatched_brace
  expect Pattern.parse(each(`{}`, `{a b}`, `{a{b}`)) fails BadPattern.bad_name
  expect Pattern.parse(`{a}_{a}`) fails BadPattern.repeated_name
  expect Pattern.parse(`{a:digit}`) fails BadPattern.bad_shape
  expect Pattern.parse(`x{dir/}{a}`) fails BadPattern.misplaced_folders
}

test "a path that's made from a pattern reads back" (folders: List<u8>, name: Text, size: u16) {
  dir = folders.map(number => "{number}/").join("")
  stem = "é{name.replace("/", "_")}"
  expect readings(`{dir/}{name}_{size:digits}.jpg`, "{dir}{stem}_{size}.jpg")
    == ["{dir},{stem},{size}"]
}

test "no pattern or path causes a panic" (source: Text, path: List<u8>) {
  pattern = Pattern.parse(source) catch _ { return }
  expect pattern.readings(path).all(values => values.size == pattern.names().size)
}
