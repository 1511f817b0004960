fn may_be_thumbnail(rules: Str, original: Str, thumbnail: Str) -> Bool {
  naming = Naming.parse(rules)
  naming.keys_as_original(original).any(key => naming.keys_as_thumbnail(thumbnail).has(key))
}

test "a thumbnail that drops the extension has several possible originals" {
  rules = `{dir/}{name}.{ext:word} -> {dir/}thumbs/{name}_{width:digits}.jpg`
  expect may_be_thumbnail(rules, each("x/a.jpg", "x/a.png"), "x/thumbs/a_200.jpg")
  expect not may_be_thumbnail(rules, each("a.jpg", "x/b.jpg", "x/a.b.jpg"), "x/thumbs/a_200.jpg")
}

test "a thumbnail whose name can be split in several places has several possible originals" {
  expect may_be_thumbnail(`{name}.jpg -> {name}_{size}.jpg`, each("a.jpg", "a_1.jpg"), "a_1_2.jpg")
}

test "placeholders are paired by name, and their values don't run together" {
  rules = `{review}/{photo}.jpg -> cache/{photo}-{review}.jpg`
  expect may_be_thumbnail(rules, "1/23.jpg", "cache/23-1.jpg")
  expect not may_be_thumbnail(rules, "1/23.jpg", each("cache/1-23.jpg", "cache/3-12.jpg"))
  expect not may_be_thumbnail(rules, "1_2/3.jpg", "cache/2_3-1.jpg")
}

test "each rule stands alone" {
  rules =
    "\u{feff}" + [`# Two kinds`, `{n}.jpg -> s/{n}.jpg`, "", `{n}.png -> t/{n}.png`].join("\r\n")
  expect may_be_thumbnail(rules, "a.jpg", "s/a.jpg") and may_be_thumbnail(rules, "a.png", "t/a.png")
  expect not may_be_thumbnail(rules, "a.jpg", "t/a.png")
}

// With so few parts, a name can often be split in several ways, and read by several rules.
table Part   | text: Str {
  letter     | "a"
  digit      | "1"
  underscore | "_"
  dot        | "."
  accent     | "é"
}

type Name = List<Part> where 1 <= it.size <= 6

fn spelled(name: Name) -> Text { name.map(part => part.text).join("") }

test "every thumbnail that a rule makes is tied to its original" (
  folder: Name,
  stem: Name,
  size: Name,
) {
  rules = """
    \{dir/}\{name}.\{ext} -> \{dir/}\{name}_\{size}.\{ext}
    \{dir/}\{name}.\{ext:word} -> \{dir/}\{name}_\{size}.webp

    # The placeholders change places here, and one is dropped.
    \{review}/\{name}.\{ext} -> cache/\{size}_\{name}_\{review}
    \{dir/}\{name} -> \{kind:s|small}/\{dir/}\{name}
    """
  (dir, name, suffix) = (spelled(folder), spelled(stem), spelled(size))
  thumbnails: List<Text> = [
    "{dir}/{name}_{suffix}.png",
    "{dir}/{name}_{suffix}.webp",
    "cache/{suffix}_{name}_{dir}",
    "small/{dir}/{name}.png",
  ]
  for thumbnail in thumbnails {
    expect may_be_thumbnail(rules, "{dir}/{name}.png", thumbnail)
    expect not may_be_thumbnail(rules, "{dir}/z{name}.png", thumbnail)
  }
}

test "a bad rule is refused with its line" {
  rule = each(
    `{a}.jpg`,
    `{a}.jpg -> {b}_s.jpg`,
    `{a}.jpg -> /{a}_s.jpg`,
    `{a}.jpg -> {a}_s.jpg  # small`,
    `{a}.jpg -> {a}_m.jpg -> {a}_s.jpg`,
  )
  expect Naming.parse("# Rules\n{rule}\n") fails BadRule { line: 2, .. }
}

test "a rule is refused if one side's folders are the other's plain name" {
  expect Naming.parse(`{dir/}{name}.jpg -> cache/{dir}/{name}.jpg`) fails BadRule { line: 1, .. }
}

table Placeholder | source: Str {
  text            | `{x}`
  digits          | `{x:digits}`
  word            | `{x:word}`
  folders         | `{x/}`
  letters         | `{x:a|b}`
  other_letters   | `{x:b|c}`
  numbers         | `{x:1|2}`
  signs           | `{x:-|+}`
  optional        | `{x:-|}`
  folder_or_sign  | `{x:a/|+}`
}

test "a rule is accepted just if some original has a thumbnail by it" {
  (left, right) = (each(Placeholder.all).source + `.{n}`, each(Placeholder.all).source + `.{n}`)
  (originals, thumbnails) = (Pattern.parse(left), Pattern.parse(right))
  can_apply = ["", "a", "b", "1", "-", "+", "a/"].any(value => {
    path = "{value}.jpg"
    not originals.readings(path).is_empty() and not thumbnails.readings(path).is_empty()
  })

  if can_apply {
    _ = Naming.parse("{left} -> {right}")
  } else {
    expect Naming.parse("{left} -> {right}") fails BadRule { line: 1, .. }
  }
}
