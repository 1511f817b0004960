test "columns are found by name, and each row is a record" {
  expect parse("stars,path,id\r\n5,\"a,b.jpg\",7\r\n\r\n1,,7\r\n", []) == [
    Record { line: 2, id: "7", path: "a,b.jpg", location: :inside("a,b.jpg") },
    Record { line: 4, id: "7", path: "", location: :blank },
  ]
  expect parse("id,path\n", []).is_empty()
}

test "a path that isn't UTF-8 is spelled as a listing would spell it" {
  latin1: List<u8> = ['c', 'a', 'f', 0xe9]
  records = parse(concat(["id,path\n1,", latin1, "\n"]), [])
  expect records[0].location == :inside(system.decode_file_name(latin1))
}

// Cells that are easily lost or mangled. With so few, rows often repeat.
table Cell  | csv: Str    | text: Str | line_breaks: Int {
  empty     | ""          | ""        | 0
  plain     | "a.jpg"     | "a.jpg"   | 0
  spaced    | " A.jpg "   | " A.jpg " | 0
  hash      | "#1"        | "#1"      | 0
  quoted    | `"a,""b"""` | `a,"b"`   | 0
  two_lines | "\"a\nb\""  | "a\nb"    | 1
}

test "every row is one record, even if it's blank or repeated" (rows: List<(Cell, Cell)>) {
  var text = "id,path\n", line = 2, expected = List<Record>()
  for (id, path) in rows {
    text.add("{id.csv},{path.csv}\n")
    location: Location = if path == :empty { :blank } else { :inside(path.text) }
    expected.push(Record { line, id: id.text, path: path.text, location })
    line += 1 + id.line_breaks + path.line_breaks
  }

  expect parse(text, []) == expected
}

test "a damaged export is refused whole" {
  expect parse("", []) fails BadExport.cut_short
  expect parse("id,path\n1,a.jpg\n2,b.j", []) fails BadExport.cut_short
  expect parse("1,a.jpg\n", []) fails BadExport.no_column("id")
  expect parse("id,file\n1,a.jpg\n", []) fails BadExport.no_column("path")
  expect parse("id,path\n1,a,b.jpg\n", []) fails BadExport.bad_row(_)
  expect parse("id,path\n1,\"a.jpg\n2,b.jpg\n", []) fails BadExport.bad_row(_)
  expect parse("id,path\n1\n", []) fails BadExport.bad_row(_)
  expect parse("id,path,path\n1,a.jpg,b.jpg\n", []) fails BadExport.bad_row(_)
}

test "every spelling of a path leads to the same place" {
  path = each(
    "a/b.jpg",
    "./a//b.jpg",
    "a/x/../b.jpg",
    "/srv/uploads/a/b.jpg",
    "/srv/a/b.jpg",
    "https://cdn.example/a/b.jpg",
  )
  expect locate(path, ["/srv", "/srv/uploads/", "https://cdn.example"]) == :inside("a/b.jpg")
}

test "whatever a prefix is, the path after it is found" (start: Text, name: Text) {
  prefix = start.replace("\0", "") + each("/", "=", ":", "?", "#", "_", "-", `\`, " ")
  path = each("", "2019/") + name.replace("\0", "").replace("/", "") + ".jpg"
  expect locate(prefix + path, [prefix]) == :inside(path)
}

test "the longest prefix that fits is used, wherever it's listed" {
  expect locate("/srv/up/a.jpg", ["/srv/up", "/srv"]) == :inside("a.jpg")
  expect locate("/srv/up/a.jpg", ["/srv", "/srv/up"]) == :inside("a.jpg")
}

test "a path that leaves the tree, or can't name a file, is outside" {
  path = each("../a.jpg", "/srv2/a.jpg", "/srv/../a.jpg", "http://x.example/a.jpg", "a\0b")
  expect locate(path, ["/srv"]) == :outside
}

test "the tree's top has several spellings" {
  expect locate(each(".", "a/..", "/srv", "/srv/", "/srv/a/.."), ["/srv/"]) == :top
}

test "a located path can't lead out of the tree" (path: Text, prefix: Text) {
  if locate(path, [prefix]) is :inside(inside) {
    expect inside.split('/').all(name => name is not "" | "." | "..") and not inside.has(0)
  }
}

test "a path with a URL inside it, as a cache makes, is still a path" {
  expect locate("cache/https://x.example/a.jpg", []) == :inside("cache/https:/x.example/a.jpg")
}

const urls: List<Text> = ["https://x/", "https://x/get?file=", "local:"]

test decode_url {
  "https://x/a%20b+c.jpg?v=2#top", urls  => "a b+c.jpg"
  "https://x/a%2520b.jpg", urls          => "a%20b.jpg"
  "https://x/100%%20%2.jpg%", urls       => "100% %2.jpg%"
  "https://x/a%3Fb%23c.jpg", urls        => "a?b#c.jpg"
  "https://x/a%2F%2e%2Fb.jpg", urls      => "a/b.jpg"
  "https://x/caf%E9.jpg", urls           => "caf\u{10fee9}.jpg"
  "https://x/caf\u{10fec3}%A9.jpg", urls => "café.jpg"
  "https://x/get?file=a.jpg#top", urls   => "a.jpg"
}

test "a URL has no second path if that's the same, or isn't in the tree" {
  rest = each("a+b.jpg", "%2E%2E/a.jpg", "..%2Fa.jpg", "a%00.jpg", "?v=2", "")
  expect decode_url("https://x/{rest}", urls) is none
}

test "only a prefix with :// in it makes a record a URL" {
  expect decode_url(each("", "local:", "https://y/") + "a%20b.jpg", urls) is none
  expect decode_url("https://x/a%20b.jpg", ["https:"]) is none
}

test "a decoded path can't lead out of the tree" (names: List<List<u8>>) {
  path = names.map(name => name.percent_encode()).join(each("/", "%2F", "/%2E%2E/", "%2F..%2F"))
  if decode_url("https://x/{path}", urls) is some(inside) {
    expect inside.split('/').all(name => name is not "" | "." | "..") and not inside.has(0)
  }
}
