// Ways for a record to write a path, rightly or wrongly.
import unicode

// Parts of a name that a URL or an old database may write in another way.
pub table NamePart | text: Str | latin1_escaped: Str {
  letter           | "B"       | "B"
  digits           | "20"      | "20"
  space            | " "       | "%20"
  percent          | "%"       | "%25"
  plus             | "+"       | "%2B"
  question         | "?"       | "%3F"
  hash             | "#"       | "%23"
  accent           | "é"       | "%E9"
}

pub type AwkwardName = List<NamePart> where 1 <= it.size <= 5

pub fn text_of(name: AwkwardName) -> Text { name.map(part => part.text).join("") }

pub table Misspelling {
  escaped
  escaped_twice
  form_field
  spaces_escaped
  latin1_escaped
  decomposed
  capitals
  query
  padded
  backslashes
  extra_folder
  unknown_url
}

// Misspells the path `before + name + after`.
pub fn Misspelling.of(self, before: Str, name: AwkwardName, after: Str) -> Text {
  (path, escaped) =
    (before + text_of(name) + after, before + text_of(name).percent_encode() + after)
  match self {
    :escaped => escaped
    :escaped_twice => escaped.percent_encode()
    :form_field => path.percent_encode(space_is_plus: true)
    :spaces_escaped => path.replace(" ", "%20")
    :latin1_escaped => before + name.map(part => part.latin1_escaped).join("") + after
    :decomposed => path.replace("é", "e\u{301}")
    :capitals => unicode.upper(path)
    :query => "{escaped}?v=2&q=80%"
    :padded => " {path} "
    :backslashes => "C:/up/{path}".replace("/", `\`)
    :extra_folder => "uploads/{path}"
    :unknown_url => "https://cdn.example/u/{escaped}"
  }
}

// Ways for a record to write a path in the tree.
pub table Wrapping | before: Str              | after: Str {
  relative         | ""                       | ""
  dotted           | "./"                     | ""
  absolute         | "/here/up/"              | ""
  url              | "https://cdn.example/u/" | "#top"
}

pub fn Wrapping.of(self, path: Str) -> Text { "{@before}{path}{@after}" }
