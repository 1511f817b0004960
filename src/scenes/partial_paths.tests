// The lookalikes of a record that leaves out folders, or that names a folder.
import server/scenarios { wait, write_file }
import ./support/commands { Age, cdn }
import ./support/reports { families, kept, orphans, verdicts }
import ./support/shop { link, make_folder, usual_rule, with_shop }
import ./support/spellings { Wrapping }

// Each of these names starts or ends with another, so a match has to stop at a slash.
table Segment {
  a
  ab
  ba
}

type Segments = List<Segment> where it.size <= 2

data Place { folders: Segments, stem: Segment }

fn Place.folder(self) -> Text { @folders.map(folder => "{folder.name}/").join("") }

fn Place.path(self) -> Text { "{@folder()}{@stem.name}.jpg" }

fn Place.thumbnail(self) -> Text { "{@folder()}thumbs/{@stem.name}_9.jpg" }

fn files_at(places: [Place]) -> List<Text> {
  Set.of(places.flat_map(place => [place.path(), place.thumbnail()])).keys().sorted()
}

// Surveys a shop with a photo and a thumbnail at each place, and expects just these to be orphans.
fn expect_orphans(places: [Place], recorded: Str, abandoned: [Place]) {
  files = files_at(places)
  with_shop(files.map(path => path[..]), () => {
    expect orphans(Age.older.survey([recorded])) == files_at(abandoned)
  })
}

test "a record that leaves out folders keeps the file that ends with its path" with scenarios {
  age = each(Age.all)
  strays: List<Str> = ["originals/2020/a.jpg", "originals/x2019/a.jpg"]
  with_shop(strays + ["originals/2019/a.jpg", "originals/2019/thumbs/a_200.jpg"], () => {
    run = age.survey(["2019/a.jpg"])
    expect kept(run)
      == ["originals/2019/a.jpg lookalike 1", "originals/2019/thumbs/a_200.jpg lookalike 1"]
    expect families(run) == age.strays(strays)
    expect verdicts(run, "record") == [age.lost] and run.exit_code == 1
  })
}

test "a record that's outside keeps the file that has its last name" with scenarios {
  age = each(Age.all)
  with_shop(["reviews/a.jpg", "reviews/ba.jpg", "reviews/thumbs/a_200.jpg"], () => {
    run = age.survey(["/srv/photos/a.jpg"])
    expect kept(run) == ["reviews/a.jpg lookalike 1", "reviews/thumbs/a_200.jpg lookalike 1"]
    expect families(run) == age.strays(["reviews/ba.jpg"])
    expect verdicts(run, "record") == ["outside"] and run.exit_code == 1
  })
}

test "a record with no file keeps just the photos that have more leading folders, or fewer" (
  others: List<Place>,
  meant: Place,
  left_out: Segments,
  wrapping: Wrapping,
) with scenarios {
  places = others + [Place { ..meant, folders: (left_out + meant.folders).last_items(2) }]
  recorded = meant.path()
  expect_orphans(
    places,
    wrapping.of(recorded),
    places.filter(place => {
      path = place.path()
      if places.has(meant) { return path != recorded }
      not path.ends_with("/{recorded}") and not recorded.ends_with("/{path}")
    }),
  )
}

test "a record that's outside keeps just the photos of its last name" (
  places: List<Place>,
  meant: Place,
) with scenarios {
  recorded = each("/srv/photos/", "../", "https://bucket.example/") + meant.path()
  expect_orphans(places, recorded, places.filter(place => place.stem != meant.stem))
}

test "any record with no file keeps a photo further down, with its thumbnails and relatives"
    with scenarios {
  (recorded, verdict) = each(
    ("thumbs/a_9.jpg", "missing"),
    ("thumbs/a_1.jpg", "unreadable"),
    ("thumbs/a_2.jpg", "not_a_file"),
    ("/srv/a_9.jpg/", "outside"),
  )
  with_shop(["x/a.png", "x/thumbs/a_1.jpg", "x/thumbs/a_2.jpg", "x/thumbs/a_9.jpg"], () => {
    make_folder("thumbs/a_2.jpg")
    link("thumbs/a_1.jpg", "a_1.jpg")
    wait(1h)
    run = Age.older.survey([recorded])
    expect verdicts(run, "record") == [verdict] and families(run).is_empty()
    expect verdicts(run, "file") == ["lookalike", "lookalike", "lookalike", "lookalike"]
  })
}

test "a record of a folder keeps the files below it" with scenarios {
  age = each(Age.all)
  review: List<Str> = ["reviews/17/1.jpg", "reviews/17/2.jpg", "reviews/17/thumbs/1_200.jpg"]
  with_shop(review + ["reviews/170/1.jpg"], () => {
    run = age.survey(["reviews/17", "reviews/17/2.jpg"])
    expect kept(run) == [
      "reviews/17/1.jpg lookalike 1",
      "reviews/17/2.jpg referenced 2",
      "reviews/17/thumbs/1_200.jpg lookalike 1",
    ]
    expect families(run) == age.strays(["reviews/170/1.jpg"])
    expect verdicts(run, "record") == ["not_a_file", "present"] and run.exit_code == 1
  })
}

test "a record of any folder but the top keeps just what's below it" (
  others: List<Place>,
  inside: Place,
  depth: u8,
  wrapping: Wrapping,
  has_slash: Bool,
) with scenarios {
  folders = inside.folders.first_items(Int(depth) % 3)
  path = folders.map(folder => folder.name).join("/") + if has_slash { "/" } else { "" }
  places = others + [inside]
  expect_orphans(
    places,
    wrapping.of(path),
    places.filter(place => {
      folders.is_empty() or place.folders.first_items(folders.size) != folders
    }),
  )
}

test "a record of a folder keeps its files' thumbnails and relatives, wherever they are"
    with scenarios {
  with_shop(["x/a.png", "x/b.png", "x/thumbs/a_9.jpg", "y/c.png", "cache/y/c_9.jpg"], () => {
    write_file(
      "rules",
      usual_rule + "\n" + `{dir/}{name}.png -> cache/{dir/}{name}_{width:digits}.jpg`,
    )
    run = Age.older.survey(["x/thumbs", "y"])
    expect kept(run) == [
      "cache/y/c_9.jpg lookalike 2",
      "x/a.png lookalike 1",
      "x/thumbs/a_9.jpg lookalike 1",
      "y/c.png lookalike 2",
    ]
    expect families(run) == ["abandoned x/b.png"]
  })
}

test "a URL keeps a folder at either of its paths, whatever is at the other" with scenarios {
  (folder, other) = each(("a%20b", "a b"), ("a b", "a%20b"))
  with_shop(["{folder}/c.jpg", each(copy other, "{other}/c.jpg")], () => {
    expect families(Age.older.survey(["{cdn}a%20b"])).is_empty()
  })
}

test "a record of the tree's top keeps nothing, even by its last name" with scenarios {
  with_shop(["a.jpg", "x/u", "x/up"], () => {
    run = Age.older.survey([
      each(".", "x/..", "/here/up", "/here/up/", cdn, "https://cdn.example/u"),
    ])
    expect verdicts(run, "record") == ["outside"] and orphans(run) == ["a.jpg", "x/u", "x/up"]
  })
}
