// The lookalikes of a record that spells its path in another way.
import server/scenarios { run_command, write_file }
import ./support/commands { export_paths }
import ./support/reports { families, kept, orphans, verdicts }
import ./support/shop { link, upload, with_shop }
import ./support/spellings { AwkwardName, Misspelling, text_of }

test "a file that a misspelled record may mean is kept, with its thumbnails" with scenarios {
  with_shop(["x/a b.jpg", "x/c.jpg", "x/thumbs/a b_9.jpg", "y/a b.jpg"], () => {
    path = each(
      "X/A B.JPG",
      "x/a%20b.jpg?v=2",
      "x/a b.jpg ",
      "uploads/x/a b.jpg",
      "/old/x/a b.jpg",
      "/old/x//a b.jpg",
      "/old/x/./a b.jpg",
      "/old/x/y/../a b.jpg",
      "X/Y/../A B.JPG",
    )
    run = run_command(export_paths([path]))
    family: List<Text> = ["x/a b.jpg lookalike 1", "x/thumbs/a b_9.jpg lookalike 1"]
    if path.starts_with("/") {  // It's outside, so its last name is enough.
      expect kept(run) == family + ["y/a b.jpg lookalike 1"]
      expect families(run) == ["abandoned x/c.jpg"]
    } else {
      expect kept(run) == family
      expect families(run) == ["abandoned x/c.jpg", "abandoned y/a b.jpg"]
    }
  })
}

test "a file is kept if its record writes its name in another encoding" with scenarios {
  (file, recorded) = each(
    ("my%20cat.jpg", "my%2520cat.jpg"),
    ("100% cotton.jpg", "100%%20cotton.jpg"),
    ("a b.jpg", "a+b.jpg"),
    ("café.jpg", "caf%E9.jpg"),
    ("caf\u{10fee9}.jpg", "café.jpg"),  // This is how a listing spells a name in Latin-1.
  )
  with_shop([file], () => {
    expect run_command(export_paths([recorded])).stdout.contains(`"files":{"lookalike":1}`)
  })
}

test "however a record misspells a name, just its family is kept" (
  name: AwkwardName,
  misspelling: Misspelling,
) with scenarios {
  stem = text_of(name)
  with_shop(["x/{stem}.jpg", "x/thumbs/{stem}_9.jpg", "x/other.jpg"], () => {
    run = run_command(export_paths([misspelling.of("x/", name, ".jpg")]))
    expect families(run) == ["abandoned x/other.jpg"]
  })
}

test "a misspelled record keeps the thumbnails and relatives of a file that's lost" (
  name: AwkwardName,
  misspelling: Misspelling,
  names_thumbnail: Bool,
) with scenarios {
  stem = text_of(name)
  (recorded, survivor) = if names_thumbnail {
    (misspelling.of("x/thumbs/", name, "_1.jpg"), "x/{stem}.jpg")
  } else {
    (misspelling.of("x/", name, ".jpg"), "x/thumbs/{stem}_1.jpg")
  }

  with_shop([survivor, "x/thumbs/{stem}_9.jpg", "x/other.jpg"], () => {
    expect families(run_command(export_paths([recorded]))) == ["abandoned x/other.jpg"]
  })
}

test "a misspelled record keeps thumbnails if a rule has capitals, or its name has folders in it"
    with scenarios {
  name = each("a", " a", `C:\fakepath\a`, "photos%2Fa")
  with_shop(["Small/{name}-XS.JPG", "Small/b-XS.JPG"], () => {
    write_file("rules", `Full/{name}.JPG -> Small/{name}-{size:XS|S}.JPG`)
    run = run_command(export_paths(["https://cdn.example/full/{name.percent_encode()}.jpg"]))
    expect families(run) == ["abandoned Small/b-XS.JPG"]
  })
}

test "a misspelled record keeps a thumbnail even if a rule makes an escape of its name's end"
    with scenarios {
  with_shop(["50%.jpg", "50%200.jpg", "b200.jpg"], () => {
    write_file("rules", `{name}.jpg -> {name}{width:digits}.jpg`)
    run = run_command(export_paths([each("/old/50%.jpg", "50%25.JPG")]))
    expect families(run) == ["abandoned b200.jpg"]
  })
}

test "a misspelled record keeps its file in a busy folder, and if it can't be looked up"
    with scenarios {
  with_shop(["x/a.jpg", "y/b.jpg"], () => {
    link("loop", "loop")
    upload("x/new.jpg")
    run = run_command(export_paths(["x/A.JPG", "loop/y/b.jpg"]))
    expect verdicts(run, "record") == ["missing_or_deleted", "unreadable"]
    expect kept(run) == ["x/a.jpg lookalike 1", "y/b.jpg lookalike 2"]
  })
}

test "a prefix is taken off before a misspelling is looked for" with scenarios {
  with_shop(["a.jpg"], () => {
    run = run_command("{export_paths(["get?file=/A.JPG"])} --prefix get?file=")
    expect kept(run) == ["a.jpg lookalike 1"]
  })
}

test "a record that leads to its file keeps no lookalikes" with scenarios {
  with_shop(["a.jpg", "thumbs/a_9.jpg", "x/A.JPG", "x/a.jpg"], () => {
    expect orphans(run_command(export_paths(["x/a.jpg"]))) == ["a.jpg", "thumbs/a_9.jpg", "x/A.JPG"]
  })
}

test "thumbnails of an original that's stored elsewhere are kept" with scenarios {
  with_shop(["x/thumbs/a_9.jpg"], () => {
    expect kept(run_command(export_paths(["https://bucket.example/x/a.jpg"])))
      == ["x/thumbs/a_9.jpg lookalike 1"]
  })
}
