// Records that are URLs, which have a path as written and a decoded one.
import server/scenarios { CommandResult, remove_file, run_command, wait }
import ./support/commands { Age, cdn, export_paths }
import ./support/faults { expect_faults_to_be_reported }
import ./support/reports { families, kept, verdicts }
import ./support/shop { link, make_folder, upload, with_shop }
import ./support/spellings { AwkwardName, text_of }

// What may follow the path in a URL. The last two also climb out of the tree, or to another file.
table Ending | text: Str {
  nothing    | ""
  query      | "?v=2"
  fragment   | "#top"
  both       | "?q=80%#a?b"
  late_query | "#a?b"
  way_out    | "?from=/../../.."
  way_across | "#/../lost.jpg"
}

// What can be at one of a URL's two paths, from the best reason for a verdict to the weakest.
table Occupant | verdict: Str {
  photo        | "present"
  private      | "unreadable"
  folder       | "not_a_file"
  deleted      | "missing_or_deleted"
  nothing      | "missing"
}

// Runs a scene in which x%31/a.jpg and x1/a.jpg have these occupants, and each has a thumbnail.
fn with_two_paths(written: Occupant, decoded: Occupant, scene: fn(Str)) {
  with_shop(["other.jpg", "x%31/thumbs/a_9.jpg", "x1/thumbs/a_9.jpg"], () => {
    places = [("x%31/a.jpg", written), ("x1/a.jpg", decoded)]
    for (path, occupant) in places {
      match occupant {
        :photo | :deleted => upload(path)
        :private => link(path, "../../rules")
        :folder => make_folder(path)
        :nothing => {}
      }
    }

    wait(1h)
    arguments = export_paths(["{cdn}x%31/a.jpg"])
    for (path, occupant) in places {
      if occupant == :deleted { remove_file("up/{path}") }
    }

    scene("{arguments} --prefix {cdn}")
  })
}

test "a URL leads to its file, whatever escapes, query or fragment it has" with scenarios {
  with_shop(["b.jpg", "c.jpg", "my cat.jpg", "thumbs/my cat_200.jpg"], () => {
    run = each(Age.all).survey(["{cdn}my%20cat.jpg", "{cdn}b.jpg?v=2", "{cdn}c.jpg#top"])
    expect verdicts(run, "record") == ["present", "present", "present"]
    expect run.stdout.contains(`"path":"https://cdn.example/u/my%20cat.jpg","line":2`)
    expect kept(run) == [
      "b.jpg referenced 2",
      "c.jpg referenced 3",
      "my cat.jpg referenced 1",
      "thumbs/my cat_200.jpg thumbnail 1",
    ]
    expect run.exit_code == 0 and run.stderr == ""
  })
}

test "a URL is tried as written and then decoded once, and other records aren't decoded"
    with scenarios {
  age = each(Age.all)
  with_shop(["a%20b.jpg", "c%20d.jpg", "e f.jpg", "g h.jpg", "thumbs/lost one_200.jpg"], () => {
    run = age.survey([
      "{cdn}a%20b.jpg",
      "{cdn}c%2520d.jpg",
      "e%20f.jpg",
      "{cdn}g+h.jpg",
      "{cdn}lost%20one.jpg#top",
    ])
    expect verdicts(run, "record") == ["present", "present", age.lost, age.lost, age.lost]
    expect kept(run) == [
      "a%20b.jpg referenced 1",
      "c%20d.jpg referenced 2",
      "e f.jpg lookalike 3",
      "g h.jpg lookalike 4",
      "thumbs/lost one_200.jpg thumbnail 5",
    ]
    expect run.exit_code == 1
  })
}

test "any URL of a photo keeps its family, and is missing just if the photo is lost" (
  folder: AwkwardName,
  name: AwkwardName,
  ending: Ending,
  is_lost: Bool,
) with scenarios {
  (dir, stem) = (text_of(folder), text_of(name))
  (photo, thumbnail) = ("{dir}/{stem}.jpg", "{dir}/thumbs/{stem}_9.jpg")
  with_shop([thumbnail, "other.jpg"] + if is_lost { [] } else { [photo] }, () => {
    run = Age.older.survey(["{cdn}{dir.percent_encode()}/{stem.percent_encode()}.jpg{ending.text}"])
    expect verdicts(run, "record") == [if is_lost { "missing" } else { "present" }]
    expect kept(run).has("{photo} referenced 1") == not is_lost
    expect kept(run).has("{thumbnail} thumbnail 1")
    expect families(run) == ["abandoned other.jpg"]
  })
}

test "whatever is at a URL's two paths, it gets the better verdict and neither has an orphan"
    with scenarios {
  (written, decoded) = (each(Occupant.all), each(Occupant.all))
  with_two_paths(written, decoded, arguments => {
    run = run_command(arguments)
    better = if Int(written) < Int(decoded) { written } else { decoded }
    expect verdicts(run, "record") == [better.verdict]
    expect families(run) == ["abandoned other.jpg"]
    expect kept(run).has("x1/a.jpg referenced 1") == (decoded == :photo and written != :photo)
    expect (run.exit_code == 3)
      == (written == :private or decoded == :private and written != :photo)
  })
}

test "a fault at either of a URL's paths is reported" with scenarios {
  (written, decoded) = each(
    (Occupant.nothing, Occupant.photo),
    (Occupant.nothing, Occupant.nothing),
    (Occupant.folder, Occupant.nothing),
    (Occupant.private, Occupant.private),
  )
  with_two_paths(written, decoded, arguments => expect_faults_to_be_reported(arguments))
}

test "both of a URL's paths are looked for again" with scenarios {
  with_shop([], () => {
    process = scenarios.start_command("{export_paths(["{cdn}a%20b.jpg"])} --prefix {cdn}")
    wait(29s)
    upload(each("a%20b.jpg", "a b.jpg"))
    expect process.wait_for_exit(1m) == 0
    expect verdicts(CommandResult { stdout: process.stdout() }, "record") == ["appeared"]
  })
}

test "a URL's photo is kept even if another file is named as the URL is written" with scenarios {
  with_shop(["c.jpg", "c.jpg#top", "thumbs/c_9.jpg"], () => {
    expect kept(Age.older.survey(["{cdn}c.jpg#top"]))
      == ["c.jpg lookalike 1", "c.jpg#top referenced 1", "thumbs/c_9.jpg lookalike 1"]
  })
}

test "a URL's decoded file is kept even if the escaped spelling is another file's name"
    with scenarios {
  with_shop(["my cat.jpg", "my%20cat.jpg"], () => {
    run = run_command("{export_paths(["https://x/my%20cat.jpg"])} --prefix https://x")
    expect kept(run) == ["my cat.jpg lookalike 1", "my%20cat.jpg referenced 1"]
  })
}

test "a lost photo's thumbnails are kept if its record is a URL" with scenarios {
  with_shop(["x/a b.png", "x/thumbs/a b_9.jpg"], () => {
    (recorded, verdict) = each(("https://x/x/a%20b.jpg", "thumbnail"), ("x/a%20b.jpg", "lookalike"))
    run = run_command("{export_paths([recorded])} --prefix https://x")
    expect kept(run) == ["x/thumbs/a b_9.jpg {verdict} 1"]
    expect families(run) == ["abandoned x/a b.png"]
  })
}

test "a URL with a query that's too long for a name still finds its file" with scenarios {
  with_shop(["a.jpg"], () => {
    signature = "f".repeat(300)
    run = Age.older.survey(["{cdn}a.jpg?signature={signature}"])
    expect verdicts(run, "record") == ["present"] and run.exit_code == 0
  })
}

test "a lost photo is missing even if its URL is too long for a name" with scenarios {
  age = each(Age.all)
  ending = each("?signature={"0".repeat(300)}", "#{"é".repeat(128)}", "?key={"abc/".repeat(1100)}")
  with_shop(["other.jpg", "thumbs/lost_200.jpg"], () => {
    run = age.survey(["{cdn}lost.jpg{ending}"])
    expect verdicts(run, "record") == [age.lost] and run.exit_code == 1
    expect kept(run) == ["thumbs/lost_200.jpg thumbnail 1"]
    expect families(run) == age.strays(["other.jpg"])
  })
}

test "a path that's too long has no file only if it's a URL's, and a loop is still unreadable"
    with scenarios {
  with_shop([], () => {
    link("loop", "loop")
    wait(1h)
    long = "x".repeat(256)
    run = Age.older.survey(["{cdn}{long}", "{cdn}{long}/a%20b", long, "{cdn}loop?{long}"])
    expect verdicts(run, "record") == ["missing", "missing", "unreadable", "unreadable"]
  })
}

test "a URL that finds its file still keeps the lookalikes of its thumbnails and relatives"
    with scenarios {
  with_shop(["a b.png", "thumbs/A B_1.JPG", "thumbs/a b_9.jpg"], () => {
    expect kept(Age.older.survey(["{cdn}thumbs/a%20b_9.jpg"]))
      == ["a b.png relative 1", "thumbs/A B_1.JPG lookalike 1", "thumbs/a b_9.jpg referenced 1"]
  })
}
