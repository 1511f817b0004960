// What the rules keep, the families of the rest, and the warning about a rule that finds nothing.
import server/scenarios { CommandResult, run_command, write_file }
import ./support/commands { Age, export_paths }
import ./support/photos { Photo, is_made_from, model_kept }
import ./support/reports { families, kept, orphans, verdicts, warning }
import ./support/shop { usual_rule, with_shop }
import ./support/spellings { Wrapping }

// Lines for a rules file. By `to_jpg`, each .jpg at the top also reads as a thumbnail of itself.
table RuleLine | text: Str {
  comment      | "# small sizes"
  blank        | ""
  usual        | `{dir/}{name}.{ext:word} -> {dir/}thumbs/{name}_{width:digits}.jpg`
  only_png     | `{name}.png -> thumbs/{name}_{width:digits}.jpg`
  to_jpg       | `{name}.{ext:word} -> {name}.jpg`
  bad_left     | `{dir/}{name}.* -> {dir/}thumbs/{name}_{width:digits}.jpg`
  bad_right    | `{dir/}{name}.jpg -> {dir/}thumbs/{name}_{size: 1 | 2 }.jpg`
}

fn RuleLine.makes(self, thumbnail: Photo, original: Photo) -> Bool {
  match self {
    :usual => is_made_from(thumbnail, original)
    :only_png => is_made_from(thumbnail, original) and original == :a_png
    :to_jpg => thumbnail == :a_jpg and original == :a_png
    :comment | :blank | :bad_left | :bad_right => false
  }
}

test "a thumbnail is kept by any possible original, even one that's missing" with scenarios {
  with_shop(["a.jpg", "a.png", "thumbs/a_9.jpg", "thumbs/b_9.jpg", "thumbs/c_9.jpg"], () => {
    expect kept(run_command(export_paths(["a.png", "b.gif"])))
      == ["a.png referenced 1", "thumbs/a_9.jpg thumbnail 1", "thumbs/b_9.jpg thumbnail 2"]
  })
}

test "a record that names a thumbnail keeps its original" with scenarios {
  with_shop(["a.png", "thumbs/a_1.jpg", "thumbs/a_9.jpg"], () => {
    expect kept(run_command(export_paths(["thumbs/a_9.jpg"])))
      == ["a.png relative 1", "thumbs/a_1.jpg relative 1", "thumbs/a_9.jpg referenced 1"]
  })
}

test "files that nothing refers to are reported in families" with scenarios {
  with_shop(["a.jpg", "b.jpg", "thumbs/b_1.jpg", "thumbs/c_1.jpg", "thumbs/c_2.jpg"], () => {
    expect run_command(export_paths(["a.jpg"])) == CommandResult {
      exit_code: 1,
      stdout: [
        `{"kind":"record","verdict":"present","path":"a.jpg","line":2,"id":"1"}`,
        `{"kind":"file","verdict":"referenced","path":"a.jpg","line":2,"id":"1"}`,
        `{"kind":"family","verdict":"abandoned","files":[{"path":"b.jpg","bytes":3},`
          + `{"path":"thumbs/b_1.jpg","bytes":3}]}`,
        `{"kind":"family","verdict":"abandoned","files":[{"path":"thumbs/c_1.jpg","bytes":3},`
          + `{"path":"thumbs/c_2.jpg","bytes":3}]}`,
        `{"kind":"summary","outcome":"drifted","records":{"present":1},"files":{"referenced":1},`
          + `"families":{"abandoned":2}}`,
        "",
      ].join("\n"),
    }
  })
}

test "a quiet shop's report matches a plain model" (on_disk: List<Photo>, recorded: List<Photo>)
    with scenarios {
  with_shop(on_disk.map(photo => photo.path), () => {
    run = run_command(export_paths(recorded.map(photo => photo.path)))
    expect verdicts(run, "record")
      == recorded.map(photo => if on_disk.has(photo) { copy "present" } else { copy "missing" })

    keep = model_kept(on_disk, recorded)
    present = Photo.all.filter(photo => on_disk.has(photo))
    expect kept(run).size == present.count(photo => keep.has(photo))
    expect orphans(run)
      == present.filter(photo => not keep.has(photo)).map(photo => "{photo.path}").sorted()
  })
}

test "a mistyped rule gets a warning, and the report and the exit code are as without it"
    with scenarios {
  age = each(Age.all)
  with_shop(["a.jpg", "thumbs/a_200.jpg"], () => {
    write_file("rules", "# small sizes\n" + usual_rule.replace(`{ext:word}`, "*"))
    arguments = "{age.arguments(["a.jpg"])} --rows 1"
    run = run_command(arguments)
    expect run.stderr == warning(line: 2)
    expect kept(run) == ["a.jpg referenced 1"] and families(run) == age.strays(["thumbs/a_200.jpg"])
    expect run.exit_code == if age == :older { 1 } else { 0 }

    write_file("rules", "")
    expect run_command(arguments) == CommandResult { ..run, stderr: "" }
  })
}

test "a rule gets a warning just if no file is a thumbnail by it of another file or a record" (
  rules: List<RuleLine>,
  on_disk: List<Photo>,
  recorded: List<Photo>,
  wrapping: Wrapping,
) with scenarios {
  var expected = ""
  for index, line in rules {
    is_used = on_disk.any(file => (on_disk + recorded).any(original => line.makes(file, original)))
    if line is not :comment | :blank and not is_used { expected.add(warning(line: index + 1)) }
  }

  paths = recorded.map(photo => wrapping.of(photo.path))
  with_shop(on_disk.map(photo => photo.path), () => {
    write_file("rules", rules.map(line => line.text).join("\n"))
    arguments = Age.older.arguments(paths.map(path => path[..]))
    expect run_command("{arguments} --settle 0s").stderr == expected
  })
}

test "each of many rules has its own warning" with scenarios {
  with_shop(["a.jpg", "11/a.jpg"], () => {
    write_file("rules", List.filled_by(12, at => `{name} -> ` + "{at + 1}/" + `{name}`).join("\n"))
    expect run_command(export_paths(["a.jpg"])).stderr
      == [1, 2, 3, 4, 5, 6, 7, 8, 9, 10, 12].map(line => warning(line)).join("")
  })
}
