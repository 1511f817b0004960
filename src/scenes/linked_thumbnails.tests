// Thumbnails that are named after a link, or whose original is behind one.
import server/scenarios { run_command, wait, write_file }
import /src/tree
import ./support/commands { export_paths, restoring }
import ./support/faults { expect_faults_to_be_reported, for_each_disk_call }
import ./support/reports { kept, lines, moves, orphans, warning }
import ./support/shop { deny, files_in, hold, link, make_folder, upload, with_shop }

const flat_rule = `{dir/}{name}.{ext:word} -> thumbs/{name}_{width:digits}.jpg`
const one_deep = `{top}/{name}.jpg -> thumbs/{name}_{width:digits}.jpg`
const two_deep = `{top}/{sub}/{name}.jpg -> thumbs/{name}_{width:digits}.jpg`

const mirror_rule = `{dir/}{name}.{ext:word} -> thumbs/{dir/}{name}_{width:digits}.jpg`

const two_sizes: List<Str> = ["thumbs/2018/a_200.jpg", "thumbs/2018/a_1600.jpg"]

// Folders for originals, as the tree's top sees them. UPLOAD_DISKS only lists the second.
table Storage   | folder: Str {
  in_tree       | "archive/old"
  listed_disk   | "../elsewhere/old"
  unlisted_disk | "../private/old"
}

// Layouts in which an original has two sizes by one rule, and a copy by another.
table Layout | rules: List<Str> {
  mirror     | [mirror_rule, `{dir/}{name}.{ext} -> copies/{name}-{ext}`]
  flat       | [flat_rule, `{dir/}{name}.{ext:png|jpg} -> copies/{name}-jpg`]
  shallow    | [one_deep, two_deep, `{dir/}{name}.jpg -> copies/{name}-jpg`]
}

// Ways for a link to spell its target. The last two pass a link that's outside the tree.
table Aim {
  relative
  absolute
  out_and_back
  by_alias
  by_other_disk
}

// What a link stands for: the whole of a path, its folder or its first folder.
table Reach {
  file
  folder
  first_folder
}

data Hop { reach: Reach, aim: Aim }

type Hops = List<Hop> where it.size <= 4

// Makes a link that gives `path` another name, and returns that.
fn Hop.make(self, path: Str, number: Int) -> Text {
  (at, target): (Text, Text) = match @reach {
    :file => ("l{number}/p{number}.jpg", path)
    :folder => ("l{number}", tree.parent(path))
    :first_folder => ("l{number}", path.cut('/').0)
  }

  to_top = if @reach == :file { "../" } else { "" }
  if @reach == :file { make_folder("l{number}") }
  if @aim == :by_other_disk { link("../elsewhere/{number}", "../up/{target}") }
  link(at, match @aim {
    :relative => "{to_top}{target}"
    :absolute => "/here/up/{target}"
    :out_and_back => "{to_top}../up/{target}"
    :by_alias => "/here/alias/{target}"
    :by_other_disk => "/here/elsewhere/{number}"
  })

  at + path[target.size..]
}

// Returns the names that a chain of links gives to x/a.jpg in a folder. Each leads to the one
// before.
fn chain_to(storage: Storage, hops: [Hop]) -> List<Text> {
  make_folder("../elsewhere")
  link("../alias", "up")
  link("2018", storage.folder)
  var paths: List<Text> = ["2018/x/a.jpg"]
  for number, hop in hops { paths.push(hop.make(paths[number], number)) }
  paths
}

fn mirrored(path: Str, width: Int) -> Text { "thumbs/{path.trim_suffix(".jpg")}_{width}.jpg" }

// Either way, the files are then an hour old.
fn hold_or_upload(paths: [Text], is_held: Bool) {
  if is_held { return hold(paths.map(path => path[..])) }
  for path in paths { upload(path) }
  wait(1h)
}

test "the thumbnail of a link on a record's way is kept, and restored" with scenarios {
  is_held = each(false, true)
  thumbnail = "2019/thumbs/a_200.jpg"
  with_shop(["blobs/9f"], () => {
    hold_or_upload([thumbnail], is_held)
    for folder in ["2019", "2020"] { make_folder(folder) }
    link("2019/a.jpg", "../blobs/9f")
    link("2020/b.jpg", "../2019/a.jpg")
    run = run_command(restoring(["2020/b.jpg"]))
    expect kept(run) == ["{thumbnail} thumbnail 1", "blobs/9f referenced 1"]
    expect run.exit_code == 0 and run.stderr == ""
  })
}

test "just the links on a record's way keep their thumbnails, or get them back" (
  hops: Hops,
  unused: Reach,
  is_in_tree: Bool,
  is_held: Bool,
) with scenarios {
  storage = if is_in_tree { Storage.in_tree } else { Storage.listed_disk }
  with_shop(["{storage.folder}/x/a.jpg"], () => {
    write_file("rules", mirror_rule)
    paths = chain_to(storage, hops + [Hop { reach: unused, aim: :relative }])
    thumbnails = paths.map(path => mirrored(path, 9))
    hold_or_upload(thumbnails, is_held)
    run = run_command(restoring([paths[hops.size]]))
    expect lines(run, "file")
        .filter(line => line.path.starts_with("thumbs/"))
        .map(line => line.phrase())
      == thumbnails[..=hops.size].map(path => "{path} thumbnail 1")
    expect (if is_held { files_in("hold") } else { orphans(run) }) == [thumbnails[hops.size + 1]]
  })
}

test "a recorded thumbnail keeps its other sizes if its original is in a linked folder"
    with scenarios {
  folder = each(Storage.all).folder
  with_shop(["{folder}/a.jpg", "thumbs/2018/a_200.jpg", "thumbs/2018/a_1600.jpg"], () => {
    write_file("rules", mirror_rule)
    link("2018", folder)
    run = run_command(export_paths(["thumbs/2018/a_200.jpg"]))
    expect kept(run).has("thumbs/2018/a_1600.jpg relative 1") and run.exit_code == 0
  })
}

test "a recorded thumbnail keeps its relatives just if its original may be behind a link" (
  hops: Hops,
  storage: Storage,
  layout: Layout,
  is_lost: Bool,
  is_held: Bool,
) with scenarios {
  with_shop(["{storage.folder}/x/{if is_lost { "b" } else { "a" }}.jpg"], () => {
    write_file("rules", layout.rules.join("\n"))
    original = chain_to(storage, hops)[hops.size]
    name = tree.name(original)
    base = if layout == :mirror { original } else { name }
    relatives: List<Text> = ["copies/{name.replace(".", "-")}", mirrored(base, 9)]
    upload(mirrored(base, 1))
    hold_or_upload(relatives, is_held)
    run = run_command(restoring([mirrored(base, 1)]))
    if is_lost and storage != :unlisted_disk {
      expect (if is_held { files_in("hold") } else { orphans(run) }) == relatives
    } else {
      expect relatives.all(path => kept(run).has("{path} relative 1")) and run.exit_code == 0
    }
  })
}

test "an original behind a link is a relative, and is restored even if the link is broken for now"
    with scenarios {
  (at, target) = each(("2018", "archive"), ("2018/a.jpg", "../archive/a.jpg"))
  with_shop([two_sizes[0]], () => {
    hold([two_sizes[1], "archive/a.jpg"])
    write_file("rules", mirror_rule)
    make_folder(tree.parent(at))
    link(at, target)
    run = run_command(restoring([two_sizes[0]]))
    expect moves(run) == ["restored archive/a.jpg", "restored {two_sizes[1]}"]
    expect kept(run).has("archive/a.jpg relative 1") and run.exit_code == 0 and run.stderr == ""
  })
}

test "a recorded thumbnail keeps what's made from its original's own original behind a link"
    with scenarios {
  with_shop(["../elsewhere/a.jpg", "../elsewhere/a-mid.jpg", "small/a.jpg", "web/a.jpg"], () => {
    write_file(
      "rules",
      [
        `disk/{name}.jpg -> disk/{name}-mid.jpg`,
        `disk/{name}-mid.jpg -> small/{name}.jpg`,
        `disk/{name}.jpg -> web/{name}.jpg`,
      ].join("\n"),
    )
    link("disk", "../elsewhere")
    expect kept(run_command(export_paths(["small/a.jpg"])))
      == ["small/a.jpg referenced 1", "web/a.jpg relative 1"]
  })
}

test "an original is taken to be behind a link that can't be seen through, but not behind a loop"
    with scenarios {
  (at, target, is_there) = each(
    ("2018", "locked", true),
    ("2018/a.png", "../../rules", true),
    ("2018/b.png", "../../rules", false),
    ("2019", "../rules", false),
    ("2018", "2018", false),
    ("2018", "nowhere", false),
  )
  with_shop(two_sizes + ["locked/b.jpg"], () => {
    write_file("rules", mirror_rule)
    make_folder(tree.parent(at))
    link(at, target)
    deny("locked")
    wait(1h)
    run = run_command(export_paths([two_sizes[0]]))
    expect kept(run).has("{two_sizes[1]} relative 1") == is_there
    expect orphans(run).has(two_sizes[1]) == not is_there
  })
}

test "an original that's only taken to be there doesn't hide a mistyped rule" with scenarios {
  with_shop(two_sizes + ["b.jpg", "thumbs/b_200.jpg", "../private/a.jpg"], () => {
    write_file("rules", mirror_rule.replace(`{ext:word}`, "*"))
    link("2018", "../private")
    expect run_command(export_paths([two_sizes[0], "b.jpg"])).stderr == warning(line: 1)
  })
}

test "the search for an original ends though links go round, and stays in the tree" with scenarios {
  with_shop(["thumbs/.._1.jpg", "thumbs/.._2.jpg", "thumbs/a_1.jpg", "thumbs/a_2.jpg"], () => {
    write_file("rules", flat_rule + "\n" + `{name}/full -> thumbs/{name}_{width:digits}.jpg`)
    write_file("elsewhere/x/b.jpg", "")
    link("disk", "../elsewhere")
    for number in 0..12 { link("../elsewhere/x/{number}", "..") }
    wait(1h)
    expect orphans(run_command(export_paths(["thumbs/.._1.jpg", "thumbs/a_1.jpg"])))
      == ["thumbs/.._2.jpg", "thumbs/a_2.jpg"]
  })
}

test "the search for an original ends even if each one reads as a thumbnail of yet another"
    with scenarios {
  with_shop(["a-1.jpg", "a-2.jpg", "../elsewhere/a-0.jpg", "../private/a-0.jpg"], () => {
    write_file("rules", `full/{dir/}{name}-0.jpg -> {dir/}{name}-{width:digits}.jpg`)
    link("../elsewhere/full", ".")
    link("full", each("../elsewhere", "../private"))
    expect kept(run_command(export_paths(["a-1.jpg"])))
      == ["a-1.jpg referenced 1", "a-2.jpg relative 1"]
  })
}

test "a fault in looking behind a link is reported" with scenarios {
  with_shop(two_sizes + ["../elsewhere/a.jpg", "b.jpg"], () => {
    write_file("rules", mirror_rule)
    link("2018", "../elsewhere")
    expect_faults_to_be_reported(export_paths([two_sizes[0]]))
  })
}

test "after a fault in looking behind a link, a restore says so or has put the other size back"
    with scenarios {
  for_each_disk_call((edit fault) => {
    with_shop([two_sizes[0], "../elsewhere/a.jpg"], () => {
      hold([two_sizes[1]])
      write_file("rules", mirror_rule)
      link("2018", "../elsewhere")
      arguments = restoring([two_sizes[0]])
      run = fault.run(arguments)
      if run.exit_code < 2 { expect files_in("hold").is_empty() }
    })
  })
}
