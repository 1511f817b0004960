// What --restore puts back, and when it's refused.
import server/scenarios { read_file, run_command }
import ./support/commands { Age, cdn, expect_refusal, keeping, long_ago, restoring }
import ./support/photos { Photo, Shield, model_joined, model_kept, model_shield, paths_of }
import ./support/reports { families, kept, moves, verdicts }
import ./support/shop { disk_changes, files_in, hold, with_shop }
import ./support/spellings { AwkwardName, Misspelling, text_of }

fn expect_restore_to_match(
  in_tree: [Photo],
  in_holding: [Photo],
  recorded: [Photo],
  shields: [Shield],
  wants_all: Bool,
) {
  wanted = model_kept(in_tree + in_holding, recorded)
    + in_holding.filter(photo => model_shield(shields, photo, in_tree + in_holding) is not none)
  var expected = Set<Text>(), restored = List<Photo>()
  for photo in Photo.all.filter(photo => in_holding.has(photo)).sorted_by(photo => photo.path) {
    family = model_joined([photo], among: in_holding)
    verdict = if not wants_all and not family.any(member => wanted.has(member)) {
      "held"
    } else if family.any(member => in_tree.has(member)) {
      "taken"
    } else {
      restored.push(photo)
      "restored"
    }

    expected.add("{verdict} {paths_of(family).join(" ")}")
  }

  with_shop(in_tree.map(photo => photo.path), () => {
    hold(in_holding.map(photo => photo.path))
    patterns = shields.map(shield => shield.pattern)
    arguments = keeping(restoring(recorded.map(photo => photo.path)), patterns)
    run = run_command("{arguments} {if wants_all { "--all" } else { "" }}")
    expect moves(run) == expected.keys()
    expect (run.exit_code == 3) == expected.any(move => move.starts_with("taken"))
    expect files_in("up") == paths_of(in_tree + restored)
    expect files_in("hold") == paths_of(in_holding.filter(photo => not restored.has(photo)))
    expect in_tree.all(photo => read_file("up/{photo.path}") == "jpg")
  })
}

test "a restore puts back the families that are wanted, and --all the rest" with scenarios {
  with_shop(["keep.jpg"], () => {
    hold(["2019/my cat.jpg"], "a cat")
    hold(["2019/thumbs/my cat_200.jpg"], "ct")
    hold(["b.jpg"], "bbbb")
    hold(["thumbs/b_200.jpg"], "b")
    hold(["thumbs/keep_800.jpg"], "keep800")
    arguments = "{Age.newer.arguments(["keep.jpg", "{cdn}2019/my%20cat.jpg?v=2"])} --restore hold"
    run = run_command(arguments)
    expect verdicts(run, "record") == ["present", "present"] and run.exit_code == 0
    expect run.stdout.lines()[6..] == [
      `{"kind":"move","verdict":"restored","files":[{"path":"2019/my cat.jpg","bytes":5},`
        + `{"path":"2019/thumbs/my cat_200.jpg","bytes":2}]}`,
      `{"kind":"move","verdict":"held","files":[{"path":"b.jpg","bytes":4},`
        + `{"path":"thumbs/b_200.jpg","bytes":1}]}`,
      `{"kind":"move","verdict":"restored","files":[{"path":"thumbs/keep_800.jpg","bytes":7}]}`,
      `{"kind":"summary","outcome":"clean","records":{"present":2},`
        + `"files":{"referenced":2,"thumbnail":2},"families":{},`
        + `"moves":{"restored":2,"held":1},"bytes_moved":14}`,
    ]

    rest = run_command("{arguments} --all")
    expect families(rest) == ["too_recent b.jpg:changed thumbs/b_200.jpg:changed"]
    expect moves(rest) == ["restored b.jpg thumbs/b_200.jpg"] and files_in("hold").is_empty()
    expect rest.stdout.contains(`"moves":{"restored":1},"bytes_moved":5}`) and rest.exit_code == 0
  })
}

test "old thumbnails aren't restored to someone's new photo" with scenarios {
  with_shop(["a.jpg"], () => {
    hold(["a.jpg"])
    hold(["thumbs/a_200.jpg"], "o")
    hold(["originals/2019/c.jpg"], "cccccc")
    run = run_command("{restoring(["a.jpg", "2019/c.jpg"])} {long_ago}")
    expect verdicts(run, "record") == ["present", "missing_or_deleted"]
    expect kept(run) == ["a.jpg referenced 1", "originals/2019/c.jpg lookalike 2"]
    expect moves(run) == ["taken a.jpg thumbs/a_200.jpg", "restored originals/2019/c.jpg"]
    expect run.stdout.contains(`"moves":{"taken":1,"restored":1},"bytes_moved":6}`)
    expect run.exit_code == 3 and read_file("up/a.jpg") == "jpg"
    expect files_in("hold") == ["a.jpg", "thumbs/a_200.jpg"]
  })
}

test "a restore with a bad DIR, a short export or options that don't go together is refused"
    with scenarios {
  with_shop(["a.jpg", "thumbs/a_9.jpg"], () => {
    hold(["b.jpg"])
    arguments = restoring(["b.jpg"])
    changes = disk_changes()
    expect_refusal("{arguments} --set-aside hold", "can't be used together")
    for other in ["--set-aside hold --all", "--all"] {
      expect_refusal(arguments.replace("--restore hold", other), "--all needs --restore")
    }

    for dir in ["up", "up/thumbs", ".", "nowhere", "rules", "/tmp"] {
      expect_refusal("{arguments} --restore {dir}", "{dir}: ")
    }

    expect_refusal("{arguments} --all --rows 2", "--rows is 2")
    expect disk_changes() == changes
  })
}

test "a restore matches a plain model" (
  in_tree: List<Photo>,
  in_holding: List<Photo>,
  recorded: List<Photo>,
  shields: List<Shield>,
  wants_all: Bool,
) with scenarios {
  expect_restore_to_match(in_tree, in_holding, recorded, shields, wants_all)
}

// With generated lists, a record or a match in DIR is nearly always there to want a family anyway.
test "a restore of photos that only --keep wants matches the model, however they're divided"
    with scenarios {
  var in_tree = List<Photo>(), in_holding = List<Photo>()
  for photo in Photo.all {
    if each(true, false) { in_tree.push(photo) } else { in_holding.push(photo) }
  }

  recorded: List<Photo> = each([], [Photo.a_jpg])
  expect_restore_to_match(in_tree, in_holding, recorded, [each(Shield.all)], wants_all: false)
}

test "however a record misspells a name, just its family is restored" (
  name: AwkwardName,
  misspelling: Misspelling,
) with scenarios {
  stem = text_of(name)
  with_shop([], () => {
    hold(["x/{stem}.jpg", "x/thumbs/{stem}_9.jpg", "x/other.jpg"])
    expect run_command(restoring([misspelling.of("x/", name, ".jpg")])).exit_code < 2
    expect files_in("hold") == ["x/other.jpg"]
  })
}
