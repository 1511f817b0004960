import ./tree { Link }

fn way(path: Str, targets: [(Str, Str)]) -> Way {
  links = Map.of(targets, ((at, to)) => (copy at, Link { target: to, leads_to: :absent }))
  follow(path, Listing { top: "/srv/up", links })
}

test "a way has each link, and each name that the path has until the last" {
  expect way("new/a.jpg", [("new", "latest/"), ("latest", "/srv/up/./2019"), ("unused", "2019")])
    == Way { passed: ["new", "new/a.jpg", "latest", "latest/a.jpg"], end: "2019/a.jpg" }
}

test "a way may pass one link twice, and a target's .. starts from where a link leads" {
  links = [("new", "x/2019"), ("x/2019/b.jpg", "x/2019/../../new/../a.jpg")]
  expect way("new/b.jpg", links)
    == Way { passed: ["new", "new/b.jpg", "x/2019/b.jpg", "new"], end: "x/a.jpg" }
}

test "a loop ends a way at once" {
  expect way("a/b.jpg", [("a", "a/x")]) == Way { passed: ["a", "a/b.jpg"], end: none }
  expect way("a", [("a", "b"), ("b", "a")]) == Way { passed: ["a", "b"], end: none }
}

test "a folder beside the tree isn't in it, however it's named" {
  expect way("a", [("a", "../up2/b"), ("b", "c"), ("2/b", "c")]).end == "/srv/up2/b"
  expect way("a/b", [("a", "../../../srv/up")]).end == "b"
}
