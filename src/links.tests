import ./tree { Link }

fn way(path: Str, targets: [(Str, Str)]) -> Way {
  links = Map.of(targets, ((at, to)) => (copy at, Link { target: to, leads_to: :absent }))
  follow(path, Listing { top: "/srv/up", links })
}

// The links and the folders have the same few names.
table Name {
  a
  b
  c
}

type Names = List<Name> where it.size <= 4

fn spelled(names: [Name]) -> Text { names.map(name => "/{name.name}").join("") }

fn Listing.add_link(edit self, at: Str, to: Str) {
  @links[at] = Link { target: to, leads_to: :absent }
}

test "a way has each link, and each name that the path has until the last" {
  expect way("new/a.jpg", [("new", "latest/"), ("latest", "/srv/up/./2019"), ("unused", "2019")])
    == Way { passed: ["new", "new/a.jpg", "latest", "latest/a.jpg"], end: "2019/a.jpg" }
}

test "a way may pass one link twice, and a target's .. starts from where a link leads" {
  links = [("new", "x/2019"), ("x/2019/b.jpg", "x/2019/../../new/../a.jpg")]
  expect way("new/b.jpg", links)
    == Way { passed: ["new", "new/b.jpg", "x/2019/b.jpg", "new"], end: "x/a.jpg" }
}

test "a loop ends a way at once" {
  expect way("a/b.jpg", [("a", "a/x")]) == Way { passed: ["a", "a/b.jpg"], end: none }
  expect way("a", [("a", "b"), ("b", "a")]) == Way { passed: ["a", "b"], end: none }
}

test "a folder beside the tree isn't in it, however it's named" {
  expect way("a", [("a", "../up2/b"), ("b", "c"), ("2/b", "c")]).end == "/srv/up2/b"
  expect way("a/b", [("a", "../../../srv/up")]).end == "b"
}

test "a link to a folder in the tree is a guess's one step, whatever the links and folders are called" (
  folders: [Names; 3],
  first: Name,
) {
  start = each("", "../up/", "/srv/up/")
  var listing = Listing {}
  for at, link in Name.all {
    folder = "archive{spelled(folders[at])}"
    listing.folders[folder] = tree.Identity { device: 1, inode: at }
    listing.add_link(link.name, start + folder)
  }

  expect guess("{first.name}/1.jpg", listing)[1..]
    == ["{start}archive{spelled(folders[Int(first)])}/1.jpg"]
}

test "a lone link that leaves the tree, is broken or leads to itself is a guess's one step" (
  folders: Names,
) {
  target = each("/disk", "../disk", "gone", "a") + spelled(folders)
  var listing = Listing {}
  listing.add_link("a", target)
  expect guess(each("a/1.jpg", "uploads/a/1.jpg"), listing)[1..] == ["{target}/1.jpg"]
}

test "a guess follows a path to its end, past unknown prefixes and one link many times" (
  starts: List<Bool>,
) {
  var listing = Listing {}
  listing.folders["store"] = tree.Identity { device: 1, inode: 1 }
  listing.add_link("a", "store")
  hops = starts.first_items(10)
  for at, is_absolute in hops {
    listing.add_link(
      "store/{at}.jpg",
      "{if is_absolute { "/old/up" } else { "store/.." }}/a/{at + 1}.jpg",
    )
  }

  expect guess("uploads/a/0.jpg", listing).last() == "store/{hops.size}.jpg"
}
