// The links and the folders have the same few names.
table Name {
  a
  b
  c
}

type Names = List<Name> where it.size <= 4

fn spelled(names: [Name]) -> Text { names.map(name => "/{name.name}").join("") }

fn Listing.add_link(edit self, at: Str, to: Str) {
  @links[at] = tree.Link { target: to, leads_to: :absent }
}

test "a link to a folder in the tree is one step, whatever the links and folders are called" (
  folders: [Names; 3],
  first: Name,
) {
  start = each("", "../up/", "/srv/up/")
  var listing = Listing {}
  for at, link in Name.all {
    folder = "archive{spelled(folders[at])}"
    listing.folders[folder] = tree.Identity { device: 1, inode: at }
    listing.add_link(link.name, start + folder)
  }

  expect destinations("{first.name}/1.jpg", listing)[1..]
    == ["{start}archive{spelled(folders[Int(first)])}/1.jpg"]
}

test "a lone link that leaves the tree, is broken or leads to itself is one step" (folders: Names) {
  target = each("/disk", "../disk", "gone", "a") + spelled(folders)
  var listing = Listing {}
  listing.add_link("a", target)
  expect destinations(each("a/1.jpg", "uploads/a/1.jpg"), listing)[1..] == ["{target}/1.jpg"]
}

test "a path is still followed to its end, past unknown prefixes and one link many times" (
  starts: List<Bool>,
) {
  var listing = Listing {}
  listing.folders["store"] = tree.Identity { device: 1, inode: 1 }
  listing.add_link("a", "store")
  hops = starts.first_items(10)
  for at, is_absolute in hops {
    listing.add_link(
      "store/{at}.jpg",
      "{if is_absolute { "/old/up" } else { "store/.." }}/a/{at + 1}.jpg",
    )
  }

  expect destinations("uploads/a/0.jpg", listing).last() == "store/{hops.size}.jpg"
}
