// Says where the tree's links lead, by the listing alone. A survey has four uses for links:
//
// - A record's verdict goes by the disk, which `Tree.follow` asks. That only shows a path's end.
// - A thumbnail may be named after any link that a record passes, and `follow` finds those.
// - A record with no file may have meant one by a link that's broken or spelled another way, and
//   `guess` finds those.
// - Whatever a link leads to is kept even without a record, and `files_behind` finds that.
//
// An original that's behind a link has a path which no listing has. linked_originals.stet looks for
// those, on the disk.
import ./spelling
import ./tree { File, Identity, Listing }

// Linux follows no more links than this in one path.
const max_links = 40

// `passed` has each link on the way, and what the path is called as it reaches that link. `end` is
// where the listing says no more. It's absolute if that's outside the tree, and none after a loop.
pub data Way { passed: List<Text>, end: Text? }

// The links that a path has passed. `open` has those whose targets it's still in, each with how
// much of the path came after it.
type Trail { count: Size = 0, open: List<(Text, Size)> = [] }

// Returns false if this link is one too many, or is part of its own target and so has no end.
fn Trail.pass(edit self, link: Str, left: Size) -> Bool {
  @open.retain(((_, after)) => after <= left)
  if @count == max_links or @open.any(((other, _)) => other == link) { return false }

  @count += 1
  @open.push((link, left))
  true
}

// Takes the very steps that Linux would, even if the file at the end is lost or still in the
// holding folder. Unlike `guess`, it needs a path from the tree's top, and it loses a target that
// comes into the tree by any name but the top's real path.
pub fn follow(path: Str, listing: Listing) -> Way {
  var passed = List<Text>(), trail = Trail {}
  var here = copy listing.top, ahead = path.split('/').list().reversed()
  while ahead.pop() is some(name) {
    match name {
      "" | "." => continue
      ".." => here.truncate(tree.parent(here).size)
      else => here.add("/{name}")
    }

    link = in_tree(here, listing) else continue
    target = listing.target_of(link) else continue
    if not trail.pass(link, ahead.size) { return Way { passed, end: none } }

    passed.push(link)
    below = ahead.reversed().filter(next => next is not "" | ".")
    if not below.is_empty() and not below.has("..") { passed.push("{link}/{below.join("/")}") }

    ahead.append(target.split('/').list().reversed())
    here = if target.starts_with("/") { "" } else { listing.top }
  }

  outside = if here.is_empty() { "/" } else { here[..] }
  Way { passed, end: in_tree(here, listing) else outside }
}

// Returns an absolute path as a listing would spell it, or none if it's outside the tree.
fn in_tree(place: Str, listing: Listing) -> Str? {
  below = try place.strip_prefix(listing.top)
  if below.is_empty() { below } else { below.strip_prefix("/") }
}

// Returns the path, and then what it may become as each link on its way is followed. It allows for
// any prefix, such as an old mount point, so unlike `follow` it can take a step that Linux
// wouldn't. That makes it fit only for finding lookalikes.
pub fn guess(path: Str, listing: Listing) -> List<Text> {
  var found: List<Text> = [path], trail = Trail {}
  if listing.links.is_empty() { return found }
  while first_link(found[found.size - 1], listing, is_target: found.size > 1) is some(step)
      and trail.pass(step.link, step.rest.size) {
    found.push(step.target + step.rest)
  }

  found
}

// Returns a folder that the path may lead to, by at least one link.
pub fn guess_folder(path: Str, listing: Listing) -> Identity? {
  for place in guess(path, listing)[1..] {
    for tail in spelling.tails(place) {
      if listing.folders.get(tail) is some(folder) { return folder }
    }
  }

  none
}

// A link, where it points, and what comes after it in a path.
data Step { link: Text, target: Text, rest: Text }

// A record or an absolute target has a prefix that we may not know, so each tail is tried. But a
// target that leads to one of the tree's folders means that, whatever the folders on its way are
// called.
fn first_link(path: Str, listing: Listing, is_target: Bool) -> Step? {
  for tail in spelling.tails(path) {
    for link in [tail[..]] + tree.folders_above(tail) {
      if listing.links.get(link) is some(found)
          and found.target is some(target)
          and found.leads_to is not :file(_) {
        return Step { link, target, rest: tail[link.size..] }
      }
    }

    if is_target and listing.folders.has(tree.parent(tail)) { break }
  }

  none
}

// A file's position in the listing, and a link that leads to it or to a folder above it.
pub data Linked { file: Size, link: Text }

pub fn files_behind(listing: Listing) -> List<Linked> {
  var link_to = Map<Identity, Str>(), linked = List<Linked>()
  for path, link in listing.links {
    if link.leads_to is :file(details) | :folder(details) { link_to[details.identity] = path }
  }

  if link_to.is_empty() { return linked }
  for at, file in listing.files {
    if nearest_link(file, link_to, listing) is some(link) { linked.push(Linked { file: at, link }) }
  }

  linked
}

fn nearest_link(file: File, link_to: Map<Identity, Str>, listing: Listing) -> Text? {
  if link_to.get(file.details.identity) is some(link) { return link }
  for folder in tree.folders_above(file.path) {
    if listing.folders.get(folder) is some(identity) and link_to.get(identity) is some(link) {
      return link
    }
  }

  none
}
