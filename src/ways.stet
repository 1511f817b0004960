// Follows a path through the tree's links one at a time, as Linux does. It goes by the listing, so
// it also works if the file at the end is lost or still in the holding folder.
import ./tree { Listing }

// Linux follows no more links than this in one path.
const max_links = 40

// `passed` has each link on the way, and what the path is called as it reaches that link. `end` is
// where the listing says no more. It's absolute if that's outside the tree, and none after a loop.
pub data Way { passed: List<Text>, end: Text? }

// The links that a path has passed. `open` has those whose targets it's still in, each with how
// much of the path came after it.
pub type Trail { count: Size = 0, open: List<(Text, Size)> = [] }

pub fn Trail.new() -> Trail { Trail {} }

// Returns false if this link is one too many, or is part of its own target and so has no end.
pub fn Trail.pass(edit self, link: Str, left: Size) -> Bool {
  @open.retain(((_, after)) => after <= left)
  if @count == max_links or @open.any(((other, _)) => other == link) { return false }

  @count += 1
  @open.push((link, left))
  true
}

pub fn follow(path: Str, listing: Listing) -> Way {
  var passed = List<Text>(), trail = Trail()
  var here = copy listing.top, ahead = path.split('/').list().reversed()
  while ahead.pop() is some(name) {
    match name {
      "" | "." => continue
      ".." => here.truncate(tree.parent(here).size)
      else => here.add("/{name}")
    }

    link = in_tree(here, listing) else continue
    target = listing.target_of(link) else continue
    if not trail.pass(link, ahead.size) { return Way { passed, end: none } }

    passed.push(link)
    below = ahead.reversed().filter(next => next is not "" | ".")
    if not below.is_empty() and not below.has("..") { passed.push("{link}/{below.join("/")}") }

    ahead.append(target.split('/').list().reversed())
    here = if target.starts_with("/") { "" } else { listing.top }
  }

  outside = if here.is_empty() { "/" } else { here[..] }
  Way { passed, end: in_tree(here, listing) else outside }
}

// Returns an absolute path as a listing would spell it, or none if it's outside the tree.
fn in_tree(place: Str, listing: Listing) -> Str? {
  below = try place.strip_prefix(listing.top)
  if below.is_empty() { below } else { below.strip_prefix("/") }
}
