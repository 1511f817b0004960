// The tree as the shop's web server sees it, with what's behind its links.
import system
import ./links
import ./tree { Identity, Listing, Tree }
import ./unseen { Area }

// `file` is none if the survey can't see behind the link, and takes the original to be there.
pub data Original { path: Text, file: Identity? }

// `files` and `names` have what the walk found, by path and by folder. `faults` has the disk's
// failures since.
pub type View {
  listing: read Listing,
  uploads: read Tree,
  pub readonly files: Map<Str, Identity>,
  names: Map<Str, List<Str>>,
  unread: Set<Str>,
  pub readonly faults: Map<Text, system.FsError> = Map(),
}

type Spot = file(Identity) | folder(Identity) | hidden | nothing

// What's in an area, and the folders there that can't be seen into.
pub data Contents { originals: List<Original> = [], hidden: List<Text> = [] }

pub fn View.new(listing: Listing, uploads: Tree) -> View {
  var files = Map<Str, Identity>(), names = Map<Str, List<Str>>(), unread = Set<Str>()
  for failure in listing.unreadable { unread.add(failure.path) }
  for file in listing.files { _ = files.get_or_insert(file.path, file.details.identity) }
  for path, _ in files { add_name(edit names, path) }
  for folder, _ in listing.folders { add_name(edit names, folder) }
  for path, link in listing.links {
    if link.target is not none { add_name(edit names, path) }
  }

  for path in unread { add_name(edit names, path) }
  View { listing, uploads, files, names, unread }
}

fn add_name(edit names: Map<Str, List<Str>>, path: Str) {
  from path

  if path.is_empty() { return }
  folder = tree.parent(path)
  names.get_or_insert(folder, []).push(path[folder.size..].trim_prefix("/"))
}

// `is_original` is only asked about the paths that have a link in them.
pub fn View.explore(edit self, area: Area, is_original: fn(Str) -> Bool) -> Contents {
  var contents = Contents {}, entered = Set<(Identity, List<Text>)>()
  var waiting: List<(Text, List<Text>)> = [(area.folder, [])]
  while waiting.pop() is some((folder, steps)) {
    is_linked = not links.follow(folder, @listing).passed.is_empty()
    goes_deeper = area.is_open or steps.size < area.depth
    names = @names_in(folder) else {
      contents.hidden.push(folder)
      continue
    }

    for name in names {
      path: Text = if folder.is_empty() { name } else { "{folder}/{name}" }
      is_wanted = (is_linked or @listing.target_of(path) is not none) and is_original(path)
      if not is_wanted and not goes_deeper { continue }

      match @look(path) {
        :file(file) => if is_wanted { contents.originals.push(Original { path, file }) }
        :folder(identity) => {
          // Links may go round. A folder is only worth entering again by other names at the two
          // ends of its path, since the rule takes any in between.
          deeper = steps + [name]
          ends = deeper.first_items(area.depth) + deeper.last_items(area.depth)
          if goes_deeper and entered.add((identity, ends)) { waiting.push((path, deeper)) }
        }
        :hidden => {
          if is_wanted { contents.originals.push(Original { path, file: none }) }
          if goes_deeper { contents.hidden.push(path) }
        }
        :nothing => {}
      }
    }
  }

  contents
}

// The listing is asked before the disk, since in a restore it has the holding folder's files too.
fn View.look(edit self, path: Str) -> Spot {
  way = links.follow(path, @listing)
  end = way.end else return :nothing
  if @files.get(end) is some(identity) { return :file(identity) }
  if @listing.folders.get(end) is some(identity) { return :folder(identity) }
  if way.passed.is_empty() { return :nothing }

  match @uploads.follow(path) {
    :file(details) => :file(details.identity)
    :folder(details) => :folder(details.identity)
    :unreadable(error) => if @is_hidden_by(error, path) { :hidden } else { :nothing }
    :other | :absent => :nothing
  }
}

// Returns none if the folder is behind a link, and can't be read.
fn View.names_in(edit self, folder: Str) -> List<Text>? {
  way = links.follow(folder, @listing)
  end = way.end else return []
  if way.passed.is_empty() or @listing.folders.has(end) and not @unread.has(end) {
    return @names.get(end)?.map(name => copy name) else []
  }

  some(@uploads.names_in(folder)) catch e {
    if @is_hidden_by(e.reason, folder) { none } else { [] }
  }
}

// A path that's invalid, as in a loop of links, has nothing behind it.
fn View.is_hidden_by(edit self, error: system.FsError, path: Str) -> Bool {
  if error is :missing | :not_folder | :invalid { return false }
  if tree.is_fault(error) { @faults[path] = error }
  true
}
