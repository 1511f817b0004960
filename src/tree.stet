// The disk's side of the survey. It reads names and metadata, but never a file's contents.
import file_details
import file_trees
import io
import system
import unix

// Linux takes no name and no path that's longer than these.
const max_name_bytes = 255
pub const max_path_bytes = 4095

// What stays the same whichever name leads to a file.
pub data Identity { device: Int, inode: Int }

// Any program can set `modified`, as `cp -p` does. Only the kernel sets `changed`, which it does
// for a write, a rename, a new link or a new mode.
pub data Details { identity: Identity, bytes: Int, modified: Moment, changed: Moment }

// What one look at a path found. `other` is a link, a pipe, a socket or a device.
pub type Sight = file(Details) | folder(Details) | other | absent | unreadable(system.FsError)

pub data File { path: Text, details: Details }
pub data Unreadable { path: Text, error: system.FsError }

// `target` is absolute or else relative to the top, and is none if it couldn't be read. What the
// link `leads_to` in the end may be in the tree, or on another disk that UPLOAD_DISKS lists.
pub data Link { target: Text?, leads_to: Sight }

// What a walk found. Paths are relative to `top`, which is the tree's real path.
pub data Listing {
  top: Text = "",
  files: List<File> = [],
  folders: Map<Text, Identity> = Map(),
  others: List<Text> = [],         // links, pipes, sockets and devices
  links: Map<Text, Link> = Map(),  // the links, apart from those to a pipe, a socket or a device
  unreadable: List<Unreadable> = [],
}

pub fn Listing.target_of(self, link: Str) -> Str? {
  from self

  (try @links.get(link)).target
}

pub type Tree { path: Path, real_path: Text, top: io.Folder }

pub fn Tree.open(path: Path) -> Tree {
  Tree { path, top: io.Folder.open_to_read(path), real_path: io.real_path(path).trim_suffix("/") }
}

// Lists everything below the top, without entering links. What disappears meanwhile is left out.
pub fn Tree.list(self) -> Listing {
  var listing = Listing { top: @real_path }
  listing.folders[""] = details_of(file_details.metadata_of(@top)).identity
  file_trees.walk_in(@top, entry => {
    if entry.event is :leaving(..) { return :enter }

    path = system.decode_file_name(entry.relative_path)
    match sight_of_entry(entry) {
      :file(details) => listing.files.push(File { path, details })
      :other => listing.others.push(path)
      :unreadable(error) => listing.unreadable.push(Unreadable { path, error })
      :folder(details) => listing.folders[path] = details.identity
      :absent => {}
    }

    :enter
  })

  listing
}

// Lists the tree, and finds where its links lead.
pub fn Tree.walk(self) -> Listing {
  var listing = @list()
  for path in listing.others {
    leads_to = @follow(path)
    if leads_to is :other { continue }
    if leads_to is :unreadable(error) and is_fault(error) {
      listing.unreadable.push(Unreadable { path, error })
    }

    target: Text? = some(@target(path)) catch e {
      if failed_sight(e.reason).is_fault() {
        listing.unreadable.push(Unreadable { path, error: e.reason })
      }

      none
    }

    listing.links[path] = Link { target, leads_to }
  }

  listing
}

// Returns the path that a link points to, which is absolute or else relative to the top.
fn Tree.target(self, link: Str) -> Text {
  stored = system.decode_file_name(file_details.link_target_in(@top, link))
  if stored.starts_with("/") or not link.has('/') { stored } else { "{parent(link)}/{stored}" }
}

// Looks at a path without following links. An empty path is the top.
pub fn Tree.look(self, path: Str, is_url: Bool = false) -> Sight {
  sight_of(file_details.metadata_in(@top, path)) catch e { @failed_look(path, is_url, e.reason) }
}

// Looks at what a path leads to, as the shop's web server would. The limits in package.stet keep
// links from leading out of the tree, and unlike `inside`, they let one leave and come back.
pub fn Tree.follow(self, path: Str, is_url: Bool = false) -> Sight {
  claim if result is :absent {
    file_details.metadata returned none or any file_details.metadata(_, _) failed e {
      e.reason is :missing | :not_folder or is_url and e.reason is :invalid and @is_too_long(path)
    }
  }

  sight_of(file_details.metadata(@through_links(path), follow: true)) catch e {
    @failed_look(path, is_url, e.reason)
  }
}

// Lists the folder that a path leads to.
pub fn Tree.names_in(self, folder: Str) -> List<Text> { io.list_names(@through_links(folder)) }

fn Tree.through_links(self, path: Str) -> Path {
  inside = @path.inside(path) else panic("a path comes from a walk, export.locate or an Area")
  inside.any_links()
}

// A signed URL can be longer than any file's path, and then it simply has no file. Any other path
// that's invalid, such as a loop of links, is still reported.
fn Tree.failed_look(self, path: Str, is_url: Bool, reason: system.FsError) -> Sight {
  if is_url and reason is :invalid and @is_too_long(path) { :absent } else { failed_sight(reason) }
}

fn Tree.is_too_long(self, path: Str) -> Bool {
  whole = system.raw_name_bytes("{@path.text()}/{path}")
  whole.size > max_path_bytes or whole.split('/').any(name => name.size > max_name_bytes)
}

// Looks go to the open folder, but the user will act on the tree's path. So it's a fault if that no
// longer leads to the folder that was walked.
pub fn Tree.check_top(self, listing: Listing) -> Unreadable? {
  sight = sight_of(file_details.metadata(@path, follow: true)) catch e { failed_sight(e.reason) }
  match sight {
    :folder(top) if listing.folders.get("") == top.identity => none
    :unreadable(error) if is_fault(error) => Unreadable { path: "", error }
    else => Unreadable { path: "", error: :changed }
  }
}

// Whether the system failed, as opposed to refusing. It refuses a private folder such as
// lost+found, a link that leaves the tree or loops, and a name that's too long.
pub fn is_fault(error: system.FsError) -> Bool { error is not :denied | :invalid }

pub fn Sight.is_fault(self) -> Bool { self is :unreadable(error) and is_fault(error) }

// Returns the folder that holds a path, which is empty for the top.
pub fn parent(path: Str) -> Str { path[..path.find_last('/') else 0] }

// Returns the last name in a path.
pub fn name(path: Str) -> Text {
  if path.cut_last('/') is (_, some(last)) { last } else { path }
}

// Returns the folders on the way to a path, from the nearest up to the top.
pub fn folders_above(path: Str) -> List<Str> {
  var folders = List<Str>(), rest = path
  while not rest.is_empty() {
    rest = parent(rest)
    folders.push(rest)
  }

  folders
}

expect folders_above("a/b/c.jpg") == ["a/b", "a", ""]

fn sight_of_entry(entry: file_trees.WalkEntry) -> Sight {
  if entry.event is :failed(reason) { return failed_sight(reason) }
  sight_of(file_trees.metadata_of(entry)) catch e { failed_sight(e.reason) }
}

fn sight_of(found: unix.Metadata?) -> Sight {
  metadata = found else return :absent
  match metadata.kind {
    :file => :file(details_of(metadata))
    :folder => :folder(details_of(metadata))
    else => :other
  }
}

pub fn details_of(metadata: unix.Metadata) -> Details {
  // Every proof about a file's age or identity rests on these.
  claim result.identity.device == metadata.device and result.identity.inode == metadata.inode
  claim result.modified == metadata.modified.moment()
    and result.changed == metadata.changed.moment()
  claim result.bytes == metadata.size

  Details {
    identity: Identity { device: metadata.device, inode: metadata.inode },
    bytes: metadata.size,
    modified: metadata.modified.moment(),
    changed: metadata.changed.moment(),
  }
}

fn failed_sight(reason: system.FsError) -> Sight {
  // A failing disk or a denied folder is never taken for a file that isn't there.
  claim (result is :absent) == (reason is :missing | :not_folder)

  if reason is :missing | :not_folder { :absent } else { :unreadable(reason) }
}
