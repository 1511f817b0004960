// The disk's side of the survey. This is the only module that looks at the upload tree, and it
// reads names and metadata but never a file's contents.
import file_details
import file_trees
import io
import system
import unix

// What stays the same whichever name leads to a file.
pub data Identity { device: Int, inode: Int }

// Any program can set `modified`, as `cp -p` does. Only the kernel sets `changed`, which it does
// for a write, a rename, a new link or a new mode.
pub data Details { identity: Identity, bytes: Int, modified: Moment, changed: Moment }

// What one look at a path found. `other` is a link, a pipe, a socket or a device.
pub type Sight = file(Details) | folder(Details) | other | absent | unreadable(Text)

pub data File { path: Text, details: Details }
pub data Unreadable { path: Text, error: Text }

// What a walk found. Paths are relative to the tree's top.
pub data Listing {
  files: List<File> = [],
  others: List<Text> = [],
  unreadable: List<Unreadable> = [],
}

pub type Tree { path: Path, top: io.Folder }

pub fn Tree.open(path: Path) -> Tree { Tree { path, top: io.Folder.open_to_read(path) } }

// Lists everything below the top, without following links. What disappears meanwhile is left out.
pub fn Tree.walk(self) -> Listing {
  var listing = Listing {}
  file_trees.walk_in(@top, entry => {
    if entry.event is :found(:folder) | :leaving(..) { return :enter }

    path = system.decode_file_name(entry.relative_path)
    match sight_of_entry(entry) {
      :file(details) => listing.files.push(File { path, details })
      :other => listing.others.push(path)
      :unreadable(error) => listing.unreadable.push(Unreadable { path, error })
      // A folder here has only just replaced a file, so all that's in it is too new to judge.
      :folder(_) | :absent => {}
    }

    :enter
  })

  listing
}

// Looks at a path without following links. An empty path is the top.
pub fn Tree.look(self, path: Str) -> Sight {
  sight_of(file_details.metadata_in(@top, path)) catch e { failed_sight(e.reason) }
}

// Looks at what a path leads to, as the shop's web server would. The limits in package.stet keep
// links from leading out of the tree, and unlike `inside`, they let one leave and come back.
pub fn Tree.follow(self, path: Str) -> Sight {
  inside = @path.inside(path) else panic("a path comes from a walk or from export.locate")
  sight_of(file_details.metadata(inside.any_links(), follow: true)) catch e {
    failed_sight(e.reason)
  }
}

// Returns the folder that holds a path, which is empty for the top.
pub fn parent(path: Str) -> Str { path[..path.find_last('/') else 0] }

fn sight_of_entry(entry: file_trees.WalkEntry) -> Sight {
  if entry.event is :failed(reason) { return failed_sight(reason) }
  sight_of(file_trees.metadata_of(entry)) catch e { failed_sight(e.reason) }
}

fn sight_of(found: unix.Metadata?) -> Sight {
  metadata = found else return :absent
  details = Details {
    identity: Identity { device: metadata.device, inode: metadata.inode },
    bytes: metadata.size,
    modified: metadata.modified.moment(),
    changed: metadata.changed.moment(),
  }

  match metadata.kind {
    :file => :file(details)
    :folder => :folder(details)
    else => :other
  }
}

fn failed_sight(reason: system.FsError) -> Sight {
  // A failing disk or a denied folder is never taken for a file that isn't there.
  claim (result is :absent) == (reason is :missing | :not_folder)

  if reason is :missing | :not_folder { :absent } else { :unreadable("{reason}") }
}
