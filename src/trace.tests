import system { FakeDisk }
import ./tree { Details, Link }

with Fs, Disk, FileInfo, FileControl = FakeDisk.new()

fn file(path: Str, device: Int, inode: Int) -> File {
  identity = Identity { device, inode }
  (modified, changed) = (Moment.epoch(), Moment.epoch())
  File { path, details: Details { identity, bytes: 0, modified, changed } }
}

test "a file on another disk isn't kept for sharing an inode's number" {
  files: List<File> = [file("a.jpg", 1, 7), file("hard_link.jpg", 1, 7), file("disk/b.jpg", 2, 7)]
  row = Record { line: 2, id: "1", path: "a.jpg", location: :inside("a.jpg") }
  uploads = Tree.open(".")
  by_record = trace(
    Listing { files },
    [row],
    [:present(records.Found { details: files[0].details })],
    Naming.parse(""),
    uploads,
  )
  expect by_record.strays == [[2]]

  links =
    Map.of_pairs([(copy "latest.jpg", Link { target: "a.jpg", leads_to: :file(files[0].details) })])
  expect trace(Listing { files, links }, [], [], Naming.parse(""), uploads).strays == [[2]]
}
