import system { FakeDisk }
import ./records
import ./tree { Details, Identity, Link, Listing }

with Fs, Disk, FileInfo, FileControl = FakeDisk.new()

fn file(path: Str, device: Int, inode: Int) -> File {
  identity = Identity { device, inode }
  (modified, changed) = (Moment.epoch(), Moment.epoch())
  File { path, details: Details { identity, bytes: 0, modified, changed } }
}

test "a file on another disk isn't kept for sharing an inode's number" {
  files: List<File> = [file("a.jpg", 1, 7), file("hard_link.jpg", 1, 7), file("disk/b.jpg", 2, 7)]
  row = Record { line: 2, id: "1", path: "a.jpg", location: :inside("a.jpg") }
  uploads = Tree.open(".")
  verdict = records.Verdict.present(records.Found { details: files[0].details })
  listing = Listing { files }
  by_record = Evidence { listing, exported: [row], verdicts: [verdict] }
  expect trace(by_record, Naming.parse(""), uploads).strays == [[2]]

  link = Link { target: "a.jpg", leads_to: :file(files[0].details) }
  linked = Listing { files, links: Map.of_pairs([(copy "latest.jpg", link)]) }
  by_link = Evidence { listing: linked, exported: [], verdicts: [] }
  expect trace(by_link, Naming.parse(""), uploads).strays == [[2]]
}
