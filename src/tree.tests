fn metadata(device: Int, inode: Int) -> unix.Metadata {
  time = system.FileTime.of(Moment.epoch())
  unix.Metadata {
    kind: :file,
    size: 0,
    mode: 0o644,
    user: 0,
    group: 0,
    links: 1,
    device,
    inode,
    blocks: 0,
    modified: time,
    changed: time,
    accessed: time,
  }
}

test "each disk numbers its own inodes, so an identity takes both numbers" {
  first = details_of(metadata(1, 7)).identity
  expect details_of(metadata(1, 7)).identity == first
  expect details_of(metadata(2, 7)).identity != first
  expect details_of(metadata(1, 8)).identity != first
}
