const sizes = `{name}.{ext:word} -> {name}_{size:digits}.jpg`

// Returns how each path is tied to the first.
fn relations(paths: [Text]) -> List<Relation?> {
  ThumbnailGraph(paths, Naming.parse(sizes)).ties([0]).map(tie => tie?.relation)
}

test "a thumbnail is tied to any of its possible originals, but they aren't tied to each other" {
  expect relations(["a.jpg", "a.png", "a_1.jpg", "b_1.jpg"]) == [:itself, none, :thumbnail, none]
  expect relations(["a.png", "a.jpg", "a_1.jpg"]) == [:itself, none, :thumbnail]
}

test "a thumbnail of a thumbnail is tied to the first original" {
  expect relations(["a.jpg", "a_1_2.jpg", "a_1.jpg"]) == [:itself, :thumbnail, :thumbnail]
}

test "a thumbnail's original is its relative, and so are that one's other thumbnails" {
  expect relations(["a_1.jpg", "a.png", "a_2.jpg"]) == [:itself, :relative, :relative]
}

test "originals whose names only look like thumbnails aren't relatives" {
  expect relations(["IMG_1.jpg", "IMG_2.jpg"]) == [:itself, none]
}

test "a tie names its own seed" {
  thumbnails =
    ThumbnailGraph(["a.jpg", "a_1.jpg", "a_2.jpg", "b.jpg", "b_1.jpg"], Naming.parse(sizes))
  expect thumbnails.ties([4, 0, 2]).map(tie => tie?.seed) == [1, 1, 2, 0, 0]
}

test "a family is all that shares a thumbnail or an original, even one that's gone" {
  paths: List<Text> = ["a.jpg", "b_1.jpg", "a.png", "c.jpg", "c.png", "a_1.jpg", "b_2.jpg"]
  thumbnails = ThumbnailGraph(paths, Naming.parse(sizes))
  expect thumbnails.families(List.filled(7, false)) == [[0, 2, 5], [1, 6], [3], [4]]
  expect thumbnails.families(List.filled_by(7, path => path == 5)) == [[0], [1, 6], [2], [3], [4]]
}
