// A few photos for generated shops, and plain models of what's done with them. The models share
// nothing with the code that they check.

// A few names that overlap under `usual_rule`, so that generated shops have tangled families.
// `source` is the name of a thumbnail's original, less its extension.
pub table Photo | path: Str                 | stem: Str    | source: Str? {
  a_jpg         | "a.jpg"                   | "a"          | none
  a_png         | "a.png"                   | "a"          | none
  b             | "b.jpg"                   | "b"          | none
  a_small       | "thumbs/a_1.jpg"          | "thumbs/a_1" | "a"
  a_large       | "thumbs/a_2.jpg"          | "thumbs/a_2" | "a"
  b_small       | "thumbs/b_1.jpg"          | "thumbs/b_1" | "b"
  a_tiny        | "thumbs/thumbs/a_1_1.jpg" | ""           | "thumbs/a_1"
}

// Adds photos that are next to the set, until there are no more.
pub fn grown(start: [Photo], is_next: fn(Photo, Photo) -> Bool) -> List<Photo> {
  var found = copy start
  for _ in Photo.all {
    for photo in Photo.all {
      if found.any(known => is_next(known, photo)) { found.push_unique(photo) }
    }
  }

  found
}

pub fn is_made_from(thumbnail: Photo, original: Photo) -> Bool { thumbnail.source == original.stem }

// The model of what's kept: the recorded photos, their originals, and the thumbnails of all those.
pub fn model_kept(on_disk: [Photo], recorded: [Photo]) -> List<Photo> {
  known = on_disk + recorded
  sources = grown(recorded, (from, to) => known.has(to) and is_made_from(from, to))
  grown(sources, (from, to) => known.has(to) and is_made_from(to, from))
}

// Adds the photos that the rules join to these, by way of the others.
pub fn model_joined(start: [Photo], among: [Photo]) -> List<Photo> {
  grown(start, (known, photo) => {
    are_sizes = known.source is not none and known.source == photo.source
    among.has(photo) and (are_sizes or is_made_from(known, photo) or is_made_from(photo, known))
  })
}

pub fn paths_of(photos: [Photo]) -> List<Text> {
  Set.of(photos.map(photo => "{photo.path}")).keys().sorted()
}

// Patterns for --keep, each with the photos that it matches.
pub table Shield | pattern: Str               | paths: List<Str> {
  one_photo      | "a.png"                    | ["a.png"]
  top_jpg        | `{name}.jpg`               | ["a.jpg", "b.jpg"]
  small          | `thumbs/{name}_1.jpg`      | ["thumbs/a_1.jpg", "thumbs/b_1.jpg"]
  any_depth      | `{dir/}a_{size:2|1_1}.jpg` | ["thumbs/a_2.jpg", "thumbs/thumbs/a_1_1.jpg"]
  starred        | "*.jpg"                    | []
}

// Returns the first pattern that matches the photo, or else the first that matches its cluster.
pub fn model_shield(shields: [Shield], photo: Photo, among: [Photo]) -> Shield? {
  cluster = model_joined([photo], among)
  shields.first_where(shield => shield.paths.has(photo.path))
    else shields.first_where(shield => cluster.any(member => shield.paths.has(member.path)))
}
