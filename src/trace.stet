// Traces each file back to a record.
import ./export { Record }
import ./kinship { Kinship, Relation }
import ./naming { Naming }
import ./records
import ./spelling
import ./tree { File, Identity, Listing }

// Why a file is kept. `record` is a position in the export.
pub type Keep =
  | recorded(relation: Relation, record: Size)
  | lookalike(record: Size)  // A record that leads to no file may have meant this one, or its kin.
  | behind_link(link: Text)  // It or its kin has a second path, which the rules may go by.

// `keeps` has an entry for each file, which is none if nothing refers to it. `strays` has the
// positions of those files, grouped into families.
pub data Traced { keeps: List<Keep?>, strays: List<List<Size>> }

// Gives each path its position in the kinship graph. The files come first, in their own order. The
// rest are paths that only the export has, whose thumbnails may still be on the disk.
type Paths { all: List<Text>, positions: Map<Text, Size> }

fn Paths.new(files: [File]) -> Paths {
  var paths = Paths { all: files.map(file => file.path), positions: Map() }
  for position, file in files { paths.positions[file.path] = position }
  paths
}

fn Paths.position(edit self, path: Str) -> Size {
  if @positions.get(path) is some(known) { return known }
  @positions[path] = @all.size
  @all.push(path)
  @all.size - 1
}

// A path that a record leads to.
data Reference { path: Size, record: Size }

// A path that may be in use, though no record is known to lead to it.
data Guess { path: Size, keep: Keep }

pub fn trace(
  listing: Listing,
  exported: [Record],
  verdicts: [records.Verdict],
  naming: Naming,
) -> Traced {
  files = listing.files
  var paths = Paths(files)
  references = references_by_name(exported, edit paths) + references_by_identity(files, verdicts)
  guesses = guesses_by_tail(exported, edit paths)
    + guesses_by_spelling(files, exported, verdicts)
    + guesses_by_link(listing)

  kin = Kinship(paths.all, naming)
  sure = kin.ties(references.map(reference => reference.path))
  unsure = kin.ties(guesses.map(guess => guess.path))
  var keeps = List<Keep?>()
  for file in 0..files.size {
    keeps.push(
      if sure[file] is some(tie) {
        Keep.recorded(tie.relation, references[tie.seed].record)
      } else {
        unsure[file].map(tie => guesses[tie.seed].keep)
      }
    )
  }

  Traced { keeps, strays: kin.families(path => path >= files.size or keeps[path] is not none) }
}

fn references_by_name(exported: [Record], edit paths: Paths) -> List<Reference> {
  var references = List<Reference>()
  for record, row in exported {
    if row.location is :inside(path) {
      references.push(Reference { path: paths.position(path), record })
    }
  }

  references
}

// A record can reach a file under another name: through a link or a second mount, or in another
// case on a disk that ignores it.
fn references_by_identity(files: [File], verdicts: [records.Verdict]) -> List<Reference> {
  var found_by = Map<Identity, Size>()
  for record, verdict in verdicts {
    if verdict.file() is some(details) { _ = found_by.get_or_insert(details.identity, record) }
  }

  var references = List<Reference>()
  for path, file in files {
    if found_by.get(file.details.identity) is some(record) {
      references.push(Reference { path, record })
    }
  }

  references
}

// A record that seems to be outside the tree may only have a prefix that we weren't told of.
fn guesses_by_tail(exported: [Record], edit paths: Paths) -> List<Guess> {
  var guesses = List<Guess>()
  for record, row in exported {
    if row.location is not :outside { continue }
    for tail in spelling.tails(row.path) {
      guesses.push(Guess { path: paths.position(tail), keep: :lookalike(record) })
    }
  }

  guesses
}

fn guesses_by_spelling(
  files: [File],
  exported: [Record],
  verdicts: [records.Verdict],
) -> List<Guess> {
  var meant_by = Map<Text, Size>()
  for record, verdict in verdicts {
    if verdict.file() is not none { continue }
    row = exported[record]
    path = if row.location is :inside(inside) { inside } else { row.path }
    for tail in spelling.tails(spelling.loose(path)) { _ = meant_by.get_or_insert(tail, record) }
  }

  var guesses = List<Guess>()
  if meant_by.is_empty() { return guesses }
  for path, file in files {
    if meant_by.get(spelling.loose(file.path)) is some(record) {
      guesses.push(Guess { path, keep: :lookalike(record) })
    }
  }

  guesses
}

fn guesses_by_link(listing: Listing) -> List<Guess> {
  var guesses = List<Guess>()
  if listing.links.is_empty() { return guesses }
  for path, file in listing.files {
    if link_to(file, listing) is some(link) {
      guesses.push(Guess { path, keep: :behind_link(link) })
    }
  }

  guesses
}

// Returns a link that leads to the file, or to a folder above it.
fn link_to(file: File, listing: Listing) -> Text? {
  if listing.links.get(file.details.identity) is some(link) { return link }
  for folder in tree.folders_above(file.path) {
    if listing.folders.get(folder) is some(identity) and listing.links.get(identity) is some(link) {
      return link
    }
  }

  none
}
