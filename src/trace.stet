// Traces each file back to a record.
import ./export { Record }
import ./kinship { Kinship, Relation }
import ./naming { Naming }
import ./records
import ./tree { File, Identity }

// Why a file is kept. `record` is a position in the export.
pub type Keep = recorded(relation: Relation, record: Size)

// `keeps` has an entry for each file, which is none if nothing refers to it. `strays` has the
// positions of those files, grouped into families.
pub data Traced { keeps: List<Keep?>, strays: List<List<Size>> }

// Gives each path its position in the kinship graph. The files come first, in their own order. The
// rest are paths that only the export has, whose thumbnails may still be on the disk.
type Paths { all: List<Text>, positions: Map<Text, Size> }

fn Paths.new(files: [File]) -> Paths {
  var paths = Paths { all: files.map(file => file.path), positions: Map() }
  for position, file in files { paths.positions[file.path] = position }
  paths
}

fn Paths.position(edit self, path: Str) -> Size {
  if @positions.get(path) is some(known) { return known }
  @positions[path] = @all.size
  @all.push(path)
  @all.size - 1
}

// A path that a record leads to.
data Reference { path: Size, record: Size }

pub fn trace(
  files: [File],
  exported: [Record],
  verdicts: [records.Verdict],
  naming: Naming,
) -> Traced {
  var paths = Paths(files)
  references = references_by_name(exported, edit paths) + references_by_identity(files, verdicts)
  kin = Kinship(paths.all, naming)
  ties = kin.ties(references.map(reference => reference.path))

  var keeps = List<Keep?>()
  for tie in ties[..files.size] {
    keeps.push(tie.map(it => Keep.recorded(it.relation, references[it.seed].record)))
  }

  Traced { keeps, strays: kin.families(path => path >= files.size or keeps[path] is not none) }
}

fn references_by_name(exported: [Record], edit paths: Paths) -> List<Reference> {
  var references = List<Reference>()
  for record, row in exported {
    if row.location is :inside(path) {
      references.push(Reference { path: paths.position(path), record })
    }
  }

  references
}

// A record can reach a file under another name: through a link or a second mount, or in another
// case on a disk that ignores it.
fn references_by_identity(files: [File], verdicts: [records.Verdict]) -> List<Reference> {
  var found_by = Map<Identity, Size>()
  for record, verdict in verdicts {
    if verdict is :present(details) | :appeared(details) {
      _ = found_by.get_or_insert(details.identity, record)
    }
  }

  var references = List<Reference>()
  for path, file in files {
    if found_by.get(file.details.identity) is some(record) {
      references.push(Reference { path, record })
    }
  }

  references
}
