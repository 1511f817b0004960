// Finds the paths that the records lead to or may have meant, before any rule is applied.
import ./evidence { Evidence }
import ./export { Record }
import ./links
import ./nodes { Nodes }
import ./partial_paths
import ./tree { File, Identity, Listing }

// `record` is a position in the export. `is_by_path` is false if the node's path isn't the record's
// own, but another name for its file or a link on its way.
pub data Reference { node: Size, record: Size, is_by_path: Bool }

// The records lead to the `sure` ones, and may have meant the `possible` ones. Where several are
// tied to one file, the report names the record of the first.
pub data References { sure: List<Reference>, possible: List<Reference> }

// Some paths and files, each with the first record that leads to it.
data Ends { paths: Map<Text, Size>, files: Map<Identity, Size> = Map() }

// Adds a node for each recorded path, since an original that's lost may still have thumbnails.
pub fn gather(evidence: Evidence, edit nodes: Nodes) -> References {
  claim nodes.extends(old nodes)
  claim result.has_all(evidence.exported, evidence.listing.files, nodes)

  judged = judged_ends(evidence)
  untried = untried_urls(evidence.exported, judged)
  sure = references_to(judged, evidence.listing, edit nodes)
  possible = references_to(untried, evidence.listing, edit nodes) + references_by_part(evidence)
  References { sure, possible }
}

// Each record's path has its references, as it's written and as a URL.
pub spec fn References.has_all(self, exported: [Record], files: [File], nodes: Nodes) -> Bool {
  every row in exported {
    (if row.location is :inside(path) { refer_to(@sure, path, files, nodes) } else { true })
      and if row.decoded is some(path) {
        refer_to(@sure, path, files, nodes) or refer_to(@possible, path, files, nodes)
      } else {
        true
      }
  }
}

// One of the references is to a node with this path, and one is to each file that has it.
pub spec fn refer_to(references: [Reference], path: Str, files: [File], nodes: Nodes) -> Bool {
  (any reference in references {
    reference.node < nodes.paths.size and nodes.paths[reference.node] == path
  })
    and every file in 0..files.size {
      if files[file].path == path {
        any reference in references { reference.node == file }
      }
    }
}

// Returns the paths by which the records were judged, and the files that were found there. A record
// can reach a file under another name: through a link or a second mount, or in another case on a
// disk that ignores it.
fn judged_ends(evidence: Evidence) -> Ends {
  claim every row in evidence.exported {
    if row.location is :inside(path) { result.paths.has(path) }
  }

  var paths = Map<Text, Size>(), files = Map<Identity, Size>()
  for record, row in evidence.exported {
    verdict = evidence.verdicts[record]
    if row.location is :inside(path) { _ = paths.get_or_insert(path, record) }
    if row.decoded is some(path) and not verdict.is_found_as_written() {
      _ = paths.get_or_insert(path, record)
    }

    if verdict.file() is some(found) { _ = files.get_or_insert(found.details.identity, record) }
  }

  Ends { paths, files }
}

// A URL that has a file as it's written isn't decoded, but a web server would still send the other.
// Nothing has looked at those paths, so no files are known for them.
fn untried_urls(exported: [Record], judged: Ends) -> Ends {
  claim every row in exported {
    if row.decoded is some(path) { judged.paths.has(path) or result.paths.has(path) }
  }

  var paths = Map<Text, Size>()
  for record, row in exported {
    if row.decoded is some(path) and not judged.paths.has(path) {
      _ = paths.get_or_insert(path, record)
    }
  }

  Ends { paths }
}

fn references_to(ends: Ends, listing: Listing, edit nodes: Nodes) -> List<Reference> {
  claim nodes.extends(old nodes)
  claim every path, _ in ends.paths { refer_to(result, path, listing.files, nodes) }

  var references = references_to_files(ends, listing.files)
  references.append(add_paths(ends.paths, is_by_path: true, edit nodes))
  references.append(add_paths(links_passed(ends.paths, listing), is_by_path: false, edit nodes))
  references
}

fn references_to_files(ends: Ends, files: [File]) -> List<Reference> {
  claim every file in 0..files.size {
    if ends.paths.has(files[file].path) {
      any reference in result { reference.node == file }
    }
  }

  var references = List<Reference>()
  for node, file in files {
    named_by = ends.paths.get(file.path)
    record = named_by else ends.files.get(file.details.identity) else continue
    references.push(Reference { node, record, is_by_path: named_by is not none })
  }

  references
}

fn add_paths(paths: Map<Text, Size>, is_by_path: Bool, edit nodes: Nodes) -> List<Reference> {
  claim nodes.extends(old nodes)
  claim every path, _ in paths {
    any reference in result {
      reference.node < nodes.paths.size and nodes.paths[reference.node] == path
    }
  }

  var references = List<Reference>()
  for path, record in paths {
    references.push(Reference { node: nodes.add(path), record, is_by_path })
  }

  references
}

// A thumbnail may be named after any link that a record passes.
fn links_passed(paths: Map<Text, Size>, listing: Listing) -> Map<Text, Size> {
  var passed = Map<Text, Size>()
  if listing.links.is_empty() { return passed }
  for path, record in paths {
    for step in links.follow(path, listing).passed {
      if not paths.has(step) { _ = passed.get_or_insert(step, record) }
    }
  }

  passed
}

fn references_by_part(evidence: Evidence) -> List<Reference> {
  matches = partial_paths.by_start(evidence) + partial_paths.by_end(evidence)
  matches.map(found => Reference { node: found.file, record: found.record, is_by_path: false })
}

pub fn nodes_of(references: [Reference]) -> List<Size> {
  references.map(reference => reference.node)
}
