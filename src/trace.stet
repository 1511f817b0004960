// Traces each file back to a record.
import ./evidence { Evidence }
import ./export { Record }
import ./linked_originals { Added }
import ./links
import ./loose_paths
import ./naming { Naming }
import ./nodes { Nodes }
import ./references { Reference, References }
import ./thumbnail_graph { ThumbnailGraph, Relation, Tie }
import ./tree { File, Tree, Unreadable }

// Why a file is kept. Each but the last holds for a file's thumbnails and relatives too. `record`
// is a position in the export.
pub type Keep =
  // A record leads to it. `is_by_path` is false if that's under another name, such as a hard link.
  | recorded(relation: Relation, record: Size, is_by_path: Bool)
  | lookalike(record: Size, Likeness)  // A record may have meant it, but doesn't lead to it.
  | behind_link(link: Text)            // It has a second path, which the rules may go by.
  | protected(pattern: Text)           // Its cluster has a match for --keep.

// How a lookalike was found. The report doesn't say, but the search for moved folders only takes a
// match of `exact_names` for a sign that a lost file has moved.
pub type Likeness =
  | loose_path   // The record may have another spelling, or more leading folders.
  | exact_names  // The record gives a part of the path, or is a URL that decodes to it.

// `keeps` has an entry for each file, which is none if nothing refers to it. `strays` has the
// positions of those files, grouped into families. `clusters` has the number of each file's
// cluster. `unused_rules` has the line of each rule by which no file is a thumbnail.
pub data Traced {
  keeps: List<Keep?>,
  strays: List<List<Size>>,
  clusters: List<Size>,
  unused_rules: List<Int>,
  faults: List<Unreadable>,  // the disk's failures, in looking behind links
}

pub fn trace(evidence: Evidence, naming: Naming, uploads: Tree) -> Traced {
  claim keeps_what_is_recorded(result.keeps, evidence.listing.files, evidence.exported, naming)
  claim every family in result.strays {
    every file in family {
      file < evidence.listing.files.size and result.keeps[file] is none
    }
  }

  claim result.clusters.size == evidence.listing.files.size
  claim every family in result.strays { thumbnail_graph.is_one_cluster(family, result.clusters) }
  claim every file in 0..evidence.listing.files.size {
    result.keeps[file] is not none or any family in result.strays { family.has(file) }
  }

  file_count = evidence.listing.files.size
  var nodes = Nodes(evidence.listing.files)
  var found = references.gather(evidence, edit nodes)
  var graph = ThumbnailGraph(nodes.paths, naming), originals = Added {}
  if not evidence.listing.links.is_empty() {
    originals =
      linked_originals.add_to(edit nodes, edit graph, edit found.sure, evidence, naming, uploads)
  }

  keeps = reasons_to_keep(graph, found, originals, evidence, naming)
  is_kept = List.filled_by(graph.path_count, node => node >= file_count or keeps[node] is not none)
  in_use = graph.rules_in_use(nodes.paths, file_count, originals.assumed)
  unused_rules = naming.rules.map(rule => rule.line).filter(line => not in_use.has(line))
  strays = graph.families(is_kept)
  clusters = graph.clusters(file_count)
  Traced { keeps, strays, clusters: clusters[..file_count], unused_rules, faults: originals.faults }
}

// Returns the surest reason to keep each file, if it has any.
fn reasons_to_keep(
  graph: ThumbnailGraph,
  found: References,
  originals: Added,
  evidence: Evidence,
  naming: Naming,
) -> List<Keep?> {
  claim result.size == evidence.listing.files.size
  claim keeps_all_from(found.sure, graph, result) and keeps_all_from(found.possible, graph, result)

  files = evidence.listing.files
  linked = links.files_behind(evidence.listing)
  sure = graph.ties(references.nodes_of(found.sure))
  possible = graph.ties(references.nodes_of(found.possible))
  by_link = graph.ties(linked.map(behind => behind.file))
  by_original = tied_to_originals(files, originals, graph, sure)
  by_loose_path = loose_paths.find(files_to_search(graph, found, sure, evidence), evidence, naming)

  var keeps = List<Keep?>()
  for file in 0..files.size {
    keeps.push(
      if sure[file] is some(tie) {
        reference = found.sure[tie.seed]
        Keep.recorded(tie.relation, reference.record, reference.is_by_path)
      } else if by_original.get(file) is some(seed) {
        Keep.recorded(:relative, found.sure[seed].record, is_by_path: false)
      } else if by_loose_path.get(files[file].path) is some(record) {
        Keep.lookalike(record, :loose_path)
      } else if possible[file] is some(tie) {
        Keep.lookalike(found.possible[tie.seed].record, :exact_names)
      } else {
        by_link[file].map(tie => Keep.behind_link(linked[tie.seed].link))
      }
    )
  }

  keeps
}

// Returns the files to search for loose paths, which are those that aren't surely kept. A lookalike
// may be tied to a URL only by way of a kept file, so all that's tied to a URL is searched too.
fn files_to_search(
  graph: ThumbnailGraph,
  found: References,
  sure: [Tie?],
  evidence: Evidence,
) -> List<Str> {
  from evidence

  urls = (found.sure + found.possible).filter(reference => {
    evidence.exported[reference.record].decoded is not none
  })

  by_url = graph.ties(references.nodes_of(urls))
  var paths = List<Str>()
  for node, file in evidence.listing.files {
    if sure[node] is none or by_url[node] is not none { paths.push(file.path) }
  }

  paths
}

// An original behind a link may be one of the tree's files, under another name. Returns all that's
// tied to those files, each with the seed that the original is tied to.
fn tied_to_originals(
  files: [File],
  originals: Added,
  graph: ThumbnailGraph,
  sure: [Tie?],
) -> Map<Size, Size> {
  var found = List<Size>(), their_seeds = List<Size>()
  for path, file in files {
    original = originals.seen.get(file.details.identity) else continue
    tie = sure[original] else panic("an original is only added if a record is tied to it")
    found.push(path)
    their_seeds.push(tie.seed)
  }

  var seeds = Map<Size, Size>()
  for path, tie in graph.ties(found)[..files.size] {
    if tie is some(by_file) { seeds[path] = their_seeds[by_file.seed] }
  }

  seeds
}

// A file is kept if a record names it or any of its possible originals, as written or as a URL.
pub spec fn keeps_what_is_recorded(
  keeps: [Keep?],
  files: [File],
  exported: [Record],
  naming: Naming,
) -> Bool {
  keeps.size == files.size and every row in exported {
    every file in 0..files.size {
      if (row.location is :inside(written) and stands_for(written, files[file].path, naming))
          or (row.decoded is some(decoded) and stands_for(decoded, files[file].path, naming)) {
        keeps[file] is not none
      }
    }
  }
}

// The path is the recorded one, or may be a thumbnail of it.
pub spec fn stands_for(recorded: Str, path: Str, naming: Naming) -> Bool {
  recorded == path or naming.may_be_thumbnail(recorded, path)
}

// Each file that a reference is to is kept, and so are the thumbnails of each reference.
spec fn keeps_all_from(found: [Reference], graph: ThumbnailGraph, keeps: [Keep?]) -> Bool {
  every reference in found {
    every file in 0..keeps.size {
      if reference.node == file or graph.joins(reference.node, file) { keeps[file] is not none }
    }
  }
}
