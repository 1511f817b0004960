// Traces each file back to a record.
import ./evidence { Evidence }
import ./export { Record }
import ./linked_originals { Added }
import ./links
import ./loose_paths
import ./naming { Naming }
import ./nodes { Nodes }
import ./partial_paths
import ./records
import ./thumbnail_graph { ThumbnailGraph, Relation, Tie }
import ./tree { File, Identity, Listing, Tree, Unreadable }

// Why a file is kept. Each but the last holds for a file's thumbnails and relatives too. `record`
// is a position in the export.
pub type Keep =
  // A record leads to it. `is_by_path` is false if that's under another name, such as a hard link.
  | recorded(relation: Relation, record: Size, is_by_path: Bool)
  | lookalike(record: Size, Likeness)  // A record may have meant it, but doesn't lead to it.
  | behind_link(link: Text)            // It has a second path, which the rules may go by.
  | protected(pattern: Text)           // Its cluster has a match for --keep.

// How a lookalike was found. The report doesn't say, but the search for moved folders only takes a
// match of `exact_names` for a sign that a lost file has moved.
pub type Likeness =
  | loose_path   // The record may have another spelling, or more leading folders.
  | exact_names  // The record gives a part of the path, or is a URL that decodes to it.

// `keeps` has an entry for each file, which is none if nothing refers to it. `strays` has the
// positions of those files, grouped into families. `clusters` has the number of each file's
// cluster. `unused_rules` has the line of each rule by which no file is a thumbnail.
pub data Traced {
  keeps: List<Keep?>,
  strays: List<List<Size>>,
  clusters: List<Size>,
  unused_rules: List<Int>,
  faults: List<Unreadable>,  // the disk's failures, in looking behind links
}

// A path that a record leads to, or may have meant.
data Reference { path: Size, record: Size, is_by_path: Bool }

pub fn trace(evidence: Evidence, naming: Naming, uploads: Tree) -> Traced {
  claim keeps_what_is_recorded(result.keeps, evidence.listing.files, evidence.exported, naming)
  claim every family in result.strays {
    every file in family {
      file < evidence.listing.files.size and result.keeps[file] is none
    }
  }

  claim result.clusters.size == evidence.listing.files.size
  claim every family in result.strays { thumbnail_graph.is_one_cluster(family, result.clusters) }
  claim every file in 0..evidence.listing.files.size {
    result.keeps[file] is not none or any family in result.strays { family.has(file) }
  }

  (listing, exported, verdicts) = (evidence.listing, evidence.exported, evidence.verdicts)
  files = listing.files
  var nodes = Nodes(files)
  named = named_paths(exported, verdicts)
  var references = references_to_files(files, named, verdicts)
  references.append(references_by_name(named, edit nodes))
  references.append(references_on_the_way(named, listing, edit nodes))
  untried = untried_urls(exported, named)
  var guesses = references_to_files(files, untried, verdicts: [])
  guesses.append(references_by_name(untried, edit nodes))
  guesses.append(references_on_the_way(untried, listing, edit nodes))
  guesses.append(references_by_part(evidence))
  linked = links.files_behind(listing)

  var graph = ThumbnailGraph(nodes.paths, naming), added = Added {}
  if not listing.links.is_empty() {
    seeds = references.map(reference => reference.path)
    added = linked_originals.add_to(edit nodes, edit graph, seeds, evidence, naming, uploads)
  }

  references.append(added.passed_by.map((path, record) => Reference {
    path,
    record,
    is_by_path: false,
  }))

  sure = graph.ties(references.map(reference => reference.path))
  by_guess = graph.ties(guesses.map(reference => reference.path))
  by_link = graph.ties(linked.map(found => found.file))
  by_original = tied_to_originals(files, added, graph, sure)
  prove ties_all(named, files, sure, naming)
  prove ties_all(untried, files, by_guess, naming)

  // A lookalike may be tied to a URL only by way of a kept file, so those are searched too.
  urls = (references + guesses).filter(reference => exported[reference.record].decoded is not none)
  var searched = List<Str>()
  for file, by_url in graph.ties(urls.map(reference => reference.path))[..files.size] {
    if sure[file] is none or by_url is not none { searched.push(files[file].path) }
  }

  meant_by = loose_paths.find(searched, evidence, naming)
  var keeps = List<Keep?>()
  for file in 0..files.size {
    keeps.push(
      if sure[file] is some(tie) {
        reference = references[tie.seed]
        Keep.recorded(tie.relation, reference.record, reference.is_by_path)
      } else if by_original.get(file) is some(seed) {
        Keep.recorded(:relative, references[seed].record, is_by_path: false)
      } else if meant_by.get(files[file].path) is some(record) {
        Keep.lookalike(record, :loose_path)
      } else if by_guess[file] is some(tie) {
        Keep.lookalike(guesses[tie.seed].record, :exact_names)
      } else {
        by_link[file].map(tie => Keep.behind_link(linked[tie.seed].link))
      }
    )
  }

  is_kept = List.filled_by(nodes.paths.size, path => path >= files.size or keeps[path] is not none)
  in_use = graph.rules_in_use(nodes.paths, files.size, added.assumed)
  unused_rules = naming.rules.map(rule => rule.line).filter(line => not in_use.has(line))
  strays = graph.families(is_kept)
  clusters = graph.clusters(files.size)
  Traced { keeps, strays, clusters: clusters[..files.size], unused_rules, faults: added.faults }
}

// A file is kept if a record names it or any of its possible originals, as written or as a URL.
pub spec fn keeps_what_is_recorded(
  keeps: [Keep?],
  files: [File],
  exported: [Record],
  naming: Naming,
) -> Bool {
  keeps.size == files.size and every row in exported {
    every file in 0..files.size {
      if (row.location is :inside(written) and stands_for(written, files[file].path, naming))
          or (row.decoded is some(decoded) and stands_for(decoded, files[file].path, naming)) {
        keeps[file] is not none
      }
    }
  }
}

// The path is the recorded one, or may be a thumbnail of it.
pub spec fn stands_for(recorded: Str, path: Str, naming: Naming) -> Bool {
  recorded == path or naming.may_be_thumbnail(recorded, path)
}

spec fn ties_all(named: Map<Text, Size>, files: [File], ties: [Tie?], naming: Naming) -> Bool {
  files.size <= ties.size and every path, _ in named {
    every file in 0..files.size {
      if stands_for(path, files[file].path, naming) { ties[file] is not none }
    }
  }
}

// Returns each path that the export names, with the first record that does.
fn named_paths(exported: [Record], verdicts: [records.Verdict]) -> Map<Text, Size> {
  claim every row in exported {
    if row.location is :inside(path) { result.has(path) }
  }

  var named = Map<Text, Size>()
  for record, row in exported {
    if row.location is :inside(path) { _ = named.get_or_insert(path, record) }
    if row.decoded is some(path) and not verdicts[record].is_found_as_written() {
      _ = named.get_or_insert(path, record)
    }
  }

  named
}

// A URL that has a file as it's written isn't decoded, but a web server would still send the other.
fn untried_urls(exported: [Record], named: Map<Text, Size>) -> Map<Text, Size> {
  claim every row in exported {
    if row.decoded is some(path) { named.has(path) or result.has(path) }
  }

  var untried = Map<Text, Size>()
  for record, row in exported {
    if row.decoded is some(path) and not named.has(path) { _ = untried.get_or_insert(path, record) }
  }

  untried
}

// A record can also reach a file under another name: through a link or a second mount, or in
// another case on a disk that ignores it.
fn references_to_files(
  files: [File],
  named: Map<Text, Size>,
  verdicts: [records.Verdict],
) -> List<Reference> {
  claim every file in 0..files.size {
    if named.has(files[file].path) {
      any reference in result { reference.path == file }
    }
  }

  var found_by = Map<Identity, Size>()
  for record, verdict in verdicts {
    if verdict.file() is some(found) { _ = found_by.get_or_insert(found.details.identity, record) }
  }

  var references = List<Reference>()
  for path, file in files {
    named_by = named.get(file.path)
    record = named_by else found_by.get(file.details.identity) else continue
    references.push(Reference { path, record, is_by_path: named_by is not none })
  }

  references
}

fn references_by_name(named: Map<Text, Size>, edit nodes: Nodes) -> List<Reference> {
  claim nodes.extends(old nodes)
  claim every path, _ in named {
    any reference in result {
      reference.path < nodes.paths.size and nodes.paths[reference.path] == path
    }
  }

  var references = List<Reference>()
  for path, record in named {
    references.push(Reference { path: nodes.add(path), record, is_by_path: true })
  }

  references
}

// A thumbnail may be named after any link that a record passes.
fn references_on_the_way(
  named: Map<Text, Size>,
  listing: Listing,
  edit nodes: Nodes,
) -> List<Reference> {
  claim nodes.extends(old nodes)

  if listing.links.is_empty() { return [] }
  var passed = Map<Text, Size>()
  for path, record in named {
    for step in links.follow(path, listing).passed {
      if not named.has(step) { _ = passed.get_or_insert(step, record) }
    }
  }

  references_by_name(passed, edit nodes).map(found => Reference { ..found, is_by_path: false })
}

fn references_by_part(evidence: Evidence) -> List<Reference> {
  matches = partial_paths.by_start(evidence) + partial_paths.by_end(evidence)
  matches.map(found => Reference { path: found.file, record: found.record, is_by_path: false })
}

// An original behind a link may be one of the tree's files, under another name. Returns all that's
// tied to those files, each with the seed that the original is tied to.
fn tied_to_originals(
  files: [File],
  added: Added,
  graph: ThumbnailGraph,
  sure: [Tie?],
) -> Map<Size, Size> {
  var found = List<Size>(), their_seeds = List<Size>()
  for path, file in files {
    original = added.seen.get(file.details.identity) else continue
    tie = sure[original] else panic("an original is only added if a record is tied to it")
    found.push(path)
    their_seeds.push(tie.seed)
  }

  var seeds = Map<Size, Size>()
  for path, tie in graph.ties(found)[..files.size] {
    if tie is some(by_file) { seeds[path] = their_seeds[by_file.seed] }
  }

  seeds
}
