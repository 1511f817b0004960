// Finds the originals that the walk doesn't list, since a link is on their path.
import ./evidence { Evidence }
import ./links
import ./naming { Key, Naming }
import ./nodes { Nodes }
import ./references { Reference }
import ./server_view { Original, View }
import ./thumbnail_graph { ThumbnailGraph }
import ./tree { Identity, Tree, Unreadable }
import ./unseen { Area }

// The nodes of the originals that were added.
pub data Added {
  seen: Map<Identity, Size> = Map(),  // those that were seen, by their files
  assumed: Set<Size> = Set(),         // those that couldn't be seen
  faults: List<Unreadable> = [],
}

// An original that's worth a node, and the record whose way it may be on.
data Candidate { original: Original, passed_by: Size? }

// Adds a node for each original that a `sure` reference may have been made from. One that a record
// may pass gets a node and a reference. The graph is brought up to date.
pub fn add_to(
  edit nodes: Nodes,
  edit graph: ThumbnailGraph,
  edit sure: List<Reference>,
  evidence: Evidence,
  naming: Naming,
  uploads: Tree,
) -> Added {
  claim nodes.extends(old nodes)
  claim if (old graph).is_of((old nodes).paths, naming) { graph.is_of(nodes.paths, naming) }
  claim every reference in old sure { sure.has(reference) }

  var view = View(evidence.listing, uploads), added = Added {}, known = Set<Text>()
  loop {
    seeds = references.nodes_of(sure)
    var fresh = candidates(nodes, graph, seeds, evidence, naming, edit view)
    fresh.retain(candidate => known.add(candidate.original.path))
    if fresh.is_empty() { break }

    new_thumbnails = added.add(fresh, edit nodes, edit sure, naming)
    graph.rebuild(nodes.paths, naming)
    if new_thumbnails == 0 { break }
  }

  added.faults = view.faults.map((path, error) => Unreadable { path, error })
  added
}

// Returns how many of the originals read as thumbnails themselves, and so call for another search.
// Only a file that's seen for the first time counts, or the searches could go on forever.
fn Added.add(
  edit self,
  take fresh: List<Candidate>,
  edit nodes: Nodes,
  edit sure: List<Reference>,
  naming: Naming,
) -> Size {
  claim nodes.extends(old nodes)
  claim every reference in old sure { sure.has(reference) }

  var new_thumbnails = 0
  for candidate in take fresh {
    original = candidate.original
    node = nodes.add(original.path)
    if candidate.passed_by is some(record) {
      sure.push(Reference { node, record, is_by_path: false })
    }

    if original.file is some(file) {
      is_thumbnail = not naming.keys_as_thumbnail(original.path).is_empty()
      if is_thumbnail and not @seen.has(file) { new_thumbnails += 1 }
      @seen[file] = node
    } else {
      @assumed.add(node)
    }
  }

  new_thumbnails
}

fn candidates(
  nodes: Nodes,
  graph: ThumbnailGraph,
  seeds: [Size],
  evidence: Evidence,
  naming: Naming,
  edit view: View,
) -> List<Candidate> {
  var recorded = Set<Key>(), untied = Set<Key>()
  for node in graph.thumbnails_above(seeds) {
    recorded.extend(naming.keys_as_thumbnail(nodes.paths[node]))
  }

  ties = graph.ties(seeds)
  for node, file in evidence.listing.files {
    if ties[node] is none { untied.extend(naming.keys_as_thumbnail(file.path)) }
  }

  originals = find(recorded, untied, naming, edit view)
  passing = maybe_passed(originals, evidence, view)
  var found = List<Candidate>()
  for original in take originals {
    passed_by = passing.get(original.path)
    if passed_by is not none or naming.is_original_by(recorded, original.path) {
      found.push(Candidate { original, passed_by })
    }
  }

  found
}

// Returns the originals behind links that have a key of a recorded thumbnail or of an untied one.
// It only reads the folders in which the rules would put them.
fn find(recorded: Set<Key>, untied: Set<Key>, naming: Naming, edit view: View) -> List<Original> {
  keys = recorded.union(untied)
  var keys_in = Map<Area, List<Key>>()
  for key in keys {
    area = unseen.originals_of(key, naming)?.area() else continue
    keys_in.get_or_insert(area, []).push(key)
  }

  var found = List<Original>(), hidden_in = Map<Key, Text>()
  for area, its_keys in keys_in {
    contents = view.explore(area, path => naming.is_original_by(keys, path))
    found.extend(contents.originals)
    if contents.hidden.is_empty() { continue }

    for key in its_keys {
      outline = unseen.originals_of(key, naming) else panic("the key has an area")
      hidden_in[key] =
        contents.hidden.first_where(folder => outline.can_be_below(folder)) else continue
    }
  }

  assumed = unseen.assumed_originals(hidden_in, recorded, naming)
  found + assumed.map(path => Original { path, file: none })
}

// The survey can't read a link outside the tree, which may lead back to one inside. So a record
// whose way it loses may pass any other path to its file, unless that's lost at the same place.
fn maybe_passed(originals: [Original], evidence: Evidence, view: View) -> Map<Text, Size> {
  var leading_to = Map<Identity, List<(Text, Text?)>>()
  for original in originals {
    file = original.file else continue
    end = links.follow(original.path, evidence.listing).end
    leading_to.get_or_insert(file, []).push((original.path, end))
  }

  var passed_by = Map<Text, Size>()
  for record, verdict in evidence.verdicts {
    found = verdict.file() else continue
    others = leading_to.get(found.details.identity) else continue
    recorded = evidence.exported[record].paths()
    end = links.follow(
      recorded[if found.is_decoded { recorded.size - 1 } else { 0 }],
      evidence.listing,
    ).end
    if end is some(path) and view.files.has(path) { continue }
    for (path, its_end) in others {
      if its_end != end { _ = passed_by.get_or_insert(path, record) }
    }
  }

  passed_by
}
