// Finds the originals that the walk doesn't list, since a link is on their path.
import ./evidence { Evidence }
import ./links
import ./naming { Key, Naming }
import ./server_view { Original, View }
import ./thumbnail_graph { ThumbnailGraph }
import ./trace
import ./tree { Identity, Tree, Unreadable }
import ./unseen { Area }

// The originals that were added to the paths, by their positions there.
pub data Added {
  files: Map<Identity, Size> = Map(),  // those that were seen, by their files
  assumed: Set<Size> = Set(),          // those that couldn't be seen
  passed_by: Map<Size, Size> = Map(),  // those that may be on a record's way, with that record
  faults: List<Unreadable> = [],
}

// Adds each original that a seed may have been made from, or that a record may pass. A seed is the
// position of a recorded path. Returns the graph of all the paths.
pub fn add_to(
  edit paths: List<Text>,
  seeds: [Size],
  evidence: Evidence,
  naming: Naming,
  uploads: Tree,
) -> (ThumbnailGraph, Added) {
  claim trace.only_grew(old paths, paths)
  claim result.0.is_of(paths, naming)

  var added = Added {}
  if evidence.listing.links.is_empty() { return (ThumbnailGraph(paths, naming), added) }

  var view = View(evidence.listing, uploads), known = Set<Text>(), has_more = true
  loop {
    graph = ThumbnailGraph(paths, naming)
    if not has_more { return (graph, added) }

    all_seeds = seeds + added.passed_by.keys()
    ties = graph.ties(all_seeds)
    var recorded = Set<Key>(), untied = Set<Key>()
    for at in graph.thumbnails_above(all_seeds) {
      recorded.extend(naming.keys_as_thumbnail(paths[at]))
    }

    for at, file in evidence.listing.files {
      if ties[at] is none { untied.extend(naming.keys_as_thumbnail(file.path)) }
    }

    originals = find(recorded, untied, naming, edit view)
    added.faults = view.faults.map((path, error) => Unreadable { path, error })
    passed_by = maybe_passed(originals, evidence, view)
    first_new = paths.size
    has_more = false
    for original in originals {
      matters = passed_by.has(original.path) or naming.is_original_by(recorded, original.path)
      if not matters or not known.add(original.path) { continue }

      if passed_by.get(original.path) is some(record) { added.passed_by[paths.size] = record }
      if original.file is some(file) {
        // It may itself be a thumbnail. Asking that of a file twice, or of one that's made up,
        // could go on forever.
        is_thumbnail = not naming.keys_as_thumbnail(original.path).is_empty()
        if is_thumbnail and not added.files.has(file) { has_more = true }
        added.files[file] = paths.size
      } else {
        added.assumed.add(paths.size)
      }

      paths.push(original.path)
    }

    if paths.size == first_new { return (graph, added) }
  }
}

// Returns the originals behind links that have a key of a recorded thumbnail or of an untied one.
// It only reads the folders in which the rules would put them.
fn find(recorded: Set<Key>, untied: Set<Key>, naming: Naming, edit view: View) -> List<Original> {
  keys = recorded.union(untied)
  var keys_in = Map<Area, List<Key>>()
  for key in keys {
    area = unseen.originals_of(key, naming)?.area() else continue
    keys_in.get_or_insert(area, []).push(key)
  }

  var found = List<Original>(), hidden_in = Map<Key, Text>()
  for area, its_keys in keys_in {
    contents = view.explore(area, path => naming.is_original_by(keys, path))
    found.extend(contents.originals)
    if contents.hidden.is_empty() { continue }

    for key in its_keys {
      outline = unseen.originals_of(key, naming) else panic("the key has an area")
      hidden_in[key] =
        contents.hidden.first_where(folder => outline.can_be_below(folder)) else continue
    }
  }

  assumed = unseen.assumed_originals(hidden_in, recorded, naming)
  found + assumed.map(path => Original { path, file: none })
}

// The survey can't read a link outside the tree, which may lead back to one inside. So a record
// whose way it loses may pass any other path to its file, unless that's lost at the same place.
fn maybe_passed(originals: [Original], evidence: Evidence, view: View) -> Map<Text, Size> {
  var leading_to = Map<Identity, List<(Text, Text?)>>()
  for original in originals {
    file = original.file else continue
    end = links.follow(original.path, evidence.listing).end
    leading_to.get_or_insert(file, []).push((original.path, end))
  }

  var passed_by = Map<Text, Size>()
  for record, verdict in evidence.verdicts {
    found = verdict.file() else continue
    others = leading_to.get(found.details.identity) else continue
    recorded = evidence.exported[record].paths()
    end = links.follow(
      recorded[if found.is_decoded { recorded.size - 1 } else { 0 }],
      evidence.listing,
    ).end
    if end is some(path) and view.files.has(path) { continue }
    for (path, its_end) in others {
      if its_end != end { _ = passed_by.get_or_insert(path, record) }
    }
  }

  passed_by
}
