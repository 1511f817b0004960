// Which paths may have been made from which.
//
// The graph has a node for each path, and after those, one for each key that some path has as a
// thumbnail. An original leads to its keys, and a key leads to its thumbnails. That takes far fewer
// edges than joining each possible original to each of its thumbnails.
import ./graph { Edges }
import ./naming { Key, Naming }

pub type Kinship { path_count: Size, key_nodes: Map<Key, Size>, down: Edges, up: Edges }

pub type Relation =
  | itself
  | thumbnail  // made from the seed, perhaps by way of other thumbnails
  | relative   // what the seed may have been made from, or another thumbnail of that

// `seed` is a position in the list of seeds.
pub data Tie { relation: Relation, seed: Size }

pub fn Kinship.new(paths: [Text], naming: Naming) -> Kinship {
  var key_nodes = Map<Key, Size>(), down = List.filled(paths.size, List<Size>())
  for node, path in paths {
    for key in naming.keys_as_thumbnail(path) {
      key_node = key_nodes.get_or_insert(key, down.size)
      if key_node == down.size { down.push([]) }
      down[key_node].push(node)
    }
  }

  for node, path in paths {
    for key in naming.keys_as_original(path) {
      if key_nodes.get(key) is some(key_node) { down[node].push(key_node) }
    }
  }

  Kinship { path_count: paths.size, key_nodes, up: graph.reversed(down), down }
}

// For each path, returns how it's tied to one of the seeds, if it is. A seed is a path's position.
pub fn Kinship.ties(self, seeds: [Size]) -> List<Tie?> {
  var ties: List<Tie?> = List.filled(@path_count, none)
  for position, seed in seeds {
    if ties[seed] is none { ties[seed] = Tie { relation: :itself, seed: position } }
  }

  @tie_thumbnails(seeds, seed => Tie { relation: :thumbnail, seed }, edit ties)

  // Only paths count as sources, and not keys. IMG_1.jpg and IMG_2.jpg may both read as thumbnails,
  // but they aren't relatives unless there's an IMG.jpg.
  var sources = List<Size>(), their_seeds = List<Size>()
  for node, mark in graph.reach(@up, seeds)[..@path_count] {
    seed = mark else continue
    sources.push(node)
    their_seeds.push(seed)
  }

  @tie_thumbnails(sources, at => Tie { relation: :relative, seed: their_seeds[at] }, edit ties)
  ties
}

// Gives a tie to each untied path that the starts lead to. `tie_from` takes a start's position.
fn Kinship.tie_thumbnails(self, starts: [Size], tie_from: fn(Size) -> Tie, edit ties: List<Tie?>) {
  marks = graph.reach(@down, starts)
  for node in 0..@path_count {
    if ties[node] is none and marks[node] is some(start) { ties[node] = tie_from(start) }
  }
}

// Groups the paths that aren't kept into families. Each is in order, and so are their first paths.
pub fn Kinship.families(self, is_kept: fn(Size) -> Bool) -> List<List<Size>> {
  // A thumbnail that's kept doesn't join its other possible originals together.
  var neighbors = List.filled(@down.size, List<Size>())
  for key in @path_count..@down.size {
    if @down[key].all(path => is_kept(path)) { continue }
    for path in @down[key] + @up[key] {
      if is_kept(path) { continue }
      neighbors[key].push(path)
      neighbors[path].push(key)
    }
  }

  var marks: List<Size?> = List.filled(neighbors.size, none), families = List<List<Size>>()
  for path in 0..@path_count {
    if is_kept(path) { continue }
    if marks[path] is some(family) {
      families[family].push(path)
    } else {
      graph.flood(neighbors, path, families.size, edit marks)
      families.push([path])
    }
  }

  families
}
