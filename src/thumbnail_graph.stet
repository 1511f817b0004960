// Which paths may have been made from which. A path is tied to its thumbnails and its relatives,
// and README.md says what those are, and what a family and a cluster are.
//
// The graph has a node for each path, and after those, one for each key that some path has as a
// thumbnail. An original leads to its keys, and a key leads to its thumbnails. That takes far fewer
// edges than joining each possible original to each of its thumbnails.
import graph as graphs { UnionFind }
import ./graph { Edges }
import ./naming { Key, Naming }

// `rule_lines` has the line of each key's rule.
pub type ThumbnailGraph {
  pub readonly path_count: Size,
  down: Edges,
  up: Edges,
  rule_lines: List<Int>,
}

pub type Relation =
  | itself
  | thumbnail  // made from the seed, perhaps by way of other thumbnails
  | relative   // what the seed may have been made from, or another thumbnail of that

// `seed` is a position in the list of seeds.
pub data Tie { relation: Relation, seed: Size }

// The graph leads from one path to the other, by way of a key.
pub spec fn ThumbnailGraph.joins(self, original: Int, thumbnail: Int) -> Bool {
  0 <= original < @down.size and any key in @down[original] { leads_to(@down, key, thumbnail) }
}

spec fn leads_to(edges: [List<Size>], from: Int, to: Int) -> Bool {
  0 <= from < edges.size and any target in edges[from] { target == to }
}

// The graph has just these paths, and joins each to all that may be its thumbnails.
pub spec fn ThumbnailGraph.is_of(self, paths: [Text], naming: Naming) -> Bool {
  @path_count == paths.size and every original in 0..paths.size {
    every thumbnail in 0..paths.size {
      if naming.may_be_thumbnail(paths[original], paths[thumbnail]) { @joins(original, thumbnail) }
    }
  }
}

pub fn ThumbnailGraph.new(paths: [Text], naming: Naming) -> ThumbnailGraph {
  claim result.is_of(paths, naming)

  var key_nodes = Map<Key, Size>(), down = List.filled(paths.size, List<Size>())
  for node, path in paths {
    invariant every done in 0..node {
      are_listed(naming.keys_as_thumbnail(paths[done]), done, key_nodes, down)
    }

    keys = naming.keys_as_thumbnail(path)
    for at, key in keys {
      invariant every done in 0..node {
        are_listed(naming.keys_as_thumbnail(paths[done]), done, key_nodes, down)
      }

      invariant are_listed(keys[..at], node, key_nodes, down)

      key_node = key_nodes.get_or_insert(key, down.size)
      if key_node == down.size { down.push([]) }
      down[key_node].push(node)
    }
  }

  for node, path in paths {
    invariant every done in 0..paths.size {
      are_listed(naming.keys_as_thumbnail(paths[done]), done, key_nodes, down)
    }

    invariant every done in 0..node {
      are_linked(naming.keys_as_original(paths[done]), done, key_nodes, down)
    }

    keys = naming.keys_as_original(path)
    for at, key in keys {
      invariant every done in 0..paths.size {
        are_listed(naming.keys_as_thumbnail(paths[done]), done, key_nodes, down)
      }

      invariant every done in 0..node {
        are_linked(naming.keys_as_original(paths[done]), done, key_nodes, down)
      }

      invariant are_linked(keys[..at], node, key_nodes, down)

      if key_nodes.get(key) is some(key_node) { down[node].push(key_node) }
    }
  }

  rule_lines = key_nodes.map((key, _) => naming.rule_of(key).line)
  ThumbnailGraph { path_count: paths.size, up: graph.reversed(down), down, rule_lines }
}

// Lets go of the old edges first, so that two graphs never take up memory at once.
pub fn ThumbnailGraph.rebuild(edit self, paths: [Text], naming: Naming) {
  claim @is_of(paths, naming)

  (@down, @up) = ([], [])
  self = ThumbnailGraph(paths, naming)
}

// Each of a thumbnail's keys has a node, which leads to it.
spec fn are_listed(
  keys: [Key],
  thumbnail: Int,
  key_nodes: Map<Key, Size>,
  down: [List<Size>],
) -> Bool {
  every key in keys {
    key_nodes.get(key) is some(node) and leads_to(down, node, thumbnail)
  }
}

// An original leads to each of its keys that has a node.
spec fn are_linked(
  keys: [Key],
  original: Int,
  key_nodes: Map<Key, Size>,
  down: [List<Size>],
) -> Bool {
  every key in keys {
    if key_nodes.get(key) is some(node) { leads_to(down, original, node) }
  }
}

// For each path, returns how it's tied to one of the seeds, if it is. A seed is a path's position.
pub fn ThumbnailGraph.ties(self, seeds: [Size]) -> List<Tie?> {
  claim result.size == @path_count
  claim every seed in seeds { seed < result.size and result[seed] is not none }
  claim every seed in seeds {
    every path in 0..@path_count {
      if @joins(seed, path) { result[path] is not none }
    }
  }

  var ties: List<Tie?> = List.filled(@path_count, none)
  for position, seed in seeds {
    if ties[seed] is none { ties[seed] = Tie { relation: :itself, seed: position } }
  }

  @tie_thumbnails(seeds, seed => Tie { relation: :thumbnail, seed }, edit ties)

  // Only paths count as sources, and not keys. IMG_1.jpg and IMG_2.jpg may both read as thumbnails,
  // but they aren't relatives unless there's an IMG.jpg.
  var sources = List<Size>(), their_seeds = List<Size>()
  for node, mark in graph.reach(@up, seeds)[..@path_count] {
    seed = mark else continue
    sources.push(node)
    their_seeds.push(seed)
  }

  @tie_thumbnails(sources, at => Tie { relation: :relative, seed: their_seeds[at] }, edit ties)
  ties
}

// Returns the paths that read as thumbnails, among the seeds and what those may be made from.
pub fn ThumbnailGraph.thumbnails_above(self, seeds: [Size]) -> List<Size> {
  var found = List<Size>()
  for node, mark in graph.reach(@up, seeds)[..@path_count] {
    if mark is not none and not @up[node].is_empty() { found.push(node) }
  }

  found
}

// Gives a tie to each untied path that the starts lead to. `tie_from` takes a start's position.
fn ThumbnailGraph.tie_thumbnails(
  self,
  starts: [Size],
  tie_from: fn(Size) -> Tie,
  edit ties: List<Tie?>,
) {
  require ties.size == @path_count
  claim ties.size == @path_count
  claim every path in 0..@path_count {
    if (old ties)[path] is not none
        or any start in starts { start == path or @joins(start, path) } {
      ties[path] is not none
    }
  }

  marks = graph.reach(@down, starts)
  for node in 0..@path_count {
    if ties[node] is none and marks[node] is some(start) { ties[node] = tie_from(start) }
  }
}

// Returns the lines of the rules by which a file is a thumbnail of some other path. `paths` are the
// graph's own, and the first `file_count` of them are files. Those that are only `assumed` to exist
// would fit a mistyped rule too, so they don't count.
pub fn ThumbnailGraph.rules_in_use(
  self,
  paths: [Text],
  file_count: Size,
  assumed: Set<Size>,
) -> Set<Int> {
  var in_use = Set<Int>()
  for at, line in @rule_lines {
    if in_use.has(line) { continue }

    // A recorded file has two nodes, so it's the paths that have to differ.
    key = @path_count + at
    has_pair = @down[key].any(thumbnail => {
      thumbnail < file_count and @up[key].any(original => {
        paths[original] != paths[thumbnail] and not assumed.has(original)
      })
    })

    if has_pair { in_use.add(line) }
  }

  in_use
}

// Returns a number for each node. The first `file_count` paths are files, and two of those have the
// same number just if they're in one cluster.
pub fn ThumbnailGraph.clusters(self, file_count: Size) -> List<Size> {
  claim @are_clusters(result, file_count)

  var joined = UnionFind.new()
  for key in @path_count..@down.size {
    if not @down[key].any(path => path < file_count) { continue }
    paths = @down[key] + @up[key]
    for at, path in paths {
      invariant every done in @path_count..key { @is_joined(done, file_count, joined) }
      invariant every done in paths[..at] {
        if done < file_count { joined.smallest_in_set(done) == joined.smallest_in_set(key) }
      }

      if path < file_count { _ = joined.union(key, path) }
    }
  }

  joined.labels(@down.size)
}

spec fn ThumbnailGraph.is_joined(self, key: Size, file_count: Size, joined: UnionFind) -> Bool {
  key < @down.size
    and if any path in @down[key] { path < file_count } {
      key < @up.size and every path in @down[key] + @up[key] {
        if path < file_count { joined.smallest_in_set(path) == joined.smallest_in_set(key) }
      }
    } else {
      true
    }
}

// A key that has a file as a thumbnail shares its number with all of its files.
pub spec fn ThumbnailGraph.are_clusters(self, numbers: [Size], file_count: Size) -> Bool {
  numbers.size == @down.size and every key in @path_count..@down.size {
    if any path in @down[key] { path < file_count } {
      key < @up.size and every path in @down[key] + @up[key] {
        if path < min(file_count, numbers.size) { numbers[path] == numbers[key] }
      }
    }
  }
}

// Groups the paths that aren't kept into families. Each is in order, and so are their first paths.
pub fn ThumbnailGraph.families(self, is_kept: [Bool]) -> List<List<Size>> {
  require is_kept.size == @path_count
  claim every family in result {
    every path in family { path < is_kept.size and not is_kept[path] }
  }

  claim every path in 0..@path_count {
    is_kept[path] or any family in result { family.has(path) }
  }

  // If only files go into families, each family lies within one cluster.
  claim every numbers: List<Size> {
    if @covers_strays(numbers, is_kept) {
      every family in result { is_one_cluster(family, numbers) }
    }
  }

  neighbors = @neighbors(is_kept)
  var marks: List<Size?> = List.filled(neighbors.size, none), families = List<List<Size>>()
  for path in 0..@path_count {
    invariant every numbers: List<Size> {
      if graph.joins_equals(neighbors, numbers) { follow_clusters(families, marks, numbers) }
    }

    if is_kept[path] { continue }
    if marks[path] is some(family) {
      families[family].push(path)
    } else {
      graph.flood(neighbors, path, families.size, edit marks)
      families.push([path])
    }
  }

  families
}

// Returns edges both ways between each key and its paths that aren't kept.
fn ThumbnailGraph.neighbors(self, is_kept: [Bool]) -> Edges {
  claim result.size == @down.size
  claim every numbers: List<Size> {
    if @covers_strays(numbers, is_kept) { graph.joins_equals(result, numbers) }
  }

  // A thumbnail that's kept doesn't join its other possible originals together.
  var neighbors = List.filled(@down.size, List<Size>())
  for key in @path_count..@down.size {
    if @down[key].all(path => is_kept[path]) { continue }
    for path in @down[key] + @up[key] {
      if is_kept[path] { continue }
      neighbors[key].push(path)
      neighbors[path].push(key)
    }
  }

  neighbors
}

// The numbers are the clusters of some files, and every path that isn't kept is one of those.
pub spec fn ThumbnailGraph.covers_strays(self, numbers: [Size], is_kept: [Bool]) -> Bool {
  any file_count in 0..=is_kept.size {
    @are_clusters(numbers, file_count) and every path in file_count..is_kept.size { is_kept[path] }
  }
}

// Each family is in one cluster, and so is each node that has its mark.
spec fn follow_clusters(families: [List<Size>], marks: [Size?], numbers: [Size]) -> Bool {
  marks.size == numbers.size
    and (every family in families { is_one_cluster(family, numbers) })
    and every node in 0..marks.size {
      if marks[node] is some(at) {
        at < families.size and numbers[node] == numbers[families[at][0]]
      }
    }
}

pub spec fn is_one_cluster(family: [Size], numbers: [Size]) -> Bool {
  family.size > 0
    and family[0] < numbers.size
    and every path in family { path < numbers.size and numbers[path] == numbers[family[0]] }
}
