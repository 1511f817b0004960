// The paths that a survey applies the rules to, each of which is a node of its thumbnail graph.
import ./tree { File }

// A file's node is its position in the listing. Any other path that may have thumbnails, such as a
// lost original's, gets its node from `add`, and whoever adds it keeps what that node stands for.
pub type Nodes { pub readonly paths: List<Text> }

pub fn Nodes.new(files: [File]) -> Nodes { Nodes { paths: files.map(file => file.path) } }

pub fn Nodes.add(edit self, path: Str) -> Size {
  @paths.push(path)
  @paths.size - 1
}

// Each earlier node still has its path.
pub spec fn Nodes.extends(self, earlier: Nodes) -> Bool {
  earlier.paths.size <= @paths.size
    and every node in 0..earlier.paths.size { @paths[node] == earlier.paths[node] }
}
