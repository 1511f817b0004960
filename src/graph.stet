// Searches in a directed graph, whose nodes are numbered from 0.

// For each node, the nodes that it leads to.
pub type Edges = List<List<Size>>

// Whatever a marked node leads to is marked too.
pub spec fn is_closed(edges: [List<Size>], marks: [Size?]) -> Bool {
  marks.size == edges.size and every node in 0..edges.size {
    if marks[node] is not none { leads_to_marked(edges[node], marks) }
  }
}

spec fn leads_to_marked(targets: [Size], marks: [Size?]) -> Bool {
  every target in targets { target < marks.size and marks[target] is not none }
}

// For each node, returns the position in `seeds` of the first seed that leads to it, if any does.
pub fn reach(edges: [List<Size>], seeds: [Size]) -> List<Size?> {
  claim is_closed(edges, result)
  claim every seed in seeds { seed < result.size and result[seed] is not none }

  var marks: List<Size?> = List.filled(edges.size, none)
  for position, seed in seeds { flood(edges, seed, position, edit marks) }

  marks
}

// Puts `mark` on all that `start` leads to, without passing through a node that has one already.
pub fn flood(edges: [List<Size>], start: Size, mark: Size, edit marks: List<Size?>) {
  require marks.size == edges.size and start < marks.size
  claim marks.size == edges.size and marks[start] is not none
  claim keeps_marks(old marks, marks)
  claim if is_closed(edges, old marks) { is_closed(edges, marks) }

  // It marks no more than that, so it stays among the nodes that share a label with `start`.
  claim every labels: List<Size> {
    if joins_equals(edges, labels) { marks_only(old marks, marks, mark, labels, labels[start]) }
  }

  if marks[start] is not none { return }
  marks[start] = mark
  var waiting: List<Size> = [start]
  while waiting.pop() is some(node) {
    invariant every labels: List<Size> {
      if joins_equals(edges, labels) {
        marks_only(old marks, marks, mark, labels, labels[start])
          and every other in waiting { labels.get(other) == labels[start] }
      }
    }

    for done, target in edges[node] {
      invariant leads_to_marked(edges[node][..done], marks)

      // Each node that this call marked is still waiting, or has had its targets marked.
      invariant every other in 0..edges.size {
        if marks[other] != (old marks)[other] and other != node {
          waiting.has(other) or leads_to_marked(edges[other], marks)
        }
      }

      if marks[target] is none {
        marks[target] = mark
        waiting.push(target)
      }
    }
  }
}

// Each edge is between two nodes with the same label.
pub spec fn joins_equals(edges: [List<Size>], labels: [Size]) -> Bool {
  labels.size == edges.size and every node in 0..edges.size {
    every target in edges[node] { target < labels.size and labels[target] == labels[node] }
  }
}

pub spec fn marks_only(
  before: [Size?],
  after: [Size?],
  mark: Size,
  labels: [Size],
  label: Size,
) -> Bool {
  after.size == before.size == labels.size and every node in 0..before.size {
    after[node] == before[node] or after[node] == mark and labels[node] == label
  }
}

spec fn keeps_marks(before: [Size?], after: [Size?]) -> Bool {
  after.size == before.size and every node in 0..before.size {
    if before[node] is not none { after[node] == before[node] }
  }
}

pub fn reversed(edges: [List<Size>]) -> Edges {
  var backward = List.filled(edges.size, List<Size>())
  for node, targets in edges {
    for target in targets { backward[target].push(node) }
  }

  backward
}

test "each node is marked by the first seed that leads to it, even round a cycle" {
  edges: Edges = [[1], [2], [1], [2, 4], [], [0]]
  expect reach(edges, [0, 3]) == [0, 0, 0, 1, 1, none]
  expect reach(reversed(edges), [4]) == [none, none, none, 0, 0, none]
}
