// What a search should find, written from SPEC.md's words: try every one-to-one assignment of
// nodes. It uses nothing of the package's.

// A graph as plain lists. Its data are sets of colors, with a bit for each color.
pub data Drawing { nodes: List<Int>, edges: List<(Int, Int, Int)> }

pub data Problem {
  pattern: Drawing,
  target: Drawing,
  is_directed: Bool,
  is_induced: Bool = false,

  // A pattern node, and the target node that it has to be on.
  anchor: (Int, Int)? = none,
}

pub fn Problem.at(self, pattern_node: Int, target_node: Int) -> Problem {
  Problem { ..self, anchor: (pattern_node, target_node) }
}

// The pattern accepts a target item if it lists all of that item's colors. This is neither
// symmetric nor an equivalence, so it shows swapped arguments and a greedy choice of edges.
pub fn accepts(wanted: Int, offered: Int) -> Bool { (wanted & offered) == offered }

// The embeddings, in sorted order.
pub fn embeddings(problem: Problem) -> List<List<Int>> {
  assignments(problem.pattern.nodes.size, problem.target.nodes.size)
    .filter(images => is_embedding(problem, images))
}

// Every list of `size` different numbers below `limit`, in sorted order.
fn assignments(size: Int, limit: Int) -> List<List<Int>> {
  if size <= 0 { return [[]] }
  var all = List<List<Int>>()
  for start in assignments(size - 1, limit) {
    for last in 0..limit {
      if not start.has(last) { all.push(start + [last]) }
    }
  }

  all
}

// The same list, for problems that have too many assignments. It drops an assignment as soon as its
// first few nodes break a rule among themselves.
pub fn embeddings_node_by_node(problem: Problem) -> List<List<Int>> {
  var starts: List<List<Int>> = [[]]
  for _ in problem.pattern.nodes {
    var longer = List<List<Int>>()
    for start in starts {
      for last in 0..problem.target.nodes.size {
        if not start.has(last) and can_add(problem, start, last) { longer.push(start + [last]) }
      }
    }

    starts = longer
  }

  starts
}

fn can_add(problem: Problem, start: [Int], last: Int) -> Bool {
  node = start.size
  if not accepts(problem.pattern.nodes[node], problem.target.nodes[last]) { return false }
  if problem.anchor is some((anchored, image)) and anchored == node and image != last {
    return false
  }

  images = start + [last]
  for other in 0..=node {
    if not (has_edges(problem, images, other, node) and has_edges(problem, images, node, other)) {
      return false
    }
  }

  true
}

pub fn is_embedding(problem: Problem, images: [Int]) -> Bool {
  if problem.anchor is some((node, image)) and images[node] != image { return false }
  for node, image in images {
    if not accepts(problem.pattern.nodes[node], problem.target.nodes[image]) { return false }
  }

  for a in 0..images.size {
    for b in 0..images.size {
      if not has_edges(problem, images, a, b) { return false }
    }
  }

  true
}

// Whether the edges from pattern node a to pattern node b are matched.
fn has_edges(problem: Problem, images: [Int], a: Int, b: Int) -> Bool {
  wanted = edges_between(problem.pattern, a, b, problem.is_directed)
  offered = edges_between(problem.target, images[a], images[b], problem.is_directed)
  has_edge_for_each(wanted, offered) and not (problem.is_induced and offered.size > wanted.size)
}

fn edges_between(drawing: Drawing, a: Int, b: Int, is_directed: Bool) -> List<Int> {
  drawing.edges
    .filter(((x, y, _)) => (x == a and y == b) or (not is_directed and x == b and y == a))
    .map(edge => edge.2)
}

fn has_edge_for_each(wanted: [Int], offered: [Int]) -> Bool {
  first = wanted.first() else return true
  for at, colors in offered {
    if accepts(first, colors)
        and has_edge_for_each(wanted[1..], offered[..at] + offered[at + 1..]) {
      return true
    }
  }

  false
}

// The order of answers, from README.md's words

// Sorts embeddings by the target node of the first pattern node to be matched, and so on.
pub fn in_order(problem: Problem, all: [List<Int>]) -> List<List<Int>> {
  nodes = List.filled_by(problem.pattern.nodes.size, node => Int(node))
  var order = List<Int>()
  if problem.anchor is some((node, _)) { order.push(node) }
  while order.size < nodes.size {
    waiting = nodes.filter(node => not order.has(node))
    best = waiting.max_by(
      node => (
        neighbors_among(problem, node, order),
        is_favored(problem, node, order),
        neighbors_among(problem, node, nodes),
        -node,
      )
    )
    order.push(best else panic("a node is waiting"))
  }

  all.sorted_by(images => order.map(node => images[node]))
}

fn is_favored(problem: Problem, node: Int, order: [Int]) -> Bool {
  nodes = List.filled_by(problem.pattern.nodes.size, other => Int(other))
  pairs = operands_and_users(problem, nodes)
  for depth, matched in order {
    if pairs.has((node, matched)) { return true }
    users = nodes.filter(other => other != matched and pairs.has((matched, other)))
    best = users.max_by(user => (neighbors_among(problem, user, nodes), -user))
    if best == node and not users.any(user => order[..depth].has(user)) { return true }
  }

  false
}

// There are none unless the pattern is an expression.
fn operands_and_users(problem: Problem, nodes: [Int]) -> List<(Int, Int)> {
  edges = problem.pattern.edges
  for pairs in [edges.map(((a, b, _)) => (a, b)), edges.map(((a, b, _)) => (b, a))] {
    results = nodes.count(node => pairs.all(((operand, _)) => operand != node))
    if problem.is_directed and results == 1 { return pairs }
  }

  []
}

fn neighbors_among(problem: Problem, node: Int, others: [Int]) -> Int {
  (pattern, is_directed) = (problem.pattern, problem.is_directed)
  others.count(other => not edges_between(pattern, node, other, is_directed).is_empty())
    + others.count(
      other => is_directed and not edges_between(pattern, other, node, true).is_empty()
    )
}

// Repeats, from README.md's words

// The renumberings of the pattern's nodes that leave it the same graph. Each gives every node's new
// number. They're built node by node, so that patterns of a dozen nodes are in reach.
pub fn symmetries(pattern: Drawing, is_directed: Bool) -> List<List<Int>> {
  var starts: List<List<Int>> = [[]]
  for _ in pattern.nodes {
    starts = starts.flat_map(
      start => List
        .filled_by(pattern.nodes.size, last => start + [last])
        .filter(longer => keeps_last_node(pattern, is_directed, longer))
    )
  }

  starts
}

fn keeps_last_node(pattern: Drawing, is_directed: Bool, numbers: [Int]) -> Bool {
  node = numbers.size - 1
  if numbers[..node].has(numbers[node]) or pattern.nodes[node] != pattern.nodes[numbers[node]] {
    return false
  }

  for other in 0..=node {
    for (a, b) in [(other, node), (node, other)] {
      before = edges_between(pattern, a, b, is_directed)
      after = edges_between(pattern, numbers[a], numbers[b], is_directed)
      if before.sorted() != after.sorted() { return false }
    }
  }

  true
}

// Drops each embedding that a symmetry makes out of an earlier one.
pub fn without_repeats(problem: Problem, all: [List<Int>]) -> List<List<Int>> {
  renumberings = symmetries(problem.pattern, problem.is_directed)
  var firsts = List<List<Int>>(), repeats = Set<List<Int>>()
  for images in all {
    if repeats.has(images) { continue }
    firsts.push(images)
    for numbers in renumberings { repeats.add(numbers.map(node => images[node])) }
  }

  firsts
}
