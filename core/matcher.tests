import random

// The embeddings in the order that they came, and the number of steps.
data Run { embeddings: List<List<Int>> = [], steps: Int = 0 }

// Searches with the target nodes above `max_degree` as hubs. At 0, nothing is looked ahead to.
fn run(
  pattern: Shape,
  target: Shape,
  is_induced: Bool,
  max_degree: Size,
  orbits: Orbits = Orbits.ignored(),
) -> Run {
  var matcher = Matcher.new(Frozen.of(pattern), Frozen.of(target), is_induced), seen = Run {}
  matcher.frontier = Frontier.new(target, max_degree)
  while not matcher.is_finished() {
    if matcher.step(orbits, (_, _) => true, (_, _) => true) is some(found) {
      seen.embeddings.push(found)
    }

    seen.steps += 1
  }

  seen
}

fn random_shape(edit rng: random.Rng, size: Size, edge_count: Size, is_directed: Bool) -> Shape {
  Shape.new(size, List.filled_by(edge_count, _ => (rng.below(size), rng.below(size))), is_directed)
}

test "looking ahead never changes the sequence, whichever nodes are hubs" (
  seed: u64,
  is_directed: Bool,
  is_induced: Bool,
) {
  var rng = random.new(seed)
  pattern = random_shape(edit rng, 4, rng.between(3, 5), is_directed)
  target = random_shape(edit rng, 9, rng.between(12, 24), is_directed)
  blind = run(pattern, target, is_induced, 0)
  for max_degree in [2, 3, 4, 5, 99] {
    expect run(pattern, target, is_induced, max_degree).embeddings == blind.embeddings
  }
}

fn ring(size: Size) -> Shape {
  Shape.new(size, List.filled_by(size, node => (node, (node + 1) % size)), false)
}

test "looking ahead sees that a triangle can't be closed" {
  is_induced = each(false, true)
  expect run(ring(3), ring(8), is_induced, 99).steps < run(ring(3), ring(8), is_induced, 0).steps
}

test "embeddings come sorted by their images, in the plan's order" (seed: u64, is_directed: Bool) {
  var rng = random.new(seed)
  pattern = random_shape(edit rng, 4, 3, is_directed)
  target = random_shape(edit rng, 7, 20, is_directed)
  levels = Plan.new(pattern).levels
  embeddings = run(pattern, target, false, 99).embeddings
  expect embeddings.map(images => levels.map(level => images[level.node])).is_sorted()
}

// The orbits of a pattern whose nodes can be swapped in any way.
fn all_peers(node_count: Size) -> Orbits {
  var orbits = Orbits.unknown(node_count)
  while not orbits.are_known() {
    if orbits.known_from < node_count { orbits.add_peer(orbits.known_from) }
    orbits.close_depth()
  }

  orbits
}

test "peers get rising images, whether the candidates are all the nodes or one node's neighbors" {
  clique = Shape.new(4, [(0, 1), (0, 2), (0, 3), (1, 2), (1, 3), (2, 3)], false)
  pattern = if each(false, true) { ring(3) } else { Shape.new(3, [], false) }
  expect run(pattern, clique, false, 99, all_peers(3)).embeddings
    == [[0, 1, 2], [0, 1, 3], [0, 2, 3], [1, 2, 3]]
}

test "an orbit limits nothing until it's complete" {
  var orbits = Orbits.unknown(2)
  orbits.close_depth()
  orbits.add_peer(1)
  pair = Shape.new(2, [], false)
  expect run(pair, pair, false, 99, orbits).embeddings == [[0, 1], [1, 0]]
  orbits.close_depth()
  expect run(pair, pair, false, 99, orbits).embeddings == [[0, 1]]
}
