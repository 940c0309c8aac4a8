// Pruning never changes an answer, so only the number of steps shows that it's there. A search that
// rules out every target node for its first pattern node takes a step for each, and one to finish.

import ../helpers/drawings { clique, one_color, path, reversed, ring, side_by_side, star }
import ../helpers/problems { directed, undirected }
import ../helpers/runs { plain_steps }
import ../model { Drawing }

fn steps(pattern: Drawing, target: Drawing, is_induced: Bool = false) -> Int {
  plain_steps(undirected(pattern, target, is_induced))
}

test "a node with too few neighbors is ruled out in one step" {
  expect steps(star(3), ring(8)) == 8 + 1
}

test "a hub with too few neighbors on one side is ruled out in one step, with no looking ahead" {
  // The pattern needs two edges out, and the hub has one out and 20 in.
  var pattern = star(2), target = reversed(star(21))
  target.edges[0] = (0, 1, 1)
  if each(false, true) {
    pattern = reversed(pattern)
    target = reversed(target)
  }

  expect plain_steps(directed(pattern, target)) == 22 + 1
}

test "looking ahead sees at a triangle's second node that it can't be closed" {
  // Each node of the ring is tried, then its two neighbors, and then it's undone.
  expect steps(ring(3), ring(8), each(false, true)) == 8 * (1 + 2 + 1) + 1
}

test "looking ahead sees at an induced square's second node that the next would touch the first" {
  // In a clique of four, each node is tried, then its three neighbors, and then it's undone.
  expect steps(ring(4), clique(4), is_induced: true) == 4 * (1 + 3 + 1) + 1
}

test "looking ahead follows the edges that come in, as well as those that go out" {
  // The pattern's node 1 shares a neighbor with node 0. Its image has one too, but not a shared
  // one.
  var pattern = one_color(3, [(0, 1), (2, 0), (2, 1)])
  var target = one_color(4, [(0, 1), (2, 0), (3, 1)])
  if each(false, true) {
    pattern = reversed(pattern)
    target = reversed(target)
  }

  // Every node is tried first. Only node 0 will do, and its one candidate is ruled out.
  expect plain_steps(directed(pattern, target)) == 4 + (1 + 1) + 1
}

test "looking ahead starts again once a hub is no longer matched" {
  // The parts add up, except that there's only one step to finish.
  apart = steps(ring(3), star(20)) + steps(ring(3), ring(8)) - 1
  expect steps(ring(3), side_by_side(star(20), ring(8))) == apart
}

test "a node is only a hub if it has over four times the pattern's highest degree" {
  // Two joined stars have no triangle. That shows at the second center, unless the centers are
  // hubs.
  (leaf_count, are_hubs) = each((7, false), (8, true))
  var target = side_by_side(star(leaf_count), star(leaf_count))
  target.edges.push((0, leaf_count + 1, 1))
  scan = leaf_count + 1 + 1
  expect steps(ring(3), target) == target.nodes.size + 1 + 2 * scan * if are_hubs { 2 } else { 1 }
}

test "only a matched neighbor's neighbors are tried" {
  expect steps(path(2), ring(100)) == 100 * (1 + 2 + 1) + 1
}

test "of several matched neighbors, the one with the fewest neighbors is used" {
  // The colors pin a triangle's first two nodes, and either of those may have 20 more neighbors.
  var pattern = ring(3), target = ring(3)
  pattern.nodes = [1, 2, 4]
  target.nodes = [1, 2, 4]
  before = steps(pattern, target)
  busy = each(0, 1)
  for leaf in 3..23 {
    target.nodes.push(8)
    target.edges.push((busy, leaf, 1))
  }

  // Each leaf is tried for the first node, and for the second if it's next to the first.
  expect steps(pattern, target) == before + if busy == 0 { 40 } else { 20 }
}

test "a node's neighbors each need their own match, which shows at a candidate with up to 16" {
  // Two of the pattern's leaves fit just one of the target's.
  (leaf_count, is_ruled_out) = each((16, true), (17, false))
  var target = star(leaf_count)
  for leaf in 2..=leaf_count { target.nodes[leaf] = 2 }
  expect (steps(star(2), target) == target.nodes.size + 1) == is_ruled_out
}
