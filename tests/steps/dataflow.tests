// Expressions in dataflow graphs, where one constant may have thousands of users.

import random

import ../helpers/drawings { numbered_by, one_color, renumbered, reversed }
import ../helpers/problems { directed }
import ../helpers/runs { anything, both_within, plain_within }
import ../model { Drawing, Problem }

const input = 1
const constant = 2
const multiply = 3
const add = 4

const left = 1
const right = 2

// Looks for an expression among copies of itself. Its constants come first, and all the copies
// share them.
fn among_copies(pattern: Drawing, count: Size) -> Problem {
  var target = Drawing { nodes: pattern.nodes.filter(node => node == constant), edges: [] }
  for _ in 0..count {
    var places = List<Int>()
    for at, node in pattern.nodes {
      if node == constant {
        places.push(pattern.nodes[..at].count(earlier => earlier == constant))
      } else {
        places.push(target.nodes.size)
        target.nodes.push(if node == anything { input } else { node })
      }
    }

    for (a, b, operand) in pattern.edges { target.edges.push((places[a], places[b], operand)) }
  }

  directed(pattern, target)
}

// x * c + y * c
fn sum_of_products() -> Drawing {
  Drawing {
    nodes: [anything, anything, constant, multiply, multiply, add],
    edges: [(0, 3, left), (1, 4, left), (3, 5, left), (2, 3, right), (2, 4, right), (4, 5, right)],
  }
}

test "x * c + y * c is found 20,000 times, though every product has the same constant" {
  problem = among_copies(sum_of_products(), 20_000)
  expected: List<List<Int>> =
    List.filled_by(20_000, k => [5 * k + 1, 5 * k + 2, 0, 5 * k + 3, 5 * k + 4, 5 * k + 5])
  expect both_within(4_000_000, problem) == expected
  expect both_within(1000, problem.at(3, 3)) == [[1, 2, 0, 3, 4, 5]]
}

test "x * c + y * c takes few steps in each of its 720 numberings" {
  problem = among_copies(sum_of_products(), 200)
  numberings = model.symmetries(one_color(6, []), false)
  expect numberings.size == 720
  for places in numberings {
    pattern = numbered_by(problem.pattern, places)
    expect both_within(40_000, Problem { ..problem, pattern }).size == 200
  }
}

// An expression with one result, whose values may be used many times. Each operation is of its own
// kind, and has at most one constant operand.
fn random_expression(edit rng: random.Rng) -> Drawing {
  constant_count = rng.between(1, 2)
  var graph = Drawing { nodes: List.filled(constant_count, constant), edges: [] }
  var unused = List<Int>(), left_to_add = rng.between(2, 7)
  for _ in 0..rng.between(1, 4) {
    unused.push(graph.nodes.size)
    graph.nodes.push(anything)
  }

  first_operation = graph.nodes.size
  while left_to_add > 0 or unused.size > 1 {
    node = graph.nodes.size
    var operands: List<Int> = [unused[rng.below(unused.size)]]
    if node - first_operation < constant_count {
      operands.push(node - first_operation)
    } else if rng.chance(0.4) {
      operands.push(rng.below(constant_count))
    } else if rng.chance(0.6) {
      operands.push(unused[rng.below(unused.size)])
    } else if rng.chance(0.5) {
      operands.push(rng.between(constant_count, node - 1))
    }

    graph.nodes.push(add + node)
    for at, operand in operands { graph.edges.push((operand, node, left + at)) }
    unused.retain(value => not operands.has(value))
    unused.push(node)
    left_to_add -= 1
  }

  graph
}

test "an expression's steps for each match don't grow with its constants' users" (seed: u64) {
  var rng = random.new(seed)
  count = 500
  var problem = among_copies(random_expression(edit rng), count)
  problem.pattern = renumbered(edit rng, problem.pattern)

  // Some programs have their edges lead from a user to its operands.
  if rng.chance(0.5) {
    problem.pattern = reversed(problem.pattern)
    problem.target = reversed(problem.target)
  }

  steps_each = 12 * problem.pattern.nodes.size
  all = plain_within(count * steps_each, problem)
  expect all.size == count

  images = all[rng.below(count)]
  for node, kind in problem.pattern.nodes {
    matches = if kind == constant { count } else { 1 }
    expect plain_within(matches * steps_each, problem.at(node, images[node])).size == matches
  }
}
