// Expressions in dataflow graphs, where one constant may have thousands of users.

import ./limits { answers_within, anything }
import ./model { Drawing, Problem }
import ./problems { numbered_by, plain }

const input = 1
const constant = 2
const multiply = 3
const add = 4

const left = 1
const right = 2

// Looks for an expression among copies of itself. Its constants come first, and all the copies
// share them.
fn among_copies(pattern: Drawing, count: Size) -> Problem {
  var target = Drawing { nodes: pattern.nodes.filter(node => node == constant), edges: [] }
  for _ in 0..count {
    var places = List<Int>()
    for at, node in pattern.nodes {
      if node == constant {
        places.push(pattern.nodes[..at].count(earlier => earlier == constant))
      } else {
        places.push(target.nodes.size)
        target.nodes.push(if node == anything { input } else { node })
      }
    }

    for (a, b, operand) in pattern.edges { target.edges.push((places[a], places[b], operand)) }
  }

  Problem { pattern, target, is_directed: true }
}

// x * c + y * c
fn sum_of_products() -> Drawing {
  Drawing {
    nodes: [anything, anything, constant, multiply, multiply, add],
    edges: [(0, 3, left), (1, 4, left), (3, 5, left), (2, 3, right), (2, 4, right), (4, 5, right)],
  }
}

test "x * c + y * c is found 20,000 times, though every product has the same constant" {
  problem = among_copies(sum_of_products(), 20_000)
  expected: List<List<Int>> =
    List.filled_by(20_000, k => [5 * k + 1, 5 * k + 2, 0, 5 * k + 3, 5 * k + 4, 5 * k + 5])
  expect answers_within(4_000_000, problem) == expected
  expect answers_within(1000, problem.at(3, 3)) == [[1, 2, 0, 3, 4, 5]]
}

test "it's as quick in each of its 720 numberings" {
  problem = among_copies(sum_of_products(), 200)
  numberings = model.symmetries(plain(6, []), false)
  expect numberings.size == 720
  for places in numberings {
    pattern = numbered_by(problem.pattern, places)
    expect answers_within(40_000, Problem { ..problem, pattern }).size == 200
  }
}
