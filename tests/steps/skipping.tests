// A distinct search has to skip the repeats without finding them, which only its steps can show.
// The limits are not far above the steps that it takes today, which grow as the square of the size.

import random

import ../helpers/drawings { clique, copies, one_color, renumbered, ring, side_by_side, star }
import ../helpers/molecules { alkane, chlorine }
import ../helpers/problems { undirected }
import ../helpers/runs { distinct_within }
import ../helpers/searches { start_distinct }
import ../model { Problem }

test "a chain of 30 carbons with their hydrogens is given once, and not 19 billion times" {
  expect distinct_within(12_000, undirected(alkane(30), alkane(30)))
    == [List.filled_by(92, atom => Int(atom))]
}

test "a chain of 30 carbons is given once in few steps, however its atoms are numbered" (
  seed: u64,
) {
  var rng = random.new(seed)
  problem = undirected(renumbered(edit rng, alkane(30)), renumbered(edit rng, alkane(30)))
  expect distinct_within(20_000, problem).size == 1
}

test "a chain that's nearly its own mirror image is given once in few steps" {
  // The difference only shows after most of its hydrogens.
  var molecule = alkane(100)
  molecule.nodes[199] = chlorine
  expect distinct_within(130_000, undirected(molecule, molecule)).size == 1
}

test "many peers don't meet a dead end for each way to leave one out" {
  pattern = each(star(60), clique(60), one_color(60, []), copies(star(1), 30), copies(ring(3), 20))
  expect distinct_within(20_000, undirected(pattern, pattern)).size == 1
}

test "many peers meet few dead ends, even among candidates that they don't fit" {
  var target = star(120)
  for leaf in 1..=120 by 2 { target.nodes[leaf] = chlorine }
  expect distinct_within(20_000, undirected(star(60), target)).size == 1
  expect distinct_within(20_000, undirected(star(61), target)).size == 0
  expect distinct_within(200_000, undirected(star(59), target)).size == 60
}

test "leaving candidates to the peers doesn't hold up the first embedding" {
  target = side_by_side(ring(6), one_color(10_000, []))
  var search = start_distinct(undirected(ring(6), target))
  expect search.advance(200, (a, b) => a == b, (a, b) => a == b) == :found([0, 1, 2, 3, 4, 5])
}

test "an anchored distinct search skips the repeats without finding them" {
  // Atom 30 is a hydrogen at one end of the chain, and atom 91 is one at the other.
  chains = Problem { ..undirected(alkane(30), alkane(30)), anchor: each((30, 91), (14, 15)) }
  expect distinct_within(12_000, chains).size == 1

  stars = Problem { ..undirected(star(60), star(60)), anchor: each((0, 0), (1, 60), (60, 1)) }
  expect distinct_within(10_000, stars).size == 1
}
