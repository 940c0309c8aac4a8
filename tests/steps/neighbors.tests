// A match that one atom spoils has to be given up without trying every way to match the others.

import random

import ../helpers/drawings { copies, path, renumbered, reversed, ring, side_by_side }
import ../helpers/molecules {
  alkane, attach, bromine, chlorine, dimethyl_ether, hydrogen, methanol, oxygen, water,
}
import ../helpers/problems { undirected }
import ../helpers/runs { distinct_within, plain_within, run }
import ../helpers/searches { start }
import ../model { Drawing, Problem }

// A chain of 30 carbons, with this in place of its last hydrogen.
fn chain_with(halogen: Int) -> Drawing {
  var molecule = alkane(30)
  molecule.nodes[91] = halogen
  molecule
}

test "a chain with a chlorine is soon known not to be in one with a bromine" {
  problem = undirected(chain_with(chlorine), chain_with(bromine))
  expect plain_within(100_000, problem) == []
  expect plain_within(100_000, problem.at(0, 0)) == []
}

test "a chlorine is soon known not to fit a bromine, however the chains are numbered" (seed: u64) {
  var rng = random.new(seed)
  pattern = renumbered(edit rng, chain_with(chlorine))
  target = renumbered(edit rng, chain_with(bromine))
  expect plain_within(100_000, undirected(pattern, target)) == []
}

test "a chain with a bromine doesn't hold up the match of one with a chlorine" {
  pattern = chain_with(chlorine)
  problem = undirected(pattern, side_by_side(chain_with(bromine), pattern))
  first = run(start(problem), :labels, each(1, 100_000), max_steps: 100_000, max_answers: 1)
  expect first.answers == [List.filled_by(92, atom => 92 + atom)]
}

// These are mostly hydrogens.
fn random_element(edit rng: random.Rng) -> Int {
  if rng.chance(0.8) { hydrogen } else if rng.chance(0.5) { chlorine } else { bromine }
}

// The same molecule with one atom changed, perhaps to an element that's next to it already.
fn near_miss(edit rng: random.Rng, molecule: Drawing) -> Drawing {
  var other = copy molecule
  atom = rng.below(molecule.nodes.size)
  while other == molecule { other.nodes[atom] = random_element(edit rng) }
  other
}

test "one wrong atom is soon found out, wherever it is and whatever it is" (seed: u64) {
  var rng = random.new(seed)
  length = rng.between(20, 40)
  var molecule = if rng.chance(0.5) { path(length) } else { ring(length) }
  for atom in 0..length {
    attach(edit molecule, atom, List.filled_by(rng.between(1, 4), _ => random_element(edit rng)))
  }

  if rng.chance(0.5) { molecule = reversed(molecule) }
  other = near_miss(edit rng, molecule)
  problem = Problem {
    pattern: renumbered(edit rng, molecule),
    target: renumbered(edit rng, other),
    is_directed: rng.chance(0.5),
    is_induced: rng.chance(0.5),
  }

  expect plain_within(20_000, problem) == []
}

// Mixtures

test "a distinct search for 30 waters finishes, though other molecules have oxygens too" {
  waters = copies(water(), 30)
  mixture = side_by_side(waters, copies(each(methanol(), dimethyl_ether()), 30))
  expect distinct_within(1_000_000, undirected(waters, mixture))
    == [List.filled_by(90, atom => Int(atom))]
}

test "a distinct search for dozens of a small part finishes among parts that differ by one atom" (
  seed: u64,
) {
  var rng = random.new(seed), part = Drawing { nodes: [oxygen], edges: [] }
  attach(edit part, 0, List.filled_by(rng.between(1, 5), _ => random_element(edit rng)))
  pattern = copies(part, rng.between(20, 30))
  var target = copy pattern
  for _ in 0..rng.between(20, 30) { target = side_by_side(target, near_miss(edit rng, part)) }
  problem = Problem {
    pattern: renumbered(edit rng, pattern),
    target: if rng.chance(0.5) { target } else { renumbered(edit rng, target) },
    is_directed: rng.chance(0.5),
    is_induced: rng.chance(0.5),
  }

  expect distinct_within(200_000, problem).size == 1
}
