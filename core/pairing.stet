// Decides whether parallel edges of the pattern can each have a target edge of their own.
//
// Giving each the first edge that fits isn't enough: a pattern edge that fits anything could take
// the only edge that another one fits. So this is a bipartite matching.

import graph { Network }

// Whether every item of `wanted` can be paired with a different item of `offered` that it fits.
pub fn can_pair_all<E>(
  wanted: [Size],
  offered: [Size],
  fits: fn(Size, Size) -> Bool fails E,
) -> Bool fails E {
  if wanted.size > offered.size { return false }
  if wanted is [only] { return offered.any(other => fits(only, other)) }

  // In this network the wanted items come first, and then the offered ones.
  var choices = List<(Int, Int)>()
  for left, item in wanted {
    var choice_count = 0
    for right, other in offered {
      if not fits(item, other) { continue }
      choices.push((left, wanted.size + right))
      choice_count += 1

      // The other items can't use up this many choices, so more wouldn't change the answer.
      if choice_count == wanted.size { break }
    }

    if choice_count == 0 { return false }
  }

  network = Network.from_edges(wanted.size + offered.size, choices)
    else panic("there are too many parallel edges to pair")
  network.maximum_matching()[..wanted.size].all(partner => partner is not none)
}
