// Decides whether parallel edges of the pattern can each have a target edge of their own.
//
// Giving each the first edge that fits isn't enough: a pattern edge that fits anything could take
// the only edge that another one fits. So this is a bipartite matching. The library that finds one
// doesn't claim that it's right, so each answer comes with evidence, which proved code checks.

part proofs/pairing

import graph { Network }

import ./fits { Fits, Numbers }
import ./lists { is_one_to_one, marks_are_no_more, one_to_one_fits }

// Whether every item of `wanted` can be paired with a different item of `offered` that it fits.
pub fn can_pair_all<E>(
  wanted: [Size],
  offered: [Size],
  fits: fn(Size, Size) -> Bool fails E,
) -> Bool fails E {
  claim every table: Fits {
    if succeeds and table.agrees_with(fits) { result == table.can_pair(wanted, offered) }
  }

  proof plain_cases(wanted, offered)
  if wanted.size > offered.size { return false }
  if wanted is [only] { return offered.any(other => fits(only, other)) }

  var choices = List<List<Size>>()
  for at, item in wanted {
    invariant choices.size == at and every table: Fits {
      if table.agrees_with(fits) { are_choices(table, choices, wanted, offered) }
    }

    // The other items can't use up this many choices, so more wouldn't change the answer.
    found = first_choices(item, offered, wanted.size, fits)
    if found.is_empty() { return false }
    choices.push(found)
  }

  match take propose(choices, offered.size) {
    :paired(picks) if picks_apart(choices, picks, offered.size) => true
    :crowded(crowd) if crowd.lacks_room(choices, offered.size) => {
      proof crowd_cannot_pair(choices, wanted, offered, crowd)
      false
    }
    else => panic("the matching of parallel edges is wrong")
  }
}

// The positions of the offered items that `item` fits, or the first `limit` of them.
fn first_choices<E>(
  item: Size,
  offered: [Size],
  limit: Size,
  fits: fn(Size, Size) -> Bool fails E,
) -> List<Size> fails E {
  claim every table: Fits {
    if succeeds and table.agrees_with(fits) {
      are_first_choices(table, result, item, offered, limit)
    }
  }

  var found = List<Size>()
  for at, other in offered {
    // What's found is just the items so far that fit.
    invariant every choice in found { choice < at and fits(item, offered[choice]) returns true }
    invariant every earlier in 0..at {
      found.has(earlier) or fits(item, offered[earlier]) returns false
    }

    if not fits(item, other) { continue }
    found.push(at)
    if found.size == limit { break }
  }

  found
}

// Either a choice for each item, or a reason why there can't be one.
type Evidence = paired(List<Size>) | crowded(Crowd)

// Some wanted items, and a smaller number of offered ones that include all of their choices.
data Crowd { has_wanted: List<Bool>, has_offered: List<Bool> }

fn propose(choices: [List<Size>], offered_count: Size) -> Evidence {
  if first_free_picks(choices, offered_count) is some(picks) { return :paired(picks) }

  // In this network the wanted items come first, and then the offered ones.
  wanted_count = choices.size
  var ends = List<(Int, Int)>()
  for item, row in choices {
    for choice in row { ends.push((item, wanted_count + choice)) }
  }

  network = Network.from_edges(wanted_count + offered_count, ends)
    else panic("there are too many parallel edges to pair")
  partners = network.maximum_matching()
  var picks = List<Size>()
  for item in 0..wanted_count {
    partner =
      partners[item] else return :crowded(crowd_around(item, choices, partners[wanted_count..]))
    picks.push(Int(partner) - wanted_count)
  }

  :paired(picks)
}

// Gives each item its first choice that's still free. That usually works, and needs no network.
fn first_free_picks(choices: [List<Size>], offered_count: Size) -> List<Size>? {
  var picks = List<Size>(), is_picked = List.filled(offered_count, false)
  for row in choices {
    pick = try row.first_where(choice => not is_picked[choice])
    is_picked[pick] = true
    picks.push(pick)
  }

  picks
}

// Gathers an item that was left over, the items that hold its choices, those that hold theirs, and
// so on. If one of those choices were free, the matching could have been larger.
fn crowd_around(left_over: Size, choices: [List<Size>], holders: [u32?]) -> Crowd {
  var has_wanted = List.filled(choices.size, false), has_offered = List.filled(holders.size, false)
  var waiting: List<Size> = [left_over]
  while waiting.pop() is some(item) {
    decreases waiting.size + has_offered.count(is_in => not is_in)

    has_wanted[item] = true
    for choice in choices[item] {
      if has_offered[choice] { continue }
      has_offered[choice] = true
      if holders[choice] is some(holder) { waiting.push(holder) }
    }
  }

  Crowd { has_wanted, has_offered }
}

// Whether each item has picked one of its choices, and no two have picked the same.
fn picks_apart(choices: [List<Size>], picks: [Size], offered_count: Size) -> Bool {
  claim if result { are_picks(choices, picks, offered_count) }

  if picks.size != choices.size { return false }
  var is_picked = List.filled(offered_count, false)
  for item, pick in picks {
    if not choices[item].has(pick) or is_picked[pick] { return false }
    is_picked[pick] = true
  }

  true
}

// Whether this really is a crowd. A list with a choice for every item may have been cut short.
fn Crowd.lacks_room(self, choices: [List<Size>], offered_count: Size) -> Bool {
  claim if result { @is_crowd(choices, offered_count) }

  if @has_wanted.size != choices.size or @has_offered.size != offered_count { return false }
  for item, row in choices {
    if not @has_wanted[item] { continue }
    if row.size == choices.size or not row.all(choice => @has_offered[choice]) { return false }
  }

  @has_offered.count(is_in => is_in) < @has_wanted.count(is_in => is_in)
}
