// Decides whether parallel edges of the pattern can each have a target edge of their own, and
// likewise for a node's neighbors and a candidate's.
//
// Giving each the first edge that fits isn't enough: a pattern edge that fits anything could take
// the only edge that another one fits. So this is a bipartite matching, by Hopcroft and Karp's
// method. A list of the pairs that fit could be the square of the graphs' size, so none is kept,
// and the predicate is asked again instead.
//
// An *item* is a position in `wanted`, and an *offer* is a position in `offered`. In a *chain*, an
// unpaired item takes an offer, whose holder takes another, and so on until one takes a free offer.

part proofs/pairing

import ./fits { Fits, Numbers }
import ./lists { are_different, filtered_range, is_one_to_one, one_to_one_fits }

type Pairing {
  wanted: [Size],
  offered: [Size],

  // The offer that each item holds, and the item that holds each offer.
  picks: List<Size?>,
  holders: List<Size?>,
}
  claim @picks.size == @wanted.size and @holders.size == @offered.size
  claim are_mirrored(@picks, @holders) and are_mirrored(@holders, @picks)

// One item of a chain, and the offer that it takes.
data Move { item: Size, offer: Size }

// When a chain may take an offer: never, after just so many moves, or at any time.
type Gate = closed | open_after(Size) | open

fn Gate.is_open_after(self, moves: Size) -> Bool { self is :open or self == :open_after(moves) }

// Whether every item of `wanted` can be paired with a different item of `offered` that it fits.
pub fn can_pair_all<E>(
  wanted: [Size],
  offered: [Size],
  fits: fn(Size, Size) -> Bool fails E,
) -> Bool fails E {
  claim every table: Fits {
    if succeeds and table.agrees_with(fits) { result == table.can_pair(wanted, offered) }
  }

  proof plain_cases(wanted, offered)
  if wanted.size > offered.size { return false }
  if wanted is [only] { return offered.any(other => fits(only, other)) }
  if fit_in_order(wanted, offered, fits) { return true }

  var pairing = Pairing {
    wanted,
    offered,
    picks: List<Size?>.filled(wanted.size, none),
    holders: List<Size?>.filled(offered.size, none),
  }

  if not pairing.take_free_offers(fits) { return false }
  while pairing.picks.find_where(pick => pick is none) is some(left_over) {
    invariant every table: Fits {
      if table.agrees_with(fits) { pairing.is_sound(table) }
    }

    decreases pairing.unpaired_count()

    if pairing.pair_by_shortest_chains(fits) { continue }

    // The shortest chains only save time. It takes a search of them all to say no.
    var gates = List.filled(offered.size, Gate.open)
    chain = pairing.find_chain(left_over, edit gates, fits) else return false
    pairing.follow(chain)
  }

  proof whole_pairing(pairing)
  true
}

// Whether each item fits the offer at its own position. That's common, and takes no memory to see.
fn fit_in_order<E>(wanted: [Size], offered: [Size], fits: fn(Size, Size) -> Bool fails E) -> Bool
    fails E {
  claim every table: Fits {
    if succeeds and result and table.agrees_with(fits) {
      table.is_pairing(wanted, offered, Numbers { items: range_list(0, wanted.size) }.items)
    }
  }

  for at, item in wanted {
    if not fits(item, offered[at]) { return false }
  }

  true
}

// Gives each item the first free offer that it fits, which usually pairs them all. It returns false
// if an item fits no offer at all.
fn Pairing.take_free_offers<E>(edit self, fits: fn(Size, Size) -> Bool fails E) -> Bool fails E {
  require @picks.all(pick => pick is none)

  claim @wanted == old @wanted and @offered == old @offered
  claim every table: Fits {
    if succeeds and table.agrees_with(fits) {
      if result { @is_sound(table) } else { not table.can_pair(@wanted, @offered) }
    }
  }

  var first_free = 0
  for item in 0..@wanted.size {
    invariant every later in item..@picks.size { @picks[later] is none }
    invariant every table: Fits {
      if table.agrees_with(fits) { @is_sound(table) }
    }

    while first_free < @holders.size and @holders[first_free] is not none { first_free += 1 }
    if @first_fit(item, first_free, offer => @holders[offer] is none, fits) is some(offer) {
      @give(item, offer)
    } else if not @offered.any(other => fits(@wanted[item], other)) {
      return false
    }
  }

  true
}

// One round, which pairs as many items as it can by chains that share no offer and take no detour.
// It returns whether it paired any. There are at most about 2√n rounds for n items.
fn Pairing.pair_by_shortest_chains<E>(edit self, fits: fn(Size, Size) -> Bool fails E) -> Bool
    fails E {
  claim @wanted == old @wanted and @offered == old @offered
  claim if succeeds {
    if result { @unpaired_count() < (old self).unpaired_count() } else { @picks == old @picks }
  }

  claim every table: Fits {
    if table.agrees_with(fits) and (old self).is_sound(table) { @is_sound(table) }
  }

  var gates = @shortest_ways(fits), has_paired = false
  for item in 0..@wanted.size {
    if @picks[item] is none and @find_chain(item, edit gates, fits) is some(chain) {
      @follow(chain)
      has_paired = true
    }
  }

  has_paired
}

// Opens each offer only after the fewest moves that can lead to it.
fn Pairing.shortest_ways<E>(self, fits: fn(Size, Size) -> Bool fails E) -> List<Gate> fails E {
  claim if succeeds { result.size == @offered.size }

  var gates = List.filled(@offered.size, Gate.closed), movers = List<Size>()
  for item, pick in @picks {
    if pick is none { movers.push(item) }
  }

  for moves in 0..@wanted.size {
    var displaced = List<Size>()
    for item in movers {
      for offer, other in @offered {
        if gates[offer] is not :closed or not fits(@wanted[item], other) { continue }
        gates[offer] = :open_after(moves)
        if @holders[offer] is some(holder) { displaced.push(holder) }
      }
    }

    movers = displaced
  }

  gates
}

// Looks for a chain from an unpaired item, and closes each offer that it tries.
fn Pairing.find_chain<E>(
  self,
  first: Size,
  edit gates: [Gate],
  fits: fn(Size, Size) -> Bool fails E,
) -> List<Move>? fails E {
  require first < @wanted.size, @picks[first] is none, gates.size == @offered.size

  claim if succeeds and result is some(chain) { @is_chain(chain, none) }
  claim every table: Fits {
    if succeeds and table.agrees_with(fits) and result is some(chain) { @allows_all(table, chain) }
  }

  // If every offer was open, then there's no other way to pair them all.
  claim every table: Fits {
    if succeeds and table.agrees_with(fits) and result is none and are_open(old gates) {
      not table.can_pair(@wanted, @offered)
    }
  }

  var chain = List<Move>(), item = first, from: Size = 0
  loop {
    invariant item < @wanted.size
      and @is_chain(chain, item)
      and first == if chain.is_empty() { item } else { chain[0].item }
    invariant every move in chain { gates[move.offer] is :closed }

    invariant if are_open(old gates) {
      every offer, gate in gates {
        gate is :open or (gate is :closed and @holders[offer] is not none)
      }
    }

    // An item has no open offer left before the one that it has got to.
    invariant every table: Fits {
      if table.agrees_with(fits) and are_open(old gates) {
        @has_tried(table, gates, item, from)
          and (every move in chain { @has_tried(table, gates, move.item, move.offer + 1) })
          and every offer, gate in gates {
            if gate is :closed and @holders[offer] is some(holder) {
              @has_tried(table, gates, holder, @offered.size)
                or any move in chain { move.offer == offer }
            }
          }
      }
    }

    decreases 2 * gates.count(gate => gate is not :closed) + chain.size

    if @first_fit(item, from, offer => gates[offer].is_open_after(chain.size), fits)
        is some(offer) {
      gates[offer] = :closed
      chain.push(Move { item, offer })
      item = @holders[offer] else return chain
      from = 0
    } else if chain.pop() is some(last) {
      item = last.item
      from = last.offer + 1
    } else {
      proof dead_end(self, first, gates)
      return none
    }
  }
}

// Makes a chain's moves, which pairs one more item.
fn Pairing.follow(edit self, chain: [Move]) {
  claim @wanted == old @wanted and @offered == old @offered
  claim if (old self).is_chain(chain, none) { @unpaired_count() < (old self).unpaired_count() }
  claim every table: Fits {
    if (old self).is_sound(table) and (old self).allows_all(table, chain) { @is_sound(table) }
  }

  for at, move in chain {
    invariant if (old self).is_chain(chain, none) {
      (every later in at..chain.size {
        @holders[chain[later].offer] == (old @holders)[chain[later].offer]
      }) and @unpaired_count() == (old self).unpaired_count() - Int(at == chain.size)
    }

    @give(move.item, move.offer)
  }
}

// The first offer, starting at `from`, that's open and that the item fits.
fn Pairing.first_fit<E>(
  self,
  item: Size,
  from: Size,
  is_open: pure fn(Size) -> Bool,
  fits: fn(Size, Size) -> Bool fails E,
) -> Size? fails E {
  require item < @wanted.size

  claim if succeeds and result is some(offer) { from <= offer < @offered.size and is_open(offer) }
  claim every table: Fits {
    if succeeds and table.agrees_with(fits) {
      (every earlier in from..(result else @offered.size) {
        not (is_open(earlier) and @allows(table, item, earlier))
      }) and if result is some(offer) { @allows(table, item, offer) }
    }
  }

  for offer in from..@offered.size {
    if is_open(offer) and fits(@wanted[item], @offered[offer]) { return offer }
  }

  none
}

// Gives an offer to an unpaired item. Whoever held it is left unpaired.
fn Pairing.give(edit self, item: Size, offer: Size) {
  require @picks[item] is none

  if @holders[offer] is some(holder) { @picks[holder] = none }
  @picks[item] = offer
  @holders[offer] = item
}
