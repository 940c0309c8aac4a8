// Why following chains settles whether there's a pairing.

part of pairing

// Whether each link from one side has a link back from the other.
spec fn are_mirrored(links: [Size?], links_back: [Size?]) -> Bool {
  every at, link in links {
    if link is some(other) { other < links_back.size and links_back[other] == at }
  }
}

spec fn Pairing.allows(self, table: Fits, item: Int, offer: Int) -> Bool {
  0 <= item < @wanted.size
    and 0 <= offer < @offered.size
    and table.has(@wanted[item], @offered[offer])
}

// Whether each item fits the offer that it holds.
spec fn Pairing.is_sound(self, table: Fits) -> Bool {
  every item, pick in @picks {
    if pick is some(offer) { @allows(table, item, offer) }
  }
}

spec fn Pairing.unpaired_count(self) -> Int { @picks.count(pick => pick is none) }

spec fn Pairing.allows_all(self, table: Fits, chain: [Move]) -> Bool {
  every move in chain { @allows(table, move.item, move.offer) }
}

// Whether the moves take different offers, and each displaces the next one's item. The last
// displaces `left`, which is none if its offer is free.
spec fn Pairing.is_chain(self, chain: [Move], left: Int?) -> Bool {
  (chain.size > 0 or left is not none)
    and chain.all_distinct(move => move.offer)
    and every at, move in chain {
      move.item < @wanted.size
        and move.offer < @holders.size
        and if at + 1 < chain.size {
          @holders[move.offer] == chain[at + 1].item
        } else {
          @holders[move.offer] == left
        }
    }
}

spec fn are_open(gates: [Gate]) -> Bool {
  every gate in gates { gate is :open }
}

// Whether each offer before `end` that the item fits is closed.
spec fn Pairing.has_tried(self, table: Fits, gates: [Gate], item: Int, end: Int) -> Bool {
  every offer, gate in gates {
    if offer < end and @allows(table, item, offer) { gate is :closed }
  }
}

// Whether the closed offers are all held, and neither their holders nor `first` fit any other.
spec fn Pairing.is_dead_end(self, table: Fits, first: Int, gates: [Gate]) -> Bool {
  @has_tried(table, gates, first, @offered.size) and every offer, gate in gates {
    if gate is :closed {
      offer < @holders.size
        and @holders[offer] is some(holder)
        and @has_tried(table, gates, holder, @offered.size)
    }
  }
}

// Those items outnumber their offers by one.
proof fn dead_end(pairing: Pairing, first: Size, gates: [Gate]) {
  require first < pairing.wanted.size,
    pairing.picks[first] is none,
    gates.size == pairing.offered.size

  claim every table: Fits, picks: Numbers {
    if pairing.is_dead_end(table, first, gates) {
      not table.is_pairing(pairing.wanted, pairing.offered, picks.items)
    }
  } by {
    if table.is_pairing(pairing.wanted, pairing.offered, picks.items) {
      spec closed = range_list(0, gates.size).filter(offer => gates.get(offer) is some(:closed))
      filtered_range(gates.size, offer => gates.get(offer) is some(:closed))

      spec items = closed.map(offer => Int(pairing.holders[offer] else 0)) + [first]
      prove every at, offer in closed {
        pairing.holders[offer] == items[at] and pairing.picks[items[at]] == offer
      }

      spec offers = items.map(item => picks.items[item])

      // A pairing would give each of them a closed offer of its own.
      prove are_different(offers) and every offer in offers { closed.has(offer) }
      pigeonhole(offers, offer => offer, closed)
    }
  }
}

proof fn plain_cases(wanted: [Int], offered: [Int]) {
  claim every table: Fits {
    if table.can_pair(wanted, offered) { wanted.size <= offered.size }
  } by {
    prove every picks: Numbers {
      if is_one_to_one(picks.items, wanted.size, offered.size) { wanted.size <= offered.size }
    } by {
      one_to_one_fits(picks.items, wanted.size, offered.size)
    }
  }

  claim every table: Fits, at, other in offered {
    if wanted.size == 1 and table.has(wanted[0], other) { table.can_pair(wanted, offered) }
  } by {
    prove table.is_pairing(wanted, offered, Numbers { items: [at] }.items)
  }
}

proof fn whole_pairing(pairing: Pairing) {
  require every pick in pairing.picks { pick is not none }

  claim every table: Fits {
    if pairing.is_sound(table) { table.can_pair(pairing.wanted, pairing.offered) }
  } by {
    prove table.is_pairing(
      pairing.wanted,
      pairing.offered,
      Numbers { items: pairing.picks.map(pick => pick else 0) }.items,
    )
  }
}
