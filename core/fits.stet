// A predicate's answers, written out as a table. The rules are stated for a table, which stays the
// same from one call to the next, and hold for any predicate that agrees with it. Only proofs use
// it.

import ./lists { is_one_to_one }

// There's a row for each node or edge of the pattern, and a column for each of the target's.
pub spec data Fits { rows: List<List<Bool>> }

pub spec fn Fits.has(self, wanted: Int, offered: Int) -> Bool {
  opaque

  0 <= wanted < @rows.size and 0 <= offered < @rows[wanted].size and @rows[wanted][offered]
}

// Whether each answer that the predicate gives is the table's. It may fail to give one.
pub spec fn Fits.agrees_with<E>(self, fits: fn(Size, Size) -> Bool fails E) -> Bool {
  every wanted: Size, offered: Size {
    if fits(wanted, offered) returns answer { answer == @has(wanted, offered) }
  }
}

// Whether each wanted item has a different offered one that it fits, whose position is in `picks`.
pub spec fn Fits.is_pairing(self, wanted: [Int], offered: [Int], picks: [Int]) -> Bool {
  is_one_to_one(picks, wanted.size, offered.size)
    and every at, pick in picks { @has(wanted[at], offered[pick]) }
}

// An `any` over this covers lists of every size.
pub spec data Numbers { items: List<Int> }

pub spec fn Fits.can_pair(self, wanted: [Int], offered: [Int]) -> Bool {
  any picks: Numbers { @is_pairing(wanted, offered, picks.items) }
}

// Whether the first `size` rows are the same, in their first `width` columns, wherever `equal`
// pairs them.
pub spec fn Fits.is_alike_for(self, equal: Fits, size: Int, width: Int) -> Bool {
  every a in 0..size, b in 0..size, offered in 0..width {
    if equal.has(a, b) and @has(b, offered) { @has(a, offered) }
  }
}

// Whether it's reflexive, symmetric and transitive on the numbers below `size`.
pub spec fn Fits.is_equivalence(self, size: Int) -> Bool {
  (every a in 0..size { @has(a, a) })
    and (every a in 0..size, b in 0..size { @has(a, b) == @has(b, a) })
    and @is_alike_for(self, size, size)
}
