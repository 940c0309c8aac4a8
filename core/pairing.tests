import random

test "an item that fits anything leaves the other its only choice" {
  expect can_pair_all([0, 1], [10, 11], (item, other) => item == 0 or other == 10)
}

test "two items can't share their only choice" {
  expect not can_pair_all([0, 1], [10, 11], (_, other) => other == 10)
}

// Bit 4 * item + other of `allowed` says whether they fit.
fn is_allowed(allowed: Int, item: Int, other: Int) -> Bool {
  ((allowed >> (4 * item + other)) & 1) == 1
}

fn can_pair_by_trying(wanted: [Size], offered: [Size], fits: fn(Size, Size) -> Bool) -> Bool {
  first = wanted.first() else return true
  offered.any(other => {
    rest = offered.filter(each => each != other)
    fits(first, other) and can_pair_by_trying(wanted[1..], rest, fits)
  })
}

test "can_pair_all agrees with trying every pairing, for up to three items and four offers" {
  items: List<Size> = [0, 1, 2, 3]
  wanted = items[..each(0..=3)]
  offered = items[..each(0..=4)]
  for allowed in 0..1 << (4 * wanted.size) {
    answer = can_pair_all(wanted, offered, (item, other) => is_allowed(allowed, item, other))
    expect answer
      == can_pair_by_trying(wanted, offered, (item, other) => is_allowed(allowed, item, other))
  }
}

test "can_pair_all is right on larger lists, where a crowd can take several rounds to gather" (
  seed: u64,
) {
  var rng = random.new(seed)
  wanted: List<Size> = List.filled_by(rng.between(4, 6), item => item)
  offered: List<Size> = List.filled_by(rng.between(wanted.size, 8), other => other)
  density = rng.float()
  allowed = List.filled_by(8 * 8, _ => rng.chance(density))
  expect can_pair_all(wanted, offered, (item, other) => allowed[8 * item + other])
    == can_pair_by_trying(wanted, offered, (item, other) => allowed[8 * item + other])
}

test "one item can make 499 others move up, if there's room at the end" {
  items: List<Size> = List.filled_by(500, item => item)
  last_offer = each(498, 499)
  can_pair = can_pair_all(items, items, (item, other) => {
    if item == 499 { other == 0 } else { item <= other <= min(item + 1, last_offer) }
  })

  expect can_pair == (last_offer == 499)
}

test "an item stops looking once it has a free offer" {
  offered: List<Size> = List.filled_by(1000, other => other)
  var asked = 0
  can_pair = can_pair_all([0, 1, 2], offered, (_, _) => {
    asked += 1
    true
  })

  expect can_pair and asked == 3
}

test "the pairing takes few rounds, even if the first free offers are the worst ones" {
  // Half of the items are left over. With detours, it would ask about each pair some 250 times.
  items: List<Size> = List.filled_by(1000, item => item)
  var asked = 0
  can_pair = can_pair_all(items, items.reversed(), (item, other) => {
    asked += 1
    item <= other
  })

  expect can_pair and asked <= 5 * 1000 * 1000
}

test "a predicate that changes its mind still gets an answer" (seed: u64) {
  var rng = random.new(seed)
  items: List<Size> = List.filled_by(rng.between(2, 12), item => item)
  density = rng.float()
  var has_fitted = List.filled(items.size, false)
  can_pair = can_pair_all(items, items, (item, _) => {
    fits = rng.chance(density)
    if fits { has_fitted[item] = true }
    fits
  })

  expect not can_pair or not has_fitted.has(false)
}
