test "an item that fits anything leaves the other its only choice" {
  expect can_pair_all([0, 1], [10, 11], (item, other) => item == 0 or other == 10)
}

test "two items can't share their only choice" {
  expect not can_pair_all([0, 1], [10, 11], (_, other) => other == 10)
}

// Bit 4 * item + other of `allowed` says whether they fit.
fn is_allowed(allowed: Int, item: Int, other: Int) -> Bool {
  ((allowed >> (4 * item + other)) & 1) == 1
}

fn can_pair_by_trying(wanted: [Size], offered: [Size], allowed: Int) -> Bool {
  first = wanted.first() else return true
  offered.any(other => {
    rest = offered.filter(each => each != other)
    is_allowed(allowed, first, other) and can_pair_by_trying(wanted[1..], rest, allowed)
  })
}

test "it agrees with trying every pairing, for up to three items and four offers" {
  items: List<Size> = [0, 1, 2, 3]
  wanted = items[..each(0..=3)]
  offered = items[..each(0..=4)]
  for allowed in 0..1 << (4 * wanted.size) {
    answer = can_pair_all(wanted, offered, (item, other) => is_allowed(allowed, item, other))
    expect answer == can_pair_by_trying(wanted, offered, allowed)
  }
}
