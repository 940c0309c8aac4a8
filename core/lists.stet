// Terms and lemmas about lists of numbers. Only proofs use them.

pub spec fn are_different(items: [Int]) -> Bool {
  every b in 0..items.size {
    every a in 0..b { items[a] != items[b] }
  }
}

pub spec fn is_rising(items: [Int]) -> Bool {
  every b in 0..items.size {
    every a in 0..b { items[a] < items[b] }
  }
}

// Whether each of `size` things has an image of its own, which is a number below `limit`.
pub spec fn is_one_to_one(images: [Int], size: Int, limit: Int) -> Bool {
  images.size == size and are_different(images) and every image in images { 0 <= image < limit }
}

// Whether there's a mark for each number below `size`, which says whether it's among the items.
pub spec fn are_marks(marks: [Bool], items: [Int], size: Int) -> Bool {
  marks.size == size and every item, is_marked in marks { is_marked == items.has(item) }
}

pub proof fn rising_lists_are_equal(a: [Int], b: [Int]) {
  require is_rising(a), is_rising(b)
  require every item in a { b.has(item) }
  require every item in b { a.has(item) }

  claim a == b
}

pub proof fn filtered_range(size: Int, is_kept: fn(Int) -> Bool) {
  spec kept = range_list(0, size).filter(is_kept)

  claim is_rising(kept)
  claim every item in kept { 0 <= item < size and is_kept(item) }
  claim every item in 0..size { not is_kept(item) or kept.has(item) }

  if size > 0 { filtered_range(size - 1, is_kept) }
}

// Counting

pub proof fn one_to_one_fits(images: [Int], size: Int, limit: Int) {
  require is_one_to_one(images, size, limit), limit >= 0

  claim size <= limit

  pigeonhole_in_range(images, image => image, 0, limit)
}

// If each weight is carried to one of its own that's no smaller, the total doesn't fall.
pub proof fn weights_are_no_more(small: [Int], large: [Int], images: [Int]) {
  require is_one_to_one(images, small.size, large.size), every weight in large { weight >= 0 }
  require every at, weight in small { weight <= large[images[at]] }
  decreases small.size

  claim small.sum() <= large.sum()

  if small.size > 0 {
    last = small.size - 1
    weights_are_no_more(small[..last], large.with_item_at(images[last], 0), images[..last])
  }
}

pub proof fn marks_are_no_more(small: [Bool], large: [Bool], images: [Int]) {
  require is_one_to_one(images, small.size, large.size)
  require every at, is_marked in small { not is_marked or large[images[at]] }

  claim small.count(is_marked => is_marked) <= large.count(is_marked => is_marked)

  weights_are_no_more(small.map(mark => Int(mark)), large.map(mark => Int(mark)), images)
}
