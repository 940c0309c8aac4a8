// The pattern's nodes that are waiting for a place in the order, with the most constrained first.

import ./shape { Shape }

// What decides a node's turn. `placed_links` counts its links to the nodes that have a place.
data Rank { node: Size, placed_links: Size = 0, is_favored: Bool = false, degree: Size }

fn goes_before(a: Rank, b: Rank) -> Bool {
  (a.placed_links, a.is_favored, a.degree, b.node)
    > (b.placed_links, b.is_favored, b.degree, a.node)
}

pub type Queue {
  pub readonly is_placed: List<Bool>,
  ranks: List<Rank>,

  // A heap can't reorder an entry, so it gets a copy of a node's rank each time that changes. A
  // rank only rises, so the older copies come out later, once their node has a place.
  entries: Heap<Rank>,
}
  claim every node, placed in @is_placed { placed or has_entry(@entries.items(), node) }

pub fn Queue.new(pattern: Shape) -> Queue {
  claim result.is_placed == List.filled(pattern.node_count, false)

  var ranks = List<Rank>(), entries = Heap<Rank>()
  for node in 0..pattern.node_count {
    rank = Rank { node, degree: pattern.degree(node) }
    ranks.push(rank)
    entries.push(rank, goes_before)
  }

  Queue { is_placed: List.filled(pattern.node_count, false), ranks, entries }
}

// Gives a node its place, whether or not it's next.
pub fn Queue.place(edit self, node: Size) { @is_placed[node] = true }

// Gives the node with the highest rank its place, if any is still waiting.
pub fn Queue.place_next(edit self) -> Size? {
  claim if result is some(node) {
    (old @is_placed).get(node) == false and @is_placed == (old @is_placed).with_item_at(node, true)
  } else {
    @is_placed == old @is_placed and every placed in @is_placed { placed }
  }

  while @entries.pop(goes_before) is some(entry) {
    decreases @entries.size

    if @is_placed[entry.node] { continue }
    @is_placed[entry.node] = true
    return entry.node
  }

  none
}

// Counts a link to a node from one that has just been placed, which may also favor it for good.
// Nothing else changes a rank, so a node can't become favored without getting a fresh entry.
pub fn Queue.add_link(edit self, node: Size, is_favored: Bool) {
  claim @is_placed == old @is_placed

  if @is_placed[node] { return }
  @ranks[node].placed_links += 1
  if is_favored { @ranks[node].is_favored = true }
  @entries.push(@ranks[node], goes_before)
}

// Terms for claims

spec fn has_entry(entries: [Rank], node: Int) -> Bool {
  any entry in entries { entry.node == node }
}
