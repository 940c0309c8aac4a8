// VF2's look-ahead. The *frontier*, which VF2 calls the terminal set, is the unmatched nodes that
// have a matched neighbor. An embedding takes the pattern's frontier into the target's, so a
// candidate with too few neighbors there can be dropped before any of them is tried.

import ./shape { Shape }

pub type Frontier {
  matched_neighbors: List<Size>,

  // A node of a higher degree is a *hub*. Going through a hub's neighbors each time that it's tried
  // can cost far more than looking ahead saves, so the frontier leaves them out.
  max_degree: Size,
  matched_hubs: Size = 0,
}

// How many of a node's unmatched neighbors, on one side, are inside the frontier and outside it.
pub data Outlook { inside: Size, outside: Size }

pub fn Frontier.new(shape: Shape, max_degree: Size) -> Frontier {
  Frontier { matched_neighbors: List<Size>.filled(shape.node_count, 0), max_degree }
}

pub fn Frontier.add_match(edit self, shape: Shape, node: Size) {
  if @is_hub(shape, node) {
    @matched_hubs += 1
  } else {
    for neighbor in shape.all_neighbors(node) { @matched_neighbors[neighbor] += 1 }
  }
}

pub fn Frontier.remove_match(edit self, shape: Shape, node: Size) {
  if @is_hub(shape, node) {
    @matched_hubs -= 1
  } else {
    for neighbor in shape.all_neighbors(node) { @matched_neighbors[neighbor] -= 1 }
  }
}

fn Frontier.is_hub(self, shape: Shape, node: Size) -> Bool { shape.degree(node) > @max_degree }

// Whether a node's outlook would be both right and quick to count.
pub fn Frontier.can_see_from(self, shape: Shape, node: Size) -> Bool {
  @matched_hubs == 0 and not @is_hub(shape, node)
}

pub fn Frontier.outlook(self, shape: Shape, node: Size, side: Size, is_matched: [Bool]) -> Outlook {
  var inside = 0, outside = 0
  for neighbor in shape.neighbors_on(node, side) {
    if neighbor == node or is_matched[neighbor] { continue }
    if @matched_neighbors[neighbor] > 0 { inside += 1 } else { outside += 1 }
  }

  Outlook { inside, outside }
}

// Whether a candidate with this outlook has room for the neighbors of a pattern node. Unless the
// match is induced, a node outside the pattern's frontier may land inside the target's.
pub fn Outlook.has_room_for(self, needed: Outlook, is_induced: Bool) -> Bool {
  spare = if is_induced { 0 } else { @inside - needed.inside }
  @inside >= needed.inside and @outside + spare >= needed.outside
}
