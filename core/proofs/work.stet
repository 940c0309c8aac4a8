// Why a search ends: each step lowers a bound on the steps that are left.

part of matcher

// The most steps that one candidate can lead to, with some levels below it. It's tried, then so is
// every target node on the next level, and then it's undone.
spec fn cost(levels_below: Int, node_count: Size) -> Int {
  decreases levels_below

  claim result >= 1

  if levels_below <= 0 { 1 } else { 1 + node_count * cost(levels_below - 1, node_count) + 1 }
}

// Each depth's candidates, and a step to go back from it.
spec fn work(untried: [Candidates], level_count: Int, node_count: Size) -> Int {
  opaque

  claim result >= 0 and (result == 0) == (untried.size == 0)

  top = untried.last() else return 0
  work(untried[..untried.size - 1], level_count, node_count)
    + max(top.end - top.next, 0) * cost(level_count - untried.size, node_count)
    + 1
}

spec fn Matcher.candidate_cost(self) -> Int {
  cost(@plan.levels.size - @untried.size, @target.node_count)
}

// The most steps that all the candidates at a depth can lead to.
pub spec fn Matcher.max_steps_at(self, depth: Int) -> Int {
  claim result >= 0

  @target.node_count * cost(@plan.levels.size - depth - 1, @target.node_count)
}

// Says what it costs to put other candidates in place of the deepest ones.
proof fn replacing_changes_work(before: Matcher, after: Matcher) {
  spec top = before.untried.size - 1

  require after.is_same_search(before), top >= 0, after.untried.size == top + 1
  require after.untried[..top] == before.untried[..top]

  spec had = max(before.untried[top].end - before.untried[top].next, 0)
  spec has = max(after.untried[top].end - after.untried[top].next, 0)

  claim after.max_steps_left() == before.max_steps_left() + (has - had) * before.candidate_cost()
}
