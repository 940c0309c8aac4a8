// Finds where a small graph occurs inside a large one.
//
// The calls are in graph.stet for a Graph, search.stet for a Search, distinct.stet for a
// DistinctSearch and symmetries.stet for Symmetries. terms/ is only for claims and proofs.

pub module

part graph, search, distinct, symmetries
part terms/graph, terms/search, terms/distinct, terms/lemmas

import ./core/anchor as anchors { in_place, meets }
import ./core/finder { Finder }
import ./core/fits { Numbers }
import ./core/lists { is_one_to_one }
import ./core/matcher { Matcher }
import ./core/orbits {
  Orbits, allowed_is_first, anchor_is_no_floor, ignored_keep_all, lowest_is_kept,
}
import ./core/order { are_in_order, comes_before, only_one_comes_first, only_one_start }
import ./core/outline
import ./core/plan { Plan }
import ./core/proofs/peers {
  Found, first_follows_no_repeat, first_is_lowest, firsts_are_earliest, has_a_first, is_order_of,
  lowest_is_first,
}
import ./core/proofs/symmetry { anchored_is_repeat }
import ./core/repeats
import ./core/rules
import ./core/shape { Shape, outgoing }
