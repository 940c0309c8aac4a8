// Why evidence that passes its check settles whether there's a pairing.

part of pairing

// Whether `item` fits each of the choices, and nothing else unless there are `limit` of them.
spec fn are_first_choices(
  table: Fits,
  found: [Int],
  item: Int,
  offered: [Int],
  limit: Int,
) -> Bool {
  (every at in found { 0 <= at < offered.size and table.has(item, offered[at]) })
    and (found.size == limit
      or every at, other in offered { not table.has(item, other) or found.has(at) })
}

spec fn are_choices(table: Fits, choices: [List<Size>], wanted: [Int], offered: [Int]) -> Bool {
  choices.size <= wanted.size and every at, found in choices {
    are_first_choices(table, found, wanted[at], offered, wanted.size)
  }
}

spec fn are_picks(choices: [List<Size>], picks: [Int], offered_count: Int) -> Bool {
  is_one_to_one(picks, choices.size, offered_count)
    and every item, pick in picks { choices[item].has(pick) }
}

spec fn Crowd.is_crowd(self, choices: [List<Size>], offered_count: Int) -> Bool {
  @has_wanted.size == choices.size
    and @has_offered.size == offered_count
    and @has_offered.count(is_in => is_in) < @has_wanted.count(is_in => is_in)
    and every item, row in choices {
      if @has_wanted[item] {
        row.size != choices.size
          and every choice in row { choice < offered_count and @has_offered[choice] }
      }
    }
}

proof fn plain_cases(wanted: [Int], offered: [Int]) {
  claim every table: Fits {
    if table.can_pair(wanted, offered) { wanted.size <= offered.size }
  } by {
    prove every picks: Numbers {
      if is_one_to_one(picks.items, wanted.size, offered.size) { wanted.size <= offered.size }
    } by {
      one_to_one_fits(picks.items, wanted.size, offered.size)
    }
  }

  claim every table: Fits, at, other in offered {
    if wanted.size == 1 and table.has(wanted[0], other) { table.can_pair(wanted, offered) }
  } by {
    prove table.is_pairing(wanted, offered, Numbers { items: [at] }.items)
  }
}

proof fn crowd_cannot_pair(choices: [List<Size>], wanted: [Int], offered: [Int], crowd: Crowd) {
  require choices.size == wanted.size, crowd.is_crowd(choices, offered.size)

  claim every table: Fits, picks: Numbers {
    if are_choices(table, choices, wanted, offered) {
      not table.is_pairing(wanted, offered, picks.items)
    }
  } by {
    marks_are_no_more(crowd.has_wanted, crowd.has_offered, picks.items)
  }
}
