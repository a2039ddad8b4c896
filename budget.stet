// Spends a budget of rules on the candidates that gain the most together.
//
// A rule below another would catch nothing new, so the chosen nodes never overlap. Children come
// before their parents, so taking a node leaves just the candidates that end before it starts:
//
//     best(rules, count) = max(best(rules, count - 1), best(rules - 1, earlier) + gain)
//
// where `count` is how many of the first candidates may be used, and `earlier` and `gain` belong to
// the last of them. That table is filled a row at a time, one row for each rule. Only the latest
// row is kept, with a bit for each cell of the others that says whether its candidate was taken.

part proofs/budget/what_cells_hold

import bitset { BitSet }
import ./candidates { Candidate, are_in_order }

pub data Plan {
  // The best gain with 0, 1, 2 … rules. It ends at the last rule within the limit that adds to it.
  gains: List<Int>,
  // The candidates that make the last of those gains, from left to right.
  chosen: List<Candidate>,
}

// The table has a column for each candidate. `earlier` counts those that end before it starts.
data Column { earlier: Size, gain: Int }

// The table, for at most `rules` of the first `count` candidates.
pub spec fn best(candidates: [Candidate], rules: Int, count: Int) -> Int {
  claim result >= 0
  decreases count

  if rules <= 0 or count <= 0 or count > candidates.size { return 0 }
  last = candidates[count - 1]
  earlier = ended_by(candidates[..count - 1], last.node.start)
  max(best(candidates, rules, count - 1), best(candidates, rules - 1, earlier) + last.gain)
}

// How many of the candidates end at or before a position.
pub spec fn ended_by(candidates: [Candidate], position: Int) -> Int {
  claim 0 <= result <= candidates.size

  candidates.count(candidate => candidate.node.end <= position)
}

// Whether each candidate lies wholly to the left of the later ones.
pub spec fn are_apart(chosen: [Candidate]) -> Bool {
  every j in 0..chosen.size {
    every i in 0..j { chosen[i].node.end <= chosen[j].node.start }
  }
}

// Whether a rule gains more than each narrower candidate inside it.
pub spec fn beats_its_parts(candidates: [Candidate], rule: Candidate) -> Bool {
  opaque

  every other in candidates {
    is_inside = rule.node.start <= other.node.start and other.node.end <= rule.node.end
    is_narrower = rule.node.start < other.node.start or other.node.end < rule.node.end
    if is_inside and is_narrower { other.gain < rule.gain }
  }
}

pub spec fn is_best_plan(candidates: [Candidate], limit: Int, plan: Plan) -> Bool {
  useful = plan.gains.size - 1
  plan.chosen.size <= useful <= limit
    and (every rules in 0..limit + 1 {
      plan.gains[min(rules, useful)] == best(candidates, rules, candidates.size)
    })
    and (every rules in 0..useful { plan.gains[rules] < plan.gains[useful] })
    and (every rule in plan.chosen { candidates.has(rule) and beats_its_parts(candidates, rule) })
    and are_apart(plan.chosen)
    and plan.chosen.sum(rule => rule.gain) == plan.gains[useful]
}

// `most_gain` is a gain that no plan within the limit can beat.
internal fn best_plan(candidates: [Candidate], limit: Int, most_gain: Int) -> Plan {
  proved require are_in_order(candidates), limit >= 0
  proved require best(candidates, limit, candidates.size) <= most_gain
  proved require best(candidates, candidates.size, candidates.size) <= Int.max_value()
  claim is_best_plan(candidates, limit, result)
  claim result.chosen == fewest_picked(candidates, limit)

  columns = columns_of(candidates)
  proof {
    cell_is_best(candidates, columns, columns.size, columns.size)
    enough_rules_are_unlimited(columns, columns.size, columns.size)
  }

  // Reaching this ends the search, however large the limit is. A rule that gains nothing doesn't,
  // since it may take several narrow rules together to beat one wide one.
  ceiling = min(peak_of(columns).gain, most_gain)

  var row = List.filled(columns.size + 1, 0), previous = List.filled(columns.size + 1, 0)
  var gains: List<Int> = [0], taken = List<BitSet>(), useful: Size = 0
  while taken.size < limit and row[columns.size] < ceiling {
    invariant useful <= taken.size <= limit and gains.size == taken.size + 1

    // The row is always the table's, for as many rules as have been tried.
    invariant is_row(columns, taken.size, row), previous.size == row.size
    invariant every rules in 0..taken.size { are_taken(columns, rules + 1, taken[rules]) }
    invariant every rules in 0..gains.size { gains[rules] == cell(columns, rules, columns.size) }
    invariant every rules in 0..useful { gains[rules] < gains[useful] }
    invariant every rules in useful..gains.size { gains[rules] == gains[useful] }

    proof more_rules_gain_no_less(columns, taken.size, taken.size + 1, columns.size)
    swap(edit row, edit previous)
    taken.push(fill_row(columns, previous, edit row, proof_only(taken.size + 1)))
    gains.push(row[columns.size])
    if row[columns.size] > gains[useful] { useful = taken.size }
  }

  prove every rules in 0..limit + 1 {
    gains[min(rules, useful)] == best(candidates, rules, candidates.size)
  } by {
    if rules > taken.size {
      more_rules_gain_no_less(columns, taken.size, rules, columns.size)
      more_rules_gain_no_less(columns, rules, limit, columns.size)
    }
  }

  proof idle_rules_are_dropped(candidates, useful, limit)
  gains.truncate(useful + 1)
  Plan { gains, chosen: trace_back(candidates, columns, taken[..useful]) }
}

// Returns the fewest rules that have the best gain with any number.
internal fn rules_needed(candidates: [Candidate]) -> Int {
  proved require are_in_order(candidates)
  proved require best(candidates, candidates.size, candidates.size) <= Int.max_value()

  columns = columns_of(candidates)
  proof {
    cell_is_best(candidates, columns, columns.size, columns.size)
    enough_rules_are_unlimited(columns, columns.size, columns.size)
  }

  peak_of(columns).rules
}

fn columns_of(candidates: [Candidate]) -> List<Column> {
  proved require are_in_order(candidates)
  claim are_columns_of(candidates, result), look_back(result)

  candidates.map(candidate => {
    earlier = candidates.partition_point(other => other.node.end <= candidate.node.start)
    Column { earlier, gain: candidate.gain }
  })
}

// The best gain with any number of rules, and the fewest rules that make it.
data Peak { gain: Int, rules: Int }

fn peak_of(columns: [Column]) -> Peak {
  proved require look_back(columns), unlimited(columns, columns.size) <= Int.max_value()
  claim every rules: Int { cell(columns, rules, columns.size) <= result.gain }

  // These are for the first 0, 1, 2 … columns.
  var peaks = List.filled(columns.size + 1, Peak { gain: 0, rules: 0 })
  for at, column in columns {
    invariant every count in 0..at + 1 {
      peaks[count].gain == unlimited(columns, count) and 0 <= peaks[count].rules <= count
    }

    proof unlimited_grows(columns, at + 1, columns.size)
    without = peaks[at]
    earlier = peaks[column.earlier]
    with_it = Peak { gain: earlier.gain + column.gain, rules: earlier.rules + 1 }
    is_better = with_it.gain > without.gain
      or (with_it.gain == without.gain and with_it.rules < without.rules)
    peaks[at + 1] = if is_better { with_it } else { without }
  }

  prove every rules: Int {
    cell(columns, rules, columns.size) <= unlimited(columns, columns.size)
  } by {
    no_cell_beats_unlimited(columns, rules, columns.size)
  }

  peaks[columns.size]
}

// Fills the row for one more rule than `previous` had, and returns the candidates that it takes.
fn fill_row(columns: [Column], previous: [Int], edit row: [Int], rules: ProofOnly<Int>) -> BitSet {
  proved require look_back(columns),
    rules >= 1,
    is_row(columns, rules - 1, previous),
    row.size == previous.size
  proved require unlimited(columns, columns.size) <= Int.max_value()
  claim is_row(columns, rules, row), are_taken(columns, rules, result)

  var taken = BitSet.new(), most = 0
  row[0] = 0
  for at, column in columns {
    invariant most == cell(columns, rules, at)
    invariant every count in 0..at + 1 { row[count] == cell(columns, rules, count) }
    invariant every i in 0..columns.size {
      taken.has(i) == (i < at and cell(columns, rules, i + 1) > cell(columns, rules, i))
    }

    proof {
      no_cell_beats_unlimited(columns, rules, at + 1)
      unlimited_grows(columns, at + 1, columns.size)
    }

    // A tie leaves the candidate out, so a node has to beat its children to be taken.
    with_it = previous[column.earlier] + column.gain
    if with_it > most {
      most = with_it
      taken.add(at)
    }

    row[at + 1] = most
  }

  taken
}

// Follows the table back from its last cell, and returns the candidates that were taken.
fn trace_back(candidates: [Candidate], columns: [Column], taken: [BitSet]) -> List<Candidate> {
  proved require are_in_order(candidates), are_columns_of(candidates, columns), look_back(columns)
  proved require every rules in 0..taken.size { are_taken(columns, rules + 1, taken[rules]) }
  claim result.size <= taken.size, are_apart(result), every rule in result { candidates.has(rule) }
  claim result.sum(rule => rule.gain) == cell(columns, taken.size, columns.size)
  claim every rule in result { beats_its_parts(candidates, rule) }
  claim result == picked(candidates, taken.size, columns.size)

  var chosen = List<Candidate>(), rules = taken.size, count = columns.size
  while rules > 0 and count > 0 {
    invariant chosen.sum(rule => rule.gain) + cell(columns, rules, count)
      == cell(columns, taken.size, columns.size)
    invariant every rule in chosen {
      every i in 0..count { candidates[i].node.end <= rule.node.start }
    }

    invariant picked(candidates, rules, count) + chosen.reversed()
      == picked(candidates, taken.size, columns.size)

    proof picks_by_its_cell(candidates, columns, rules, count)
    count -= 1
    if taken[rules - 1].has(count) {
      proof taken_beats_its_parts(candidates, columns, rules, count)
      chosen.push(candidates[count])
      count = columns[count].earlier
      rules -= 1
    }
  }

  chosen.reverse()
  chosen
}
