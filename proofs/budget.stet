// What the table's cells hold, and how they compare.

part of budget

spec fn are_steps_of(candidates: [Candidate], steps: [Step]) -> Bool {
  steps.size == candidates.size and every at, step in steps {
    step.gain == candidates[at].gain
      and is_boundary(candidates, candidates[at].node.start, step.earlier)
  }
}

// Whether just the first `count` candidates end at or before a position.
spec fn is_boundary(candidates: [Candidate], position: Int, count: Int) -> Bool {
  0 <= count <= candidates.size
    and every i in 0..candidates.size { (candidates[i].node.end <= position) == (i < count) }
}

spec fn look_back(steps: [Step]) -> Bool {
  every at, step in steps { step.earlier <= at }
}

// The same table as `best`, in terms of the steps.
spec fn cell(steps: [Step], rules: Int, count: Int) -> Int {
  claim result >= 0
  decreases count

  if rules <= 0 or count <= 0 or count > steps.size { return 0 }
  last = steps[count - 1]
  max(
    cell(steps, rules, count - 1),
    cell(steps, rules - 1, min(last.earlier, count - 1)) + last.gain,
  )
}

spec fn unlimited(steps: [Step], count: Int) -> Int {
  claim result >= 0
  decreases count

  if count <= 0 or count > steps.size { return 0 }
  last = steps[count - 1]
  max(unlimited(steps, count - 1), unlimited(steps, min(last.earlier, count - 1)) + last.gain)
}

spec fn is_row(steps: [Step], rules: Int, row: [Int]) -> Bool {
  row.size == steps.size + 1
    and every count in 0..row.size { row[count] == cell(steps, rules, count) }
}

spec fn are_taken(steps: [Step], rules: Int, taken: BitSet) -> Bool {
  every i in 0..steps.size {
    taken.has(i) == (cell(steps, rules, i + 1) > cell(steps, rules, i))
  }
}

proof fn more_rules_gain_no_less(steps: [Step], fewer: Int, more: Int, count: Int) {
  require fewer <= more
  claim cell(steps, fewer, count) <= cell(steps, more, count)
  decreases count

  if 0 < count <= steps.size {
    more_rules_gain_no_less(steps, fewer, more, count - 1)
    more_rules_gain_no_less(steps, fewer - 1, more - 1, min(steps[count - 1].earlier, count - 1))
  }
}

proof fn no_cell_beats_unlimited(steps: [Step], rules: Int, count: Int) {
  claim cell(steps, rules, count) <= unlimited(steps, count)
  decreases count

  if 0 < count <= steps.size {
    no_cell_beats_unlimited(steps, rules, count - 1)
    no_cell_beats_unlimited(steps, rules - 1, min(steps[count - 1].earlier, count - 1))
  }
}

proof fn boundary_is_count(candidates: [Candidate], position: Int, count: Int) {
  require is_boundary(candidates, position, count)
  claim ended_by(candidates, position) == count
  decreases candidates.size

  if candidates.size > 0 {
    boundary_is_count(candidates[..candidates.size - 1], position, min(count, candidates.size - 1))
  }
}

proof fn cell_is_best(candidates: [Candidate], steps: [Step], rules: Int, count: Int) {
  require are_steps_of(candidates, steps), look_back(steps)
  claim cell(steps, rules, count) == best(candidates, rules, count)
  decreases count

  if 0 < count <= steps.size {
    boundary_is_count(
      candidates[..count - 1],
      candidates[count - 1].node.start,
      steps[count - 1].earlier,
    )
    cell_is_best(candidates, steps, rules, count - 1)
    cell_is_best(candidates, steps, rules - 1, steps[count - 1].earlier)
  }
}

proof fn enough_rules_are_unlimited(steps: [Step], rules: Int, count: Int) {
  require count <= rules
  claim cell(steps, rules, count) == unlimited(steps, count)
  decreases count

  if 0 < count <= steps.size {
    enough_rules_are_unlimited(steps, rules, count - 1)
    enough_rules_are_unlimited(steps, rules - 1, min(steps[count - 1].earlier, count - 1))
  }
}

proof fn unlimited_grows(steps: [Step], count: Int, larger: Int) {
  require 0 <= count <= larger <= steps.size
  claim unlimited(steps, count) <= unlimited(steps, larger)
  decreases larger

  if count < larger { unlimited_grows(steps, count, larger - 1) }
}

proof fn more_steps_gain_no_less(steps: [Step], rules: Int, count: Int, larger: Int) {
  require 0 <= count <= larger <= steps.size
  claim cell(steps, rules, count) <= cell(steps, rules, larger)
  decreases larger

  if count < larger { more_steps_gain_no_less(steps, rules, count, larger - 1) }
}

// A candidate inside this one came earlier, and leaves at least as much room for the other rules.
// So if it gained as much, this one wouldn't have improved the table.
proof fn taken_beats_its_parts(candidates: [Candidate], steps: [Step], rules: Int, at: Int) {
  require are_in_order(candidates), are_steps_of(candidates, steps), look_back(steps)
  require rules >= 1, 0 <= at < steps.size, cell(steps, rules, at + 1) > cell(steps, rules, at)
  claim beats_its_parts(candidates, candidates[at])

  prove every i in 0..at {
    if candidates[at].node.start <= candidates[i].node.start { steps[i].gain < steps[at].gain }
  } by {
    more_steps_gain_no_less(steps, rules - 1, steps[at].earlier, steps[i].earlier)
    more_steps_gain_no_less(steps, rules, i + 1, at)
  }
}

// The candidates that make one cell of the table, from left to right.
internal spec fn picked(candidates: [Candidate], rules: Int, count: Int) -> [Candidate] {
  decreases count

  if rules <= 0 or count <= 0 or count > candidates.size { return [] }
  if best(candidates, rules, count) == best(candidates, rules, count - 1) {
    return picked(candidates, rules, count - 1)
  }

  last = candidates[count - 1]
  picked(candidates, rules - 1, ended_by(candidates[..count - 1], last.node.start)) + [last]
}

// The same for all the candidates, without the last rules if they gain nothing. So a plan doesn't
// depend on where its search ended.
internal spec fn fewest_picked(candidates: [Candidate], limit: Int) -> [Candidate] {
  decreases limit

  count = candidates.size
  is_idle = limit > 0 and best(candidates, limit, count) == best(candidates, limit - 1, count)
  if is_idle { fewest_picked(candidates, limit - 1) } else { picked(candidates, limit, count) }
}

proof fn idle_rules_are_dropped(candidates: [Candidate], useful: Int, limit: Int) {
  spec count = candidates.size

  require 0 <= useful <= limit
  require useful == 0 or best(candidates, useful - 1, count) < best(candidates, useful, count)
  require every rules in useful..limit + 1 {
    best(candidates, rules, count) == best(candidates, useful, count)
  }

  claim fewest_picked(candidates, limit) == picked(candidates, useful, count)

  decreases limit

  if useful < limit { idle_rules_are_dropped(candidates, useful, limit - 1) }
}

proof fn picks_by_its_cell(candidates: [Candidate], steps: [Step], rules: Int, count: Int) {
  require are_steps_of(candidates, steps), look_back(steps), rules > 0, 0 < count <= steps.size
  claim picked(candidates, rules, count)
    == if cell(steps, rules, count) > cell(steps, rules, count - 1) {
      picked(candidates, rules - 1, steps[count - 1].earlier) + [candidates[count - 1]]
    } else {
      picked(candidates, rules, count - 1)
    }

  cell_is_best(candidates, steps, rules, count)
  boundary_is_count(
    candidates[..count - 1],
    candidates[count - 1].node.start,
    steps[count - 1].earlier,
  )
}
