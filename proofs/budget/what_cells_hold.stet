// What the table's cells hold, and how they compare.

part of budget

spec fn are_columns_of(candidates: [Candidate], columns: [Column]) -> Bool {
  columns.size == candidates.size and every at, column in columns {
    column.gain == candidates[at].gain
      and is_boundary(candidates, candidates[at].node.start, column.earlier)
  }
}

// Whether just the first `count` candidates end at or before a position.
spec fn is_boundary(candidates: [Candidate], position: Int, count: Int) -> Bool {
  0 <= count <= candidates.size
    and every i in 0..candidates.size { (candidates[i].node.end <= position) == (i < count) }
}

spec fn look_back(columns: [Column]) -> Bool {
  every at, column in columns { column.earlier <= at }
}

// The same table as `best`, in terms of the columns.
spec fn cell(columns: [Column], rules: Int, count: Int) -> Int {
  claim result >= 0
  decreases count

  if rules <= 0 or count <= 0 or count > columns.size { return 0 }
  last = columns[count - 1]
  max(
    cell(columns, rules, count - 1),
    cell(columns, rules - 1, min(last.earlier, count - 1)) + last.gain,
  )
}

spec fn unlimited(columns: [Column], count: Int) -> Int {
  claim result >= 0
  decreases count

  if count <= 0 or count > columns.size { return 0 }
  last = columns[count - 1]
  max(unlimited(columns, count - 1), unlimited(columns, min(last.earlier, count - 1)) + last.gain)
}

spec fn is_row(columns: [Column], rules: Int, row: [Int]) -> Bool {
  row.size == columns.size + 1
    and every count in 0..row.size { row[count] == cell(columns, rules, count) }
}

spec fn are_taken(columns: [Column], rules: Int, taken: BitSet) -> Bool {
  every i in 0..columns.size {
    taken.has(i) == (cell(columns, rules, i + 1) > cell(columns, rules, i))
  }
}

proof fn more_rules_gain_no_less(columns: [Column], fewer: Int, more: Int, count: Int) {
  require fewer <= more
  claim cell(columns, fewer, count) <= cell(columns, more, count)
  decreases count

  if 0 < count <= columns.size {
    more_rules_gain_no_less(columns, fewer, more, count - 1)
    more_rules_gain_no_less(
      columns,
      fewer - 1,
      more - 1,
      min(columns[count - 1].earlier, count - 1),
    )
  }
}

proof fn no_cell_beats_unlimited(columns: [Column], rules: Int, count: Int) {
  claim cell(columns, rules, count) <= unlimited(columns, count)
  decreases count

  if 0 < count <= columns.size {
    no_cell_beats_unlimited(columns, rules, count - 1)
    no_cell_beats_unlimited(columns, rules - 1, min(columns[count - 1].earlier, count - 1))
  }
}

proof fn boundary_is_count(candidates: [Candidate], position: Int, count: Int) {
  require is_boundary(candidates, position, count)
  claim ended_by(candidates, position) == count
  decreases candidates.size

  if candidates.size > 0 {
    boundary_is_count(candidates[..candidates.size - 1], position, min(count, candidates.size - 1))
  }
}

proof fn cell_is_best(candidates: [Candidate], columns: [Column], rules: Int, count: Int) {
  require are_columns_of(candidates, columns), look_back(columns)
  claim cell(columns, rules, count) == best(candidates, rules, count)
  decreases count

  if 0 < count <= columns.size {
    boundary_is_count(
      candidates[..count - 1],
      candidates[count - 1].node.start,
      columns[count - 1].earlier,
    )
    cell_is_best(candidates, columns, rules, count - 1)
    cell_is_best(candidates, columns, rules - 1, columns[count - 1].earlier)
  }
}

proof fn enough_rules_are_unlimited(columns: [Column], rules: Int, count: Int) {
  require count <= rules
  claim cell(columns, rules, count) == unlimited(columns, count)
  decreases count

  if 0 < count <= columns.size {
    enough_rules_are_unlimited(columns, rules, count - 1)
    enough_rules_are_unlimited(columns, rules - 1, min(columns[count - 1].earlier, count - 1))
  }
}

proof fn unlimited_grows(columns: [Column], count: Int, larger: Int) {
  require 0 <= count <= larger <= columns.size
  claim unlimited(columns, count) <= unlimited(columns, larger)
  decreases larger

  if count < larger { unlimited_grows(columns, count, larger - 1) }
}

proof fn more_columns_gain_no_less(columns: [Column], rules: Int, count: Int, larger: Int) {
  require 0 <= count <= larger <= columns.size
  claim cell(columns, rules, count) <= cell(columns, rules, larger)
  decreases larger

  if count < larger { more_columns_gain_no_less(columns, rules, count, larger - 1) }
}

// A candidate inside this one came earlier, and leaves at least as much room for the other rules.
// So if it gained as much, this one wouldn't have improved the table.
proof fn taken_beats_its_parts(candidates: [Candidate], columns: [Column], rules: Int, at: Int) {
  require are_in_order(candidates), are_columns_of(candidates, columns), look_back(columns)
  require rules >= 1,
    0 <= at < columns.size,
    cell(columns, rules, at + 1) > cell(columns, rules, at)
  claim beats_its_parts(candidates, candidates[at])

  prove every i in 0..at {
    if candidates[at].node.start <= candidates[i].node.start { columns[i].gain < columns[at].gain }
  } by {
    more_columns_gain_no_less(columns, rules - 1, columns[at].earlier, columns[i].earlier)
    more_columns_gain_no_less(columns, rules, i + 1, at)
  }
}

// The candidates that make one cell of the table, from left to right.
internal spec fn picked(candidates: [Candidate], rules: Int, count: Int) -> [Candidate] {
  decreases count

  if rules <= 0 or count <= 0 or count > candidates.size { return [] }
  if best(candidates, rules, count) == best(candidates, rules, count - 1) {
    return picked(candidates, rules, count - 1)
  }

  last = candidates[count - 1]
  picked(candidates, rules - 1, ended_by(candidates[..count - 1], last.node.start)) + [last]
}

// The same for all the candidates, without the last rules if they gain nothing. So a plan doesn't
// depend on where its search ended.
internal spec fn fewest_picked(candidates: [Candidate], limit: Int) -> [Candidate] {
  decreases limit

  count = candidates.size
  is_idle = limit > 0 and best(candidates, limit, count) == best(candidates, limit - 1, count)
  if is_idle { fewest_picked(candidates, limit - 1) } else { picked(candidates, limit, count) }
}

proof fn idle_rules_are_dropped(candidates: [Candidate], useful: Int, limit: Int) {
  spec count = candidates.size

  require 0 <= useful <= limit
  require useful == 0 or best(candidates, useful - 1, count) < best(candidates, useful, count)
  require every rules in useful..limit + 1 {
    best(candidates, rules, count) == best(candidates, useful, count)
  }

  claim fewest_picked(candidates, limit) == picked(candidates, useful, count)

  decreases limit

  if useful < limit { idle_rules_are_dropped(candidates, useful, limit - 1) }
}

proof fn picks_by_its_cell(candidates: [Candidate], columns: [Column], rules: Int, count: Int) {
  require are_columns_of(candidates, columns),
    look_back(columns),
    rules > 0,
    0 < count <= columns.size
  claim picked(candidates, rules, count)
    == if cell(columns, rules, count) > cell(columns, rules, count - 1) {
      picked(candidates, rules - 1, columns[count - 1].earlier) + [candidates[count - 1]]
    } else {
      picked(candidates, rules, count - 1)
    }

  cell_is_best(candidates, columns, rules, count)
  boundary_is_count(
    candidates[..count - 1],
    candidates[count - 1].node.start,
    columns[count - 1].earlier,
  )
}
