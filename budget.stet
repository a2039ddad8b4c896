// Spends a budget of rules on the candidates that gain the most together.
//
// A rule below another would catch nothing new, so the chosen nodes never overlap. Children come
// before their parents, so taking a node leaves just the candidates that end before it starts:
//
//     best(rules, count) = max(best(rules, count - 1), best(rules - 1, earlier) + gain)
//
// where `count` is how many of the first candidates may be used, and `earlier` and `gain` belong to
// the last of them. That table is filled a row at a time, one row for each rule. Only the latest
// row is kept, with a bit for each cell of the others that says whether its candidate was taken.

part proofs/budget

import bitset { BitSet }
import ./candidates { Candidate, are_in_order }

pub data Plan {
  // The best gain with 0, 1, 2 … rules. It ends at the last rule within the limit that adds to it.
  gains: List<Int>,
  // The candidates that make the last of those gains, from left to right.
  chosen: List<Candidate>,
}

// What the table needs of a candidate. `earlier` counts the candidates that end before it starts.
data Step { earlier: Size, gain: Int }

// The table, for at most `rules` of the first `count` candidates.
pub spec fn best(candidates: [Candidate], rules: Int, count: Int) -> Int {
  claim result >= 0
  decreases count

  if rules <= 0 or count <= 0 or count > candidates.size { return 0 }
  last = candidates[count - 1]
  earlier = ended_by(candidates[..count - 1], last.node.start)
  max(best(candidates, rules, count - 1), best(candidates, rules - 1, earlier) + last.gain)
}

// How many of the candidates end at or before a position.
pub spec fn ended_by(candidates: [Candidate], position: Int) -> Int {
  claim 0 <= result <= candidates.size

  candidates.count(candidate => candidate.node.end <= position)
}

// Whether each candidate lies wholly to the left of the later ones.
pub spec fn are_apart(chosen: [Candidate]) -> Bool {
  every j in 0..chosen.size {
    every i in 0..j { chosen[i].node.end <= chosen[j].node.start }
  }
}

// Whether a rule gains more than each narrower candidate inside it.
pub spec fn beats_its_parts(candidates: [Candidate], rule: Candidate) -> Bool {
  opaque

  every other in candidates {
    is_inside = rule.node.start <= other.node.start and other.node.end <= rule.node.end
    is_narrower = rule.node.start < other.node.start or other.node.end < rule.node.end
    if is_inside and is_narrower { other.gain < rule.gain }
  }
}

pub spec fn is_best_plan(candidates: [Candidate], limit: Int, plan: Plan) -> Bool {
  useful = plan.gains.size - 1
  plan.chosen.size <= useful <= limit
    and (every rules in 0..limit + 1 {
      plan.gains[min(rules, useful)] == best(candidates, rules, candidates.size)
    })
    and (every rules in 0..useful { plan.gains[rules] < plan.gains[useful] })
    and (every rule in plan.chosen { candidates.has(rule) and beats_its_parts(candidates, rule) })
    and are_apart(plan.chosen)
    and plan.chosen.sum(rule => rule.gain) == plan.gains[useful]
}

// `most_gain` is a gain that no plan within the limit can beat.
internal fn best_plan(candidates: [Candidate], limit: Int, most_gain: Int) -> Plan {
  proved require are_in_order(candidates), limit >= 0
  proved require best(candidates, limit, candidates.size) <= most_gain
  proved require best(candidates, candidates.size, candidates.size) <= Int.max_value()
  claim is_best_plan(candidates, limit, result)
  claim result.chosen == fewest_picked(candidates, limit)

  steps = steps_of(candidates)
  proof {
    cell_is_best(candidates, steps, steps.size, steps.size)
    enough_rules_are_unlimited(steps, steps.size, steps.size)
    cell_is_best(candidates, steps, limit, steps.size)
  }

  // Reaching this ends the search, however large the limit is. A rule that gains nothing doesn't,
  // since it may take several narrow rules together to beat one wide one.
  ceiling = min(unlimited_gain(steps), most_gain)

  var row = List.filled(steps.size + 1, 0), previous = List.filled(steps.size + 1, 0)
  var gains: List<Int> = [0], taken = List<BitSet>(), useful: Size = 0
  while taken.size < limit and row[steps.size] < ceiling {
    invariant useful <= taken.size <= limit and gains.size == taken.size + 1

    // The row is always the table's, for as many rules as have been tried.
    invariant is_row(steps, taken.size, row), previous.size == row.size
    invariant every rules in 0..taken.size { are_taken(steps, rules + 1, taken[rules]) }
    invariant every rules in 0..gains.size { gains[rules] == cell(steps, rules, steps.size) }
    invariant every rules in 0..useful { gains[rules] < gains[useful] }
    invariant every rules in useful..gains.size { gains[rules] == gains[useful] }

    proof more_rules_gain_no_less(steps, taken.size, taken.size + 1, steps.size)
    swap(edit row, edit previous)
    taken.push(fill_row(steps, previous, edit row, proof_only(taken.size + 1)))
    gains.push(row[steps.size])
    if row[steps.size] > gains[useful] { useful = taken.size }
  }

  prove every rules in 0..limit + 1 {
    gains[min(rules, useful)] == best(candidates, rules, candidates.size)
  } by {
    if rules > taken.size {
      more_rules_gain_no_less(steps, taken.size, rules, steps.size)
      more_rules_gain_no_less(steps, rules, limit, steps.size)
    }
  }

  proof idle_rules_are_dropped(candidates, useful, limit)
  gains.truncate(useful + 1)
  Plan { gains, chosen: trace_back(candidates, steps, taken[..useful]) }
}

// Whether `best_plan` is likely to waste a long search, unless it's given a close `most_gain`. That
// happens if it soon stops gaining, but the limit is too low for the best gain of all.
internal fn would_stall(candidates: [Candidate], limit: Int) -> Bool {
  proved require are_in_order(candidates)
  proved require best(candidates, candidates.size, candidates.size) <= Int.max_value()

  // Finding a close `most_gain` takes as long as some hundreds of rows do.
  if not (1000 < limit < candidates.size) { return false }
  steps = steps_of(candidates)
  proof {
    cell_is_best(candidates, steps, steps.size, steps.size)
    more_rules_gain_no_less(steps, 128, steps.size, steps.size)
  }

  limit < rules_needed(steps) and best_plan(candidates, 128, Int.max_value()).chosen.size <= 64
}

// Returns the fewest rules that have the best gain with any number.
fn rules_needed(steps: [Step]) -> Int {
  proved require look_back(steps)

  // For each count of steps, the best gain negated and the rules that it takes, so less is better.
  var plans: List<(i128, Int)> = [(0, 0)]
  for at, step in steps {
    invariant plans.size == at + 1
    invariant every plan in plans { -Int.max_value() * at <= plan.0 <= 0 and 0 <= plan.1 <= at }

    (loss, rules) = plans[step.earlier]
    with_it = (loss - step.gain, rules + 1)
    plans.push(if with_it < plans[at] { with_it } else { plans[at] })
  }

  plans[steps.size].1
}

fn steps_of(candidates: [Candidate]) -> List<Step> {
  proved require are_in_order(candidates)
  claim are_steps_of(candidates, result), look_back(result)

  candidates.map(candidate => {
    earlier = candidates.partition_point(other => other.node.end <= candidate.node.start)
    Step { earlier, gain: candidate.gain }
  })
}

// Returns the best gain with any number of rules.
fn unlimited_gain(steps: [Step]) -> Int {
  proved require look_back(steps), unlimited(steps, steps.size) <= Int.max_value()
  claim every rules: Int { cell(steps, rules, steps.size) <= result }

  var gains: List<Int> = [0]
  for at, step in steps {
    invariant gains.size == at + 1
    invariant every count in 0..at + 1 { gains[count] == unlimited(steps, count) }

    proof unlimited_grows(steps, at + 1, steps.size)
    gains.push(max(gains[at], gains[step.earlier] + step.gain))
  }

  prove every rules: Int {
    cell(steps, rules, steps.size) <= unlimited(steps, steps.size)
  } by {
    no_cell_beats_unlimited(steps, rules, steps.size)
  }

  gains[steps.size]
}

// Fills the row for one more rule than `previous` had, and returns the candidates that it takes.
fn fill_row(steps: [Step], previous: [Int], edit row: [Int], rules: ProofOnly<Int>) -> BitSet {
  proved require look_back(steps),
    rules >= 1,
    is_row(steps, rules - 1, previous),
    row.size == previous.size
  proved require unlimited(steps, steps.size) <= Int.max_value()
  claim is_row(steps, rules, row), are_taken(steps, rules, result)

  var taken = BitSet.new(), most = 0
  row[0] = 0
  for at, step in steps {
    invariant most == cell(steps, rules, at)
    invariant every count in 0..at + 1 { row[count] == cell(steps, rules, count) }
    invariant every i in 0..steps.size {
      taken.has(i) == (i < at and cell(steps, rules, i + 1) > cell(steps, rules, i))
    }

    proof {
      no_cell_beats_unlimited(steps, rules, at + 1)
      unlimited_grows(steps, at + 1, steps.size)
    }

    // A tie leaves the candidate out, so a node has to beat its children to be taken.
    with_it = previous[step.earlier] + step.gain
    if with_it > most {
      most = with_it
      taken.add(at)
    }

    row[at + 1] = most
  }

  taken
}

// Follows the table back from its last cell, and returns the candidates that were taken.
fn trace_back(candidates: [Candidate], steps: [Step], taken: [BitSet]) -> List<Candidate> {
  proved require are_in_order(candidates), are_steps_of(candidates, steps), look_back(steps)
  proved require every rules in 0..taken.size { are_taken(steps, rules + 1, taken[rules]) }
  claim result.size <= taken.size, are_apart(result), every rule in result { candidates.has(rule) }
  claim result.sum(rule => rule.gain) == cell(steps, taken.size, steps.size)
  claim every rule in result { beats_its_parts(candidates, rule) }
  claim result == picked(candidates, taken.size, steps.size)

  var chosen = List<Candidate>(), rules = taken.size, count = steps.size
  while rules > 0 and count > 0 {
    invariant chosen.sum(rule => rule.gain) + cell(steps, rules, count)
      == cell(steps, taken.size, steps.size)
    invariant every rule in chosen {
      every i in 0..count { candidates[i].node.end <= rule.node.start }
    }

    invariant picked(candidates, rules, count) + chosen.reversed()
      == picked(candidates, taken.size, steps.size)

    proof picks_by_its_cell(candidates, steps, rules, count)
    count -= 1
    if taken[rules - 1].has(count) {
      proof taken_beats_its_parts(candidates, steps, rules, count)
      chosen.push(candidates[count])
      count = steps[count].earlier
      rules -= 1
    }
  }

  chosen.reverse()
  chosen
}
