// Spends a budget of rules on the candidates that gain the most together.
//
// A rule below another would catch nothing new, so the chosen nodes never overlap. Children come
// before their parents, so taking a node leaves just the candidates that end before it starts:
//
//     best(rules, count) = max(best(rules, count - 1), best(rules - 1, earlier) + gain)
//
// where `count` is how many of the first candidates may be used, and `earlier` and `gain` belong to
// the last of them. That table is filled a row at a time, one row for each rule. Only the latest
// row is kept, with a bit for each cell of the others that says whether its candidate was taken.

import bitset { BitSet }
import ./candidates { Candidate }

pub data Plan {
  // The best gain with 0, 1, 2 … rules. It ends at the last rule within the limit that adds to it.
  gains: List<Int>,
  // The candidates that make the last of those gains, from left to right.
  chosen: List<Candidate>,
}

// What the table needs of a candidate. `earlier` counts the candidates that end before it starts.
data Step { earlier: Size, gain: Int }

// The candidates have to be in order of their ends.
pub fn best_plan(candidates: [Candidate], limit: Int) -> Plan {
  steps = steps_of(candidates)

  // Reaching this ends the search, however large the limit is. A rule that gains nothing doesn't,
  // since it may take several narrow rules together to beat one wide one.
  ceiling = unlimited_gain(steps)

  var row = List.filled(steps.size + 1, 0), previous = List.filled(steps.size + 1, 0)
  var gains: List<Int> = [0], taken = List<BitSet>(), useful: Size = 0
  while taken.size < limit and row[steps.size] < ceiling {
    swap(edit row, edit previous)
    taken.push(fill_row(steps, previous, edit row))
    gains.push(row[steps.size])
    if row[steps.size] > gains[useful] { useful = taken.size }
  }

  gains.truncate(useful + 1)
  Plan { gains, chosen: trace_back(candidates, steps, taken[..useful]) }
}

fn steps_of(candidates: [Candidate]) -> List<Step> {
  candidates.map(candidate => {
    earlier = candidates.partition_point(other => other.node.end <= candidate.node.start)
    Step { earlier, gain: candidate.gain }
  })
}

// Returns the best gain with any number of rules.
fn unlimited_gain(steps: [Step]) -> Int {
  var best: List<Int> = [0]
  for at, step in steps { best.push(max(best[at], best[step.earlier] + step.gain)) }
  best[steps.size]
}

// Fills the row for one more rule than `previous` had, and returns the candidates that it takes.
fn fill_row(steps: [Step], previous: [Int], edit row: [Int]) -> BitSet {
  var taken = BitSet.new(), best = 0
  row[0] = 0
  for at, step in steps {
    // A tie leaves the candidate out, so a node has to beat its children to be taken.
    with_it = previous[step.earlier] + step.gain
    if with_it > best {
      best = with_it
      taken.add(at)
    }

    row[at + 1] = best
  }

  taken
}

// Follows the table back from its last cell, and returns the candidates that were taken.
fn trace_back(candidates: [Candidate], steps: [Step], taken: [BitSet]) -> List<Candidate> {
  var chosen = List<Candidate>(), rules = taken.size, count = steps.size
  while rules > 0 and count > 0 {
    count -= 1
    if taken[rules - 1].has(count) {
      chosen.push(candidates[count])
      count = steps[count].earlier
      rules -= 1
    }
  }

  chosen.reverse()
  chosen
}
