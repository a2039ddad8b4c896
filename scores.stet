// Scores, which rank sets of rules, and tables of the best score at each budget.

part proofs/scores/estimates_are_never_high, proofs/scores/no_sharing_is_better

import ./costs { Costs }
import ./entries { Role }
import ./filters { Budget }

// A score is a cost in these units, plus one for each exception. No budget is as large as a unit,
// so the exceptions only break ties.
pub const unit: i128 = 1 << 63

// No set that costs this much is ever chosen, since having no rules costs less. So all such sets
// get the same score, however much the unwanted weights add up to.
pub const ruled_out: i128 = unit * Int.max_value() + 1

pub type Score = i128 where 0 <= it <= ruled_out

pub fn add(a: Score, b: Score) -> Score { min(a + b, ruled_out) }

pub fn price(role: Role, is_caught: Bool) -> Score {
  match role {
    :wanted(weight) => if is_caught { 0 } else { unit * weight }
    :unwanted(weight) => if is_caught { unit * weight } else { 0 }
    :protected => if is_caught { ruled_out } else { 0 }
  }
}

// The best score with at most 0, 1, 2 … rules. It stops where the rest are the same.
pub type Table { scores: List<Score> } where scores.size > 0
  claim never_rises(@scores)

// A table for keys that no rule can help.
pub fn Table.flat(score: Score) -> Table { Table { scores: [score] } }

// The most rules that make a difference.
pub fn Table.most(self) -> Size { @scores.size - 1 }

pub fn Table.at(self, rules: Size) -> Score { @scores[min(rules, @most())] }

pub spec fn score_at(table: Table, rules: Int) -> Int {
  claim 0 <= result <= ruled_out

  table.scores[max(0, min(rules, table.scores.size - 1))]
}

// Returns the cost at each budget, up to the first that has the least. A larger budget may have a
// better score, but only by spending more rules to have fewer exceptions.
pub fn Table.costs(self) -> Costs {
  claim result.most() <= @most()
  claim every budget: Budget { result.at(budget) == score_at(self, budget) / unit }
  claim every budget in 0..result.most() { result.least() < result.at(budget) }

  var costs = List.filled_by(@most() + 1, rules => Int(@at(rules) / unit))
  while costs.size > 1 and costs[costs.size - 2] == costs[costs.size - 1] { _ = costs.pop() }

  Costs(costs)
}

// The score of two halves together, if the second gets `share` of the rules.
pub spec fn shared_score(left: Table, right: Table, rules: Int, share: Int) -> Int {
  min(score_at(left, rules - share) + score_at(right, share), ruled_out)
}

// The share that `best_sharing` picks.
pub spec fn best_share(left: Table, right: Table, rules: Int) -> Int {
  opaque

  claim if rules >= 0 { 0 <= result <= rules }

  best_share_below(left, right, rules, min(rules, right.most()))
}

pub spec fn best_score(left: Table, right: Table, rules: Int) -> Int {
  shared_score(left, right, rules, best_share(left, right, rules))
}

// A way to share a budget between two halves, in which the second gets `share` rules.
pub data Sharing { score: Score, share: Size }

pub fn best_sharing(left: Table, right: Table, rules: Size) -> Sharing {
  claim result.share == best_share(left, right, rules),
    result.score == best_score(left, right, rules)

  // Neither half is given more than it can use while the other is short.
  most = min(rules, right.most())
  var best = Sharing { score: add(left.at(rules - most), right.at(most)), share: most }
  for share in max(rules - left.most(), 0)..most {
    invariant best.share == best_share_below(left, right, rules, min(share, most))
    invariant best.score == shared_score(left, right, rules, best.share)

    score = add(left.scores[rules - share], right.scores[share])
    if score < best.score { best = Sharing { score, share } }
  }

  best
}

// Returns the table for the keys of two halves together.
pub fn joined(left: Table, right: Table, limit: Budget) -> Table {
  claim result.most() <= limit
  claim every rules in 0..limit + 1 { score_at(result, rules) == best_score(left, right, rules) }

  table_for_both(left, right, limit, rules => best_sharing(left, right, rules).score)
}

// Makes a table with a score for each budget that two halves can use, up to the limit.
inline fn table_for_both(
  left: Table,
  right: Table,
  limit: Budget,
  score_for: pure fn(Size) -> Score,
) -> Table {
  // Each score is the best one, or else a lower estimate that no later score is above.
  proved require every rules: Size { score_for(rules) <= best_score(left, right, rules) }
  proved require every rules: Size {
    score_for(rules) == best_score(left, right, rules) or every more: Size {
      if more > rules { score_for(more) <= score_for(rules) }
    }
  }

  claim result.most() <= limit

  most = min(left.most() + right.most(), limit)
  scores = List.filled_by(most + 1, rules => score_for(rules))
  prove every j in 0..scores.size {
    every i in 0..j { scores[j] <= scores[i] }
  } by {
    more_rules_do_no_harm(left, right, i, j)
  }

  Table { scores }
}

// Returns the budgets at which the score falls, and 0.
pub fn Table.drops(self) -> List<Size> {
  claim are_drops_of(self, result, @scores.size)

  var drops: List<Size> = [0]
  for rules in 1..@scores.size {
    if @scores[rules] < @scores[rules - 1] { drops.push(rules) }
  }

  drops
}

// The same as `joined`, and much quicker if the second table is long but has few drops.
pub fn joined_at_drops(left: Table, right: Table, limit: Budget) -> Table {
  claim result.most() <= limit
  claim every rules in 0..limit + 1 { score_at(result, rules) == best_score(left, right, rules) }

  drops = right.drops()
  table_for_both(left, right, limit, rules => best_at_drops(left, right, drops, rules))
}

fn best_at_drops(left: Table, right: Table, drops: [Size], rules: Size) -> Score {
  claim if are_drops_of(right, drops, right.most() + 1) { result == best_score(left, right, rules) }

  var best: Score = ruled_out
  for share in drops {
    proof if share <= rules { no_share_is_better(left, right, rules, rules - share, share) }
    if share <= rules {
      best = min(best, add(left.at(rules - share), right.at(share)))
    }
  }

  proof if are_drops_of(right, drops, right.most() + 1) {
    drop_is_as_good(left, right, drops, rules, best_share(left, right, rules), best)
  }

  best
}

// The same as `joined` for up to `exact_up_to` rules, and never a higher score for more. That takes
// about as long as a sort, where joining two long tables takes the product of their sizes.
pub fn estimated(left: Table, right: Table, limit: Budget, exact_up_to: Budget) -> Table {
  claim result.most() <= limit
  claim every rules in 0..limit + 1 {
    is_estimate(score_at(result, rules), best_score(left, right, rules), rules <= exact_up_to)
  }

  hopes = hoped_for(left, right)
  table_for_both(left, right, limit, rules => {
    if rules <= exact_up_to { best_sharing(left, right, rules).score } else { hopes.at(rules) }
  })
}

pub spec fn is_estimate(estimate: Int, score: Int, is_exact: Bool) -> Bool {
  if is_exact { estimate == score } else { estimate <= score }
}

// Returns the scores that two halves would have if each saving could be had without those before
// it, so that the largest came first. They're the real scores if neither half's savings ever grow,
// and the last one always is.
fn hoped_for(left: Table, right: Table) -> Table {
  claim result.most() == left.most() + right.most()
  claim every rules: Budget { score_at(result, rules) <= best_score(left, right, rules) }

  savings = largest_first(left.savings() + right.savings())
  spec total = score_at(left, 0) + score_at(right, 0)
  proof {
    savings_add_up(left, left.savings(), left.most())
    savings_add_up(right, right.savings(), right.most())
    prove savings.sum() <= total
  }

  var score = left.at(0) + right.at(0), scores: List<Score> = [min(score, ruled_out)]
  for at, saving in savings {
    invariant scores.size == at + 1, score == total - savings[..at].sum(), never_rises(scores)
    invariant every rules in 0..at + 1 {
      scores[rules] == min(total - savings[..rules].sum(), ruled_out)
    }

    score -= saving
    scores.push(min(score, ruled_out))
  }

  prove every rules: Budget {
    scores[min(rules, savings.size)] <= best_score(left, right, rules)
  } by {
    no_share_saves_more(left, right, left.savings(), right.savings(), savings, rules)
  }

  Table { scores }
}

// Returns what each rule takes off the score.
fn Table.savings(self) -> List<Score> {
  claim are_savings_of(self, result)

  List.filled_by(@most(), rules => @scores[rules] - @scores[rules + 1])
}

fn largest_first(take savings: List<Score>) -> List<Score> {
  claim is_permutation(result, old savings), never_rises(result)

  savings.sort_with((a, b) => a > b)
  savings
}

// A rule that could go at a branch. It adds its fee to the score, and may have others inside it.
pub data Offer { fee: Score, nests: Bool }

// How much of a budget is left for the rules inside this one.
pub fn Offer.room(self, rules: Size) -> Size {
  require rules >= 1

  if @nests { rules - 1 } else { 0 }
}

pub spec fn room_in(offer: Offer, rules: Int) -> Int {
  if offer.nests { rules - 1 } else { 0 }
}

pub spec fn offered_score(without: Table, inside: Table, offered: Offer?, rules: Int) -> Int {
  if offered is some(offer) and rules > 0 {
    min(score_at(without, rules), offer.fee + score_at(inside, room_in(offer, rules)))
  } else {
    score_at(without, rules)
  }
}

// Returns the table for a branch that may take the offer, given its tables if it doesn't and does.
pub fn with_offer(without: Table, inside: Table, offered: Offer?, limit: Budget) -> Table {
  claim result.most() <= max(without.most(), limit)
  claim every rules in 0..limit + 1 {
    score_at(result, rules) == offered_score(without, inside, offered, rules)
  }

  offer = offered else return without
  most = min(max(without.most(), offer.room(inside.most() + 1) + 1), limit)
  var scores: List<Score> = List.filled_by(most + 1, rules => {
    if rules == 0 {
      without.at(0)
    } else {
      min(without.at(rules), add(offer.fee, inside.at(offer.room(rules))))
    }
  })

  while scores.size > 1 and scores[scores.size - 2] == scores[scores.size - 1] { _ = scores.pop() }

  Table { scores }
}
