// Scores, which rank sets of rules, and tables of the best score at each budget.

import ./entries { Role }
import ./filters { Budget }

// A score is a cost in these units, plus one for each exception. No budget is as large as a unit,
// so the exceptions only break ties.
pub const unit: i128 = 1 << 63

// No set that costs this much is ever chosen, since having no rules costs less. So all such sets
// get the same score, however much the unwanted weights add up to.
pub const ruled_out: i128 = unit * Int.max_value() + 1

pub type Score = i128 where 0 <= it <= ruled_out

pub fn add(a: Score, b: Score) -> Score { min(a + b, ruled_out) }

pub fn price(role: Role, is_caught: Bool) -> Score {
  match role {
    :wanted(weight) => if is_caught { 0 } else { unit * weight }
    :unwanted(weight) => if is_caught { unit * weight } else { 0 }
    :protected => if is_caught { ruled_out } else { 0 }
  }
}

// The best score with at most 0, 1, 2 … rules. It stops where the rest are the same.
pub type Table { scores: List<Score> } where scores.size > 0

// A table for keys that no rule can help.
pub fn Table.flat(score: Score) -> Table { Table { scores: [score] } }

// The most rules that make a difference.
pub fn Table.most(self) -> Size { @scores.size - 1 }

pub fn Table.at(self, rules: Size) -> Score { @scores[min(rules, @most())] }

// A way to share a budget between two halves, in which the second gets `share` rules.
pub data Split { score: Score, share: Size }

pub fn best_split(left: Table, right: Table, rules: Size) -> Split {
  // Neither half is given more than it can use while the other is short.
  most = min(rules, right.most())
  var best = Split { score: add(left.at(rules - most), right.at(most)), share: most }
  for share in max(rules - left.most(), 0)..most {
    score = add(left.scores[rules - share], right.scores[share])
    if score < best.score { best = Split { score, share } }
  }

  best
}

// Returns the table for the keys of two halves together.
pub fn joined(left: Table, right: Table, limit: Budget) -> Table {
  most = min(left.most() + right.most(), limit)
  Table { scores: List.filled_by(most + 1, rules => best_split(left, right, rules).score) }
}

// A rule that could go at a branch. It adds its fee to the score, and may have others inside it.
pub data Offer { fee: Score, nests: Bool }

// How much of a budget is left for the rules inside this one.
pub fn Offer.room(self, rules: Size) -> Size {
  require rules >= 1

  if @nests { rules - 1 } else { 0 }
}

// Returns the table for a branch that may take the offer, given its tables if it doesn't and does.
pub fn with_offer(without: Table, inside: Table, offered: Offer?, limit: Budget) -> Table {
  offer = offered else return without
  most = min(max(without.most(), offer.room(inside.most() + 1) + 1), limit)
  var scores: List<Score> = List.filled_by(most + 1, rules => {
    if rules == 0 {
      without.at(0)
    } else {
      min(without.at(rules), add(offer.fee, inside.at(offer.room(rules))))
    }
  })

  while scores.size > 1 and scores[scores.size - 2] == scores[scores.size - 1] { _ = scores.pop() }
  Table { scores }
}
