// Chooses a limited number of prefix rules that catch the keys you want, and as little else as
// possible. A prefix catches every key that starts with it.

pub module

import ./budget { best_plan }
import ./candidates { candidates_of }
import ./entries { in_key_order }
import ./mistakes { mistakes_of }
import ./tree { nodes_of }

// A key and its role: `Entry { key: [4, 1, 5], role: :wanted(20) }`.
pub type Entry<Symbol: Owned> = entries.Entry<Symbol>

// `:wanted(weight)`, `:unwanted(weight)` or `:protected`.
pub type Role = entries.Role

// What it costs to get a key wrong. It's any Int from 0 up.
pub type Weight = entries.Weight

// A number of rules.
pub type Budget = Int where it >= 0

// With no rules, the cost is the total wanted weight, so that total has to fit in an Int.
pub data TooHeavy {}

TooHeavy is Shown {
  fn text(self) -> Text {
    "the weights of the wanted keys add up to more than an Int can hold"
  }
}

pub type Choice<Symbol: Owned> {
  // The rules, in dictionary order. None of them starts with another.
  pub readonly prefixes: List<List<Symbol>>,
  // The wanted keys that no prefix catches, in dictionary order.
  pub readonly missed: List<Entry<Symbol>>,
  // The unwanted keys that some prefix catches, in dictionary order.
  pub readonly wrongly_caught: List<Entry<Symbol>>,
  // The total weight of those two lists.
  pub readonly cost: Int,
  pub readonly limit: Budget,
  // The least cost with 0, 1, 2 … rules. It stops where the rest up to the limit are the same, so
  // that a huge limit takes no room.
  costs: List<Int>,
} where costs.size > 0

// Returns the least cost that any set of at most `budget` prefixes has.
pub fn Choice.cost_at(self, budget: Budget) -> Int {
  require budget <= @limit

  @costs[min(budget, @costs.size - 1)]
}

// Returns how much less `budget` rules cost than one rule fewer. A rule may save more than the one
// before it did, so a saving of 0 doesn't mean that more rules are useless.
pub fn Choice.saving_at(self, budget: Budget) -> Int {
  require 1 <= budget <= @limit

  @cost_at(budget - 1) - @cost_at(budget)
}

// Returns the cheapest set of at most `limit` prefixes that catches no protected key, and the
// smallest such set if there's a tie. A symbol can't be a float, since NaN has no place in an
// order.
pub fn choose<Symbol: Ordered + Key + Copy + Owned>(
  entries: [Entry<Symbol>],
  limit: Budget,
) -> Choice<Symbol> fails TooHeavy {
  sorted = in_key_order(entries)
  wanted = wanted_weight(sorted)
  plan = best_plan(candidates_of(sorted, nodes_of(sorted)), limit)
  mistakes = mistakes_of(sorted, plan.chosen)
  Choice {
    prefixes: plan.chosen.map(rule => copy sorted[rule.node.start].key[..rule.node.depth]),
    missed: mistakes.missed,
    wrongly_caught: mistakes.wrongly_caught,
    cost: wanted - plan.gains[plan.gains.size - 1],
    limit,
    costs: plan.gains.map(gain => wanted - gain),
  }
}

fn wanted_weight<Symbol: Owned>(entries: [Entry<Symbol>]) -> Int {
  var total = 0
  for entry in entries {
    if entry.role is :wanted(weight) { total = total.checked_add(weight) else fail TooHeavy {} }
  }

  total
}
