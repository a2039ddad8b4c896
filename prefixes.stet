// Chooses a limited number of prefix rules that catch the keys you want, and as little else as
// possible. A prefix catches every key that starts with it.

pub module

import ./budget
import ./candidates { candidates_of }
import ./entries { in_key_order }
import ./mistakes { mistakes_of }
import ./tree { nodes_of }

// A key and its role: `Entry { key: [4, 1, 5], role: :wanted(20) }`.
pub type Entry<Symbol: Owned> = entries.Entry<Symbol>

// `:wanted(weight)`, `:unwanted(weight)` or `:protected`.
pub type Role = entries.Role

// What it costs to get a key wrong. It's any Int from 0 up.
pub type Weight = entries.Weight

// A number of rules.
pub type Budget = Int where it >= 0

// With no rules, the cost is the total wanted weight, so that total has to fit in an Int.
pub data TooHeavy {}

TooHeavy is Shown {
  fn text(self) -> Text {
    "the weights of the wanted keys add up to more than an Int can hold"
  }
}

pub type Choice<Symbol: Owned> {
  // The rules, in dictionary order. None of them starts with another.
  pub readonly prefixes: List<List<Symbol>>,
  // The wanted keys that no prefix catches, in dictionary order.
  pub readonly missed: List<Entry<Symbol>>,
  // The unwanted keys that some prefix catches, in dictionary order.
  pub readonly wrongly_caught: List<Entry<Symbol>>,
  // The total weight of those two lists.
  pub readonly cost: Int,
}

// Returns the cheapest set of at most `limit` prefixes that catches no protected key, and the
// smallest such set if there's a tie. A symbol can't be a float, since NaN has no place in an
// order.
pub fn choose<Symbol: Ordered + Key + Copy + Owned>(
  entries: [Entry<Symbol>],
  limit: Budget,
) -> Choice<Symbol> fails TooHeavy {
  sorted = in_key_order(entries)
  wanted = wanted_weight(sorted)
  plan = budget.plan(candidates_of(sorted, nodes_of(sorted)), limit)
  mistakes = mistakes_of(sorted, plan.chosen)
  Choice {
    prefixes: plan.chosen.map(rule => copy sorted[rule.node.start].key[..rule.node.depth]),
    missed: mistakes.missed,
    wrongly_caught: mistakes.wrongly_caught,
    cost: wanted - plan.gains[plan.gains.size - 1],
  }
}

fn wanted_weight<Symbol: Owned>(entries: [Entry<Symbol>]) -> Int {
  var total = 0
  for entry in entries {
    if entry.role is :wanted(weight) { total = total.checked_add(weight) else fail TooHeavy {} }
  }

  total
}
