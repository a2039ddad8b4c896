// The three kinds of result, and what a caller can ask of them.

part of prefixes

// What `choose` returns.
pub type Choice<Symbol: Owned> {
  // The rules, in dictionary order. None of them starts with another.
  pub readonly prefixes: List<List<Symbol>>,
  // The wanted keys that no prefix catches, in dictionary order.
  pub readonly missed: List<Entry<Symbol>>,
  // The unwanted keys that some prefix catches, in dictionary order.
  pub readonly wrongly_caught: List<Entry<Symbol>>,
  // The total weight of those two lists.
  pub readonly cost: Int,
  pub readonly limit: Budget,
  costs: Costs,
}

// Returns the least cost that any set of at most `budget` prefixes has.
pub fn Choice.cost_at(self, budget: Budget) -> Int {
  require budget <= @limit

  @costs.at(budget)
}

// Returns how much less `budget` rules cost than one rule fewer. A rule may save more than the one
// before it did, so a saving of 0 doesn't mean that more rules are useless.
pub fn Choice.saving_at(self, budget: Budget) -> Int {
  require 1 <= budget <= @limit
  claim result >= 0

  @costs.saving_at(budget)
}

// What `choose_for` returns.
pub type FilterChoice<Symbol: Ordered + Owned> {
  // The rules, in dictionary order, except that each comes after all those that lie inside it. So
  // the first one that matches a key is the one that decides it.
  pub readonly rules: List<Rule<Symbol>>,
  // The wanted keys that aren't caught, in dictionary order.
  pub readonly missed: List<Entry<Symbol>>,
  // The unwanted keys that are caught, in dictionary order.
  pub readonly wrongly_caught: List<Entry<Symbol>>,
  // The total weight of those two lists.
  pub readonly cost: Int,
  pub readonly limit: Budget,
  costs: Costs,
}
  claim are_in_match_order(@rules)

// Returns the least cost that any set of at most `budget` rules has, in the same filter.
pub fn FilterChoice.cost_at(self, budget: Budget) -> Int {
  require budget <= @limit

  @costs.at(budget)
}

// Returns how much less `budget` rules cost than one rule fewer.
pub fn FilterChoice.saving_at(self, budget: Budget) -> Int {
  require 1 <= budget <= @limit
  claim result >= 0

  @costs.saving_at(budget)
}

// Returns the rule that decides a key, which is the longest that it starts with. The key is caught
// if that's a catching rule, and isn't if it's an exception or there's none.
pub fn FilterChoice.rule_for(self, key: [Symbol]) -> read Rule<Symbol>? {
  claim (result is none) == every rule in @rules { not catches(rule.prefix, key) }
  claim if result is some(found) {
    any at, rule in @rules {
      rule == found
        and decides(rule, key, @rules)
        and every i in 0..at { not catches(@rules[i].prefix, key) }
    }
  }

  claim is_caught_under(key, @rules) == (result is some(found) and found.sort == :catching)

  proof if @rules.find_where(rule => catches(rule.prefix, key)) is some(at) {
    first_match_decides(@rules, key, at)
  }

  @rules.first_where(rule => key.starts_with(rule.prefix))
}

// What `choose_keeping` returns.
pub type KeptChoice<Symbol: Owned> {
  // The kept prefixes and the added ones together, in dictionary order.
  pub readonly prefixes: List<List<Symbol>>,
  // The wanted keys that no prefix catches, in dictionary order.
  pub readonly missed: List<Entry<Symbol>>,
  // The unwanted keys that some prefix catches, in dictionary order.
  pub readonly wrongly_caught: List<Entry<Symbol>>,
  // The total weight of those two lists.
  pub readonly cost: Int,
  // How many different prefixes are kept, which is the least budget.
  pub readonly kept_count: Size,
  pub readonly limit: Budget,
  // These go by how many prefixes are added.
  costs: Costs,
}

// Returns the least cost that any set of at most `budget` prefixes has, if it has the kept ones.
pub fn KeptChoice.cost_at(self, budget: Budget) -> Int {
  require @kept_count <= budget <= @limit

  @costs.at(budget - @kept_count)
}

// Returns how much less `budget` prefixes cost than one prefix fewer.
pub fn KeptChoice.saving_at(self, budget: Budget) -> Int {
  require @kept_count < budget <= @limit
  claim result >= 0

  @costs.saving_at(budget - @kept_count)
}
