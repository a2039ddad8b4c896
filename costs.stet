// The least cost at each budget, which all three kinds of result keep.

import ./filters { Budget }

// The least cost with 0, 1, 2 … rules. It stops where the rest up to the limit are the same, so
// that a huge limit takes no room.
pub type Costs { by_rules: List<Int> }
  claim are_costs(@by_rules)

// No cost is negative, and one more rule never does harm.
pub spec fn are_costs(costs: [Int]) -> Bool {
  costs.size > 0
    and (every cost in costs { cost >= 0 })
    and every at in 1..costs.size { costs[at] <= costs[at - 1] }
}

internal fn Costs.new(take by_rules: List<Int>) -> Costs {
  proved require are_costs(by_rules)

  Costs { by_rules }
}

// The most rules that make a difference.
pub fn Costs.most(self) -> Size { @by_rules.size - 1 }

pub fn Costs.at(self, rules: Budget) -> Int { @by_rules[min(rules, @most())] }

pub fn Costs.least(self) -> Int { @at(@most()) }

// Returns how much less this many rules cost than one fewer.
pub fn Costs.saving_at(self, rules: Budget) -> Int {
  require rules >= 1
  claim result >= 0

  @at(rules - 1) - @at(rules)
}

// Returns the costs if this much has to be paid as well, whatever the budget.
internal fn Costs.plus(self, fixed_cost: Int) -> Costs {
  proved require 0 <= fixed_cost <= Int.max_value() - @at(0)
  claim result.most() == @most()
  claim every rules: Budget { result.at(rules) == fixed_cost + @at(rules) }

  Costs { by_rules: @by_rules.map(cost => fixed_cost + cost) }
}
