// Chooses a limited number of prefix rules that catch the keys you want, and as little else as
// possible. A prefix catches every key that starts with it.

pub module

part proofs/attained, proofs/budgets, proofs/longest, proofs/optimal, proofs/order

import ./budget { are_apart, beats_its_parts, best, best_plan, ended_by }
import ./candidates { Candidate, are_candidates, are_in_order, candidates_of, is_safe }
import ./entries { catches, gain_of, in_key_order, is_in_key_order, total_gain }
import ./meaning {
  are_sorted_and_separate, cost_of, is_attainable, is_caught, is_longest, is_missed, is_needed,
  is_wrongly_caught, spares_protected, total_wanted, would_lose_a_key,
}
import ./mistakes { catch_the_same, is_covered, mistakes_of }
import ./tree { Node, catches_just, is_complete, is_deepest, is_exact, nodes_of }

// A key and its role: `Entry { key: [4, 1, 5], role: :wanted(20) }`.
pub type Entry<Symbol: Owned> = entries.Entry<Symbol>

// `:wanted(weight)`, `:unwanted(weight)` or `:protected`.
pub type Role = entries.Role

// What it costs to get a key wrong. It's any Int from 0 up.
pub type Weight = entries.Weight

// A number of rules.
pub type Budget = Int where it >= 0

// With no rules, the cost is the total wanted weight, so that total has to fit in an Int.
pub data TooHeavy {}

TooHeavy is Shown {
  fn text(self) -> Text {
    "the weights of the wanted keys add up to more than an Int can hold"
  }
}

pub type Choice<Symbol: Owned> {
  // The rules, in dictionary order. None of them starts with another.
  pub readonly prefixes: List<List<Symbol>>,
  // The wanted keys that no prefix catches, in dictionary order.
  pub readonly missed: List<Entry<Symbol>>,
  // The unwanted keys that some prefix catches, in dictionary order.
  pub readonly wrongly_caught: List<Entry<Symbol>>,
  // The total weight of those two lists.
  pub readonly cost: Int,
  pub readonly limit: Budget,
  // The least cost with 0, 1, 2 … rules. It stops where the rest up to the limit are the same, so
  // that a huge limit takes no room.
  costs: List<Int>,
}
  claim @costs.size > 0 and every cost in @costs { cost >= 0 }
  // One more rule never does harm.
  claim every at in 1..@costs.size { @costs[at] <= @costs[at - 1] }

// Returns the least cost that any set of at most `budget` prefixes has.
pub fn Choice.cost_at(self, budget: Budget) -> Int {
  require budget <= @limit

  @costs[min(budget, @costs.size - 1)]
}

// Returns how much less `budget` rules cost than one rule fewer. A rule may save more than the one
// before it did, so a saving of 0 doesn't mean that more rules are useless.
pub fn Choice.saving_at(self, budget: Budget) -> Int {
  require 1 <= budget <= @limit
  claim result >= 0

  @cost_at(budget - 1) - @cost_at(budget)
}

// Returns the cheapest set of at most `limit` prefixes that catches no protected key, and the
// smallest such set if there's a tie. A symbol can't be a float, since NaN has no place in an
// order.
pub fn choose<Symbol: Ordered + Key + Copy + Owned>(
  entries: [Entry<Symbol>],
  limit: Budget,
) -> Choice<Symbol> fails TooHeavy {
  claim terminates
  claim fails == (total_wanted(entries) > Int.max_value())
  claim if succeeds { result.limit == limit and result.prefixes.size <= limit }
  claim if succeeds { spares_protected(entries, result.prefixes) }
  claim if succeeds { result.cost == cost_of(entries, result.prefixes) }
  claim if succeeds {
    is_permutation(result.missed, entries.filter(entry => is_missed(entry, result.prefixes)))
  }

  claim if succeeds {
    is_permutation(
      result.wrongly_caught,
      entries.filter(entry => is_wrongly_caught(entry, result.prefixes)),
    )
  }

  claim if succeeds {
    result.cost == (result.missed + result.wrongly_caught).sum(entry => entry.weight())
  }

  // No allowed set is cheaper, at the limit or at any smaller budget.
  claim if succeeds { result.cost == result.cost_at(limit) }
  claim if succeeds {
    every budget in 0..limit + 1 {
      every others: List<List<Symbol>> {
        if others.size <= budget and spares_protected(entries, others) {
          result.cost_at(budget) <= cost_of(entries, others)
        }
      }
    }
  }

  // The cost at each budget can really be had.
  claim if succeeds {
    every budget in 0..limit + 1 { is_attainable(entries, budget, result.cost_at(budget)) }
  }

  // Every smaller set is worse.
  claim if succeeds {
    every budget in 0..result.prefixes.size { result.cost < result.cost_at(budget) }
  }

  // Savings start from the whole wanted weight, and the rules that were left unused save nothing.
  claim if succeeds { result.cost_at(0) == total_wanted(entries) }
  claim if succeeds {
    every budget in result.prefixes.size + 1..limit + 1 { result.saving_at(budget) == 0 }
  }

  // No prefix could be made longer, to catch fewer unlisted keys, without losing a needed one.
  claim if succeeds {
    every prefix in result.prefixes { is_longest(entries, prefix) }
  }

  // Each list is in dictionary order, and no prefix starts with another.
  claim if succeeds { are_sorted_and_separate(result.prefixes) }
  claim if succeeds {
    is_in_key_order(result.missed) and is_in_key_order(result.wrongly_caught)
  }

  // Entries that share a key stay in the caller's order, which `in_key_order` claims to keep.
  spec listed = in_key_order(entries)
  claim if succeeds {
    result.missed == listed.filter(entry => is_missed(entry, result.prefixes))
      and result.wrongly_caught == listed.filter(entry => is_wrongly_caught(entry, result.prefixes))
  }

  wanted = wanted_weight(entries)
  sorted = in_key_order(entries)
  nodes = nodes_of(sorted)
  candidates = candidates_of(sorted, nodes)
  proof gain_is_bounded(sorted, nodes, candidates, candidates.size)
  plan = best_plan(candidates, limit)
  prefixes = prefixes_of(sorted, plan.chosen)
  proof {
    prefixes_make_the_gain(sorted, plan.chosen, prefixes)
    mistakes_add_up(sorted, prefixes)
    prefixes_are_sorted(sorted, plan.chosen, prefixes)
    mistakes_are_sorted(sorted, prefixes)
    prove every at, prefix in prefixes { is_longest(entries, prefix) } by {
      rule_is_longest(entries, sorted, nodes, candidates, plan.chosen[at], prefix)
    }

    table_is_a_floor(entries, sorted, nodes, candidates, limit)
    prove every budget in 0..limit + 1 {
      is_attainable(entries, budget, wanted - best(candidates, budget, candidates.size))
    } by {
      cell_is_attained(entries, sorted, nodes, candidates, budget)
    }
  }

  mistakes = mistakes_of(sorted, plan.chosen, prefixes)

  costs = costs_of(plan.gains, wanted)
  prove every at in 1..costs.size { costs[at] <= costs[at - 1] } by {
    best_grows(candidates, at - 1, at, candidates.size, candidates.size)
  }

  // If the plan had fewer rules than its last gain needs, they would beat the table.
  proof no_set_costs_less(sorted, nodes, candidates, prefixes, prefixes.size)
  prove costs.size == prefixes.size + 1
  prove costs[0] == wanted - best(candidates, 0, candidates.size)
  Choice {
    prefixes,
    missed: mistakes.missed,
    wrongly_caught: mistakes.wrongly_caught,
    cost: costs[costs.size - 1],
    limit,
    costs,
  }
}

fn prefixes_of<Symbol: Equal + Copy + Owned>(
  sorted: [Entry<Symbol>],
  chosen: [Candidate],
) -> List<List<Symbol>> {
  proved require every rule in chosen { is_exact(sorted, rule.node) }
  claim result.size == chosen.size
  claim every at, rule in chosen {
    result[at] == sorted[rule.node.start].key[..rule.node.depth]
      and catches_just(sorted, result[at], rule.node.start, rule.node.end)
  }

  var prefixes = List<List<Symbol>>()
  for rule in chosen {
    prefixes.push(copy sorted[rule.node.start].key[..rule.node.depth])
  }

  prefixes
}

fn costs_of(gains: [Int], wanted: Int) -> List<Int> {
  proved require every gain in gains { 0 <= gain <= wanted }
  claim result.size == gains.size and every at, cost in result { cost == wanted - gains[at] }

  gains.map(gain => wanted - gain)
}

fn wanted_weight<Symbol: Owned>(entries: [Entry<Symbol>]) -> Int {
  claim if succeeds {
    result == total_wanted(entries)
  } else {
    total_wanted(entries) > Int.max_value()
  }

  var total = 0
  for entry in entries {
    if entry.role is :wanted(weight) { total = total.checked_add(weight) else fail TooHeavy {} }
  }

  total
}
