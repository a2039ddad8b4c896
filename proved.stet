// This file is only here for its proofs, and the package's users can't import it.
//
// Generic code is proved just for the types that it's called with. So each type of symbol that
// README.md promises has a function here, which has `choose` and the laws below proved for it.

import ./meaning { total_wanted }
import ./prefixes { Budget, Entry, choose }

pub fn with_ints(trial: Trial<Int>) -> Bool { keeps_the_laws(trial) }

pub fn with_bytes(trial: Trial<u8>) -> Bool { keeps_the_laws(trial) }

pub fn with_chars(trial: Trial<Char>) -> Bool { keeps_the_laws(trial) }

pub fn with_bits(trial: Trial<Bool>) -> Bool { keeps_the_laws(trial) }

pub fn with_words(trial: Trial<Text>) -> Bool { keeps_the_laws(trial) }

pub fn with_pairs(trial: Trial<(Text, Int)>) -> Bool { keeps_the_laws(trial) }

// The arguments of the laws.
pub data Trial<Symbol: Owned> { entries: List<Entry<Symbol>>, limit: Budget, budget: Budget }

fn keeps_the_laws<Symbol: Ordered + Key + Copy + Owned>(trial: Trial<Symbol>) -> Bool {
  budget = min(trial.budget, trial.limit)
  smaller_budget_is_real(trial.entries, trial.limit, budget)
    and (budget == 0 or saving_is_real(trial.entries, trial.limit, budget))
    and savings_add_up(trial.entries, trial.limit)
}

// The cost that's shown for a smaller budget is what asking with that budget gives.
fn smaller_budget_is_real<Symbol: Ordered + Key + Copy + Owned>(
  entries: [Entry<Symbol>],
  limit: Budget,
  budget: Budget,
) -> Bool {
  require budget <= limit
  claim if total_wanted(entries) <= Int.max_value() { succeeds and result }

  choose(entries, limit).cost_at(budget) == choose(entries, budget).cost
}

// What a rule is said to save is what raising the limit by that rule really saves.
fn saving_is_real<Symbol: Ordered + Key + Copy + Owned>(
  entries: [Entry<Symbol>],
  limit: Budget,
  budget: Budget,
) -> Bool {
  require 1 <= budget <= limit
  claim if total_wanted(entries) <= Int.max_value() { succeeds and result }

  choice = choose(entries, limit)
  without = choose(entries, budget - 1).cost
  prove without == choice.cost_at(budget - 1)
  with_it = choose(entries, budget).cost
  prove with_it == choice.cost_at(budget)
  choice.saving_at(budget) == without - with_it
}

// The savings lead from the cost of having no rules down to the cost, so none is counted twice.
fn savings_add_up<Symbol: Ordered + Key + Copy + Owned>(
  entries: [Entry<Symbol>],
  limit: Budget,
) -> Bool {
  claim if total_wanted(entries) <= Int.max_value() { succeeds and result }

  choice = choose(entries, limit)
  var left = choice.cost_at(0)
  for spent in 0..limit {
    invariant left == choice.cost_at(spent)

    left -= choice.saving_at(spent + 1)
  }

  left == choice.cost
}
