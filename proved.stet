// This file is only here for its proofs, and the package's users can't import it.
//
// Generic code is proved just for the types that it's called with. So each type of symbol that
// README.md promises has a function here, which has `choose` and the laws below proved for it.

import ./meaning { total_wanted }
import ./prefixes { Budget, Entry, choose }

pub fn with_ints(trial: Trial<Int>) -> Bool { keeps_the_laws(trial) }

pub fn with_bytes(trial: Trial<u8>) -> Bool { keeps_the_laws(trial) }

pub fn with_chars(trial: Trial<Char>) -> Bool { keeps_the_laws(trial) }

pub fn with_bits(trial: Trial<Bool>) -> Bool { keeps_the_laws(trial) }

pub fn with_words(trial: Trial<Text>) -> Bool { keeps_the_laws(trial) }

pub fn with_pairs(trial: Trial<(Text, Int)>) -> Bool { keeps_the_laws(trial) }

// The arguments of the laws.
pub data Trial<Symbol: Owned> { entries: List<Entry<Symbol>>, limit: Budget, budget: Budget }

fn keeps_the_laws<Symbol: Ordered + Key + Copy + Owned>(trial: Trial<Symbol>) -> Bool {
  smaller_budget_is_real(trial.entries, trial.limit, min(trial.budget, trial.limit))
}

// The cost that's shown for a smaller budget is what asking with that budget gives.
fn smaller_budget_is_real<Symbol: Ordered + Key + Copy + Owned>(
  entries: [Entry<Symbol>],
  limit: Budget,
  budget: Budget,
) -> Bool {
  require budget <= limit
  claim if total_wanted(entries) <= Int.max_value() { succeeds and result }

  choose(entries, limit).cost_at(budget) == choose(entries, budget).cost
}
