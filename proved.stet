// This file is only here for its proofs, and the package's users can't import it.
//
// Generic code is proved for the types that it's called with. The demo and the script add Char and
// u8 to these.

import ./prefixes { Budget, Entry, choose }

// The cost that's shown for a smaller budget is what asking with that budget gives.
pub fn smaller_budget_is_real(entries: [Entry<Int>], limit: Budget, budget: Budget) -> Bool {
  require budget <= limit
  claim if succeeds { result }

  choose(entries, limit).cost_at(budget) == choose(entries, budget).cost
}

pub fn with_words(entries: [Entry<Text>], limit: Budget) -> Int { choose(entries, limit).cost }

pub fn with_bits(entries: [Entry<Bool>], limit: Budget) -> Int { choose(entries, limit).cost }

pub fn with_pairs(entries: [Entry<(Text, Int)>], limit: Budget) -> Int {
  choose(entries, limit).cost
}
