// This file is only here for its proofs, and the package's users can't import it.
//
// Generic code is proved for the types that it's called with. The demo and the script add Char and
// u8 to these.

import ./prefixes { Budget, Entry, choose }

pub fn with_numbers(entries: [Entry<Int>], limit: Budget) -> Int { choose(entries, limit).cost }

pub fn with_words(entries: [Entry<Text>], limit: Budget) -> Int { choose(entries, limit).cost }

pub fn with_bits(entries: [Entry<Bool>], limit: Budget) -> Int { choose(entries, limit).cost }

pub fn with_pairs(entries: [Entry<(Text, Int)>], limit: Budget) -> Int {
  choose(entries, limit).cost
}
