// Entries for the tests that compare the package with a model.

import prefixes { Entry, Role }
import random

pub type Letter = Int where 0 <= it <= 2

// With few letters, short keys and small weights, generated keys often nest, repeat and tie.
pub type Word = List<Letter> where it.size <= 3
pub type SmallWeight = Int where 0 <= it <= 9
pub type SmallRole = wanted(SmallWeight) | unwanted(SmallWeight) | protected
pub type Words = List<(Word, SmallRole)> where it.size <= 7
pub type SmallLimit = Int where 0 <= it <= 4

pub fn entries_of(words: Words) -> List<Entry<Int>> {
  words.map(((word, role)) => Entry<Int> {
    key: word.map(letter => Int(letter)),
    role: match role {
      :wanted(weight) => :wanted(weight)
      :unwanted(weight) => :unwanted(weight)
      :protected => :protected
    },
  })
}

// Half of the keys branch off an earlier one, so that they nest and repeat in any alphabet.
pub fn random_entries(seed: Int, count: Size, letters: Size, heaviest: Int) -> List<Entry<Int>> {
  var rng = random.new(seed), entries = List<Entry<Int>>()
  for _ in 0..count {
    var key = List<Int>()
    if rng.chance(0.5) and rng.choice(entries) is some(earlier) {
      key.extend(earlier.key[..rng.below(earlier.key.size + 1)])
    }

    for _ in 0..rng.below(9) { key.push(rng.below(letters)) }
    weight = rng.below(heaviest + 1)
    role: Role = match rng.below(20) {
      0 => :protected
      1..=7 => :unwanted(weight)
      else => :wanted(weight)
    }

    entries.push(Entry { key, role })
  }

  entries
}
