// Inputs for the tests that generate theirs, with a whole number for each symbol.

import prefixes { Entry, Role }
import random

// With few letters, short keys and small weights, generated keys often nest, repeat and tie.
pub type Letter = Int where 0 <= it <= 2
pub type SmallKey = List<Letter> where it.size <= 3
pub type SmallWeight = Int where 0 <= it <= 9
pub type SmallRole = wanted(SmallWeight) | unwanted(SmallWeight) | protected
pub type Sample = List<(SmallKey, SmallRole)> where it.size <= 7
pub type SmallKeep = List<SmallKey> where it.size <= 3
pub type SmallLimit = Int where 0 <= it <= 4

pub fn sampled_entries(sample: Sample) -> List<Entry<Int>> {
  sample.map(((key, role)) => Entry<Int> {
    key: key.map(letter => Int(letter)),
    role: match role {
      :wanted(weight) => :wanted(weight)
      :unwanted(weight) => :unwanted(weight)
      :protected => :protected
    },
  })
}

pub fn sampled_prefixes(keep: SmallKeep) -> List<List<Int>> {
  keep.map(prefix => prefix.map(letter => Int(letter)))
}

// Half of the keys branch off an earlier one, so that they nest and repeat in any alphabet.
pub fn random_entries(seed: Int, count: Size, letters: Size, heaviest: Int) -> List<Entry<Int>> {
  var rng = random.new(seed), entries = List<Entry<Int>>()
  for _ in 0..count {
    var key = List<Int>()
    if rng.chance(0.5) and rng.choice(entries) is some(earlier) {
      key.extend(earlier.key[..rng.below(earlier.key.size + 1)])
    }

    for _ in 0..rng.below(9) { key.push(rng.below(letters)) }
    weight = rng.below(heaviest + 1)
    role: Role = match rng.below(20) {
      0 => :protected
      1..=7 => :unwanted(weight)
      else => :wanted(weight)
    }

    entries.push(Entry { key, role })
  }

  entries
}
