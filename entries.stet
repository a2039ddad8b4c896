// The keys that a caller gives, and what the caller wants for each.

// As in filters.stet, this is for the types. The helpers are `internal`.
pub module

// What it costs to get a key wrong.
pub type Weight = Int where it >= 0

// A wanted key costs its weight if it's missed, and an unwanted one if it's caught. A protected key
// may not be caught at any price.
pub type Role = wanted(Weight) | unwanted(Weight) | protected

pub data Entry<Symbol: Owned> { key: List<Symbol>, role: Role }

// A protected key has no weight, so it gives 0.
pub fn Entry.weight(self) -> Weight {
  match @role {
    :wanted(weight) | :unwanted(weight) => weight
    :protected => 0
  }
}

// Whether a prefix catches a key. It does if they're equal, too.
internal spec fn catches<Symbol: Exact + Equal>(prefix: [Symbol], key: [Symbol]) -> Bool {
  prefix.size <= key.size and key[..prefix.size] == prefix
}

// What catching a key takes off the cost.
internal spec fn gain_of<Symbol: Owned>(entry: Entry<Symbol>) -> Int {
  match entry.role {
    :wanted(weight) => weight
    :unwanted(weight) => -weight
    :protected => 0
  }
}

internal spec fn total_gain<Symbol: Owned>(entries: [Entry<Symbol>]) -> Int {
  entries.sum(entry => gain_of(entry))
}

internal spec fn is_in_key_order<Symbol: Ordered + Owned>(entries: [Entry<Symbol>]) -> Bool {
  every j in 0..entries.size {
    every i in 0..j { not (entries[j].key < entries[i].key) }
  }
}

// Returns the entries in dictionary order, in which the keys that share a prefix are neighbors.
// Entries with the same key stay in the order that they came.
internal fn in_key_order<Symbol: Ordered + Copy + Owned>(
  entries: [Entry<Symbol>],
) -> List<Entry<Symbol>> {
  claim is_in_key_order(result), is_permutation(result, entries)
  claim keeps_ties(result, entries, (a, b) => a.key < b.key)

  prove is_strict_weak_order(entries, (a, b) => a.key < b.key)
  entries.sorted_by(entry => entry.key[..])
}
