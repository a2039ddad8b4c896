// Adds up the weights that a cost is made of, without overflow.

import ./entries { Entry }
import ./meaning { total_unwanted, total_wanted }

pub type Side = wanted | unwanted

// Returns the total weight of the wanted entries or the unwanted ones, if an Int can hold it.
pub inline fn total_weight<Symbol: Owned>(entries: [Entry<Symbol>], side: Side) -> Int? {
  spec exact = if side == :wanted { total_wanted(entries) } else { total_unwanted(entries) }
  claim if result is some(total) { total == exact } else { exact > Int.max_value() }

  var total = 0
  for entry in entries {
    match (entry.role, side) {
      (:wanted(weight), :wanted) | (:unwanted(weight), :unwanted) =>
        total = try total.checked_add(weight)
      else => {}
    }
  }

  total
}
