// Reads each failure's message as a user would, and checks what it says against the input.

import prefixes { Entry, Role, choose_keeping }
import ./samples { Sample, SmallKeep, SmallLimit, sampled_entries, sampled_prefixes }

// Whether one of the reasons that the message gives is true. One that gives no known reason isn't.
fn is_true(message: Str, entries: [Entry<Int>], limit: Int, keep: [List<Int>]) -> Bool {
  var wanted: i128 = 0, cost: i128 = 0
  for entry in entries {
    is_wanted = entry.role is :wanted(_)
    if is_wanted { wanted += entry.weight() }
    if is_wanted != keep.any(prefix => entry.key.starts_with(prefix)) { cost += entry.weight() }
  }

  if message.ends_with("more than an Int can hold") {
    return (message.contains("of the wanted keys") and wanted > Int.max_value())
      or (message.contains("the cost with just the kept prefixes") and cost > Int.max_value())
  }

  for i, prefix in keep {
    for j, entry in entries {
      if message == "the kept prefix at index {i} catches the protected entry at index {j}" {
        return entry.role is :protected and entry.key.starts_with(prefix)
      }
    }
  }

  kept = Set.of(keep).size
  message == "more prefixes are kept ({kept}) than the limit allows ({limit})" and kept > limit
}

test "a failure's message is true of the input that caused it" (
  sample: Sample,
  limit: SmallLimit,
  kept: SmallKeep,
) {
  // Either sort of weight may be so heavy that two keys overfill an Int.
  heavy = Int.max_value() / 9
  (wanted_scale, unwanted_scale) = (each(1, heavy), each(1, heavy))
  entries = sampled_entries(sample).map(entry => {
    role: Role = match entry.role {
      :wanted(weight) => :wanted(weight * wanted_scale)
      :unwanted(weight) => :unwanted(weight * unwanted_scale)
      :protected => :protected
    }

    Entry { key: entry.key, role }
  })

  keep = sampled_prefixes(kept)
  _ = choose_keeping(entries, limit, keep) catch failure {
    expect is_true("{failure}", entries, limit, keep)
  }
}
