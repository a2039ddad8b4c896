// The failures' messages: their exact words, and that what they say is true of the input.

import prefixes {
  Budget, CatchesProtected, Entry, Filter, Kind, Role, TooManyKept, choose, choose_for,
  choose_keeping,
}
import ./samples { Sample, SmallKeep, SmallLimit, sampled_entries, sampled_prefixes }
import ./words { Words, entries_of }

const most = Int.max_value()

// The message of the failure, or none if there isn't one.
fn refusal(words: [(Str, Role)], limit: Budget, keep: [Str]) -> Text? {
  prefixes = keep.map(prefix => prefix.char_list())
  _ = choose_keeping(entries_of(words), limit, prefixes) catch failure { return "{failure}" }
  none
}

const too_heavy = "the total weight of the wanted keys, or the cost with just the kept prefixes, "
  + "is more than an Int can hold"

test "too much weight isn't blamed on the wanted keys alone" {
  cases: List<(Words, Int, List<Str>)> = [
    ([("ax", :unwanted(most)), ("ay", :unwanted(most))], 1, ["a"]),
    ([("b", :wanted(most)), ("ax", :unwanted(1))], 2, ["a"]),
    ([("ax", :wanted(most)), ("ay", :wanted(1))], 1, []),
  ]

  for (words, limit, keep) in cases { expect refusal(words, limit, keep) == too_heavy }
}

test "the other two ways to choose give the same message" {
  entries = entries_of([("ax", :wanted(most)), ("ay", :wanted(1))])
  filter = Filter { kind: each(Kind.all) }
  expect ("{choose(entries, 1).cost}" catch failure { "{failure}" }) == too_heavy
  expect ("{choose_for(entries, 1, filter).cost}" catch failure { "{failure}" }) == too_heavy
}

test "the message for a clash points to the prefix and the key" {
  words: Words = [("dog", :wanted(4)), ("dove", :protected)]
  expect refusal(words, 2, ["do"])
    == "the kept prefix at index 0 catches the protected entry at index 1"
}

test "repeats count in a message's indexes, but not in its number of prefixes" {
  words: Words = [
    ("dove", :protected),
    ("doe", :wanted(4)),
    ("doe", :protected),
    ("doe", :protected),
  ]
  keep = ["x", "dov", "d", "dov", "d"]
  expect refusal(words, 3, keep)
    == "the kept prefix at index 2 catches the protected entry at index 2"
  expect refusal(words, 2, keep) == "more prefixes are kept (3) than the limit allows (2)"
}

expect "{TooManyKept { kept_count: 3, limit: 2 }}"
  == "more prefixes are kept (3) than the limit allows (2)"

expect "{CatchesProtected { prefix_at: 1, entry_at: 6 }}"
  == "the kept prefix at index 1 catches the protected entry at index 6"

// Whether one of the reasons that the message gives is true. One that gives no known reason isn't.
fn is_true(message: Str, entries: [Entry<Int>], limit: Int, keep: [List<Int>]) -> Bool {
  var wanted: i128 = 0, cost: i128 = 0
  for entry in entries {
    is_wanted = entry.role is :wanted(_)
    if is_wanted { wanted += entry.weight() }
    if is_wanted != keep.any(prefix => entry.key.starts_with(prefix)) { cost += entry.weight() }
  }

  if message.ends_with("more than an Int can hold") {
    return (message.contains("of the wanted keys") and wanted > Int.max_value())
      or (message.contains("the cost with just the kept prefixes") and cost > Int.max_value())
  }

  for i, prefix in keep {
    for j, entry in entries {
      if message == "the kept prefix at index {i} catches the protected entry at index {j}" {
        return entry.role is :protected and entry.key.starts_with(prefix)
      }
    }
  }

  kept = Set.of(keep).size
  message == "more prefixes are kept ({kept}) than the limit allows ({limit})" and kept > limit
}

test "a failure's message is true of the input that caused it" (
  sample: Sample,
  limit: SmallLimit,
  kept: SmallKeep,
) {
  // Either sort of weight may be so heavy that two keys overfill an Int.
  heavy = Int.max_value() / 9
  (wanted_scale, unwanted_scale) = (each(1, heavy), each(1, heavy))
  entries = sampled_entries(sample).map(entry => {
    role: Role = match entry.role {
      :wanted(weight) => :wanted(weight * wanted_scale)
      :unwanted(weight) => :unwanted(weight * unwanted_scale)
      :protected => :protected
    }

    Entry { key: entry.key, role }
  })

  keep = sampled_prefixes(kept)
  _ = choose_keeping(entries, limit, keep) catch failure {
    expect is_true("{failure}", entries, limit, keep)
  }
}
