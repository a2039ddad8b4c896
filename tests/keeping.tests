// Examples of keeping prefixes, with a letter for each symbol.

import prefixes {
  Budget, CatchesProtected, Entry, KeptChoice, Role, TooHeavy, TooManyKept, choose_keeping,
}
import sim
import tasks
import ./words { Words, entries_of }

const most = Int.max_value()

fn chosen(words: [(Str, Role)], limit: Budget, keep: [Str]) -> KeptChoice<Char> {
  choose_keeping(entries_of(words), limit, keep.map(prefix => prefix.char_list()))
}

// The costs are for the budgets from the number kept up to the limit.
fn expect_choice(
  choice: KeptChoice<Char>,
  prefixes: [Text],
  costs: [Int],
  missed: [Text] = [],
  wrongly_caught: [Text] = [],
) {
  expect choice.prefixes.map(prefix => Text.from_chars(prefix)) == prefixes
  budgets = choice.limit - choice.kept_count + 1
  expect List.filled_by(budgets, added => choice.cost_at(choice.kept_count + added)) == costs
  expect choice.cost == costs[costs.size - 1]
  expect choice.missed.map(entry => Text.from_chars(entry.key)) == missed
  expect choice.wrongly_caught.map(entry => Text.from_chars(entry.key)) == wrongly_caught
}

fn animals() -> Words {
  [
    ("cat", :wanted(5)),
    ("cub", :wanted(3)),
    ("dog", :wanted(4)),
    ("cow", :unwanted(1)),
    ("elk", :unwanted(9)),
  ]
}

test "the rest of the limit goes on added prefixes" {
  expect_choice(chosen(animals(), 2, ["do"]), ["c", "do"], [8, 1], wrongly_caught: ["cow"])

  choice = chosen(animals(), 3, ["do"])
  expect_choice(choice, ["cat", "cub", "do"], [8, 1, 0])
  expect choice.saving_at(2) == 7 and choice.saving_at(3) == 1
}

test "there's no cost below the number kept, or above the limit" {
  sim.allow_panics(1)
  choice = chosen(animals(), 3, ["do"])
  budget = each(-1, 0, 4)
  expect tasks.isolated(() => choice.cost_at(budget)) fails tasks.StopReport { .. }
}

test "there's no saving up to the number kept, or above the limit" {
  sim.allow_panics(1)
  choice = chosen(animals(), 3, ["do"])
  budget = each(0, 1, 4)
  expect tasks.isolated(() => choice.saving_at(budget)) fails tasks.StopReport { .. }
}

test "a prefix is kept even if it catches nothing, or only does harm" {
  expect_choice(chosen(animals(), 3, ["x", "co"]), ["c", "co", "x"], [13, 5], ["dog"], ["cow"])
}

test "a key that a kept prefix catches costs nothing more to catch again" {
  words: Words = [("aa", :wanted(3)), ("ab", :wanted(3)), ("ac", :unwanted(10))]
  expect_choice(chosen(words, 2, ["ac"]), ["a", "ac"], [16, 10], wrongly_caught: ["ac"])
}

test "an added prefix isn't shortened for a key that a kept one catches" {
  words: Words = [("aa", :wanted(2)), ("abc", :wanted(3))]
  expect_choice(chosen(words, 4, ["aa"]), ["aa", "abc"], [3, 0, 0, 0])
}

test "an added prefix may be the start of a kept one that's too long to catch its key" {
  words: Words = [("cat", :wanted(5)), ("cow", :unwanted(9))]
  expect_choice(chosen(words, 3, ["cats"]), ["cat", "cats"], [5, 0, 0])
}

test "a prefix that's listed twice counts once, and one inside another counts too" {
  keep = ["d", "ca", "c", "d"]
  expect_choice(chosen(animals(), 3, keep), ["c", "ca", "d"], [1], wrongly_caught: ["cow"])
  expect chosen(animals(), 2, keep) fails TooManyKept { kept_count: 3, limit: 2 }
}

test "keeping the empty prefix isn't the same as keeping nothing" {
  expect_choice(chosen(animals(), 2, [""]), [""], [10, 10], wrongly_caught: ["cow", "elk"])
  expect_choice(chosen(animals(), 2, []), ["c", "dog"], [12, 5, 1], wrongly_caught: ["cow"])
}

test "the unwanted weight that the kept prefixes catch has to fit in an Int" {
  words: Words = [("ax", :unwanted(most)), ("ay", :unwanted(most))]
  expect_choice(chosen(words, 1, ["ax"]), ["ax"], [most], wrongly_caught: ["ax"])
  expect chosen(words, 1, ["a"]) fails TooHeavy {}
}

test "so does that weight and the missed weight together, even if more prefixes would lower it" {
  words: Words = [("a", :unwanted(most - 1)), ("b", :wanted(1)), ("c", :wanted(1))]
  expect chosen(words, 3, ["a"]) fails TooHeavy {}
  expect_choice(chosen(words, 3, ["a", "b"]), ["a", "b", "c"], [most, most - 1], [], ["a"])
}

test "wanted weights that are too heavy for choose are too heavy even if they're caught" {
  expect chosen([("a", :wanted(most)), ("b", :wanted(1))], 2, ["a", "b"]) fails TooHeavy {}
}

test "a prefix that catches a protected key can't be kept" {
  words = animals() + [("dove", :protected), ("doe", :protected)]
  expect chosen(words, 4, ["dov", "doe", "do", "c"]) fails CatchesProtected {
    prefix_at: 1,
    entry_at: 6,
  }

  expect chosen([("", :protected)], 1, [""]) fails CatchesProtected { prefix_at: 0, entry_at: 0 }
}

test "a prefix beside a protected key can be kept" {
  expect_choice(chosen([("dog", :wanted(4)), ("dove", :protected)], 2, ["dog"]), ["dog"], [0, 0])
}

test "a kept prefix may start with a protected key, which the added ones spare" {
  choice = chosen(animals() + [("c", :protected)], 2, ["cu"])
  expect_choice(choice, ["cat", "cu"], [9, 4], ["dog"])
}

test "too many prefixes are reported first, and then too much weight" {
  words: Words = [("aa", :protected), ("ax", :unwanted(most)), ("ay", :unwanted(most))]
  expect chosen(words, 0, ["a"]) fails TooManyKept { kept_count: 1, limit: 0 }
  expect chosen(words, 1, ["a"]) fails TooHeavy {}
}

test "prefixes are kept when there are no entries" {
  expect_choice(chosen([], 3, ["b", "a"]), ["a", "b"], [0, 0])
  expect_choice(chosen([], 0, []), [], [0])
}

test "a huge limit has a cost for every budget" {
  choice = chosen(animals(), most, ["e"])
  expect choice.cost_at(most) == 9 and choice.saving_at(most) == 0
}

test "a kept prefix takes a place that a thousand narrow ones would need to beat a wide one" {
  wanted = List.filled_by(1500, at => Entry<Int> { key: [7, at], role: :wanted(5) })
  entries = wanted + [Entry { key: [7], role: :unwanted(6) }]

  wide = choose_keeping(entries, 1499, [[8]])
  expect wide.prefixes == [[7], [8]] and wide.cost == 6

  one_short = choose_keeping(entries, 1500, [[8]])
  expect one_short.prefixes.size == 1500 and one_short.missed.size == 1 and one_short.cost == 5

  narrow = choose_keeping(entries, 1501, [[8]])
  expect narrow.prefixes == wanted.map(entry => entry.key) + [[8]]
  expect narrow.cost_at(1) == 7500
  for budget in 2..=1499 { expect narrow.cost_at(budget) == 6 }
  expect narrow.cost_at(1500) == 5 and narrow.cost_at(1501) == 0
}
