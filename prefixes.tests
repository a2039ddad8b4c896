import sim
import tasks
import ./tests/words { Words, entries_of }

// The chosen prefixes and their cost.
fn chosen(words: [(Str, Role)], limit: Budget) -> (List<Text>, Int) {
  choice = choose(entries_of(words), limit)
  (choice.prefixes.map(prefix => Text.from_chars(prefix)), choice.cost)
}

fn animals() -> Words {
  [("dog", :wanted(4)), ("cat", :wanted(5)), ("cow", :unwanted(1)), ("cub", :wanted(3))]
}

expect chosen([], 3) == ([], 0)
expect chosen(animals(), 0) == ([], 12)
expect chosen(animals(), 1) == ([""], 1)
expect chosen(animals(), 2) == ([""], 1)
expect chosen(animals(), each(3, Int.max_value())) == (["cat", "cub", "dog"], 0)

test "a protected key is spared at any price" {
  words: Words = [("ab", :wanted(Int.max_value())), (each("ab", "abc"), :protected)]
  expect chosen(words, 5) == ([], Int.max_value())
}

test "protecting the empty key rules out the empty prefix, and no other" {
  expect chosen(animals() + [("", :protected)], 1) == (["c"], 5)
}

test "a prefix isn't shortened to catch a key that weighs nothing" {
  free: Words = [(each("a", "aba", "abd"), each(Role.wanted(0), :unwanted(0)))]
  expect chosen(free + [("abc", :wanted(2))], 1) == (["abc"], 0)
}

test "a key that's listed more than once counts each time" {
  expect chosen([("a", :wanted(2)), ("a", :unwanted(3)), ("a", :wanted(2))], 1) == (["a"], 3)
}

test "both kinds of mistake are reported, even those that weigh nothing" {
  extra: Words = [("", :protected), ("ant", :wanted(0)), ("cod", :unwanted(0))]
  choice = choose(entries_of(animals() + extra), 1)
  expect choice.missed == entries_of([("ant", :wanted(0)), ("dog", :wanted(4))])
  expect choice.wrongly_caught == entries_of([("cod", :unwanted(0)), ("cow", :unwanted(1))])
  expect choice.cost == 5
}

test "a key that's both wanted and protected is reported as missed" {
  choice = choose(entries_of([("a", :protected), ("a", :wanted(7))]), 1)
  expect choice.missed == entries_of([("a", :wanted(7))])
}

test "a rule may save more than the one before it" {
  choice = choose(entries_of(animals()), 4)
  expect [0, 1, 2, 3, 4].map(budget => choice.cost_at(budget)) == [12, 1, 1, 0, 0]
  expect [1, 2, 3, 4].map(budget => choice.saving_at(budget)) == [11, 0, 1, 0]
}

test "a huge limit has a cost for every budget" {
  choice = choose(entries_of(animals()), Int.max_value())
  expect choice.cost_at(Int.max_value()) == 0 and choice.saving_at(Int.max_value()) == 0
}

test "the search outlasts a thousand rules that save nothing, if the limit has room for more" {
  wanted = List.filled_by(1500, at => Entry<Int> { key: [7, at], role: :wanted(5) })
  entries = wanted + [Entry { key: [7], role: :unwanted(6) }]
  expect choose(entries, 1498).prefixes == [[7]]
  expect choose(entries, 1499).cost == 5
  expect choose(entries, Int.max_value()).cost == 0
}

test "a symbol can be a whole word" {
  entries: List<Entry<Text>> = [
    Entry { key: ["api", "users", "new"], role: :wanted(1) },
    Entry { key: ["api", "users", "old"], role: :wanted(1) },
    Entry { key: ["api", "users2"], role: :protected },
  ]

  expect choose(entries, 1).prefixes == [["api", "users"]]
}

test "only a total of wanted weights that no cost could hold is refused" {
  most = Int.max_value()
  expect chosen([("a", :wanted(most)), ("b", :wanted(1))], 2) fails TooHeavy {}
  expect chosen([("a", :wanted(most - 1)), ("b", :wanted(1))], 1) == ([""], 0)
  expect chosen([("a", :unwanted(most)), ("b", :unwanted(most)), ("c", :wanted(1))], 1)
    == (["c"], 0)
}

test "entries with the same key are reported in the order that they were given" {
  given = entries_of([("b", :wanted(2)), ("a", :wanted(9)), ("b", :wanted(1)), ("b", :wanted(3))])
  expect choose(given, 0).missed == [given[1], given[0], given[2], given[3]]
}

test "a protected entry weighs nothing" { expect entries_of([("a", :protected)])[0].weight() == 0 }

// The table isn't filled past the limit, so any answer there could be wrong.
test "asking for the cost of a budget that's out of range panics" {
  sim.allow_panics(1)
  choice = choose(entries_of(animals()), 2)
  budget = each(-1, 3)
  expect tasks.isolated(() => choice.cost_at(budget)) fails tasks.StopReport { .. }
}

test "asking for the saving of a budget that's out of range panics" {
  sim.allow_panics(1)
  choice = choose(entries_of(animals()), 2)
  budget = each(0, 3)
  expect tasks.isolated(() => choice.saving_at(budget)) fails tasks.StopReport { .. }
}

test "a negative limit or weight panics" {
  sim.allow_panics(1)
  (limit, weight) = each((-1, 1), (1, -1))
  expect tasks.isolated(() => chosen([("a", :wanted(weight))], limit)) fails tasks.StopReport { .. }
}

expect Budget.of(-1) is none and Weight.of(-1) is none
expect Budget.of(0) == 0 and Weight.of(0) == 0
