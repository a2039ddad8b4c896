fn table_of(scores: [Score]) -> Table {
  require scores.size > 0, every rules in 1..scores.size { scores[rules] <= scores[rules - 1] }

  Table { scores: copy scores }
}

expect table_of([9, 4]).at(each(1, 2, 1000)) == 4

test "the heaviest total that may be missed isn't ruled out, but anything worse is" {
  heaviest = price(:wanted(Int.max_value()), false)
  expect heaviest < ruled_out
  expect add(heaviest, price(:unwanted(1), true)) == ruled_out
  expect add(price(:protected, true), price(:protected, true)) == ruled_out
}

test "a half may need several rules before it saves anything" {
  (steady, late) = (table_of([9, 6, 4]), table_of([8, 8, 0]))
  expect joined(steady, late, 9).scores == [17, 14, 9, 6, 4]
  expect joined(steady, late, 2).scores == [17, 14, 9]
  expect late.drops() == [0, 2]
  limit = each(0, 2, 9)
  expect joined_at_drops(steady, late, limit) == joined(steady, late, limit)
  expect [1, 2, 3, 9].map(rules => best_sharing(steady, late, rules).share) == [0, 2, 2, 2]
}

test "an offer is taken at the budgets where it's better" {
  (without, inside) = (table_of([20, 12, 9, 8]), table_of([13, 2]))
  expect with_offer(without, inside, Offer { fee: 1, nests: true }, 9).scores == [20, 12, 3]
  expect with_offer(without, inside, Offer { fee: 1, nests: true }, 1).scores == [20, 12]
  expect with_offer(without, inside, Offer { fee: 1, nests: false }, 9).scores == [20, 12, 9, 8]
}

test "an estimate takes the largest savings first, once it's past its exact part" {
  (steady, late) = (table_of([9, 6, 4]), table_of([8, 8, 0]))
  expect estimated(steady, late, 9, 0).scores == [17, 9, 6, 4, 4]
  expect estimated(steady, late, 9, 2).scores == [17, 14, 9, 4, 4]
  expect estimated(steady, late, 1, 0).scores == [17, 9]
}

test "an estimate is exact if no rule saves more than the one before it" {
  (a, b) = (table_of([20, 12, 9, 8]), table_of([13, 7, 3, 2]))
  expect estimated(a, b, 9, 0) == joined(a, b, 9)
}

test "an estimate of scores that are ruled out still ends with the real one" {
  table = table_of([ruled_out, ruled_out, 5])
  expect estimated(table, table, 9, 0).scores == [ruled_out, ruled_out, 10, 10, 10]
}
