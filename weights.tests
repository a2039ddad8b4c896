import ./tests/words { entries_of }

test "each side is added up without the other" {
  entries =
    entries_of([("a", :wanted(5)), ("b", :unwanted(3)), ("c", :protected), ("d", :wanted(2))])
  expect total_weight(entries, :wanted) == 7 and total_weight(entries, :unwanted) == 3
}

test "only a side that's too heavy has no total" {
  most = Int.max_value()
  entries = entries_of([("a", :wanted(most)), ("b", :unwanted(most)), ("c", :unwanted(1))])
  expect total_weight(entries, :wanted) == most and total_weight(entries, :unwanted) is none
}
