import ./entries { Role, in_key_order }
import ./tests/words { entries_of }
import ./nodes as tree { nodes_of }

// Each candidate's prefix and gain.
fn gains(words: [(Str, Role)]) -> List<(Text, Int)> {
  entries = in_key_order(entries_of(words))
  candidates_of(entries, nodes_of(entries)).map(candidate => {
    (Text.from_chars(entries[candidate.node.start].key[..candidate.node.depth]), candidate.gain)
  })
}

test "a rule gains the wanted weight that it catches, less the unwanted" {
  expect gains([("car", :wanted(5)), ("cat", :wanted(3)), ("cow", :unwanted(6))])
    == [("car", 5), ("cat", 3), ("ca", 8), ("c", 2)]
}

test "a rule that gains nothing isn't a candidate" {
  expect gains([("car", :wanted(5)), ("cat", :unwanted(5)), ("cow", :wanted(0))]) == [("car", 5)]
}

test "no prefix of a protected key is a candidate, but a longer key may be" {
  expect gains([("a", :wanted(9)), ("ab", :protected), ("abc", :wanted(1))]) == [("abc", 1)]
}

test "unwanted weights may add up to more than an Int" {
  most = Int.max_value()
  expect gains([("a", :unwanted(most)), ("b", :unwanted(most)), ("c", :wanted(most))])
    == [("c", most)]
}
