import ./entries { in_key_order }
import ./tests/samples { Letter }
import ./nodes as tree { Node, nodes_of }

// What each branch's keys share, how many there are, and whether a rule can go there.
fn outline(words: [Str]) -> List<(Text, Int, Bool)> {
  entries = in_key_order(words.map(word => Entry { key: word.char_list(), role: :protected }))
  branches_of(entries).map(branch => {
    prefix = Text.from_chars(entries[branch.start].key[..branch.depth])
    (prefix, branch.end - branch.start, branch.is_node())
  })
}

expect outline([""]) == [("", 1, true)]
expect outline(["ab", "ab"]) == [("ab", 2, true), ("ab", 1, false), ("ab", 1, false)]
expect outline(["ab", "a"]) == [("a", 2, true), ("a", 1, false), ("ab", 1, true)]

test "a node with many children is halved evenly" {
  expect outline(["a", "b", "c", "d"])[..3] == [("", 4, true), ("", 2, false), ("", 2, false)]
}

test "a rule can go at just the nodes of the prefix tree" (
  first: List<Letter>,
  others: List<List<Letter>>,
) {
  entries = in_key_order((others + [first]).map(key => Entry { key, role: :protected }))
  places = branches_of(entries).filter(branch => branch.is_node())
  nodes = places.map(branch => Node { start: branch.start, end: branch.end, depth: branch.depth })
  expect nodes.sorted_by(node => (node.end, -node.start)) == nodes_of(entries)
}
