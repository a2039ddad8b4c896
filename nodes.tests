import ./entries { in_key_order }
import ./tests/samples { Letter }

// Each node's prefix, and how many keys it has.
fn outline(words: [Str]) -> List<(Text, Int)> {
  entries = in_key_order(words.map(word => Entry { key: word.char_list(), role: :protected }))
  nodes_of(entries).map(node => {
    (Text.from_chars(entries[node.start].key[..node.depth]), node.end - node.start)
  })
}

expect outline([]) == []
expect outline([""]) == [("", 1)]
expect outline(["ab", "ab"]) == [("ab", 2)]
expect outline(["cat", "dog", "car"]) == [("car", 1), ("cat", 1), ("ca", 2), ("dog", 1), ("", 3)]
expect outline(["abc", "a", "ab"]) == [("abc", 1), ("ab", 2), ("a", 3)]

test "each prefix of a key catches the keys of exactly one node" (keys: List<List<Letter>>) {
  entries = in_key_order(keys.map(key => Entry { key, role: :protected }))
  nodes = nodes_of(entries)
  expect nodes.is_sorted_by(node => node.end)

  for key in keys {
    for size in 0..=key.size {
      caught = entries.filter(entry => entry.key.starts_with(key[..size]))
      matching = nodes.filter(node => entries[node.start..node.end] == caught)
      expect matching.size == 1
      expect matching[0].depth >= size
    }
  }

  for node in nodes {
    prefix = entries[node.start].key[..node.depth]
    expect entries.filter(entry => entry.key.starts_with(prefix)) == entries[node.start..node.end]
  }
}
