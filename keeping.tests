import ./entries { in_key_order }
import ./tests/samples { Letter, SmallKey }

fn caught_words(words: [Str], prefixes: [Str]) -> List<Text> {
  entries = in_key_order(words.map(word => Entry { key: word.char_list(), role: :protected }))
  parts = split(entries, prefixes.map(prefix => prefix.char_list()))
  parts.caught.map(entry => Text.from_chars(entry.key))
}

expect caught_words([], ["a"]) == []
expect caught_words(["", "a"], []) == []
expect caught_words(["a", ""], [""]) == ["", "a"]
expect caught_words(["c", "ca", "cat", "cb"], ["ca"]) == ["ca", "cat"]
expect caught_words(["cat", "cub", "dog"], ["x", "ca", "c", "dogs"]) == ["cat", "cub"]

expect without_repeats<Int>([[2], [1, 0], [1], [2], []]) == [[], [1], [1, 0], [2]]

test "a split agrees with trying every prefix on every key" (
  keys: List<SmallKey>,
  words: List<SmallKey>,
) {
  entries = in_key_order(keys.map(key => Entry<Letter> { key, role: :protected }))
  prefixes: List<List<Letter>> = words.map(word => word.list())
  parts = split(entries, prefixes)
  expect parts.caught == entries.filter(entry => prefixes.any(p => entry.key.starts_with(p)))
  expect parts.others == entries.filter(entry => not parts.caught.has(entry))
}
