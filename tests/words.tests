// Entries for the examples that are written by hand, with a letter for each symbol.

import prefixes { Entry, Role }

pub type Words = List<(Str, Role)>

pub fn entries_of(words: [(Str, Role)]) -> List<Entry<Char>> {
  words.map(((word, role)) => Entry { key: word.char_list(), role })
}
