import ./branches { branches_of }
import ./entries { Entry }
import ./filters { Kind }
import ./scores { unit }
import ./tests/words { entries_of }

// Three heavy wanted keys, and beside them three unwanted ones that hide a light wanted one.
fn layers() -> List<Entry<Char>> {
  entries_of([
    ("aa", :wanted(9)),
    ("ab", :wanted(9)),
    ("ac", :wanted(9)),
    ("ada", :unwanted(4)),
    ("adb", :unwanted(4)),
    ("adc", :unwanted(4)),
    ("adx", :wanted(2)),
  ])
}

// The best score with three rules, and where each of them starts and ends.
fn planned(filter: Filter) -> (i128, List<(Int, Int, Sort)>) {
  tree = ScoredTree(branches_of(layers()), layers().map(entry => entry.role), filter, 3, 3)
  (
    tree.table().at(3),
    tree.placed(3).map(rule => (Int(rule.branch.start), Int(rule.branch.end), rule.sort)),
  )
}

expect planned(Filter { kind: :nested })
  == (1, [(6, 7, :catching), (3, 7, :exception), (0, 7, :catching)])

test "a rule that only ties with narrower ones isn't taken" {
  expect planned(Filter { kind: :no_exceptions })
    == (2 * unit, [(0, 1, :catching), (1, 2, :catching), (2, 3, :catching)])
}

test "of two sets that cost the same, the one with fewer exceptions has the better score" {
  expect planned(Filter { kind: :final }) == planned(Filter { kind: :no_exceptions })
}

test "no catching rule goes where the keys share too little" {
  expect planned(Filter { kind: each(Kind.all), least_length: 3 })
    == (27 * unit, [(6, 7, :catching)])
}
