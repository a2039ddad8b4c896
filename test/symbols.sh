#!/bin/sh
# Releases a program that uses the whole package with each kind of symbol that README.md allows.
# Generic code is checked again for an importer's own types, so the package's gate can't show this.
set -eu

package=$PWD
program=$(mktemp -d)
trap 'rm -rf "$program"' EXIT
cd "$program"
stet new . tool empty > /dev/null
stet add "$package" local/prefixes

cat > src/main.stet <<'STET'
import local/prefixes { Budget, CatchesProtected, Entry, Filter, Length, Rule, Weight }

type Digit = Int where 0 <= it <= 9
type Id = distinct Int
type Price = Decimal(2)
data Part { name: Text, number: u16 }
Part is Ordered
data Route { parts: List<Part> }
Route is Ordered

// The answer depends on the symbols only through their order, in which `a` comes before `b`.
fn check<Symbol: Ordered + Key + Copy + Owned>(kind: Str, take a: Symbol, take b: Symbol) {
  heaviest = Weight.of(5) else panic("5 is a weight")
  entries: List<Entry<Symbol>> = [
    Entry { key: [b, b, a], role: :wanted(4) },
    Entry { key: [b, a], role: :protected },
    Entry { key: [b], role: :wanted(2) },
    Entry { key: [a, b, b], role: :wanted(3) },
    Entry { key: [a, b, a], role: :unwanted(1) },
    Entry { key: [a, a], role: :wanted(heaviest) },
  ]

  choice = prefixes.choose(entries, Budget.of(2) else panic("2 is a budget"))
  is_right = choice.prefixes == [[a], [b, b, a]]
    and choice.missed == [entries[2]]
    and choice.wrongly_caught == [entries[4]]
    and choice.cost == choice.missed[0].weight() + choice.wrongly_caught[0].weight()
    and [0, 1, 2].map(budget => choice.cost_at(budget)) == [14, 7, 3]
    and [1, 2].map(budget => choice.saving_at(budget)) == [7, 4]
  if not is_right { panic("the answer is wrong when a symbol is {kind}") }

  filter = Filter { kind: :nested, least_length: Length.of(1) else panic("1 is a length") }
  nested = prefixes.choose_for(entries, 5, filter)
  rules: List<Rule<Symbol>> = [
    Rule { prefix: [a, a], sort: :catching },
    Rule { prefix: [a, b, b], sort: :catching },
    Rule { prefix: [b, a], sort: :exception },
    Rule { prefix: [b], sort: :catching },
  ]

  is_nested_right = nested.rules == rules
    and nested.missed.is_empty() and nested.wrongly_caught.is_empty() and nested.cost == 0
    and [0, 1, 2, 3, 4].map(budget => nested.cost_at(budget)) == [14, 7, 3, 1, 0]
    and nested.saving_at(5) == 0
    and (nested.rule_for([b, a, a]) is some(rule) and rule == rules[2])
    and nested.rule_for([a]) is none
  if not is_nested_right { panic("the rules for a filter are wrong when a symbol is {kind}") }

  kept = prefixes.choose_keeping(entries, 3, [[b, b], [a, b, a], [b, b]])
  is_kept_right = kept.prefixes == [[a], [a, b, a], [b, b]]
    and kept.missed == [entries[2]]
    and kept.wrongly_caught == [entries[4]]
    and kept.kept_count == 2 and kept.cost == 3 and kept.cost_at(2) == 11 and kept.saving_at(3) == 8
  if not is_kept_right { panic("keeping prefixes goes wrong when a symbol is {kind}") }

  _ = prefixes.choose_keeping(entries, 1, [[b]]) catch CatchesProtected { prefix_at, entry_at } {
    if prefix_at == 0 and entry_at == 1 { return }
  }

  panic("a protected key isn't reported when a symbol is {kind}")
}

fn main() {
  part = Part { name: "api", number: 1 }
  check<Int>("an Int", Int.min_value(), Int.max_value())
  check<u8>("a byte", 127, 128)
  check<i8>("a signed byte", -1, 0)
  check<u64>("a u64", 1, u64.max_value())
  check<i128>("an i128", -1, 1)
  check<Bool>("a bit", false, true)
  check<Char>("a character", 'z', 'é')
  check<Text>("a word", "user", "users")
  check<Digit>("a refined type", 0, 9)
  check<Id>("a distinct type", Id(1), Id(2))
  check<Price>("a decimal", -0.01, 0.01)
  check<Duration>("a duration", 999ms, 1s)
  check<(Text, Int)>("a tuple", ("a", 2), ("b", 1))
  check<[u8; 2]>("an array", [0, 255], [1, 0])
  check<List<u8>>("a list of bytes", [], [0])
  check<List<Int>>("a list of Ints", [1, 2], [2])
  check<Box<Int>>("a Box", Box.of(1), Box.of(2))
  check<Frozen<Text>>("a Frozen", Frozen.of("a"), Frozen.of("b"))
  check<Part>("a record", part, Part { ..part, number: 2 })
  check<Route>("a record with a list of records", Route { parts: [] }, Route { parts: [part] })
}
STET
stet release
out/main
