#!/bin/sh
# Adds the package to a new program, as README.md says to, and tries it from there.
set -eu

package=$PWD
program=$(mktemp -d)
trap 'rm -rf "$program"' EXIT
cd "$program"
stet new . tool empty > /dev/null
stet add "$package" local/prefixes

for example in 1 2 3; do
  # Each of README.md's examples prints what its comments say.
  awk -v n="$example" '/^```$/ { on = 0 } on; /^```stet$/ { on = ++seen == n }' \
    "$package/README.md" > src/main.stet
  sed -n 's|.*Console\.print.*  // ||p' src/main.stet | tr ',' '\n' | sed 's/^ //' > expected.txt
  test -s expected.txt
  stet run src/main.stet > printed.txt
  diff expected.txt printed.txt

  # It can be shipped too. Only a release checks what the package asks its importers to prove.
  stet release
  out/main > printed.txt
  diff expected.txt printed.txt
done

# A claim of the program's own can rest on the package's, which are then proved for its symbols.
cat > src/main.stet <<'STET'
must only panic explicitly

import local/prefixes { Budget, Entry, Filter, Sort }

type Symbol = List<Int>

fn rules(entries: [Entry<Symbol>], limit: Budget) -> List<List<Symbol>> {
  claim never panics
  claim if succeeds { result.size <= limit }
  claim if succeeds {
    every entry in entries {
      if entry.role is :protected { not result.any(rule => entry.key.starts_with(rule)) }
    }
  }

  prefixes.choose(entries, limit).prefixes
}

// What a filter with the chosen rules does to one of the keys.
fn sort_for(entries: [Entry<Symbol>], limit: Budget, filter: Filter, at: Size) -> Sort? {
  require at < entries.size
  claim never panics
  claim if succeeds and entries[at].role is :protected { result != :catching }

  choice = prefixes.choose_for(entries, limit, filter)
  rule = try choice.rule_for(entries[at].key)
  rule.sort
}

fn renewed(entries: [Entry<Symbol>], limit: Budget, installed: [List<Symbol>]) -> List<List<Symbol>> {
  claim never panics
  claim if succeeds { result.size <= limit and every rule in installed { result.has(rule) } }

  prefixes.choose_keeping(entries, limit, installed).prefixes
}

fn main() {
  Console.print("{rules([Entry { key: [[1, 2]], role: :wanted(1) }], 3)}")
  entries: List<Entry<Symbol>> = [
    Entry { key: [[1]], role: :wanted(1) },
    Entry { key: [[1], [2]], role: :protected },
  ]

  if sort_for(entries, 2, Filter { kind: :final }, 1) != :exception { panic("it needs an exception") }
  if renewed(entries, 2, [[[3]]]) != [[[3]]] { panic("it has to keep the installed prefix") }
}
STET
stet release
test "$(out/main)" = "[[[1, 2]]]"

# Floats are refused as symbols. A NaN would spoil the sort, and a protected key could be caught.
cat > src/main.stet <<'STET'
import local/prefixes { Entry }

fn main() {
  entries: List<Entry<F64>> = [Entry { key: [0.5], role: :wanted(1) }]
  Console.print("{prefixes.choose(entries, 1).cost}")
}
STET
if stet check src/main.stet > refusal.txt 2>&1; then
  echo "a float was accepted as a symbol" >&2
  exit 1
fi
grep 'unmet-trait.*F64' refusal.txt
