#!/bin/sh
# Releases a library that uses the package, for each language that could call it. `stet check`
# passes an export that only some of them can take, so the package's gate can't show this.
set -eu

package=$PWD
folder=$(mktemp -d)
trap 'rm -rf "$folder"' EXIT
cd "$folder"
stet new . package empty --name rules > /dev/null
stet add "$package" local/prefixes

release_for_all() {
  rm -rf dist
  for target in python rust go c js wasm; do
    stet release rules.stet --lib "$target" -o "dist/$target"
  done
}

cat > rules.stet <<'STET'
import local/prefixes {
  Budget, CatchesProtected, Filter, Kind, Length, Role, Sort, TooHeavy, TooManyKept, Weight,
}

export fn renew(keep: [List<u8>], limit: Budget) -> List<List<u8>>
    fails TooManyKept | TooHeavy | CatchesProtected {
  prefixes.choose_keeping<u8>([], limit, keep).prefixes
}

export fn same_weight(weight: Weight) -> Weight { weight }
export fn same_role(role: Role) -> Role { role }
export fn same_budget(budget: Budget) -> Budget { budget }
export fn same_length(length: Length) -> Length { length }
export fn same_kind(kind: Kind) -> Kind { kind }
export fn same_filter(filter: Filter) -> Filter { filter }
export fn same_sort(sort: Sort) -> Sort { sort }
STET

release_for_all

# A caller in another language gets the result, and the failure with its fields.
python3 -m zipfile -e dist/python/*.whl wheel
PYTHONPATH=wheel python3 - <<'PYTHON'
import stet_rules as rules

assert rules.renew([b"\1", b"\2"], 2) == [b"\1", b"\2"]
try:
    rules.renew([b"\1", b"\2"], 1)
except rules.TooManyKept as failure:
    assert (failure.kept_count, failure.limit) == (2, 1)
else:
    raise AssertionError("two prefixes were kept with a limit of 1")
PYTHON

# README.md's fourth example shows what to do about entries, rules and results.
awk '/^```$/ { on = 0 } on; /^```stet$/ { on = ++seen == 4 }' "$package/README.md" > rules.stet
grep -q '^export fn' rules.stet
release_for_all

# An export can name any type that the package has, now or later, unless it's generic. A type that's
# shown is taken to be a failure too.
stet doc "$package/prefixes.stet" > doc.txt
{
  echo "import local/prefixes"
  sed -n -E 's/^pub (type|data) ([A-Za-z]+) .*/\2/p' doc.txt | sort -u | cat -n | while read -r n type; do
    echo "export fn same_$n(value: prefixes.$type) -> prefixes.$type { value }"
    if grep -q "^$type is Shown" doc.txt; then
      echo "export fn raise_$n(value: prefixes.$type) fails prefixes.$type { fail value }"
    fi
  done
} > rules.stet
grep -q 'same_.*Budget' rules.stet
grep -q 'raise_.*TooManyKept' rules.stet
release_for_all

# No helper is opened up to allow that: a pub module has only names that prefixes.stet has too.
grep -lx 'pub module' "$package"/*.stet | while read -r file; do
  for name in $(sed -n -E 's/^pub (spec |proof )?[a-z]+ ([A-Za-z_]+).*/\2/p' "$file"); do
    grep '^prefixes has:' doc.txt | grep -qw "$name" || {
      echo "importers can use $name, in $file" >&2
      exit 1
    }
  done
done
