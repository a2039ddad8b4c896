#!/bin/sh
# Releases a library that uses the package, for each language that could call it. `stet check`
# passes an export that only some of them can take, so the package's gate can't show this.
set -eu

package=$PWD
folder=$(mktemp -d)
trap 'rm -rf "$folder"' EXIT
cd "$folder"
stet new . package empty --name rules > /dev/null
stet add "$package" local/prefixes

cat > rules.stet <<'STET'
import local/prefixes {
  Budget, CatchesProtected, Filter, Kind, Length, Role, Sort, TooHeavy, TooManyKept, Weight,
}

export fn renew(keep: [List<u8>], limit: Budget) -> List<List<u8>>
    fails TooManyKept | TooHeavy | CatchesProtected {
  prefixes.choose_keeping<u8>([], limit, keep).prefixes
}

export fn same_weight(weight: Weight) -> Weight { weight }
export fn same_role(role: Role) -> Role { role }
export fn same_budget(budget: Budget) -> Budget { budget }
export fn same_length(length: Length) -> Length { length }
export fn same_kind(kind: Kind) -> Kind { kind }
export fn same_filter(filter: Filter) -> Filter { filter }
export fn same_sort(sort: Sort) -> Sort { sort }
STET

for target in python rust go c js wasm; do
  stet release rules.stet --lib "$target" -o "dist/$target"
done

# A caller in another language gets the result, and the failure with its fields.
python3 -m zipfile -e dist/python/*.whl wheel
PYTHONPATH=wheel python3 - <<'PYTHON'
import stet_rules as rules

assert rules.renew([b"\1", b"\2"], 2) == [b"\1", b"\2"]
try:
    rules.renew([b"\1", b"\2"], 1)
except rules.TooManyKept as failure:
    assert (failure.kept_count, failure.limit) == (2, 1)
else:
    raise AssertionError("two prefixes were kept with a limit of 1")
PYTHON
