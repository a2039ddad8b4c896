# Reviews

## 2027-01-09, at e17c32d, after `choose_keeping` was added
**No bug was found.**

### What was tried
All of it was run from programs that added the package with `stet add`, and aren't committed.
- 30,000 random cases were compared with a new search of every set, in Python: `choose_keeping` with
  up to 5 prefixes, and `choose_for` with up to 3 rules. They had up to 12 entries, with many ties,
  empty and repeated keys, keys with several roles, weights of 0 and near the largest Int, and kept
  prefixes that nest, repeat or catch nothing. Every answer and failure agreed, and shuffling the
  entries never changed the rules of `choose_for`.
- 1,050 networks were planted among a million keys. They all came back, with 0, 1, 500, 1,000 or all
  of them kept. A kept prefix that caught a protected key was refused in 0.1 s.
- A million keys went through all three ways with 50 rules to choose, mostly with about 1,000 more
  kept. They were 32-bit and 128-bit addresses, URLs, paths of words, a few keys repeated, equal
  weights, and a million siblings. The slowest call took 2.7 s. 1,000 kept prefixes that each catch
  all of a million keys took 1.1 s. 10,000 keys with no limit took under 0.1 s.
- Importers were released with 19 more types of symbol than test/symbols.sh has, such as u32, Moment
  and a recursive record. So were a package that wraps this one, and test/importer.sh's claims with
  each of the other seven proved types and u32.
- Each rule that README.md calls proved was read against its claims, and none says more than they do.
  A panic that was planted in a copy of `choose_keeping` was caught by `stet prove`.

### For the owner to decide
README.md names each of these gaps, and the first two are also the open questions in NOTES.md.
1. **`TooHeavy` can blame the wrong weights.** With unwanted ax and ay, each of the largest weight,
   keeping a with a limit of 1 fails, as the ticket's case 7 asks. But its message is "the weights of
   the wanted keys add up to more than an Int can hold", and there are no wanted keys. Someone who
   gives unwanted keys a huge weight to mean "avoid this" would look in the wrong place.
2. **One new protected key can leave you with no result.** With wanted dog 4 and protected dove,
   keeping do with a limit of 2 fails with "the kept prefix at index 0 catches the protected entry at
   index 1". That obeys SPEC.md, but the ticket doesn't list this failure, so a daily job may not
   expect it. It names one clash at a time.
3. **With a huge limit, `choose_for` can take minutes even if the answer is one rule.** The keys
   `[7, 0]`, `[7, 1]` and so on, each wanted with weight 1, need just the rule `[7]`. With `:nested`
   and the largest limit, 100,000 of them took 9 s, 200,000 took 36 s and 400,000 took 155 s, where
   `choose` took 19 ms. It isn't counted as a bug, since the ticket for `choose_for` allows a huge
   limit on hundreds of thousands of keys to be slow.

## 2027-01-09, at 541c5a9, a second look
**One minor bug was found. It blocks a release, and no answer was wrong.**

### Bug: a library that passes on `TooManyKept` can't be released for Python, Rust or Go
**Input.** Run `stet new ex package empty`, add this package to it as local/prefixes, and put this in
ex.stet. The `fails` line is what `stet check` asks an export for, and the check then passes.

```stet
import local/prefixes

export fn renew(keep: [List<u8>]) -> List<List<u8>>
    fails prefixes.TooManyKept | prefixes.TooHeavy | prefixes.CatchesProtected {
  prefixes.choose_keeping<u8>([], 50, keep).prefixes
}
```

Then run `stet release ex.stet --lib python -o dist`, or the same with `rust` or `go`.

**The right answer** is a release. Rule 10 of NOTES.md says that a program that imports the package
can be released, and this one only names its public failures. The same file is released for `js`,
`wasm` and `c`, and exports that pass on just `TooHeavy` or `CatchesProtected` are released for Python,
Rust and Go too.

**What happened.** The release fails with "not-exportable: `renew` can't be exported to Python. Its
failure, in `TooManyKept.limit`, has Budget, which isn't pub, or is in a private module." An export
with a parameter of type `prefixes.Budget`, `prefixes.Role` or `prefixes.Filter` is refused in the
same way. A caller can get around it by catching the failure, and failing with a type of its own.

### What was tried
The first review covered small cases and native tools, so this one took larger cases and other kinds
of importer. None of the callers is committed.
- 3,000 random cases went through all three ways, built as JavaScript and as Wasm. They had up to 250
  entries and 70 rules to choose, keys of up to 20 symbols, many ties, and weights near 2^53 and near
  the largest Int. The cost at every budget, and the numbers of rules and exceptions, agreed with a
  new recursion in Python. Shuffling the entries and the kept prefixes never changed the rules.
- A web page and a server that call all three ways were released, and the server gave the same answer
  to 24 requests, four at a time. A tool read entries, a limit and a filter from JSON, where a
  negative weight, limit or least length was refused.
- `()`, an empty record, the empty Text and the empty list work as symbols. A record with a float or
  with its own `equals`, which could spoil the sort, is refused. The largest Int works as a weight, a
  limit, a budget and a least length.
- With 50 rules to choose, a million keys took at most 3.6 s in each of seven shapes: sorted,
  reversed, rising and then falling, all empty, all the same, nested 128 deep, and sharing their first
  500 symbols. The last took 3.2 GB in `choose_keeping`, for 524 MB of keys. With 2,000 rules, a
  million random keys took at most 5.3 s.

### For the owner to decide
The first review's three points are still open, and there's one more.
- **Built as JavaScript, a million keys take more than a few seconds.** With 50 rules to choose,
  `choose` took 12 s, `choose_keeping` 15 s and `choose_for` 24 s, including making the keys. As Wasm
  they took under 2 s. It isn't counted as a bug, since Stet says that its JavaScript is slower at
  heavy work. But README.md doesn't say that its times are for native builds, and a web page's author
  may rely on them.
