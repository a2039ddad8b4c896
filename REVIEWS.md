# Reviews

## 2027-01-09, at e17c32d, after `choose_keeping` was added
**No bug was found.**

### What was tried
All of it was run from programs that added the package with `stet add`, and aren't committed.
- 30,000 random cases were compared with a new search of every set, in Python: `choose_keeping` with
  up to 5 prefixes, and `choose_for` with up to 3 rules. They had up to 12 entries, with many ties,
  empty and repeated keys, keys with several roles, weights of 0 and near the largest Int, and kept
  prefixes that nest, repeat or catch nothing. Every answer and failure agreed, and shuffling the
  entries never changed the rules of `choose_for`.
- 1,050 networks were planted among a million keys. They all came back, with 0, 1, 500, 1,000 or all
  of them kept. A kept prefix that caught a protected key was refused in 0.1 s.
- A million keys went through all three ways with 50 rules to choose, mostly with about 1,000 more
  kept. They were 32-bit and 128-bit addresses, URLs, paths of words, a few keys repeated, equal
  weights, and a million siblings. The slowest call took 2.7 s. 1,000 kept prefixes that each catch
  all of a million keys took 1.1 s. 10,000 keys with no limit took under 0.1 s.
- Importers were released with 19 more types of symbol than test/symbols.sh has, such as u32, Moment
  and a recursive record. So were a package that wraps this one, and test/importer.sh's claims with
  each of the other seven proved types and u32.
- Each rule that README.md calls proved was read against its claims, and none says more than they do.
  A panic that was planted in a copy of `choose_keeping` was caught by `stet prove`.

### For the owner to decide
README.md names each of these gaps, and the first two are also the open questions in NOTES.md.
1. **`TooHeavy` can blame the wrong weights.** With unwanted ax and ay, each of the largest weight,
   keeping a with a limit of 1 fails, as the ticket's case 7 asks. But its message is "the weights of
   the wanted keys add up to more than an Int can hold", and there are no wanted keys. Someone who
   gives unwanted keys a huge weight to mean "avoid this" would look in the wrong place.
2. **One new protected key can leave you with no result.** With wanted dog 4 and protected dove,
   keeping do with a limit of 2 fails with "the kept prefix at index 0 catches the protected entry at
   index 1". That obeys SPEC.md, but the ticket doesn't list this failure, so a daily job may not
   expect it. It names one clash at a time.
3. **With a huge limit, `choose_for` can take minutes even if the answer is one rule.** The keys
   `[7, 0]`, `[7, 1]` and so on, each wanted with weight 1, need just the rule `[7]`. With `:nested`
   and the largest limit, 100,000 of them took 9 s, 200,000 took 36 s and 400,000 took 155 s, where
   `choose` took 19 ms. It isn't counted as a bug, since the ticket for `choose_for` allows a huge
   limit on hundreds of thousands of keys to be slow.
