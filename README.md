# prefixes
This Stet package chooses a limited number of prefix rules to catch the keys that you want, and as
little else as possible. It's for a filter, watch list or subscription that has room for fifty
prefixes when thousands of keys need covering. It finds the best set exactly, and shows what each
rule buys.

**A prefix also catches keys that you didn't list,** and those cost nothing. So if you list only
wanted keys, the answer may be one rule, the empty prefix, which catches everything. To prevent that,
give your filter [a least length](#choosing-for-your-filter), or protect the empty key.

## Choosing prefixes
Add the package to your program with `stet add PATH/TO/THIS/FOLDER local/prefixes`. Then give `choose`
your entries and a limit. demo/main.stet is a longer example than this one.

```stet
import local/prefixes { Entry }

fn main() {
  entries: List<Entry<Char>> = [
    Entry { key: "cat".char_list(), role: :wanted(5) },
    Entry { key: "cub".char_list(), role: :wanted(3) },
    Entry { key: "dog".char_list(), role: :wanted(4) },
    Entry { key: "cow".char_list(), role: :unwanted(1) },
    Entry { key: "elk".char_list(), role: :protected },
  ]

  choice = prefixes.choose(entries, 2)
  for prefix in choice.prefixes { Console.print(Text.from_chars(prefix)) }  // c, dog
  for entry in choice.wrongly_caught { Console.print(Text.from_chars(entry.key)) }  // cow
  for budget in 0..=2 { Console.print("{choice.cost_at(budget)}") }  // 12, 5, 1
}
```

A key is a list of symbols, such as characters, bytes or the parts of a path. A symbol's type has to
be ordered, be usable as a Map's key and own its data, so a word is a Text and not a Str. A prefix
catches every key that starts with it, including one that equals it.

Missing a wanted key costs its weight, and so does catching an unwanted one. A key that's listed twice
counts twice. A protected key is never caught, so if it's also wanted, it's reported as missed.

You get the cheapest set within the limit, and the smallest if there's a tie. The call fails with
`TooHeavy` if the wanted weights add up to more than an Int can hold.

| Part of a Choice | What it is |
|-|-|
| `prefixes` | The rules, in dictionary order. |
| `missed`, `wrongly_caught` | The wanted entries that aren't caught, and the unwanted ones that are. |
| `cost` | The total weight of those two lists. An entry's is `entry.weight()`. |
| `cost_at(budget)` | The least cost with at most that many rules, for a budget from 0 to `limit`. |
| `saving_at(budget)` | How much less that is than with one rule fewer, for a budget from 1 to `limit`. |

A rule may save more than the one before it, as when three narrow rules replace a wide one. So the
best set for a smaller budget needn't be part of this one, and to get it you ask with that budget.

A budget outside those ranges panics, and so does a negative weight, limit or least length. Test a
number from outside with `Weight.of(n)`, `Budget.of(n)` or `Length.of(n)`.

## Choosing for your filter
Many filters can block a network but let one address in it through, and some mustn't have wide rules.
`choose_for` also takes a Filter that says what yours can hold.

```stet
import local/prefixes { Entry, Filter }

fn main() {
  entries: List<Entry<Char>> = [
    Entry { key: "cab".char_list(), role: :wanted(5) },
    Entry { key: "can".char_list(), role: :wanted(4) },
    Entry { key: "cat".char_list(), role: :wanted(3) },
    Entry { key: "car".char_list(), role: :protected },
    Entry { key: "dog".char_list(), role: :wanted(1) },
  ]

  choice = prefixes.choose_for(entries, 2, Filter { kind: :final, least_length: 2 })
  for rule in choice.rules {
    Console.print("{rule.sort.name} {Text.from_chars(rule.prefix)}")  // exception car, catching ca
  }

  for entry in choice.missed { Console.print(Text.from_chars(entry.key)) }  // dog
  for budget in 0..=2 { Console.print("{choice.cost_at(budget)}") }  // 13, 8, 1
  for word in ["cart", "calf", "cow"] {
    is_caught = choice.rule_for(word.char_list()) is some(rule) and rule.sort == :catching
    Console.print("{is_caught}")  // false, true, false
  }
}
```

A Rule has a `prefix` and a `sort`, which is `:catching` or `:exception`, and either sort counts one
against the limit. The longest rule that a key starts with decides it, and if there's none, the key
isn't caught. One rule lies inside another if its prefix is longer and starts with the other's.

With the kind `:no_exceptions`, every rule catches. With `:final`, an exception always wins, so no
catching rule lies inside one. With `:nested`, the two sorts may lie inside each other to any depth.
No catching rule has fewer symbols than `least_length`, which is 0 if you leave it out, so a wanted
key that's shorter is missed.

The result is a FilterChoice, which is like a Choice but has `rules` in place of `prefixes`. A filter
that stops at the first match can load them in the order given. `rule_for(key)` tries them one by one,
and returns the rule that decides any key, or none. The call fails just when `choose` does.

## Keeping the prefixes that you have
Choosing again on new traffic may replace many prefixes. `choose_keeping` is like `choose`, but also
takes a list of prefixes to keep, and spends the rest of the limit on added ones.

```stet
import local/prefixes { Entry }

fn main() {
  entries: List<Entry<Char>> = [
    Entry { key: "cat".char_list(), role: :wanted(5) },
    Entry { key: "cub".char_list(), role: :wanted(3) },
    Entry { key: "dog".char_list(), role: :wanted(4) },
    Entry { key: "cow".char_list(), role: :unwanted(1) },
    Entry { key: "elk".char_list(), role: :unwanted(9) },
  ]

  choice = prefixes.choose_keeping(entries, 3, ["do".char_list()])
  for prefix in choice.prefixes { Console.print(Text.from_chars(prefix)) }  // cat, cub, do
  for budget in choice.kept_count..=3 { Console.print("{choice.cost_at(budget)}") }  // 8, 1, 0
  for budget in 2..=3 { Console.print("{choice.saving_at(budget)}") }  // 7, 1
}
```

A kept prefix counts one against the limit, even if it's listed twice. It stays just as you wrote it,
even if it catches nothing, costs more than it saves, or starts with another prefix.

The result is a KeptChoice, which is like a Choice for the kept and the added prefixes together. Its
`kept_count` says how many different prefixes you kept. Budgets start there for `cost_at`, and one
higher for `saving_at`. The call fails with the first of these that applies.

| Failure | When |
|-|-|
| `TooManyKept { kept_count, limit }` | You keep more prefixes than the limit. |
| `TooHeavy` | The wanted weights, or the cost with just the kept prefixes, don't fit in an Int. |
| `CatchesProtected { prefix_at, entry_at }` | A kept prefix catches a protected key. Those are their indexes in your two lists. |

## In a library for other languages
Your own library can be released for Python, Rust, Go, C, JavaScript and Wasm. Its exports may name
the three failures, a Weight, Role, Budget, Length, Kind, Filter or Sort, and entries and rules with
one type of symbol. They can't return a whole result, so copy what you need into your own record.

```stet
import local/prefixes { Budget, Entry, Filter, Rule, TooHeavy }

pub data Plan { rules: List<Rule<u8>>, missed: List<Entry<u8>>, cost: Int }

export fn plan(entries: [Entry<u8>], limit: Budget, filter: Filter) -> Plan fails TooHeavy {
  choice = prefixes.choose_for(entries, limit, filter)
  Plan { rules: choice.rules, missed: choice.missed, cost: choice.cost }
}
```

## Speed
Time grows with the number of keys times the number of rules. These times are for a native build.

| Call | Ten-digit keys | Limit | Time | Memory |
|-|-:|-:|-:|-:|
| `choose` | 10,000 | 50 | 5 ms | 13 MB |
| `choose` | 1,000,000 | 50 | 0.9 s | 200 MB |
| `choose` | 200,000 | the largest (67,619 used) | 60 s | 2.2 GB |
| `choose_for`, nested | 1,000,000 | 50 | 1.2 s | 510 MB |
| `choose_keeping` | 1,000,000 | 1,000 kept and 50 more | 0.9 s | 310 MB |

You can give the largest limit to learn how many rules you need. If that's 50 or fewer, 400,000 short
keys take a few seconds at most. A smaller limit is as quick, unless a set of many thousands of rules
would be better but doesn't fit. Then the call can take as long as finding that set would. With a huge
limit, `choose_for` can also take gigabytes if the keys nest thousands deep.

Built as JavaScript, as a web page is by default, a million keys with 50 rules take 10 to 30 seconds.
Built as Wasm they take 1 to 2, so use that for large inputs. Make the call in an `export fn`, and name
its module in the page's `site.Config { wasm: ["site/src/planner"] }` (`stet doc BROWSER.wasm`). If the
page isn't written in Stet, release your library with `--lib wasm`.

## What's proved
All of this is proved for any input, with eight types of symbol: Int, u8, Char, Bool, Text,
`(Text, Int)`, `List<Int>` and one sample record. Other types run the same code, but aren't proved
here. A set is *allowed* if it fits your limit and your filter, has no prefix twice, has every prefix
that you keep, and catches no protected key.

- The set that you get is allowed. No allowed set costs less, and every one with fewer rules costs
  more. None with the same cost and size has fewer exceptions.
- `missed` and `wrongly_caught` hold exactly the entries that the set gets wrong, and their weights add
  up to `cost`. Both are in dictionary order, and entries that share a key stay in your order.
- `cost_at(budget)` is the cost that you'd get with that budget as your limit. `saving_at(budget)` is
  how much less that is than with one rule fewer, and is never negative. For `choose`, the savings add
  up to the total wanted weight less `cost`, and a rule that's left unused saves 0.
- No rule that's chosen could be longer, since adding any symbol would let go of a key that it's there
  for. A catching rule is there for the wanted keys with weight that it decides, and an added prefix
  for those that no kept one catches. An exception is there for the protected keys, and the unwanted
  keys with weight, that it decides.
- Prefixes are in dictionary order, and none from `choose` starts with another. Rules are too, except
  that each comes after those inside it. So for any key, listed or not, the first rule that matches is
  the longest that does, and `rule_for` returns it, or none if no rule matches.
- The order of your entries makes no difference to the costs, or to the prefixes from `choose` and
  `choose_keeping`. Nor does reordering or repeating the prefixes that you keep.
- `choose_for` gives the prefixes and costs of `choose` if it has no exceptions and no least length.
  So does `choose_keeping` if it has nothing to keep.
- The call always ends, and fails in exactly the cases described above. It doesn't overflow or panic,
  unless memory runs out or you give it a negative number.

The proofs say nothing of time or memory, or of which set you get when several are equally good. They
assume the claims of Stet's own std and bitset. The exact statements are the claims in prefixes.stet,
choices.stet and proved.stet, whose terms meaning.stet defines.

`stet add` still reports guards that could panic, since Stet doesn't use these proofs for an importer's
`must not panic`. Write `must only panic explicitly` instead, and `claim never panics` on your function,
as test/importer.sh does. A claim that rests on the package has it proved again for your symbols, which
may not succeed for a type that isn't among the eight.

## What's only tested
- The order of the entries makes no difference to which rules `choose_for` returns.
- A failure's message is true of its input, and `CatchesProtected` points to the first of several
  clashes.
- The first three examples print what their comments say, and the fourth is released for all six
  languages. A program can be released with any of twenty types of symbol, and a float is refused.
- An answer of a few rules comes within 15 seconds from 400,000 keys. Other large inputs, of up to a
  million keys, finish with a cost that matches the rules, but no test limits their time or memory.

The tests also compare whole answers with models that share no code with the package. For each way to
choose, there's a search of every set on up to seven entries, and a recursion on 200.
