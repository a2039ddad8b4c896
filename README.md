# prefixes
A Stet package that chooses a limited number of prefix rules to catch the keys you want, and as
little else as possible. It's for a filter, watch list or subscription that has room for fifty
prefixes when thousands of keys need covering. It finds the best set exactly, and shows what each
rule buys. If your filter has exceptions, or mustn't have wide rules, see
[Choosing for your filter](#choosing-for-your-filter). If some prefixes are installed already, see
[Keeping the prefixes that you have](#keeping-the-prefixes-that-you-have).

Add it to your program with `stet add PATH/TO/THIS/FOLDER local/prefixes`. Then:

```stet
import local/prefixes { Entry }

fn main() {
  entries: List<Entry<Char>> = [
    Entry { key: "cat".char_list(), role: :wanted(5) },
    Entry { key: "cub".char_list(), role: :wanted(3) },
    Entry { key: "dog".char_list(), role: :wanted(4) },
    Entry { key: "cow".char_list(), role: :unwanted(1) },
    Entry { key: "elk".char_list(), role: :protected },
  ]

  choice = prefixes.choose(entries, 2)
  for prefix in choice.prefixes { Console.print(Text.from_chars(prefix)) }  // c, dog
  for entry in choice.wrongly_caught { Console.print(Text.from_chars(entry.key)) }  // cow
  for budget in 0..=2 { Console.print("{choice.cost_at(budget)}") }  // 12, 5, 1
}
```

demo/main.stet is a longer example, which fills a phone's block list. Build it with
`stet build demo/main.stet -o tmp/demo`.

## What you give
A key is a list of symbols: characters, bytes, the bits of an address, the parts of a path, or any
other type that can be ordered, can be a Map's key and owns its data. So a word is a Text, and not a
Str. A prefix catches every key that starts with it, including a key that equals it. The empty prefix
catches everything.

| Role | Meaning |
|-|-|
| `:wanted(weight)` | Missing the key costs its weight. |
| `:unwanted(weight)` | Catching the key costs its weight. |
| `:protected` | The key is never caught, even if it's also listed as wanted. |

A key that's listed twice counts twice. Weights and the limit are Ints from 0 up, and a negative one
panics, so test a number from outside with `Weight.of(n)` or `Budget.of(n)`.

## What you get
`choose(entries, limit)` returns a Choice. It fails with `TooHeavy` if the wanted weights add up to
more than an Int can hold.

| Part | What it is |
|-|-|
| `prefixes` | The rules, in dictionary order. Each is as long as it can be without letting go of a wanted key that has weight. |
| `missed` | The wanted entries that no prefix catches, in dictionary order. |
| `wrongly_caught` | The unwanted entries that some prefix catches, in dictionary order. |
| `cost` | The total weight of those two lists. An entry's is `entry.weight()`. |
| `cost_at(budget)` | The least cost with at most that many rules, for a budget from 0 to `limit`. |
| `saving_at(budget)` | How much less that is than with one rule fewer, for a budget from 1 to `limit`. |

You get fewer prefixes than the limit if more wouldn't help. Savings don't always shrink: the second
rule may save nothing, and the third let three narrow rules replace a wide one. So the best set for a
smaller budget needn't be part of this one, and to get it you call `choose` with that budget.

## Choosing for your filter
Many filters can block a network but let one address in it through. `choose_for` takes the same
entries and limit, and a Filter that says what yours can hold.

```stet
import local/prefixes { Entry, Filter }

fn main() {
  entries: List<Entry<Char>> = [
    Entry { key: "cab".char_list(), role: :wanted(5) },
    Entry { key: "can".char_list(), role: :wanted(4) },
    Entry { key: "cat".char_list(), role: :wanted(3) },
    Entry { key: "car".char_list(), role: :protected },
    Entry { key: "dog".char_list(), role: :wanted(1) },
  ]

  choice = prefixes.choose_for(entries, 2, Filter { kind: :final, least_length: 2 })
  for rule in choice.rules {
    Console.print("{rule.sort.name} {Text.from_chars(rule.prefix)}")  // exception car, catching ca
  }

  for entry in choice.missed { Console.print(Text.from_chars(entry.key)) }  // dog
  for budget in 0..=2 { Console.print("{choice.cost_at(budget)}") }  // 13, 8, 1
  for word in ["cart", "calf", "cow"] {
    is_caught = choice.rule_for(word.char_list()) is some(rule) and rule.sort == :catching
    Console.print("{is_caught}")  // false, true, false
  }
}
```

A Rule has a `prefix` and a `sort`, which is `:catching` or `:exception`. Both sorts count one against
the limit. A key is decided by the longest rule that it starts with, and isn't caught if there is
none. One rule lies inside another if its prefix is longer and starts with the other's.

| `kind` | Meaning |
|-|-|
| `:no_exceptions` | Every rule catches. |
| `:final` | An exception always wins, so no catching rule lies inside one. |
| `:nested` | The two sorts may lie inside each other to any depth. |

No catching rule has fewer symbols than `least_length`, so a wanted key that's shorter is missed. It's
0 if you leave it out. A negative one panics, so test a number from outside with `Length.of(n)`.

You get the cheapest set that fits the limit and the filter, and catches no protected key. If there's
a tie, it has the fewest rules, and then the fewest exceptions. With `:no_exceptions` and a least
length of 0, those are the prefixes of `choose`. It fails just when `choose` does.

| Part of a FilterChoice | What it is |
|-|-|
| `rules` | The rules, in dictionary order, except that each comes after all those that lie inside it. So a filter that stops at the first match can load them as they are. Each is as long as it can be without letting go of a key that it's there for. |
| `rule_for(key)` | The rule that decides any key, listed or not, or none. It tries the rules one by one. |
| `missed`, `wrongly_caught`, `cost`, `cost_at(budget)`, `saving_at(budget)` | As in a Choice, for this same filter. |

## Keeping the prefixes that you have
Choosing again on new traffic may replace many prefixes. `choose_keeping` takes the same entries and
limit as `choose`, and a list of prefixes to keep.

```stet
import local/prefixes { Entry }

fn main() {
  entries: List<Entry<Char>> = [
    Entry { key: "cat".char_list(), role: :wanted(5) },
    Entry { key: "cub".char_list(), role: :wanted(3) },
    Entry { key: "dog".char_list(), role: :wanted(4) },
    Entry { key: "cow".char_list(), role: :unwanted(1) },
    Entry { key: "elk".char_list(), role: :unwanted(9) },
  ]

  choice = prefixes.choose_keeping(entries, 3, ["do".char_list()])
  for prefix in choice.prefixes { Console.print(Text.from_chars(prefix)) }  // cat, cub, do
  for budget in choice.kept_count..=3 { Console.print("{choice.cost_at(budget)}") }  // 8, 1, 0
  for budget in 2..=3 { Console.print("{choice.saving_at(budget)}") }  // 7, 1
}
```

A kept prefix counts one against the limit. It stays just as you wrote it, even if it catches nothing,
costs more than it saves, or starts with another prefix. One that's listed twice counts once, and
their order makes no difference. The rest of the limit goes on added prefixes, which give the whole
set the lowest cost, and are the fewest that do. With nothing to keep, you get what `choose` gives.

| Part of a KeptChoice | What it is |
|-|-|
| `prefixes` | The kept and the added prefixes together, in dictionary order. Each added one is as long as it can be without letting go of a wanted key with weight that no kept prefix catches. |
| `missed`, `wrongly_caught`, `cost` | As in a Choice, for the whole set. |
| `kept_count` | How many different prefixes you kept. |
| `cost_at(budget)` | The least cost with at most that many prefixes in all, for a budget from `kept_count` to `limit`. |
| `saving_at(budget)` | How much less that is than with one prefix fewer, for a budget from `kept_count + 1` to `limit`. |

It fails with the first of these that applies.

| Failure | When |
|-|-|
| `TooManyKept { kept_count, limit }` | You keep more prefixes than the limit. |
| `TooHeavy` | The wanted weights, or the cost with just the kept prefixes, don't fit in an Int. |
| `CatchesProtected { prefix_at, entry_at }` | A kept prefix catches a protected key, so you have to give up one or the other. Those are their indexes in your two lists. |

## In a library for other languages
Your own library can be released for Python, Rust, Go, C, JavaScript and Wasm. Its exports may pass on
the three failures, and take or return a Weight, Role, Budget, Length, Kind, Filter or Sort.

An export can't be generic, so give entries and rules one type of symbol, as in `Entry<u8>`. A whole
Choice, FilterChoice or KeptChoice is refused, since only this package may change one. Copy the parts
that you need into a `pub data` record of your own.

```stet
import local/prefixes { Budget, Entry, Filter, Rule, TooHeavy }

pub data Plan { rules: List<Rule<u8>>, missed: List<Entry<u8>>, cost: Int }

export fn plan(entries: [Entry<u8>], limit: Budget, filter: Filter) -> Plan fails TooHeavy {
  choice = prefixes.choose_for(entries, limit, filter)
  Plan { rules: choice.rules, missed: choice.missed, cost: choice.cost }
}
```

## Speed
The times below are for a native build, such as `stet build` makes of a tool or a server. Built as
JavaScript, as a web page is by default, a million keys with 50 rules take 10 to 30 seconds. Built as
Wasm, they take 1 to 2.

So for large inputs in a web page, use Wasm. Make the call in an `export fn`, such as `plan` above, and
name its module in the page's `site.Config { wasm: ["site/src/planner"] }` (`stet doc BROWSER.wasm`).
If the page isn't written in Stet, release your library with `--lib wasm` and not `--lib js`.

In `choose`, the keys are sorted, and a table over their prefix tree is filled a rule at a time.
Time grows with keys × rules, and the table takes up to about four bits for each key and rule. It
stops once no more rules could help. That may take as many rules as there are wanted keys, and then
twice the keys take four times the time and memory. These were measured with the ten-digit keys that
test/large.stet makes:

| Keys | Rules | Time | Memory |
|-:|-:|-:|-:|
| 10,000 | 50 | 5 ms | 13 MB |
| 1,000,000 | 50 | 0.9 s | 200 MB |
| 10,000 | no limit (3,410 used) | 70 ms | 13 MB |
| 50,000 | no limit (17,171 used) | 3 s | 150 MB |
| 200,000 | no limit (67,619 used) | 60 s | 2.2 GB |

`choose_for` keeps two tables for each branch of the tree, and its time also grows with keys × rules.
A table takes 16 bytes for each rule that its keys could use, so a huge limit takes much memory if
the tree is thousands of levels deep. These are for `:nested`:

| Keys | Rules | Time | Memory |
|-:|-:|-:|-:|
| 100,000 | 50 | 80 ms | 60 MB |
| 1,000,000 | 50 | 1.2 s | 510 MB |
| 10,000 | no limit (2,517 used) | 40 ms | 6 MB |
| 10,000 that nest 10,000 deep, with 50 million symbols | 50 | 0.2 s | 130 MB |
| The same | no limit (10,000 used) | 1.4 s | 1.9 GB |

`choose_keeping` finds what the kept prefixes catch by binary search, and calls `choose` on the other
keys with the rest of the limit. A million keys with 1,000 kept prefixes and 50 more take about as
long as 50 do in `choose`, and 310 MB. Keeping 100,000 is hardly slower.

If the answer has 50 rules or fewer, a huge limit costs little, in all three ways. 400,000 short keys
take about half a second and 400 MB, and up to two seconds with a limit near 1,000. So you can give
the largest limit to learn how many rules you need. With a smaller limit there's one exception. If a
set of many thousands of rules would be better, but doesn't fit your limit, the call can take as long
as finding that set would. That's mostly when the limit is nearly enough.

## What's proved
All of this is proved for any entries, limit, filter and prefixes to keep, with eight types of symbol:
Int, u8, Char, Bool, Text, `(Text, Int)`, `List<Int>` and one sample record. Other types, such as u32
or a record of your own, run the same code but aren't proved here.

A set of rules is *allowed* if it fits your limit and catches no protected key. For `choose_for`, it
also has to fit your filter, and no two rules may have the same prefix. For `choose_keeping`, it also
has to have every prefix that you asked to keep.

For all three ways to choose:
- The set that you get is allowed.
- `cost` is the weight of the entries that it gets wrong. No allowed set costs less, and every one
  with fewer rules costs more.
- `missed` and `wrongly_caught` hold exactly those entries, and their weights add up to `cost`. Both
  are in dictionary order, and entries that share a key stay in the order that you gave them.
- `cost_at(budget)` is the least cost of an allowed set with at most that many rules. It's the cost
  that you'd get with that budget as your limit.
- `saving_at(budget)` is how much less you'd pay with that limit than with one rule fewer. It's never
  negative.
- The order of your entries makes no difference to the cost at any budget.
- The call always ends, and fails in exactly the cases described above. It doesn't overflow or panic,
  unless memory runs out or you give it a negative number.

For `choose`:
- The prefixes are in dictionary order, and none starts with another.
- No prefix could be longer: adding any symbol would let go of a wanted key that weighs more than 0.
- The order of your entries makes no difference to the prefixes.
- The savings add up to the total wanted weight less `cost`, and a rule that's left unused saves 0.

For `choose_for`:
- No allowed set with the same cost and number of rules has fewer exceptions.
- The rules are in dictionary order, except that each comes after those that lie inside it. So for any
  key, listed or not, the first rule that matches is the longest that does. `rule_for` returns that
  rule, or none if no rule matches.
- No rule could be longer: adding any symbol would let go of a key that it decides and is there for.
  A catching rule is there for wanted keys that weigh more than 0. An exception is there for protected
  keys, and unwanted keys that weigh more than 0.
- With `:no_exceptions` and a least length of 0, you get the prefixes and costs of `choose`.

For `choose_keeping`:
- The prefixes are in dictionary order, with no repeats.
- No added prefix could be longer: adding any symbol would let go of a wanted key that weighs more
  than 0 and that no kept prefix catches.
- The order of your entries makes no difference to the prefixes.
- Reordering or repeating the prefixes that you keep changes neither the prefixes nor the costs.
- With nothing to keep, you get the prefixes and costs of `choose`.

The proofs say nothing of time or memory, or of which set you get when several are equally good. They
assume the claims of Stet's own std and bitset. To read the exact statements, see the claims in
prefixes.stet and proved.stet, whose terms meaning.stet defines.

## What's only tested
- The order of the entries makes no difference to which rules `choose_for` returns.
- Another program can import the package and be released, with the examples above or with any of
  twenty types of symbol. A float is refused as a symbol.
- A library can be released for those six languages with the example above, or with exports that name
  each of the package's failures and the seven types.
- An answer of a few rules comes quickly from 400,000 keys, with the largest limit and with others.
  test/few_rules.stet allows each call 15 seconds of processor time.
- Other large inputs finish, with a cost that matches the rules. No test limits their time or memory.
  `choose` is run on a million keys with 50 rules, and on 50,000 with no limit. `choose_for` is run on
  100,000 with 50 rules, and on 10,000 with no limit. `choose_keeping` is run on a million, with 1,000
  and with 100,000 prefixes kept.
- Which clash `CatchesProtected` points to, if there are several.
- A failure's message is true of the input that caused it.

The tests also compare whole answers with two models that share no code with the package: a search of
all sets of prefixes on up to seven entries, and a recursion over the prefix tree on 200 entries and
50 rules. They check `choose_keeping` too, and `choose_for` has two such models of its own.

## What's checked at run time
A negative weight, limit or least length panics, and so does a budget outside the range of `cost_at`
or `saving_at`.

The package's own indexes and sums are guarded too, so `stet add` reports guards that could panic.
They're proved never to fail for the types in proved.stet. But Stet doesn't use that proof for an
importer's `must not panic`, so code under that line can't call any of the three. Write
`must only panic explicitly` there, and `claim never panics` on your function, as test/importer.sh
does. A claim that rests on the package has it proved again for your symbols, which may not succeed
for a type that proved.stet doesn't have.
