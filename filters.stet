// What a filter can hold, and the rules that go in it.

// Callers use the aliases in prefixes.stet. But their own exports to Python, Rust or Go can only
// name a type that's declared in a pub module.
pub module

// `:final` is for a filter in which an exception always wins, so that no catching rule may lie
// inside one. In a `:nested` one, the two sorts may lie inside each other to any depth.
pub type Kind = no_exceptions | final | nested

// A number of rules.
pub type Budget = Int where it >= 0

// A number of symbols.
pub type Length = Int where it >= 0

// No catching rule may have fewer symbols than `least_length`.
pub data Filter { kind: Kind, least_length: Length = 0 }

pub type Sort = catching | exception

pub data Rule<Symbol: Owned> { prefix: List<Symbol>, sort: Sort }
