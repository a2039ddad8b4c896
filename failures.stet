// The ways in which a call can fail.

part of prefixes

// With no rules, the cost is the total wanted weight, so that total has to fit in an Int. So
// does the cost with just the kept prefixes.
pub data TooHeavy {}

TooHeavy is Shown {
  fn text(self) -> Text {
    "the total weight of the wanted keys, or the cost with just the kept prefixes, "
      + "is more than an Int can hold"
  }
}

// More prefixes are kept than the limit has room for. One that's listed twice counts once.
pub data TooManyKept { kept_count: Size, limit: Budget }

TooManyKept is Shown {
  fn text(self) -> Text {
    "more prefixes are kept ({@kept_count}) than the limit allows ({@limit})"
  }
}

// `keep[prefix_at]` can't be kept, since it catches the protected `entries[entry_at]`. These are
// positions, since a function can't pass on a generic failure for two types of symbol.
pub data CatchesProtected { prefix_at: Size, entry_at: Size }

CatchesProtected is Shown {
  fn text(self) -> Text {
    "the kept prefix at index {@prefix_at} catches the protected entry at index {@entry_at}"
  }
}
