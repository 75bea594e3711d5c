// What a key can hold, and what a line can do to it.

pub type Value = text(Text) | list(List<Text>)

// `key = value` sets a key, and `key += [items]` extends its list.
pub type Change = set(Value) | extend(List<Text>)
