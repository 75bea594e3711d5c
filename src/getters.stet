// Gets a key's value as the type that the program needs. A key that isn't set fails with `not_set`.
// A value of another type fails with `wrong_type`, and the chain that led to its line.
part of merging

pub fn Config.text(self, key: Str) -> Text fails Error {
  setting = @needed(key)
  :text(text) = setting.value else fail setting.wrong_type(key, "a single value")
  text
}

pub fn Config.int(self, key: Str) -> Int fails Error {
  setting = @needed(key)
  if setting.value is :text(text) and text.to_int() is some(number) { return number }
  fail setting.wrong_type(key, "a whole number that fits in 64 bits")
}

pub fn Config.bool(self, key: Str) -> Bool fails Error {
  setting = @needed(key)
  match setting.value {
    :text("true") => true
    :text("false") => false
    else => fail setting.wrong_type(key, "true or false")
  }
}

pub fn Config.list(self, key: Str) -> List<Text> fails Error {
  setting = @needed(key)
  :list(items) = setting.value else fail setting.wrong_type(key, "a list")
  items
}

fn Config.needed(self, key: Str) -> read Setting {
  @get(key) else fail Error { problem: :not_set(key), chain: [] }
}

fn Setting.wrong_type(self, key: Str, expected: Str) -> Error {
  error_at(@origin(), :wrong_type(key, expected))
}
