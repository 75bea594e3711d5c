// Gets a key's value as the type that the program needs. A key that isn't set fails with `not_set`.
// A value of another type fails with `wrong_type`, and the chain that led to its line.
part of merging

pub fn Config.text(self, key: Str) -> Text fails Error {
  claim if @get(key)?.value is some(:text(text)) { succeeds and result == text } else { fails }
  claim if fails error { @explains_refusal(key, error) }

  setting = @needed(key)
  :text(text) = setting.value else fail setting.wrong_type(key, "a single value")
  text
}

pub fn Config.int(self, key: Str) -> Int fails Error {
  claim if @get(key)?.value is some(:text(text)) and text.to_int() is some(number) {
    succeeds and result == number
  } else {
    fails
  }

  claim if fails error { @explains_refusal(key, error) }

  setting = @needed(key)
  if setting.value is :text(text) and text.to_int() is some(number) { return number }
  fail setting.wrong_type(key, "a whole number that fits in 64 bits")
}

pub fn Config.bool(self, key: Str) -> Bool fails Error {
  claim if @get(key)?.value is some(:text(text)) and (text == "true" or text == "false") {
    succeeds and result == (text == "true")
  } else {
    fails
  }

  claim if fails error { @explains_refusal(key, error) }

  setting = @needed(key)
  match setting.value {
    :text("true") => true
    :text("false") => false
    else => fail setting.wrong_type(key, "true or false")
  }
}

pub fn Config.list(self, key: Str) -> List<Text> fails Error {
  claim if @get(key)?.value is some(:list(items)) { succeeds and result == items } else { fails }
  claim if fails error { @explains_refusal(key, error) }

  setting = @needed(key)
  :list(items) = setting.value else fail setting.wrong_type(key, "a list")
  items
}

fn Config.needed(self, key: Str) -> read Setting {
  @get(key) else fail Error { problem: :not_set(key), chain: [] }
}

fn Setting.wrong_type(self, key: Str, expected: Str) -> Error {
  error_at(@origin(), :wrong_type(key, expected))
}

// The error names the key, and has the chain to the key's last line if there is one.
spec fn Config.explains_refusal(self, key: Str, error: Error) -> Bool {
  if @get(key) is some(setting) {
    error.problem is :wrong_type(named, _)
      and named == key
      and error.chain == chain_to(setting.origin())
  } else {
    error.problem is :not_set(named) and named == key and error.chain.is_empty()
  }
}
