fn select(path: Str, names: [List<u8>]) -> List<List<u8>> {
  pattern = pattern_in(path) else panic("it has a star")
  pattern.select(names)
}

test "a path without a star is no pattern" {
  expect pattern_in(each("", "a", "d/a?", "d/[a]", "d/")) is none
}

fn selected(pattern: Str, names: [Text] = ["aba", "ab", "aa", "a?", "a", ".a"]) -> Text {
  select(pattern, names.map(name => copy name.bytes)).map(name => name.utf8_lossy()).join(" ")
}

fn from_d(pattern: Str) -> Text { selected("d/{pattern}") }

test from_d {
  "*"      => "a a? aa ab aba"
  "a*a"    => "aa aba"
  "*b*"    => "ab aba"
  "a?*"    => "a?"
  ".*"     => ".a"
  "*.a"    => ""
  "*.conf" => ""
  "A*"     => ""
  "[a]*"   => ""
  `\a*`    => ""
}

test "matches come once each, in byte order" {
  expect selected("*", ["é", "a", "Z", "9", "10", "a", "a.b", "a-b"]) == "10 9 Z a a-b a.b é"
}

// Tries every run for every star.
fn is_plain_match(pattern: [u8], name: [u8]) -> Bool {
  first = pattern.first() else return name.is_empty()
  if first != '*' {
    return name.first() == first and is_plain_match(pattern[1..], name[1..])
  }

  any run in 0..=name.size { is_plain_match(pattern[1..], name[run..]) }
}

// Every text of 1 to `size` of these letters.
fn spellings(letters: [Text], size: Size) -> List<Text> {
  if size == 0 { return [] }
  shorter = spellings(letters, size - 1)
  letters.flat_map(letter => [copy letter] + shorter.map(rest => letter + rest))
}

test "every short pattern selects what a plain search does" {
  names = spellings([".", "a", "b"], 5).map(name => copy name.bytes)
  for pattern in spellings(["*", ".", "a", "b"], 5).filter(each => each.has('*')) {
    expect select(pattern, names.reversed()) == names.filter(name => {
      is_plain_match(pattern, name) and (name[0] != '.' or pattern[0] == '.')
    })
  }
}

test "a long pattern costs little for each name" {
  names = List.filled_by(10_000, n => copy "{"a".repeat(40)}{n}".bytes)
  expect select("*".repeat(500_000), names).size == 10_000
  expect select(each("*a".repeat(250_000), "*{"a".repeat(500_000)}*"), names).is_empty()
}
