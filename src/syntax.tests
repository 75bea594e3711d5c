fn sets(key: Str, text: Str) -> Statement { :assign(key, :set(:text(text))) }
fn sets_list(key: Str, take items: List<Text>) -> Statement { :assign(key, :set(:list(items))) }

// Tries each kind of include. The words are written out, so that the parser's table is checked.
fn each_include() -> (Str, IncludeKind) {
  each(("include", IncludeKind.plain), ("include_if_exists", :optional), ("include_once", :once))
}

test "blank lines and comments say nothing" {
  expect parse_line(each("", " \t", "# port = 80", "  #include a.conf")) == :blank
}

test "a text without quotes runs to the end of the line or a comment" {
  expect parse_line(each("port=80", " port\t= 80 ", "port = 80 # http")) == sets("port", "80")
  expect parse_line("db.read-only_2 = a = b, [c]") == sets("db.read-only_2", "a = b, [c]")
  expect parse_line("url = http://a.test/#top") == sets("url", "http://a.test/#top")
  expect parse_line(`greeting = ¡hola "tú" \n`) == sets("greeting", `¡hola "tú" \n`)
  expect parse_line("includes = 3") == sets("includes", "3")
}

test "a comment starts after a tab as it does after a space" {
  expect parse_line("port = 80\t# http") == sets("port", "80")
}

test "a key has only letters, digits, _, - and ., doesn't end in -, and keeps its case" {
  character = Char(u8(each(0..128)))
  key = "{character}a{character}{each("", "a")}"
  is_key =
    character is 'a'..='z' | 'A'..='Z' | '0'..='9' | '_' | '-' | '.' and not key.ends_with("-")
  statement = parse_line("{key} = 1") catch _ { :blank }
  expect (statement == sets(key, "1")) == is_key
}

test "only an include's very word starts one, and any other is a key" {
  (word, _) = each_include()
  key = each("I{word[1..]}", "{word}.a", "include_if", "include_on")
  expect parse_line("{key} = a.conf") == sets(key, "a.conf")
}

test "every control character but the tab is refused, wherever it is" {
  byte = u8(each(0..128))
  (start, end) = each(("", "a = b"), ("a = b", "c"), (`a = "`, `"`), ("# ", ""), ("include a", ""))
  is_refused = complaint("{start}{Char(byte)}{end}") == "the line has a control character"
  expect is_refused == (byte is 0..=8 | 10..=31 | 127)
}

test "quotes keep blanks, brackets and #, and allow escapes" {
  expect parse_line(`a = ""`) == sets("a", "")
  expect parse_line(`a = " [::1] # b " # c`) == sets("a", " [::1] # b ")
  expect parse_line(`a = "\"\\\n\t"`) == sets("a", "\"\\\n\t")
}

test "a list is set with = and extended with +=" {
  expect parse_line(each("a = []", "a = [ ] # none")) == sets_list("a", [])
  expect parse_line(each("a=[b,c d]", "a = [ b , c d, ]")) == sets_list("a", ["b", "c d"])
  expect parse_line(`a = ["b, c", "", "]"]`) == sets_list("a", ["b, c", "", "]"])
  expect parse_line(each("a += [b]", "a+=[b]")) == :assign("a", :extend(["b"]))
}

test "a sign and a bracket are only refused at the start of a value" {
  text = each("+", "-", "+-[b]", "- b [c]", "b +[c]", "b-")
  expect parse_line("a = {text} # [d]") == sets("a", text)
  expect parse_line("a = [+[b, - [c]") == sets_list("a", ["+[b", "- [c"])
  expect parse_line("include -[a].conf") == :include(:plain, "-[a].conf")
}

test "an include names a path" {
  (word, kind) = each_include()
  expect parse_line("{word} ../a b.conf # shared") == :include(kind, "../a b.conf")
  expect parse_line("{word} \"#1.conf\"") == :include(kind, "#1.conf")
  expect parse_line("{word} EU/[a,b].conf") == :include(kind, "EU/[a,b].conf")
}

test "a star may only be in the last part of a path" {
  (word, _) = each_include()
  expect complaint("{word} {each("*", "d/*", `"d/*b*"`, "d/* # a/b")}") == "accepted"
  expect complaint("{word} {each("*/a", "d/*/", "a*b/*", `"*/a"`, "*/../a")}")
    == "a * can only be in the last part of a path"
}

test "an include needs a path, and its word can't be a key" {
  (word, _) = each_include()
  expect complaint(word) == "expected a path after {word}"
  expect complaint("{word} {each("= x", "= a.conf", "+= [x]")}") == "{word} takes no = or +="
}

fn complaint(line: Str) -> Text {
  _ = parse_line(line) catch e { return e.message }
  "accepted"
}

test complaint {
  "= 1"              => "expected a key or an include"
  "[server]"         => "expected a key or an include"
  "port"             => "expected = or += after the key"
  "port: 80"         => "expected = or += after the key"
  "---"              => "expected = or += after the key"
  "a-= [b]"          => "a key can't end in -, and there is no -="
  "a- += [b]"        => "a key can't end in -, and there is no -="
  "a =+ [b]"         => "a list can't start with + or -, so write += or use quotes"
  "a = -[b"          => "a list can't start with + or -, so write += or use quotes"
  "port ="           => `expected a value, or "" for an empty one`
  "color = #fff"     => `expected a value, or "" for an empty one`
  "a = [b,, c]"      => `expected a value, or "" for an empty one`
  "a += b"           => "expected a list after +="
  "a = [b"           => "the list isn't closed on this line"
  "a = [b # c]"      => "the list isn't closed on this line"
  `a = ["b" "c"]`    => "expected , or ] after the item"
  "a = [::1]:80"     => "expected the end of the line"
  `a = "b" c`        => "expected the end of the line"
  `a = "b`           => "the quotes aren't closed on this line"
  `a = "C:\data"`    => `expected ", \, n or t after the backslash`
  `a = "b\`          => `expected ", \, n or t after the backslash`
  "# old\rport = 80" => "the line has a control character"
}

const alphabet: List<Text> = [
  "a", "n", "é", " ", "\t", "\n", "\"", "\\", "#", ",", "[", "]", "=", "+", "-",
]

fn spell(picks: [u8]) -> Text {
  picks.map(pick => alphabet[Int(pick) % alphabet.size]).join("")
}

test "a value that's written reads back the same" (text: List<u8>, items: List<List<u8>>) {
  for value in [Value.text(spell(text)), :list(items.map(item => spell(item)))] {
    expect parse_line("a = {write_value(value)} # note") == :assign("a", :set(value))
  }
}

table Mark | text: Str {
  letter   | "é"
  blank    | " "
  tab      | "\t"
  hash     | "#"
  comma    | ","
  bracket  | "]"
  tick     | "'"
}

type Marks = List<Mark> where it.size <= 4
type Pairs = List<Marks> where it.size <= 3

// Whatever is between each pair of quotes, the operator means the whole text.
test "a text with pairs of quotes is read whole, or else refused" (pairs: Pairs) {
  insides = pairs.map(marks => marks.map(mark => mark.text).join(""))
  text = "a" + insides.map(inside => "{each("", " b")}\"{inside}\"").join("")
  (line, meant) = if each(true, false) {
    (word, kind) = each_include()
    ("{word} {text}", Statement.include(kind, text))
  } else {
    each(
      ("k = {text}", sets("k", text)),
      ("k = [{text}]", sets_list("k", [text])),
      ("k += [\"b\\\"\", {text}, {text}]", :assign("k", :extend(["b\"", text, text]))),
    )
  }

  comment = each("", " # c", ` # "c"`, ` # 5"`)
  statement = parse_line("{line}{comment}") catch error {
    expect error.message.ends_with("so quote the whole text")
    expect text.contains(" #")
      or text.contains("\t#")
      or (line.contains("[") and (text.has(',') or text.has(']')))
    return
  }

  expect statement == meant
}
