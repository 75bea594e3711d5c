// Reads one line of a config file, and writes values back. README.md describes the format.
import scan { Scanner }
import ./values { Change, Value }

pub type Statement =
  | blank
  | include(kind: IncludeKind, path: Text)
  | assign(key: Text, change: Change)

pub type IncludeKind = plain | optional | once

table include_kind(word: Str) -> IncludeKind? {
  "include"           => some(:plain)
  "include_if_exists" => some(:optional)
  "include_once"      => some(:once)
  else                => none
}

// The message never quotes the line, which may hold a secret.
pub data Malformed { message: Text }

const blanks = ascii_set(" \t")

const key_characters =
  ascii_set_where(c => { c is 'a'..='z' | 'A'..='Z' | '0'..='9' | '_' | '-' | '.' })

// What ends a text that has no quotes, besides a comment and the end of the line.
const no_delimiters = ascii_set("")
const list_delimiters = ascii_set(",]")
const quote_or_escape = ascii_set("\"\\")
const needs_quotes = ascii_set(" \t\n\"#,[]")

pub fn parse_line(line: Str) -> Statement fails Malformed {
  claim terminates

  // An editor may show a stray CR as a line break, and so show a setting that we'd never read.
  if line.bytes.any(byte => (byte < ' ' and byte != '\t') or byte == 0x7f) {
    fail Malformed { message: "the line has a control character" }
  }

  var input = scan.new(line)
  if is_finished(edit input) { return :blank }
  statement = parse_statement(edit input)
  if not is_finished(edit input) { fail Malformed { message: "expected the end of the line" } }
  statement
}

// Skips blanks, and says whether only a comment or nothing is left.
fn is_finished(edit input: Scanner) -> Bool {
  input.skip_while(blanks)
  input.is_at_end() or input.peek_byte() == '#'
}

// As a call, this makes a load of many short settings 1% slower.
inline fn parse_statement(edit input: Scanner) -> Statement {
  key = input.eat_while(key_characters)
  if key.is_empty() { fail Malformed { message: "expected a key or an include" } }
  input.skip_while(blanks)

  if include_kind(key) is some(kind) { return :include(kind, parse_path(edit input, key)) }
  is_set = input.eat("=")
  if not is_set and not input.eat("+=") {
    fail Malformed { message: "expected = or += after the key" }
  }

  // Otherwise `admins-= [bo]` would set another key, and silently leave bo in the list.
  if key.ends_with("-") {
    fail Malformed { message: "a key can't end in -, and there is no -=" }
  }

  value = parse_value(edit input)
  if is_set { return :assign(key, :set(value)) }
  :list(items) = value else fail Malformed { message: "expected a list after +=" }
  :assign(key, :extend(items))
}

fn parse_path(edit input: Scanner, word: Str) -> Text {
  // If this set a key named include, the file that was meant would silently be left out.
  if input.eat("=") or input.eat("+=") { fail Malformed { message: "{word} takes no = or +=" } }
  if is_finished(edit input) { fail Malformed { message: "expected a path after {word}" } }
  path = parse_text(edit input, no_delimiters)
  if path.cut('*').1 is some(after_star) and after_star.has('/') {
    fail Malformed { message: "a * can only be in the last part of a path" }
  }

  path
}

fn parse_value(edit input: Scanner) -> Value {
  input.skip_while(blanks)

  // If this were a text, `admins =+ [cy]` would silently throw the list away.
  if is_signed_list(input.rest) {
    fail Malformed { message: "a list can't start with + or -, so write += or use quotes" }
  }

  if input.eat("[") {
    :list(parse_items(edit input))
  } else {
    :text(parse_text(edit input, no_delimiters))
  }
}

fn is_signed_list(value: Str) -> Bool {
  value.get(0) is some('+' | '-') and value.get(value.skip(1, blanks)) == '['
}

// Reads what follows a list's opening bracket.
fn parse_items(edit input: Scanner) -> List<Text> {
  var items = List<Text>(), may_have_more = true
  while not is_finished(edit input) {
    decreases (input.remaining(), if may_have_more { 1 } else { 0 })

    if input.eat("]") { return items }
    if not may_have_more { fail Malformed { message: "expected , or ] after the item" } }
    items.push(parse_text(edit input, list_delimiters))
    input.skip_while(blanks)
    may_have_more = input.eat(",")
  }

  fail Malformed { message: "the list isn't closed on this line" }
}

fn parse_text(edit input: Scanner, delimiters: AsciiSet) -> Text {
  if input.eat("\"") { parse_quoted(edit input) } else { parse_bare(edit input, delimiters) }
}

// A # only starts a comment at the start or after a blank, so that a URL keeps its fragment.
fn parse_bare(edit input: Scanner, delimiters: AsciiSet) -> Text {
  start = input.offset()
  var may_start_comment = true
  while input.peek_byte() is some(byte) {
    if delimiters.has(byte) or (byte == '#' and may_start_comment) { break }
    may_start_comment = blanks.has(byte)
    _ = input.next()
  }

  // If nothing meant an empty text, `color = #fff` would silently lose its value.
  text = input.text_since(start).trim_end()
  if text.is_empty() {
    fail Malformed { message: "expected a value, or \"\" for an empty one" }
  }

  // Otherwise `notify = send --to "ops #2"` would silently be cut short.
  if text.count("\"") % 2 == 1 and input.rest.has('"') {
    fail Malformed {
      message: `a #, comma or ] between two " would end the text there, so quote the whole text`,
    }
  }

  text
}

// Reads what follows a text's opening quote.
fn parse_quoted(edit input: Scanner) -> Text {
  var text = ""
  loop {
    text.add(input.eat_until_one_of(quote_or_escape))
    if input.eat("\"") { return text }
    if not input.eat("\\") {
      fail Malformed { message: "the quotes aren't closed on this line" }
    }

    text.add(match input.next() {
      some('"') => "\""
      some('\\') => "\\"
      some('n') => "\n"
      some('t') => "\t"
      else => fail Malformed { message: `expected ", \, n or t after the backslash` }
    })
  }
}

// Writes a value as it would be written in a file.
pub fn write_value(value: Value) -> Text {
  match value {
    :text(text) => write_text(text)
    :list(items) => "[{items.map(item => write_text(item)).join(", ")}]"
  }
}

fn write_text(text: Str) -> Text {
  if not text.is_empty() and not text.bytes.any(byte => needs_quotes.has(byte)) { return text }
  escaped = text.replace(`\`, `\\`).replace(`"`, `\"`).replace("\n", `\n`).replace("\t", `\t`)
  "\"{escaped}\""
}
