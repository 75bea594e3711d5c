// Quotes in the middle of a text mustn't let it load cut short.
import layers { Place }
import ./helpers { load, load_error, write_top }

with layers

const advice = `a #, comma or ] between two " would end the text there, so quote the whole text`

test "a text that would end between quotes is malformed, and the error holds no value" {
  line = each(
    `notify = send --to "ops #2" --urgent`,
    `args = [--tag="a,b"]`,
    `args += [x, --tag="a] #b"]`,
    `size = 5" # was 6"`,
    `include_if_exists a"b #c".conf`,
  )

  write_top("{line}\n")
  expect load("top.conf") fails layers.Error {
    problem: :malformed(advice),
    chain: [Place { file: "top.conf", line: 1 }],
  }
}

test "a quote inside a text is an ordinary character if the text wouldn't end between quotes" {
  (written, value) = each(
    (`"send --to \"ops #2\" --urgent"`, layers.Value.text(`send --to "ops #2" --urgent`)),
    (`say "hi" # to "them"`, :text(`say "hi"`)),
    (`5" # inches`, :text(`5"`)),
    (`a"b,c#d"`, :text(`a"b,c#d"`)),
    (`[--tag="a", "b,c"]`, :list([`--tag="a"`, "b,c"])),
    (`["a\"b", c, "d"]`, :list([`a"b`, "c", "d"])),
    ("it's # Ann's", :text("it's")),
    ("['a,b']", :list(["'a", "b'"])),
  )

  write_top("x = {written}\n")
  expect load("top.conf").get("x")?.value == value
}

test "a ' is an ordinary character in a path" {
  layers.fake_folder("config", [
    ("top.conf", "include 'a.conf'\n"),
    ("a.conf", "x = plain\n"),
    ("'a.conf'", "x = quoted\n"),
  ])

  expect load("top.conf").text("x") == "quoted"
}

test "in an unquoted text, a quote counts even after a backslash" {
  write_top(`x = a\" # b"` + "\n")
  expect load_error("top.conf").problem == :malformed(advice)

  write_top(`x = a\"b\" # c"` + "\n")
  expect load("top.conf").text("x") == `a\"b\"`
}
