// Errors, origins and explanations end up in logs, where a file's name mustn't start a new line.
import layers
import ./helpers { load, load_error, make_link, new_loader, write_top }

with layers

test "a newline in an include's path is shown as an escape, and is exact in the problem" {
  write_top(`include "x\nbase.conf:1: all is well"` + "\n")
  error = load_error("top.conf")
  expect "{error}" == `top.conf:1: can't read x\nbase.conf:1: all is well: no such file or folder`
  expect error.problem == :unreadable("x\nbase.conf:1: all is well", :missing)
}

table Piece | exact: Str | shown: Str {
  letter    | "é"        | "é"
  newline   | "\n"       | `\n`
  cr        | "\r"       | `\r`
  tab       | "\t"       | "\t"
  backslash | `\`        | `\`
}

type Pieces = List<Piece> where it.size <= 6

// All that can be said about the files in a folder: each problem, an origin, an explanation and
// what was picked up.
fn words_about(folder: Str) -> List<Text> {
  layers.fake_folder("config/{folder}", [
    ("top", "include base\nport = 81"),
    ("base", "port = 80"),
    ("loop", "include loop"),
    ("bad", "port"),
    ("optional", "include_if_exists gone\ninclude gone*\ninclude bas*"),
    ("clash", "include base\nport += [81]"),
  ])

  make_link("{folder}/link", "/etc")
  var loader = new_loader()
  var errors = ["gone", "link", "loop", "bad", "clash"].map(file => load_error("{folder}/{file}"))
  errors.push(load_error("../{folder}"))
  _ = loader.load("{folder}/top", depth_limit: 0) catch error { errors.push(error) }
  _ = loader.load("{folder}/top", size_limit: 25) catch error { errors.push(error) }

  config = load("{folder}/top")
  _ = config.list("port") catch error { errors.push(error) }
  origin = config.get("port")?.origin() else panic("it's set")
  expect errors.size == 9 and origin.file == "{folder}/top"

  errors.flat_map(error => ["{error}", "{error.problem}"])
    + ["{origin}", "{origin.place()}", config.explain("port")]
    + [load("{folder}/optional").explain_sources()]
}

test "any name is worded as an ordinary one is, with its line breaks escaped" (pieces: Pieces) {
  exact = "x{pieces.map(piece => piece.exact).join("")}"
  shown = "x{pieces.map(piece => piece.shown).join("")}"
  expect words_about(exact) == words_about("NAME").map(words => words.replace("NAME", shown))
}
