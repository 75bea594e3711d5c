// Errors, origins and explanations end up in logs, where a file's name mustn't start a new line.
import layers
import system
import ./helpers { error_of, load, load_error, make_link, new_loader, write_top }
import ./meddling { Meddler, Rename }

with layers

test "a newline in an include's path is shown as an escape, and is exact in the problem" {
  write_top(`include "x\nbase.conf:1: all is well"` + "\n")
  error = load_error("top.conf")
  expect "{error}" == `top.conf:1: can't read x\nbase.conf:1: all is well: no such file or folder`
  expect error.problem == :unreadable("x\nbase.conf:1: all is well", :missing)
}

table Piece | exact: Str | shown: Str {
  letter    | "é"        | "é"
  newline   | "\n"       | `\n`
  cr        | "\r"       | `\r`
  tab       | "\t"       | "\t"
  backslash | `\`        | `\`
}

type Pieces = List<Piece> where it.size <= 6

// All that can be said about the files in a folder: each problem but `not_set`, which names no
// file, and an origin, an explanation and what was picked up.
fn words_about(folder: Str) -> List<Text> {
  layers.fake_folder("config/{folder}", [
    ("top", "include base\nport = 81"),
    ("base", "port = 80"),
    ("loop", "include loop"),
    ("bad", "port"),
    ("optional", "include_if_exists gone\ninclude gone*\ninclude bas*"),
    ("clash", "include base\nport += [81]"),
    ("pattern", "include bas*"),
  ])

  make_link("{folder}/link", "/etc")
  var loader = new_loader()
  var errors = ["gone", "link", "loop", "bad", "clash"].map(file => load_error("{folder}/{file}"))
  errors.push(load_error("../{folder}"))
  errors.push(error_of(() => loader.load("{folder}/top", depth_limit: 0)))
  errors.push(error_of(() => loader.load("{folder}/top", size_limit: 25)))

  var careful = new_loader(refuse_links: true)
  errors.push(error_of(() => careful.load("{folder}/link")))

  // A file is added to the folder as it's listed, which is call 3.
  layers.fake_folder("new", [("notes", "")])
  added = Rename { at: 3, from: "new/notes", to: system.any_path("config/{folder}/notes") }
  with Fs = Meddler { renames: [added] } { errors.push(load_error("{folder}/pattern")) }

  config = load("{folder}/top")
  _ = config.list("port") catch error { errors.push(error) }
  origin = config.get("port")?.origin() else panic("it's set")
  expect errors.size == 11 and origin.file == "{folder}/top"
  expect errors.any(error => error.problem == :link_forbidden("{folder}/link"))
  expect errors.any(error => error.problem == :changed(folder))

  errors.flat_map(error => ["{error}", "{error.problem}"])
    + ["{origin}", "{origin.place()}", config.explain("port")]
    + [load("{folder}/optional").explain_sources()]
}

test "any name is worded as an ordinary one is, with its line breaks escaped" (pieces: Pieces) {
  exact = "x{pieces.map(piece => piece.exact).join("")}"
  shown = "x{pieces.map(piece => piece.shown).join("")}"
  expect words_about(exact) == words_about("NAME").map(words => words.replace("NAME", shown))
}
