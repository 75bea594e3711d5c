// Tests `refuse_links`.
//
// A program's limits can let the root's handle follow a link to another disk. A fake disk has no
// limits, so here config/big stands for that disk: the handle follows links to it, and no include
// names it.
import file_details
import grants
import layers
import system
import ./helpers { Word, load, make_link, new_loader, write_tls, write_top }
import ./meddling { Meddler, Rename }

with layers

// Each of these names may be a link to its namesake on the other disk.
table Spot  | path: Str {
  near_file | "a.conf"
  folder    | "d"
  subfolder | "d/e"
  deep_file | "d/e/a.conf"
}

// An include's path, and the file in the root that it finds if there's no link.
table Target | path: Str     | finds: Str? {
  near_file  | "a.conf"      | some("a.conf")
  near_files | "a*"          | some("a.conf")
  deep_file  | "d/e/a.conf"  | some("d/e/a.conf")
  deep_files | "d/e/*"       | some("d/e/a.conf")
  their_file | "d/e/payslip" | none
  gone       | "d/e/gone/*"  | none
}

fn write_disks(line: Str, spot: Spot) {
  layers.fake_folder("config", [
    ("top.conf", line),
    ("a.conf", "key = ours"),
    ("d/e/a.conf", "key = ours"),
  ])

  layers.fake_folder("config/big", [
    ("a.conf", "key = secret"),
    ("d/e/a.conf", "key = secret"),
    ("d/e/payslip", "key = secret"),
  ])

  file_details.make_symlink(system.any_path("/here/config/big/{spot.path}"), "spare")
}

// Exchanges the name with the spare one, which is the link at first.
fn swap(spot: Spot, at: Int) -> List<Rename> {
  path = system.any_path("config/{spot.path}")
  [
    Rename { at, from: path, to: "aside" },
    Rename { at, from: "spare", to: path },
    Rename { at, from: "aside", to: "spare" },
  ]
}

// Loads top.conf and refuses links, as these renames are made. Returns the key, or else the error.
fn key_during(take renames: List<Rename>) -> Text {
  var loader = new_loader(refuse_links: true)
  with Fs = Meddler { renames } {
    loader.load("top.conf").text("key") catch error { "{error}" }
  }
}

test "no include reads or lists the other disk, wherever a link to it is" {
  (word, target, spot) = (each(Word.all), each(Target.all), each(Spot.all))
  write_disks("{word.text} {target.path}", spot)
  said = key_during(swap(spot, 0))

  expect not Fs.read.calls.any(call => call.result is some(:ok(bytes)) and bytes.contains("secret"))
  expect not Fs.list.calls.any(call => call.result is some(:ok(names)) and names.has("payslip"))
  if (target.finds else target.path).starts_with(spot.path) {
    expect said.starts_with("top.conf:1: ") and said.contains("goes through a link")
  } else if target.finds is not none {
    expect said == "ours"
  }
}

type Call = Int where 0 <= it <= 40
type Calls = List<Call> where it.size <= 6

test "nothing from the other disk is used, whenever a link is swapped in or out" (
  word: Word,
  spot: Spot,
  calls: Calls,
) {
  target = each(Target.all)
  write_disks("{word.text} {target.path}", spot)
  said = key_during(calls.flat_map(at => swap(spot, at)))
  expect said != "secret" and (target == :their_file or not said.contains("payslip"))
}

test "nothing from the other disk is used if a link to it is only there for one call" {
  (target, spot) = each(
    (Target.near_file, Spot.near_file),
    (:deep_file, :deep_file),
    (:deep_file, :folder),
    (:deep_files, :subfolder),
  )

  write_disks("include {target.path}", spot)
  at = each(0..=40)
  said = key_during(swap(spot, at) + swap(spot, at + 1))
  expect said != "secret" and not said.contains("payslip")
}

test "a link that stays in the root is only refused if the program refuses links" {
  layers.fake_folder("config", [("top.conf", "include in.conf\n"), ("real.conf", "key = inside\n")])
  make_link("in.conf", "real.conf")
  expect load("top.conf").text("key") == "inside"
  expect key_during([])
    == "top.conf:1: in.conf goes through a link, and this program refuses every link"

  var loader = new_loader(refuse_links: true)
  expect loader.load("in.conf") fails layers.Error {
    problem: :link_forbidden("in.conf"),
    chain: [],
  }
}

test "a program that refuses links may have a root that's a link, or is restricted to some names" {
  layers.fake_folder("v1", [
    ("top.conf", "include d/a.conf\ninclude_if_exists d/gone.conf\ninclude b*"),
    ("d/a.conf", "n += [a]"),
    ("b.conf", "n += [b]"),
  ])

  var loader = if each(true, false) {
    file_details.make_symlink("v1", "config")
    new_loader(refuse_links: true)
  } else {
    root = grants.readable_files("./v1", ["top.conf", "d/a.conf", "d/gone.conf", "b.conf"], 100)
    layers.Loader.new(root, refuse_links: true)
  }

  expect loader.load("top.conf").list("n") == ["a", "b"]
}

test "the marked call can allow a link in a program that refuses links" {
  write_tls()
  write_top("{each(Word.all).text} {each("tls.conf", "tls*")}")
  make_link("tls.conf", "/etc/fleet/tls.conf")
  var loader = new_loader(refuse_links: true)
  loader.allow_outside("tls.conf", grants.readable("/etc/fleet/tls.conf"))
  expect loader.load("top.conf").text("tls") == "on"
}

test "where there's no link, refusing links changes no answer" {
  path =
    each("d", "d/a", "d/a/b", "d/a/*", "d/*", "gone/a", "gone/*", "shut/a", "shut/*", ".", "..")
  layers.fake_folder("config", [
    ("top.conf", "key = top\n{each(Word.all).text} {path}"),
    ("d/a", "key = a"),
    ("shut/a", "key = shut"),
  ])

  file_details.chmod("config/shut", 0)
  expect key_during([]) == (load("top.conf").text("key") catch error { "{error}" })
}

test "a program that refuses links skips a hard link, but not a link, and no broken one is absent" {
  layers.fake_folder("config", [("a.conf", "n += [a]\n")])
  make_link("link.conf", "a.conf")
  make_link("broken.conf", "gone.conf")
  file_details.make_hard_link("config/a.conf", "config/hard.conf")
  var loader = new_loader(refuse_links: true)

  write_top("include a.conf\ninclude_once link.conf\n")
  expect key_during([])
    == "top.conf:2: link.conf goes through a link, and this program refuses every link"

  write_top("include a.conf\ninclude_once hard.conf\n")
  config = loader.load("top.conf")
  expect config.list("n") == ["a"]
  expect config.explain_sources().ends_with("\nskipped hard.conf (included by top.conf:2)")

  write_top("include a.conf\ninclude_if_exists broken.conf\n")
  expect loader.load("top.conf") fails layers.Error { problem: :link_forbidden("broken.conf"), .. }
}

test "a newline in a refused link's name is shown as an escape, and is exact in the problem" {
  layers.fake_folder("config", [("top.conf", `include "x\ny"` + "\n"), ("a.conf", "n += [a]\n")])
  make_link("x\ny", "a.conf")
  expect key_during([])
    == `top.conf:1: x\ny goes through a link, and this program refuses every link`

  var loader = new_loader(refuse_links: true)
  expect loader.load("top.conf") fails layers.Error { problem: :link_forbidden("x\ny"), .. }
}

test "a file that's added beside one that's being read only stops a program that refuses links" {
  layers.fake_folder("config", [
    ("top.conf", "include conf.d/a.conf\n"),
    ("conf.d/a.conf", "n += [a]\n"),
  ])

  layers.fake_folder("new", [("notes.txt", "\n")])

  // Call `at` is the one that reads a.conf.
  (refuse_links, at, expected) = each(
    (true, 15, "top.conf:1: can't be sure of conf.d/a.conf, since files changed during the load"),
    (false, 3, "a"),
  )

  renames: List<Rename> = [Rename { at, from: "new/notes.txt", to: "config/conf.d/notes.txt" }]
  var loader = new_loader(refuse_links)
  said = with Fs = Meddler { renames } {
    loader.load("top.conf").list("n").join(" ") catch error { "{error}" }
  }

  expect said == expected and Fs.files.has("config/conf.d/notes.txt")
}
