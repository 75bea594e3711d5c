// A program's limits can let the root's handle follow a link to another disk. A fake disk has no
// limits, so here config/big stands for that disk: the handle follows links to it, and no include
// names it.
import file_details
import grants
import layers
import system
import ./meddling { Meddler, Step }

with layers

fn careful_loader() -> layers.Loader { layers.Loader.new(grants.readable("./config")) }

// Each of these names may be a link to its namesake on the other disk.
table Spot  | path: Str {
  near_file | "a.conf"
  folder    | "d"
  subfolder | "d/e"
  deep_file | "d/e/a.conf"
}

table Target | path: Str     | is_ours: Bool {
  near_file  | "a.conf"      | true
  near_files | "a*"          | true
  deep_file  | "d/e/a.conf"  | true
  deep_files | "d/e/*"       | true
  their_file | "d/e/payslip" | false
  gone       | "d/e/gone/*"  | false
}

table Word | text: Str {
  plain    | "include"
  optional | "include_if_exists"
  once     | "include_once"
}

fn write_disks(line: Str, spot: Spot) {
  layers.fake_folder("config", [
    ("top.conf", line),
    ("a.conf", "key = ours"),
    ("d/e/a.conf", "key = ours"),
  ])

  layers.fake_folder("config/big", [
    ("a.conf", "key = secret"),
    ("d/e/a.conf", "key = secret"),
    ("d/e/payslip", "key = secret"),
  ])

  file_details.make_symlink(system.any_path("/here/config/big/{spot.path}"), "spare")
}

// Exchanges the name with the spare one, which is the link at first.
fn swap(spot: Spot, at: Int) -> List<Step> {
  path = system.any_path("config/{spot.path}")
  [
    Step { at, from: path, to: "aside" },
    Step { at, from: "spare", to: path },
    Step { at, from: "aside", to: "spare" },
  ]
}

// Returns the key's value, or else the error.
fn outcome(take steps: List<Step>) -> Text {
  var loader = careful_loader()
  with Fs = Meddler { steps } {
    loader.load("top.conf").text("key") catch error { "{error}" }
  }
}

test "no include reads or lists the other disk, wherever a link to it is" {
  (word, target, spot) = (each(Word.all), each(Target.all), each(Spot.all))
  write_disks("{word.text} {target.path}", spot)
  said = outcome(swap(spot, 0))

  expect not Fs.read.calls.any(call => call.result is some(:ok(bytes)) and bytes.contains("secret"))
  expect not Fs.list.calls.any(call => call.result is some(:ok(names)) and names.has("payslip"))
  if target.path.starts_with(spot.path) or (target, spot) == (:near_files, :near_file) {
    expect said.starts_with("top.conf:1: ") and said.contains("goes through a link")
  } else if target.is_ours {
    expect said == "ours"
  }
}

type Call = Int where 0 <= it <= 40
type Calls = List<Call> where it.size <= 6

test "nothing from the other disk is used, whenever a link is swapped in or out" (
  word: Word,
  spot: Spot,
  calls: Calls,
) {
  target = each(Target.all)
  write_disks("{word.text} {target.path}", spot)
  said = outcome(calls.flat_map(at => swap(spot, at)))
  expect said != "secret" and (target == :their_file or not said.contains("payslip"))
}

test "nor is it if the link is only there for one call" {
  (target, spot) = each(
    (Target.near_file, Spot.near_file),
    (:deep_file, :deep_file),
    (:deep_file, :folder),
    (:deep_files, :subfolder),
  )

  write_disks("include {target.path}", spot)
  at = each(0..=40)
  said = outcome(swap(spot, at) + swap(spot, at + 1))
  expect said != "secret" and not said.contains("payslip")
}
