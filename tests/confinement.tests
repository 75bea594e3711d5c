import layers { Place }
import system { FakeDisk }
import ./helpers { history_of, load, load_error, make_link }

with layers

fn write_private_files() {
  layers.fake_folder("private", [("key.conf", "key = secret")])
  layers.fake_folder("config-old", [("key.conf", "key = secret")])
}

test "a path can't lead out of the root" {
  (path, name) = each(
    ("../../private/key.conf", "../private/key.conf"),
    ("x/../../../private/key.conf", "../private/key.conf"),
    ("../../config-old/key.conf", "../config-old/key.conf"),
    ("/here/private/key.conf", "/here/private/key.conf"),
    ("/here/config/../private/key.conf", "/here/private/key.conf"),
    ("../../private/gone.conf", "../private/gone.conf"),
  )

  write_private_files()
  layers.fake_folder("config", [("env/a.conf", "include {path}")])
  expect load_error("env/a.conf")
    == layers.Error { problem: :outside_root(name), chain: [Place { file: "env/a.conf", line: 1 }] }
}

test "a link can't lead out of the root" {
  write_private_files()
  path = each("file", "absolute", "folder/key.conf", "parent/private/key.conf", "twice", "dangling")
  layers.fake_folder("config", [("a.conf", "include {path}")])
  make_link("file", "../private/key.conf")
  make_link("absolute", "/here/private/key.conf")
  make_link("folder", "../private")
  make_link("parent", "..")
  make_link("twice", "file")
  make_link("dangling", "../private/gone.conf")

  expect load_error("a.conf")
    == layers.Error { problem: :link_refused(path), chain: [Place { file: "a.conf", line: 1 }] }
}

test "a .. after a link goes back to where the link is, and not above its target" {
  write_private_files()
  layers.fake_folder("config", [("a.conf", "include link/../key.conf"), ("key.conf", "key = ours")])
  layers.fake_folder("private/inner", [("b.conf", "")])
  make_link("link", "../private/inner")
  expect load("a.conf").get("key")?.value == :text("ours")
}

test "links that stay in the root are followed, as in a mounted Kubernetes ConfigMap" {
  layers.fake_folder("config/..v1", [("a.conf", "include b.conf"), ("b.conf", "port = 80")])
  make_link("..data", "..v1")
  make_link("a.conf", "..data/a.conf")
  make_link("b.conf", "..data/b.conf")
  expect history_of(load("a.conf"), "port") == ["a.conf:1 -> b.conf:1"]
}

test "a linked file includes from the link's folder" {
  layers.fake_folder("config", [("db.conf", "db = root"), ("a.conf", "a = root")])
  layers.fake_folder("config/rel", [
    ("a.conf", "a = rel"),
    ("v2/db.conf", "db = v2"),
    ("v2/app.conf", "include db.conf"),
    ("v2/up.conf", "include ../a.conf"),
  ])

  make_link("app.conf", "rel/v2/app.conf")
  make_link("current", "rel/v2")
  expect load("app.conf").text("db") == "root" and load("current/up.conf").text("a") == "root"
}

test "a broken link is reported as unreadable" {
  layers.fake_folder("config", [("a.conf", "")])
  make_link("dangling", "gone.conf")
  make_link("endless", "endless")
  expect load_error("dangling").problem == :unreadable("dangling", :missing)
  expect load_error("endless").problem == :unreadable("endless", :invalid)
}

// Each turn swaps a name at another lookup, or in another way. The load may fail or find the
// attacker's own file. The fake disk fails the test if it reads through their link, or waits on
// their pipe.
test "a link that's swapped in during a load can't lead out of the root" {
  var turn = 0
  while is_attacked_at(turn) { turn += 1 }
  expect turn >= 36  // There are six lookups, and six ways to swap a name at each.
}

fn is_attacked_at(turn: Int) -> Bool {
  with Fs, Disk, FileInfo, FileControl = FakeDisk.new() {
    layers.fake_folder("config", [("a.conf", "include env/b.conf"), ("env/b.conf", "port = 80")])
    Fs.simulate_swap_attack("config", turn)
    _ = load("a.conf") catch _ {}
    Fs.was_swapped()
  }
}

test "a link that's swapped in for a pattern's folder or a match can't lead out of the root" {
  var turn = 0
  while is_listing_attacked_at(turn) { turn += 1 }
  expect turn >= 54  // There are nine lookups, and six ways to swap a name at each.
}

fn is_listing_attacked_at(turn: Int) -> Bool {
  with Fs, Disk, FileInfo, FileControl = FakeDisk.new() {
    layers.fake_folder("config", [("a.conf", "include_if_exists env/*"), ("env/b.conf", "")])
    Fs.simulate_swap_attack("config", turn)
    _ = load("a.conf") catch _ {}

    // Only our folder was listed, or else the attacker's own empty one.
    for call in Fs.list.calls {
      if call.result is some(:ok(names)) { expect names == ["b.conf"] or names.is_empty() }
    }

    Fs.was_swapped()
  }
}
