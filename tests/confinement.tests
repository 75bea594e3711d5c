import file_details
import layers { Place }
import system { FakeDisk }
import ./helpers { history_of, load, load_error }

with layers

fn write_private_files() {
  layers.fake_folder("private", [("key.conf", "key = secret")])
  layers.fake_folder("config-old", [("key.conf", "key = secret")])
}

test "a path can't lead out of the root" {
  (path, name) = each(
    ("../../private/key.conf", "../private/key.conf"),
    ("x/../../../private/key.conf", "../private/key.conf"),
    ("../../config-old/key.conf", "../config-old/key.conf"),
    ("/here/private/key.conf", "/here/private/key.conf"),
    ("/here/config/../private/key.conf", "/here/private/key.conf"),
    ("../../private/gone.conf", "../private/gone.conf"),
  )

  write_private_files()
  layers.fake_folder("config", [("env/a.conf", "include {path}")])
  expect load_error("env/a.conf")
    == layers.Error { problem: :outside_root(name), chain: [Place { file: "env/a.conf", line: 1 }] }
}

test "a link can't lead out of the root" {
  write_private_files()
  path = each("file", "absolute", "folder/key.conf", "parent/private/key.conf", "twice", "dangling")
  layers.fake_folder("config", [("a.conf", "include {path}")])
  file_details.make_symlink("../private/key.conf", "config/file")
  file_details.make_symlink("/here/private/key.conf", "config/absolute")
  file_details.make_symlink("../private", "config/folder")
  file_details.make_symlink("..", "config/parent")
  file_details.make_symlink("file", "config/twice")
  file_details.make_symlink("../private/gone.conf", "config/dangling")

  expect load_error("a.conf")
    == layers.Error { problem: :link_refused(path), chain: [Place { file: "a.conf", line: 1 }] }
}

test "a .. after a link goes back to where the link is, and not above its target" {
  write_private_files()
  layers.fake_folder("config", [("a.conf", "include link/../key.conf"), ("key.conf", "key = ours")])
  layers.fake_folder("private/inner", [("b.conf", "")])
  file_details.make_symlink("../private/inner", "config/link")
  expect load("a.conf").get("key")?.value == :text("ours")
}

test "links that stay in the root are followed, as in a mounted Kubernetes ConfigMap" {
  layers.fake_folder("config/..v1", [("a.conf", "include b.conf"), ("b.conf", "port = 80")])
  file_details.make_symlink("..v1", "config/..data")
  file_details.make_symlink("..data/a.conf", "config/a.conf")
  file_details.make_symlink("..data/b.conf", "config/b.conf")
  expect history_of(load("a.conf"), "port") == ["a.conf:1 -> b.conf:1"]
}

test "a linked file includes from the link's folder" {
  layers.fake_folder("config", [("db.conf", "db = root"), ("a.conf", "a = root")])
  layers.fake_folder("config/rel", [
    ("a.conf", "a = rel"),
    ("v2/db.conf", "db = v2"),
    ("v2/app.conf", "include db.conf"),
    ("v2/up.conf", "include ../a.conf"),
  ])

  file_details.make_symlink("rel/v2/app.conf", "config/app.conf")
  file_details.make_symlink("rel/v2", "config/current")
  expect load("app.conf").text("db") == "root" and load("current/up.conf").text("a") == "root"
}

test "a broken link is reported as unreadable" {
  layers.fake_folder("config", [("a.conf", "")])
  file_details.make_symlink("gone.conf", "config/dangling")
  file_details.make_symlink("endless", "config/endless")
  expect load_error("dangling").problem == :unreadable("dangling", :missing)
  expect load_error("endless").problem == :unreadable("endless", :invalid)
}

// Each turn swaps a name at another lookup, or in another way. The load may fail or find the
// attacker's own file. The fake disk fails the test if it reads through their link, or waits on
// their pipe.
test "a link that's swapped in during a load can't lead out of the root" {
  var turn = 0
  while is_attacked_at(turn) { turn += 1 }
  expect turn >= 24  // Each of two files is looked up twice, and there are six ways to swap it.
}

fn is_attacked_at(turn: Int) -> Bool {
  with Fs, Disk, FileInfo, FileControl = FakeDisk.new() {
    layers.fake_folder("config", [("a.conf", "include env/b.conf"), ("env/b.conf", "port = 80")])
    Fs.simulate_swap_attack("config", turn)
    _ = load("a.conf") catch _ {}
    Fs.was_swapped()
  }
}

test "nor can one that's swapped in for a pattern's folder or a match" {
  var turn = 0
  while is_listing_attacked_at(turn) { turn += 1 }
  expect turn >= 42  // There are seven lookups, and six ways to swap a name at each.
}

fn is_listing_attacked_at(turn: Int) -> Bool {
  with Fs, Disk, FileInfo, FileControl = FakeDisk.new() {
    layers.fake_folder("config", [("a.conf", "include_if_exists env/*"), ("env/b.conf", "")])
    Fs.simulate_swap_attack("config", turn)
    _ = load("a.conf") catch _ {}

    // Only our folder was listed, or else the attacker's own empty one.
    for call in Fs.list.calls {
      if call.result is some(:ok(names)) { expect names == ["b.conf"] or names.is_empty() }
    }

    Fs.was_swapped()
  }
}
