// Loads a config while a deploy replaces its files, each by renaming a new file over it. The load
// mustn't take one file for another, and so make up a cycle or a skip.
import file_details
import io
import layers { Place }
import system { FileTime, Stat, any_path }
import ./helpers { load, load_error, make_link, new_loader }
import ./meddling { Meddler, Rename }

with layers

// The file in new/ takes the place of its namesake in the root, just before call `at`.
fn replacement(name: Str, at: Int) -> Rename {
  Rename { at, from: any_path("new/{name}"), to: any_path("config/{name}") }
}

fn replacing(name: Str, at: Int) -> Meddler { Meddler { renames: [replacement(name, at)] } }

fn load_during(
  take deploy: Meddler,
  depth_limit: Size = 16,
  size_limit: Size = layers.default_size_limit,
) -> layers.Config {
  var loader = new_loader()
  with Fs = take deploy { loader.load("a.conf", depth_limit, size_limit) }
}

test "a file that includes itself is a cycle, even if it's replaced once it has been read" {
  layers.fake_folder("config", [("a.conf", "admins += [ann]\ninclude a.conf")])
  layers.fake_folder("new", [("a.conf", "admins += [ann]")])

  // The first two calls find a.conf and read it.
  deploy = replacing("a.conf", 2)
  chain: List<Place> = [Place { file: "a.conf", line: 2 }]
  expect load_during(deploy) fails layers.Error { problem: :cycle(chain), chain }
}

test "a file that's given the inode of one that was replaced isn't a cycle" {
  for folder in ["config", "new"] {
    layers.fake_folder(folder, [("a.conf", "include b.conf"), ("b.conf", "port = 80")])
  }

  deploy = Meddler {
    renames: [replacement("a.conf", 2), replacement("b.conf", 2)],
    reuses_inodes: true,
  }

  expect load_during(deploy).int("port") == 80
}

test "a file with a removed file's inode isn't a cycle, but a failed lookup is reported" {
  layers.fake_folder("config", [("a.conf", "include b.conf"), ("b.conf", "port = 80")])
  stat = io.stat("config/a.conf") else panic("it was just written")
  is_removed = each(true, false)

  // These answer for a.conf, for b.conf, and then for a.conf again.
  Fs.stat_path.answer_next(:ok(stat))
  Fs.stat_path.answer_next(:ok(stat))
  Fs.stat_path.answer_next(:failed(if is_removed { :missing } else { :other }))
  if is_removed {
    expect load("a.conf").int("port") == 80
  } else {
    expect load_error("a.conf").problem == :unreadable("a.conf", :other)
  }
}

test "a file that grows during a load counts as it was when it was read" {
  layers.fake_folder("config", [
    ("a.conf", "include b.conf\ninclude b.conf\n"),
    ("b.conf", "n += [x]\n"),
  ])
  layers.fake_folder("new", [("b.conf", "n += [xy]\n")])

  // Calls 2 and 3 find b.conf and read it, and so do calls 4 and 5.
  (at, size, items) = each((2, 50, "xy xy"), (3, 50, "xy xy"), (4, 49, "x xy"), (5, 49, "x xy"))
  deploy = replacing("b.conf", at)
  if each(true, false) {
    expect load_during(deploy, size_limit: size).list("n").join(" ") == items
  } else {
    expect load_during(deploy, size_limit: size - 1) fails layers.Error {
      problem: :too_large("b.conf", size - 1),
      chain: [Place { file: "a.conf", line: 2 }],
    }
  }
}

// In the next tests, calls 2 and 3 find b.conf and read it. Call 4 starts the next include.
fn write_deploy(top: Str) {
  layers.fake_folder("config", [("a.conf", top), ("b.conf", "n += [b]"), ("c.conf", "n += [c]")])
  layers.fake_folder("new", [("b.conf", "n += [B]"), ("c.conf", "n += [C]")])
}

test "include_once skips a replaced file under the name that it was read by" {
  write_deploy("{each("include", "include_once")} b.conf\ninclude_once b.conf")
  (at, item) = each((3, "B"), (4, "b"))
  expect load_during(replacing("b.conf", at)).list("n") == [item]
}

test "include_once reads a replaced file's new version once by another name" {
  write_deploy("include b.conf\n" + "include_once link.conf\n".repeat(2))
  make_link("link.conf", "b.conf")
  expect load_during(replacing("b.conf", 4)).list("n") == ["b", "B"]
}

test "a name that was only skipped is read once it has a new file" {
  write_deploy("include b.conf\n" + "include_once c.conf\n".repeat(2))
  io.remove("config/c.conf")
  file_details.make_hard_link("config/b.conf", "config/c.conf")
  expect load_during(replacing("c.conf", 5)).list("n") == ["b", "C"]
}

test "a file that's given the inode of one that was read isn't skipped" {
  write_deploy("include b.conf\ninclude_once c.conf")
  deploy = Meddler {
    renames: [replacement("b.conf", 4), replacement("c.conf", 4)],
    reuses_inodes: true,
  }

  expect load_during(deploy).list("n") == ["b", "C"]
}

fn stat_of(path: Path) -> Stat { io.stat(path) else panic("the test wrote it") }

test "if the size or the time differs, the name that was read says whether it's the same file" {
  write_deploy("include b.conf\ninclude_once c.conf")
  stat = stat_of("config/b.conf")
  changed = each(Stat { ..stat, size: 9 }, Stat { ..stat, modified: FileTime.from_seconds(1) })

  // These answer for a.conf, b.conf, c.conf, and then b.conf again.
  for answer in [stat_of("config/a.conf"), stat, changed] { Fs.stat_path.answer_next(:ok(answer)) }
  match each("edited", "removed", "unknown") {
    "edited" => expect load("a.conf").list("n") == ["b"]
    "removed" => {
      Fs.stat_path.answer_next(:failed(:missing))
      expect load("a.conf").list("n") == ["b", "c"]
    }
    else => {
      Fs.stat_path.answer_next(:failed(:other))
      expect load_error("a.conf").problem == :unreadable("b.conf", :other)
    }
  }
}

test "include_once fails if a file looks like one that has gone from the name that it was read by" {
  layers.fake_folder("config", [
    ("a.conf", "include_once a\ninclude slow\ninclude_once b\n"),
    ("a", "n += [a]\n"),
    ("b", "n += [b]\n"),
    ("slow", "\n"),
  ])

  layers.fake_folder("new", [("a", "n += [A]\n"), ("b", "n += [B]\n")])
  time = FileTime.from_seconds(1)
  for path in ["config/a", "new/a", "new/b"] { file_details.set_times(any_path(path), time, time) }

  // Call 4 starts the include of slow.
  var deploy = Meddler { renames: [replacement("a", 4)], reuses_inodes: true }
  kind = each("new file", "hard link", "other time", "same name")
  if kind == "hard link" {
    io.remove("config/b")
    file_details.make_hard_link("config/a", "config/b")
  } else {
    deploy.renames.push(replacement("b", 5))
  }

  match kind {
    "other time" => {
      file_details.set_times("new/b", FileTime.from_seconds(2), time)
      expect load_during(deploy).list("n") == ["a", "B"]
    }
    "same name" => {
      layers.fake_folder("config", [("a.conf", "include_once a\ninclude slow\ninclude_once a\n")])
      expect load_during(deploy).list("n") == ["a"]
    }
    else => expect load_during(deploy) fails layers.Error {
      problem: :changed("b"),
      chain: [Place { file: "a.conf", line: 3 }],
    }
  }
}

test "a lookalike is in doubt however the first name has gone, unless that lookup itself fails" {
  write_deploy("include b.conf\ninclude_once c.conf")
  stat = stat_of("config/b.conf")
  changed = layers.Problem.changed("c.conf")
  (now, problem) = each<(Fs.stat_path, layers.Problem)>(
    (:failed(:missing), changed),
    (:failed(:not_folder), changed),
    (:ok(stat_of("config")), changed),
    (:failed(:other), :unreadable("b.conf", :other)),
  )

  // These answer for a.conf, b.conf, c.conf, and then b.conf again.
  for answer in [stat_of("config/a.conf"), stat, stat] { Fs.stat_path.answer_next(:ok(answer)) }
  Fs.stat_path.answer_next(now)
  expect load_error("a.conf")
    == layers.Error { problem, chain: [Place { file: "a.conf", line: 2 }] }
  expect "{changed}" == "can't be sure of c.conf, since files changed during the load"
}

test "a file that was read and then removed is missing, and not skipped" {
  write_deploy("include b.conf\ninclude_once b.conf")
  Fs.stat_path.answer_next(:ok(stat_of("config/a.conf")))
  Fs.stat_path.answer_next(:ok(stat_of("config/b.conf")))
  Fs.stat_path.answer_next(:failed(:missing))
  expect "{load_error("a.conf")}" == "a.conf:2: can't read b.conf: no such file or folder"
}

test "a skip doesn't hide a cycle through a file that has gone from its first name" {
  layers.fake_folder("config", [("a.conf", "include_once hard.conf")])
  layers.fake_folder("new", [("a.conf", "")])
  file_details.make_hard_link("config/a.conf", "config/hard.conf")
  chain: List<Place> = [Place { file: "a.conf", line: 1 }]
  expect load_during(replacing("a.conf", 2)) fails layers.Error { problem: :cycle(chain), chain }
}

const names: List<Text> = ["a.conf", "b.conf", "c.conf"]

type FileIndex = Int where 0 <= it <= 2
type EarlyCall = Int where 0 <= it <= 8

// The files that a file includes, and when it's replaced, if ever.
data Fragment { includes: List<FileIndex>, replaced_at: EarlyCall? } where includes.size <= 2

fn explanation_during(take deploy: Meddler, depth_limit: Size) -> Text {
  load_during(deploy, depth_limit).explain("seen") catch error { "{error}" }
}

test "a deploy that changes no line changes no load" (files: [Fragment; 3]) {
  word = each("include", "include_once")
  var renames = List<Rename>()
  for index, file in files {
    name = names[index]
    includes = file.includes.map(other => "{word} {names[other]}").join("\n")
    for folder in ["config", "new"] {
      layers.fake_folder(folder, [(name, "seen += [{name}]\n{includes}")])
    }

    if file.replaced_at is some(at) { renames.push(replacement(name, at)) }
  }

  depth_limit = each(0..=3)
  undisturbed = explanation_during(Meddler { renames: [] }, depth_limit)
  deploy = Meddler { renames, reuses_inodes: each(false, true) }
  expect explanation_during(deploy, depth_limit) == undisturbed
}
