import grants
import io
import layers { Place }
import system
import ./helpers {
  error_of, history_of, load, load_error, loader_with_tls, make_link, new_loader, write_tls,
  write_top,
}

with layers

// Each of these files adds its own name to the list `seen`.
fn write_fragments(folder: Str, names: [Str]) {
  for name in names {
    layers.fake_folder("config/{folder}", [(name, "seen += [\"{name}\"]\n")])
  }
}

// Loads a top file with this line, and returns the fragments that were seen, or else the error.
fn seen_after(line: Str) -> Text {
  write_top("seen = []\n{line}\n")
  load("top.conf").list("seen").join(" ") catch error { "{error}" }
}

test "matches are included in byte order, each one level below the pattern's file" {
  write_top("port = 80\ninclude conf.d/*.conf\nadmins += [top]\n")
  layers.fake_folder("config/conf.d", [
    ("a.conf", "admins += [a]\n"),
    ("9-web.conf", "port = 9\n"),
    ("10-db.conf", "port = 10\nadmins += [db]\n"),
    ("Z.conf", "admins += [Z]\n"),
    (".a.conf", "port = 1\n"),
    ("a.conf~", "port = 1\n"),
    ("b.CONF", "port = 1\n"),
  ])

  var loader = new_loader()
  config = loader.load("top.conf", depth_limit: 1)
  expect config.int("port") == 9 and config.list("admins") == ["db", "Z", "a", "top"]
  expect history_of(config, "port")
    == ["top.conf:1", "top.conf:2 -> conf.d/10-db.conf:1", "top.conf:2 -> conf.d/9-web.conf:1"]

  error = error_of(() => loader.load("top.conf", depth_limit: 0))
  expect "{error}" == "top.conf:2: including conf.d/10-db.conf would pass the depth limit of 0"
}

test "only a star is special in a pattern, and having no match is fine" {
  (pattern, seen) = each(
    ("d/*", "a a? aa ab aba"),
    ("d/a*a", "aa aba"),
    (`"d/*b*"`, "ab aba"),
    ("d/a?*", "a?"),
    ("d/.*", ".a"),
    ("./x/..//d/*.conf", ""),
  )

  write_fragments("d", [".a", "a", "a?", "aa", "ab", "aba"])
  expect seen_after("{each("include", "include_if_exists")} {pattern}") == seen
}

test "a star in the top file's name, a folder's or a match's is an ordinary character" {
  write_fragments("d*", ["a*", "ab"])
  layers.fake_folder("config/d*", [("t*", "include ab\ninclude a*"), ("top", "seen = [wrong]")])
  expect load("d*/t*").list("seen") == ["ab", "a*", "ab"]
}

test "a pattern's folder has to be there, unless it's optional" {
  write_top("include gone/*.conf\n")
  expect "{load_error("top.conf")}" == "top.conf:1: can't read gone: no such file or folder"
  expect seen_after("include_if_exists {each("gone", "gone/deeper")}/*.conf") == ""
}

test "a folder that can't be listed is an error, even if it's optional" {
  write_fragments("private", ["a"])
  Fs.denied = ["config/private"]
  make_link("broken", "gone")
  (folder, problem) = each(
    ("private", layers.Problem.unreadable("private", :denied)),
    ("top.conf", :unreadable("top.conf", :not_folder)),
    ("broken", :unreadable("broken", :missing)),
    ("broken/d", :unreadable("broken/d", :missing)),
  )

  expect seen_after("{each("include", "include_if_exists")} {folder}/*") == "top.conf:2: {problem}"
}

test "a match that's a folder or a broken link is an error, even if it's optional" {
  word = each("include", "include_if_exists")
  write_fragments("d", ["a", "b1/inner"])
  make_link("d/b2", "gone")
  expect seen_after("{word} d/*1") == "top.conf:2: {layers.Problem.unreadable("d/b1", :is_folder)}"
  expect seen_after("{word} d/*2") == "top.conf:2: can't read d/b2: no such file or folder"
}

test "a match that's removed once it has been listed is an error, even if it's optional" {
  write_fragments("d", ["a"])
  Fs.list.answer_next(:ok(["a", "b"]))
  expect seen_after("{each("include", "include_if_exists")} d/*")
    == "top.conf:2: can't read d/b: no such file or folder"
}

test "a match's own patterns come before the next match" {
  layers.fake_folder("config/d", [("a", "include ../e/*\ninclude ../e/y*"), ("b", "seen += [b]")])
  write_fragments("e", ["x", "y"])
  expect seen_after("include d/*\ninclude e/x*") == "x y y b x"
}

test "a pattern that matches its own file is a cycle" {
  write_top("include d/*.conf\n")
  layers.fake_folder("config/d", [
    ("a.conf", "n = 1\n"),
    ("b.conf", "{each("include", "include_if_exists")} *.conf\n"),
  ])

  expect "{load_error("top.conf")}"
    == "top.conf:1 -> d/b.conf:1: include cycle: d/b.conf:1 -> d/b.conf"
}

test "every name in a listing counts toward the size limit, before any match is read" {
  write_top("include d/*.conf\n")
  layers.fake_folder("config/d", [("a.conf", "n += [x]\n"), ("README", "#".repeat(100))])
  var loader = new_loader()
  expect loader.load("top.conf", size_limit: 40).list("n") == ["x"]

  (limit, name) = each((39, "d/a.conf"), (31, "d/a.conf"), (30, "d"))
  error = error_of(() => loader.load("top.conf", size_limit: limit))
  expect "{error}" == "top.conf:1: reading {name} would pass the size limit of {limit} bytes"
}

test "a folder counts each time that it's listed, even with no match" {
  write_top("include d/x*\ninclude d/x*\n")
  write_fragments("d", [".é"])
  var loader = new_loader()
  expect loader.load("top.conf", size_limit: 34).keys().is_empty()
  expect loader.load("top.conf", size_limit: 33) fails layers.Error {
    problem: :too_large("d", 33),
    chain: [Place { file: "top.conf", line: 2 }],
  }
}

test "a name that isn't UTF-8 is ordered and counted by its bytes" {
  write_top("include d/*\n")
  io.make_folders("config/d")
  files: List<(List<u8>, Text)> = [([0xff], "c"), ([0xc3, 0xa9], "b"), ([0x80], "a")]
  for (name, item) in files {
    io.save("config/d/{system.decode_file_name(name)}", "n += [{item}]\n")
  }

  // The top file has 12 bytes, the listing counts 7, and each match has 9.
  var loader = new_loader()
  expect loader.load("top.conf", size_limit: 46).list("n") == ["a", "b", "c"]
  expect loader.load("top.conf", size_limit: 45) fails layers.Error {
    problem: :too_large(_, 45),
    ..,
  }
}

test "no folder outside the root is listed, even if the marked call allowed it or its files" {
  write_tls()
  (folder, problem) = each(
    ("/etc/fleet", layers.Problem.outside_root("/etc/fleet")),
    ("../gone", :outside_root("../gone")),
    ("sys", :link_refused("sys")),
    ("sys/gone", :link_refused("sys/gone")),
  )

  write_top("{each("include", "include_if_exists")} {folder}/*.conf\n")
  make_link("sys", "/etc/fleet")
  var loader = loader_with_tls("{folder}/tls.conf")
  loader.allow_outside(folder, grants.readable("/etc/fleet"))
  expect loader.load("top.conf") fails layers.Error {
    problem,
    chain: [Place { file: "top.conf", line: 1 }],
  }

  expect Fs.list never returned :ok(_)
}

test "a match that's a link out of the root needs the marked call for its own name" {
  write_tls()
  write_top("include conf.d/*.conf\n")
  io.make_folders("config/conf.d")
  make_link("conf.d/tls.conf", "/etc/fleet/tls.conf")
  var loader = loader_with_tls()
  expect loader.load("top.conf") fails layers.Error {
    problem: :link_refused("conf.d/tls.conf"),
    ..,
  }

  loader.allow_outside("conf.d/tls.conf", grants.readable("/etc/fleet/tls.conf"))
  expect loader.load("top.conf").text("tls") == "on"
}

test "a restricted root only lists its own folder, and only the names that it allows" {
  write_fragments(".", ["a1", "a2", "d/a"])
  var loader = layers.Loader.new(grants.readable_files("./config", ["top.conf", "a2", "d/a"], 100))
  write_top("include a*\n")
  expect loader.load("top.conf").list("seen") == ["a2"]

  write_top("include_if_exists d/*\n")
  expect loader.load("top.conf") fails layers.Error { problem: :unreadable("d", :denied), .. }
}

test "a name that the marked call allowed is no match unless the folder has it" {
  write_tls()
  write_top("include d/*.conf\ninclude d/tls.conf\n")
  io.make_folders("config/d")
  var loader = loader_with_tls("d/tls.conf")
  config = loader.load("top.conf")
  expect config.text("tls") == "on"
  expect config.explain_sources() == """
    read top.conf
    no match for d/*.conf (included by top.conf:1)
    read d/tls.conf (included by top.conf:2)
    """
}
