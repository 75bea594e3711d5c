import grants
import layers { Place }
import ./helpers { load, load_error, new_loader }

with layers

// Loads top.conf, and returns its error as text, or else "loaded".
fn outcome(edit loader: layers.Loader, size_limit: Size, depth_limit: Size = 16) -> Text {
  _ = loader.load("top.conf", depth_limit, size_limit) catch error { return "{error}" }
  "loaded"
}

fn write_repeated_include() {
  layers.fake_folder("config", [
    ("top.conf", "include a.conf\ninclude a.conf\n"),
    ("a.conf", "n += [x]\n"),
  ])
}

test "a file counts each time that it's included, and each load starts from zero" {
  write_repeated_include()
  var loader = new_loader()
  for _ in 0..2 {
    expect loader.load("top.conf", size_limit: 48).list("n") == ["x", "x"]
    expect outcome(edit loader, 47)
      == "top.conf:2: reading a.conf would pass the size limit of 47 bytes"
    expect outcome(edit loader, 29) == "reading top.conf would pass the size limit of 29 bytes"
  }

  expect loader.load("top.conf", size_limit: 38) fails layers.Error {
    problem: :too_large("a.conf", 38),
    chain: [Place { file: "top.conf", line: 1 }],
  }
}

test "a load may have 4,000,000 bytes unless the caller states another limit" {
  // The top file has 30 bytes, and the other counts twice.
  half = "#".repeat(1_999_985)
  layers.fake_folder("config", [("top.conf", "include a.conf\n".repeat(2)), ("a.conf", half)])
  expect load("top.conf").keys().is_empty()

  layers.fake_folder("config", [("top.conf", "include a.conf\n".repeat(2) + "\n")])
  expect "{load_error("top.conf")}"
    == "top.conf:2: reading a.conf would pass the size limit of 4000000 bytes"
}

test "every byte counts" {
  (contents, size) = each(("motto = é\n", 11), ("\u{feff}# note\r\n\r\n", 13), ("\n", 1))
  layers.fake_folder("config", [("top.conf", contents)])
  var loader = new_loader()
  expect outcome(edit loader, size) == "loaded"
  expect loader.load("top.conf", size_limit: size - 1) fails layers.Error {
    problem: :too_large("top.conf", size - 1),
    chain: [],
  }
}

test "an empty file fits when nothing is left" {
  layers.fake_folder("config", [("top.conf", "include a.conf\n"), ("a.conf", "")])
  var loader = new_loader()
  expect outcome(edit loader, 15) == "loaded"
}

test "a file that's too large is refused whatever it holds" {
  Fs.write_file("config/top.conf", each(copy "port\n".bytes, [0xe9; 5]))
  var loader = new_loader()
  expect outcome(edit loader, 4) == "reading top.conf would pass the size limit of 4 bytes"
}

test "a file that's also too deep or closes a cycle is reported for that" {
  write_repeated_include()
  var loader = new_loader()
  expect outcome(edit loader, 30, depth_limit: 0)
    == "top.conf:1: including a.conf would pass the depth limit of 0"

  layers.fake_folder("config", [("top.conf", "include top.conf\n")])
  expect outcome(edit loader, 17) == "top.conf:1: include cycle: top.conf:1 -> top.conf"
}

test "so is one that can't be found or may not be read" {
  (name, problem) = each(
    ("gone.conf", layers.Problem.unreadable("gone.conf", :missing)),
    ("a.conf", :unreadable("a.conf", :denied)),
  )
  write_repeated_include()
  Fs.denied = ["config/a.conf"]
  var loader = new_loader()
  expect loader.load(name, size_limit: 0) fails layers.Error { problem, chain: [] }
}

test "a file that's over its handle's own limit may not be read, whatever the load's limit is" {
  write_repeated_include()
  var strict = layers.Loader.new(grants.readable_files("./config", ["top.conf"], 29))
  expect outcome(edit strict, each(10, 29, 30, 100)) == "can't read top.conf: it's too large"

  var lenient = layers.Loader.new(grants.readable_files("./config", ["top.conf"], 30))
  expect outcome(edit lenient, 29) == "reading top.conf would pass the size limit of 29 bytes"
}

test "a file that the marked call allowed counts too" {
  layers.fake_folder("config", [("top.conf", "include /etc/fleet/tls.conf\n")])
  layers.fake_folder("/etc/fleet", [("tls.conf", "tls = on\n")])
  var loader = new_loader()
  for limit in 36..=37 {
    expect outcome(edit loader, limit) == "top.conf:1: /etc/fleet/tls.conf is outside the root"
  }

  loader.allow_outside("/etc/fleet/tls.conf", grants.readable("/etc/fleet/tls.conf"))
  expect loader.load("top.conf", size_limit: 37).text("tls") == "on"
  expect outcome(edit loader, 36)
    == "top.conf:1: reading /etc/fleet/tls.conf would pass the size limit of 36 bytes"
}
