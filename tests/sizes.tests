import grants
import layers { Place }
import ./helpers { error_of, load, load_error, new_loader, write_tls, write_top }

with layers

fn write_repeated_include() {
  layers.fake_folder("config", [
    ("top.conf", "include a.conf\ninclude a.conf\n"),
    ("a.conf", "n += [x]\n"),
  ])
}

test "a file counts each time that it's included, and each load starts from zero" {
  write_repeated_include()
  var loader = new_loader()
  for _ in 0..2 {
    expect loader.load("top.conf", size_limit: 48).list("n") == ["x", "x"]
    expect "{error_of(() => loader.load("top.conf", size_limit: 47))}"
      == "top.conf:2: reading a.conf would pass the size limit of 47 bytes"
    expect "{error_of(() => loader.load("top.conf", size_limit: 29))}"
      == "reading top.conf would pass the size limit of 29 bytes"
  }

  expect loader.load("top.conf", size_limit: 38) fails layers.Error {
    problem: :too_large("a.conf", 38),
    chain: [Place { file: "top.conf", line: 1 }],
  }
}

test "a load may have 4,000,000 bytes unless the caller states another limit" {
  // The top file has 30 bytes, and the other counts twice.
  half = "#".repeat(1_999_985)
  layers.fake_folder("config", [("top.conf", "include a.conf\n".repeat(2)), ("a.conf", half)])
  expect load("top.conf").keys().is_empty()

  write_top("include a.conf\n".repeat(2) + "\n")
  expect "{load_error("top.conf")}"
    == "top.conf:2: reading a.conf would pass the size limit of 4000000 bytes"
}

test "every byte of a file counts toward the size limit" {
  (contents, size) = each(("motto = é\n", 11), ("\u{feff}# note\r\n\r\n", 13), ("\n", 1))
  write_top(contents)
  var loader = new_loader()
  expect loader.load("top.conf", size_limit: size) succeeds
  expect loader.load("top.conf", size_limit: size - 1) fails layers.Error {
    problem: :too_large("top.conf", size - 1),
    chain: [],
  }
}

test "an empty file fits when nothing is left of the size limit" {
  layers.fake_folder("config", [("top.conf", "include a.conf\n"), ("a.conf", "")])
  var loader = new_loader()
  expect loader.load("top.conf", size_limit: 15) succeeds
}

test "a file that's too large is refused whatever it holds" {
  Fs.write_file("config/top.conf", each(copy "port\n".bytes, [0xe9; 5]))
  var loader = new_loader()
  expect "{error_of(() => loader.load("top.conf", size_limit: 4))}"
    == "reading top.conf would pass the size limit of 4 bytes"
}

test "a file that's too large, but also too deep or closes a cycle, is reported for that" {
  write_repeated_include()
  var loader = new_loader()
  expect "{error_of(() => loader.load("top.conf", depth_limit: 0, size_limit: 30))}"
    == "top.conf:1: including a.conf would pass the depth limit of 0"

  write_top("include top.conf\n")
  expect "{error_of(() => loader.load("top.conf", size_limit: 17))}"
    == "top.conf:1: include cycle: top.conf:1 -> top.conf"
}

test "a file that can't be found or may not be read is reported for that, and not for its size" {
  (name, problem) = each(
    ("gone.conf", layers.Problem.unreadable("gone.conf", :missing)),
    ("a.conf", :unreadable("a.conf", :denied)),
  )
  write_repeated_include()
  Fs.denied = ["config/a.conf"]
  var loader = new_loader()
  expect loader.load(name, size_limit: 0) fails layers.Error { problem, chain: [] }
}

test "a file that's over its handle's own limit may not be read, whatever the load's limit is" {
  write_repeated_include()
  var strict = layers.Loader.new(grants.readable_files("./config", ["top.conf"], 29))
  expect "{error_of(() => strict.load("top.conf", size_limit: each(10, 29, 30, 100)))}"
    == "can't read top.conf: it's too large"

  var lenient = layers.Loader.new(grants.readable_files("./config", ["top.conf"], 30))
  expect "{error_of(() => lenient.load("top.conf", size_limit: 29))}"
    == "reading top.conf would pass the size limit of 29 bytes"
}

test "a file that the marked call allowed counts toward the size limit" {
  write_top("include /etc/fleet/tls.conf\n")
  write_tls()
  var loader = new_loader()
  for limit in 36..=37 {
    expect "{error_of(() => loader.load("top.conf", size_limit: limit))}"
      == "top.conf:1: /etc/fleet/tls.conf is outside the root"
  }

  loader.allow_outside("/etc/fleet/tls.conf", grants.readable("/etc/fleet/tls.conf"))
  expect loader.load("top.conf", size_limit: 37).text("tls") == "on"
  expect "{error_of(() => loader.load("top.conf", size_limit: 36))}"
    == "top.conf:1: reading /etc/fleet/tls.conf would pass the size limit of 36 bytes"
}
