import layers
import ./helpers { history_of, load, load_error, make_link, new_loader }

with layers

test "a file's values remember their lines" {
  layers.fake_folder("config", [("env/a.conf", "\u{feff}# ports\r\nport = 80\r\n\r\nport = 81")])
  config = load(each("env/a.conf", "./env/../env//a.conf"))
  expect config.get("port")?.value == :text("81")
  expect history_of(config, "port") == ["env/a.conf:2", "env/a.conf:4"]
}

test "an empty file sets nothing" {
  layers.fake_folder("config", [("a.conf", "")])
  expect load("a.conf").keys().is_empty()
}

test "a malformed line is named, but isn't quoted" {
  layers.fake_folder("config", [("a.conf", "port = 80\npassword hunter2\n")])
  expect "{load_error("a.conf")}" == "a.conf:2: expected = or += after the key"
}

test "a file that can't be read is reported with the reason" {
  layers.fake_folder("config", [("env/private.conf", "")])
  Fs.write_file("config/latin1.conf", [0xe9])
  Fs.denied = ["config/env/private.conf"]

  expect "{load_error("a.conf")}" == "can't read a.conf: no such file or folder"
  expect load_error("env").problem == :unreadable("env", :is_folder)
  expect load_error("").problem == :unreadable(".", :is_folder)
  expect load_error("latin1.conf").problem == :unreadable("latin1.conf", :not_utf8)
  expect load_error("env/private.conf").problem == :unreadable("env/private.conf", :denied)
}

test "the top file has to be in the root" {
  layers.fake_folder("config", [("a.conf", "")])
  layers.fake_folder("private", [("key.conf", "key = secret")])
  make_link("key.conf", "../private/key.conf")

  expect load_error("../private/key.conf").problem == :outside_root("../private/key.conf")
  expect load_error("key.conf").problem == :link_refused("key.conf")
}

test "each load reads the files afresh, and a failed one leaves nothing behind" {
  var loader = new_loader()
  layers.fake_folder("config", [("a.conf", "include b.conf"), ("b.conf", "port = 80\nold = 1")])
  expect loader.load("a.conf").int("port") == 80

  layers.fake_folder("config", [("b.conf", "port")])
  expect loader.load("a.conf") fails layers.Error { problem: :malformed(_), .. }

  layers.fake_folder("config", [("b.conf", "port = 81")])
  config = loader.load("a.conf")
  expect config.keys() == ["port"] and config.int("port") == 81
}

test "names and keys that differ in case or in a suffix are unrelated" {
  layers.fake_folder("config", [
    ("top.conf", "include A.conf\ninclude a.conf"),
    ("A.conf", "Log = upper\nlog.level = info"),
    ("a.conf", "log = lower"),
  ])

  config = load("top.conf")
  expect config.keys().map(key => config.text(key)) == ["upper", "info", "lower"]
}
