import file_details
import grants
import io
import layers { Place }
import ./helpers {
  history_of, load, load_error, loader_with_tls, make_link, new_loader, write_tls, write_top,
}

with layers

// Writes a top file that sets a port, and then has an optional include of `path`.
fn include_optionally(path: Str = "hosts/web1.conf") {
  write_top("port = 80\ninclude_if_exists {path}\n")
}

fn at_the_include(take problem: layers.Problem) -> layers.Error {
  layers.Error { problem, chain: [Place { file: "top.conf", line: 2 }] }
}

test "an optional include does nothing if the file or its folder is absent" {
  include_optionally(each("hosts/web1.conf", "hosts/eu/west/web1.conf", "web1.conf"))
  if each(true, false) {
    layers.fake_folder("config", [("hosts/web2.conf", "port = 8082\n")])
  }

  var loader = new_loader()
  expect loader.load("top.conf", depth_limit: each(0, 1)).int("port") == 80
}

test "an optional file that's there is included as any other is" {
  include_optionally()
  layers.fake_folder("config", [("hosts/web1.conf", "port = 8081\n")])
  config = load("top.conf")
  expect config.int("port") == 8081
  expect history_of(config, "port") == ["top.conf:1", "top.conf:2 -> hosts/web1.conf:1"]

  var loader = new_loader()
  expect loader.load("top.conf", depth_limit: 0) fails at_the_include(
    :too_deep("hosts/web1.conf", 0)
  )
  expect loader.load("top.conf", size_limit: 55) fails at_the_include(
    :too_large("hosts/web1.conf", 55)
  )
}

test "a fault inside an optional file is an error" {
  include_optionally()
  layers.fake_folder("config", [("hosts/web1.conf", "include gone.conf\n")])
  expect "{load_error("top.conf")}"
    == "top.conf:2 -> hosts/web1.conf:1: can't read hosts/gone.conf: no such file or folder"
}

test "an optional file isn't absent if it's a folder, or may not be read" {
  include_optionally()
  layers.fake_folder("config", [("hosts/web1.conf/a.conf", "")])
  expect load_error("top.conf") == at_the_include(:unreadable("hosts/web1.conf", :is_folder))

  include_optionally("hosts/web1.conf/a.conf")
  Fs.denied = ["config/hosts/web1.conf/a.conf"]
  expect load_error("top.conf") == at_the_include(:unreadable("hosts/web1.conf/a.conf", :denied))
}

test "a file in the place of an optional file's folder is an error" {
  include_optionally()
  layers.fake_folder("config", [("hosts", "")])
  expect load_error("top.conf") == at_the_include(:unreadable("hosts/web1.conf", :not_folder))
}

test "a broken link anywhere on the way to an optional file is an error" {
  (path, link) = each(
    ("hosts/web1.conf", "hosts/web1.conf"),
    ("hosts/web1.conf", "hosts"),
    ("hosts/eu/west/web1.conf", "hosts"),
    ("hosts/eu/west/web1.conf", "hosts/eu"),
  )

  include_optionally(path)
  if link != "hosts" { io.make_folders("config/hosts") }
  make_link(link, "gone")
  expect load_error("top.conf") == at_the_include(:unreadable(path, :missing))
}

test "a file may be absent from a folder that a sound link leads to" {
  include_optionally(each("hosts/web1.conf", "hosts/eu/web1.conf"))
  layers.fake_folder("config", [("v2/web2.conf", "")])
  make_link("hosts", "v2")
  expect load("top.conf").int("port") == 80

  // Nobody has to be able to list that folder.
  file_details.chmod("config/v2", 0o111)
  expect load("top.conf").int("port") == 80
}

test "an optional name outside the root is an error, whether or not it exists" {
  if each(true, false) { layers.fake_folder("private", [("a.conf", "")]) }
  include_optionally("../private/a.conf")
  expect load_error("top.conf") == at_the_include(:outside_root("../private/a.conf"))

  make_link("folder", "../private")
  make_link("file", "../private/a.conf")
  path = each("file", "folder/a.conf", "folder/gone.conf")
  include_optionally(path)
  expect load_error("top.conf") == at_the_include(:link_refused(path))
}

test "a lookup that fails isn't taken for absence" {
  include_optionally()
  make_link("hosts", "gone")
  for call in 0..12 {
    Fs.failing_calls = [call]
    expect load("top.conf") fails layers.Error { problem: :unreadable(_, _), .. }
  }
}

test "a file that a restricted root allows may be absent, and any other is refused" {
  var loader =
    layers.Loader.new(grants.readable_files("./config", ["top.conf", "hosts/web1.conf"], 100))
  include_optionally()
  expect loader.load("top.conf").int("port") == 80

  include_optionally("hosts/web2.conf")
  expect loader.load("top.conf") fails at_the_include(:unreadable("hosts/web2.conf", :denied))
}

test "a file that the marked call allowed may be absent, but not a broken link" {
  path = each("/etc/fleet/tls.conf", "tls.conf", "sys/tls.conf")
  include_optionally(path)
  write_tls()
  var loader = loader_with_tls(path)
  make_link("sys", "/etc/fleet")
  expect loader.load("top.conf").text("tls") == "on"

  io.remove("/etc/fleet/tls.conf")
  expect loader.load("top.conf").keys() == ["port"]

  file_details.make_symlink("gone.conf", "/etc/fleet/tls.conf")
  expect loader.load("top.conf") fails at_the_include(:unreadable(path, :missing))
}

test "a link in the root to an allowed file is broken once that file has gone" {
  include_optionally("tls.conf")
  write_tls()
  var loader = loader_with_tls("tls.conf")
  make_link("tls.conf", "/etc/fleet/tls.conf")
  expect loader.load("top.conf").text("tls") == "on"

  io.remove("/etc/fleet/tls.conf")
  expect loader.load("top.conf") fails at_the_include(:unreadable("tls.conf", :missing))
}
