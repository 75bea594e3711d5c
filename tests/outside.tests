import file_details
import grants
import layers
import ./helpers { history_of, loader_with_tls, make_link, new_loader }

with layers

test "the marked call lets an include read its file, however the path is written" {
  (allowed, written, name) = each(
    ("/etc/fleet/tls.conf", "/etc/fleet/tls.conf", "/etc/fleet/tls.conf"),
    ("/etc//fleet/./tls.conf", "/etc/x/../fleet/tls.conf", "/etc/fleet/tls.conf"),
    ("../../etc/fleet/tls.conf", "../../../etc/fleet/tls.conf", "../../etc/fleet/tls.conf"),
    ("env/link.conf", "link.conf", "env/link.conf"),
  )

  layers.fake_folder("/etc/fleet", [("tls.conf", "\ntls = on")])
  layers.fake_folder("config", [("env/a.conf", "tls = off\ninclude {written}")])
  make_link("env/link.conf", "/etc/fleet/tls.conf")

  var loader = loader_with_tls(allowed), other = new_loader()
  config = loader.load("env/a.conf")
  expect config.get("tls")?.value == :text("on")
  expect history_of(config, "tls") == ["env/a.conf:1", "env/a.conf:2 -> {name}:2"]
  expect other.load("env/a.conf") fails layers.Error {
    problem: :outside_root(_) | :link_refused(_),
    ..,
  }
}

test "an outside file's own includes need their own marked calls" {
  layers.fake_folder("/etc/fleet", [("tls.conf", "include keys.conf"), ("keys.conf", "key = k")])
  layers.fake_folder("config", [("a.conf", "include /etc/fleet/tls.conf"), ("keys.conf", "")])

  var loader = loader_with_tls()
  expect loader.load("a.conf") fails layers.Error {
    problem: :outside_root("/etc/fleet/keys.conf"),
    ..,
  }

  loader.allow_outside("/etc/fleet/keys.conf", grants.readable("/etc/fleet/keys.conf"))
  expect loader.load("a.conf").get("key")?.value == :text("k")
}

test "a handle for a folder allows nothing in it" {
  layers.fake_folder("/etc/fleet", [("tls.conf", "")])
  var loader = new_loader()
  loader.allow_outside("/etc/fleet", grants.readable("/etc/fleet"))
  expect loader.load("/etc/fleet/tls.conf") fails layers.Error { problem: :outside_root(_), .. }
  expect loader.load("/etc/fleet") fails layers.Error { problem: :unreadable(_, :is_folder), .. }
}

test "an outside file may be missing, close a cycle or be too deep, as any other may" {
  layers.fake_folder("config", [("a.conf", "include /etc/fleet/tls.conf")])
  var loader = loader_with_tls()
  expect loader.load("a.conf") fails layers.Error { problem: :unreadable(_, :missing), .. }

  layers.fake_folder("/etc/fleet", [("tls.conf", "include tls.conf")])
  expect loader.load("a.conf") fails layers.Error { problem: :cycle(_), .. }
  expect loader.load("a.conf", depth_limit: 0) fails layers.Error { problem: :too_deep(_, _), .. }
}

test "a second marked call for a path replaces the first" {
  layers.fake_folder("/etc/fleet", [("tls.conf", "tls = old"), ("next.conf", "tls = new")])
  var loader = loader_with_tls()
  expect loader.load("/etc/fleet/tls.conf").text("tls") == "old"

  path = each("/etc/fleet/tls.conf", "/etc/x/../fleet//tls.conf")
  loader.allow_outside(path, grants.readable("/etc/fleet/next.conf"))
  expect loader.load("/etc/fleet/tls.conf").text("tls") == "new"
}

test "an outside file that can't be read is an error, and the root's file isn't used instead" {
  layers.fake_folder("config", [("a.conf", "include tls.conf"), ("tls.conf", "tls = off")])
  var loader = loader_with_tls("tls.conf")
  expect loader.load("a.conf") fails layers.Error { problem: :unreadable("tls.conf", :missing), .. }

  Fs.write_file("/etc/fleet/tls.conf", [0xe9])
  expect loader.load("a.conf") fails layers.Error { problem: :unreadable(_, :not_utf8), .. }

  Fs.denied = ["/etc/fleet/tls.conf"]
  expect loader.load("a.conf") fails layers.Error { problem: :unreadable(_, :denied), .. }
}

test "the marked call's handle may be for a link" {
  layers.fake_folder("/etc/fleet", [("v2.conf", "tls = on")])
  file_details.make_symlink("v2.conf", "/etc/fleet/tls.conf")
  var loader = loader_with_tls()
  expect loader.load("/etc/fleet/tls.conf").text("tls") == "on"
}
