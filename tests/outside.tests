import file_details
import grants
import layers
import ./helpers { history_of, new_loader }

with layers

fn loader_with_tls(path: Str = "/etc/fleet/tls.conf") -> layers.Loader {
  var loader = new_loader()
  loader.allow_outside(path, grants.readable("/etc/fleet/tls.conf"))
  loader
}

test "the marked call lets an include read that file, however the path is spelled" {
  (allowed, written, name) = each(
    ("/etc/fleet/tls.conf", "/etc/fleet/tls.conf", "/etc/fleet/tls.conf"),
    ("/etc//fleet/./tls.conf", "/etc/x/../fleet/tls.conf", "/etc/fleet/tls.conf"),
    ("../../etc/fleet/tls.conf", "../../../etc/fleet/tls.conf", "../../etc/fleet/tls.conf"),
    ("env/link.conf", "link.conf", "env/link.conf"),
  )

  layers.fake_folder("/etc/fleet", [("tls.conf", "\ntls = on")])
  layers.fake_folder("config", [("env/a.conf", "tls = off\ninclude {written}")])
  file_details.make_symlink("/etc/fleet/tls.conf", "config/env/link.conf")

  var loader = loader_with_tls(allowed), other = new_loader()
  config = loader.load("env/a.conf")
  expect config.get("tls")?.value == :text("on")
  expect history_of(config, "tls") == ["env/a.conf:1", "env/a.conf:2 -> {name}:2"]
  expect other.load("env/a.conf") fails layers.Error {
    problem: :outside_root(_) | :link_refused(_),
    ..,
  }
}

test "an outside file's own includes need their own marked calls" {
  layers.fake_folder("/etc/fleet", [("tls.conf", "include keys.conf"), ("keys.conf", "key = k")])
  layers.fake_folder("config", [("a.conf", "include /etc/fleet/tls.conf"), ("keys.conf", "")])

  var loader = loader_with_tls()
  expect loader.load("a.conf") fails layers.Error {
    problem: :outside_root("/etc/fleet/keys.conf"),
    ..,
  }

  loader.allow_outside("/etc/fleet/keys.conf", grants.readable("/etc/fleet/keys.conf"))
  expect loader.load("a.conf").get("key")?.value == :text("k")
}

test "a handle for a folder allows nothing in it" {
  layers.fake_folder("/etc/fleet", [("tls.conf", "")])
  var loader = new_loader()
  loader.allow_outside("/etc/fleet", grants.readable("/etc/fleet"))
  expect loader.load("/etc/fleet/tls.conf") fails layers.Error { problem: :outside_root(_), .. }
  expect loader.load("/etc/fleet") fails layers.Error { problem: :unreadable(_, :is_folder), .. }
}

test "an outside file is held to the other rules" {
  layers.fake_folder("config", [("a.conf", "include /etc/fleet/tls.conf")])
  var loader = loader_with_tls()
  expect loader.load("a.conf") fails layers.Error { problem: :unreadable(_, :missing), .. }

  layers.fake_folder("/etc/fleet", [("tls.conf", "include tls.conf")])
  expect loader.load("a.conf") fails layers.Error { problem: :cycle(_), .. }
  expect loader.load("a.conf", depth_limit: 0) fails layers.Error { problem: :too_deep(_, _), .. }
}
