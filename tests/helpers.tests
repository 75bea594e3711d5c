// These tests see the package as its users do. The root is the folder config on the fake disk.
import file_details
import grants
import layers

pub table Word | text: Str {
  plain        | "include"
  optional     | "include_if_exists"
  once         | "include_once"
}

pub fn new_loader(refuse_links: Bool = false) -> layers.Loader {
  layers.Loader.new(grants.readable("./config"), refuse_links)
}

// Makes a loader whose marked call allows `path` for the file that `write_tls` writes.
pub fn loader_with_tls(path: Str = "/etc/fleet/tls.conf") -> layers.Loader {
  var loader = new_loader()
  loader.allow_outside(path, grants.readable("/etc/fleet/tls.conf"))
  loader
}

pub fn write_tls() {
  layers.fake_folder("/etc/fleet", [("tls.conf", "tls = on\n")])
}

pub fn write_top(contents: Str) { layers.fake_folder("config", [("top.conf", contents)]) }

// Makes a symbolic link in the root.
pub fn make_link(name: Str, target: Path) {
  file_details.make_symlink(target, Path.inside("config", name) else panic("it's a name"))
}

// This passes no options, so that the package's own defaults are tested.
pub fn load(top: Str) -> layers.Config {
  var loader = layers.Loader.new(grants.readable("./config"))
  loader.load(top)
}

// Returns the error of a load that's expected to fail.
pub fn error_of(attempt: fn() -> layers.Config fails layers.Error) -> layers.Error {
  _ = attempt() catch error { return error }
  panic("it was loaded")
}

pub fn load_error(top: Str) -> layers.Error { error_of(() => load(top)) }

// Returns the chain of each assignment to a key, oldest first.
pub fn history_of(config: layers.Config, key: Str) -> List<Text> {
  setting = config.get(key) else return []
  setting.history.map(assignment => "{assignment.origin}")
}
