// These tests see the package as its users do. The root is the folder config on the fake disk.
import file_details
import grants
import layers

pub table Word | text: Str {
  plain        | "include"
  optional     | "include_if_exists"
  once         | "include_once"
}

pub fn new_loader() -> layers.Loader { layers.Loader.new(grants.readable("./config")) }

pub fn load(top: Str) -> layers.Config {
  var loader = new_loader()
  loader.load(top)
}

// Returns the error of a load that's expected to fail.
pub fn load_error(top: Str) -> layers.Error {
  _ = load(top) catch error { return error }
  panic("{top} was loaded")
}

// Returns the chain of each assignment to a key, oldest first.
pub fn history_of(config: layers.Config, key: Str) -> List<Text> {
  setting = config.get(key) else return []
  setting.history.map(assignment => "{assignment.origin}")
}

// Makes a symbolic link in the root.
pub fn make_link(name: Str, target: Path) {
  file_details.make_symlink(target, Path.inside("config", name) else panic("it's a name"))
}
