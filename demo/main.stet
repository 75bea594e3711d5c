// A program that uses the package. It loads a config, and says why each key has its value.
import cli
import grants
import io
import layers

// Says why each key of a layered config has its value.
data Options {
  root: cli.File,                                  // the folder that includes are confined to
  top: Text,                                       // the file to load, named from the root
  keys: List<Text>,                                // the keys to explain, or else all of them
  depth_limit: Size = layers.default_depth_limit,  // how deep includes may go
  size_limit: Size = layers.default_size_limit,    // how many bytes the files may have in all
  sources: Bool,                                   // list what was picked up instead
}

Options is cli.Cli { root as "ROOT", top as "TOP", keys as "KEY" }

fn main() -> u8 {
  options = cli.read<Options>("why") catch error { return cli.report(error) }

  var loader = layers.Loader.new(grants.readable(options.root.path()))
  config = loader.load(options.top, options.depth_limit, options.size_limit) catch error {
    io.print_error("{error}")
    return 1
  }

  if options.sources {
    for source in config.sources { Console.print("{source}") }
    return 0
  }

  keys = if options.keys.is_empty() { config.keys() } else { options.keys }
  for key in keys { Console.print(config.explain(key)) }
  0
}
