import layers { Place }
import ./helpers { history_of, load, load_error, new_loader, write_top }

with layers

test "a host's file overrides its environment's, which overrides the base" {
  layers.fake_folder("config", [
    ("base.conf", "port = 80\nworkers = 2\nusers = [root]"),
    ("env/prod.conf", "include ../base.conf\nport = 8080\nusers += [deploy]"),
    ("hosts/web1.conf", "# web1\ninclude ../env/prod.conf\nport = 8081"),
  ])

  config = load("hosts/web1.conf")
  expect config.get("port")?.value == :text("8081")
  expect config.get("workers")?.value == :text("2")
  expect config.get("users")?.value == :list(["root", "deploy"])
  expect history_of(config, "port") == [
    "hosts/web1.conf:2 -> env/prod.conf:1 -> base.conf:1",
    "hosts/web1.conf:2 -> env/prod.conf:2",
    "hosts/web1.conf:3",
  ]
}

test "an include overrides the lines above it, and the includes before it" {
  layers.fake_folder("config", [
    ("top.conf", "x = top\ny = top\ninclude a.conf\ninclude b.conf"),
    ("a.conf", "x = a\ny = a"),
    ("b.conf", "y = b"),
  ])

  config = load("top.conf")
  expect config.get("x")?.value == :text("a") and config.get("y")?.value == :text("b")
}

test "a fragment that's included twice counts twice" {
  layers.fake_folder("config", [
    ("top.conf", "include shared.conf\nport = 81\ninclude shared.conf"),
    ("shared.conf", "port = 80\ntags += [a]"),
  ])

  config = load("top.conf")
  expect config.get("port")?.value == :text("80") and config.get("tags")?.value == :list(["a", "a"])
}

test "each error names the chain of includes that led to it" {
  (line, message) = each(
    ("include gone.conf", "can't read gone.conf: no such file or folder"),
    ("include ../up.conf", "../up.conf is outside the root"),
    ("port", "expected = or += after the key"),
    ("port += [81]", "can't extend port, since done.conf:1 didn't set it to a list"),
  )

  layers.fake_folder("config", [
    ("top.conf", "include done.conf\ninclude env/prod.conf"),
    ("done.conf", "port = 80"),
    ("env/prod.conf", "include ../bad.conf"),
    ("bad.conf", "\n\n{line}"),
  ])

  expect "{load_error("top.conf")}" == "top.conf:2 -> env/prod.conf:1 -> bad.conf:3: {message}"
}

// 0.conf includes 1.conf, and so on down to a file that sets a key.
fn write_ladder(depth: Int) {
  for n in 0..depth {
    layers.fake_folder("config", [("{n}.conf", "include {n + 1}.conf")])
  }

  layers.fake_folder("config", [("{depth}.conf", "bottom = yes")])
}

test "a file at the depth limit is loaded, and one below it isn't" {
  depth = each(1..5)
  write_ladder(depth)
  var loader = new_loader()
  expect loader.load("0.conf", depth_limit: depth).keys() == ["bottom"]
  expect loader.load("{depth}.conf", depth_limit: 0).keys() == ["bottom"]

  error = layers.Error {
    problem: :too_deep("{depth}.conf", depth - 1),
    chain: List.filled_by(depth, n => Place { file: "{n}.conf", line: 1 }),
  }

  expect loader.load("0.conf", depth_limit: depth - 1) fails error
}

test "the depth limit is 16 unless the caller states another" {
  write_ladder(17)
  expect load("1.conf").keys() == ["bottom"]
  expect "{load_error("0.conf").problem}" == "including 17.conf would pass the depth limit of 16"
}

test "a later layer can empty a list or a text" {
  layers.fake_folder("config", [
    ("base.conf", "admins = [root]\nmotto = hello\nusers = [ann]"),
    ("web1.conf", "include base.conf\nadmins = []\nmotto = \"\"\nusers += []"),
  ])

  config = load("web1.conf")
  expect config.list("admins") == [] and config.text("motto") == ""
  expect config.list("users") == ["ann"]
  expect history_of(config, "admins") == ["web1.conf:1 -> base.conf:1", "web1.conf:2"]
  expect history_of(config, "motto") == ["web1.conf:1 -> base.conf:2", "web1.conf:3"]
  expect history_of(config, "users") == ["web1.conf:1 -> base.conf:3", "web1.conf:4"]
}

test "extending a text is only reported if every file has been read" {
  (word, message) = each(
    ("include", "top.conf:3: can't read gone.conf: no such file or folder"),
    (
      "include_if_exists",
      "top.conf:2: can't extend port, since top.conf:1 didn't set it to a list",
    ),
  )

  write_top("port = 80\nport += [81]\n{word} gone.conf\n")
  expect "{load_error("top.conf")}" == message
}

test "a later line may turn a text into a list, and back" {
  lines = "x = a\nx = [b]\nx += [c]\n"
  write_top(lines)
  as_list = load("top.conf")
  items = as_list.get("x")?.items() else panic("x is a list")
  expect as_list.list("x") == ["b", "c"] and items.map(item => item.origin.line) == [2, 3]

  write_top("{lines}x = d\n")
  as_text = load("top.conf")
  expect as_text.text("x") == "d" and as_text.get("x")?.items() is none
  expect history_of(as_text, "x") == ["top.conf:1", "top.conf:2", "top.conf:3", "top.conf:4"]
}
