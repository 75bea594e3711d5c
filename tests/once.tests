import file_details
import layers
import ./helpers {
  error_of, history_of, load, load_error, loader_with_tls, make_link, new_loader, write_tls,
  write_top,
}

with layers

// a.conf adds an item to n each time that it's read.
fn write_a() { layers.fake_folder("config", [("a.conf", "n += [a]\n")]) }

fn names_of(config: layers.Config, kind: layers.SourceKind) -> List<Text> {
  config.sources.filter(source => source.kind == kind).map(source => source.name)
}

test "two roles share a common file, and each load starts afresh" {
  layers.fake_folder("config", [
    ("top.conf", "include roles/*.conf\n"),
    ("common.conf", "port = 80\nadmins += [root]\n"),
    ("roles/api.conf", "include_once ../common.conf\nport = 8080\nadmins += [ann]\n"),
    ("roles/cron.conf", "include_once ../common.conf\nadmins += [bo]\n"),
  ])

  var loader = new_loader()
  for _ in 0..2 {
    config = loader.load("top.conf")
    expect config.int("port") == 8080
    expect history_of(config, "port")
      == ["top.conf:1 -> roles/api.conf:1 -> common.conf:1", "top.conf:1 -> roles/api.conf:2"]
    expect config.list("admins") == ["root", "ann", "bo"]
    expect config.explain_sources() == """
      read top.conf
      read roles/api.conf (included by top.conf:1)
      read common.conf (included by top.conf:1 -> roles/api.conf:1)
      read roles/cron.conf (included by top.conf:1)
      skipped common.conf (included by top.conf:1 -> roles/cron.conf:1)
      """
  }
}

test "include_once skips a file that any kind of include has read" {
  write_a()
  write_top(
    "{each("include", "include_if_exists", "include_once")} a.conf\ninclude_once ./a.conf\n"
  )
  config = load("top.conf")
  expect config.list("n") == ["a"]
  expect config.explain_sources().ends_with("\nskipped a.conf (included by top.conf:2)")
}

test "include and include_if_exists read a file again after include_once" {
  word = each("include", "include_if_exists")
  write_a()
  write_top("include_once {each("a.conf", "a*")}\n{word} {each("a.conf", "a*")}\n")
  expect load("top.conf").list("n") == ["a", "a"]
}

test "for include_once, a link or a hard link is the same file, and a copy isn't" {
  write_a()
  write_top(["a", "link", "hard", "copy"].map(name => "include_once {name}.conf\n").join(""))
  make_link("link.conf", "a.conf")
  file_details.make_hard_link("config/a.conf", "config/hard.conf")
  layers.fake_folder("config", [("copy.conf", "n += [a]\n")])

  config = load("top.conf")
  expect config.list("n") == ["a", "a"]
  expect history_of(config, "n") == ["top.conf:1 -> a.conf:1", "top.conf:4 -> copy.conf:1"]
  expect names_of(config, :skipped) == ["link.conf", "hard.conf"]
}

test "include_once judges each match when its turn comes" {
  layers.fake_folder("config", [
    ("top.conf", "include d/b.conf\ninclude_once d/*.conf\ninclude_once d/*.conf\n"),
    ("d/a.conf", "include c.conf\nn += [a]\n"),
    ("d/b.conf", "n += [b]\n"),
    ("d/c.conf", "n += [c]\n"),
  ])

  config = load("top.conf")
  expect config.list("n") == ["b", "c", "a"]
  expect config.explain_sources() == """
    read top.conf
    read d/b.conf (included by top.conf:1)
    read d/a.conf (included by top.conf:2)
    read d/c.conf (included by top.conf:2 -> d/a.conf:1)
    skipped d/b.conf (included by top.conf:2)
    skipped d/c.conf (included by top.conf:2)
    skipped d/a.conf (included by top.conf:3)
    skipped d/b.conf (included by top.conf:3)
    skipped d/c.conf (included by top.conf:3)
    """
}

test "a skipped file adds nothing to the size" {
  write_a()
  write_top("include_once a.conf\n".repeat(2))
  var loader = new_loader()
  expect loader.load("top.conf", size_limit: 49).list("n") == ["a"]
  expect "{error_of(() => loader.load("top.conf", size_limit: 48))}"
    == "top.conf:1: reading a.conf would pass the size limit of 48 bytes"
}

test "a listing counts even if all its matches are skipped" {
  // The top file has 32 bytes, a.conf has 9, and each listing has 16.
  write_a()
  write_top("include_once a*\n".repeat(2))
  var loader = new_loader()
  expect loader.load("top.conf", size_limit: 73).list("n") == ["a"]
  expect "{error_of(() => loader.load("top.conf", size_limit: 72))}"
    == "top.conf:2: reading . would pass the size limit of 72 bytes"
}

test "a skipped file is never too deep" {
  layers.fake_folder("config", [
    ("top.conf", "include a.conf\ninclude b.conf\n"),
    ("a.conf", ""),
    ("b.conf", "include_once a.conf\n"),
  ])

  var loader = new_loader()
  expect names_of(loader.load("top.conf", depth_limit: 1), :skipped) == ["a.conf"]

  write_top("include b.conf\n")
  expect "{error_of(() => loader.load("top.conf", depth_limit: 1))}"
    == "top.conf:1 -> b.conf:1: including a.conf would pass the depth limit of 1"
}

test "include_once refuses a bad name or line as include does" {
  (line, message) = each(
    ("include_once gone.conf", "can't read gone.conf: no such file or folder"),
    ("include_once gone/*", "can't read gone: no such file or folder"),
    ("include_once ../a.conf", "../a.conf is outside the root"),
    ("include_once", "expected a path after include_once"),
    ("include_once = x", "include_once takes no = or +="),
    ("include_once */a", "a * can only be in the last part of a path"),
  )

  write_a()
  write_top("{line}\n")
  expect "{load_error("top.conf")}" == "top.conf:1: {message}"
}

test "include_once refuses a name outside the root, even if it leads to a file that has been read" {
  path = each("../config/a.conf", "out.conf")
  write_a()
  write_top("include a.conf\ninclude_once {path}\n")
  make_link("out.conf", "../config/a.conf")
  expect load_error("top.conf").problem
    == if path == "out.conf" { :link_refused(path) } else { :outside_root(path) }
}

test "include_once reads a file that the marked call allowed once" {
  write_top("include_once /etc/fleet/tls.conf\n".repeat(2))
  write_tls()
  var loader = loader_with_tls()
  expect loader.load("top.conf").explain_sources() == """
    read top.conf
    read /etc/fleet/tls.conf (included by top.conf:1)
    skipped /etc/fleet/tls.conf (included by top.conf:2)
    """
}

test "a file that's still being read is a cycle, and not a skip" {
  layers.fake_folder("config", [
    ("top.conf", "include_once b.conf\n"),
    ("b.conf", "include_once {each("top.conf", "link.conf", "t*")}\n"),
  ])

  make_link("link.conf", "top.conf")
  expect "{load_error("top.conf")}"
    == "top.conf:1 -> b.conf:1: include cycle: top.conf:1 -> b.conf:1 -> top.conf"
}

test "files that each ask for the next three times are each read once" {
  for n in 0..17 {
    lines = if n < 16 { "include_once {n + 1}.conf\n".repeat(3) } else { "n += [x]\n" }
    layers.fake_folder("config", [(if n == 0 { "top.conf" } else { "{n}.conf" }, lines)])
  }

  config = load("top.conf")
  expect config.list("n") == ["x"]
  expect names_of(config, :read).size == 17 and names_of(config, :skipped).size == 32
}
