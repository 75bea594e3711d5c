import file_details
import grants
import io
import layers { Place }
import ./helpers { load, load_error, make_link, new_loader }

with layers

test "a file that includes itself is a cycle, however it spells its name" {
  path = each("a.conf", "./a.conf", "../env/a.conf", "x/../a.conf")
  layers.fake_folder("config", [("env/a.conf", "port = 80\ninclude {path}")])
  expect "{load_error("env/a.conf")}" == "env/a.conf:2: include cycle: env/a.conf:2 -> env/a.conf"
}

fn write_loop_below_top() {
  layers.fake_folder("config", [
    ("top.conf", "include a.conf"),
    ("a.conf", "include done.conf\ninclude b.conf"),
    ("done.conf", ""),
    ("b.conf", "\n\ninclude c.conf"),
    ("c.conf", "include a.conf"),
  ])
}

test "a cycle's error has the full loop, and its chain has the way into the loop too" {
  write_loop_below_top()
  error = load_error("top.conf")
  expect "{error.problem}" == "include cycle: a.conf:2 -> b.conf:3 -> c.conf:1 -> a.conf"
  expect error.chain.map(place => "{place}") == ["top.conf:1", "a.conf:2", "b.conf:3", "c.conf:1"]
}

test "a loop is a cycle if all its files are within the depth limit" {
  write_loop_below_top()
  var loader = new_loader()
  expect loader.load("top.conf", depth_limit: 3) fails layers.Error { problem: :cycle(_), .. }
  expect loader.load("top.conf", depth_limit: 2) fails layers.Error { problem: :too_deep(_, _), .. }
}

test "another name for a file doesn't hide its cycle" {
  layers.fake_folder("config", [
    ("a.conf", "include alias.conf"),
    ("b.conf", "include here/b.conf"),
  ])
  if each(true, false) {
    make_link("alias.conf", "a.conf")
  } else {
    file_details.make_hard_link("config/a.conf", "config/alias.conf")
  }

  make_link("here", ".")
  expect load_error("a.conf").problem == :cycle([Place { file: "a.conf", line: 1 }])
  expect load_error("b.conf").problem == :cycle([Place { file: "b.conf", line: 1 }])
}

test "on a disk that ignores case, a name in another case closes a cycle" {
  Fs.ignores_case = true
  layers.fake_folder("config", [("a.conf", "include A.CONF")])
  expect load_error("a.conf").problem == :cycle([Place { file: "a.conf", line: 1 }])
}

test "two files with one inode number are a cycle only if they're on the same disk" {
  layers.fake_folder("config", [("a.conf", "include b.conf"), ("b.conf", "port = 80")])
  stat = io.stat("config/a.conf") else panic("it was just written")
  (device, is_cycle) = each((7, true), (8, false))

  // The fake disk never repeats an inode number, so the lookups are scripted.
  Fs.stat_path.answer_next(:ok(io.Stat { ..stat, device: 7, inode: 2 }))
  Fs.stat_path.answer_next(:ok(io.Stat { ..stat, device, inode: 2 }))
  if is_cycle {
    Fs.stat_path.answer_next(:ok(io.Stat { ..stat, device: 7, inode: 2 }))  // a.conf again
    expect load_error("a.conf").problem == :cycle([Place { file: "a.conf", line: 1 }])
  } else {
    expect load("a.conf").int("port") == 80
  }
}

test "two ways to one fragment aren't a cycle" {
  layers.fake_folder("config", [
    ("top.conf", "include left.conf\ninclude right.conf"),
    ("left.conf", "include shared.conf"),
    ("right.conf", "include shared.conf"),
    ("shared.conf", "port = 80"),
  ])

  expect load("top.conf").keys() == ["port"]
}

test "a root that's restricted to certain names still loads them" {
  layers.fake_folder("config", [("a.conf", "include b.conf"), ("b.conf", "port = 80")])
  var loader = layers.Loader.new(grants.readable_files("./config", ["a.conf", "b.conf"], 100))
  expect loader.load("a.conf").keys() == ["port"]
}

test "a cycle's message has every include of a long loop" {
  for n in 0..17 {
    layers.fake_folder("config", [("{n}", "include {(n + 1) % 17}")])
  }

  includes = List.filled_by(17, n => "{n}:1").join(" -> ")
  expect "{load_error("0")}" == "{includes}: include cycle: {includes} -> 0"
}
