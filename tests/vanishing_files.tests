// A deploy mustn't make a file vanish from a load. Most of these point a link at a new release and
// then remove the old one, and the last two rename a file into a folder as it's listed. The files
// are there throughout, so a load has to give them all, or fail.
import file_details
import grants
import layers
import system { any_path }
import ./helpers { Word, load, load_error, make_link, new_loader, write_top }
import ./meddling { Meddler, Midway, Rename }

with layers

// Writes the releases v1 and v2 in the folder that `link` is in, and points the link at v1.
fn write_releases(link: Str, files: [(Str, Str)]) {
  folder = link.cut_last('/').0
  for release in ["v1", "v2"] { layers.fake_folder("{folder}/{release}", files) }
  file_details.make_symlink("v1", any_path(link))
  file_details.make_symlink("v2", "next")
}

// Switches the link at the first of the `calls`, and then removes a name of v1's at each other one.
fn deploy(link: Str, removed: [Str], calls: [Int]) -> List<Rename> {
  var renames: List<Rename> = [Rename { at: calls[0], from: "next", to: any_path(link) }]
  for index, name in removed {
    from = any_path("{link.cut_last('/').0}/{name}")
    renames.push(Rename { at: calls[index + 1], from, to: "removed-{index}" })
  }

  renames
}

// Returns the key's value, which is an empty list if it isn't set, or none if the load fails.
fn value_during(edit loader: layers.Loader, take meddler: Meddler, key: Str) -> layers.Value? {
  config = with Fs = take meddler {
    loader.load("top.conf") catch _ { return none }
  }

  config.get(key)?.value else :list([])
}

test "a pattern keeps its matches if its folder is switched as it's listed" {
  write_top("{each(Word.all).text} conf.d/*.conf\n")
  link = "./config/conf.d"
  write_releases(link, [
    ("a.conf", "n += [a]\n"),
    ("b.conf", "n += [b]\n"),
    ("c.conf", "n += [c]\n"),
  ])

  // This many names are removed in the same call as the switch, and the rest in the next.
  (at, count) = (each(0..12), each(0..=4))
  calls = List.filled_by(5, step => if step <= count { at } else { at + 1 })
  renames = deploy(link, ["v1/a.conf", "v1/b.conf", "v1/c.conf", "v1"], calls)
  midway = each(none, some(Midway { at, link, target: "config/v1" }))
  var loader = new_loader()
  if value_during(edit loader, Meddler { renames, midway }, "n") is some(n) {
    expect n == :list(["a", "b", "c"])
  }
}

const optional_top = "tls = off\ninclude_if_exists hosts/web1.conf\n"

test "an optional file isn't absent because a link above it is switched as it's looked up" {
  var loader = new_loader()
  link = each("./config", "/etc/fleet")
  write_releases(link, [("top.conf", optional_top), ("hosts/web1.conf", "tls = on\n")])
  if link == "/etc/fleet" {
    write_top(optional_top)
    loader.allow_outside("hosts/web1.conf", grants.readable("/etc/fleet/hosts/web1.conf"))
  }

  at = each(0..8)
  renames = deploy(link, ["v1"], [at, at])
  midway = each(none, some(Midway { at, link, target: "{link.cut_last('/').0}/v1" }))
  if value_during(edit loader, Meddler { renames, midway }, "tls") is some(tls) {
    expect tls == :text("on")
  }
}

test "with no deploy, a file that's in no release is absent" {
  write_releases("./config", [("top.conf", optional_top)])
  config = load("top.conf")
  expect config.text("tls") == "off"
  expect config.explain_sources().ends_with("\nno file hosts/web1.conf (included by top.conf:2)")
}

// Which link is switched, where a release keeps the fragments, and how top.conf names that folder.
table Layout | link: Str         | inside: Str | named: Str {
  folder     | "./config/d"      | ""          | "d/"
  parent     | "./config/now"    | "/d"        | "now/d/"
  volume     | "./config/..data" | "/d"        | "d/"
  root       | "./config"        | ""          | ""
  below_root | "./config"        | "/d"        | "d/"
  allowed    | "/etc/fleet"      | ""          | "/etc/fleet/"
}

type Gap = Int where 0 <= it <= 2

test "wherever a deploy's steps fall, no kind of include loses a file" (
  layout: Layout,
  word: Word,
  is_pattern: Bool,
  gaps: [Gap; 4],
  refuse_links: Bool,
) {
  names = ["a.inc", "b.inc", "c.inc"]
  paths = if is_pattern and layout != :allowed { ["*.inc"][..] } else { names[..] }
  top = paths.map(path => "{word.text} {layout.named}{path}\n").join("")
  write_releases(layout.link, [("top.conf", top)])
  folder = layout.link.cut_last('/').0
  for release in ["v1", "v2"] {
    for name in names {
      layers.fake_folder("{folder}/{release}{layout.inside}", [(name, "n += [{name}]")])
    }
  }

  if layout.link != "./config" { write_top(top) }
  if layout == :volume { make_link("d", "..data/d") }

  is_careful = refuse_links and not layout.link.starts_with("./config/")
  var loader = new_loader(refuse_links: is_careful)
  for name in names {
    loader.allow_outside("/etc/fleet/{name}", grants.readable("/etc/fleet/{name}"))
  }

  expect value_during(edit loader, Meddler { renames: [] }, "n")
    == :list(["a.inc", "b.inc", "c.inc"])

  at = each(0..60)
  calls = List.filled_by(5, step => at + gaps[..step].sum())
  removed = names.map(name => "v1{layout.inside}/{name}") + ["v1"]
  renames = deploy(layout.link, removed.map(name => name[..]), calls)
  midway = each(
    none,
    some(
      if layout == :volume {
        Midway { at, link: "./config/d", target: "config/v1/d" }
      } else {
        Midway { at, link: layout.link, target: "{folder}/v1" }
      }
    ),
  )

  if value_during(edit loader, Meddler { renames, midway }, "n") is some(n) {
    expect n == :list(["a.inc", "b.inc", "c.inc"])
  }
}

test "a pattern doesn't lose a file that's renamed into place as its folder is listed" {
  (folder, name) = (each("d", "link", "."), each("a.inc", "b.inc"))
  write_top("{each(Word.all).text} {folder}/*.inc")
  for place in ["config", "config/d", "new"] {
    layers.fake_folder(place, [("a.inc", "n += [a]"), ("b.inc", "n += [b]")])
  }

  make_link("link", "d")
  at = each(0..8)
  renames: List<Rename> = [
    Rename { at, from: "new/{name}", to: any_path("config/{folder}/{name}") },
  ]
  midway = Midway { at, link: "./config/link", target: "config/d" }
  var loader = new_loader()
  if value_during(edit loader, Meddler { renames, midway }, "n") is some(n) {
    expect n == :list(["a", "b"])
  }
}

test "a pattern fails if any file is added to its folder as that's listed" {
  (folder, shown) = each(("conf.d", "conf.d"), ("x\ny", `x\ny`))
  layers.fake_folder("config", [
    ("top.conf", "{each(Word.all).text} \"{shown}/*.conf\"\n"),
    ("{folder}/a.conf", "n += [a]\n"),
  ])

  layers.fake_folder("new", [("notes.txt", "\n")])

  // Calls 0 and 1 find top.conf and read it. Call 2 looks at the folder, and call 3 lists it.
  to = any_path("config/{folder}/notes.txt")
  with Fs = Meddler { renames: [Rename { at: 3, from: "new/notes.txt", to }] } {
    expect "{load_error("top.conf")}"
      == "top.conf:1: can't be sure of {shown}, since files changed during the load"
  }
}
