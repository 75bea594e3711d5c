// Where a path that's written in a file leads, and whether that's in the root.
fn resolved(file: Str, path: Str) -> (Text, Bool) {
  name = from_root(file, :escaped).beside(path, :literal)
  ("{name}", name.is_in_root())
}

test resolved {
  "top.conf", "a.conf"                 => ("a.conf", true)
  "env/prod.conf", "a.conf"            => ("env/a.conf", true)
  "env/prod.conf", "../a.conf"         => ("a.conf", true)
  "./env//prod.conf", ".//x/../a.conf" => ("env/a.conf", true)
  "top.conf", "..data/..."             => ("..data/...", true)
  "env/prod.conf", ".."                => (".", true)
  "top.conf", "../a.conf"              => ("../a.conf", false)
  "env/prod.conf", "x/../../../../a"   => ("../../a", false)
  "top.conf", "../config/a.conf"       => ("../config/a.conf", false)
  "top.conf", ".."                     => ("../", false)
  "env/prod.conf", "/etc/a.conf"       => ("/etc/a.conf", false)
  "env/prod.conf", "//../etc/./a.conf" => ("/etc/a.conf", false)
  "/etc/fleet/tls.conf", "../a.conf"   => ("/etc/a.conf", false)
  "../shared/tls.conf", "../../a.conf" => ("../../a.conf", false)
}

table Segment | spelling: Str | levels_down: Int {
  name        | "a"           | 1
  dots        | "..."         | 1
  here        | "."           | 0
  empty       | ""            | 0
  up          | ".."          | -1
}

test "a path is in the root exactly if it never climbs above it" (segments: List<Segment>) {
  var path = ".", depth = 0, has_left = false
  for segment in segments {
    path.add("/{segment.spelling}")
    depth += segment.levels_down
    if depth < 0 { has_left = true }
  }

  name = from_root(path, each(Spelling.all))
  expect name.is_in_root() == not has_left
  expect name.parts.size - name.climbs == depth
  expect from_text("{name}") == name
}

test "an escape character stands for a byte in an escaped path, and for itself in a literal one" {
  character = "\u{10feff}"
  root = from_root(".", :escaped)
  expect from_root(character, :escaped) == root.entry([0xff])
  expect from_root(character, :literal) == root.entry(character)
}
