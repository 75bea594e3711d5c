// The names of config files, each with one spelling. This module goes by the text of a path alone.
// Links are dealt with where a file is opened.

// A name starts at the root, unless it's absolute. It goes up `climbs` folders, and then down
// through `parts`.
pub type Name { is_absolute: Bool, climbs: Size, parts: List<Text> }
  claim every part in @parts {
    part != "" and part != "." and part != ".." and not part.has('/')
  }

// Resolves a path that the caller gave.
pub fn from_root(path: Str) -> Name {
  Name { is_absolute: false, climbs: 0, parts: [] }.follow(path)
}

// Resolves a path that's written in this file, and so starts in this file's folder.
pub fn Name.beside(self, path: Str) -> Name { @follow("..").follow(path) }

// A path that leaves the root stays outside even if it comes back, since we aren't told what the
// root is called.
pub fn Name.is_in_root(self) -> Bool { not @is_absolute and @climbs == 0 }

fn Name.follow(take self, path: Str) -> Name {
  var name = if path.starts_with("/") {
    Name { is_absolute: true, climbs: 0, parts: [] }
  } else {
    self
  }

  for part in path.split('/') {
    match part {
      "" | "." => {}
      ".." => if name.parts.pop() is none and not name.is_absolute { name.climbs += 1 }
      else => name.parts.push(part)
    }
  }

  name
}

Name is Shown {
  fn text(self) -> Text {
    start = if @is_absolute { "/" } else { "../".repeat(@climbs) }
    path = start + @parts.join("/")
    if path.is_empty() { "." } else { path }
  }
}
