// The names of config files, each in one form. This module goes by the text of a path alone. Links
// are dealt with where a file is opened.
import system

// A name on the disk is any bytes, but a Text is UTF-8. So Stet escapes each byte that doesn't fit,
// as a character from U+10FE80 to U+10FEFF, and escapes such a character if a name really has one.
// A Name is always kept and shown that way, since that's what the disk's calls take. A path comes
// in one of two spellings, which only differ if it has one of those characters:
// - The top file's path is escaped, since it may come from an argument or a listing.
// - An include's path is literal, since an operator means just what they typed.
// - The marked call's path counts in both, since it may be copied from an include, or be the name
//   of a match as a listing gave it.
pub type Spelling = escaped | literal

// A name starts at the root, unless it's absolute. It goes up `climbs` folders, and then down
// through `parts`.
pub type Name { is_absolute: Bool, climbs: Size, parts: List<Text> }
  claim every part in @parts {
    part != "" and part != "." and part != ".." and not part.has('/')
  }

  claim not @is_absolute or @climbs == 0

// Resolves a path that starts at the root.
pub fn from_root(path: Str, spelling: Spelling) -> Name {
  claim terminates
  claim result.spot() == destination(Spot {}, as_escaped(path, spelling))

  Name { is_absolute: false, climbs: 0, parts: [] }.resolve(path, spelling)
}

// Returns the name that's shown as `text`.
pub fn from_text(text: Str) -> Name { from_root(text, :escaped) }

// Resolves a path that starts in this file's folder.
pub fn Name.beside(self, path: Str, spelling: Spelling) -> Name {
  claim terminates
  claim result.spot() == destination(@spot().parent(), as_escaped(path, spelling))

  @folder().resolve(path, spelling)
}

pub fn Name.folder(self) -> Name {
  claim terminates
  claim result.spot() == @spot().parent()

  @follow("..")
}

// Names an entry of this folder, given the bytes that the disk listed.
pub fn Name.entry(self, listed: [u8]) -> Name {
  claim terminates
  claim result.spot() == destination(@spot(), system.decode_file_name(listed))

  @follow(system.decode_file_name(listed))
}

// A path that leaves the root stays outside even if it comes back, since we aren't told what the
// root is called.
pub fn Name.is_in_root(self) -> Bool {
  // The path of such a name never goes up. That of any other starts above the root.
  claim if result {
    not @text().starts_with("/") and not @text().parts('/').has("..")
  } else {
    @text().starts_with("/") or @text().starts_with("../")
  }

  not @is_absolute and @climbs == 0
}

fn Name.resolve(take self, path: Str, spelling: Spelling) -> Name {
  match spelling {
    :escaped => @follow(path)
    :literal => @follow(system.decode_file_name(path))
  }
}

// Follows a path that's escaped.
fn Name.follow(take self, path: Str) -> Name {
  claim result.spot() == destination((old self).spot(), path)

  var name = if path.starts_with("/") {
    Name { is_absolute: true, climbs: 0, parts: [] }
  } else {
    self
  }

  for part in path.split('/') {
    invariant walked(name.spot(), _rest.remaining()) == destination((old self).spot(), path)

    match part {
      "" | "." => {}
      ".." => if name.parts.pop() is none and not name.is_absolute { name.climbs += 1 }
      else => name.parts.push(part)
    }
  }

  name
}

Name is Shown {
  fn text(self) -> Text {
    claim if not @is_absolute and @climbs == 0 {
      if @parts.is_empty() { result == "." } else { result.parts('/') == @parts }
    }

    claim if not @is_absolute and @climbs > 0 { result.starts_with("../") }
    claim if @is_absolute { result.starts_with("/") }

    proof repeat_starts_with("../", @climbs)
    proof if not @parts.is_empty() { split_undoes_join(@parts) }
    start = if @is_absolute { "/" } else { "../".repeat(@climbs) }
    path = start + @parts.join("/")
    if path.is_empty() { "." } else { path }
  }
}

// The claims above are written in these terms.

// A Name with no limits on its size.
spec data Spot { is_absolute: Bool = false, climbs: Int = 0, parts: List<List<u8>> = [] }

spec fn Name.spot(self) -> Spot {
  Spot { is_absolute: @is_absolute, climbs: @climbs, parts: @parts }
}

// The top of the disk is its own parent.
spec fn Spot.parent(self) -> Spot {
  if @parts.size > 0 { return Spot { ..self, parts: @parts[..@parts.size - 1] } }
  if @is_absolute { self } else { Spot { ..self, climbs: @climbs + 1 } }
}

spec fn as_escaped(path: Str, spelling: Spelling) -> [u8] {
  if spelling == :literal { system.decode_file_name(path).bytes } else { path.bytes }
}

spec fn destination(folder: Spot, path: [u8]) -> Spot {
  walked(if path.starts_with("/") { Spot { is_absolute: true } } else { folder }, path.parts('/'))
}

spec fn walked(from: Spot, segments: [[u8]]) -> Spot {
  segment = segments.first() else return from
  next = if segment == ".." {
    from.parent()
  } else if segment == "" or segment == "." {
    from
  } else {
    Spot { ..from, parts: from.parts + [segment] }
  }

  walked(next, segments[1..])
}

proof fn split_undoes_join(parts: [[u8]]) {
  require parts.size > 0, every part in parts { not part.has('/') }
  claim parts.join("/").parts('/') == parts

  if parts.size > 1 { split_undoes_join(parts[..parts.size - 1]) }
}

proof fn repeat_starts_with(part: Str, count: Int) {
  claim if count > 0 { part.bytes.repeat(count).starts_with(part) }
}

// A name's text is enough to remember it by.
pub proof fn text_resolves(name: Name) {
  claim from_text(name.text()) == name

  start = Spot { is_absolute: name.is_absolute, climbs: name.climbs }
  joined = name.parts.join("/")
  walks_down(start, name.parts)
  prove walked(start, joined.parts('/')) == name.spot()
  if name.is_absolute {
    // The leading slash only adds an empty segment.
    prove name.text().parts('/') == [""] + joined.parts('/')
  } else if name.climbs > 0 {
    walks_up(0, name.climbs, joined)
  }
}

proof fn walks_down(from: Spot, parts: [[u8]]) {
  require every part in parts { part != "" and part != "." and part != ".." }
  claim walked(from, parts) == Spot { ..from, parts: from.parts + parts }

  if parts.first() is some(part) {
    walks_down(Spot { ..from, parts: from.parts + [part] }, parts[1..])
  }
}

proof fn walks_up(climbed: Int, count: Int, rest: [u8]) {
  require count >= 0
  claim walked(Spot { climbs: climbed }, ("../".bytes.repeat(count) + rest).parts('/'))
    == walked(Spot { climbs: climbed + count }, rest.parts('/'))

  if count > 0 {
    more = "../".bytes.repeat(count - 1) + rest
    repeat_from_front("../", count)
    prove "../".bytes.repeat(count) + rest == "..".bytes + ['/'] + more
    parts_join("..", '/', more)
    walks_up(climbed + 1, count - 1, rest)
  }
}

proof fn repeat_from_front(part: [u8], count: Int) {
  require count > 0
  claim part.repeat(count) == part + part.repeat(count - 1)

  if count > 1 { repeat_from_front(part, count - 1) }
}
