// Compares the package with a plain model of SPEC.md, on generated folders. The model works on the
// generated lines, so it shares no parsing, paths or merging with the package.
import file_details
import grants
import layers
import ./helpers { make_link, new_loader }

with layers

// Each file on the disk. The last one is beside the root.
table File | path: Str                 | way_to_root: Str {
  top      | "config/top.conf"         | ""
  base     | "config/base.conf"        | "./"
  env      | "config/env/prod.conf"    | "../"
  host     | "config/env/eu/web1.conf" | "../../"
  private  | "private.conf"            | ""
}

// Each name that an include can have, and the file that it leads to.
table Name    | path: Str          | file: File? {
  top         | "top.conf"         | some(:top)
  base        | "base.conf"        | some(:base)
  env         | "env/prod.conf"    | some(:env)
  host        | "env/eu/web1.conf" | some(:host)
  hard_link   | "hard.conf"        | some(:top)
  link        | "link.conf"        | some(:base)
  folder_link | "mirror/prod.conf" | some(:env)
  link_out    | "out.conf"         | some(:private)
  escape      | "../private.conf"  | some(:private)
  gone        | "gone.conf"        | none
  twin        | "env/twin.conf"    | some(:env)
  broken      | "void.conf"        | none
}

// Each pattern that an include can have, and the folder that it lists.
table Pattern | path: Str     | folder: Str {
  every_conf  | "*.conf"      | "."
  base        | "b*"          | "."
  link_out    | "o*f"         | "."
  broken      | "*void*"      | "."
  nothing     | "*.local"     | "."
  env         | "env/*.conf"  | "env"
  host        | "env/eu/*"    | "env/eu"
  folder_link | "mirror/p*"   | "mirror"
  gone        | "gone/*"      | "gone"
  under_link  | "void.conf/*" | "void.conf"
  escape      | "../*.conf"   | "../"
}

fn Pattern.matches(self) -> List<Name> {
  match self {
    :every_conf => [:base, :hard_link, :link, :link_out, :top, :broken]
    :base => [:base]
    :link_out => [:link_out]
    :broken => [:broken]
    :env => [:env, :twin]
    :host => [:host]
    :folder_link => [:folder_link]
    :nothing | :gone | :under_link | :escape => []
  }
}

// Each name in the pattern's folder, followed by one more byte.
fn Pattern.listing(self) -> Str? {
  match @folder {
    "." => "base.conf env hard.conf link.conf mirror out.conf top.conf void.conf "
    "env" | "mirror" => "eu prod.conf twin.conf "
    "env/eu" => "web1.conf "
    else => none
  }
}

// Each text that a line can have: how it's written, and what it means.
table Sample | spelling: Str | meaning: Str {
  plain      | "x"           | "x"
  number     | "80"          | "80"
  spaced     | "y z"         | "y z"
  quoted     | `"[#, \"]"`   | `[#, "]`
  empty      | `""`          | ""
}

type Key = a | b
type Samples = List<Sample> where it.size <= 2

type Line =
  | include(Name)
  | include_if_exists(Name)
  | include_matches(Pattern, is_optional: Bool)
  | include_once(Name)
  | include_matches_once(Pattern)
  | set_text(Key, Sample)
  | set_list(Key, Samples)
  | extend(Key, Samples)
  | comment
  | blank
  | malformed

type Lines = List<Line> where it.size <= 4
type Limit = Int where 0 <= it <= 4

data Folder {
  top: Lines,
  base: Lines,
  env: Lines,
  host: Lines = [],
  private: Lines = [],
  allows_link_out: Bool = false,
  allows_escape: Bool = false,
  has_crlf: Bool = false,
}

fn Folder.lines_of(self, file: File) -> List<Line> {
  match file {
    :top => @top
    :base => @base
    :env => @env
    :host => @host
    :private => @private
  }
}

fn Folder.contents_of(self, file: File) -> Text {
  written = @lines_of(file).map(line => match line {
    :include(name) => "include {file.way_to_root}{name.path}"
    :include_if_exists(name) => "include_if_exists {file.way_to_root}{name.path}"
    :include_matches(pattern, false) => "include {file.way_to_root}{pattern.path}"
    :include_matches(pattern, true) => "include_if_exists {file.way_to_root}{pattern.path}"
    :include_once(name) => "include_once {file.way_to_root}{name.path}"
    :include_matches_once(pattern) => "include_once {file.way_to_root}{pattern.path}"
    :set_text(key, sample) => "{key} = {sample.spelling}"
    :set_list(key, samples) => "{key} = [{samples.map(sample => sample.spelling).join(", ")}]"
    :extend(key, samples) => "{key} += [{samples.map(sample => sample.spelling).join(",")}]"
    :comment => "# a = 1"
    :blank => ""
    :malformed => "a = [x"
  })

  written.join(if @has_crlf { "\r\n" } else { "\n" })
}

fn write(folder: Folder) {
  for file in File.all {
    layers.fake_folder(".", [(file.path, folder.contents_of(file))])
  }

  file_details.make_hard_link("config/top.conf", "config/hard.conf")
  make_link("link.conf", "base.conf")
  make_link("mirror", "env")
  make_link("out.conf", "../private.conf")
  make_link("env/twin.conf", "prod.conf")
  make_link("void.conf", "gone.conf")
}

// What a load comes to: all that's known of each key and all that was picked up, in order, or else
// the error.
type Outcome = loaded(List<Entry>, List<Source>) | refused(layers.Error)
type Source = (layers.SourceKind, Text, Chain)

// Each item is a text and its chain, and the history has each assignment's chain.
data Entry { key: Text, value: layers.Value, items: List<(Text, Chain)>?, history: List<Chain> }

type Chain = List<layers.Place>
data Step { name: Name, line: Int }

fn chain_of(steps: [Step]) -> Chain {
  steps.map(step => layers.Place { file: step.name.path, line: step.line })
}

fn refusal(steps: [Step], take problem: layers.Problem) -> layers.Error {
  layers.Error { problem, chain: chain_of(steps) }
}

// The size of each file and listing that a load has read, the most that they may add up to, what
// it has picked up, and which files it has read.
data Meter {
  sizes: List<Int> = [],
  limit: Size = 4_000_000,
  sources: List<Source> = [],
  files: List<File> = [],
}

fn Meter.add(edit self, steps: [Step], name: Str, size: Int) {
  @sizes.push(size)
  if @sizes.sum() > @limit { fail refusal(steps, :too_large(name, @limit)) }
}

// Returns the names that a pattern stands for.
fn matches_of(pattern: Pattern, is_optional: Bool, steps: [Step], edit meter: Meter) -> List<Name> {
  if steps.last()?.name == :escape {
    fail refusal(steps, :outside_root("../{pattern.folder.trim_suffix(".")}"))
  }

  if pattern == :escape { fail refusal(steps, :outside_root(pattern.folder)) }
  if pattern.listing() is some(listing) {
    meter.add(steps, pattern.folder, listing.size)
  } else if not (is_optional and pattern == :gone) {
    fail refusal(steps, :unreadable(pattern.folder, :missing))
  }

  if pattern.matches().is_empty() {
    meter.sources.push((:unmatched, pattern.path, chain_of(steps)))
  }

  pattern.matches()
}

// Pastes each included file in the place of its include.
fn paste(
  folder: Folder,
  name: Name,
  steps: [Step],
  limit: Int,
  edit meter: Meter,
  is_once: Bool = false,
) -> List<(Line, Chain)> {
  // The paths in a file that's named from outside the root start outside it too.
  if steps.last()?.name == :escape { fail refusal(steps, :outside_root("../{name.path}")) }
  if name == :escape and not folder.allows_escape { fail refusal(steps, :outside_root(name.path)) }
  if name == :link_out and not folder.allows_link_out {
    fail refusal(steps, :link_refused(name.path))
  }

  file = name.file else fail refusal(steps, :unreadable(name.path, :missing))
  if steps.find_where(step => step.name.file == file) is some(start) {
    fail refusal(steps, :cycle(chain_of(steps[start..])))
  }

  if is_once and meter.files.has(file) {
    meter.sources.push((:skipped, name.path, chain_of(steps)))
    return []
  }

  if steps.size > limit { fail refusal(steps, :too_deep(name.path, limit)) }

  meter.add(steps, name.path, folder.contents_of(file).size)
  meter.sources.push((:read, name.path, chain_of(steps)))
  meter.files.push(file)

  var pasted = List<(Line, Chain)>()
  for index, line in folder.lines_of(file) {
    here = copy steps + [Step { name, line: index + 1 }]
    match line {
      :include_if_exists(:gone) if name != :escape =>
        meter.sources.push((:absent, "gone.conf", chain_of(here)))
      :include(other) | :include_if_exists(other) =>
        pasted.append(paste(folder, other, here, limit, edit meter))
      :include_matches(pattern, is_optional) => {
        for other in matches_of(pattern, is_optional, here, edit meter) {
          pasted.append(paste(folder, other, here, limit, edit meter))
        }
      }
      :include_once(other) =>
        pasted.append(paste(folder, other, here, limit, edit meter, is_once: true))
      :include_matches_once(pattern) => {
        for other in matches_of(pattern, false, here, edit meter) {
          pasted.append(paste(folder, other, here, limit, edit meter, is_once: true))
        }
      }
      :malformed => fail refusal(here, :malformed("the list isn't closed on this line"))
      else => pasted.push((line, chain_of(here)))
    }
  }

  pasted
}

fn model(folder: Folder, limit: Int, size_limit: Size = 4_000_000) -> Outcome {
  var meter = Meter { limit: size_limit }
  pasted = paste(folder, :top, [], limit, edit meter) catch error { return :refused(error) }
  var entries = Map<Key, Entry>()
  for (line, chain) in pasted {
    (:set_text(key, _) | :set_list(key, _) | :extend(key, _)) = line else continue
    edit entry = entries.get_or_insert(key, Entry {
      key: "{key}",
      value: :list([]),
      items: some([]),
      history: [],
    })

    match line {
      :set_text(_, sample) => (entry.value, entry.items) = (:text(sample.meaning), none)
      :set_list(_, samples) => entry.items = some(items_of(samples, chain))
      :extend(_, samples) => {
        before = entry.items else {
          set_at = entry.history.last()?.last() else panic("a line set the text")
          return :refused(layers.Error { problem: :extends_text("{key}", set_at), chain })
        }

        entry.items = before + items_of(samples, chain)
      }
      else => {}
    }

    if entry.items is some(items) { entry.value = :list(items.map(item => item.0)) }
    entry.history.push(chain)
  }

  :loaded(entries.values(), meter.sources)
}

fn items_of(samples: [Sample], chain: Chain) -> List<(Text, Chain)> {
  samples.map(sample => (copy sample.meaning, chain))
}

fn actual(folder: Folder, limit: Limit, size_limit: Size = 4_000_000) -> Outcome {
  var loader = new_loader()
  if folder.allows_link_out {
    loader.allow_outside("out.conf", grants.readable("./private.conf"))
  }

  if folder.allows_escape {
    loader.allow_outside("../private.conf", grants.readable("./private.conf"))
  }

  config = loader.load("top.conf", limit, size_limit) catch error { return :refused(error) }
  entries = config.keys().map(key => {
    setting = config.get(key) else panic("it's listed")
    Entry {
      key,
      value: setting.value,
      items: setting.items().map(items => items.map(item => (item.text, item.origin.chain()))),
      history: setting.history.map(assignment => assignment.origin.chain()),
    }
  })

  :loaded(entries, config.sources.map(source => (source.kind, source.name, source.chain())))
}

test "any folder loads as the model says" (folder: Folder, limit: Limit) {
  write(folder)
  expect actual(folder, limit) == model(folder, limit)
}

test "a folder with sound includes loads as the model says" (folder: Folder, limit: Limit) {
  sound = made_sound(folder)
  write(sound)
  expect actual(sound, limit) == model(sound, limit) and actual(sound, 4) == model(sound, 4)
}

test "a size limit that falls at any file stops a load as the model says" (
  drawn: Folder,
  limit: Limit,
  pick: u8,
) {
  folder = each(drawn, made_sound(drawn))
  write(folder)
  var meter = Meter {}
  _ = paste(folder, :top, [], limit, edit meter) catch _ {}

  for count in [Int(pick) % meter.sizes.size + 1, meter.sizes.size] {
    size = meter.sizes[..count].sum()
    for size_limit in max(size - 1, 0)..=size {
      expect actual(folder, limit, size_limit) == model(folder, limit, size_limit)
    }
  }
}

// Most generated folders have a bad line. In these, each file includes the next, and only ever a
// later one, so that loads go deep and reach the merge.
fn made_sound(folder: Folder) -> Folder {
  Folder {
    ..folder,
    top: descending(folder.top, :top, :include(:base)),
    base: descending(folder.base, :base, :include(:env)),
    env: descending(folder.env, :env, :include(:host)),
    host: descending(folder.host, :host, :include(:link_out)),
    private: descending(folder.private, :private, :comment),
    allows_link_out: true,
    allows_escape: true,
  }
}

fn comes_after(name: Name, file: File) -> Bool { Int(file) < Int(name.file else :top) }

// Puts `next` in the place of each line that could stop a load.
fn descending(lines: [Line], file: File, next: Line) -> List<Line> {
  var sound = lines.map(line => match line {
    :include_if_exists(:gone) | :include_matches(:gone, true) => line
    :include(name) | :include_if_exists(name) | :include_once(name)
      if not comes_after(name, file) => next
    :include_matches(pattern, _) | :include_matches_once(pattern) if pattern.listing() is none =>
      next
    :include_matches(pattern, _) | :include_matches_once(pattern)
      if not pattern.matches().all(name => comes_after(name, file)) => next
    :malformed => next
    else => line
  })

  if sound.size < 4 { sound.insert(sound.size / 2, next) }
  sound
}

test "every way that three files can include each other loads as the model says" {
  targets = each([Name.top, :base, :env], [Name.hard_link, :link, :folder_link])
  graph = each(0..512)
  is_once = each(false, true)
  lines = List.filled_by(3, from => {
    List.filled_by(3, to => {
      if (graph >> (from * 3 + to)) & 1 == 1 {
        if is_once { Line.include_once(targets[to]) } else { :include(targets[to]) }
      } else {
        :extend(:a, [Sample.all[to]])
      }
    })
  })

  folder = Folder { top: lines[0], base: lines[1], env: lines[2] }
  write(folder)
  for limit in 0..=3 { expect actual(folder, limit) == model(folder, limit) }
}

test "every two names load as the model says, whichever of them are allowed" {
  (first, second) = (each(Name.all), each(Name.all))
  lines: Lines = [:extend(:a, [:plain]), :include(second)]
  folder = Folder {
    top: [:include(first), :extend(:a, [])],
    base: if first.file == :base { lines } else { [] },
    env: if first.file == :env { lines } else { [] },
    host: if first.file == :host { lines } else { [] },
    private: if first.file == :private { lines } else { [:set_list(:a, [:empty])] },
    allows_link_out: each(true, false),
    allows_escape: each(true, false),
  }

  write(folder)
  for limit in 0..=2 { expect actual(folder, limit) == model(folder, limit) }
}

test "every pattern and optional include loads as the model says, in every file" {
  line = if each(true, false) {
    Line.include_if_exists(each(Name.all))
  } else {
    :include_matches(each(Pattern.all), each(true, false))
  }

  holder = each(Name.base, :env, :link_out, :escape)
  lines = List.filled_by(File.all.size, at => {
    if holder.file == File.all[at] { line } else { :extend(:a, [Sample.all[at]]) }
  })

  is_allowed = each(true, false)
  folder = Folder {
    top: [:include(holder), line, :extend(:a, [])],
    base: [lines[1]],
    env: [lines[2]],
    host: [lines[3]],
    private: [lines[4]],
    allows_link_out: is_allowed,
    allows_escape: is_allowed,
  }

  write(folder)
  for limit in 1..=2 { expect actual(folder, limit) == model(folder, limit) }
}

test "every include_once loads as the model says, after an include of any name" {
  line = if each(true, false) {
    Line.include_once(each(Name.all))
  } else {
    :include_matches_once(each(Pattern.all))
  }

  is_allowed = each(true, false)
  folder = Folder {
    top: [:include(each(Name.all)), line, :include(:host), line],
    base: [:extend(:a, [:plain])],
    env: [:extend(:a, [:number])],
    host: [:extend(:a, [:spaced]), line],
    private: [:extend(:a, [:quoted])],
    allows_link_out: is_allowed,
    allows_escape: is_allowed,
  }

  write(folder)
  for limit in 1..=2 { expect actual(folder, limit) == model(folder, limit) }
}
