// Compares the package with a plain model of SPEC.md, on generated folders. The model works on the
// generated lines, so it shares no parsing, paths or merging with the package.
import layers
import ./helpers { new_loader }

with layers

table File | path: Str          | way_to_root: Str {
  top      | "top.conf"         | ""
  base     | "base.conf"        | "./"
  env      | "env/prod.conf"    | "../"
  host     | "env/eu/web1.conf" | "../../"
  gone     | "gone.conf"        | ""
  escape   | "../private.conf"  | ""
}

type Key = a | b
type Line = include(File) | set_text(Key, u8) | set_list(Key, u8) | extend(Key, u8) | comment
type Lines = List<Line> where it.size <= 4
data Folder { top: Lines, base: Lines, env: Lines, host: Lines }
type Limit = Int where 0 <= it <= 4

fn Folder.lines_of(self, file: File) -> List<Line>? {
  match file {
    :top => @top
    :base => @base
    :env => @env
    :host => @host
    :gone | :escape => none
  }
}

fn write(folder: Folder) {
  layers.fake_folder(".", [("private.conf", "a = secret")])
  for file in File.all {
    lines = folder.lines_of(file) else continue
    written = lines.map(line => match line {
      :include(other) => "include {file.way_to_root}{other.path}"
      :set_text(key, n) => "{key} = {n}"
      :set_list(key, n) => "{key} = [{n}]"
      :extend(key, n) => "{key} += [{n}]"
      :comment => "# a = 1"
    })

    layers.fake_folder("config", [(file.path, written.join("\n"))])
  }
}

// What a load comes to: each key's explanation in brief, or the kind of error and its chain.
type Outcome = loaded(Map<Text, Text>) | refused(kind: Text, chain: Text)
data Refusal { kind: Text, chain: Text }
data Step { file: File, line: Int }

fn show(steps: [Step]) -> Text {
  steps.map(step => "{step.file.path}:{step.line}").join(" -> ")
}

// Pastes each included file in the place of its include.
fn paste(folder: Folder, file: File, chain: [Step], limit: Int) -> List<(Line, Text)> {
  if file == :escape { fail Refusal { kind: "outside_root", chain: show(chain) } }
  lines = folder.lines_of(file) else fail Refusal { kind: "unreadable", chain: show(chain) }
  if chain.find_where(step => step.file == file) is some(start) {
    fail Refusal { kind: "cycle {show(chain[start..])}", chain: show(chain) }
  }

  if chain.size > limit { fail Refusal { kind: "too_deep", chain: show(chain) } }

  var pasted = List<(Line, Text)>()
  for index, line in lines {
    here = copy chain + [Step { file, line: index + 1 }]
    if line is :include(other) {
      pasted.append(paste(folder, other, here, limit))
    } else {
      pasted.push((line, show(here)))
    }
  }

  pasted
}

fn model(folder: Folder, limit: Int) -> Outcome {
  pasted = paste(folder, :top, [], limit) catch e { return :refused(e.kind, e.chain) }
  var values = Map<Key, Text>(), histories = Map<Key, Text>()
  for (line, chain) in pasted {
    (key, value) = match line {
      :set_text(key, n) => (key, "text {n}")
      :set_list(key, n) => (key, "list {n}")
      :extend(key, n) => {
        before = values.get(key) else "list"
        if before.starts_with("text") { return :refused("extends_text", chain) }
        (key, "{before} {n}")
      }
      :include(_) | :comment => continue
    }

    values[key] = value
    histories.get_or_insert(key, "").add("; {chain}")
  }

  :loaded(Map.of(values.keys(), key => ("{key}", values[key] + histories[key])))
}

fn actual(limit: Limit) -> Outcome {
  var loader = new_loader()
  config = loader.load("top.conf", limit) catch e {
    kind = if e.problem is :cycle(includes) {
      "cycle {joined(includes)}"
    } else {
      "{e.problem.name}"
    }

    return :refused(kind, joined(e.chain))
  }

  :loaded(Map.of(config.keys(), key => (key, in_brief(config.get(key) else panic("it's listed")))))
}

fn joined(places: [layers.Place]) -> Text { places.map(place => "{place}").join(" -> ") }

fn in_brief(setting: layers.Setting) -> Text {
  value = match setting.value {
    :text(text) => "text {text}"
    :list(items) => "list {items.join(" ")}"
  }

  value + setting.history.map(assignment => "; {assignment.origin}").join("")
}

test "any folder loads as the model says" (folder: Folder, limit: Limit) {
  write(folder)
  expect actual(limit) == model(folder, limit)
}

// Most generated folders have a bad include. In these, each file includes the next, and only ever a
// later one, so that loads go deep and reach the merge.
test "a folder with sound includes loads as the model says" (folder: Folder, limit: Limit) {
  sound = Folder {
    top: descending(folder.top, :top),
    base: descending(folder.base, :base),
    env: descending(folder.env, :env),
    host: descending(folder.host, :host),
  }

  write(sound)
  expect actual(limit) == model(sound, limit) and actual(3) == model(sound, 3)
}

fn descending(lines: [Line], file: File) -> List<Line> {
  next: Line = if file == :host { :comment } else { :include(File.all[Int(file) + 1]) }
  var sound = lines.map(line => {
    if line is :include(other) and not Int(file) < Int(other) <= Int(File.host) {
      next
    } else {
      line
    }
  })

  if sound.size < 4 { sound.insert(sound.size / 2, next) }
  sound
}

test "every way that three files can include each other loads as the model says" {
  targets = [File.top, :base, :env]
  graph = each(0..512)
  lines = List.filled_by(3, from => {
    List.filled_by(3, to => {
      if (graph >> (from * 3 + to)) & 1 == 1 {
        Line.include(targets[to])
      } else {
        :extend(:a, u8(to))
      }
    })
  })

  folder = Folder { top: lines[0], base: lines[1], env: lines[2], host: [] }
  write(folder)
  for limit in 0..=3 { expect actual(limit) == model(folder, limit) }
}
