// Loads a config while a deploy replaces its files, each by renaming a new file over it.
import layers { Place }
import system { At }
import ./helpers { new_loader }

with layers

// A file in new/ takes the place of its namesake in the root, after the load has made `at` calls.
data Replacement { name: Text, at: Int }

type Deploy { replacements: List<Replacement>, calls: Int = 0 }

Deploy is Fs {
  forward begin, write, list, list_with_stat, prefetch, mkdir, mkdir_above, rename, remove

  fn stat_path(edit self, at: At) -> Fs.stat_path {
    @advance()
    Fs.stat_path(at)
  }

  fn read(edit self, at: At, max_bytes: Int) -> Fs.read {
    @advance()
    Fs.read(at, max_bytes)
  }
}

fn Deploy.advance(edit self) {
  for replacement in @replacements.filter(each => each.at == @calls) {
    expect Fs.rename(:path("new/{replacement.name}"), :path("config/{replacement.name}")) == :done
  }

  @calls += 1
}

fn load_during(take deploy: Deploy, depth_limit: Size = 16) -> layers.Config {
  var loader = new_loader()
  with Fs = take deploy { loader.load("a.conf", depth_limit) }
}

test "a file that includes itself is a cycle, even if it's replaced once it has been read" {
  layers.fake_folder("config", [("a.conf", "admins += [ann]\ninclude a.conf")])
  layers.fake_folder("new", [("a.conf", "admins += [ann]")])

  // The first two calls find a.conf and read it.
  deploy = Deploy { replacements: [Replacement { name: "a.conf", at: 2 }] }
  chain: List<Place> = [Place { file: "a.conf", line: 2 }]
  expect load_during(deploy) fails layers.Error { problem: :cycle(chain), chain }
}

const names: List<Text> = ["a.conf", "b.conf", "c.conf"]

type FileIndex = Int where 0 <= it <= 2
type Call = Int where 0 <= it <= 8

// The files that a file includes, and when it's replaced, if ever.
data File { includes: List<FileIndex>, replaced_at: Call? } where includes.size <= 2

fn outcome(take deploy: Deploy, depth_limit: Size) -> Text {
  load_during(deploy, depth_limit).explain("seen") catch error { "{error}" }
}

test "a deploy that changes no line changes no load" (files: [File; 3]) {
  var replacements = List<Replacement>()
  for index, file in files {
    name = names[index]
    includes = file.includes.map(other => "include {names[other]}").join("\n")
    for folder in ["config", "new"] {
      layers.fake_folder(folder, [(name, "seen += [{name}]\n{includes}")])
    }

    if file.replaced_at is some(at) { replacements.push(Replacement { name, at }) }
  }

  depth_limit = each(0..=3)
  undisturbed = outcome(Deploy { replacements: [] }, depth_limit)
  expect outcome(Deploy { replacements }, depth_limit) == undisturbed
}
