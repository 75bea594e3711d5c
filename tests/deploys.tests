// Loads a config while a deploy replaces its files, each by renaming a new file over it.
import layers { Place }
import system { At }
import ./helpers { new_loader }

with layers

// A file in new/ takes the place of its namesake in the root, after the load has made `at` calls.
data Replacement { name: Text, at: Int }

type Deploy { replacements: List<Replacement>, calls: Int = 0 }

Deploy is Fs {
  forward begin, write, list, list_with_stat, prefetch, mkdir, mkdir_above, rename, remove

  fn stat_path(edit self, at: At) -> Fs.stat_path {
    @advance()
    Fs.stat_path(at)
  }

  fn read(edit self, at: At, max_bytes: Int) -> Fs.read {
    @advance()
    Fs.read(at, max_bytes)
  }
}

fn Deploy.advance(edit self) {
  for replacement in @replacements.filter(each => each.at == @calls) {
    expect Fs.rename(:path("new/{replacement.name}"), :path("config/{replacement.name}")) == :done
  }

  @calls += 1
}

fn load_during(take deploy: Deploy, depth_limit: Size = 16) -> layers.Config {
  var loader = new_loader()
  with Fs = take deploy { loader.load("a.conf", depth_limit) }
}

test "a file that includes itself is a cycle, even if it's replaced once it has been read" {
  layers.fake_folder("config", [("a.conf", "admins += [ann]\ninclude a.conf")])
  layers.fake_folder("new", [("a.conf", "admins += [ann]")])

  // The first two calls find a.conf and read it.
  deploy = Deploy { replacements: [Replacement { name: "a.conf", at: 2 }] }
  chain: List<Place> = [Place { file: "a.conf", line: 2 }]
  expect load_during(deploy) fails layers.Error { problem: :cycle(chain), chain }
}
