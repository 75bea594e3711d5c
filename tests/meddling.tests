// A disk that someone else changes in the middle of a load.
import layers
import system { At }

with layers

// A rename that's made once the load has made `at` calls.
pub data Step { at: Int, from: Path, to: Path }

// A call that's already under way when its steps are made. It has followed `link` to `target`, and
// if it's a listing, it misses each file that's renamed into place.
pub data Midway { at: Int, link: Text, target: Text }

pub data Meddler { steps: List<Step>, midway: Midway? = none, calls: Int = 0 }

pub Meddler is Fs {
  forward begin, write, list_with_stat, prefetch, mkdir, mkdir_above, rename, remove

  fn stat_path(edit self, at: At) -> Fs.stat_path {
    followed = @follow(at, follows_last: false)
    @advance()
    Fs.stat_path(followed)
  }

  fn read(edit self, at: At, max_bytes: Int) -> Fs.read {
    followed = @follow(at)
    @advance()
    Fs.read(followed, max_bytes)
  }

  fn list(edit self, at: At) -> Fs.list {
    followed = @follow(at)
    missed = @steps.filter(step => step.at == @calls and @midway?.at == @calls)
    @advance()
    match Fs.list(followed) {
      :ok(names) =>
        :ok(names.filter(name => not missed.any(step => step.to.display().ends_with("/{name}"))))
      other => other
    }
  }
}

fn Meddler.follow(self, at: At, follows_last: Bool = true) -> At {
  if @midway is some(midway) and midway.at == @calls and at is :path(path) {
    if path.display().strip_prefix(midway.link) is some(rest) and (follows_last or rest != "") {
      return :path(system.any_path("{midway.target}{rest}"))
    }
  }

  at
}

// A rename doesn't advance the fake disk's clock, and a load can't see a change to a folder
// in the same tick as the last one. README.md gives that limit.
fn Meddler.advance(edit self) {
  for step in @steps.filter(step => step.at == @calls) {
    Disk.time += 1_000_000
    expect Fs.rename(:path(step.from), :path(step.to)) == :done
  }

  @calls += 1
}
