// A disk that someone else changes in the middle of a load.
import system { At }

// A rename that's made once the load has made `at` calls.
pub data Step { at: Int, from: Path, to: Path }

pub data Meddler { steps: List<Step>, calls: Int = 0 }

pub Meddler is Fs {
  forward begin, write, list_with_stat, prefetch, mkdir, mkdir_above, rename, remove

  fn stat_path(edit self, at: At) -> Fs.stat_path {
    @advance()
    Fs.stat_path(at)
  }

  fn read(edit self, at: At, max_bytes: Int) -> Fs.read {
    @advance()
    Fs.read(at, max_bytes)
  }

  fn list(edit self, at: At) -> Fs.list {
    @advance()
    Fs.list(at)
  }
}

fn Meddler.advance(edit self) {
  for step in @steps.filter(step => step.at == @calls) {
    expect Fs.rename(:path(step.from), :path(step.to)) == :done
  }

  @calls += 1
}
