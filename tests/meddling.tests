// A disk that someone else changes in the middle of a load. It numbers the load's lookups, reads
// and listings together, from 0.
import layers
import system { At, Stat }

with layers

// A rename that's made just before call `at`.
pub data Rename { at: Int, from: Path, to: Path }

// A call that's already under way when its renames are made. It has followed `link` to `target`,
// and if it's a listing, it misses each file that's renamed into place.
pub data Midway { at: Int, link: Text, target: Text }

// The fake disk never repeats an inode number. Real ones, such as ext4, give a new file the number
// of one that has just gone. `reuses_inodes` does that here, if each rename replaces a file.
pub data Meddler {
  renames: List<Rename>,
  midway: Midway? = none,
  reuses_inodes: Bool = false,
  calls: Int = 0,
  freed: List<Int> = [],
  reused: Map<Int, Int> = Map(),  // the number that's shown in place of the fake disk's
}

pub Meddler is Fs {
  forward begin, write, list_with_stat, prefetch, mkdir, mkdir_above, rename, remove

  fn stat_path(edit self, at: At) -> Fs.stat_path {
    followed = @follow(at, follows_last: false)
    @advance()
    match Fs.stat_path(followed) {
      :ok(stat) => :ok(Stat { ..stat, inode: @shown(stat.inode) })
      other => other
    }
  }

  fn read(edit self, at: At, max_bytes: Int) -> Fs.read {
    followed = @follow(at)
    @advance()
    Fs.read(followed, max_bytes)
  }

  fn list(edit self, at: At) -> Fs.list {
    followed = @follow(at)
    missed = @renames.filter(rename => rename.at == @calls and @midway?.at == @calls)
    @advance()
    match Fs.list(followed) {
      :ok(names) => :ok(names.filter(name => {
        not missed.any(rename => rename.to.display().ends_with("/{name}"))
      }))
      other => other
    }
  }
}

fn Meddler.follow(self, at: At, follows_last: Bool = true) -> At {
  if @midway is some(midway) and midway.at == @calls and at is :path(path) {
    if path.display().strip_prefix(midway.link) is some(rest) and (follows_last or rest != "") {
      return :path(system.any_path("{midway.target}{rest}"))
    }
  }

  at
}

fn Meddler.advance(edit self) {
  for rename in @renames.filter(rename => rename.at == @calls) {
    if @reuses_inodes { @reuse_inode(rename) }

    // A rename doesn't advance the fake disk's clock, and a load can't see a change to a folder in
    // the same tick as the last one. README.md gives that limit.
    Disk.time += 1_000_000
    expect Fs.rename(:path(rename.from), :path(rename.to)) == :done
  }

  @calls += 1
}

// The new file gets the number that was freed last, and the one that it replaces frees its own.
fn Meddler.reuse_inode(edit self, rename: Rename) {
  if @freed.pop() is some(inode) { @reused[inode_of(rename.from)] = inode }
  @freed.push(@shown(inode_of(rename.to)))
}

fn Meddler.shown(self, inode: Int) -> Int { @reused.get(inode) else inode }

fn inode_of(path: Path) -> Int {
  :ok(stat) = Fs.stat_path(:path(path)) else panic("the test wrote it")
  stat.inode
}
