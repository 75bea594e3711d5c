// Looks for links on the way to a path in the root, to refuse them or to explain a refusal.
part of files

// What a look saw on the way to `path`: the root, and then each name as far as the first that's a
// link or is missing.
type Way { path: Str, stats: List<io.Stat?> }

// Fails if the program refuses links, and there's one on the way to `path`.
fn Files.refuse_links(self, path: Str) fails Problem {
  claim if not @refuses_links { succeeds and grants.Readable.stat never called }
  claim if fails problem { problem is :link_forbidden(_) | :unreadable(_, _) }

  if @refuses_links { @way_to(path).refuse_link() }
}

// Returns what `fetch` reads or lists at `path`.
//
// If the program refuses links, one could be swapped in just after a look. So the result only
// counts if a second look sees the same. Swapping the link out again still changes its folder's
// time, unless that's within one tick of the disk's clock.
fn Files.without_links<T, E>(edit self, path: Str, fetch: fn(edit Files) -> T fails E) -> T {
  if not @refuses_links { return fetch(edit self) }

  earlier = @way_to(path)
  earlier.refuse_link()
  fetched = fetch(edit self)
  later = @way_to(path)
  later.refuse_link()
  if later != earlier { fail Problem.changed(path) }
  fetched
}

fn Files.way_to(self, path: Str) -> Way fails Problem {
  from path
  claim if fails problem { problem is :unreadable(_, _) }

  top = @root.stat(".") catch e { fail :unreadable(path, e.reason) }
  var stats: List<io.Stat?> = [top]
  for prefix in prefixes_of(path) {
    found = @root.stat(prefix) catch e {
      // A handle that's restricted to certain names refuses their folders, and any link.
      if e.reason is :denied and prefix != path { continue }
      fail :unreadable(path, e.reason)
    }

    stat = found else break
    stats.push(stat)
    if stat.kind == :link { break }
  }

  Way { path, stats }
}

fn Way.refuse_link(self) fails Problem {
  if @stats.last() is some(some(io.Stat { kind: :link, .. })) { fail :link_forbidden(@path) }
}

// The handle says `denied` both of a link that leaves the root and of a file's permissions. An
// operator can rule out the second, if we point to the link.
fn Files.problem_in_root(self, path: Str, error: io.Error) -> Problem {
  claim result is :link_refused(_) | :unreadable(_, _)

  if error.reason is :denied and @has_link(path) { return :link_refused(path) }
  :unreadable(path, error.reason)
}

// This only chooses between two messages. So unlike `way_to`, it takes a name that can't be looked
// up for no link.
fn Files.has_link(self, path: Str) -> Bool {
  prefixes_of(path).any(prefix => @root.stat(prefix)?.kind == :link) catch _ { false }
}

// For a/b/c, these are a, a/b and a/b/c.
fn prefixes_of(path: Str) -> List<Str> {
  var prefixes = List<Str>()
  for at, byte in path.bytes {
    if byte == '/' { prefixes.push(path[..at]) }
  }

  prefixes.push(path)
  prefixes
}
