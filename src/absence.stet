// Tells a name that nothing has from one that leads nowhere, because of a broken link or a deploy.
part of files

// Says whether nothing has this name, or that of a folder on the way. It says no in any doubt,
// since the file is then included as any other is, and that reports the fault.
pub fn Files.is_absent(edit self, name: Name) -> Bool {
  claim never uses files except [grants.Readable.exists, grants.Readable.stat, grants.Readable.open]
  claim before grants.Readable.exists(handle, below) { (old self).leads_to(name, handle, below) }

  // Nothing is absent unless its own handle says so twice. A name that may not be read has no
  // handle.
  claim if result {
    grants.Readable.exists.calls.map(call => call.result) == [some(false), some(false)]
  }

  @is_file_absent(name) catch _ { false }
}

fn Files.is_file_absent(edit self, name: Name) -> Bool {
  path = "{name}"
  match @route(name) {
    :allowed(file) => is_missing(file, ".") and not (name.is_in_root() and @has_broken_link(path))
    :root => {
      @refuse_links(path)
      is_missing(@root, path) and not @has_broken_link(path)
    }
  }
}

// As for a file, it takes two lookups to show that a folder is absent. They're the look that found
// `earlier`, and the listing that failed with `error`.
fn Files.is_folder_absent(edit self, path: Str, earlier: io.Stat?, error: io.Error) -> Bool {
  earlier is none and error.reason is :missing and not (@has_broken_link(path) catch _ { true })
}

// A lookup that has followed a link to the old release finds nothing if a deploy then removes that.
// The link has been switched by then, so one deploy can't spoil two lookups.
fn is_missing(handle: grants.Readable, below: Str) -> Bool {
  not handle.exists(below) and not handle.exists(below)
}

// Says whether a link is why `path` led to nothing. The disk says `missing` of that too, so we look
// at the last thing on the way that does exist.
fn Files.has_broken_link(edit self, path: Str) -> Bool {
  var way = path
  loop {
    // The handle refuses a folder that's outside the root, or that isn't among its names.
    found = @root.stat(way) catch io.Error { reason: :denied, .. } { return false }
    if found is some(stat) { return stat.kind == :link and (way == path or @dangles(way)) }
    (folder, some(_)) = way.cut_last('/') else return false
    way = folder
  }
}

// We may be allowed to pass through a folder that we may not open.
fn Files.dangles(edit self, link: Str) -> Bool {
  _ = @root.open(link) catch error { return error.reason != :denied }
  false
}
