// The only module that touches the disk.
part absence, links

import grants
import io
import system
import ./errors { Problem }
import ./names { Name }

// The files that loading may read. Names keep `..` from leading out of the root, and the root's
// handle does the same for links, in the step that opens the file. But a program's limits can let
// the handle follow a link elsewhere, and a package can't ask where one leads. So all that we can
// offer such a program is to refuse them all.
pub type Files {
  root: grants.Readable,
  refuses_links: Bool,
  outside: Map<Name, Frozen<grants.Readable>>,  // Each handle is for one file, which it calls ".".
}
  claim every pub method except [add_outside] { identical(@outside, old @outside) }
  claim every pub method {
    identical(@root, old @root) and @refuses_links == old @refuses_links
  }

pub fn Files.new(take root: grants.Readable, refuses_links: Bool) -> Files {
  claim identical(result.root, old root) and result.outside.is_empty()
  claim result.refuses_links == refuses_links

  Files { root, refuses_links, outside: Map() }
}

pub fn Files.add_outside(edit self, take name: Name, take file: Frozen<grants.Readable>) {
  // The name gets this handle, even if it had one, and every other name keeps its own.
  claim every other: Name {
    identical(
      @outside.get(other),
      if other == old name { some(old file) } else { (old @outside).get(other) },
    )
  }

  _ = @outside.put(name, file)
}

// How a file is reached: by the handle that the marked call gave for its name, or by the root's.
type Route = allowed(Frozen<grants.Readable>) | root

// Every lookup and read of a file starts here. The marked call wins, even for a name in the root.
fn Files.route(self, name: Name) -> Route fails Problem {
  if @outside.get(name) is some(file) { return :allowed(file) }
  if not name.is_in_root() { fail :outside_root("{name}") }
  :root
}

// Two names for one file have the same id, whether they differ by a link or by case. Once the file
// is removed or replaced, its id may be given to another.
pub data FileId { device: Int, inode: Int }

// A file as it was when it was looked up. An edit usually changes the size or the time, and a later
// file that's given its id usually differs in them too. Neither has to, so two equal versions may
// still be two files.
pub data Version { id: FileId, size: Int, modified: system.FileTime }

// Finds a file without reading it.
pub fn Files.identify(edit self, name: Name) -> Version fails Problem {
  claim never uses files except [grants.Readable.stat, grants.Readable.open, io.File.stat]
  claim if not name.is_in_root() and not (old @outside).has(name) {
    fails :outside_root(_) and grants.Readable.stat never called
  }

  claim never fails :cycle(_)

  // The file that's identified is the one that `read` will read. Any other lookup is for links.
  claim before grants.Readable.stat(handle, below) {
    (old self).leads_to(name, handle, below)
      or Files.stat_in_root failed _
      or (old @refuses_links and Files.refuse_links never returned _)
  }

  claim before grants.Readable.open(handle, below) { (old self).leads_to(name, handle, below) }

  // The version is the disk's own, of an ordinary file and not of a link to it.
  claim if succeeds {
    (last grants.Readable.stat returned some(stat) and is_version_of(result, stat))
      or (last io.File.stat returned stat and is_version_of(result, stat))
  }

  // A name that may be read is only refused if the disk fails, or has no ordinary file there, or
  // has a link that the program refuses.
  claim if (old @outside).has(name) or name.is_in_root() {
    succeeds
      or (old @refuses_links and grants.Readable.stat returned some(io.Stat { kind: :link, .. }))
      or grants.Readable.open failed _
      or io.File.stat failed _
      or grants.Readable.stat failed _
      or grants.Readable.stat returned none
      or (last io.File.stat returned stat and stat.kind != :file)
      or (last grants.Readable.stat returned some(stat)
        and stat.kind != :file
        and (stat.kind != :link or (old @outside).has(name)))
  }

  path = "{name}"
  found = match @route(name) {
    :allowed(file) => file.stat(".") catch e { fail :unreadable(path, e.reason) }
    :root => {
      @refuse_links(path)
      @stat_in_root(path) catch e { fail @problem_in_root(path, e) }
    }
  }

  stat = found else fail :unreadable(path, :missing)

  // Reading a named pipe could wait forever.
  match stat.kind {
    :file => Version {
      id: FileId { device: stat.device, inode: stat.inode },
      size: stat.size,
      modified: stat.modified,
    }
    :folder => fail :unreadable(path, :is_folder)
    else => fail :unreadable(path, :not_file)
  }
}

// Says whether `name` still leads to the file with this id. A file that's replaced gets a new id,
// and the disk may give its old one to another file.
pub fn Files.still_has(edit self, name: Name, id: FileId) -> Bool fails Problem {
  now = @identify(name) catch :unreadable(_, :missing | :not_folder | :is_folder | :not_file) {
    return false
  }

  now.id == id
}

// Looks up what `path` leads to. Only `open` follows a link, but a handle that's restricted to
// certain names refuses that call, so nothing but a link is opened.
fn Files.stat_in_root(edit self, path: Str) -> io.Stat? {
  stat = try @root.stat(path)
  if stat.kind == :link { @root.open(path).stat() } else { stat }
}

// Returns the bytes of each name in a folder, or none if the folder is absent. The marked call only
// allows files, so a folder needs no `route`.
pub fn Files.list(edit self, folder: Name) -> List<List<u8>>? fails Problem {
  claim never uses files except [
    grants.Readable.list_names,
    grants.Readable.stat,
    grants.Readable.open,
    io.File.stat,
  ]

  claim before grants.Readable.list_names(handle, below) {
    identical(handle, old @root) and folder.is_in_root() and below == folder.text()
  }

  // The result is all that the disk listed. A folder is only refused if the disk fails, or shows a
  // change, or has a link that the program refuses.
  claim grants.Readable.list_names.calls.size <= 1
  claim if not folder.is_in_root() { fails :outside_root(_) }
  claim if folder.is_in_root() {
    succeeds
      or grants.Readable.list_names failed _
      or Files.stat_in_root failed _
      or Files.stat_in_root returned none
      or (any Files.stat_in_root returned one {
        any Files.stat_in_root returned other { one != other }
      })
      or (old @refuses_links and (fails :changed(_) or has_link_check_failed()))
  }

  claim if succeeds {
    if result is some(listed) {
      last grants.Readable.list_names returned names
        and listed.size == names.size
        and every at, name in names { listed[at] == system.raw_name_bytes(name) }
    } else {
      grants.Readable.list_names failed io.Error { reason: :missing, .. }
    }
  }

  path = "{folder}"
  if not folder.is_in_root() { fail :outside_root(path) }
  names = @without_links(path, files => files.list_in_root(path)) catch Absent(_) { return none }
  names.map(name => system.raw_name_bytes(name))
}

// This is a failure and not a result, so that no second look for links follows it.
type Absent {}

// A listing can miss names, with no error, if a deploy switches its folder for another and empties
// it, or renames a file into it. The first changes the folder's id, and the second its time.
fn Files.list_in_root(edit self, path: Str) -> List<Text> fails Problem | Absent {
  // If this fails, then the listing says why, or else it won't match the second look.
  earlier = @stat_in_root(path) catch _ { none }
  names = @root.list_names(path) catch error {
    if @is_folder_absent(path, earlier, error) { fail Absent {} }
    fail @problem_in_root(path, error)
  }

  later = @stat_in_root(path) catch error { fail @problem_in_root(path, error) }
  if later is none or later != earlier { fail Problem.changed(path) }
  names
}

// Returns none if the file has more than `max_bytes` bytes.
pub fn Files.read(edit self, name: Name, max_bytes: Size) -> Text? fails Problem {
  claim never uses files except [
    grants.Readable.read_text,
    grants.Readable.read_bytes_at,
    grants.Readable.stat,
  ]

  claim before grants.Readable.read_text(handle, below) { (old self).leads_to(name, handle, below) }
  claim before grants.Readable.read_text(_, _, asked) { asked == max_bytes }
  claim before grants.Readable.read_bytes_at(handle, below, _, count) {
    (old self).leads_to(name, handle, below) and count == 0
  }

  // The result is what was read. A file that can be read is only refused by a check for links.
  claim if succeeds {
    if result is some(contents) {
      last grants.Readable.read_text returned text and text == contents
    } else {
      grants.Readable.read_text failed io.Error { reason: :too_large, .. }
        and last grants.Readable.read_bytes_at returned _
    }
  }

  claim if (old @outside).has(name) or name.is_in_root() {
    succeeds
      or grants.Readable.read_text failed _
      or (old @refuses_links
        and not (old @outside).has(name)
        and (fails :changed(_) or has_link_check_failed()))
  }

  path = "{name}"
  match @route(name) {
    :allowed(file) => read_within(file, ".", max_bytes) catch e { fail :unreadable(path, e.reason) }
    :root => @without_links(path, files => {
      read_within(files.root, path, max_bytes) catch e { fail files.problem_in_root(path, e) }
    })
  }
}

// The read itself is limited, since a size that was looked up beforehand may be out of date.
fn read_within(handle: grants.Readable, below: Str, max_bytes: Size) -> Text? {
  handle.read_text(below, max_bytes) catch io.Error { reason: :too_large, .. } {
    // A handle says the same of a file that's over a limit of its own, and so may not be read at
    // all. Only then does it also refuse a read of no bytes.
    _ = handle.read_bytes_at(below, 0, 0)
    return none
  }
}

// A name stands for the file that the marked call gave for it, or else for that path in the root.
spec fn Files.leads_to(self, name: Name, handle: grants.Readable, below: Str) -> Bool {
  if @outside.get(name) is some(file) {
    identical(handle, file.value) and below == "."
  } else {
    identical(handle, @root) and name.is_in_root() and below == name.text()
  }
}

// A look for links found one, or couldn't be made.
spec fn has_link_check_failed() -> Bool { Way.refuse_link failed _ or Files.way_to failed _ }

spec fn is_version_of(version: Version, stat: io.Stat) -> Bool {
  stat.kind == :file
    and version.id == FileId { device: stat.device, inode: stat.inode }
    and version.size == stat.size
    and version.modified == stat.modified
}

// All that the disk has handed over so far, from files and from listings that `list` returned.
pub spec fn bytes_read() -> Int {
  grants.Readable.read_text.calls.sum(call => call.result?.size else 0)
    + Files.list.calls.sum(call => if call.result is some(some(names)) {
      listing_size(names)
    } else {
      0
    })
}

pub spec fn listing_size(names: [List<u8>]) -> Int { names.sum(name => name.size + 1) }
