// The files that are being read: the top file, the one that it's including, and so on. They're in a
// list and not on the call stack, so that the caller's depth limit is the only one.
import grants
import ./errors { Problem }
import ./files { FileId, Files, Version, bytes_read }
import ./identity { Lookalike, is_same_file }
import ./names { Name }
import ./origins { Origin, Place, chain_to, includes_in }
import ./pasting {
  Finding, Snapshot, Step, as_limited, as_picked_up, as_what, has_read_from, in_file, in_line,
  in_lines, in_matches, in_pattern, only_sources, places, without_repeats, in_contents, on_reading,
}
import ./patterns { Pattern }
import ./repeats { ReadFiles }
import ./sources { Source, SourceKind }
import ./syntax { IncludeKind }

pub type Chain {
  pub readonly depth_limit: Size,
  pub readonly size_limit: Size,
  pub readonly bytes_left: Size,  // what the reads and listings so far leave of the size limit
  open: List<OpenFile>,
  pub readonly already_read: ReadFiles,
}
  claim @open.size <= @depth_limit + 1

  // No name is ever read from inside itself, whatever happens on the disk meanwhile.
  claim every i in 0..@open.size {
    every j in 0..i { @open[i].name != @open[j].name }
  }

  // The includes that a file remembers are the lines at which the files above it have stopped.
  claim every depth, file in @open {
    includes_in(file.included_by) == places(steps_of(@open[..depth]))
  }

  // An origin names the file that was read.
  claim every file in @open { file.label == file.name.text() }

type OpenFile {
  version: Version,
  name: Name,
  label: Text,  // the name, as origins give it
  lines: List<Text>,
  lines_read: Size,
  included_by: Frozen<Origin>?,
  matches: Matches? = none,  // those of the last pattern that it had
}

// The names in `folder` that a pattern matched, and how many of them have been included.
type Matches { folder: Name, names: List<List<u8>>, taken: Size, kind: IncludeKind }

// The line that was read last. If another file is open below this one, that's its include.
fn OpenFile.origin(self) -> Origin {
  Origin { file: @label, line: @lines_read, included_by: @included_by }
}

pub data Line { text: Text, file: Name, origin: Origin }

// A match has the origin of the line with its pattern.
pub type Next = line(Line) | matched(name: Name, kind: IncludeKind, origin: Origin)

pub fn Chain.new(depth_limit: Size, size_limit: Size) -> Chain {
  Chain { depth_limit, size_limit, bytes_left: size_limit, open: [], already_read: ReadFiles.new() }
}

// Opens a file, whose lines then come before the rest of the current file's. The top file has depth
// 0, so the new file's depth is the number that are open. `include_once` skips a file that has been
// read.
pub fn Chain.enter(edit self, edit files: Files, take name: Name, kind: IncludeKind) -> Source
    fails Problem {
  claim @depth_limit == old @depth_limit and @size_limit == old @size_limit
  claim before Files.read { old @open.size <= old @depth_limit }
  claim if succeeds { bytes_read() + @bytes_left == old @bytes_left }
  claim bytes_read() <= old @bytes_left
  claim before grants.Readable.read_text(_, _, max_bytes) {
    bytes_read() + max_bytes <= old @bytes_left
  }

  // A file that's already open is a cycle, by any name, unless it has gone from its own since then.
  claim every file in old @open {
    if file.name == old name or (was_seen(old name, file.version.id) and not has_gone(file)) {
      fails :cycle(_) or (fails problem and Files.identify failed problem)
    }
  }

  // No cycle is made up. It starts at this very name, or at one that this call saw lead to the same
  // file. What a name led to during an earlier call is no evidence, except that `include_once`
  // takes a lookalike for the open file.
  claim if fails :cycle(includes) {
    any start, file in old @open {
      includes == places((old self).steps()[start..])
        and (file.name == old name
          or (kind == :once and Files.identify(_, old name) returned file.version)
          or (was_seen(file.name, file.version.id) and was_seen(old name, file.version.id)))
    }
  }

  claim every Files.identify(_, looked_up) returned version {
    if succeeds and result.kind != :skipped and looked_up == old name {
      ids_of(@open) == ids_of(old @open) + [version.id]
    }
  }

  // Any other file is read, unless it's too deep, or `include_once` skips it or can't tell if it
  // should.
  claim fails :cycle(_)
    or (kind == :once and succeeds and result.kind == :skipped)
    or (kind == :once and fails :changed(_) and Files.still_has returned false)
    or (fails problem and Files.identify failed problem)
    or if old @open.size <= old @depth_limit { Files.read called } else { fails :too_deep(_, _) }

  // What's found in the file comes before all that was still to come.
  claim every disk: Snapshot {
    if has_read_from(disk) and (old self).is_on(disk) {
      found = in_file(disk, old name, kind, (old self).steps(), old @depth_limit)
      if fails problem {
        (old self).is_stopped_by(disk, found, problem)
      } else {
        succeeds and @carries_on(old self, disk, found, result)
      }
    }
  }

  // `include_once` never reads a name again, and each file that's read is remembered.
  claim before Files.read(_, asked) { kind != :once or not (old @already_read).has_name(asked) }
  claim if succeeds { @remembers_since(old self) }

  // A skip reads nothing. Its name has been read, or this call saw it lead to the same file as a
  // name that has. An id that was only seen earlier may be another file's by now.
  claim if succeeds and result.kind == :skipped {
    Files.read never called
      and ((old @already_read).has_name(old name)
        or any Files.identify(_, other) returned now {
          (old @already_read).has_name(other)
            and (old @already_read).ids().has(now.id)
            and was_seen(old name, now.id)
        })
  }

  // The file has no more lines than bytes.
  claim if succeeds { @work_left() <= (old self).work_left() }

  // All of its lines are unread, and no other line is added or dropped.
  claim if succeeds {
    every line: Written {
      @has_unread(line) == ((old self).has_unread(line) or was_read(line))
    }
  }

  version = files.identify(name)

  // A cycle that closes just past the limit is still a cycle, and a higher limit wouldn't help.
  if @find_open(edit files, name, version, kind) is some(start) {
    fail :cycle(@open[start..].map(file => file.origin().place()))
  }

  // This comes after the search for a cycle, since an open file has been read too.
  proof skips_or_reads(self, name, version.id, kind)
  if kind == :once and @already_read.has(edit files, name, version) {
    return @source(:skipped, name)
  }

  if @open.size > @depth_limit { fail :too_deep("{name}", @depth_limit) }
  contents = files.read(name, @bytes_left) else fail :too_large("{name}", @size_limit)
  @push(name, version, contents)
}

// Returns the depth at which the file `name`, which was just found at this version, is open.
fn Chain.find_open(
  self,
  edit files: Files,
  name: Name,
  version: Version,
  kind: IncludeKind,
) -> Size? fails Problem {
  claim if fails problem { Files.identify failed problem }
  claim every Files.identify(_, looked_up) returned _ { looked_up != name }

  // The file that it finds is this one, and none above that is.
  claim if succeeds and result is some(depth) {
    @open.get(depth) is some(file)
      and (file.name == name
        or (kind == :once and file.version == version)
        or (file.version.id == version.id and was_seen(file.name, version.id)))
  }

  claim if succeeds {
    every at in 0..(result else @open.size) {
      @open[at].name != name and (@open[at].version.id != version.id or has_gone(@open[at]))
    }
  }

  // If nothing changes on the disk, the ids alone decide.
  claim every disk: Snapshot {
    if has_read_from(disk) and @is_on(disk) and disk.id_of(name) == :found(version.id) {
      succeeds and result == @steps().find_where(step => step.id == version.id)
    }
  }

  lookalike: Lookalike = if kind == :once { :same_file } else { :another_file }
  for depth, file in @open {
    invariant every Files.identify(_, looked_up) returned _ { looked_up != name }
    invariant every at in 0..depth {
      @open[at].name != name and (@open[at].version.id != version.id or has_gone(@open[at]))
    }

    if is_same_file(edit files, name, version, file.name, file.version, lookalike) { return depth }
  }

  none
}

// Opens a file that has just been read, and returns its source.
fn Chain.push(edit self, take name: Name, version: Version, contents: Str) -> Source {
  proved require @open.size <= @depth_limit and contents.size <= @bytes_left
  proved require every file in @open { file.name != name }

  claim every disk: Snapshot {
    if (old self).is_on(disk) and disk.has_file(old name, version.id, contents) {
      found = in_contents(disk, old name, version.id, (old self).steps(), old @depth_limit)
      @carries_on(old self, disk, found, result)
    }
  }

  @bytes_left -= contents.size
  @already_read.add(name, version)

  label = "{name}"
  lines = contents.lines().map(line => copy line)
  included_by = @open.last().map(parent => Frozen.of(parent.origin()))

  // The files above the new one stay as they are.
  prove includes_in(included_by) == places(@steps())
  @open.push(OpenFile { version, name, label, lines, lines_read: 0, included_by })
  prove every depth in 0..@open.size { identical(@open[..depth], (old @open)[..depth]) }

  // What's in the file is its size and its source, and then its lines, which are now to come.
  prove every disk: Snapshot {
    if disk.has_file(old name, version.id, contents) {
      in_contents(disk, old name, version.id, (old self).steps(), @depth_limit)
          + (old self).to_come(disk)
        == on_reading(old name, contents.size, version.id, places((old self).steps()))
          + @to_come(disk)
    }
  }

  proof takes_in(old self, self, old name, version.id, contents.size)

  Source { kind: :read, name: label, included_by }
}

// Lists the folder of `name`, whose last part is the current line's `pattern`. The matches then
// come before the next line. If there are none, it returns the source that says so.
pub fn Chain.find_matches(
  edit self,
  edit files: Files,
  name: Name,
  pattern: Pattern,
  kind: IncludeKind,
) -> Source? fails Problem {
  proved require @is_at_line()
  claim @depth_limit == old @depth_limit and @size_limit == old @size_limit
  claim before Files.list { bytes_read() == 0 }
  claim before Files.list { Files.list never failed _ }
  claim bytes_read() + @bytes_left == old @bytes_left
    or (fails :too_large(_, _) and Files.list called)

  claim every disk: Snapshot {
    if has_read_from(disk) and (old self).is_on(disk) {
      found = in_pattern(disk, name, pattern, kind, (old self).steps(), old @depth_limit)
      if fails problem {
        (old self).is_stopped_by(disk, found, problem)
      } else {
        succeeds and @carries_on(old self, disk, found, result)
      }
    }
  }

  // The listing has no more matches than bytes.
  claim if succeeds { @work_left() <= (old self).work_left() }
  claim every line: Written { @has_unread(line) == (old self).has_unread(line) }

  folder = name.folder()
  listed = files.list(folder) else {
    if kind == :optional { return @source(:unmatched, name) }
    fail :unreadable("{folder}", :missing)
  }

  size = listed.sum(entry => entry.size + 1)
  if size > @bytes_left { fail :too_large("{folder}", @size_limit) }
  @bytes_left -= size

  names = pattern.select(listed)
  if names.is_empty() { return @source(:unmatched, name) }
  spec listed_folder = folder
  spec matches = names
  @open[@open.size - 1].matches = Matches { folder, names, taken: 0, kind }

  // The listing's size is found first, and then all that's now to come.
  prove @steps() == (old self).steps()
  prove every disk: Snapshot {
    @to_come(disk)
      == in_matches(disk, listed_folder, matches, 0, kind, @steps(), @depth_limit)
        + (old self).to_come(disk)
  }

  prove every disk: Snapshot {
    if has_read_from(disk) {
      in_pattern(disk, name, pattern, kind, @steps(), @depth_limit) + (old self).to_come(disk)
        == [Finding { what: :intake(listed_folder, size), chain: places(@steps()) }]
          + @to_come(disk)
    }
  }

  none
}

// Makes a source that the current line led to.
pub fn Chain.source(self, kind: SourceKind, name: Name) -> Source {
  claim result.kind == kind and result.name == name.text()
  claim includes_in(result.included_by) == places(@steps())

  Source { kind, name: "{name}", included_by: @open.last().map(file => Frozen.of(file.origin())) }
}

// A file stays open until the call after its last line or match, which may have led to another
// file.
pub fn Chain.next(edit self) -> Next? {
  claim terminates
  claim @depth_limit == old @depth_limit and @size_limit == old @size_limit
  claim @bytes_left == old @bytes_left and identical(@already_read, old @already_read)
  claim if result is some(:line(line)) { includes_in(line.origin.included_by).size <= @depth_limit }

  // The line's file is still open, and so is each file that led to it.
  claim @open.size <= old @open.size and ids_of(@open) == ids_of((old @open)[..@open.size])

  // No open file is taken for another.
  claim every disk: Snapshot {
    if (old self).is_on(disk) { @is_on(disk) }
  }

  // No line or match is skipped or repeated.
  claim every disk: Snapshot {
    (old self).to_come(disk) == match result {
      some(:line(line)) =>
        in_line(disk, line.file, line.text, @steps(), @depth_limit) + @to_come(disk)
      some(:matched(name, kind, _)) =>
        in_file(disk, name, kind, @steps(), @depth_limit) + @to_come(disk)
      none => []
    }
  }

  // A line's or a match's origin is where the open files have stopped.
  claim if result is some(:line(line)) {
    chain_to(line.origin) == places(@steps()) and @is_at_line()
  }

  claim if result is some(:matched(_, _, origin)) { chain_to(origin) == places(@steps()) }

  claim if result is not none { @work_left() < (old self).work_left() }

  // A line that it returns was unread, and it only returns none when there are no more.
  claim if result is some(:line(line)) { (old self).has_unread(line.written()) }
  claim if result is none {
    every written: Written { not @has_unread(written) }
  }

  claim every written: Written {
    (old self).has_unread(written)
      == (@has_unread(written) or (result is some(:line(line)) and written == line.written()))
  }

  while edit @open.last() is some(file) {
    invariant every line: Written { @has_unread(line) == (old self).has_unread(line) }
    invariant @work_left() <= (old self).work_left()
    invariant every disk: Snapshot { @to_come(disk) == (old self).to_come(disk) }

    if edit file.matches is some(matches) and matches.names.get(matches.taken) is some(listed) {
      matches.taken += 1
      name = matches.folder.entry(listed)
      return :matched(name, matches.kind, file.origin())
    }

    if file.lines.get(file.lines_read) is some(text) {
      file.lines_read += 1
      return :line(Line { text, file: file.name, origin: file.origin() })
    }

    _ = @open.pop()
  }

  none
}

// The claims above are written in these terms.

spec fn was_seen(name: Name, id: FileId) -> Bool {
  any Files.identify(_, looked_up) returned version { looked_up == name and version.id == id }
}

spec fn was_name_read(name: Name) -> Bool { Files.read(_, name) returned some(_) }

spec fn was_id_read(id: FileId) -> Bool {
  any Files.read(_, name) returned some(_) { was_seen(name, id) }
}

// It remembers just the names that were read, and no id but theirs.
pub spec fn Chain.remembers_reads(self) -> Bool {
  (every name: Name { @already_read.has_name(name) == was_name_read(name) })
    and every id in @already_read.ids() { was_id_read(id) }
}

// It remembers what it did before, and what this call has read.
pub spec fn Chain.remembers_since(self, was: Chain) -> Bool {
  (every name: Name {
    @already_read.has_name(name) == (was.already_read.has_name(name) or was_name_read(name))
  }) and every id in @already_read.ids() { was.already_read.ids().has(id) or was_id_read(id) }
}

// The file's name was seen to lead to another file, or to none.
spec fn has_gone(file: OpenFile) -> Bool {
  (any Files.identify(_, name) failed :unreadable(_, reason) {
    name == file.name and reason is :missing | :not_folder | :is_folder | :not_file
  }) or any Files.identify(_, name) returned now { name == file.name and now.id != file.version.id }
}

spec fn ids_of(open: [OpenFile]) -> [FileId] { open.map(file => file.version.id) }

// Each file that's open or has been read is the one that its name has on this disk.
pub spec fn Chain.is_on(self, disk: Snapshot) -> Bool {
  @already_read.is_on(disk)
    and every file in @open { disk.id_of(file.name) == :found(file.version.id) }
}

// The line at which each open file has stopped.
pub spec fn Chain.steps(self) -> [Step] { steps_of(@open) }

spec fn steps_of(open: [OpenFile]) -> [Step] {
  open.map(file => Step {
    id: file.version.id,
    place: Place { file: file.label, line: file.lines_read },
  })
}

// All that's still to be found: in the rest of the current file, and then of each file above it.
pub spec fn Chain.to_come(self, disk: Snapshot) -> [Finding] { rest_of(disk, @open, @depth_limit) }

// What's found, with a skip in the place of each file that's not to be read again.
pub spec fn Chain.unrepeated(self, found: [Finding]) -> [Finding] {
  without_repeats(found, @already_read.ids())
}

// The same, as far as the bytes that are left allow.
pub spec fn Chain.limited(self, found: [Finding]) -> [Finding] {
  as_limited(@unrepeated(found), @bytes_left, @size_limit)
}

spec fn rest_of(disk: Snapshot, open: [OpenFile], limit: Size) -> [Finding] {
  file = open.last() else return []
  above = open[..open.size - 1]
  in_matches_left(disk, file.matches, steps_of(open), limit)
    + in_lines(
      disk,
      file.name,
      file.version.id,
      file.lines,
      file.lines_read,
      steps_of(above),
      limit,
    )
    + rest_of(disk, above, limit)
}

spec fn in_matches_left(disk: Snapshot, matches: Matches?, here: [Step], limit: Size) -> [Finding] {
  all = matches else return []
  in_matches(disk, all.folder, all.names, all.taken, all.kind, here, limit)
}

spec fn OpenFile.matches_left(self) -> Int {
  matches = @matches else return 0
  max(matches.names.size - matches.taken, 0)
}

// A file is open, and has no matches left over from an earlier line.
pub spec fn Chain.is_at_line(self) -> Bool {
  @open.last() is some(file) and file.matches_left() == 0
}

// An include led from `was` to here, and picked up `source`. All else that's `found` by it is now
// to come, ahead of what already was.
pub spec fn Chain.carries_on(
  self,
  was: Chain,
  disk: Snapshot,
  found: [Finding],
  source: Source?,
) -> Bool {
  all = found + was.to_come(disk)
  picked_up = if source is some(one) { as_picked_up([one]) } else { [] }
  @is_on(disk)
    and @limited(@to_come(disk)) == was.limited(all)
    and picked_up + only_sources(@unrepeated(@to_come(disk))) == only_sources(was.unrepeated(all))
}

// The first thing that's `found` by the current line's include is this problem.
pub spec fn Chain.is_stopped_by(self, disk: Snapshot, found: [Finding], problem: Problem) -> Bool {
  @limited(found + @to_come(disk)).first()
    == some(Finding { what: as_what(problem), chain: places(@steps()) })
}

// Loading ends because this falls with each line or match, whatever the files hold and even if they
// change. It's the most of those that could still come.
pub spec fn Chain.work_left(self) -> Int {
  claim result >= 0

  @bytes_left + @open.sum(file => max(file.lines.size - file.lines_read, 0) + file.matches_left())
}

// A line as it's written in its file.
pub data Written { place: Place, text: Text }

pub spec fn Line.written(self) -> Written { Written { place: @origin.place(), text: @text } }

// Says whether some read of the line's file had that text at that line.
pub spec fn was_read(line: Written) -> Bool {
  any Files.read(_, name) returned some(contents) {
    name.text() == line.place.file and contents.lines().get(line.place.line - 1) == some(line.text)
  }
}

pub spec fn Chain.has_unread(self, line: Written) -> Bool {
  opaque

  any file in @open {
    file.label == line.place.file
      and line.place.line > file.lines_read
      and file.lines.get(line.place.line - 1) == some(line.text)
  }
}

// `Chain.enter` and `Chain.push` are proved with these two lemmas.

// An include of a file that closes no cycle comes to a skip, or else to what's in the file.
proof fn skips_or_reads(chain: Chain, name: Name, id: FileId, kind: IncludeKind) {
  claim every disk: Snapshot {
    if disk.id_of(name) == :found(id) and chain.steps().find_where(step => step.id == id) is none {
      found = in_file(disk, name, kind, chain.steps(), chain.depth_limit)
      chain.unrepeated(found + chain.to_come(disk))
        == if kind == :once and chain.already_read.ids().has(id) {
          [Finding { what: :source(:skipped, name.text()), chain: places(chain.steps()) }]
            + chain.unrepeated(chain.to_come(disk))
        } else {
          chain.unrepeated(
            in_contents(disk, name, id, chain.steps(), chain.depth_limit) + chain.to_come(disk)
          )
        }
    }
  }
}

// Reading a file takes its size from the bytes that are left, and picks up its source.
proof fn takes_in(was: Chain, now: Chain, name: Name, id: FileId, size: Int) {
  spec read_ids = was.already_read.ids()
  spec chain = places(was.steps())

  require now.already_read.ids() == if read_ids.has(id) { read_ids } else { read_ids + [id] }
  require now.bytes_left == was.bytes_left - size and now.size_limit == was.size_limit

  claim every disk: Snapshot {
    all = on_reading(name, size, id, chain) + now.to_come(disk)
    was.limited(all) == now.limited(now.to_come(disk))
      and only_sources(was.unrepeated(all))
        == [Finding { what: :source(:read, name.text()), chain }]
          + only_sources(now.unrepeated(now.to_come(disk)))
  } by {
    pasting.after_reading(name, size, id, chain, now.to_come(disk), read_ids)
  }
}
