// What a load should find, for claims to compare it with: the top file's lines, with each included
// file pasted in the place of its include, and then the repeats that `include_once` skips taken
// out. None of this runs.
import ./errors { Error, Problem }
import ./files { FileId, Files, listing_size }
import ./merging { Assignment }
import ./names { Name }
import ./origins { Place, chain_to, includes_in }
import ./patterns { Pattern, pattern_in }
import ./sources { Source, SourceKind }
import ./syntax { IncludeKind }
import ./values { Change }

// How each name would be answered, if it were looked up, read or listed.
pub spec data Snapshot {
  ids: SpecMap<Name, Lookup>,
  texts: SpecMap<Name, Reading>,
  listings: SpecMap<Name, Listing>,
  absent: SpecSet<Name>,
}

pub type Lookup = found(FileId) | refused(Problem)
pub type Reading = found(Text) | refused(Problem)
pub type Listing = found(List<List<u8>>?) | refused(Problem)  // It's none if the folder is absent.

pub spec fn Snapshot.id_of(self, name: Name) -> Lookup {
  @ids.get(name) else :refused(:unreadable(name.text(), :missing))
}

spec fn Snapshot.text_of(self, name: Name) -> Reading {
  @texts.get(name) else :refused(:unreadable(name.text(), :missing))
}

spec fn Snapshot.listing_of(self, folder: Name) -> Listing {
  @listings.get(folder) else :found(none)
}

pub spec fn Snapshot.has_file(self, name: Name, id: FileId, contents: Str) -> Bool {
  @id_of(name) == :found(id) and @text_of(name) is :found(text) and text == contents
}

// Every answer so far has been this disk's. Some disk is like that, unless one name has had two
// different answers, as when a file is rewritten between two includes of it.
pub spec fn has_read_from(disk: Snapshot) -> Bool {
  (every Files.identify(_, name) returned version { disk.id_of(name) == :found(version.id) })
    and (every Files.identify(_, name) failed problem { disk.id_of(name) == :refused(problem) })
    and (every Files.read(_, name, max_bytes) returned contents {
      disk.text_of(name) is :found(text)
        and if contents is some(all) { all == text } else { text.size > max_bytes }
    })
    and (every Files.read(_, name) failed problem { disk.text_of(name) == :refused(problem) })
    and (every Files.is_absent(_, name) returned is_absent { disk.absent.has(name) == is_absent })
    and (every Files.list(_, name) returned names { disk.listing_of(name) == :found(names) })
    and (every Files.list(_, name) failed problem { disk.listing_of(name) == :refused(problem) })
}

// What a line comes to, and the chain that ends in that line.
pub spec data Finding { what: What, chain: List<Place> }

pub spec type What =
  | assignment(key: Text, change: Change)
  | cycle(List<Place>)
  | problem(Problem)
  | intake(name: Name, size: Int)  // A file or a listing comes before what's found in it.
  | source(kind: SourceKind, name: Text)
  | opened(FileId)                            // From here on, this file has been read.
  | once(name: Text, id: FileId, count: Int)  // The next `count` findings are this file's.

pub spec fn as_what(problem: Problem) -> What {
  if problem is :cycle(includes) { :cycle(includes) } else { :problem(problem) }
}

pub spec fn as_findings(assignments: [Assignment]) -> [Finding] {
  assignments.map(each => Finding {
    what: :assignment(each.key, each.change),
    chain: chain_to(each.origin),
  })
}

pub spec fn as_picked_up(sources: [Source]) -> [Finding] {
  sources.map(each => Finding {
    what: :source(each.kind, each.name),
    chain: includes_in(each.included_by),
  })
}

pub spec fn only_sources(found: [Finding]) -> [Finding] {
  found.filter(finding => finding.what is :source(_, _))
}

// Says whether the error is the first finding that isn't an assignment, with the same chain.
pub spec fn stops_at(findings: [Finding], error: Error) -> Bool {
  findings.find_where(finding => finding.what is not :assignment(_, _)) is some(at)
    and findings[at] == Finding { what: as_what(error.problem), chain: error.chain }
}

// Puts a skip in the place of all that's found in a file that `include_once` asks for, if that file
// has been read by then. Those with an id in `read_ids` have been from the start.
pub spec fn without_repeats(found: [Finding], read_ids: [FileId]) -> [Finding] {
  decreases found.size

  first = found.first() else return []
  rest = found[1..]
  match first.what {
    :opened(id) => without_repeats(rest, if read_ids.has(id) { read_ids } else { read_ids + [id] })
    :once(name, id, count) if read_ids.has(id) and 0 <= count <= rest.size => [
      Finding { ..first, what: :source(:skipped, name) },
    ] + without_repeats(rest[count..], read_ids)
    :once(_, _, _) => without_repeats(rest, read_ids)
    else => [first] + without_repeats(rest, read_ids)
  }
}

// Takes each file's or listing's size from the `left` bytes that remain of the limit, and leaves
// the assignments and faults. The first that doesn't fit is a problem, and nothing is found after
// that.
pub spec fn as_limited(found: [Finding], left: Int, limit: Size) -> [Finding] {
  first = found.first() else return []
  if first.what is :source(_, _) { return as_limited(found[1..], left, limit) }
  :intake(name, size) = first.what else return [first] + as_limited(found[1..], left, limit)
  if size > left {
    return [Finding { ..first, what: :problem(:too_large(name.text(), limit)) }]
  }

  as_limited(found[1..], left - size, limit)
}

// All that a load of `top` should find.
pub spec fn in_load(disk: Snapshot, top: Name, depth_limit: Size, size_limit: Size) -> [Finding] {
  as_limited(
    without_repeats(in_file(disk, top, :plain, [], depth_limit), []),
    size_limit,
    size_limit,
  )
}

// All that it should pick up, if it succeeds.
pub spec fn picked_up_by(disk: Snapshot, top: Name, depth_limit: Size) -> [Finding] {
  only_sources(without_repeats(in_file(disk, top, :plain, [], depth_limit), []))
}

// A line on the way down from the top file, and the file that it's in.
pub data Step { id: FileId, place: Place }

pub spec fn places(steps: [Step]) -> [Place] { steps.map(step => step.place) }

// All that's found in the file `name`, which the includes in `above` led to.
pub spec fn in_file(
  disk: Snapshot,
  name: Name,
  kind: IncludeKind,
  above: [Step],
  limit: Size,
) -> [Finding] {
  decreases (max(limit + 1 - above.size, 0), 0, 1)

  chain = places(above)
  id = match disk.id_of(name) {
    :found(id) => id
    :refused(problem) => return [Finding { what: as_what(problem), chain }]
  }

  if above.find_where(step => step.id == id) is some(start) {
    return [Finding { what: :cycle(chain[start..]), chain }]
  }

  found = in_contents(disk, name, id, above, limit)
  if kind == :once {
    [Finding { what: :once(name.text(), id, found.size), chain }] + found
  } else {
    found
  }
}

// All that's found by reading a file that exists and closes no cycle.
pub spec fn in_contents(
  disk: Snapshot,
  name: Name,
  id: FileId,
  above: [Step],
  limit: Size,
) -> [Finding] {
  decreases (max(limit + 1 - above.size, 0), 0, 0)

  chain = places(above)
  if above.size > limit {
    return [Finding { what: :problem(:too_deep(name.text(), limit)), chain }]
  }

  match disk.text_of(name) {
    :found(text) => on_reading(name, text.size, id, chain)
      + in_lines(disk, name, id, text.lines(), 0, above, limit)
    :refused(problem) => [Finding { what: as_what(problem), chain }]
  }
}

// What's found as a file is read, ahead of its lines.
pub spec fn on_reading(name: Name, size: Int, id: FileId, chain: [Place]) -> [Finding] {
  [Finding { what: :intake(name, size), chain }]
    + [Finding { what: :source(:read, name.text()), chain }]
    + [Finding { what: :opened(id), chain }]
}

// All that's found in a file's lines, once `done` of them have been read.
pub spec fn in_lines(
  disk: Snapshot,
  name: Name,
  id: FileId,
  lines: [Str],
  done: Int,
  above: [Step],
  limit: Size,
) -> [Finding] {
  decreases (max(limit - above.size, 0), 5, max(lines.size - done, 0))

  if done < 0 or done >= lines.size { return [] }
  here = above + [Step { id, place: Place { file: name.text(), line: done + 1 } }]
  in_line(disk, name, lines[done], here, limit)
    + in_lines(disk, name, id, lines, done + 1, above, limit)
}

// All that's found in one line of the file `name`. The last step of `here` is that line.
pub spec fn in_line(disk: Snapshot, name: Name, line: Str, here: [Step], limit: Size) -> [Finding] {
  decreases (max(limit + 1 - here.size, 0), 4, 0)

  chain = places(here)
  statement = syntax.parse_line(line) catch e {
    return [Finding { what: :problem(:malformed(e.message)), chain }]
  }

  match statement {
    :blank => []
    :assign(key, change) => [Finding { what: :assignment(key, change), chain }]
    :include(kind, path) => in_include(disk, name, path, kind, here, limit)
  }
}

// All that's found by an include of `path` in `file`.
pub spec fn in_include(
  disk: Snapshot,
  file: Name,
  path: Str,
  kind: IncludeKind,
  here: [Step],
  limit: Size,
) -> [Finding] {
  decreases (max(limit + 1 - here.size, 0), 3, 0)

  name = file.beside(path, :literal)
  if pattern_in(path) is some(pattern) {
    in_pattern(disk, name, pattern, kind, here, limit)
  } else if kind == :optional and disk.absent.has(name) {
    [Finding { what: :source(:absent, name.text()), chain: places(here) }]
  } else {
    in_file(disk, name, kind, here, limit)
  }
}

// All that's found by an include of `name`, whose last part is `pattern`.
pub spec fn in_pattern(
  disk: Snapshot,
  name: Name,
  pattern: Pattern,
  kind: IncludeKind,
  here: [Step],
  limit: Size,
) -> [Finding] {
  decreases (max(limit + 1 - here.size, 0), 2, 0)

  chain = places(here)
  folder = name.folder()
  unmatched = [Finding { what: :source(:unmatched, name.text()), chain }]
  match disk.listing_of(folder) {
    :refused(problem) => [Finding { what: as_what(problem), chain }]
    :found(none) if kind == :optional => unmatched
    :found(none) => [Finding { what: :problem(:unreadable(folder.text(), :missing)), chain }]
    :found(some(names)) => {
      matches = pattern.select(names)
      [Finding { what: :intake(folder, listing_size(names)), chain }]
        + if matches.is_empty() {
          unmatched
        } else {
          in_matches(disk, folder, matches, 0, kind, here, limit)
        }
    }
  }
}

// All that's found in a pattern's matches, once `done` of them have been included. Each gives what
// the same kind of include of its name would.
pub spec fn in_matches(
  disk: Snapshot,
  folder: Name,
  matches: [List<u8>],
  done: Int,
  kind: IncludeKind,
  here: [Step],
  limit: Size,
) -> [Finding] {
  decreases (max(limit + 1 - here.size, 0), 1, max(matches.size - done, 0))

  if done < 0 or done >= matches.size { return [] }
  in_file(disk, folder.entry(matches[done]), kind, here, limit)
    + in_matches(disk, folder, matches, done + 1, kind, here, limit)
}

// A file's size and its source are kept, and it counts as read in the `rest`.
pub proof fn after_reading(
  name: Name,
  size: Int,
  id: FileId,
  chain: [Place],
  rest: [Finding],
  read_ids: [FileId],
) {
  claim without_repeats(on_reading(name, size, id, chain) + rest, read_ids)
    == on_reading(name, size, id, chain)[..2]
      + without_repeats(rest, if read_ids.has(id) { read_ids } else { read_ids + [id] })
}
