// What a load should find, for claims to compare it with: the top file's lines, with each included
// file pasted in the place of its include. None of this runs.
import ./errors { Error, Problem }
import ./files { FileId, Files }
import ./merging { Assignment }
import ./names { Name }
import ./origins { Place, chain_to }
import ./syntax
import ./values { Change }

// How each name would be answered, if it were looked up or read.
pub spec data Snapshot {
  ids: SpecMap<Name, Lookup>,
  texts: SpecMap<Name, Reading>,
  absent: SpecSet<Name>,
}

pub type Lookup = found(FileId) | refused(Problem)
pub type Reading = found(Text) | refused(Problem)

pub spec fn Snapshot.id_of(self, name: Name) -> Lookup {
  @ids.get(name) else :refused(:unreadable(name.text(), :missing))
}

spec fn Snapshot.text_of(self, name: Name) -> Reading {
  @texts.get(name) else :refused(:unreadable(name.text(), :missing))
}

// Every answer so far has been this disk's. Some disk is like that, unless one name has had two
// different answers, as when a file is rewritten between two includes of it.
pub spec fn has_read_from(disk: Snapshot) -> Bool {
  (every Files.identify(_, name) returned id { disk.id_of(name) == :found(id) })
    and (every Files.identify(_, name) failed problem { disk.id_of(name) == :refused(problem) })
    and (every Files.read(_, name, max_bytes) returned contents {
      disk.text_of(name) is :found(text)
        and if contents is some(all) { all == text } else { text.size > max_bytes }
    })
    and (every Files.read(_, name) failed problem { disk.text_of(name) == :refused(problem) })
    and (every Files.is_absent(_, name) returned is_absent { disk.absent.has(name) == is_absent })
}

// What a line comes to, and the chain that ends in that line.
pub spec data Finding { what: What, chain: List<Place> }

pub spec type What =
  | assignment(key: Text, change: Change)
  | cycle(List<Place>)
  | problem(Problem)
  | file(name: Name, size: Int)  // This comes before what's found in the file's lines.

pub spec fn as_what(problem: Problem) -> What {
  if problem is :cycle(includes) { :cycle(includes) } else { :problem(problem) }
}

pub spec fn as_findings(assignments: [Assignment]) -> [Finding] {
  assignments.map(each => Finding {
    what: :assignment(each.key, each.change),
    chain: chain_to(each.origin),
  })
}

// Says whether the error is the first finding that isn't an assignment, with the same chain.
pub spec fn stops_at(findings: [Finding], error: Error) -> Bool {
  findings.find_where(finding => finding.what is not :assignment(_, _)) is some(at)
    and findings[at] == Finding { what: as_what(error.problem), chain: error.chain }
}

// Takes each file's size from the `left` bytes that remain of the limit, and leaves what's found in
// its lines. The first file that doesn't fit is a problem, and nothing is found after that.
pub spec fn as_limited(found: [Finding], left: Int, limit: Size) -> [Finding] {
  first = found.first() else return []
  :file(name, size) = first.what else return [first] + as_limited(found[1..], left, limit)
  if size > left {
    return [Finding { ..first, what: :problem(:too_large(name.text(), limit)) }]
  }

  as_limited(found[1..], left - size, limit)
}

// All that a load of `top` should find.
pub spec fn in_load(disk: Snapshot, top: Name, depth_limit: Size, size_limit: Size) -> [Finding] {
  as_limited(in_file(disk, top, [], depth_limit), size_limit, size_limit)
}

// A line on the way down from the top file, and the file that it's in.
pub data Step { id: FileId, place: Place }

pub spec fn places(steps: [Step]) -> [Place] { steps.map(step => step.place) }

// All that's found in the file `name`, which the includes in `above` led to.
pub spec fn in_file(disk: Snapshot, name: Name, above: [Step], limit: Size) -> [Finding] {
  decreases (max(limit + 1 - above.size, 0), 0, 0)

  chain = places(above)
  id = match disk.id_of(name) {
    :found(id) => id
    :refused(problem) => return [Finding { what: as_what(problem), chain }]
  }

  if above.find_where(step => step.id == id) is some(start) {
    return [Finding { what: :cycle(chain[start..]), chain }]
  }

  if above.size > limit {
    return [Finding { what: :problem(:too_deep(name.text(), limit)), chain }]
  }

  match disk.text_of(name) {
    :found(text) => [Finding { what: :file(name, text.size), chain }]
      + in_lines(disk, name, id, text.lines(), 0, above, limit)
    :refused(problem) => [Finding { what: as_what(problem), chain }]
  }
}

// All that's found in a file's lines, once `done` of them have been read.
pub spec fn in_lines(
  disk: Snapshot,
  name: Name,
  id: FileId,
  lines: [Str],
  done: Int,
  above: [Step],
  limit: Size,
) -> [Finding] {
  decreases (max(limit - above.size, 0), 2, max(lines.size - done, 0))

  if done < 0 or done >= lines.size { return [] }
  here = above + [Step { id, place: Place { file: name.text(), line: done + 1 } }]
  in_line(disk, name, lines[done], here, limit)
    + in_lines(disk, name, id, lines, done + 1, above, limit)
}

// All that's found in one line of the file `name`. The last step of `here` is that line.
pub spec fn in_line(disk: Snapshot, name: Name, line: Str, here: [Step], limit: Size) -> [Finding] {
  decreases (max(limit + 1 - here.size, 0), 1, 0)

  chain = places(here)
  statement = syntax.parse_line(line) catch e {
    return [Finding { what: :problem(:malformed(e.message)), chain }]
  }

  match statement {
    :blank => []
    :assign(key, change) => [Finding { what: :assignment(key, change), chain }]
    :include(path) => in_file(disk, name.beside(path), here, limit)
    :include_if_exists(path) if disk.absent.has(name.beside(path)) => []
    :include_if_exists(path) => in_file(disk, name.beside(path), here, limit)
  }
}
