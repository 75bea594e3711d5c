// Follows a top file's includes, and lists the assignments and sources in the order in which
// they're met.
import grants
import ./chains { Chain, Written, was_read }
import ./errors { Error, Problem, error_at }
import ./files { Files, bytes_read }
import ./merging { Assignment }
import ./names { Name }
import ./origins { chain_to, includes_in }
import ./pasting {
  Finding, Snapshot, as_findings, as_picked_up, has_read_from, in_include, in_load, only_sources,
  picked_up_by, stops_at,
}
import ./patterns { pattern_in }
import ./sources { Source }
import ./syntax { IncludeKind }

pub fn expand(
  edit files: Files,
  top: Name,
  depth_limit: Size,
  size_limit: Size,
) -> (List<Assignment>, List<Source>) fails Error {
  // Every read is held to the caller's limit, and no value comes from below it.
  claim never uses Files.read except [Chain.enter]
  claim before Chain.enter(entered) { entered.depth_limit == depth_limit }
  claim if succeeds {
    every assignment in result.0 {
      includes_in(assignment.origin.included_by).size <= depth_limit
    }
  }

  // The same goes for the bytes that the disk hands over.
  claim before grants.Readable.read_text(_, _, max_bytes) { bytes_read() + max_bytes <= size_limit }
  claim before Files.list { bytes_read() <= size_limit }
  claim bytes_read() <= size_limit
    or (fails Error { problem: :too_large(_, _), .. } and Files.list called)

  // A listing that fails isn't counted, so nothing is read or listed after it.
  claim before Files.list { Files.list never failed _ }
  claim before Chain.enter { Files.list never failed _ }

  // The result has every line that sets or extends a key, in order, each with its file, its number
  // and its includes. It only fails if a line is at fault, and then with the first one's chain.
  claim every disk: Snapshot {
    if has_read_from(disk) {
      found = in_load(disk, top, depth_limit, size_limit)
      if succeeds { as_findings(result.0) == found } else { fails error and stops_at(found, error) }
    }
  }

  // It also has all that was picked up, in order.
  claim every disk: Snapshot {
    if has_read_from(disk) and succeeds {
      as_picked_up(result.1) == picked_up_by(disk, top, depth_limit)
    }
  }

  // No line of a file that was read is lost, and no value is blamed on a line that doesn't say it.
  // These don't rest on `in_load`, and hold even if files change during the load.
  claim if succeeds {
    every line: Written {
      if was_read(line) and assigns(line) {
        any assignment in result.0 { says(line, assignment) }
      }
    }
  }

  claim if succeeds {
    every assignment in result.0 {
      any line: Written { was_read(line) and says(line, assignment) }
    }
  }

  // Whatever happens on the disk, `include_once` goes by what this load has really read.
  claim before Chain.enter(entered) { entered.remembers_reads() }

  // The loop ends, since each pass takes a line or a match. `claim terminates` can't say so,
  // because nothing limits how long the disk takes over a read.
  claim Chain.next.calls.size <= size_limit + 1

  var chain = Chain.new(depth_limit, size_limit), assignments = List<Assignment>()
  spec var written_as: [Written] = []  // the line of each assignment
  var sources = List<Source>()
  sources.push(chain.enter(edit files, top, :plain) catch problem {
    fail Error { problem, chain: [] }
  })

  prove bytes_read() + chain.bytes_left == size_limit
  while chain.next() is some(next) {
    invariant Chain.next.calls.size + chain.work_left() <= size_limit
    invariant every written: Written {
      if chain.has_unread(written) { was_read(written) }
    }

    invariant every written: Written {
      if was_read(written) and assigns(written) {
        chain.has_unread(written) or written_as.has(written)
      }
    }

    invariant chain.remembers_reads()
    invariant every written in written_as { was_read(written) }
    invariant written_as.size == assignments.size
    invariant every at, written in written_as { says(written, assignments[at]) }
    invariant chain.depth_limit == depth_limit and chain.size_limit == size_limit
    invariant bytes_read() + chain.bytes_left == size_limit
    invariant Files.list never failed _
    invariant every disk: Snapshot {
      if has_read_from(disk) {
        chain.is_on(disk)
          and as_findings(assignments) + chain.limited(chain.to_come(disk))
            == in_load(disk, top, depth_limit, size_limit)
      }
    }

    invariant every disk: Snapshot {
      if has_read_from(disk) {
        as_picked_up(sources) + only_sources(chain.unrepeated(chain.to_come(disk)))
          == picked_up_by(disk, top, depth_limit)
      }
    }

    line = match next {
      :line(line) => line
      :matched(name, kind, origin) => {
        sources.push(chain.enter(edit files, name, kind) catch problem {
          fail error_at(origin, problem)
        })

        prove bytes_read() + chain.bytes_left == size_limit
        continue
      }
    }

    prove was_read(line.written())
    statement = syntax.parse_line(line.text) catch e {
      fail error_at(line.origin, :malformed(e.message))
    }

    (kind, path) = match statement {
      :blank => continue
      :assign(key, change) => {
        // No skip or limit takes this line out of what's found.
        spec finding = Finding { what: :assignment(key, change), chain: chain_to(line.origin) }
        prove every disk: Snapshot {
          chain.limited([finding] + chain.to_come(disk))
            == [finding] + chain.limited(chain.to_come(disk))
        }

        spec written_as = written_as + [line.written()]
        assignments.push(Assignment { key, change, origin: line.origin })
        continue
      }
      :include(kind, path) => (kind, path)
    }

    found = include(edit chain, edit files, line.file, path, kind) catch problem {
      fail error_at(line.origin, problem)
    }

    // The include took from the limit just what the disk handed over.
    prove bytes_read() + chain.bytes_left == size_limit
    if found is some(source) { sources.push(source) }
  }

  // Nothing is unread now, so each line that assigns is the line of some assignment.
  prove every line: Written {
    if was_read(line) and assigns(line) { written_as.has(line) }
  }

  prove every line in written_as {
    any assignment in assignments { says(line, assignment) }
  }

  (assignments, sources)
}

// Acts on an include of `path` in the chain's current line, which is in `file`, and returns what it
// picked up. A pattern with matches picks up nothing itself, since they're still to come.
fn include(
  edit chain: Chain,
  edit files: Files,
  file: Name,
  path: Str,
  kind: IncludeKind,
) -> Source? fails Problem {
  proved require chain.is_at_line()
  claim chain.depth_limit == old chain.depth_limit and chain.size_limit == old chain.size_limit
  claim if succeeds { chain.remembers_since(old chain) }
  claim if succeeds { chain.work_left() <= (old chain).work_left() }
  claim if succeeds { bytes_read() + chain.bytes_left == old chain.bytes_left }
  claim bytes_read() <= old chain.bytes_left or (fails :too_large(_, _) and Files.list called)
  claim if succeeds { Files.list never failed _ }

  claim if succeeds {
    every line: Written {
      chain.has_unread(line) == ((old chain).has_unread(line) or was_read(line))
    }
  }

  claim every disk: Snapshot {
    if has_read_from(disk) and (old chain).is_on(disk) {
      found = in_include(disk, file, path, kind, (old chain).steps(), old chain.depth_limit)
      if fails problem {
        (old chain).is_stopped_by(disk, found, problem)
      } else {
        succeeds and chain.carries_on(old chain, disk, found, result)
      }
    }
  }

  name = file.beside(path, :literal)
  if pattern_in(path) is some(pattern) {
    chain.find_matches(edit files, name, pattern, kind)
  } else if kind == :optional and files.is_absent(name) {
    chain.source(:absent, name)
  } else {
    chain.enter(edit files, name, kind)
  }
}

spec fn says(line: Written, assignment: Assignment) -> Bool {
  opaque

  line.place == assignment.origin.place()
    and syntax.parse_line(line.text) returns :assign(key, change)
    and key == assignment.key
    and change == assignment.change
}

spec fn assigns(line: Written) -> Bool {
  opaque

  syntax.parse_line(line.text) returns :assign(_, _)
}
