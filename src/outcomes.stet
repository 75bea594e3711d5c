// What a whole load should come to, given all that's found in its files. None of this runs.
import ./errors { Error }
import ./merging { Assignment, Config, assignments_to }
import ./origins { chain_to }
import ./pasting { Finding, as_findings, stops_at }

// No line is at fault. Each key has every line that names it, in order, and its origin is the last
// of them. If that line sets the key, the value is that line's. (Setting has a claim for the case
// that it extends the key.)
pub spec fn is_merged_from(config: Config, found: [Finding]) -> Bool {
  has_only_assignments(found)
    and (every at in 0..found.size { not extends_text(found, at) })
    and every key: Text {
      lines = lines_for(key, found)
      if lines.last() is some(last) {
        config.get(key) is some(setting)
          and as_findings(setting.history) == lines
          and chain_to(setting.origin()) == last.chain
          and if last.what is :assignment(_, :set(value)) { setting.value == value }
      } else {
        config.get(key) is none
      }
    }
}

// The error is about the first line at fault, and has its chain. Extending a text only counts if
// nothing else is wrong.
pub spec fn is_refused_for(error: Error, found: [Finding]) -> Bool {
  if not has_only_assignments(found) { return stops_at(found, error) }
  error.problem is :extends_text(_, _) and any at in 0..found.size {
    extends_text(found, at)
      and error.chain == found[at].chain
      and every earlier in 0..at { not extends_text(found, earlier) }
  }
}

spec fn has_only_assignments(found: [Finding]) -> Bool {
  every finding in found { finding.what is :assignment(_, _) }
}

spec fn lines_for(key: Text, found: [Finding]) -> [Finding] {
  found.filter(finding => finding.what is :assignment(named, _) and named == key)
}

spec fn extends_text(found: [Finding], at: Int) -> Bool {
  0 <= at < found.size
    and found[at].what is :assignment(key, :extend(_))
    and lines_for(key, found[..at]).last() is some(last)
    and last.what is :assignment(_, :set(:text(_)))
}

// A finding extends a text exactly if its assignment does.
pub proof fn clashes_agree(assignments: [Assignment]) {
  claim every at in 0..assignments.size {
    extends_text(as_findings(assignments), at)
      == merging.extends_text(assignments[..at], assignments[at])
  } by {
    // The findings before this one are those of the assignments before it.
    prove as_findings(assignments)[..at] == as_findings(assignments[..at])
    lines_agree(assignments[at].key, assignments[..at])
  }
}

// Each key's findings are those of its assignments.
pub proof fn histories_agree(assignments: [Assignment]) {
  claim every key: Text {
    lines_for(key, as_findings(assignments)) == as_findings(assignments_to(key, assignments))
  } by {
    lines_agree(key, assignments)
  }
}

proof fn lines_agree(key: Text, assignments: [Assignment]) {
  claim lines_for(key, as_findings(assignments)) == as_findings(assignments_to(key, assignments))
}
