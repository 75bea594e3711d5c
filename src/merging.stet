// Merges assignments key by key, and keeps the history of each key.
part explaining, getters

import ./errors { Error, error_at }
import ./origins { Origin, Place, chain_to, with_includes }
import ./sources { Source }
import ./syntax { write_value }
import ./values { Change, Value }

// One line that set or extended a key.
pub data Assignment { key: Text, change: Change, origin: Origin }

// A key's merged value, and every assignment to that key, oldest first.
pub type Setting { pub readonly value: Value, pub readonly history: List<Assignment> }
  where history.size > 0
  claim match @history[@history.size - 1].change {
    :set(value) => @value == value
    :extend(_) => @value is :list(items) and items == items_after(@history)
  }

// The last line that set or extended the key.
pub fn Setting.origin(self) -> Origin {
  claim identical(result, @history[@history.size - 1].origin)

  @history[@history.size - 1].origin
}

pub type Config {
  settings: Map<Text, Setting>,

  // Each file that was read, each optional file that was absent, each pattern that matched nothing
  // and each file that `include_once` skipped, in the order in which they were met.
  pub readonly sources: List<Source>,
}

pub fn Config.get(self, key: Str) -> read Setting? { @settings.get(key) }

// Returns the keys in the order in which they were first set.
pub fn Config.keys(self) -> List<Text> {
  claim every key: Text { result.has(key) == (@get(key) is not none) }

  @settings.keys()
}

pub fn merge(assignments: [Assignment], take sources: List<Source>) -> Config fails Error {
  claim terminates
  claim if succeeds { identical(result.sources, old sources) }
  claim if succeeds { records(result, assignments) }
  claim fails == any at in 0..assignments.size { extends_text(assignments[..at], assignments[at]) }

  // The error is about the first such line. It has that line's chain, and names the text's line.
  claim if fails error {
    any at in 0..assignments.size {
      is_first_clash(assignments, at) and reports_clash(error, assignments[..at], assignments[at])
    }
  }

  // No key is left with a stale value, and none is blamed on the wrong line.
  claim if succeeds {
    every at, assignment in assignments {
      if (every later in at + 1..assignments.size { assignments[later].key != assignment.key }) {
        result.get(assignment.key) is some(setting)
          and identical(setting.origin(), assignment.origin)
          and if assignment.change is :set(value) { setting.value == value }
      }
    }
  }

  var config = Config { settings: Map(), sources }
  for at, assignment in assignments {
    invariant records(config, assignments[..at])
    invariant every i in 0..at { not extends_text(assignments[..i], assignments[i]) }

    config.apply(assignment)
  }

  config
}

fn Config.apply(edit self, assignment: Assignment) {
  if edit @settings.get(assignment.key) is some(setting) {
    setting.apply(assignment)
  } else {
    @settings[assignment.key] = Setting.new(assignment)
  }
}

// Extending a key that isn't set starts its list, so a fragment needn't know what came before it.
fn Setting.new(first: Assignment) -> Setting {
  value: Value = match first.change {
    :set(value) => value
    :extend(items) => :list(items)
  }

  Setting { value, history: [first] }
}

fn Setting.apply(edit self, assignment: Assignment) {
  match assignment.change {
    :set(value) => @value = value
    :extend(more) => {
      :list(items) = edit @value
        else fail error_at(assignment.origin, :extends_text(assignment.key, @origin().place()))

      items.extend(more)
    }
  }

  @history.push(assignment)
}

// The claims above are written in these terms.

pub spec fn assignments_to(key: Text, assignments: [Assignment]) -> [Assignment] {
  assignments.filter(assignment => assignment.key == key)
}

// Each key's history has all the assignments to it and no others, in their order.
pub spec fn records(config: Config, assignments: [Assignment]) -> Bool {
  every key: Text {
    match config.get(key) {
      some(setting) => identical(setting.history, assignments_to(key, assignments))
      none => assignments_to(key, assignments).size == 0
    }
  }
}

// The last list that was set, and then all that was added to it.
spec fn items_after(history: [Assignment]) -> [Text] {
  last = history.last() else return []
  match last.change {
    :set(:list(items)) => items
    :set(:text(_)) => []
    :extend(more) => items_after(history[..history.size - 1]) + more
  }
}

pub spec fn extends_text(earlier: [Assignment], next: Assignment) -> Bool {
  next.change is :extend(_)
    and assignments_to(next.key, earlier).last() is some(last)
    and last.change is :set(:text(_))
}

spec fn is_first_clash(assignments: [Assignment], at: Int) -> Bool {
  0 <= at < assignments.size
    and extends_text(assignments[..at], assignments[at])
    and every i in 0..at { not extends_text(assignments[..i], assignments[i]) }
}

spec fn reports_clash(error: Error, earlier: [Assignment], next: Assignment) -> Bool {
  error.chain == chain_to(next.origin)
    and error.problem is :extends_text(key, set_at)
    and key == next.key
    and assignments_to(key, earlier).last() is some(last)
    and set_at == Place { file: last.origin.file, line: last.origin.line }
}
