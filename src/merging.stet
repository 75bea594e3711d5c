// Merges assignments key by key, and keeps the history of each key.
import ./errors { Error, error_at }
import ./origins { Origin }
import ./values { Change, Value }

// One line that set or extended a key.
pub data Assignment { key: Text, change: Change, origin: Origin }

// A key's merged value, and every assignment to that key, oldest first.
pub type Setting { pub readonly value: Value, pub readonly history: List<Assignment> }
  where history.size > 0

// The last line that set or extended the key.
pub fn Setting.origin(self) -> Origin { @history[@history.size - 1].origin }

pub type Config { settings: Map<Text, Setting> }

pub fn Config.get(self, key: Str) -> read Setting? { @settings.get(key) }

// Returns the keys in the order in which they were first set.
pub fn Config.keys(self) -> List<Text> { @settings.keys() }

pub fn merge(assignments: [Assignment]) -> Config fails Error {
  var config = Config { settings: Map() }
  for assignment in assignments { config.apply(assignment) }
  config
}

fn Config.apply(edit self, assignment: Assignment) {
  if edit @settings.get(assignment.key) is some(setting) {
    setting.apply(assignment)
  } else {
    @settings[assignment.key] = Setting.new(assignment)
  }
}

// Extending a key that isn't set starts its list, so a fragment needn't know what came before it.
fn Setting.new(first: Assignment) -> Setting {
  value: Value = match first.change {
    :set(value) => value
    :extend(items) => :list(items)
  }

  Setting { value, history: [first] }
}

fn Setting.apply(edit self, assignment: Assignment) {
  match assignment.change {
    :set(value) => @value = value
    :extend(more) => {
      :list(items) = edit @value
        else fail error_at(assignment.origin, :extends_text(assignment.key, @origin().place()))

      items.extend(more)
    }
  }

  @history.push(assignment)
}
