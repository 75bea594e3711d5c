// Answers an operator who asks where a value came from.
part of merging

// An item of a list, and the line that put it there.
pub data Item { text: Text, origin: Origin }

// Returns the items of the merged list, or none if the value is a text.
pub fn Setting.items(self) -> List<Item>? {
  claim match @value {
    :text(_) => result is none
    :list(texts) => result is some(items) and items.map(item => item.text) == texts
  }

  // Each item has the whole origin of the line that added it.
  claim if result is some(items) {
    identical(items.map(item => item.origin), origins_after(@history))
  }

  if @value is :text(_) { return none }

  var items = List<Item>()
  for at, assignment in @history {
    invariant items.map(item => item.text) == items_after(@history[..at])

    // The origins keep in step with the texts.
    invariant identical(items.map(item => item.origin), origins_after(@history[..at]))

    if assignment.change is :set(_) { items.clear() }
    if assignment.change is :set(:list(added)) | :extend(added) {
      items.append(added.map(text => Item { text, origin: assignment.origin }))
    }
  }

  items
}

// Returns a line with the key's value, and then one for each assignment to it, oldest first. Unlike
// an error, this shows values, so take care with a key that holds a secret.
pub fn Config.explain(self, key: Str) -> Text {
  setting = @get(key) else return "{key} isn't set"
  var report = "{key} = {write_value(setting.value)}"
  for assignment in setting.history { report.add("\n  {describe(assignment)}") }
  report
}

// Returns a line for each of `sources`. It shows no values.
pub fn Config.explain_sources(self) -> Text { @sources.map(source => "{source}").join("\n") }

fn describe(assignment: Assignment) -> Text {
  action = match assignment.change {
    :set(value) => "set it to {write_value(value)}"
    :extend(items) => "added {write_value(:list(items))}"
  }

  with_includes("{assignment.origin.place()} {action}", assignment.origin.included_by)
}

// The origin of each text that `items_after` lists.
spec fn origins_after(history: [Assignment]) -> [Origin] {
  last = history.last() else return []
  match last.change {
    :set(:list(items)) => items.map(_ => last.origin)
    :set(:text(_)) => []
    :extend(more) => origins_after(history[..history.size - 1]) + more.map(_ => last.origin)
  }
}
