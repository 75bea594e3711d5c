// Merges the changes as if each were a line of a.conf.
fn merge_lines(changes: [(Text, Change)]) -> Config {
  var assignments = List<Assignment>()
  for index, (key, change) in changes {
    assignments.push(Assignment { key, change, origin: Origin { file: "a.conf", line: index + 1 } })
  }

  merge(assignments, [])
}

test "the last line to set a key wins, and the earlier ones are remembered" {
  config = merge_lines([
    ("port", :set(:text("80"))),
    ("host", :set(:text("a"))),
    ("port", :set(:text("8081"))),
  ])

  expect config.keys() == ["port", "host"] and config.get("user") is none
  port = config.get("port") else panic("port is set")
  expect port.value == :text("8081") and port.origin().line == 3
  expect port.history.map(assignment => assignment.origin.line) == [1, 3]
}

test "a list is replaced unless the line extends it" {
  config = merge_lines([
    ("replaced", :set(:list(["a"]))),
    ("extended", :set(:list(["a"]))),
    ("replaced", :set(:list(["b"]))),
    ("extended", :extend(["b", "a"])),
    ("started", :extend(["c"])),
  ])

  expect config.get("replaced")?.value == :list(["b"])
  expect config.get("extended")?.value == :list(["a", "b", "a"])
  expect config.get("started")?.value == :list(["c"])
}

test "a text can't be extended, and the error names both lines" {
  message = "{merge_lines([("port", :set(:text("80"))), ("port", :extend([]))]).keys()}" catch e {
    "{e}"
  }

  expect message == "a.conf:2: can't extend port, since a.conf:1 didn't set it to a list"
}
