// Reads a top file into the list of its assignments.
import ./errors { Error, error_at }
import ./files { Files }
import ./merging { Assignment }
import ./names { Name }
import ./origins { Origin }
import ./syntax

pub fn expand(files: Files, top: Name) -> List<Assignment> fails Error {
  text = files.read(top) catch problem { fail Error { problem, chain: [] } }

  var assignments = List<Assignment>()
  for index, line in text.lines() {
    origin = Origin { file: "{top}", line: index + 1 }
    statement = syntax.parse_line(line) catch e { fail error_at(origin, :malformed(e.message)) }
    match statement {
      :blank => {}
      :assign(key, change) => assignments.push(Assignment { key, change, origin })
      :include(_) => fail error_at(origin, :malformed("includes aren't supported yet"))
    }
  }

  assignments
}
