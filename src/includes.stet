// Follows a top file's includes, and lists the assignments in the order in which they're met.
import ./chains { Chain }
import ./errors { Error, error_at }
import ./files { Files }
import ./merging { Assignment }
import ./names { Name }
import ./syntax

pub fn expand(edit files: Files, top: Name, depth_limit: Size) -> List<Assignment> fails Error {
  var chain = Chain.new(depth_limit), assignments = List<Assignment>()
  chain.enter(edit files, top) catch problem { fail Error { problem, chain: [] } }

  while chain.next_line() is some(line) {
    statement = syntax.parse_line(line.text) catch e {
      fail error_at(line.origin, :malformed(e.message))
    }

    match statement {
      :blank => {}
      :assign(key, change) => assignments.push(Assignment { key, change, origin: line.origin })
      :include(path) => chain.enter(edit files, line.file.beside(path)) catch problem {
        fail error_at(line.origin, problem)
      }
    }
  }

  assignments
}
