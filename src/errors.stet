// The one failure of loading and using a config.
import system { FsError }
import ./origins { Origin, Place, describe_chain, describe_file }

// No problem holds a value, since that may be a secret and errors end up in logs.
pub type Problem =
  | outside_root(file: Text)
  | link_refused(file: Text)    // A link leads out of the root, or to a file that may not be read.
  | link_forbidden(file: Text)  // The program chose to refuse every link.
  | changed(file: Text)         // Files changed in a way that leaves this one in doubt. Load again.
  | unreadable(file: Text, reason: FsError)
  | cycle(includes: List<Place>)  // Each includes the next one's file, and the last the first's.
  | too_deep(file: Text, depth_limit: Size)
  | too_large(file: Text, size_limit: Size)
  | malformed(message: Text)
  | extends_text(key: Text, set_at: Place)
  | not_set(key: Text)
  | wrong_type(key: Text, expected: Text)

// The chain has the includes that led to the problem, starting in the top file, and then the line
// at fault. It's empty if no line is at fault, as when the top file is missing.
pub data Error { problem: Problem, chain: List<Place> }

pub fn error_at(origin: Origin, take problem: Problem) -> Error {
  Error { problem, chain: origin.chain() }
}

Problem is Shown {
  fn text(self) -> Text {
    match self {
      :outside_root(file) => "{describe_file(file)} is outside the root"
      :link_refused(file) => "{describe_file(file)} goes through a link that leaves the root, "
        + "or to a file that may not be read"
      :link_forbidden(file) =>
        "{describe_file(file)} goes through a link, and this program refuses every link"
      :changed(file) =>
        "can't be sure of {describe_file(file)}, since files changed during the load"
      :unreadable(file, reason) => "can't read {describe_file(file)}: {reason}"
      :cycle(includes) => "include cycle: {describe_loop(includes)}"
      :too_deep(file, limit) =>
        "including {describe_file(file)} would pass the depth limit of {limit}"
      :too_large(file, limit) =>
        "reading {describe_file(file)} would pass the size limit of {limit} bytes"
      :malformed(message) => message
      :extends_text(key, set_at) => "can't extend {key}, since {set_at} didn't set it to a list"
      :not_set(key) => "{key} isn't set"
      :wrong_type(key, expected) => "{key} has to be {expected}"
    }
  }
}

fn describe_loop(includes: [Place]) -> Text {
  first = includes.first() else return ""
  "{describe_chain(includes)} -> {describe_file(first.file)}"
}

Error is Shown {
  fn text(self) -> Text {
    if @chain.is_empty() { "{@problem}" } else { "{describe_chain(@chain)}: {@problem}" }
  }
}
