// What a load picked up, what it looked for in vain, and what it skipped.
import ./origins { Origin, Place, describe_file, includes_in, with_includes }

pub table SourceKind | words: Str {
  read               | "read"
  absent             | "no file"       // an optional file
  unmatched          | "no match for"  // a pattern, even if its optional folder is absent
  skipped            | "skipped"       // a file that had been read when `include_once` asked
}

// The name is from the root. Only the top file has no include that led to it.
pub data Source { kind: SourceKind, name: Text, included_by: Frozen<Origin>? = none }

// Returns the includes that led here, starting in the top file.
pub fn Source.chain(self) -> List<Place> {
  claim result == includes_in(@included_by)

  include = @included_by else return []
  include.chain()
}

Source is Shown {
  fn text(self) -> Text {
    with_includes("{@kind.words} {describe_file(@name)}", @included_by)
  }
}
