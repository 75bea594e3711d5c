// Where something was written, and how loading got there.

// A line of a file. The file is named from the root, and lines count from 1.
pub data Place { file: Text, line: Int }

Place is Shown {
  fn text(self) -> Text { "{describe_file(@file)}:{@line}" }
}

// All wording of a file's name goes through here, since a line break could forge a line in a log.
pub fn describe_file(file: Str) -> Text { file.replace("\n", `\n`).replace("\r", `\r`) }

// A line, and the include that led to its file, which is none in the top file. All the lines of a
// file share that include, so an origin costs the same at any depth.
pub data Origin { file: Text, line: Int, included_by: Frozen<Origin>? = none }

Origin is Shown {
  fn text(self) -> Text { describe_chain(@chain()) }
}

pub fn Origin.place(self) -> Place { Place { file: @file, line: @line } }

// Returns the includes that led here, starting in the top file, and then this line itself.
pub fn Origin.chain(self) -> List<Place> {
  claim terminates
  claim result == chain_to(self)

  var places: List<Place> = [@place()], next = @included_by
  while next is some(include) {
    invariant includes_in(next) + places.reversed() == includes_in(@included_by) + [@place()]

    places.push(include.place())
    next = include.included_by
  }

  places.reverse()
  places
}

pub fn describe_chain(chain: [Place]) -> Text { chain.map(place => "{place}").join(" -> ") }

// Follows `words` about a file with the includes that led to it, unless it's the top file.
pub fn with_includes(take words: Text, included_by: Frozen<Origin>?) -> Text {
  include = included_by else return words
  "{words} (included by {include.value})"
}

// The includes that led to a file, starting in the top file. Their number is the file's depth.
pub spec fn includes_in(included_by: Frozen<Origin>?) -> [Place] {
  include = included_by else return []
  includes_in(include.included_by) + [Place { file: include.file, line: include.line }]
}

// Those includes, and then the line itself.
pub spec fn chain_to(origin: Origin) -> [Place] {
  includes_in(origin.included_by) + [Place { file: origin.file, line: origin.line }]
}
