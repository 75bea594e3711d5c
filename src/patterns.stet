// Chooses the names in a folder that a pattern matches. It goes by the bytes that a name has on the
// disk, which needn't be UTF-8.

// What a pattern has before its first star, between its stars, and after its last. No middle piece
// is empty, so the work on a name is bounded by the name's length, however long the pattern is.
pub type Pattern { start: Text, middle: List<Text>, end: Text }

// Returns the pattern in the last part of an include's path, or none if that part has no star.
pub fn pattern_in(path: Str) -> Pattern? {
  claim terminates

  (before_slash, after_slash) = path.cut_last('/')
  pieces = (after_slash else before_slash).split('*').map(piece => copy piece)
  if pieces.size < 2 { return none }
  middle = pieces[1..pieces.size - 1].filter(piece => not piece.is_empty())
  Pattern { start: pieces[0], middle, end: pieces[pieces.size - 1] }
}

// Returns the names that match, each once, in byte order.
pub fn Pattern.select(self, names: [List<u8>]) -> List<List<u8>> {
  claim terminates
  claim result.size <= names.size
  claim every name: List<u8> { result.has(name) == (names.has(name) and @matches(name)) }
  claim every at in 1..result.size { result[at - 1] < result[at] }

  var matches = names.filter(name => @matches(name))
  matches.sort()

  // A disk may list a name twice if it's replaced during the listing.
  matches.dedup()
  matches
}

fn Pattern.matches(self, name: [u8]) -> Bool {
  claim result
    == ((@start.starts_with(".") or not name.starts_with("."))
      and name.starts_with(@start)
      and fits_after_star(@middle, @end, name[@start.size..]))

  if name.starts_with(".") and not @start.starts_with(".") { return false }
  var rest = name.strip_prefix(@start) else return false

  // The earliest place for a piece leaves the most room for the others.
  for done, piece in @middle {
    invariant fits_after_star(@middle[done..], @end, rest)
      == fits_after_star(@middle, @end, name[@start.size..])

    at = rest.find_bytes(piece) else return false
    prove every later in at..rest.size - piece.size + 1 {
      if fits_after_star(@middle[done + 1..], @end, rest[later + piece.size..]) {
        fits_after_star(@middle[done + 1..], @end, rest[at + piece.size..])
      }
    } by {
      star_takes_more(@middle[done + 1..], @end, rest[at + piece.size..], later - at)
    }

    rest = rest[at + piece.size..]
  }

  rest.ends_with(@end)
}

// Says whether some choice of a run for each star makes `rest`: a run, then each piece followed by
// a run, and then the end.
spec fn fits_after_star(pieces: [Text], end: Str, rest: [u8]) -> Bool {
  piece = pieces.first() else return rest.ends_with(end)
  any run in 0..rest.size - piece.size + 1 {
    appears_at(rest, piece, run) and fits_after_star(pieces[1..], end, rest[run + piece.size..])
  }
}

proof fn star_takes_more(pieces: [Text], end: Str, rest: [u8], more: Int) {
  require 0 <= more <= rest.size
  claim if fits_after_star(pieces, end, rest[more..]) { fits_after_star(pieces, end, rest) }
}
