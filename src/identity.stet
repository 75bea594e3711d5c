// Decides whether two names are one file, both to find a cycle and for `include_once` to skip one.
import ./errors { Problem }
import ./files { Files, Version }
import ./names { Name }

// A lookalike has the id, the size and the time that a file had earlier. If that file's name no
// longer leads to it, it may be that file, or a new one that was given its id. Nothing shows which,
// so each caller says what to take it for, and that's all that they differ in.
pub type Lookalike =
  // The search for a cycle makes none up, since the depth limit still stops a real loop.
  | another_file
  // For `include_once`, that search takes it for the open file with no further lookup, so that a
  // skip can't hide a cycle.
  | same_file
  // The search for a repeat fails, since a skip might lose settings and a read might repeat them.
  | in_doubt

// Says whether `name`, which was just found at `version`, is the file that `earlier_name` led to
// when it was found at `earlier`.
pub fn is_same_file(
  edit files: Files,
  name: Name,
  version: Version,
  earlier_name: Name,
  earlier: Version,
  lookalike: Lookalike,
) -> Bool fails Problem {
  // One name always counts as one file, even if the file has been replaced.
  if name == earlier_name { return true }
  if version.id != earlier.id { return false }
  if version == earlier and lookalike == :same_file { return true }

  // The id alone proves nothing, since a new file may have been given it. The earlier name shows
  // that it's the same file, even after an edit.
  if files.still_has(earlier_name, version.id) { return true }
  if version == earlier and lookalike == :in_doubt { fail :changed("{name}") }
  false
}
