// Loads layered config files from one root folder, and remembers where each value came from.
//
//     var loader = layers.Loader.new(grants.readable("./config"))
//     config = loader.load("hosts/web1.conf")

pub module

import grants
import ./src/chains
import ./src/errors
import ./src/files { Files, bytes_read }
import ./src/includes
import ./src/merging
import ./src/names { Spelling, from_root }
import ./src/origins
import ./src/outcomes { is_merged_from, is_refused_for }
import ./src/pasting { Snapshot, as_picked_up, has_read_from, in_load, picked_up_by }
import ./src/sources
import ./src/values

pub type Config = merging.Config
pub type Setting = merging.Setting
pub type Assignment = merging.Assignment
pub type Item = merging.Item
pub type Value = values.Value
pub type Change = values.Change
pub type Origin = origins.Origin
pub type Place = origins.Place
pub type Source = sources.Source
pub type SourceKind = sources.SourceKind
pub type Error = errors.Error
pub type Problem = errors.Problem

pub const default_depth_limit: Size = 16
pub const default_size_limit: Size = 4_000_000

// Forbidding the marked call leaves no other way to add a file from outside the root.
claim never uses Files.add_outside except [Loader.allow_outside]

pub type Loader { files: Files }

// Makes a loader that reads only what's in the folder `root`.
//
// If the program's limits put the root in a place that says `including`, the handle follows a link
// to the included folders, and a load can't tell that it has left the root. Such a program needs
// `refuse_links`, which makes every link below the root an error.
pub fn Loader.new(take root: grants.Readable, refuse_links: Bool = false) -> Loader {
  Loader { files: Files.new(root, refuse_links) }
}

// Lets an include of `path` read `file`, which is a handle for one file anywhere. The path is
// absolute, or starts at the root. It may name a link in the root that leads out of it. A second
// call for the same path replaces the first. It counts both as an include writes it, and as a
// listing spells it.
//
// Nothing beside that file is allowed, so each outside file that it includes needs its own call.
pub restricted fn Loader.allow_outside(edit self, path: Str, take file: grants.Readable) {
  weakens "Whoever can write to this file outside the root chooses the program's settings."
  claim every spelling in Spelling.all { Files.add_outside(_, from_root(path, spelling)) called }
  claim before Files.add_outside(_, name, handle) {
    (any spelling in Spelling.all { name == from_root(path, spelling) })
      and identical(handle.value, old file)
  }

  shared_file = Frozen.of(file)
  for spelling in Spelling.all { @files.add_outside(from_root(path, spelling), shared_file) }
}

// Loads the file `top`, which is named from the root, as an argument or a listing spells it. Each
// call reads the files afresh.
//
// The top file has depth 0, and a file that it includes has depth 1. No file is read at a depth
// greater than `depth_limit`. The files may have `size_limit` bytes in all, and one counts each
// time that it's read. So do the names in a folder, each time that a pattern lists it.
pub fn Loader.load(
  edit self,
  top: Str,
  depth_limit: Size = default_depth_limit,
  size_limit: Size = default_size_limit,
) -> Config fails Error uses files.read {
  claim never uses files except [Files.identify, Files.is_absent, Files.list, Files.read]
  claim before includes.expand(_, _, limit) { limit == depth_limit }

  // No read may return more than what the earlier ones have left of the limit. That goes by what
  // the disk gave, so it holds however often a file is included, and even if one grows meanwhile.
  claim before grants.Readable.read_text(_, _, max_bytes) { bytes_read() + max_bytes <= size_limit }

  // A listing can't be cut short, so one may pass the limit, but then it's the last.
  claim before Files.list { bytes_read() <= size_limit }
  claim bytes_read() <= size_limit
    or (fails Error { problem: :too_large(_, _), .. } and Files.list called)

  // A listing that fails is the last too, since it may have been fetched and isn't counted.
  claim before Files.list { Files.list never failed _ }
  claim before chains.Chain.enter { Files.list never failed _ }

  // The config, or else the error, is the one that the lines of the files call for.
  claim every disk: Snapshot {
    if has_read_from(disk) {
      found = in_load(disk, from_root(top, :escaped), depth_limit, size_limit)
      if succeeds {
        is_merged_from(result, found)
      } else {
        fails error and is_refused_for(error, found)
      }
    }
  }

  // The config lists just the files that were read, absent or skipped, and the patterns with no
  // match.
  claim every disk: Snapshot {
    if has_read_from(disk) and succeeds {
      as_picked_up(result.sources) == picked_up_by(disk, from_root(top, :escaped), depth_limit)
    }
  }

  (assignments, picked_up) =
    includes.expand(edit @files, from_root(top, :escaped), depth_limit, size_limit)
  proof outcomes.clashes_agree(assignments)
  proof outcomes.histories_agree(assignments)
  merging.merge(assignments, picked_up)
}
