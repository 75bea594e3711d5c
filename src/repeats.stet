// Remembers which files a load has read, so that `include_once` can skip them.
import ./errors { Problem }
import ./files { FileId, Files, Version }
import ./names { Name }

pub type ReadFiles {
  names: Set<Name>,
  by_id: Map<FileId, ReadFile>,  // Only the latest file to have an id can still have it.
}

type ReadFile { name: Name, version: Version }

pub fn ReadFiles.new() -> ReadFiles { ReadFiles { names: Set(), by_id: Map() } }

pub fn ReadFiles.add(edit self, name: Name, version: Version) {
  @names.add(name)
  @by_id[version.id] = ReadFile { name, version }
}

// Says whether the file `name`, which was just found at this version, is one of these.
pub fn ReadFiles.has(self, edit files: Files, name: Name, version: Version) -> Bool fails Problem {
  if @names.has(name) { return true }
  earlier = @by_id.get(version.id) else return false

  // The id alone proves nothing, since a new file may have been given it. The version shows that
  // it's the same file even if its first name has gone, and that name shows it even after an edit.
  earlier.version == version or files.still_has(earlier.name, version.id)
}
