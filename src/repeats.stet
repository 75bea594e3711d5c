// Remembers which files a load has read, so that `include_once` can skip them.
import ./errors { Problem }
import ./files { FileId, Files }
import ./names { Name }

pub type ReadFiles {
  names: Set<Name>,
  by_id: Map<FileId, Name>,  // Only the latest file to have an id can still have it.
}

pub fn ReadFiles.new() -> ReadFiles { ReadFiles { names: Set(), by_id: Map() } }

pub fn ReadFiles.add(edit self, name: Name, id: FileId) {
  @names.add(name)
  @by_id[id] = name
}

// Says whether the file `name`, which was just found to have `id`, is one of these.
pub fn ReadFiles.has(self, edit files: Files, name: Name, id: FileId) -> Bool fails Problem {
  if @names.has(name) { return true }
  earlier = @by_id.get(id) else return false
  files.still_has(earlier, id)
}
