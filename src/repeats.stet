// Remembers which files a load has read, so that `include_once` can skip them.
import ./errors { Problem }
import ./files { FileId, Files, Version }
import ./names { Name }

// Names are kept as text, since a Name with many parts takes many times the memory.
pub type ReadFiles {
  labels: Set<Text>,
  by_id: Map<FileId, ReadFile>,  // Only the latest file to have an id can still have it.
}

type ReadFile { label: Text, version: Version }

pub fn ReadFiles.new() -> ReadFiles { ReadFiles { labels: Set(), by_id: Map() } }

pub fn ReadFiles.add(edit self, name: Name, version: Version) {
  label = "{name}"
  @labels.add(label)
  @by_id[version.id] = ReadFile { label, version }
}

// Says whether the file `name`, which was just found at this version, is one of these.
pub fn ReadFiles.has(self, edit files: Files, name: Name, version: Version) -> Bool fails Problem {
  if @labels.has("{name}") { return true }
  earlier = @by_id.get(version.id) else return false

  // The id alone proves nothing, since a new file may have been given it. The version shows that
  // it's the same file even if its first name has gone, and that name shows it even after an edit.
  earlier.version == version or files.still_has(names.from_root(earlier.label), version.id)
}
