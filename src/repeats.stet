// Remembers which files a load has read, so that `include_once` can skip them.
import ./errors { Problem }
import ./files { FileId, Files, Version }
import ./identity { is_same_file }
import ./names { Name }
import ./pasting { Snapshot, has_read_from }

// Names are kept as text, since a Name with many parts takes many times the memory.
pub type ReadFiles {
  labels: Set<Text>,
  by_id: Map<FileId, ReadFile>,  // Only the latest file to have an id can still have it.
}
  claim every _, file in @by_id { @labels.has(names.from_text(file.label).text()) }
  claim every id, file in @by_id { file.version.id == id }

type ReadFile { label: Text, version: Version }

pub fn ReadFiles.new() -> ReadFiles { ReadFiles { labels: Set(), by_id: Map() } }

pub fn ReadFiles.add(edit self, name: Name, version: Version) {
  claim @ids()
    == if (old self).ids().has(version.id) {
      (old self).ids()
    } else {
      (old self).ids() + [version.id]
    }

  claim every other: Name {
    @has_name(other) == (other == name or (old self).has_name(other))
  }

  claim every disk: Snapshot {
    if (old self).is_on(disk) and disk.id_of(name) == :found(version.id) { @is_on(disk) }
  }

  proof names.text_resolves(name)
  prove every other: Name {
    if other.text() == name.text() { other == name }
  } by {
    names.text_resolves(other)
  }

  label = "{name}"
  @labels.add(label)
  @by_id[version.id] = ReadFile { label, version }
}

// Says whether the file `name`, which was just found at this version, is one of these. It fails
// if it can't tell.
pub fn ReadFiles.has(self, edit files: Files, name: Name, version: Version) -> Bool fails Problem {
  claim if @has_name(name) { succeeds and result }
  claim if succeeds and result {
    @has_name(name)
      or (@ids().has(version.id)
        and any Files.identify(_, other) returned now { @has_name(other) and now.id == version.id })
  }

  claim if fails problem {
    problem is not :cycle(_)
      and (Files.identify failed problem
        or (problem == :changed(name.text()) and Files.still_has returned false))
  }

  claim every Files.identify(_, looked_up) returned _ { looked_up != name }
  claim every disk: Snapshot {
    if has_read_from(disk) and @is_on(disk) and disk.id_of(name) == :found(version.id) {
      succeeds and result == @ids().has(version.id)
    }
  }

  // Only a file with this name or this id can be the same one.
  if @labels.has("{name}") { return true }
  earlier = @by_id.get(version.id) else return false
  earlier_name = names.from_text(earlier.label)
  is_same_file(edit files, name, version, earlier_name, earlier.version, :in_doubt)
}

pub spec fn ReadFiles.ids(self) -> [FileId] { @by_id.keys() }

pub spec fn ReadFiles.has_name(self, name: Name) -> Bool { @labels.has(name.text()) }

// Each name leads to one of the files on this disk, and each file has the name that's kept for it.
pub spec fn ReadFiles.is_on(self, disk: Snapshot) -> Bool {
  opaque

  (every name: Name {
    if @has_name(name) { disk.id_of(name) is :found(id) and @by_id.has(id) }
  }) and every id, file in @by_id { disk.id_of(names.from_text(file.label)) == :found(id) }
}
