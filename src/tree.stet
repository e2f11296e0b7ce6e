// What was found in the deployment folder, as plain data that links can be traced through.

import ./deployment { Name }

// The longest link target, and the longest path below the deployment folder. That's half of what
// Linux allows, which leaves the other half for the path of wherever it's shipped to.
pub const max_path_bytes = 2048
pub const max_folder_depth = 256

// An entry's position in its Tree.
pub type Id = Size
pub const root: Id = 0

pub type Target = List<u8> where it.size <= max_path_bytes

// Why a folder's contents or a link's target aren't known.
pub type Gap = too_deep | path_too_long | target_too_long | unreadable(Text)

// A file is anything that's neither a folder nor a link.
pub type Kind = folder | file | link(Target) | unknown(Gap)

pub data Entry {
  name: List<u8>,
  parent: Id,
  kind: Kind,
  children: Map<List<u8>, Id> = Map(),
  path: ProofOnly<List<u8>> = proof_only([]),
}

// The root is its own parent.
pub type Tree { pub readonly entries: List<Entry> }
  // Going into an entry and then up by ".." leads back to the same folder.
  claim every id, entry in @entries {
    every name, child in entry.children {
      root < child < @entries.size and @entries[child].parent == id and @entries[child].name == name
    }
  }
  claim @entries.size > 0 and @entries[root].kind is :folder and @entries[root].path.size == 0

  // An entry's path is its folder's path and then its name.
  claim every id, entry in @entries {
    id == root
      or entry.parent < id and entry.path == joined(@entries[entry.parent].path, entry.name)
  }

pub spec fn joined(folder: [u8], name: [u8]) -> [u8] {
  if folder.size == 0 { name } else { folder + ['/'] + name }
}

pub fn Tree.new() -> Tree {
  Tree { entries: [Entry { name: [], parent: root, kind: :folder }] }
}

pub fn Tree.add(edit self, parent: Id, name: Name, take kind: Kind) -> Id {
  require parent < @entries.size

  id = @entries.size
  @entries[parent].children[name] = id
  @entries.push(Entry { name, parent, kind, path: proof_only(joined(@entries[parent].path, name)) })
  id
}

// Returns the entry's path below the root, which has no link in it.
pub fn Tree.path(self, id: Id) -> List<u8> {
  claim result == @entries[id].path

  if id == root { return [] }
  entry = @entries[id]
  child_path(@path(entry.parent), entry.name)
}

pub fn child_path(folder: [u8], name: [u8]) -> List<u8> {
  claim result == joined(folder, name)

  if folder.is_empty() { name } else { concat([folder, "/", name]) }
}
