// A term for the claims that what the survey has read stays in the tree as it grows.
part of survey

// Whether the only change to the entries that were there before is to this folder's children.
spec fn only_fills(before: Tree, after: Tree, folder: Id) -> Bool {
  before.entries.size <= after.entries.size and every id, entry in before.entries {
    after.entries[id].kind == entry.kind
      and after.entries[id].path == entry.path
      and (id == folder or identical(after.entries[id].children, entry.children))
  }
}
