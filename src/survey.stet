// Reads the deployment folder into a Tree. It never enters a link, so it stays inside the folder.

part proofs/survey

import grants
import ./deployment { Deployment, FileType, Listed }
import ./tree { Entry, Gap, Id, Kind, Tree, child_path, max_folder_depth, max_path_bytes, root }

// The extra byte tells the longest allowed target from one that was cut short.
const buffer_size = max_path_bytes + 1

// Whether the tree is what the C code has said is on the disk, with nothing left out or made up.
// The root is a folder, so this reaches everything that isn't below an unknown entry.
pub spec fn is_faithful(tree: Tree) -> Bool {
  every entry in tree.entries { was_read(tree, entry) }
}

spec fn was_read(tree: Tree, entry: Entry) -> Bool {
  match entry.kind {
    :folder => any Deployment.list(_, asked) returned listing {
      asked == entry.path and has_contents(tree, entry, listing)
    }
    :link(target) => any Deployment.read_link(_, asked, size) returned filled {
      asked == entry.path and filled == target and filled.size < size
    }
    :file | :unknown(_) => true
  }
}

// Whether a folder has every name in the listing and no other, each as the type that was listed.
spec fn has_contents(tree: Tree, folder: Entry, listing: [Listed]) -> Bool {
  (every listed in listing { folder.children.has(listed.name) })
    and every name, child in folder.children {
      child < tree.entries.size and any listed in listing {
        listed.name == name and stands_for(tree.entries[child].kind, listed.file_type)
      }
    }
}

spec fn stands_for(kind: Kind, file_type: FileType) -> Bool {
  match file_type {
    :folder => kind is :folder | :unknown(_)
    :link => kind is :link(_) | :unknown(_)
    :other => kind is :file
  }
}

// Fails if the folder itself can't be listed. Trouble below it becomes an unknown entry.
pub fn survey(folder: grants.Readable) -> Tree {
  claim if succeeds { is_faithful(result) }

  var tree = Tree.new()
  add_contents(folder, edit tree, root, Deployment.list(folder, ""), depth: 1)
  tree
}

// `depth` is how many names the path of each of these entries has.
fn add_contents(
  folder: grants.Readable,
  edit tree: Tree,
  parent: Id,
  take listing: List<Listed>,
  depth: Int,
) {
  proved require parent < tree.entries.size and tree.entries[parent].children.is_empty()
  claim only_fills(old tree, tree, parent)
  claim has_contents(tree, tree.entries[parent], old listing)
  claim every id in (old tree).entries.size..tree.entries.size { was_read(tree, tree.entries[id]) }

  parent_path = tree.path(parent)
  listing.sort_by(listed => listed.name[..])
  for at, listed in listing {
    invariant only_fills(old tree, tree, parent)
    invariant has_contents(tree, tree.entries[parent], listing[..at])
    invariant every id in (old tree).entries.size..tree.entries.size {
      was_read(tree, tree.entries[id])
    }

    path = child_path(parent_path, listed.name)
    match listed.file_type {
      :other => _ = tree.add(parent, listed.name, :file)
      :link => _ = tree.add(parent, listed.name, read_link(folder, path))
      :folder => {
        contents = list_folder(folder, path, depth) catch gap {
          _ = tree.add(parent, listed.name, :unknown(gap))
          continue
        }

        id = tree.add(parent, listed.name, :folder)
        add_contents(folder, edit tree, id, contents, depth + 1)
      }
    }
  }
}

fn list_folder(folder: grants.Readable, path: [u8], depth: Int) -> List<Listed> {
  if depth > max_folder_depth { fail Gap.too_deep }
  if path.size > max_path_bytes { fail Gap.path_too_long }
  Deployment.list(folder, path) catch e { fail Gap.unreadable(e.message) }
}

fn read_link(folder: grants.Readable, path: [u8]) -> Kind {
  // A target is only believed if readlink left room in the buffer. Otherwise it's unknown.
  claim result is :link(_) | :unknown(_)
  claim if result is :link(target) {
    any Deployment.read_link(_, asked, size) returned filled {
      asked == path and filled == target and filled.size < size
    }
  }

  if path.size > max_path_bytes { return :unknown(:path_too_long) }
  answer = Deployment.read_link(folder, path, buffer_size) catch e {
    return :unknown(:unreadable(e.message))
  }

  // readlink doesn't say whether there was more, so a full buffer can't be trusted.
  if answer.size >= buffer_size { :unknown(:target_too_long) } else { :link(answer) }
}
