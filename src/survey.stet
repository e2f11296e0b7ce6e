// Reads the deployment folder into a Tree. It never enters a link, so it stays inside the folder.

part proofs/survey

import ./deployment { Deployment, Listed, Release }
import ./evidence { depth_of, has_contents, is_faithful, lists, was_listed, was_read }
import ./tree { Gap, Id, Kind, Tree, child_path, max_folder_depth, max_path_bytes, root }

// The extra byte tells the longest allowed target from one that was cut short.
const buffer_size = max_path_bytes + 1

// Reads the folder that has been entered, and fails if that can't be listed. Trouble below it
// becomes an unknown entry.
pub fn survey(release: Release) -> Tree {
  claim if succeeds { is_faithful(result) }
  claim if fails {
    any Deployment.list(_, path) failed _ { path.size == 0 }
  }

  // It keeps to the limits.
  claim before Deployment.list(_, path) { path.size <= 2048 and depth_of(path) <= 256 }
  claim before Deployment.read_link(_, path, _) { path.size <= 2048 }

  // It only goes down through real folders, and never through a link.
  claim before Deployment.list(_, path) { path.size == 0 or was_listed(path, :folder) }
  claim before Deployment.read_link(_, path, _) { was_listed(path, :link) }

  var tree = Tree.new()
  add_contents(release, edit tree, root, Deployment.list(release, ""), depth: 1)
  tree
}

// `depth` is how many names the path of each of these entries has.
fn add_contents(
  release: Release,
  edit tree: Tree,
  parent: Id,
  take listing: List<Listed>,
  depth: Int,
) {
  proved require parent < tree.entries.size and tree.entries[parent].children.is_empty()
  proved require depth == depth_of(tree.entries[parent].path) + 1
  claim only_fills(old tree, tree, parent)
  claim has_contents(tree, tree.entries[parent], old listing)
  claim every id in (old tree).entries.size..tree.entries.size { was_read(tree, tree.entries[id]) }
  claim before Deployment.list(_, path) {
    lists((old tree).entries[parent].path, old listing, path, :folder) or was_listed(path, :folder)
  }

  claim before Deployment.read_link(_, path, _) {
    lists((old tree).entries[parent].path, old listing, path, :link) or was_listed(path, :link)
  }

  parent_path = tree.path(parent)
  listing.sort_by(listed => listed.name[..])
  for at, listed in listing {
    invariant only_fills(old tree, tree, parent)
    invariant has_contents(tree, tree.entries[parent], listing[..at])
    invariant every id in (old tree).entries.size..tree.entries.size {
      was_read(tree, tree.entries[id])
    }

    path = child_path(parent_path, listed.name)
    match listed.file_type {
      :other => _ = tree.add(parent, listed.name, :file)
      :link => _ = tree.add(parent, listed.name, read_link(release, path))
      :folder => {
        contents = list_folder(release, path, depth) catch gap {
          _ = tree.add(parent, listed.name, :unknown(gap))
          continue
        }

        id = tree.add(parent, listed.name, :folder)
        add_contents(release, edit tree, id, contents, depth + 1)
      }
    }
  }
}

fn list_folder(release: Release, path: [u8], depth: Int) -> List<Listed> {
  if depth > max_folder_depth { fail Gap.too_deep }
  if path.size > max_path_bytes { fail Gap.path_too_long }
  Deployment.list(release, path) catch e { fail Gap.unreadable(e.message) }
}

fn read_link(release: Release, path: [u8]) -> Kind {
  // A target is only believed if readlink left room in the buffer. Otherwise it's unknown.
  claim result is :link(_) | :unknown(_)
  claim if result is :link(target) {
    any Deployment.read_link(_, asked, size) returned filled {
      asked == path and filled == target and filled.size < size
    }
  }

  if path.size > max_path_bytes { return :unknown(:path_too_long) }
  answer = Deployment.read_link(release, path, buffer_size) catch e {
    return :unknown(:unreadable(e.message))
  }

  // readlink doesn't say whether there was more, so a full buffer can't be trusted.
  if answer.size >= buffer_size { :unknown(:target_too_long) } else { :link(answer) }
}
