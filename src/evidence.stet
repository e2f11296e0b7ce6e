// What it means for a Tree to match the C code's answers. The claims about the survey refer to
// this, and it's never run.

import ./deployment { Deployment, FileType, Listed }
import ./tree { Entry, Gap, Kind, Tree, joined }

// Whether the tree is what the C code has said is on the disk, with nothing left out or made up.
// The root is a folder, so this reaches everything that isn't below an unknown entry.
pub spec fn is_faithful(tree: Tree) -> Bool {
  every entry in tree.entries { was_read(tree, entry) }
}

pub spec fn was_read(tree: Tree, entry: Entry) -> Bool {
  match entry.kind {
    :folder => any Deployment.list(_, asked) returned listing {
      asked == entry.path and has_contents(tree, entry, listing)
    }
    :link(target) => any Deployment.read_link(_, asked, size) returned filled {
      asked == entry.path and filled == target and filled.size < size
    }
    :file => true
    :unknown(gap) => is_real(gap, entry.path)
  }
}

// Whether there was cause to give up on this path. These are the limits that README.md gives.
spec fn is_real(gap: Gap, path: [u8]) -> Bool {
  match gap {
    :too_deep => depth_of(path) > 256
    :path_too_long => path.size > 2048
    :target_too_long => any Deployment.read_link(_, asked, _) returned filled {
      asked == path and filled.size > 2048
    }
    :unreadable(_) => (any Deployment.list(_, asked) failed _ { asked == path })
      or any Deployment.read_link(_, asked, _) failed _ { asked == path }
  }
}

pub spec fn depth_of(path: [u8]) -> Int {
  if path.size == 0 { 0 } else { 1 + path.count_of('/') }
}

// Whether a folder has every name in the listing and no other, each as the type that was listed.
pub spec fn has_contents(tree: Tree, folder: Entry, listing: [Listed]) -> Bool {
  (every listed in listing { folder.children.has(listed.name) })
    and every name, child in folder.children {
      child < tree.entries.size and any listed in listing {
        listed.name == name and stands_for(tree.entries[child].kind, listed.file_type)
      }
    }
}

spec fn stands_for(kind: Kind, file_type: FileType) -> Bool {
  match file_type {
    :folder => kind is :folder | :unknown(_)
    :link => kind is :link(_) | :unknown(_)
    :other => kind is :file
  }
}

// Whether a listing so far has shown this path to be of this type.
pub spec fn was_listed(path: [u8], file_type: FileType) -> Bool {
  any Deployment.list(_, folder) returned listing { lists(folder, listing, path, file_type) }
}

pub spec fn lists(folder: [u8], listing: [Listed], path: [u8], file_type: FileType) -> Bool {
  any listed in listing {
    listed.file_type == file_type and path == joined(folder, listed.name)
  }
}
