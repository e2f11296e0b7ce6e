// The program's only way to list folders and read links. deployment.c answers the port from a
// sandbox, and decides nothing. Outside the sandbox, given.stet and own_file.stet open each FILE of
// --allow-from, and own_file.stet looks at where FOLDER's name leads by then.
//
// A `path` is relative to the folder that was entered, and is empty for that folder itself. Paths,
// names and targets are bytes, since they needn't be UTF-8.

import glue
import grants

// A path that's made of these can only lead down, whatever the C code answers.
pub type Name = List<u8>
  where not it.is_empty() and it != "." and it != ".." and not it.has('/') and not it.has(0)

pub type FileType = folder | link | other
pub data Listed { name: Name, file_type: FileType }
pub data FileId { device: Int, inode: Int }

// The folder that was entered, which every other operation asks for. If the sandbox's process dies,
// the next one starts somewhere else. But this is lost with it, and using it then ends the program.
pub foreign type Release

// The folder's permissions let it be read, but it isn't the one that the sandbox was given as the
// program started.
pub data NotGranted {}

pub port Deployment {
  // Makes this the sandbox's working folder. That stays the same folder, whatever becomes of its
  // name.
  enter(folder: grants.Readable) -> Release fails glue.LibraryError | NotGranted

  // Lists a folder in no particular order, without "." and "..", and follows none of its links.
  list(release: Release, path: [u8]) readonly -> List<Listed> fails glue.LibraryError

  // Returns what readlink put in a buffer of this size. It cuts a longer target short in silence.
  read_link(release: Release, path: [u8], buffer_size: Size) readonly -> List<u8>
    fails glue.LibraryError

  // Says which file a path leads to, after following any links. It doesn't open it.
  identify(release: Release, path: [u8]) readonly -> FileId fails glue.LibraryError

  // A listing can't tell, since readdir shows a deleted folder as an empty one.
  is_deleted(release: Release) readonly -> Bool fails glue.LibraryError
}
