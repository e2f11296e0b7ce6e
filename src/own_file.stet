// Makes sure that a FILE that's named through FOLDER is the checked release's own. FOLDER's name
// may have moved on to another release by the time that the FILE is opened.

import cli
import io
import system
import ./deployment { Deployment, FileId, Release }
import ./destination { tidied }

// A FILE that's named through FOLDER, but may not be the checked release's own.
pub data UnsureSource { file: cli.File }

// Returns none unless the FILE is named through FOLDER.
pub fn path_from_release(folder: cli.File, file: cli.File) -> List<u8>? {
  path_below(name_of(folder), name_of(file))
}

pub fn name_of(file: cli.File) -> List<u8> { system.raw_name_bytes(file.text()) }

// Returns the rest of a path that's written as the folder's, followed by more names. It's none if
// the folder is "." or "/", which always lead to the same one.
fn path_below(folder: [u8], path: [u8]) -> List<u8>? {
  start = tidied(folder)
  if start.is_empty() { return none }
  whole = tidied(path)
  whole.strip_prefix(concat([start, "/"]))
}

// The sandbox can't read the file, since ".." or a link may take it outside the release. So it's
// opened by name, and then compared with the one that the release leads to.
pub fn read_own_file(release: Release, folder: cli.File, file: cli.File, below: [u8]) -> List<u8> {
  // What's read is the file that the rest of its path leads to from the release.
  claim before io.File.read_all(opened, _) {
    any io.File.stat(examined) returned stat {
      identical(examined, opened)
        and any Deployment.identify(_, path) returned own {
          path == below and own.device == stat.device and own.inode == stat.inode
        }
    }
  }

  claim never uses files except [Deployment, io.stat, io.open, io.File.stat, io.File.read_all]
  claim before io.stat(path) { path == folder.path() }
  claim before Deployment.identify(_, path) { path == below or path.size == 0 }

  own = identify_own_file(release, folder, below)

  // If `own` is none, the run is sure to refuse. But opening the file first lets one that's missing
  // or unreadable be refused for that reason, as any other FILE is.
  opened = io.open(file.path())
  if own != id_of(opened.stat()) { fail UnsureSource { file } }
  opened.read_all()
}

// Says which file `below` leads to from the release, or none if that can't be told. It can't once
// FOLDER has moved, since a path that leaves the release may come back by that name.
fn identify_own_file(release: Release, folder: cli.File, below: [u8]) -> FileId? {
  {
    own = Deployment.identify(release, below)
    named = try io.stat(folder.path())
    if id_of(named) == Deployment.identify(release, "") { own } else { none }
  } catch _ {
    // Any error is safe to drop, since none matches no file and so the run refuses. Its words could
    // mislead: the sandbox may be denied a file that the user can read.
    none
  }
}

fn id_of(stat: io.Stat) -> FileId { FileId { device: stat.device, inode: stat.inode } }
