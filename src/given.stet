// Reads the places that the command line gives, directly or in files.

import cli
import io
import system
import ./deployment { Deployment, FileId, Release }
import ./destination { tidied }
import ./meaning { spelling }
import ./places { Place, parse_place }

// `line` is none for a place that was an argument.
pub data NotAPlace { written: List<u8>, line: Line? = none }
pub data Line { file: List<u8>, number: Int }

// A FILE that's named through FOLDER, but may not be the checked release's own.
pub data UnsureSource { file: cli.File }

// Whether one of a file's lines gives this place.
spec fn has_line_for(contents: [u8], place: [u8]) -> Bool {
  any line in contents.parts('\n') {
    line.size > 0
      and line[0] != '#'
      and place == spelling(if line[line.size - 1] == '\r' { line[..line.size - 1] } else { line })
  }
}

pub fn read_places(
  release: Release,
  folder: cli.File,
  arguments: [cli.AnyText],
  files: [cli.File],
) -> List<Place> {
  // No place is made up, or widened.
  claim if succeeds {
    every place in result {
      (any argument in arguments { place == spelling(system.raw_name_bytes(argument.text())) })
        or (any io.read(_, _) returned contents { has_line_for(contents, place) })
        or any io.File.read_all(_, _) returned contents { has_line_for(contents, place) }
    }
  }

  // It only reads the files, and never looks at a place.
  claim never uses files except [io.read, read_own_file]
  claim before io.open(path) {
    any file in files { path == file.path() }
  }

  // One that's named through FOLDER is never read by its name alone.
  claim before io.read(path, _) {
    any file in files {
      path == file.path() and path_below(name_of(folder), name_of(file)) is none
    }
  }

  claim before read_own_file(_, _, file, below) {
    path_below(name_of(folder), name_of(file)) is some(rest) and below == rest
  }

  var places = List<Place>()
  for argument in arguments {
    written = system.raw_name_bytes(argument.text())
    places.push(parse_place(written) else fail NotAPlace { written })
  }

  for file in files {
    contents = if path_below(name_of(folder), name_of(file)) is some(below) {
      read_own_file(release, folder, file, below)
    } else {
      io.read(file.path())
    }

    places.append(parse_lines(name_of(file), contents))
  }

  places
}

fn name_of(file: cli.File) -> List<u8> { system.raw_name_bytes(file.text()) }

// Returns the rest of a path that's written as the folder's, followed by more names. It's none if
// the folder is "." or "/", which always lead to the same one.
fn path_below(folder: [u8], path: [u8]) -> List<u8>? {
  start = tidied(folder)
  if start.is_empty() { return none }
  whole = tidied(path)
  whole.strip_prefix(concat([start, "/"]))
}

// The sandbox can't read the file, since ".." or a link may take it outside the release. So it's
// opened by name, and then compared with the one that the release leads to.
fn read_own_file(release: Release, folder: cli.File, file: cli.File, below: [u8]) -> List<u8> {
  // What's read is the file that the rest of its path leads to from the release.
  claim before io.File.read_all(opened, _) {
    any io.File.stat(examined) returned stat {
      identical(examined, opened)
        and any Deployment.identify(_, path) returned own {
          path == below and own.device == stat.device and own.inode == stat.inode
        }
    }
  }

  claim never uses files except [Deployment, io.stat, io.open, io.File.stat, io.File.read_all]
  claim before io.stat(path) { path == folder.path() }
  claim before Deployment.identify(_, path) { path == below or path.size == 0 }

  own = identify_own_file(release, folder, below)
  opened = io.open(file.path())
  if own != id_of(opened.stat()) { fail UnsureSource { file } }
  opened.read_all()
}

// Returns none if that can't be told. It can't once FOLDER has moved, since a path that leaves the
// release may come back by that name.
fn identify_own_file(release: Release, folder: cli.File, below: [u8]) -> FileId? {
  {
    own = Deployment.identify(release, below)
    named = try io.stat(folder.path())
    if id_of(named) == Deployment.identify(release, "") { own } else { none }
  } catch _ {
    none
  }
}

fn id_of(stat: io.Stat) -> FileId { FileId { device: stat.device, inode: stat.inode } }

fn parse_lines(file: [u8], contents: [u8]) -> List<Place> {
  claim if succeeds {
    every place in result { has_line_for(contents, place) }
  }

  var places = List<Place>()
  for at, line in contents.split('\n').list() {
    written = line.strip_suffix("\r") else line
    if written.is_empty() or written[0] == '#' { continue }
    place = parse_place(written)
      else fail NotAPlace { written, line: Line { file, number: at + 1 } }

    places.push(place)
  }

  places
}
