// Reads the places that the command line gives, directly or in files.

import cli
import io
import system
import ./deployment { Release }
import ./meaning { spelling }
import ./own_file { name_of, path_from_release, read_own_file }
import ./places { Place, parse_place }

// `line` is none for a place that was an argument.
pub data NotAPlace { written: List<u8>, line: Line? = none }
pub data Line { file: List<u8>, number: Int }

// Whether one of a file's lines gives this place.
spec fn has_line_for(contents: [u8], place: [u8]) -> Bool {
  any line in contents.parts('\n') {
    line.size > 0
      and line[0] != '#'
      and place == spelling(if line[line.size - 1] == '\r' { line[..line.size - 1] } else { line })
  }
}

pub fn read_places(
  release: Release,
  folder: cli.File,
  arguments: [cli.AnyText],
  files: [cli.File],
) -> List<Place> {
  // No place is made up, or widened.
  claim if succeeds {
    every place in result {
      (any argument in arguments { place == spelling(system.raw_name_bytes(argument.text())) })
        or (any io.read(_, _) returned contents { has_line_for(contents, place) })
        or any io.File.read_all(_, _) returned contents { has_line_for(contents, place) }
    }
  }

  // It only reads the files, and never looks at a place.
  claim never uses files except [io.read, read_own_file]
  claim before io.open(path) {
    any file in files { path == file.path() }
  }

  // One that's named through FOLDER is never read by its name alone.
  claim before io.read(path, _) {
    any file in files {
      path == file.path() and path_from_release(folder, file) is none
    }
  }

  claim before read_own_file(_, _, file, below) {
    path_from_release(folder, file) is some(rest) and below == rest
  }

  var places = List<Place>()
  for argument in arguments {
    written = system.raw_name_bytes(argument.text())
    places.push(parse_place(written) else fail NotAPlace { written })
  }

  for file in files {
    contents = if path_from_release(folder, file) is some(below) {
      read_own_file(release, folder, file, below)
    } else {
      io.read(file.path())
    }

    places.append(parse_lines(name_of(file), contents))
  }

  places
}

fn parse_lines(file: [u8], contents: [u8]) -> List<Place> {
  claim if succeeds {
    every place in result { has_line_for(contents, place) }
  }

  var places = List<Place>()
  for at, line in contents.split('\n').list() {
    written = line.strip_suffix("\r") else line
    if written.is_empty() or written[0] == '#' { continue }
    place = parse_place(written)
      else fail NotAPlace { written, line: Line { file, number: at + 1 } }

    places.push(place)
  }

  places
}
