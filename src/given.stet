// Reads the places that the command line gives, directly or in files.

import cli
import io
import system
import ./places { Place, parse_place }

// `line` is none for a place that was an argument.
pub data NotAPlace { written: List<u8>, line: Line? = none }
pub data Line { file: List<u8>, number: Int }

pub fn read_places(arguments: [cli.AnyText], files: [cli.File]) -> List<Place> {
  var places = List<Place>()
  for argument in arguments {
    written = system.raw_name_bytes(argument.text())
    places.push(parse_place(written) else fail NotAPlace { written })
  }

  for file in files {
    places.append(parse_lines(system.raw_name_bytes(file.text()), io.read(file.path())))
  }

  places
}

fn parse_lines(file: [u8], contents: [u8]) -> List<Place> {
  var places = List<Place>()
  for at, line in contents.split('\n').list() {
    written = line.strip_suffix("\r") else line
    if written.is_empty() or written[0] == '#' { continue }
    place = parse_place(written)
      else fail NotAPlace { written, line: Line { file, number: at + 1 } }

    places.push(place)
  }

  places
}
