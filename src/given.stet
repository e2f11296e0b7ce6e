// Reads the places that the command line gives.

import cli
import system
import ./places { Place, parse_place }

pub data NotAPlace { written: List<u8> }

pub fn read_places(arguments: [cli.AnyText]) -> List<Place> {
  var places = List<Place>()
  for argument in arguments {
    written = system.raw_name_bytes(argument.text())
    places.push(parse_place(written) else fail NotAPlace { written })
  }

  places
}
