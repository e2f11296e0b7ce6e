// Spells out a path that leaves the deployment folder. Nothing out there may be looked at, so a
// ".." can't cancel the name before it, which might be a link.

import ./meaning { followed_by, spelling }

// Returns the path without its "." and empty names.
pub fn tidied(path: [u8]) -> List<u8> {
  claim result == spelling(path)

  start: List<u8> = if path.starts_with("/") { ['/'] } else { [] }
  extended(start, path.split('/').list())
}

// Adds each name to a tidied path, unless it's "." or empty.
pub fn extended(take path: List<u8>, names: [[u8]]) -> List<u8> {
  claim result == followed_by(old path, names)

  for name in names {
    if name.is_empty() or name == "." { continue }
    if not path.is_empty() and path != "/" { path.push('/') }
    path.extend(name)
  }

  path
}

expect tidied("./../..//shared/./log/") == "../../shared/log"
expect tidied("//opt/../.../.a") == "/opt/../.../.a"
expect tidied("/./") == "/"
expect tidied(".//opt") == "opt"
