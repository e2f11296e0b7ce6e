// Makes a path from the disk or the command line safe to print.

// Quotes and escapes a path unless it's one plain word, so that a name can't forge a line of the
// report or send commands to the terminal.
pub fn quoted(path: [u8]) -> Text {
  var text = "", at = 0
  while at < path.size {
    if path.decode_char(at) is some((char, size)) and not char.is_unsafe_to_print() {
      if char is '"' | '\\' { text.push('\\') }
      text.push_char(char)
      at += size
    } else {
      text.add("\\x{path[at].hex(2)}")
      at += 1
    }
  }

  if text.is_empty() or text.has(' ') or text.has('\\') { "\"{text}\"" } else { text }
}
