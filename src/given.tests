fn parsed(contents: Str) -> List<Text> {
  parse_lines("places.txt", contents).map(place => place.utf8_lossy())
}

test "empty lines and comments are skipped" {
  expect parsed(each("", "\n", "\r", "#", "# /a\r\n\r\n\n#/b")) == []
  expect parsed("/a\n\n# b\n../c{each("", "\n", "\r", "\r\n")}") == ["/a", "../c"]
}

test "a line is taken as it's written, less one carriage return" {
  expect parsed("/a #3\n/b \n/c\r\r\n/d\r/e\n") == ["/a #3", "/b ", "/c\r", "/d\r/e"]
  expect parse_lines("places.txt", ['/', 0xff])[0] == ['/', 0xff]
}

test "a bad line is refused with its number, which counts skipped lines too" {
  bad = each(" ", " /a", " # a", "\r", "\u{feff}/a", `"/a"`, "/a/../b")
  refusal = NotAPlace { written: bad.bytes, line: Line { file: "places.txt".bytes, number: 4 } }
  expect parsed("# a\n\n/b\n{bad}\r\nworse\n") fails NotAPlace(e) and e == refusal
}
