fn below(folder: Str, path: Str) -> Text? { path_below(folder, path)?.utf8_lossy() }

test "a FILE is named through FOLDER whatever dots and slashes either has" {
  folder = each("a/b", "a/b/", "./a//b/.")
  expect below(folder, each("a/b/c/d", "./a/./b//c/./d")) == "c/d"
  expect below(folder, "a/b/../c") == "../c"
  expect below("/a", "//a/c") == "c"
  expect below("..", "../c") == "c"
}

test "only whole names count, from the same start" {
  expect below("a/b", each("a/b", "a/b/", "a/bc/d", "a/c", "/a/b/c", "a/../a/b/c")) is none
  expect below(each(".", "/"), each("a", "./a", "/a")) is none
}
