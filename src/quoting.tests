expect quoted("lib/café.so") == "lib/café.so"
expect quoted("") == `""`
expect quoted("a -> b") == `"a -> b"`
expect quoted("a\npassed") == `"a\x0apassed"`
expect quoted(`"\x0a`) == `"\"\\x0a"`
expect quoted([0x1b, 0xff]) == `"\x1b\xff"`

test "no name puts an unsafe character in the report" (path: List<u8>) {
  for char in quoted(path).chars { expect not char.is_unsafe_to_print() }
}

test "different names never look the same" (a: List<u8>, b: List<u8>) {
  expect (quoted(a) == quoted(b)) == (a == b)
}
