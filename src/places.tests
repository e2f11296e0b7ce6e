fn place_of(written: Str) -> Place { parse_place(written) else panic("each case is a place") }

fn covering(given: [Text], destination: Str) -> List<Text> {
  places = Places.of(given.map(written => place_of(written)))
  places.covering(destination).map(at => places.all[at].utf8_lossy())
}

test "a place loses its dots and empty names" {
  expect place_of(each("/opt/python", "//opt//python/.", "/./opt/python/")) == "/opt/python"
  expect place_of(each("../../shared", "./../../shared/", ".././/../shared")) == "../../shared"
  expect place_of("../.../..a/ ") == "../.../..a/ "
}

test "a place starts outside" {
  expect parse_place(each("", ".", "shared", ".//opt", "a/../../b", " /opt", ".../a")) is none
}

test "a place has a name" {
  expect parse_place(each("/", "/.", "//", "..", "../..", "../../.", "../")) is none
}

test "a place only goes down after its start" {
  expect parse_place(each("../a/../b", "../a/..", "/..", "/../opt", "/opt/../etc")) is none
}

test "a place covers itself and what's below it" {
  expect covering(["../shared"], each("../shared", "../shared/a/b", "../shared/..."))
    == ["../shared"]
}

test "whole names are compared, from the start" {
  destination = each("../shared-old", "../share", "../Shared", "..", "../../shared", "/shared")
  expect covering(["../shared"], destination) == []
  expect covering(["/opt/python"], each("/", "/opt", "../opt/python", "/opt/x/python")) == []
}

test "a step up after a place isn't covered, even if it stays in the place or comes back" {
  destination = each("/opt/..", "/opt/a/b/..", "/opt/../opt", "/opt/a/../a/b", "/../opt")
  expect covering(["/opt", "/opt/a"], destination) == []
}

test "each place that covers a destination is found, once" {
  expect covering(["/a/b/c", "/a", "/a/", "/a/b/d", "/b"], "/a/b/c/d") == ["/a", "/a/b/c"]
}

// With so few names, places often overlap.
table Word | spelled: Str {
  empty    | ""
  up       | ".."
  a        | "a"
  ab       | "ab"
}

fn path_of(is_absolute: Bool, words: [Word]) -> Text {
  start = if is_absolute { "/" } else { "../" }
  tidied(start + words.map(word => word.spelled).join("/")).utf8_lossy()
}

test "a lookup agrees with trying each place" (is_absolute: Bool, words: List<Word>) {
  destination = path_of(is_absolute, words)
  var given = List<Text>()
  for size in 0..=words.size {
    for start in [true, false] {
      for last in Word.all { given.push(path_of(start, words[..size] + [last])) }
    }
  }

  given.retain(written => parse_place(written) is not none)
  expected = given.filter(place => {
    "{destination}/".strip_prefix("{place}/") is some(rest) and not rest.split('/').has("..")
  })

  expect Set.of(covering(given, destination)) == Set.of(expected)
}
