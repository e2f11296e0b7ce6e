// These tests call the real C code. Its copy of testdata/ can't hold links, so reading one is left
// to the scripts in test/.

fn listing(path: [u8]) -> List<Text> {
  release = Deployment.enter(grants.readable("testdata/release"))
  Deployment.list(release, path)
    .map(entry => "{entry.name.utf8_lossy()}: {entry.file_type}")
    .sorted()
}

test "a listing has each name and its type" {
  expect listing("") == ["VERSION: other", "bin: folder"]
  expect listing("bin") == ["app: other"]
}

test "a folder that can't be listed is a failure, and not an empty list" {
  expect listing("lib") fails glue.LibraryError { message: "No such file or directory" }
  expect listing("VERSION") fails glue.LibraryError { message: "Not a directory" }
}

test "only a folder can be entered" {
  expect Deployment.enter(grants.readable("testdata/release/VERSION")) fails glue.LibraryError {
    message: "Not a directory",
  }
}

test "a zero byte can't cut a path short" {
  expect listing("bin\0lib") fails glue.LibraryError { message: "Invalid argument" }
}

test "readlink's errors are passed on" {
  release = Deployment.enter(grants.readable("testdata/release"))
  expect Deployment.read_link(release, "VERSION", 16) fails glue.LibraryError {
    message: "Invalid argument",
  }

  expect Deployment.read_link(release, "latest", 16) fails glue.LibraryError {
    message: "No such file or directory",
  }
}

test "a name can't lead out of its folder" {
  expect Name.of(copy each("", ".", "..", "../a", "a/b", "a\0").bytes) is none
  expect Name.of(copy each("...", "..a", ".a", "a").bytes) is not none
}

test "a file is the same one by any path" {
  release = Deployment.enter(grants.readable("testdata/release"))
  version = Deployment.identify(release, "VERSION")
  expect Deployment.identify(release, "bin/../VERSION") == version
  expect Deployment.identify(release, "bin/app") != version
  expect Deployment.identify(release, each("gone", "VERSION\0")) fails glue.LibraryError { .. }
}
