import glue
import ./deployment { FileType }
import ./fake_deployment { any_release, deployment_of, tree_of }

fn last_kind(lines: [Text]) -> Kind {
  tree_of(lines).entries.last()?.kind else panic("a tree has a root")
}

fn nested_folders(depth: Int) -> List<Text> { List.filled_by(depth, at => "d/".repeat(at + 1)) }

test "entries are in order of path, whatever order they're listed in" {
  tree = tree_of(["z", "lib/", "lib/b -> a", "lib/a", "app -> lib"])
  expect List.filled_by(tree.entries.size, id => tree.path(id).utf8_lossy())
    == ["", "app", "lib", "lib/a", "lib/b", "z"]
  expect tree.entries.map(entry => entry.kind)
    == [:folder, :link(copy "lib".bytes), :folder, :file, :link(copy "a".bytes), :file]
}

test "a linked directory isn't entered" {
  release = any_release()
  with Deployment = deployment_of(["up -> ..", "lib/"]) {
    _ = survey(release)
    expect Deployment.list.calls.map(call => call.args.path.utf8_lossy()) == ["", "lib"]
  }
}

test "a target that fills the buffer isn't trusted" {
  longest = "x".repeat(2048)
  expect last_kind(["a -> {longest}"]) == :link(copy longest.bytes)
  expect last_kind(["a -> {longest}{each("x", "/../..")}"]) == :unknown(:target_too_long)
}

test "a link or a folder whose path is too long is unknown" {
  folder = "{"d".repeat(2046)}/"
  ending = each("/", " -> b")
  expect last_kind([folder, "{folder}a{ending}"]) is :folder | :link(_)
  expect last_kind([folder, "{folder}aa{ending}"]) == :unknown(:path_too_long)
}

test "a folder that's too deep is unknown" {
  expect last_kind(nested_folders(256)) == :folder
  expect last_kind(nested_folders(each(257, 258))) == :unknown(:too_deep)
}

test "what can't be read is unknown, and the survey goes on" {
  denied = Kind.unknown(:unreadable("Permission denied"))
  expect tree_of(["!a/", "a/hidden -> ..", "!b -> c", "c"]).entries.map(entry => entry.kind)
    == [:folder, denied, denied, :file]
}

test "a survey fails if the folder itself can't be read" {
  expect tree_of(["!/"]) fails glue.LibraryError { message: "Permission denied" }
}

table SampleName | text: Str {
  plain          | "lib"
  hidden         | ".bin"
  dots           | "..."
  skipped        | "node_modules"
}

// Makes one entry, in one of the folders that were made before it.
data Creation { folder: u8, name: SampleName, file_type: FileType, is_denied: Bool }

test "the tree has just what can be reached on the disk" (creations: List<Creation>) {
  var folders: List<Text> = [""], closed = List<Text>(), lines = List<Text>()
  var made = Set<Text>(), expected = List<(Text, Kind)>()
  for creation in creations {
    path = "{folders[creation.folder % folders.size]}{creation.name.text}"
    if made.has(path) { continue }
    made.add(path)
    target = "../{made.size}"
    (line, kind) = match creation.file_type {
      :folder => ("{path}/", Kind.folder)
      :link => ("{path} -> {target}", Kind.link(copy target.bytes))
      :other => (path, Kind.file)
    }

    is_denied = creation.is_denied and kind is not :file
    lines.push(if is_denied { "!{line}" } else { line })
    if not closed.any(folder => path.starts_with(folder)) {
      expected.push(
        (path, if is_denied { :unknown(:unreadable("Permission denied")) } else { kind })
      )
    }

    if kind is :folder { folders.push(line) }
    if kind is :folder and is_denied { closed.push(line) }
  }

  tree = tree_of(lines)
  expect tree.entries.size == 1 + expected.size
  for (path, kind) in expected {
    var id = root
    for name in path.split('/') {
      id = tree.entries[id].children.get(name) else panic("{path} isn't in the tree")
    }

    expect tree.entries[id].kind == kind and tree.path(id) == path.bytes
  }
}
