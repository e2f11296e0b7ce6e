import ./fake_deployment { tree_of }

// Traces the link named "start", and returns its hops and then its verdict or where it arrives.
fn traced(lines: [Text]) -> Text {
  tree = tree_of(lines)
  start = tree.entries[root].children.get("start") else panic("each case has a start")
  trace = trace_entry(tree, start)
  hops = trace.hops.map(id => tree.path(id).utf8_lossy()).join(" ")
  match trace.ending {
    :arrives(end) => "{hops} = /{tree.path(end).utf8_lossy()}"
    :stops(problem) => "{hops}: {verdict(problem)}"
  }
}

fn destination_of(lines: [Text]) -> Text {
  tree = tree_of(lines)
  start = tree.entries[root].children.get("start") else panic("each case has a start")
  :stops(:leaves(_, destination)) = trace_entry(tree, start).ending else panic("each case leaves")
  destination.utf8_lossy()
}

// This many links in a row, the first being "start" and the last pointing at `end`.
fn chain(links: Int, end: Str) -> List<Text> {
  List.filled_by(links, at => {
    name = if at == 0 { "start" } else { "{at}" }
    if at == links - 1 { "{name} -> {end}" } else { "{name} -> {at + 1}" }
  })
}

test "a sound link arrives where the kernel would" {
  expect traced(["start -> app", "app"]) == "start = /app"
  expect traced(["start -> ."]) == "start = /"
  expect traced(["start -> ./lib//../lib/", "lib/"]) == "start = /lib"
  expect traced(["start -> lib/so", "lib/", "lib/so -> so.1", "lib/so.1"])
    == "start lib/so = /lib/so.1"
  expect traced(["start -> ...", "..."]) == "start = /..."
}

test "a step above the root is outside, even if the path would come back" {
  expect traced(["start -> {each("..", "../release/app", "lib/../..")}", "lib/", "app"])
    == "start: outside"
}

test "an absolute target is outside" {
  expect traced(["start -> etc/app", "etc -> {each("/", "/app")}", "app"]) == "start etc: outside"
}

test "a step up from a linked directory goes to its real parent" {
  // As text, this target is just a/app.
  expect traced(["start -> a/top/../app", "a/", "a/top -> ..", "a/app"]) == "start a/top: outside"

  // As text, this one leaves the folder.
  expect traced(["start -> deep/../../app", "deep -> a/b", "a/", "a/b/", "app"])
    == "start deep = /app"
}

test "a destination begins at the way out, and cancels nothing" {
  expect destination_of(["start -> lib/../../a/./b//", "lib/"]) == "../a/b"
  expect destination_of(["start -> ../../a/../b/.."]) == "../../a/../b/.."
  expect destination_of(["start -> lib/up", "lib/", "lib/up -> ../.."]) == ".."
  expect destination_of(["start -> //opt/./../etc/"]) == "/opt/../etc"
  expect destination_of(["start -> /."]) == "/"
}

test "a destination goes on with each target that was waiting, innermost first" {
  expect destination_of(["start -> a/4/5", "a -> b/./3/", "b -> ../1/2"]) == "../1/2/3/4/5"
  expect destination_of(["start -> a/../key", "a -> ../log/"]) == "../log/../key"
  expect destination_of(["start -> a/opt", "a -> /"]) == "/opt"

  // A link that has resolved isn't waiting, and names past the boundary aren't looked up.
  expect destination_of(["start -> here/a/here/start", "here -> .", "a -> .."]) == "../here/start"
}

test "a link that needs its own answer loops" {
  expect traced(["start -> {each("start", "start/more", "./start/..")}"]) == "start: looping"
  expect traced(["start -> a", "a -> b", "b -> a"]) == "start a b: looping"
}

test "going through one link twice isn't a loop" {
  expect traced(["start -> here/here/app", "here -> .", "app"]) == "start here here = /app"
  expect traced(["start -> a/../b", "a -> lib", "b -> a", "lib/"]) == "start a b a = /lib"
  expect traced(["start -> here/here/gone", "here -> ."]) == "start here here: dangling"
}

test "a link dangles if a name is missing, or a file is used as a folder" {
  target = each("gone", "gone/../app", "App", "app/", "app/.", "app/..", "app/x", "")
  expect traced(["start -> {target}", "app"]) == "start: dangling"
}

test "forty hops are followed, and no more" {
  expect traced(chain(40, "app") + ["app"]).ends_with(" 39 = /app")
  expect traced(chain(40, "..")).ends_with(" 39: outside")
  expect traced(chain(40, "start")).ends_with(" 39: looping")
  expect traced(chain(41, each("app", "..", "start")) + ["app"]).ends_with(" 39: unresolved")
}

test "links that double at each level are cut off, and aren't a loop" {
  levels = List.filled_by(30, at => "{at} -> {at + 1}/{at + 1}")
  expect traced(levels + ["start -> 0", "30 -> ."]).ends_with(": unresolved")
}

test "a link is unresolved if it meets something unknown" {
  expect traced(["start -> {each("a", "a/app", "a/..", "b")}", "!a/", "a/app", "!b -> ."])
    == "start: unresolved"
}
