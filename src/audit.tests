import ./fake_deployment { tree_of }
import ./places { parse_place }
import ./tracing { verdict }

// Returns what became of each link that isn't sound, and then the unused places.
fn audited(lines: [Text], given: [Text]) -> Text {
  tree = tree_of(lines)
  audit = Audit.of(tree, given.map(written => parse_place(written) else panic("it's a place")))
  allowed = audit.allowed.map(link => "allowed {tree.path(link.id).utf8_lossy()}")
  bad = audit.findings.map(found => "{verdict(found.problem)} {tree.path(found.id).utf8_lossy()}")
  (allowed + bad + audit.unused.map(place => "unused {place.utf8_lossy()}")).join(", ")
}

test "each link is judged by its own destination" {
  expect audited(["log -> up/log", "up -> .."], ["../log"]) == "allowed log, outside up"
  expect audited(["key -> log/../key", "log -> ../log"], ["../log"]) == "allowed log, outside key"
}

test "a link can't climb out of a place by a target that's waiting further off" {
  expect audited(["a -> b/..", "b -> c/", "c -> /opt"], ["/opt"])
    == "allowed b, allowed c, outside a"
}

test "a waiting target can carry on the run of steps up" {
  expect audited(["a -> up/../log", "up -> .."], ["../log", "../../log"])
    == "allowed a, outside up, unused ../log"
}

test "nothing looping, dangling or unresolved is allowed" {
  lines = [
    "a -> a/../../log",
    "b -> gone/../../log",
    "!c -> ../log",
    "d -> {"e/".repeat(40)}../log",
  ]
  expect audited(lines + ["e -> ."], ["../log"])
    == "looping a, dangling b, unresolved c, unresolved d, unused ../log"
}

test "every place that covers a link is used, and one that's climbed out of isn't" {
  expect audited(["a -> /opt/a/b"], ["/opt/a/b", "/opt", "/opt/a/b/c"])
    == "allowed a, unused /opt/a/b/c"
  expect audited(["a -> /opt/../etc"], ["/opt", "/etc"]) == "outside a, unused /etc, unused /opt"
}

test "unused places are distinct, and in the byte order of their whole paths" {
  expect audited([], ["/a/b", "/a-b", "/é", "/a/b/", "/B", "../a", "/a"])
    == "unused ../a, unused /B, unused /a, unused /a-b, unused /a/b, unused /é"
}
