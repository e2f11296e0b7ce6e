import ./fake_deployment { tree_of }

fn first_finding(lines: [Text]) -> Text {
  tree = tree_of(lines)
  describe(tree, Audit.of(tree).findings[0])
}

fn first_reason(lines: [Text]) -> Text {
  finding = first_finding(lines)
  line = finding.lines().last_where(line => not line.starts_with("  it leads to "))
  line?.trim() else panic("a finding has a reason")
}

test "a finding shows each hop, and which target steps out" {
  expect first_finding(["a/", "a/key -> top/../key", "a/top -> .."]) == """
    outside: a/key
      1. a/key -> top/../key
      2. a/top -> ..
      a ".." in the target of a/key steps out of the deployment folder
      it leads to ../key

    """
}

test "an absolute target's finding ends with its destination, quoted as any path is" {
  expect first_finding(["a -> /my data//"]) == """
    outside: a
      1. a -> "/my data//"
      an absolute target names a place on the machine, not in what is shipped
      it leads to "/my data"

    """
}

test "a finding shows a link each time that it's followed, and in that order" {
  expect first_finding(["a -> c/b/c/gone", "b -> d", "c -> .", "d -> c"]) == """
    dangling: a
      1. a -> c/b/c/gone
      2. c -> .
      3. b -> d
      4. d -> c
      5. c -> .
      6. c -> .
      gone doesn't exist

    """
}

test "a chain that's cut off shows all forty hops" {
  links = List.filled_by(41, at => "{at} -> {at + 1}")
  hops = List.filled_by(40, at => "  {at + 1}. {links[at]}\n").join("")
  expect first_finding(links) == "unresolved: 0\n{hops}  this takes more than 40 hops\n"
}

test "a folder that can't be read is a finding with no hops" {
  expect first_finding(["!a/"]) == "unresolved: a\n  a can't be read: Permission denied\n"
}

test "the step out is blamed on the link whose target has it" {
  expect first_reason(["a -> b", "b -> c/..", "c -> ."]).starts_with(`a ".." in the target of b `)
}

test "no part of a finding has a raw name in it" {
  name = "x\npassed"
  link = each(
    "{name} -> ..",
    "{name} -> {name}",
    "a -> {name}",
    "a -> /{name}",
    "!{name}/",
    "!{name} -> .",
  )
  expect not first_finding([link]).contains(name)
  expect not first_finding(["a -> {name}/b", each(name, "{name}/")]).contains(name)
}

test "each problem has its reason" {
  expect first_reason(["a -> /etc"]).starts_with("an absolute target")
  expect first_reason(["a -> b", "b -> c", "c -> b"])
    == "this comes back to b, which isn't resolved yet"
  expect first_reason(["a -> "]) == "an empty target names nothing"
  expect first_reason(["a -> b/gone/x", "b -> lib", "lib/"]) == "lib/gone doesn't exist"
  expect first_reason(["a -> b/x", "b -> app", "app"]) == "app isn't a folder"
  expect first_reason(["a -> {"b/".repeat(40)}", "b -> ."]) == "this takes more than 40 hops"
  expect first_reason(["a -> {"x".repeat(2049)}"])
    == "a has a target of more than 2048 bytes, which may be cut short"
  expect first_reason(["{"x".repeat(2049)}/"]).ends_with("x has a path of more than 2048 bytes")
  expect first_reason(List.filled_by(257, at => "d/".repeat(at + 1)))
    .ends_with("/d is more than 256 folders deep")
}

test "the summary counts each verdict" {
  expect summary(Audit.of(tree_of([]))) == "passed: 0 sound links\n"
  expect summary(Audit.of(tree_of(["a -> b", "b", "c/"]))) == "passed: 1 sound link\n"
  expect summary(Audit.of(tree_of(["a -> ..", "b -> /", "c -> c", "d -> .", "!e/"])))
    == "FAILED: 2 outside, 1 looping, 0 dangling, 1 unresolved, and 1 sound link\n"
}

expect not_shown_line(0) == ""
expect not_shown_line(1) == "not shown: 1 finding\n"
expect not_shown_line(1497) == "not shown: 1,497 findings\n"
