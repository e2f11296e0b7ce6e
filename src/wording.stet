// Words each line of the report for the release engineer.

import ./audit { Allowed, Audit, Finding }
import ./quoting { quoted }
import ./tracing { Problem, Verdict, WayOut, max_hops, verdict }
import ./tree { Gap, Id, Tree, child_path, max_folder_depth, max_path_bytes }

// Returns the verdict, a line for each hop and then the reason, each ending in a newline.
pub fn describe(tree: Tree, finding: Finding) -> Text {
  // No hop is left out, and they're in order.
  claim result.bytes
    == heading(tree, finding).bytes
      + range_list(0, finding.hops.size)
        .flat_map(index => hop_line(tree, index + 1, finding.hops[index]).bytes)
      + "  {reason(tree, finding.problem)}\n".bytes

  var text = heading(tree, finding)
  for index, hop in finding.hops { text.add(hop_line(tree, index + 1, hop)) }

  text + "  {reason(tree, finding.problem)}\n"
}

pub fn summary(audit: Audit, counts_allowed: Bool = false) -> Text {
  sound = audit.sound_links.with_noun("sound link", "sound links")
  allowed = if counts_allowed { ", {audit.allowed.size.with_commas()} allowed" } else { "" }
  if audit.passes() { return "passed: {sound}{allowed}\n" }

  counts = Verdict.all.map(each_verdict => {
    count = audit.findings.count(finding => verdict(finding.problem) == each_verdict)
    "{count.with_commas()} {each_verdict}"
  })

  "FAILED: {counts.join(", ")}{allowed}, and {sound}\n"
}

pub fn allowed_line(tree: Tree, link: Allowed) -> Text {
  "allowed: {quoted_path(tree, link.id)} leads to {quoted(link.destination)}\n"
}

pub fn unused_line(place: [u8]) -> Text { "unused: {quoted(place)}\n" }

pub fn separator(audit: Audit) -> Text {
  if audit.allowed.is_empty() and audit.unused.is_empty() { "" } else { "\n" }
}

pub fn not_shown_line(count: Size) -> Text {
  // Findings are never left out in silence.
  claim result.is_empty() == (count == 0)

  if count == 0 { "" } else { "not shown: {count.with_noun("finding")}\n" }
}

fn heading(tree: Tree, finding: Finding) -> Text {
  "{verdict(finding.problem)}: {quoted_path(tree, finding.id)}\n"
}

fn hop_line(tree: Tree, number: Int, hop: Id) -> Text {
  :link(target) = tree.entries[hop].kind else panic("only a link is a hop")
  "  {number}. {quoted_path(tree, hop)} -> {quoted(target)}\n"
}

fn reason(tree: Tree, problem: Problem) -> Text {
  match problem {
    :leaves(way_out, destination) =>
      "{way_out_reason(tree, way_out)}\n  it leads to {quoted(destination)}"
    :comes_back_to(link) => "this comes back to {quoted_path(tree, link)}, which isn't resolved yet"
    :empty_target => "an empty target names nothing"
    :missing(folder, name) => "{quoted(child_path(tree.path(folder), name))} doesn't exist"
    :not_a_folder(id) => "{quoted_path(tree, id)} isn't a folder"
    :too_many_hops => "this takes more than {max_hops} hops"
    :unknown(id, gap) => "{quoted_path(tree, id)} {gap_reason(gap)}"
  }
}

fn way_out_reason(tree: Tree, way_out: WayOut) -> Text {
  match way_out {
    :steps_above_root(link) =>
      "a \"..\" in the target of {quoted_path(tree, link)} steps out of the deployment folder"
    :absolute_target => "an absolute target names a place on the machine, not in what is shipped"
  }
}

fn gap_reason(gap: Gap) -> Text {
  match gap {
    :too_deep => "is more than {max_folder_depth} folders deep"
    :path_too_long => "has a path of more than {max_path_bytes} bytes"
    :target_too_long => "has a target of more than {max_path_bytes} bytes, which may be cut short"
    :unreadable(message) => "can't be read: {message}"
  }
}

fn quoted_path(tree: Tree, id: Id) -> Text { quoted(tree.path(id)) }
