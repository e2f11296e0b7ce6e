// Prints the report on an audit, one part after another.

import io
import ./audit { Allowed, Audit, Finding }
import ./places { Place }
import ./selection { positions_to_show }
import ./tree { Tree }
import ./wording { allowed_line, describe, not_shown_line, separator, summary, unused_line }

pub fn print(tree: Tree, audit: Audit, counts_allowed: Bool, max_findings: Size?) fails io.Error {
  claim if fails { io.with_stdout failed _ }

  // The findings that the limit leaves out are counted. It changes nothing else, so the last line
  // is about the whole audit.
  claim if succeeds {
    positions = positions_to_show(audit.findings, max_findings)
    io.printed()
      == audit.allowed.flat_map(link => allowed_line(tree, link).bytes)
        + audit.unused.flat_map(place => unused_line(place).bytes)
        + separator(audit).bytes
        + positions.flat_map(at => "{describe(tree, audit.findings[at])}\n".bytes)
        + not_shown_line(audit.findings.size - positions.size).bytes
        + summary(audit, counts_allowed).bytes
  }

  positions = positions_to_show(audit.findings, max_findings)
  print_allowed(tree, audit.allowed)
  print_unused(audit.unused)
  io.with_stdout(add => add(separator(audit)))
  print_findings(tree, audit.findings, positions)
  io.with_stdout(add => add(not_shown_line(audit.findings.size - positions.size)))
  io.with_stdout(add => add(summary(audit, counts_allowed)))
}

// Each list has a function of its own, which lets the prover follow its loop.
fn print_allowed(tree: Tree, allowed: [Allowed]) fails io.Error {
  claim if succeeds {
    io.printed() == allowed.flat_map(link => allowed_line(tree, link).bytes)
  }

  io.with_stdout(add => for link in allowed { add(allowed_line(tree, link)) })
}

fn print_unused(unused: [Place]) fails io.Error {
  claim if succeeds {
    io.printed() == unused.flat_map(place => unused_line(place).bytes)
  }

  io.with_stdout(add => for place in unused { add(unused_line(place)) })
}

fn print_findings(tree: Tree, findings: [Finding], positions: [Size]) fails io.Error {
  proved require every at in positions { at < findings.size }
  claim if succeeds {
    io.printed() == positions.flat_map(at => "{describe(tree, findings[at])}\n".bytes)
  }

  io.with_stdout(add => for at in positions { add("{describe(tree, findings[at])}\n") })
}
