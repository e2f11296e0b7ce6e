// Chooses the findings that the report shows under --max-findings.

import ./audit { Audit, Finding }
import ./meaning { meaning }
import ./places { Place }
import ./tracing { verdict }
import ./tree { Id, Tree }

pub fn positions_to_show(findings: [Finding], max_findings: Size?) -> List<Size> {
  // It has the first N, and each later one that's outside or unresolved, once each and in order.
  claim every at, finding in findings {
    result.has(at)
      == (at < (max_findings else findings.size)
        or verdict(finding.problem) is :outside | :unresolved)
  }

  claim result.size <= findings.size and every at in result { at < findings.size }
  claim every index in 1..result.size { result[index - 1] < result[index] }

  limit = max_findings else findings.size
  var positions = List<Size>()
  for at, finding in findings {
    if at < limit or verdict(finding.problem) is :outside | :unresolved { positions.push(at) }
  }

  positions
}

// Every link that leaves is in the report, allowed or not, whatever the options are. So is every
// entry that's unresolved, since it could hide one.
pub proof fn no_way_out_is_hidden(
  tree: Tree,
  given: [Place],
  max_findings: Size?,
  id: Id,
  depth: Int,
) {
  require id < tree.entries.size
  claim if Audit.of(tree, given) returns audit {
    if may_leave(tree, id, depth) or is_unresolved(audit, id) { is_named(audit, max_findings, id) }
  }
}

// Whether an entry gets out, or meets something unknown, by the rules and not by its verdict.
spec fn may_leave(tree: Tree, id: Id, depth: Int) -> Bool {
  meaning(tree, id, depth).end is :outside(_) | :unknown
}

spec fn is_unresolved(audit: Audit, id: Id) -> Bool {
  any finding in audit.findings { finding.id == id and verdict(finding.problem) is :unresolved }
}

// Whether the report has the entry, as an allowed link or as a finding that's shown.
spec fn is_named(audit: Audit, max_findings: Size?, id: Id) -> Bool {
  (any link in audit.allowed { link.id == id })
    or any at in positions_to_show(audit.findings, max_findings) { audit.findings[at].id == id }
}
