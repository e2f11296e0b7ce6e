// Traces everything in a Tree, and keeps what should stop a release.

import ./meaning { meaning }
import ./tracing { Problem, Trace, max_hops, trace_entry }
import ./tree { Id, Tree }

// A bad link, or an entry that couldn't be read and so may be one or hold one.
pub data Finding { id: Id, hops: List<Id>, problem: Problem }

pub data Audit { findings: List<Finding>, sound_links: Size }

// Whether every entry is known, and leads to a file or a folder in 40 hops without ever leaving the
// root.
pub spec fn is_self_contained(tree: Tree) -> Bool {
  every id in 0..tree.entries.size {
    meaning(tree, id, max_hops).end is :at(_) and meaning(tree, id, max_hops).hops.size <= 40
  }
}

pub fn Audit.of(tree: Tree) -> Audit {
  claim result.passes() == is_self_contained(tree)

  // The findings are exactly the traces that stop short.
  claim every id in 0..tree.entries.size {
    trace_entry(tree, id).ending is :arrives(_)
      or any finding in result.findings { finding.id == id }
  }

  claim every finding in result.findings {
    trace_entry(tree, finding.id) == Trace { hops: finding.hops, ending: :stops(finding.problem) }
  }

  // Nothing is reported twice.
  claim every at in 1..result.findings.size { result.findings[at - 1].id < result.findings[at].id }

  var findings = List<Finding>(), sound_links: Size = 0
  for id, entry in tree.entries {
    trace = trace_entry(tree, id)
    match trace.ending {
      :arrives(_) => if entry.kind is :link(_) { sound_links += 1 }
      :stops(problem) => findings.push(Finding { id, hops: trace.hops, problem })
    }
  }

  Audit { findings, sound_links }
}

pub fn Audit.passes(self) -> Bool { @findings.is_empty() }
