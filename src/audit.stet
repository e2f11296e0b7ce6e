// Traces everything in a Tree, and keeps what should stop a release.

import ./tracing { Problem, trace_entry }
import ./tree { Id, Tree }

// A bad link, or an entry that couldn't be read and so may be one or hold one.
pub data Finding { id: Id, hops: List<Id>, problem: Problem }

pub data Audit { findings: List<Finding>, sound_links: Size }

pub fn Audit.of(tree: Tree) -> Audit {
  var findings = List<Finding>(), sound_links: Size = 0
  for id, entry in tree.entries {
    trace = trace_entry(tree, id)
    match trace.ending {
      :arrives(_) => if entry.kind is :link(_) { sound_links += 1 }
      :stops(problem) => findings.push(Finding { id, hops: trace.hops, problem })
    }
  }

  Audit { findings, sound_links }
}

pub fn Audit.passes(self) -> Bool { @findings.is_empty() }
