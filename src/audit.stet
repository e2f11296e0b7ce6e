// Traces everything in a Tree, and keeps what should stop a release and what was allowed to leave.

import ./meaning { meaning }
import ./places { Place, Places, covers }
import ./tracing { Problem, Trace, max_hops, trace_entry, verdict }
import ./tree { Id, Tree }

// A bad link, or an entry that couldn't be read and so may be one or hold one.
pub data Finding { id: Id, hops: List<Id>, problem: Problem }

// A link that leaves the folder for one of the places.
pub data Allowed { id: Id, destination: List<u8> }

pub data Audit {
  findings: List<Finding>,
  allowed: List<Allowed>,
  unused: List<Place>,
  sound_links: Size,
}

pub spec fn is_shippable(tree: Tree, given: [Place]) -> Bool {
  every id in 0..tree.entries.size { may_ship(tree, id, given) }
}

// Whether an entry is known, and in 40 hops leads either to a file or a folder without ever leaving
// the root, or out of it to a destination that a place covers.
spec fn may_ship(tree: Tree, id: Int, given: [Place]) -> Bool {
  outcome = meaning(tree, id, max_hops)
  outcome.hops.size <= 40 and match outcome.end {
    :at(_) => true
    :outside(destination) => is_covered(destination, given)
    else => false
  }
}

spec fn is_used(place: [u8], allowed: [Allowed]) -> Bool {
  any link in allowed { covers(place, link.destination) }
}

spec fn is_covered(destination: [u8], given: [Place]) -> Bool {
  any place in given { covers(place, destination) }
}

pub fn Audit.of(tree: Tree, given: [Place] = []) -> Audit {
  claim result.passes() == is_shippable(tree, given)

  // Each trace that stops short is a finding or is allowed, and nothing else is.
  claim every id in 0..tree.entries.size {
    trace_entry(tree, id).ending is :arrives(_)
      or (any finding in result.findings { finding.id == id })
      or any link in result.allowed { link.id == id }
  }

  claim every finding in result.findings {
    trace_entry(tree, finding.id) == Trace { hops: finding.hops, ending: :stops(finding.problem) }
  }

  // Whatever gets out, or meets something unknown, is allowed, outside or unresolved.
  claim every id in 0..tree.entries.size {
    every depth: Int {
      if meaning(tree, id, depth).end is :outside(_) | :unknown {
        (any link in result.allowed { link.id == id }) or any finding in result.findings {
          finding.id == id and verdict(finding.problem) is :outside | :unresolved
        }
      }
    }
  }

  // A link is allowed exactly when it leaves for a destination that a place covers.
  claim every link in result.allowed {
    meaning(tree, link.id, max_hops).end == :outside(link.destination)
      and trace_entry(tree, link.id).ending is :stops(:leaves(_, _))
      and is_covered(link.destination, given)
  }

  claim every finding in result.findings {
    if finding.problem is :leaves(_, destination) { not is_covered(destination, given) }
  }

  // The unused places are the given ones that cover no allowed link.
  claim every place in result.unused { given.has(place) and not is_used(place, result.allowed) }
  claim every place in given { is_used(place, result.allowed) or result.unused.has(place) }

  // Nothing is reported twice.
  claim every at in 1..result.findings.size { result.findings[at - 1].id < result.findings[at].id }
  claim every at in 1..result.allowed.size { result.allowed[at - 1].id < result.allowed[at].id }

  places = Places.of(given)
  var findings = List<Finding>(), allowed = List<Allowed>(), sound_links: Size = 0
  for id, entry in tree.entries {
    invariant findings.is_empty() == every done in 0..id { may_ship(tree, done, given) }

    trace = trace_entry(tree, id)
    match trace.ending {
      :arrives(_) => if entry.kind is :link(_) { sound_links += 1 }
      :stops(:leaves(_, destination)) if allows(places, destination) =>
        allowed.push(Allowed { id, destination })
      :stops(problem) => findings.push(Finding { id, hops: trace.hops, problem })
    }
  }

  unused = unused_places(places, allowed)
  Audit { findings, allowed, unused, sound_links }
}

fn allows(places: Places, destination: [u8]) -> Bool {
  claim result == is_covered(destination, places.all)

  not places.covering(destination).is_empty()
}

// Returns them in byte order.
fn unused_places(places: Places, allowed: [Allowed]) -> List<Place> {
  claim every place in result { places.all.has(place) and not is_used(place, allowed) }
  claim every place in places.all { is_used(place, allowed) or result.has(place) }

  var used = Set<Size>()
  for done, link in allowed {
    invariant every at, place in places.all { used.has(at) == is_used(place, allowed[..done]) }

    used.extend(places.covering(link.destination))
  }

  var unused = List<Place>()
  for at, place in places.all {
    if not used.has(at) { unused.push(place) }
  }

  unused.sorted()
}

pub fn Audit.passes(self) -> Bool { @findings.is_empty() }
