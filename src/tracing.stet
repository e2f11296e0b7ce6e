// Follows a link through a Tree one component at a time, as the kernel would, but stops at the
// root.

part proofs/tracing

import ./destination { extended, tidied }
import ./meaning { End, Outcome, deeper_is_the_same, finishes, meaning, name_meaning, path_meaning }
import ./tree { Gap, Id, Target, Tree, root }

// Linux gives up after this many links too, so a longer chain wouldn't work once it's shipped.
pub const max_hops = 40

pub type WayOut =
  | steps_above_root(link: Id)  // This is the link whose target has the "..".
  | absolute_target

pub type Problem =
  | leaves(WayOut, destination: List<u8>)
  | comes_back_to(Id)
  | empty_target
  | missing(folder: Id, name: List<u8>)
  | not_a_folder(Id)
  | too_many_hops
  | unknown(Id, Gap)

pub type Verdict = outside | looping | dangling | unresolved

pub table verdict(problem: Problem) -> Verdict {
  :leaves(_, _)                                       => :outside
  :comes_back_to(_)                                   => :looping
  :empty_target or :missing(_, _) or :not_a_folder(_) => :dangling
  :too_many_hops or :unknown(_, _)                    => :unresolved
}

// Giving up says nothing about a link. `trace_entry` has the claims about the other problems.
claim verdict(:too_many_hops) is :unresolved

pub type Ending = arrives(Id) | stops(Problem)

// `hops` has each link that was followed, in order.
pub data Trace { hops: List<Id>, ending: Ending }

// Whether the tracer's ending says the same as the path's meaning.
pub spec fn matches(ending: Ending, end: End) -> Bool {
  match ending {
    :arrives(id) => end == :at(id)
    :stops(problem) => match verdict(problem) {
      :outside => problem is :leaves(_, destination) and end == :outside(destination)
      :looping => end is :unfinished
      :dangling => end is :nowhere
      :unresolved => end is :unknown
    }
  }
}

// Whether a trace's hops are the links that the path really goes through, in order. It has all of
// them, unless it stopped at the limit, or just before a link that it had already been through.
pub spec fn are_real_hops(hops: [Int], ending: Ending, real: [Int]) -> Bool {
  match ending {
    :stops(:too_many_hops) => hops.size == 40 and hops.is_prefix_of(real)
    :stops(:comes_back_to(link)) => hops.has(link) and (hops + [link]).is_prefix_of(real)
    else => hops == real
  }
}

// Works out where an entry leads. A file or a folder leads to itself.
pub fn trace_entry(tree: Tree, id: Id) -> Trace {
  // Every verdict and destination is right, unless the tracer says that it gave up.
  claim result.ending is :stops(:too_many_hops)
    or matches(result.ending, meaning(tree, id, max_hops).end)

  // It only gives up on a path that can't be finished in 40 hops.
  claim if result.ending is :stops(:too_many_hops) {
    every depth: Int {
      not finishes(tree, id, depth) or meaning(tree, id, depth).hops.size > 40
    }
  }

  // A path that has an end, however far away, is never called a loop.
  claim if result.ending is :stops(problem) and verdict(problem) is :looping {
    every depth: Int { not finishes(tree, id, depth) }
  }

  // A link that gets out, in however many hops, is outside or unresolved. So is whatever meets
  // something unknown.
  claim every depth: Int {
    if meaning(tree, id, depth).end is :outside(_) | :unknown {
      result.ending is :stops(problem) and verdict(problem) is :outside | :unresolved
    }
  }

  // A link that resolves in 40 hops always passes.
  claim every depth: Int {
    if meaning(tree, id, depth).end is :at(_) and meaning(tree, id, depth).hops.size <= 40 {
      result.ending is :arrives(_)
    }
  }

  // The hops are the links that were really followed. A shallower depth might not reach them all.
  claim every depth: Int {
    if depth > max_hops {
      are_real_hops(result.hops, result.ending, meaning(tree, id, depth).hops)
    }
  }

  var hops = List<Id>()
  end = resolve(tree, id, [], edit hops) catch problem {
    return Trace { hops, ending: :stops(problem) }
  }

  Trace { hops, ending: :arrives(end) }
}

// Returns the file or folder that an entry leads to. `pending` has the links that are waiting for
// that answer. Only meeting one of those is a loop: a link that has resolved may be used again.
fn resolve(tree: Tree, id: Id, pending: [Id], edit hops: List<Id>) -> Id {
  proved require hops.size <= max_hops
  proved require every waiting in pending { hops.has(waiting) }

  // Each pending link needs this entry, one level further in. So one that needs itself never ends.
  proved require every waiting in pending {
    every depth: Int {
      if finishes(tree, waiting, depth) { finishes(tree, id, depth - 1) }
    }
  }

  claim (old hops).is_prefix_of(hops) and hops.size <= max_hops
  claim if fails problem { fits_hops(problem, hops) }
  claim if succeeds {
    every depth: Int {
      explains_arrival(meaning(tree, id, depth), depth, result, hops[old hops.size..])
    }
  }

  claim if fails problem {
    every depth: Int {
      explains_problem(
        meaning(tree, id, depth),
        depth,
        problem,
        old hops.size,
        hops[old hops.size..],
      )
    }
  }

  entry = tree.entries[id]
  match entry.kind {
    :folder | :file => id
    :unknown(gap) => fail Problem.unknown(id, gap)
    :link(target) => {
      if pending.has(id) {
        prove every depth: Int { not finishes(tree, id, depth) } by {
          never_finishes(tree, id, depth)
        }

        fail Problem.comes_back_to(id)
      }

      if hops.size >= max_hops { fail Problem.too_many_hops }
      hops.push(id)
      if target.is_empty() { fail Problem.empty_target }
      if target[0] == '/' { fail Problem.leaves(:absolute_target, tidied(target)) }
      prove every depth: Int {
        if finishes(tree, id, depth - 1) { finishes(tree, id, depth) }
      } by {
        deeper_is_the_same(tree, id, depth - 1)
      }

      walk(tree, id, target, pending + [id], edit hops)
    }
  }
}

// Resolves each component before it reads the next, so ".." goes to the parent of where a linked
// directory really is, and doesn't just cancel the name before it.
fn walk(tree: Tree, link: Id, target: Target, pending: [Id], edit hops: List<Id>) -> Id {
  proved require hops.size <= max_hops
  proved require every waiting in pending { hops.has(waiting) }
  proved require every waiting in pending {
    every depth: Int {
      if finishes(tree, waiting, depth) {
        target_meaning(tree, link, target, depth - 1).end is not :unfinished
      }
    }
  }

  claim (old hops).is_prefix_of(hops) and hops.size <= max_hops
  claim if fails problem { fits_hops(problem, hops) }
  claim if succeeds {
    every depth: Int {
      explains_arrival(
        target_meaning(tree, link, target, depth),
        depth,
        result,
        hops[old hops.size..],
      )
    }
  }

  claim if fails problem {
    every depth: Int {
      explains_problem(
        target_meaning(tree, link, target, depth),
        depth,
        problem,
        old hops.size,
        hops[old hops.size..],
      )
    }
  }

  var here = tree.entries[link].parent, names = target.split('/')
  while names.next() is some(name) {
    invariant every depth: Int {
      continues(
        target_meaning(tree, link, target, depth),
        depth,
        hops[old hops.size..],
        path_meaning(tree, here, names.remaining(), depth),
      )
    }

    here = resolve(tree, step(tree, link, here, name), pending, edit hops) catch problem {
      :leaves(way_out, destination) = problem else fail problem
      fail Problem.leaves(way_out, extended(destination, names.list()))
    }
  }

  here
}

// Returns the entry that one component of a link's target names, which may be another link. A
// doubled or final slash gives an empty name.
fn step(tree: Tree, link: Id, here: Id, name: [u8]) -> Id {
  claim if succeeds { name_meaning(tree, here, name) == :at(result) }
  claim if fails problem {
    problem is not :too_many_hops | :comes_back_to(_)
      and matches(:stops(problem), name_meaning(tree, here, name))
  }

  entry = tree.entries[here]
  if entry.kind is not :folder { fail Problem.not_a_folder(here) }
  if name.is_empty() or name == "." { return here }
  if name == ".." {
    if here == root { fail Problem.leaves(:steps_above_root(link), name) }
    return entry.parent
  }

  entry.children.get(name) else fail Problem.missing(here, name)
}
