// Follows a link through a Tree one component at a time, as the kernel would, but stops at the
// root.

import ./tree { Gap, Id, Target, Tree, root }

// Linux gives up after this many links too, so a longer chain wouldn't work once it's shipped.
pub const max_hops = 40

pub type Problem =
  | steps_above_root(link: Id)  // This is the link whose target has the "..".
  | absolute_target
  | comes_back_to(Id)
  | empty_target
  | missing(folder: Id, name: List<u8>)
  | not_a_folder(Id)
  | too_many_hops
  | unknown(Id, Gap)

pub type Verdict = outside | looping | dangling | unresolved

pub table verdict(problem: Problem) -> Verdict {
  :steps_above_root(_) or :absolute_target            => :outside
  :comes_back_to(_)                                   => :looping
  :empty_target or :missing(_, _) or :not_a_folder(_) => :dangling
  :too_many_hops or :unknown(_, _)                    => :unresolved
}

pub type Ending = arrives(Id) | stops(Problem)

// `hops` has each link that was followed, in order.
pub data Trace { hops: List<Id>, ending: Ending }

// Works out where an entry leads. A file or a folder leads to itself.
pub fn trace_entry(tree: Tree, id: Id) -> Trace {
  var hops = List<Id>()
  end = resolve(tree, id, [], edit hops) catch problem {
    return Trace { hops, ending: :stops(problem) }
  }

  Trace { hops, ending: :arrives(end) }
}

// Returns the file or folder that an entry leads to. `pending` has the links that are waiting for
// that answer. Only meeting one of those is a loop: a link that has resolved may be used again.
fn resolve(tree: Tree, id: Id, pending: [Id], edit hops: List<Id>) -> Id {
  entry = tree.entries[id]
  match entry.kind {
    :folder | :file => id
    :unknown(gap) => fail Problem.unknown(id, gap)
    :link(target) => {
      if pending.has(id) { fail Problem.comes_back_to(id) }
      if hops.size >= max_hops { fail Problem.too_many_hops }
      hops.push(id)
      if target.is_empty() { fail Problem.empty_target }
      if target[0] == '/' { fail Problem.absolute_target }
      walk(tree, id, target, pending + [id], edit hops)
    }
  }
}

// Resolves each component before it reads the next, so ".." goes to the parent of where a linked
// directory really is, and doesn't just cancel the name before it.
fn walk(tree: Tree, link: Id, target: Target, pending: [Id], edit hops: List<Id>) -> Id {
  var here = tree.entries[link].parent
  for name in target.split('/') {
    here = resolve(tree, step(tree, link, here, name), pending, edit hops)
  }

  here
}

// Returns the entry that one component of a link's target names, which may be another link. A
// doubled or final slash gives an empty name.
fn step(tree: Tree, link: Id, here: Id, name: [u8]) -> Id {
  entry = tree.entries[here]
  if entry.kind is not :folder { fail Problem.not_a_folder(here) }
  if name.is_empty() or name == "." { return here }
  if name == ".." {
    if here == root { fail Problem.steps_above_root(link) }
    return entry.parent
  }

  entry.children.get(name) else fail Problem.missing(here, name)
}
