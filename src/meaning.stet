// What a link means, by the rules of POSIX path resolution. The claims about tracing refer to this.
//
// It's never run, and shares no code with the tracer. It has no hop limit and knows nothing of
// loops: it just expands links, `depth` levels deep. A link loops if no depth is enough.

import ./tree { Tree }

// A path that ends outside has a destination, which is what was left to follow at the boundary.
pub spec type End = at(Int) | outside(List<u8>) | nowhere | unknown | unfinished

// `hops` has the links that were expanded on the way, in order.
pub spec data Outcome { end: End, hops: List<Int> = [] }

pub spec fn meaning(tree: Tree, id: Int, depth: Int) -> Outcome {
  decreases (max(depth, 0), 0)

  entry = tree.entries.get(id) else return Outcome { end: :unknown }
  match entry.kind {
    :folder | :file => Outcome { end: :at(id) }
    :unknown(_) => Outcome { end: :unknown }
    :link(target) => {
      if depth <= 0 { return Outcome { end: :unfinished } }
      if target.size == 0 { return Outcome { end: :nowhere, hops: [id] } }
      if target[0] == '/' {
        return Outcome { end: :outside(spelling(target)), hops: [id] }
      }

      inner = path_meaning(tree, entry.parent, target.parts('/'), depth - 1)
      Outcome { end: inner.end, hops: [id] + inner.hops }
    }
  }
}

pub spec fn path_meaning(tree: Tree, start: Int, names: [[u8]], depth: Int) -> Outcome {
  decreases (max(depth, 0), names.size + 1)

  if names.size == 0 { return Outcome { end: :at(start) } }
  named = name_meaning(tree, start, names[0])
  :at(id) = named else return Outcome { end: cut_off(named, names[1..]) }
  first = meaning(tree, id, depth)
  :at(next) = first.end
    else return Outcome { end: cut_off(first.end, names[1..]), hops: first.hops }

  rest = path_meaning(tree, next, names[1..], depth)
  Outcome { end: rest.end, hops: first.hops + rest.hops }
}

pub spec fn name_meaning(tree: Tree, folder: Int, name: [u8]) -> End {
  entry = tree.entries.get(folder) else return :unknown
  if entry.kind is not :folder { return :nowhere }
  if name == "" or name == "." { return :at(folder) }
  if name == ".." {
    return if folder == 0 { :outside(['.', '.']) } else { :at(entry.parent) }
  }

  if entry.children.get(name) is some(child) { :at(child) } else { :nowhere }
}

// How a path ends if it stops with these names still waiting.
pub spec fn cut_off(end: End, waiting: [[u8]]) -> End {
  if end is :outside(destination) { :outside(followed_by(destination, waiting)) } else { end }
}

// A path without its "." and empty names.
pub spec fn spelling(path: [u8]) -> [u8] {
  followed_by(if path.size > 0 and path[0] == '/' { ['/'] } else { [] }, path.parts('/'))
}

pub spec fn followed_by(path: [u8], names: [[u8]]) -> [u8] {
  if names.size == 0 { return path }
  front = followed_by(path, names[..names.size - 1])
  last = names[names.size - 1]
  if last == "" or last == "." { return front }
  if front == "" or front == "/" { front + last } else { front + ['/'] + last }
}

pub spec fn finishes(tree: Tree, id: Int, depth: Int) -> Bool {
  meaning(tree, id, depth).end is not :unfinished
}

// Once a depth is enough, going deeper changes nothing.
pub proof fn deeper_is_the_same(tree: Tree, id: Int, depth: Int) {
  decreases (max(depth, 0), 0)
  claim if finishes(tree, id, depth) { meaning(tree, id, depth + 1) == meaning(tree, id, depth) }

  if depth > 0 and tree.entries.get(id) is some(entry) and entry.kind is :link(target) {
    deeper_path_is_the_same(tree, entry.parent, target.parts('/'), depth - 1)
  }
}

pub proof fn deeper_path_is_the_same(tree: Tree, start: Int, names: [[u8]], depth: Int) {
  decreases (max(depth, 0), names.size + 1)
  claim if path_meaning(tree, start, names, depth).end is not :unfinished {
    path_meaning(tree, start, names, depth + 1) == path_meaning(tree, start, names, depth)
  }

  if names.size > 0 and name_meaning(tree, start, names[0]) is :at(id) {
    // The first name leads to the same place at both depths, so the rest starts from there.
    deeper_is_the_same(tree, id, depth)
    if meaning(tree, id, depth).end is :at(next) {
      deeper_path_is_the_same(tree, next, names[1..], depth)
    }
  }
}
