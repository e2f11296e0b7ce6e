// Terms and lemmas that tie the tracer's progress to a path's meaning.
part of tracing

spec fn target_meaning(tree: Tree, link: Id, target: [u8], depth: Int) -> Outcome {
  entry = tree.entries.get(link) else return Outcome { end: :unknown }
  path_meaning(tree, entry.parent, target.parts('/'), depth)
}

// Expanding `depth` levels deep is sure to be enough only for that many hops.
spec fn is_too_shallow(outcome: Outcome, depth: Int, hops: Int) -> Bool {
  outcome.end is :unfinished and depth < hops
}

spec fn explains_arrival(outcome: Outcome, depth: Int, end: Id, hops: [Int]) -> Bool {
  is_too_shallow(outcome, depth, hops.size) or outcome == Outcome { end: :at(end), hops }
}

spec fn explains_problem(
  outcome: Outcome,
  depth: Int,
  problem: Problem,
  hops_before: Int,
  hops: [Int],
) -> Bool {
  match problem {
    :too_many_hops => (outcome.end is :unfinished or hops_before + outcome.hops.size > max_hops)
      and (depth < hops.size or hops.is_prefix_of(outcome.hops))
    :comes_back_to(link) => outcome.end is :unfinished
      and (depth <= hops.size or (hops + [link]).is_prefix_of(outcome.hops))
    else => is_too_shallow(outcome, depth, hops.size)
      or (matches(:stops(problem), outcome.end) and outcome.hops == hops)
  }
}

// What a problem says about all the hops so far.
spec fn fits_hops(problem: Problem, hops: [Int]) -> Bool {
  match problem {
    :too_many_hops => hops.size == max_hops
    :comes_back_to(link) => hops.has(link)
    else => true
  }
}

// Whether the whole of a path means the same as the hops so far followed by the rest of it.
spec fn continues(whole: Outcome, depth: Int, hops: [Int], rest: Outcome) -> Bool {
  is_too_shallow(whole, depth, hops.size)
    or whole == Outcome { end: rest.end, hops: hops + rest.hops }
}

// A link that could only finish if it had already finished one level earlier never does.
proof fn never_finishes(tree: Tree, link: Id, depth: Int) {
  require link < tree.entries.size and tree.entries[link].kind is :link(_)
  require every level: Int {
    if finishes(tree, link, level) { finishes(tree, link, level - 1) }
  }

  require depth <= Int.max_value()
  decreases max(depth, 0)
  claim not finishes(tree, link, depth)

  if depth > 0 { never_finishes(tree, link, depth - 1) }
}
