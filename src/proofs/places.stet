// Ties the tree of names to the places that it was made from, and shows that `covers` is safe.
part of places

spec fn is_index(all: [Place], nodes: [Node], routes: [List<Size>]) -> Bool {
  nodes.size > 0
    and nodes[0].names.size == 0
    and routes.size == all.size
    and (every node in nodes {
      every name, child in node.children {
        child < nodes.size and nodes[child].names == node.names + [name]
      }
    })
    and (every node in nodes {
      if node.place is some(at) { at < all.size and all[at].parts('/') == node.names }
    })
    and every at, place in all {
      is_route(nodes, place.parts('/'), routes[at])
        and nodes[routes[at][place.parts('/').size]].place == at
    }
}

// Whether these are the nodes that the names go through, from the top.
spec fn is_route(nodes: [Node], names: [[u8]], route: [Size]) -> Bool {
  route.size == names.size + 1
    and route[0] == 0
    and (every node in route { node < nodes.size })
    and every at, name in names { nodes[route[at]].children.get(name) == route[at + 1] }
}

// Where some names lead from a folder, on a disk with no links. A folder is its names from "/".
spec fn reached(folder: [[u8]], names: [[u8]]) -> [[u8]] {
  if names.size == 0 { return folder }
  here = reached(folder, names[..names.size - 1])
  last = names[names.size - 1]
  if last == ".." { return here[..max(here.size - 1, 0)] }
  if last == "" or last == "." { here } else { here + [last] }
}

// Wherever the release is shipped to, a covered destination really ends at or below its place.
pub proof fn never_climbs_out(folder: [[u8]], place: [u8], destination: [u8]) {
  require covers(place, destination)
  claim reached(folder, place.parts('/')).is_prefix_of(reached(folder, destination.parts('/')))

  stays_below(folder, place.parts('/'), destination.parts('/'))
}

proof fn stays_below(folder: [[u8]], own: [[u8]], names: [[u8]]) {
  require leads_down(own, names)
  decreases names.size
  claim reached(folder, own).is_prefix_of(reached(folder, names))

  if names.size > own.size { stays_below(folder, own, names[..names.size - 1]) }
}
