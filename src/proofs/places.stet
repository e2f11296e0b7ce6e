// Terms that tie the tree of names to the places that it was made from.
part of places

spec fn is_index(all: [Place], nodes: [Node], routes: [List<Size>]) -> Bool {
  nodes.size > 0
    and nodes[0].names.size == 0
    and routes.size == all.size
    and (every node in nodes {
      every name, child in node.children {
        child < nodes.size and nodes[child].names == node.names + [name]
      }
    })
    and (every node in nodes {
      if node.place is some(at) { at < all.size and all[at].parts('/') == node.names }
    })
    and every at, place in all {
      is_route(nodes, place.parts('/'), routes[at])
        and nodes[routes[at][place.parts('/').size]].place == at
    }
}

// Whether these are the nodes that the names go through, from the top.
spec fn is_route(nodes: [Node], names: [[u8]], route: [Size]) -> Bool {
  route.size == names.size + 1
    and route[0] == 0
    and (every node in route { node < nodes.size })
    and every at, name in names { nodes[route[at]].children.get(name) == route[at + 1] }
}
