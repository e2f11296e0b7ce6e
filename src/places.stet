// The places outside the deployment folder that links may lead to.

part proofs/places

import ./destination { tidied }

pub type Place = List<u8> where is_place(it)

// Whether a path begins with "/" or a run of "..", and then only goes down, by at least one name.
fn is_place(path: [u8]) -> Bool {
  names = path.split('/').list()
  start = if path.starts_with("/") { 1 } else { names.find_where(name => name != "..") else 0 }
  0 < start < names.size and names[start..].all(name => name != "" and name != "." and name != "..")
}

pub fn parse_place(written: [u8]) -> Place? { Place.of(tidied(written)) }

// Whether a destination has all of a place's names, and then no "..".
pub spec fn covers(place: [u8], destination: [u8]) -> Bool {
  leads_down(place.parts('/'), destination.parts('/'))
}

spec fn leads_down(own: [[u8]], names: [[u8]]) -> Bool {
  own.is_prefix_of(names) and every at in own.size..names.size { names[at] != ".." }
}

// A tree of the places' names, so that a lookup takes no longer however many places there are.
// `all` has each place once, and `routes` has the nodes that each one's names go through.
pub type Places {
  pub readonly all: List<Place>,
  nodes: List<Node>,
  routes: ProofOnly<List<List<Size>>> = proof_only([]),
}
  claim is_index(@all, @nodes, @routes)

// `place` is the position in `all` of the place that ends here.
type Node {
  children: Map<List<u8>, Size> = Map(),
  place: Size? = none,
  names: ProofOnly<List<List<u8>>> = proof_only([]),
}

pub fn Places.of(given: [Place]) -> Places {
  claim every place in given { result.all.has(place) }
  claim every place in result.all { given.has(place) }

  var places = Places { all: [], nodes: [Node {}] }
  for place in given { places.add(place) }

  places
}

fn Places.add(edit self, place: Place) {
  claim @all == old @all + [place] or @all == old @all and @all.has(place)

  var here: Size = 0
  spec var route: List<Size> = [0]
  for at, name in place.split('/').list() {
    invariant is_index(@all, @nodes, @routes)
    invariant is_route(@nodes, place.parts('/')[..at], route) and route[at] == here
    invariant @nodes[here].names == place.parts('/')[..at]

    next = @nodes[here].children.get(name) else @nodes.size
    if next == @nodes.size {
      @nodes[here].children[name] = next
      @nodes.push(Node { names: proof_only(@nodes[here].names + [name]) })
    }

    here = next
    spec route = route + [here]
  }

  if @nodes[here].place is some(known) {
    // It has the same names, so it's the same place.
    proof parts_rejoin(@all[known], place.parts('/'), "/")
    return
  }

  @nodes[here].place = @all.size
  @all.push(place)
  @routes = proof_only(@routes + [route])
}

// Returns the position in `all` of each place that covers the destination.
pub fn Places.covering(self, destination: [u8]) -> List<Size> {
  claim every at in result { at < @all.size and covers(@all[at], destination) }
  claim every at, place in @all {
    if covers(place, destination) { result.has(at) }
  }

  spec names = destination.parts('/')
  var found = List<Size>(), here: Size? = 0
  for done, name in destination.split('/').list() {
    invariant if here is some(node) { node < @nodes.size and @nodes[node].names == names[..done] }
    invariant every at, place in @all {
      if names[..done].is_prefix_of(place.parts('/')) { here == @routes[at][done] }
    }

    invariant every at in found {
      at < @all.size and leads_down(@all[at].parts('/'), names[..done])
    }

    // This could climb out of any place that came before it.
    if name == ".." { found.clear() }
    here = if here is some(node) { @nodes[node].children.get(name) } else { none }
    if here is some(node) and @nodes[node].place is some(place) { found.push(place) }
  }

  found
}
