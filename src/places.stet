// The places outside the deployment folder that links may lead to.

import ./destination { tidied }

pub type Place = List<u8> where is_place(it)

// Whether a path begins with "/" or a run of "..", and then only goes down, by at least one name.
fn is_place(path: [u8]) -> Bool {
  names = path.split('/').list()
  start = if path.starts_with("/") { 1 } else { names.find_where(name => name != "..") else 0 }
  0 < start < names.size and names[start..].all(name => name != "" and name != "." and name != "..")
}

pub fn parse_place(written: [u8]) -> Place? { Place.of(tidied(written)) }

// Whether a destination has all of a place's names, and then no "..".
pub spec fn covers(place: [u8], destination: [u8]) -> Bool {
  own = place.parts('/')
  names = destination.parts('/')
  own.is_prefix_of(names) and every at in own.size..names.size { names[at] != ".." }
}

// A tree of the places' names, so that a lookup takes no longer however many places there are.
// `all` has each place once.
pub type Places { pub readonly all: List<Place>, nodes: List<Node> }

// `place` is the position in `all` of the place that ends here.
type Node { children: Map<List<u8>, Size> = Map(), place: Size? = none }

pub fn Places.of(given: [Place]) -> Places {
  var places = Places { all: [], nodes: [Node {}] }
  for place in given { places.add(place) }

  places
}

fn Places.add(edit self, place: Place) {
  var here: Size = 0
  for name in place.split('/') {
    next = @nodes[here].children.get(name) else @nodes.size
    if next == @nodes.size {
      @nodes[here].children[name] = next
      @nodes.push(Node {})
    }

    here = next
  }

  if @nodes[here].place is none {
    @nodes[here].place = @all.size
    @all.push(place)
  }
}

// Returns the position in `all` of each place that covers the destination.
pub fn Places.covering(self, destination: [u8]) -> List<Size> {
  var found = List<Size>(), here: Size? = 0
  for name in destination.split('/') {
    // This could climb out of any place that came before it.
    if name == ".." { found.clear() }
    here = if here is some(node) { @nodes[node].children.get(name) } else { none }
    if here is some(node) and @nodes[node].place is some(place) { found.push(place) }
  }

  found
}
