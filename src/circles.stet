// Finds circular definitions.
import graph { Graph }
import ./lexicon { Lexicon }

// Senses whose definitions all lead to one another. Circles that share a sense count as one, since
// a dictionary can have far too many to list.
//
// `example` is a shortest way round from one of them. Each sense in it is defined with the next,
// and the last with the first.
pub data Circle { senses: List<Size>, example: List<Size> }

// The graph in which each of the included senses points to the included senses that define it.
pub fn links_among(lexicon: Lexicon, is_included: [Bool]) -> Graph {
  Graph.filled_by(lexicon.size(), (edges, sense) => {
    if not is_included[sense] { return }
    for word in lexicon.definitions[sense] {
      if word is some(used) and is_included[used] { edges.add(used) }
    }
  })
}

// Returns the circles that pass only through included senses, the largest first.
pub fn find(lexicon: Lexicon, is_included: [Bool]) -> List<Circle> {
  links = links_among(lexicon, is_included)
  circle_of = links.cycles()
  var members = Map<Int, List<Size>>()
  for sense, circle in circle_of { members.get_or_insert(circle else continue, []).push(sense) }

  // Without the links that leave a circle, no search strays into the rest of the dictionary.
  inside = links.filter_edges((sense, edge) => circle_of[sense] == circle_of[edge.target])
  var found = members.map((_, senses) => Circle { senses, example: way_round(inside, senses[0]) })
  found.sort_by_int(circle => -circle.senses.size)
  found
}

fn way_round(links: Graph, start: Size) -> List<Size> {
  path = links.shortest_path(start, sense => sense == start) else panic("it's on a circle")
  path[..path.size - 1].map(sense => Size(sense))
}
