// Finds circular definitions.
import graph { Graph }
import ./lexicon { Lexicon }
import ./paths { is_defined_with, lead_to_each_other, links_to }

// Senses whose definitions all lead to one another. Circles that share a sense count as one, since
// a dictionary can have far too many to list.
//
// `example` is a shortest way round from one of them. Each sense in it is defined with the next,
// and the last with the first.
pub data Circle { senses: List<Size>, example: List<Size> }

// The graph in which each of the included senses points to the included senses that define it.
pub fn links_among(lexicon: Lexicon, is_included: [Bool]) -> Graph {
  Graph.filled_by(lexicon.size(), (edges, sense) => {
    if not is_included[sense] { return }
    for word in lexicon.definitions[sense] {
      if word is some(used) and is_included[used] { edges.add(used) }
    }
  })
}

// Each of its senses leads to all the others and back, and no other sense does.
pub spec fn is_real(lexicon: Lexicon, is_included: [Bool], circle: Circle) -> Bool {
  is_way_round(lexicon, circle.example)
    and (every sense in circle.example { circle.senses.has(sense) })
    and every sense in circle.senses {
      every other: Size {
        circle.senses.has(other) == lead_to_each_other(lexicon, is_included, sense, other)
      }
    }
}

pub spec fn is_way_round(lexicon: Lexicon, way: [Size]) -> Bool {
  not way.is_empty()
    and is_defined_with(lexicon, way[way.size - 1], way[0])
    and every at in 1..way.size { is_defined_with(lexicon, way[at - 1], way[at]) }
}

// Returns the circles that pass only through included senses, the largest first.
pub fn find(lexicon: Lexicon, is_included: [Bool]) -> List<Circle> {
  require is_included.size == lexicon.definitions.size
  claim every circle in result { is_real(lexicon, is_included, circle) }

  // A sense that leads back to itself is in just one circle, and any other is in none.
  claim every sense: Size {
    result.count(circle => circle.senses.has(sense))
      == Int(paths.leads_to(lexicon, is_included, sense, sense))
  }

  var found = List<Circle>(), is_left = copy is_included
  order = deepest_first(lexicon, is_included)
  for at, start in order {
    // Circles are taken out whole, so a search of what's left finds each of the others intact.
    invariant paths.splits_no_circle(lexicon, is_included, is_left)
    invariant every sense in order[..at] { is_left.get(sense) != true }
    invariant every sense: Size {
      found.count(circle => circle.senses.has(sense))
        == Int(paths.leads_to(lexicon, is_included, sense, sense) and is_left.get(sense) != true)
    }

    if not is_left[start] { continue }
    if take_circle(lexicon, proof_only(is_included), edit is_left, start) is some(circle) {
      found.push(circle)
    }
  }

  found.sort_by(circle => (-circle.senses.size, circle.senses[0]))
  found
}

// Puts each sense after those that it leads to, unless they lead back. The circles are the same in
// any order, but in this one no search strays beyond its own circle.
fn deepest_first(lexicon: Lexicon, is_included: [Bool]) -> List<Size> {
  claim every sense in 0..lexicon.definitions.size { result.has(sense) }

  depths = links_among(lexicon, is_included).strongly_connected_components().labels
  var order = List.filled_by(lexicon.size(), sense => Size(sense))
  order.sort_by_int(sense => depths[sense])
  order
}

// Takes `start` out of the senses that are left, together with its circle if it's on one.
fn take_circle(
  lexicon: Lexicon,
  is_included: ProofOnly<[Bool]>,
  edit is_left: List<Bool>,
  start: Size,
) -> Circle? {
  proved require paths.splits_no_circle(lexicon, is_included, is_left)
    and is_left.get(start) == true
  claim paths.splits_no_circle(lexicon, is_included, is_left)
  claim every sense: Size {
    (is_left.get(sense) == true)
      == ((old is_left).get(sense) == true
        and sense != start
        and not lead_to_each_other(lexicon, is_included, start, sense))
  }

  claim match result {
    some(circle) => circle.senses.has(start)
      and is_real(lexicon, is_included, circle)
      and every sense in circle.senses {
        paths.leads_to(lexicon, is_included, sense, sense) and (old is_left).get(sense) == true
      }
    none => every sense: Size { not lead_to_each_other(lexicon, is_included, start, sense) }
  }

  proof paths.circle_is_kept(lexicon, is_included, is_left, start)
  proof paths.circles_that_meet_are_one(lexicon, is_included, start)
  found = circle_through(lexicon, is_left, start)
  match found {
    some(circle) => leave_out(edit is_left, circle.senses)
    none => leave_out(edit is_left, [start])
  }

  proof paths.taking_a_circle_splits_none(lexicon, is_included, old is_left, is_left, start)
  found
}

fn leave_out(edit is_left: List<Bool>, senses: [Size]) {
  claim every sense: Size {
    (is_left.get(sense) == true) == ((old is_left).get(sense) == true and not senses.has(sense))
  }

  for sense in senses { is_left[sense] = false }
}

fn circle_through(lexicon: Lexicon, is_included: [Bool], start: Size) -> Circle? {
  claim every sense: Size {
    (result is some(circle) and circle.senses.has(sense))
      == lead_to_each_other(lexicon, is_included, start, sense)
  }

  claim if result is some(circle) {
    circle.senses.has(start)
      and is_way_round(lexicon, circle.example)
      and every sense in circle.example { circle.senses.has(sense) }
  }

  reached = paths.reached_from(lexicon, is_included, start)
  if not reached.has(start) {
    proof paths.circles_that_meet_are_one(lexicon, is_included, start)
    return none
  }

  members = leading_back(lexicon, proof_only(is_included), start, reached)
  Circle {
    senses: members.keys().sorted(),
    example: way_round(lexicon, proof_only(is_included), start, reached),
  }
}

// Returns those of the senses reached from `start` that lead back to it.
fn leading_back(
  lexicon: Lexicon,
  is_included: ProofOnly<[Bool]>,
  start: Size,
  reached: Map<Size, Size>,
) -> Set<Size> {
  proved require paths.is_search_from(lexicon, is_included, start, reached) and reached.has(start)
  claim every sense: Size {
    result.has(sense) == lead_to_each_other(lexicon, is_included, start, sense)
  }

  var members = Set<Size>(), unopened: List<Size> = [start]
  members.add(start)
  while unopened.pop() is some(used) {
    invariant members.has(start) and every sense in unopened { members.has(sense) }
    invariant every sense in members { lead_to_each_other(lexicon, is_included, start, sense) }
    invariant every sense in members {
      unopened.has(sense) or every user, _ in reached {
        if is_defined_with(lexicon, user, sense) { members.has(user) }
      }
    }

    spec waiting = unopened
    spec known = members
    for at, user in lexicon.users[used] {
      invariant every sense in known { members.has(sense) }
      invariant every sense in waiting { unopened.has(sense) }
      invariant every sense in members { known.has(sense) or unopened.has(sense) }
      invariant every seen in lexicon.users[used][..at] {
        if reached.has(seen) { members.has(seen) }
      }

      if reached.has(user) and members.add(user) {
        proof paths.one_more_link(lexicon, is_included, user, user, used)
        proof paths.leads_on(lexicon, is_included, user, used)
        unopened.push(user)
      }
    }
  }

  // No link goes from one of the other senses to a member.
  prove every sense, _ in reached {
    if not members.has(sense) { not paths.leads_to(lexicon, is_included, sense, start) }
  } by {
    prove every user, _ in reached {
      every used: Size {
        if links_to(lexicon, is_included, user, used) { reached.has(used) }
      }
    } by {
      paths.one_more_link(lexicon, is_included, start, user, used)
    }

    paths.never_leaves(
      lexicon,
      is_included,
      sense,
      other => reached.has(other) and not members.has(other),
    )
  }

  members
}

// Retraces a search that came back to its start.
fn way_round(
  lexicon: Lexicon,
  is_included: ProofOnly<[Bool]>,
  start: Size,
  reached: Map<Size, Size>,
) -> List<Size> {
  proved require paths.is_search_from(lexicon, is_included, start, reached) and reached.has(start)
  claim is_way_round(lexicon, result)
  claim every sense in result { lead_to_each_other(lexicon, is_included, start, sense) }

  var sense = reached[start]
  var way_back: List<Size> = [sense]
  proof paths.one_more_link(lexicon, is_included, sense, sense, start)
  while sense != start {
    invariant way_back.size > 0
      and way_back[0] == reached[start]
      and way_back[way_back.size - 1] == sense
    invariant every at in 1..way_back.size {
      is_defined_with(lexicon, way_back[at], way_back[at - 1])
    }

    invariant every passed in way_back { lead_to_each_other(lexicon, is_included, start, passed) }

    user = reached[sense]
    proof paths.leads_on(lexicon, is_included, user, sense)
    way_back.push(user)
    sense = user
  }

  way_back.reversed()
}
