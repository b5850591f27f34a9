// Follows a stuck sense's definition down to what's wrong.
import ./circles { Circle }
import ./paths
import ./understanding { Understanding }

// All that stands between a sense and the given ones. It's empty if the sense can be understood.
pub data Obstacles {
  undefined: List<Size> = [],
  with_unlinked_words: List<Size> = [],
  circles: List<Circle> = [],
}

// Whether `goal` is stuck, and either is this sense or leads to it through stuck senses alone.
pub spec fn holds_back(found: Understanding, sense: Size, goal: Size) -> Bool {
  goal < found.steps.size
    and found.steps[goal] is none
    and (sense == goal
      or paths.leads_to(found.lexicon, found.steps.map(count => count is none), goal, sense))
}

pub fn find(found: Understanding, goal: Size) -> Obstacles {
  claim every sense, words in found.lexicon.definitions {
    result.undefined.has(sense) == (words.is_empty() and holds_back(found, sense, goal))
  }

  claim every sense, words in found.lexicon.definitions {
    result.with_unlinked_words.has(sense) == (words.has(none) and holds_back(found, sense, goal))
  }

  if not found.is_stuck(goal) { return Obstacles {} }

  is_in_the_way = in_the_way(found, goal)
  var obstacles = Obstacles { circles: circles.find(found.lexicon, is_in_the_way) }
  for sense, words in found.lexicon.definitions {
    if not is_in_the_way[sense] { continue }
    if words.is_empty() { obstacles.undefined.push(sense) }
    if words.has(none) { obstacles.with_unlinked_words.push(sense) }
  }

  obstacles
}

fn in_the_way(found: Understanding, goal: Size) -> List<Bool> {
  claim result.size == found.steps.size
  claim every sense, flag in result { flag == holds_back(found, sense, goal) }

  beneath = paths.reached_from(found.lexicon, found.stuck_flags(), goal)
  List.filled_by(found.steps.size, sense => sense == goal or beneath.has(sense))
}
