// Follows a stuck sense's definition down to what's wrong.
import ./circles { Circle }
import ./understanding { Understanding }

// All that stands between a sense and the given ones. It's empty if the sense can be understood.
pub data Obstacles {
  undefined: List<Size> = [],
  with_unlinked_words: List<Size> = [],
  circles: List<Circle> = [],
}

pub fn find(found: Understanding, goal: Size) -> Obstacles {
  if not found.is_stuck(goal) { return Obstacles {} }

  // allow(slow-guard): it only looks at the one starting sense.
  is_in_the_way = circles.links_among(found.lexicon, found.stuck_flags()).reached([goal])
  var obstacles = Obstacles { circles: circles.find(found.lexicon, is_in_the_way) }
  for sense, words in found.lexicon.definitions {
    if not is_in_the_way[sense] { continue }
    if words.is_empty() { obstacles.undefined.push(sense) }
    if words.has(none) { obstacles.with_unlinked_words.push(sense) }
  }

  obstacles
}
