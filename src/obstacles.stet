// Follows a stuck sense's definition down to what's wrong.
import ./circles { Circle }
import ./paths
import ./understanding { Understanding }

// All that stands between a sense and the given ones. It's empty if the sense can be understood.
pub data Obstacles {
  undefined: List<Size> = [],
  with_unlinked_words: List<Size> = [],
  circles: List<Circle> = [],
}

pub spec fn stuck_ones(found: Understanding) -> [Bool] { found.steps.map(count => count is none) }

// Whether `goal` is stuck, and either is this sense or leads to it through stuck senses alone.
pub spec fn holds_back(found: Understanding, sense: Size, goal: Size) -> Bool {
  goal < found.steps.size
    and found.steps[goal] is none
    and (sense == goal or paths.leads_to(found.lexicon, stuck_ones(found), goal, sense))
}

pub fn find(found: Understanding, goal: Size) -> Obstacles {
  claim every sense, words in found.lexicon.definitions {
    result.undefined.has(sense) == (words.is_empty() and holds_back(found, sense, goal))
  }

  claim every sense, words in found.lexicon.definitions {
    result.with_unlinked_words.has(sense) == (words.has(none) and holds_back(found, sense, goal))
  }

  claim every circle in result.circles { circles.is_real(found.lexicon, stuck_ones(found), circle) }
  claim every sense in 0..found.steps.size {
    result.circles.count(circle => circle.senses.has(sense)) == Int(
      holds_back(found, sense, goal)
        and paths.leads_to(found.lexicon, stuck_ones(found), sense, sense)
    )
  }

  if not found.is_stuck(goal) { return Obstacles {} }

  is_in_the_way = in_the_way(found, goal)
  proof circles_are_wholly_in_the_way(found, goal, is_in_the_way)
  var obstacles = Obstacles { circles: circles.find(found.lexicon, is_in_the_way) }
  for sense, words in found.lexicon.definitions {
    if not is_in_the_way[sense] { continue }
    if words.is_empty() { obstacles.undefined.push(sense) }
    if words.has(none) { obstacles.with_unlinked_words.push(sense) }
  }

  obstacles
}

fn in_the_way(found: Understanding, goal: Size) -> List<Bool> {
  claim result.size == found.steps.size
  claim every sense, flag in result { flag == holds_back(found, sense, goal) }

  beneath = paths.reached_from(found.lexicon, found.stuck_flags(), goal)
  List.filled_by(found.steps.size, sense => sense == goal or beneath.has(sense))
}

// So it's enough to look for circles among the senses that are in the way.
proof fn circles_are_wholly_in_the_way(found: Understanding, goal: Size, is_in_the_way: [Bool]) {
  require is_in_the_way.size == found.steps.size
  require every sense, flag in is_in_the_way { flag == holds_back(found, sense, goal) }
  claim every a: Size {
    every b: Size {
      paths.lead_to_each_other(found.lexicon, is_in_the_way, a, b)
        == (is_in_the_way.get(a) == true
          and paths.lead_to_each_other(found.lexicon, stuck_ones(found), a, b))
    }
  } by {
    if is_in_the_way.get(a) == true {
      paths.circle_is_kept(found.lexicon, stuck_ones(found), is_in_the_way, a)
    }
  }

  is_stuck = stuck_ones(found)
  paths.never_leaves(found.lexicon, is_stuck, goal, sense => is_stuck.get(sense) == true)
  prove every via: Size {
    if paths.leads_to(found.lexicon, is_stuck, goal, via) {
      every end: Size {
        if paths.leads_to(found.lexicon, is_stuck, via, end) {
          paths.leads_to(found.lexicon, is_stuck, goal, end)
        }
      }
    }
  }
}
