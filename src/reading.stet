// Reading lists, which put every entry after all the entries needed to understand it.
import ./understanding { MaxSteps, Understanding, can_reach }

// A child who reads from the top never meets a word that hasn't come yet, or reads an entry twice.
pub spec fn can_be_read_in_order(found: Understanding, list: [Size]) -> Bool {
  every at, sense in list {
    sense < found.steps.size
      and not list[..at].has(sense)
      and (found.is_given[sense] or is_defined_by(found.lexicon.definitions[sense], list[..at]))
  }
}

pub spec fn is_defined_by(words: [Size?], senses: [Size]) -> Bool {
  not words.is_empty() and every word in words { word is some(used) and senses.has(used) }
}

// A given sense needs nothing, whatever its definition says.
pub spec fn needs(found: Understanding, sense: Size, other: Size) -> Bool {
  sense < found.steps.size
    and not found.is_given[sense]
    and found.lexicon.definitions[sense].has(some(other))
}

// Returns every sense that's in reach.
pub fn whole_list(found: Understanding, max_steps: MaxSteps? = none) -> List<Size> {
  claim can_be_read_in_order(found, result)
  claim every sense in result { found.is_in_reach(sense, max_steps) }
  claim every sense in 0..found.steps.size {
    result.has(sense) == can_reach(found.lexicon.definitions, found.is_given, sense, max_steps)
  } by {
    understanding.reach_is_exact(found, sense, max_steps)
  }

  easiest_first(
    found,
    List.filled_by(found.steps.size, sense => found.is_in_reach(sense, max_steps)),
  )
}

// Returns `goal` and all that's needed to understand it, or none if it's out of reach.
pub fn list_for(found: Understanding, goal: Size, max_steps: MaxSteps? = none) -> List<Size>? {
  require goal < found.steps.size
  claim (result is not none) == found.is_in_reach(goal, max_steps)
  claim if result is some(list) {
    every sense in list { found.is_in_reach(sense, max_steps) }
  }

  claim if result is some(list) { list.has(goal) and can_be_read_in_order(found, list) }
  claim if result is some(list) {
    every sense in list {
      sense == goal or any user in list { needs(found, user, sense) }
    }
  }

  if not found.is_in_reach(goal, max_steps) { return none }
  easiest_first(found, needed_for(found, goal))
}

// Whether the flagged senses can all be understood, and include all that they need.
spec fn is_self_contained(found: Understanding, is_listed: [Bool]) -> Bool {
  is_listed.size == found.steps.size and every sense in 0..is_listed.size {
    if is_listed[sense] {
      found.steps[sense] is not none and every other in 0..is_listed.size {
        if needs(found, sense, other) { is_listed[other] }
      }
    }
  }
}

fn needed_for(found: Understanding, goal: Size) -> List<Bool> {
  require goal < found.steps.size and found.steps[goal] is not none
  claim is_self_contained(found, result) and result[goal]
  claim every sense in 0..result.size {
    if result[sense] { (found.steps[sense] else 0) <= (found.steps[goal] else 0) }
  }

  claim every sense in 0..result.size {
    if result[sense] and sense != goal {
      any user in 0..result.size { result[user] and needs(found, user, sense) }
    }
  }

  var is_needed = List.filled(found.steps.size, false), unopened: List<Size> = [goal]
  is_needed[goal] = true
  while unopened.pop() is some(user) {
    invariant every sense in unopened { sense < is_needed.size and is_needed[sense] }
    invariant every sense in 0..is_needed.size {
      if is_needed[sense] {
        found.steps[sense] is not none
          and (found.steps[sense] else 0) <= (found.steps[goal] else 0)
          and (sense == goal
            or any by in 0..is_needed.size { is_needed[by] and needs(found, by, sense) })
      }
    }

    invariant every sense in 0..is_needed.size {
      if is_needed[sense] and not unopened.has(sense) {
        every other in 0..is_needed.size {
          if needs(found, sense, other) { is_needed[other] }
        }
      }
    }

    if not found.is_given[user] {
      flag_new(found.lexicon.definitions[user], edit is_needed, edit unopened)
    }
  }

  is_needed
}

// Flags the senses of `words`, and adds those that weren't flagged before to `added`.
fn flag_new(words: [Size?], edit flags: List<Bool>, edit added: List<Size>) {
  proved require every word in words {
    if word is some(sense) { sense < flags.size }
  }

  claim flags.size == old flags.size
  claim every sense in 0..flags.size {
    flags[sense] == ((old flags)[sense] or words.has(some(sense)))
  }

  claim every sense in 0..flags.size {
    if (old added).has(sense) or flags[sense] != (old flags)[sense] { added.has(sense) }
  }

  claim every sense in added { (old added).has(sense) or words.has(some(sense)) }

  for word in words {
    if word is some(sense) and not flags[sense] {
      flags[sense] = true
      added.push(sense)
    }
  }
}

// Sorting by steps is enough, since a sense takes more of them than any that it needs.
fn easiest_first(found: Understanding, is_listed: [Bool]) -> List<Size> {
  proved require is_self_contained(found, is_listed)
  claim can_be_read_in_order(found, result)
  claim every sense in 0..is_listed.size { result.has(sense) == is_listed[sense] }

  var list = List<Size>()
  for sense, listed in is_listed {
    invariant every other in 0..is_listed.size {
      list.count_of(other) == if other < sense and is_listed[other] { 1 } else { 0 }
    }

    if listed { list.push(sense) }
  }

  list.sort_by_int(sense => found.steps[sense] else panic("a stuck sense is never listed"))
  proof sorted_is_readable(found, is_listed, list)
  list
}

proof fn sorted_is_readable(found: Understanding, is_listed: [Bool], list: [Size]) {
  require is_self_contained(found, is_listed)
  require every sense in list { sense < is_listed.size and list.count_of(sense) == 1 }
  require every sense in 0..is_listed.size { list.has(sense) == is_listed[sense] }
  require every later in 0..list.size {
    every earlier in 0..later {
      (found.steps[list[earlier]] else 0) <= (found.steps[list[later]] else 0)
    }
  }

  claim can_be_read_in_order(found, list)

  prove every at, sense in list { not list[..at].has(sense) }

  // What a sense needs takes fewer steps, so it's sorted earlier.
  prove every at, sense in list {
    every other in 0..list.size {
      if needs(found, sense, list[other]) { other < at }
    }
  }

  prove every at, sense in list {
    every used in 0..is_listed.size {
      if needs(found, sense, used) { list.has(used) and list[..at].has(used) }
    }
  }
}
