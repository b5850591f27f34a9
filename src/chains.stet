// Follows a sense down through the definitions that make it take as many steps as it does.
import ./understanding { Understanding, steps_of }

// No word of the definition takes more steps than the one at `at`, and each before it takes fewer.
pub spec fn is_first_hardest(words: [Size?], steps: [Size?], at: Int) -> Bool {
  if not (0 <= at < words.size) { return false }
  most = steps_of(words[at], steps) else return false
  every other, word in words {
    steps_of(word, steps) is some(n) and if other < at { n < most } else { n <= most }
  }
}

pub spec fn is_hardest_word(found: Understanding, sense: Size, user: Size) -> Bool {
  user < found.steps.size and any at, word in found.lexicon.definitions[user] {
    word == some(sense) and is_first_hardest(found.lexicon.definitions[user], found.steps, at)
  }
}

// Returns `goal`, then its hardest word, and so on down to a sense of 0 steps. It's empty if `goal`
// is stuck.
pub fn find(found: Understanding, goal: Size) -> List<Size> {
  require goal < found.steps.size
  claim if found.steps[goal] is some(count) {
    result.size == count + 1 and result[0] == goal and steps_of(result[count], found.steps) == 0
  } else {
    result.is_empty()
  }

  claim every at in 1..result.size { is_hardest_word(found, result[at], result[at - 1]) }

  count = found.steps[goal] else return []
  var chain: List<Size> = [goal], sense = goal
  for done in 0..count {
    invariant chain.size == done + 1 and chain[0] == goal and chain[done] == sense

    sense = hardest_word(found, sense, count - done)
    chain.push(sense)
  }

  chain
}

fn hardest_word(found: Understanding, user: Size, own_steps: Size) -> Size {
  proved require own_steps > 0 and steps_of(user, found.steps) == own_steps
  claim is_hardest_word(found, result, user)
  claim steps_of(result, found.steps) is some(n) and n + 1 == own_steps

  words = found.lexicon.definitions[user]
  at = words.find_where(word => word is some(used) and found.steps[used] == own_steps - 1)
    else panic("a sense takes one more step than its hardest word")
  words[at] else panic("the word that was found is linked")
}
