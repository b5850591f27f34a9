// Which senses a child can understand, and in how many steps.
import ./lexicon { Definition, Lexicon }

// `is_given` says which senses are known or illustrated. `steps` is none for a sense that can't be
// understood, which is called stuck.
pub type Understanding {
  pub readonly lexicon: Frozen<Lexicon>,
  pub readonly is_given: List<Bool>,
  pub readonly steps: List<Size?>,
}
  claim @is_given.size == @lexicon.definitions.size and @steps.size == @is_given.size
  claim every sense in 0..@steps.size {
    is_justified(@lexicon.definitions[sense], @is_given[sense], @steps, @steps[sense])
  }
  claim every sense in 0..@steps.size {
    if is_explained(@lexicon.definitions[sense], @steps) { @steps[sense] is not none }
  }

pub spec fn steps_of(word: Size?, steps: [Size?]) -> Size? {
  if word is some(sense) and sense < steps.size { steps[sense] } else { none }
}

// A given sense takes no steps, and any other that has a count takes one more than its hardest
// word.
pub spec fn is_justified(words: [Size?], is_given: Bool, steps: [Size?], own: Size?) -> Bool {
  if is_given { return own == 0 }
  count = own else return true
  (every word in words { steps_of(word, steps) is some(n) and n < count })
    and (any word in words { steps_of(word, steps) is some(n) and n + 1 == count })
}

pub spec fn is_explained(words: [Size?], steps: [Size?]) -> Bool {
  not words.is_empty() and every word in words { steps_of(word, steps) is not none }
}

// `words_read` says how many words at the start of each definition are known to be understood, so
// that a long one isn't read again for each of its words.
spec fn has_read(definitions: [Definition], steps: [Size?], words_read: [Size]) -> Bool {
  words_read.size == definitions.size and every user, words in definitions {
    words_read[user] <= words.size
      and every at in 0..words_read[user] { steps_of(words[at], steps) is not none }
  }
}

// Returns the place of the first word that isn't understood, or the definition's size.
fn read_on(words: [Size?], steps: [Size?], from: Size) -> Size {
  proved require from <= words.size
    and every at in 0..from { steps_of(words[at], steps) is not none }
  claim result <= words.size and every at in 0..result { steps_of(words[at], steps) is not none }
  claim if result < words.size { steps_of(words[result], steps) is none }

  var at = from
  while at < words.size and words[at] is some(used) and steps[used] is not none { at += 1 }
  at
}

// Returns the stuck users of the `newest` senses whose words are now all understood.
fn newly_explained(
  lexicon: Lexicon,
  steps: [Size?],
  newest: Set<Size>,
  edit words_read: List<Size>,
) -> Set<Size> {
  require steps.size == lexicon.definitions.size
  proved require every sense in newest { sense < steps.size }
  proved require has_read(lexicon.definitions, steps, words_read)
  claim has_read(lexicon.definitions, steps, words_read)
  claim every user in result {
    user < steps.size
      and steps[user] is none
      and is_explained(lexicon.definitions[user], steps)
      and any word in lexicon.definitions[user] { word is some(sense) and newest.has(sense) }
  }

  claim every sense in newest {
    every user in lexicon.users[sense] {
      if steps[user] is none and is_explained(lexicon.definitions[user], steps) { result.has(user) }
    }
  }

  var explained = Set<Size>()
  for sense in newest {
    for user in lexicon.users[sense] {
      if steps[user] is not none { continue }
      words = lexicon.definitions[user]
      words_read[user] = read_on(words, steps, words_read[user])
      if words_read[user] == words.size { explained.add(user) }
    }
  }

  explained
}

fn record(edit steps: List<Size?>, senses: Set<Size>, step: Size) {
  proved require every sense in senses { sense < steps.size }
  claim steps.size == old steps.size
  claim every sense in 0..steps.size {
    steps[sense] == if senses.has(sense) { some(step) } else { (old steps)[sense] }
  }

  for sense in senses {
    invariant every other in 0..steps.size {
      steps[other]
        == if senses.has(other) and not _rest.has(other) { some(step) } else { (old steps)[other] }
    }

    steps[sense] = step
  }
}

// Works outward from the given senses, a step at a time. Only the users of the senses that were
// understood in one step can be understood in the next.
pub fn Understanding.new(
  take lexicon: Frozen<Lexicon>,
  take is_given: List<Bool>,
) -> Understanding {
  require is_given.size == lexicon.definitions.size
  claim result.lexicon == old lexicon and result.is_given == old is_given

  var steps: List<Size?> = is_given.map(given => if given { some(0) } else { none })
  var newest = Set<Size>(), step: Size = 0
  for sense, given in is_given {
    invariant every other in newest { other < steps.size and steps[other] == 0 }
    invariant every other in 0..sense {
      if is_given[other] { newest.has(other) }
    }

    if given { newest.add(sense) }
  }

  var words_read = List.filled(steps.size, Size(0))
  while not newest.is_empty() {
    invariant steps.size == is_given.size
    invariant has_read(lexicon.definitions, steps, words_read)
    invariant every sense in newest { sense < steps.size and steps[sense] == step }
    invariant every sense in 0..steps.size {
      if steps[sense] is some(n) { n < step or newest.has(sense) }
    }

    invariant every sense in 0..steps.size {
      is_justified(lexicon.definitions[sense], is_given[sense], steps, steps[sense])
    }

    invariant every user in 0..steps.size {
      if steps[user] is none and is_explained(lexicon.definitions[user], steps) {
        any word in lexicon.definitions[user] { word is some(sense) and newest.has(sense) }
      }
    }

    newest = newly_explained(lexicon, steps, newest, edit words_read)
    step += 1
    record(edit steps, newest, step)
  }

  Understanding { lexicon, is_given, steps }
}

pub fn Understanding.is_stuck(self, sense: Size) -> Bool { @steps[sense] is none }

pub fn Understanding.stuck_flags(self) -> List<Bool> { @steps.map(count => count is none) }

pub fn Understanding.stuck_count(self) -> Size { @steps.count(count => count is none) }

// ## A limit on steps

pub type MaxSteps = Int where 1 <= it <= 10

// With no limit, every sense that can be understood is in reach.
pub fn Understanding.is_in_reach(self, sense: Size, max_steps: MaxSteps?) -> Bool {
  @steps[sense] is not none and not is_too_deep(@steps[sense], max_steps)
}

// A stuck sense has no steps, so it's never too deep.
pub fn is_too_deep(steps: Size?, max_steps: MaxSteps?) -> Bool {
  steps is some(count) and max_steps is some(most) and count > most
}

pub fn Understanding.too_deep_count(self, max_steps: MaxSteps?) -> Size {
  @steps.count(count => is_too_deep(count, max_steps))
}

// ## What the steps mean

// The spec's rule, with a count: whether a child can learn a sense by opening definitions no more
// than `depth` deep.
pub spec fn can_learn(definitions: [Definition], is_given: [Bool], sense: Int, depth: Int) -> Bool {
  decreases max(depth, 0)

  if not (0 <= sense < definitions.size and sense < is_given.size) { return false }
  if is_given[sense] { return true }
  if depth <= 0 or definitions[sense].is_empty() { return false }
  every word in definitions[sense] {
    word is some(used) and can_learn(definitions, is_given, used, depth - 1)
  }
}

// So a sense has a count exactly when it can be learned, and the count is the least that will do.
pub proof fn steps_are_exact(found: Understanding, sense: Int, depth: Int) {
  require 0 <= sense < found.steps.size and depth >= 0
  decreases depth
  claim can_learn(found.lexicon.definitions, found.is_given, sense, depth)
    == (found.steps[sense] is some(n) and n <= depth)

  if depth > 0 {
    prove every word in found.lexicon.definitions[sense] {
      if word is some(used) {
        can_learn(found.lexicon.definitions, found.is_given, used, depth - 1)
          == (found.steps[used] is some(n) and n <= depth - 1)
      }
    } by {
      if word is some(used) { steps_are_exact(found, used, depth - 1) }
    }
  }
}

pub proof fn has_steps_if_learnable(found: Understanding, sense: Int) {
  require 0 <= sense < found.steps.size
  claim (found.steps[sense] is not none) == any depth: Size {
    can_learn(found.lexicon.definitions, found.is_given, sense, depth)
  }

  if found.steps[sense] is some(count) {
    // Its own count is a depth that will do.
    steps_are_exact(found, sense, count)
  } else {
    prove every depth: Size {
      not can_learn(found.lexicon.definitions, found.is_given, sense, depth)
    } by {
      steps_are_exact(found, sense, depth)
    }
  }
}

// Whether a child can learn a sense within the limit, if there is one.
pub spec fn can_reach(
  definitions: [Definition],
  is_given: [Bool],
  sense: Int,
  max_steps: MaxSteps?,
) -> Bool {
  if max_steps is some(most) { return can_learn(definitions, is_given, sense, most) }
  any depth: Size { can_learn(definitions, is_given, sense, depth) }
}

pub proof fn reach_is_exact(found: Understanding, sense: Size, max_steps: MaxSteps?) {
  require sense < found.steps.size
  claim found.is_in_reach(sense, max_steps)
    == can_reach(found.lexicon.definitions, found.is_given, sense, max_steps)

  if max_steps is some(most) {
    steps_are_exact(found, sense, most)
  } else {
    has_steps_if_learnable(found, sense)
  }
}

// A child is never sent round in circles. If none of some senses is known or illustrated, and each
// is defined with one of the others, then none of them is called understandable.
pub proof fn a_circle_never_explains_itself(found: Understanding, circle: [Size], sense: Size) {
  require circle.has(sense)
  require every member in circle {
    member < found.steps.size
      and not found.is_given[member]
      and any other in circle { found.lexicon.definitions[member].has(some(other)) }
  }

  decreases found.steps[sense] else 0
  claim found.steps[sense] is none

  if found.steps[sense] is some(count) {
    prove every other in circle {
      if found.lexicon.definitions[sense].has(some(other)) { found.steps[other] is none }
    } by {
      a_circle_never_explains_itself(found, circle, other)
    }
  }
}
