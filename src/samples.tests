// Small dictionaries for tests, and a slow model of what a child understands.
import random
import ./lexicon { Definition, Lexicon }
import ./understanding { Understanding }

pub fn understand(definitions: List<Definition>, given: [Size] = []) -> Understanding {
  is_given = List.filled_by(definitions.size, sense => given.has(sense))
  Understanding(Frozen.of(Lexicon(definitions)), is_given)
}

// Makes up a dictionary of up to 12 senses. Its definitions are short, so that it often has both
// long chains and circles.
pub fn made_up(seed: u64) -> Understanding {
  var rng = random.new(seed), definitions = List<Definition>(), given = List<Size>()
  size = rng.below(13)
  for sense in 0..size {
    var words = Definition()
    for _ in 0..rng.below(4) {
      words.push(if rng.below(20) == 0 { none } else { some(rng.below(size)) })
    }

    definitions.push(words)
    if rng.below(4) == 0 { given.push(sense) }
  }

  understand(definitions, given)
}

// Adds groups of senses that share a definition, so that some words are worth far more together
// than they are apart. Half of the senses that it starts from lose their definitions.
pub fn made_up_with_groups(seed: u64) -> Understanding {
  var rng = random.new(seed)
  start = made_up(seed)
  size = start.steps.size
  var definitions = copy start.lexicon.definitions
  for edit words in definitions {
    if rng.below(2) == 0 { words.clear() }
  }

  for _ in 0..size / 2 {
    words: Definition = List.filled_by(1 + rng.below(4), _ => some(Size(rng.below(size))))
    definitions.grow_by(1 + rng.below(2 * words.size), words)
  }

  Understanding(
    Frozen.of(Lexicon(definitions)),
    List.filled_by(definitions.size, sense => sense < size and start.is_given[sense]),
  )
}

// Makes up a dictionary of 2 to 24 senses. Most words are of the few senses before their own, so
// that many senses take several steps.
pub fn made_up_deep(seed: u64) -> Understanding {
  var rng = random.new(seed), definitions = List<Definition>(), given: List<Size> = [0]
  size = 2 + rng.below(23)
  for sense in 0..size {
    definitions.push(List.filled_by(if rng.below(12) == 0 { 0 } else { 1 + rng.below(3) }, _ => {
      match rng.below(40) {
        0 => none
        1..=3 => some(Size(rng.below(size)))
        else => some(Size(max(sense - 1 - rng.below(3), 0)))
      }
    }))

    if rng.below(12) == 0 { given.push(sense) }
  }

  understand(definitions, given)
}

// Makes up a dictionary with no marks, of two to four circles of 2 to 5 senses. Some definitions
// have further words, which join the circles.
pub fn made_up_circular(seed: u64) -> Understanding {
  var rng = random.new(seed), definitions = List<Definition>()
  for _ in 0..2 + rng.below(3) {
    (first, size) = (definitions.size, 2 + rng.below(4))
    for at in 1..=size { definitions.push([Size(first + at % size)]) }
  }

  total = definitions.size
  for edit words in definitions {
    while rng.below(4) == 0 { words.push(Size(rng.below(total))) }
  }

  understand(definitions)
}

// A child reads the whole dictionary once a day, and learns each sense whose words she knew that
// morning. Returns the day on which she learns each sense.
pub fn days_to_learn(definitions: [Definition], is_given: [Bool]) -> List<Size?> {
  var days: List<Size?> = is_given.map(given => if given { some(0) } else { none })
  for day in 1..=definitions.size {
    morning = copy days
    for sense, words in definitions {
      knows_all = words.all(word => word is some(used) and morning[used] is not none)
      if days[sense] is none and not words.is_empty() and knows_all { days[sense] = day }
    }
  }

  days
}

// Returns each pair of senses where following definitions from the first, through included senses
// alone, leads to the second.
pub fn leads_to(definitions: [Definition], is_included: [Bool]) -> Set<(Size, Size)> {
  var pairs = Set<(Size, Size)>()
  for a, words in definitions {
    for word in words {
      if word is some(b) and is_included[a] and is_included[b] { pairs.add((a, b)) }
    }
  }

  for via in 0..definitions.size {
    for a in 0..definitions.size {
      for b in 0..definitions.size {
        if pairs.has((a, via)) and pairs.has((via, b)) { pairs.add((a, b)) }
      }
    }
  }

  pairs
}

// Groups the senses that lead to one another, the largest group first.
pub fn circles_among(senses: [Size], leads: Set<(Size, Size)>) -> List<List<Size>> {
  var groups = List<List<Size>>()
  for a in senses {
    group = senses.filter(b => leads.has((a, b)) and leads.has((b, a)))
    if group.first() == a { groups.push(group) }
  }

  groups.sorted_by(group => -group.size)
}

pub fn days_with(found: Understanding, pictures: [Size]) -> List<Size?> {
  is_given = List.filled_by(found.steps.size, sense => found.is_given[sense] or pictures.has(sense))
  days_to_learn(found.lexicon.definitions, is_given)
}

// Returns the senses that the child can only learn once these pictures are drawn.
pub fn freed_by(found: Understanding, pictures: [Size]) -> List<Size> {
  (before, after) = (days_with(found, []), days_with(found, pictures))
  List
    .filled_by(found.steps.size, sense => Size(sense))
    .filter(sense => after[sense] is not none and before[sense] is none)
}

// Returns the other senses that the child only learns within `days` once the `new` pictures are
// drawn too.
pub fn brought_into_reach(
  found: Understanding,
  drawn: [Size],
  new: [Size],
  days: Int,
) -> List<Size> {
  (before, after) = (days_with(found, drawn), days_with(found, copy drawn + new))
  List.filled_by(found.steps.size, sense => Size(sense)).filter(sense => {
    not new.has(sense)
      and (after[sense] is some(day) and day <= days)
      and not (before[sense] is some(earlier) and earlier <= days)
  })
}
