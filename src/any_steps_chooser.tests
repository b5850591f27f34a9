import ./lexicon { Definition }
import ./pictures { Picture, stuck_after, suggest }
import ./samples { freed_by, leads_to, made_up, made_up_with_groups, understand }

fn suggested(found: Understanding, limit: Size) -> List<(Size, Int)> {
  suggest(found, limit, Set()).map(picture => (picture.sense, picture.unlocks))
}

fn total_unlocked(pictures: [Picture]) -> Int { pictures.sum(picture => picture.unlocks) }

test "each circle gets one picture, and the one that unlocks most comes first" {
  found = understand([[0], [2], [1], [2], []])
  expect suggested(found, 9) == [(2, 2), (0, 0)]
  expect suggested(found, 1) == [(2, 2)]
}

test "two pictures that unlock many together beat two that each unlock one" {
  found = understand([[], [0], [], [2], [], [], [4, 5], [4, 5], [4, 5]])
  expect suggested(found, 2) == [(4, 0), (5, 3)]
  expect suggested(found, 1) == [(0, 1)]
}

test "a picture that later ones cover gives up its place" {
  found = understand([[1, 2], [], [], [0], [0], [0], [1], [1], [2], [2], [], [10]])
  expect suggested(found, 3) == [(1, 2), (2, 6), (10, 1)]
}

test "a picture that's no use without a skipped one isn't suggested" {
  expect suggest(understand([[], [], [0, 1]]), 9, Set.of([1])).is_empty()
}

test "definitions that wait for a skipped word don't crowd out those that can be finished" {
  // Each of ten words is used only beside 0, which can't be drawn. 11 and 12 unlock five.
  var definitions = List.filled(13, Definition())
  for word in 1..=10 { definitions.grow_by(6, [0, word]) }
  definitions.grow_by(5, [11, 12])
  expect suggest(understand(definitions), 10, Set.of([0]))
    == [Picture { sense: 11, unlocks: 0 }, Picture { sense: 12, unlocks: 5 }]
}

test "definitions that need more pictures than the limit don't crowd out the others" {
  found = understand([[], [], [], [], [], [0, 1, 2], [0, 1, 2], [3, 4]])
  expect suggested(found, 2) == [(3, 0), (4, 1)]
}

test "a list that starts with one definition's words leaves out a covered one, and fills its room" {
  // 0, 1 and 2 unlock eight, and 2 follows from the other two. 7 unlocks two, and 8 and 9 one each.
  var definitions: List<Definition> = [[], [], [0, 1], [], [], [], [], [], [], []]
  definitions.append([[7], [7], [8], [9]])
  definitions.grow_by(8, [2, 0, 1])
  definitions.grow_by(30, [3, 4, 5, 6])
  expect suggested(understand(definitions), 3) == [(0, 0), (1, 9), (7, 2)]
}

test "a circle is broken, even if other words are waited for more" {
  found = understand([[], [], [], [0, 1], [0, 1], [5, 2]])
  expect suggested(found, 1) == [(5, 0)]
}

fn either_kind(seed: u64) -> Understanding {
  if each(false, true) { made_up_with_groups(seed) } else { made_up(seed) }
}

test "each picture unlocks what it promises, and none is wasted" (seed: u64, most: u8, skip: u8) {
  (found, limit, skipped) = (either_kind(seed), Size(most % 6), Size(skip % 12))
  pictures = suggest(found, limit, Set.of([skipped]))
  senses = pictures.map(picture => picture.sense)
  expect senses.size <= limit and not senses.has(skipped)
  expect found.stuck_count() - stuck_after(found, pictures)
    == senses.size + total_unlocked(pictures)

  for at, picture in pictures {
    expect freed_by(found, senses[..at + 1]).size
      == freed_by(found, senses[..at]).size + 1 + picture.unlocks

    others = senses.filter(sense => sense != picture.sense)
    loses_another = freed_by(found, senses).size - freed_by(found, others).size > 1
    expect loses_another or is_circular(found, others, picture.sense)
  }
}

fn is_circular(found: Understanding, pictures: [Size], sense: Size) -> Bool {
  is_plain = List.filled_by(found.steps.size, at => not found.is_given[at] and not pictures.has(at))
  leads_to(found.lexicon.definitions, is_plain).has((sense, sense))
}

test "a list with room to spare breaks every circle" (seed: u64) {
  found = made_up(seed)
  senses = suggest(found, 12, Set()).map(picture => picture.sense)
  for sense in 0..found.steps.size { expect not is_circular(found, senses, sense) }
}

test "a list unlocks at least as many as any one picture would" (seed: u64, most: u8) {
  found = either_kind(seed)
  pictures = suggest(found, 1 + most % 5, Set())
  for sense in 0..found.steps.size {
    expect total_unlocked(pictures) >= freed_by(found, [sense]).size - 1
  }
}

// Whether no more than `room` further pictures, of the words of one definition, would explain it.
fn can_finish_one(found: Understanding, drawn: [Size], room: Int, skipped: Size) -> Bool {
  freed = freed_by(found, drawn)
  for sense, words in found.lexicon.definitions {
    if not found.is_stuck(sense) or freed.has(sense) { continue }
    if words.is_empty() or words.has(none) or words.has(sense) { continue }
    needed = Set.of(words.filter_map(word => word))
      .filter(used => found.is_stuck(used) and not freed.has(used))

    if needed.size <= room and not needed.has(skipped) { return true }
  }

  false
}

test "a list has no room left for pictures that would finish a definition or break a circle" (
  seed: u64,
  skip: u8,
) {
  (found, skipped) = (either_kind(seed), Size(skip % 12))
  for limit in 1..=6 {
    drawn = suggest(found, limit, Set.of([skipped])).map(picture => picture.sense)
    if drawn.size == limit { continue }
    expect not can_finish_one(found, drawn, limit - drawn.size, skipped)
    for sense in 0..found.steps.size {
      expect sense == skipped or not is_circular(found, drawn, sense)
    }
  }
}

test "a list unlocks something, if its limit is enough to finish any definition" (
  seed: u64,
  skip: u8,
) {
  (found, skipped) = (either_kind(seed), Size(skip % 12))
  for limit in 1..=6 {
    if can_finish_one(found, [], limit, skipped) {
      expect total_unlocked(suggest(found, limit, Set.of([skipped]))) > 0
    }
  }
}

// The most that drawing just the stuck words of one definition would unlock.
fn floor_of(found: Understanding, limit: Size, skipped: Size) -> Int {
  var floor = 0
  for sense, words in found.lexicon.definitions {
    if not found.is_stuck(sense) or words.has(none) { continue }
    drawn = Set.of(words.filter_map(word => word)).keys().filter(used => found.is_stuck(used))
    if drawn.size > limit or drawn.has(skipped) { continue }
    floor = max(floor, freed_by(found, drawn).size - drawn.size)
  }

  floor
}

test "a list unlocks at least as many as the stuck words of any one definition would" (
  seed: u64,
  skip: u8,
) {
  (found, skipped) = (either_kind(seed), Size(skip % 24))
  for limit in 1..=5 {
    drawn = suggest(found, limit, Set.of([skipped])).map(picture => picture.sense)
    expect freed_by(found, drawn).size - drawn.size >= floor_of(found, limit, skipped)
  }
}
