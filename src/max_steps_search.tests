import random
import ./lexicon { Definition }
import ./samples { brought_into_reach, made_up_deep, understand }

test "the best picture may be of a sense that's already in reach" {
  // 2 takes two steps, and three senses are defined with it.
  var search = MaxStepsSearch(understand([[], [0], [1], [2], [2], [2], [], [6]], [0]), 2)
  expect search.best_picture(:most_unlocked, 9, Set.of([1])) == 2
  expect search.best_picture(:most_unlocked, 9, Set.of([1, 2])) == 6
}

test "a picture that only breaks a circle isn't proposed" {
  var search = MaxStepsSearch(understand([[0]]), 3)
  expect search.best_picture(:most_unlocked, 9, Set()) is none
}

test "only a search of more than 5,000 senses or 50,000 words ever gives up" {
  (senses, words, gives_up) = each((5_000, 50_000, false), (5_001, 1, true), (2, 50_001, true))
  var definitions = List.filled(senses, Definition())
  definitions[1] = List.filled(words, some(Size(0)))
  var search = MaxStepsSearch(understand(definitions), 1)
  expect search.best_picture(:most_unlocked, 9, Set()) == 0

  search.links_followed = max_links_in_all + 1
  expect (search.best_picture(:most_unlocked, 9, Set()) is none) == gives_up
}

test "a search keeps track of the steps as pictures are drawn and undone" (
  seed: u64,
  most: MaxSteps,
) {
  found = made_up_deep(seed)
  var rng = random.new(seed), search = MaxStepsSearch(found, most), drawn = List<Size>()
  for _ in 0..5 {
    senses = List.filled_by(rng.below(4), _ => Size(rng.below(found.steps.size)))
    newly = brought_into_reach(found, drawn, senses, most)
    if rng.below(2) == 0 {
      expect search.try_out(senses).unlocked == newly.size
    } else {
      expect search.draw(senses).unlocked == newly.size
      drawn.extend(senses)
    }

    expect search.steps
      == samples.days_with(found, drawn).map(day => min(day else most + 1, most + 1))
  }
}

test "no picture brings more into reach than the best one" (seed: u64, most: MaxSteps, skip: u8) {
  (found, skipped) = (made_up_deep(seed), Size(skip % 24))
  var search = MaxStepsSearch(found, most)
  best = search.best_picture(:most_unlocked, 9, Set.of([skipped]))
  unlocked = best.map(sense => brought_into_reach(found, [], [sense], most).size) else 0
  expect (best is none) == (unlocked == 0)
  for sense in 0..found.steps.size {
    if sense != skipped {
      expect brought_into_reach(found, [], [sense], most).size <= unlocked
    }
  }
}
