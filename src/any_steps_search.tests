import ./samples { freed_by, made_up, understand }

fn best(found: Understanding, aim: Aim = :most_unlocked, skipped: [Size] = []) -> Size? {
  var search = AnyStepsSearch(found)
  search.best_picture(aim, found.steps.size, Set.of(skipped))
}

test "the best picture is where circles meet, unless that can't be drawn" {
  found = understand([[2], [2], [0, 1], [1]])
  expect best(found) == 2
  expect best(found, skipped: [2]) == 1
}

test "progress favors a word that many definitions wait for, though it unlocks none alone" {
  found = understand([[], [0], [], [], [2, 3], [2, 3], [2, 3]])
  expect best(found, :most_unlocked) == 0
  expect best(found, :most_progress) == 2
}

test "a picture that helps no other sense is only proposed to break a circle" {
  expect best(understand([[], [0, none]])) is none
  expect best(understand([[], [1]])) == 1
}

test "a long chain is only walked a few times" {
  size = 50_000
  expect best(understand(List.filled_by(size, sense => [some(min(sense + 1, size - 1))])))
    == size - 1
}

test "no picture unlocks more than the best one" (seed: u64, skipped: u8) {
  found = made_up(seed)
  skip = Size(skipped % 12)
  unlocked = best(found, skipped: [skip]).map(sense => freed_by(found, [sense]).size - 1) else 0
  for sense in 0..found.steps.size {
    if sense != skip { expect freed_by(found, [sense]).size - 1 <= unlocked }
  }
}

test "a search keeps track of what its pictures have freed" (seed: u64, aim: Aim) {
  found = made_up(seed)
  var search = AnyStepsSearch(found), drawn = List<Size>(), freed = List<Size>()
  while search.best_picture(aim, found.steps.size, Set()) is some(sense) {
    drawn.push(sense)
    freed.extend(search.draw(sense).freed)
    expect freed.sorted() == freed_by(found, drawn)
  }
}
