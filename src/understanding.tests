import ./samples { days_to_learn, made_up, understand }

test "a sense takes one more step than its hardest word" {
  expect understand([[], [0], [0, 1, 0], [2, 0]], [0]).steps == [0, 1, 2, 3]
}

test "a given sense takes no steps, whatever its definition says" {
  expect understand([[none, 1], [0]], [0]).steps == [0, 1]
}

test "a missing definition, an unlinked word or a circle leaves a sense and its users stuck" {
  expect understand([[], [], [0, 1]], [0]).steps == [0, none, none]
  expect understand([[], [0, none], [1]], [0]).steps == [0, none, none]
  expect understand([[], [0, 2], [1], [3]], [0]).steps == [0, none, none, none]
}

test "a dictionary may be empty, or one long chain" {
  expect understand([]).steps.is_empty()
  chain: List<Definition> = List.filled_by(20_000, sense => [some(min(sense + 1, 19_999))])
  expect understand(chain, [19_999]).steps[0] == 19_999
}

test "a definition isn't read from its start again for each of its words" {
  size = 100_000
  var definitions: List<Definition> = List.filled_by(size, sense => [some(max(sense - 1, 0))])
  definitions.push(List.filled_by(size, sense => some(Size(sense))))
  expect understand(definitions, [0]).steps[size] == size
}

test "the steps agree with a child who reads the dictionary every day" (seed: u64) {
  found = made_up(seed)
  expect found.steps == days_to_learn(found.lexicon.definitions, found.is_given)
}
