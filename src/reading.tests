import ./samples { days_to_learn, made_up, understand }

test "the easiest senses come first, and stuck ones are left out" {
  expect whole_list(understand([[3, 2], [1], [3], [], []], [4, 3])) == [3, 4, 2, 0]
}

test "a list for one sense stops at those that are given" {
  found = understand([[1, 2], [2], [3], [], [4]], [2, 3])
  expect list_for(found, 0) == [2, 1, 0]
  expect list_for(found, 2) == [2]
  expect list_for(found, 4) is none
}

fn expect_readable(found: Understanding, list: [Size]) {
  var learned = Set<Size>()
  for sense in list {
    words = found.lexicon.definitions[sense]
    expect found.is_given[sense] or words.all(word => word is some(used) and learned.has(used))
    expect learned.add(sense)
  }
}

test "a child who follows a list knows each word before she meets it" (seed: u64) {
  found = made_up(seed)
  whole = whole_list(found)
  expect_readable(found, whole)
  expect whole.size == found.steps.size - found.stuck_count()

  for goal in whole {
    list = list_for(found, goal) else panic("it's in the whole list")
    expect_readable(found, list)
    expect list.last() == goal
  }
}

test "a limit leaves just the senses that a child learns in that many days" (
  seed: u64,
  most: MaxSteps,
) {
  found = made_up(seed)
  whole = whole_list(found, most)
  expect_readable(found, whole)
  for sense, day in days_to_learn(found.lexicon.definitions, found.is_given) {
    expect whole.has(sense) == (day is some(n) and n <= most)
    expect list_for(found, sense, most)
      == if whole.has(sense) { list_for(found, sense) } else { none }
  }
}
