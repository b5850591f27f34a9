import ./samples { understand }

test "a chain takes the hardest word, and the first of those on a tie" {
  found = understand([[], [0], [0], [0, 2, 1], [0, 1, 2]], [0])
  expect find(found, 3) == [3, 2, 0] and find(found, 4) == [4, 1, 0]
}

test "a chain stops at a given sense, whatever its definition says" {
  expect find(understand([[], [0], [1], [2]], [0, 2]), 3) == [3, 2]
}

test "a stuck sense has no chain, even if some of its words are understood" {
  expect find(understand([[], [0, none]], [0]), 1).is_empty()
}
