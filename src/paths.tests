test "a search takes the shortest way, through included senses alone" {
  lexicon = Lexicon([[1, none, 3], [2], [4], [4], []])
  expect reached_from(lexicon, [true; 5], 0) == Map.of_pairs([(1, 0), (3, 0), (2, 1), (4, 3)])
  expect reached_from(lexicon, [true, true, true, false, true], 0)
    == Map.of_pairs([(1, 0), (2, 1), (4, 2)])
}

test "a sense only leads to itself round a circle" {
  lexicon = Lexicon([[1], [2], [1]])
  expect not reached_from(lexicon, [true; 3], 0).has(0)
  expect reached_from(lexicon, [true; 3], 1).get(1) == 2
}
