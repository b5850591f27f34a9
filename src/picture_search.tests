import ./lexicon { Definition }

test "only a search of more than 5,000 senses or 50,000 words has a limit on its tries" {
  (senses, words, tries) =
    each((5_000, 50_000, none), (5_001, 0, some(10_048)), (1, 50_001, some(1_049)))
  var definitions = List.filled(senses, Definition())
  definitions[0] = List.filled(words, some(Size(0)))
  expect most_tries(Lexicon(definitions), 50) == tries
}
