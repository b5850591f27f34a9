import ./samples { leads_to, made_up }

test "a sense may be defined with itself, and one that only uses a circle isn't in it" {
  expect find(Lexicon([[0], [0, 2], [3], [none, 1], [3]]), [true; 5])
    == [Circle { senses: [1, 2, 3], example: [1, 2, 3] }, Circle { senses: [0], example: [0] }]
}

test "circles that share a sense count as one, whose example is the shortest" {
  lexicon = Lexicon([[1, 3], [2], [0], [0]])
  expect find(lexicon, [true; 4]) == [Circle { senses: [0, 1, 2, 3], example: [0, 3] }]
  expect find(lexicon, [true, true, true, false])[0].senses == [0, 1, 2]
  expect find(lexicon, [false, true, true, true]).is_empty()
}

test "every circle is real, and none is missed" (seed: u64, includes_all: Bool) {
  found = made_up(seed)
  definitions = found.lexicon.definitions
  is_included = found.is_given.map(given => includes_all or not given)
  circles = find(found.lexicon, is_included)

  leads = leads_to(definitions, is_included)
  for a in 0..definitions.size {
    for b in 0..definitions.size {
      together = circles.count(circle => circle.senses.has(a) and circle.senses.has(b))
      expect together == if leads.has((a, b)) and leads.has((b, a)) { 1 } else { 0 }
    }
  }

  for circle in circles {
    expect not circle.example.is_empty()
    for at, sense in circle.example {
      expect circle.senses.has(sense)
      expect definitions[sense].has(circle.example[(at + 1) % circle.example.size])
    }
  }
}
