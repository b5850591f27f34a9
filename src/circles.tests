import ./samples { circles_among, leads_to, made_up }

test "a sense may be defined with itself, and one that only uses a circle isn't in it" {
  expect find(Lexicon([[0], [0, 2], [3], [none, 1], [3]]), [true; 5])
    == [Circle { senses: [1, 2, 3], example: [1, 2, 3] }, Circle { senses: [0], example: [0] }]
}

test "circles that share a sense count as one, whose example is the shortest" {
  lexicon = Lexicon([[1, 3], [2], [0], [0]])
  expect find(lexicon, [true; 4]) == [Circle { senses: [0, 1, 2, 3], example: [0, 3] }]
  expect find(lexicon, [true, true, true, false])[0].senses == [0, 1, 2]
  expect find(lexicon, [false, true, true, true]).is_empty()
}

test "every circle is real, and none is missed" (seed: u64, includes_all: Bool) {
  found = made_up(seed)
  definitions = found.lexicon.definitions
  is_included = found.is_given.map(given => includes_all or not given)
  circles = find(found.lexicon, is_included)

  leads = leads_to(definitions, is_included)
  for a in 0..definitions.size {
    for b in 0..definitions.size {
      together = circles.count(circle => circle.senses.has(a) and circle.senses.has(b))
      expect together == if leads.has((a, b)) and leads.has((b, a)) { 1 } else { 0 }
    }
  }

  for circle in circles {
    expect not circle.example.is_empty()
    for at, sense in circle.example {
      expect circle.senses.has(sense)
      expect definitions[sense].has(circle.example[(at + 1) % circle.example.size])
    }
  }
}

// Returns how many links it takes to get from `start` back to it, through these senses alone.
fn fewest_links_round(lexicon: Lexicon, senses: [Size], start: Size) -> Int? {
  var ends: List<Size> = [start]
  for links in 1..=senses.size {
    ends = senses.filter(used => ends.any(user => lexicon.definitions[user].has(used)))
    if ends.has(start) { return links }
  }

  none
}

test "the largest circle comes first, and each example is a shortest way round" (seed: u64) {
  lexicon = made_up(seed).lexicon
  is_included = List.filled(lexicon.size(), true)
  senses = List.filled_by(lexicon.size(), sense => Size(sense))
  circles = find(lexicon, is_included)
  expect circles.map(circle => circle.senses)
    == circles_among(senses, leads_to(lexicon.definitions, is_included))

  for circle in circles {
    expect circle.example[0] == circle.senses[0]
    expect fewest_links_round(lexicon, circle.senses, circle.senses[0]) == circle.example.size
  }
}

// The proof holds in any order of search, but a bad order would take minutes here.
test "a long chain of circles is only walked a few times, whichever way it runs" {
  size = 50_000
  step = each(-1, 1)
  chain =
    Lexicon(List.filled_by(size, sense => [some(sense), some((sense + step).clamp(0, size - 1))]))
  expect find(chain, List.filled(size, true)).size == size
}

test "one circle may go through the whole dictionary" {
  size = 50_000
  ring = Lexicon(List.filled_by(size, sense => [some((sense + 1) % size)]))
  expect find(ring, List.filled(size, true)).map(circle => circle.example.size) == [size]
}
