import ./samples { circles_among, days_to_learn, leads_to, made_up, understand }

test "only what the sense depends on is in its way" {
  found = understand([[1, 2, 5], [3, none], [4], [], [2], [6], [], [7]], [5])
  expect find(found, 0) == Obstacles {
    undefined: [3],
    with_unlinked_words: [1],
    circles: [Circle { senses: [2, 4], example: [2, 4] }],
  }

  expect find(found, 5) == Obstacles {}
}

test "the obstacles are those beneath the sense, and no others" (seed: u64) {
  found = made_up(seed)
  definitions = found.lexicon.definitions
  is_stuck = days_to_learn(definitions, found.is_given).map(day => day is none)
  leads = leads_to(definitions, is_stuck)
  senses = List.filled_by(definitions.size, sense => Size(sense))

  for goal in senses {
    beneath =
      senses.filter(sense => is_stuck[sense] and (sense == goal or leads.has((goal, sense))))
    obstacles = find(found, goal)
    expect obstacles.undefined == beneath.filter(sense => definitions[sense].is_empty())
    expect obstacles.with_unlinked_words == beneath.filter(sense => definitions[sense].has(none))
    expect obstacles.circles.map(circle => circle.senses) == circles_among(beneath, leads)
  }
}

test "a stuck sense has obstacles, and clearing them all frees it" (seed: u64) {
  found = made_up(seed)
  for goal in 0..found.steps.size {
    obstacles = find(found, goal)
    expect (obstacles != Obstacles {}) == found.is_stuck(goal)

    // Unlinked words are left out, and the other obstacles get pictures.
    var definitions = copy found.lexicon.definitions, given = copy obstacles.undefined
    for circle in obstacles.circles { given.extend(circle.senses) }
    for sense in obstacles.with_unlinked_words {
      definitions[sense].retain(word => word is not none)
      if definitions[sense].is_empty() { given.push(sense) }
    }

    for sense, is_given in found.is_given {
      if is_given { given.push(sense) }
    }

    expect not understand(definitions, given).is_stuck(goal)
  }
}
