// Where following definitions leads, when only some of the senses are included.
import ./lexicon { Lexicon }

pub spec fn is_defined_with(lexicon: Lexicon, user: Size, used: Size) -> Bool {
  user < lexicon.definitions.size and lexicon.definitions[user].has(some(used))
}

pub spec fn links_to(lexicon: Lexicon, is_included: [Bool], user: Size, used: Size) -> Bool {
  is_included.get(user) == true
    and is_included.get(used) == true
    and is_defined_with(lexicon, user, used)
}

// Whether following one link or more gets from `start` to `end`.
pub spec fn leads_to(lexicon: Lexicon, is_included: [Bool], start: Size, end: Size) -> Bool {
  opaque

  any links: Count { leads_within(lexicon, is_included, start, end, links.count) }
}

spec data Count { count: Int }

spec fn leads_within(
  lexicon: Lexicon,
  is_included: [Bool],
  start: Size,
  end: Size,
  links: Int,
) -> Bool {
  decreases max(links, 0)

  links > 0 and any user: Size {
    links_to(lexicon, is_included, user, end)
      and (user == start or leads_within(lexicon, is_included, start, user, links - 1))
  }
}

pub spec fn lead_to_each_other(lexicon: Lexicon, is_included: [Bool], a: Size, b: Size) -> Bool {
  leads_to(lexicon, is_included, a, b) and leads_to(lexicon, is_included, b, a)
}

// Whether the senses that are left are some of the included ones, with all or none of each circle.
pub spec fn splits_no_circle(lexicon: Lexicon, is_included: [Bool], is_left: [Bool]) -> Bool {
  every sense: Size {
    if is_left.get(sense) == true {
      is_included.get(sense) == true and every other: Size {
        if lead_to_each_other(lexicon, is_included, sense, other) { is_left.get(other) == true }
      }
    }
  }
}

pub spec fn is_search_from(
  lexicon: Lexicon,
  is_included: [Bool],
  start: Size,
  reached: Map<Size, Size>,
) -> Bool {
  (every sense: Size {
    reached.has(sense) == leads_to(lexicon, is_included, start, sense)
  })
    and every sense, user in reached {
      links_to(lexicon, is_included, user, sense) and (user == start or reached.has(user))
    }
}

// Returns each sense that `start` leads to, with the sense before it on a shortest way there. It
// only has `start` itself if that's on a circle.
pub fn reached_from(lexicon: Lexicon, is_included: [Bool], start: Size) -> Map<Size, Size> {
  require is_included.size == lexicon.definitions.size
  require start < is_included.size and is_included[start]
  claim is_search_from(lexicon, is_included, start, result)

  var reached = Map<Size, Size>(), queue: List<Size> = [start], done: Size = 0
  while done < queue.size {
    invariant every sense: Size { queue.has(sense) == (sense == start or reached.has(sense)) }
    invariant every sense, user in reached {
      links_to(lexicon, is_included, user, sense)
        and (user == start or reached.has(user))
        and leads_to(lexicon, is_included, start, sense)
    }

    invariant every at in 0..done {
      every used: Size {
        if links_to(lexicon, is_included, queue[at], used) { reached.has(used) }
      }
    }

    user = queue[done]
    spec queued = queue
    spec found = reached
    for at, word in lexicon.definitions[user] {
      invariant queued.is_prefix_of(queue) and every sense, _ in found { reached.has(sense) }
      invariant every seen in lexicon.definitions[user][..at] {
        if seen is some(sense) and is_included[sense] { reached.has(sense) }
      }

      if word is some(used) and is_included[used] and not reached.has(used) {
        proof one_more_link(lexicon, is_included, start, user, used)
        reached[used] = user
        queue.push(used)
      }
    }

    done += 1
  }

  proof never_leaves(lexicon, is_included, start, sense => reached.has(sense))
  reached
}

// ## Lemmas

pub proof fn one_more_link(
  lexicon: Lexicon,
  is_included: [Bool],
  start: Size,
  user: Size,
  used: Size,
) {
  require user == start or leads_to(lexicon, is_included, start, user)
  require links_to(lexicon, is_included, user, used)
  claim leads_to(lexicon, is_included, start, used)

  if user == start {
    some_count_will_do(lexicon, is_included, start, used, Count { count: 1 })
  } else {
    prove every links: Count {
      if leads_within(lexicon, is_included, start, user, links.count) {
        leads_to(lexicon, is_included, start, used)
      }
    } by {
      some_count_will_do(lexicon, is_included, start, used, Count { count: links.count + 1 })
    }
  }
}

proof fn some_count_will_do(
  lexicon: Lexicon,
  is_included: [Bool],
  start: Size,
  end: Size,
  links: Count,
) {
  require leads_within(lexicon, is_included, start, end, links.count)
  claim leads_to(lexicon, is_included, start, end)
}

// If every link from `start` goes into some set of senses, and no link leaves that set, then it has
// all that `start` leads to.
pub proof fn never_leaves(
  lexicon: Lexicon,
  is_included: [Bool],
  start: Size,
  is_inside: fn(Size) -> Bool,
) {
  require every user: Size {
    every used: Size {
      if links_to(lexicon, is_included, user, used) and (user == start or is_inside(user)) {
        is_inside(used)
      }
    }
  }

  claim every end: Size {
    if leads_to(lexicon, is_included, start, end) { is_inside(end) }
  }

  prove every end: Size {
    every links: Count {
      if leads_within(lexicon, is_included, start, end, links.count) { is_inside(end) }
    }
  } by {
    never_leaves_within(lexicon, is_included, start, end, links.count, is_inside)
  }
}

proof fn never_leaves_within(
  lexicon: Lexicon,
  is_included: [Bool],
  start: Size,
  end: Size,
  links: Int,
  is_inside: fn(Size) -> Bool,
) {
  require every user: Size {
    every used: Size {
      if links_to(lexicon, is_included, user, used) and (user == start or is_inside(user)) {
        is_inside(used)
      }
    }
  }

  require leads_within(lexicon, is_included, start, end, links)
  decreases max(links, 0)
  claim is_inside(end)

  prove every user: Size {
    if leads_within(lexicon, is_included, start, user, links - 1) { is_inside(user) }
  } by {
    never_leaves_within(lexicon, is_included, start, user, links - 1, is_inside)
  }
}

pub proof fn leads_on(lexicon: Lexicon, is_included: [Bool], start: Size, via: Size) {
  require leads_to(lexicon, is_included, start, via)
  claim every end: Size {
    if leads_to(lexicon, is_included, via, end) { leads_to(lexicon, is_included, start, end) }
  }

  follows_every_link(lexicon, is_included, start)
  never_leaves(lexicon, is_included, via, sense => leads_to(lexicon, is_included, start, sense))
}

proof fn follows_every_link(lexicon: Lexicon, is_included: [Bool], start: Size) {
  claim every user: Size {
    every used: Size {
      if links_to(lexicon, is_included, user, used)
          and (user == start or leads_to(lexicon, is_included, start, user)) {
        leads_to(lexicon, is_included, start, used)
      }
    }
  } by {
    one_more_link(lexicon, is_included, start, user, used)
  }
}

pub proof fn circles_that_meet_are_one(lexicon: Lexicon, is_included: [Bool], start: Size) {
  claim every member: Size {
    every other: Size {
      if lead_to_each_other(lexicon, is_included, start, member) {
        lead_to_each_other(lexicon, is_included, start, other)
          == lead_to_each_other(lexicon, is_included, member, other)
      }
    }
  } by {
    leads_on(lexicon, is_included, start, member)
    leads_on(lexicon, is_included, member, start)
  }
}

pub proof fn taking_a_circle_splits_none(
  lexicon: Lexicon,
  is_included: [Bool],
  was_left: [Bool],
  is_left: [Bool],
  start: Size,
) {
  require splits_no_circle(lexicon, is_included, was_left)
  require every sense: Size {
    (is_left.get(sense) == true)
      == (was_left.get(sense) == true
        and sense != start
        and not lead_to_each_other(lexicon, is_included, start, sense))
  }

  claim splits_no_circle(lexicon, is_included, is_left)

  circles_that_meet_are_one(lexicon, is_included, start)
}

// Leaving out other circles, or senses that are on none, doesn't change the circle of `start`.
pub proof fn circle_is_kept(lexicon: Lexicon, is_included: [Bool], is_left: [Bool], start: Size) {
  require splits_no_circle(lexicon, is_included, is_left) and is_left.get(start) == true
  claim every other: Size {
    lead_to_each_other(lexicon, is_left, start, other)
      == lead_to_each_other(lexicon, is_included, start, other)
  } by {
    no_way_is_gained(lexicon, is_included, is_left, start)
    no_way_is_gained(lexicon, is_included, is_left, other)
    if lead_to_each_other(lexicon, is_included, start, other) {
      no_way_round_is_lost(lexicon, is_included, is_left, start, other)
    }
  }
}

proof fn no_way_is_gained(lexicon: Lexicon, is_included: [Bool], is_left: [Bool], start: Size) {
  require splits_no_circle(lexicon, is_included, is_left)
  claim every end: Size {
    if leads_to(lexicon, is_left, start, end) { leads_to(lexicon, is_included, start, end) }
  }

  follows_every_link(lexicon, is_included, start)
  never_leaves(lexicon, is_left, start, sense => leads_to(lexicon, is_included, start, sense))
}

proof fn no_way_round_is_lost(
  lexicon: Lexicon,
  is_included: [Bool],
  is_left: [Bool],
  start: Size,
  end: Size,
) {
  require splits_no_circle(lexicon, is_included, is_left) and is_left.get(start) == true
  require lead_to_each_other(lexicon, is_included, start, end)
  claim leads_to(lexicon, is_left, start, end)

  // Each sense on the way leads back to `start` too, so it's still there.
  prove every user: Size {
    every used: Size {
      if links_to(lexicon, is_included, user, used)
          and leads_to(lexicon, is_included, used, start) {
        leads_to(lexicon, is_included, user, start)
      }
    }
  } by {
    one_more_link(lexicon, is_included, user, user, used)
    leads_on(lexicon, is_included, user, used)
  }

  follows_every_link(lexicon, is_left, start)
  never_leaves(lexicon, is_included, start, sense => {
    leads_to(lexicon, is_included, start, sense)
      and (leads_to(lexicon, is_left, start, sense)
        or not leads_to(lexicon, is_included, sense, start))
  })
}
