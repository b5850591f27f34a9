// Where following definitions leads, when only some of the senses are included.
import ./lexicon { Lexicon }

// Whether both senses are included, and the first is defined with the second.
pub spec fn links_to(lexicon: Lexicon, is_included: [Bool], user: Size, used: Size) -> Bool {
  is_included.get(user) == true
    and is_included.get(used) == true
    and user < lexicon.definitions.size
    and lexicon.definitions[user].has(some(used))
}

// Whether following one link or more gets from `start` to `end`.
pub spec fn leads_to(lexicon: Lexicon, is_included: [Bool], start: Size, end: Size) -> Bool {
  opaque

  any links: Count { leads_within(lexicon, is_included, start, end, links.count) }
}

spec data Count { count: Int }

spec fn leads_within(
  lexicon: Lexicon,
  is_included: [Bool],
  start: Size,
  end: Size,
  links: Int,
) -> Bool {
  decreases max(links, 0)

  links > 0 and any user: Size {
    links_to(lexicon, is_included, user, end)
      and (user == start or leads_within(lexicon, is_included, start, user, links - 1))
  }
}

// Returns each sense that `start` leads to, with the sense before it on a shortest way there. It
// only has `start` itself if that's on a circle.
pub fn reached_from(lexicon: Lexicon, is_included: [Bool], start: Size) -> Map<Size, Size> {
  require is_included.size == lexicon.definitions.size
  require start < is_included.size and is_included[start]
  claim every sense: Size {
    result.has(sense) == leads_to(lexicon, is_included, start, sense)
  }

  claim every sense, user in result {
    links_to(lexicon, is_included, user, sense) and (user == start or result.has(user))
  }

  var reached = Map<Size, Size>(), queue: List<Size> = [start], done: Size = 0
  while done < queue.size {
    invariant done <= queue.size
    invariant every sense: Size { queue.has(sense) == (sense == start or reached.has(sense)) }
    invariant every sense, user in reached {
      links_to(lexicon, is_included, user, sense)
        and (user == start or reached.has(user))
        and leads_to(lexicon, is_included, start, sense)
    }

    invariant every at in 0..done {
      every used: Size {
        if links_to(lexicon, is_included, queue[at], used) { reached.has(used) }
      }
    }

    user = queue[done]
    spec queued = queue
    spec found = reached
    for at, word in lexicon.definitions[user] {
      invariant queued.is_prefix_of(queue) and every sense, _ in found { reached.has(sense) }
      invariant every seen in lexicon.definitions[user][..at] {
        if seen is some(sense) and is_included[sense] { reached.has(sense) }
      }

      if word is some(used) and is_included[used] and not reached.has(used) {
        proof one_more_link(lexicon, is_included, start, user, used)
        reached[used] = user
        queue.push(used)
      }
    }

    done += 1
  }

  proof never_leaves(lexicon, is_included, start, sense => reached.has(sense))
  reached
}

// ## Lemmas

pub proof fn one_more_link(
  lexicon: Lexicon,
  is_included: [Bool],
  start: Size,
  user: Size,
  used: Size,
) {
  require user == start or leads_to(lexicon, is_included, start, user)
  require links_to(lexicon, is_included, user, used)
  claim leads_to(lexicon, is_included, start, used)

  if user == start {
    some_count_will_do(lexicon, is_included, start, used, Count { count: 1 })
  } else {
    prove every links: Count {
      if leads_within(lexicon, is_included, start, user, links.count) {
        leads_to(lexicon, is_included, start, used)
      }
    } by {
      some_count_will_do(lexicon, is_included, start, used, Count { count: links.count + 1 })
    }
  }
}

proof fn some_count_will_do(
  lexicon: Lexicon,
  is_included: [Bool],
  start: Size,
  end: Size,
  links: Count,
) {
  require leads_within(lexicon, is_included, start, end, links.count)
  claim leads_to(lexicon, is_included, start, end)
}

// If every link from `start` goes into some set of senses, and no link leaves that set, then it has
// all that `start` leads to.
pub proof fn never_leaves(
  lexicon: Lexicon,
  is_included: [Bool],
  start: Size,
  is_inside: fn(Size) -> Bool,
) {
  require every user: Size {
    every used: Size {
      if links_to(lexicon, is_included, user, used) and (user == start or is_inside(user)) {
        is_inside(used)
      }
    }
  }

  claim every end: Size {
    if leads_to(lexicon, is_included, start, end) { is_inside(end) }
  }

  prove every end: Size {
    every links: Count {
      if leads_within(lexicon, is_included, start, end, links.count) { is_inside(end) }
    }
  } by {
    never_leaves_within(lexicon, is_included, start, end, links.count, is_inside)
  }
}

proof fn never_leaves_within(
  lexicon: Lexicon,
  is_included: [Bool],
  start: Size,
  end: Size,
  links: Int,
  is_inside: fn(Size) -> Bool,
) {
  require every user: Size {
    every used: Size {
      if links_to(lexicon, is_included, user, used) and (user == start or is_inside(user)) {
        is_inside(used)
      }
    }
  }

  require leads_within(lexicon, is_included, start, end, links)
  decreases max(links, 0)
  claim is_inside(end)

  prove every user: Size {
    if leads_within(lexicon, is_included, start, user, links - 1) { is_inside(user) }
  } by {
    never_leaves_within(lexicon, is_included, start, user, links - 1, is_inside)
  }
}
