// Finds the one picture that would help most. It only proposes, and pictures.stet works out what a
// list of them really unlocks.
import graph { Graph }
import ./circles
import ./lexicon { Lexicon }
import ./understanding { Understanding }

// `most_unlocked` can't see that two pictures may unlock a great deal together, when neither does
// alone. `most_progress` can, since it gives credit for each word that a definition stops waiting
// for.
pub type Aim = most_unlocked | most_progress

pub type Search {
  lexicon: Frozen<Lexicon>,
  is_stuck: List<Bool>,

  // How many stuck senses each definition has. It's none if the definition has an unlinked word,
  // since no picture of another sense can then help it.
  waiting_for: List<Int?>,
}

pub fn Search.new(found: Understanding) -> Search {
  is_stuck = found.stuck_flags()
  var waiting_for: List<Int?> = found.lexicon.definitions.map(words => {
    if words.has(none) { none } else { some(0) }
  })

  for sense, users in found.lexicon.users {
    if not is_stuck[sense] { continue }
    for user in users {
      waiting_for[user] = waiting_for[user].map(count => count + 1)
    }
  }

  Search { lexicon: found.lexicon, is_stuck, waiting_for }
}

// `freed` starts with the sense that was drawn.
pub data Effect { freed: List<Size>, progress: Int }

// The credit for a definition's last stuck word. One of two earns half of it, and so on.
const full_credit = 1_000_000

pub fn Search.draw(edit self, sense: Size) -> Effect {
  require @is_stuck[sense]

  var freed: List<Size> = [sense], progress = 0, done = 0
  @is_stuck[sense] = false
  while done < freed.size {
    for user in @lexicon.users[freed[done]] {
      count = @waiting_for[user] else continue
      @waiting_for[user] = count - 1
      if not @is_stuck[user] { continue }

      progress += full_credit / count
      if count == 1 {
        @is_stuck[user] = false
        freed.push(user)
      }
    }

    done += 1
  }

  Effect { freed, progress }
}

fn Search.undo(edit self, effect: Effect) {
  for sense in effect.freed {
    @is_stuck[sense] = true
    for user in @lexicon.users[sense] {
      @waiting_for[user] = @waiting_for[user].map(count => count + 1)
    }
  }
}

// Tries the stuck senses, and leaves the search as it was. Returns none if no picture would help
// another sense or break a circle.
pub fn Search.best_picture(edit self, aim: Aim, skipped: Set<Size>) -> Size? {
  claim if result is some(sense) { not skipped.has(sense) }

  var best: Size? = none, best_score = (0, 0)

  // A sense that another picture would free can't unlock more than that picture does.
  var is_outdone = List.filled(@is_stuck.size, false)
  for sense in @deepest_first() {
    if is_outdone[sense] or skipped.has(sense) { continue }
    effect = @draw(sense)
    @undo(effect)
    for freed in effect.freed { is_outdone[freed] = true }

    score = match aim {
      :most_unlocked => (effect.freed.size - 1, effect.progress)
      :most_progress => (effect.progress, effect.freed.size - 1)
    }

    if score > best_score {
      best = sense
      best_score = score
    }
  }

  best else @first_on_a_circle(skipped)
}

// Orders the stuck senses so that a picture is tried before the senses that it frees. Otherwise a
// long chain would be walked once for each of its links. It's enough to follow one stuck word of
// each definition, since a picture that frees a sense lies on every path down from it.
fn Search.deepest_first(self) -> List<Size> {
  var stuck = List<Int>()
  paths = Graph.filled_by(@is_stuck.size, (edges, sense) => {
    if not @is_stuck[sense] { return }
    stuck.push(sense)
    for word in @lexicon.definitions[sense] {
      if word is some(used) and @is_stuck[used] { return edges.add(used) }
    }
  })

  // allow(slow-guard): one more pass over the stuck senses costs little beside the search.
  paths.postorder(stuck).map(sense => Size(sense))
}

fn Search.first_on_a_circle(self, skipped: Set<Size>) -> Size? {
  for sense, circle in circles.links_among(@lexicon, @is_stuck).cycles() {
    if circle is not none and not skipped.has(sense) { return sense }
  }

  none
}
