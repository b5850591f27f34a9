// Tries out pictures when there's no limit on steps, so all that matters is whether a sense is
// stuck.
import graph { Graph }
import ./circles
import ./lexicon { Lexicon }
import ./picture_search { Aim, Search, Trial, full_credit, tie_break_share }
import ./understanding { Understanding }

pub type AnyStepsSearch {
  pub readonly lexicon: Frozen<Lexicon>,
  is_stuck: List<Bool>,

  // How many stuck senses each definition has. It's none if the definition has an unlinked word,
  // since no picture of another sense can then help it.
  waiting_for: List<Int?>,
}

pub fn AnyStepsSearch.new(found: Understanding) -> AnyStepsSearch {
  is_stuck = found.stuck_flags()
  var waiting_for: List<Int?> = found.lexicon.definitions.map(words => {
    if words.has(none) { none } else { some(0) }
  })

  for sense, users in found.lexicon.users {
    if not is_stuck[sense] { continue }
    for user in users {
      waiting_for[user] = waiting_for[user].map(count => count + 1)
    }
  }

  AnyStepsSearch { lexicon: found.lexicon, is_stuck, waiting_for }
}

// `freed` starts with the sense that was drawn.
pub data Effect { freed: List<Size>, progress: Int }

// A definition's last stuck word earns the full credit as progress, one of two earns half, and so
// on.
pub fn AnyStepsSearch.draw(edit self, sense: Size) -> Effect {
  require @is_stuck[sense]

  var freed: List<Size> = [sense], progress = 0, done = 0
  @is_stuck[sense] = false
  while done < freed.size {
    for user in @lexicon.users[freed[done]] {
      count = @waiting_for[user] else continue
      @waiting_for[user] = count - 1
      if not @is_stuck[user] { continue }

      progress += full_credit / count
      if count == 1 {
        @is_stuck[user] = false
        freed.push(user)
      }
    }

    done += 1
  }

  Effect { freed, progress }
}

fn AnyStepsSearch.undo(edit self, effect: Effect) {
  for sense in effect.freed {
    @is_stuck[sense] = true
    for user in @lexicon.users[sense] {
      @waiting_for[user] = @waiting_for[user].map(count => count + 1)
    }
  }
}

// A sense that an earlier one frees has no effect of its own.
pub fn AnyStepsSearch.draw_all(edit self, senses: [Size]) -> List<Effect> {
  var effects = List<Effect>()
  for sense in senses {
    if @is_stuck[sense] { effects.push(@draw(sense)) }
  }

  effects
}

pub fn AnyStepsSearch.undo_all(edit self, effects: [Effect]) {
  for effect in effects { @undo(effect) }
}

pub AnyStepsSearch is Search {
  fn is_blocked(self, entry: Size) -> Bool { @is_stuck[entry] and @waiting_for[entry] is not none }
  fn blocks(self, word: Size) -> Bool { @is_stuck[word] }

  // The senses have to be stuck, and all different.
  fn try_out(edit self, senses: [Size]) -> Trial {
    effects = @draw_all(senses)
    @undo_all(effects)
    Trial {
      unlocked: effects.sum(effect => effect.freed.size) - senses.size,
      links_followed: effects.sum(effect => effect.freed.sum(freed => @lexicon.users[freed].size)),
    }
  }
}

// Whether a picture of this sense would free another, or break a circle.
pub fn AnyStepsSearch.would_help(self, sense: Size) -> Bool {
  if not @is_stuck[sense] { return false }
  @lexicon.users[sense].any(user => @is_stuck[user] and @waiting_for[user] == 1)
    or circles.links_among(@lexicon, @is_stuck).shortest_path(sense, other => other == sense)
      is not none
}

// Tries the stuck senses, and leaves the search as it was. `room` is how many pictures the list can
// still take. If no picture has a sure gain, `most_unlocked` works on a definition that there's
// room to finish. Returns none if no picture would serve the aim or break a circle.
pub fn AnyStepsSearch.best_picture(edit self, aim: Aim, room: Size, skipped: Set<Size>) -> Size? {
  claim if result is some(sense) { not skipped.has(sense) }

  var best: Size? = none, best_score = (0, 0)
  credits = @finishing_credits(room, skipped)

  // A sense that another picture would free can't unlock more than that picture does.
  var is_outdone = List.filled(@is_stuck.size, false)
  for sense in @deepest_first() {
    if is_outdone[sense] or skipped.has(sense) { continue }
    effect = @draw(sense)
    @undo(effect)
    for freed in effect.freed { is_outdone[freed] = true }

    score = match aim {
      :most_unlocked => (effect.freed.size - 1, @lexicon.users[sense].sum(user => credits[user]))
      :most_progress => (effect.progress, effect.freed.size - 1)
    }

    if score > best_score {
      best = sense
      best_score = score
    }
  }

  best else @best_on_a_circle(skipped)
}

// Returns the credit for drawing one word of each definition. It's 0 unless there's room to draw
// all of that definition's stuck words.
fn AnyStepsSearch.finishing_credits(self, room: Size, skipped: Set<Size>) -> List<Int> {
  var credits = List.filled_by(@is_stuck.size, user => {
    count = @waiting_for[user] else return 0
    if not @is_stuck[user] or not (0 < count <= room) { return 0 }
    if @lexicon.definitions[user].has(user) { 0 } else { tie_break_share(count) }
  })

  for sense, users in @lexicon.users {
    if not (@is_stuck[sense] and skipped.has(sense)) { continue }
    for user in users { credits[user] = 0 }
  }

  credits
}

// Orders the stuck senses so that a picture is tried before the senses that it frees. Otherwise a
// long chain would be walked once for each of its links. It's enough to follow one stuck word of
// each definition, since a picture that frees a sense lies on every path down from it.
fn AnyStepsSearch.deepest_first(self) -> List<Size> {
  var stuck = List<Int>()
  paths = Graph.filled_by(@is_stuck.size, (edges, sense) => {
    if not @is_stuck[sense] { return }
    stuck.push(sense)
    for word in @lexicon.definitions[sense] {
      if word is some(used) and @is_stuck[used] { return edges.add(used) }
    }
  })

  // allow(slow-guard): one more pass over the stuck senses costs little beside the search.
  paths.postorder(stuck).map(sense => Size(sense))
}

// Of the senses that are on a circle, returns the one that most definitions have.
fn AnyStepsSearch.best_on_a_circle(self, skipped: Set<Size>) -> Size? {
  claim if result is some(sense) { not skipped.has(sense) }

  var best: Size? = none, most_users = 0
  for sense, circle in circles.links_among(@lexicon, @is_stuck).cycles() {
    if circle is none or skipped.has(sense) { continue }
    if @lexicon.users[sense].size > most_users {
      best = sense
      most_users = @lexicon.users[sense].size
    }
  }

  best
}
