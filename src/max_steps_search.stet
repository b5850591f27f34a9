// Tries out pictures under a limit on steps. Unlike any_steps_search.stet, it has to follow a
// picture through the senses that are already understood, since taking a step off those may be what
// helps.
import ./lexicon { Lexicon }
import ./picture_search {
  Aim, Search, Trial, full_credit, is_large, max_links_in_all, progress_share,
}
import ./understanding { MaxSteps, Understanding }

// How many of a definition's distinct words take each number of steps. A word *blocks* it if it's
// stuck or takes `max_steps` or more, and all of those are counted at `max_steps`.
type WordCounts = [u16; 11]

pub type MaxStepsSearch {
  lexicon: Frozen<Lexicon>,
  max_steps: MaxSteps,

  // This is `max_steps + 1` for every sense that's out of reach.
  steps: List<Int>,

  // This is none if no picture of another sense can help, since the sense is given or has an
  // unlinked word.
  word_counts: List<WordCounts?>,

  // The senses that `draw` has yet to lower to each number of steps. They're empty between calls.
  due: List<List<Size>>,
  may_stop_early: Bool,
  links_followed: Int = 0,
}

pub fn MaxStepsSearch.new(found: Understanding, max_steps: MaxSteps) -> MaxStepsSearch {
  steps =
    found.steps.map(count => if count is some(n) and n <= max_steps { n } else { max_steps + 1 })
  var word_counts: List<WordCounts?> = List.filled_by(steps.size, sense => {
    if found.is_given[sense] or found.lexicon.definitions[sense].has(none) { return none }
    some([0; 11])
  })

  for sense, users in found.lexicon.users {
    for user in users {
      if edit word_counts[user] is some(counts) { counts[min(steps[sense], max_steps)] += 1 }
    }
  }

  due = List.filled(max_steps + 1, List<Size>())
  MaxStepsSearch {
    lexicon: found.lexicon,
    max_steps,
    steps,
    word_counts,
    due,
    may_stop_early: is_large(found.lexicon),
  }
}

data Change { sense: Size, before: Int, after: Int }

// `unlocked` counts the senses that came into reach, apart from those that were drawn.
pub type Effect { changes: List<Change> = [], unlocked: Int = 0 }

// Works outward a step at a time, so each sense is only lowered once.
pub fn MaxStepsSearch.draw(edit self, senses: [Size]) -> Effect {
  var effect = Effect {}
  @due[0].extend(senses)
  for after in 0..=@max_steps {
    while @due[after].pop() is some(sense) {
      before = @steps[sense]
      if before <= after { continue }
      @steps[sense] = after
      effect.changes.push(Change { sense, before, after })
      if after > 0 and before > @max_steps { effect.unlocked += 1 }
      if after < @max_steps { @tell_users(sense, min(before, @max_steps), after) }
    }
  }

  effect
}

fn MaxStepsSearch.tell_users(edit self, word: Size, before: Int, after: Int) {
  @links_followed += @lexicon.users[word].size
  for user in @lexicon.users[word] {
    edit counts = @word_counts[user] else continue
    counts[before] -= 1
    counts[after] += 1
    if counts[before] > 0 { continue }

    var hardest: Int = @max_steps
    while counts[hardest] == 0 { hardest -= 1 }
    if hardest + 1 < @steps[user] { @due[hardest + 1].push(user) }
  }
}

// Only the latest effect that's still in force can be undone.
pub fn MaxStepsSearch.undo(edit self, effect: Effect) {
  for change in effect.changes {
    @steps[change.sense] = change.before
    if change.after == @max_steps { continue }
    for user in @lexicon.users[change.sense] {
      edit counts = @word_counts[user] else continue
      counts[change.after] -= 1
      counts[min(change.before, @max_steps)] += 1
    }
  }
}

pub MaxStepsSearch is Search {
  fn is_blocked(self, entry: Size) -> Bool {
    @steps[entry] > @max_steps and @word_counts[entry] is not none
  }

  fn blocks(self, word: Size) -> Bool { @steps[word] >= @max_steps }

  fn try_out(edit self, senses: [Size]) -> Trial {
    followed_before = @links_followed
    effect = @draw(senses)
    @undo(effect)
    Trial { unlocked: effect.unlocked, links_followed: @links_followed - followed_before }
  }
}

// Whether a picture of this sense would bring another into reach.
pub fn MaxStepsSearch.would_help(edit self, sense: Size) -> Bool { @try_out([sense]).unlocked > 0 }

// Returns the picture that serves the aim best, or none if none serves it. For `most_unlocked`, it
// has to unlock something by itself. `room` is how many pictures the list can still take.
//
// A picture can only lower a sense from among the first `max_steps` words of a longest path down
// from it. So trying them all follows each link no more than that many times.
pub fn MaxStepsSearch.best_picture(edit self, aim: Aim, room: Size, skipped: Set<Size>) -> Size? {
  claim if result is some(sense) { not skipped.has(sense) }

  if @may_stop_early and @links_followed > max_links_in_all { return none }

  credits = if aim is :most_progress { some(@credits(room, skipped)) } else { none }
  var best: Size? = none, best_score = (0, 0)
  for sense in 0..@steps.size {
    if @steps[sense] == 0 or skipped.has(sense) { continue }
    effect = @draw([sense])
    @undo(effect)
    var gain = effect.unlocked * full_credit
    if credits is some(earned) {
      gain += effect.changes.sum(change => if change.after < @max_steps {
        earned[change.sense]
      } else {
        0
      })
    }

    // On a tie, it's better to bring the sense that's drawn into reach too.
    score = (gain, Int(@steps[sense] > @max_steps))
    if gain > 0 and score > best_score {
      best = sense
      best_score = score
    }
  }

  best
}

// Returns the credit for each word that stops blocking, from the definitions that others will still
// block. Only those count whose blocking words could all be drawn.
fn MaxStepsSearch.credits(self, room: Size, skipped: Set<Size>) -> List<Int> {
  var shares = List.filled_by(@steps.size, user => {
    counts = @word_counts[user] else return 0
    count = Int(counts[@max_steps])
    if @steps[user] > @max_steps and 2 <= count <= room { progress_share(count) } else { 0 }
  })

  for sense, users in @lexicon.users {
    if @steps[sense] < @max_steps or not skipped.has(sense) { continue }
    for user in users { shares[user] = 0 }
  }

  List.filled_by(@steps.size, sense => {
    if @steps[sense] < @max_steps { 0 } else { @lexicon.users[sense].sum(user => shares[user]) }
  })
}
