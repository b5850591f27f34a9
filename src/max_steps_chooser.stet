// Chooses the pictures for a class that has a limit on steps. It builds a list for each aim, and
// keeps the better one. If the words of one definition would unlock more than that, it builds a
// list that starts with those instead. Last, it takes out any picture that the list can do without.
import ./max_steps_search { Effect, MaxStepsSearch }
import ./picture_search { Aim, Search }
import ./understanding { MaxSteps, Understanding }

pub fn choose(
  found: Understanding,
  max_steps: MaxSteps,
  limit: Size,
  skipped: Set<Size>,
) -> List<Size> {
  claim result.size <= limit
  claim every sense in result { not skipped.has(sense) }

  var search = MaxStepsSearch(found, max_steps)
  quick = finish(edit search, [], limit, skipped)
  hopeful = filled(edit search, [], :most_progress, limit, skipped)
  patient = finish(edit search, hopeful, limit, skipped)
  better = search.better_of(quick, patient)
  best = match search.best_words(found.lexicon, limit, skipped, search.try_out(better).unlocked) {
    some(words) => finish(edit search, words, limit, skipped)
    none => better
  }

  trim(edit search, best, limit, skipped)
}

// Dropping and filling could go on forever. In a circle of three, with a limit of one step, each
// picture that's added makes the one before it needless.
const max_passes = 10

// Drops needless pictures, and fills their places with pictures that each unlock something. Neither
// lowers the number of undrawn senses that the list brings into reach.
fn finish(
  edit search: MaxStepsSearch,
  start: [Size],
  limit: Size,
  skipped: Set<Size>,
) -> List<Size> {
  proved require start.size <= limit and every sense in start { not skipped.has(sense) }
  claim result.size <= limit
  claim every sense in result { not skipped.has(sense) }

  var chosen = copy start
  for _ in 0..max_passes {
    drop_needless(edit search, edit chosen)
    kept = chosen.size
    chosen = filled(edit search, chosen, :most_unlocked, limit, skipped)
    if chosen.size == kept { break }
  }

  chosen
}

// Adds the best picture for as long as there is one, and leaves the search as it was.
fn filled(
  edit search: MaxStepsSearch,
  start: [Size],
  aim: Aim,
  limit: Size,
  skipped: Set<Size>,
) -> List<Size> {
  proved require start.size <= limit and every sense in start { not skipped.has(sense) }
  claim result.size <= limit
  claim every sense in result { not skipped.has(sense) }

  var chosen = copy start, effects: List<Effect> = [search.draw(start)]
  while chosen.size < limit {
    sense = search.best_picture(aim, limit - chosen.size, skipped) else break
    effects.push(search.draw([sense]))
    chosen.push(sense)
  }

  for effect in reverse effects { search.undo(effect) }
  chosen
}

// Keeps a picture only if leaving it out would put another sense out of reach.
fn drop_needless(edit search: MaxStepsSearch, edit chosen: List<Size>) {
  claim chosen.size <= old chosen.size
  claim every sense in chosen { (old chosen).has(sense) }

  for at in reverse 0..chosen.size {
    sense = chosen.remove(at)
    others = search.draw(chosen)
    if search.try_out([sense]).unlocked > 0 { chosen.insert(at, sense) }
    search.undo(others)
  }
}

// If `finish` ran out of passes, its list can have pictures that later ones cover, and those may
// only stay as a last resort. Dropping one can leave another idle, if the two only helped together,
// so that gives up its place in turn. None of this lowers the number of undrawn senses that are in
// reach.
//
// On some rings this too could go on forever. The list then keeps an idle picture, and no spare
// one.
fn trim(edit search: MaxStepsSearch, start: [Size], limit: Size, skipped: Set<Size>) -> List<Size> {
  proved require start.size <= limit and every sense in start { not skipped.has(sense) }
  claim result.size <= limit
  claim every sense in result { not skipped.has(sense) }

  var chosen = copy start
  drop_spare(edit search, edit chosen, skipped)
  for _ in 0..max_passes {
    before = chosen.size
    while find_idle(edit search, chosen) is some(at) { _ = chosen.remove(at) }
    if chosen.size == before { break }
    chosen = filled(edit search, chosen, :most_unlocked, limit, skipped)
    drop_spare(edit search, edit chosen, skipped)
  }

  chosen
}

// Keeps a picture only if the list would be too short without it, since it or another would then
// unlock something. Dropping one can make one that was kept spare, so this goes on until none is.
fn drop_spare(edit search: MaxStepsSearch, edit chosen: List<Size>, skipped: Set<Size>) {
  claim chosen.size <= old chosen.size
  claim every sense in chosen { (old chosen).has(sense) }

  loop {
    before = chosen.size
    for at in reverse 0..before {
      sense = chosen.remove(at)
      others = search.draw(chosen)
      is_too_short = search.try_out([sense]).unlocked > 0
        or search.best_picture(:most_unlocked, 1, skipped) is not none
      if is_too_short { chosen.insert(at, sense) }
      search.undo(others)
    }

    if chosen.size == before { return }
  }
}

// Returns the place of a picture that no other sense needs, at any point as the list is drawn.
fn find_idle(edit search: MaxStepsSearch, chosen: [Size]) -> Size? {
  for at, sense in chosen {
    var effects: List<Effect> = [search.draw(chosen[..at])]
    var helps = search.try_out([sense]).unlocked > 0
    for later in chosen[at + 1..] {
      if helps { break }
      effects.push(search.draw([later]))
      helps = search.try_out([sense]).unlocked > 0
    }

    for effect in reverse effects { search.undo(effect) }
    if not helps { return at }
  }

  none
}
