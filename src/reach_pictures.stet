// Chooses the pictures for a class that has a limit on steps. It builds a list for each aim, and
// keeps the better one. If the words of one definition would unlock more than that, it builds a
// list that starts with those instead.
import ./picture_search { Aim }
import ./reach_search { Effect, ReachSearch }
import ./understanding { MaxSteps, Understanding }

pub fn choose(
  found: Understanding,
  max_steps: MaxSteps,
  limit: Size,
  skipped: Set<Size>,
) -> List<Size> {
  claim result.size <= limit
  claim every sense in result { not skipped.has(sense) }

  var search = ReachSearch(found, max_steps)
  quick = finish(edit search, [], limit, skipped)
  hopeful = filled(edit search, [], :most_progress, limit, skipped)
  patient = finish(edit search, hopeful, limit, skipped)
  better = if search.try_out(patient).unlocked > search.try_out(quick).unlocked {
    patient
  } else {
    quick
  }

  words = search.best_words(limit, skipped, search.try_out(better).unlocked) else return better
  finish(edit search, words, limit, skipped)
}

// Dropping and filling could go on forever. In a circle of three, with a limit of one step, each
// picture that's added makes the one before it needless.
const max_passes = 10

// Drops needless pictures, and fills their places with pictures that each unlock something. Neither
// lowers the number of undrawn senses that the list brings into reach.
fn finish(edit search: ReachSearch, start: [Size], limit: Size, skipped: Set<Size>) -> List<Size> {
  proved require start.size <= limit and every sense in start { not skipped.has(sense) }
  claim result.size <= limit
  claim every sense in result { not skipped.has(sense) }

  var chosen = copy start
  for _ in 0..max_passes {
    drop_needless(edit search, edit chosen)
    kept = chosen.size
    chosen = filled(edit search, chosen, :most_unlocked, limit, skipped)
    if chosen.size == kept { break }
  }

  chosen
}

// Adds the best picture for as long as there is one, and leaves the search as it was.
fn filled(
  edit search: ReachSearch,
  start: [Size],
  aim: Aim,
  limit: Size,
  skipped: Set<Size>,
) -> List<Size> {
  proved require start.size <= limit and every sense in start { not skipped.has(sense) }
  claim result.size <= limit
  claim every sense in result { not skipped.has(sense) }

  var chosen = copy start, effects: List<Effect> = [search.draw(start)]
  while chosen.size < limit {
    sense = search.best_picture(aim, limit - chosen.size, skipped) else break
    effects.push(search.draw([sense]))
    chosen.push(sense)
  }

  for effect in reverse effects { search.undo(effect) }
  chosen
}

// Keeps a picture only if leaving it out would put another sense out of reach.
fn drop_needless(edit search: ReachSearch, edit chosen: List<Size>) {
  claim chosen.size <= old chosen.size
  claim every sense in chosen { (old chosen).has(sense) }

  for at in reverse 0..chosen.size {
    sense = chosen.remove(at)
    others = search.draw(chosen)
    if search.try_out([sense]).unlocked > 0 { chosen.insert(at, sense) }
    search.undo(others)
  }
}
