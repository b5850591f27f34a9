// Chooses the pictures when there's no limit on steps. It builds a list for each aim, and keeps the
// better one. If the words of one definition would unlock more than that, it builds a list that
// starts with those instead.
//
// A picture is *covered* if the rest of its list frees every other sense that it would, and breaks
// every circle that it would. No list keeps such a picture.
import ./any_steps_search { AnyStepsSearch }
import ./picture_search { Aim, Search, is_allowed }
import ./understanding { Understanding }

pub fn choose(found: Understanding, limit: Size, skipped: Set<Size>) -> List<Size> {
  claim is_allowed(result, limit, skipped)

  var search = AnyStepsSearch(found)
  quick = built(edit search, [], :most_unlocked, limit, skipped)
  patient = built(edit search, [], :most_progress, limit, skipped)
  better = search.better_of(quick, patient)
  words = search.best_words(found.lexicon, limit, skipped, search.try_out(better).unlocked)
    else return better
  start = without_covered(edit search, words)
  built(edit search, start, :most_unlocked, limit, skipped)
}

// Fills a list that begins as `start`, and leaves the search as it was. The list ends up unlocking
// at least as many as `start` does.
fn built(
  edit search: AnyStepsSearch,
  start: [Size],
  aim: Aim,
  limit: Size,
  skipped: Set<Size>,
) -> List<Size> {
  proved require is_allowed(start, limit, skipped)
  claim is_allowed(result, limit, skipped)

  var chosen = copy start, pass_aim = aim, tries = 0
  most_tries = picture_search.most_tries(search.lexicon, limit)

  // Some pictures turn out to be covered, and a further pass fills the places that this frees. Each
  // of those passes unlocks another sense or breaks a circle for good, so they come to an end. But
  // there may be one for each sense, which takes too long in a large dictionary.
  while chosen.size < limit {
    var effects = search.draw_all(chosen)
    kept = chosen.size
    while chosen.size < limit and tries != most_tries {
      tries += 1
      room = limit - chosen.size
      if room == 1 { pass_aim = :most_unlocked }  // No picture will finish what this one begins.
      sense = search.best_picture(pass_aim, room, skipped) else break
      effects.push(search.draw(sense))
      chosen.push(sense)
    }

    search.undo_all(effects)
    if chosen.size == kept { break }
    chosen = without_covered(edit search, chosen)
    pass_aim = :most_unlocked
  }

  chosen
}

// Goes through a list from its end, and drops each picture that's covered. It leaves the search as
// it was.
//
// Each half is drawn once while all of the other half is judged. Drawing the rest of the list
// afresh for each picture is too slow, since a list may go through thousands of passes.
fn without_covered(edit search: AnyStepsSearch, senses: [Size]) -> List<Size> {
  decreases senses.size
  claim result.size <= senses.size
  claim every sense in result { senses.has(sense) }

  if senses.size <= 1 { return senses.filter(sense => search.would_help(sense)) }

  (early, late) = (senses[..senses.size / 2], senses[senses.size / 2..])
  early_effects = search.draw_all(early)
  kept_late = without_covered(edit search, late)
  search.undo_all(early_effects)

  late_effects = search.draw_all(kept_late)
  kept_early = without_covered(edit search, early)
  search.undo_all(late_effects)
  kept_early + kept_late
}
