// Chooses the pictures under a limit on steps. It builds a list for each aim, and keeps the better
// one. If the words of one definition would unlock more than that, it builds a list that starts
// with those instead.
//
// The list has three rules to meet:
// 1. It isn't too short. If it has room, no single further picture would unlock anything.
// 2. It would be too short without any one of its pictures.
// 3. Each picture helps another sense into reach, at some point as the list is drawn.
//
// A picture is *covered* if the rest of its list brings into reach every other sense that it would.
// Only a covered picture can break rule 2 or 3, so `built` tries for a list with none. There may be
// no such list that meets rule 1, so `within_rules` then decides which covered pictures may stay.
import ./max_steps_search { Effect, MaxStepsSearch }
import ./picture_search { Aim, Search, is_allowed }
import ./understanding { MaxSteps, Understanding }

pub fn choose(
  found: Understanding,
  max_steps: MaxSteps,
  limit: Size,
  skipped: Set<Size>,
) -> List<Size> {
  claim is_allowed(result, limit, skipped)

  var search = MaxStepsSearch(found, max_steps)
  quick = built(edit search, [], limit, skipped)
  hopeful = filled(edit search, [], :most_progress, limit, skipped)
  patient = built(edit search, hopeful, limit, skipped)
  better = search.better_of(quick, patient)
  best = match search.best_words(found.lexicon, limit, skipped, search.try_out(better).unlocked) {
    some(words) => built(edit search, words, limit, skipped)
    none => better
  }

  within_rules(edit search, best, limit, skipped)
}

// Replacing pictures could go on forever. In a circle of three, with a limit of one step, each
// picture that's added covers the one before it.
const max_passes = 10

// Fills a list that begins as `start`, and replaces its covered pictures. That never lowers the
// number of undrawn senses in reach. Each pass ends by filling, so the list meets rule 1.
fn built(
  edit search: MaxStepsSearch,
  start: [Size],
  limit: Size,
  skipped: Set<Size>,
) -> List<Size> {
  proved require is_allowed(start, limit, skipped)
  claim is_allowed(result, limit, skipped)

  var chosen = copy start
  for _ in 0..max_passes {
    drop_covered(edit search, edit chosen, :always, skipped)
    kept = chosen.size
    chosen = filled(edit search, chosen, :most_unlocked, limit, skipped)
    if chosen.size == kept { break }
  }

  chosen
}

// Brings a list that meets rule 1 within the other two, and never lowers the number of undrawn
// senses in reach. Meeting either rule can break the other again. So if the passes run out, it ends
// on rule 2, and rule 3 gives way.
fn within_rules(
  edit search: MaxStepsSearch,
  start: [Size],
  limit: Size,
  skipped: Set<Size>,
) -> List<Size> {
  proved require is_allowed(start, limit, skipped)
  claim is_allowed(result, limit, skipped)

  var chosen = copy start
  for pass in 0..=max_passes {
    // Rule 2. Once a picture has gone, the list may do without one that it had kept.
    loop {
      before = chosen.size
      drop_covered(edit search, edit chosen, :unless_too_short, skipped)
      if chosen.size == before { break }
    }

    if pass == max_passes { break }

    // Rule 3, and then rule 1 for the places that it frees.
    kept = chosen.size
    while find_unhelpful(edit search, chosen) is some(at) { _ = chosen.remove(at) }
    if chosen.size == kept { break }
    chosen = filled(edit search, chosen, :most_unlocked, limit, skipped)
  }

  chosen
}

// ## The steps, which each leave the search as it was

// Adds the best picture for as long as there is one.
fn filled(
  edit search: MaxStepsSearch,
  start: [Size],
  aim: Aim,
  limit: Size,
  skipped: Set<Size>,
) -> List<Size> {
  proved require is_allowed(start, limit, skipped)
  claim is_allowed(result, limit, skipped)

  var chosen = copy start, effects: List<Effect> = [search.draw(start)]
  while chosen.size < limit {
    sense = search.best_picture(aim, limit - chosen.size, skipped) else break
    effects.push(search.draw([sense]))
    chosen.push(sense)
  }

  for effect in reverse effects { search.undo(effect) }
  chosen
}

type WhenToDrop = always | unless_too_short

// Goes through a list once, from its end, and judges each picture with the rest drawn.
fn drop_covered(
  edit search: MaxStepsSearch,
  edit chosen: List<Size>,
  when: WhenToDrop,
  skipped: Set<Size>,
) {
  claim chosen.size <= old chosen.size
  claim every sense in chosen { (old chosen).has(sense) }

  for at in reverse 0..chosen.size {
    sense = chosen.remove(at)
    rest = search.draw(chosen)
    stays = search.would_help(sense)
      or (when is :unless_too_short and search.best_picture(:most_unlocked, 1, skipped) is not none)
    if stays { chosen.insert(at, sense) }
    search.undo(rest)
  }
}

// Returns the place of the first picture that breaks rule 3.
fn find_unhelpful(edit search: MaxStepsSearch, chosen: [Size]) -> Size? {
  for at, sense in chosen {
    var effects: List<Effect> = [search.draw(chosen[..at])]
    var helps = search.would_help(sense)
    for later in chosen[at + 1..] {
      if helps { break }
      effects.push(search.draw([later]))
      helps = search.would_help(sense)
    }

    for effect in reverse effects { search.undo(effect) }
    if not helps { return at }
  }

  none
}
