// Suggests a short list of senses to illustrate. Finding the best list is NP-hard, so this builds
// two lists a picture at a time, and keeps the better one. If the words of one definition would
// unlock more than that, it builds a list that starts with those instead.
import ./circles
import ./picture_search { Aim, Search }
import ./understanding { Understanding, can_learn }

// `unlocks` counts the other senses that this picture makes understandable, once the pictures
// before it are drawn.
pub data Picture { sense: Size, unlocks: Int }

// Whether a child can learn a sense, by the spec's rule, once the `drawn` senses have pictures.
pub spec fn can_learn_with(found: Understanding, drawn: [Size], sense: Int) -> Bool {
  any depth: Size {
    can_learn(found.lexicon.definitions, given_with(found, drawn), sense, depth)
  }
}

spec fn given_with(found: Understanding, drawn: [Size]) -> [Bool] {
  range_list(0, found.is_given.size).map(sense => found.is_given[sense] or drawn.has(sense))
}

// How many other senses a child can learn with the picture at `at`, and can't with just those
// before it.
pub spec fn unlocked_by(found: Understanding, drawn: [Size], at: Int) -> Int {
  require 0 <= at < drawn.size

  range_list(0, found.steps.size).count(sense => {
    sense != drawn[at]
      and can_learn_with(found, drawn[..at + 1], sense)
      and not can_learn_with(found, drawn[..at], sense)
  })
}

pub fn suggest(found: Understanding, limit: Size, skipped: Set<Size>) -> List<Picture> {
  claim result.size <= limit
  claim every picture in result { not skipped.has(picture.sense) }

  // Each picture unlocks just as many senses as it promises.
  claim every at, picture in result {
    picture.unlocks == unlocked_by(found, result.map(each => each.sense), at)
  }

  quick = counted(found, choose(found, [], :most_unlocked, limit, skipped))
  patient = counted(found, choose(found, [], :most_progress, limit, skipped))
  better = if total_unlocked(patient) > total_unlocked(quick) { patient } else { quick }

  var search = Search(found)
  var words = search.best_words(limit, skipped, total_unlocked(better)) else return better
  drop_needless(found, edit words)
  counted(found, choose(found, words, :most_unlocked, limit, skipped))
}

// Returns how many senses will still be stuck once all of the pictures are drawn.
pub fn stuck_after(found: Understanding, pictures: [Picture]) -> Size {
  claim result == range_list(0, found.steps.size).count(sense => {
    not can_learn_with(found, pictures.map(picture => picture.sense), sense)
  })

  with_pictures(found, pictures.map(picture => picture.sense)).stuck_count()
}

fn total_unlocked(pictures: [Picture]) -> Int { pictures.sum(picture => picture.unlocks) }

// Fills a list that begins as `start`. It ends up unlocking at least as many as that does.
fn choose(
  found: Understanding,
  start: [Size],
  aim: Aim,
  limit: Size,
  skipped: Set<Size>,
) -> List<Size> {
  proved require start.size <= limit and every sense in start { not skipped.has(sense) }
  claim result.size <= limit
  claim every sense in result { not skipped.has(sense) }

  var chosen = copy start, pass_aim = aim

  // Some pictures turn out to be needless, and a further pass fills the places that this frees.
  // Each of those passes unlocks another sense or breaks a circle for good, so they come to an end.
  while chosen.size < limit {
    var search = Search(with_pictures(found, chosen))
    kept = chosen.size
    while chosen.size < limit {
      room = limit - chosen.size
      if room == 1 { pass_aim = :most_unlocked }  // No picture will finish what this one begins.
      sense = search.best_picture(pass_aim, room, skipped) else break
      _ = search.draw(sense)
      chosen.push(sense)
    }

    if chosen.size == kept { break }
    drop_needless(found, edit chosen)
    pass_aim = :most_unlocked
  }

  chosen
}

// Keeps a picture only if leaving it out would lose another sense, or leave a circle unbroken.
fn drop_needless(found: Understanding, edit chosen: List<Size>) {
  claim chosen.size <= old chosen.size
  claim every sense in chosen { (old chosen).has(sense) }

  var stuck_count = with_pictures(found, chosen).stuck_count()
  for at in reverse 0..chosen.size {
    sense = chosen.remove(at)
    without = with_pictures(found, chosen)
    if without.stuck_count() - stuck_count > 1 or is_on_a_circle(without, sense) {
      chosen.insert(at, sense)
    } else {
      stuck_count = without.stuck_count()
    }
  }
}

fn is_on_a_circle(found: Understanding, sense: Size) -> Bool {
  links = circles.links_among(found.lexicon, found.stuck_flags())
  links.shortest_path(sense, other => other == sense) is not none
}

// The counts come from the same code that will judge the dictionary once the pictures are drawn.
fn counted(found: Understanding, chosen: [Size]) -> List<Picture> {
  claim result.map(picture => picture.sense) == chosen
  claim every at, picture in result { picture.unlocks == unlocked_by(found, chosen, at) }

  var pictures = List<Picture>(), before = with_pictures(found, [])
  for at, sense in chosen {
    invariant every other, steps in before.steps {
      (steps is not none) == can_learn_with(found, chosen[..at], other)
    }

    after = with_pictures(found, chosen[..at + 1])
    pictures.push(Picture { sense, unlocks: count_freed(before, after, sense) })
    before = after
  }

  pictures
}

// Counts the senses that were stuck and no longer are, apart from the one that was drawn.
fn count_freed(before: Understanding, after: Understanding, drawn: Size) -> Int {
  require before.steps.size == after.steps.size
  claim result == range_list(0, after.steps.size).count(sense => {
    sense != drawn and after.steps[sense] is not none and before.steps[sense] is none
  })

  var count = 0
  for sense in 0..after.steps.size {
    if sense != drawn and before.is_stuck(sense) and not after.is_stuck(sense) { count += 1 }
  }

  count
}

fn with_pictures(found: Understanding, senses: [Size]) -> Understanding {
  claim result.steps.size == found.steps.size
  claim every sense, steps in result.steps {
    (steps is not none) == can_learn_with(found, senses, sense)
  } by {
    understanding.has_steps_if_learnable(result, sense)
  }

  var is_given = copy found.is_given
  for sense in senses { is_given[sense] = true }
  prove is_given == given_with(found, senses)
  Understanding(found.lexicon, is_given)
}
