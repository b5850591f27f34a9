// Suggests a short list of senses to illustrate, and counts what they unlock. Finding the best list
// is NP-hard, so a chooser proposes a good one: max_steps_chooser.stet under a limit on steps, and
// any_steps_chooser.stet without one. The counts are proved for whatever list they propose.
import ./any_steps_chooser
import ./max_steps_chooser
import ./understanding { MaxSteps, Understanding, can_reach }

// `unlocks` counts the other senses that this picture brings into reach, once the pictures
// before it are drawn.
pub data Picture { sense: Size, unlocks: Int }

// Whether a child can learn a sense, by the spec's rule and within any limit, once the `drawn`
// senses have pictures.
pub spec fn can_learn_with(
  found: Understanding,
  drawn: [Size],
  sense: Int,
  max_steps: MaxSteps?,
) -> Bool {
  can_reach(found.lexicon.definitions, given_with(found, drawn), sense, max_steps)
}

spec fn given_with(found: Understanding, drawn: [Size]) -> [Bool] {
  range_list(0, found.is_given.size).map(sense => found.is_given[sense] or drawn.has(sense))
}

// How many other senses a child can learn with the picture at `at`, and can't with just those
// before it.
pub spec fn unlocked_by(found: Understanding, drawn: [Size], at: Int, max_steps: MaxSteps?) -> Int {
  require 0 <= at < drawn.size

  range_list(0, found.steps.size).count(sense => {
    sense != drawn[at]
      and can_learn_with(found, drawn[..at + 1], sense, max_steps)
      and not can_learn_with(found, drawn[..at], sense, max_steps)
  })
}

pub fn suggest(
  found: Understanding,
  limit: Size,
  skipped: Set<Size>,
  max_steps: MaxSteps? = none,
) -> List<Picture> {
  claim result.size <= limit
  claim every picture in result { not skipped.has(picture.sense) }

  // Each picture unlocks just as many senses as it promises.
  claim every at, picture in result {
    picture.unlocks == unlocked_by(found, result.map(each => each.sense), at, max_steps)
  }

  chosen = match max_steps {
    some(most) => max_steps_chooser.choose(found, most, limit, skipped)
    none => any_steps_chooser.choose(found, limit, skipped)
  }

  counted(found, chosen, max_steps)
}

// Returns how many senses will still be stuck once all of the pictures are drawn.
pub fn stuck_after(found: Understanding, pictures: [Picture]) -> Size {
  claim result == range_list(0, found.steps.size).count(sense => {
    not can_learn_with(found, pictures.map(picture => picture.sense), sense, none)
  })

  with_pictures(found, pictures.map(picture => picture.sense)).stuck_count()
}

// Returns how many senses will be understandable but out of reach once all of the pictures are
// drawn.
pub fn too_deep_after(found: Understanding, pictures: [Picture], max_steps: MaxSteps?) -> Size {
  claim result == range_list(0, found.steps.size).count(sense => {
    can_learn_with(found, pictures.map(picture => picture.sense), sense, none)
      and not can_learn_with(found, pictures.map(picture => picture.sense), sense, max_steps)
  })

  if max_steps is none { return 0 }
  with_pictures(found, pictures.map(picture => picture.sense)).too_deep_count(max_steps)
}

// The counts come from the same code that will judge the dictionary once the pictures are drawn.
fn counted(found: Understanding, chosen: [Size], max_steps: MaxSteps?) -> List<Picture> {
  claim result.map(picture => picture.sense) == chosen
  claim every at, picture in result { picture.unlocks == unlocked_by(found, chosen, at, max_steps) }

  var pictures = List<Picture>(), before = with_pictures(found, [])
  for at, sense in chosen {
    invariant every other in 0..before.steps.size {
      before.is_in_reach(other, max_steps) == can_learn_with(found, chosen[..at], other, max_steps)
    }

    after = with_pictures(found, chosen[..at + 1])
    pictures.push(Picture { sense, unlocks: count_freed(before, after, sense, max_steps) })
    before = after
  }

  pictures
}

// Counts the senses that have come into reach, apart from the one that was drawn.
fn count_freed(
  before: Understanding,
  after: Understanding,
  drawn: Size,
  max_steps: MaxSteps?,
) -> Int {
  require before.steps.size == after.steps.size
  claim result == range_list(0, after.steps.size).count(sense => {
    sense != drawn
      and after.is_in_reach(sense, max_steps)
      and not before.is_in_reach(sense, max_steps)
  })

  var count = 0
  for sense in 0..after.steps.size {
    if sense != drawn
        and after.is_in_reach(sense, max_steps)
        and not before.is_in_reach(sense, max_steps) {
      count += 1
    }
  }

  count
}

fn with_pictures(found: Understanding, senses: [Size]) -> Understanding {
  claim result.steps.size == found.steps.size
  claim every sense in 0..result.steps.size {
    every max_steps: MaxSteps? {
      result.is_in_reach(sense, max_steps) == can_learn_with(found, senses, sense, max_steps)
    }
  } by {
    understanding.reach_is_exact(result, sense, max_steps)
  }

  var is_given = copy found.is_given
  for sense in senses { is_given[sense] = true }
  prove is_given == given_with(found, senses)
  Understanding(found.lexicon, is_given)
}
