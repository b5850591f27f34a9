// Suggests a short list of senses to illustrate. Finding the best list is NP-hard, so this builds
// two lists a picture at a time, and keeps the better one.
import ./circles
import ./picture_search { Aim, Search }
import ./understanding { Understanding }

// `unlocks` counts the other senses that this picture makes understandable, once the pictures
// before it are drawn.
pub data Picture { sense: Size, unlocks: Int }

pub fn suggest(found: Understanding, limit: Size, skipped: Set<Size>) -> List<Picture> {
  claim result.size <= limit
  claim every picture in result { not skipped.has(picture.sense) }

  quick = counted(found, choose(found, :most_unlocked, limit, skipped))
  patient = counted(found, choose(found, :most_progress, limit, skipped))
  if total_unlocked(patient) > total_unlocked(quick) { patient } else { quick }
}

pub fn total_unlocked(pictures: [Picture]) -> Int { pictures.sum(picture => picture.unlocks) }

fn choose(found: Understanding, aim: Aim, limit: Size, skipped: Set<Size>) -> List<Size> {
  claim result.size <= limit
  claim every sense in result { not skipped.has(sense) }

  var chosen = List<Size>()

  // A later picture can make an earlier one needless. The second pass fills the places this frees.
  for _ in 0..2 {
    var search = Search(with_pictures(found, chosen))
    kept = chosen.size
    while chosen.size < limit {
      is_last = chosen.size + 1 == limit  // No picture will follow to finish what this one begins.
      sense = search.best_picture(if is_last { :most_unlocked } else { aim }, skipped) else break
      _ = search.draw(sense)
      chosen.push(sense)
    }

    if chosen.size > kept { drop_needless(found, edit chosen) }
  }

  chosen
}

// Keeps a picture only if leaving it out would lose another sense, or leave a circle unbroken.
fn drop_needless(found: Understanding, edit chosen: List<Size>) {
  claim chosen.size <= old chosen.size
  claim every sense in chosen { (old chosen).has(sense) }

  var stuck_count = with_pictures(found, chosen).stuck_count()
  for at in reverse 0..chosen.size {
    sense = chosen.remove(at)
    without = with_pictures(found, chosen)
    if without.stuck_count() - stuck_count > 1 or is_on_a_circle(without, sense) {
      chosen.insert(at, sense)
    } else {
      stuck_count = without.stuck_count()
    }
  }
}

fn is_on_a_circle(found: Understanding, sense: Size) -> Bool {
  links = circles.links_among(found.lexicon, found.stuck_flags())
  links.shortest_path(sense, other => other == sense) is not none
}

// The counts come from the same code that will judge the dictionary once the pictures are drawn.
fn counted(found: Understanding, chosen: [Size]) -> List<Picture> {
  claim result.map(picture => picture.sense) == chosen

  var pictures = List<Picture>(), stuck_before = found.stuck_count()
  for at, sense in chosen {
    stuck_after = with_pictures(found, chosen[..at + 1]).stuck_count()
    pictures.push(Picture { sense, unlocks: stuck_before - stuck_after - 1 })
    stuck_before = stuck_after
  }

  pictures
}

fn with_pictures(found: Understanding, senses: [Size]) -> Understanding {
  var is_given = copy found.is_given
  for sense in senses { is_given[sense] = true }
  Understanding(found.lexicon, is_given)
}
