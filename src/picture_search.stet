// What the two searches for pictures share. A search tries pictures out and takes them back, and
// its chooser builds a list with it. pictures.stet says which of them serves a request.
import ./lexicon { Lexicon }

// `most_unlocked` goes for a sure gain, so it can miss pictures that unlock a great deal together.
// `most_progress` also gives credit for bringing a definition nearer to being unlocked, and so may
// spend its pictures and finish nothing.
pub type Aim = most_unlocked | most_progress

// Whether a list keeps to what was asked for.
pub spec fn is_allowed(senses: [Size], limit: Size, skipped: Set<Size>) -> Bool {
  senses.size <= limit and every sense in senses { not skipped.has(sense) }
}

// ## Credit

// The credit for unlocking a sense. Getting part of the way there earns a share of it.
pub const full_credit = 1_000_000

// These two are the share for one of the `count` words that block a definition. They fall at
// different rates because they do different jobs, and changing either changes the suggestions.
//
// With no limit on steps, the share only decides between pictures that unlock equally many, in a
// list that's after a sure gain. It falls steeply, so that the pictures don't spread over many
// definitions and finish few. It's rounded up, so that even the longest definition earns something.
pub fn tie_break_share(count: Int) -> Int { full_credit.ceil_div(count.pow(4)) }

// Under a limit, the share is added to the credit for the senses that a picture unlocks. It falls
// gently, so that a word which blocks many definitions can outweigh a small sure gain.
pub fn progress_share(count: Int) -> Int { full_credit / count.pow(2) }

// ## What either search can do

// `unlocked` counts the senses that came into reach, apart from those that were drawn.
pub data Trial { unlocked: Int, links_followed: Int }

pub trait Search {
  // Whether this sense is out of reach, and pictures of its words could change that.
  is_blocked(self, entry: Size) -> Bool

  // Whether this word keeps the definitions that have it out of reach.
  blocks(self, word: Size) -> Bool

  // Returns what these pictures would do, and leaves the search as it was.
  try_out(edit self, senses: [Size]) -> Trial
}

// Returns the list that unlocks more, or the first on a tie.
pub fn Search.better_of(edit self, first: [Size], second: [Size]) -> List<Size> {
  claim result == first or result == second

  if @try_out(second).unlocked > @try_out(first).unlocked { copy second } else { copy first }
}

// Tries drawing all the words that block each definition. Returns the pictures that unlock most, or
// none if no definition's unlock more than `to_beat`.
pub fn Search.best_words(
  edit self,
  lexicon: Lexicon,
  room: Size,
  skipped: Set<Size>,
  to_beat: Int,
) -> List<Size>? {
  claim if result is some(senses) { is_allowed(senses, room, skipped) }

  may_stop_early = is_large(lexicon)
  var best: List<Size>? = none, most_unlocked = to_beat, links_followed = 0
  for entry, definition in lexicon.definitions {
    if may_stop_early and links_followed > max_links_for_words { break }
    if not @is_blocked(entry) { continue }
    words = @blocking_words(definition)

    // A word by itself can't beat `best_picture`, which doesn't walk a long chain again and again.
    if not (2 <= words.size <= room) or words.any(word => skipped.has(word)) { continue }

    trial = @try_out(words)
    links_followed += trial.links_followed
    if trial.unlocked > most_unlocked {
      best = words
      most_unlocked = trial.unlocked
    }
  }

  best
}

// Each is listed once.
fn Search.blocking_words(self, definition: [Size?]) -> List<Size> {
  var words = List<Size>()
  for word in definition {
    if word is some(used) and @blocks(used) { words.push_unique(used) }
  }

  words
}

// ## Stopping early

// Only past this size may a search stop early, by the limits below. They count work and not time,
// so the same dictionary always gives the same list.
pub fn is_large(lexicon: Lexicon) -> Bool { lexicon.size() > 5_000 or word_count(lexicon) > 50_000 }

fn word_count(lexicon: Lexicon) -> Int { lexicon.definitions.sum(words => words.size) }

// Trying one definition may follow every link, so `best_words` stops after this many.
const max_links_for_words = 20_000_000

// With a limit on steps, no further picture is looked for once the search has followed this many
// links in all.
pub const max_links_in_all = 500_000_000

// With no limit on steps, one list may read this many senses and words to replace its pictures.
const max_reads_for_replacing = 50_000_000

// How often such a list may ask for the best picture, or none if there's no limit. Each try reads
// the whole dictionary. There's one for each place, and the rest are for replacing.
pub fn most_tries(lexicon: Lexicon, limit: Size) -> Int? {
  if not is_large(lexicon) { return none }
  limit + max_reads_for_replacing / (lexicon.size() + word_count(lexicon))
}
