// The whole dictionary at one moment. Every report is worked out afresh from one of these, so none
// can be out of date.
import sql { Row }
import server/db { Tx }
import server/http
import server/row_ids { Id }
import ./access { Reader, Senses }
import ./lexicon { Definition, Lexicon }
import ./senses { Sense, Year }
import ./understanding { MaxSteps, Understanding }

// `links` has an item for each word of the sense's definition.
pub data Entry is Row { sense: Sense, links: List<Id<Senses>?> }

pub fn load_entries(caller: Reader, edit tx: Tx) -> List<Entry> {
  tx.all<Entry>("""
    select id, spelling, hint, picture, from_year, array(
      select word.sense_id from {access.words(caller)}
      where word.entry_id = sense.id order by word.position) as links
    from {access.senses(caller)} order by id
    """)
}

// The children that a report is for. Every mark counts for the last year.
pub data Class { year: Year = 8, max_steps: MaxSteps? = none }
pub Class is http.Query { null_is_none = false }

// A sense's number in `understanding` is its place among the entries.
pub type Dictionary {
  pub readonly entries: Frozen<List<Entry>>,
  pub readonly class: Class,
  pub readonly understanding: Understanding,
}
  claim @understanding.steps.size == @entries.size
  claim every number, entry in @entries {
    @understanding.is_given[number] == needs_no_definition(entry.sense, @class.year)
  }
  claim every number, entry in @entries {
    follows_links(@understanding.lexicon.definitions[number], entry.links, @entries)
  }

// A picture counts in every year, and a mark from a later year counts for nothing.
pub spec fn needs_no_definition(sense: Sense, year: Int) -> Bool {
  sense.picture is not none or (sense.from_year is some(first) and year >= first)
}

// Each word stands for the very sense that it was linked to, and an unlinked word for none.
pub spec fn follows_links(words: [Size?], links: [Id<Senses>?], entries: [Entry]) -> Bool {
  words.size == links.size and every at in 0..words.size {
    match words[at] {
      some(number) => number < entries.size and links[at] == some(entries[number].sense.id)
      none => links[at] is none
    }
  }
}

pub fn Dictionary.new(take entries: Frozen<List<Entry>>, class: Class) -> Dictionary {
  claim result.entries == old entries and result.class == class

  var numbers = Map<Id<Senses>, Size>()
  for number, entry in entries {
    invariant every id, at in numbers { at < entries.size and entries[at].sense.id == id }

    numbers[entry.sense.id] = number
  }

  var definitions = List<Definition>()
  for number, entry in entries {
    invariant definitions.size == number
    invariant every done in 0..number {
      follows_links(definitions[done], entries[done].links, entries)
    }

    definitions.push(numbered(entry.links, numbers))
  }

  is_given =
    entries.map(entry => entry.sense.is_known_in(class.year) or entry.sense.picture is not none)
  Dictionary {
    entries,
    class,
    understanding: Understanding(Frozen.of(Lexicon(definitions)), is_given),
  }
}

fn numbered(links: [Id<Senses>?], numbers: Map<Id<Senses>, Size>) -> Definition {
  links.map(link => some(numbers.get(try link) else panic("a foreign key keeps each link's sense")))
}

pub fn Dictionary.number_of(self, id: Id<Senses>) -> Size? {
  // An id finds that very sense, whatever gaps the ids have, and finds none only if it's not there.
  claim if result is some(number) { number < @entries.size and @entries[number].sense.id == id }
  claim (result is none) == every entry in @entries { entry.sense.id != id }

  @entries.find_where(entry => entry.sense.id == id)
}

// An id that names no sense is ignored.
pub fn Dictionary.numbers_of(self, ids: [Id<Senses>]) -> Set<Size> {
  claim every number, entry in @entries { result.has(number) == ids.has(entry.sense.id) }

  wanted = Set.of(ids)
  var numbers = Set<Size>()
  for number, entry in @entries {
    if wanted.has(entry.sense.id) { numbers.add(number) }
  }

  numbers
}
