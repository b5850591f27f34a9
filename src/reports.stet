// The routes that look at the whole dictionary.
import error
import json { Json }
import server/db
import server/http { Request }
import server/row_ids { Id }
import server/slots
import server/verbs { Verbs }
import ./access { Login, Reader, Senses }
import ./chains
import ./circles { Circle }
import ./dictionary { Class, Dictionary }
import ./obstacles
import ./pictures
import ./reading
import ./senses { Year }
import ./understanding

pub fn add_routes(edit router: http.Router<Login>) {
  router.with(http.Options { cpu: 10s, memory: 1 << 30 }, group => {
    group.read("GET /understanding", show_understanding)
    group.read("GET /reading-list", show_reading_list)
    group.read("GET /senses/:id/reading-list", show_reading_list_for)
    group.read("GET /circles", show_circles)
    group.read("GET /senses/:id/understanding", explain)
    group.read("GET /picture-suggestions", suggest_pictures)
  })
}

// A report takes a database connection, a core and a copy of the whole dictionary. So only four are
// made at once, and one account can't have them all.
fn report<R: Owned>(
  caller: Reader,
  request: Request,
  class: Class,
  make: fn(Frozen<Dictionary>) -> R fails error.Error,
) -> R {
  slots.run_when_free("reports", () => 4, 20s, max_per_tenant: 3, () => {
    entries = Frozen.of(db.snapshot(tx => dictionary.load_entries(caller, edit tx)))
    make(request.compute(() => Frozen.of(Dictionary(entries, class))))
  }) else fail error.unavailable("Too many reports are waiting.", code: "busy")
}

type Status = known | illustrated | explained | too_deep | stuck

// How every report shows a sense.
data SenseView { id: Id<Senses>, spelling: Text, hint: Text, status: Status, steps: Int? }
SenseView is Json { writes_null = true }

fn view(book: Dictionary, number: Size) -> SenseView {
  sense = book.entries[number].sense
  steps = book.understanding.steps[number]
  is_known = sense.is_known_in(book.class.year)
  is_too_deep = understanding.is_too_deep(steps, book.class.max_steps)
  status = status_of(is_known, sense.picture is not none, is_too_deep, steps is not none)
  SenseView { id: sense.id, spelling: sense.spelling, hint: sense.hint, status, steps }
}

fn views(book: Dictionary, numbers: [Size]) -> List<SenseView> {
  numbers.map(number => view(book, number))
}

table status_of(is_known: Bool, has_picture: Bool, is_too_deep: Bool, has_steps: Bool) -> Status {
  true | _    | _    | _    => :known
  _    | true | _    | _    => :illustrated
  _    | _    | true | _    => :too_deep
  _    | _    | _    | true => :explained
  _    | _    | _    | _    => :stuck
}

// `understandable` includes the senses that are too deep.
data Overview is Json { understandable: Int, stuck: Int, too_deep: Int, senses: List<SenseView> }

fn show_understanding(caller: Reader, request: Request, class: Class) -> Overview {
  report(caller, request, class, book => {
    senses = List.filled_by(book.entries.size, number => view(book, number))
    stuck = book.understanding.stuck_count()
    too_deep = book.understanding.too_deep_count(class.max_steps)
    Overview { understandable: senses.size - stuck, stuck, too_deep, senses }
  })
}

data ReadingList is Json { senses: List<SenseView> }

// A class is never given an entry that takes more steps than its limit, or that's stuck.
spec fn suits(list: ReadingList, class: Class) -> Bool {
  every sense in list.senses {
    sense.steps is some(count) and count <= (class.max_steps else count)
  }
}

// Nor is it given one on the strength of a mark for older children. Each entry has a picture, was
// marked for this year or an earlier one, or is defined by entries that come before it.
pub proof fn no_list_relies_on_a_later_mark(book: Dictionary, list: [Size]) {
  require reading.can_be_read_in_order(book.understanding, list)
  claim every at, number in list {
    book.entries[number].sense.picture is not none
      or (book.entries[number].sense.from_year is some(first) and first <= book.class.year)
      or reading.is_defined_by(book.understanding.lexicon.definitions[number], list[..at])
  }
}

fn show_reading_list(caller: Reader, request: Request, class: Class) -> ReadingList {
  claim if succeeds { suits(result, class) }

  report(caller, request, class, book => {
    ReadingList { senses: views(book, reading.whole_list(book.understanding, class.max_steps)) }
  })
}

fn show_reading_list_for(
  caller: Reader,
  request: Request,
  id: Id<Senses>,
  class: Class,
) -> ReadingList {
  claim if succeeds { suits(result, class) }
  claim if succeeds {
    any sense in result.senses { sense.id == id }
  }

  report(caller, request, class, book => {
    goal = error.found(book.number_of(id))
    if book.understanding.is_stuck(goal) {
      fail error.conflict("That sense can't be understood yet.", code: "stuck")
    }

    list = reading.list_for(book.understanding, goal, class.max_steps)
      else fail error.conflict("That sense takes too many steps.", code: "too_deep")
    ReadingList { senses: views(book, list) }
  })
}

data CircleView is Json { senses: List<SenseView>, example: List<SenseView> }

fn circle_view(book: Dictionary, circle: Circle) -> CircleView {
  CircleView { senses: views(book, circle.senses), example: views(book, circle.example) }
}

// A circle is broken once one of its senses is known or illustrated.
data CircleFilter is http.Query { include_broken: Bool = false, year: Year = Class {}.year }
data CircleList is Json { circles: List<CircleView> }

fn show_circles(caller: Reader, request: Request, filter: CircleFilter) -> CircleList {
  report(caller, request, Class { year: filter.year }, book => {
    is_included = book.understanding.is_given.map(is_given => filter.include_broken or not is_given)
    found = request.compute(() => circles.find(book.understanding.lexicon, is_included))
    CircleList { circles: found.map(circle => circle_view(book, circle)) }
  })
}

data Explanation is Json {
  sense: SenseView,
  undefined: List<SenseView>,
  with_unlinked_words: List<SenseView>,
  circles: List<CircleView>,
  chain: List<SenseView>,
}

fn explain(caller: Reader, request: Request, id: Id<Senses>, class: Class) -> Explanation {
  claim if succeeds { result.sense.id == id }

  report(caller, request, class, book => {
    number = error.found(book.number_of(id))
    found = request.compute(() => obstacles.find(book.understanding, number))
    Explanation {
      sense: view(book, number),
      undefined: views(book, found.undefined),
      with_unlinked_words: views(book, found.with_unlinked_words),
      circles: found.circles.map(circle => circle_view(book, circle)),
      chain: views(book, chains.find(book.understanding, number)),
    }
  })
}

type PictureCount = Int where 1 <= it <= 50

// `skip` is for senses that can't be drawn, such as "because".
data PictureRequest is http.Query { limit: PictureCount = 10, skip: List<Id<Senses>> = [] }

data PictureView is Json { sense: SenseView, unlocks: Int }

data Suggestions is Json {
  stuck_now: Int,
  stuck_after: Int,
  too_deep_now: Int,
  too_deep_after: Int,
  pictures: List<PictureView>,
}

fn suggest_pictures(
  caller: Reader,
  request: Request,
  class: Class,
  wanted: PictureRequest,
) -> Suggestions {
  claim if succeeds { result.pictures.size <= wanted.limit }
  claim if succeeds {
    every picture in result.pictures { not wanted.skip.has(picture.sense.id) }
  }

  report(caller, request, class, book => {
    (chosen, stuck_after, too_deep_after) = request.compute(() => {
      found = book.understanding
      list = pictures.suggest(found, wanted.limit, book.numbers_of(wanted.skip), class.max_steps)
      (
        list,
        pictures.stuck_after(found, list),
        pictures.too_deep_after(found, list, class.max_steps),
      )
    })

    Suggestions {
      stuck_now: book.understanding.stuck_count(),
      stuck_after,
      too_deep_now: book.understanding.too_deep_count(class.max_steps),
      too_deep_after,
      pictures: chosen.map(picture => PictureView {
        sense: view(book, picture.sense),
        unlocks: picture.unlocks,
      }),
    }
  })
}
