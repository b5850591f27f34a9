// The routes that look at the whole dictionary.
import json { Json }
import server/db
import server/http { Request, SignedIn }
import server/row_ids { Id }
import server/verbs { Verbs }
import ./access { Senses }
import ./dictionary { Dictionary }

pub fn add_routes(edit router: http.Router<Text>) {
  router.with(http.Options { cpu: 10s, memory: 1 << 30 }, group => {
    group.read("GET /understanding", show_understanding)
  })
}

fn load(caller: SignedIn<Text>, request: Request) -> Frozen<Dictionary> {
  entries = Frozen.of(db.snapshot(tx => dictionary.load_entries(caller, edit tx)))
  request.compute(() => Frozen.of(Dictionary(entries)))
}

type Status = known | illustrated | explained | stuck

// How every report shows a sense.
data SenseView { id: Id<Senses>, spelling: Text, hint: Text, status: Status, steps: Int? }
SenseView is Json { writes_null = true }

fn view(book: Dictionary, number: Size) -> SenseView {
  sense = book.entries[number].sense
  steps = book.understanding.steps[number]
  status = status_of(sense.is_known, sense.picture is not none, steps is not none)
  SenseView { id: sense.id, spelling: sense.spelling, hint: sense.hint, status, steps }
}

table status_of(is_known: Bool, has_picture: Bool, has_steps: Bool) -> Status {
  true | _    | _    => :known
  _    | true | _    => :illustrated
  _    | _    | true => :explained
  _    | _    | _    => :stuck
}

data Overview is Json { understandable: Int, stuck: Int, senses: List<SenseView> }

fn show_understanding(caller: SignedIn<Text>, request: Request) -> Overview {
  book = load(caller, request)
  senses = List.filled_by(book.entries.size, number => view(book, number))
  stuck = book.understanding.stuck_count()
  Overview { understandable: senses.size - stuck, stuck, senses }
}
