// The dictionary's entries. Each is one sense of a word, and is known by its id, never by its
// spelling.
import error
import json { Json }
import sql { Row }
import server/db { Page, Tx }
import server/http { Created, SignedIn }
import server/owned
import server/row_ids { Id }
import server/verbs { Verbs }
import ./access { Senses }
import ./wording { Hint, Spelling }

pub fn add_routes(edit router: http.Router<Text>) {
  router.change("POST /senses", add_sense)
  router.read("GET /senses", list_senses)
  router.query("GET /senses/:id", find)
}

pub data Sense is Row { id: Id<Senses>, spelling: Text, hint: Text, is_known: Bool, picture: Text? }
pub Sense is Json { writes_null = true }

data NewLabel is Json { spelling: Spelling, hint: Hint = "" }

fn label_taken() -> error.Error {
  error.conflict("Another sense has that spelling and hint.", code: "label_taken")
}

fn add_sense(caller: SignedIn<Text>, edit tx: Tx, new: NewLabel) -> Created<Sense> {
  added = tx.execute_one<Sense>("""
    insert into {access.unmarked_senses(caller)} (spelling, hint, spelling_key, hint_key)
    values ({new.spelling}, {new.hint}, {wording.key(new.spelling)}, {wording.key(new.hint)})
    on conflict (spelling_key, hint_key) do nothing returning *
    """)
  Created(added else fail label_taken())
}

data Search is http.Query { spelling: Spelling? = none }

// Searching for a spelling finds all of its senses, so that a contributor can choose among them.
fn list_senses(caller: SignedIn<Text>, search: Search, paging: owned.Wanted<500>) -> Page<Sense> {
  var rows = access.senses(caller)
  if search.spelling is some(spelling) {
    rows = rows.where("spelling_key = {wording.key(spelling)}")
  }

  db.page<Sense>(rows, "id", paging.page())
}

pub fn find(caller: SignedIn<Text>, edit tx: Tx, id: Id<Senses>) -> Sense {
  error.found(tx.find<Sense>(access.senses(caller), id))
}
