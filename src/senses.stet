// The dictionary's entries. Each is one sense of a word, and is known by its id, never by its
// spelling.
import error
import json { Json }
import sql { Row }
import server/db { Tx }
import server/http { Created, SignedIn }
import server/row_ids { Id }
import server/verbs { Verbs }
import ./access { Senses }
import ./wording { Hint, Spelling }

pub fn add_routes(edit router: http.Router<Text>) { router.change("POST /senses", add_sense) }

data Sense is Json, Row { id: Id<Senses>, spelling: Text, hint: Text }

data NewLabel is Json { spelling: Spelling, hint: Hint = "" }

fn label_taken() -> error.Error {
  error.conflict("Another sense has that spelling and hint.", code: "label_taken")
}

fn add_sense(caller: SignedIn<Text>, edit tx: Tx, new: NewLabel) -> Created<Sense> {
  added = tx.execute_one<Sense>("""
    insert into {access.senses(caller)} (spelling, hint, spelling_key, hint_key)
    values ({new.spelling}, {new.hint}, {wording.key(new.spelling)}, {wording.key(new.hint)})
    on conflict (spelling_key, hint_key) do nothing returning *
    """)
  Created(added else fail label_taken())
}
