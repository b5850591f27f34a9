// The dictionary's entries. Each is one sense of a word, and is known by its id, never by its
// spelling.
import error
import json { Json }
import sql { Row }
import server/db { Page, Tx }
import server/http { Created }
import server/owned
import server/row_ids { Id }
import server/verbs { Verbs }
import ./access { Contributor, Login, Reader, Senses }
import ./labels { Label, LabelKey }
import ./wording { Spelling }

pub fn add_routes(edit router: http.Router<Login>) {
  router.change("POST /senses", add_sense)
  router.read("GET /senses", list_senses)
  router.query("GET /senses/:id", find)
  router.change("PUT /senses/:id", relabel)
  router.change("DELETE /senses/:id", delete_sense)
}

// A year of school.
pub type Year = Int where 1 <= it <= 8

// `from_year` is the first year whose children know the sense. A constraint keeps it none exactly
// when the sense isn't known.
pub data Sense is Row {
  id: Id<Senses>,
  spelling: Text,
  hint: Text,
  is_known: Bool,
  picture: Text?,
  from_year: Year?,
}

pub Sense is Json { writes_null = true }

// Whether a reviewer has marked it, for any year.
pub fn Sense.is_marked(self) -> Bool { @is_known or @picture is not none }

pub fn Sense.is_known_in(self, year: Year) -> Bool { @from_year is some(first) and first <= year }

// Refuses a request that names another label than the one that the sense now has.
pub fn Sense.require_label(self, seen: Label?) {
  if seen is some(label) and label.key() != LabelKey(@spelling, @hint) {
    fail error.conflict("That sense now has another spelling or hint.", code: "label_changed")
  }
}

fn label_taken() -> error.Error {
  error.conflict("Another sense has that spelling and hint.", code: "label_taken")
}

fn add_sense(caller: Contributor, edit tx: Tx, new: Label) -> Created<Sense> {
  key = new.key()
  added = tx.execute_one<Sense>("""
    insert into {access.senses_to_edit(caller)} (spelling, hint, spelling_key, hint_key)
    values ({new.spelling}, {new.hint}, {key.spelling}, {key.hint})
    on conflict (spelling_key, hint_key, twin) do nothing returning *
    """)
  Created(added else fail label_taken())
}

data Search is http.Query { spelling: Spelling? = none }

// Searching for a spelling finds all of its senses, so that a contributor can choose among them.
fn list_senses(caller: Reader, search: Search, paging: owned.Wanted<500>) -> Page<Sense> {
  var rows = access.senses(caller)
  if search.spelling is some(spelling) {
    rows = rows.where("spelling_key = {wording.key(spelling)}")
  }

  db.page<Sense>(rows, "id", paging.page())
}

pub fn find(caller: Reader, edit tx: Tx, id: Id<Senses>) -> Sense {
  error.found(tx.find<Sense>(access.senses(caller), id))
}

// Whether the definition of another sense has a word that's linked to this one.
fn is_used(caller: Reader, edit tx: Tx, id: Id<Senses>) -> Bool {
  words = access.words(caller)
  tx.one<Int>("select id from {words} where sense_id = {id} and entry_id <> {id} limit 1")
    is not none
}

pub fn needs_reviewer() -> error.Error {
  error.forbidden("Others rely on this sense, so ask a reviewer.", code: "needs_reviewer")
}

// Marks and links stay with the sense, so a new label could carry them over to a different word.
// That's why it takes a reviewer, once there are any.
fn relabel(caller: Contributor, edit tx: Tx, id: Id<Senses>, new: Label) {
  sense = find(caller.reader, edit tx, id)
  is_relied_on = sense.is_marked() or is_used(caller.reader, edit tx, id)
  if is_relied_on and not caller.is_reviewer() { fail needs_reviewer() }

  key = new.key()
  other = tx.one<Int>("""
    select id from {access.senses(caller.reader)}
    where spelling_key = {key.spelling} and hint_key = {key.hint} and id <> {id} limit 1
    """)
  if other is not none { fail label_taken() }

  tx.must_change("""
    update {access.senses_to_edit(caller)}
    set spelling = {new.spelling}, hint = {new.hint},
      spelling_key = {key.spelling}, hint_key = {key.hint}, twin = 0
    where id = {id}
    """)
}

// Its own definition goes with it.
fn delete_sense(caller: Contributor, edit tx: Tx, id: Id<Senses>) {
  sense = find(caller.reader, edit tx, id)
  if sense.is_marked() and not caller.is_reviewer() { fail needs_reviewer() }
  if is_used(caller.reader, edit tx, id) {
    fail error.conflict("Another definition uses this sense.", code: "in_use")
  }

  tx.must_change("delete from {access.senses_to_edit(caller)} where id = {id}")
}
