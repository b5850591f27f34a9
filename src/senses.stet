// The dictionary's entries. Each is one sense of a word, and is known by its id, never by its
// spelling.
import error
import json { Json }
import sql { Row }
import server/db { Page, Tx }
import server/http { Created }
import server/owned
import server/row_ids { Id }
import server/verbs { Verbs }
import ./access { Contributor, Login, Reader, Senses }
import ./labels { Label, LabelKey }
import ./wording { Spelling }

pub fn add_routes(edit router: http.Router<Login>) {
  router.change("POST /senses", add_sense)
  router.read("GET /senses", list_senses)
  router.query("GET /senses/:id", show_sense)
  router.change("PUT /senses/:id", relabel)
  router.change("DELETE /senses/:id", delete_sense)
}

// A year of school.
pub type Year = Int where 1 <= it <= 8

// `from_year` is the first year whose children know the sense, or none if it isn't known.
pub data Sense is Row {
  id: Id<Senses>,
  spelling: Text,
  hint: Text,
  picture: Text?,
  from_year: Year?,
}

pub fn Sense.is_known(self) -> Bool { @from_year is not none }

// Whether a reviewer has marked it, for any year.
pub fn Sense.is_marked(self) -> Bool { @is_known() or @picture is not none }

pub fn Sense.is_known_in(self, year: Year) -> Bool { @from_year is some(first) and first <= year }

// What an update sets to save a sense's `from_year`. The table also has the column `is_known`, and
// a constraint keeps the two in step.
pub fn known_from(year: Year?) -> sql.Assign<Senses, sql.Everyone> {
  "from_year = {year}, is_known = {year is not none}"
}

// Refuses a request that names another label than the one that the sense now has.
pub fn Sense.require_label(self, seen: Label?) {
  if seen is some(label) and label.key() != LabelKey(@spelling, @hint) {
    fail error.conflict("That sense now has another spelling or hint.", code: "label_changed")
  }
}

// How a route shows a sense, outside the reports.
pub data SenseReply {
  id: Id<Senses>,
  spelling: Text,
  hint: Text,
  is_known: Bool,
  picture: Text?,
  from_year: Year?,
}

pub SenseReply is Json { writes_null = true }

pub fn Sense.reply(self) -> SenseReply {
  SenseReply {
    id: @id,
    spelling: @spelling,
    hint: @hint,
    is_known: @is_known(),
    picture: @picture,
    from_year: @from_year,
  }
}

fn add_sense(caller: Contributor, edit tx: Tx, new: Label) -> Created<SenseReply> {
  Created(save_label(caller, edit tx, none, new).reply())
}

data Search is http.Query { spelling: Spelling? = none }

// Searching for a spelling finds all of its senses, so that a contributor can choose among them.
fn list_senses(caller: Reader, search: Search, paging: owned.Wanted<500>) -> Page<SenseReply> {
  var rows = access.senses(caller)
  if search.spelling is some(spelling) {
    rows = rows.where("spelling_key = {wording.key(spelling)}")
  }

  page = db.page<Sense>(rows, "id", paging.page())
  Page { items: page.items.map(sense => sense.reply()), next: page.next }
}

fn show_sense(caller: Reader, edit tx: Tx, id: Id<Senses>) -> SenseReply {
  find(caller, edit tx, id).reply()
}

pub fn find(caller: Reader, edit tx: Tx, id: Id<Senses>) -> Sense {
  error.found(tx.find<Sense>(access.senses(caller), id))
}

// Whether the definition of another sense has a word that's linked to this one.
fn is_used(caller: Reader, edit tx: Tx, id: Id<Senses>) -> Bool {
  words = access.words(caller)
  tx.one<Int>("select id from {words} where sense_id = {id} and entry_id <> {id} limit 1")
    is not none
}

// Marks and links stay with the sense, so a new label could carry them over to a different word.
// That's why it takes a reviewer, once there are any.
fn relabel(caller: Contributor, edit tx: Tx, id: Id<Senses>, new: Label) {
  sense = find(caller.reader, edit tx, id)
  caller.require_may_change(sense)
  caller.require_reviewer_if(() => is_used(caller.reader, edit tx, id))
  _ = save_label(caller, edit tx, id, new)
}

// Its own definition goes with it.
fn delete_sense(caller: Contributor, edit tx: Tx, id: Id<Senses>) {
  sense = find(caller.reader, edit tx, id)
  caller.require_may_change(sense)
  if is_used(caller.reader, edit tx, id) {
    fail error.conflict("Another definition uses this sense.", code: "in_use")
  }

  tx.must_change("delete from {access.senses_to_edit(caller)} where id = {id}")
}

// Gives a label to the sense with this id, or to a new one, and returns that sense. Either
// statement writes no row if another sense has the label.
//
// The table's unique key is a label's key and `twin`. That's 0 for every label that's given here.
// It's only more on senses that were saved when their apostrophes told them apart, and now share a
// label (src/database.stet). One of those always has 0, so the unique key refuses a new sense. It
// wouldn't refuse that very one, so a correction has to look for the others.
fn save_label(caller: Contributor, edit tx: Tx, id: Id<Senses>?, label: Label) -> Sense {
  (rows, key) = (access.senses_to_edit(caller), label.key())
  saved = match id {
    none => tx.execute_one<Sense>("""
      insert into {rows} (spelling, hint, spelling_key, hint_key)
      values ({label.spelling}, {label.hint}, {key.spelling}, {key.hint})
      on conflict (spelling_key, hint_key, twin) do nothing returning *
      """)
    some(own) => tx.execute_one<Sense>("""
      update {rows}
      set spelling = {label.spelling}, hint = {label.hint},
        spelling_key = {key.spelling}, hint_key = {key.hint}, twin = 0
      where id = {own} and not exists (
        select 1 from {access.senses(caller.reader)} other
        where other.spelling_key = {key.spelling} and other.hint_key = {key.hint}
          and other.id <> {own})
      returning *
      """)
  }

  saved else fail error.conflict("Another sense has that spelling and hint.", code: "label_taken")
}
