// A definition is a list of words, each of which is linked to the sense that it's meant in. The
// contributor says where one word ends, so a word may be an inflected form or a fixed phrase.
import error
import json { Json }
import sql { Row }
import server/db { Page, Tx }
import server/http
import server/owned
import server/row_ids { Id }
import server/verbs { Verbs }
import ./access { Contributor, Login, Reader, Senses, Words }
import ./senses
import ./wording { Spelling }

pub fn add_routes(edit router: http.Router<Login>) {
  router.query("GET /senses/:id/definition", show_definition)
  router.change("PUT /senses/:id/definition", replace_definition)
  router.read("GET /unlinked-words", list_unlinked)
  router.query("GET /senses/:id/uses", list_uses)
  router.change("PUT /words/:id/link", link)
  router.change("DELETE /words/:id/link", unlink)
}

// `entry_id` is the sense whose definition has this word, and `sense_id` is what the word means.
pub data Word is Row { id: Id<Words>, entry_id: Id<Senses>, text: Text, sense_id: Id<Senses>? }
pub Word is Json { writes_null = true }

data Definition is Json { words: List<Word> }

pub fn words_of(caller: Reader, edit tx: Tx, entry_id: Id<Senses>) -> List<Word> {
  tx.all<Word>("select * from {access.words(caller)} where entry_id = {entry_id} order by position")
}

fn show_definition(caller: Reader, edit tx: Tx, id: Id<Senses>) -> Definition {
  entry = senses.find(caller, edit tx, id)
  Definition { words: words_of(caller, edit tx, entry.id) }
}

data NewWord is Json { text: Spelling, sense_id: Id<Senses>? = none }

type NewWords = List<NewWord> where it.size <= 100, "may have at most 100 words"

data NewDefinition is Json { words: NewWords }
data WordRow is Row { entry_id: Id<Senses>, position: Int, text: Text, sense_id: Id<Senses>? }

// The new words get new ids, so a link that was meant for the old wording can't land on one of
// them.
fn replace_definition(
  caller: Contributor,
  edit tx: Tx,
  id: Id<Senses>,
  new: NewDefinition,
) -> Definition {
  entry = senses.find(caller.reader, edit tx, id)
  require_senses(caller.reader, edit tx, new.words.filter_map(word => word.sense_id))

  var rows = List<WordRow>()
  for position, word in new.words {
    rows.push(WordRow { entry_id: entry.id, position, text: word.text, sense_id: word.sense_id })
  }

  tx.execute("delete from {access.words_to_edit(caller)} where entry_id = {entry.id}")
  _ = tx.insert_all(access.words_to_edit(caller), rows)
  Definition { words: words_of(caller.reader, edit tx, entry.id) }
}

fn list_unlinked(caller: Reader, paging: owned.Wanted<500>) -> Page<Word> {
  db.page<Word>(access.words(caller).where("sense_id is null"), "id", paging.page())
}

fn list_uses(caller: Reader, edit tx: Tx, id: Id<Senses>, paging: owned.Wanted<500>) -> Page<Word> {
  sense = senses.find(caller, edit tx, id)
  tx.page<Word>(access.words(caller).where("sense_id = {sense.id}"), "id", paging.page())
}

data Link is Json { sense_id: Id<Senses> }

fn link(caller: Contributor, edit tx: Tx, id: Id<Words>, new: Link) {
  require_senses(caller.reader, edit tx, [new.sense_id])
  tx.must_change(
    "update {access.words_to_edit(caller)} set sense_id = {new.sense_id} where id = {id}"
  )
}

fn unlink(caller: Contributor, edit tx: Tx, id: Id<Words>) {
  tx.must_change("update {access.words_to_edit(caller)} set sense_id = null where id = {id}")
}

// The foreign key would refuse these links too, but without saying what's wrong.
fn require_senses(caller: Reader, edit tx: Tx, ids: [Id<Senses>]) {
  found = tx.all<Id<Senses>>("select id from {access.senses(caller)} where id = any({ids})")
  if not ids.all(id => found.has(id)) {
    fail error.bad_request("A word is linked to a sense that doesn't exist.", code: "no_such_sense")
  }
}
