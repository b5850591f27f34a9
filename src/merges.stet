// Merges a sense that was entered twice. The spare goes, and the kept sense takes its place.
import error
import json { Json }
import server/db { Tx }
import server/http
import server/row_ids { Id }
import server/verbs { Verbs }
import ./access { Contributor, Login, Senses }
import ./definitions
import ./labels
import ./senses { Sense, SenseReply, Year }
import ./wording { Hint, Spelling }

pub fn add_routes(edit router: http.Router<Login>) {
  router.change("POST /senses/:id/merge", merge)
}

// `spelling` and `hint` are the kept sense's, as the sender saw them.
data Merge { into: Id<Senses>, spelling: Spelling? = none, hint: Hint? = none }
Merge is Json { null_is_none = false }

// The transaction is serializable, so a word that's linked to the spare meanwhile is either moved
// with the rest, or refused because the spare has gone. Nor can either definition change between
// its check and the merge.
fn merge(caller: Contributor, edit tx: Tx, id: Id<Senses>, wanted: Merge) -> SenseReply {
  seen = labels.named(wanted.spelling, wanted.hint)
  spare = senses.find(caller.reader, edit tx, id)
  if wanted.into == id {
    fail error.bad_request("A sense can't be merged into itself.")
  }

  kept = tx.find<Sense>(access.senses(caller.reader), wanted.into)
    else fail error.bad_request("The sense to keep doesn't exist.", code: "no_such_sense")

  caller.require_may_change(spare)

  // A merge may write nothing to the kept sense, and then a correction wouldn't conflict with it.
  if seen is not none { access.hold_label(caller, edit tx, kept.id) }
  kept.require_label(seen)

  // The kept sense would be defined by itself, and the definition that explained it would be gone.
  kept_words = definitions.words_of(caller.reader, edit tx, kept.id)
  if kept_words.any(word => word.sense_id == spare.id)
      and not definitions.words_of(caller.reader, edit tx, spare.id).is_empty() {
    fail error.conflict(
      "The kept sense's definition uses the spare. Remove one of the two definitions first.",
      code: "definition_uses_spare",
    )
  }

  words = access.words_to_edit(caller)
  tx.execute("update {words} set sense_id = {kept.id} where sense_id = {spare.id}")
  if kept_words.is_empty() {
    tx.execute("update {words} set entry_id = {kept.id} where entry_id = {spare.id}")
  }

  merged = with_marks_of(kept, spare)
  if merged != kept {
    tx.must_change("""
      update {access.senses_to_edit(caller)}
      set picture = {merged.picture}, {senses.known_from(merged.from_year)} where id = {kept.id}
      """)
  }

  // A definition that wasn't moved goes with it.
  tx.must_change("delete from {access.senses_to_edit(caller)} where id = {spare.id}")
  merged.reply()
}

fn with_marks_of(kept: Sense, spare: Sense) -> Sense {
  claim result.id == kept.id and result.spelling == kept.spelling and result.hint == kept.hint
  claim result.is_known() == (kept.is_known() or spare.is_known())
  claim result.picture == if kept.picture is none { spare.picture } else { kept.picture }

  // No class loses a word that it knew, or is taken to know one that no reviewer marked for it.
  claim every year: Year {
    result.is_known_in(year) == (kept.is_known_in(year) or spare.is_known_in(year))
  }

  from_year = match (kept.from_year, spare.from_year) {
    (some(one), some(other)) => some(min(one, other))
    else => kept.from_year else spare.from_year
  }

  Sense { ..kept, picture: kept.picture else spare.picture, from_year }
}
