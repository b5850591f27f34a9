// Merges a sense that was entered twice. The spare goes, and the kept sense takes its place.
import error
import json { Json }
import server/db { Tx }
import server/http
import server/row_ids { Id }
import server/verbs { Verbs }
import ./access { Contributor, Login, Senses }
import ./definitions { Word }
import ./labels { Label }
import ./senses { Sense, SenseReply, Year }
import ./wording { Hint, Spelling }

pub fn add_routes(edit router: http.Router<Login>) {
  router.change("POST /senses/:id/merge", merge)
}

// `spelling` and `hint` are the kept sense's, as the sender saw them.
data Merge { into: Id<Senses>, spelling: Spelling? = none, hint: Hint? = none }
Merge is Json { null_is_none = false }

// The transaction is serializable, so a word that's linked to the spare meanwhile is either moved
// with the rest, or refused because the spare has gone. Nor can either definition change between
// its check and the merge.
fn merge(caller: Contributor, edit tx: Tx, id: Id<Senses>, wanted: Merge) -> SenseReply {
  plan = planned(caller, edit tx, id, wanted)
  carry_out(caller, edit tx, plan).reply()
}

// A merge that nothing stands in the way of.
data Plan { spare: Sense, kept: Sense, is_kept_defined: Bool }

// Makes every refusal, in the order that README.md gives, and writes nothing.
fn planned(caller: Contributor, edit tx: Tx, id: Id<Senses>, wanted: Merge) -> Plan {
  seen = labels.named(wanted.spelling, wanted.hint)
  spare = senses.find(caller.reader, edit tx, id)
  if wanted.into == id {
    fail error.bad_request("A sense can't be merged into itself.")
  }

  kept = tx.find<Sense>(access.senses(caller.reader), wanted.into)
    else fail error.bad_request("The sense to keep doesn't exist.", code: "no_such_sense")

  caller.require_may_change(spare)
  hold_to_label(caller, edit tx, kept, seen)
  kept_words = definitions.words_of(caller.reader, edit tx, kept.id)
  require_no_lost_definition(caller, edit tx, spare, kept_words)
  Plan { spare, kept, is_kept_defined: not kept_words.is_empty() }
}

// Refuses a label that the kept sense doesn't have, and locks one that it does. A merge may write
// nothing to the kept sense, and then a correction wouldn't conflict with it.
fn hold_to_label(caller: Contributor, edit tx: Tx, kept: Sense, seen: Label?) {
  if seen is not none { access.hold_label(caller, edit tx, kept.id) }
  kept.require_label(seen)
}

// The kept sense would be defined by itself, and the definition that explained it would be gone.
fn require_no_lost_definition(caller: Contributor, edit tx: Tx, spare: Sense, kept_words: [Word]) {
  if kept_words.any(word => word.sense_id == spare.id)
      and not definitions.words_of(caller.reader, edit tx, spare.id).is_empty() {
    fail error.conflict(
      "The kept sense's definition uses the spare. Remove one of the two definitions first.",
      code: "definition_uses_spare",
    )
  }
}

// Returns the kept sense as it then is.
fn carry_out(caller: Contributor, edit tx: Tx, plan: Plan) -> Sense {
  (spare, kept) = (plan.spare, plan.kept)
  (words, rows) = (access.words_to_edit(caller), access.senses_to_edit(caller))
  tx.execute("update {words} set sense_id = {kept.id} where sense_id = {spare.id}")
  if not plan.is_kept_defined {
    tx.execute("update {words} set entry_id = {kept.id} where entry_id = {spare.id}")
  }

  // A contributor may merge into a marked sense, but can't write to it.
  merged = with_marks_of(kept, spare)
  if merged != kept {
    known = senses.known_from(merged.from_year)
    tx.must_change("update {rows} set picture = {merged.picture}, {known} where id = {kept.id}")
  }

  // A definition that wasn't moved goes with it.
  tx.must_change("delete from {rows} where id = {spare.id}")
  merged
}

fn with_marks_of(kept: Sense, spare: Sense) -> Sense {
  claim result.id == kept.id and result.spelling == kept.spelling and result.hint == kept.hint
  claim result.is_known() == (kept.is_known() or spare.is_known())
  claim result.picture == if kept.picture is none { spare.picture } else { kept.picture }

  // No class loses a word that it knew, or is taken to know one that no reviewer marked for it.
  claim every year: Year {
    result.is_known_in(year) == (kept.is_known_in(year) or spare.is_known_in(year))
  }

  from_year = match (kept.from_year, spare.from_year) {
    (some(one), some(other)) => some(min(one, other))
    else => kept.from_year else spare.from_year
  }

  Sense { ..kept, picture: kept.picture else spare.picture, from_year }
}
