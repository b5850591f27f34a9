// Reviewers mark the senses that need no definition: those that children know, and those that have
// a picture.
import error
import json { Json }
import server/db { Tx }
import server/http
import server/row_ids { Id }
import server/verbs { Verbs }
import ./access { Login, Reviewer, Senses }
import ./senses { Sense }
import ./wording { Hint, PictureSource, Spelling }

pub fn add_routes(edit router: http.Router<Login>) {
  router.change("PUT /senses/:id/known", mark_known)
  router.change("DELETE /senses/:id/known", unmark_known)
  router.change("PUT /senses/:id/picture", set_picture)
  router.change("DELETE /senses/:id/picture", remove_picture)
}

// The label that a reviewer saw, if they say. A spelling by itself means that there was no hint.
data Seen { spelling: Spelling? = none, hint: Hint? = none }
Seen is Json { null_is_none = false }

// The transaction is serializable, so the label is still this one when the mark is saved.
fn require_label(sense: Sense, seen: Seen) {
  spelling = seen.spelling else {
    if seen.hint is none { return }
    fail error.bad_request("A hint needs a spelling beside it.")
  }

  is_same = wording.key(spelling) == wording.key(sense.spelling)
    and wording.key(seen.hint else "") == wording.key(sense.hint)
  if not is_same {
    fail error.conflict("That sense now has another spelling or hint.", code: "label_changed")
  }
}

// The body is optional, so it's only read as JSON if there is one.
fn mark_known(
  reviewer: Reviewer,
  edit tx: Tx,
  id: Id<Senses>,
  body: http.Body,
  seen: http.Later<Seen>,
) {
  rows = access.senses_to_review(reviewer)
  sense = error.found(tx.find<Sense>(rows, id))
  if not body.bytes.is_empty() { require_label(sense, seen.read()) }
  tx.must_change("update {rows} set is_known = true where id = {id}")
}

fn unmark_known(reviewer: Reviewer, edit tx: Tx, id: Id<Senses>) {
  tx.must_change("update {access.senses_to_review(reviewer)} set is_known = false where id = {id}")
}

data NewPicture { picture: PictureSource, spelling: Spelling? = none, hint: Hint? = none }
NewPicture is Json { null_is_none = false }

fn set_picture(reviewer: Reviewer, edit tx: Tx, id: Id<Senses>, new: NewPicture) {
  rows = access.senses_to_review(reviewer)
  sense = error.found(tx.find<Sense>(rows, id))
  require_label(sense, Seen { spelling: new.spelling, hint: new.hint })
  tx.must_change("update {rows} set picture = {new.picture} where id = {id}")
}

fn remove_picture(reviewer: Reviewer, edit tx: Tx, id: Id<Senses>) {
  tx.must_change("update {access.senses_to_review(reviewer)} set picture = null where id = {id}")
}
