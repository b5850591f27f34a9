// Reviewers mark the senses that need no definition: those that children know, and those that have
// a picture. A mark may name the label that the reviewer saw. The transaction is serializable, so
// the label is still that one when the mark is saved.
import error
import json { Json }
import server/db { Tx }
import server/http
import server/row_ids { Id }
import server/verbs { Verbs }
import ./access { Login, Reviewer, Senses }
import ./labels
import ./senses { Sense, Year }
import ./wording { Hint, PictureSource, Spelling }

pub fn add_routes(edit router: http.Router<Login>) {
  router.change("PUT /senses/:id/known", mark_known)
  router.change("DELETE /senses/:id/known", unmark_known)
  router.change("PUT /senses/:id/picture", set_picture)
  router.change("DELETE /senses/:id/picture", remove_picture)
}

data NewMark { from_year: Year? = none, spelling: Spelling? = none, hint: Hint? = none }
NewMark is Json { null_is_none = false }

// The body is optional, so it's only read as JSON if there is one.
fn mark_known(
  reviewer: Reviewer,
  edit tx: Tx,
  id: Id<Senses>,
  body: http.Body,
  sent: http.Later<NewMark>,
) {
  rows = access.senses_to_review(reviewer)
  sense = error.found(tx.find<Sense>(rows, id))
  new = if body.bytes.is_empty() { NewMark {} } else { sent.read() }
  sense.require_label(labels.named(new.spelling, new.hint))
  from_year = new.from_year else sense.from_year else 1
  tx.must_change("update {rows} set {senses.known_from(from_year)} where id = {id}")
}

fn unmark_known(reviewer: Reviewer, edit tx: Tx, id: Id<Senses>) {
  rows = access.senses_to_review(reviewer)
  tx.must_change("update {rows} set {senses.known_from(none)} where id = {id}")
}

data NewPicture { picture: PictureSource, spelling: Spelling? = none, hint: Hint? = none }
NewPicture is Json { null_is_none = false }

fn set_picture(reviewer: Reviewer, edit tx: Tx, id: Id<Senses>, new: NewPicture) {
  rows = access.senses_to_review(reviewer)
  sense = error.found(tx.find<Sense>(rows, id))
  sense.require_label(labels.named(new.spelling, new.hint))
  tx.must_change("update {rows} set picture = {new.picture} where id = {id}")
}

fn remove_picture(reviewer: Reviewer, edit tx: Tx, id: Id<Senses>) {
  tx.must_change("update {access.senses_to_review(reviewer)} set picture = null where id = {id}")
}
