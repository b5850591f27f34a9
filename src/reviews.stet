// Reviewers mark the senses that need no definition: those that children know, and those that have
// a picture.
import json { Json }
import server/db { Tx }
import server/http
import server/row_ids { Id }
import server/verbs { Verbs }
import ./access { Login, Reviewer, Senses }
import ./wording { PictureSource }

pub fn add_routes(edit router: http.Router<Login>) {
  router.change("PUT /senses/:id/known", mark_known)
  router.change("DELETE /senses/:id/known", unmark_known)
  router.change("PUT /senses/:id/picture", set_picture)
  router.change("DELETE /senses/:id/picture", remove_picture)
}

fn mark_known(reviewer: Reviewer, edit tx: Tx, id: Id<Senses>) {
  tx.must_change("update {access.senses_to_review(reviewer)} set is_known = true where id = {id}")
}

fn unmark_known(reviewer: Reviewer, edit tx: Tx, id: Id<Senses>) {
  tx.must_change("update {access.senses_to_review(reviewer)} set is_known = false where id = {id}")
}

data NewPicture is Json { picture: PictureSource }

fn set_picture(reviewer: Reviewer, edit tx: Tx, id: Id<Senses>, new: NewPicture) {
  rows = access.senses_to_review(reviewer)
  tx.must_change("update {rows} set picture = {new.picture} where id = {id}")
}

fn remove_picture(reviewer: Reviewer, edit tx: Tx, id: Id<Senses>) {
  tx.must_change("update {access.senses_to_review(reviewer)} set picture = null where id = {id}")
}
