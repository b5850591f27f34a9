# Words That Explain Words

This is an HTTP service for people who are writing a school dictionary entirely in its own language. It
follows each definition down to the words that children already know, says how many steps that takes,
exposes circular definitions, and suggests which words to illustrate. It keeps its data in Postgres.

Each entry is one *sense* of a word. Contributors link each word of a definition to the sense that it
means, and reviewers *mark* the senses that children know or that have a picture. A sense is
understandable if it's known, illustrated, or defined entirely by understandable senses, and otherwise
it's *stuck*. NOTES.md has the rules that must always hold, and some finer ones.

## Trying it
Postgres 14 or later has to be installed. This serves http://127.0.0.1:8080 on a development database:

    stet build
    export ADMIN_TOKEN=$(openssl rand -hex 16)
    kit/bin/with-database tmp/main &

Once it says that it's ready, try a circle in Tok Pisin. Fire is "hot smoke", and smoke is "of fire":

    api() { curl -s -X "$1" "127.0.0.1:8080$2" -H "Authorization: Bearer $ADMIN_TOKEN" ${3:+--json "$3"}; echo; }
    for word in paia smok hat bilong; do api POST /senses "{\"spelling\": \"$word\"}"; done
    api PUT /senses/1/definition '{"words": [{"text": "hatpela", "sense_id": 3}, {"text": "smok", "sense_id": 2}]}'
    api PUT /senses/2/definition '{"words": [{"text": "bilong", "sense_id": 4}, {"text": "paia", "sense_id": 1}]}'
    api PUT /senses/3/known
    api PUT /senses/4/known

    api GET /circles                # paia and smok
    api GET /picture-suggestions    # one picture, of smok, unlocks paia
    api PUT /senses/2/picture '{"picture": "sketchbook, page 4"}'
    api GET /reading-list           # smok, hat and bilong at 0 steps, and then paia at 1

## Calling it
Send a token as `Authorization: Bearer …`. Its account is a contributor, a reviewer or an admin, and each
of those may also do all that the ones before it may. Only `GET /healthz` needs no token.

A list of senses, words or accounts comes as `{items, next}`, up to 500 at a time. Pass `next` as
`?after=` for more. A write that's retried with the same `Idempotency-Key` header is only done once, unless
it makes a token. A delete ignores any body, so it never checks a label.

A name in a query that its route doesn't take gets 400 `unknown_name`, with that name as `field`. Case
counts. Only `/healthz` ignores its query, and `/circles` ignores `max_steps`.

## Writing the dictionary
A sense's *label* is its spelling and its hint. A spelling, a hint or a word may have 100 characters, and a
definition may have 100 words. A sense counts as marked if it has a picture, or is known from any year.

| A contributor may | To |
|-|-|
| `POST /senses` `{spelling, hint?}` | Add a sense. Senses that share a spelling need different hints, such as an example of each |
| `GET /senses?spelling=`, `GET /senses/:id` | List the senses, or those of one spelling, or show one. Each has `is_known`, and a `from_year` that's null if it isn't known |
| `PUT /senses/:id` `{spelling, hint?}` | Correct a sense's label. It takes a reviewer if the sense is marked, or another definition uses it |
| `DELETE /senses/:id` | Delete a sense that no other definition uses. It takes a reviewer if the sense is marked |
| `PUT /senses/:id/definition` `{words: [{text, sense_id?}]}` | Write a definition. `GET` shows it, with an id for each word |
| `PUT /words/:id/link` `{sense_id}` | Link a word to its sense. `DELETE` unlinks it |
| `GET /unlinked-words`, `GET /senses/:id/uses` | List the words that have no sense yet, or those that are linked to this one |

## Marking what children know
| A reviewer may | To |
|-|-|
| `PUT /senses/:id/known` `{from_year?, spelling?, hint?}` | Mark a sense that children know, from a school year of 1 to 8. Without one, a known sense keeps its year, and any other gets 1. `DELETE` takes the mark off |
| `PUT /senses/:id/picture` `{picture, spelling?, hint?}` | Mark a sense as illustrated, and say in up to 500 characters where its picture is. The service doesn't hold the picture. `DELETE` takes the mark off |

With a mark, send the spelling and hint that you checked. If the sense has another label by then, the
reply is 409 `label_changed`, and nothing changes. A spelling alone means that there's no hint, and a hint
alone is 400. Without either, the mark lands whatever the label is. `PUT /senses/:id/known` needs no body,
and it's 400 to send it any but an object of its own fields.

## Merging a sense that was entered twice
A contributor sends `POST /senses/:id/merge` `{into, spelling?, hint?}` for the *spare* sense, with the id of
the one to keep as `into`, and gets the kept sense back. The spelling and hint are the kept sense's, as you
saw them, and they work as they do on a mark.

A merge links every word that meant the spare to the kept sense, and deletes the spare. The kept sense
keeps its id, spelling and hint. It takes the spare's definition, with the same word ids, if it has none,
and likewise its picture. It's known if either was, from the earlier year if both were.

A merge is refused for the first of these that applies, and then nothing changes.

| The reply is | If |
|-|-|
| 400 | The body is bad, as it is when it has a hint with no spelling |
| 404 | The spare doesn't exist |
| 400 | `into` is the spare itself |
| 400 `no_such_sense` | `into` names no sense |
| 403 `needs_reviewer` | The spare has any mark, even one that the kept sense has too, and you aren't a reviewer |
| 409 `label_changed` | The kept sense has another label than the one that you sent |
| 409 `definition_uses_spare` | The spare has a definition, and a word of the kept sense's definition is linked to the spare. Remove one of the two definitions first |

That last check goes by the two definitions alone, even if either sense is marked. It looks no deeper than
the kept sense's own words, so other merges can still make a circle, or leave senses stuck.

Merging the commonest sense takes about 1 s with a million words, and 6 s with five million. Others' writes
can make a merge start again, and they wait for it for 2 s at most. So one that takes longer may get 503
while people keep writing. Nothing has changed then, and it can be sent again when they pause.

## Seeing what children can understand
These five routes and the suggestions below are the *reports*. A report comes whole, from one moment of
the dictionary.

| A contributor may | To |
|-|-|
| `GET /understanding` | See every sense's `steps`, and its `status`: `known`, `illustrated`, `explained`, `too_deep` or `stuck` |
| `GET /senses/:id/understanding` | See why a sense is stuck: the `undefined` senses, those `with_unlinked_words` and the `circles` beneath it. For any other sense, even one that's too deep, those are empty, and `chain` shows which definitions to simplify: the sense, its hardest word, that one's hardest word, and so on down to 0 steps. A tie goes to the word that's first in the definition |
| `GET /circles?include_broken=` | See the circles that no known or illustrated sense breaks, or with `true`, all of them. Circles that share a sense are one group of `senses`, with an `example` of a way round |
| `GET /reading-list`, `GET /senses/:id/reading-list` | Get every entry that's in reach, in reading order, or just those that one sense needs. That's 409 for a sense that's `stuck` or `too_deep` |

Each report can answer for one class. With `year`, 1 to 8, a known mark from a later year counts for
nothing, so its sense is judged by its picture or its definition. Pictures count in every year. Without
`year`, every mark counts.

Every report but `/circles` also takes `max_steps`, 1 to 10. A sense is *in reach* if it takes no more
steps than that. One that takes more has the status `too_deep`, and still shows its true `steps`.
`/understanding` counts those as `too_deep`, and as `understandable` too, since they aren't stuck.

## Choosing what to draw
`GET /picture-suggestions?limit=&skip=` gives up to `limit` senses to draw, which is 10 by default and 50
at most. Repeat `skip=ID` for senses that can't be drawn. An id there that names no sense is ignored.

Each picture `unlocks` that many other senses, once those before it are drawn. The list comes with
`stuck_now` and `too_deep_now`, and with `stuck_after` and `too_deep_after` for once it's all drawn. A
sense with no definition may be suggested, if that helps others.

With `max_steps`, `unlocks` counts the other senses that a picture brings into reach. A picture may then be
of any sense that isn't at 0 steps or in `skip`, even one that's already in reach, or that an earlier
picture's `unlocks` has counted.

### How good a list is
A list needn't be the best one, but it has a *floor*. It unlocks at least as many senses as any one picture
that isn't in `skip` would. It also unlocks at least as many as drawing the stuck words of any one stuck,
fully linked definition would, if those fit in `limit` and none is in `skip`. With `max_steps`, that goes
for any fully linked definition of a sense that's out of reach, and its words that are stuck or take
`max_steps` or more.

Without `max_steps`, each picture helps another sense or breaks a circle. A list has fewer than `limit`
only if the places left couldn't break a circle, or hold all the stuck words of any definition.

With `max_steps`, a list meets three rules:
1. It isn't *too short*. It has fewer than `limit` only if no single further picture that isn't in `skip`
   would unlock anything.
2. It would be too short without any one of its pictures.
3. Each picture helps another sense into reach, so none just breaks a circle.

So a picture that a later one *covers*, by leaving it nothing more to unlock, only stays as a last resort.
A circle of three one-word definitions gets two pictures with `max_steps=1`, each with `unlocks` 1.

### The search's limits
With `max_steps`, the search sometimes finds no list that meets all three rules. The third then gives way,
so a picture may bring only its own sense into reach. That was seen in 2 of 8 million small random
dictionaries, and in about 1 of 550 made-up rings whose definitions repeat a pattern. For one, add a to g
with no marks, define them as "b", "d e", "d f", "g", "a g f", "a g" and "b c", and ask with
`max_steps=1`. The list is a, f, d and e, where a helps no other sense.

Beyond 5,000 senses or 50,000 words of definitions, the search may stop early, in three ways:
- It tries the words of each definition in the order that their senses were added, until it has followed 20
  million links. A later definition may be missed, so a list may fall below its floor.
- With `max_steps`, it stops looking for further pictures once it has followed 500 million links, so a list
  may be short.
- Without `max_steps`, it reads the whole dictionary to choose each picture, and again to replace one that
  turns out to be covered. For each list that it tries, it stops replacing them once that has read 50
  million senses and words in all, so a list may be short.

However a search stops, the counts are exact, and the same dictionary gives the same list.

## Managing accounts
| An admin may | To |
|-|-|
| `POST /accounts` `{name, role}`, `GET /accounts` | Add a `contributor`, a `reviewer` or an `admin`, or list them |
| `POST /accounts/:id/token` | Give an account a new token, which ends its last one. `DELETE` just ends it |

## Running it for a village
Build it with `stet release`, and set `ADMIN_TOKEN` and `DATABASE_URL`. It creates its own tables. `HOST`
and `PORT` say where it listens, and `HOSTS` lists the names that it answers to. `/healthz` doesn't ask the
database, so it can answer 200 while that's out of reach.

Stop any older copies before you upgrade, since one from before there were school years can't mark senses
as known in the upgraded database, or start on it.

### Backups
Contributors are trusted, and the service keeps no history and sets no quota. Only a backup of the
database undoes a mistake, so make backups.

Restoring a backup brings back the tokens that were ended since it was made, so you must end them again.
Ids that were given out since then can be given out again, so one that was noted down may come to mean
something else.

### How long reports take
These times are for lifelike dictionaries, where a few common words do most of the defining, as in
test/large.py. With 20,000 senses, a report takes about 0.2 s, and 50 suggestions 1 s. With 100,000 senses
and a million words they take 1 s and 3 to 8 s, in about 100 MB for each report that's being made. Other
shapes can be slower. The hardest that we know are made-up ladders, where each sense is defined by the
next few, and 50 suggestions took under 3 s on those of 5,000 to 100,000 senses. Reports wait their turn,
and a request is stopped after 30 s.

## What's proved
For any senses and links that are read from the database, and any `year` and `max_steps`:
- A sense is found understandable exactly when it's known, illustrated or defined entirely by
  understandable senses, and its steps are the fewest that will do. A circle with no known or
  illustrated sense in it never explains itself (src/understanding.stet).
- A sense takes 0 steps exactly when it has a picture, or is known from that year or an earlier one
  (src/dictionary.stet). So no reading list relies on a later year's mark (src/reports.stet).
- Each word is followed to the very sense that it was linked to, whatever its spelling, and an
  unlinked word to none (src/dictionary.stet).
- A reading list has no entry twice, and puts each after all those that it needs. The whole list has
  exactly the entries that a child can learn within the limit. A list for one sense has that sense, what
  it needs, and nothing else, all within the limit (src/reading.stet).
- A chain starts at its sense, goes on to the first of the hardest words of each definition, and ends at
  0 steps. A stuck sense has no chain, and every other sense has one (src/chains.stet).
- Every circle is real: its senses all lead to one another, and its example is a way round. Among the
  senses that are searched, each that leads back to itself is in exactly one circle, with all the others on
  its ways round (src/circles.stet). `/circles` leaves known and illustrated senses out of the search
  unless `include_broken` is true, and that part is only tested.
- A stuck sense's obstacles are exactly the undefined senses, the senses with unlinked words and the
  circles that are met by starting at it and going through stuck senses alone (src/obstacles.stet).
- Each suggested picture brings exactly as many other senses into reach as it says, once those before it
  are drawn. `stuck_after` and `too_deep_after` are how many are stuck and too deep once they all are
  (src/pictures.stet).
- In a report, an id finds that very sense, whatever has been deleted, and finds nothing only if there's
  no such sense (src/dictionary.stet).

Those rules are proved for the answers as they're worked out. Putting an answer into the reply is only
tested, apart from these (src/reports.stet):
- A reading list shows no sense that's stuck or too deep, and a list for one sense has that sense.
- An explanation's `sense` is the one that was asked about.
- The suggestions keep to `limit`, and have no sense from `skip`.

The proofs don't show that a report finishes, or never ends with an error. Nor do they show that any
picture is suggested, since an empty list would meet them.

For a merge, only the label and the marks that result are proved (src/merges.stet). The merged sense has
the kept sense's id, spelling and hint. It has the kept sense's picture, or the spare's if there was none,
and it's known in exactly the years that either was.

## What's only tested
These have tests, and no proof. The server's tests are in src/scenes/, and test/large.py runs the built
server on large dictionaries. That script needs psql, and is skipped without it.
- Saving and loading the dictionary, passing a request's `year` and `max_steps` on, choosing the senses
  that `/circles` looks among, and turning the answers above into replies, with their statuses and other
  counts. Every report of the server, on Postgres, is compared with a slow, plain model after generated
  edits and deletions, with and without a class. test/large.py runs the reports on 20,000 senses.
- Everything under "How good a list is". It's compared with a slow model on made-up dictionaries, and
  test/large.py tries the floor at 5,000 senses and 50,000 words. It also checks that 50 suggestions come
  within 10 s on ladders of 5,000 to 50,000 senses, and are the same each time.
- Refusing a merge, moving its links and its definition, and saving it all. A merge is compared with the
  slow model, raced against seventeen other writes, and put through simulated crashes, lost connections and
  a database that refuses its last write. test/large.py checks every word after merging the commonest of
  20,000 senses while four people write.
- That people can write at the same time, and that a report comes from one moment while they do.
  test/large.py commits a write in the middle of a report.
- That a crowd of reports doesn't keep others from looking up a sense (test/large.py), and that one
  account's reports leave a turn for another's.
- That the largest circle comes first, and that each example is a shortest way round from its start.
- That every route either reads a name in its query or refuses it, and changes nothing if it refuses.
- That the six apostrophes are one letter, and that an upgrade keeps every saved sense as it was.
- Which year a mark gets, that a misspelt field marks nothing, and that an upgrade gives saved marks year 1.
- That a mark or a merge which names a label only lands on a sense that has it, even as someone relabels
  that sense.
- Who may do what, which tokens sign in, and that no route writes with a token that has ended. A test
  also ends a token while its write is held up in the database.

## What's checked as it runs
The database checks on every write that a link points to a sense that exists, and that no sense
takes a spelling and hint that another has. Only senses that were saved when their apostrophes told them
apart can share one. It also checks that a sense has a `from_year`, of 1 to 8, exactly when it's known.
