# Reviews

## 2027-01-09, at 1aca40c: no bug found

### What was tried
All of it went through the running server, on Postgres.
- `/understanding`, `/reading-list`, `/circles` and the suggestions, against a separate model: 14,325 choices
  of `year`, `max_steps`, `limit` and `skip`, on 573 small dictionaries. That included the floor, lists
  that are short, and pictures that help nothing.
- Twelve shapes of dictionary, such as rings and ladders, at 5,000 and 20,000 senses, and a lifelike one with
  100,000 senses and a million words. Also a crowd of reports, and callers who hang up.
- Odd ids, queries and bodies, spellings that look alike, strangers, the wrong role, and reused
  `Idempotency-Key`s.
- Twelve people writing at once, and 60 rounds of ten merges at once, some repeated or in opposite
  directions. Every link and school year ended up where it should.
- Cutting the database's connections, and killing the server during a merge of 60,000 links. No link had
  moved after the restart, and the retry was done once.

Upgrading an older database wasn't tried.

### For the owner to decide
Each of these was seen, and could hurt a user. None is against SPEC.md, README.md or NOTES.md.
1. **A merge can throw away the only real definition.** Define ren as "rein", and rein as "wara", which is
   known. Merge rein into ren. The reply is 200, rein's definition is gone for good, and ren and its users
   are stuck. The ticket asks for this, but "see the other spelling" is a likely way to define a duplicate.
   Should that merge be refused, or keep the spare's definition?
2. **A contributor can get round "relabelling a sense that's in use takes a reviewer".** The relabel gets
   403, but merging the sense into one with the new label gets 200. Merging it into a known sense also puts
   its users on the reading list. Only a backup undoes either. Should merging a used sense take a reviewer?
3. **A merge can put a mark on a label that the reviewer never saw.** Gavaman is known, and gavman is
   unmarked and unused. A contributor relabels gavman as "palamen", just before a reviewer merges gavaman
   into it. Palamen is now known. A mark can name the label that was checked, but a merge can't. Should it?
4. **A misspelt name in a query is ignored.** With haus known from year 5, `/reading-list?Year=1` and
   `?yaer=1` are 200 and list haus. `max-steps=1` and `skip[]=2` are ignored too, and
   `PUT /senses/:id/known?from_year=5` marks a sense from year 1. An unknown name in a body gets 400.
   Should one in a query?
5. **The ʻokina (U+02BB) and the backtick aren't among the apostrophes.** So "maʻa" can be added beside
   "ma'a", and a search for it doesn't find the other. Does anyone type a glottal stop that way?
6. **Past 5,000 senses, the suggestions can fall well below the floor, and the reply doesn't say so.** On a
   made-up ladder of 20,000 senses, `limit=3` unlocked 7,305, where two pictures unlock 19,998.
7. **A very large merge loses to steady writers.** With three million words and four people writing, it got
   503 after 4 s. Sent again once they had stopped, it went through.

With 100,000 senses and a million words, 50 suggestions took 10 to 13 s under `stet run`, where README.md
says 3 to 8 s. Of twelve such requests at once, four got 503 `busy`.

## 2027-01-09, at 3ea5088: one small bug

### What was tried
This looked where the review above didn't. All of it went through the running server, on Postgres.
- Upgrading databases that three older builds had filled (d148d24, e2c1857 and 060b385), with three new
  copies starting at once. Every sense, word, mark and token was kept, and a retry from before the upgrade
  got its first reply. Senses that came to share a label could be merged, and the label stayed taken.
- Two copies on one database, with sixteen people entering 5,000 senses and linking 50,000 words. No write
  was refused or lost. An ended token and an `Idempotency-Key` held across the copies.
- Restoring a backup, a database that's out of reach for a while, and changing `ADMIN_TOKEN`.
- Each rule on suggestions in README.md and NOTES.md, against a separate model, on 111,300 queries with
  15 to 200 senses and a `limit` of up to 50. Only the rule below was broken.
- Timing the suggestions on 500 random dictionaries of up to 20,000 senses. None took over 0.7 s.
- About 960 Latin letters in each case and accent form, the longest labels and definitions in bytes, paging,
  account names, and chunked, compressed and wrongly encoded bodies.

### Bugs
1. **With `max_steps`, a covered picture can stay in a list when it isn't a last resort.**
   - Input: add paia, smok, hat, ren, klaut and wara, in that order, with no marks. Define paia as "hat", hat
     as "smok", smok as "paia", ren as "wara", wara as "klaut", and klaut as "smok ren", all linked. Ask for
     `GET /picture-suggestions?max_steps=1`.
   - Right answer: a list with no picture that it could do without, such as hat, paia and wara. NOTES.md says
     that a picture which a later one covers stays "only as a last resort, where the list would otherwise be
     too short", and the merge ticket confirms that it's a last resort. Those three aren't too short, since
     no single further picture would unlock anything. With them drawn, `?max_steps=1&limit=1` gives none.
   - What it did: it gave hat, klaut, paia and wara, each with `unlocks` 1. Klaut only unlocks wara, which the
     list then draws. Without klaut's picture, the class's reading list loses only klaut itself.
   - The harm is one picture that helps no other sense, and the counts are still right. It happens in 360 of
     the 720 orders of adding those six. It was seen in 16 of about 22,000 random dictionaries of 4 to 11
     senses, and in none of 2,596 queries on lifelike ones.

### For the owner to decide
Each of these was seen, and could hurt a user. The seven above are still open.
1. **Restoring a backup brings ended tokens back.** Make a backup, end a reviewer's token, and restore. That
   token got 401 before the restore, and marks a sense as known after it. Ids are given out again too, so
   one that was noted down can come to mean another sense. README.md offers a backup as the only way to undo
   a mistake, and warns of neither. Should a restore end every token, or README.md say to end them again?
2. **The suggestions can run out of time at a size where README.md says 1 s.** It takes a made-up shape, so
   it isn't counted as a bug. Make a ladder of senses, each defined by the next two, with the last two
   undefined. Define one more sense by each pair of neighbours, and one by the first rung alone. Beside it,
   have 47 undefined senses that are each the whole definition of five others. With 20,000 senses in all,
   `limit=50` got 504 after 30 s. With 5,000 it took 9 s, or 21 s with eight known words added to the
   ladder's definitions. Should the search stop early, and give the list that it has?
3. **`/healthz` says `ok` while the database is out of reach,** and lookups and reports get 503. So a monitor
   wouldn't notice. Should it check the database?
4. **A delete ignores a label that's sent with it.** `DELETE /senses/:id` and `DELETE /senses/:id/known` with
   `{"spelling": "other"}` are 204, whatever the sense is called. Someone who's used to naming the label on a
   mark may think that it's checked here too. Should such a body be checked, or refused?
