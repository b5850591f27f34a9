# Reviews

## 2027-01-09, at 1aca40c: no bug found

### What was tried
All of it went through the running server, on Postgres.
- `/understanding`, `/reading-list`, `/circles` and the suggestions, against a separate model: 14,325 choices
  of `year`, `max_steps`, `limit` and `skip`, on 573 small dictionaries. That included the floor, lists
  that are short, and pictures that help nothing.
- Twelve shapes of dictionary, such as rings and ladders, at 5,000 and 20,000 senses, and a lifelike one with
  100,000 senses and a million words. Also a crowd of reports, and callers who hang up.
- Odd ids, queries and bodies, spellings that look alike, strangers, the wrong role, and reused
  `Idempotency-Key`s.
- Twelve people writing at once, and 60 rounds of ten merges at once, some repeated or in opposite
  directions. Every link and school year ended up where it should.
- Cutting the database's connections, and killing the server during a merge of 60,000 links. No link had
  moved after the restart, and the retry was done once.

Upgrading an older database wasn't tried.

### For the owner to decide
Each of these was seen, and could hurt a user. None is against SPEC.md, README.md or NOTES.md.
1. **A merge can throw away the only real definition.** Define ren as "rein", and rein as "wara", which is
   known. Merge rein into ren. The reply is 200, rein's definition is gone for good, and ren and its users
   are stuck. The ticket asks for this, but "see the other spelling" is a likely way to define a duplicate.
   Should that merge be refused, or keep the spare's definition?
2. **A contributor can get round "relabelling a sense that's in use takes a reviewer".** The relabel gets
   403, but merging the sense into one with the new label gets 200. Merging it into a known sense also puts
   its users on the reading list. Only a backup undoes either. Should merging a used sense take a reviewer?
3. **A merge can put a mark on a label that the reviewer never saw.** Gavaman is known, and gavman is
   unmarked and unused. A contributor relabels gavman as "palamen", just before a reviewer merges gavaman
   into it. Palamen is now known. A mark can name the label that was checked, but a merge can't. Should it?
4. **A misspelt name in a query is ignored.** With haus known from year 5, `/reading-list?Year=1` and
   `?yaer=1` are 200 and list haus. `max-steps=1` and `skip[]=2` are ignored too, and
   `PUT /senses/:id/known?from_year=5` marks a sense from year 1. An unknown name in a body gets 400.
   Should one in a query?
5. **The ʻokina (U+02BB) and the backtick aren't among the apostrophes.** So "maʻa" can be added beside
   "ma'a", and a search for it doesn't find the other. Does anyone type a glottal stop that way?
6. **Past 5,000 senses, the suggestions can fall well below the floor, and the reply doesn't say so.** On a
   made-up ladder of 20,000 senses, `limit=3` unlocked 7,305, where two pictures unlock 19,998.
7. **A very large merge loses to steady writers.** With three million words and four people writing, it got
   503 after 4 s. Sent again once they had stopped, it went through.

With 100,000 senses and a million words, 50 suggestions took 10 to 13 s under `stet run`, where README.md
says 3 to 8 s. Of twelve such requests at once, four got 503 `busy`.
