# Notes

## Rules that must always hold
1. A sense is called understandable exactly when it's known, illustrated, or defined entirely by
   understandable senses. A circle of definitions never explains itself. In a report for one `year`, a
   sense is only known if its `from_year` is no later than that.
2. The number of steps that's given for a sense is the number that a child really needs.
3. Senses that share a spelling are never confused. A word means the sense that a contributor linked
   it to, and the service never guesses one from its spelling.
4. A reading list puts every entry after all the entries needed to understand it, and leaves none of
   those out.
5. Every circle that's reported is real, and no sense that's caught in one is missed.
6. Drawing the suggested pictures unlocks as many senses as was promised. For a class, it brings that
   many into the class's reach.
7. Only a reviewer decides what children know and what has a picture.
8. An id in a path or in `skip` means that very sense, whatever has been deleted.
9. A stuck sense is shown all that holds it back, and nothing else.
10. A report comes from one moment of the dictionary, whoever is writing meanwhile.
11. Once a token has been ended or replaced, nothing more is written with it, even by a request that
    was already under way.
12. Up to 5,000 senses and 50,000 words, the suggestions never fall below their floor. Take any stuck
    sense whose definition is fully linked, and whose distinct stuck words fit in `limit`, with none in
    `skip`. The list unlocks at least as many other senses as drawing just those words would. With
    `max_steps`, take any sense that's out of reach, and its words that are stuck or take `max_steps` or
    more. The list also unlocks at least as many as any one picture would.
13. A change in how labels are compared never merges or loses a saved sense, or changes its id, text,
    definition, links or marks.
14. A mark that names a label only lands on a sense that has that label at that moment, whoever is
    writing meanwhile.
15. A class's reading list has exactly the senses that its children can reach within the limit, each
    after all that it needs, and never relies on a later year's mark.
16. A misspelt `from_year` never marks a sense for the youngest class.
17. After a merge, every word that meant the spare means the kept sense, and no other word's link has
    changed, whoever is writing meanwhile.
18. A merge is saved whole or not at all.
19. A request that's refused for its query changes nothing, and a misspelt `year` or `max_steps` never
    gets a report.
20. A merge never throws away the spare's definition while the kept sense's definition uses the spare,
    whoever is writing meanwhile.
21. A merge that names a label only goes into a sense that has that label at that moment, whoever is
    writing meanwhile.

## Other rules
- An entry is one sense, and not a spelling with all of its senses.
- A sense with no definition isn't "defined entirely by understandable senses". Nor is one whose
  definition has a word that isn't linked yet.
- A known or illustrated sense takes 0 steps. Any other takes one more than the hardest word of its
  definition.
- One reviewer is enough to say that children know a sense, and any reviewer can take the mark off again.
- A reviewer says that a sense is illustrated, since a picture counts for as much as being known. The
  service records where the picture is, and doesn't hold the picture.
- Only people with an account may read the dictionary.
- Contributors are trusted. Any of them may replace or remove any definition, or delete an unused sense
  that has no mark. They may merge away any sense that has no mark, even one that's in use. No earlier
  version is kept, and nothing limits how much one may add.
- Spellings and hints are stored as they were typed. They're compared without regard to case,
  spacing, invisible characters or how an accent was typed. Accents and apostrophes do count. Text with
  a control character or a line break is refused.
- U+0027, U+2018, U+2019, U+02BC, U+A78B and U+A78C are all one apostrophe when they're compared.
- Senses that were saved when their apostrophes told them apart may share a label. No further sense may
  take it while any of them has it, and each can be corrected, but only to a free one. So changing
  just its case or its apostrophe gets 409 `label_taken`.
- A label is replaced whole, so a correction that leaves out the hint removes it.
- A hint isn't part of a definition, so its words aren't linked or counted.
- A word's text needn't match its sense's spelling, since it may be inflected or carry punctuation.
- A definition is replaced whole, and the last one to be saved wins. Its words get new ids, so a link
  that was meant for the old wording gets 404. An empty list of words removes the definition.
- A contributor may rewrite the definition of a known or illustrated sense, which keeps its mark.
- A mark that names no label goes by the id alone, whatever the sense is now called.
- `PUT /senses/:id/known` takes no body, or an object of its own fields. Any other body gets 400, even
  one that's only spaces. On both marks and on a merge, so does a field that's null.
- A mark that was saved before there were school years is from year 1.
- A mark from any year takes a reviewer to relabel or delete its sense, or to merge it into another, even
  one that has the same marks.
- A merge is refused for the first of these that applies: a bad body, no such spare, a sense into itself,
  no such `into`, a marked spare with no reviewer, `label_changed`, and `definition_uses_spare`. So an id
  that names no sense, merged into itself, gets 404. A hint with no spelling makes a bad body.
- `definition_uses_spare` goes by the two definitions alone, even if either sense is marked.
- A sense that's both known and illustrated has the status `known`, or `illustrated` in an earlier year.
- `unknown_name` comes after 404 or 405 for a route that doesn't exist, 401, and 403 for the wrong role,
  and before any other refusal. Its `field` is the first unknown name, decoded. An empty name, as in
  `?=1`, is refused with no `field`.
- A `year` or `max_steps` that's empty gets 400. But `/circles` ignores `max_steps`, whatever its value.
- A too-deep sense isn't stuck, so its explanation has a `chain` and no obstacles.
- In a reading list, senses that take the same number of steps are in the order they were added.
- The largest circle comes first. Its senses, and circles of one size, are in the order they were added.
- A sense with no definition may be suggested for a picture, if that helps others.
- Without `max_steps`, up to 5,000 senses and 50,000 words, the suggestions are fewer than `limit` only if
  the places left couldn't break a circle, or hold all the stuck words of any definition.
- An id in `skip` that names no sense is ignored.
- With `max_steps`, each picture helps bring another sense into reach, apart from a limit in README.md.
  It may be of any sense that isn't at 0 steps or in `skip`, even one that's in reach, or that an earlier
  picture's `unlocks` has counted.
- A picture that a later one covers stays in a list only as a last resort, where the list would otherwise
  be too short. So a circle of three one-word definitions gets two pictures with `max_steps=1`, each with
  `unlocks` 1.
- Four reports are made at a time, and three at most for one account. One that has waited 20 s for its
  turn gets 503, with the code `busy`.
- A read that's under way when its token ends is still answered.
- An account's role is fixed. To change it, take the token away and add another account.
- `ADMIN_TOKEN` always signs in as account 1. Only changing the setting ends it.
