# Notes

## Rules that must always hold
1. A sense is called understandable exactly when it's known, illustrated, or defined entirely by
   understandable senses. A circle of definitions never explains itself. In a report for one `year`, a
   sense is only known if its `from_year` is no later than that.
2. The number of steps that's given for a sense is the number that a child really needs.
3. Senses that share a spelling are never confused. A word means the sense that a contributor linked
   it to, and the service never guesses one from its spelling.
4. A reading list puts every entry after all the entries needed to understand it, and leaves none of
   those out. A class's list has exactly the senses that its children can reach within the limit, and never
   relies on a later year's mark.
5. Every circle that's reported is real, and no sense that's caught in one is missed.
6. A stuck sense is shown all that holds it back, and nothing else.
7. Drawing the suggested pictures unlocks as many senses as was promised, or for a class, brings that many
   into its reach. Up to 5,000 senses and 50,000 words, that's never below the floor that README.md gives.
8. A report comes from one moment of the dictionary, whoever is writing meanwhile.
9. An id in a path or in `skip` means that very sense, whatever has been deleted.
10. Only a reviewer decides what children know and what has a picture.
11. Once a token has been ended or replaced, nothing more is written with it, even by a request that
    was already under way.
12. A change in how labels are compared never merges or loses a saved sense, or changes its id, text,
    definition, links or marks.
13. A mark or a merge that names a label only lands on a sense that has that label at that moment, whoever
    is writing meanwhile.
14. A misspelt `from_year`, `year` or `max_steps` never marks a sense or gets a report, and a request that's
    refused for its query changes nothing.
15. A merge is saved whole or not at all. After it, every word that meant the spare means the kept sense,
    and no other word's link has changed, whoever is writing meanwhile.
16. A merge never throws away the spare's definition while the kept sense's definition uses the spare,
    whoever is writing meanwhile.

## Other rules

### Labels
- Spellings and hints are stored as they were typed. They're compared without regard to case,
  spacing, invisible characters or how an accent was typed. Accents and apostrophes do count. Text with
  a control character or a line break is refused.
- U+0027, U+2018, U+2019, U+02BC, U+A78B and U+A78C are all one apostrophe when they're compared.
- A label that another sense has gets 409 `label_taken`. If that sense is added at the same moment as a
  correction asks for its label, the correction's 409 may have no code.
- Senses that were saved when their apostrophes told them apart may share a label. No further sense may
  take it while any of them has it, and each can be corrected, but only to a free one. So changing
  just its case or its apostrophe gets 409 `label_taken`.
- A label is replaced whole, so a correction that leaves out the hint removes it.
- A hint isn't part of a definition, so its words aren't linked or counted.

### Definitions
- A word's text needn't match its sense's spelling, since it may be inflected or carry punctuation.
- A definition is replaced whole, and the last one to be saved wins. Its words get new ids, so a link
  that was meant for the old wording gets 404. An empty list of words removes the definition.
- Any contributor may replace or remove any definition, and a marked sense then keeps its mark. They may
  also merge away any sense that has no mark, even one that's in use.

### Marks
- One reviewer is enough to say that children know a sense, and any reviewer can take the mark off again.
- A mark that was saved before there were school years is from year 1.

### Reports
- A sense with no definition isn't "defined entirely by understandable senses". Nor is one whose
  definition has a word that isn't linked yet.
- A known or illustrated sense takes 0 steps. Any other takes one more than the hardest word of its
  definition.
- A sense that's both known and illustrated has the status `known`, or `illustrated` in an earlier year.
- In a reading list, senses that take the same number of steps are in the order they were added.
- The largest circle comes first. Its senses, and circles of one size, are in the order they were added.
- Four reports are made at a time, and three at most for one account. One that has waited 20 s for its
  turn gets 503, with the code `busy`.

### Requests that are refused
- On both marks and on a merge, a field that's null gets 400. So does a body for `PUT /senses/:id/known`
  that's only spaces.
- A `year` or `max_steps` that's empty gets 400, on a route that reads it.
- `unknown_name` comes after 404 or 405 for a route that doesn't exist, 401, and 403 for the wrong role,
  and before any other refusal. Its `field` is the first unknown name, decoded. An empty name, as in
  `?=1`, is refused with no `field`.

### Accounts
- A read that's under way when its token ends is still answered.
- An account's role is fixed. To change it, take the token away and add another account.
- `ADMIN_TOKEN` always signs in as account 1. Only changing the setting ends it.
