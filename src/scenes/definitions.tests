// Writing definitions, and linking their words.
import keys
import tasks
import server/scenarios
import /src/main { with_server }
import ./helpers {
  add_person, add_sense, admin, define, expect_refusal, fake_keys, link, links_of, put_definition,
}

with scenarios, Keys, keys.KeyChecks = fake_keys()

test "a definition keeps its words in order, and replaces the last one" {
  with_server(() => {
    (pen, fence, pig) = (add_sense("banis pik"), add_sense("banis"), add_sense("pik"))
    expect links_of(pen).is_empty()
    define(pen, [pig, none, fence, pig])
    expect links_of(pen) == [pig, none, fence, pig]
    define(pen, [fence])
    expect links_of(pen) == [fence]
    define(pen, [])
    expect links_of(pen).is_empty()
  })
}

test "a word is never linked by its spelling, even if only one sense has that" {
  with_server(() => {
    (pen, _) = (add_sense("banis"), add_sense("pik"))
    expect put_definition(admin(), pen, [none], ["pik"]).json_at("words.0.sense_id") == "null"
  })
}

test "a definition that's refused leaves the last one as it was" {
  with_server(() => {
    (pen, pig) = (add_sense("banis"), add_sense("pik"))
    define(pen, List.filled(100, some(pig)))
    expect_refusal(put_definition(admin(), pen, [pig, 99]), :no_such_sense)
    expect put_definition(admin(), pen, [pig], [" "]).status() == 400
    expect put_definition(admin(), pen, List.filled(101, some(pen))).status() == 400
    expect put_definition(admin(), 99, [pig]).status() == 404
    expect links_of(pen) == List.filled(100, some(pig))
  })
}

test "when two people define a sense at once, their words aren't mixed" {
  with_server(() => {
    (pen, fence, pig) = (add_sense("banis pik"), add_sense("banis"), add_sense("pik"))
    drafts: List<List<Int?>> = [[fence], [pig, pig, pig]]
    expect tasks.map_index(2, i => put_definition(admin(), pen, drafts[i]).status()) == [200, 200]
    expect drafts.has(links_of(pen))
  })
}

test "a contributor finds a word that isn't linked, and links it" {
  with_server(() => {
    (ann, pen, pig) = (add_person("ann", :contributor), add_sense("banis"), add_sense("pik"))
    define(pen, [pen, none])
    waiting = ann.get("/unlinked-words")
    expect waiting.int_at("items.size") == 1 and waiting.int_at("items.0.entry_id") == pen

    word = waiting.int_at("items.0.id")
    expect_refusal(link(ann, word, 99), :no_such_sense)
    expect link(ann, word, pig).status() == 204 and links_of(pen) == [pen, pig]
    expect ann.get("/unlinked-words").int_at("items.size") == 0
    expect ann.delete("/words/{word}/link").status() == 204 and links_of(pen) == [pen, none]
  })
}

test "a link for a word that has since been rewritten is refused" {
  with_server(() => {
    (pen, pig) = (add_sense("banis"), add_sense("pik"))
    word = put_definition(admin(), pen, [none], ["pik"]).int_at("words.0.id")
    define(pen, [none], ["dok"])
    expect link(admin(), word, pig).status() == 404 and links_of(pen) == [none]
  })
}
