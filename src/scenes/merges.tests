// Merging two senses, while nobody else writes.
import keys
import server/scenarios { anonymous }
import /src/main { with_server }
import ./helpers {
  Listed, Mark, SavedWord, add_person, add_sense, admin, all_statuses, all_steps, aus, define,
  expect_refusal, fake_keys, found_by, haus, ids_at, illustrate, label, link, links_of, mark_known,
  merge, ples, post_sense, put_mark, saved_rows, senses_at, spellings_at, taun, words_at, words_of,
}

with scenarios, Keys, keys.KeyChecks = fake_keys()

test "a merge links the spare's uses to the kept sense, and deletes the spare" {
  with_server(() => {
    (ann, house, spare) = (add_person("ann", :contributor), add_sense("haus"), add_sense("aus"))
    (village, town) = (add_sense("ples"), add_sense("taun"))
    mark_known(house)
    define(village, [spare], ["aus"])
    define(town, [spare, village, house], ["aus", "ples", "haus"])
    expect all_statuses() == "known stuck stuck stuck"
    word = words_of(village)[0].id

    reply = merge(ann, spare, house)
    expect reply.status() == 200 and reply.body == ann.get("/senses/{house}").body
    expect reply.contains(
      `"spelling":"haus","hint":"","is_known":true,"picture":null,"from_year":1`
    )
    expect words_of(village)
      == [SavedWord { id: word, entry_id: village, text: "aus", sense_id: house }]
    expect links_of(town) == [house, village, house]
    expect words_at("/senses/{house}/uses").size == 3
    expect senses_at("/reading-list", "senses").map(sense => (sense.id, sense.steps))
      == [(house, 0), (village, 1), (town, 2)]

    expect ann.get("/senses/{spare}").status() == 404 and merge(ann, spare, house).status() == 404
    expect post_sense(ann, "aus").status() == 201
  })
}

test "a kept sense with no definition takes the spare's, with the same word ids" {
  with_server(() => {
    (ann, rain, spare) = (add_person("ann", :contributor), add_sense("ren"), add_sense("rein"))
    (water, cold) = (add_sense("wara"), add_sense("kol"))
    mark_known(water)
    mark_known(cold)
    define(spare, [water, none], ["wara", "kol"])
    moved = words_of(spare).map(word => SavedWord { ..word, entry_id: rain })

    expect merge(ann, spare, rain).status() == 200
    expect words_of(rain) == moved and words_at("/unlinked-words") == [moved[1]]
    expect link(ann, moved[1].id, cold).status() == 204 and all_steps() == [1, 0, 0]
  })
}

test "a kept sense keeps its own definition, and the spare's goes" {
  with_server(() => {
    (ann, rain, spare) = (add_person("ann", :contributor), add_sense("ren"), add_sense("rein"))
    (water, cloud) = (add_sense("wara"), add_sense("klaut"))
    define(rain, [water], ["wara"])
    define(spare, [cloud], ["klaut"])
    (own, dropped) = (words_of(rain), words_of(spare)[0].id)

    expect merge(ann, spare, rain).status() == 200
    expect words_of(rain) == own and words_at("/senses/{cloud}/uses").is_empty()
    expect link(ann, dropped, water).status() == 404
  })
}

test "a merge is refused if it would throw away the definition that the kept sense relies on" {
  keeps_ren = each(true, false)
  with_server(() => {
    (ann, ruth) = (add_person("ann", :contributor), add_person("ruth", :reviewer))
    (water, ren, rein) = (add_sense("wara"), add_sense("ren"), add_sense("rein"))
    mark_known(water)
    define(ren, [rein])
    define(rein, [water])
    define(add_sense("haus"), [ren])

    for person in [ann, ruth] {
      refused = merge(person, rein, ren)
      expect_refusal(refused, :definition_uses_spare)
      expect refused.contains("Remove one of the two definitions first.")
      expect spellings_at("/reading-list") == "wara rein ren haus"
    }

    if keeps_ren {
      define(ren, [])
      expect merge(ann, rein, ren).status() == 200
      expect spellings_at("/reading-list") == "wara ren haus"
    } else {
      expect merge(ann, ren, rein).status() == 200
      expect spellings_at("/reading-list") == "wara rein haus"
    }

    expect all_steps() == [0, 1, 2] and admin().get("/circles").int_at("circles.size") == 0
  })
}

test "a merge makes a circle if the kept sense used a spare that has no definition" {
  with_server(() => {
    (see, water) = (add_sense("lukim"), add_sense("wara"))
    (ren, rein) = (add_sense("ren"), add_sense("rein"))
    define(ren, [see, rein])
    define(rein, [water])
    expect_refusal(merge(admin(), rein, ren), :definition_uses_spare)

    define(rein, [ren])
    expect_refusal(merge(admin(), rein, ren), :definition_uses_spare)
    expect_refusal(merge(admin(), ren, rein), :definition_uses_spare)

    define(rein, [])
    expect merge(admin(), rein, ren).status() == 200 and links_of(ren) == [see, ren]
    expect ids_at("/circles", "circles.0.senses") == [ren]
  })
}

test "a merge can make a circle that only the classes before the kept sense's year are caught in" {
  with_server(() => {
    ann = add_person("ann", :contributor)
    (ren, rein, water) = (add_sense("ren"), add_sense("rein"), add_sense("wara"))
    define(ren, [rein])
    define(rein, [water])
    mark_known(ren, from_year: 3)
    expect_refusal(merge(ann, rein, ren), :definition_uses_spare)

    define(ren, [])
    define(rein, [ren])
    reply = merge(ann, rein, ren)
    expect reply.status() == 200 and reply.text_at("spelling") == "ren"
    expect reply.json_at("is_known") == "true" and reply.int_at("from_year") == 3
    for path in ["/circles?year=2", "/circles?year=3&include_broken=true"] {
      expect admin().get(path).int_at("circles.size") == 1
      expect ids_at(path, "circles.0.senses") == [ren]
    }

    for path in ["/circles", "/circles?year=3"] {
      expect admin().get(path).int_at("circles.size") == 0
    }
  })
}

test "a merge keeps the earlier year, and the kept sense's picture if it has one" {
  with_server(() => {
    ruth = add_person("ruth", :reviewer)
    cases: List<(Int?, Str?, Str)> = [
      (5, none, `"picture":"page 4","from_year":2`),
      (none, none, `"picture":"page 4","from_year":2`),
      (1, "page 9", `"picture":"page 9","from_year":1`),
    ]

    for (own_year, own_picture, marks) in cases {
      (kept, spare) = (add_sense("gavman"), add_sense("gavaman"))
      if own_year is some(year) { mark_known(kept, from_year: year) }
      if own_picture is some(page) { illustrate(kept, page) }
      mark_known(spare, from_year: 2)
      illustrate(spare, "page 4")

      reply = merge(ruth, spare, kept)
      expect reply.status() == 200 and reply.body == ruth.get("/senses/{kept}").body
      expect reply.contains(`"is_known":true`) and reply.contains(marks)
      expect ruth.delete("/senses/{kept}").status() == 204
    }
  })
}

test "a contributor can't move a mark or remove one by a merge" {
  (mark, is_kept_marked) = (each(Mark.all), each(false, true))
  with_server(() => {
    (ann, kept, spare) = (add_person("ann", :contributor), add_sense("gavman"), add_sense("wara"))
    define(kept, [spare])
    expect put_mark(spare, mark, "wara", none) == 204
    if is_kept_marked { expect put_mark(kept, mark, "gavman", none) == 204 }
    before = saved_rows()

    expect_refusal(merge(ann, spare, kept), :needs_reviewer)
    expect merge(ann, spare, spare).status() == 400 and merge(ann, spare, 99).status() == 400
    expect saved_rows() == before
  })
}

test "a merge is refused if the kept sense's label has changed since the reviewer saw it" {
  with_server(() => {
    (ann, ruth) = (add_person("ann", :contributor), add_person("ruth", :reviewer))
    (spare, kept) = (add_sense("gavaman"), add_sense("gavman"))
    mark_known(spare)
    expect ann.put("/senses/{kept}", label("palamen")).status() == 204

    for seen in [`"spelling": "gavman"`, `"spelling": "palamen", "hint": "x"`] {
      expect_refusal(merge(ruth, spare, kept, seen), :label_changed)
      expect merge(ann, spare, kept, seen).status() == 403
    }

    for bad in [`"hint": "x"`, `"spelling": null`, `"spelling": "palamen", "hint": null`] {
      expect merge(ruth, spare, kept, bad).status() == 400
    }

    expect all_statuses() == "known stuck"
    reply = merge(ruth, spare, kept, `"spelling": "PALAMEN"`)
    expect reply.status() == 200
    expect reply.contains(
      `"spelling":"palamen","hint":"","is_known":true,"picture":null,"from_year":1`
    )
  })
}

test "a contributor may name the label of a kept sense that's marked" {
  with_server(() => {
    (ann, kept, spare) = (add_person("ann", :contributor), add_sense("haus"), add_sense("aus"))
    mark_known(kept)
    expect_refusal(merge(ann, spare, kept, `"spelling": "aus"`), :label_changed)
    expect merge(ann, spare, kept, `"spelling": "haus"`).status() == 200
  })
}

test "a merge that's wrong in several ways gets the first of its refusals" {
  with_server(() => {
    (ann, ruth) = (add_person("ann", :contributor), add_person("ruth", :reviewer))
    (ren, rein) = (add_sense("ren"), add_sense("rein"))
    define(ren, [rein])
    define(rein, [none])
    mark_known(rein)

    wrong = `"spelling": "wara"`
    for spare in [99, rein] { expect merge(ann, spare, ren, `"hint": "x"`).status() == 400 }

    expect merge(ann, 99, 99, wrong).status() == 404
    expect merge(ann, rein, rein, wrong).status() == 400
    expect_refusal(merge(ann, rein, 99, wrong), :no_such_sense)
    expect_refusal(merge(ann, rein, ren, wrong), :needs_reviewer)
    expect_refusal(merge(ruth, rein, ren, wrong), :label_changed)
    expect_refusal(merge(ruth, rein, ren, `"spelling": "ren"`), :definition_uses_spare)
  })
}

test "a merge leaves another sense of the kept spelling alone" {
  with_server(() => {
    (moon, month) = (add_sense("mun", "long skai"), add_sense("mun", "long yia"))
    (spare, light, calendar) = (add_sense("muun"), add_sense("lait"), add_sense("kalenda"))
    define(light, [spare], ["muun"])
    define(calendar, [month], ["mun"])

    expect merge(admin(), spare, moon).status() == 200
    expect links_of(light) == [moon] and links_of(calendar) == [month]
    expect found_by("mun") == [
      Listed { id: moon, spelling: "mun", hint: "long skai", is_known: false },
      Listed { id: month, spelling: "mun", hint: "long yia", is_known: false },
    ]
  })
}

test "a merge that's refused changes nothing" {
  with_server(() => {
    (ann, house, spare) = (add_person("ann", :contributor), add_sense("haus"), add_sense("aus"))
    define(add_sense("ples"), [spare], ["aus"])
    before = saved_rows()

    expect house == 1 and merge(ann, spare, spare).status() == 400
    for body in [
      `{}`,
      `{"into": null}`,
      `{"to": 1}`,
      `{"into": 1, "to": 1}`,
      `{"into": "1"}`,
      `{"into": 1.5}`,
      `{"into": [1]}`,
      "[1]",
      "1",
      "",
    ] {
      expect ann.post("/senses/{spare}/merge", body).status() == 400
    }

    for missing in [99, 0, -1, Int.max_value()] {
      expect_refusal(merge(ann, spare, missing), :no_such_sense)
      for kept in [house, missing, 98] { expect merge(ann, missing, kept).status() == 404 }
    }

    expect merge(anonymous(), spare, house).status() == 401
    expect saved_rows() == before
  })
}

test "a merge moves more uses than fit on a page" {
  with_server(() => {
    (ann, kept, spare) = (add_person("ann", :contributor), add_sense("bilong"), add_sense("blong"))
    for n in 0..12 {
      define(add_sense("tok", "{n}"), List.filled(100, some(spare)), ["blong"])
    }

    expect merge(ann, spare, kept).status() == 200
    var page = ann.get("/senses/{kept}/uses"), uses = page.int_at("items.size")
    while page.contains(`"next":`) {
      page = ann.get("/senses/{kept}/uses?after={page.text_at("next")}")
      uses += page.int_at("items.size")
    }

    expect uses == 1200 and words_at("/unlinked-words").is_empty()
  })
}
