// Adding, finding, correcting and deleting senses.
import keys
import tasks
import server/scenarios
import server/test_db
import /src/main { with_server }
import ./helpers {
  add_person, add_sense, admin, define, expect_refusal, fake_keys, found_by, illustrate, label,
  links_of, mark_known, post_sense, put_definition, search,
}

with scenarios, Keys, keys.KeyChecks = fake_keys()

test "senses that share a spelling need different hints" {
  with_server(() => {
    expect add_sense("sip", "i go long solwara") != add_sense("sip", "i gat gras")
    expect_refusal(post_sense(admin(), " SIP", "I gat  gras"), :label_taken)
  })
}

test "a search finds every sense of a spelling, a page at a time" {
  with_server(() => {
    (ship, _, sheep) = (add_sense("sip", "solwara"), add_sense("pik"), add_sense("Sip", "gras"))
    first = admin().get("/senses?spelling=SIP&limit=1")
    expect first.int_at("items.0.id") == ship
    rest = admin().get("/senses?spelling=SIP&after={first.text_at("next")}")
    expect rest.int_at("items.size") == 1 and rest.int_at("items.0.id") == sheep

    expect admin().get("/senses").int_at("items.size") == 3
    expect admin().get("/senses/{sheep}").text_at("hint") == "gras"
    expect admin().get("/senses/99").status() == 404
  })
}

test "a spelling is one line that isn't blank or too long" {
  with_server(() => {
    for bad in ["", " \u{a0}", "\u{200b}", "a\nb", "a\u{0}", "ŋ".repeat(101)] {
      expect post_sense(admin(), bad).status() == 400
    }

    // This character triples in size in a key, and the longest keys have to fit in their index.
    longest = "\u{1d160}".repeat(100)
    expect post_sense(admin(), longest, longest).text_at("spelling") == longest
  })
}

test "a control character can't make a second sense that looks the same, or a blank one" {
  with_server(() => {
    pig = add_sense("pik")
    for char in ["\u{7f}", "\u{85}", "\u{9d}", "\u{2028}", "\u{2029}"] {
      expect post_sense(admin(), "pi{char}k").status() == 400
      expect post_sense(admin(), "pik", char).status() == 400
      expect post_sense(admin(), char).status() == 400
      expect put_definition(admin(), pig, [none], ["pi{char}k"]).status() == 400
    }
  })
}

test "when two people add the same sense at once, only one is kept" {
  with_server(() => {
    people = [add_person("ann", :contributor), add_person("bo", :contributor)]
    statuses = tasks.map_index(2, i => post_sense(people[i], "pik").status())
    expect statuses.sorted() == [201, 409]
  })
}

test "a label that's refused as taken still uses up an id" {
  with_server(() => {
    expect add_sense("pik") == 1
    expect_refusal(post_sense(admin(), "pik"), :label_taken)
    expect add_sense("dok") == 3
  })
}

test "a retry gets the first reply, even if that was lost" {
  with_server(() => {
    ann = add_person("ann", :contributor).with_header("idempotency-key", "k")
    _ = simulate(only: [:lost_reply], () => post_sense(ann, "pik"))
    expect post_sense(ann, "pik").status() == 201
    expect test_db.rows("select id from sense").size == 1
  })
}

// ## Corrections

test "a contributor corrects a label, until others rely on the sense" {
  with_server(() => {
    (ann, ruth) = (add_person("ann", :contributor), add_person("ruth", :reviewer))
    (pen, pig, dog, sun) = (add_sense("banis"), add_sense("pk"), add_sense("dok"), add_sense("san"))
    expect ann.put("/senses/{pig}", label("pik")).status() == 204
    expect ann.put("/senses/{pig}", label("Pik")).status() == 204
    expect_refusal(ann.put("/senses/{pig}", label("dok")), :label_taken)
    expect ann.get("/senses?spelling=pik").text_at("items.0.spelling") == "Pik"

    define(pen, [pig])
    mark_known(dog)
    illustrate(sun)
    for id in [pig, dog, sun] {
      expect_refusal(ann.put("/senses/{id}", label("gavman")), :needs_reviewer)
      expect ruth.put("/senses/{id}", label("sip", "{id}")).status() == 204
    }

    expect links_of(pen) == [pig]
  })
}

test "a correction replaces a label whole, and a mark goes by the new one but a delete by none" {
  with_server(() => {
    ann = add_person("ann", :contributor)
    (sheep, ship) = ("/senses/{add_sense("sip", "gras")}", "/senses/{add_sense("sip", "solwara")}")
    expect ann.put(sheep, `{"spelling": "Sip"}`).status() == 204
    expect ann.get(sheep).text_at("hint") == ""
    expect_refusal(admin().put(ship, `{"spelling": "sip"}`), :label_taken)

    expect_refusal(admin().put("{sheep}/known", label("sip", "gras")), :label_changed)
    expect admin().put("{sheep}/known", label("sip", " ")).status() == 204
    expect admin().call("DELETE", "{sheep}/known", `{"spelling": "dok"}`).status() == 204
    expect admin().get(sheep).json_at("is_known") == "false"
  })
}

test "when a correction and another write want the same label at once, only one gets it" {
  is_other_new = each(true, false)
  with_server(() => {
    (first, second) = (add_sense("pk"), add_sense("pig"))
    replies = simulate(only: [], () => tasks.map_index(2, person => {
      if person == 0 { return admin().put("/senses/{first}", label("pik")) }
      if is_other_new { return post_sense(admin(), "pik") }
      admin().put("/senses/{second}", label("pik"))
    }))

    [refused] = replies.filter(reply => reply.status() >= 300) else panic("one is refused")
    expect refused.status() == 409 and found_by("pik").size == 1

    // If a sense is added after a correction has looked, it's the database that refuses, with no
    // code.
    has_lost_to_new = replies[1].status() == 201
    if not (has_lost_to_new and refused.body == `{"error":"it already exists"}`) {
      expect_refusal(refused, :label_taken)
    }
  })
}

test "a sense can be deleted once no other definition uses it" {
  with_server(() => {
    (ann, pen, pig) = (add_person("ann", :contributor), add_sense("banis"), add_sense("pik"))
    define(pen, [pig, pen])
    expect_refusal(admin().delete("/senses/{pig}"), :in_use)
    uses = ann.get("/senses/{pig}/uses")
    expect uses.int_at("items.size") == 1 and uses.int_at("items.0.entry_id") == pen
    expect ann.delete("/senses/{pen}").status() == 204

    mark_known(pig)
    expect_refusal(ann.delete("/senses/{pig}"), :needs_reviewer)
    expect admin().delete("/senses/{pig}").status() == 204
    expect ann.get("/senses").int_at("items.size") == 0
  })
}

test "when one person deletes a sense as another links to it, only one succeeds" {
  with_server(() => {
    (pen, pig) = (add_sense("banis"), add_sense("pik"))
    statuses = tasks.map_index(2, i => {
      if i == 0 { return admin().delete("/senses/{pig}").status() }
      put_definition(admin(), pen, [pig]).status()
    })

    expect statuses == [204, 400] or statuses == [409, 200]
  })
}
