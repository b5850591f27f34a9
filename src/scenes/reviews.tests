// Marking senses as known or illustrated.
import json
import keys
import sql
import tasks
import server/db { Schema }
import server/scenarios { wait }
import /src/database
import /src/main { with_saved, with_server }
import ./helpers {
  Listed, Mark, add_person, add_sense, admin, all_statuses, expect_refusal, fake_keys, found_by,
  haus, hold_lock, label, mark_known, merge, post_sense, put_mark, search, senses_at, sketch,
  spellings_at, weather, year_shown,
}

with scenarios, Keys, keys.KeyChecks = fake_keys()

test "a reviewer marks a sense, and not the others of its spelling" {
  with_server(() => {
    ruth = add_person("ruth", :reviewer)
    (ship, sheep) = (add_sense("sip", "solwara"), add_sense("sip", "gras"))
    expect ruth.put("/senses/{ship}/known", "").status() == 204
    expect ruth.put("/senses/{sheep}/picture", sketch).status() == 204
    expect ruth.get("/senses/{ship}").contains(`"is_known":true,"picture":null`)
    expect ruth.get("/senses/{sheep}").contains(`"is_known":false,"picture":"sketchbook, page 4"`)

    expect ruth.delete("/senses/{ship}/known").status() == 204
    expect ruth.delete("/senses/{sheep}/picture").status() == 204
    for id in [ship, sheep] {
      expect ruth.get("/senses/{id}").contains(`"is_known":false,"picture":null`)
    }

    expect ruth.put("/senses/99/known", "").status() == 404
    expect ruth.put("/senses/{ship}/picture", `{"picture":" "}`).status() == 400
  })
}

test "a contributor can't put a mark on or take one off" {
  with_server(() => {
    (ann, pig) = (add_person("ann", :contributor), add_sense("pik"))
    for method in ["PUT", "DELETE"] {
      expect ann.call(method, "/senses/{pig}/known", "").status() == 403
      expect ann.call(method, "/senses/{pig}/picture", sketch).status() == 403
    }

    expect ann.post("/senses", `{"spelling":"dok","is_known":true}`).status() == 400
  })
}

test "a sense isn't marked as known if its label has changed since the reviewer saw it" {
  with_server(() => {
    (ann, ruth) = (add_person("ann", :contributor), add_person("ruth", :reviewer))
    sense = "/senses/{add_sense("wara")}"
    expect ann.put(sense, label("gavman")).status() == 204

    expect_refusal(ruth.put("{sense}/known", `{"spelling": "wara"}`), :label_changed)
    expect ruth.put("{sense}/known", `{"hint": "x"}`).status() == 400
    expect ann.put("{sense}/known", `{"spelling": " GAVMAN"}`).status() == 403
    expect all_statuses() == "stuck"

    expect ruth.put("{sense}/known", `{"spelling": " GAVMAN"}`).status() == 204
    expect all_statuses() == "known"
    expect ruth.delete("{sense}/known").status() == 204 and all_statuses() == "stuck"
    expect ruth.put("{sense}/known", "").status() == 204 and all_statuses() == "known"
  })
}

test "a picture that names a label only lands on a sense with that spelling and hint" {
  with_server(() => {
    (ruth, sense) = (add_person("ruth", :reviewer), "/senses/{add_sense("pik", "long bus")}")
    expect_refusal(
      ruth.put("{sense}/picture", `{"picture": "page 4", "spelling": "pik"}`),
      :label_changed,
    )
    expect ruth.get(sense).json_at("picture") == "null"

    right = `{"picture": "page 4", "spelling": "pik", "hint": "Long bus"}`
    wrong = `{"picture": "page 9", "spelling": "dok", "hint": "long bus"}`
    expect ruth.put("{sense}/picture", right).status() == 204
    expect ruth.put("{sense}/picture", wrong).status() == 409
    expect ruth.get(sense).text_at("picture") == "page 4"
  })
}

test "a mark on a missing sense gets 404, unless its picture can't be read" {
  with_server(() => {
    house = add_sense("haus")
    for body in [`{"hint": "x"}`, `{"from_year": 9}`] {
      expect admin().put("/senses/99/known", body).status() == 404
    }

    expect admin().put("/senses/99/picture", `{"picture": "p", "hint": "x"}`).status() == 404
    expect admin().put("/senses/99/picture", `{"picture": " "}`).status() == 400
    expect merge(admin(), 99, house, `"hint": "x"`).status() == 400
  })
}

test "a mark or a merge with several bad fields is refused for the first of them" {
  with_server(() => {
    sense = "/senses/{add_sense("haus")}"
    for (method, path, body) in [
      ("PUT", "known", `{"spelling": 1, "from_year": 9}`),
      ("PUT", "picture", `{"spelling": 1, "picture": " "}`),
      ("POST", "merge", `{"spelling": 1, "into": null}`),
    ] {
      expect admin().call(method, "{sense}/{path}", body).text_at("field") == "spelling"
    }
  })
}

test "where a picture is kept may take 500 characters to say" {
  with_server(() => {
    (sense, longest) = ("/senses/{add_sense("pik")}", "ŋ".repeat(500))
    for (source, status) in [(longest, 204), (longest + "ŋ", 400)] {
      body = json.object().text("picture", source).finish()
      expect admin().put("{sense}/picture", body).status() == status
      expect admin().get(sense).text_at("picture") == longest
    }
  })
}

test "a body that names no label marks the sense, and one that can't be read marks nothing" {
  with_server(() => {
    sense = "/senses/{add_sense("wara")}"
    for body in ["", "\{}"] {
      expect admin().put("{sense}/known", body).status() == 204 and all_statuses() == "known"
      expect admin().delete("{sense}/known").status() == 204
    }

    for body in [" ", "null", "[]", `["wara"]`, "2", `{"note": "class 2"}`, `{"speling": "dok"}`] {
      expect admin().put("{sense}/known", body).status() == 400
    }

    for body in [`{"spelling": "wara"`, `{"spelling": null}`, `{"spelling": " "}`, "wara"] {
      expect admin().put("{sense}/known", body).status() == 400
    }

    expect admin().put("{sense}/picture", `{"picture": "page 4", "hint": ""}`).status() == 400
    expect all_statuses() == "stuck"
    for mark in Mark.all { expect put_mark(99, mark, "wara", none) == 404 }
  })
}

test "a mark never ends up on the new label, in whatever order it and a correction run" {
  (mark, head_start) = (each(Mark.all), each(0ms, 50ms))
  with_server(() => {
    (ann, id) = (add_person("ann", :contributor), add_sense("wara"))
    statuses = simulate(only: [], () => tasks.map_index(2, person => {
      if person == 0 { return ann.put("/senses/{id}", label("gavman")).status() }
      wait(head_start)
      put_mark(id, mark, "wara", none)
    }))

    [sense] = senses_at("/understanding", "senses") else panic("there's one sense")
    if sense.spelling == "wara" {
      expect statuses == [403, 204] and sense.status != "stuck"
    } else {
      expect statuses == [204, 409] and sense.status == "stuck"
    }
  })
}

test "a mark is refused if a correction is saved between its check and its write" {
  mark = each(Mark.all)
  with_server(() => {
    id = add_sense("wara")
    (_, status) = tasks.all(
      () => hold_lock("update sense set spelling = 'gavman', spelling_key = 'gavman'", 2s),
      () => {
        wait(1s)
        expect found_by("wara").size == 1
        put_mark(id, mark, "wara", none)
      },
    )

    expect status == 409 and all_statuses() == "stuck"
  })
}

// ## School years

test "a mark keeps its year until a reviewer gives another, or takes the mark off" {
  with_server(() => {
    (ann, ruth) = (add_person("ann", :contributor), add_person("ruth", :reviewer))
    added = post_sense(ann, "gavman")
    id = added.int_at("id")
    mark = "/senses/{id}/known"
    expect added.json_at("from_year") == "null"
    expect ann.put(mark, `{"from_year": 4}`).status() == 403
    expect ruth.put(mark, `{"from_year": 4}`).status() == 204
    expect found_by("gavman") == [Listed { id, spelling: "gavman", hint: "", is_known: true }]
    expect year_shown(id) == "4" and search("gavman").int_at("items.0.from_year") == 4
    expect ann.delete("/senses/{id}").status() == 403
    expect ann.put("/senses/{id}", label("wara")).status() == 403

    for body in ["", "\{}", `{"spelling": "gavman"}`] {
      expect ruth.put(mark, body).status() == 204 and year_shown(id) == "4"
    }

    expect_refusal(ruth.put(mark, `{"from_year": 2, "spelling": "wara"}`), :label_changed)
    for year in ["0", "9", "null", "2.5", `"2"`, "true"] {
      expect ruth.put(mark, "\{\"from_year\": {year}}").status() == 400
    }

    for body in [`{"form_year": 2}`, "[2]"] { expect ruth.put(mark, body).status() == 400 }
    expect year_shown(id) == "4"

    expect ruth.put(mark, `{"from_year": 6}`).status() == 204 and year_shown(id) == "6"
    expect ruth.delete(mark).status() == 204 and year_shown(id) == "null"
    expect ruth.put(mark, `{"form_year": 2}`).status() == 400 and year_shown(id) == "null"
    expect ruth.put(mark, "").status() == 204 and year_shown(id) == "1"
  })
}

test "a mark with no year doesn't undo the year that another reviewer gives at the same time" {
  with_server(() => {
    id = add_sense("gavman")
    _ = simulate(only: [], () => tasks.map_index(2, person => {
      if person == 0 { mark_known(id) } else { mark_known(id, from_year: 4) }
    }))

    expect year_shown(id) == "4"
  })
}

// The rows of `weather`, as they were saved before marks had years.
fn weather_before_years() -> List<Sql> {
  var inserts = List<Sql>()
  for (spelling, words) in weather {
    inserts.push("""
      insert into sense (spelling, spelling_key, hint, hint_key, is_known)
      values ({spelling}, {spelling}, '', '', {spelling == "wara"})
      """)
    for position, word in words.words().list() {
      inserts.push("""
        insert into word (entry_id, position, text, sense_id)
        select entry.id, {position}, used.spelling, used.id from sense entry, sense used
        where entry.spelling = {spelling} and used.spelling = {word}
        """)
    }
  }

  inserts
}

test "a mark that was saved before there were years is from year 1" {
  with_saved(database.Migrations.steps[..7], weather_before_years(), () => {
    expect year_shown(1) == "1" and year_shown(2) == "null"
    expect spellings_at("/reading-list?year=1") == "wara ren klaut win sel kanu"
  })
}
