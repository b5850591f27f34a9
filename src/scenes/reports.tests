// The reports on what can be understood. suggestions.tests has those on what to draw.
import keys
import tasks
import server/scenarios { wait }
import /src/main { with_server }
import ./helpers {
  ShownSense, add_person, add_sense, add_weather, admin, all_statuses, all_steps, define,
  expect_refusal, fake_keys, hold_lock, ids_at, illustrate, mark_known, pictures_in, put_definition,
  report_paths, senses_at, senses_in, spellings_at, waiting_for,
}

with scenarios, Keys, keys.KeyChecks = fake_keys()

test "understanding follows the marks and the links as they change" {
  with_server(() => {
    expect admin().get("/understanding").body
      == `{"understandable":0,"stuck":0,"too_deep":0,"senses":[]}`
    (pen, fence) = (add_sense("banis pik"), add_sense("banis"))
    (wood, pig) = (add_sense("diwai"), add_sense("pik"))
    define(pen, [fence, pig])
    define(fence, [wood])
    mark_known(wood)
    expect all_steps() == [none, 1, 0, none]
    expect admin().get("/understanding").contains(`"understandable":2,"stuck":2`)

    illustrate(pig)
    expect all_steps() == [2, 1, 0, 0]
    define(fence, [wood, none])
    expect all_statuses() == "stuck stuck known illustrated"
  })
}

test "a sense with both marks is called known, and either one keeps it understandable" {
  (first, second, status) = each(("known", "picture", "illustrated"), ("picture", "known", "known"))
  with_server(() => {
    (wood, fence) = (add_sense("diwai"), add_sense("banis"))
    define(fence, [wood])
    mark_known(wood)
    illustrate(wood)
    expect all_statuses() == "known explained" and all_steps() == [0, 1]

    expect admin().delete("/senses/{wood}/{first}").status() == 204
    expect all_statuses() == "{status} explained" and all_steps() == [0, 1]
    expect admin().delete("/senses/{wood}/{second}").status() == 204
    expect all_statuses() == "stuck stuck"
  })
}

test "a marked sense keeps its mark when a contributor rewrites its definition" {
  with_server(() => {
    (ann, wood, pig) = (add_person("ann", :contributor), add_sense("diwai"), add_sense("pik"))
    mark_known(wood)
    illustrate(pig)
    for id in [wood, pig] { expect put_definition(ann, id, [none]).status() == 200 }
    expect all_statuses() == "known illustrated"
  })
}

test "knowing one sense of a spelling doesn't explain the other" {
  with_server(() => {
    (ship, sheep) = (add_sense("sip", "solwara"), add_sense("sip", "gras"))
    expect admin().delete("/senses/{add_sense("pik")}").status() == 204  // The ids have a gap.
    (wharf, wool) = (add_sense("bris"), add_sense("wul"))
    mark_known(ship)
    define(wharf, [ship], ["sip"])
    define(wool, [sheep], ["sip"])
    expect all_steps() == [0, none, 1, none]
  })
}

test "a reading list has each entry after those that it needs" {
  with_server(() => {
    (pen, fence, wood) = (add_sense("banis pik"), add_sense("banis"), add_sense("diwai"))
    (pig, law) = (add_sense("pik"), add_sense("lo"))
    define(pen, [fence, pig])
    define(fence, [wood])
    define(wood, [law])
    mark_known(wood)
    illustrate(pig)

    expect ids_at("/reading-list", "senses") == [wood, pig, fence, pen]
    expect ids_at("/senses/{fence}/reading-list", "senses") == [wood, fence]
    expect_refusal(admin().get("/senses/{law}/reading-list"), :stuck)
    expect admin().get("/senses/99/reading-list").status() == 404
  })
}

test "a circle is reported until a picture breaks it" {
  with_server(() => {
    (flame, smoke, fire) = (add_sense("lait"), add_sense("smok"), add_sense("paia"))
    define(flame, [fire])
    define(smoke, [fire])
    define(fire, [flame])
    expect admin().get("/circles").int_at("circles.size") == 1
    expect ids_at("/circles", "circles.0.senses") == [flame, fire]
    expect ids_at("/circles", "circles.0.example") == [flame, fire]

    illustrate(fire)
    expect admin().get("/circles").int_at("circles.size") == 0
    expect ids_at("/circles?include_broken=true", "circles.0.senses") == [flame, fire]
  })
}

test "a sense that's defined with another of its spelling isn't circular" {
  with_server(() => {
    (to_fish, fish) = (add_sense("pis", "kisim pis"), add_sense("pis", "abus"))
    define(to_fish, [fish], ["pis"])
    expect admin().get("/circles").int_at("circles.size") == 0
  })
}

test "a stuck sense is explained by what's wrong beneath it" {
  with_server(() => {
    (pen, fence) = (add_sense("banis pik"), add_sense("banis"))
    (wood, pig) = (add_sense("diwai"), add_sense("pik"))
    define(pen, [fence, pig])
    define(fence, [wood, none])
    define(pig, [pig])
    path = "/senses/{pen}/understanding"
    expect admin().get(path).text_at("sense.status") == "stuck"
    expect ids_at(path, "undefined") == [wood] and ids_at(path, "with_unlinked_words") == [fence]
    expect ids_at(path, "circles.0.senses") == [pig]

    mark_known(fence)
    mark_known(pig)
    expect admin()
      .get(path)
      .contains(`"steps":1},"undefined":[],"with_unlinked_words":[],"circles":[]`)
    expect admin().get("/senses/99/understanding").status() == 404
  })
}

test "after a deletion, an id in a path or in skip still means its own sense" {
  with_server(() => {
    (typo, fire, flame) = (add_sense("pia"), add_sense("paia"), add_sense("lait"))
    (wood, fence, _) = (add_sense("diwai"), add_sense("banis"), add_sense("lo"))
    define(fire, [flame])
    define(flame, [fire])
    define(fence, [wood])
    mark_known(wood)
    expect admin().delete("/senses/{typo}").status() == 204

    expect ids_at("/senses/{wood}/reading-list", "senses") == [wood]
    expect ids_at("/senses/{fence}/reading-list", "senses") == [wood, fence]
    for id in [fire, flame, wood, fence] {
      expect admin().get("/senses/{id}/understanding").int_at("sense.id") == id
    }

    expect admin().get("/senses/{typo}/reading-list").status() == 404
    expect admin().get("/senses/{typo}/understanding").status() == 404
    for (skipped, other) in [(fire, flame), (flame, fire)] {
      reply = admin().get("/picture-suggestions?skip={typo}&skip={skipped}")
      expect reply.int_at("pictures.size") == 1 and reply.int_at("pictures.0.sense.id") == other
    }
  })
}

test "reports that are read while others write each show the dictionary as it once was" {
  with_server(() => {
    (wood, fence, pen) = (add_sense("diwai"), add_sense("banis"), add_sense("banis pik"))
    mark_known(wood)
    define(pen, [wood])
    moments: List<List<Int?>> = [[0, none, 1], [0, none], [none, none]]

    _ = simulate(only: [], () => tasks.map_index(3, person => {
      if person == 0 {
        expect admin().delete("/senses/{pen}").status() == 204
        expect admin().delete("/senses/{wood}/known").status() == 204
        define(fence, [wood])
      } else {
        for _ in 0..3 { expect moments.has(all_steps()) }
      }
    }))
  })
}

test "an account that asks for many slow reports leaves a turn for someone else" {
  with_server(() => {
    (ann, bo) = (add_person("ann", :contributor), add_person("bo", :contributor))
    mark_known(add_sense("pik"))
    (_, anns, bos, begun) = tasks.all(
      () => hold_lock("lock table word", 5s),
      () => {
        wait(1s)
        tasks.map(report_paths, path => ann.get(path).status())
      },
      () => {
        wait(3s)
        bo.get("/understanding").status()
      },
      () => List.filled_by(2, _ => {
        wait(2s)
        waiting_for("word")
      }),
    )

    expect begun == [3, 4]  // Before and after bo asks.
    expect anns == List.filled(6, 200) and bos == 200
  })
}

// ## Reports for one class

test "a mark from a later year counts for nothing, and a picture counts in every year" {
  with_server(() => {
    (fire, smoke) = (add_sense("paia"), add_sense("smok"))
    (hot, ash) = (add_sense("hat"), add_sense("sit"))
    define(fire, [hot, smoke])
    define(smoke, [fire])
    define(ash, [smoke])
    mark_known(hot, from_year: 1)
    mark_known(smoke, from_year: 3)

    expect spellings_at("/reading-list?year=2") == "hat"
    for path in ["/circles", "/senses/{ash}/understanding"] {
      expect spellings_at("{path}?year=2", "circles.0.senses") == "paia smok"
    }

    expect_refusal(admin().get("/senses/{ash}/reading-list?year=2"), :stuck)
    for query in ["?year=3", ""] {
      expect admin().get("/circles{query}").int_at("circles.size") == 0
      expect spellings_at("/reading-list{query}") == "smok hat paia sit"
    }

    (picture, unlocks) = pictures_in(admin().get("/picture-suggestions?year=2&limit=1"))
    expect (picture == "paia" or picture == "smok") and unlocks == [2]

    illustrate(smoke)
    expect admin().get("/understanding?year=2").text_at("senses.1.status") == "illustrated"
    expect admin().get("/understanding?year=3").text_at("senses.1.status") == "known"
  })
}

test "without a year, even a mark from the last one counts" {
  with_server(() => {
    mark_known(add_sense("gavman"), from_year: 8)
    expect spellings_at("/reading-list") == "gavman" and spellings_at("/reading-list?year=7") == ""
    define(1, [1])
    expect admin().get("/circles").int_at("circles.size") == 0
  })
}

test "a sense that takes more steps than the limit is too deep, and isn't stuck" {
  with_server(() => {
    ids = add_weather()
    overview = admin().get("/understanding?max_steps=3")
    expect overview.contains(`"understandable":6,"stuck":1,"too_deep":2`)
    senses = senses_in(overview, "senses")
    expect senses.map(sense => sense.steps) == [0, 1, 2, 3, 4, 5, none]
    expect senses.map(sense => sense.status).join(" ")
      == "known explained explained explained too_deep too_deep stuck"
    expect admin().get("/understanding").int_at("too_deep") == 0

    expect spellings_at("/reading-list?max_steps=3") == "wara ren klaut win"
    expect_refusal(admin().get("/senses/{ids["kanu"]}/reading-list?max_steps=3"), :too_deep)
    expect_refusal(admin().get("/senses/{ids["tudak"]}/reading-list?max_steps=3"), :stuck)
  })
}

test "a chain shows the hardest word of each definition, with or without a limit" {
  with_server(() => {
    ids = add_weather()
    for query in ["", "?max_steps=3"] {
      expect ["kanu", "wara", "tudak"].map(
        word => spellings_at("/senses/{ids[word]}/understanding{query}", "chain")
      ) == ["kanu sel win klaut ren wara", "wara", ""]
    }
  })
}

test "a mark shortens the way to other senses, from its own year on" {
  with_server(() => {
    ids = add_weather()
    mark_known(ids["win"], from_year: 4)
    kanu = "/senses/{ids["kanu"]}"
    expect spellings_at("/reading-list?year=4&max_steps=2") == "wara win ren sel klaut kanu"
    expect spellings_at("{kanu}/reading-list?year=4&max_steps=2") == "wara win ren sel kanu"
    expect spellings_at("{kanu}/understanding?year=4&max_steps=2", "chain") == "kanu sel win"

    expect spellings_at("/reading-list?year=3&max_steps=2") == "wara ren klaut"
    expect senses_at("/understanding?year=3&max_steps=2", "senses")[3]
      == ShownSense { id: ids["win"], spelling: "win", status: "too_deep", steps: 3 }
  })
}

test "every report refuses a year or a limit on steps that isn't a whole number in its range" {
  with_server(() => {
    _ = add_weather()
    for path in report_paths {
      for year in ["1", "8"] { expect admin().get("{path}?year={year}").status() == 200 }
      for year in ["0", "9", "-1", "x", "1.5", ""] {
        expect admin().get("{path}?year={year}").status() == 400
      }

      for most in ["1", "10"] {
        expect admin().get("{path}?max_steps={most}").status() == 200
      }

      for most in ["0", "11", "-1", "x", "1.5", ""] {
        expect admin().get("{path}?max_steps={most}").status()
          == if path == "/circles" { 200 } else { 400 }
      }
    }
  })
}
