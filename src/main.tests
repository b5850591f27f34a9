// Runs the real server beside an empty database, on a simulated network and clock, for the tests in
// scenes/.
import json
import random
import sql
import tasks
import server/access_test { Customer }
import server/db { Schema }
import server/scenarios { Reply, anonymous, wait }
import server/test_db
import ./samples
import ./scenes/helpers {
  Mark, Place, ShownSense, add_defined, add_person, add_sense, add_village, add_weather, admin,
  all_statuses, all_steps, counts_in, define, expect_refusal, fake_keys, found_by, haus, hold_lock,
  ids_at, illustrate, link, links_of, mark_known, merge, pictures_in, ples, post_sense,
  put_definition, put_mark, report_paths, saved_rows, senses_at, senses_in, sketch, spellings_at,
  waiting_for, year_shown,
}

with scenarios, Keys, KeyChecks = fake_keys()

pub fn with_server(scene: fn()) { with_saved(database.Migrations.steps, [], scene) }

// The database starts with just these migrations, and then these rows. The server runs the rest.
pub fn with_saved(steps: [db.Step], inserts: [Sql], autostart: Bool = true, scene: fn()) {
  test_db.run(main, steps, autostart, inserts: inserts, scene)
}

// ## Reports

test "understanding follows the marks and the links as they change" {
  with_server(() => {
    expect admin().get("/understanding").body
      == `{"understandable":0,"stuck":0,"too_deep":0,"senses":[]}`
    (pen, fence) = (add_sense("banis pik"), add_sense("banis"))
    (wood, pig) = (add_sense("diwai"), add_sense("pik"))
    define(pen, [fence, pig])
    define(fence, [wood])
    mark_known(wood)
    expect all_steps() == [none, 1, 0, none]
    expect admin().get("/understanding").contains(`"understandable":2,"stuck":2`)

    illustrate(pig)
    expect all_steps() == [2, 1, 0, 0]
    define(fence, [wood, none])
    expect all_statuses() == "stuck stuck known illustrated"
  })
}

test "a sense with both marks is called known, and either one keeps it understandable" {
  (first, second, status) = each(("known", "picture", "illustrated"), ("picture", "known", "known"))
  with_server(() => {
    (wood, fence) = (add_sense("diwai"), add_sense("banis"))
    define(fence, [wood])
    mark_known(wood)
    illustrate(wood)
    expect all_statuses() == "known explained" and all_steps() == [0, 1]

    expect admin().delete("/senses/{wood}/{first}").status() == 204
    expect all_statuses() == "{status} explained" and all_steps() == [0, 1]
    expect admin().delete("/senses/{wood}/{second}").status() == 204
    expect all_statuses() == "stuck stuck"
  })
}

test "a marked sense keeps its mark when a contributor rewrites its definition" {
  with_server(() => {
    (ann, wood, pig) = (add_person("ann", :contributor), add_sense("diwai"), add_sense("pik"))
    mark_known(wood)
    illustrate(pig)
    for id in [wood, pig] { expect put_definition(ann, id, [none]).status() == 200 }
    expect all_statuses() == "known illustrated"
  })
}

test "knowing one sense of a spelling doesn't explain the other" {
  with_server(() => {
    (ship, sheep) = (add_sense("sip", "solwara"), add_sense("sip", "gras"))
    expect admin().delete("/senses/{add_sense("pik")}").status() == 204  // The ids have a gap.
    (wharf, wool) = (add_sense("bris"), add_sense("wul"))
    mark_known(ship)
    define(wharf, [ship], ["sip"])
    define(wool, [sheep], ["sip"])
    expect all_steps() == [0, none, 1, none]
  })
}

test "a reading list has each entry after those that it needs" {
  with_server(() => {
    (pen, fence, wood) = (add_sense("banis pik"), add_sense("banis"), add_sense("diwai"))
    (pig, law) = (add_sense("pik"), add_sense("lo"))
    define(pen, [fence, pig])
    define(fence, [wood])
    define(wood, [law])
    mark_known(wood)
    illustrate(pig)

    expect ids_at("/reading-list", "senses") == [wood, pig, fence, pen]
    expect ids_at("/senses/{fence}/reading-list", "senses") == [wood, fence]
    expect_refusal(admin().get("/senses/{law}/reading-list"), :stuck)
    expect admin().get("/senses/99/reading-list").status() == 404
  })
}

test "a circle is reported until a picture breaks it" {
  with_server(() => {
    (flame, smoke, fire) = (add_sense("lait"), add_sense("smok"), add_sense("paia"))
    define(flame, [fire])
    define(smoke, [fire])
    define(fire, [flame])
    expect admin().get("/circles").int_at("circles.size") == 1
    expect ids_at("/circles", "circles.0.senses") == [flame, fire]
    expect ids_at("/circles", "circles.0.example") == [flame, fire]

    illustrate(fire)
    expect admin().get("/circles").int_at("circles.size") == 0
    expect ids_at("/circles?include_broken=true", "circles.0.senses") == [flame, fire]
  })
}

test "a sense that's defined with another of its spelling isn't circular" {
  with_server(() => {
    (to_fish, fish) = (add_sense("pis", "kisim pis"), add_sense("pis", "abus"))
    define(to_fish, [fish], ["pis"])
    expect admin().get("/circles").int_at("circles.size") == 0
  })
}

test "a stuck sense is explained by what's wrong beneath it" {
  with_server(() => {
    (pen, fence) = (add_sense("banis pik"), add_sense("banis"))
    (wood, pig) = (add_sense("diwai"), add_sense("pik"))
    define(pen, [fence, pig])
    define(fence, [wood, none])
    define(pig, [pig])
    path = "/senses/{pen}/understanding"
    expect admin().get(path).text_at("sense.status") == "stuck"
    expect ids_at(path, "undefined") == [wood] and ids_at(path, "with_unlinked_words") == [fence]
    expect ids_at(path, "circles.0.senses") == [pig]

    mark_known(fence)
    mark_known(pig)
    expect admin()
      .get(path)
      .contains(`"steps":1},"undefined":[],"with_unlinked_words":[],"circles":[]`)
    expect admin().get("/senses/99/understanding").status() == 404
  })
}

test "drawing the suggested picture unlocks what was promised" {
  with_server(() => {
    (flame, smoke, fire) = (add_sense("lait"), add_sense("smok"), add_sense("paia"))
    _ = add_sense("lo")
    define(flame, [fire])
    define(smoke, [fire])
    define(fire, [flame])
    expect admin().get("/picture-suggestions?limit=0").status() == 400
    expect admin().get("/picture-suggestions?skip={fire}&skip={flame}").int_at("pictures.size") == 0

    reply = admin().get("/picture-suggestions?skip={fire}&skip=99")
    expect reply.int_at("pictures.size") == 1 and reply.int_at("pictures.0.sense.id") == flame
    expect reply.int_at("pictures.0.unlocks") == 2
    expect reply.int_at("stuck_now") == 4 and reply.int_at("stuck_after") == 1

    illustrate(flame)
    expect all_steps() == [0, 2, 1, none]
    expect admin().get("/picture-suggestions").int_at("pictures.size") == 0
  })
}

// Adds the senses a to f. Then 20 more are defined as "a b c", 8 as "d e" and 1 as "f".
fn add_three_groups() -> List<Int> {
  ids = ["a", "b", "c", "d", "e", "f"].map(spelling => add_sense(spelling))
  for (count, words) in [(20, ids[..3]), (8, ids[3..5]), (1, ids[5..])] {
    for n in 0..count {
      define(add_sense("tok", "{n} of {count}"), words.map(id => some(id)))
    }
  }

  ids
}

test "a short list has the words that unlock most together, of those that fit and can be drawn" {
  with_server(() => {
    d = add_three_groups()[3]
    two = admin().get("/picture-suggestions?limit=2")
    expect pictures_in(two) == ("d e", [0, 8])
    expect two.int_at("stuck_now") == 35 and two.int_at("stuck_after") == 25

    without_d = admin().get("/picture-suggestions?limit=2&skip={d}")
    expect pictures_in(without_d) == ("f", [1]) and without_d.int_at("stuck_after") == 33

    three = admin().get("/picture-suggestions?limit=3")
    expect pictures_in(three) == ("a b c", [0, 0, 20]) and three.int_at("stuck_after") == 12
  })
}

test "after a deletion, an id in a path or in skip still means its own sense" {
  with_server(() => {
    (typo, fire, flame) = (add_sense("pia"), add_sense("paia"), add_sense("lait"))
    (wood, fence, _) = (add_sense("diwai"), add_sense("banis"), add_sense("lo"))
    define(fire, [flame])
    define(flame, [fire])
    define(fence, [wood])
    mark_known(wood)
    expect admin().delete("/senses/{typo}").status() == 204

    expect ids_at("/senses/{wood}/reading-list", "senses") == [wood]
    expect ids_at("/senses/{fence}/reading-list", "senses") == [wood, fence]
    for id in [fire, flame, wood, fence] {
      expect admin().get("/senses/{id}/understanding").int_at("sense.id") == id
    }

    expect admin().get("/senses/{typo}/reading-list").status() == 404
    expect admin().get("/senses/{typo}/understanding").status() == 404
    for (skipped, other) in [(fire, flame), (flame, fire)] {
      reply = admin().get("/picture-suggestions?skip={typo}&skip={skipped}")
      expect reply.int_at("pictures.size") == 1 and reply.int_at("pictures.0.sense.id") == other
    }
  })
}

test "reports that are read while others write each show the dictionary as it once was" {
  with_server(() => {
    (wood, fence, pen) = (add_sense("diwai"), add_sense("banis"), add_sense("banis pik"))
    mark_known(wood)
    define(pen, [wood])
    moments: List<List<Int?>> = [[0, none, 1], [0, none], [none, none]]

    _ = simulate(only: [], () => tasks.map_index(3, person => {
      if person == 0 {
        expect admin().delete("/senses/{pen}").status() == 204
        expect admin().delete("/senses/{wood}/known").status() == 204
        define(fence, [wood])
      } else {
        for _ in 0..3 { expect moments.has(all_steps()) }
      }
    }))
  })
}

test "an account that asks for many slow reports leaves a turn for someone else" {
  with_server(() => {
    (ann, bo) = (add_person("ann", :contributor), add_person("bo", :contributor))
    mark_known(add_sense("pik"))
    (_, anns, bos, begun) = tasks.all(
      () => hold_lock("lock table word", 5s),
      () => {
        wait(1s)
        tasks.map(report_paths, path => ann.get(path).status())
      },
      () => {
        wait(3s)
        bo.get("/understanding").status()
      },
      () => List.filled_by(2, _ => {
        wait(2s)
        waiting_for("word")
      }),
    )

    expect begun == [3, 4]  // Before and after bo asks.
    expect anns == List.filled(6, 200) and bos == 200
  })
}

// ## Reports for one class

test "a mark from a later year counts for nothing, and a picture counts in every year" {
  with_server(() => {
    (fire, smoke) = (add_sense("paia"), add_sense("smok"))
    (hot, ash) = (add_sense("hat"), add_sense("sit"))
    define(fire, [hot, smoke])
    define(smoke, [fire])
    define(ash, [smoke])
    mark_known(hot, from_year: 1)
    mark_known(smoke, from_year: 3)

    expect spellings_at("/reading-list?year=2") == "hat"
    for path in ["/circles", "/senses/{ash}/understanding"] {
      expect spellings_at("{path}?year=2", "circles.0.senses") == "paia smok"
    }

    expect_refusal(admin().get("/senses/{ash}/reading-list?year=2"), :stuck)
    for query in ["?year=3", ""] {
      expect admin().get("/circles{query}").int_at("circles.size") == 0
      expect spellings_at("/reading-list{query}") == "smok hat paia sit"
    }

    (picture, unlocks) = pictures_in(admin().get("/picture-suggestions?year=2&limit=1"))
    expect (picture == "paia" or picture == "smok") and unlocks == [2]

    illustrate(smoke)
    expect admin().get("/understanding?year=2").text_at("senses.1.status") == "illustrated"
    expect admin().get("/understanding?year=3").text_at("senses.1.status") == "known"
  })
}

test "without a year, even a mark from the last one counts" {
  with_server(() => {
    mark_known(add_sense("gavman"), from_year: 8)
    expect spellings_at("/reading-list") == "gavman" and spellings_at("/reading-list?year=7") == ""
    define(1, [1])
    expect admin().get("/circles").int_at("circles.size") == 0
  })
}

test "a sense that takes more steps than the limit is too deep, and isn't stuck" {
  with_server(() => {
    ids = add_weather()
    overview = admin().get("/understanding?max_steps=3")
    expect overview.contains(`"understandable":6,"stuck":1,"too_deep":2`)
    senses = senses_in(overview, "senses")
    expect senses.map(sense => sense.steps) == [0, 1, 2, 3, 4, 5, none]
    expect senses.map(sense => sense.status).join(" ")
      == "known explained explained explained too_deep too_deep stuck"
    expect admin().get("/understanding").int_at("too_deep") == 0

    expect spellings_at("/reading-list?max_steps=3") == "wara ren klaut win"
    expect_refusal(admin().get("/senses/{ids["kanu"]}/reading-list?max_steps=3"), :too_deep)
    expect_refusal(admin().get("/senses/{ids["tudak"]}/reading-list?max_steps=3"), :stuck)
  })
}

test "a chain shows the hardest word of each definition, with or without a limit" {
  with_server(() => {
    ids = add_weather()
    for query in ["", "?max_steps=3"] {
      expect ["kanu", "wara", "tudak"].map(
        word => spellings_at("/senses/{ids[word]}/understanding{query}", "chain")
      ) == ["kanu sel win klaut ren wara", "wara", ""]
    }
  })
}

test "a mark shortens the way to other senses, from its own year on" {
  with_server(() => {
    ids = add_weather()
    mark_known(ids["win"], from_year: 4)
    kanu = "/senses/{ids["kanu"]}"
    expect spellings_at("/reading-list?year=4&max_steps=2") == "wara win ren sel klaut kanu"
    expect spellings_at("{kanu}/reading-list?year=4&max_steps=2") == "wara win ren sel kanu"
    expect spellings_at("{kanu}/understanding?year=4&max_steps=2", "chain") == "kanu sel win"

    expect spellings_at("/reading-list?year=3&max_steps=2") == "wara ren klaut"
    expect senses_at("/understanding?year=3&max_steps=2", "senses")[3]
      == ShownSense { id: ids["win"], spelling: "win", status: "too_deep", steps: 3 }
  })
}

test "with a limit on steps, a picture may be of a sense that's already understood" {
  with_server(() => {
    ids = add_weather()
    unlimited = admin().get("/picture-suggestions")
    expect pictures_in(unlimited) == ("", []) and counts_in(unlimited) == [1, 1, 0, 0]

    path = "/picture-suggestions?max_steps=3&limit=1"
    (picture, unlocks) = pictures_in(admin().get(path))
    expect (picture == "klaut" or picture == "win") and unlocks == [2]
    expect counts_in(admin().get(path)) == [1, 1, 2, 0]
    expect pictures_in(admin().get("{path}&skip={ids["klaut"]}")) == ("win", [2])
  })
}

test "a picture only unlocks the senses that it brings within the limit" {
  with_server(() => {
    ids = add_defined([
      ("x", ""),
      ("y", ""),
      ("x1", "x"),
      ("x2", "x1"),
      ("x3", "x2"),
      ("x4", "x3"),
      ("x5", "x4"),
      ("x6", "x5"),
    ])
    for n in 0..4 { define(add_sense("tok", "{n}"), [ids["y"]]) }
    path = "/picture-suggestions?limit=1"
    expect pictures_in(admin().get(path)) == ("x", [6])

    two = admin().get("{path}&max_steps=2")
    expect pictures_in(two) == ("y", [4]) and counts_in(two) == [12, 7, 0, 0]
    five = admin().get("{path}&max_steps=5&skip={ids["x1"]}")
    expect pictures_in(five) == ("x", [5]) and counts_in(five) == [12, 5, 0, 1]
  })
}

test "two words that are in reach are drawn together, if they keep many others out of it" {
  with_server(() => {
    ids = add_defined([("k", ""), ("a", "k"), ("b", "k"), ("f", ""), ("g", "f")])
    mark_known(ids["k"])
    for n in 0..5 { define(add_sense("tok", "{n}"), [ids["a"], ids["b"]]) }
    path = "/picture-suggestions?limit=2&max_steps=1"
    reply = admin().get(path)
    expect pictures_in(reply) == ("a b", [0, 5]) and counts_in(reply) == [2, 2, 5, 0]
    expect pictures_in(admin().get("{path}&skip={ids["a"]}")) == ("f", [1])
  })
}

test "a list has no picture whose only use is to unlock a sense that's drawn anyway" {
  with_server(() => {
    ids = add_defined([("paia", "hat"), ("smok", "paia"), ("hat", "smok")])
    path = "/picture-suggestions?max_steps=1"
    expect admin().get(path).int_at("pictures.size") == 2

    (rain, cloud, water) = (add_sense("ren"), add_sense("klaut"), add_sense("wara"))
    define(rain, [water])
    define(water, [cloud])
    define(cloud, [ids["smok"], rain])
    reply = admin().get(path)
    expect pictures_in(reply) == ("hat paia wara", [1, 1, 1]) and counts_in(reply) == [6, 0, 0, 1]
  })
}

test "a list has 10 pictures unless it's asked for up to 50, and a tie goes to the earlier sense" {
  with_server(() => {
    for n in 1..=12 { _ = add_defined([("w{n}", ""), ("u{n}", "w{n}")]) }
    first_ten = "w1 w2 w3 w4 w5 w6 w7 w8 w9 w10"
    for path in ["/picture-suggestions?", "/picture-suggestions?max_steps=1&"] {
      ten = admin().get(path)
      expect pictures_in(ten) == (first_ten, List.filled(10, 1))
      expect counts_in(ten) == [24, 4, 0, 0]
      twelve = admin().get("{path}limit=50")
      expect pictures_in(twelve) == ("{first_ten} w11 w12", List.filled(12, 1))
      expect counts_in(twelve) == [24, 0, 0, 0]
      expect admin().get("{path}limit=51").status() == 400
    }
  })
}

test "where no list is found that meets every rule, a picture may help no other sense" {
  with_server(() => {
    _ = add_defined([
      ("a", "b"),
      ("b", "d e"),
      ("c", "d f"),
      ("d", "g"),
      ("e", "a g f"),
      ("f", "a g"),
      ("g", "b c"),
    ])

    reply = admin().get("/picture-suggestions?max_steps=1")
    expect pictures_in(reply) == ("a f d e", [0, 0, 1, 1])
    expect counts_in(reply) == [7, 0, 0, 1]
  })
}

test "every report refuses a year or a limit on steps that isn't a whole number in its range" {
  with_server(() => {
    _ = add_weather()
    for path in report_paths {
      for year in ["1", "8"] { expect admin().get("{path}?year={year}").status() == 200 }
      for year in ["0", "9", "-1", "x", "1.5", ""] {
        expect admin().get("{path}?year={year}").status() == 400
      }

      for most in ["1", "10"] {
        expect admin().get("{path}?max_steps={most}").status() == 200
      }

      for most in ["0", "11", "-1", "x", "1.5", ""] {
        expect admin().get("{path}?max_steps={most}").status()
          == if path == "/circles" { 200 } else { 400 }
      }
    }
  })
}

// ## Names in a query

test "a misspelt query gets no report, and marks nothing" {
  with_server(() => {
    (house, government) = (add_sense("haus"), add_sense("gavman"))
    mark_known(house, from_year: 5)
    expect spellings_at("/reading-list?year=1") == ""
    for (query, name) in [
      ("Year=1", "Year"),
      ("yaer=1", "yaer"),
      ("from_year=1", "from_year"),
      ("year=1&max-steps=2", "max-steps"),
    ] {
      expect_refusal(admin().get("/reading-list?{query}"), :unknown_name, field: name)
      expect anonymous().get("/reading-list?{query}").status() == 401
    }

    expect_refusal(
      admin().put("/senses/{government}/known?from_year=5", ""),
      :unknown_name,
      field: "from_year",
    )
    expect year_shown(government) == "null"
  })
}

test "a route takes the names that it reads, and not those of another" {
  with_server(() => {
    (house, government) = (add_sense("haus"), add_sense("gavman"))
    mark_known(house, from_year: 5)
    expect_refusal(admin().get("/senses?speling=haus"), :unknown_name, field: "speling")
    expect_refusal(admin().get("/picture-suggestions?skip[]=1"), :unknown_name, field: "skip[]")
    expect_refusal(admin().get("/reading-list?limit=1"), :unknown_name, field: "limit")
    expect_refusal(admin().get("/circles?yaer=1"), :unknown_name, field: "yaer")
    expect_refusal(
      admin().delete("/senses/{government}?spelling=gavman"),
      :unknown_name,
      field: "spelling",
    )
    expect found_by("gavman").size == 1

    for path in ["/senses?spelling=haus&limit=1", "/circles?max_steps=x", "/healthz?x=1"] {
      expect admin().get(path).status() == 200
    }

    expect spellings_at("/reading-list?&year=5&") == "haus"
    expect admin().call("HEAD", "/reading-list?year=5", "").status() == 200
    expect admin().call("HEAD", "/reading-list?yaer=5", "").status() == 400
  })
}

test "an unknown name is refused after the route and the role, and before anything else" {
  with_server(() => {
    (ann, house) = (add_person("ann", :contributor), add_sense("haus"))
    expect admin().get("/nowhere?x=1").status() == 404
    expect admin().delete("/reading-list?x=1").status() == 405
    expect ann.put("/senses/{house}/known?x=1", "").status() == 403
    expect_refusal(admin().get("/senses/99?x=1"), :unknown_name, field: "x")
    expect_refusal(admin().get("/reading-list?year=0&b=1&a=1"), :unknown_name, field: "b")

    expect_refusal(admin().get("/reading-list?=1"), :unknown_name, field: none)
    repeated = admin().get("/reading-list?year=1&year=6")
    expect repeated.status() == 400 and repeated.text_at("field") == "year"
  })
}

test "every list comes a page at a time" {
  with_server(() => {
    _ = add_person("ann", :contributor)
    (house, village) = (add_sense("haus"), add_sense("ples"))
    define(village, [house, house, none, none])
    for list in ["/accounts", "/senses", "/unlinked-words", "/senses/{house}/uses"] {
      next = admin().get("{list}?limit=1").text_at("next")
      expect admin().get("{list}?limit=1&after={next}").json_at("items.0")
        == admin().get(list).json_at("items.1")
    }
  })
}

// Every name that some route takes in its query or its body, and some that none does.
const likely_names: Str = """
  year max_steps include_broken limit skip after spelling hint from_year into id
  Year LIMIT yaer max-steps skip[] ?year yiä
  """

// This finds each route by itself, including any that's added later. No name may have a line break
// as its value, so a route that reads the name has to object to that.
test "no route ignores a name in its query, and one that's refused for it changes nothing" {
  with_server(() => {
    add_village()
    before = (saved_rows(), test_db.rows("select * from account"))
    for (method, pattern) in scenarios.served_routes() {
      if pattern == "/healthz" { continue }
      for name in likely_names.words() {
        if pattern == "/circles" and name == "max_steps" { continue }
        path = "{scenarios.fill_in_path(pattern, ["1"])[0]}?{name.percent_encode()}=%0A"
        reply = admin().call(method, path, "")
        expect reply.status() == 400
        if not reply.contains("after has to be") { expect reply.text_at("field") == name }
        expect anonymous().call(method, path, "").status() == 401
      }
    }

    expect (saved_rows(), test_db.rows("select * from account")) == before
  })
}

// A name, some of whose letters may be percent-encoded.
fn encoded(name: Str, escaped_letters: u8) -> Text {
  var text = ""
  for at, byte in name.bytes {
    if ((escaped_letters >> (at % 8)) & 1) == 1 {
      text.add("%{Int(byte).hex(2)}")
    } else {
      text.add("{Char(byte)}".percent_encode())
    }
  }

  text
}

type Slip = none_made | capital | left_out | doubled | space_after

fn misspelt(name: Str, slip: Slip, at: Size) -> Text {
  match slip {
    :none_made => name
    :capital => name[..at] + name[at..].upper_ascii()
    :left_out => name[..at] + name[at + 1..]
    :doubled => name[..at + 1] + name[at..]
    :space_after => name[..at + 1] + " " + name[at + 1..]
  }
}

test "a report is for the class that was asked for, however that's typed, or else is refused" (
  slip: Slip,
  at: u8,
  escaped_letters: u8,
) {
  set_time_limit(5m)
  with_server(() => {
    ids = add_weather()
    mark_known(ids["win"], from_year: 4)
    for (name, other) in [("year", "max_steps"), ("max_steps", "year")] {
      typed = misspelt(name, slip, at % name.size)
      for path in report_paths {
        reply = admin().get("{path}?{other}=1&{encoded(typed, escaped_letters)}=1")
        if typed == name {
          expect reply.status() == 200
          expect reply.body == admin().get("{path}?year=1&max_steps=1").body
        } else {
          expect_refusal(reply, :unknown_name, field: typed)
        }
      }
    }
  })
}

// ## The whole server against a plain model

type Places = List<Place?> where it.size <= 3
type FewSteps = Int where 1 <= it <= 3
type SchoolYear = Int where 1 <= it <= 8

type Action =
  | add
  | delete(Place)
  | merge(Place, Place)
  | define(Place, Places)
  | link_first_word(Place, Place?)
  | toggle(Place, Mark)
  | mark_from_year(Place, SchoolYear)

type Actions = List<Action> where it.size <= 8

data ModelSense { id: Int, links: List<Int?> = [], marks: Set<Mark> = Set(), from_year: Int = 1 }

// `year` and `max_steps` are what the reports are asked for.
type Model {
  senses: List<ModelSense> = [],
  deleted: List<Int> = [],
  year: SchoolYear? = none,
  max_steps: Int? = none,
}

fn Model.id_at(self, place: Place) -> Int { @senses[place % @senses.size].id }

// Takes the action on both the server and the model.
fn Model.act(edit self, action: Action) {
  if @senses.is_empty() and action is not :add { return }
  match action {
    :add => @senses.push(ModelSense { id: add_sense("sip", "{@senses.size + @deleted.size}") })
    :delete(place) => {
      id = @id_at(place)
      is_used = @senses.any(sense => sense.id != id and sense.links.has(id))
      expect admin().delete("/senses/{id}").status() == if is_used { 409 } else { 204 }
      if not is_used { @deleted.push(@senses.remove(place % @senses.size).id) }
    }
    :merge(spare, kept) => @merge(spare % @senses.size, kept % @senses.size)
    :define(place, words) => {
      links = words.map(word => word.map(used => @id_at(used)))
      define(@id_at(place), links)
      @senses[place % @senses.size].links = links
    }
    :link_first_word(place, used) => {
      if @senses[place % @senses.size].links.is_empty() { return }
      word = admin().get("/senses/{@id_at(place)}/definition").int_at("words.0.id")
      meaning = used.map(at => @id_at(at))
      reply = if meaning is some(id) {
        link(admin(), word, id)
      } else {
        admin().delete("/words/{word}/link")
      }

      expect reply.status() == 204
      @senses[place % @senses.size].links[0] = meaning
    }
    :toggle(place, mark) => {
      edit sense = @senses[place % @senses.size]
      is_new = sense.marks.add(mark)
      if not is_new { sense.marks.retain(other => other != mark) }
      if mark is :known { sense.from_year = 1 }
      path = "/senses/{sense.id}/{mark.name}"
      body = if mark is :picture { sketch } else { "" }
      expect (if is_new { admin().put(path, body) } else { admin().delete(path) }).status() == 204
    }
    :mark_from_year(place, year) => {
      edit sense = @senses[place % @senses.size]
      _ = sense.marks.add(:known)
      sense.from_year = year
      mark_known(sense.id, from_year: year)
    }
  }
}

fn Model.merge(edit self, spare_at: Int, kept_at: Int) {
  (spare, kept_id) = (copy @senses[spare_at], @senses[kept_at].id)
  reply = merge(admin(), spare.id, kept_id)
  if spare_at == kept_at {
    expect reply.status() == 400
    return
  }

  if not spare.links.is_empty() and @senses[kept_at].links.has(spare.id) {
    expect_refusal(reply, :definition_uses_spare)
    for sense in @senses { expect links_of(sense.id) == sense.links }

    // Do as the message says.
    @act(:define(if spare_at < kept_at { Place(spare_at) } else { Place(kept_at) }, []))
    return @merge(spare_at, kept_at)
  }

  expect reply.status() == 200
  edit kept = @senses[kept_at]
  if kept.links.is_empty() { kept.links = spare.links }
  if spare.marks.has(:known) and (not kept.marks.has(:known) or spare.from_year < kept.from_year) {
    kept.from_year = spare.from_year
  }

  kept.marks.add_all(spare.marks)
  @deleted.push(@senses.remove(spare_at).id)
  for edit sense in @senses {
    sense.links = sense.links.map(id => if id == spare.id { some(kept_id) } else { id })
  }

  for sense in @senses {
    expect links_of(sense.id) == sense.links
    expect year_shown(sense.id)
      == if sense.marks.has(:known) { "{sense.from_year}" } else { "null" }
  }
}

fn Model.report(self, path: Str, parameter: Str? = none) -> Reply {
  var query = List<Text>()
  if parameter is some(text) { query.push(text) }
  if @year is some(year) { query.push("year={year}") }
  if @max_steps is some(most) { query.push("max_steps={most}") }
  admin().get(if query.is_empty() { "{path}" } else { "{path}?{query.join("&")}" })
}

fn Model.knows(self, sense: ModelSense) -> Bool {
  sense.marks.has(:known) and not (@year is some(year) and sense.from_year > year)
}

fn Model.is_given(self, sense: ModelSense) -> Bool { @knows(sense) or sense.marks.has(:picture) }

fn Model.definitions(self) -> List<List<Size?>> {
  ids = @senses.map(sense => sense.id)
  @senses.map(sense => sense.links.map(id => ids.find(try id)))
}

// The steps of each sense, once the senses with these ids are drawn too.
fn Model.steps(self, drawn: [Int] = []) -> List<Size?> {
  is_given = @senses.map(sense => @is_given(sense) or drawn.has(sense.id))
  samples.days_to_learn(@definitions(), is_given)
}

fn Model.stuck_count(self, drawn: [Int] = []) -> Int { @steps(drawn).count(steps => steps is none) }

fn Model.is_in_reach(self, steps: Size?) -> Bool {
  steps is some(count) and count <= (@max_steps else count)
}

fn Model.too_deep_count(self, drawn: [Int] = []) -> Int {
  @steps(drawn).count(steps => steps is not none and not @is_in_reach(steps))
}

fn Model.places(self) -> List<Size> { List.filled_by(@senses.size, place => Size(place)) }

fn Model.shown(self, places: [Size]) -> List<ShownSense> {
  places.map(place => {
    (sense, steps) = (@senses[place], @steps()[place])
    status = match steps {
      none => "stuck"
      some(0) => if @knows(sense) { "known" } else { "illustrated" }
      some(_) => if @is_in_reach(steps) { "explained" } else { "too_deep" }
    }

    ShownSense { id: sense.id, spelling: "sip", status, steps }
  })
}

fn Model.expect_circles(self, reply: Reply, groups: [List<Size>]) {
  expect reply.int_at("circles.size") == groups.size
  for at, group in groups {
    expect senses_in(reply, "circles.{at}.senses") == @shown(group)
    example = senses_in(reply, "circles.{at}.example").map(sense => sense.id)
    expect not example.is_empty()
    for step, id in example {
      next = example[(step + 1) % example.size]
      expect group.any(place => @senses[place].id == id and @senses[place].links.has(next))
    }
  }
}

fn Model.expect_whole_reports(self) {
  (places, steps) = (@places(), @steps())
  readable =
    places.filter(place => @is_in_reach(steps[place])).sorted_by(place => steps[place] else 0)
  overview = @report("/understanding")
  expect senses_in(overview, "senses") == @shown(places)
  expect overview.int_at("understandable") == readable.size + @too_deep_count()
  expect overview.int_at("too_deep") == @too_deep_count()
  expect overview.int_at("stuck") == @stuck_count()
  expect senses_in(@report("/reading-list"), "senses") == @shown(readable)

  unlimited = Model { ..copy self, max_steps: none }  // /circles doesn't take a limit.
  for include_broken in [false, true] {
    is_included = @senses.map(sense => include_broken or not @is_given(sense))
    groups = samples.circles_among(places, samples.leads_to(@definitions(), is_included))
    unlimited.expect_circles(@report("/circles", "include_broken={include_broken}"), groups)
  }
}

fn Model.chain(self, place: Size) -> List<Size> {
  steps = @steps()
  if steps[place] is none { return [] }
  if steps[place] == 0 { return [place] }
  hardest_first =
    @definitions()[place].filter_map(word => word).sorted_by(at => -(steps[at] else 0))
  [place] + @chain(hardest_first[0])
}

fn Model.expect_reports_on(self, goal: Size) {
  (definitions, steps) = (@definitions(), @steps())
  leads = samples.leads_to(definitions, @senses.map(sense => not @is_given(sense)))
  opened = @places()
    .filter(place => not @is_given(@senses[place]) and (place == goal or leads.has((goal, place))))

  stuck = opened.filter(place => steps[place] is none)
  why = @report("/senses/{@senses[goal].id}/understanding")
  expect [json.decode<ShownSense>(why.json_at("sense"))] == @shown([goal])
  expect senses_in(why, "undefined") == @shown(stuck.filter(at => definitions[at].is_empty()))
  expect senses_in(why, "with_unlinked_words")
    == @shown(stuck.filter(at => definitions[at].has(none)))
  @expect_circles(why, samples.circles_among(stuck, leads))
  expect senses_in(why, "chain") == @shown(@chain(goal))

  list = @report("/senses/{@senses[goal].id}/reading-list")
  if not @is_in_reach(steps[goal]) {
    expect_refusal(list, if steps[goal] is none { :stuck } else { :too_deep })
  } else {
    needed = @places().filter(at => at == goal or opened.any(user => definitions[user].has(at)))
    expect senses_in(list, "senses") == @shown(needed.sorted_by(at => steps[at] else 0))
  }
}

// How many other senses a picture brings into reach, once those in `drawn` have theirs.
fn Model.unlocked_by(self, id: Int, drawn: [Int] = []) -> Int {
  (before, after) = (@steps(drawn), @steps(copy drawn + [id]))
  @places()
    .count(at => @senses[at].id != id and @is_in_reach(after[at]) and not @is_in_reach(before[at]))
}

fn Model.expect_suggestions(self, skipped: Int) {
  reply = @report("/picture-suggestions", "skip={skipped}")
  var drawn = List<Int>(), total = 0
  for at in 0..reply.int_at("pictures.size") {
    (id, unlocks) = (reply.int_at("pictures.{at}.sense.id"), reply.int_at("pictures.{at}.unlocks"))
    expect unlocks == @unlocked_by(id, drawn)
    if @max_steps is none {
      expect unlocks == @stuck_count(drawn) - @stuck_count(copy drawn + [id]) - 1
    }

    drawn.push(id)
    total += unlocks
  }

  expect not drawn.has(skipped)
  expect counts_in(reply)
    == [@stuck_count(), @stuck_count(drawn), @too_deep_count(), @too_deep_count(drawn)]

  // No other sense was skipped, since none would do better alone.
  for sense in @senses {
    if sense.id != skipped { expect total >= @unlocked_by(sense.id) }
  }
}

fn Model.expect_reports(self) {
  @expect_whole_reports()
  for place, sense in @senses {
    @expect_reports_on(place)
    @expect_suggestions(sense.id)
  }

  for id in @deleted {
    expect admin().get("/senses/{id}/understanding").status() == 404
    expect admin().get("/senses/{id}/reading-list").status() == 404
    @expect_suggestions(id)
  }
}

// Six senses of one spelling, whose ids have gaps.
fn made_up_start(seed: u64) -> List<Action> {
  var rng = random.new(seed), actions = List.filled(8, Action.add)
  for _ in 0..2 { actions.push(:delete(rng.below(6))) }
  for place in 0..6 {
    actions.push(:define(place, List.filled_by(rng.below(3), _ => some(Place(rng.below(6))))))
    if rng.below(3) == 0 { actions.push(:toggle(place, Mark.all[rng.below(2)])) }
    if rng.below(6) == 0 { actions.push(:mark_from_year(place, 1 + rng.below(8))) }
  }

  actions
}

test "every report agrees with a plain model, before and after any edits" (
  seed: u64,
  edits: Actions,
  year: SchoolYear?,
  max_steps: FewSteps?,
) {
  set_time_limit(5m)
  with_server(() => {
    var model = Model {}
    for action in made_up_start(seed) { model.act(action) }
    model.expect_reports()
    for action in edits { model.act(action) }
    model.expect_reports()
    model.year = year
    model.max_steps = max_steps
    model.expect_reports()
  })
}

test "merging all of a dictionary's senses, a pair at a time, agrees with a plain model" (
  seed: u64,
) {
  set_time_limit(5m)
  with_server(() => {
    var model = Model {}, rng = random.new(~seed)
    for action in made_up_start(seed) { model.act(action) }
    for _ in 0..3 { model.act(:mark_from_year(rng.below(6), 1 + rng.below(8))) }
    while model.senses.size > 1 {
      model.act(:merge(rng.below(6), rng.below(6)))
      model.expect_whole_reports()
    }
  })
}

// ## Roles

fn set_up_people(name: Str) -> Customer {
  (reviewer, contributor) = (add_person(name, :reviewer), add_person("{name} jr", :contributor))
  id = post_sense(contributor, name).int_at("id")
  word = put_definition(contributor, id, [none, none, none, id], [name]).int_at("words.0.id")
  _ = link(contributor, word, id)
  expect merge(contributor, post_sense(contributor, name, "spare").int_at("id"), id).status() == 200
  for mark in Mark.all {
    marked = post_sense(contributor, name, mark.name).int_at("id")
    expect put_mark(marked, mark, name, mark.name) == 204
  }

  for list in ["/senses", "/unlinked-words", "/senses/{id}/uses"] {
    _ = contributor.get("{list}?after={contributor.get("{list}?limit=1").text_at("next")}")
  }

  Customer {
    people: [reviewer, contributor],
    staff: [admin()],
    staff_only: ["/accounts/*"],
    never_changes: [([contributor], "select * from sense where (is_known or picture is not null)")],
  }
}

// This finds each route by itself, including any that's added later.
test "each route keeps to its roles" {
  set_time_limit(5m)
  access_test.run(with_server, set_up_people, [:shared("/*")], read_rows: test_db.rows)
}
