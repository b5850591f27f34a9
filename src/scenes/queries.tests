// The names in a query.
import keys
import server/scenarios { anonymous }
import server/test_db
import /src/main { with_server }
import ./helpers {
  add_person, add_sense, add_village, add_weather, admin, define, expect_refusal, fake_keys,
  found_by, haus, mark_known, ples, report_paths, saved_rows, spellings_at, year_shown,
}

with scenarios, Keys, keys.KeyChecks = fake_keys()

test "a misspelt query gets no report, and marks nothing" {
  with_server(() => {
    (house, government) = (add_sense("haus"), add_sense("gavman"))
    mark_known(house, from_year: 5)
    expect spellings_at("/reading-list?year=1") == ""
    for (query, name) in [
      ("Year=1", "Year"),
      ("yaer=1", "yaer"),
      ("from_year=1", "from_year"),
      ("year=1&max-steps=2", "max-steps"),
    ] {
      expect_refusal(admin().get("/reading-list?{query}"), :unknown_name, field: name)
      expect anonymous().get("/reading-list?{query}").status() == 401
    }

    expect_refusal(
      admin().put("/senses/{government}/known?from_year=5", ""),
      :unknown_name,
      field: "from_year",
    )
    expect year_shown(government) == "null"
  })
}

test "a route takes the names that it reads, and not those of another" {
  with_server(() => {
    (house, government) = (add_sense("haus"), add_sense("gavman"))
    mark_known(house, from_year: 5)
    expect_refusal(admin().get("/senses?speling=haus"), :unknown_name, field: "speling")
    expect_refusal(admin().get("/picture-suggestions?skip[]=1"), :unknown_name, field: "skip[]")
    expect_refusal(admin().get("/reading-list?limit=1"), :unknown_name, field: "limit")
    expect_refusal(admin().get("/circles?yaer=1"), :unknown_name, field: "yaer")
    expect_refusal(
      admin().delete("/senses/{government}?spelling=gavman"),
      :unknown_name,
      field: "spelling",
    )
    expect found_by("gavman").size == 1

    for path in ["/senses?spelling=haus&limit=1", "/circles?max_steps=x", "/healthz?x=1"] {
      expect admin().get(path).status() == 200
    }

    expect spellings_at("/reading-list?&year=5&") == "haus"
    expect admin().call("HEAD", "/reading-list?year=5", "").status() == 200
    expect admin().call("HEAD", "/reading-list?yaer=5", "").status() == 400
  })
}

test "an unknown name is refused after the route and the role, and before anything else" {
  with_server(() => {
    (ann, house) = (add_person("ann", :contributor), add_sense("haus"))
    expect admin().get("/nowhere?x=1").status() == 404
    expect admin().delete("/reading-list?x=1").status() == 405
    expect ann.put("/senses/{house}/known?x=1", "").status() == 403
    expect_refusal(admin().get("/senses/99?x=1"), :unknown_name, field: "x")
    expect_refusal(admin().get("/reading-list?year=0&b=1&a=1"), :unknown_name, field: "b")

    expect_refusal(admin().get("/reading-list?=1"), :unknown_name, field: none)
    repeated = admin().get("/reading-list?year=1&year=6")
    expect repeated.status() == 400 and repeated.text_at("field") == "year"
  })
}

test "every list comes a page at a time" {
  with_server(() => {
    _ = add_person("ann", :contributor)
    (house, village) = (add_sense("haus"), add_sense("ples"))
    define(village, [house, house, none, none])
    for list in ["/accounts", "/senses", "/unlinked-words", "/senses/{house}/uses"] {
      next = admin().get("{list}?limit=1").text_at("next")
      expect admin().get("{list}?limit=1&after={next}").json_at("items.0")
        == admin().get(list).json_at("items.1")
    }
  })
}

// Every name that some route takes in its query or its body, and some that none does.
const likely_names: Str = """
  year max_steps include_broken limit skip after spelling hint from_year into id
  Year LIMIT yaer max-steps skip[] ?year yiä
  """

// This finds each route by itself, including any that's added later. No name may have a line break
// as its value, so a route that reads the name has to object to that.
test "no route ignores a name in its query, and one that's refused for it changes nothing" {
  with_server(() => {
    add_village()
    before = (saved_rows(), test_db.rows("select * from account"))
    for (method, pattern) in scenarios.served_routes() {
      if pattern == "/healthz" { continue }
      for name in likely_names.words() {
        if pattern == "/circles" and name == "max_steps" { continue }
        path = "{scenarios.fill_in_path(pattern, ["1"])[0]}?{name.percent_encode()}=%0A"
        reply = admin().call(method, path, "")
        expect reply.status() == 400
        if not reply.contains("after has to be") { expect reply.text_at("field") == name }
        expect anonymous().call(method, path, "").status() == 401
      }
    }

    expect (saved_rows(), test_db.rows("select * from account")) == before
  })
}

// A name, some of whose letters may be percent-encoded.
fn encoded(name: Str, escaped_letters: u8) -> Text {
  var text = ""
  for at, byte in name.bytes {
    if ((escaped_letters >> (at % 8)) & 1) == 1 {
      text.add("%{Int(byte).hex(2)}")
    } else {
      text.add("{Char(byte)}".percent_encode())
    }
  }

  text
}

type Slip = none_made | capital | left_out | doubled | space_after

fn misspelt(name: Str, slip: Slip, at: Size) -> Text {
  match slip {
    :none_made => name
    :capital => name[..at] + name[at..].upper_ascii()
    :left_out => name[..at] + name[at + 1..]
    :doubled => name[..at + 1] + name[at..]
    :space_after => name[..at + 1] + " " + name[at + 1..]
  }
}

test "a report is for the class that was asked for, however that's typed, or else is refused" (
  slip: Slip,
  at: u8,
  escaped_letters: u8,
) {
  set_time_limit(5m)
  with_server(() => {
    ids = add_weather()
    mark_known(ids["win"], from_year: 4)
    for (name, other) in [("year", "max_steps"), ("max_steps", "year")] {
      typed = misspelt(name, slip, at % name.size)
      for path in report_paths {
        reply = admin().get("{path}?{other}=1&{encoded(typed, escaped_letters)}=1")
        if typed == name {
          expect reply.status() == 200
          expect reply.body == admin().get("{path}?year=1&max_steps=1").body
        } else {
          expect_refusal(reply, :unknown_name, field: typed)
        }
      }
    }
  })
}
