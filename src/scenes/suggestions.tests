// The pictures that the server suggests.
import keys
import server/scenarios
import /src/main { with_server }
import ./helpers {
  add_defined, add_sense, add_weather, admin, all_steps, counts_in, define, fake_keys, illustrate,
  mark_known, pictures_in,
}

with scenarios, Keys, keys.KeyChecks = fake_keys()

test "drawing the suggested picture unlocks what was promised" {
  with_server(() => {
    (flame, smoke, fire) = (add_sense("lait"), add_sense("smok"), add_sense("paia"))
    _ = add_sense("lo")
    define(flame, [fire])
    define(smoke, [fire])
    define(fire, [flame])
    expect admin().get("/picture-suggestions?limit=0").status() == 400
    expect admin().get("/picture-suggestions?skip={fire}&skip={flame}").int_at("pictures.size") == 0

    reply = admin().get("/picture-suggestions?skip={fire}&skip=99")
    expect reply.int_at("pictures.size") == 1 and reply.int_at("pictures.0.sense.id") == flame
    expect reply.int_at("pictures.0.unlocks") == 2
    expect reply.int_at("stuck_now") == 4 and reply.int_at("stuck_after") == 1

    illustrate(flame)
    expect all_steps() == [0, 2, 1, none]
    expect admin().get("/picture-suggestions").int_at("pictures.size") == 0
  })
}

// Adds the senses a to f. Then 20 more are defined as "a b c", 8 as "d e" and 1 as "f".
fn add_three_groups() -> List<Int> {
  ids = ["a", "b", "c", "d", "e", "f"].map(spelling => add_sense(spelling))
  for (count, words) in [(20, ids[..3]), (8, ids[3..5]), (1, ids[5..])] {
    for n in 0..count {
      define(add_sense("tok", "{n} of {count}"), words.map(id => some(id)))
    }
  }

  ids
}

test "a short list has the words that unlock most together, of those that fit and can be drawn" {
  with_server(() => {
    d = add_three_groups()[3]
    two = admin().get("/picture-suggestions?limit=2")
    expect pictures_in(two) == ("d e", [0, 8])
    expect two.int_at("stuck_now") == 35 and two.int_at("stuck_after") == 25

    without_d = admin().get("/picture-suggestions?limit=2&skip={d}")
    expect pictures_in(without_d) == ("f", [1]) and without_d.int_at("stuck_after") == 33

    three = admin().get("/picture-suggestions?limit=3")
    expect pictures_in(three) == ("a b c", [0, 0, 20]) and three.int_at("stuck_after") == 12
  })
}

test "a list has 10 pictures unless it's asked for up to 50, and a tie goes to the earlier sense" {
  with_server(() => {
    for n in 1..=12 { _ = add_defined([("w{n}", ""), ("u{n}", "w{n}")]) }
    first_ten = "w1 w2 w3 w4 w5 w6 w7 w8 w9 w10"
    for path in ["/picture-suggestions?", "/picture-suggestions?max_steps=1&"] {
      ten = admin().get(path)
      expect pictures_in(ten) == (first_ten, List.filled(10, 1))
      expect counts_in(ten) == [24, 4, 0, 0]
      twelve = admin().get("{path}limit=50")
      expect pictures_in(twelve) == ("{first_ten} w11 w12", List.filled(12, 1))
      expect counts_in(twelve) == [24, 0, 0, 0]
      expect admin().get("{path}limit=51").status() == 400
    }
  })
}

// ## With a limit on steps

test "with a limit on steps, a picture may be of a sense that's already understood" {
  with_server(() => {
    ids = add_weather()
    unlimited = admin().get("/picture-suggestions")
    expect pictures_in(unlimited) == ("", []) and counts_in(unlimited) == [1, 1, 0, 0]

    path = "/picture-suggestions?max_steps=3&limit=1"
    (picture, unlocks) = pictures_in(admin().get(path))
    expect (picture == "klaut" or picture == "win") and unlocks == [2]
    expect counts_in(admin().get(path)) == [1, 1, 2, 0]
    expect pictures_in(admin().get("{path}&skip={ids["klaut"]}")) == ("win", [2])
  })
}

test "a picture only unlocks the senses that it brings within the limit" {
  with_server(() => {
    ids = add_defined([
      ("x", ""),
      ("y", ""),
      ("x1", "x"),
      ("x2", "x1"),
      ("x3", "x2"),
      ("x4", "x3"),
      ("x5", "x4"),
      ("x6", "x5"),
    ])
    for n in 0..4 { define(add_sense("tok", "{n}"), [ids["y"]]) }
    path = "/picture-suggestions?limit=1"
    expect pictures_in(admin().get(path)) == ("x", [6])

    two = admin().get("{path}&max_steps=2")
    expect pictures_in(two) == ("y", [4]) and counts_in(two) == [12, 7, 0, 0]
    five = admin().get("{path}&max_steps=5&skip={ids["x1"]}")
    expect pictures_in(five) == ("x", [5]) and counts_in(five) == [12, 5, 0, 1]
  })
}

test "two words that are in reach are drawn together, if they keep many others out of it" {
  with_server(() => {
    ids = add_defined([("k", ""), ("a", "k"), ("b", "k"), ("f", ""), ("g", "f")])
    mark_known(ids["k"])
    for n in 0..5 { define(add_sense("tok", "{n}"), [ids["a"], ids["b"]]) }
    path = "/picture-suggestions?limit=2&max_steps=1"
    reply = admin().get(path)
    expect pictures_in(reply) == ("a b", [0, 5]) and counts_in(reply) == [2, 2, 5, 0]
    expect pictures_in(admin().get("{path}&skip={ids["a"]}")) == ("f", [1])
  })
}

test "a list has no picture whose only use is to unlock a sense that's drawn anyway" {
  with_server(() => {
    ids = add_defined([("paia", "hat"), ("smok", "paia"), ("hat", "smok")])
    path = "/picture-suggestions?max_steps=1"
    expect admin().get(path).int_at("pictures.size") == 2

    (rain, cloud, water) = (add_sense("ren"), add_sense("klaut"), add_sense("wara"))
    define(rain, [water])
    define(water, [cloud])
    define(cloud, [ids["smok"], rain])
    reply = admin().get(path)
    expect pictures_in(reply) == ("hat paia wara", [1, 1, 1]) and counts_in(reply) == [6, 0, 0, 1]
  })
}

test "where no list is found that meets every rule, a picture may help no other sense" {
  with_server(() => {
    _ = add_defined([
      ("a", "b"),
      ("b", "d e"),
      ("c", "d f"),
      ("d", "g"),
      ("e", "a g f"),
      ("f", "a g"),
      ("g", "b c"),
    ])

    reply = admin().get("/picture-suggestions?max_steps=1")
    expect pictures_in(reply) == ("a f d e", [0, 0, 1, 1])
    expect counts_in(reply) == [7, 0, 0, 1]
  })
}
