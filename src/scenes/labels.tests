// How labels are compared, including those that were saved before all apostrophes were one.
import json
import keys
import sql
import tasks
import server/db { Schema }
import server/scenarios { anonymous }
import server/test_db
import /src/database
import /src/main { with_saved, with_server }
import ./helpers {
  Listed, Mark, Place, add_person, add_sense, admin, all_statuses, expect_refusal, fake_keys,
  found_by, label, mark_known, merge, post_sense, put_mark, saved_rows,
}

with scenarios, Keys, keys.KeyChecks = fake_keys()

test "a phone's apostrophe and a laptop's are one letter, which is shown as it was typed" {
  with_server(() => {
    id = add_sense("ma'a")
    for typed in ["ma’a", "maʼa", "MAꞋA"] {
      expect found_by(typed) == [Listed { id, spelling: "ma'a", hint: "", is_known: false }]
    }

    expect_refusal(post_sense(admin(), "ma‘a"), :label_taken)
    expect post_sense(admin(), "maa").status() == 201
    expect post_sense(admin(), "maꞌa", "ya'i").text_at("spelling") == "maꞌa"
    expect post_sense(admin(), "ma'a", "ya’i").status() == 409
  })
}

const apostrophes: List<Text> = ["'", "\u{2018}", "\u{2019}", "\u{2bc}", "\u{a78b}", "\u{a78c}"]

type Apostrophe = Int where 0 <= it < 6

// The spelling "maa" and the hint "yai", each of which may have an apostrophe inside it.
data Typed { in_spelling: Apostrophe?, in_hint: Apostrophe? }

fn typed_letter(apostrophe: Apostrophe?) -> Str { apostrophes[apostrophe else return ""] }

fn Typed.spelling(self) -> Text { "ma{typed_letter(@in_spelling)}a" }

fn Typed.hint(self) -> Text { "ya{typed_letter(@in_hint)}i" }

fn Typed.is_spelled_like(self, other: Typed) -> Bool {
  (@in_spelling is none) == (other.in_spelling is none)
}

fn Typed.is_like(self, other: Typed) -> Bool {
  @is_spelled_like(other) and (@in_hint is none) == (other.in_hint is none)
}

test "a mark lands if the sense has the label that it names, and otherwise changes nothing" (
  saved: Typed,
  seen: Typed,
  saved_has_hint: Bool,
  seen_has_hint: Bool,
) {
  set_time_limit(5m)
  with_server(() => {
    id = add_sense(saved.spelling(), if saved_has_hint { saved.hint() } else { "" })
    hint = if seen_has_hint { some(seen.hint()) } else { none }
    is_same = saved_has_hint == seen_has_hint
      and if seen_has_hint { seen.is_like(saved) } else { seen.is_spelled_like(saved) }

    for mark in Mark.all {
      before = admin().get("/senses/{id}").body
      expect put_mark(id, mark, seen.spelling(), hint) == if is_same { 204 } else { 409 }
      expect (admin().get("/senses/{id}").body != before) == is_same
    }
  })
}

test "a merge goes into a sense that has the label that it names, and otherwise changes nothing" (
  saved: Typed,
  seen: Typed,
  saved_has_hint: Bool,
  seen_has_hint: Bool,
) {
  set_time_limit(5m)
  with_server(() => {
    kept = add_sense(saved.spelling(), if saved_has_hint { saved.hint() } else { "" })
    spare = add_sense("wara")
    mark_known(spare)
    var body = json.object().int("into", kept).text("spelling", seen.spelling())
    if seen_has_hint { body = body.text("hint", seen.hint()) }
    is_same = saved_has_hint == seen_has_hint
      and if seen_has_hint { seen.is_like(saved) } else { seen.is_spelled_like(saved) }

    before = saved_rows()
    status = admin().post("/senses/{spare}/merge", body.finish()).status()
    expect status == if is_same { 200 } else { 409 }
    expect (saved_rows() != before) == is_same
  })
}

// ## Senses that came to share a label

// The migrations from when each apostrophe was a different letter.
fn steps_before_one_apostrophe() -> [db.Step] { database.Migrations.steps[..6] }

test "senses that were saved with different apostrophes all stay, and keep their label taken" {
  saved: Sql = """
    insert into sense (spelling, spelling_key, hint, hint_key, is_known)
    values ('ma''a', 'ma''a', '', '', true), ('ma’a', 'ma’a', '', '', false),
      ('ko’u', 'ko’u', '', '', false);
    insert into word (entry_id, position, text, sense_id) values (3, 0, 'ma’a', 2)
    """

  with_saved(steps_before_one_apostrophe(), [saved], () => {
    expect found_by("maʼa") == [
      Listed { id: 1, spelling: "ma'a", hint: "", is_known: true },
      Listed { id: 2, spelling: "ma’a", hint: "", is_known: false },
    ]

    expect all_statuses() == "known stuck stuck"
    expect found_by("ko'u") == [Listed { id: 3, spelling: "ko’u", hint: "", is_known: false }]
    expect post_sense(admin(), "maꞌa").status() == 409
    expect add_person("ruth", :reviewer).put("/senses/1", label("ma'a", "kaikai")).status() == 204
    expect post_sense(admin(), "maꞌa").status() == 409
  })
}

// Three senses that now have one label, two that have another, and one that's alone with its label.
const saved_senses: Sql = """
  insert into sense (spelling, spelling_key, hint, hint_key, is_known, picture) values
    ('ma’a', 'ma’a', 'yai', 'yai', true, null), ('ma''a', 'ma''a', 'yai', 'yai', false, 'page 4'),
    ('maꞋa', 'maꞌa', 'yai', 'yai', false, null), ('maa', 'maa', 'ya‘i', 'ya‘i', false, null),
    ('maa', 'maa', 'yaʼi', 'yaʼi', true, null), ('maʼa', 'maʼa', 'yaꞌi', 'yaꞌi', false, null)
  """

const saved_as_known: List<Int> = [1, 5]

fn saved_labels() -> List<(Int, Typed)> {
  [
    (1, Typed { in_spelling: 2, in_hint: none }),
    (2, Typed { in_spelling: 0, in_hint: none }),
    (3, Typed { in_spelling: 4, in_hint: none }),
    (4, Typed { in_spelling: none, in_hint: 1 }),
    (5, Typed { in_spelling: none, in_hint: 3 }),
    (6, Typed { in_spelling: 3, in_hint: 5 }),
  ]
}

type LabelEdit = add(Typed) | relabel(Place, Typed) | delete(Place)
type LabelEdits = List<LabelEdit> where it.size <= 12

test "however its apostrophes are typed, a label is found, and is taken while any sense has it" (
  edits: LabelEdits,
  wanted: Typed,
) {
  set_time_limit(5m)
  with_saved(steps_before_one_apostrophe(), [saved_senses], () => {
    var model = saved_labels()
    for change in edits {
      match change {
        :add(typed) => {
          is_taken = model.any(((_, other)) => other.is_like(typed))
          reply = post_sense(admin(), typed.spelling(), typed.hint())
          expect reply.status() == if is_taken { 409 } else { 201 }
          if not is_taken { model.push((reply.int_at("id"), typed)) }
        }
        :relabel(place, typed) => if model.get(place) is some((id, _)) {
          is_taken = model.any(((other_id, other)) => other_id != id and other.is_like(typed))
          reply = admin().put("/senses/{id}", label(typed.spelling(), typed.hint()))
          expect reply.status() == if is_taken { 409 } else { 204 }
          if not is_taken { model[place] = (id, typed) }
        }
        :delete(place) => if place < model.size {
          expect admin().delete("/senses/{model.remove(place).0}").status() == 204
        }
      }
    }

    alike = model
      .filter(((_, typed)) => typed.is_spelled_like(wanted))
      .map(((id, typed)) => Listed {
        id,
        spelling: typed.spelling(),
        hint: typed.hint(),
        is_known: saved_as_known.has(id),
      })

    expect found_by(wanted.spelling()) == alike
  })
}

test "a label stays taken while two of the three senses that share it give it up at once" {
  with_saved(steps_before_one_apostrophe(), [saved_senses], () => {
    statuses = simulate(only: [], () => tasks.map_index(3, person => match person {
      0 => admin().put("/senses/1", label("ma'a", "kaikai")).status()
      1 => admin().delete("/senses/2").status()
      else => post_sense(admin(), "ma‘a", "yai").status()
    }))

    expect statuses == [204, 204, 409] and post_sense(admin(), "ma‘a", "yai").status() == 409
    expect admin().put("/senses/3", label("ma'a", "wara")).status() == 204
    expect post_sense(admin(), "ma‘a", "yai").status() == 201
  })
}

test "each of the saved senses that share a label can only be corrected to a free one" {
  with_saved(steps_before_one_apostrophe(), [saved_senses], () => {
    for id in 1..=3 {
      expect_refusal(admin().put("/senses/{id}", label("Ma'a", "yai")), :label_taken)
    }
  })
}

test "a label that several saved senses share stays taken as they're merged" {
  with_saved(steps_before_one_apostrophe(), [saved_senses], () => {
    for (spare, kept) in [(1, 2), (2, 3)] {
      expect merge(admin(), spare, kept).status() == 200
      expect post_sense(admin(), "ma‘a", "yai").status() == 409
    }

    expect merge(add_person("ann", :contributor), 4, 5).status() == 200
    expect post_sense(admin(), "maa", "ya'i").status() == 409
  })
}

test "an upgrade changes no sense's id, text, definition, links or marks" {
  words: Sql = """
    insert into word (entry_id, position, text, sense_id)
    values (1, 0, 'ma’a', 2), (2, 0, 'maꞋa', 3), (2, 1, 'ko’u', null), (3, 0, 'maa', 5)
    """

  with_saved(steps_before_one_apostrophe(), [saved_senses, words], autostart: false, () => {
    senses: Sql = "select id, spelling, hint, is_known, picture from sense order by id"
    before = (test_db.rows(senses), test_db.rows("select * from word order by id"))
    scenarios.start([])
    expect scenarios.becomes_true(10s, () => anonymous().get("/healthz").end is :status(200))
    expect (test_db.rows(senses), test_db.rows("select * from word order by id")) == before
  })
}
