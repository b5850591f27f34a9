// The requests, checks and dictionaries that the scenes in this folder share.
import json
import keys { FakeKeys }
import sql
import server/db
import server/scenarios { Reply, TestClient, as_user, wait }
import server/test_db
import /src/access { Role }

// ## Callers

pub const admin_token: Str = "the admin's token for tests"

// The test database accepts any client, so its password is empty.
pub fn fake_keys() -> FakeKeys {
  FakeKeys.with_keys([("DATABASE_URL", "".bytes), ("ADMIN_TOKEN", admin_token.bytes)])
}

pub fn with_token(name: Str, token: Str) -> TestClient {
  as_user(name).with_header("authorization", "Bearer {token}")
}

pub fn admin() -> TestClient { with_token("admin", admin_token) }

pub fn add_person(name: Str, role: Role) -> TestClient {
  body = json.object().text("name", name).text("role", role.name).finish()
  id = admin().post("/accounts", body).int_at("id")
  with_token(name, admin().post("/accounts/{id}/token", "").text_at("token"))
}

// ## Refusals

// Each case's name is its `code`.
pub table Refusal       | status: Int {
  no_such_sense         | 400
  unknown_name          | 400
  needs_reviewer        | 403
  definition_uses_spare | 409
  in_use                | 409
  label_changed         | 409
  label_taken           | 409
  stuck                 | 409
  too_deep              | 409
}

pub fn expect_refusal(reply: Reply, refusal: Refusal, field: Str? = none) {
  expect reply.status() == refusal.status and reply.text_at("code") == refusal.name
  if field is some(name) {
    expect reply.text_at("field") == name
  } else {
    expect not reply.contains(`"field":`)
  }
}

// ## Senses

pub fn label(spelling: Str, hint: Str = "") -> Text {
  json.object().text("spelling", spelling).text("hint", hint).finish()
}

pub fn post_sense(client: TestClient, spelling: Str, hint: Str = "") -> Reply {
  client.post("/senses", label(spelling, hint))
}

pub fn add_sense(spelling: Str, hint: Str = "") -> Int {
  post_sense(admin(), spelling, hint).int_at("id")
}

pub fn search(spelling: Str) -> Reply {
  admin().get("/senses?spelling={spelling.percent_encode()}")
}

pub data Listed is json.Json { id: Int, spelling: Text, hint: Text, is_known: Bool }

pub fn found_by(spelling: Str) -> List<Listed> {
  json.decode<List<Listed>>(search(spelling).json_at("items"))
}

// A generated action names a sense by its place among those that are left, so that it seldom
// misses.
pub type Place = Int where 0 <= it < 6

// ## Definitions

pub data SentWord is json.Json { text: Text, sense_id: Int? }

// The words take their texts from `texts`, in turn.
pub fn put_definition(client: TestClient, id: Int, links: [Int?], texts: [Str] = ["tok"]) -> Reply {
  words =
    List.filled_by(links.size, at => SentWord { text: texts[at % texts.size], sense_id: links[at] })
  client.put("/senses/{id}/definition", json.object().put("words", words).finish())
}

pub fn define(id: Int, links: [Int?], texts: [Str] = ["tok"]) {
  expect put_definition(admin(), id, links, texts).status() == 200
}

pub data SavedWord is json.Json { id: Int, entry_id: Int, text: Text, sense_id: Int? }

pub fn words_at(path: Str, field: Str = "items") -> List<SavedWord> {
  json.decode<List<SavedWord>>(admin().get(path).json_at(field))
}

pub fn words_of(id: Int) -> List<SavedWord> { words_at("/senses/{id}/definition", "words") }

pub fn links_of(id: Int) -> List<Int?> { words_of(id).map(word => word.sense_id) }

pub fn link(client: TestClient, word_id: Int, sense_id: Int) -> Reply {
  client.put("/words/{word_id}/link", json.object().int("sense_id", sense_id).finish())
}

// ## Marks and merges

pub type Mark = known | picture

pub fn mark_known(id: Int, from_year: Int? = none) {
  body = from_year.map(year => json.object().int("from_year", year).finish()) else ""
  expect admin().put("/senses/{id}/known", body).status() == 204
}

pub const sketch: Str = `{"picture":"sketchbook, page 4"}`

pub fn illustrate(id: Int, picture: Str = "page 4") {
  body = json.object().text("picture", picture).finish()
  expect admin().put("/senses/{id}/picture", body).status() == 204
}

// Returns the reply's status. The sense's picture, if that's the mark, is "page 4".
pub fn put_mark(id: Int, mark: Mark, spelling: Str, hint: Str?) -> Int {
  var body = json.object().text("spelling", spelling)
  if hint is some(text) { body = body.text("hint", text) }
  if mark is :picture { body = body.text("picture", "page 4") }
  admin().put("/senses/{id}/{mark.name}", body.finish()).status()
}

pub fn year_shown(id: Int) -> Text { admin().get("/senses/{id}").json_at("from_year") }

// `fields` is the JSON for any more of the body.
pub fn merge(client: TestClient, spare: Int, kept: Int, fields: Str = "") -> Reply {
  more = if fields.is_empty() { "" } else { ", {fields}" }
  client.post("/senses/{spare}/merge", "\{\"into\": {kept}{more}}")
}

// ## Reports

// The two that are about one sense ask about the first that was added.
pub const report_paths: List<Text> = [
  "/understanding",
  "/senses/1/understanding",
  "/reading-list",
  "/senses/1/reading-list",
  "/circles",
  "/picture-suggestions",
]

pub data ShownSense is json.Json { id: Int, spelling: Text, status: Text, steps: Int? }

pub fn senses_in(reply: Reply, field: Str) -> List<ShownSense> {
  json.decode<List<ShownSense>>(reply.json_at(field))
}

pub fn senses_at(path: Str, field: Str) -> List<ShownSense> { senses_in(admin().get(path), field) }

pub fn ids_at(path: Str, field: Str) -> List<Int> { senses_at(path, field).map(sense => sense.id) }

pub fn spellings_at(path: Str, field: Str = "senses") -> Text {
  senses_at(path, field).map(sense => sense.spelling).join(" ")
}

pub fn all_steps() -> List<Int?> {
  senses_at("/understanding", "senses").map(sense => sense.steps)
}

pub fn all_statuses() -> Text {
  senses_at("/understanding", "senses").map(sense => sense.status).join(" ")
}

// How many senses are stuck now and after the pictures, and then how many are too deep.
pub fn counts_in(reply: Reply) -> List<Int> {
  ["stuck_now", "stuck_after", "too_deep_now", "too_deep_after"].map(field => reply.int_at(field))
}

// Returns the suggested spellings, and each one's `unlocks`.
pub fn pictures_in(reply: Reply) -> (Text, List<Int>) {
  paths = List.filled_by(reply.int_at("pictures.size"), at => "pictures.{at}")
  spellings = paths.map(path => reply.text_at("{path}.sense.spelling"))
  (spellings.join(" "), paths.map(path => reply.int_at("{path}.unlocks")))
}

// ## Dictionaries to start from

// Adds senses that are each defined with the spellings given, and returns their ids by spelling.
pub fn add_defined(entries: [(Str, Str)]) -> Map<Text, Int> {
  var ids = Map<Text, Int>()
  for (spelling, _) in entries { ids[spelling] = add_sense(spelling) }
  for (spelling, words) in entries {
    if words.is_empty() { continue }
    define(ids[spelling], words.words().map(word => some(ids[word])))
  }

  ids
}

// Wara is known, and each sense after it takes one more step, apart from tudak, which is stuck.
pub const weather: [(Str, Str)] = [
  ("wara", ""),
  ("ren", "wara"),
  ("klaut", "ren"),
  ("win", "klaut wara"),
  ("sel", "win"),
  ("kanu", "sel ren"),
  ("tudak", ""),
]

pub fn add_weather() -> Map<Text, Int> {
  ids = add_defined(weather)
  mark_known(ids["wara"])
  ids
}

// The ids of the village's senses.
pub const haus = 1
pub const aus = 2
pub const ples = 3
pub const taun = 4

pub fn add_village() {
  ids = add_defined([("haus", ""), ("aus", "taun"), ("ples", "aus taun"), ("taun", "")])
  expect ids.values() == [haus, aus, ples, taun]
}

// ## The database

// Every column of every sense and word.
pub fn saved_rows() -> List<List<Text?>> {
  test_db.rows("select * from sense order by id") + test_db.rows("select * from word order by id")
}

// Takes a lock on another connection to the database, and holds it this long. Returns the moment
// that it began to let go.
pub fn hold_lock(lock: sql.Statement, time: Duration) -> MonotonicTime {
  var other = test_db.of_scene()
  other.idle_transaction_timeout = none  // That goes by the real clock.
  with db.Pool = db.new_pool(), db.Db = other {
    db.transaction_no_retry(tx => {
      _ = tx.execute_and_count(lock)
      wait(time)
      Clock.monotonic()
    })
  }
}

// How many connections are waiting to use this table.
pub fn waiting_for(table_name: Str) -> Int {
  test_db.rows("""
    select pid from pg_locks
    where relation = to_regclass({table_name}) and not granted
      and database = (select oid from pg_database where datname = current_database())
    """).size
}

pub fn waiting_for_rows() -> Int {
  test_db.rows("""
    select pid from pg_stat_activity
    where datname = current_database() and cardinality(pg_blocking_pids(pid)) > 0
    """).size
}
