// The whole server against a slow, plain model.
import json
import keys
import random
import server/scenarios { Reply }
import /src/main { with_server }
import /src/samples
import ./helpers {
  Mark, Place, ShownSense, add_sense, admin, counts_in, define, expect_refusal, fake_keys, link,
  links_of, mark_known, merge, senses_in, sketch, year_shown,
}

with scenarios, Keys, keys.KeyChecks = fake_keys()

type Places = List<Place?> where it.size <= 3
type FewSteps = Int where 1 <= it <= 3
type SchoolYear = Int where 1 <= it <= 8

type Action =
  | add
  | delete(Place)
  | merge(Place, Place)
  | define(Place, Places)
  | link_first_word(Place, Place?)
  | toggle(Place, Mark)
  | mark_from_year(Place, SchoolYear)

type Actions = List<Action> where it.size <= 8

data ModelSense { id: Int, links: List<Int?> = [], marks: Set<Mark> = Set(), from_year: Int = 1 }

// `year` and `max_steps` are what the reports are asked for.
type Model {
  senses: List<ModelSense> = [],
  deleted: List<Int> = [],
  year: SchoolYear? = none,
  max_steps: Int? = none,
}

fn Model.id_at(self, place: Place) -> Int { @senses[place % @senses.size].id }

// Takes the action on both the server and the model.
fn Model.act(edit self, action: Action) {
  if @senses.is_empty() and action is not :add { return }
  match action {
    :add => @senses.push(ModelSense { id: add_sense("sip", "{@senses.size + @deleted.size}") })
    :delete(place) => {
      id = @id_at(place)
      is_used = @senses.any(sense => sense.id != id and sense.links.has(id))
      expect admin().delete("/senses/{id}").status() == if is_used { 409 } else { 204 }
      if not is_used { @deleted.push(@senses.remove(place % @senses.size).id) }
    }
    :merge(spare, kept) => @merge(spare % @senses.size, kept % @senses.size)
    :define(place, words) => {
      links = words.map(word => word.map(used => @id_at(used)))
      define(@id_at(place), links)
      @senses[place % @senses.size].links = links
    }
    :link_first_word(place, used) => {
      if @senses[place % @senses.size].links.is_empty() { return }
      word = admin().get("/senses/{@id_at(place)}/definition").int_at("words.0.id")
      meaning = used.map(at => @id_at(at))
      reply = if meaning is some(id) {
        link(admin(), word, id)
      } else {
        admin().delete("/words/{word}/link")
      }

      expect reply.status() == 204
      @senses[place % @senses.size].links[0] = meaning
    }
    :toggle(place, mark) => {
      edit sense = @senses[place % @senses.size]
      is_new = sense.marks.add(mark)
      if not is_new { sense.marks.retain(other => other != mark) }
      if mark is :known { sense.from_year = 1 }
      path = "/senses/{sense.id}/{mark.name}"
      body = if mark is :picture { sketch } else { "" }
      expect (if is_new { admin().put(path, body) } else { admin().delete(path) }).status() == 204
    }
    :mark_from_year(place, year) => {
      edit sense = @senses[place % @senses.size]
      _ = sense.marks.add(:known)
      sense.from_year = year
      mark_known(sense.id, from_year: year)
    }
  }
}

fn Model.merge(edit self, spare_at: Int, kept_at: Int) {
  (spare, kept_id) = (copy @senses[spare_at], @senses[kept_at].id)
  reply = merge(admin(), spare.id, kept_id)
  if spare_at == kept_at {
    expect reply.status() == 400
    return
  }

  if not spare.links.is_empty() and @senses[kept_at].links.has(spare.id) {
    expect_refusal(reply, :definition_uses_spare)
    for sense in @senses { expect links_of(sense.id) == sense.links }

    // Do as the message says.
    @act(:define(if spare_at < kept_at { Place(spare_at) } else { Place(kept_at) }, []))
    return @merge(spare_at, kept_at)
  }

  expect reply.status() == 200
  edit kept = @senses[kept_at]
  if kept.links.is_empty() { kept.links = spare.links }
  if spare.marks.has(:known) and (not kept.marks.has(:known) or spare.from_year < kept.from_year) {
    kept.from_year = spare.from_year
  }

  kept.marks.add_all(spare.marks)
  @deleted.push(@senses.remove(spare_at).id)
  for edit sense in @senses {
    sense.links = sense.links.map(id => if id == spare.id { some(kept_id) } else { id })
  }

  for sense in @senses {
    expect links_of(sense.id) == sense.links
    expect year_shown(sense.id)
      == if sense.marks.has(:known) { "{sense.from_year}" } else { "null" }
  }
}

fn Model.report(self, path: Str, parameter: Str? = none) -> Reply {
  var query = List<Text>()
  if parameter is some(text) { query.push(text) }
  if @year is some(year) { query.push("year={year}") }
  if @max_steps is some(most) { query.push("max_steps={most}") }
  admin().get(if query.is_empty() { "{path}" } else { "{path}?{query.join("&")}" })
}

fn Model.knows(self, sense: ModelSense) -> Bool {
  sense.marks.has(:known) and not (@year is some(year) and sense.from_year > year)
}

fn Model.is_given(self, sense: ModelSense) -> Bool { @knows(sense) or sense.marks.has(:picture) }

fn Model.definitions(self) -> List<List<Size?>> {
  ids = @senses.map(sense => sense.id)
  @senses.map(sense => sense.links.map(id => ids.find(try id)))
}

// The steps of each sense, once the senses with these ids are drawn too.
fn Model.steps(self, drawn: [Int] = []) -> List<Size?> {
  is_given = @senses.map(sense => @is_given(sense) or drawn.has(sense.id))
  samples.days_to_learn(@definitions(), is_given)
}

fn Model.stuck_count(self, drawn: [Int] = []) -> Int { @steps(drawn).count(steps => steps is none) }

fn Model.is_in_reach(self, steps: Size?) -> Bool {
  steps is some(count) and count <= (@max_steps else count)
}

fn Model.too_deep_count(self, drawn: [Int] = []) -> Int {
  @steps(drawn).count(steps => steps is not none and not @is_in_reach(steps))
}

fn Model.places(self) -> List<Size> { List.filled_by(@senses.size, place => Size(place)) }

fn Model.shown(self, places: [Size]) -> List<ShownSense> {
  places.map(place => {
    (sense, steps) = (@senses[place], @steps()[place])
    status = match steps {
      none => "stuck"
      some(0) => if @knows(sense) { "known" } else { "illustrated" }
      some(_) => if @is_in_reach(steps) { "explained" } else { "too_deep" }
    }

    ShownSense { id: sense.id, spelling: "sip", status, steps }
  })
}

fn Model.expect_circles(self, reply: Reply, groups: [List<Size>]) {
  expect reply.int_at("circles.size") == groups.size
  for at, group in groups {
    expect senses_in(reply, "circles.{at}.senses") == @shown(group)
    example = senses_in(reply, "circles.{at}.example").map(sense => sense.id)
    expect not example.is_empty()
    for step, id in example {
      next = example[(step + 1) % example.size]
      expect group.any(place => @senses[place].id == id and @senses[place].links.has(next))
    }
  }
}

fn Model.expect_whole_reports(self) {
  (places, steps) = (@places(), @steps())
  readable =
    places.filter(place => @is_in_reach(steps[place])).sorted_by(place => steps[place] else 0)
  overview = @report("/understanding")
  expect senses_in(overview, "senses") == @shown(places)
  expect overview.int_at("understandable") == readable.size + @too_deep_count()
  expect overview.int_at("too_deep") == @too_deep_count()
  expect overview.int_at("stuck") == @stuck_count()
  expect senses_in(@report("/reading-list"), "senses") == @shown(readable)

  unlimited = Model { ..copy self, max_steps: none }  // /circles doesn't take a limit.
  for include_broken in [false, true] {
    is_included = @senses.map(sense => include_broken or not @is_given(sense))
    groups = samples.circles_among(places, samples.leads_to(@definitions(), is_included))
    unlimited.expect_circles(@report("/circles", "include_broken={include_broken}"), groups)
  }
}

fn Model.chain(self, place: Size) -> List<Size> {
  steps = @steps()
  if steps[place] is none { return [] }
  if steps[place] == 0 { return [place] }
  hardest_first =
    @definitions()[place].filter_map(word => word).sorted_by(at => -(steps[at] else 0))
  [place] + @chain(hardest_first[0])
}

fn Model.expect_reports_on(self, goal: Size) {
  (definitions, steps) = (@definitions(), @steps())
  leads = samples.leads_to(definitions, @senses.map(sense => not @is_given(sense)))
  opened = @places()
    .filter(place => not @is_given(@senses[place]) and (place == goal or leads.has((goal, place))))

  stuck = opened.filter(place => steps[place] is none)
  why = @report("/senses/{@senses[goal].id}/understanding")
  expect [json.decode<ShownSense>(why.json_at("sense"))] == @shown([goal])
  expect senses_in(why, "undefined") == @shown(stuck.filter(at => definitions[at].is_empty()))
  expect senses_in(why, "with_unlinked_words")
    == @shown(stuck.filter(at => definitions[at].has(none)))
  @expect_circles(why, samples.circles_among(stuck, leads))
  expect senses_in(why, "chain") == @shown(@chain(goal))

  list = @report("/senses/{@senses[goal].id}/reading-list")
  if not @is_in_reach(steps[goal]) {
    expect_refusal(list, if steps[goal] is none { :stuck } else { :too_deep })
  } else {
    needed = @places().filter(at => at == goal or opened.any(user => definitions[user].has(at)))
    expect senses_in(list, "senses") == @shown(needed.sorted_by(at => steps[at] else 0))
  }
}

// How many other senses a picture brings into reach, once those in `drawn` have theirs.
fn Model.unlocked_by(self, id: Int, drawn: [Int] = []) -> Int {
  (before, after) = (@steps(drawn), @steps(copy drawn + [id]))
  @places()
    .count(at => @senses[at].id != id and @is_in_reach(after[at]) and not @is_in_reach(before[at]))
}

fn Model.expect_suggestions(self, skipped: Int) {
  reply = @report("/picture-suggestions", "skip={skipped}")
  var drawn = List<Int>(), total = 0
  for at in 0..reply.int_at("pictures.size") {
    (id, unlocks) = (reply.int_at("pictures.{at}.sense.id"), reply.int_at("pictures.{at}.unlocks"))
    expect unlocks == @unlocked_by(id, drawn)
    if @max_steps is none {
      expect unlocks == @stuck_count(drawn) - @stuck_count(copy drawn + [id]) - 1
    }

    drawn.push(id)
    total += unlocks
  }

  expect not drawn.has(skipped)
  expect counts_in(reply)
    == [@stuck_count(), @stuck_count(drawn), @too_deep_count(), @too_deep_count(drawn)]

  // No other sense was skipped, since none would do better alone.
  for sense in @senses {
    if sense.id != skipped { expect total >= @unlocked_by(sense.id) }
  }
}

fn Model.expect_reports(self) {
  @expect_whole_reports()
  for place, sense in @senses {
    @expect_reports_on(place)
    @expect_suggestions(sense.id)
  }

  for id in @deleted {
    expect admin().get("/senses/{id}/understanding").status() == 404
    expect admin().get("/senses/{id}/reading-list").status() == 404
    @expect_suggestions(id)
  }
}

// Six senses of one spelling, whose ids have gaps.
fn made_up_start(seed: u64) -> List<Action> {
  var rng = random.new(seed), actions = List.filled(8, Action.add)
  for _ in 0..2 { actions.push(:delete(rng.below(6))) }
  for place in 0..6 {
    actions.push(:define(place, List.filled_by(rng.below(3), _ => some(Place(rng.below(6))))))
    if rng.below(3) == 0 { actions.push(:toggle(place, Mark.all[rng.below(2)])) }
    if rng.below(6) == 0 { actions.push(:mark_from_year(place, 1 + rng.below(8))) }
  }

  actions
}

test "every report agrees with a plain model, before and after any edits" (
  seed: u64,
  edits: Actions,
  year: SchoolYear?,
  max_steps: FewSteps?,
) {
  set_time_limit(5m)
  with_server(() => {
    var model = Model {}
    for action in made_up_start(seed) { model.act(action) }
    model.expect_reports()
    for action in edits { model.act(action) }
    model.expect_reports()
    model.year = year
    model.max_steps = max_steps
    model.expect_reports()
  })
}

test "merging all of a dictionary's senses, a pair at a time, agrees with a plain model" (
  seed: u64,
) {
  set_time_limit(5m)
  with_server(() => {
    var model = Model {}, rng = random.new(~seed)
    for action in made_up_start(seed) { model.act(action) }
    for _ in 0..3 { model.act(:mark_from_year(rng.below(6), 1 + rng.below(8))) }
    while model.senses.size > 1 {
      model.act(:merge(rng.below(6), rng.below(6)))
      model.expect_whole_reports()
    }
  })
}
