// Runs the real server beside an empty database, on a simulated network and clock, for the tests in
// scenes/.
import json
import random
import sql
import tasks
import server/access_test { Customer }
import server/db { Schema }
import server/scenarios { Reply, anonymous, wait }
import server/test_db
import ./samples
import ./scenes/helpers {
  Listed, Mark, Place, SavedWord, ShownSense, add_defined, add_person, add_sense, add_village,
  add_weather, admin, all_statuses, all_steps, aus, aus_in_ples, counts_in, define, expect_refusal,
  fake_keys, found_by, haus, hold_lock, ids_at, illustrate, label, link, links_of, mark_known,
  merge, pictures_in, ples, post_sense, put_definition, put_mark, report_paths, saved_rows,
  senses_at, senses_in, sketch, spellings_at, taun, taun_in_ples, waiting_for, waiting_for_rows,
  words_at, words_of, year_shown,
}

with scenarios, Keys, KeyChecks = fake_keys()

pub fn with_server(scene: fn()) { with_saved(database.Migrations.steps, [], scene) }

// The database starts with just these migrations, and then these rows. The server runs the rest.
pub fn with_saved(steps: [db.Step], inserts: [Sql], autostart: Bool = true, scene: fn()) {
  test_db.run(main, steps, autostart, inserts: inserts, scene)
}

// ## Merges

test "a merge links the spare's uses to the kept sense, and deletes the spare" {
  with_server(() => {
    (ann, house, spare) = (add_person("ann", :contributor), add_sense("haus"), add_sense("aus"))
    (village, town) = (add_sense("ples"), add_sense("taun"))
    mark_known(house)
    define(village, [spare], ["aus"])
    define(town, [spare, village, house], ["aus", "ples", "haus"])
    expect all_statuses() == "known stuck stuck stuck"
    word = words_of(village)[0].id

    reply = merge(ann, spare, house)
    expect reply.status() == 200 and reply.body == ann.get("/senses/{house}").body
    expect reply.contains(
      `"spelling":"haus","hint":"","is_known":true,"picture":null,"from_year":1`
    )
    expect words_of(village)
      == [SavedWord { id: word, entry_id: village, text: "aus", sense_id: house }]
    expect links_of(town) == [house, village, house]
    expect words_at("/senses/{house}/uses").size == 3
    expect senses_at("/reading-list", "senses").map(sense => (sense.id, sense.steps))
      == [(house, 0), (village, 1), (town, 2)]

    expect ann.get("/senses/{spare}").status() == 404 and merge(ann, spare, house).status() == 404
    expect post_sense(ann, "aus").status() == 201
  })
}

test "a kept sense with no definition takes the spare's, with the same word ids" {
  with_server(() => {
    (ann, rain, spare) = (add_person("ann", :contributor), add_sense("ren"), add_sense("rein"))
    (water, cold) = (add_sense("wara"), add_sense("kol"))
    mark_known(water)
    mark_known(cold)
    define(spare, [water, none], ["wara", "kol"])
    moved = words_of(spare).map(word => SavedWord { ..word, entry_id: rain })

    expect merge(ann, spare, rain).status() == 200
    expect words_of(rain) == moved and words_at("/unlinked-words") == [moved[1]]
    expect link(ann, moved[1].id, cold).status() == 204 and all_steps() == [1, 0, 0]
  })
}

test "a kept sense keeps its own definition, and the spare's goes" {
  with_server(() => {
    (ann, rain, spare) = (add_person("ann", :contributor), add_sense("ren"), add_sense("rein"))
    (water, cloud) = (add_sense("wara"), add_sense("klaut"))
    define(rain, [water], ["wara"])
    define(spare, [cloud], ["klaut"])
    (own, dropped) = (words_of(rain), words_of(spare)[0].id)

    expect merge(ann, spare, rain).status() == 200
    expect words_of(rain) == own and words_at("/senses/{cloud}/uses").is_empty()
    expect link(ann, dropped, water).status() == 404
  })
}

test "a merge is refused if it would throw away the definition that the kept sense relies on" {
  keeps_ren = each(true, false)
  with_server(() => {
    (ann, ruth) = (add_person("ann", :contributor), add_person("ruth", :reviewer))
    (water, ren, rein) = (add_sense("wara"), add_sense("ren"), add_sense("rein"))
    mark_known(water)
    define(ren, [rein])
    define(rein, [water])
    define(add_sense("haus"), [ren])

    for person in [ann, ruth] {
      refused = merge(person, rein, ren)
      expect_refusal(refused, :definition_uses_spare)
      expect refused.contains("Remove one of the two definitions first.")
      expect spellings_at("/reading-list") == "wara rein ren haus"
    }

    if keeps_ren {
      define(ren, [])
      expect merge(ann, rein, ren).status() == 200
      expect spellings_at("/reading-list") == "wara ren haus"
    } else {
      expect merge(ann, ren, rein).status() == 200
      expect spellings_at("/reading-list") == "wara rein haus"
    }

    expect all_steps() == [0, 1, 2] and admin().get("/circles").int_at("circles.size") == 0
  })
}

test "a merge makes a circle if the kept sense used a spare that has no definition" {
  with_server(() => {
    (see, water) = (add_sense("lukim"), add_sense("wara"))
    (ren, rein) = (add_sense("ren"), add_sense("rein"))
    define(ren, [see, rein])
    define(rein, [water])
    expect_refusal(merge(admin(), rein, ren), :definition_uses_spare)

    define(rein, [ren])
    expect_refusal(merge(admin(), rein, ren), :definition_uses_spare)
    expect_refusal(merge(admin(), ren, rein), :definition_uses_spare)

    define(rein, [])
    expect merge(admin(), rein, ren).status() == 200 and links_of(ren) == [see, ren]
    expect ids_at("/circles", "circles.0.senses") == [ren]
  })
}

test "a merge can make a circle that only the classes before the kept sense's year are caught in" {
  with_server(() => {
    ann = add_person("ann", :contributor)
    (ren, rein, water) = (add_sense("ren"), add_sense("rein"), add_sense("wara"))
    define(ren, [rein])
    define(rein, [water])
    mark_known(ren, from_year: 3)
    expect_refusal(merge(ann, rein, ren), :definition_uses_spare)

    define(ren, [])
    define(rein, [ren])
    reply = merge(ann, rein, ren)
    expect reply.status() == 200 and reply.text_at("spelling") == "ren"
    expect reply.json_at("is_known") == "true" and reply.int_at("from_year") == 3
    for path in ["/circles?year=2", "/circles?year=3&include_broken=true"] {
      expect admin().get(path).int_at("circles.size") == 1
      expect ids_at(path, "circles.0.senses") == [ren]
    }

    for path in ["/circles", "/circles?year=3"] {
      expect admin().get(path).int_at("circles.size") == 0
    }
  })
}

test "a merge keeps the earlier year, and the kept sense's picture if it has one" {
  with_server(() => {
    ruth = add_person("ruth", :reviewer)
    cases: List<(Int?, Str?, Str)> = [
      (5, none, `"picture":"page 4","from_year":2`),
      (none, none, `"picture":"page 4","from_year":2`),
      (1, "page 9", `"picture":"page 9","from_year":1`),
    ]

    for (own_year, own_picture, marks) in cases {
      (kept, spare) = (add_sense("gavman"), add_sense("gavaman"))
      if own_year is some(year) { mark_known(kept, from_year: year) }
      if own_picture is some(page) { illustrate(kept, page) }
      mark_known(spare, from_year: 2)
      illustrate(spare, "page 4")

      reply = merge(ruth, spare, kept)
      expect reply.status() == 200 and reply.body == ruth.get("/senses/{kept}").body
      expect reply.contains(`"is_known":true`) and reply.contains(marks)
      expect ruth.delete("/senses/{kept}").status() == 204
    }
  })
}

test "a contributor can't move a mark or remove one by a merge" {
  (mark, is_kept_marked) = (each(Mark.all), each(false, true))
  with_server(() => {
    (ann, kept, spare) = (add_person("ann", :contributor), add_sense("gavman"), add_sense("wara"))
    define(kept, [spare])
    expect put_mark(spare, mark, "wara", none) == 204
    if is_kept_marked { expect put_mark(kept, mark, "gavman", none) == 204 }
    before = saved_rows()

    expect_refusal(merge(ann, spare, kept), :needs_reviewer)
    expect merge(ann, spare, spare).status() == 400 and merge(ann, spare, 99).status() == 400
    expect saved_rows() == before
  })
}

test "a merge is refused if the kept sense's label has changed since the reviewer saw it" {
  with_server(() => {
    (ann, ruth) = (add_person("ann", :contributor), add_person("ruth", :reviewer))
    (spare, kept) = (add_sense("gavaman"), add_sense("gavman"))
    mark_known(spare)
    expect ann.put("/senses/{kept}", label("palamen")).status() == 204

    for seen in [`"spelling": "gavman"`, `"spelling": "palamen", "hint": "x"`] {
      expect_refusal(merge(ruth, spare, kept, seen), :label_changed)
      expect merge(ann, spare, kept, seen).status() == 403
    }

    for bad in [`"hint": "x"`, `"spelling": null`, `"spelling": "palamen", "hint": null`] {
      expect merge(ruth, spare, kept, bad).status() == 400
    }

    expect all_statuses() == "known stuck"
    reply = merge(ruth, spare, kept, `"spelling": "PALAMEN"`)
    expect reply.status() == 200
    expect reply.contains(
      `"spelling":"palamen","hint":"","is_known":true,"picture":null,"from_year":1`
    )
  })
}

test "a contributor may name the label of a kept sense that's marked" {
  with_server(() => {
    (ann, kept, spare) = (add_person("ann", :contributor), add_sense("haus"), add_sense("aus"))
    mark_known(kept)
    expect_refusal(merge(ann, spare, kept, `"spelling": "aus"`), :label_changed)
    expect merge(ann, spare, kept, `"spelling": "haus"`).status() == 200
  })
}

test "a merge that's wrong in several ways gets the first of its refusals" {
  with_server(() => {
    (ann, ruth) = (add_person("ann", :contributor), add_person("ruth", :reviewer))
    (ren, rein) = (add_sense("ren"), add_sense("rein"))
    define(ren, [rein])
    define(rein, [none])
    mark_known(rein)

    wrong = `"spelling": "wara"`
    for spare in [99, rein] { expect merge(ann, spare, ren, `"hint": "x"`).status() == 400 }

    expect merge(ann, 99, 99, wrong).status() == 404
    expect merge(ann, rein, rein, wrong).status() == 400
    expect_refusal(merge(ann, rein, 99, wrong), :no_such_sense)
    expect_refusal(merge(ann, rein, ren, wrong), :needs_reviewer)
    expect_refusal(merge(ruth, rein, ren, wrong), :label_changed)
    expect_refusal(merge(ruth, rein, ren, `"spelling": "ren"`), :definition_uses_spare)
  })
}

test "a merge leaves another sense of the kept spelling alone" {
  with_server(() => {
    (moon, month) = (add_sense("mun", "long skai"), add_sense("mun", "long yia"))
    (spare, light, calendar) = (add_sense("muun"), add_sense("lait"), add_sense("kalenda"))
    define(light, [spare], ["muun"])
    define(calendar, [month], ["mun"])

    expect merge(admin(), spare, moon).status() == 200
    expect links_of(light) == [moon] and links_of(calendar) == [month]
    expect found_by("mun") == [
      Listed { id: moon, spelling: "mun", hint: "long skai", is_known: false },
      Listed { id: month, spelling: "mun", hint: "long yia", is_known: false },
    ]
  })
}

test "a merge that's refused changes nothing" {
  with_server(() => {
    (ann, house, spare) = (add_person("ann", :contributor), add_sense("haus"), add_sense("aus"))
    define(add_sense("ples"), [spare], ["aus"])
    before = saved_rows()

    expect house == 1 and merge(ann, spare, spare).status() == 400
    for body in [
      `{}`,
      `{"into": null}`,
      `{"to": 1}`,
      `{"into": 1, "to": 1}`,
      `{"into": "1"}`,
      `{"into": 1.5}`,
      `{"into": [1]}`,
      "[1]",
      "1",
      "",
    ] {
      expect ann.post("/senses/{spare}/merge", body).status() == 400
    }

    for missing in [99, 0, -1, Int.max_value()] {
      expect_refusal(merge(ann, spare, missing), :no_such_sense)
      for kept in [house, missing, 98] { expect merge(ann, missing, kept).status() == 404 }
    }

    expect merge(anonymous(), spare, house).status() == 401
    expect saved_rows() == before
  })
}

test "a merge moves more uses than fit on a page" {
  with_server(() => {
    (ann, kept, spare) = (add_person("ann", :contributor), add_sense("bilong"), add_sense("blong"))
    for n in 0..12 {
      define(add_sense("tok", "{n}"), List.filled(100, some(spare)), ["blong"])
    }

    expect merge(ann, spare, kept).status() == 200
    var page = ann.get("/senses/{kept}/uses"), uses = page.int_at("items.size")
    while page.contains(`"next":`) {
      page = ann.get("/senses/{kept}/uses?after={page.text_at("next")}")
      uses += page.int_at("items.size")
    }

    expect uses == 1200 and words_at("/unlinked-words").is_empty()
  })
}

const unlinked_in_haus = 5  // Only one rival starts with this.

// Each sense, with a * if it's marked, and the senses that its words are linked to.
fn outline() -> Text {
  senses = senses_at("/understanding", "senses")
  spellings = Map.of(senses, sense => (sense.id, copy sense.spelling))
  entries = senses.map(sense => {
    words = links_of(sense.id).map(link => if link is some(id) { spellings[id] } else { "?" })
    "{sense.spelling}{if sense.steps == 0 { "*" } else { "" }}({words.join(" ")})"
  })

  entries.join(" ")
}

const village_merged: Str = "haus(taun) ples(haus taun) taun()"

// What someone else may do while a contributor merges aus into haus.
type Rival =
  | link_to_spare
  | link_away
  | unlink
  | use_spare
  | define_kept
  | define_spare
  | mark_spare
  | delete_kept
  | merge_back
  | merge_spare_elsewhere
  | merge_kept_away
  | merge_into_spare

  // After any of these, haus uses aus, and aus has a definition that the merge would throw away.
  | define_kept_with_spare
  | link_kept_to_spare
  | define_used_spare
  | merge_user_into_kept
  | merge_used_into_spare

// Adds the village, and any definitions that this rival starts from.
fn Rival.set_up(self) {
  add_village()
  match self {
    :link_kept_to_spare => {
      define(haus, [taun, none])
      expect words_of(haus)[1].id == unlinked_in_haus
    }
    :define_used_spare => {
      define(haus, [aus])
      define(aus, [])
    }
    :merge_used_into_spare => define(haus, [ples])
    else => {}
  }
}

fn Rival.send(self) -> Reply {
  match self {
    :link_to_spare => link(admin(), taun_in_ples, aus)
    :link_away => link(admin(), aus_in_ples, taun)
    :unlink => admin().delete("/words/{aus_in_ples}/link")
    :use_spare => put_definition(admin(), taun, [aus])
    :define_kept => put_definition(admin(), haus, [ples])
    :define_spare => put_definition(admin(), aus, [ples])
    :mark_spare => admin().put("/senses/{aus}/known", "")
    :delete_kept => admin().delete("/senses/{haus}")
    :merge_back => merge(admin(), haus, aus)
    :merge_spare_elsewhere => merge(admin(), aus, taun)
    :merge_kept_away => merge(admin(), haus, taun)
    :merge_into_spare => merge(admin(), taun, aus)
    :define_kept_with_spare => put_definition(admin(), haus, [aus])
    :link_kept_to_spare => link(admin(), unlinked_in_haus, aus)
    :define_used_spare => put_definition(admin(), aus, [taun])
    :merge_user_into_kept => merge(admin(), ples, haus)
    :merge_used_into_spare => merge(admin(), ples, aus)
  }
}

// The merge's status, the rival's, and the outline afterward.
type Outcome = (Int, Int, Str)

table if_first(rival: Rival) -> Outcome {
  :link_to_spare                  => (200, 204, "haus(taun) ples(haus haus) taun()")
  :link_away                      => (200, 204, "haus(taun) ples(taun taun) taun()")
  :unlink                         => (200, 204, "haus(taun) ples(? taun) taun()")
  :use_spare                      => (200, 200, "haus(taun) ples(haus taun) taun(haus)")
  :define_kept or :define_spare   => (200, 200, "haus(ples) ples(haus taun) taun()")
  :mark_spare                     => (403, 204, "haus() aus*(taun) ples(aus taun) taun()")
  :delete_kept                    => (400, 204, "aus(taun) ples(aus taun) taun()")
  :merge_back or :merge_kept_away => (400, 200, "aus(taun) ples(aus taun) taun()")
  :merge_spare_elsewhere          => (404, 200, "haus() ples(taun taun) taun(taun)")
  :merge_into_spare               => (200, 200, "haus(haus) ples(haus haus)")
  :define_kept_with_spare         => (409, 200, "haus(aus) aus(taun) ples(aus taun) taun()")
  :link_kept_to_spare             => (409, 204, "haus(taun aus) aus(taun) ples(aus taun) taun()")
  :define_used_spare              => (409, 200, "haus(aus) aus(taun) ples(aus taun) taun()")
  :merge_user_into_kept           => (409, 200, "haus(aus taun) aus(taun) taun()")
  :merge_used_into_spare          => (409, 200, "haus(aus) aus(taun) taun()")
}

table if_second(rival: Rival) -> Outcome {
  :link_away or :unlink or :define_kept => if_first(rival)
  :link_to_spare or :use_spare or :merge_back or :merge_into_spare => (200, 400, village_merged)
  :define_spare or :mark_spare or :merge_spare_elsewhere => (200, 404, village_merged)
  :delete_kept                          => (200, 409, village_merged)
  :merge_kept_away                      => (200, 200, "ples(taun taun) taun(taun)")
  :define_kept_with_spare               => (200, 400, village_merged)
  :link_kept_to_spare                   => (200, 400, "haus(taun ?) ples(haus taun) taun()")
  :define_used_spare                    => (200, 404, "haus(haus) ples(haus taun) taun()")
  :merge_user_into_kept                 => (200, 200, "haus(taun) taun()")
  :merge_used_into_spare                => (200, 400, "haus(ples) ples(haus taun) taun()")
}

fn expect_one_after_the_other(rival: Rival, merge_status: Int, rival_status: Int) {
  after = outline()
  expect [if_first(rival), if_second(rival)].has((merge_status, rival_status, after[..]))
}

test "a merge and another write end as if one had come first, in whatever order they run" {
  set_time_limit(5m)
  rival = each(Rival.all)
  with_server(() => {
    ann = add_person("ann", :contributor)
    rival.set_up()
    statuses = simulate(only: [], () => tasks.map_index(2, person => {
      if person == 0 { merge(ann, aus, haus).status() } else { rival.send().status() }
    }))

    expect_one_after_the_other(rival, statuses[0], statuses[1])
  })
}

type MergeStage = moving_links | deleting_spare

// Keeps a merge of aus from getting past this stage, for 1.5 s.
fn hold_merge_at(stage: MergeStage) -> MonotonicTime {
  match stage {
    :moving_links => hold_lock("select id from word where id = {aus_in_ples} for share", 1500ms)
    :deleting_spare => hold_lock("select id from sense where id = {aus} for key share", 1500ms)
  }
}

test "a write that comes in the middle of a merge ends as if it had come before or after" {
  set_time_limit(5m)
  (rival, stage) = (each(Rival.all), each(MergeStage.all))
  with_server(() => {
    ann = add_person("ann", :contributor)
    rival.set_up()
    before = outline()
    (_, merge_status, rival_status) = tasks.all(
      () => hold_merge_at(stage),
      () => {
        wait(500ms)
        merge(ann, aus, haus).status()
      },
      () => {
        wait(1s)
        expect waiting_for_rows() == 1 and outline() == before
        rival.send().status()
      },
    )

    expect_one_after_the_other(rival, merge_status, rival_status)
  })
}

// What a merge gives to the kept sense. With nothing, it has no need to write to that sense at all.
type Gift = nothing | mark | uses | definition

// Adds haus and aus, with the ids that they have in the village.
fn add_spare_with(gift: Gift) {
  expect (add_sense("haus"), add_sense("aus")) == (haus, aus)
  match gift {
    :nothing => {}
    :mark => mark_known(aus)
    :uses => define(add_sense("ples"), [aus])
    :definition => define(aus, [none])
  }
}

// Relabels haus, and returns whether aus was still there after that was saved.
fn relabel_before_merge() -> Bool {
  expect admin().put("/senses/{haus}", label("palamen")).status() == 204
  admin().get("/senses/{aus}").status() == 200
}

test "a merge never goes into a new label, in whatever order it and a correction run" {
  set_time_limit(5m)
  (gift, head_start) = (each(Gift.all), each(0ms, 50ms))
  with_server(() => {
    add_spare_with(gift)
    (reply, was_first) = simulate(
      only: [],
      () => tasks.all(() => {
        wait(head_start)
        merge(admin(), aus, haus, `"spelling": "haus"`)
      }, relabel_before_merge),
    )

    expect reply.status() == if was_first { 409 } else { 200 }
  })
}

test "a merge never goes into a label that's corrected between its check and its last write" {
  gift = each(Gift.all)
  with_server(() => {
    add_spare_with(gift)
    (_, reply, was_first) = tasks.all(
      () => hold_merge_at(:deleting_spare),
      () => {
        wait(500ms)
        merge(admin(), aus, haus, `"spelling": "haus"`)
      },
      () => {
        wait(1s)
        expect waiting_for_rows() == 1
        relabel_before_merge()
      },
    )

    expect reply.status() == if was_first { 409 } else { 200 }
  })
}

test "a merge saves nothing if the database refuses its last write" {
  pin_spare: Sql = """
    insert into sense (spelling, spelling_key, hint, hint_key) values ('aus', 'aus', '', '');
    create table pin (sense_id bigint references sense);
    insert into pin values (1)
    """

  with_saved(database.Migrations.steps, [pin_spare], () => {
    (spare, house, village) = (1, add_sense("haus"), add_sense("ples"))
    define(spare, [village])
    define(village, [spare])
    mark_known(spare)
    before = saved_rows()
    expect merge(admin(), spare, house).status() == 409 and saved_rows() == before
  })
}

test "whatever fails, a merge is saved whole or not at all, and a retry gets its reply" {
  set_time_limit(5m)
  with_server(() => {
    add_village()
    mark_known(aus)
    ruth = add_person("ruth", :reviewer).with_header("idempotency-key", "k")
    (before, merged) = (outline(), "haus*(taun) ples(haus taun) taun()")
    reply = simulate(() => merge(ruth, aus, haus))
    after = outline()
    expect after == merged or (after == before and reply.end is not :status(200))

    expect merge(ruth, aus, haus).text_at("spelling") == "haus" and outline() == merged
  })
}

// ## Reports

test "understanding follows the marks and the links as they change" {
  with_server(() => {
    expect admin().get("/understanding").body
      == `{"understandable":0,"stuck":0,"too_deep":0,"senses":[]}`
    (pen, fence) = (add_sense("banis pik"), add_sense("banis"))
    (wood, pig) = (add_sense("diwai"), add_sense("pik"))
    define(pen, [fence, pig])
    define(fence, [wood])
    mark_known(wood)
    expect all_steps() == [none, 1, 0, none]
    expect admin().get("/understanding").contains(`"understandable":2,"stuck":2`)

    illustrate(pig)
    expect all_steps() == [2, 1, 0, 0]
    define(fence, [wood, none])
    expect all_statuses() == "stuck stuck known illustrated"
  })
}

test "a sense with both marks is called known, and either one keeps it understandable" {
  (first, second, status) = each(("known", "picture", "illustrated"), ("picture", "known", "known"))
  with_server(() => {
    (wood, fence) = (add_sense("diwai"), add_sense("banis"))
    define(fence, [wood])
    mark_known(wood)
    illustrate(wood)
    expect all_statuses() == "known explained" and all_steps() == [0, 1]

    expect admin().delete("/senses/{wood}/{first}").status() == 204
    expect all_statuses() == "{status} explained" and all_steps() == [0, 1]
    expect admin().delete("/senses/{wood}/{second}").status() == 204
    expect all_statuses() == "stuck stuck"
  })
}

test "a marked sense keeps its mark when a contributor rewrites its definition" {
  with_server(() => {
    (ann, wood, pig) = (add_person("ann", :contributor), add_sense("diwai"), add_sense("pik"))
    mark_known(wood)
    illustrate(pig)
    for id in [wood, pig] { expect put_definition(ann, id, [none]).status() == 200 }
    expect all_statuses() == "known illustrated"
  })
}

test "knowing one sense of a spelling doesn't explain the other" {
  with_server(() => {
    (ship, sheep) = (add_sense("sip", "solwara"), add_sense("sip", "gras"))
    expect admin().delete("/senses/{add_sense("pik")}").status() == 204  // The ids have a gap.
    (wharf, wool) = (add_sense("bris"), add_sense("wul"))
    mark_known(ship)
    define(wharf, [ship], ["sip"])
    define(wool, [sheep], ["sip"])
    expect all_steps() == [0, none, 1, none]
  })
}

test "a reading list has each entry after those that it needs" {
  with_server(() => {
    (pen, fence, wood) = (add_sense("banis pik"), add_sense("banis"), add_sense("diwai"))
    (pig, law) = (add_sense("pik"), add_sense("lo"))
    define(pen, [fence, pig])
    define(fence, [wood])
    define(wood, [law])
    mark_known(wood)
    illustrate(pig)

    expect ids_at("/reading-list", "senses") == [wood, pig, fence, pen]
    expect ids_at("/senses/{fence}/reading-list", "senses") == [wood, fence]
    expect_refusal(admin().get("/senses/{law}/reading-list"), :stuck)
    expect admin().get("/senses/99/reading-list").status() == 404
  })
}

test "a circle is reported until a picture breaks it" {
  with_server(() => {
    (flame, smoke, fire) = (add_sense("lait"), add_sense("smok"), add_sense("paia"))
    define(flame, [fire])
    define(smoke, [fire])
    define(fire, [flame])
    expect admin().get("/circles").int_at("circles.size") == 1
    expect ids_at("/circles", "circles.0.senses") == [flame, fire]
    expect ids_at("/circles", "circles.0.example") == [flame, fire]

    illustrate(fire)
    expect admin().get("/circles").int_at("circles.size") == 0
    expect ids_at("/circles?include_broken=true", "circles.0.senses") == [flame, fire]
  })
}

test "a sense that's defined with another of its spelling isn't circular" {
  with_server(() => {
    (to_fish, fish) = (add_sense("pis", "kisim pis"), add_sense("pis", "abus"))
    define(to_fish, [fish], ["pis"])
    expect admin().get("/circles").int_at("circles.size") == 0
  })
}

test "a stuck sense is explained by what's wrong beneath it" {
  with_server(() => {
    (pen, fence) = (add_sense("banis pik"), add_sense("banis"))
    (wood, pig) = (add_sense("diwai"), add_sense("pik"))
    define(pen, [fence, pig])
    define(fence, [wood, none])
    define(pig, [pig])
    path = "/senses/{pen}/understanding"
    expect admin().get(path).text_at("sense.status") == "stuck"
    expect ids_at(path, "undefined") == [wood] and ids_at(path, "with_unlinked_words") == [fence]
    expect ids_at(path, "circles.0.senses") == [pig]

    mark_known(fence)
    mark_known(pig)
    expect admin()
      .get(path)
      .contains(`"steps":1},"undefined":[],"with_unlinked_words":[],"circles":[]`)
    expect admin().get("/senses/99/understanding").status() == 404
  })
}

test "drawing the suggested picture unlocks what was promised" {
  with_server(() => {
    (flame, smoke, fire) = (add_sense("lait"), add_sense("smok"), add_sense("paia"))
    _ = add_sense("lo")
    define(flame, [fire])
    define(smoke, [fire])
    define(fire, [flame])
    expect admin().get("/picture-suggestions?limit=0").status() == 400
    expect admin().get("/picture-suggestions?skip={fire}&skip={flame}").int_at("pictures.size") == 0

    reply = admin().get("/picture-suggestions?skip={fire}&skip=99")
    expect reply.int_at("pictures.size") == 1 and reply.int_at("pictures.0.sense.id") == flame
    expect reply.int_at("pictures.0.unlocks") == 2
    expect reply.int_at("stuck_now") == 4 and reply.int_at("stuck_after") == 1

    illustrate(flame)
    expect all_steps() == [0, 2, 1, none]
    expect admin().get("/picture-suggestions").int_at("pictures.size") == 0
  })
}

// Adds the senses a to f. Then 20 more are defined as "a b c", 8 as "d e" and 1 as "f".
fn add_three_groups() -> List<Int> {
  ids = ["a", "b", "c", "d", "e", "f"].map(spelling => add_sense(spelling))
  for (count, words) in [(20, ids[..3]), (8, ids[3..5]), (1, ids[5..])] {
    for n in 0..count {
      define(add_sense("tok", "{n} of {count}"), words.map(id => some(id)))
    }
  }

  ids
}

test "a short list has the words that unlock most together, of those that fit and can be drawn" {
  with_server(() => {
    d = add_three_groups()[3]
    two = admin().get("/picture-suggestions?limit=2")
    expect pictures_in(two) == ("d e", [0, 8])
    expect two.int_at("stuck_now") == 35 and two.int_at("stuck_after") == 25

    without_d = admin().get("/picture-suggestions?limit=2&skip={d}")
    expect pictures_in(without_d) == ("f", [1]) and without_d.int_at("stuck_after") == 33

    three = admin().get("/picture-suggestions?limit=3")
    expect pictures_in(three) == ("a b c", [0, 0, 20]) and three.int_at("stuck_after") == 12
  })
}

test "after a deletion, an id in a path or in skip still means its own sense" {
  with_server(() => {
    (typo, fire, flame) = (add_sense("pia"), add_sense("paia"), add_sense("lait"))
    (wood, fence, _) = (add_sense("diwai"), add_sense("banis"), add_sense("lo"))
    define(fire, [flame])
    define(flame, [fire])
    define(fence, [wood])
    mark_known(wood)
    expect admin().delete("/senses/{typo}").status() == 204

    expect ids_at("/senses/{wood}/reading-list", "senses") == [wood]
    expect ids_at("/senses/{fence}/reading-list", "senses") == [wood, fence]
    for id in [fire, flame, wood, fence] {
      expect admin().get("/senses/{id}/understanding").int_at("sense.id") == id
    }

    expect admin().get("/senses/{typo}/reading-list").status() == 404
    expect admin().get("/senses/{typo}/understanding").status() == 404
    for (skipped, other) in [(fire, flame), (flame, fire)] {
      reply = admin().get("/picture-suggestions?skip={typo}&skip={skipped}")
      expect reply.int_at("pictures.size") == 1 and reply.int_at("pictures.0.sense.id") == other
    }
  })
}

test "reports that are read while others write each show the dictionary as it once was" {
  with_server(() => {
    (wood, fence, pen) = (add_sense("diwai"), add_sense("banis"), add_sense("banis pik"))
    mark_known(wood)
    define(pen, [wood])
    moments: List<List<Int?>> = [[0, none, 1], [0, none], [none, none]]

    _ = simulate(only: [], () => tasks.map_index(3, person => {
      if person == 0 {
        expect admin().delete("/senses/{pen}").status() == 204
        expect admin().delete("/senses/{wood}/known").status() == 204
        define(fence, [wood])
      } else {
        for _ in 0..3 { expect moments.has(all_steps()) }
      }
    }))
  })
}

test "an account that asks for many slow reports leaves a turn for someone else" {
  with_server(() => {
    (ann, bo) = (add_person("ann", :contributor), add_person("bo", :contributor))
    mark_known(add_sense("pik"))
    (_, anns, bos, begun) = tasks.all(
      () => hold_lock("lock table word", 5s),
      () => {
        wait(1s)
        tasks.map(report_paths, path => ann.get(path).status())
      },
      () => {
        wait(3s)
        bo.get("/understanding").status()
      },
      () => List.filled_by(2, _ => {
        wait(2s)
        waiting_for("word")
      }),
    )

    expect begun == [3, 4]  // Before and after bo asks.
    expect anns == List.filled(6, 200) and bos == 200
  })
}

// ## Reports for one class

test "a mark from a later year counts for nothing, and a picture counts in every year" {
  with_server(() => {
    (fire, smoke) = (add_sense("paia"), add_sense("smok"))
    (hot, ash) = (add_sense("hat"), add_sense("sit"))
    define(fire, [hot, smoke])
    define(smoke, [fire])
    define(ash, [smoke])
    mark_known(hot, from_year: 1)
    mark_known(smoke, from_year: 3)

    expect spellings_at("/reading-list?year=2") == "hat"
    for path in ["/circles", "/senses/{ash}/understanding"] {
      expect spellings_at("{path}?year=2", "circles.0.senses") == "paia smok"
    }

    expect_refusal(admin().get("/senses/{ash}/reading-list?year=2"), :stuck)
    for query in ["?year=3", ""] {
      expect admin().get("/circles{query}").int_at("circles.size") == 0
      expect spellings_at("/reading-list{query}") == "smok hat paia sit"
    }

    (picture, unlocks) = pictures_in(admin().get("/picture-suggestions?year=2&limit=1"))
    expect (picture == "paia" or picture == "smok") and unlocks == [2]

    illustrate(smoke)
    expect admin().get("/understanding?year=2").text_at("senses.1.status") == "illustrated"
    expect admin().get("/understanding?year=3").text_at("senses.1.status") == "known"
  })
}

test "without a year, even a mark from the last one counts" {
  with_server(() => {
    mark_known(add_sense("gavman"), from_year: 8)
    expect spellings_at("/reading-list") == "gavman" and spellings_at("/reading-list?year=7") == ""
    define(1, [1])
    expect admin().get("/circles").int_at("circles.size") == 0
  })
}

test "a sense that takes more steps than the limit is too deep, and isn't stuck" {
  with_server(() => {
    ids = add_weather()
    overview = admin().get("/understanding?max_steps=3")
    expect overview.contains(`"understandable":6,"stuck":1,"too_deep":2`)
    senses = senses_in(overview, "senses")
    expect senses.map(sense => sense.steps) == [0, 1, 2, 3, 4, 5, none]
    expect senses.map(sense => sense.status).join(" ")
      == "known explained explained explained too_deep too_deep stuck"
    expect admin().get("/understanding").int_at("too_deep") == 0

    expect spellings_at("/reading-list?max_steps=3") == "wara ren klaut win"
    expect_refusal(admin().get("/senses/{ids["kanu"]}/reading-list?max_steps=3"), :too_deep)
    expect_refusal(admin().get("/senses/{ids["tudak"]}/reading-list?max_steps=3"), :stuck)
  })
}

test "a chain shows the hardest word of each definition, with or without a limit" {
  with_server(() => {
    ids = add_weather()
    for query in ["", "?max_steps=3"] {
      expect ["kanu", "wara", "tudak"].map(
        word => spellings_at("/senses/{ids[word]}/understanding{query}", "chain")
      ) == ["kanu sel win klaut ren wara", "wara", ""]
    }
  })
}

test "a mark shortens the way to other senses, from its own year on" {
  with_server(() => {
    ids = add_weather()
    mark_known(ids["win"], from_year: 4)
    kanu = "/senses/{ids["kanu"]}"
    expect spellings_at("/reading-list?year=4&max_steps=2") == "wara win ren sel klaut kanu"
    expect spellings_at("{kanu}/reading-list?year=4&max_steps=2") == "wara win ren sel kanu"
    expect spellings_at("{kanu}/understanding?year=4&max_steps=2", "chain") == "kanu sel win"

    expect spellings_at("/reading-list?year=3&max_steps=2") == "wara ren klaut"
    expect senses_at("/understanding?year=3&max_steps=2", "senses")[3]
      == ShownSense { id: ids["win"], spelling: "win", status: "too_deep", steps: 3 }
  })
}

test "with a limit on steps, a picture may be of a sense that's already understood" {
  with_server(() => {
    ids = add_weather()
    unlimited = admin().get("/picture-suggestions")
    expect pictures_in(unlimited) == ("", []) and counts_in(unlimited) == [1, 1, 0, 0]

    path = "/picture-suggestions?max_steps=3&limit=1"
    (picture, unlocks) = pictures_in(admin().get(path))
    expect (picture == "klaut" or picture == "win") and unlocks == [2]
    expect counts_in(admin().get(path)) == [1, 1, 2, 0]
    expect pictures_in(admin().get("{path}&skip={ids["klaut"]}")) == ("win", [2])
  })
}

test "a picture only unlocks the senses that it brings within the limit" {
  with_server(() => {
    ids = add_defined([
      ("x", ""),
      ("y", ""),
      ("x1", "x"),
      ("x2", "x1"),
      ("x3", "x2"),
      ("x4", "x3"),
      ("x5", "x4"),
      ("x6", "x5"),
    ])
    for n in 0..4 { define(add_sense("tok", "{n}"), [ids["y"]]) }
    path = "/picture-suggestions?limit=1"
    expect pictures_in(admin().get(path)) == ("x", [6])

    two = admin().get("{path}&max_steps=2")
    expect pictures_in(two) == ("y", [4]) and counts_in(two) == [12, 7, 0, 0]
    five = admin().get("{path}&max_steps=5&skip={ids["x1"]}")
    expect pictures_in(five) == ("x", [5]) and counts_in(five) == [12, 5, 0, 1]
  })
}

test "two words that are in reach are drawn together, if they keep many others out of it" {
  with_server(() => {
    ids = add_defined([("k", ""), ("a", "k"), ("b", "k"), ("f", ""), ("g", "f")])
    mark_known(ids["k"])
    for n in 0..5 { define(add_sense("tok", "{n}"), [ids["a"], ids["b"]]) }
    path = "/picture-suggestions?limit=2&max_steps=1"
    reply = admin().get(path)
    expect pictures_in(reply) == ("a b", [0, 5]) and counts_in(reply) == [2, 2, 5, 0]
    expect pictures_in(admin().get("{path}&skip={ids["a"]}")) == ("f", [1])
  })
}

test "a list has no picture whose only use is to unlock a sense that's drawn anyway" {
  with_server(() => {
    ids = add_defined([("paia", "hat"), ("smok", "paia"), ("hat", "smok")])
    path = "/picture-suggestions?max_steps=1"
    expect admin().get(path).int_at("pictures.size") == 2

    (rain, cloud, water) = (add_sense("ren"), add_sense("klaut"), add_sense("wara"))
    define(rain, [water])
    define(water, [cloud])
    define(cloud, [ids["smok"], rain])
    reply = admin().get(path)
    expect pictures_in(reply) == ("hat paia wara", [1, 1, 1]) and counts_in(reply) == [6, 0, 0, 1]
  })
}

test "a list has 10 pictures unless it's asked for up to 50, and a tie goes to the earlier sense" {
  with_server(() => {
    for n in 1..=12 { _ = add_defined([("w{n}", ""), ("u{n}", "w{n}")]) }
    first_ten = "w1 w2 w3 w4 w5 w6 w7 w8 w9 w10"
    for path in ["/picture-suggestions?", "/picture-suggestions?max_steps=1&"] {
      ten = admin().get(path)
      expect pictures_in(ten) == (first_ten, List.filled(10, 1))
      expect counts_in(ten) == [24, 4, 0, 0]
      twelve = admin().get("{path}limit=50")
      expect pictures_in(twelve) == ("{first_ten} w11 w12", List.filled(12, 1))
      expect counts_in(twelve) == [24, 0, 0, 0]
      expect admin().get("{path}limit=51").status() == 400
    }
  })
}

test "where no list is found that meets every rule, a picture may help no other sense" {
  with_server(() => {
    _ = add_defined([
      ("a", "b"),
      ("b", "d e"),
      ("c", "d f"),
      ("d", "g"),
      ("e", "a g f"),
      ("f", "a g"),
      ("g", "b c"),
    ])

    reply = admin().get("/picture-suggestions?max_steps=1")
    expect pictures_in(reply) == ("a f d e", [0, 0, 1, 1])
    expect counts_in(reply) == [7, 0, 0, 1]
  })
}

test "every report refuses a year or a limit on steps that isn't a whole number in its range" {
  with_server(() => {
    _ = add_weather()
    for path in report_paths {
      for year in ["1", "8"] { expect admin().get("{path}?year={year}").status() == 200 }
      for year in ["0", "9", "-1", "x", "1.5", ""] {
        expect admin().get("{path}?year={year}").status() == 400
      }

      for most in ["1", "10"] {
        expect admin().get("{path}?max_steps={most}").status() == 200
      }

      for most in ["0", "11", "-1", "x", "1.5", ""] {
        expect admin().get("{path}?max_steps={most}").status()
          == if path == "/circles" { 200 } else { 400 }
      }
    }
  })
}

// ## Names in a query

test "a misspelt query gets no report, and marks nothing" {
  with_server(() => {
    (house, government) = (add_sense("haus"), add_sense("gavman"))
    mark_known(house, from_year: 5)
    expect spellings_at("/reading-list?year=1") == ""
    for (query, name) in [
      ("Year=1", "Year"),
      ("yaer=1", "yaer"),
      ("from_year=1", "from_year"),
      ("year=1&max-steps=2", "max-steps"),
    ] {
      expect_refusal(admin().get("/reading-list?{query}"), :unknown_name, field: name)
      expect anonymous().get("/reading-list?{query}").status() == 401
    }

    expect_refusal(
      admin().put("/senses/{government}/known?from_year=5", ""),
      :unknown_name,
      field: "from_year",
    )
    expect year_shown(government) == "null"
  })
}

test "a route takes the names that it reads, and not those of another" {
  with_server(() => {
    (house, government) = (add_sense("haus"), add_sense("gavman"))
    mark_known(house, from_year: 5)
    expect_refusal(admin().get("/senses?speling=haus"), :unknown_name, field: "speling")
    expect_refusal(admin().get("/picture-suggestions?skip[]=1"), :unknown_name, field: "skip[]")
    expect_refusal(admin().get("/reading-list?limit=1"), :unknown_name, field: "limit")
    expect_refusal(admin().get("/circles?yaer=1"), :unknown_name, field: "yaer")
    expect_refusal(
      admin().delete("/senses/{government}?spelling=gavman"),
      :unknown_name,
      field: "spelling",
    )
    expect found_by("gavman").size == 1

    for path in ["/senses?spelling=haus&limit=1", "/circles?max_steps=x", "/healthz?x=1"] {
      expect admin().get(path).status() == 200
    }

    expect spellings_at("/reading-list?&year=5&") == "haus"
    expect admin().call("HEAD", "/reading-list?year=5", "").status() == 200
    expect admin().call("HEAD", "/reading-list?yaer=5", "").status() == 400
  })
}

test "an unknown name is refused after the route and the role, and before anything else" {
  with_server(() => {
    (ann, house) = (add_person("ann", :contributor), add_sense("haus"))
    expect admin().get("/nowhere?x=1").status() == 404
    expect admin().delete("/reading-list?x=1").status() == 405
    expect ann.put("/senses/{house}/known?x=1", "").status() == 403
    expect_refusal(admin().get("/senses/99?x=1"), :unknown_name, field: "x")
    expect_refusal(admin().get("/reading-list?year=0&b=1&a=1"), :unknown_name, field: "b")

    expect_refusal(admin().get("/reading-list?=1"), :unknown_name, field: none)
    repeated = admin().get("/reading-list?year=1&year=6")
    expect repeated.status() == 400 and repeated.text_at("field") == "year"
  })
}

test "every list comes a page at a time" {
  with_server(() => {
    _ = add_person("ann", :contributor)
    (house, village) = (add_sense("haus"), add_sense("ples"))
    define(village, [house, house, none, none])
    for list in ["/accounts", "/senses", "/unlinked-words", "/senses/{house}/uses"] {
      next = admin().get("{list}?limit=1").text_at("next")
      expect admin().get("{list}?limit=1&after={next}").json_at("items.0")
        == admin().get(list).json_at("items.1")
    }
  })
}

// Every name that some route takes in its query or its body, and some that none does.
const likely_names: Str = """
  year max_steps include_broken limit skip after spelling hint from_year into id
  Year LIMIT yaer max-steps skip[] ?year yiä
  """

// This finds each route by itself, including any that's added later. No name may have a line break
// as its value, so a route that reads the name has to object to that.
test "no route ignores a name in its query, and one that's refused for it changes nothing" {
  with_server(() => {
    add_village()
    before = (saved_rows(), test_db.rows("select * from account"))
    for (method, pattern) in scenarios.served_routes() {
      if pattern == "/healthz" { continue }
      for name in likely_names.words() {
        if pattern == "/circles" and name == "max_steps" { continue }
        path = "{scenarios.fill_in_path(pattern, ["1"])[0]}?{name.percent_encode()}=%0A"
        reply = admin().call(method, path, "")
        expect reply.status() == 400
        if not reply.contains("after has to be") { expect reply.text_at("field") == name }
        expect anonymous().call(method, path, "").status() == 401
      }
    }

    expect (saved_rows(), test_db.rows("select * from account")) == before
  })
}

// A name, some of whose letters may be percent-encoded.
fn encoded(name: Str, escaped_letters: u8) -> Text {
  var text = ""
  for at, byte in name.bytes {
    if ((escaped_letters >> (at % 8)) & 1) == 1 {
      text.add("%{Int(byte).hex(2)}")
    } else {
      text.add("{Char(byte)}".percent_encode())
    }
  }

  text
}

type Slip = none_made | capital | left_out | doubled | space_after

fn misspelt(name: Str, slip: Slip, at: Size) -> Text {
  match slip {
    :none_made => name
    :capital => name[..at] + name[at..].upper_ascii()
    :left_out => name[..at] + name[at + 1..]
    :doubled => name[..at + 1] + name[at..]
    :space_after => name[..at + 1] + " " + name[at + 1..]
  }
}

test "a report is for the class that was asked for, however that's typed, or else is refused" (
  slip: Slip,
  at: u8,
  escaped_letters: u8,
) {
  set_time_limit(5m)
  with_server(() => {
    ids = add_weather()
    mark_known(ids["win"], from_year: 4)
    for (name, other) in [("year", "max_steps"), ("max_steps", "year")] {
      typed = misspelt(name, slip, at % name.size)
      for path in report_paths {
        reply = admin().get("{path}?{other}=1&{encoded(typed, escaped_letters)}=1")
        if typed == name {
          expect reply.status() == 200
          expect reply.body == admin().get("{path}?year=1&max_steps=1").body
        } else {
          expect_refusal(reply, :unknown_name, field: typed)
        }
      }
    }
  })
}

// ## The whole server against a plain model

type Places = List<Place?> where it.size <= 3
type FewSteps = Int where 1 <= it <= 3
type SchoolYear = Int where 1 <= it <= 8

type Action =
  | add
  | delete(Place)
  | merge(Place, Place)
  | define(Place, Places)
  | link_first_word(Place, Place?)
  | toggle(Place, Mark)
  | mark_from_year(Place, SchoolYear)

type Actions = List<Action> where it.size <= 8

data ModelSense { id: Int, links: List<Int?> = [], marks: Set<Mark> = Set(), from_year: Int = 1 }

// `year` and `max_steps` are what the reports are asked for.
type Model {
  senses: List<ModelSense> = [],
  deleted: List<Int> = [],
  year: SchoolYear? = none,
  max_steps: Int? = none,
}

fn Model.id_at(self, place: Place) -> Int { @senses[place % @senses.size].id }

// Takes the action on both the server and the model.
fn Model.act(edit self, action: Action) {
  if @senses.is_empty() and action is not :add { return }
  match action {
    :add => @senses.push(ModelSense { id: add_sense("sip", "{@senses.size + @deleted.size}") })
    :delete(place) => {
      id = @id_at(place)
      is_used = @senses.any(sense => sense.id != id and sense.links.has(id))
      expect admin().delete("/senses/{id}").status() == if is_used { 409 } else { 204 }
      if not is_used { @deleted.push(@senses.remove(place % @senses.size).id) }
    }
    :merge(spare, kept) => @merge(spare % @senses.size, kept % @senses.size)
    :define(place, words) => {
      links = words.map(word => word.map(used => @id_at(used)))
      define(@id_at(place), links)
      @senses[place % @senses.size].links = links
    }
    :link_first_word(place, used) => {
      if @senses[place % @senses.size].links.is_empty() { return }
      word = admin().get("/senses/{@id_at(place)}/definition").int_at("words.0.id")
      meaning = used.map(at => @id_at(at))
      reply = if meaning is some(id) {
        link(admin(), word, id)
      } else {
        admin().delete("/words/{word}/link")
      }

      expect reply.status() == 204
      @senses[place % @senses.size].links[0] = meaning
    }
    :toggle(place, mark) => {
      edit sense = @senses[place % @senses.size]
      is_new = sense.marks.add(mark)
      if not is_new { sense.marks.retain(other => other != mark) }
      if mark is :known { sense.from_year = 1 }
      path = "/senses/{sense.id}/{mark.name}"
      body = if mark is :picture { sketch } else { "" }
      expect (if is_new { admin().put(path, body) } else { admin().delete(path) }).status() == 204
    }
    :mark_from_year(place, year) => {
      edit sense = @senses[place % @senses.size]
      _ = sense.marks.add(:known)
      sense.from_year = year
      mark_known(sense.id, from_year: year)
    }
  }
}

fn Model.merge(edit self, spare_at: Int, kept_at: Int) {
  (spare, kept_id) = (copy @senses[spare_at], @senses[kept_at].id)
  reply = merge(admin(), spare.id, kept_id)
  if spare_at == kept_at {
    expect reply.status() == 400
    return
  }

  if not spare.links.is_empty() and @senses[kept_at].links.has(spare.id) {
    expect_refusal(reply, :definition_uses_spare)
    for sense in @senses { expect links_of(sense.id) == sense.links }

    // Do as the message says.
    @act(:define(if spare_at < kept_at { Place(spare_at) } else { Place(kept_at) }, []))
    return @merge(spare_at, kept_at)
  }

  expect reply.status() == 200
  edit kept = @senses[kept_at]
  if kept.links.is_empty() { kept.links = spare.links }
  if spare.marks.has(:known) and (not kept.marks.has(:known) or spare.from_year < kept.from_year) {
    kept.from_year = spare.from_year
  }

  kept.marks.add_all(spare.marks)
  @deleted.push(@senses.remove(spare_at).id)
  for edit sense in @senses {
    sense.links = sense.links.map(id => if id == spare.id { some(kept_id) } else { id })
  }

  for sense in @senses {
    expect links_of(sense.id) == sense.links
    expect year_shown(sense.id)
      == if sense.marks.has(:known) { "{sense.from_year}" } else { "null" }
  }
}

fn Model.report(self, path: Str, parameter: Str? = none) -> Reply {
  var query = List<Text>()
  if parameter is some(text) { query.push(text) }
  if @year is some(year) { query.push("year={year}") }
  if @max_steps is some(most) { query.push("max_steps={most}") }
  admin().get(if query.is_empty() { "{path}" } else { "{path}?{query.join("&")}" })
}

fn Model.knows(self, sense: ModelSense) -> Bool {
  sense.marks.has(:known) and not (@year is some(year) and sense.from_year > year)
}

fn Model.is_given(self, sense: ModelSense) -> Bool { @knows(sense) or sense.marks.has(:picture) }

fn Model.definitions(self) -> List<List<Size?>> {
  ids = @senses.map(sense => sense.id)
  @senses.map(sense => sense.links.map(id => ids.find(try id)))
}

// The steps of each sense, once the senses with these ids are drawn too.
fn Model.steps(self, drawn: [Int] = []) -> List<Size?> {
  is_given = @senses.map(sense => @is_given(sense) or drawn.has(sense.id))
  samples.days_to_learn(@definitions(), is_given)
}

fn Model.stuck_count(self, drawn: [Int] = []) -> Int { @steps(drawn).count(steps => steps is none) }

fn Model.is_in_reach(self, steps: Size?) -> Bool {
  steps is some(count) and count <= (@max_steps else count)
}

fn Model.too_deep_count(self, drawn: [Int] = []) -> Int {
  @steps(drawn).count(steps => steps is not none and not @is_in_reach(steps))
}

fn Model.places(self) -> List<Size> { List.filled_by(@senses.size, place => Size(place)) }

fn Model.shown(self, places: [Size]) -> List<ShownSense> {
  places.map(place => {
    (sense, steps) = (@senses[place], @steps()[place])
    status = match steps {
      none => "stuck"
      some(0) => if @knows(sense) { "known" } else { "illustrated" }
      some(_) => if @is_in_reach(steps) { "explained" } else { "too_deep" }
    }

    ShownSense { id: sense.id, spelling: "sip", status, steps }
  })
}

fn Model.expect_circles(self, reply: Reply, groups: [List<Size>]) {
  expect reply.int_at("circles.size") == groups.size
  for at, group in groups {
    expect senses_in(reply, "circles.{at}.senses") == @shown(group)
    example = senses_in(reply, "circles.{at}.example").map(sense => sense.id)
    expect not example.is_empty()
    for step, id in example {
      next = example[(step + 1) % example.size]
      expect group.any(place => @senses[place].id == id and @senses[place].links.has(next))
    }
  }
}

fn Model.expect_whole_reports(self) {
  (places, steps) = (@places(), @steps())
  readable =
    places.filter(place => @is_in_reach(steps[place])).sorted_by(place => steps[place] else 0)
  overview = @report("/understanding")
  expect senses_in(overview, "senses") == @shown(places)
  expect overview.int_at("understandable") == readable.size + @too_deep_count()
  expect overview.int_at("too_deep") == @too_deep_count()
  expect overview.int_at("stuck") == @stuck_count()
  expect senses_in(@report("/reading-list"), "senses") == @shown(readable)

  unlimited = Model { ..copy self, max_steps: none }  // /circles doesn't take a limit.
  for include_broken in [false, true] {
    is_included = @senses.map(sense => include_broken or not @is_given(sense))
    groups = samples.circles_among(places, samples.leads_to(@definitions(), is_included))
    unlimited.expect_circles(@report("/circles", "include_broken={include_broken}"), groups)
  }
}

fn Model.chain(self, place: Size) -> List<Size> {
  steps = @steps()
  if steps[place] is none { return [] }
  if steps[place] == 0 { return [place] }
  hardest_first =
    @definitions()[place].filter_map(word => word).sorted_by(at => -(steps[at] else 0))
  [place] + @chain(hardest_first[0])
}

fn Model.expect_reports_on(self, goal: Size) {
  (definitions, steps) = (@definitions(), @steps())
  leads = samples.leads_to(definitions, @senses.map(sense => not @is_given(sense)))
  opened = @places()
    .filter(place => not @is_given(@senses[place]) and (place == goal or leads.has((goal, place))))

  stuck = opened.filter(place => steps[place] is none)
  why = @report("/senses/{@senses[goal].id}/understanding")
  expect [json.decode<ShownSense>(why.json_at("sense"))] == @shown([goal])
  expect senses_in(why, "undefined") == @shown(stuck.filter(at => definitions[at].is_empty()))
  expect senses_in(why, "with_unlinked_words")
    == @shown(stuck.filter(at => definitions[at].has(none)))
  @expect_circles(why, samples.circles_among(stuck, leads))
  expect senses_in(why, "chain") == @shown(@chain(goal))

  list = @report("/senses/{@senses[goal].id}/reading-list")
  if not @is_in_reach(steps[goal]) {
    expect_refusal(list, if steps[goal] is none { :stuck } else { :too_deep })
  } else {
    needed = @places().filter(at => at == goal or opened.any(user => definitions[user].has(at)))
    expect senses_in(list, "senses") == @shown(needed.sorted_by(at => steps[at] else 0))
  }
}

// How many other senses a picture brings into reach, once those in `drawn` have theirs.
fn Model.unlocked_by(self, id: Int, drawn: [Int] = []) -> Int {
  (before, after) = (@steps(drawn), @steps(copy drawn + [id]))
  @places()
    .count(at => @senses[at].id != id and @is_in_reach(after[at]) and not @is_in_reach(before[at]))
}

fn Model.expect_suggestions(self, skipped: Int) {
  reply = @report("/picture-suggestions", "skip={skipped}")
  var drawn = List<Int>(), total = 0
  for at in 0..reply.int_at("pictures.size") {
    (id, unlocks) = (reply.int_at("pictures.{at}.sense.id"), reply.int_at("pictures.{at}.unlocks"))
    expect unlocks == @unlocked_by(id, drawn)
    if @max_steps is none {
      expect unlocks == @stuck_count(drawn) - @stuck_count(copy drawn + [id]) - 1
    }

    drawn.push(id)
    total += unlocks
  }

  expect not drawn.has(skipped)
  expect counts_in(reply)
    == [@stuck_count(), @stuck_count(drawn), @too_deep_count(), @too_deep_count(drawn)]

  // No other sense was skipped, since none would do better alone.
  for sense in @senses {
    if sense.id != skipped { expect total >= @unlocked_by(sense.id) }
  }
}

fn Model.expect_reports(self) {
  @expect_whole_reports()
  for place, sense in @senses {
    @expect_reports_on(place)
    @expect_suggestions(sense.id)
  }

  for id in @deleted {
    expect admin().get("/senses/{id}/understanding").status() == 404
    expect admin().get("/senses/{id}/reading-list").status() == 404
    @expect_suggestions(id)
  }
}

// Six senses of one spelling, whose ids have gaps.
fn made_up_start(seed: u64) -> List<Action> {
  var rng = random.new(seed), actions = List.filled(8, Action.add)
  for _ in 0..2 { actions.push(:delete(rng.below(6))) }
  for place in 0..6 {
    actions.push(:define(place, List.filled_by(rng.below(3), _ => some(Place(rng.below(6))))))
    if rng.below(3) == 0 { actions.push(:toggle(place, Mark.all[rng.below(2)])) }
    if rng.below(6) == 0 { actions.push(:mark_from_year(place, 1 + rng.below(8))) }
  }

  actions
}

test "every report agrees with a plain model, before and after any edits" (
  seed: u64,
  edits: Actions,
  year: SchoolYear?,
  max_steps: FewSteps?,
) {
  set_time_limit(5m)
  with_server(() => {
    var model = Model {}
    for action in made_up_start(seed) { model.act(action) }
    model.expect_reports()
    for action in edits { model.act(action) }
    model.expect_reports()
    model.year = year
    model.max_steps = max_steps
    model.expect_reports()
  })
}

test "merging all of a dictionary's senses, a pair at a time, agrees with a plain model" (
  seed: u64,
) {
  set_time_limit(5m)
  with_server(() => {
    var model = Model {}, rng = random.new(~seed)
    for action in made_up_start(seed) { model.act(action) }
    for _ in 0..3 { model.act(:mark_from_year(rng.below(6), 1 + rng.below(8))) }
    while model.senses.size > 1 {
      model.act(:merge(rng.below(6), rng.below(6)))
      model.expect_whole_reports()
    }
  })
}

// ## Roles

fn set_up_people(name: Str) -> Customer {
  (reviewer, contributor) = (add_person(name, :reviewer), add_person("{name} jr", :contributor))
  id = post_sense(contributor, name).int_at("id")
  word = put_definition(contributor, id, [none, none, none, id], [name]).int_at("words.0.id")
  _ = link(contributor, word, id)
  expect merge(contributor, post_sense(contributor, name, "spare").int_at("id"), id).status() == 200
  for mark in Mark.all {
    marked = post_sense(contributor, name, mark.name).int_at("id")
    expect put_mark(marked, mark, name, mark.name) == 204
  }

  for list in ["/senses", "/unlinked-words", "/senses/{id}/uses"] {
    _ = contributor.get("{list}?after={contributor.get("{list}?limit=1").text_at("next")}")
  }

  Customer {
    people: [reviewer, contributor],
    staff: [admin()],
    staff_only: ["/accounts/*"],
    never_changes: [([contributor], "select * from sense where (is_known or picture is not null)")],
  }
}

// This finds each route by itself, including any that's added later.
test "each route keeps to its roles" {
  set_time_limit(5m)
  access_test.run(with_server, set_up_people, [:shared("/*")], read_rows: test_db.rows)
}
