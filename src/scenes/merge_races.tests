// Merging aus into haus, while others write or the database fails.
import keys
import sql
import tasks
import server/db { Schema }
import server/scenarios { Reply, wait }
import /src/database
import /src/main { with_saved, with_server }
import ./helpers {
  add_person, add_sense, add_village, admin, aus, define, fake_keys, haus, hold_lock, label, link,
  links_of, mark_known, merge, ples, put_definition, saved_rows, senses_at, taun, waiting_for_rows,
  words_of,
}

with scenarios, Keys, keys.KeyChecks = fake_keys()

// Each sense, with a * if it's marked, and the senses that its words are linked to.
fn outline() -> Text {
  senses = senses_at("/understanding", "senses")
  spellings = Map.of(senses, sense => (sense.id, copy sense.spelling))
  entries = senses.map(sense => {
    words = links_of(sense.id).map(link => if link is some(id) { spellings[id] } else { "?" })
    "{sense.spelling}{if sense.steps == 0 { "*" } else { "" }}({words.join(" ")})"
  })

  entries.join(" ")
}

// ## Another write

const village_merged: Str = "haus(taun) ples(haus taun) taun()"

// The ids of the words that rivals link.
const aus_in_ples = 2
const taun_in_ples = 3
const unlinked_in_haus = 5  // Only one rival starts with this.

// What someone else may do while a contributor merges aus into haus.
type Rival =
  | link_to_spare
  | link_away
  | unlink
  | use_spare
  | define_kept
  | define_spare
  | mark_spare
  | delete_kept
  | merge_back
  | merge_spare_elsewhere
  | merge_kept_away
  | merge_into_spare

  // After any of these, haus uses aus, and aus has a definition that the merge would throw away.
  | define_kept_with_spare
  | link_kept_to_spare
  | define_used_spare
  | merge_user_into_kept
  | merge_used_into_spare

// Adds the village, and any definitions that this rival starts from.
fn Rival.set_up(self) {
  add_village()
  expect words_of(ples).map(word => word.id) == [aus_in_ples, taun_in_ples]
  match self {
    :link_kept_to_spare => {
      define(haus, [taun, none])
      expect words_of(haus)[1].id == unlinked_in_haus
    }
    :define_used_spare => {
      define(haus, [aus])
      define(aus, [])
    }
    :merge_used_into_spare => define(haus, [ples])
    else => {}
  }
}

fn Rival.send(self) -> Reply {
  match self {
    :link_to_spare => link(admin(), taun_in_ples, aus)
    :link_away => link(admin(), aus_in_ples, taun)
    :unlink => admin().delete("/words/{aus_in_ples}/link")
    :use_spare => put_definition(admin(), taun, [aus])
    :define_kept => put_definition(admin(), haus, [ples])
    :define_spare => put_definition(admin(), aus, [ples])
    :mark_spare => admin().put("/senses/{aus}/known", "")
    :delete_kept => admin().delete("/senses/{haus}")
    :merge_back => merge(admin(), haus, aus)
    :merge_spare_elsewhere => merge(admin(), aus, taun)
    :merge_kept_away => merge(admin(), haus, taun)
    :merge_into_spare => merge(admin(), taun, aus)
    :define_kept_with_spare => put_definition(admin(), haus, [aus])
    :link_kept_to_spare => link(admin(), unlinked_in_haus, aus)
    :define_used_spare => put_definition(admin(), aus, [taun])
    :merge_user_into_kept => merge(admin(), ples, haus)
    :merge_used_into_spare => merge(admin(), ples, aus)
  }
}

// The merge's status, the rival's, and the outline afterward.
type Outcome = (Int, Int, Str)

table if_first(rival: Rival) -> Outcome {
  :link_to_spare                  => (200, 204, "haus(taun) ples(haus haus) taun()")
  :link_away                      => (200, 204, "haus(taun) ples(taun taun) taun()")
  :unlink                         => (200, 204, "haus(taun) ples(? taun) taun()")
  :use_spare                      => (200, 200, "haus(taun) ples(haus taun) taun(haus)")
  :define_kept or :define_spare   => (200, 200, "haus(ples) ples(haus taun) taun()")
  :mark_spare                     => (403, 204, "haus() aus*(taun) ples(aus taun) taun()")
  :delete_kept                    => (400, 204, "aus(taun) ples(aus taun) taun()")
  :merge_back or :merge_kept_away => (400, 200, "aus(taun) ples(aus taun) taun()")
  :merge_spare_elsewhere          => (404, 200, "haus() ples(taun taun) taun(taun)")
  :merge_into_spare               => (200, 200, "haus(haus) ples(haus haus)")
  :define_kept_with_spare         => (409, 200, "haus(aus) aus(taun) ples(aus taun) taun()")
  :link_kept_to_spare             => (409, 204, "haus(taun aus) aus(taun) ples(aus taun) taun()")
  :define_used_spare              => (409, 200, "haus(aus) aus(taun) ples(aus taun) taun()")
  :merge_user_into_kept           => (409, 200, "haus(aus taun) aus(taun) taun()")
  :merge_used_into_spare          => (409, 200, "haus(aus) aus(taun) taun()")
}

table if_second(rival: Rival) -> Outcome {
  :link_away or :unlink or :define_kept => if_first(rival)
  :link_to_spare or :use_spare or :merge_back or :merge_into_spare => (200, 400, village_merged)
  :define_spare or :mark_spare or :merge_spare_elsewhere => (200, 404, village_merged)
  :delete_kept                          => (200, 409, village_merged)
  :merge_kept_away                      => (200, 200, "ples(taun taun) taun(taun)")
  :define_kept_with_spare               => (200, 400, village_merged)
  :link_kept_to_spare                   => (200, 400, "haus(taun ?) ples(haus taun) taun()")
  :define_used_spare                    => (200, 404, "haus(haus) ples(haus taun) taun()")
  :merge_user_into_kept                 => (200, 200, "haus(taun) taun()")
  :merge_used_into_spare                => (200, 400, "haus(ples) ples(haus taun) taun()")
}

fn expect_one_after_the_other(rival: Rival, merge_status: Int, rival_status: Int) {
  after = outline()
  expect [if_first(rival), if_second(rival)].has((merge_status, rival_status, after[..]))
}

test "a merge and another write end as if one had come first, in whatever order they run" {
  set_time_limit(5m)
  rival = each(Rival.all)
  with_server(() => {
    ann = add_person("ann", :contributor)
    rival.set_up()
    statuses = simulate(only: [], () => tasks.map_index(2, person => {
      if person == 0 { merge(ann, aus, haus).status() } else { rival.send().status() }
    }))

    expect_one_after_the_other(rival, statuses[0], statuses[1])
  })
}

type MergeStage = moving_links | deleting_spare

// Keeps a merge of aus from getting past this stage, for 1.5 s.
fn hold_merge_at(stage: MergeStage) -> MonotonicTime {
  match stage {
    :moving_links => hold_lock("select id from word where id = {aus_in_ples} for share", 1500ms)
    :deleting_spare => hold_lock("select id from sense where id = {aus} for key share", 1500ms)
  }
}

test "a write that comes in the middle of a merge ends as if it had come before or after" {
  set_time_limit(5m)
  (rival, stage) = (each(Rival.all), each(MergeStage.all))
  with_server(() => {
    ann = add_person("ann", :contributor)
    rival.set_up()
    before = outline()
    (_, merge_status, rival_status) = tasks.all(
      () => hold_merge_at(stage),
      () => {
        wait(500ms)
        merge(ann, aus, haus).status()
      },
      () => {
        wait(1s)
        expect waiting_for_rows() == 1 and outline() == before
        rival.send().status()
      },
    )

    expect_one_after_the_other(rival, merge_status, rival_status)
  })
}

// ## A correction of the kept label

// What a merge gives to the kept sense. With nothing, it has no need to write to that sense at all.
type Gift = nothing | mark | uses | definition

// Adds haus and aus, with the ids that they have in the village.
fn add_spare_with(gift: Gift) {
  expect (add_sense("haus"), add_sense("aus")) == (haus, aus)
  match gift {
    :nothing => {}
    :mark => mark_known(aus)
    :uses => define(add_sense("ples"), [aus])
    :definition => define(aus, [none])
  }
}

// Relabels haus, and returns whether aus was still there after that was saved.
fn relabel_before_merge() -> Bool {
  expect admin().put("/senses/{haus}", label("palamen")).status() == 204
  admin().get("/senses/{aus}").status() == 200
}

test "a merge never goes into a new label, in whatever order it and a correction run" {
  set_time_limit(5m)
  (gift, head_start) = (each(Gift.all), each(0ms, 50ms))
  with_server(() => {
    add_spare_with(gift)
    (reply, was_first) = simulate(
      only: [],
      () => tasks.all(() => {
        wait(head_start)
        merge(admin(), aus, haus, `"spelling": "haus"`)
      }, relabel_before_merge),
    )

    expect reply.status() == if was_first { 409 } else { 200 }
  })
}

test "a merge never goes into a label that's corrected between its check and its last write" {
  gift = each(Gift.all)
  with_server(() => {
    add_spare_with(gift)
    (_, reply, was_first) = tasks.all(
      () => hold_merge_at(:deleting_spare),
      () => {
        wait(500ms)
        merge(admin(), aus, haus, `"spelling": "haus"`)
      },
      () => {
        wait(1s)
        expect waiting_for_rows() == 1
        relabel_before_merge()
      },
    )

    expect reply.status() == if was_first { 409 } else { 200 }
  })
}

// ## Failures

test "a merge saves nothing if the database refuses its last write" {
  pin_spare: Sql = """
    insert into sense (spelling, spelling_key, hint, hint_key) values ('aus', 'aus', '', '');
    create table pin (sense_id bigint references sense);
    insert into pin values (1)
    """

  with_saved(database.Migrations.steps, [pin_spare], () => {
    (spare, house, village) = (1, add_sense("haus"), add_sense("ples"))
    define(spare, [village])
    define(village, [spare])
    mark_known(spare)
    before = saved_rows()
    expect merge(admin(), spare, house).status() == 409 and saved_rows() == before
  })
}

test "whatever fails, a merge is saved whole or not at all, and a retry gets its reply" {
  set_time_limit(5m)
  with_server(() => {
    add_village()
    mark_known(aus)
    ruth = add_person("ruth", :reviewer).with_header("idempotency-key", "k")
    (before, merged) = (outline(), "haus*(taun) ples(haus taun) taun()")
    reply = simulate(() => merge(ruth, aus, haus))
    after = outline()
    expect after == merged or (after == before and reply.end is not :status(200))

    expect merge(ruth, aus, haus).text_at("spelling") == "haus" and outline() == merged
  })
}
