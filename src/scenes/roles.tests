// Who may call each route.
import keys
import server/access_test { Customer }
import server/scenarios
import server/test_db
import /src/main { with_server }
import ./helpers {
  Mark, add_person, admin, fake_keys, link, merge, post_sense, put_definition, put_mark,
}

with scenarios, Keys, keys.KeyChecks = fake_keys()

fn set_up_people(name: Str) -> Customer {
  (reviewer, contributor) = (add_person(name, :reviewer), add_person("{name} jr", :contributor))
  id = post_sense(contributor, name).int_at("id")
  word = put_definition(contributor, id, [none, none, none, id], [name]).int_at("words.0.id")
  _ = link(contributor, word, id)
  expect merge(contributor, post_sense(contributor, name, "spare").int_at("id"), id).status() == 200
  for mark in Mark.all {
    marked = post_sense(contributor, name, mark.name).int_at("id")
    expect put_mark(marked, mark, name, mark.name) == 204
  }

  for list in ["/senses", "/unlinked-words", "/senses/{id}/uses"] {
    _ = contributor.get("{list}?after={contributor.get("{list}?limit=1").text_at("next")}")
  }

  Customer {
    people: [reviewer, contributor],
    staff: [admin()],
    staff_only: ["/accounts/*"],
    never_changes: [([contributor], "select * from sense where (is_known or picture is not null)")],
  }
}

// This finds each route by itself, including any that's added later.
test "each route keeps to its roles" {
  set_time_limit(5m)
  access_test.run(with_server, set_up_people, [:shared("/*")], read_rows: test_db.rows)
}
