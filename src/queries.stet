// Refuses a name in a query that its route doesn't take. The library would ignore it, and so a
// misspelt `year` would get another class's report.
import error
import url
import server/http
import ./access { Login }

// The names that each route's handler reads, by GET or by HEAD. `/circles` takes `max_steps` and
// ignores it, so that one query can serve for all of a class's reports.
table names_taken(writes: Bool, pattern: Str) -> List<Str> {
  false | "/accounts"                 => ["limit", "after"]
  false | "/senses"                   => ["limit", "after", "spelling"]
  false | "/senses/:id/uses"          => ["limit", "after"]
  false | "/unlinked-words"           => ["limit", "after"]
  false | "/understanding"            => ["year", "max_steps"]
  false | "/senses/:id/understanding" => ["year", "max_steps"]
  false | "/reading-list"             => ["year", "max_steps"]
  false | "/senses/:id/reading-list"  => ["year", "max_steps"]
  false | "/circles"                  => ["year", "max_steps", "include_broken"]
  false | "/picture-suggestions"      => ["year", "max_steps", "limit", "skip"]
  _     | _                           => []
}

// The library's usual order of refusals, with this one after the caller's. A health check doesn't
// come here.
pub data KnownNamesOnly {}

pub KnownNamesOnly is http.Order<Login> {
  fn answer(
    self,
    edit arrived: http.Arrived<Login>,
    steps: http.OrderSteps<Login>,
  ) -> http.Response {
    arrived.require_path()
    route = arrived.require_route()
    arrived.require_caller()
    taken = names_taken(route.writes, arrived.pattern(route))
    require_known_names(arrived.request().target(), taken)
    arrived.run(steps, route)
  }
}

fn require_known_names(target: Str, taken: [Str]) {
  (_, query) = target.cut('?')
  for param in url.parse_query(query else "") {
    if not taken.has(param.name) {
      refusal =
        error.bad_request("This route doesn't take that name in its query.", code: "unknown_name")
      fail error.with_field(refusal, param.name)
    }
  }
}
