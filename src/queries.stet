// Refuses a query name that its route doesn't take. The library would ignore it, and a misspelled
// `based_on` or filter would then look as if it had worked.
import error
import url
import server/http

// These are the fields of each handler's `http.Query`. A route that isn't listed takes none.
fn names_taken(method: Str, pattern: Str) -> List<Text> {
  match pattern {
    "/layers/company" | "/layers/:rank/:name" if method is "PUT" | "DELETE" => ["based_on"]
    "/layers/company" | "/layers/:rank/:name" => ["version"]
    "/layers/company/restore" | "/layers/:rank/:name/restore" => ["based_on"]
    // A preview ignores `based_on`, so that it can be sent with the query of the write.
    "/layers/company/preview" | "/layers/:rank/:name/preview" => ["from", "limit", "based_on"]
    "/layers/company/versions" | "/layers/:rank/:name/versions" => ["from", "limit"]
    "/layers" | "/hosts" | "/conflicts" | "/keys" if method != "POST" => ["from", "limit"]
    "/contests" | "/contests/released" => ["from", "limit", "host"]
    "/differences" | "/differences/ended" => ["from", "limit", "host"]
    "/exceptions" if method != "POST" => ["from", "limit", "host", "status"]
    else => []
  }
}

// The usual order of refusals, with this one just after those for who is calling. The library
// answers /healthz without it.
pub data KnownNamesOnly {}

pub KnownNamesOnly is http.Order<Text> {
  fn answer(self, edit arrived: http.Arrived<Text>, steps: http.OrderSteps<Text>) -> http.Response {
    arrived.require_path()
    route = arrived.require_route()
    taken = names_taken(route.method, arrived.pattern(route))
    (_, query) = arrived.request().target().cut('?')
    if url.parse_query(query else "").first_where(one => not taken.has(one.name)) is some(unknown) {
      arrived.require_caller()
      reason = error.bad_request("this route has no such query name", code: "unknown_name")
      fail error.with_field(reason, unknown.name)
    }

    arrived.run(steps, route)
  }
}
