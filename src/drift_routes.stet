// Agents' check-ins.
import server/http { Request, Response, SignedIn }
import server/rules
import server/verbs { Verbs }
import ./access
import ./check_in { CheckIn, Report }
import ./layers { Name }
import ./state { database }

pub fn add_routes(edit router: http.Router<Text>) {
  // This has room for a report on the largest layers that one host can have.
  router.with(http.Options { max_body: 8 << 20, cpu: 2s }, group => {
    group.write("POST /hosts/:name/check-ins", take_report)
  })
}

fn take_report(caller: SignedIn<Text>, request: Request, name: Name, report: Report) -> Response {
  // A stored response could repeat a correction that should no longer be made.
  database.write(request, rules.caller(caller).ignore_idempotency_key(), (state, tx) => {
    host = access.actor(state, caller).host(state, name, :check_in)
    answer =
      check_in.run(edit state, host, CheckIn { id: tx.new_id(), host: name, report, at: tx.now })
    http.json_of(200, answer)
  })
}
