// Agents' check-ins, and the differences that they show.
import error
import json { Json }
import server/http { Request, Response, SignedIn }
import server/rate
import server/rules
import server/verbs { Verbs }
import ./access
import ./allowance { TooMany }
import ./check_in { CheckIn }
import ./differences { Difference, Ending, PastDifference, Sighting }
import ./layers { Name, Value }
import ./paging { RecordQuery }
import ./state { database }

pub fn add_routes(edit router: http.Router<Text>) {
  router.read("GET /differences", list_open)
  router.read("GET /differences/ended", list_ended)

  // This has room for a report on the largest layers that one host can have, and for copies of
  // its differences' sources, which can come to 50 MB.
  router.with(http.Options { max_body: 8 << 20, cpu: 10s, memory: 768 << 20 }, group => {
    group.write("POST /hosts/:name/check-ins", take_report)
  })
}

// A setting that's left out of `actual`, or is null, is one that the host doesn't have. `applied`
// has the ids of the corrections that the agent has made since it last had an answer.
data Report is Json { actual: Map<Text, json.RawJson>, applied: List<Text> = [] }

// A host can have a value that no layer could hold, such as a fraction. That's read as its text.
fn Report.values(self) -> Map<Text, Value?> {
  var values = Map<Text, Value?>()
  for setting, sent in @actual {
    values[setting] = json.try_decode<Value?>(sent.text()) else some(:text(sent.text()))
  }

  values
}

// Each check-in rewrites the host's open differences, so this slows a runaway agent down.
const check_in_rate = rate.Rate { name: "check_ins", n: 1200, per: 1h, burst: 300 }

fn take_report(caller: SignedIn<Text>, request: Request, name: Name, report: Report) -> Response {
  rate.enforce(check_in_rate, caller.id)

  (actual, applied) = (report.values(), Set.of(report.applied))

  // A stored response could repeat a correction that should no longer be made.
  database.write(request, rules.caller(caller).ignore_idempotency_key(), (state, tx) => {
    host = access.writer(state, tx).host(state, name, :check_in)
    answer = check_in.run(edit state, host, CheckIn {
      id: tx.new_id(),
      host: name,
      actual,
      applied,
      at: tx.now,
      steady_at: Clock.monotonic(),
    }) catch TooMany(refusal) {
      reason =
        error.new(429, "This host has begun too many differences.", code: "too_many_differences")
      fail error.with_retry_after(reason, refusal.wait)
    }

    http.json_of(200, answer)
  })
}

data DifferenceView is Json {
  id: Text,
  host: Text,
  setting: Text,
  seconds: Int,
  first: Sighting,
  last: Sighting,
  was_excepted: Bool,
  was_contested: Bool,
  ending: Ending? = none,
  ended_at: Moment? = none,
}

data DifferencePage is Json { differences: List<DifferenceView>, next: Text? }

fn view(host: Str, setting: Str, difference: Difference, end: Moment) -> DifferenceView {
  Difference { id, first, last, was_excepted, was_contested } = difference
  seconds = difference.seconds_until(end)
  DifferenceView { id, host, setting, seconds, first, last, was_excepted, was_contested }
}

fn ended_view(past: PastDifference) -> DifferenceView {
  lasted = view(past.host, past.setting, past.difference, past.ended_at)
  DifferenceView { ..lasted, ending: past.ending, ended_at: past.ended_at }
}

fn list_open(caller: SignedIn<Text>, request: Request, query: RecordQuery) -> DifferencePage {
  now = Clock.now()
  database.read(request, state => {
    access.actor(state, caller).check_sees_open_records(state, query.host)
    var rows = state.differences.all()
    if query.host is some(host) { rows = rows.under(host) }
    page = rows.page(query.from, query.limit, (key, open) => view(key.0, key.1, open, now))
    DifferencePage { differences: page.items, next: page.next }
  })
}

// Those that began last come first.
fn list_ended(caller: SignedIn<Text>, request: Request, query: RecordQuery) -> DifferencePage {
  database.read(request, state => {
    begin = access.actor(state, caller).records_begin(state, query.host)
    page = query.newest_first(
      state.past_differences,
      it => it.host,
      begin,
      (_, past) => ended_view(past),
    )
    DifferencePage { differences: page.items, next: page.next }
  })
}
