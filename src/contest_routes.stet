// Listing contested values, and releasing one that a person has looked into.
import error
import json { Json }
import server/http { Request, Response, SignedIn }
import server/verbs { Verbs }
import ./access
import ./allowance { TooMany }
import ./drift { PastContest, Reversal }
import ./exceptions { Remark, Stamp }
import ./layers { Name, SettingName }
import ./paging { RecordQuery }
import ./state { State, WatchRow, database }

pub fn add_routes(edit router: http.Router<Text>) {
  router.read("GET /contests", list_open)
  router.read("GET /contests/released", list_released)
  router.write("POST /contests/release", release)
}

data ContestView is Json {
  host: Text,
  setting: Text,
  contested_at: Moment,
  reversals: List<Reversal>,
  released: Stamp? = none,
  note: Text? = none,
}

data ContestPage is Json { contests: List<ContestView>, next: Text? }

fn open_view(state: State, key: (Text, Text), watch: WatchRow) -> ContestView? {
  ContestView {
    host: key.0,
    setting: key.1,
    contested_at: try watch.contested_at,
    reversals: state.reversals_of(key.0, key.1),
  }
}

fn past_view(past: PastContest) -> ContestView {
  PastContest { host, setting, contested_at, reversals, released, note } = past
  ContestView { host, setting, contested_at, reversals, released, note }
}

fn list_open(caller: SignedIn<Text>, request: Request, query: RecordQuery) -> ContestPage {
  database.read(request, state => {
    access.actor(state, caller).check_sees_open_records(state, query.host)
    var rows = state.watches.all_by(it => it.contested)
    if query.host is some(host) { rows = rows.under(host) }
    page = rows.page(query.from, query.limit, (key, watch) => open_view(state, key, watch))
    ContestPage { contests: page.items, next: page.next }
  })
}

fn list_released(caller: SignedIn<Text>, request: Request, query: RecordQuery) -> ContestPage {
  database.read(request, state => {
    begin = access.actor(state, caller).records_begin(state, query.host)
    page =
      query.newest_first(state.past_contests, it => it.host, begin, (_, past) => past_view(past))
    ContestPage { contests: page.items, next: page.next }
  })
}

data Release is Json { host: Name, setting: SettingName, note: Remark }

fn release(caller: SignedIn<Text>, request: Request, given: Release) -> Response {
  database.write(request, caller, (state, tx) => {
    actor = access.writer(state, tx)
    _ = actor.host(state, given.host, :look_after)
    Release { host, setting, note } = given
    stamp = actor.stamp(tx.now)
    record = state.release(
      tx.new_id(),
      host,
      setting,
      stamp,
      note,
      Clock.monotonic(),
    ) catch TooMany(refusal) {
      reason = error.new(429, "This host has had too many releases.", code: "too_many_releases")
      fail error.with_retry_after(reason, refusal.wait)
    }

    past = record else fail error.conflict("That setting isn't contested.", code: "not_contested")
    http.json_of(200, past_view(past))
  })
}
