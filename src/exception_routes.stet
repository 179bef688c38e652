// Listing, approving and canceling exceptions. exception_requests.stet adds them.
import error
import json { Json }
import server/http { Request, Response, SignedIn, Staff }
import server/verbs { Verbs }
import ./access
import ./exceptions { Exception, Stamp, Status }
import ./layers { Name }
import ./paging { PageSize, RecordQuery }
import ./state { State, database }

pub fn add_routes(edit router: http.Router<Text>) {
  router.read("GET /exceptions", list)
  router.read("GET /exceptions/:id", show)
  router.write("POST /exceptions/:id/approve", approve)
  router.write("POST /exceptions/:id/cancel", cancel)
}

pub data ExceptionView is Json {
  id: Text,
  host: Text,
  setting: Text,
  reason: Text,
  until: Moment,
  status: Status,
  requested: Stamp,
  approved: Stamp?,
  canceled: Stamp?,
}

pub fn view(state: State, id: Str, exception: Exception, now: Moment) -> ExceptionView {
  Exception { host, setting, reason, until, requested, approved, canceled } = exception
  ExceptionView {
    id,
    host,
    setting,
    reason,
    until,
    status: state.exception_status(id, exception, now),
    requested,
    approved,
    canceled,
  }
}

data ExceptionQuery is http.Query {
  host: Name?,
  status: Status?,
  from: Text = "",
  limit: PageSize = 50,
}

data ExceptionPage is Json { exceptions: List<ExceptionView>, next: Text? }

fn list(caller: SignedIn<Text>, request: Request, query: ExceptionQuery) -> ExceptionPage {
  now = Clock.now()
  records = RecordQuery { host: query.host, from: query.from, limit: query.limit }
  database.read(request, state => {
    begin = access.actor(state, caller).records_begin(state, query.host)
    page = records.newest_first(state.exceptions, it => it.host, begin, (id, exception) => {
      shown = view(state, id, exception, now)
      if query.status is some(status) and status != shown.status { none } else { some(shown) }
    })

    ExceptionPage { exceptions: page.items, next: page.next }
  })
}

fn show(caller: SignedIn<Text>, request: Request, id: Str) -> ExceptionView {
  now = Clock.now()
  database.read(
    request,
    state => view(state, id, access.actor(state, caller).exception(state, id), now),
  )
}

fn approve(admin: Staff<Text>, request: Request, id: Str) -> Response {
  database.write(request, admin, (state, tx) => {
    var exception = error.found(state.exceptions.get(id))
    _ = access.writer(state, tx).host(state, exception.host, :look_after)
    if state.exception_status(id, exception, tx.now) is not :pending {
      fail error.conflict("Only a pending exception can be approved.", code: "not_pending")
    }

    exception.approved = Stamp { by: tx.user_id, at: tx.now }
    state.exceptions.put(id, exception)
    state.forget_correction(exception.host, exception.setting)
    http.json_of(200, view(state, id, exception, tx.now))
  })
}

fn cancel(caller: SignedIn<Text>, request: Request, id: Str) -> Response {
  database.write(request, caller, (state, tx) => {
    actor = access.writer(state, tx)
    var exception = actor.exception(state, id)
    _ = actor.host(state, exception.host, :look_after)
    if not state.exception_status(id, exception, tx.now).is_open() {
      fail error.conflict("That exception is already over.", code: "already_over")
    }

    exception.canceled = actor.stamp(tx.now)
    state.exceptions.put(id, exception)
    http.json_of(200, view(state, id, exception, tx.now))
  })
}
