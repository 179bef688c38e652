// Requesting, approving and canceling exceptions.
import error
import json { Json }
import server/http { Request, Response, SignedIn, Staff }
import server/rate
import server/saved_state { Tx }
import server/verbs { Verbs }
import ./access { Actor }
import ./exceptions { Exception, Remark, Stamp, Status }
import ./layers { Name, SettingName }
import ./paging { PageSize }
import ./state { State, database }

pub fn add_routes(edit router: http.Router<Text>) {
  router.read("GET /exceptions", list)
  router.read("GET /exceptions/:id", show)
  router.write("POST /exceptions", request_exception)
  router.write("POST /exceptions/:id/approve", approve)
  router.write("POST /exceptions/:id/cancel", cancel)
}

data ExceptionView is Json {
  id: Text,
  host: Text,
  setting: Text,
  reason: Text,
  until: Moment,
  status: Status,
  requested: Stamp,
  approved: Stamp?,
  canceled: Stamp?,
}

fn view(state: State, id: Str, exception: Exception, now: Moment) -> ExceptionView {
  Exception { host, setting, reason, until, requested, approved, canceled } = exception
  ExceptionView {
    id,
    host,
    setting,
    reason,
    until,
    status: state.exception_status(id, exception, now),
    requested,
    approved,
    canceled,
  }
}

data Wanted is http.Query { host: Name?, status: Status?, from: Text = "", limit: PageSize = 50 }
data ExceptionPage is Json { exceptions: List<ExceptionView>, next: Text? }

fn Wanted.pick(self, take shown: ExceptionView) -> ExceptionView? {
  if @status is some(status) and status != shown.status { return none }
  shown
}

fn list(caller: SignedIn<Text>, request: Request, wanted: Wanted) -> ExceptionPage {
  now = Clock.now()
  database.read(request, state => {
    begin = access.actor(state, caller).records_begin(state, wanted.host)
    page = if wanted.host is some(host) {
      rows = state.exceptions.all_with_key(it => it.host, host).after(begin).reversed()
      rows.page(wanted.from, wanted.limit, (id, row) => wanted.pick(view(state, id, row, now)))
    } else {
      rows = state.exceptions.all().reversed()
      rows.page(wanted.from, wanted.limit, (id, row) => wanted.pick(view(state, id, row, now)))
    }

    ExceptionPage { exceptions: page.items, next: page.next }
  })
}

fn show(caller: SignedIn<Text>, request: Request, id: Str) -> ExceptionView {
  now = Clock.now()
  database.read(
    request,
    state => view(state, id, access.actor(state, caller).exception(state, id), now),
  )
}

data NewException is Json {
  host: Name?,
  role: Name?,
  setting: SettingName,
  reason: Remark,
  until: Moment,
}

fn NewException.check_until(self, now: Moment) {
  error.check(@until > now, "`until` has to be in the future.", code: "already_over")
  if @until - now > exceptions.longest {
    fail error.bad_request("`until` has to be within 366 days.", code: "too_long")
  }
}

fn NewException.for_host(self, host: Str, requested: Stamp) -> Exception {
  Exception { host, setting: @setting, reason: @reason, until: @until, requested }
}

// Exceptions are kept for good, so this limits how fast one caller can add them.
const max_per_day = 5000
const request_rate = rate.Rate { name: "exceptions", n: max_per_day, per: 24h, burst: max_per_day }

// Retiring a host cancels all of its open exceptions in one change.
const max_open_per_host = 2000

fn is_full(state: State, host: Str, now: Moment) -> Bool {
  state.unended_count(host, now) >= max_open_per_host
}

fn request_exception(caller: SignedIn<Text>, request: Request, new: NewException) -> Response {
  match (new.host, new.role) {
    (some(host), none) => request_for_host(caller, request, host, new)
    (none, some(role)) => request_for_role(caller, request, role, new)
    else => fail error.bad_request("Give either `host` or `role`.")
  }
}

fn request_for_host(
  caller: SignedIn<Text>,
  request: Request,
  host: Str,
  new: NewException,
) -> Response {
  rate.enforce(request_rate, caller.id)
  database.write(request, caller, (state, tx) => {
    actor = access.writer(state, tx)
    _ = actor.host(state, host, :look_after)
    new.check_until(tx.now)
    if is_full(state, host, tx.now) {
      fail error.conflict("That host has too many open exceptions.", code: "too_many_open")
    }

    exception = new.for_host(host, actor.stamp(tx.now))
    id = tx.new_id()
    state.exceptions.insert(id, exception)
    http.json_of(201, view(state, id, exception, tx.now))
  })
}

data Added is Json { id: Text, host: Text }
data AddedList is Json { exceptions: List<Added> }
data FullHost { name: Text }

// Adds a pending exception for each host that has the role and that the actor looks after.
fn add_for_role(
  edit state: State,
  edit tx: Tx,
  actor: Actor,
  role: Str,
  new: NewException,
) -> List<Added> {
  hosts = actor.hosts_with_role(state, role)
  if hosts.is_empty() { fail error.not_found() }
  new.check_until(tx.now)
  if hosts.size > max_per_day {
    fail error.conflict("More than {max_per_day} hosts have that role.", code: "too_many_hosts")
  }

  if hosts.first_where(host => is_full(state, host, tx.now)) is some(name) {
    fail FullHost { name }
  }

  var added = List<Added>()
  for host in hosts {
    id = tx.new_id()
    state.exceptions.insert(id, new.for_host(host, actor.stamp(tx.now)))
    added.push(Added { id, host })
  }

  added
}

// An Error's message can't have a host's name, so this writes what `http.coded_errors` would.
fn FullHost.refusal(self) -> Response {
  message = "The host {@name} has too many open exceptions."
  http.json(409, json.object().put("error", "too_many_open").put("message", message).finish())
}

fn request_for_role(
  caller: SignedIn<Text>,
  request: Request,
  role: Str,
  new: NewException,
) -> Response {
  rate.enforce(request_rate, caller.id)
  database.write(request, caller, (state, tx) => {
    actor = access.writer(state, tx)
    added = add_for_role(edit state, edit tx, actor, role, new) catch FullHost(full) {
      return full.refusal()
    }

    http.json_of(201, AddedList { exceptions: added })
  })
}

fn approve(admin: Staff<Text>, request: Request, id: Str) -> Response {
  database.write(request, admin, (state, tx) => {
    var exception = error.found(state.exceptions.get(id))
    _ = access.writer(state, tx).host(state, exception.host, :look_after)
    if state.exception_status(id, exception, tx.now) is not :pending {
      fail error.conflict("Only a pending exception can be approved.", code: "not_pending")
    }

    exception.approved = Stamp { by: tx.user_id, at: tx.now }
    state.exceptions.put(id, exception)
    state.forget_correction(exception.host, exception.setting)
    http.json_of(200, view(state, id, exception, tx.now))
  })
}

fn cancel(caller: SignedIn<Text>, request: Request, id: Str) -> Response {
  database.write(request, caller, (state, tx) => {
    actor = access.writer(state, tx)
    var exception = actor.exception(state, id)
    _ = actor.host(state, exception.host, :look_after)
    if not state.exception_status(id, exception, tx.now).is_open() {
      fail error.conflict("That exception is already over.", code: "already_over")
    }

    exception.canceled = actor.stamp(tx.now)
    state.exceptions.put(id, exception)
    http.json_of(200, view(state, id, exception, tx.now))
  })
}
