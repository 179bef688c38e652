// Requesting, approving and canceling exceptions.
import error
import json { Json }
import server/http { Request, Response, SignedIn, Staff }
import server/rate
import server/saved_state { Tx }
import server/slots
import server/verbs { Verbs }
import ./access { Actor }
import ./exceptions { Exception, Remark, Stamp, Status }
import ./layers { Name, SettingName }
import ./paging { PageSize, RecordQuery }
import ./state { State, database }

pub fn add_routes(edit router: http.Router<Text>) {
  router.read("GET /exceptions", list)
  router.read("GET /exceptions/:id", show)
  router.write("POST /exceptions", request_exception)
  router.write("POST /exceptions/:id/approve", approve)
  router.write("POST /exceptions/:id/cancel", cancel)
}

data ExceptionView is Json {
  id: Text,
  host: Text,
  setting: Text,
  reason: Text,
  until: Moment,
  status: Status,
  requested: Stamp,
  approved: Stamp?,
  canceled: Stamp?,
}

fn view(state: State, id: Str, exception: Exception, now: Moment) -> ExceptionView {
  Exception { host, setting, reason, until, requested, approved, canceled } = exception
  ExceptionView {
    id,
    host,
    setting,
    reason,
    until,
    status: state.exception_status(id, exception, now),
    requested,
    approved,
    canceled,
  }
}

data ExceptionQuery is http.Query {
  host: Name?,
  status: Status?,
  from: Text = "",
  limit: PageSize = 50,
}

data ExceptionPage is Json { exceptions: List<ExceptionView>, next: Text? }

fn list(caller: SignedIn<Text>, request: Request, query: ExceptionQuery) -> ExceptionPage {
  now = Clock.now()
  records = RecordQuery { host: query.host, from: query.from, limit: query.limit }
  database.read(request, state => {
    begin = access.actor(state, caller).records_begin(state, query.host)
    page = records.newest_first(state.exceptions, it => it.host, begin, (id, exception) => {
      shown = view(state, id, exception, now)
      if query.status is some(status) and status != shown.status { none } else { some(shown) }
    })

    ExceptionPage { exceptions: page.items, next: page.next }
  })
}

fn show(caller: SignedIn<Text>, request: Request, id: Str) -> ExceptionView {
  now = Clock.now()
  database.read(
    request,
    state => view(state, id, access.actor(state, caller).exception(state, id), now),
  )
}

data NewException is Json {
  host: Name?,
  role: Name?,
  setting: SettingName,
  reason: Remark,
  until: Moment,
}

fn NewException.check_until(self, now: Moment) {
  error.check(@until > now, "`until` has to be in the future.", code: "already_over")
  if @until - now > exceptions.longest {
    fail error.bad_request("`until` has to be within 366 days.", code: "too_long")
  }
}

fn NewException.for_host(self, host: Str, requested: Stamp) -> Exception {
  Exception { host, setting: @setting, reason: @reason, until: @until, requested }
}

// Exceptions are kept for good, so this limits how fast one caller can add them.
const max_per_day = 5000
const request_rate = rate.Rate { name: "exceptions", n: max_per_day, per: 24h, burst: max_per_day }

// Retiring a host cancels all of its open exceptions in one change.
const max_open_per_host = 2000

fn is_full(state: State, host: Str, now: Moment) -> Bool {
  state.has_open_exceptions(host, max_open_per_host, now)
}

type Target = host(Text) | role(Text)
type Refusal = full_host(Text) | miscounted

// A caller's requests take turns. Otherwise a copy could overtake one that has just been charged,
// and get 429 in place of its answer.
fn request_exception(caller: SignedIn<Text>, request: Request, new: NewException) -> Response {
  target: Target = match (new.host, new.role) {
    (some(host), none) => :host(host)
    (none, some(role)) => :role(role)
    else => fail error.bad_request("Give either `host` or `role`.")
  }

  slots.run_when_free("exceptions/{caller.id}", () => 1, forever, () => {
    charge_and_write(caller, request, target, new)
  }) else fail error.unavailable("the caller's earlier requests for exceptions took too long")
}

// Adds a pending exception for the host. Fails unless the caller has been `charged` for it.
fn add_for_host(
  edit state: State,
  edit tx: Tx,
  actor: Actor,
  host: Str,
  new: NewException,
  charged: Size,
) -> ExceptionView {
  _ = actor.host(state, host, :look_after)
  new.check_until(tx.now)
  if is_full(state, host, tx.now) {
    fail error.conflict("That host has too many open exceptions.", code: "too_many_open")
  }

  if charged != 1 { fail Refusal.miscounted }

  exception = new.for_host(host, actor.stamp(tx.now))
  id = tx.new_id()
  state.exceptions.insert(id, exception)
  view(state, id, exception, tx.now)
}

data Added is Json { id: Text, host: Text }
data AddedList is Json { exceptions: List<Added> }

spec fn is_as_asked(saved: Exception, host: Str, new: NewException) -> Bool {
  saved.host == host
    and saved.setting == new.setting
    and saved.reason == new.reason
    and saved.until == new.until
    and saved.approved is none
    and saved.canceled is none
}

// Adds a pending exception for each host that has the role and that the actor looks after. Fails
// unless the caller has been `charged` for just that many.
fn add_for_role(
  edit state: State,
  edit tx: Tx,
  actor: Actor,
  role: Str,
  new: NewException,
  charged: Size,
) -> List<Added> {
  claim if fails { identical(state, old state) }
  claim if succeeds { result.size == charged and 1 <= charged <= 5000 }
  claim if succeeds {
    every name: Text {
      (any one in result { one.host == name }) == actor.covers(old state, role, name)
    }
  }

  claim if succeeds {
    every i in 0..result.size {
      every j in 0..i { result[j].host != result[i].host }
    }
  }

  // Each that it lists is new and pending, has those terms, and is for a host that wasn't full.
  claim if succeeds {
    every one in result {
      (old state).exceptions.row(one.id) is none
        and state.exceptions.row(one.id) is some(saved)
        and is_as_asked(saved, one.host, new)
        and not (old state).has_open_exceptions(one.host, 2000, tx.now)
    }
  }

  // No other exception is added or changed.
  claim if succeeds {
    every id: Text {
      state.exceptions.row(id) == (old state).exceptions.row(id)
        or any one in result { one.id == id }
    }
  }

  hosts = actor.hosts_with_role(state, role)
  if hosts.is_empty() { fail error.not_found() }
  new.check_until(tx.now)
  if hosts.size > max_per_day {
    fail error.conflict("More than {max_per_day} hosts have that role.", code: "too_many_hosts")
  }

  if hosts.first_where(host => is_full(state, host, tx.now)) is some(name) {
    fail Refusal.full_host(name)
  }

  if hosts.size != charged { fail Refusal.miscounted }

  var added = List<Added>()
  for host in hosts {
    id = tx.new_id()
    state.exceptions.insert(id, new.for_host(host, actor.stamp(tx.now)))
    added.push(Added { id, host })
  }

  added
}

// An Error's message can't have a host's name, so this writes what `http.coded_errors` would.
fn too_many_open(host: Str) -> Response {
  message = "The host {host} has too many open exceptions."
  http.json(409, json.object().put("error", "too_many_open").put("message", message).finish())
}

// Returns none if all that's wrong is how many were `charged`. The request may then write again.
fn write_as_charged(
  caller: SignedIn<Text>,
  request: Request,
  target: Target,
  new: NewException,
  charged: Size,
) -> Response? {
  database.write(request, caller, (state, tx) => {
    actor = access.writer(state, tx)
    match target {
      :host(host) => http.json_of(201, add_for_host(edit state, edit tx, actor, host, new, charged))
      :role(role) => {
        added = add_for_role(edit state, edit tx, actor, role, new, charged)
        http.json_of(201, AddedList { exceptions: added })
      }
    } catch Refusal(refusal) {
      if refusal is :full_host(host) { return too_many_open(host) }
      tx.rollback()
      fail error.conflict(code: "miscounted")
    }
  }) catch e {
    if e.client_code() == "miscounted" { return none }
    fail e
  }
}

// A change can't use a rate, so the caller is charged before it, and refunded if it adds nothing.
// The first try charges nothing, and answers a repeat or a refusal. The second is the last, unless
// the number of a role's hosts has changed since they were counted.
fn charge_and_write(
  caller: SignedIn<Text>,
  request: Request,
  target: Target,
  new: NewException,
) -> Response {
  var charged: Size = 0
  loop {
    receipt = rate.try_charge(request_rate, caller.id, charged)
      else fail rate.over_limit_error(request_rate, caller.id, charged)
    answer = write_as_charged(caller, request, target, new, charged) catch e {
      settle(receipt, is_used: not e.had_no_effect())
      fail e
    }

    settle(receipt, is_used: answer is some(sent) and sent.status == 201)
    if answer is some(response) { return response }
    charged = price(caller, request, target)
  }
}

fn price(caller: SignedIn<Text>, request: Request, target: Target) -> Size {
  :role(role) = target else return 1
  hosts = database.read(request, state => access.actor(state, caller).hosts_with_role(state, role))

  // If the role has just grown too large, the next try has to say so, and not get 429.
  if hosts.size > max_per_day { 0 } else { hosts.size }
}

fn settle(take receipt: rate.Receipt, is_used: Bool) {
  if is_used { rate.commit(receipt) } else { rate.refund(request_rate, receipt) }
}

fn approve(admin: Staff<Text>, request: Request, id: Str) -> Response {
  database.write(request, admin, (state, tx) => {
    var exception = error.found(state.exceptions.get(id))
    _ = access.writer(state, tx).host(state, exception.host, :look_after)
    if state.exception_status(id, exception, tx.now) is not :pending {
      fail error.conflict("Only a pending exception can be approved.", code: "not_pending")
    }

    exception.approved = Stamp { by: tx.user_id, at: tx.now }
    state.exceptions.put(id, exception)
    state.forget_correction(exception.host, exception.setting)
    http.json_of(200, view(state, id, exception, tx.now))
  })
}

fn cancel(caller: SignedIn<Text>, request: Request, id: Str) -> Response {
  database.write(request, caller, (state, tx) => {
    actor = access.writer(state, tx)
    var exception = actor.exception(state, id)
    _ = actor.host(state, exception.host, :look_after)
    if not state.exception_status(id, exception, tx.now).is_open() {
      fail error.conflict("That exception is already over.", code: "already_over")
    }

    exception.canceled = actor.stamp(tx.now)
    state.exceptions.put(id, exception)
    http.json_of(200, view(state, id, exception, tx.now))
  })
}
