// A request for exceptions, for one host or for a role. Both take the same path:
// `request_exception` waits for the caller's turn, `charge_and_write` takes from their daily limit,
// and `write` makes the change, in which `add_exceptions` refuses the request or saves it.
import error
import json { Json }
import server/http { Request, Response, SignedIn }
import server/rate
import server/saved_state { Tx }
import server/slots
import server/verbs { Verbs }
import ./access { Actor }
import ./exception_routes { view }
import ./exceptions { Exception, Remark, Stamp }
import ./layers { Name, SettingName }
import ./state { State, database }

pub fn add_routes(edit router: http.Router<Text>) {
  router.write("POST /exceptions", request_exception)
}

// Exceptions are kept for good, so this limits how fast one caller can add them.
const max_per_day = 5000
const request_rate = rate.Rate { name: "exceptions", n: max_per_day, per: 24h, burst: max_per_day }

// Retiring a host cancels all of its open exceptions in one change.
const max_open_per_host = 2000

data NewException is Json {
  host: Name?,
  role: Name?,
  setting: SettingName,
  reason: Remark,
  until: Moment,
}

fn NewException.check_until(self, now: Moment) {
  error.check(@until > now, "`until` has to be in the future.", code: "already_over")
  if @until - now > exceptions.longest {
    fail error.bad_request("`until` has to be within 366 days.", code: "too_long")
  }
}

fn NewException.for_host(self, host: Str, requested: Stamp) -> Exception {
  Exception { host, setting: @setting, reason: @reason, until: @until, requested }
}

type Target = host(Text) | role(Text)

fn NewException.target(self) -> Target {
  match (@host, @role) {
    (some(host), none) => :host(host)
    (none, some(role)) => :role(role)
    else => fail error.bad_request("Give either `host` or `role`.")
  }
}

// A caller's requests take turns. Otherwise a copy could overtake one that has just been charged,
// and get 429 in place of its answer.
fn request_exception(caller: SignedIn<Text>, request: Request, new: NewException) -> Response {
  target = new.target()
  slots.run_when_free("exceptions/{caller.id}", () => 1, forever, () => {
    charge_and_write(caller, request, target, new)
  }) else fail error.unavailable("the caller's earlier requests for exceptions took too long")
}

// The code of the error which says that all that's wrong with a request is what it was charged. No
// client sees it. It has to be an Error, since `database.write` lets no other failure out.
const charge_again: Literal = "charge_again"

// A change can't use a rate, so the caller is charged before it, and refunded if it adds nothing.
// The first try charges nothing, and answers a repeat or a refusal. The second is the last, unless
// the number of a role's hosts has changed since they were counted.
fn charge_and_write(
  caller: SignedIn<Text>,
  request: Request,
  target: Target,
  new: NewException,
) -> Response {
  var charged: Size = 0
  loop {
    receipt = rate.try_charge(request_rate, caller.id, charged)
      else fail rate.over_limit_error(request_rate, caller.id, charged)
    response = write(caller, request, target, new, charged) catch e {
      if e.had_no_effect() { rate.refund(request_rate, receipt) } else { rate.commit(receipt) }
      if e.client_code() != charge_again { fail e }
      charged = count_to_charge(caller, request, target)
      continue
    }

    if response.status == 201 { rate.commit(receipt) } else { rate.refund(request_rate, receipt) }
    return response
  }
}

fn count_to_charge(caller: SignedIn<Text>, request: Request, target: Target) -> Size {
  :role(role) = target else return 1
  hosts = database.read(request, state => access.actor(state, caller).hosts_with_role(state, role))

  // If the role has just grown too large, the next try has to say so, and not get 429.
  if hosts.size > max_per_day { 0 } else { hosts.size }
}

data Added is Json { id: Text, host: Text }
data AddedList is Json { exceptions: List<Added> }
data FullHost { name: Text }

fn write(
  caller: SignedIn<Text>,
  request: Request,
  target: Target,
  new: NewException,
  charged: Size,
) -> Response {
  database.write(request, caller, (state, tx) => {
    actor = access.writer(state, tx)
    added = add_exceptions(edit state, edit tx, actor, target, new, charged) catch FullHost(full) {
      return too_many_open(target, full.name)
    }

    if target is :role(_) { return http.json_of(201, AddedList { exceptions: added }) }
    id = added[0].id
    exception = state.exceptions.get(id) else panic("it was just added")
    http.json_of(201, view(state, id, exception, tx.now))
  })
}

// An Error's message can't have a host's name, so this writes what `http.coded_errors` would.
fn too_many_open(target: Target, host: Str) -> Response {
  subject = if target is :role(_) { "The host {host}" } else { "That host" }
  message = "{subject} has too many open exceptions."
  http.json(409, json.object().put("error", "too_many_open").put("message", message).finish())
}

// Whether the target takes in this host, and the actor looks after it.
spec fn Target.covers(self, state: State, actor: Actor, name: Str) -> Bool {
  match self {
    :host(host) => name == host and actor.may(state, name, :look_after)
    :role(role) => actor.covers(state, role, name)
  }
}

spec fn is_as_asked(saved: Exception, host: Str, new: NewException) -> Bool {
  saved.host == host
    and saved.setting == new.setting
    and saved.reason == new.reason
    and saved.until == new.until
    and saved.approved is none
    and saved.canceled is none
}

// Adds a pending exception for each host that the target covers. Fails unless the caller has been
// `charged` for just that many.
fn add_exceptions(
  edit state: State,
  edit tx: Tx,
  actor: Actor,
  target: Target,
  new: NewException,
  charged: Size,
) -> List<Added> {
  claim if fails { identical(state, old state) }
  claim if succeeds { result.size == charged and 1 <= charged <= 5000 }
  claim if succeeds {
    every name: Text {
      (any one in result { one.host == name }) == target.covers(old state, actor, name)
    }
  }

  claim if succeeds {
    every i in 0..result.size {
      every j in 0..i { result[j].host != result[i].host }
    }
  }

  // Each that it lists is new and pending, has those terms, and is for a host that wasn't full.
  claim if succeeds {
    every one in result {
      (old state).exceptions.row(one.id) is none
        and state.exceptions.row(one.id) is some(saved)
        and is_as_asked(saved, one.host, new)
        and not (old state).has_open_exceptions(one.host, 2000, tx.now)
    }
  }

  // No other exception is added or changed.
  claim if succeeds {
    every id: Text {
      state.exceptions.row(id) == (old state).exceptions.row(id)
        or any one in result { one.id == id }
    }
  }

  hosts = covered_hosts(state, actor, target)
  if hosts.is_empty() { fail error.not_found() }
  new.check_until(tx.now)
  if hosts.size > max_per_day {
    fail error.conflict("More than {max_per_day} hosts have that role.", code: "too_many_hosts")
  }

  if hosts.first_where(host => is_full(state, host, tx.now)) is some(name) {
    fail FullHost { name }
  }

  if hosts.size != charged {
    tx.rollback()  // Without this, the library wouldn't let the request write again.
    fail error.conflict(code: "{charge_again}")
  }

  var added = List<Added>()
  for at, host in hosts {
    invariant added.size == at and every i in 0..at { added[i].host == hosts[i] }

    id = tx.new_id()
    state.exceptions.insert(id, new.for_host(host, actor.stamp(tx.now)))
    added.push(Added { id, host })
  }

  added
}

// In order of name. Fails for a host that the actor doesn't look after, and for any role unless
// they're an administrator or an owner.
fn covered_hosts(state: State, actor: Actor, target: Target) -> List<Text> {
  claim if succeeds {
    every name: Text { result.has(name) == target.covers(state, actor, name) }
  }

  claim if succeeds {
    every i in 0..result.size {
      every j in 0..i { result[j] != result[i] }
    }
  }

  match target {
    :role(role) => actor.hosts_with_role(state, role)
    :host(host) => {
      _ = actor.host(state, host, :look_after)
      [host]
    }
  }
}

fn is_full(state: State, host: Str, now: Moment) -> Bool {
  state.has_open_exceptions(host, max_open_per_host, now)
}
