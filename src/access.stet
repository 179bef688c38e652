// Who may do what. Handlers and `State.rules` ask here, and don't test the caller themselves.
import error
import json { Json }
import server/http { SignedIn }
import server/saved_state { Tx }
import ./exceptions { Exception, Stamp }
import ./hosts { Host }
import ./layers { Name }
import ./state { State }

// The role that `sign_in` gives an administrator. A route that takes `Staff` needs it.
pub const admin_role = 1

// What an issued key is for. An owner's names a team, and an agent's names a host.
pub type Grant = auditor | owner(Name) | agent(Name)
pub Grant is Json

// The key itself is never stored, only its hash.
pub data Key { holder: Name, grant: Grant, hash: Text, issued_by: Text, issued_at: Moment }

// Who is asking. Their `name` goes in the records of what they do.
pub check Actor { pub readonly name: Text, standing: Standing }
type Standing = admin | granted(Grant)

// An administrator's id is their name, and anyone else's is the id of their key. Returns none if
// that has been revoked.
pub fn find_actor(state: State, id: Str, role: Int) -> Actor? {
  claim (result is none) == (role < admin_role and state.keys.row(id) is none)
  claim if result is some(found) {
    match found.standing {
      :admin => role >= admin_role
      :granted(grant) => role < admin_role and state.keys.row(id)?.grant == some(grant)
    }
  }

  if role >= admin_role { return Actor { name: id, standing: :admin } }
  key = try state.keys.get(id)
  Actor { name: key.holder, standing: :granted(key.grant) }
}

// Fails if the caller's key has been revoked since their request was signed in.
pub fn require_actor(state: State, id: Str, role: Int) -> Actor {
  find_actor(state, id, role) else fail error.new(401, code: "key_revoked")
}

// Who a read is being made for.
pub fn actor(state: State, caller: SignedIn<Text>) -> Actor {
  require_actor(state, caller.id, caller.role)
}

// Who a change is being made for. `State.rules` judges the same caller.
pub fn writer(state: State, tx: Tx) -> Actor { require_actor(state, tx.user_id, tx.role) }

pub fn Actor.stamp(self, now: Moment) -> Stamp { Stamp { by: @name, at: now } }

// What can be done about one host. Looking after it means requesting or canceling its exceptions,
// and releasing its contested settings.
pub type Action = see | check_in | look_after

// What an actor is to one host.
type Relation = admin | auditor | its_owner | its_agent | stranger

fn Actor.relation_to(self, name: Str, host: Host) -> Relation {
  match @standing {
    :admin => :admin
    :granted(:auditor) => :auditor
    :granted(:owner(team)) => if team == host.team { :its_owner } else { :stranger }
    :granted(:agent(own)) => if own == name { :its_agent } else { :stranger }
  }
}

table allows(relation: Relation, action: Action) -> Bool {
  :admin or :auditor or :its_owner | :see        => true
  :admin or :its_owner             | :look_after => true
  :its_agent                       | :check_in   => true
  _                                | _           => false
}

// An agent speaks only for its own host, an owner only for their team's, and an auditor only looks.
// Nobody else checks in for a host, not even an administrator.
spec fn Actor.is_entitled(self, state: State, name: Str, action: Action) -> Bool {
  host = state.hosts.row(name) else return false
  match @standing {
    :admin => action is not :check_in
    :granted(:auditor) => action is :see
    :granted(:owner(team)) => team == host.team and action is not :check_in
    :granted(:agent(own)) => own == name and action is :check_in
  }
}

// Returns false if there's no such host.
pub fn Actor.may(self, state: State, name: Str, action: Action) -> Bool {
  claim result == @is_entitled(state, name, action)

  state.hosts.get(name) is some(host) and allows(@relation_to(name, host), action)
}

// Returns the host, if the actor may do this to it. Another team's host gets 404.
pub fn Actor.host(self, state: State, name: Str, action: Action) -> Host {
  claim succeeds == @is_entitled(state, name, action)
  claim if succeeds { state.hosts.row(name) == some(result) }

  host = error.found(state.hosts.get(name))
  relation = @relation_to(name, host)
  if relation is :stranger { fail error.not_found() }
  if not allows(relation, action) { fail error.forbidden(code: "not_allowed") }
  host
}

// Whether the host has this role, and the actor looks after it.
pub spec fn Actor.covers(self, state: State, role: Str, name: Str) -> Bool {
  state.hosts.row(name) is some(host)
    and host.has_role(role)
    and @is_entitled(state, name, :look_after)
}

// The names of those hosts, in order. Fails unless the actor is an administrator or an owner.
pub fn Actor.hosts_with_role(self, state: State, role: Str) -> List<Text> {
  claim succeeds == (@standing is :admin | :granted(:owner(_)))
  claim if succeeds {
    every name: Text { result.has(name) == @covers(state, role, name) }
  }

  claim if succeeds {
    every i in 0..result.size {
      every j in 0..i { result[j] != result[i] }
    }
  }

  if @standing is not :admin | :granted(:owner(_)) { fail error.forbidden(code: "not_allowed") }
  names = state.hosts.all_with_key(it => it.role, role).keys()
  names.filter(name => @may(state, name, :look_after))
}

// Fails unless the actor may see every layer and host.
pub fn Actor.check_sees_all(self) {
  if not @sees_all() { fail error.forbidden(code: "not_allowed") }
}

fn Actor.sees_all(self) -> Bool { @standing is :admin | :granted(:auditor) }

// Fails unless the actor may see the records of this host, or of all hosts if it's none. They may
// only see those whose ids come after the result, since a retired host with its name wasn't theirs.
pub fn Actor.records_begin(self, state: State, host: Str?) -> Text {
  spec oversees = @standing is :admin | :granted(:auditor)
  claim succeeds == (oversees or (host is some(name) and @is_entitled(state, name, :see)))
  claim if succeeds and oversees { result == "" }
  claim if succeeds and host is some(name) and not oversees {
    every id: Text { (id > result) == state.is_about_present_host(name, id) }
  }

  if @sees_all() { return "" }
  name = host else fail error.forbidden("Name a host of yours with ?host=.", code: "not_allowed")
  @host(state, name, :see).registration
}

// Fails unless the actor may see the open contests and differences of this host, or of all hosts if
// it's none. A retirement closes those, so none is from before the actor's records begin.
pub fn Actor.check_sees_open_records(self, state: State, host: Str?) {
  _ = @records_begin(state, host)
}

// Returns the exception, if the actor may see it.
pub fn Actor.exception(self, state: State, id: Str) -> Exception {
  exception = error.found(state.exceptions.get(id))
  if id <= @records_begin(state, exception.host) { fail error.not_found() }
  exception
}

// The team whose hosts the actor may list, or none if they may list every team's.
pub fn Actor.listed_team(self) -> Text? {
  if @standing is :granted(:owner(team)) { return team }
  @check_sees_all()
  none
}
