// Registering and retiring hosts, and explaining their settings.
import error
import json { Json }
import server/http { Request, Response, SignedIn, Staff }
import server/store
import server/verbs { Verbs }
import ./access
import ./explain { Explanation }
import ./hosts { Host, Roles }
import ./layers { Name }
import ./paging { PageQuery }
import ./state { State, database }

pub fn add_routes(edit router: http.Router<Text>) {
  router.read("GET /hosts", list)
  router.read("GET /hosts/:name", show)
  router.write("PUT /hosts/:name", put)
  router.read("GET /hosts/:name/settings", show_settings)
  router.read("GET /conflicts", list_conflicts)

  // Closing the fullest records that a host can have takes some seconds, and copies them all.
  router.with(
    http.Options { cpu: 25s, memory: 2 << 30 },
    group => group.write("DELETE /hosts/:name", retire),
  )
}

data NewHost is Json { site: Name, roles: Roles = [], team: Name }
data HostView is Json { name: Text, site: Text, roles: Roles, team: Text, last_check_in: Moment? }
data HostPage is Json { hosts: List<HostView>, next: Text? }

fn view(state: State, name: Str, host: Host) -> HostView {
  HostView {
    name,
    site: host.site,
    roles: host.roles,
    team: host.team,
    last_check_in: state.last_check_ins.get(name),
  }
}

// One page of the hosts that the caller may see.
fn page_of_hosts<T: Owned>(
  state: State,
  caller: SignedIn<Text>,
  query: PageQuery,
  to_item: fn(Str, Host) -> T,
) -> store.Page<T> {
  if access.actor(state, caller).listed_team() is some(team) {
    rows = state.hosts.all_with_key(it => it.team, team)
    return rows.page(query.from, query.limit, (name, host) => some(to_item(name, host)))
  }

  state.hosts.all().page(query.from, query.limit, (name, host) => some(to_item(name, host)))
}

fn list(caller: SignedIn<Text>, request: Request, query: PageQuery) -> HostPage {
  database.read(request, state => {
    page = page_of_hosts(state, caller, query, (name, host) => view(state, name, host))
    HostPage { hosts: page.items, next: page.next }
  })
}

fn show(caller: SignedIn<Text>, request: Request, name: Name) -> HostView {
  database.read(
    request,
    state => view(state, name, access.actor(state, caller).host(state, name, :see)),
  )
}

fn put(admin: Staff<Text>, request: Request, name: Name, new: NewHost) -> Response {
  database.write(request, admin, (state, tx) => {
    registration = state.hosts.get(name)?.registration else tx.new_id()
    host = Host { site: new.site, roles: new.roles, team: new.team, registration }
    status: u16 = if state.hosts.has(name) { 200 } else { 201 }
    state.hosts.put(name, host)
    http.json_of(status, view(state, name, host))
  })
}

fn retire(admin: Staff<Text>, request: Request, name: Name) -> Response {
  database.write(request, admin, (state, tx) => {
    if not state.hosts.has(name) { fail error.not_found() }
    state.retire(edit tx, name)
    http.empty(204)
  })
}

data HostSettings is Json { host: Text, settings: List<Explanation> }

fn show_settings(caller: SignedIn<Text>, request: Request, name: Name) -> HostSettings {
  now = Clock.now()
  database.read(request, state => {
    host = access.actor(state, caller).host(state, name, :see)
    HostSettings { host: name, settings: explain.all_settings(state, name, host, now) }
  })
}

data ConflictPage is Json { hosts: List<HostSettings>, next: Text? }

// `limit` counts the hosts that are examined, so that one request never merges a whole fleet. A
// page can therefore be empty and still have a `next`. It also ends once its items are large, so
// each item has the layers that were merged for it.
fn list_conflicts(caller: SignedIn<Text>, request: Request, query: PageQuery) -> ConflictPage {
  now = Clock.now()
  database.read(request, state => {
    page = page_of_hosts(state, caller, query, (name, host) => {
      found = HostSettings { host: name, settings: explain.conflicts(state, name, host, now) }
      (found, state.stack_for(name, host))
    })

    examined = page.items.map(((found, _)) => found)
    ConflictPage { hosts: examined.filter(found => not found.settings.is_empty()), next: page.next }
  })
}
