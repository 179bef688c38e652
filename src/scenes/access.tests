// Keys, who may use each route, and the query names that each takes.
import server/access_test { Customer }
import server/request_search
import server/scenarios { anonymous }
import server/two_worlds
import ./helpers {
  admin, agent_of, approve, ask_exception, ask_for_role, auditor, complaint, holder_of, issue_key,
  owner_of, port_22, put_host, put_layer, release, report, undo_port, web1_with, with_server,
}

with scenarios

test "a key is shown once, and works until it's revoked" {
  with_server(() => {
    key = issue_key("ida", `"auditor"`)
    expect holder_of(key).get("/layers").status() == 200
    listed = admin().get("/keys")
    expect listed.text_at("keys.0.holder") == "ida" and not listed.contains(key.text_at("key"))

    expect admin().delete("/keys/{key.text_at("id")}").status() == 204
    expect holder_of(key).get("/layers").status() == 401
    expect issue_key("web9", `{"agent":"web9"}`).status() == 409
    expect issue_key("eve", `"admin"`).status() == 400
  })
}

test "an owner lists only their own team's hosts, and loses one that moves" {
  with_server(() => {
    _ = put_host("web1")
    _ = put_host("pay1", team: "bank")
    owner = owner_of("shop")
    listed = owner.get("/hosts")
    expect listed.int_at("hosts.size") == 1 and listed.text_at("hosts.0.name") == "web1"

    _ = put_host("web1", team: "bank")
    expect owner.get("/hosts").int_at("hosts.size") == 0
    expect owner.get("/hosts/web1").status() == 404
  })
}

// The statuses are for an administrator, an auditor, web1's owner, another team's owner, web1's
// agent and another host's agent.
const access_table: List<(Text, Text, Text)> = [
  ("GET /layers", "", "200 200 403 403 403 403"),
  ("GET /layers/company", "", "200 200 403 403 403 403"),
  ("GET /layers/role/web", "", "200 200 403 403 403 403"),
  ("GET /layers/company?version=1", "", "200 200 403 403 403 403"),
  ("GET /layers/role/web?version=1", "", "200 200 403 403 403 403"),
  ("GET /layers/company/versions", "", "200 200 403 403 403 403"),
  ("GET /layers/role/web/versions", "", "200 200 403 403 403 403"),
  ("PUT /layers/company", `{"settings":{}}`, "200 403 403 403 403 403"),
  ("PUT /layers/host/web1", `{"settings":{}}`, "201 403 403 403 403 403"),
  ("POST /layers/company/preview", `{"settings":{}}`, "200 403 403 403 403 403"),
  ("POST /layers/role/web/preview", `{"settings":{}}`, "200 403 403 403 403 403"),
  ("DELETE /layers/company", "", "204 403 403 403 403 403"),
  ("DELETE /layers/role/web", "", "204 403 403 403 403 403"),
  ("POST /layers/company/restore", `{"version":1}`, "200 403 403 403 403 403"),
  ("POST /layers/role/web/restore", `{"version":1}`, "200 403 403 403 403 403"),
  ("GET /hosts", "", "200 200 200 200 403 403"),
  ("GET /hosts/web1", "", "200 200 200 404 403 404"),
  ("PUT /hosts/web1", `{"site":"lima","roles":["web"],"team":"shop"}`, "200 403 403 403 403 403"),
  ("GET /hosts/web1/settings", "", "200 200 200 404 403 404"),
  ("POST /hosts/web1/check-ins", `{"actual":{}}`, "403 403 403 404 200 404"),
  ("GET /conflicts", "", "200 200 200 200 403 403"),
  ("GET /exceptions", "", "200 200 403 403 403 403"),
  ("GET /exceptions?host=web1", "", "200 200 200 404 403 404"),
  (
    "POST /exceptions",
    `{"host":"web1","setting":"a","reason":"b","until":"2028-01-01T00:00:00Z"}`,
    "201 403 201 404 403 404",
  ),
  (
    "POST /exceptions",
    `{"role":"web","setting":"a","reason":"b","until":"2028-01-01T00:00:00Z"}`,
    "201 403 201 404 403 403",
  ),
  ("GET /exceptions/ID", "", "200 200 200 404 403 404"),
  ("POST /exceptions/ID/approve", "", "200 403 403 403 403 403"),
  ("POST /exceptions/ID/cancel", "", "200 403 409 404 403 404"),
  ("GET /contests", "", "200 200 403 403 403 403"),
  ("GET /contests?host=web1", "", "200 200 200 404 403 404"),
  ("GET /contests/released", "", "200 200 403 403 403 403"),
  ("GET /contests/released?host=web1", "", "200 200 200 404 403 404"),
  ("POST /contests/release", `{"host":"web1","setting":"a","note":"b"}`, "409 403 409 404 403 404"),
  ("GET /differences", "", "200 200 403 403 403 403"),
  ("GET /differences?host=web1", "", "200 200 200 404 403 404"),
  ("GET /differences/ended", "", "200 200 403 403 403 403"),
  ("GET /differences/ended?host=web1", "", "200 200 200 404 403 404"),
  ("DELETE /hosts/none", "", "404 403 403 403 403 403"),
  ("GET /keys", "", "200 403 403 403 403 403"),
  ("POST /keys", `{"holder":"eve","grant":"auditor"}`, "201 403 403 403 403 403"),
  ("DELETE /keys/none", "", "404 403 403 403 403 403"),
]

test "each route answers only those who may use it" {
  with_server(() => {
    _ = put_layer("company", `{}`)
    _ = put_layer("role/web", `{}`)
    _ = put_host("web1", ["web"])
    _ = put_host("pay1", team: "bank")
    callers = [
      admin(),
      auditor(),
      owner_of("shop"),
      owner_of("bank"),
      agent_of("web1"),
      agent_of("pay1"),
    ]
    id = ask_exception(admin(), "port", 1h).text_at("id")
    for (route, body, expected) in access_table {
      (method, rest) = route.cut(' ')
      path = (rest else "").replace("ID", id)
      statuses = callers.map(caller => "{caller.call(method, path, body).status()}")
      expect (route, statuses.join(" ")) == (route, expected)
      expect anonymous().call(method, path, body).status() == 401
    }
  })
}

// The query names that README.md gives a route.
fn names_taken(method: Str, path: Str) -> List<Text> {
  is_layer = path.starts_with("/layers/")
  if path.ends_with("/preview") { return ["from", "limit", "based_on"] }
  if method != "GET" {
    return if is_layer { ["based_on"] } else { [] }
  }

  if path.ends_with("/versions") or path is "/layers" | "/hosts" | "/conflicts" | "/keys" {
    return ["from", "limit"]
  }

  if path == "/exceptions" { return ["from", "limit", "host", "status"] }
  if path.starts_with("/contests") or path.starts_with("/differences") {
    return ["from", "limit", "host"]
  }

  if is_layer { ["version"] } else { [] }
}

fn all_that_is_saved() -> List<Text> {
  ["/layers", "/hosts", "/keys", "/exceptions", "/contests"].map(list => admin().get(list).body)
}

type QueryName = Text where 1 <= it.size <= 40

test "each route refuses just the query names that it doesn't take" (drawn: QueryName) {
  set_time_limit(5m)
  with_server(() => {
    agent = web1_with(port_22)
    _ = put_layer("role/web", `{}`)
    id = ask_exception(admin(), "port", 1h).text_at("id")
    for (route, body, _) in access_table {
      (method, rest) = route.cut(' ')
      (path, query) = (rest else "").cut('?')
      caller = if path.ends_with("/check-ins") { agent } else { admin() }
      start = "{path.replace("ID", id)}?{query else ""}&"
      names: List<Text> = [drawn, "from", "limit", "host", "status", "version", "based_on"]
      taken = names_taken(method, path)

      saved = all_that_is_saved()
      for name in names.filter(name => not taken.has(name)) {
        target = "{start}{name.percent_encode()}=0"
        expect (route, complaint(caller.call(method, target, body)))
          == (route, "400 unknown_name {name}")
        expect anonymous().call(method, target, body).status() == 401
      }

      expect all_that_is_saved() == saved
      for name in taken {
        expect not caller.call(method, "{start}{name}=0", body).contains("unknown_name")
      }
    }
  })
}

// A team with a host, and one of each kind of record. The next two tests find the routes
// themselves.
fn set_up_team(name: Str) -> Customer {
  host = "{name}-host"
  _ = put_layer("host/{host}", "\{\"port\":\{\"set\":22},\"motd\":\{\"set\":\"{name}\"}}")
  _ = put_layer("company", `{}`)
  _ = put_layer("role/{name}-a", `{"swap":{"set":1}}`)
  _ = put_layer("role/{name}-b", `{"swap":{"set":2}}`)
  _ = put_host(host, ["{name}-a", "{name}-b"], team: name)
  (owner, agent) = (owner_of(name), agent_of(host))
  spare = issue_key("{name}-spare", "\{\"owner\":\"{name}\"}")
  for round in 0..2 {
    for port in [80, 22, 80, 22, 80, 22, 80] { _ = report(agent, "\{\"port\":{port}}") }
    if round == 0 { expect release(owner, "port", host).status() == 200 }
  }

  expect approve(ask_exception(owner, "motd", 24h, host).text_at("id")).status() == 200
  _ = ask_exception(owner, "port", 24h, host)
  _ = ask_for_role(owner, "{name}-a", 24h)
  Customer {
    people: [owner, agent],
    staff: [admin()],
    staff_only: ["/layers/*", "/keys/*", "PUT DELETE /hosts/:name", "/exceptions/:id/approve"],
    leavers: [(holder_of(spare), admin().new_request("DELETE", "/keys/{spare.text_at("id")}", ""))],
  }
}

test "no route shows or changes another team's records" {
  set_time_limit(5m)
  access_test.run(with_server, set_up_team)
}

// An owner or an agent could otherwise learn of another team's host by a count, an id or a refusal.
test "one team can't tell that another has a host, or what has happened to it" {
  set_time_limit(5m)
  two_worlds.run(with_server, worlds => {
    (agent, owner, banker) = (web1_with(port_22), owner_of("shop"), owner_of("bank"))
    _ = report(agent, `{"port":80}`)
    _ = worlds.secretly(owner: banker, outsiders: [owner, agent, anonymous()], () => {
      _ = put_host("pay1", ["pay", "web"], site: "vault", team: "bank")
      secret_agent = agent_of("pay1")
      _ = undo_port(secret_agent, 3)
      _ = release(banker, "port", "pay1")
      _ = undo_port(secret_agent, 3)
      _ = put_layer("host/pay1", `{"swap":{"set":1}}`)
      _ = put_layer("site/vault", `{"motd":{"set":"x"}}`)
      _ = put_layer("role/pay", `{"motd":{"extend":[]}}`)
      approve(ask_exception(banker, "swap", 24h, "pay1").text_at("id"))
    })

    _ = report(agent, `{"port":22}`)
    _ = ask_exception(owner, "port", 1h)
    for role in ["web", "pay"] { _ = ask_for_role(owner, role) }
    worlds.also_get([
      "/hosts?limit=1", "/conflicts?limit=1", "/hosts/pay1", "/differences?host=pay1",
    ])
  })
}

test "one team can't tell that another's retired host had the name of its own" {
  set_time_limit(5m)
  two_worlds.run(with_server, worlds => {
    (owner, banker) = (owner_of("shop"), owner_of("bank"))
    _ = put_layer("company", port_22)
    _ = worlds.secretly(owner: admin(), outsiders: [owner, anonymous()], () => {
      _ = put_host("web1", team: "bank")
      secret_agent = agent_of("web1")
      _ = undo_port(secret_agent, 3)
      _ = release(banker, "port")
      _ = undo_port(secret_agent, 3)
      _ = approve(ask_exception(banker, "swap", 24h).text_at("id"))
      _ = ask_exception(banker, "port", 24h)
      admin().delete("/hosts/web1")
    })

    _ = put_host("web1")
    _ = undo_port(agent_of("web1"), 1)
    _ = ask_exception(owner, "port", 1h)
    worlds.also_get(["/exceptions?host=web1&limit=1", "/differences/ended?host=web1&limit=1"])
  })
}

test "no sequence of requests breaks a rule or causes a panic" (seed: request_search.Seed) {
  set_time_limit(5m)
  request_search.run(with_server, seed, set_up_team)
}
