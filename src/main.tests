// These tests run the real server on a simulated network, disk and clock.
import json
import tasks
import server/access_test { Customer }
import server/request_search
import server/scenarios { TestClient, anonymous, kill, start, wait }
import server/two_worlds
import ./scenes/helpers {
  admin, agent_of, approve, ask_exception, ask_for_role, auditor, complaint, count_exceptions,
  grant_exception, holder_of, host_body, issue_key, made, orders, owner_of, port_22, port_of,
  put_host, put_layer, refusal, release, report, restore, retry_after, role_body, set_up_roles,
  undo_port, versions_of, web1_with, with_server,
}

with scenarios

// Exceptions

test "an exception stops corrections from its approval to its end, for one setting of one host" {
  with_server(() => {
    agent = web1_with(`{"port":{"set":22},"swap":{"set":5}}`).with_header("idempotency-key", "same")
    _ = put_host("web2")
    id = ask_exception(owner_of("shop"), "port", 2h).text_at("id")
    expect admin().get("/exceptions?status=pending").text_at("exceptions.0.requested.by")
      == "shop-owner"
    expect orders(report(agent, `{}`)) == "port=22 swap=5"

    expect approve(id).text_at("status") == "in_force"
    expect admin().get("/exceptions?status=pending").int_at("exceptions.size") == 0
    expect admin().get("/exceptions?host=web2").int_at("exceptions.size") == 0
    expect orders(report(agent_of("web2"), `{}`)) == "port=22 swap=5"
    kill()
    start([])
    wait(119m)
    expect orders(report(agent, `{}`)) == "swap=5 port:excepted"

    wait(1m)
    expect orders(report(agent, `{}`)) == "port=22 swap=5"
    expect admin().get("/exceptions/{id}").text_at("status") == "expired"
  })
}

test "of two exceptions that overlap, each holds until it's canceled" {
  with_server(() => {
    (agent, owner) = (web1_with(`{"port":{"set":22}}`), owner_of("shop"))
    for id in [grant_exception("port", 1h), grant_exception("port", 2h)] {
      expect orders(report(agent, `{}`)) == "port:excepted"
      expect owner.post("/exceptions/{id}/cancel", "").text_at("status") == "canceled"
    }

    expect orders(report(agent, `{}`)) == "port=22"
  })
}

test "an exception needs an end in the future, and can't be approved once it's over" {
  with_server(() => {
    _ = put_host("web1")
    expect ask_exception(admin(), "port", -1ms).status() == 400
    expect admin().post("/exceptions", `{"host":"web1","setting":"a","reason":"b"}`).status() == 400

    late = ask_exception(admin(), "port", 1h).text_at("id")
    denied = ask_exception(admin(), "port", 5h).text_at("id")
    expect admin().post("/exceptions/{denied}/cancel", "").status() == 200
    wait(1h)
    expect approve(late).status() == 409 and approve(denied).status() == 409
  })
}

test "an exception is requested for 366 days at most, whoever asks" {
  with_server(() => {
    _ = put_host("web1")
    asker = if each(true, false) { admin() } else { owner_of("shop") }
    for span in [366 * 24h + 1s, 367 * 24h] {
      expect refusal(ask_exception(asker, "port", span)) == "400 too_long"
    }

    far = `{"host":"web1","setting":"a","reason":"b","until":"9999-12-31T23:59:59Z"}`
    expect refusal(asker.post("/exceptions", far)) == "400 too_long"
    expect refusal(asker.post("/exceptions", far.replace("Z", "-01:00"))) == "400 too_long"
    expect refusal(ask_exception(asker, "port", -5s)) == "400 already_over"
    expect admin().get("/exceptions").int_at("exceptions.size") == 0

    for span in [365 * 24h, 366 * 24h - 1ms] {
      expect ask_exception(asker, "port", span).status() == 201
    }
  })
}

test "a longer exception that's already saved keeps its end, and can be approved" {
  with_server(() => {
    agent = web1_with(port_22)

    // The only way left to save one is to ask with the clock far ahead, and the simulated disk's
    // dates stop at 2262. state.tests has one that ends in 9999.
    end = "2200-01-01T00:00:00.000Z"
    ahead = json.decode<Moment>(json.quote(end)) - Clock.now() - 24h
    scenarios.move_clock(ahead)
    body = `{"host":"web1","setting":"port","reason":"b","until":"END"}`.replace("END", end)
    id = admin().post("/exceptions", body).text_at("id")
    scenarios.move_clock(-ahead)
    kill()
    start([])

    expect admin().get("/exceptions?status=pending").text_at("exceptions.0.until") == end
    expect approve(id).text_at("status") == "in_force"
    expect orders(report(agent, `{}`)) == "port:excepted"
  })
}

test "an exception that's withdrawn as it's approved ends up canceled" {
  with_server(() => {
    (agent, owner) = (web1_with(`{"port":{"set":22}}`), owner_of("shop"))
    id = ask_exception(owner, "port", 1h).text_at("id")
    statuses = simulate(only: [], () => tasks.map_index(3, at => {
      if at == 0 {
        owner.post("/exceptions/{id}/cancel", "").status()
      } else {
        approve(id).status()
      }
    }))

    expect statuses[0] == 200 and statuses[1..].has(409)
    expect orders(report(agent, `{}`)) == "port=22"
  })
}

// Exceptions for a role

test "a request for a role makes an ordinary exception for each host that has it then" {
  with_server(() => {
    (olga, body) = (set_up_roles(), role_body("web"))
    keyed = olga.with_header("idempotency-key", "same")
    first = keyed.post("/exceptions", body)
    (ids, hosts) = (made(first, "id"), made(first, "host"))
    expect hosts == ["w1", "w10", "w2"] and Set.of(ids).size == 3
    for at, id in ids {
      shown = olga.get("/exceptions/{id}")
      expect shown.text_at("host") == hosts[at] and shown.text_at("status") == "pending"
      expect shown.text_at("requested.by") == "olga"
      for term in ["setting", "reason", "until"] {
        expect shown.text_at(term) == json.parse(body).at(term).text()
      }
    }

    expect keyed.post("/exceptions", body).body == first.body
    expect count_exceptions() == 3 and count_exceptions("host=d1") == 0

    for id in ids[..2] { expect approve(id).status() == 200 }
    expect olga.post("/exceptions/{ids[1]}/cancel", "").status() == 200
    expect orders(report(agent_of("w1"), `{"tls":"1.2"}`)) == "tls:excepted"
    for host in ["w10", "w2", "d1"] {
      expect orders(report(agent_of(host), `{"tls":"1.2"}`)) == `tls="1.3"`
    }

    _ = put_host("w1", ["pci"])
    _ = put_host("d1", ["db", "web"])
    expect keyed.post("/exceptions", body).body == first.body
    expect olga.get("/exceptions/{ids[0]}").text_at("status") == "in_force"
    expect count_exceptions("host=d1") == 0
    expect made(ask_for_role(olga, "web"), "host") == ["d1", "w10", "w2"]
    expect count_exceptions("host=w2&status=pending") == 2
  })
}

test "a request for a role is checked as one for a host is, and needs just one of the two" {
  with_server(() => {
    olga = set_up_roles()
    for target in [`"host":"w1","role":"web",`, "", `"role":null,`, `"role":"",`, `"role":"Web",`] {
      body = role_body("web").replace(`"role":"web",`, target)
      expect olga.post("/exceptions", body).status() == 400
    }

    expect olga.post("/exceptions", role_body("web").replace("old clients", " ")).status() == 400
    expect olga.post("/exceptions", role_body("web").replace("tls", "")).status() == 400
    expect refusal(ask_for_role(olga, "unused")) == "404 not_found"
    expect refusal(ask_for_role(olga, "web", 367 * 24h)) == "400 too_long"
    expect refusal(ask_for_role(olga, "web", -1s)) == "400 already_over"
    for outsider in [auditor(), agent_of("w2")] {
      for role in ["web", "unused"] {
        expect refusal(ask_for_role(outsider, role)) == "403 not_allowed"
      }
    }

    expect count_exceptions() == 0
  })
}

test "an owner's request for a role covers only their team's hosts" {
  with_server(() => {
    olga = set_up_roles()
    _ = put_host("pay1", ["web", "pay"], team: "bank")
    expect made(ask_for_role(olga, "web"), "host") == ["w1", "w10", "w2"]
    expect ask_for_role(olga, "pay").body == ask_for_role(olga, "unused").body
    expect count_exceptions("host=pay1") == 0
    expect made(ask_for_role(admin(), "web"), "host") == ["pay1", "w1", "w10", "w2"]
  })
}

test "a full host refuses its whole role, and the first that the caller looks after is named" {
  set_time_limit(2m)
  with_server(() => {
    olga = set_up_roles()
    ids = List.filled_by(2000, _ => ask_exception(admin(), "tls", 5h, "w2").text_at("id"))
    for _ in 0..2000 {
      expect ask_exception(admin(), "tls", 1h, "w10").status() == 201
    }

    expect refusal(ask_exception(admin(), "tls", 1h, "w2")) == "409 too_many_open"
    expect ask_for_role(olga, "web").text_at("message").contains(" w10 ")
    _ = put_host("pay1", ["web"], team: "bank")
    expect made(ask_for_role(owner_of("bank"), "web"), "host") == ["pay1"]

    wait(1h)
    refused = ask_for_role(olga, "web")
    expect refusal(refused) == "409 too_many_open" and refused.text_at("message").contains(" w2 ")
    expect count_exceptions() == 4001

    expect olga.post("/exceptions/{ids[0]}/cancel", "").status() == 200
    expect made(ask_for_role(olga, "web"), "host") == ["w1", "w10", "w2"]
  })
}

fn add_hosts(role: Str, count: Int) {
  for n in 0..count { expect put_host("{role}{n}", [role]).status() == 201 }
}

test "each of a role's exceptions uses one of the day's 5,000, and a refusal or a repeat uses none" {
  set_time_limit(2m)
  with_server(() => {
    olga = set_up_roles()
    add_hosts("batch", 2600)
    add_hosts("rest", 2399)
    (keyed, body) = (olga.with_header("idempotency-key", "same"), role_body("batch", 100h))
    scenarios.set_disk_fault(:full)
    expect keyed.post("/exceptions", body).status() == 507
    scenarios.set_disk_fault(:ok)
    wait(1m)

    first = keyed.post("/exceptions", body)
    expect first.status() == 201 and first.int_at("exceptions.size") == 2600
    expect refusal(olga.post("/exceptions", body)) == "429 too_many"
    expect refusal(ask_for_role(olga, "rest", 367 * 24h)) == "400 too_long"
    expect made(ask_for_role(olga, "pci"), "host") == ["w1"]
    expect ask_for_role(olga, "rest").int_at("exceptions.size") == 2399

    expect refusal(ask_exception(olga, "tls", 1h, "w1")) == "429 too_many"
    expect keyed.post("/exceptions", body).body == first.body
    expect made(ask_for_role(owner_of("shop"), "pci"), "host") == ["w1"]
    wait(Duration.from_seconds(retry_after(ask_for_role(olga, "web"))))
    expect made(ask_for_role(olga, "web"), "host").size == 3
    expect refusal(ask_for_role(olga, "pci")) == "429 too_many"

    kill()
    start([])
    expect keyed.post("/exceptions", body).body == first.body
    expect count_exceptions() == 5004
    for n in 0..2600 { expect count_exceptions("host=batch{n}") == 1 }
  })
}

test "the last of the day's requests for a host can be repeated, and a refusal uses none" {
  set_time_limit(2m)
  with_server(() => {
    olga = set_up_roles()
    hosts = ["w1", "w2", "w10"]
    for n in 0..4999 {
      expect ask_exception(olga, "tls", 1h, hosts[n % 3]).status() == 201
    }

    // These are the ones that have come back meanwhile. Then there's just one.
    var next = ask_for_role(olga, "pci")
    while next.status() == 201 { next = ask_for_role(olga, "pci") }
    wait(Duration.from_seconds(retry_after(next)))

    expect ask_exception(olga, "tls", 1h, "unknown").status() == 404
    keyed = olga.with_header("idempotency-key", "same")
    body = host_body("w1")
    replies = List.filled_by(3, _ => keyed.post("/exceptions", body))
    expect replies.map(reply => reply.status()) == [201, 201, 201]
    expect replies.all(reply => reply.text_at("id") == replies[0].text_at("id"))
    expect refusal(ask_exception(olga, "tls", 1h, "w1")) == "429 too_many"
    expect refusal(ask_exception(olga, "tls", 367 * 24h, "w1")) == "400 too_long"
  })
}

// Leaves the asker 100 of the day's 5,000, which is enough for one more request for "batch".
fn use_all_but_100(asker: TestClient) {
  add_hosts("batch", 100)
  for _ in 0..49 { expect ask_for_role(asker, "batch").status() == 201 }
}

test "of several requests at once that only fit once, one is saved, and its copies get its answer" {
  set_time_limit(2m)
  with_server(() => {
    olga = set_up_roles()
    use_all_but_100(olga)
    is_for_role = each(true, false)
    body = if is_for_role { role_body("batch") } else { host_body("batch0") }
    if not is_for_role {
      for _ in 0..33 { expect ask_for_role(olga, "web").status() == 201 }
    }

    are_copies = each(true, false)
    replies = simulate(only: [], () => tasks.map_index(3, at => {
      key = if are_copies { 0 } else { at }
      olga.with_header("idempotency-key", "key-{key}").post("/exceptions", body)
    }))

    statuses = replies.map(reply => reply.status()).sorted()
    expect statuses == if are_copies { [201, 201, 201] } else { [201, 429, 429] }
    if are_copies { expect replies.all(reply => reply.body == replies[0].body) }
    expect count_exceptions("host=batch0") == 50
  })
}

type Outcome = new | repeat | unknown | too_long
data Ask { is_for_role: Bool, outcome: Outcome }
type Asks = List<Ask> where it.size <= 12

test "whatever is requested, only a new exception uses one of the 5,000, or is refused for it" (
  asks: Asks,
) {
  set_time_limit(5m)
  with_server(() => {
    olga = set_up_roles()
    add_hosts("batch", 49)
    for _ in 0..102 { expect ask_for_role(olga, "batch").status() == 201 }

    // Each request covers just w1, and there are two left.
    var left = 2, saved = List<(TestClient, Text, Text)>()
    for n, ask in asks {
      if ask.outcome is :repeat {
        (keyed, body, answer) = saved.last() else continue
        expect keyed.post("/exceptions", body).body == answer
        continue
      }

      span = if ask.outcome is :too_long { 367 * 24h } else { 1h }
      body = match (ask.is_for_role, ask.outcome is :unknown) {
        (true, is_unknown) => role_body(if is_unknown { "unknown" } else { "pci" }, span)
        (false, is_unknown) => host_body(if is_unknown { "unknown" } else { "w1" }, span)
      }

      keyed = olga.with_header("idempotency-key", "key-{n}")
      reply = keyed.post("/exceptions", body)
      expect reply.status() == match ask.outcome {
        :unknown => 404
        :too_long => 400
        :new | :repeat => if left > 0 { 201 } else { 429 }
      }

      if reply.status() == 201 {
        left -= 1
        saved.push((keyed, body, reply.body))
      }
    }

    for _ in 0..left { expect ask_for_role(olga, "pci").status() == 201 }
    expect ask_for_role(olga, "pci").status() == 429
  })
}

test "a request for a role is charged for just what it makes, even as the role's hosts change" {
  set_time_limit(2m)
  with_server(() => {
    olga = set_up_roles()
    add_hosts("rest", 95)
    use_all_but_100(olga)
    replies = simulate(only: [], () => tasks.map_index(4, at => match at {
      0 => ask_for_role(olga, "web")
      1 => put_host("d1", ["web"])
      2 => put_host("w2", ["web"], team: "bank")
      else => admin().delete("/hosts/w10")
    }))

    left = 5 - made(replies[0], "host").size
    expect ask_for_role(olga, "rest").status() == 201
    for _ in 0..left { expect ask_for_role(olga, "pci").status() == 201 }
    expect ask_for_role(olga, "pci").status() == 429
    expect count_exceptions("host=w10&status=pending") == 0
  })
}

// Keys and access

test "a key is shown once, and works until it's revoked" {
  with_server(() => {
    key = issue_key("ida", `"auditor"`)
    expect holder_of(key).get("/layers").status() == 200
    listed = admin().get("/keys")
    expect listed.text_at("keys.0.holder") == "ida" and not listed.contains(key.text_at("key"))

    expect admin().delete("/keys/{key.text_at("id")}").status() == 204
    expect holder_of(key).get("/layers").status() == 401
    expect issue_key("web9", `{"agent":"web9"}`).status() == 409
    expect issue_key("eve", `"admin"`).status() == 400
  })
}

test "an owner lists only their own team's hosts, and loses one that moves" {
  with_server(() => {
    _ = put_host("web1")
    _ = put_host("pay1", team: "bank")
    owner = owner_of("shop")
    listed = owner.get("/hosts")
    expect listed.int_at("hosts.size") == 1 and listed.text_at("hosts.0.name") == "web1"

    _ = put_host("web1", team: "bank")
    expect owner.get("/hosts").int_at("hosts.size") == 0
    expect owner.get("/hosts/web1").status() == 404
  })
}

// The statuses are for an administrator, an auditor, web1's owner, another team's owner, web1's
// agent and another host's agent.
const access_table: List<(Text, Text, Text)> = [
  ("GET /layers", "", "200 200 403 403 403 403"),
  ("GET /layers/company", "", "200 200 403 403 403 403"),
  ("GET /layers/role/web", "", "200 200 403 403 403 403"),
  ("GET /layers/company?version=1", "", "200 200 403 403 403 403"),
  ("GET /layers/role/web?version=1", "", "200 200 403 403 403 403"),
  ("GET /layers/company/versions", "", "200 200 403 403 403 403"),
  ("GET /layers/role/web/versions", "", "200 200 403 403 403 403"),
  ("PUT /layers/company", `{"settings":{}}`, "200 403 403 403 403 403"),
  ("PUT /layers/host/web1", `{"settings":{}}`, "201 403 403 403 403 403"),
  ("POST /layers/company/preview", `{"settings":{}}`, "200 403 403 403 403 403"),
  ("POST /layers/role/web/preview", `{"settings":{}}`, "200 403 403 403 403 403"),
  ("DELETE /layers/company", "", "204 403 403 403 403 403"),
  ("DELETE /layers/role/web", "", "204 403 403 403 403 403"),
  ("POST /layers/company/restore", `{"version":1}`, "200 403 403 403 403 403"),
  ("POST /layers/role/web/restore", `{"version":1}`, "200 403 403 403 403 403"),
  ("GET /hosts", "", "200 200 200 200 403 403"),
  ("GET /hosts/web1", "", "200 200 200 404 403 404"),
  ("PUT /hosts/web1", `{"site":"lima","roles":["web"],"team":"shop"}`, "200 403 403 403 403 403"),
  ("GET /hosts/web1/settings", "", "200 200 200 404 403 404"),
  ("POST /hosts/web1/check-ins", `{"actual":{}}`, "403 403 403 404 200 404"),
  ("GET /conflicts", "", "200 200 200 200 403 403"),
  ("GET /exceptions", "", "200 200 403 403 403 403"),
  ("GET /exceptions?host=web1", "", "200 200 200 404 403 404"),
  (
    "POST /exceptions",
    `{"host":"web1","setting":"a","reason":"b","until":"2028-01-01T00:00:00Z"}`,
    "201 403 201 404 403 404",
  ),
  (
    "POST /exceptions",
    `{"role":"web","setting":"a","reason":"b","until":"2028-01-01T00:00:00Z"}`,
    "201 403 201 404 403 403",
  ),
  ("GET /exceptions/ID", "", "200 200 200 404 403 404"),
  ("POST /exceptions/ID/approve", "", "200 403 403 403 403 403"),
  ("POST /exceptions/ID/cancel", "", "200 403 409 404 403 404"),
  ("GET /contests", "", "200 200 403 403 403 403"),
  ("GET /contests?host=web1", "", "200 200 200 404 403 404"),
  ("GET /contests/released", "", "200 200 403 403 403 403"),
  ("GET /contests/released?host=web1", "", "200 200 200 404 403 404"),
  ("POST /contests/release", `{"host":"web1","setting":"a","note":"b"}`, "409 403 409 404 403 404"),
  ("GET /differences", "", "200 200 403 403 403 403"),
  ("GET /differences?host=web1", "", "200 200 200 404 403 404"),
  ("GET /differences/ended", "", "200 200 403 403 403 403"),
  ("GET /differences/ended?host=web1", "", "200 200 200 404 403 404"),
  ("DELETE /hosts/none", "", "404 403 403 403 403 403"),
  ("GET /keys", "", "200 403 403 403 403 403"),
  ("POST /keys", `{"holder":"eve","grant":"auditor"}`, "201 403 403 403 403 403"),
  ("DELETE /keys/none", "", "404 403 403 403 403 403"),
]

test "each route answers only those who may use it" {
  with_server(() => {
    _ = put_layer("company", `{}`)
    _ = put_layer("role/web", `{}`)
    _ = put_host("web1", ["web"])
    _ = put_host("pay1", team: "bank")
    callers = [
      admin(),
      auditor(),
      owner_of("shop"),
      owner_of("bank"),
      agent_of("web1"),
      agent_of("pay1"),
    ]
    id = ask_exception(admin(), "port", 1h).text_at("id")
    for (route, body, expected) in access_table {
      (method, rest) = route.cut(' ')
      path = (rest else "").replace("ID", id)
      statuses = callers.map(caller => "{caller.call(method, path, body).status()}")
      expect (route, statuses.join(" ")) == (route, expected)
      expect anonymous().call(method, path, body).status() == 401
    }
  })
}

// The query names that README.md gives a route.
fn names_taken(method: Str, path: Str) -> List<Text> {
  is_layer = path.starts_with("/layers/")
  if path.ends_with("/preview") { return ["from", "limit", "based_on"] }
  if method != "GET" {
    return if is_layer { ["based_on"] } else { [] }
  }

  if path.ends_with("/versions") or path is "/layers" | "/hosts" | "/conflicts" | "/keys" {
    return ["from", "limit"]
  }

  if path == "/exceptions" { return ["from", "limit", "host", "status"] }
  if path.starts_with("/contests") or path.starts_with("/differences") {
    return ["from", "limit", "host"]
  }

  if is_layer { ["version"] } else { [] }
}

fn all_that_is_saved() -> List<Text> {
  ["/layers", "/hosts", "/keys", "/exceptions", "/contests"].map(list => admin().get(list).body)
}

type QueryName = Text where 1 <= it.size <= 40

test "each route refuses just the query names that it doesn't take" (drawn: QueryName) {
  set_time_limit(5m)
  with_server(() => {
    agent = web1_with(port_22)
    _ = put_layer("role/web", `{}`)
    id = ask_exception(admin(), "port", 1h).text_at("id")
    for (route, body, _) in access_table {
      (method, rest) = route.cut(' ')
      (path, query) = (rest else "").cut('?')
      caller = if path.ends_with("/check-ins") { agent } else { admin() }
      start = "{path.replace("ID", id)}?{query else ""}&"
      names: List<Text> = [drawn, "from", "limit", "host", "status", "version", "based_on"]
      taken = names_taken(method, path)

      saved = all_that_is_saved()
      for name in names.filter(name => not taken.has(name)) {
        target = "{start}{name.percent_encode()}=0"
        expect (route, complaint(caller.call(method, target, body)))
          == (route, "400 unknown_name {name}")
        expect anonymous().call(method, target, body).status() == 401
      }

      expect all_that_is_saved() == saved
      for name in taken {
        expect not caller.call(method, "{start}{name}=0", body).contains("unknown_name")
      }
    }
  })
}

// A team with a host, and one of each kind of record. The next two tests find the routes
// themselves.
fn set_up_team(name: Str) -> Customer {
  host = "{name}-host"
  _ = put_layer("host/{host}", "\{\"port\":\{\"set\":22},\"motd\":\{\"set\":\"{name}\"}}")
  _ = put_layer("company", `{}`)
  _ = put_layer("role/{name}-a", `{"swap":{"set":1}}`)
  _ = put_layer("role/{name}-b", `{"swap":{"set":2}}`)
  _ = put_host(host, ["{name}-a", "{name}-b"], team: name)
  (owner, agent) = (owner_of(name), agent_of(host))
  spare = issue_key("{name}-spare", "\{\"owner\":\"{name}\"}")
  for round in 0..2 {
    for port in [80, 22, 80, 22, 80, 22, 80] { _ = report(agent, "\{\"port\":{port}}") }
    if round == 0 { expect release(owner, "port", host).status() == 200 }
  }

  expect approve(ask_exception(owner, "motd", 24h, host).text_at("id")).status() == 200
  _ = ask_exception(owner, "port", 24h, host)
  _ = ask_for_role(owner, "{name}-a", 24h)
  Customer {
    people: [owner, agent],
    staff: [admin()],
    staff_only: ["/layers/*", "/keys/*", "PUT DELETE /hosts/:name", "/exceptions/:id/approve"],
    leavers: [(holder_of(spare), admin().new_request("DELETE", "/keys/{spare.text_at("id")}", ""))],
  }
}

test "no route shows or changes another team's records" {
  set_time_limit(5m)
  access_test.run(with_server, set_up_team)
}

// An owner or an agent could otherwise learn of another team's host by a count, an id or a refusal.
test "one team can't tell that another has a host, or what has happened to it" {
  set_time_limit(5m)
  two_worlds.run(with_server, worlds => {
    (agent, owner, banker) = (web1_with(port_22), owner_of("shop"), owner_of("bank"))
    _ = report(agent, `{"port":80}`)
    _ = worlds.secretly(owner: banker, outsiders: [owner, agent, anonymous()], () => {
      _ = put_host("pay1", ["pay", "web"], site: "vault", team: "bank")
      secret_agent = agent_of("pay1")
      _ = undo_port(secret_agent, 3)
      _ = release(banker, "port", "pay1")
      _ = undo_port(secret_agent, 3)
      _ = put_layer("host/pay1", `{"swap":{"set":1}}`)
      _ = put_layer("site/vault", `{"motd":{"set":"x"}}`)
      _ = put_layer("role/pay", `{"motd":{"extend":[]}}`)
      approve(ask_exception(banker, "swap", 24h, "pay1").text_at("id"))
    })

    _ = report(agent, `{"port":22}`)
    _ = ask_exception(owner, "port", 1h)
    for role in ["web", "pay"] { _ = ask_for_role(owner, role) }
    worlds.also_get([
      "/hosts?limit=1", "/conflicts?limit=1", "/hosts/pay1", "/differences?host=pay1",
    ])
  })
}

test "one team can't tell that another's retired host had the name of its own" {
  set_time_limit(5m)
  two_worlds.run(with_server, worlds => {
    (owner, banker) = (owner_of("shop"), owner_of("bank"))
    _ = put_layer("company", port_22)
    _ = worlds.secretly(owner: admin(), outsiders: [owner, anonymous()], () => {
      _ = put_host("web1", team: "bank")
      secret_agent = agent_of("web1")
      _ = undo_port(secret_agent, 3)
      _ = release(banker, "port")
      _ = undo_port(secret_agent, 3)
      _ = approve(ask_exception(banker, "swap", 24h).text_at("id"))
      _ = ask_exception(banker, "port", 24h)
      admin().delete("/hosts/web1")
    })

    _ = put_host("web1")
    _ = undo_port(agent_of("web1"), 1)
    _ = ask_exception(owner, "port", 1h)
    worlds.also_get(["/exceptions?host=web1&limit=1", "/differences/ended?host=web1&limit=1"])
  })
}

test "no sequence of requests breaks a rule or causes a panic" (seed: request_search.Seed) {
  set_time_limit(5m)
  request_search.run(with_server, seed, set_up_team)
}

// Failures

// Each run has a different crash, power loss, full disk or failed sync.
test "whatever fails, an approval that was confirmed holds, and a difference is recorded once" {
  set_time_limit(2m)
  with_server(() => {
    agent = web1_with(`{"port":{"set":22},"swap":{"set":5}}`)
    _ = report(agent, `{}`)
    id = ask_exception(admin(), "port", 1000h).text_at("id")
    replies = simulate(() => tasks.map_index(2, at => if at == 0 {
      approve(id)
    } else {
      report(agent, `{"swap":5}`)
    }))

    is_in_force = admin().get("/exceptions/{id}").text_at("status") == "in_force"
    if replies[0].end is :status(200) { expect is_in_force }
    ended = admin().get("/differences/ended").int_at("differences.size")
    if replies[1].end is :status(200) { expect ended == 1 }
    expect ended + admin().get("/differences").int_at("differences.size") == 2

    expect orders(report(agent, `{"swap":5}`))
      == if is_in_force { "port:excepted" } else { "port=22" }
    expect admin().get("/differences/ended").int_at("differences.size") == 1
  })
}

test "whatever fails, a layer is its latest version, and a write that was confirmed is kept" {
  set_time_limit(2m)
  with_server(() => {
    for port in [1, 2] { _ = put_layer("company", port_of(port)) }
    replies = simulate(() => tasks.map_index(3, at => match at {
      0 => put_layer("company?based_on=2", port_of(3))
      1 => admin().delete("/layers/company?based_on=2")
      else => restore("company", 1, "?based_on=2")
    }))

    layer = admin().get("/layers/company")
    now = if layer.status() == 404 { "gone" } else { layer.json_at("settings") }
    outcomes: List<Text> = [
      "{port_of(3)} 3:ada 2:ada 1:ada",
      "gone 3:ada:deleted 2:ada 1:ada",
      "{port_of(1)} 3:bo:from1 2:ada 1:ada",
      "{port_of(2)} 2:ada 1:ada",
    ]

    outcome = "{now} {versions_of("company")}"
    expect outcomes.has(outcome)
    for at, reply in replies {
      if reply.end is :status(200 | 204) { expect outcome == outcomes[at] }
    }
  })
}

test "whatever fails, a request for a role makes all of its exceptions or none, and only once" {
  set_time_limit(2m)
  with_server(() => {
    olga = set_up_roles().with_header("idempotency-key", "same")
    body = role_body("web", 1000h)
    reply = simulate(() => olga.post("/exceptions", body))
    count = count_exceptions()
    expect count is 0 | 3

    again = olga.post("/exceptions", body)
    if reply.end is :status(201) { expect count == 3 and again.body == reply.body }
    expect made(again, "host") == ["w1", "w10", "w2"] and count_exceptions() == 3
  })
}
