// Requests for a role, and what any request uses of its caller's 5,000 exceptions a day.
import json
import tasks
import server/scenarios { TestClient, kill, start, wait }
import ./helpers {
  admin, agent_of, approve, ask_exception, ask_for_role, auditor, count_exceptions, host_body, made,
  orders, owner_of, put_host, refusal, report, retry_after, role_body, set_up_roles, with_server,
}

with scenarios

test "a request for a role makes an ordinary exception for each host that has it then" {
  with_server(() => {
    (olga, body) = (set_up_roles(), role_body("web"))
    keyed = olga.with_header("idempotency-key", "same")
    first = keyed.post("/exceptions", body)
    (ids, hosts) = (made(first, "id"), made(first, "host"))
    expect hosts == ["w1", "w10", "w2"] and Set.of(ids).size == 3
    for at, id in ids {
      shown = olga.get("/exceptions/{id}")
      expect shown.text_at("host") == hosts[at] and shown.text_at("status") == "pending"
      expect shown.text_at("requested.by") == "olga"
      for term in ["setting", "reason", "until"] {
        expect shown.text_at(term) == json.parse(body).at(term).text()
      }
    }

    expect keyed.post("/exceptions", body).body == first.body
    expect count_exceptions() == 3 and count_exceptions("host=d1") == 0

    for id in ids[..2] { expect approve(id).status() == 200 }
    expect olga.post("/exceptions/{ids[1]}/cancel", "").status() == 200
    expect orders(report(agent_of("w1"), `{"tls":"1.2"}`)) == "tls:excepted"
    for host in ["w10", "w2", "d1"] {
      expect orders(report(agent_of(host), `{"tls":"1.2"}`)) == `tls="1.3"`
    }

    _ = put_host("w1", ["pci"])
    _ = put_host("d1", ["db", "web"])
    expect keyed.post("/exceptions", body).body == first.body
    expect olga.get("/exceptions/{ids[0]}").text_at("status") == "in_force"
    expect count_exceptions("host=d1") == 0
    expect made(ask_for_role(olga, "web"), "host") == ["d1", "w10", "w2"]
    expect count_exceptions("host=w2&status=pending") == 2
  })
}

test "a request for a role is checked as one for a host is, and needs just one of the two" {
  with_server(() => {
    olga = set_up_roles()
    for target in [`"host":"w1","role":"web",`, "", `"role":null,`, `"role":"",`, `"role":"Web",`] {
      body = role_body("web").replace(`"role":"web",`, target)
      expect olga.post("/exceptions", body).status() == 400
    }

    expect olga.post("/exceptions", role_body("web").replace("old clients", " ")).status() == 400
    expect olga.post("/exceptions", role_body("web").replace("tls", "")).status() == 400
    expect refusal(ask_for_role(olga, "unused")) == "404 not_found"
    expect refusal(ask_for_role(olga, "web", 367 * 24h)) == "400 too_long"
    expect refusal(ask_for_role(olga, "web", -1s)) == "400 already_over"
    for outsider in [auditor(), agent_of("w2")] {
      for role in ["web", "unused"] {
        expect refusal(ask_for_role(outsider, role)) == "403 not_allowed"
      }
    }

    expect count_exceptions() == 0
  })
}

test "an owner's request for a role covers only their team's hosts" {
  with_server(() => {
    olga = set_up_roles()
    _ = put_host("pay1", ["web", "pay"], team: "bank")
    expect made(ask_for_role(olga, "web"), "host") == ["w1", "w10", "w2"]
    expect ask_for_role(olga, "pay").body == ask_for_role(olga, "unused").body
    expect count_exceptions("host=pay1") == 0
    expect made(ask_for_role(admin(), "web"), "host") == ["pay1", "w1", "w10", "w2"]
  })
}

test "a full host refuses its whole role, and the first that the caller looks after is named" {
  set_time_limit(2m)
  with_server(() => {
    olga = set_up_roles()
    ids = List.filled_by(2000, _ => ask_exception(admin(), "tls", 5h, "w2").text_at("id"))
    for _ in 0..2000 {
      expect ask_exception(admin(), "tls", 1h, "w10").status() == 201
    }

    expect refusal(ask_exception(admin(), "tls", 1h, "w2")) == "409 too_many_open"
    expect ask_for_role(olga, "web").text_at("message").contains(" w10 ")
    _ = put_host("pay1", ["web"], team: "bank")
    expect made(ask_for_role(owner_of("bank"), "web"), "host") == ["pay1"]

    wait(1h)
    refused = ask_for_role(olga, "web")
    expect refusal(refused) == "409 too_many_open" and refused.text_at("message").contains(" w2 ")
    expect count_exceptions() == 4001

    expect olga.post("/exceptions/{ids[0]}/cancel", "").status() == 200
    expect made(ask_for_role(olga, "web"), "host") == ["w1", "w10", "w2"]
  })
}

fn add_hosts(role: Str, count: Int) {
  for n in 0..count { expect put_host("{role}{n}", [role]).status() == 201 }
}

test "each of a role's exceptions uses one of the day's 5,000, and a refusal or a repeat uses none" {
  set_time_limit(2m)
  with_server(() => {
    olga = set_up_roles()
    add_hosts("batch", 2600)
    add_hosts("rest", 2399)
    (keyed, body) = (olga.with_header("idempotency-key", "same"), role_body("batch", 100h))
    scenarios.set_disk_fault(:full)
    expect keyed.post("/exceptions", body).status() == 507
    scenarios.set_disk_fault(:ok)
    wait(1m)

    first = keyed.post("/exceptions", body)
    expect first.status() == 201 and first.int_at("exceptions.size") == 2600
    expect refusal(olga.post("/exceptions", body)) == "429 too_many"
    expect refusal(ask_for_role(olga, "rest", 367 * 24h)) == "400 too_long"
    expect made(ask_for_role(olga, "pci"), "host") == ["w1"]
    expect ask_for_role(olga, "rest").int_at("exceptions.size") == 2399

    expect refusal(ask_exception(olga, "tls", 1h, "w1")) == "429 too_many"
    expect keyed.post("/exceptions", body).body == first.body
    expect made(ask_for_role(owner_of("shop"), "pci"), "host") == ["w1"]
    wait(Duration.from_seconds(retry_after(ask_for_role(olga, "web"))))
    expect made(ask_for_role(olga, "web"), "host").size == 3
    expect refusal(ask_for_role(olga, "pci")) == "429 too_many"

    kill()
    start([])
    expect keyed.post("/exceptions", body).body == first.body
    expect count_exceptions() == 5004
    for n in 0..2600 { expect count_exceptions("host=batch{n}") == 1 }
  })
}

test "the last of the day's requests for a host can be repeated, and a refusal uses none" {
  set_time_limit(2m)
  with_server(() => {
    olga = set_up_roles()
    hosts = ["w1", "w2", "w10"]
    for n in 0..4999 {
      expect ask_exception(olga, "tls", 1h, hosts[n % 3]).status() == 201
    }

    // These are the ones that have come back meanwhile. Then there's just one.
    var next = ask_for_role(olga, "pci")
    while next.status() == 201 { next = ask_for_role(olga, "pci") }
    wait(Duration.from_seconds(retry_after(next)))

    expect ask_exception(olga, "tls", 1h, "unknown").status() == 404
    keyed = olga.with_header("idempotency-key", "same")
    body = host_body("w1")
    replies = List.filled_by(3, _ => keyed.post("/exceptions", body))
    expect replies.map(reply => reply.status()) == [201, 201, 201]
    expect replies.all(reply => reply.text_at("id") == replies[0].text_at("id"))
    expect refusal(ask_exception(olga, "tls", 1h, "w1")) == "429 too_many"
    expect refusal(ask_exception(olga, "tls", 367 * 24h, "w1")) == "400 too_long"
  })
}

// Leaves the asker 100 of the day's 5,000, which is enough for one more request for "batch".
fn use_all_but_100(asker: TestClient) {
  add_hosts("batch", 100)
  for _ in 0..49 { expect ask_for_role(asker, "batch").status() == 201 }
}

test "of several requests at once that only fit once, one is saved, and its copies get its answer" {
  set_time_limit(2m)
  with_server(() => {
    olga = set_up_roles()
    use_all_but_100(olga)
    is_for_role = each(true, false)
    body = if is_for_role { role_body("batch") } else { host_body("batch0") }
    if not is_for_role {
      for _ in 0..33 { expect ask_for_role(olga, "web").status() == 201 }
    }

    are_copies = each(true, false)
    replies = simulate(only: [], () => tasks.map_index(3, at => {
      key = if are_copies { 0 } else { at }
      olga.with_header("idempotency-key", "key-{key}").post("/exceptions", body)
    }))

    statuses = replies.map(reply => reply.status()).sorted()
    expect statuses == if are_copies { [201, 201, 201] } else { [201, 429, 429] }
    if are_copies { expect replies.all(reply => reply.body == replies[0].body) }
    expect count_exceptions("host=batch0") == 50
  })
}

type Outcome = new | repeat | unknown | too_long
data Ask { is_for_role: Bool, outcome: Outcome }
type Asks = List<Ask> where it.size <= 12

test "whatever is requested, only a new exception uses one of the 5,000, or is refused for it" (
  asks: Asks,
) {
  set_time_limit(5m)
  with_server(() => {
    olga = set_up_roles()
    add_hosts("batch", 49)
    for _ in 0..102 { expect ask_for_role(olga, "batch").status() == 201 }

    // Each request covers just w1, and there are two left.
    var left = 2, saved = List<(TestClient, Text, Text)>()
    for n, ask in asks {
      if ask.outcome is :repeat {
        (keyed, body, answer) = saved.last() else continue
        expect keyed.post("/exceptions", body).body == answer
        continue
      }

      span = if ask.outcome is :too_long { 367 * 24h } else { 1h }
      body = match (ask.is_for_role, ask.outcome is :unknown) {
        (true, is_unknown) => role_body(if is_unknown { "unknown" } else { "pci" }, span)
        (false, is_unknown) => host_body(if is_unknown { "unknown" } else { "w1" }, span)
      }

      keyed = olga.with_header("idempotency-key", "key-{n}")
      reply = keyed.post("/exceptions", body)
      expect reply.status() == match ask.outcome {
        :unknown => 404
        :too_long => 400
        :new | :repeat => if left > 0 { 201 } else { 429 }
      }

      if reply.status() == 201 {
        left -= 1
        saved.push((keyed, body, reply.body))
      }
    }

    for _ in 0..left { expect ask_for_role(olga, "pci").status() == 201 }
    expect ask_for_role(olga, "pci").status() == 429
  })
}

test "a request for a role is charged for just what it makes, even as the role's hosts change" {
  set_time_limit(2m)
  with_server(() => {
    olga = set_up_roles()
    add_hosts("rest", 95)
    use_all_but_100(olga)
    replies = simulate(only: [], () => tasks.map_index(4, at => match at {
      0 => ask_for_role(olga, "web")
      1 => put_host("d1", ["web"])
      2 => put_host("w2", ["web"], team: "bank")
      else => admin().delete("/hosts/w10")
    }))

    left = 5 - made(replies[0], "host").size
    expect ask_for_role(olga, "rest").status() == 201
    for _ in 0..left { expect ask_for_role(olga, "pci").status() == 201 }
    expect ask_for_role(olga, "pci").status() == 429
    expect count_exceptions("host=w10&status=pending") == 0
  })
}
