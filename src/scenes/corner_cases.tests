// Corners where several features meet, which a change to any one of them could disturb.
import server/scenarios { Reply, TestClient, kill, start }
import ./helpers {
  admin, admin_token, agent_of, approve, ask_exception, complaint, holder_of, host_body, issue_key,
  orders, owner_of, port_22, port_of, put_host, put_layer, refusal, release, report, role_body,
  second_admin, trace_at, with_server,
}

with scenarios

// Registers h in team shop, with its port set to 22, and returns its agent.
fn set_up() -> TestClient {
  _ = put_layer("company", port_22)
  _ = put_host("h", ["web"])
  agent_of("h")
}

fn cancel(person: TestClient, id: Str) -> Reply { person.post("/exceptions/{id}/cancel", "") }

// Reports the port as 80 this many times, each after applying the previous answer's correction.
// Returns the orders in each answer.
fn fight(agent: TestClient, times: Int) -> List<Text> {
  var answers = List<Text>(), applied = List<Text>()
  for _ in 0..times {
    answer = report(agent, `{"port":80}`, applied)
    answers.push(orders(answer))
    applied =
      List.filled_by(answer.int_at("corrections.size"), at => answer.text_at("corrections.{at}.id"))
  }

  answers
}

test "a key is issued once, and outlasts the administrator who issued it" {
  with_server(() => {
    bo = second_admin().with_header("idempotency-key", "same")
    body = `{"holder":"ida","grant":"auditor"}`
    key = bo.post("/keys", body)
    expect key.status() == 201 and refusal(bo.post("/keys", body)) == "409 already_done"
    expect admin().get("/keys").int_at("keys.size") == 1

    start(["ADMIN_TOKENS=ada:{admin_token}"])
    expect second_admin().get("/layers").status() == 401
    expect holder_of(key).get("/layers").status() == 200
    expect admin().get("/keys").text_at("keys.0.issued_by") == "bo"
  })
}

test "a malformed report leaves no trace, and a reported 1.0 is the integer 1" {
  with_server(() => {
    agent = set_up()
    for body in [`{"actual":{"port":80},"applied":null}`, `{"actual":{"port":80,"q":1,"q":1}}`] {
      expect agent.post("/hosts/h/check-ins", body).status() == 400
    }

    expect not admin().get("/hosts/h").contains("last_check_in")
    expect admin().get("/differences").int_at("differences.size") == 0

    _ = put_layer("site/oslo", `{"a":{"set":1},"b":{"set":"1.0"}}`)
    expect orders(report(agent, `{"port":22,"a":1.0,"b":1.0}`)) == `b="1.0"`
    expect admin().get("/differences").json_at("differences.0.last.actual") == "1"
  })
}

test "an exception stays with a host that changes team, and its requester keeps only the repeat" {
  with_server(() => {
    (agent, key) = (set_up(), issue_key("sam", `{"owner":"shop"}`))
    (sam, body) = (holder_of(key), host_body("h", setting: "port"))
    keyed = sam.with_header("idempotency-key", "same")
    first = keyed.post("/exceptions", body)
    id = first.text_at("id")
    _ = put_host("h", team: "bank")

    again = keyed.post("/exceptions", body)
    expect again.status() == 201 and again.body == first.body
    expect sam.post("/exceptions", body).status() == 404
    expect sam.get("/exceptions/{id}").status() == 404
    expect admin().delete("/keys/{key.text_at("id")}").status() == 204
    expect keyed.post("/exceptions", body).status() == 401

    expect approve(id).status() == 200
    expect orders(report(agent, `{"port":80}`)) == "port:excepted"
    expect cancel(owner_of("bank"), id).status() == 200
    expect orders(report(agent, `{"port":80}`)) == "port=22"
  })
}

test "a retirement cancels the host's exceptions, and leaves its layer to its successor" {
  with_server(() => {
    _ = set_up()
    _ = put_layer("host/h", port_of(2222))
    id = ask_exception(owner_of("shop"), "port", 1h, "h").text_at("id")
    expect admin().delete("/hosts/h").status() == 204
    shown = admin().get("/exceptions/{id}")
    expect shown.text_at("status") == "canceled" and shown.text_at("canceled.by") == "ada"
    expect cancel(admin(), id).status() == 404

    _ = put_host("h", team: "bank")
    expect refusal(cancel(admin(), id)) == "409 already_over"
    settings = owner_of("bank").get("/hosts/h/settings")
    expect settings.int_at("settings.0.value") == 2222
    expect trace_at(settings, "settings.0") == "company:overridden host/h:supplied"
    expect orders(report(agent_of("h"), `{"port":22}`)) == "port=2222"
  })
}

test "an unknown query name comes after an administrator's 403, and before any other refusal" {
  with_server(() => {
    _ = set_up()
    expect owner_of("shop").put("/layers/company?x=1", `{"settings":{}}`).status() == 403
    expect complaint(admin().put("/layers/company?y=1&x=1", `{`)) == "400 unknown_name y"
    expect complaint(owner_of("bank").get("/hosts/h?x=1")) == "400 unknown_name x"
    expect admin().get("/layers/company").int_at("version") == 1
  })
}

test "a layer's deletion is refused for an empty body that's sent in chunks" {
  with_server(() => {
    _ = set_up()
    headers = "host: 127.0.0.1\r\nauthorization: Bearer {admin_token}\r\ntransfer-encoding: chunked"
    request = "DELETE /layers/company HTTP/1.1\r\n{headers}\r\n\r\n0\r\n\r\n"
    replies = scenarios.write("ada", request, 2s)
    expect replies.size == 1 and replies[0].status() == 400 and replies[0].contains("takes no body")
    expect admin().get("/layers/company").int_at("version") == 1
  })
}

test "a contest keeps its reversals under an exception, outside the layers and through a kill" {
  with_server(() => {
    agent = set_up()
    expect fight(agent, 4) == ["port=22", "port=22", "port=22", "port:contested"]
    _ = report(agent, `{"port":22}`)
    id = approve(ask_exception(admin(), "port", 1h, "h").text_at("id")).text_at("id")
    expect orders(report(agent, `{"port":80}`)) == "port:excepted"
    open = admin().get("/differences")
    expect open.json_at("differences.0.was_excepted") == "true"
    expect open.json_at("differences.0.was_contested") == "false"

    _ = put_layer("company", `{}`)
    expect orders(report(agent, `{"port":80}`)) == ""
    kill()
    start([])
    listed = admin().get("/contests")
    expect listed.int_at("contests.0.reversals.size") == 3
    released = release(owner_of("shop"), "port", "h")
    expect released.status() == 200
    expect released.json_at("reversals") == listed.json_at("contests.0.reversals")

    expect cancel(admin(), id).status() == 200
    _ = put_layer("company", port_22)
    expect fight(agent, 3) == ["port=22", "port=22", "port=22"]
  })
}

test "a full host is named only to a request for its role, and other refusals come first" {
  set_time_limit(2m)
  with_server(() => {
    _ = set_up()
    for _ in 0..2000 {
      expect ask_exception(admin(), "port", 1h, "h").status() == 201
    }

    sam = owner_of("shop")
    for (body, message) in [
      (host_body("h").replace(`{`, `{"role":null,`), "That host has too many open exceptions."),
      (role_body("web").replace(`{`, `{"host":null,`), "The host h has too many open exceptions."),
    ] {
      refused = sam.post("/exceptions", body)
      expect refused.status() == 409
      expect refused.body == "\{\"error\":\"too_many_open\",\"message\":\"{message}\"}"
    }

    expect refusal(ask_exception(sam, "port", 367 * 24h, "h")) == "400 too_long"
    expect ask_exception(owner_of("bank"), "port", 367 * 24h, "h").status() == 404
  })
}
