// Runs the whole server through crashes and disk faults. The tests of each feature are in scenes/.
import tasks
import server/scenarios
import ./scenes/helpers {
  admin, approve, ask_exception, count_exceptions, made, orders, port_of, put_layer, report,
  restore, role_body, set_up_roles, versions_of, web1_with, with_server,
}

with scenarios

// Each run has a different crash, power loss, full disk or failed sync.
test "whatever fails, an approval that was confirmed holds, and a difference is recorded once" {
  set_time_limit(2m)
  with_server(() => {
    agent = web1_with(`{"port":{"set":22},"swap":{"set":5}}`)
    _ = report(agent, `{}`)
    id = ask_exception(admin(), "port", 1000h).text_at("id")
    replies = simulate(() => tasks.map_index(2, at => if at == 0 {
      approve(id)
    } else {
      report(agent, `{"swap":5}`)
    }))

    is_in_force = admin().get("/exceptions/{id}").text_at("status") == "in_force"
    if replies[0].end is :status(200) { expect is_in_force }
    ended = admin().get("/differences/ended").int_at("differences.size")
    if replies[1].end is :status(200) { expect ended == 1 }
    expect ended + admin().get("/differences").int_at("differences.size") == 2

    expect orders(report(agent, `{"swap":5}`))
      == if is_in_force { "port:excepted" } else { "port=22" }
    expect admin().get("/differences/ended").int_at("differences.size") == 1
  })
}

test "whatever fails, a layer is its latest version, and a write that was confirmed is kept" {
  set_time_limit(2m)
  with_server(() => {
    for port in [1, 2] { _ = put_layer("company", port_of(port)) }
    replies = simulate(() => tasks.map_index(3, at => match at {
      0 => put_layer("company?based_on=2", port_of(3))
      1 => admin().delete("/layers/company?based_on=2")
      else => restore("company", 1, "?based_on=2")
    }))

    layer = admin().get("/layers/company")
    now = if layer.status() == 404 { "gone" } else { layer.json_at("settings") }
    outcomes: List<Text> = [
      "{port_of(3)} 3:ada 2:ada 1:ada",
      "gone 3:ada:deleted 2:ada 1:ada",
      "{port_of(1)} 3:bo:from1 2:ada 1:ada",
      "{port_of(2)} 2:ada 1:ada",
    ]

    outcome = "{now} {versions_of("company")}"
    expect outcomes.has(outcome)
    for at, reply in replies {
      if reply.end is :status(200 | 204) { expect outcome == outcomes[at] }
    }
  })
}

test "whatever fails, a request for a role makes all of its exceptions or none, and only once" {
  set_time_limit(2m)
  with_server(() => {
    olga = set_up_roles().with_header("idempotency-key", "same")
    body = role_body("web", 1000h)
    reply = simulate(() => olga.post("/exceptions", body))
    count = count_exceptions()
    expect count is 0 | 3

    again = olga.post("/exceptions", body)
    if reply.end is :status(201) { expect count == 3 and again.body == reply.body }
    expect made(again, "host") == ["w1", "w10", "w2"] and count_exceptions() == 3
  })
}
