// A host's merged settings, and its retirement.
import tasks
import server/scenarios { kill, start, wait }
import ./helpers {
  admin, agent_of, approve, ask_exception, ask_for_role, auditor, grant_exception, orders, owner_of,
  port_22, put_host, put_layer, refusal, release, report, trace_at, undo_port, web1_with,
  with_server,
}

with scenarios

// Hosts and their settings

test "each of a host's values is traced to its own layers, and to no others" {
  with_server(() => {
    _ = put_layer("company", `{"dns":{"set":["a"]},"port":{"set":22}}`)
    _ = put_layer("site/oslo", `{"dns":{"set":["b"]}}`)
    _ = put_layer("role/web", `{"dns":{"extend":["w"]}}`)
    _ = put_layer("role/db", `{"dns":{"extend":["d"]}}`)
    _ = put_layer("host/web1", `{"port":{"set":2222}}`)
    for label in ["site/lima", "role/oslo", "host/web"] {
      _ = put_layer(label, `{"dns":{"set":[]},"other":{"set":1}}`)
    }

    expect put_host("web1", ["web", "db", "web"]).status() == 201
    shown = admin().get("/hosts/web1/settings")
    expect shown.int_at("settings.size") == 2
    expect shown.json_at("settings.0.value") == `["b","d","w"]`
    expect trace_at(shown, "settings.0")
      == "company:overridden site/oslo:supplied role/db:supplied role/web:supplied"
    expect shown.json_at("settings.0.trace.2.entry") == `{"extend":["d"]}`
    expect shown.int_at("settings.1.value") == 2222
    expect trace_at(shown, "settings.1") == "company:overridden host/web1:supplied"

    expect put_host("web1", site: "lima").status() == 200
    expect admin().get("/hosts/web1").text_at("site") == "lima"
    expect admin().get("/hosts/web1/settings").json_at("settings.0.value") == "[]"
    expect admin().get("/hosts/web2/settings").status() == 404
  })
}

test "a conflict is listed for the hosts that have both roles, until the roles agree" {
  with_server(() => {
    _ = put_layer("company", `{"swap":{"set":5},"tz":{"set":"UTC"}}`)
    _ = put_layer("role/web", `{"swap":{"set":60}}`)
    _ = put_layer("role/db", `{"swap":{"set":1}}`)
    _ = put_host("a", ["web"])
    _ = put_host("b", ["web", "db"])

    first = admin().get("/conflicts?limit=1")
    expect first.int_at("hosts.size") == 0
    second = admin().get("/conflicts?limit=1&from={first.text_at("next")}")
    expect second.text_at("hosts.0.host") == "b" and second.int_at("hosts.0.settings.size") == 1
    expect second.text_at("hosts.0.settings.0.conflict") == "equal_ranks_disagree"
    expect not second.contains(`"value"`)
    expect trace_at(second, "hosts.0.settings.0")
      == "company:unused role/db:conflicting role/web:conflicting"

    _ = put_layer("role/db", `{"swap":{"set":60}}`)
    expect admin().get("/conflicts").int_at("hosts.size") == 0
  })
}

// Retiring a host

test "a retired host leaves its history, and a new one with its name starts afresh" {
  with_server(() => {
    old_agent = web1_with(`{"port":{"set":22}}`)
    _ = put_host("web10")
    neighbor = agent_of("web10")
    for agent in [old_agent, neighbor] { _ = undo_port(agent, 3) }
    _ = grant_exception("port", 5h)
    pending = ask_exception(admin(), "port", 5h).text_at("id")
    wait(1h)

    expect admin().delete("/hosts/web1").status() == 204
    expect admin().get("/hosts/web1").status() == 404
    ended = auditor().get("/differences/ended?host=web1")
    expect ended.text_at("differences.0.ending") == "host_retired"
    expect ended.int_at("differences.0.seconds") == 3600
    expect admin().get("/contests/released?host=web1").int_at("contests.size") == 1

    expect put_host("web1").status() == 201
    expect not admin().get("/hosts/web1").contains("last_check_in")
    expect report(old_agent, `{}`).status() == 401
    expect approve(pending).status() == 409
    expect undo_port(agent_of("web1"), 2) == "port=22"
    expect orders(report(neighbor, `{}`)) == "port:contested"
  })
}

test "a retired host's lapsed request can't be approved, even if the clock is set back" {
  with_server(() => {
    _ = put_host("web1")
    id = ask_exception(admin(), "port", 1h).text_at("id")
    wait(2h)
    expect admin().delete("/hosts/web1").status() == 204
    scenarios.move_clock(-2h)
    expect approve(id).status() == 404
  })
}

test "a new host doesn't get a retired one's expired exception when the clock is set back" {
  with_server(() => {
    _ = put_host("web1")
    _ = grant_exception("port", 1h)
    wait(2h)
    expect admin().delete("/hosts/web1").status() == 204
    agent = web1_with(port_22)
    scenarios.move_clock(-2h)
    expect orders(report(agent, `{"port":80}`)) == "port=22"
  })
}

test "a retired host's exceptions don't fill its successor when the clock is set back" {
  set_time_limit(2m)
  with_server(() => {
    _ = put_host("web1")
    (owner, banker) = (owner_of("shop"), owner_of("bank"))
    for _ in 0..2000 { expect ask_exception(owner, "port", 1h).status() == 201 }
    wait(2h)
    expect admin().delete("/hosts/web1").status() == 204
    _ = put_host("web1", ["web"], team: "bank")
    scenarios.move_clock(-2h)

    expect ask_for_role(banker, "web").status() == 201
    for _ in 1..2000 { expect ask_exception(banker, "port", 1h).status() == 201 }
    expect refusal(ask_exception(banker, "port", 1h)) == "409 too_many_open"
    expect refusal(ask_for_role(banker, "web")) == "409 too_many_open"
  })
}

test "a host's exception holds even if the clock is set back to before it was registered" {
  with_server(() => {
    (agent, owner) = (web1_with(port_22), owner_of("shop"))
    scenarios.move_clock(-2h)
    kill()
    start([])
    id = grant_exception("port", 1h)
    expect put_host("web1", site: "lima").status() == 200
    expect orders(report(agent, `{"port":80}`)) == "port:excepted"
    expect owner.get("/exceptions/{id}").text_at("status") == "in_force"
  })
}

test "a team that takes a retired host's name doesn't get its history" {
  with_server(() => {
    _ = put_layer("company", port_22)
    _ = put_host("web1", team: "bank")
    _ = undo_port(agent_of("web1"), 3)
    id = ask_exception(owner_of("bank"), "port", 1h).text_at("id")
    expect admin().delete("/hosts/web1").status() == 204

    (agent, owner, ida) = (web1_with(port_22), owner_of("shop"), auditor())
    _ = undo_port(agent, 3)
    _ = release(owner, "port")
    _ = ask_exception(owner, "port", 1h)
    expect owner.get("/exceptions/{id}").status() == 404
    expect owner.post("/exceptions/{id}/cancel", "").status() == 404
    for (list, field, own, all) in [
      ("/differences/ended?host=web1", "differences.size", 3, 7),
      ("/contests/released?host=web1", "contests.size", 1, 2),
      ("/exceptions?host=web1", "exceptions.size", 1, 2),
    ] {
      expect (owner.get(list).int_at(field), ida.get(list).int_at(field)) == (own, all)

      // Nor does a cursor lead past the new host's own records.
      cursor = ida.get("{list}&limit={all - 1}").text_at("next")
      expect owner.get("{list}&from={cursor}").int_at(field) == 0
    }
  })
}

test "a check-in that races with its host's retirement leaves nothing open" {
  with_server(() => {
    agent = web1_with(port_22)
    statuses = simulate(only: [], () => tasks.map_index(2, at => {
      if at == 0 { admin().delete("/hosts/web1").status() } else { report(agent, `{}`).status() }
    }))

    recorded = admin().get("/differences/ended").int_at("differences.size")
    expect statuses[0] == 204 and (statuses[1], recorded) is (200, 1) | (401, 0)
    expect admin().get("/differences").int_at("differences.size") == 0
  })
}
