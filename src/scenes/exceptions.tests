// Requesting, approving and canceling an exception for one host.
import json
import tasks
import server/scenarios { kill, start, wait }
import ./helpers {
  admin, agent_of, approve, ask_exception, grant_exception, orders, owner_of, port_22, put_host,
  refusal, report, web1_with, with_server,
}

with scenarios

test "an exception stops corrections from its approval to its end, for one setting of one host" {
  with_server(() => {
    agent = web1_with(`{"port":{"set":22},"swap":{"set":5}}`).with_header("idempotency-key", "same")
    _ = put_host("web2")
    id = ask_exception(owner_of("shop"), "port", 2h).text_at("id")
    expect admin().get("/exceptions?status=pending").text_at("exceptions.0.requested.by")
      == "shop-owner"
    expect orders(report(agent, `{}`)) == "port=22 swap=5"

    expect approve(id).text_at("status") == "in_force"
    expect admin().get("/exceptions?status=pending").int_at("exceptions.size") == 0
    expect admin().get("/exceptions?host=web2").int_at("exceptions.size") == 0
    expect orders(report(agent_of("web2"), `{}`)) == "port=22 swap=5"
    kill()
    start([])
    wait(119m)
    expect orders(report(agent, `{}`)) == "swap=5 port:excepted"

    wait(1m)
    expect orders(report(agent, `{}`)) == "port=22 swap=5"
    expect admin().get("/exceptions/{id}").text_at("status") == "expired"
  })
}

test "of two exceptions that overlap, each holds until it's canceled" {
  with_server(() => {
    (agent, owner) = (web1_with(`{"port":{"set":22}}`), owner_of("shop"))
    for id in [grant_exception("port", 1h), grant_exception("port", 2h)] {
      expect orders(report(agent, `{}`)) == "port:excepted"
      expect owner.post("/exceptions/{id}/cancel", "").text_at("status") == "canceled"
    }

    expect orders(report(agent, `{}`)) == "port=22"
  })
}

test "an exception needs an end in the future, and can't be approved once it's over" {
  with_server(() => {
    _ = put_host("web1")
    expect ask_exception(admin(), "port", -1ms).status() == 400
    expect admin().post("/exceptions", `{"host":"web1","setting":"a","reason":"b"}`).status() == 400

    late = ask_exception(admin(), "port", 1h).text_at("id")
    denied = ask_exception(admin(), "port", 5h).text_at("id")
    expect admin().post("/exceptions/{denied}/cancel", "").status() == 200
    wait(1h)
    expect approve(late).status() == 409 and approve(denied).status() == 409
  })
}

test "an exception is requested for 366 days at most, whoever asks" {
  with_server(() => {
    _ = put_host("web1")
    asker = if each(true, false) { admin() } else { owner_of("shop") }
    for span in [366 * 24h + 1s, 367 * 24h] {
      expect refusal(ask_exception(asker, "port", span)) == "400 too_long"
    }

    far = `{"host":"web1","setting":"a","reason":"b","until":"9999-12-31T23:59:59Z"}`
    expect refusal(asker.post("/exceptions", far)) == "400 too_long"
    expect refusal(asker.post("/exceptions", far.replace("Z", "-01:00"))) == "400 too_long"
    expect refusal(ask_exception(asker, "port", -5s)) == "400 already_over"
    expect admin().get("/exceptions").int_at("exceptions.size") == 0

    for span in [365 * 24h, 366 * 24h - 1ms] {
      expect ask_exception(asker, "port", span).status() == 201
    }
  })
}

test "a longer exception that's already saved keeps its end, and can be approved" {
  with_server(() => {
    agent = web1_with(port_22)

    // The only way left to save one is to ask with the clock far ahead, and the simulated disk's
    // dates stop at 2262. state.tests has one that ends in 9999.
    end = "2200-01-01T00:00:00.000Z"
    ahead = json.decode<Moment>(json.quote(end)) - Clock.now() - 24h
    scenarios.move_clock(ahead)
    body = `{"host":"web1","setting":"port","reason":"b","until":"END"}`.replace("END", end)
    id = admin().post("/exceptions", body).text_at("id")
    scenarios.move_clock(-ahead)
    kill()
    start([])

    expect admin().get("/exceptions?status=pending").text_at("exceptions.0.until") == end
    expect approve(id).text_at("status") == "in_force"
    expect orders(report(agent, `{}`)) == "port:excepted"
  })
}

test "an exception that's withdrawn as it's approved ends up canceled" {
  with_server(() => {
    (agent, owner) = (web1_with(`{"port":{"set":22}}`), owner_of("shop"))
    id = ask_exception(owner, "port", 1h).text_at("id")
    statuses = simulate(only: [], () => tasks.map_index(3, at => {
      if at == 0 {
        owner.post("/exceptions/{id}/cancel", "").status()
      } else {
        approve(id).status()
      }
    }))

    expect statuses[0] == 200 and statuses[1..].has(409)
    expect orders(report(agent, `{}`)) == "port=22"
  })
}
