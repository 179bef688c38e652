// Values that keep changing back, and releasing them.
import tasks
import server/scenarios { kill, start, wait }
import ./helpers {
  admin, grant_exception, orders, owner_of, port_22, put_host, put_layer, release, report,
  undo_port, web1_with, with_server,
}

with scenarios

test "the third undone correction makes a value contested, and it stays so" {
  with_server(() => {
    agent = web1_with(port_22)
    expect undo_port(agent, 2) == "port=22"
    kill()
    start([])
    expect undo_port(agent, 1) == "port:contested"

    // It outlasts a match, time, a spell outside the layers and a new desired value.
    expect orders(report(agent, `{"port":22}`)) == ""
    wait(40 * 24h)
    _ = put_layer("company", `{}`)
    expect orders(report(agent, `{"port":80}`)) == ""
    _ = put_layer("company", `{"port":{"set":23},"swap":{"set":5}}`)
    expect orders(report(agent, `{"port":80}`)) == "swap=5 port:contested"
  })
}

test "a value that changes back before the next check-in is contested too" {
  with_server(() => {
    agent = web1_with(port_22)
    var answer = report(agent, `{"port":80}`)
    for _ in 0..3 {
      expect orders(answer) == "port=22"
      answer = report(agent, `{"port":80}`, [answer.text_at("corrections.0.id")])
    }

    expect orders(answer) == "port:contested"
  })
}

test "a correction that was sent twice can be listed twice as applied" {
  with_server(() => {
    agent = web1_with(port_22)
    ids = List.filled_by(2, _ => report(agent, `{}`).text_at("corrections.0.id"))
    expect ids[0] == ids[1]
    expect orders(report(agent, `{"port":22}`, ids)) == ""
  })
}

test "copies of one report, sent at once, count as one reversal and get one correction" {
  with_server(() => {
    agent = web1_with(port_22)
    first = report(agent, `{"port":80}`).text_at("corrections.0.id")
    answers =
      simulate(only: [], () => tasks.map_index(4, _ => report(agent, `{"port":80}`, [first])))
    ids = Set.of(answers.map(answer => answer.text_at("corrections.0.id")))
    expect ids.size == 1 and not ids.has(first)
    expect undo_port(agent, 1) == "port=22"
    expect undo_port(agent, 1) == "port:contested"
  })
}

test "a change that's made under an exception isn't a reversal" {
  with_server(() => {
    agent = web1_with(port_22)
    expect undo_port(agent, 2) == "port=22"
    _ = report(agent, `{"port":22}`)
    _ = grant_exception("port", 1h)
    if each(true, false) { expect undo_port(agent, 3) == "port:excepted" }
    wait(2h)
    expect orders(report(agent, `{"port":80}`)) == "port=22"
  })
}

test "a person sees the evidence and releases a contest, and the count starts again" {
  with_server(() => {
    (agent, owner) = (web1_with(port_22), owner_of("shop"))
    _ = put_host("web")
    _ = undo_port(agent, 2)
    expect admin().get("/contests").int_at("contests.size") == 0
    expect release(owner, "port").status() == 409

    _ = undo_port(agent, 1)
    open = owner.get("/contests?host=web1")
    expect open.text_at("contests.0.setting") == "port"
    expect open.int_at("contests.0.reversals.size") == 3
    expect open.int_at("contests.0.reversals.2.found") == 80
    expect owner.get("/contests?host=web").int_at("contests.size") == 0

    expect release(owner, "port").status() == 200
    expect admin().get("/contests").int_at("contests.size") == 0
    past = admin().get("/contests/released")
    expect past.text_at("contests.0.released.by") == "shop-owner"
    expect past.text_at("contests.0.note") == "It was cron."
    expect owner.get("/contests/released?host=web").int_at("contests.size") == 0
    expect undo_port(agent, 2) == "port=22"
    expect undo_port(agent, 1) == "port:contested"
  })
}

test "a host's settings show which are excepted or contested" {
  with_server(() => {
    _ = undo_port(web1_with(port_22), 3)
    _ = put_layer("host/web1", `{"swap":{"set":5}}`)
    _ = grant_exception("swap", 1h)
    shown = admin().get("/hosts/web1/settings")
    expect shown.json_at("settings.0").contains(`"is_excepted":false,"contested_at":"2027-`)
    expect shown.json_at("settings.1").contains(`"is_excepted":true,"trace"`)
  })
}
