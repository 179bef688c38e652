// The record of how long a host differed, and from what.
import server/scenarios { kill, start, wait }
import ./helpers {
  admin, auditor, fetch, grant_exception, port_22, put_layer, report, sources_in, undo_port,
  web1_with, with_server,
}

with scenarios

test "an auditor sees how long a difference has lasted, through an exception and a new value" {
  with_server(() => {
    (agent, ida) = (web1_with(port_22), auditor())
    _ = report(agent, `{"port":80}`)
    _ = grant_exception("port", 90m)
    wait(1h)
    _ = report(agent, `{"port":81}`)
    _ = put_layer("company", `{"port":{"set":23}}`)
    wait(1h)
    _ = report(agent, `{}`)
    wait(10m)

    open = ida.get("/differences")
    expect open.int_at("differences.size") == 1 and open.int_at("differences.0.seconds") == 7800
    expect open.int_at("differences.0.first.desired") == 22
    expect open.int_at("differences.0.first.actual") == 80
    expect open.int_at("differences.0.last.desired") == 23
    expect open.json_at("differences.0.last.actual") == "null"
    expect ida.get("/differences?host=web").int_at("differences.size") == 0

    _ = report(agent, `{"port":23}`)
    kill()
    start([])
    wait(5h)
    expect ida.get("/differences").int_at("differences.size") == 0
    ended = ida.get("/differences/ended?host=web1")
    expect ended.text_at("differences.0.id") == open.text_at("differences.0.id")
    expect ended.int_at("differences.0.seconds") == 7800
    expect ended.text_at("differences.0.ending") == "matched"
    expect ended.json_at("differences.0.was_excepted") == "true"
    expect ended.json_at("differences.0.was_contested") == "false"
    expect ida.get("/differences/ended?host=web").int_at("differences.size") == 0
  })
}

test "a difference ends when its setting no longer has a desired value" {
  with_server(() => {
    agent = web1_with(port_22)
    _ = grant_exception("port", 1h)
    _ = report(agent, `{"port":80}`)
    (entries, ending) = each((`{}`, "unmanaged"), (`{"port":{"set":1}}`, "conflict"))
    _ = put_layer("company", entries)
    if ending == "conflict" { _ = put_layer("site/oslo", `{"port":{"extend":[]}}`) }
    _ = report(agent, `{"port":80}`)
    expect admin().get("/differences").int_at("differences.size") == 0
    expect admin().get("/differences/ended").text_at("differences.0.ending") == ending
  })
}

test "each time that a value changes back is a difference of its own" {
  with_server(() => {
    _ = undo_port(web1_with(port_22), 3)
    expect admin().get("/differences").json_at("differences.0.was_contested") == "true"
    first = admin().get("/differences/ended?limit=2")
    rest = admin().get("/differences/ended?limit=2&from={first.text_at("next")}")
    expect first.int_at("differences.size") == 2 and rest.int_at("differences.size") == 1
  })
}

test "a difference names the versions that supplied its desired value, even if that's abridged" {
  with_server(() => {
    agent = web1_with(`{"dns":{"set":["overridden"]}}`)
    _ = put_layer("site/oslo", `{"dns":{"set":["X"]}}`.replace("X", "x".repeat(5000)))
    _ = put_layer("role/web", `{"dns":{"extend":["w"]}}`)
    _ = report(agent, `{}`)
    for label in ["role/web", "role/db"] { _ = put_layer(label, `{"dns":{"extend":["w"]}}`) }
    _ = report(agent, `{}`)

    // What happens after the last check-in isn't in the record.
    _ = admin().delete("/layers/role/web")
    list = each("/differences", "/differences/ended")
    if list == "/differences/ended" { _ = admin().delete("/hosts/web1") }
    kill()
    start([])
    page = fetch(list)
    difference = page.at("differences").item(0)
    expect difference.at("first").at("desired").text().starts_with("(5008 bytes")
    expect sources_in(difference.at("first")) == "site/oslo@1 role/web@1"
    expect sources_in(difference.at("last")) == "site/oslo@1 role/db@1 role/web@2"
  })
}
