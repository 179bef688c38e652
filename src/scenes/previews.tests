// Previewing a change to a layer, making it and taking it back.
import json
import server/scenarios { TestClient, kill, start }
import ./helpers {
  admin, agent_of, approve, ask_exception, layer_body, orders, owner_of, preview, previewed,
  put_host, put_layer, refusal, report, restore, second_admin, trace_at, trail_of, versions_of,
  with_server,
}

with scenarios

const old_web = `{"dns":{"extend":["b"]},"tls":{"set":"1.2"},"workers":{"set":4}}`
const new_web = `{"workers":{"set":8},"dns":{"extend":["b"]},"tls":{"set":"1.3"}}`

// w1's tls is excepted, and its workers is contested.
fn set_up_shop() {
  _ = put_layer("company", `{"dns":{"set":["a"]},"port":{"set":22}}`)
  _ = put_layer("role/web", old_web)
  _ = put_layer("role/pci", `{"tls":{"set":"1.2"}}`)
  _ = put_layer("host/w3", `{"workers":{"set":16}}`)
  for name in ["w3", "w1"] { _ = put_host(name, ["web"]) }
  _ = put_host("w2", ["pci", "web"])
  _ = put_host("d1")
  _ = approve(ask_exception(admin(), "tls", 1h, "w1").text_at("id"))
  agent = agent_of("w1")
  for workers in [2, 4, 2, 4, 2, 4, 2] { _ = report(agent, "\{\"workers\":{workers}}") }
}

test "a preview lists each host's changes, and makes none" {
  with_server(() => {
    set_up_shop()
    expect previewed("role/web", new_web, each(1, 50)) == [
      `w1 tls {"value":"1.2"} {"value":"1.3"} excepted`,
      `w1 workers {"value":4} {"value":8} contested`,
      `w2 tls {"value":"1.2"} {"conflict":"equal_ranks_disagree"}`,
      `w2 workers {"value":4} {"value":8}`,
      `w3 tls {"value":"1.2"} {"value":"1.3"}`,
    ]

    shown = preview("role/web", new_web)
    expect shown.int_at("based_on") == 1 and not shown.contains("null")
    expect preview("role/web", new_web, "?limit=1").int_at("hosts.size") == 0  // It examined d1.
    expect preview("role/unused", new_web).body == `{"based_on":0,"hosts":[]}`
    expect admin().get("/layers/role/unused/versions").status() == 404
    expect versions_of("role/web") == "1:ada"
    expect admin().get("/conflicts").int_at("hosts.size") == 0
  })
}

test "empty settings preview a deletion" {
  with_server(() => {
    set_up_shop()
    expect previewed("role/pci", `{}`).is_empty()
    expect previewed("company", `{}`) == [
      `d1 dns {"value":["a"]} {}`,
      `d1 port {"value":22} {}`,
      `w1 dns {"value":["a","b"]} {"value":["b"]}`,
      `w1 port {"value":22} {}`,
      `w2 dns {"value":["a","b"]} {"value":["b"]}`,
      `w2 port {"value":22} {}`,
      `w3 dns {"value":["a","b"]} {"value":["b"]}`,
      `w3 port {"value":22} {}`,
    ]

    _ = admin().delete("/layers/company")
    expect preview("company", `{}`).body == `{"based_on":2,"hosts":[]}`
  })
}

// As in "company@1 to company@2", for the first and last sightings of each open difference.
fn cited(viewer: TestClient, host: Str, setting: Str) -> List<Text> {
  page = json.parse(viewer.get("/differences?host={host}").body)
  var found = List<Text>()
  for difference in page.at("differences").items() {
    if difference.at("setting").text() == setting { found.push(trail_of(difference)) }
  }

  found
}

test "a change is made and taken back, and leaves a trail" {
  with_server(() => {
    set_up_shop()
    (owner, w3) = (owner_of("shop"), agent_of("w3"))
    short_dns = `{"dns":["a"],"port":22,"tls":"1.2","workers":16}`
    _ = report(w3, short_dns)
    expect put_layer("role/web?based_on=1", new_web).int_at("version") == 2
    expect refusal(second_admin().put("/layers/role/web?based_on=1", layer_body(new_web)))
      == "409 stale_version"
    _ = report(w3, short_dns)
    expect cited(owner, "w3", "dns") == ["company@1 role/web@1 to company@1 role/web@2"]
    shown = admin().get("/hosts/w3/settings")
    expect trace_at(shown, "settings.3") == "role/web:overridden host/w3:supplied"
    expect [0, 1].map(at => shown.int_at("settings.3.trace.{at}.version")) == [2, 1]

    restored = restore("role/web", 1, "?based_on=2")
    expect restored.int_at("version") == 3 and restored.json_at("settings") == old_web
    expect admin().get("/conflicts").int_at("hosts.size") == 0
    drifted = `{"dns":["a","b"],"port":22,"tls":"1.3","workers":2}`
    expect orders(report(agent_of("w1"), drifted)) == "tls:excepted workers:contested"
    for agent in [agent_of("w2"), w3] { _ = report(agent, drifted) }

    kill()
    start([])
    expect versions_of("role/web") == "3:bo:from1 2:ada 1:ada"
    expect admin().get("/layers/role/web?version=2").json_at("settings") == new_web
    expect cited(owner, "w2", "tls") == ["role/pci@1 role/web@3 to role/pci@1 role/web@3"]
    expect cited(owner, "w3", "workers") == ["host/w3@1 to host/w3@1"]
  })
}
