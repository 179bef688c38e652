// What the scenes share. A scene is a test that runs the real server on a simulated network, disk
// and clock. A helper that only one file needs is in that file.
import json
import server/scenarios { Reply, TestClient, as_user }
import ../main

with scenarios

// The server, and its callers

pub const admin_token = "the-token-of-ada-for-tests"
const second_admin_token = "the-token-of-bo-for-tests"

pub fn with_server(scene: fn()) {
  scenarios.run(
    main.main,
    settings: ["ADMIN_TOKENS=ada:{admin_token},bo:{second_admin_token}"],
    scene,
  )
}

pub fn admin() -> TestClient {
  as_user("ada").with_header("authorization", "Bearer {admin_token}")
}

pub fn second_admin() -> TestClient {
  as_user("bo").with_header("authorization", "Bearer {second_admin_token}")
}

pub fn issue_key(holder: Str, grant: Str) -> Reply {
  admin().post("/keys", "\{\"holder\":\"{holder}\",\"grant\":{grant}}")
}

pub fn holder_of(key: Reply) -> TestClient {
  as_user(key.text_at("holder")).with_header("authorization", "Bearer {key.text_at("key")}")
}

pub fn auditor() -> TestClient { holder_of(issue_key("ida", `"auditor"`)) }

pub fn owner_of(team: Str) -> TestClient {
  holder_of(issue_key("{team}-owner", "\{\"owner\":\"{team}\"}"))
}

pub fn agent_of(host: Str) -> TestClient { holder_of(issue_key(host, "\{\"agent\":\"{host}\"}")) }

// Reading replies

// As in "400 too_long".
pub fn refusal(reply: Reply) -> Text { "{reply.status()} {reply.text_at("error")}" }

// As in "400 unknown_name basedon".
pub fn complaint(reply: Reply) -> Text {
  expect reply.status() >= 400
  "{refusal(reply)} {reply.text_at("field")}"
}

pub fn retry_after(reply: Reply) -> Int {
  reply.header("retry-after").to_int() else panic("it's a number of seconds")
}

fn parsed(reply: Reply) -> json.Doc {
  expect reply.status() == 200
  json.parse(reply.body)
}

pub fn fetch(path: Str) -> json.Doc { parsed(admin().get(path)) }

// All of a list's pages. `get_page` is given each cursor in turn.
fn pages(get_page: fn(Str) -> Reply) -> List<json.Doc> {
  var all = List<json.Doc>(), cursor = ""
  loop {
    page = parsed(get_page(cursor))
    next = page.at("next").opt_text()
    all.push(page)
    cursor = next else return all
  }
}

// How many items a list has, on all of its pages.
pub fn count_listed(path: Str, field: Str) -> Int {
  pages(cursor => admin().get("{path}&limit=200&from={cursor}"))
    .sum(page => page.at(field).items().count())
}

// As in "company:overridden site/oslo:supplied".
pub fn trace_at(reply: Reply, path: Str) -> Text {
  List
    .filled_by(reply.int_at("{path}.trace.size"), at => {
      "{reply.text_at("{path}.trace.{at}.layer")}:{reply.text_at("{path}.trace.{at}.effect")}"
    })
    .join(" ")
}

// As in "company@1 role/web@2".
pub fn sources_in(sighting: json.Node) -> Text {
  var sources = List<Text>()
  for source in sighting.at("sources").items() {
    sources.push("{source.at("layer").text()}@{source.at("version").int()}")
  }

  sources.join(" ")
}

pub fn trail_of(difference: json.Node) -> Text {
  "{sources_in(difference.at("first"))} to {sources_in(difference.at("last"))}"
}

// Layers

pub const port_22 = `{"port":{"set":22}}`

pub fn port_of(number: Int) -> Text { "\{\"port\":\{\"set\":{number}}}" }

pub fn layer_body(entries: Str) -> Text { "\{\"settings\":{entries}}" }

pub fn put_layer(label: Str, entries: Str) -> Reply {
  admin().put("/layers/{label}", layer_body(entries))
}

pub fn restore(label: Str, version: Int, query: Str = "") -> Reply {
  second_admin().post("/layers/{label}/restore{query}", "\{\"version\":{version}}")
}

// As in "3:bo:from1 2:ada:deleted 1:ada", from all of the pages.
pub fn versions_of(label: Str) -> Text {
  var all = List<Text>()
  for page in pages(cursor => admin().get("/layers/{label}/versions?limit=2&from={cursor}")) {
    for version in page.at("versions").items() {
      var line = "{version.at("version").int()}:{version.at("written_by").text()}"
      if version.at("deleted").bool() { line += ":deleted" }
      if version.at("restored_from").opt_int() is some(number) { line += ":from{number}" }
      all.push(line)
    }
  }

  all.join(" ")
}

pub fn preview(label: Str, entries: Str, query: Str = "") -> Reply {
  admin()
    .with_header("idempotency-key", "preview")
    .post("/layers/{label}/preview{query}", layer_body(entries))
}

// A line such as `w1 port {} {"value":22} excepted` for each change, from all of the pages.
pub fn previewed(label: Str, entries: Str, limit: Int = 50) -> List<Text> {
  var lines = List<Text>()
  for page in pages(cursor => preview(label, entries, "?limit={limit}&from={cursor}")) {
    for host in page.at("hosts").items() {
      expect host.at("changes").items().count() > 0
      for change in host.at("changes").items() {
        var line = "{host.at("host").text()} {change.at("setting").text()}"
        line += " {change.at("before").json()} {change.at("after").json()}"
        if change.at("left_alone").opt_text() is some(reason) { line += " {reason}" }
        lines.push(line)
      }
    }
  }

  lines
}

// Hosts, check-ins and contests

pub fn put_host(name: Str, roles: [Text] = [], site: Str = "oslo", team: Str = "shop") -> Reply {
  body = json.object().put("site", site).put("roles", copy roles).put("team", team).finish()
  admin().put("/hosts/{name}", body)
}

// Registers web1 under a company layer with these entries, and returns its agent.
pub fn web1_with(entries: Str) -> TestClient {
  _ = put_layer("company", entries)
  _ = put_host("web1", ["web", "db"])
  agent_of("web1")
}

pub fn report(agent: TestClient, actual: Str, applied: [Text] = []) -> Reply {
  body = "\{\"actual\":{actual},\"applied\":{json.encode(copy applied)}}"
  agent.post("/hosts/{agent.name}/check-ins", body)
}

// As in "port=22 swap:conflict", for one correction and one setting that's left alone.
pub fn orders(reply: Reply) -> Text {
  corrections = List.filled_by(reply.int_at("corrections.size"), at => {
    "{reply.text_at("corrections.{at}.setting")}={reply.json_at("corrections.{at}.value")}"
  })

  left_alone = List.filled_by(reply.int_at("left_alone.size"), at => {
    "{reply.text_at("left_alone.{at}.setting")}:{reply.text_at("left_alone.{at}.reason")}"
  })

  (corrections + left_alone).join(" ")
}

// The port is corrected, is seen to be right, and changes back, this many times. Returns the last
// answer.
pub fn undo_port(agent: TestClient, times: Int) -> Text {
  var answer = orders(report(agent, `{"port":80}`))
  for _ in 0..times {
    expect orders(report(agent, `{"port":22}`)) == ""
    answer = orders(report(agent, `{"port":80}`))
  }

  answer
}

pub fn release(person: TestClient, setting: Str, host: Str = "web1") -> Reply {
  body = json.object().put("host", host).put("setting", setting).put("note", "It was cron.")
  person.post("/contests/release", body.finish())
}

// Exceptions

// `field` is "host" or "role".
fn exception_body(field: Str, name: Str, span: Duration, setting: Str) -> Text {
  body = json.object().put(field, name).put("setting", setting).put("reason", "old clients")
  body.put("until", Clock.now() + span).finish()
}

pub fn host_body(host: Str, span: Duration = 1h, setting: Str = "tls") -> Text {
  exception_body("host", host, span, setting)
}

pub fn role_body(role: Str, span: Duration = 1h, setting: Str = "tls") -> Text {
  exception_body("role", role, span, setting)
}

pub fn ask_exception(asker: TestClient, setting: Str, span: Duration, host: Str = "web1") -> Reply {
  asker.post("/exceptions", host_body(host, span, setting))
}

pub fn ask_for_role(asker: TestClient, role: Str, span: Duration = 1h) -> Reply {
  asker.post("/exceptions", role_body(role, span))
}

pub fn approve(id: Str) -> Reply { admin().post("/exceptions/{id}/approve", "") }

// Returns the id of an exception that's in force.
pub fn grant_exception(setting: Str, span: Duration) -> Text {
  approve(ask_exception(admin(), setting, span).text_at("id")).text_at("id")
}

// That field of each exception that a request for a role made.
pub fn made(reply: Reply, field: Str) -> List<Text> {
  expect reply.status() == 201
  List.filled_by(reply.int_at("exceptions.size"), at => reply.text_at("exceptions.{at}.{field}"))
}

pub fn count_exceptions(query: Str = "") -> Int {
  count_listed("/exceptions?{query}", "exceptions")
}

// Returns olga, who owns all four hosts.
pub fn set_up_roles() -> TestClient {
  _ = put_layer("company", `{"tls":{"set":"1.3"}}`)
  for name in ["w2", "w10"] { _ = put_host(name, ["web"]) }
  _ = put_host("w1", ["web", "pci"])
  _ = put_host("d1", ["db"])
  holder_of(issue_key("olga", `{"owner":"shop"}`))
}
