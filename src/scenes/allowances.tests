// How many differences a host may begin, and how many releases it may have.
import json
import random
import tasks
import server/scenarios { Reply, TestClient, wait }
import ../model { Ration }
import ./helpers {
  admin, agent_of, approve, ask_exception, count_listed, owner_of, put_host, put_layer, refusal,
  release, report, retry_after, with_server,
}

with scenarios

// The allowance of differences

// The JSON of an object with a member for each of s0 to s999.
fn thousand(value_of: fn(Int) -> Text) -> Text {
  "\{{List.filled_by(1000, n => "\"s{n}\":{value_of(n)}").join(",")}}"
}

fn set_thousand() {
  expect put_layer("company", thousand(_ => `{"set":1}`)).status() == 201
}

// Reports the first so many of those settings as wrong, and the rest as right.
fn report_wrong(agent: TestClient, count: Int) -> Reply {
  report(agent, thousand(n => if n < count { "2" } else { "1" }))
}

fn new_host(name: Str) -> TestClient {
  expect put_host(name).status() == 201
  agent_of(name)
}

fn count_differences(path: Str) -> Int { count_listed(path, "differences") }

test "a host that flaps runs out of differences, and nobody else does" {
  set_time_limit(5m)
  with_server(() => {
    set_thousand()
    agent = new_host("a")
    for _ in 0..20 {
      for count in [1000, 0] { expect report_wrong(agent, count).status() == 200 }
    }

    last_check_in = admin().get("/hosts/a").text_at("last_check_in")
    refused = report_wrong(agent, 1000)
    expect refused.status() == 429
    expect refused.text_at("error") == "too_many_differences"
    expect 3600 <= retry_after(refused) <= 4321
    expect count_differences("/differences/ended?host=a") == 20_000
    expect count_differences("/differences?host=a") == 0
    expect admin().get("/hosts/a").text_at("last_check_in") == last_check_in

    // A second key shares the allowance, which refills.
    second = agent_of("a")
    expect refusal(report_wrong(second, 1000)) == "429 too_many_differences"
    expect report_wrong(second, 0).status() == 200
    wait(5s)
    expect report_wrong(second, 1).status() == 200
    expect count_differences("/differences?host=a") == 1

    // A difference that goes on costs nothing.
    neighbor = new_host("b")
    for _ in 0..50 {
      expect report_wrong(neighbor, 1000).int_at("corrections.size") == 1000
    }

    expect count_differences("/differences?host=b") == 1000

    expect admin().delete("/hosts/a").status() == 204
    expect report_wrong(new_host("a"), 1000).int_at("corrections.size") == 1000
  })
}

// Replaces the company's layer with one that sets this many new settings to 1, and returns them.
fn rename_settings(generation: Int, count: Int) -> List<Text> {
  names = List.filled_by(count, n => "g{generation}.{n}")
  entries = names.map(name => "\"{name}\":\{\"set\":1}").join(",")
  expect put_layer("company", "\{{entries}}").status() is 200 | 201
  names
}

fn report_right(agent: TestClient, right: [Text]) -> Reply {
  report(agent, "\{{right.map(name => "\"{name}\":1").join(",")}}")
}

// Using up an allowance is slow, so this is one long run and not many short ones.
test "however a host begins differences, it gets just its allowance" {
  set_time_limit(5m)
  with_server(() => {
    (keys, neighbor) = ([new_host("a"), agent_of("a")], new_host("b"))
    var next_step = Clock.monotonic() + model.tick / 2  // Each is halfway between two refills.
    for generation in 0..20 {
      _ = rename_settings(generation, 1000)
      expect report(keys[0], `{}`).status() == 200
    }

    var ration = Ration { left: 0 }, rng = random.new(1), settings = rename_settings(20, 8)
    var refusals = 0
    for step in 0..150 {
      next_step += model.tick
      wait(next_step - Clock.monotonic())
      ration.left += 1
      match rng.below(12) {
        0 => settings = rename_settings(100 + step, 8)
        1 => _ = approve(ask_exception(admin(), settings[rng.below(8)], 1h, "a").text_at("id"))
        2 => scenarios.move_clock(24h * (rng.below(5) - 2))
        3 => expect put_host("a", site: "site{step}").status() == 200
        else => {}
      }

      wrong = settings.filter(_ => rng.below(2) == 0)
      right = settings.filter(setting => not wrong.has(setting))
      expect report_right(neighbor, right).status() == 200

      checked_in = admin().get("/hosts/a").text_at("last_check_in")
      reply = report_right(keys[rng.below(2)], right)
      ticks_early = ration.report(wrong)
      expect reply.status() == if ticks_early == 0 { 200 } else { 429 }
      if ticks_early > 0 {
        refusals += 1
        off_by = 1s * retry_after(reply) - (model.tick * ticks_early - model.tick / 2)
        expect -100ms < off_by < 1100ms  // It's rounded up, and requests take a little time.
        expect admin().get("/hosts/a").text_at("last_check_in") == checked_in
      }

      // Those from before the loop are open until a report is accepted.
      expect count_differences("/differences?host=a")
        == if refusals > step { 1000 } else { ration.open.size }
    }

    expect 30 < refusals < 120

    // With just ten left, a report that can't be saved uses none of them.
    wait(model.tick * (10 - ration.left))
    settings = rename_settings(21, 12)
    scenarios.set_disk_fault(:full)
    expect report_right(keys[0], settings[..6]).status() == 507
    scenarios.set_disk_fault(:ok)

    // Nor can two keys that report at once both have the last ones.
    statuses = tasks.map_index(2, at => report_right(keys[at], settings[at * 6..][..6]).status())
    expect statuses.sorted() == [200, 429]
  })
}

// The allowance of releases

// Has the host undo the corrections to the first so many settings, until they're contested.
fn contest(agent: TestClient, count: Int) {
  actual = thousand(n => if n < count { "2" } else { "1" })
  var applied = List<Text>()
  for _ in 0..4 {
    answer = json.parse(report(agent, actual, applied).body)
    applied.clear()
    for correction in answer.at("corrections").items() { applied.push(correction.at("id").text()) }
  }
}

test "a host runs out of releases, whoever makes them, and no other host does" {
  set_time_limit(5m)
  with_server(() => {
    set_thousand()
    _ = put_host("other", team: "bank")
    (agent, owner) = (new_host("h"), owner_of("shop"))
    began = Clock.monotonic()
    for _ in 0..20 {
      contest(agent, 1000)
      for n in 0..1000 { expect release(owner, "s{n}", "h").status() == 200 }
    }

    // This is halfway between the 60th that comes back and the next.
    contest(agent, 1000)
    wait(began + model.tick * 60 + model.tick / 2 - Clock.monotonic())
    for n in 0..60 { expect release(owner, "s{n}", "h").status() == 200 }
    for person in [owner, admin()] {
      refused = release(person, "s999", "h")
      expect refused.status() == 429
      expect refusal(refused) == "429 too_many_releases" and 1 <= retry_after(refused) <= 5
    }

    expect count_listed("/contests?host=h", "contests") == 940
    expect refusal(release(owner, "s0", "h")) == "409 not_contested"
    expect refusal(release(owner_of("bank"), "s999", "h")) == "404 not_found"

    // The next that comes back isn't used by a refusal, by a write that fails or by a repeat.
    wait(Duration.from_seconds(retry_after(release(owner, "s999", "h"))))
    expect refusal(release(owner, "s0", "h")) == "409 not_contested"
    scenarios.set_disk_fault(:full)
    expect release(owner, "s999", "h").status() == 507
    scenarios.set_disk_fault(:ok)
    keyed = owner.with_header("idempotency-key", "same")
    last = release(keyed, "s999", "h")
    expect last.status() == 200 and release(keyed, "s999", "h").body == last.body

    // Of two people who release at once, just one can have the last.
    wait(Duration.from_seconds(retry_after(release(owner, "s998", "h"))))
    expect release(keyed, "s999", "h").body == last.body
    people = [owner, admin()]
    statuses = tasks.map_index(2, at => release(people[at], "s{997 + at}", "h").status())
    expect statuses.sorted() == [200, 429]

    contest(agent_of("other"), 1)
    expect release(admin(), "s0", "other").status() == 200
    for count in [0, 1000] { expect report_wrong(agent, count).status() == 200 }

    // A retirement closes the rest, and the next host with that name has its own allowance.
    expect admin().delete("/hosts/h").status() == 204
    expect count_listed("/contests/released?host=h", "contests") == 21_000
    contest(new_host("h"), 10)
    for n in 0..10 { expect release(owner, "s{n}", "h").status() == 200 }
  })
}
