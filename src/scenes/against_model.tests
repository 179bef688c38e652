// Does the same things to the server and to the plain model in model.tests, and compares them.
import json
import server/scenarios { Reply, TestClient, kill, start, wait }
import ../model { Fleet, Machine, Place, Posting, Saying, Setting, Site }
import ./helpers {
  admin, agent_of, approve, ask_exception, fetch, made, orders, previewed, put_host, put_layer,
  release, report, role_body, trail_of, with_server,
}

with scenarios

type Actual = right | absent | one | other_list

type Action =
  | write(Place, Saying)
  | check_in(actual: Actual, says_applied: Bool)
  | flap
  | except(is_long: Bool)
  | except_role(is_db: Bool)
  | cancel_exceptions
  | release
  | pass(is_long: Bool)
  | crash

type Actions = List<Action> where it.size <= 30

// An agent, the values that it last reported, and the id of its last correction to each.
data Agent { client: TestClient, values: [Text; 2] = ["null", "null"], ids: [Text; 2] = ["", ""] }

// The model, and what the test keeps in order to do the same things to the server.
data Both { fleet: Fleet, agents: List<Agent>, granted: List<(Machine, Setting, Text)> = [] }

fn register(posting: Posting) -> Reply {
  put_host(posting.machine.name, posting.roles(), posting.site.name)
}

fn new_agent(posting: Posting) -> Agent {
  expect register(posting).status() == 201
  Agent { client: agent_of(posting.machine.name) }
}

fn Both.new() -> Both {
  fleet = Fleet {}
  var both = Both { fleet, agents: fleet.postings.map(new_agent) }
  for setting in Setting.all { both.write("company", setting, :one) }
  both
}

// Each write is previewed first. Every other time that a layer is left empty, it's deleted too.
fn Both.write(edit self, label: Str, setting: Setting, saying: Saying) {
  earlier = copy @fleet
  @fleet.layers[(label, setting)] = saying
  entries = @fleet.entries(label)
  foreseen = previewed(label, entries)
  expect put_layer(label, entries).status() is 200 | 201
  var version = (@fleet.writes.get(label) else 0) + 1
  if entries == `{}` and version % 2 == 1 {
    expect admin().delete("/layers/{label}?based_on={version}").status() == 204
    version += 1
  }

  @fleet.writes[label] = version
  @fleet.hand_down()
  expect foreseen == @fleet.changes_since(earlier)
}

// Both get the same report, and have to give the same orders. The other setting is as it was.
fn Both.check_in(
  edit self,
  machine: Machine,
  setting: Setting,
  actual: Actual,
  says_applied: Bool,
) {
  edit agent = @agents[Int(machine)]
  desired = @fleet.model(machine, setting).desired()
  agent.values[Int(setting)] = match actual {
    :right if desired != "" and desired != "conflict" => desired
    :right | :absent => "null"
    :one => "1"
    :other_list => `["b","a"]`
  }

  applied: List<Text> = if says_applied { [agent.ids[Int(setting)]] } else { [] }
  answer = report(agent.client, "\{\"s\":{agent.values[0]},\"s2\":{agent.values[1]}}", applied)
  var expected = List<Text>()
  for one in Setting.all {
    order =
      @fleet.model(machine, one).report(agent.values[Int(one)], says_applied and one == setting)
    if order != "" { expected.push("{one.name}{order}") }
  }

  expected.sort_by(order => order.contains(":"))  // Corrections come first.
  expect orders(answer) == expected.join(" ")
  for at in 0..answer.int_at("corrections.size") {
    corrected =
      Setting.from_name(answer.text_at("corrections.{at}.setting")) else panic("no such setting")
    agent.ids[Int(corrected)] = answer.text_at("corrections.{at}.id")
  }
}

// Requests an hour's exception for the role, and approves each one that's made.
fn Both.except_role(edit self, role: Str, setting: Setting) {
  reply = admin().post("/exceptions", role_body(role, 1h, setting.name))
  machines = @fleet.with_role(role)
  if machines.is_empty() {
    expect reply.status() == 404
    return
  }

  expect made(reply, "host") == machines.map(machine => copy machine.name)
  for at, id in made(reply, "id") {
    expect approve(id).status() == 200
    @granted.push((machines[at], setting, id))
    @fleet.model(machines[at], setting).except_for(1)
  }
}

fn Both.act(edit self, machine: Machine, setting: Setting, action: Action) {
  match action {
    :write(place, saying) => @write(@fleet.postings[Int(machine)].label(place), setting, saying)
    :check_in(actual, says_applied) => @check_in(machine, setting, actual, says_applied)
    :flap => for actual in [Actual.absent, :right, :absent] {
      @check_in(machine, setting, actual, false)
    }
    :except(is_long) => {
      hours = if is_long { 400 } else { 1 }
      id = ask_exception(admin(), setting.name, 1h * hours, machine.name).text_at("id")
      expect approve(id).status() == 200
      @granted.push((machine, setting, id))
      @fleet.model(machine, setting).except_for(hours)
    }
    :except_role(is_db) => @except_role(if is_db { "db" } else { "web" }, setting)
    :cancel_exceptions => {
      for (its_machine, its_setting, id) in @granted {
        if (its_machine, its_setting) == (machine, setting) {
          _ = admin().post("/exceptions/{id}/cancel", "")
        }
      }

      @fleet.model(machine, setting).excepted_until = 0
    }
    :release => {
      status = if @fleet.model(machine, setting).release() { 200 } else { 409 }
      expect release(admin(), setting.name, machine.name).status() == status
    }
    :pass(is_long) => {
      hours = if is_long { 15 * 24 } else { 1 }
      wait(1h * hours)
      for edit model in @fleet.models { model.hour += hours }
    }
    :crash => {
      kill()
      start([])
    }
  }
}

fn Both.move(edit self, posting: Posting) {
  expect register(posting).status() == 200
  @fleet.postings[Int(posting.machine)] = posting
  @fleet.hand_down()
}

// Retires the host, and registers a new one with its name.
fn Both.renew(edit self, machine: Machine) {
  expect admin().delete("/hosts/{machine.name}").status() == 204
  expect report(@agents[Int(machine)].client, `{}`).status() == 401
  for setting in Setting.all { @fleet.model(machine, setting).retire() }
  @fleet.hand_down()
  @agents[Int(machine)] = new_agent(@fleet.postings[Int(machine)])
}

// The items of a list in a reply that are about this setting, and don't name another host.
fn about(
  machine: Machine,
  setting: Setting,
  list: json.Node,
  describe: fn(json.Node) -> Text fails json.Error,
) -> List<Text> {
  var found = List<Text>()
  for item in list.items() {
    host = item.at("host").opt_text() else machine.name
    if host == machine.name and item.at("setting").text() == setting.name {
      found.push(describe(item))
    }
  }

  found
}

// As in `2 excepted company@3:{"set":1}:overridden host/web1@1:{"set":2}:supplied`.
fn explained(shown: json.Node) -> Text {
  var words = List<Text>()
  if shown.at("value").has_value() { words.push(shown.at("value").json()) }
  if shown.at("conflict").opt_text() is some(reason) { words.push(reason) }
  if shown.at("is_excepted").bool() { words.push("excepted") }
  if shown.at("contested_at").has_value() { words.push("contested") }
  for step in shown.at("trace").items() {
    edition = "{step.at("layer").text()}@{step.at("version").int()}"
    words.push("{edition}:{step.at("entry").json()}:{step.at("effect").text()}")
  }

  words.join(" ")
}

// As in "3h excepted=false contested=true company@1 to company@2 matched".
fn lasted(shown: json.Node) -> Text {
  (was_excepted, was_contested) =
    (shown.at("was_excepted").bool(), shown.at("was_contested").bool())
  flags = "excepted={was_excepted} contested={was_contested}"
  spell = "{shown.at("seconds").int() / 3600}h {flags} {trail_of(shown)}"
  if shown.at("ending").opt_text() is some(ending) { "{spell} {ending}" } else { spell }
}

fn expect_same_settings(fleet: Fleet) {
  listed = fetch("/conflicts")
  for posting in fleet.postings {
    machine = posting.machine
    shown = fetch("/hosts/{machine.name}/settings")
    for setting in Setting.all {
      model = fleet.model(machine, setting)
      expected: List<Text> = if model.desired() == "" { [] } else { [model.explanation()] }
      expect about(machine, setting, shown.at("settings"), explained) == expected

      var conflicts = List<Text>()
      for host in listed.at("hosts").items() {
        if host.at("host").text() == machine.name {
          conflicts += about(machine, setting, host.at("settings"), explained)
        }
      }

      expect conflicts == if model.desired() == "conflict" { expected } else { [] }
    }
  }
}

fn expect_same_records(fleet: Fleet) {
  (open, ended) = (fetch("/differences"), fetch("/differences/ended?limit=200"))
  (contests, released) = (fetch("/contests"), fetch("/contests/released"))
  for machine in Machine.all {
    for setting in Setting.all {
      model = fleet.model(machine, setting)
      spells = about(machine, setting, open.at("differences"), lasted)
      expect spells.size <= 1 and spells.first() == model.open_spell()
      expect about(machine, setting, ended.at("differences"), lasted).reversed()
        == model.past_spells

      // Each contest has just its three reversals.
      expect about(machine, setting, contests.at("contests"), reversals_in)
        == List.filled(if model.is_contested { 1 } else { 0 }, "3")
      expect about(machine, setting, released.at("contests"), reversals_in)
        == List.filled(model.releases, "3")
    }
  }
}

fn reversals_in(contest: json.Node) -> Text { "{contest.at("reversals").items().count()}" }

test "the server agrees with a plain model" (actions: Actions) {
  set_time_limit(5m)
  with_server(() => {
    var both = Both()
    for action in actions {
      both.act(:web1, :s, action)
      expect_same_settings(both.fleet)
    }

    expect_same_records(both.fleet)
    both.check_in(:web1, :s, :right, false)
    expect_same_records(both.fleet)
  })
}

test "whatever a host went through, its successor starts afresh, at any time" (actions: Actions) {
  set_time_limit(5m)
  with_server(() => {
    var both = Both(), times: List<(Moment, Int)> = [(Clock.now(), 0)]
    request = ask_exception(admin(), "s2", 1h).text_at("id")
    for action in actions {
      both.act(:web1, :s, action)
      times.push((Clock.now(), both.fleet.model(:web1, :s).hour))
    }

    both.renew(:web1)
    for (time, hour) in reverse times {
      scenarios.move_clock(time - Clock.now())
      for edit model in both.fleet.models { model.hour = hour }
      expect_same_settings(both.fleet)
      both.check_in(:web1, :s, :absent, false)
      for status in ["pending", "in_force"] {
        expect admin().get("/exceptions?host=web1&status={status}").int_at("exceptions.size") == 0
      }

      expect approve(request).status() == 409
    }
  })
}

type FewActions = List<Action> where it.size <= 5
type Upheaval = nothing | move(Site, is_db: Bool, is_web: Bool) | renew

// Some things happen to one setting of one host, and then perhaps to the host. Most turns are too
// short for a contest to come about by chance, so one may begin with a fight.
data Turn {
  machine: Machine,
  setting: Setting,
  has_fight: Bool,
  actions: FewActions,
  then: Upheaval,
}

type Turns = List<Turn> where it.size <= 8

test "it agrees about several settings, as hosts move, change roles and retire" (turns: Turns) {
  set_time_limit(5m)
  with_server(() => {
    var both = Both()
    for turn in turns {
      Turn { machine, setting, has_fight, actions, then } = turn
      for action in List.filled(if has_fight { 3 } else { 0 }, Action.flap) + actions {
        both.act(machine, setting, action)
      }

      expect_same_settings(both.fleet)
      match then {
        :nothing => {}
        :move(site, is_db, is_web) => both.move(Posting { machine, site, is_db, is_web })
        :renew => both.renew(machine)
      }

      expect_same_settings(both.fleet)
      expect_same_records(both.fleet)
    }

    for machine in Machine.all { both.check_in(machine, :s, :right, false) }
    expect_same_records(both.fleet)
  })
}
