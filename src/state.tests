// These tests break each rule in `State.rules` on purpose. The routes never do, so nothing else
// would notice if a rule were weakened or removed.
import tasks
import ./paging

// Returns whether the rules let a caller with this id and role make the edit, at the epoch.
fn is_allowed(before: State, user_id: Str, role: Int, make_edit: fn(edit State)) -> Bool {
  var after = copy before, tx = saved_state.fake_tx(user_id, Moment.epoch(), role)
  make_edit(edit after)
  saved_state.run_rules(before, after, edit tx)
  tx.broken_rule is none
}

// The administrator is ada.
fn admin_may(before: State, make_edit: fn(edit State)) -> Bool {
  is_allowed(before, "ada", access.admin_role, make_edit)
}

// The same, for someone who isn't an administrator and has the key with this id.
fn holder_may(before: State, key_id: Str, make_edit: fn(edit State)) -> Bool {
  is_allowed(before, key_id, 0, make_edit)
}

fn by_ada() -> Version {
  Version { entries: some(Map()), written_by: "ada", written_at: Moment.epoch() }
}

fn save_company(edit state: State, version: Version) {
  _ = versions.save(edit state, layers.company(), version, none) catch _ { panic("it has no base") }
}

fn add_layer(edit state: State) { save_company(edit state, by_ada()) }

test "only an administrator changes a layer" {
  expect admin_may(State {}, add_layer)
  expect not holder_may(State {}, "bo", add_layer)
}

test "a layer is saved under its own id" {
  expect not admin_may(State {}, state => {
    add_layer(edit state)
    _ = state.layers.update(layer_key(layers.company()), layer => layer.id.rank = :host)
  })
}

const company: (Text, Text) = ("company", "")

test "a version is never changed or lost" {
  var before = State {}
  for _ in 0..2 { add_layer(edit before) }
  key: (Text, Text, Int) = ("company", "", each(1, 2))
  expect not admin_may(before, state => state.versions.remove(key))
  expect not admin_may(before, state => {
    expect state.versions.update(key, version => version.restored_from = 1)
  })
}

test "a layer and its latest version only change together" {
  var before = State {}
  add_layer(edit before)
  expect admin_may(before, add_layer)
  expect not admin_may(before, state => state.layers.remove(company))
  expect not admin_may(before, state => state.versions.put(("company", "", 2), by_ada()))
  expect not admin_may(before, state => {
    add_layer(edit state)
    state.layers.remove(company)
  })
}

test "a new version comes next, and has its writer's name and time" {
  expect not is_allowed(State {}, "bo", access.admin_role, add_layer)
  late = Version { ..by_ada(), written_at: Moment.epoch() + 1h }
  expect not admin_may(State {}, state => save_company(edit state, late))
  expect not admin_may(State {}, state => {
    state.versions.put(("company", "", 2), Version { ..by_ada(), entries: none })
  })
}

test "a layer from before versions were kept is version 1, and can't be lost" {
  var state = State {}, entries = Map<layers.SettingName, layers.Entry>()
  entries["port"] = :set(:number(22))
  written_at = Moment.epoch() - 1h
  state.layers.put(company, Layer { id: layers.company(), entries, written_by: "bo", written_at })
  first = Version { entries, written_by: "bo", written_at }
  expect versions.latest(state, company) == 1 and versions.find(state, company, 1) == some(first)
  expect company_versions(state) == [(1, first)]

  next = each(by_ada(), Version { ..by_ada(), entries: none })
  expect admin_may(state, after => save_company(edit after, next))
  expect not admin_may(state, after => {
    save_company(edit after, next)
    after.versions.put(("company", "", 1), next)
  })

  save_company(edit state, next)
  expect company_versions(state) == [(2, next), (1, first)]
}

fn company_versions(state: State) -> List<(Int, Version)> {
  versions.page(state, company, paging.PageQuery {}, (number, version) => (number, version)).items
}

fn add_host(edit state: State) {
  state.hosts.put("web1", Host { site: "oslo", roles: [], team: "shop" })
}

test "only an administrator changes a host" {
  expect admin_may(State {}, add_host)
  expect not holder_may(State {}, "bo", add_host)
}

test "a host keeps its registration until it's retired" {
  expect admin_may(one_host(), state => {
    expect state.hosts.update("web1", host => host.team = "bank")
  })

  expect not admin_may(one_host(), state => {
    expect state.hosts.update("web1", host => host.registration = "later")
  })
}

fn add_key(edit state: State, id: Str, grant: access.Grant) {
  state.keys.put(id, Key {
    holder: "bo",
    grant,
    hash: id,
    issued_by: "ada",
    issued_at: Moment.epoch(),
  })
}

test "only an administrator changes a key" {
  expect admin_may(State {}, state => add_key(edit state, "k", :auditor))
  expect not holder_may(State {}, "bo", state => add_key(edit state, "k", :auditor))
}

const port: (Text, Text) = ("web1", "port")

// The key "agent" is web1's, and "owner" is its team's.
fn one_host() -> State {
  var state = State {}
  add_host(edit state)
  add_key(edit state, "agent", :agent("web1"))
  add_key(edit state, "owner", :owner("shop"))
  add_key(edit state, "stranger", :agent("web2"))
  state
}

test "only its own agent checks in for a host" {
  who = each("agent", "owner", "stranger", "")
  expect holder_may(one_host(), who, state => state.last_check_ins.put("web1", Moment.epoch()))
    == (who == "agent")
}

test "only its own agent uses a host's allowance, and only its retirement removes it" {
  who = each("agent", "owner", "stranger", "")
  var state = one_host()
  used = Allowance { debt: 1h }
  expect holder_may(state, who, after => after.difference_allowances.put("web1", used))
    == (who == "agent")
  state.difference_allowances.put("web1", used)
  expect not holder_may(state, who, after => after.difference_allowances.remove("web1"))
}

test "only those who look after a host use its releases, and only its retirement removes them" {
  who = each("agent", "owner", "stranger", "")
  var state = one_host()
  used = Allowance { debt: 1h }
  expect holder_may(state, who, after => after.release_allowances.put("web1", used))
    == (who == "owner")
  state.release_allowances.put("web1", used)
  expect not holder_may(state, who, after => after.release_allowances.remove("web1"))
}

test "an agent changes only its own host's watches, and an owner only clears their team's" {
  who = each("agent", "owner", "stranger", "")
  var state = one_host()
  watch = WatchRow { correction: Issued { id: "c", value: :number(22) } }
  expect holder_may(state, who, after => after.watches.put(port, watch)) == (who == "agent")
  state.watches.put(port, watch)
  expect holder_may(state, who, after => after.watches.remove(port)) == (who is "agent" | "owner")

  expect holder_may(state, who, after => after.reversals.put(port, one_reversal()))
    == (who == "agent")
  state.reversals.put(port, one_reversal())
  expect holder_may(state, who, after => after.reversals.remove(port)) == (who is "agent" | "owner")
}

test "only an administrator or a host's own agent changes its differences" {
  who = each("agent", "owner", "stranger", "")
  expect holder_may(one_host(), who, state => state.differences.put(port, seen_at(0, 0)))
    == (who == "agent")
}

fn stamp() -> exceptions.Stamp { exceptions.Stamp { by: "bo", at: Moment.epoch() } }

fn add_exception(edit state: State) {
  until = Moment.epoch() + 1h
  state.exceptions.put("e", Exception {
    host: "web1",
    setting: "port",
    reason: "test",
    until,
    requested: stamp(),
  })
}

fn edit_exception(edit state: State, change: fn(edit Exception)) {
  expect state.exceptions.update("e", change)
}

test "only those who look after a host change its exceptions" {
  who = each("agent", "owner", "stranger", "")
  expect holder_may(one_host(), who, add_exception) == (who == "owner")
}

test "an exception keeps its terms, and only an administrator approves it" {
  var before = one_host()
  add_exception(edit before)
  expect admin_may(before, state => edit_exception(edit state, row => row.approved = stamp()))
  expect not holder_may(
    before,
    "owner",
    state => edit_exception(edit state, row => row.approved = stamp()),
  )
  expect not admin_may(before, state => edit_exception(edit state, row => row.until += 1h))
  expect not admin_may(before, state => state.exceptions.remove("e"))

  edit_exception(edit before, row => row.canceled = stamp())
  expect not admin_may(before, state => edit_exception(edit state, row => row.canceled = none))
}

test "a new exception ends within 366 days, and a longer one that's saved can be approved" {
  to_9999 = Duration.from_seconds(253_370_764_800)
  (span, is_short) = each((366 * 24h, true), (366 * 24h + 1ms, false), (to_9999, false))
  var saved = one_host()
  add_exception(edit saved)
  edit_exception(edit saved, row => row.until = Moment.epoch() + span)
  request = saved.exceptions.get("e") else panic("it was just added")
  expect admin_may(one_host(), state => state.exceptions.put("e", request)) == is_short
  expect admin_may(saved, state => edit_exception(edit state, row => row.approved = stamp()))
}

test "an exception can't be saved already approved" {
  expect not holder_may(one_host(), "owner", state => {
    add_exception(edit state)
    edit_exception(edit state, row => row.approved = stamp())
  })
}

test "no correction is saved for a setting while its exception is in force" {
  var before = one_host()
  add_exception(edit before)
  watch = WatchUpdate { correction: Issued { id: "c", value: :number(22) } }
  expect holder_may(before, "agent", state => state.save_watch("web1", "port", watch))
  edit_exception(edit before, row => row.approved = stamp())
  expect not holder_may(before, "agent", state => state.save_watch("web1", "port", watch))
}

fn release_setting(edit state: State, setting: Str) {
  now = MonotonicTime.distant_past()
  past = state.release("c", "web1", setting, stamp(), "It was cron.", now) catch _ { none }
  expect past is not none
}

fn release_port(edit state: State) { release_setting(edit state, "port") }

test "only a person who looks after the host ends a contest, and its record stays" {
  var before = one_host()
  before.save_watch("web1", "port", WatchUpdate { contested_at: Moment.epoch() })
  expect holder_may(before, "owner", release_port)
  expect not holder_may(before, "agent", release_port)

  release_port(edit before)
  expect not admin_may(before, state => state.past_contests.remove("c"))
}

fn one_reversal() -> List<Reversal> { [Reversal { at: Moment.epoch(), found: none }] }

// An earlier build saved the reversals in the watch's own row.
fn start_contest(edit state: State) {
  (reversals, contested_at) = (one_reversal(), Moment.epoch())
  if each(false, true) {
    state.watches.put(port, WatchRow { old_reversals: reversals, contested_at })
  } else {
    state.save_watch("web1", "port", WatchUpdate { reversals, contested_at })
  }
}

fn may_edit_watch(before: State, change: fn(edit WatchRow)) -> Bool {
  admin_may(before, state => { expect state.watches.update(port, change) })
}

test "not even an administrator can rewrite a contest, or end it with no record" {
  var before = one_host()
  start_contest(edit before)

  // The record of an earlier contest doesn't stand in for this one's.
  if each(false, true) {
    release_port(edit before)
    start_contest(edit before)
  }

  expect not admin_may(before, state => state.watches.remove(port))
  expect not may_edit_watch(before, watch => watch.contested_at = none)
  expect not may_edit_watch(before, watch => watch.contested_at = Moment.epoch() + 1h)
  expect not may_edit_watch(before, watch => watch.old_reversals = one_reversal() + one_reversal())
  expect not admin_may(before, state => {
    expect state.watches.update(port, watch => watch.old_reversals = [])
    state.reversals.remove(port)
  })
}

fn may_release(change: fn(edit State, edit PastContest)) -> Bool {
  var before = one_host()
  start_contest(edit before)
  holder_may(before, "owner", state => {
    release_port(edit state)
    var past = state.past_contests.get("c") else panic("it was just released")
    change(edit state, edit past)
    state.past_contests.put("c", past)
  })
}

test "a contest's record has its evidence, and is made as it ends" {
  expect may_release((_, _) => {})
  expect not may_release((_, past) => past.reversals = [])
  expect not may_release((_, past) => past.contested_at += 1h)
  expect not may_release((_, past) => past.released.at += 1h)
  expect not may_release((_, past) => past.setting = "swap")
  expect not may_release((state, _) => start_contest(edit state))
}

test "a contest's record uses one of its host's releases" {
  expect not may_release((state, _) => state.release_allowances.remove("web1"))
  expect not may_release((state, _) => {
    expect state.release_allowances.update("web1", left => left.debt += each(-1us, 1us))
  })
}

test "a difference can't be lost, restarted or rewritten" {
  var before = one_host()
  key: (Text, Text) = ("web1", "port")
  sighting = differences.Sighting { at: Moment.epoch(), desired: some(:number(22)), actual: none }
  before.differences.put(key, Difference { id: "d", first: sighting, last: sighting })
  expect holder_may(
    before,
    "agent",
    state => state.end_difference("web1", "port", :matched, Moment.epoch()),
  )
  expect not admin_may(before, state => state.differences.remove(key))
  expect not admin_may(before, state => {
    _ = state.differences.update(key, open => open.first.at += 1h)
  })

  before.end_difference("web1", "port", :matched, Moment.epoch())
  expect not admin_may(before, state => state.past_differences.remove("d"))
}

// It was first and last seen at these hours, and was both excepted and contested.
fn seen_at(first: Int, last: Int) -> Difference {
  sighting = differences.Sighting { at: Moment.epoch(), desired: some(:number(22)), actual: none }
  Difference {
    id: "d",
    first: differences.Sighting { ..sighting, at: Moment.epoch() + 1h * first },
    last: differences.Sighting { ..sighting, at: Moment.epoch() + 1h * last },
    was_excepted: true,
    was_contested: true,
  }
}

fn differing(difference: Difference) -> State {
  var state = one_host()
  state.differences.put(port, difference)
  state
}

fn may_save(before: State, difference: Difference) -> Bool {
  holder_may(before, "agent", state => state.differences.put(port, difference))
}

test "a difference begins now, and only gets longer" {
  (first, last) = (each(-5, -1, 0, 1), each(-3, 0, 1))
  expect may_save(one_host(), seen_at(first, last)) == (first == 0 and last == 0)
  expect may_save(differing(seen_at(-5, -2)), seen_at(first, last)) == (first == -5 and last == 0)

  // Here the clock has been set back.
  expect may_save(differing(seen_at(-5, 1)), seen_at(first, last)) == (first == -5 and last == 1)
}

test "a difference keeps its id, and that it was excepted or contested" {
  (before, next) = (differing(seen_at(-5, -2)), seen_at(-5, 0))
  expect not may_save(before, Difference { ..next, id: "other" })
  expect not may_save(before, Difference { ..next, was_excepted: false })
  expect not may_save(before, Difference { ..next, was_contested: false })
}

fn may_end(before: State, change: fn(edit PastDifference)) -> Bool {
  holder_may(before, "agent", state => {
    state.end_difference("web1", "port", :matched, Moment.epoch())
    expect state.past_differences.update("d", change)
  })
}

test "a difference goes into the history as it was, and ends now" {
  before = differing(seen_at(-5, each(-2, 2)))
  expect may_end(before, _ => {})
  expect not may_end(before, past => past.ended_at += each(-1ms, 1ms))
  expect not may_end(before, past => past.host = "web2")
  expect not may_end(before, past => past.setting = "swap")
  expect not may_end(before, past => past.difference.first.at += 1h)
}

test "the history can't gain a difference that's made up, still open, or listed twice" {
  difference = seen_at(-5, -2)
  past = PastDifference {
    host: "web1",
    setting: "port",
    difference,
    ending: :matched,
    ended_at: Moment.epoch(),
  }

  for before in [one_host(), differing(difference)] {
    expect not admin_may(before, state => state.past_differences.put("d", past))
  }

  expect not holder_may(differing(difference), "agent", state => {
    state.differences.remove(port)
    for id in ["d", "again"] { state.past_differences.put(id, past) }
  })
}

// Exceptions are kept for good, and every other writer waits for a check-in or a retirement.
test "exceptions that are over don't use up the memory of a check-in or a retirement" {
  (approved, canceled) = (each(none, some(stamp())), each(none, some(stamp())))
  until = Moment.epoch() + if canceled is none { 0h } else { each(0h, 1h) }
  over = Exception {
    host: "web1",
    setting: "port",
    reason: "x".repeat(2000),
    until,
    requested: stamp(),
    approved,
    canceled,
  }

  var state = one_host()
  for n in 0..5000 { state.exceptions.put("e{n}", over) }

  limits = tasks.Limits { memory: 1 << 20 }
  expect not tasks.isolated(limits, () => state.is_excepted("web1", "port", Moment.epoch()))

  // This has room for the test's own copy of the rows, which take 11 MB, and not for a second.
  expect tasks.isolated(tasks.Limits { memory: 18 << 20 }, () => {
    var after = copy state, tx = saved_state.fake_tx("ada", Moment.epoch(), access.admin_role)
    after.retire(edit tx, "web1")
    not after.hosts.has("web1")
  })
}

// With its names and its 1 KiB, each of these contests comes to 1 MiB.
test "a retirement closes 128 MiB of its host's contests, and past that changes nothing" {
  var state = one_host(), tx = saved_state.fake_tx("ada", Moment.epoch(), access.admin_role)
  (is_list, extra) = (each(false, true), each(0, 1))
  for n in 0..128 {
    size = (1 << 20) - 1024 - "web1s000".size + if n == 0 { extra } else { 0 }
    found: layers.Value = if is_list {
      :list(["", "x".repeat(size - 16)])
    } else {
      :text("x".repeat(size))
    }

    reversals: List<drift.Reversal> = [drift.Reversal { at: Moment.epoch(), found }]
    state.watches.put(("web1", "s{n.zero_pad(3)}"), WatchRow {
      old_reversals: reversals,
      contested_at: tx.now,
    })
  }

  // Another host's contests don't count, and nor does a setting that isn't contested.
  state.watches.put(("web10", "port"), WatchRow { contested_at: tx.now })
  state.watches.put(port, WatchRow { correction: Issued { id: "c", value: :number(22) } })

  if extra > 0 {
    expect state.retire(edit tx, "web1") fails error.Error { status: 409, .. }
    expect state.hosts.has("web1") and state.keys.has("agent") and state.watches.size() == 130
    release_setting(edit state, "s127")
  }

  state.retire(edit tx, "web1")
  expect state.past_contests.size() == 128 and state.watches.size() == 1
}
