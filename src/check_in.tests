import json
import tasks
import ./layers { Entry, SettingName }
import ./state { WatchRow, layer_key }

type LayerSize = Int where 1 <= it <= 1000
type RoleCount = Int where 0 <= it <= 10
type ValueSize = Int where 0 <= it <= 5000

fn empty_report() -> CheckIn {
  CheckIn {
    id: "c",
    host: "web1",
    actual: Map(),
    applied: Set(),
    at: Moment.epoch(),
    steady_at: MonotonicTime.distant_past(),
  }
}

// A check-in or a retirement may write all that's kept about the settings in a host's layers, while
// other writers wait. The reported values in that come to 32 MiB at most.
test "what's kept of a host's reports always fits in one change" (
  per_layer: LayerSize,
  roles: RoleCount,
  size: ValueSize,
  is_list: Bool,
) {
  set_time_limit(2m)
  host = Host { site: "oslo", roles: List.filled_by(roles, n => "r{n}"), team: "shop" }
  ids = host.layer_ids("web1")
  var state = State {}
  for n, id in ids {
    var entries = Map<SettingName, Entry>()
    for i in 0..per_layer { entries["{n}.{i}"] = :set(:flag(true)) }
    state.layers.put(layer_key(id), Layer {
      id,
      entries,
      written_by: "ada",
      written_at: Moment.epoch(),
    })
  }

  // The agent could do to every setting what it does here to one.
  value: Value = if is_list { :list(List.filled(size / 3, "")) } else { :text("x".repeat(size)) }
  var report = empty_report()
  report.actual["0.0"] = value
  report.applied.add("c:0.0")
  for _ in 0..4 { _ = run(edit state, host, report) }

  open = state.differences.get(("web1", "0.0")) else panic("it differs")
  kept =
    state.reversals_of("web1", "0.0").map(one => one.found) + [open.first.actual, open.last.actual]
  expect kept.size == 5 and kept.all(one => one is not none)
  expect json.encode(kept).size * per_layer * ids.size <= 32 << 20
}

fn company_with(settings: [Text]) -> Layer {
  var entries = Map<SettingName, Entry>()
  for setting in settings { entries[setting] = :set(:number(22)) }
  Layer { id: layers.company(), entries, written_by: "ada", written_at: Moment.epoch() }
}

type Reported = right | wrong | wrong_again
type Life = List<Reported> where it.size <= 12

test "whatever a setting went through, it leaves the memory and the check-ins with the layers" (
  life: Life,
) {
  host = Host { site: "oslo", roles: [], team: "shop" }
  var state = State {}
  state.layers.put(layer_key(layers.company()), company_with(["old"]))
  var sent = List<Text>()
  for n, reported in life {
    var report = CheckIn { ..empty_report(), id: "c{n}" }
    report.actual["old"] = some(:number(if reported is :right { 22 } else { 80 }))
    if reported is :wrong_again { report.applied = Set.of(sent) }
    sent = run(edit state, host, report).corrections.map(one => one.id)
  }

  state.layers.put(layer_key(layers.company()), company_with(["new"]))
  _ = run(edit state, host, empty_report())
  expect settings_to_assess(state, state.stack_for("web1", host), "web1") == ["new"]

  // All that may stay is the date of a contest, until a person releases it.
  if state.watches.get(("web1", "old")) is some(watch) {
    expect watch == WatchRow { contested_at: Moment.epoch() }
  }
}

type FormerCount = Int where 0 <= it <= 3000
type ReversalCount = Int where 1 <= it <= 3

// A host can have any number of them. These rows are as earlier builds saved them.
test "settings that have left the layers don't use up a check-in's memory" (
  count: FormerCount,
  times_undone: ReversalCount,
  size: ValueSize,
  is_list: Bool,
) {
  set_time_limit(2m)
  found: Value = if is_list { :list(List.filled(size / 24, "")) } else { :text("x".repeat(size)) }
  reversals = List.filled(times_undone, drift.Reversal { at: Moment.epoch(), found })
  contested_at = if times_undone == 3 { some(Moment.epoch()) } else { none }
  var state = State {}
  for n in 0..count {
    state.watches.put(("web1", "old{n}"), WatchRow { old_reversals: reversals, contested_at })
  }

  stack = [company_with(["port"])]
  findings = tasks.isolated(tasks.Limits { memory: 1 << 20 }, () => {
    settings_to_assess(state, stack, "web1")
      .map(setting => assess(state, stack, empty_report(), setting))
  })

  expect findings.filter_map(correction_for).map(one => one.setting) == ["port"]
}
