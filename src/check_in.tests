import json
import tasks
import ./layers { Entry, SettingName }
import ./state { layer_key }

type LayerSize = Int where 1 <= it <= 1000
type RoleCount = Int where 0 <= it <= 10
type ValueSize = Int where 0 <= it <= 5000

fn empty_report() -> CheckIn {
  CheckIn {
    id: "c",
    host: "web1",
    actual: Map(),
    applied: Set(),
    at: Moment.epoch(),
    steady_at: MonotonicTime.distant_past(),
  }
}

// A check-in or a retirement may write all that's kept about the settings in a host's layers, while
// other writers wait. The reported values in that come to 32 MiB at most.
test "what's kept of a host's reports always fits in one change" (
  per_layer: LayerSize,
  roles: RoleCount,
  size: ValueSize,
  is_list: Bool,
) {
  set_time_limit(2m)
  host = Host { site: "oslo", roles: List.filled_by(roles, n => "r{n}"), team: "shop" }
  ids = host.layer_ids("web1")
  var state = State {}
  for n, id in ids {
    var entries = Map<SettingName, Entry>()
    for i in 0..per_layer { entries["{n}.{i}"] = :set(:flag(true)) }
    state.layers.put(layer_key(id), Layer {
      id,
      entries,
      written_by: "ada",
      written_at: Moment.epoch(),
    })
  }

  // The agent could do to every setting what it does here to one.
  value: Value = if is_list { :list(List.filled(size / 3, "")) } else { :text("x".repeat(size)) }
  var report = empty_report()
  report.actual["0.0"] = value
  report.applied.add("c:0.0")
  for _ in 0..4 { _ = run(edit state, host, report) }

  watch = state.watches.get(("web1", "0.0")) else panic("it's contested")
  open = state.differences.get(("web1", "0.0")) else panic("it differs")
  kept = watch.reversals.map(one => one.found) + [open.first.actual, open.last.actual]
  expect kept.size == 5 and kept.all(one => one is not none)
  expect json.encode(kept).size * per_layer * ids.size <= 32 << 20
}

type ContestCount = Int where 0 <= it <= 3000

// Contests outlast their settings, so a host can have any number of them.
test "contests on settings that have left the layers don't use up a check-in's memory" (
  count: ContestCount,
  size: ValueSize,
  is_list: Bool,
) {
  set_time_limit(2m)
  found: Value = if is_list { :list(List.filled(size / 24, "")) } else { :text("x".repeat(size)) }
  reversals = List.filled(3, drift.Reversal { at: Moment.epoch(), found })
  var state = State {}
  for n in 0..count {
    state.watches.put(("web1", "old{n}"), Watch { reversals, contested_at: Moment.epoch() })
  }

  var entries = Map<SettingName, Entry>()
  entries["port"] = :set(:number(22))
  stack = [Layer { id: layers.company(), entries, written_by: "ada", written_at: Moment.epoch() }]
  findings = tasks.isolated(tasks.Limits { memory: 1 << 20 }, () => {
    settings_to_assess(state, stack, "web1")
      .map(setting => assess(state, stack, empty_report(), setting))
  })

  expect findings.filter_map(correction_for).map(one => one.setting) == ["port"]
}
