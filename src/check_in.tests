import json
import ./layers { Entry, SettingName }
import ./state { layer_key }

type LayerSize = Int where 1 <= it <= 1000
type RoleCount = Int where 0 <= it <= 10
type ValueSize = Int where 0 <= it <= 5000

// One change to the store may write 64 MiB, and retiring a host writes all that's kept about it.
// Half of that is for reported values, and the rest for names, desired values and exceptions.
test "what's kept of a host's reports always fits in one change" (
  per_layer: LayerSize,
  roles: RoleCount,
  size: ValueSize,
  is_list: Bool,
) {
  set_time_limit(2m)
  host = Host { site: "oslo", roles: List.filled_by(roles, n => "r{n}"), team: "shop" }
  ids = host.layer_ids("web1")
  var state = State {}
  for n, id in ids {
    var entries = Map<SettingName, Entry>()
    for i in 0..per_layer { entries["{n}.{i}"] = :set(:flag(true)) }
    state.layers.put(layer_key(id), Layer {
      id,
      entries,
      written_by: "ada",
      written_at: Moment.epoch(),
    })
  }

  // The agent could do to every setting what it does here to one.
  value: Value = if is_list { :list(List.filled(size / 3, "")) } else { :text("x".repeat(size)) }
  var report = CheckIn {
    id: "c",
    host: "web1",
    actual: Map(),
    applied: Set(),
    at: Moment.epoch(),
    steady_at: Clock.monotonic(),
  }

  report.actual["0.0"] = value
  report.applied.add("c:0.0")
  for _ in 0..4 { _ = run(edit state, host, report) }

  watch = state.watches.get(("web1", "0.0")) else panic("it's contested")
  open = state.differences.get(("web1", "0.0")) else panic("it differs")
  kept = watch.reversals.map(one => one.found) + [open.first.actual, open.last.actual]
  expect kept.size == 5 and kept.all(one => one is not none)
  expect json.encode(kept).size * per_layer * ids.size <= 32 << 20
}
