// Says what each of a host's settings should be, and why.
import json { Json }
import ./hosts { Host }
import ./layers { Entry, Layer, Value }
import ./merge { ConflictReason, Resolution }
import ./state { State }

// What became of one layer's entry. It's `unused` if other layers' conflict blocks the setting.
pub type Effect = supplied | overridden | conflicting | unused

pub data Step { layer: Text, entry: Entry, effect: Effect, written_by: Text, written_at: Moment }

// It has either a `value` or a `conflict`. `trace` goes from the lowest rank to the highest.
pub data Explanation {
  setting: Text,
  value: Value?,
  conflict: ConflictReason?,
  is_excepted: Bool,
  contested_at: Moment?,
  trace: List<Step>,
}

pub Explanation is Json

pub fn all_settings(state: State, name: Str, host: Host, now: Moment) -> List<Explanation> {
  stack = state.stack_for(name, host)
  merge.settings_in(stack).map(setting => explanation(state, name, stack, setting, now))
}

pub fn conflicts(state: State, name: Str, host: Host, now: Moment) -> List<Explanation> {
  stack = state.stack_for(name, host)
  merge.settings_in(stack)
    .filter(setting => merge.resolve(merge.contributions_to(stack, setting)) is :conflict(_))
    .map(setting => explanation(state, name, stack, setting, now))
}

fn explanation(state: State, host: Str, stack: [Layer], setting: Str, now: Moment) -> Explanation {
  resolution = merge.resolve(merge.contributions_to(stack, setting))
  Explanation {
    setting,
    value: if resolution is :desired(desired) { desired.value } else { none },
    conflict: if resolution is :conflict(conflict) { conflict.reason } else { none },
    is_excepted: state.is_excepted(host, setting, now),
    contested_at: state.watches.get((host, setting))?.contested_at,
    trace: stack.filter_map(layer => Step {
      layer: layer.id.label(),
      entry: try layer.entries.get(setting),
      effect: effect_of(layer, resolution),
      written_by: layer.written_by,
      written_at: layer.written_at,
    }),
  }
}

fn effect_of(layer: Layer, resolution: Resolution) -> Effect {
  match resolution {
    :desired(desired) if desired.sources.any(source => source.layer == layer.id) => :supplied
    :desired(_) => :overridden
    :conflict(conflict) if conflict.sides.any(side => side.layer == layer.id) => :conflicting
    :conflict(_) | :unmanaged => :unused
  }
}
