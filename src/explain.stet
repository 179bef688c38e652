// Says what each of a host's settings should be, and why.
import json { Json }
import ./hosts { Host }
import ./layers { Entry, Layer, Value }
import ./merge { ConflictReason, Resolution }
import ./state { State }

// What became of one layer's entry. It's `unused` if other layers' conflict blocks the setting.
pub type Effect = supplied | overridden | conflicting | unused

pub data Step { layer: Text, entry: Entry, effect: Effect, written_by: Text, written_at: Moment }

// It has either a `value` or a `conflict`. `trace` goes from the lowest rank to the highest.
pub data Explanation { setting: Text, value: Value?, conflict: ConflictReason?, trace: List<Step> }
pub Explanation is Json

pub fn all_settings(state: State, name: Str, host: Host) -> List<Explanation> {
  stack = state.stack_for(name, host)
  merge.settings_in(stack).map(setting => explanation(stack, setting))
}

pub fn conflicts(state: State, name: Str, host: Host) -> List<Explanation> {
  stack = state.stack_for(name, host)
  merge.settings_in(stack)
    .filter(setting => merge.resolve(merge.contributions_to(stack, setting)) is :conflict(_))
    .map(setting => explanation(stack, setting))
}

fn explanation(stack: [Layer], setting: Str) -> Explanation {
  resolution = merge.resolve(merge.contributions_to(stack, setting))
  Explanation {
    setting,
    value: if resolution is :desired(desired) { desired.value } else { none },
    conflict: if resolution is :conflict(conflict) { conflict.reason } else { none },
    trace: stack.filter_map(layer => Step {
      layer: layer.id.label(),
      entry: try layer.entries.get(setting),
      effect: effect_of(layer, resolution),
      written_by: layer.written_by,
      written_at: layer.written_at,
    }),
  }
}

fn effect_of(layer: Layer, resolution: Resolution) -> Effect {
  match resolution {
    :desired(desired) if desired.sources.any(source => source.layer == layer.id) => :supplied
    :desired(_) => :overridden
    :conflict(conflict) if conflict.sides.any(side => side.layer == layer.id) => :conflicting
    :conflict(_) | :unmanaged => :unused
  }
}
