// What writing a layer would do to a host's merged settings.
import json { Json }
import ./hosts { Host }
import ./layers { Layer, Value }
import ./merge { ConflictReason }
import ./state { State }

// A setting's merged result. It has neither field if no layer mentions the setting.
pub data Merged { value: Value? = none, conflict: ConflictReason? = none }

// Why a host wouldn't be corrected to a new value.
pub type LeftAlone = excepted | contested

pub data Change { setting: Text, before: Merged, after: Merged, left_alone: LeftAlone? }
pub Change is Json

// In order of the settings' names.
pub fn changes(state: State, name: Str, host: Host, draft: Layer, now: Moment) -> List<Change> {
  (saved, drafted) = (state.stack_for(name, host), stack_with(state, name, host, draft))
  merge.settings_in(saved + drafted).filter_map(setting => {
    (before, after) = (merged(saved, setting), merged(drafted, setting))
    if before == after { return none }
    left_alone = if after.value is none { none } else { why_left_alone(state, name, setting, now) }
    Change { setting, before, after, left_alone }
  })
}

// The layers that the host would have once the draft was written.
fn stack_with(state: State, name: Str, host: Host, draft: Layer) -> List<Layer> {
  host.layer_ids(name).filter_map(id => if id == draft.id { some(draft) } else { state.layer(id) })
}

fn merged(stack: [Layer], setting: Str) -> Merged {
  match merge.resolve(merge.contributions_to(stack, setting)) {
    :unmanaged => Merged {}
    :conflict(conflict) => Merged { conflict: conflict.reason }
    :desired(desired) => Merged { value: desired.value }
  }
}

fn why_left_alone(state: State, host: Str, setting: Str, now: Moment) -> LeftAlone? {
  if state.is_excepted(host, setting, now) { return :excepted }
  if state.watches.get((host, setting))?.contested_at is not none { return :contested }
  none
}
