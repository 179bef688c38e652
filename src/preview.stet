// What writing a layer would do to a host's merged settings.
import json { Json }
import ./hosts { Host }
import ./layers { Layer, LayerId, Value }
import ./merge { ConflictReason, Resolution }
import ./state { State, layer_key }

// A setting's merged result. It has neither field if no layer mentions the setting.
pub data Merged { value: Value? = none, conflict: ConflictReason? = none }

// Why a host wouldn't be corrected to a new value.
pub type LeftAlone = excepted | contested

pub data Change { setting: Text, before: Merged, after: Merged, left_alone: LeftAlone? }
pub Change is Json

spec fn Merged.shows(self, resolution: Resolution) -> Bool {
  match resolution {
    :unmanaged => @value is none and @conflict is none
    :conflict(conflict) => @value is none and @conflict == some(conflict.reason)
    :desired(desired) => @value == some(desired.value) and @conflict is none
  }
}

// In order of the settings' names.
pub fn changes(state: State, name: Str, host: Host, draft: Layer, now: Moment) -> List<Change> {
  spec present = state.stack_for(name, host)
  spec proposed = stack_with(state, name, host, draft)

  // It lists each setting whose merged result would differ, and no other.
  claim every setting: Text {
    (any change in result { change.setting == setting })
      == (merged(present, setting) != merged(proposed, setting))
  }

  claim every change in result {
    change.before == merged(present, change.setting)
      and change.after == merged(proposed, change.setting)
  }

  claim every change in result {
    change.left_alone
      == if change.after.value is none {
        none
      } else if state.has_exception(name, change.setting, now) {
        some(:excepted)
      } else if state.watch(name, change.setting).contested_at is not none {
        some(:contested)
      } else {
        none
      }
  }

  (saved, drafted) = (state.stack_for(name, host), stack_with(state, name, host, draft))
  merge.settings_in(saved + drafted).filter_map(setting => {
    (before, after) = (merged(saved, setting), merged(drafted, setting))
    if before == after { return none }
    left_alone = if after.value is none { none } else { why_left_alone(state, name, setting, now) }
    Change { setting, before, after, left_alone }
  })
}

// The layers that the host would have once the draft was written.
fn stack_with(state: State, name: Str, host: Host, draft: Layer) -> List<Layer> {
  // It has the draft if that applies, each other saved layer that applies, and nothing else.
  claim every id: LayerId {
    if host.is_under(name, id) and (id == draft.id or state.layers.row(layer_key(id)) is not none) {
      any layer in result { layer.id == id }
    }
  }

  claim every layer in result {
    host.is_under(name, layer.id)
      and if layer.id == draft.id {
        identical(layer, draft)
      } else {
        identical(state.layers.row(layer_key(layer.id)), some(layer))
      }
  }

  host.layer_ids(name).filter_map(id => if id == draft.id { some(draft) } else { state.layer(id) })
}

fn merged(stack: [Layer], setting: Str) -> Merged {
  claim result.shows(merge.resolve(merge.contributions_to(stack, setting)))

  match merge.resolve(merge.contributions_to(stack, setting)) {
    :unmanaged => Merged {}
    :conflict(conflict) => Merged { conflict: conflict.reason }
    :desired(desired) => Merged { value: desired.value }
  }
}

fn why_left_alone(state: State, host: Str, setting: Str, now: Moment) -> LeftAlone? {
  if state.is_excepted(host, setting, now) { return :excepted }
  if state.watches.get((host, setting))?.contested_at is not none { return :contested }
  none
}
