// Says what each of a host's settings should be, and why.
import json { Json }
import ./hosts { Host }
import ./layers { Entry, Layer, Value }
import ./merge { ConflictReason, Contribution, Resolution }
import ./state { State }

// What became of one layer's entry. It's `unused` if other layers' conflict blocks the setting.
pub type Effect = supplied | overridden | conflicting | unused

pub data Step {
  layer: Text,
  version: Int,
  entry: Entry,
  effect: Effect,
  written_by: Text,
  written_at: Moment,
}

// It has either a `value` or a `conflict`. `trace` goes from the lowest rank to the highest.
pub data Explanation {
  setting: Text,
  value: Value?,
  conflict: ConflictReason?,
  is_excepted: Bool,
  contested_at: Moment?,
  trace: List<Step>,
}

pub Explanation is Json

// What a trace should say of one of the contributions.
spec fn effect_among(all: [Contribution], one: Contribution) -> Effect {
  if merge.has_conflict(all) {
    if merge.is_side(all, one) { :conflicting } else { :unused }
  } else {
    if merge.counts(all, one) { :supplied } else { :overridden }
  }
}

spec fn describes(step: Step, layer: Layer, setting: Str, all: [Contribution]) -> Bool {
  layer.entries.get(setting) == some(step.entry)
    and step.layer == layer.id.label()
    and step.version == layer.version
    and step.effect == effect_among(all, Contribution {
      layer: layer.id,
      version: layer.version,
      entry: step.entry,
    })
    and step.written_by == layer.written_by
    and step.written_at == layer.written_at
}

pub fn all_settings(state: State, name: Str, host: Host, now: Moment) -> List<Explanation> {
  spec layers = state.stack_for(name, host)

  // Each setting that a layer mentions is listed, and no other.
  claim every setting: Text {
    (any shown in result { shown.setting == setting })
      == not merge.contributions_to(layers, setting).is_empty()
  }

  claim every shown in result {
    shown == explanation(state, name, layers, shown.setting, now)
  }

  stack = state.stack_for(name, host)
  settings = merge.settings_in(stack)

  // Without this step, only the prover's longer search finds the first claim's proof.
  prove every setting: Text {
    if merge.contributions_to(stack, setting).first() is some(one) {
      merge.contributions_to(stack, setting).has(one) and settings.has(setting)
    }
  }

  settings.map(setting => explanation(state, name, stack, setting, now))
}

pub fn conflicts(state: State, name: Str, host: Host, now: Moment) -> List<Explanation> {
  spec layers = state.stack_for(name, host)

  // Each setting that's in conflict is listed, and no other.
  claim every setting: Text {
    (any shown in result { shown.setting == setting })
      == merge.has_conflict(merge.contributions_to(layers, setting))
  }

  claim every shown in result {
    shown == explanation(state, name, layers, shown.setting, now)
  }

  stack = state.stack_for(name, host)
  merge.settings_in(stack)
    .filter(setting => merge.resolve(merge.contributions_to(stack, setting)) is :conflict(_))
    .map(setting => explanation(state, name, stack, setting, now))
}

fn explanation(state: State, host: Str, stack: [Layer], setting: Str, now: Moment) -> Explanation {
  proved require every a in stack {
    every b in stack {
      if a.id == b.id { identical(a, b) }
    }
  }

  spec said = merge.contributions_to(stack, setting)
  claim result.setting == setting

  // It shows the value that a correction would ask for, or else why there's none.
  claim if merge.resolve(said) is :desired(desired) {
    result.value == some(desired.value)
  } else {
    result.value is none
  }

  claim (result.conflict is not none) == merge.has_conflict(said)
  claim (result.conflict is some(:equal_ranks_disagree)) == merge.has_tie(said)
  claim result.is_excepted == state.has_exception(host, setting, now)
  claim result.contested_at == state.watches.row((host, setting))?.contested_at

  // The trace has a true step for each layer that mentions the setting, and no other step.
  claim every step in result.trace {
    any layer in stack { describes(step, layer, setting, said) }
  }

  claim every layer in stack {
    if layer.entries.has(setting) {
      any step in result.trace { describes(step, layer, setting, said) }
    }
  }

  resolution = merge.resolve(merge.contributions_to(stack, setting))
  prove every layer in stack {
    if layer.entries.get(setting) is some(entry) {
      said.has(Contribution { layer: layer.id, version: layer.version, entry })
    }
  }

  prove every layer in stack {
    if layer.entries.get(setting) is some(entry) {
      effect_of(layer, resolution)
        == effect_among(said, Contribution { layer: layer.id, version: layer.version, entry })
    }
  }

  Explanation {
    setting,
    value: if resolution is :desired(desired) { desired.value } else { none },
    conflict: if resolution is :conflict(conflict) { conflict.reason } else { none },
    is_excepted: state.is_excepted(host, setting, now),
    contested_at: state.watches.get((host, setting))?.contested_at,
    trace: stack.filter_map(layer => Step {
      layer: layer.id.label(),
      version: layer.version,
      entry: try layer.entries.get(setting),
      effect: effect_of(layer, resolution),
      written_by: layer.written_by,
      written_at: layer.written_at,
    }),
  }
}

fn effect_of(layer: Layer, resolution: Resolution) -> Effect {
  match resolution {
    :desired(desired) if desired.sources.any(source => source.layer == layer.id) => :supplied
    :desired(_) => :overridden
    :conflict(conflict) if conflict.sides.any(side => side.layer == layer.id) => :conflicting
    :conflict(_) | :unmanaged => :unused
  }
}
