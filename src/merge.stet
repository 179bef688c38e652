// How the layers that apply to a host merge into one desired value for a setting.
import ./layers { Entry, Layer, LayerId, Value }

// What one version of a layer says about the setting.
pub data Contribution { layer: LayerId, version: Int, entry: Entry }

pub type ConflictReason = equal_ranks_disagree | extends_a_non_list

pub data Conflict { reason: ConflictReason, sides: List<Contribution> }
pub data Desired { value: Value, sources: List<Contribution> }
pub type Resolution = unmanaged | conflict(Conflict) | desired(Desired)

// The settings that any of these layers mention, in order of name.
pub fn settings_in(stack: [Layer]) -> List<Text> {
  claim every name: Text {
    result.has(name) == any layer in stack { layer.entries.get(name) is not none }
  }

  var names = Set<Text>()
  for at, layer in stack {
    invariant every name: Text {
      names.has(name) == any done in stack[..at] { done.entries.get(name) is not none }
    }

    spec earlier = names
    for name, _ in layer.entries {
      invariant every other: Text {
        names.has(other)
          == (earlier.has(other) or (layer.entries.has(other) and not _rest.has(other)))
      }

      names.add(name)
    }
  }

  names.keys().sorted()
}

pub fn contributions_to(stack: [Layer], setting: Str) -> List<Contribution> {
  claim every one: Contribution {
    result.has(one) == any layer in stack {
      layer.id == one.layer
        and layer.version == one.version
        and layer.entries.get(setting) == some(one.entry)
    }
  }

  stack.filter_map(layer => Contribution {
    layer: layer.id,
    version: layer.version,
    entry: try layer.entries.get(setting),
  })
}

// Two layers of one rank disagree unless they say the same, or both only add to a list.
spec fn is_tie(a: Contribution, b: Contribution) -> Bool {
  a.layer.rank == b.layer.rank and match (a.entry, b.entry) {
    (:set(one), :set(other)) => one != other
    (:extend(_), :extend(_)) => false
    else => true
  }
}

pub spec fn has_tie(all: [Contribution]) -> Bool {
  any a in all {
    any b in all { is_tie(a, b) }
  }
}

// A contribution counts unless a higher rank sets the value.
pub spec fn counts(all: [Contribution], one: Contribution) -> Bool {
  every other in all {
    if other.entry is :set(_) { other.layer.rank.level <= one.layer.rank.level }
  }
}

spec fn extends_non_list(all: [Contribution]) -> Bool {
  (any base in all {
    counts(all, base) and base.entry is :set(value) and value is not :list(_)
  }) and (any extension in all { counts(all, extension) and extension.entry is :extend(_) })
}

pub spec fn has_conflict(all: [Contribution]) -> Bool { has_tie(all) or extends_non_list(all) }

// Whether this is one side of a conflict. A tie is reported ahead of a bad extension.
pub spec fn is_side(all: [Contribution], one: Contribution) -> Bool {
  if has_tie(all) {
    any other in all { is_tie(one, other) }
  } else {
    counts(all, one)
  }
}

spec fn supplies(entry: Entry, item: Text) -> Bool {
  match entry {
    :set(:list(items)) | :extend(items) => items.has(item)
    :set(_) => false
  }
}

// The sources account for the whole value. Either each of them sets exactly that value, or it's a
// list with all of their items and no others.
pub spec fn is_traced(value: Value, sources: [Contribution]) -> Bool {
  sources.size > 0
    and if has_extension(sources) {
      value is :list(items) and every item: Text {
        items.has(item) == any source in sources { supplies(source.entry, item) }
      }
    } else {
      every source in sources { source.entry is :set(given) and given == value }
    }
}

spec fn has_extension(sources: [Contribution]) -> Bool {
  any source in sources { source.entry is :extend(_) }
}

spec fn has_non_list(sources: [Contribution]) -> Bool {
  any source in sources { source.entry is :set(value) and value is not :list(_) }
}

spec fn set_the_same(sources: [Contribution]) -> Bool {
  every a in sources {
    every b in sources {
      if a.entry is :set(one) and b.entry is :set(other) { one == other }
    }
  }
}

// A list's items are in the order of `all`, which should go from the lowest rank to the highest.
pub fn resolve(all: [Contribution]) -> Resolution {
  claim (result is :unmanaged) == all.is_empty()
  claim (result is :conflict(_)) == has_conflict(all)
  claim if result is :conflict(conflict) {
    (conflict.reason is :equal_ranks_disagree) == has_tie(all) and every one: Contribution {
      conflict.sides.has(one) == (all.has(one) and is_side(all, one))
    }
  }

  claim if result is :desired(desired) { is_traced(desired.value, desired.sources) }
  claim if result is :desired(desired) {
    every one: Contribution {
      desired.sources.has(one) == (all.has(one) and counts(all, one))
    }
  }

  if all.is_empty() { return :unmanaged }

  // This looks at every rank, so a higher layer can't hide a disagreement below it.
  sides = all.filter(one => all.any(other => disagree(one, other)))
  if not sides.is_empty() {
    return :conflict(Conflict { reason: :equal_ranks_disagree, sides })
  }

  sources = all.filter(one => not all.any(other => replaces(other, one)))
  value =
    combine(sources) else return :conflict(Conflict { reason: :extends_a_non_list, sides: sources })

  :desired(Desired { value, sources })
}

// A difference records only a value's sources, and merging just those gives the value again.
pub proof fn sources_are_enough(all: [Contribution]) {
  claim if resolve(all) is :desired(desired) {
    resolve(desired.sources) is :desired(again) and again.value == desired.value
  }

  :desired(found) = resolve(all) else return
  sources = found.sources
  prove every one in sources { sources.has(one) and all.has(one) and counts(all, one) }
  prove every one in sources { counts(sources, one) }
  prove not has_tie(sources)  // Leaving layers out makes no conflict of either kind.
  prove not extends_non_list(sources)
  prove sources.filter(one => not sources.any(other => replaces(other, one))) == sources
}

fn disagree(a: Contribution, b: Contribution) -> Bool {
  both_extend = a.entry is :extend(_) and b.entry is :extend(_)
  a.layer.rank == b.layer.rank and not both_extend and a.entry != b.entry
}

fn replaces(higher: Contribution, lower: Contribution) -> Bool {
  higher.entry is :set(_) and higher.layer.rank.level > lower.layer.rank.level
}

// Returns none if one source extends what another has set, and that isn't a list.
fn combine(sources: [Contribution]) -> Value? {
  proved require sources.size > 0 and set_the_same(sources)
  claim if result is some(value) { is_traced(value, sources) }
  claim (result is none) == (has_extension(sources) and has_non_list(sources))

  var base: Value = :list([])
  if sources.first_where(source => source.entry is :set(_))?.entry is some(:set(value)) {
    base = value
  }

  if not sources.any(source => source.entry is :extend(_)) { return base }
  :list(items) = base else return none
  :list(extended(items, additions_in(sources)))
}

fn additions_in(sources: [Contribution]) -> List<Text> {
  claim every item: Text {
    result.has(item)
      == any source in sources { source.entry is :extend(_) and supplies(source.entry, item) }
  }

  var additions = List<Text>()
  for source in sources {
    if source.entry is :extend(items) { additions.extend(items) }
  }

  additions
}

// Adds the items that the list doesn't have yet.
fn extended(items: [Text], additions: [Text]) -> List<Text> {
  claim every item: Text { result.has(item) == (items.has(item) or additions.has(item)) }

  var all = copy items, seen = Set.of(items)
  for item in additions {
    if not seen.has(item) {
      seen.add(item)
      all.push(item)
    }
  }

  all
}
