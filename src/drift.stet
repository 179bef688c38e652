// What to do about one setting when a host reports its actual value, and how a value that keeps
// changing back comes to be contested.
import json { Json }
import ./exceptions { Remark, Stamp }
import ./layers { Layer, Value }
import ./merge { Resolution }

const reversals_to_contest = 3
const reversal_window = 30 * 24h

// It has `landed` once the host has been seen with that value.
pub data Issued { id: Text, value: Value, has_landed: Bool = false }

// A correction was undone, and the host was `found` with this value instead.
pub data Reversal { at: Moment, found: Value? }
pub Reversal is Json { writes_null = true }

// What's remembered about one setting of one host, from one check-in to the next.
// state/watches.stet says how it's saved.
pub data Watch {
  correction: Issued? = none,
  reversals: List<Reversal> = [],
  contested_at: Moment? = none,
}

// A contest that a person has looked into and released.
pub data PastContest {
  host: Text,
  setting: Text,
  contested_at: Moment,
  reversals: List<Reversal>,
  released: Stamp,
  note: Remark,
}

pub data Observation {
  resolution: Resolution,
  actual: Value?,  // none if the host doesn't have the setting
  is_excepted: Bool,
  is_applied: Bool,  // whether the agent says that it applied the watch's correction
  at: Moment,
  room: Int,  // the most bytes of a value that a record may keep
}

pub type Verdict = unmanaged | conflict | in_sync | excepted | contested | correct(Issued)

// Whether there's a desired value, and the host doesn't have it.
pub spec fn differs(seen: Observation) -> Bool {
  seen.resolution is :desired(desired) and seen.actual != some(desired.value)
}

pub spec fn is_wrong(seen: Observation) -> Bool { differs(seen) and not seen.is_excepted }

// Whether the watch has a correction to today's desired value, which no exception has voided.
spec fn has_live_correction(watch: Watch, seen: Observation) -> Bool {
  seen.resolution is :desired(desired)
    and not seen.is_excepted
    and watch.correction?.value == some(desired.value)
}

// Whether such a correction was made, and the value is wrong again.
spec fn is_undone(watch: Watch, seen: Observation) -> Bool {
  is_wrong(seen)
    and has_live_correction(watch, seen)
    and (watch.correction?.has_landed == some(true) or seen.is_applied)
}

// All that a report may do to what's remembered about a setting.
pub spec fn remembers(was: Watch, seen: Observation, now: Watch) -> Bool {
  counts_reversals(was, seen, now) and follows_correction(was, seen, now)
}

// Each reversal is recorded, and counts for 30 days. The third starts a contest, and nothing else
// does. No report ends a contest, or changes its evidence.
spec fn counts_reversals(was: Watch, seen: Observation, now: Watch) -> Bool {
  recent = was.reversals.filter(reversal => seen.at - reversal.at < 720h)
  if was.contested_at is not none {
    now.contested_at == was.contested_at and now.reversals == was.reversals
  } else if is_undone(was, seen) {
    now.reversals.last() is some(latest)
      and latest.at == seen.at
      and now.reversals == recent + [latest]
      and if recent.size >= 2 {
        now.contested_at == some(seen.at)
      } else {
        now.contested_at is none
      }
  } else {
    now.reversals == was.reversals and now.contested_at is none
  }
}

// A correction is kept until it's undone or void, and has landed once the host is seen with it.
spec fn follows_correction(was: Watch, seen: Observation, now: Watch) -> Bool {
  if has_live_correction(was, seen) and was.correction is some(issued) and not is_wrong(seen) {
    now.correction == some(Issued { ..issued, has_landed: true })
  } else if has_live_correction(was, seen)
      and (was.contested_at is not none or not is_undone(was, seen)) {
    now.correction == was.correction
  } else if is_wrong(seen) and now.contested_at is none {
    seen.resolution is :desired(desired)
      and now.correction is some(issued)
      and issued.value == desired.value
      and not issued.has_landed
  } else {
    now.correction is none
  }
}

// Whether the report adds a reversal. No other report needs the earlier ones.
pub fn Watch.is_reversed_by(self, seen: Observation) -> Bool {
  claim result == (@contested_at is none and is_undone(self, seen))

  :desired(desired) = seen.resolution else return false
  issued = @correction else return false
  (issued.has_landed or seen.is_applied)
    and seen.actual != some(desired.value)
    and issued.value == desired.value
    and not seen.is_excepted
    and @contested_at is none
}

// A new correction gets `new_id`. One that hasn't been made yet is sent again under its old id, so
// a lost reply or a repeated report never counts as a reversal.
pub fn Watch.observe(edit self, seen: Observation, new_id: Str) -> Verdict {
  claim (result is :correct(_)) == (is_wrong(seen) and @contested_at is none)
  claim if result is :correct(issued) {
    seen.resolution is :desired(desired) and issued.value == desired.value
  }

  claim (result is :conflict) == (seen.resolution is :conflict(_))
  claim (result is :excepted) == (differs(seen) and seen.is_excepted)
  claim (result is :contested) == (is_wrong(seen) and @contested_at is not none)

  claim remembers(old self, seen, self)
  claim if result is :correct(issued) {
    @correction == some(issued)
      and (issued.id == new_id
        or (has_live_correction(old self, seen) and not is_undone(old self, seen)))
  }

  claim if (old @contested_at) is none and is_undone(old self, seen) {
    @reversals.last() is some(latest) and latest.found == abridged(seen.actual, seen.room)
  }

  :desired(desired) = seen.resolution else {
    @correction = none
    return if seen.resolution is :conflict(_) { :conflict } else { :unmanaged }
  }

  // A value that's allowed to change, or is no longer wanted, can't be undone.
  if seen.is_excepted or @correction?.value != some(desired.value) { @correction = none }

  if seen.actual == some(desired.value) {
    if edit @correction is some(issued) { issued.has_landed = true }
    return :in_sync
  }

  if seen.is_excepted { return :excepted }
  if @contested_at is not none { return :contested }

  if @is_reversed_by(seen) {
    @correction = none
    @reversals.retain(reversal => seen.at - reversal.at < reversal_window)
    @reversals.push(Reversal { at: seen.at, found: abridged(seen.actual, seen.room) })
    if @reversals.size >= reversals_to_contest {
      @contested_at = seen.at
      return :contested
    }
  }

  issued = @correction else Issued { id: new_id, value: desired.value }
  @correction = issued
  :correct(issued)
}

// Nothing calls the next two. They claim that neither harm can happen over a series of reports,
// whatever was remembered at first.

// The service doesn't go on fighting over a value. If it changes back three times in 30 days, the
// third gets no correction. The host shows each correction either by having the value for a
// check-in, or by saying that it applied it.
pub fn gives_up_a_fight(
  take watch: Watch,
  wrong: Observation,
  times: [Moment; 3],
  is_seen_right: [Bool; 3],
) -> Bool {
  claim if is_wrong(wrong) and times[0] <= times[1] <= times[2] and times[2] - times[0] < 720h {
    result
  }

  _ = watch.observe(wrong, "first")
  _ = change_back(edit watch, wrong, times[0], is_seen_right[0])
  _ = change_back(edit watch, wrong, times[1], is_seen_right[1])
  change_back(edit watch, wrong, times[2], is_seen_right[2]) is :contested
}

fn change_back(edit watch: Watch, wrong: Observation, at: Moment, is_seen_right: Bool) -> Verdict {
  if is_seen_right and wrong.resolution is :desired(desired) {
    _ = watch.observe(Observation { ..wrong, actual: some(desired.value), at }, "unused")
  }

  watch.observe(Observation { ..wrong, is_applied: not is_seen_right, at }, "next")
}

// Nor does it give up on a host that never got its correction. However many times that host
// reports a wrong value, it's sent the same correction.
pub fn repeats_a_lost_correction(take watch: Watch, wrong: Observation, times: [Moment]) -> Bool {
  claim result

  :correct(first) = watch.observe(wrong, "first") else return true
  for at in times {
    invariant watch.correction == some(first) and watch.contested_at is none

    later = Observation { ..wrong, is_applied: false, at }
    :correct(again) = watch.observe(later, "next") else return false
    if again != first { return false }
  }

  true
}

// A setting's records hold up to five reported values, and one check-in may rewrite those of every
// setting. So the more entries its layers have, the less room each value gets.
pub fn room_per_value(stack: [Layer]) -> Int {
  entries = stack.sum(layer => layer.entries.size)
  (4 << 20) / max(entries, 1024)
}

// About how many bytes it takes to close a contest. Even an empty item of a list takes some.
pub fn closing_size(host: Str, setting: Str, reversals: [Reversal]) -> Int {
  values = reversals.sum(reversal => match reversal.found {
    some(:text(text)) => text.size
    some(:list(items)) => items.sum(item => item.size + 8)
    some(:flag(_) | :number(_)) | none => 0
  })

  1024 + host.size + setting.size + values
}

// What the records keep of a value, so that an agent can't fill the server with huge ones.
pub fn abridged(value: Value?, room: Int) -> Value? {
  written = json.encode(try value)
  if written.size <= room { return value }
  some(:text("({written.size} bytes, beginning {written.first_bytes(200)})"))
}
