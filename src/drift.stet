// What to do about one setting when a host reports its actual value, and how a value that keeps
// changing back comes to be contested.
import json { Json }
import ./exceptions { Remark, Stamp }
import ./layers { Value }
import ./merge { Resolution }

const reversals_to_contest = 3
const reversal_window = 30 * 24h

// It has `landed` once the host has been seen with that value.
pub data Issued { id: Text, value: Value, has_landed: Bool = false }

// A correction was undone, and the host was `found` with this value instead.
pub data Reversal { at: Moment, found: Value? }
pub Reversal is Json { writes_null = true }

// What's remembered about one setting of one host, from one check-in to the next.
pub data Watch {
  correction: Issued? = none,
  reversals: List<Reversal> = [],
  contested_at: Moment? = none,
}

// A contest that a person has looked into and released.
pub data PastContest {
  host: Text,
  setting: Text,
  contested_at: Moment,
  reversals: List<Reversal>,
  released: Stamp,
  note: Remark,
}

pub data Observation {
  resolution: Resolution,
  actual: Value?,  // none if the host doesn't have the setting
  is_excepted: Bool,
  is_applied: Bool,  // whether the agent says that it applied the watch's correction
  at: Moment,
}

pub type Verdict = unmanaged | conflict | in_sync | excepted | contested | correct(Issued)

// Whether the host differs from a desired value, and has no exception for that.
pub spec fn is_wrong(seen: Observation) -> Bool {
  seen.resolution is :desired(desired)
    and seen.actual != some(desired.value)
    and not seen.is_excepted
}

// Whether a correction to today's desired value was made, and the value is wrong again.
spec fn is_undone(watch: Watch, seen: Observation) -> Bool {
  is_wrong(seen)
    and seen.resolution is :desired(desired)
    and watch.correction is some(issued)
    and issued.value == desired.value
    and (issued.has_landed or seen.is_applied)
}

// A new correction gets `new_id`. One that hasn't been made yet is sent again under its old id, so
// a lost reply or a repeated report never counts as a reversal.
pub fn Watch.observe(edit self, seen: Observation, new_id: Str) -> Verdict {
  claim (result is :correct(_)) == (is_wrong(seen) and @contested_at is none)
  claim if result is :correct(issued) {
    seen.resolution is :desired(desired) and issued.value == desired.value
  }

  claim (result is :conflict) == (seen.resolution is :conflict(_))

  // The third reversal in 30 days starts a contest, nothing else does, and no report ends one.
  claim if (old @contested_at) is some(since) {
    @contested_at == some(since)
  } else {
    (@contested_at is not none)
      == (is_undone(old self, seen)
        and (old @reversals).count(reversal => seen.at - reversal.at < 720h) >= 2)
  }

  if @contested_at is none {
    @reversals.retain(reversal => seen.at - reversal.at < reversal_window)
  }

  :desired(desired) = seen.resolution else {
    @correction = none
    return if seen.resolution is :conflict(_) { :conflict } else { :unmanaged }
  }

  // A value that's allowed to change, or is no longer wanted, can't be undone.
  if seen.is_excepted or @correction?.value != some(desired.value) { @correction = none }

  if seen.actual == some(desired.value) {
    if edit @correction is some(issued) { issued.has_landed = true }
    return :in_sync
  }

  if seen.is_excepted { return :excepted }
  if @contested_at is not none { return :contested }

  if @correction is some(issued) and (issued.has_landed or seen.is_applied) {
    @correction = none
    @reversals.push(Reversal { at: seen.at, found: abridged(seen.actual) })
    if @reversals.size >= reversals_to_contest {
      @contested_at = seen.at
      return :contested
    }
  }

  issued = @correction else Issued { id: new_id, value: desired.value }
  @correction = issued
  :correct(issued)
}

const max_recorded_bytes = 4096

// What the records keep of a value, so that an agent can't fill the server with huge ones.
pub fn abridged(value: Value?) -> Value? {
  written = json.encode(try value)
  if written.size <= max_recorded_bytes { return value }
  some(:text("({written.size} bytes, beginning {written.first_bytes(200)})"))
}
