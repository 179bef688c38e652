// The auditors' record of each stretch of time in which a host differed from a desired value.
import json { Json }
import ./drift { Observation, Verdict, abridged }
import ./layers { Value }
import ./merge { Contribution, Resolution }

// A version of a layer that supplied a desired value. `layer` is its label.
pub data Source { layer: Text, version: Int }

// One that was saved before versions were kept has no sources.
pub data Sighting { at: Moment, desired: Value?, actual: Value?, sources: List<Source> = [] }
pub Sighting is Json { writes_null = true }

// It has the first and the latest check-ins that showed it.
pub data Difference {
  id: Text,
  first: Sighting,
  last: Sighting,
  was_excepted: Bool = false,
  was_contested: Bool = false,
}

// A setting that's in conflict or unmanaged has no desired value to differ from.
pub type Ending = matched | conflict | unmanaged | host_retired

pub data PastDifference {
  host: Text,
  setting: Text,
  difference: Difference,
  ending: Ending,
  ended_at: Moment,
}

pub type Progress = lasts(Difference) | over(Ending)

pub spec fn Progress.open(self) -> Difference? {
  if self is :lasts(difference) { difference } else { none }
}

// Whether `now` is the open difference after a check-in that shows it. Its beginning never moves,
// it never gets shorter, and it remembers each reason for which it was left alone.
pub spec fn continues(
  open: Difference?,
  at: Moment,
  is_excepted: Bool,
  is_contested: Bool,
  now: Difference,
) -> Bool {
  now.was_excepted == (open?.was_excepted == some(true) or is_excepted)
    and now.was_contested == (open?.was_contested == some(true) or is_contested)
    and if open is some(was) {
      now.id == was.id and now.first == was.first and now.last.at == max(was.last.at, at)
    } else {
      now.first.at == at and now.last == now.first
    }
}

// Whether a sighting names just these versions of these layers, in order.
pub spec fn Sighting.cites(self, suppliers: [Contribution]) -> Bool {
  @sources.size == suppliers.size and every i in 0..suppliers.size {
    @sources[i].layer == suppliers[i].layer.label() and @sources[i].version == suppliers[i].version
  }
}

// Why a check-in that shows no difference ends one.
pub spec fn ending_for(resolution: Resolution) -> Ending {
  match resolution {
    :unmanaged => :unmanaged
    :conflict(_) => :conflict
    :desired(_) => :matched
  }
}

// Says what a check-in makes of a setting's open difference. One that it opens gets `new_id`.
pub fn advance(open: Difference?, seen: Observation, verdict: Verdict, new_id: Str) -> Progress {
  // A difference is recorded even if it's left alone.
  claim (result is :lasts(_))
    == (seen.resolution is :desired(desired) and seen.actual != some(desired.value))
  claim match result {
    :lasts(now) => continues(open, seen.at, verdict is :excepted, verdict is :contested, now)
    :over(ending) => ending == ending_for(seen.resolution)
  }

  claim if result is :lasts(now) and seen.resolution is :desired(desired) {
    now.last.desired == abridged(desired.value, seen.room)
      and now.last.actual == abridged(seen.actual, seen.room)
      and now.last.cites(desired.sources)
  }

  desired = match seen.resolution {
    :unmanaged => return :over(:unmanaged)
    :conflict(_) => return :over(:conflict)
    :desired(found) => found
  }

  if seen.actual == some(desired.value) { return :over(:matched) }

  sighting = Sighting {
    at: seen.at,
    desired: abridged(desired.value, seen.room),
    actual: abridged(seen.actual, seen.room),
    sources: desired.sources.map(one => Source { layer: one.layer.label(), version: one.version }),
  }

  was = open else Difference { id: new_id, first: sighting, last: sighting }
  :lasts(Difference {
    ..was,
    last: Sighting { ..sighting, at: was.reach(seen.at) },
    was_excepted: was.was_excepted or verdict is :excepted,
    was_contested: was.was_contested or verdict is :contested,
  })
}

// How far the difference has got by `now`. A clock that's set back doesn't shorten it.
pub fn Difference.reach(self, now: Moment) -> Moment { max(now, @last.at) }

pub fn Difference.seconds_until(self, end: Moment) -> Int {
  // It's the whole seconds from the first sighting to the end, or to the last one if that's later.
  spec micros = max(end.micros(), @last.at.micros()) - @first.at.micros()
  claim if @first.at <= @last.at { 0 <= result * 1_000_000 <= micros < (result + 1) * 1_000_000 }

  (@reach(end) - @first.at).seconds()
}
