// The auditors' record of each stretch of time in which a host differed from a desired value.
import json { Json }
import ./drift { Observation, Verdict, abridged }
import ./layers { Value }

pub data Sighting { at: Moment, desired: Value?, actual: Value? }
pub Sighting is Json { writes_null = true }

// It has the first and the latest check-ins that showed it.
pub data Difference {
  id: Text,
  first: Sighting,
  last: Sighting,
  was_excepted: Bool = false,
  was_contested: Bool = false,
}

// A setting that's in conflict or unmanaged has no desired value to differ from.
pub type Ending = matched | conflict | unmanaged | host_retired

pub data PastDifference {
  host: Text,
  setting: Text,
  difference: Difference,
  ending: Ending,
  ended_at: Moment,
}

pub type Progress = lasts(Difference) | over(Ending)

// Says what a check-in makes of a setting's open difference. One that it opens gets `new_id`.
pub fn advance(open: Difference?, seen: Observation, verdict: Verdict, new_id: Str) -> Progress {
  // A difference is recorded even if it's left alone, and its beginning never moves.
  claim (result is :lasts(_))
    == (seen.resolution is :desired(desired) and seen.actual != some(desired.value))
  claim if result is :lasts(lasting) {
    if open is some(was) {
      lasting.id == was.id and lasting.first == was.first
    } else {
      lasting.first.at == seen.at
    }
  }

  desired = match seen.resolution {
    :unmanaged => return :over(:unmanaged)
    :conflict(_) => return :over(:conflict)
    :desired(found) => found.value
  }

  if seen.actual == some(desired) { return :over(:matched) }

  sighting = Sighting { at: seen.at, desired: abridged(desired), actual: abridged(seen.actual) }
  was = open else Difference { id: new_id, first: sighting, last: sighting }
  :lasts(Difference {
    ..was,
    last: Sighting { ..sighting, at: was.reach(seen.at) },
    was_excepted: was.was_excepted or verdict is :excepted,
    was_contested: was.was_contested or verdict is :contested,
  })
}

// How far the difference has got by `now`. A clock that's set back doesn't shorten it.
pub fn Difference.reach(self, now: Moment) -> Moment { max(now, @last.at) }

pub fn Difference.seconds_until(self, end: Moment) -> Int { (@reach(end) - @first.at).seconds() }
