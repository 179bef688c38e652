// One check-in: an agent's report goes in, and its corrections come out.
import json { Json }
import ./differences { Progress }
import ./drift { Observation, Verdict, Watch }
import ./hosts { Host }
import ./layers { Layer, Value }
import ./merge { Contribution }
import ./state { State }

pub data CheckIn { id: Text, host: Text, actual: Map<Text, Value?>, applied: Set<Text>, at: Moment }

pub data Correction { id: Text, setting: Text, value: Value }
pub type Reason = conflict | excepted | contested
pub data LeftAlone { setting: Text, reason: Reason }
pub data Answer { corrections: List<Correction>, left_alone: List<LeftAlone> }
pub Answer is Json

// What a check-in makes of one setting, and what to remember about it afterward.
data Finding { setting: Text, verdict: Verdict, watch: Watch, progress: Progress }

// What has to be true of every correction that goes out. The setting has no exception in force, no
// contest and no tie, the host differs, and the value comes from its layers.
spec fn is_justified(
  state: State,
  said: [Contribution],
  check_in: CheckIn,
  setting: Str,
  value: Value,
) -> Bool {
  not state.has_exception(check_in.host, setting, check_in.at)
    and state.watches.row((check_in.host, setting))?.contested_at is none
    and not merge.has_tie(said)
    and check_in.actual.get(setting) != some(some(value))
}

pub fn run(edit state: State, host: Host, check_in: CheckIn) -> Answer {
  spec stack_before = (old state).stack_for(check_in.host, host)
  claim every correction in result.corrections {
    is_justified(
      old state,
      merge.contributions_to(stack_before, correction.setting),
      check_in,
      correction.setting,
      correction.value,
    )
  }

  claim every correction in result.corrections {
    merge.resolve(merge.contributions_to(stack_before, correction.setting)) is :desired(desired)
      and desired.value == correction.value
  }

  // What those claims merge is all that the host's saved layers say, and nothing else.
  claim every setting: Text {
    every one: Contribution {
      merge.contributions_to(stack_before, setting).has(one)
        == (old state).says(check_in.host, host, setting, one)
    }
  }

  stack = state.stack_for(check_in.host, host)
  findings = settings_to_assess(state, stack, check_in.host)
    .map(setting => assess(state, stack, check_in, setting))
  record(edit state, check_in, findings)
  Answer {
    corrections: findings.filter_map(correction_for),
    left_alone: findings.filter_map(left_alone),
  }
}

// This includes the settings that have left the layers, so that what's kept about them is closed.
fn settings_to_assess(state: State, stack: [Layer], host: Str) -> List<Text> {
  var names = Set.of(merge.settings_in(stack))
  for (_, setting) in state.watches.all().under(host).keys() { names.add(setting) }
  for (_, setting) in state.differences.all().under(host).keys() { names.add(setting) }
  names.keys()
}

fn assess(state: State, stack: [Layer], check_in: CheckIn, setting: Str) -> Finding {
  claim result.setting == setting

  // Nothing else stops a correction, but for a contest that begins with this check-in.
  claim if result.watch.contested_at is none
      and merge.resolve(merge.contributions_to(stack, setting)) is :desired(desired) {
    (result.verdict is :correct(_)) == is_justified(
      state,
      merge.contributions_to(stack, setting),
      check_in,
      setting,
      desired.value,
    )
  }

  claim if result.verdict is :correct(issued) {
    is_justified(state, merge.contributions_to(stack, setting), check_in, setting, issued.value)
  }

  claim if result.verdict is :correct(issued) {
    merge.resolve(merge.contributions_to(stack, setting)) is :desired(desired)
      and desired.value == issued.value
  }

  var watch = state.watches.get((check_in.host, setting)) else Watch {}
  seen = Observation {
    resolution: merge.resolve(merge.contributions_to(stack, setting)),
    actual: check_in.actual.get(setting) else none,
    is_excepted: state.is_excepted(check_in.host, setting, check_in.at),
    is_applied: watch.correction is some(issued) and check_in.applied.has(issued.id),
    at: check_in.at,
  }

  new_id = "{check_in.id}:{setting}"
  verdict = watch.observe(seen, new_id)
  progress =
    differences.advance(state.differences.get((check_in.host, setting)), seen, verdict, new_id)
  Finding { setting, verdict, watch, progress }
}

fn record(edit state: State, check_in: CheckIn, findings: [Finding]) {
  state.last_check_ins.put(check_in.host, check_in.at)
  for finding in findings {
    state.save_watch(check_in.host, finding.setting, finding.watch)
    match finding.progress {
      :lasts(difference) => state.differences.put((check_in.host, finding.setting), difference)
      :over(ending) => state.end_difference(check_in.host, finding.setting, ending, check_in.at)
    }
  }
}

fn correction_for(finding: Finding) -> Correction? {
  :correct(issued) = finding.verdict else return none
  Correction { id: issued.id, setting: finding.setting, value: issued.value }
}

fn left_alone(finding: Finding) -> LeftAlone? {
  reason: Reason = match finding.verdict {
    :conflict => :conflict
    :excepted => :excepted
    :contested => :contested
    :unmanaged | :in_sync | :correct(_) => return none
  }

  LeftAlone { setting: finding.setting, reason }
}
