// One check-in: an agent's report goes in, and its corrections come out.
import json { Json }
import ./allowance
import ./differences { Difference, Progress }
import ./drift { Observation, Verdict, Watch }
import ./hosts { Host }
import ./layers { Layer, Value }
import ./merge { Contribution }
import ./state { State, WatchUpdate, is_next_sighting }

pub data CheckIn {
  id: Text,
  host: Text,
  actual: Map<Text, Value?>,
  applied: Set<Text>,
  at: Moment,
  steady_at: MonotonicTime,  // the same time, by the clock that refills an allowance
}

pub data Correction { id: Text, setting: Text, value: Value }
pub type Reason = conflict | excepted | contested
pub data LeftAlone { setting: Text, reason: Reason }
pub data Answer { corrections: List<Correction>, left_alone: List<LeftAlone> }
pub Answer is Json

// What a check-in makes of one setting, and what to remember about it afterward.
data Finding {
  setting: Text,
  verdict: Verdict,
  update: WatchUpdate,
  progress: Progress,
  is_new_difference: Bool,
}

// What has to be true of every correction that goes out. The setting has no exception in force, no
// contest and no tie, and the host lacks the value. That this is the merged value is a separate
// claim.
spec fn is_justified(
  state: State,
  said: [Contribution],
  check_in: CheckIn,
  setting: Str,
  value: Value,
) -> Bool {
  not state.has_exception(check_in.host, setting, check_in.at)
    and state.watches.row((check_in.host, setting))?.contested_at is none
    and not merge.has_tie(said)
    and check_in.actual.get(setting) != some(some(value))
}

// `watch` is what's remembered after the check-in.
spec fn is_left_alone(seen: Observation, watch: Watch, reason: Reason) -> Bool {
  match reason {
    :conflict => seen.resolution is :conflict(_)
    :excepted => drift.differs(seen) and seen.is_excepted
    :contested => drift.is_wrong(seen) and watch.contested_at is not none
  }
}

// After a check-in, a setting has an open difference exactly if it differs, and that names the
// versions which supplied the desired value.
spec fn is_recorded(was: Difference?, seen: Observation, watch: Watch, now: Difference?) -> Bool {
  open = now else return not drift.differs(seen)
  drift.differs(seen)
    and (if seen.resolution is :desired(desired) { open.last.cites(desired.sources) })
    and differences.continues(
      was,
      seen.at,
      seen.is_excepted,
      is_left_alone(seen, watch, :contested),
      open,
    )
}

// Whether the report shows a difference in this setting, which has no open one.
spec fn begins(state: State, stack: [Layer], check_in: CheckIn, setting: Str) -> Bool {
  merge.resolve(merge.contributions_to(stack, setting)) is :desired(desired)
    and check_in.actual.get(setting) != some(some(desired.value))
    and state.differences.row((check_in.host, setting)) is none
}

// Fails if the report would begin more differences than the host has left.
pub fn run(edit state: State, host: Host, check_in: CheckIn) -> Answer {
  spec stack_before = (old state).stack_for(check_in.host, host)
  claim if succeeds {
    every correction in result.corrections {
      is_justified(
        old state,
        merge.contributions_to(stack_before, correction.setting),
        check_in,
        correction.setting,
        correction.value,
      )
    }
  }

  claim if succeeds {
    every correction in result.corrections {
      merge.resolve(merge.contributions_to(stack_before, correction.setting)) is :desired(desired)
        and desired.value == correction.value
    }
  }

  // What those claims merge is all that the host's saved layers say, and nothing else.
  claim every setting: Text {
    every one: Contribution {
      merge.contributions_to(stack_before, setting).has(one)
        == (old state).says(check_in.host, host, setting, one)
    }
  }

  // Every wrong setting gets its correction, unless it has an exception or is now contested.
  claim if succeeds {
    every setting: Text {
      if observation(old state, stack_before, check_in, setting) returns seen {
        (any correction in result.corrections { correction.setting == setting })
          == (drift.is_wrong(seen) and state.watch(check_in.host, setting).contested_at is none)
      }
    }
  }

  // The agent is told of each setting that's left alone, and why.
  claim if succeeds {
    every left: LeftAlone {
      if observation(old state, stack_before, check_in, left.setting) returns seen {
        result.left_alone.has(left)
          == is_left_alone(seen, state.watch(check_in.host, left.setting), left.reason)
      }
    }
  }

  // What's remembered is saved for the next check-in, with the ids that the agent was given.
  claim if succeeds {
    every setting: Text {
      if observation(old state, stack_before, check_in, setting) returns seen {
        drift.remembers(
          (old state).watch(check_in.host, setting),
          seen,
          state.watch(check_in.host, setting),
        )
      }
    }
  }

  claim if succeeds {
    every correction in result.corrections {
      state.watch(check_in.host, correction.setting).correction?.id == some(correction.id)
    }
  }

  // Each difference is saved too.
  claim if succeeds {
    every setting: Text {
      if observation(old state, stack_before, check_in, setting) returns seen {
        is_recorded(
          (old state).differences.row((check_in.host, setting)),
          seen,
          state.watch(check_in.host, setting),
          state.differences.row((check_in.host, setting)),
        )
      }
    }
  }

  // No other host's watches or differences change.
  claim every key: (Text, Text) {
    key.0 == check_in.host or is_untouched(old state, state, key)
  }

  // Each difference that it begins comes out of the host's own allowance, and nothing else does. If
  // they don't fit, nothing changes.
  spec begun = settings_to_assess(old state, stack_before, check_in.host)
    .count(setting => begins(old state, stack_before, check_in, setting))
  spec had = (old state).difference_allowance(check_in.host).parts_left(check_in.steady_at)
  claim succeeds == (allowance.parts(begun) <= had)
  claim if succeeds {
    state.difference_allowance(check_in.host).parts_left(check_in.steady_at)
      == had - allowance.parts(begun)
  }

  claim state.difference_allowances.differs_only_at(
    (old state).difference_allowances,
    check_in.host,
  )
  claim if fails { identical(state, old state) }

  stack = state.stack_for(check_in.host, host)
  settings = settings_to_assess(state, stack, check_in.host)
  findings = settings.map(setting => assess(state, stack, check_in, setting))
  prove every i in 0..findings.size { findings[i].setting == settings[i] }
  prove every finding in findings {
    is_sound(
      finding,
      old state,
      check_in.host,
      observation(old state, stack, check_in, finding.setting),
    )
  }

  count = findings.count(finding => finding.is_new_difference)
  prove every i in 0..findings.size {
    findings[i].is_new_difference == begins(state, stack, check_in, settings[i])
  }

  prove count == begun
  if count > 0 {
    left = state.difference_allowance(check_in.host).spend(count, check_in.steady_at)
    state.difference_allowances.put(check_in.host, left)
  }

  record(edit state, check_in, findings)

  // A setting either has a finding, which is now saved, or is in no layer and is at rest.
  prove every setting: Text {
    if settings.has(setting) {
      any finding in findings { finding.setting == setting }
    }
  }

  prove every setting: Text {
    if not settings.has(setting) {
      is_untouched(old state, state, (check_in.host, setting))
        and state.is_at_rest(check_in.host, setting)
    }
  }

  prove every setting: Text {
    if not settings.has(setting) and observation(old state, stack, check_in, setting) returns seen {
      seen.resolution is :unmanaged
    }
  }

  prove every finding in findings {
    if finding.verdict is :correct(issued) {
      state.watch(check_in.host, finding.setting).correction == some(issued)
        and state.watch(check_in.host, finding.setting).contested_at is none
    }
  }

  Answer {
    corrections: findings.filter_map(correction_for),
    left_alone: findings.filter_map(left_alone),
  }
}

// This includes the settings that have left the layers, so that what's kept about them is closed.
fn settings_to_assess(state: State, stack: [Layer], host: Str) -> List<Text> {
  claim every i in 0..result.size {
    every j in 0..i { result[i] != result[j] }
  }

  claim every setting: Text {
    result.has(setting)
      or (merge.contributions_to(stack, setting).is_empty() and state.is_at_rest(host, setting))
  }

  var names = Set.of(merge.settings_in(stack))
  names.extend(state.settings_on_record(host))
  prove every setting: Text {
    if merge.contributions_to(stack, setting).first() is some(one) {
      merge.contributions_to(stack, setting).has(one) and names.has(setting)
    }
  }

  names.keys()
}

fn observation(state: State, stack: [Layer], check_in: CheckIn, setting: Str) -> Observation {
  claim result.resolution == merge.resolve(merge.contributions_to(stack, setting))
  claim result.actual == (check_in.actual.get(setting) else none) and result.at == check_in.at
  claim result.is_excepted == state.has_exception(check_in.host, setting, check_in.at)
  claim result.is_applied
    == (state.watch(check_in.host, setting).correction is some(issued)
      and check_in.applied.has(issued.id))

  pending = state.watches.get((check_in.host, setting))?.correction
  Observation {
    resolution: merge.resolve(merge.contributions_to(stack, setting)),
    actual: check_in.actual.get(setting) else none,
    is_excepted: state.is_excepted(check_in.host, setting, check_in.at),
    is_applied: pending is some(issued) and check_in.applied.has(issued.id),
    at: check_in.at,
    room: drift.room_per_value(stack),
  }
}

// The finding has the right verdict for what was seen, and the right things to save.
spec fn is_sound(finding: Finding, before: State, host: Str, seen: Observation) -> Bool {
  Finding { setting, verdict, update, progress, .. } = finding
  watch = update.applied_to(before.watch(host, setting))
  (verdict is :correct(_)) == (drift.is_wrong(seen) and watch.contested_at is none)
    and (if verdict is :correct(issued) { watch.correction == some(issued) })
    and (verdict is :conflict) == is_left_alone(seen, watch, :conflict)
    and (verdict is :excepted) == is_left_alone(seen, watch, :excepted)
    and (verdict is :contested) == is_left_alone(seen, watch, :contested)
    and drift.remembers(before.watch(host, setting), seen, watch)
    and is_recorded(before.differences.row((host, setting)), seen, watch, progress.open())
}

// What `State.rules` asks of a finding's rows.
spec fn may_be_saved(finding: Finding, before: State, check_in: CheckIn) -> Bool {
  Finding { setting, update, progress, .. } = finding
  (update.correction is none or not before.is_excepted(check_in.host, setting, check_in.at))
    and if progress is :lasts(new) {
      is_next_sighting(before.differences.row((check_in.host, setting)), new, check_in.at)
    }
}

fn assess(state: State, stack: [Layer], check_in: CheckIn, setting: Str) -> Finding {
  claim result.setting == setting
  claim result.is_new_difference == begins(state, stack, check_in, setting)

  // Nothing else stops a correction, but for a contest that begins with this check-in.
  claim if result.update.contested_at is none
      and merge.resolve(merge.contributions_to(stack, setting)) is :desired(desired) {
    (result.verdict is :correct(_)) == is_justified(
      state,
      merge.contributions_to(stack, setting),
      check_in,
      setting,
      desired.value,
    )
  }

  claim if result.verdict is :correct(issued) {
    is_justified(state, merge.contributions_to(stack, setting), check_in, setting, issued.value)
  }

  claim if result.verdict is :correct(issued) {
    merge.resolve(merge.contributions_to(stack, setting)) is :desired(desired)
      and desired.value == issued.value
  }

  claim may_be_saved(result, state, check_in)
  claim is_sound(result, state, check_in.host, observation(state, stack, check_in, setting))

  seen = observation(state, stack, check_in, setting)
  new_id = "{check_in.id}:{setting}"
  (verdict, update) = state.observe(check_in.host, setting, seen, new_id)
  open = state.differences.get((check_in.host, setting))
  progress = differences.advance(open, seen, verdict, new_id)
  is_new_difference = open is none and progress is :lasts(_)
  Finding { setting, verdict, update, progress, is_new_difference }
}

spec fn is_saved(before: State, after: State, host: Str, finding: Finding) -> Bool {
  after.watch(host, finding.setting)
      == finding.update.applied_to(before.watch(host, finding.setting))
    and after.differences.row((host, finding.setting)) == finding.progress.open()
}

spec fn is_untouched(before: State, after: State, key: (Text, Text)) -> Bool {
  after.watches.row(key) == before.watches.row(key)
    and after.reversals.row(key) == before.reversals.row(key)
    and after.differences.row(key) == before.differences.row(key)
}

// Whether the difference that was open, if there was one, is now in the history as it was.
spec fn is_in_history(before: State, after: State, key: (Text, Text)) -> Bool {
  was = before.differences.row(key) else return true
  after.past_differences.row(was.id) is some(past)
    and (past.host, past.setting) == key
    and past.difference == was
}

// Whether what has become of this setting's rows is as `State.rules` asks.
spec fn rows_pass_rules(before: State, after: State, key: (Text, Text), now: Moment) -> Bool {
  is_untouched(before, after, key)
    or ((after.watches.row(key)?.correction is none or not before.is_excepted(key.0, key.1, now))
      and if after.differences.row(key) is some(new) {
        is_next_sighting(before.differences.row(key), new, now)
      } else {
        is_in_history(before, after, key)
      })
}

fn record(edit state: State, check_in: CheckIn, findings: [Finding]) {
  proved require every i in 0..findings.size {
    every j in 0..i { findings[i].setting != findings[j].setting }
  }

  proved require every finding in findings { may_be_saved(finding, state, check_in) }
  claim every key: (Text, Text) { rows_pass_rules(old state, state, key, check_in.at) }
  claim every finding in findings { is_saved(old state, state, check_in.host, finding) }
  claim every key: (Text, Text) {
    (key.0 == check_in.host and any finding in findings { finding.setting == key.1 })
      or is_untouched(old state, state, key)
  }

  state.last_check_ins.put(check_in.host, check_in.at)
  for at, finding in findings {
    invariant every key: (Text, Text) { rows_pass_rules(old state, state, key, check_in.at) }
    invariant every i in 0..at { is_saved(old state, state, check_in.host, findings[i]) }
    invariant every key: (Text, Text) {
      (key.0 == check_in.host and any i in 0..at { findings[i].setting == key.1 })
        or is_untouched(old state, state, key)
    }

    state.save_watch(check_in.host, finding.setting, finding.update)
    match finding.progress {
      :lasts(difference) => state.differences.put((check_in.host, finding.setting), difference)
      :over(ending) => state.end_difference(check_in.host, finding.setting, ending, check_in.at)
    }
  }
}

fn correction_for(finding: Finding) -> Correction? {
  :correct(issued) = finding.verdict else return none
  Correction { id: issued.id, setting: finding.setting, value: issued.value }
}

fn left_alone(finding: Finding) -> LeftAlone? {
  reason: Reason = match finding.verdict {
    :conflict => :conflict
    :excepted => :excepted
    :contested => :contested
    :unmanaged | :in_sync | :correct(_) => return none
  }

  LeftAlone { setting: finding.setting, reason }
}
