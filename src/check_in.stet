// One check-in: an agent's report goes in, and its corrections come out.
import json { Json }
import ./drift { Verdict }
import ./hosts { Host }
import ./layers { Layer, Value }
import ./merge
import ./state { State }

// A setting that's left out of `actual`, or is null, is one that the host doesn't have.
pub data Report { actual: Map<Text, Value?> }
pub Report is Json

pub data Correction { setting: Text, value: Value }
pub type Reason = conflict | excepted
pub data LeftAlone { setting: Text, reason: Reason }
pub data Answer { corrections: List<Correction>, left_alone: List<LeftAlone> }
pub Answer is Json

data Finding { setting: Text, verdict: Verdict }

pub fn run(edit state: State, name: Str, host: Host, report: Report, now: Moment) -> Answer {
  stack = state.stack_for(name, host)
  findings =
    merge.settings_in(stack).map(setting => assess(state, name, stack, setting, report, now))
  state.last_check_ins.put(name, now)
  Answer {
    corrections: findings.filter_map(correction_for),
    left_alone: findings.filter_map(left_alone),
  }
}

fn assess(
  state: State,
  host: Str,
  stack: [Layer],
  setting: Str,
  report: Report,
  now: Moment,
) -> Finding {
  resolution = merge.resolve(merge.contributions_to(stack, setting))
  actual = report.actual.get(setting) else none
  Finding {
    setting,
    verdict: drift.judge(resolution, actual, state.is_excepted(host, setting, now)),
  }
}

fn correction_for(finding: Finding) -> Correction? {
  :correct(value) = finding.verdict else return none
  Correction { setting: finding.setting, value }
}

fn left_alone(finding: Finding) -> LeftAlone? {
  reason: Reason = match finding.verdict {
    :conflict => :conflict
    :excepted => :excepted
    :unmanaged | :in_sync | :correct(_) => return none
  }

  LeftAlone { setting: finding.setting, reason }
}
