// What a check-in has to close, and how many differences it may begin.
part of state

// Whether a check-in has nothing to close for this setting, once it has left the layers.
pub spec fn State.is_at_rest(self, host: Str, setting: Str) -> Bool {
  @differences.row((host, setting)) is none and @watches.row((host, setting))?.correction is none
}

// The host's settings that have a correction or an open difference. One may be listed twice.
pub fn State.settings_on_record(self, host: Str) -> List<Text> {
  claim every setting: Text { result.has(setting) or @is_at_rest(host, setting) }

  corrected = @watches.all_with_key(it => it.corrected, host).keys()
  keys = corrected + @differences.all().under(host).keys()
  prove every setting: Text { keys.has((host, setting)) or @is_at_rest(host, setting) }

  keys.map(key => key.1)
}

// A host that has begun no difference since the server started has no row.
pub fn State.difference_allowance(self, host: Str) -> Allowance {
  @difference_allowances.get(host) else Allowance {}
}

// Moves the setting's open difference, if it has one, into the history.
pub fn State.end_difference(edit self, host: Str, setting: Str, ending: Ending, now: Moment) {
  difference = @differences.get((host, setting)) else return
  @differences.remove((host, setting))
  past = PastDifference { host, setting, difference, ending, ended_at: difference.reach(now) }
  @past_differences.insert(difference.id, past)
}
