// Ending a contest, and the record that it leaves.
part of state

// A host that has had no release since the server started has no row.
pub fn State.release_allowance(self, host: Str) -> Allowance {
  @release_allowances.get(host) else Allowance {}
}

// Ends a contest for a person, and returns its record, or none if the setting isn't contested.
// Fails if the host has no releases left at `steady_at`.
pub fn State.release(
  edit self,
  id: Str,
  host: Str,
  setting: Str,
  released: Stamp,
  note: Remark,
  steady_at: MonotonicTime,
) -> PastContest? {
  spec is_contested = (old self).watches.row((host, setting))?.contested_at is not none
  spec had = (old self).release_allowance(host).parts_left(steady_at)
  claim fails == (is_contested and had < allowance.parts(1))
  claim if succeeds { (result is not none) == is_contested }
  claim if fails or not is_contested { identical(self, old self) }

  // It uses one of the host's releases, and nothing of any other allowance.
  claim if succeeds and is_contested {
    @release_allowance(host).parts_left(steady_at) == had - allowance.parts(1)
  }

  claim @release_allowances.differs_only_at((old self).release_allowances, host)
  claim identical(@difference_allowances, (old self).difference_allowances)

  if @watches.get((host, setting))?.contested_at is none { return none }
  left = @release_allowance(host).spend(1, steady_at)
  @release_allowances.put(host, left)
  @close_contest(id, host, setting, released, note)
}

// Moves the setting's contest, if it has one, into the history. The count of reversals starts
// again.
fn State.close_contest(
  edit self,
  id: Str,
  host: Str,
  setting: Str,
  released: Stamp,
  note: Remark,
) -> PastContest? {
  past = PastContest {
    host,
    setting,
    contested_at: try @watches.get((host, setting))?.contested_at,
    reversals: @reversals_of(host, setting),
    released,
    note,
  }

  @watches.remove((host, setting))
  @reversals.remove((host, setting))
  @past_contests.insert(id, past)
  past
}

// Whether the history has gained a record for this host and setting.
spec fn State.has_new_record(self, before: State, key: (Text, Text)) -> Bool {
  any id: Text {
    before.past_contests.row(id) is none
      and @past_contests.row(id) is some(past)
      and (past.host, past.setting) == key
  }
}
