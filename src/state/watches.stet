// How a `Watch` is saved. Its reversals are large, and outlast its setting, so they're on disk, in
// `State.reversals`. The rest is a `WatchRow` in memory, which is all that most check-ins read.
part of state

// A setting that has neither a correction nor a contest has no row.
pub data WatchRow {
  correction: Issued? = none,
  old_reversals: List<Reversal> = [],  // Only old data has any. See old_watches.stet.
  contested_at: Moment? = none,
}

pub WatchRow is store.Row { old_reversals as "reversals" }

// What to save of a watch. Its `reversals` are none if they stay as they are.
pub data WatchUpdate {
  correction: Issued? = none,
  reversals: List<Reversal>? = none,
  contested_at: Moment? = none,
}

pub spec fn WatchUpdate.applied_to(self, was: Watch) -> Watch {
  Watch {
    correction: @correction,
    reversals: @reversals else was.reversals,
    contested_at: @contested_at,
  }
}

// All that's remembered about the setting, from both tables.
pub spec fn State.watch(self, host: Str, setting: Str) -> Watch {
  row = @watches.row((host, setting)) else WatchRow {}
  Watch {
    correction: row.correction,
    reversals: row.unmoved_reversals() else @reversals.row((host, setting)) else [],
    contested_at: row.contested_at,
  }
}

fn State.watch_row(self, host: Str, setting: Str) -> WatchRow {
  @watches.get((host, setting)) else WatchRow {}
}

pub fn State.reversals_of(self, host: Str, setting: Str) -> List<Reversal> {
  claim result == @watch(host, setting).reversals

  @watch_row(host, setting).unmoved_reversals() else @reversals.get((host, setting)) else []
}

// Returns what `Watch.observe` makes of the saved watch, and what to save of that. Only a report
// that adds a reversal needs the earlier ones, so no other reads them from the disk.
pub fn State.observe(
  self,
  host: Str,
  setting: Str,
  seen: Observation,
  new_id: Str,
) -> (Verdict, WatchUpdate) {
  spec was = @watch(host, setting)
  claim drift.remembers(was, seen, result.1.applied_to(was))

  WatchRow { correction, contested_at, .. } = @watch_row(host, setting)
  var watch = Watch { correction, contested_at }
  is_reversed = watch.is_reversed_by(seen)
  if is_reversed { watch.reversals = @reversals_of(host, setting) }
  verdict = watch.observe(seen, new_id)
  update = WatchUpdate {
    correction: watch.correction,
    reversals: if is_reversed { watch.reversals } else { none },
    contested_at: watch.contested_at,
  }

  (verdict, update)
}

// Most check-ins change nothing, and then this writes nothing.
pub fn State.save_watch(edit self, host: Str, setting: Str, update: WatchUpdate) {
  WatchUpdate { correction, reversals, contested_at } = update
  was = @watch_row(host, setting)
  if reversals is none and correction == was.correction and contested_at == was.contested_at {
    return
  }

  if (reversals else was.unmoved_reversals()) is some(all) { @reversals.put((host, setting), all) }
  if correction is none and contested_at is none {
    @watches.remove((host, setting))
  } else {
    @watches.put((host, setting), WatchRow { correction, contested_at })
  }
}

// An exception may begin and end between two check-ins. What changes under it undoes nothing.
pub fn State.forget_correction(edit self, host: Str, setting: Str) {
  contested_at = @watch_row(host, setting).contested_at
  @save_watch(host, setting, WatchUpdate { correction: none, contested_at })
}
