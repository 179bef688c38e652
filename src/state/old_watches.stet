// This part exists only for old data. Earlier builds kept a watch's reversals in its row, in
// memory. Until they've been moved, they count in place of any on disk. Most are moved at the
// start, and the rest when `State.save_watch` next changes their row.
part of state

fn WatchRow.unmoved_reversals(self) -> List<Reversal>? {
  if @old_reversals.is_empty() { none } else { @old_reversals }
}

// The service works without this, so a failure is left for the next start.
pub fn move_old_reversals() {
  keys = database.state().unmoved_watches()
  for batch in keys.chunks(100) {
    database.change(rules.no_caller(), (state, tx) => {
      tx.allow_when_full()
      state.move_reversals(batch)
    }) catch e {
      Log.line("couldn't move reversals to the disk: {e}")
      return
    }
  }
}

// This leaves out the rows that have a correction. Saving one again would have to pass the rule
// that its setting has no exception in force, and nothing here shows that it does.
fn State.unmoved_watches(self) -> List<(Text, Text)> {
  var keys = List<(Text, Text)>()
  for found in @watches.all() {
    row = found.value()
    if row.correction is none and not row.old_reversals.is_empty() { keys.push(found.key()) }
  }

  keys
}

fn State.move_reversals(edit self, keys: [(Text, Text)]) {
  claim every key: (Text, Text) { @watch(key.0, key.1) == (old self).watch(key.0, key.1) }

  for (host, setting) in keys {
    invariant every key: (Text, Text) { @watch(key.0, key.1) == (old self).watch(key.0, key.1) }

    row = @watch_row(host, setting)
    if row.correction is not none { continue }
    update = WatchUpdate { reversals: row.unmoved_reversals(), contested_at: row.contested_at }
    @save_watch(host, setting, update)
  }
}

// The move is made for no caller. The rules let it through, since all that's remembered is the
// same.
fn only_moves_reversals(before: State, after: State, host: Str, setting: Str) -> Bool {
  (was, new) = (before.watch_row(host, setting), after.watch_row(host, setting))
  new.correction == was.correction
    and new.contested_at == was.contested_at
    and after.reversals_of(host, setting) == before.reversals_of(host, setting)
}
