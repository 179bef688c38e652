// Reading and saving what's remembered about each setting of each host.
part of state

// The watch, with the reversals on disk if it has none of its own.
pub spec fn State.completed(self, host: Str, setting: Str, watch: Watch) -> Watch {
  if not watch.reversals.is_empty() { return watch }
  Watch { ..watch, reversals: @reversals.row((host, setting)) else [] }
}

// All that's remembered about the setting.
pub spec fn State.watch(self, host: Str, setting: Str) -> Watch {
  @completed(host, setting, @watches.row((host, setting)) else Watch {})
}

pub fn State.reversals_of(self, host: Str, setting: Str) -> List<Reversal> {
  claim result == @watch(host, setting).reversals

  if @watches.get((host, setting)) is some(watch) and not watch.reversals.is_empty() {
    return watch.reversals
  }

  @reversals.get((host, setting)) else []
}

// If the watch has no reversals, those on disk stay. Most check-ins change nothing, and then this
// writes nothing. An empty watch has no row.
pub fn State.save_watch(edit self, host: Str, setting: Str, watch: Watch) {
  if watch == (@watches.get((host, setting)) else Watch {}) { return }
  @put_watch(host, setting, watch)
}

fn State.put_watch(edit self, host: Str, setting: Str, watch: Watch) {
  if not watch.reversals.is_empty() { @reversals.put((host, setting), watch.reversals) }
  rest = Watch { correction: watch.correction, contested_at: watch.contested_at }
  if rest == Watch {} {
    @watches.remove((host, setting))
  } else {
    @watches.put((host, setting), rest)
  }
}

// The watches that an earlier build saved with their reversals. A check-in moves those of a watch
// that has a correction, when it next changes that.
pub fn State.unmoved_watches(self) -> List<(Text, Text)> {
  var keys = List<(Text, Text)>()
  for row in @watches.all() {
    watch = row.value()
    if watch.correction is none and not watch.reversals.is_empty() { keys.push(row.key()) }
  }

  keys
}

pub fn State.move_reversals(edit self, host: Str, setting: Str) {
  claim @watch(host, setting) == (old self).watch(host, setting)

  if @watches.get((host, setting)) is some(watch) and watch.correction is none {
    @put_watch(host, setting, watch)
  }
}

// An exception may begin and end between two check-ins. What changes under it undoes nothing.
pub fn State.forget_correction(edit self, host: Str, setting: Str) {
  watch = @watches.get((host, setting)) else return
  @save_watch(host, setting, Watch { ..watch, correction: none })
}
