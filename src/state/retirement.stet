// Retiring a host.
part of state

// A retirement is one change, which copies the host's contests into the history. They outlast their
// settings, so nothing else limits how many there are.
const max_closing_size = 128 << 20

fn State.has_too_many_contests(self, host: Str) -> Bool {
  var size = 0
  for row in @watches.all_by(it => it.contested).under(host) {
    (_, setting) = row.key()
    size += drift.closing_size(host, setting, @reversals_of(host, setting))
    if size > max_closing_size { return true }
  }

  false
}

// Closes all that's open for the host, so that another machine which takes its name inherits no
// key, exception or contest. Its history and its layer are kept. Fails if it has too many contests.
pub fn State.retire(edit self, edit tx: Tx, host: Str) {
  claim if fails { identical(self, old self) }
  claim if succeeds {
    @hosts.row(host) is none and @difference_allowances.row(host) is none
  }

  claim if succeeds { @release_allowances.row(host) is none }
  claim if succeeds {
    every id: Text {
      if @keys.row(id)?.grant is some(:agent(own)) { own != host }
    }
  }

  claim if succeeds {
    every setting: Text {
      @watches.row((host, setting)) is none
        and @reversals.row((host, setting)) is none
        and @differences.row((host, setting)) is none
    }
  }

  // It only cancels exceptions, and a watch that it leaves is as it was. `State.rules` needs both.
  claim every id: Text {
    @exceptions.row(id) == (old self).exceptions.row(id)
      or keeps_exception_terms((old self).exceptions.row(id), @exceptions.row(id), false)
  }

  claim every key: (Text, Text) {
    @watches.row(key) is none
      or (@watches.row(key) == (old self).watches.row(key)
        and @reversals.row(key) == (old self).reversals.row(key))
  }

  if @has_too_many_contests(host) {
    fail error.conflict(
      "That host has more contests than one retirement can close. Release some first.",
      code: "too_many_contests",
    )
  }

  stamp = Stamp { by: tx.user_id, at: tx.now }
  for id in @keys.all_with_key(it => it.agent_of, host).keys() { @keys.remove(id) }
  for id in @unended_exceptions(host, tx.now) {
    exception = @indexed_exception(id)
    if @exception_status(id, exception, tx.now).is_open() {
      @exceptions.put(id, Exception { ..exception, canceled: stamp })
    }
  }

  spec before = self
  for (_, setting) in @watches.all().under(host).keys() {
    // Each contest that has ended has a new record, and each new record is of such a contest.
    invariant every key: (Text, Text) {
      (identical(@watches.row(key), before.watches.row(key))
          and identical(@reversals.row(key), before.reversals.row(key)))
        or (@watches.row(key) is none
          and (before.watches.row(key)?.contested_at is none or @has_new_record(before, key)))
    }

    invariant every id: Text {
      identical(@past_contests.row(id), before.past_contests.row(id))
        or (before.past_contests.row(id) is none
          and @past_contests.row(id) is some(past)
          and past.host == host
          and before.watches.row((past.host, past.setting)) is some(was)
          and was.contested_at == some(past.contested_at)
          and before.watch(past.host, past.setting).reversals == past.reversals
          and @watches.row((past.host, past.setting)) is none
          and past.released.at == stamp.at)
    }

    _ = @close_contest(tx.new_id(), host, setting, stamp, "The host was retired.")
    @watches.remove((host, setting))
  }

  for key in @reversals.all().under(host).keys() { @reversals.remove(key) }
  prove every key: (Text, Text) {
    @watches.row(key) is none or identical(@reversals.row(key), before.reversals.row(key))
  }

  open = @differences.all().under(host).keys()
  for at, (_, setting) in open {
    invariant every other: Text {
      @differences.row((host, other)) is none or any i in at..open.size { open[i] == (host, other) }
    }

    @end_difference(host, setting, :host_retired, tx.now)
  }

  @last_check_ins.remove(host)
  @difference_allowances.remove(host)
  @release_allowances.remove(host)
  @hosts.remove(host)
}
