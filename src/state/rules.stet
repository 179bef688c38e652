// The rules that every change to the tables has to pass. state.tests breaks each on purpose.
part of state

pub State is saved_state.Stored {
  // A key can be revoked while a request that used it is waiting for its turn.
  fn check_caller(self, user: saved_state.AppUser, _now: Moment) {
    _ = access.require_actor(self, user.id, user.role)
  }

  fn rules(before: State, after: State, edit tx: Tx) {
    // A new table won't compile until it's listed here.
    State {
      layers: _,
      versions: _,
      hosts: _,
      last_check_ins: _,
      difference_allowances: _,
      release_allowances: _,
      watches: _,
      reversals: _,
      differences: _,
      keys: _,
      exceptions: _,
      past_contests: _,
      past_differences: _,
    } = after

    by_admin = tx.role >= access.admin_role
    caller = access.find_actor(before, tx.user_id, tx.role)

    // The prover only leaves a group's `proved require` lines to the routes if this function has
    // some too. So these three rules stay here.
    kept_layers = tx.keeps_rule(
      "only an administrator changes a layer",
      after.layers.all_changes(before.layers, (_, _, _) => by_admin),
    )
    proved require kept_layers

    kept_hosts = tx.keeps_rule(
      "only an administrator changes a host",
      after.hosts.all_changes(before.hosts, (_, _, _) => by_admin),
    )
    proved require kept_hosts

    kept_keys = tx.keeps_rule(
      "only an administrator changes a key",
      after.keys.all_changes(before.keys, (_, _, _) => by_admin),
    )
    proved require kept_keys

    layer_rules(before, after, edit tx, by_admin)
    host_rules(before, after, edit tx, by_admin, caller)
    allowance_rules(before, after, edit tx, caller)
    exception_rules(before, after, edit tx, by_admin, caller)
    watch_rules(before, after, edit tx, by_admin, caller)
    contest_rules(before, after, edit tx, caller)
    difference_rules(before, after, edit tx, by_admin, caller)
  }
}

fn may(state: State, caller: Actor?, host: Str, action: access.Action) -> Bool {
  caller is some(actor) and actor.may(state, host, action)
}

// Whether none of a history's rows has been changed or removed. It only grows, so it has to be on
// disk.
fn only_grows<K: store.SavedKey, V: store.DiskRow + Copy + Owned + Equal, By: store.Indexes<K, V>>(
  before: store.Table<K, V, store.OnDisk, By>,
  after: store.Table<K, V, store.OnDisk, By>,
) -> Bool {
  after.all_old_rows(before, _ => false)
}

// Layers

fn layer_rules(before: State, after: State, edit tx: Tx, by_admin: Bool) {
  kept_layer_ids = tx.keeps_rule(
    "a layer is saved under its own id",
    after.layers.all_changes(before.layers, (key, _, new) => {
      layer = new else return true
      key == layer_key(layer.id)
    }),
  )
  proved require kept_layer_ids

  kept_versions =
    tx.keeps_rule("a version is never changed", only_grows(before.versions, after.versions))
  proved require kept_versions

  kept_replaced = tx.keeps_rule(
    "a layer only changes by gaining a version, and the one that it had can still be read",
    after.layers.all_changes(before.layers, (key, _, _) => {
      had = versions.latest(before, key)
      versions.latest(after, key) == had + 1
        and versions.find(after, key, had) == versions.find(before, key, had)
    }),
  )
  proved require kept_replaced

  kept_latest = tx.keeps_rule(
    "a new version is an administrator's, comes next, and is what its layer now is",
    after.versions.all_changes(before.versions, ((rank, name, number), _, later) => {
      new = later else return true
      by_admin
        and (later == versions.find(before, (rank, name), number)
          or (number == versions.latest(before, (rank, name)) + 1
            and new.written_by == tx.user_id
            and new.written_at == tx.now
            and versions.is_at(after.layers.get((rank, name)), number, new)))
    }),
  )
  proved require kept_latest
}

// Hosts

fn host_rules(before: State, after: State, edit tx: Tx, by_admin: Bool, caller: Actor?) {
  kept_registrations = tx.keeps_rule(
    "a host keeps its registration until it's retired",
    after.hosts.all_changes(before.hosts, (_, earlier, later) => {
      was = earlier else return true
      new = later else return true
      new.registration == was.registration
    }),
  )
  proved require kept_registrations

  kept_check_ins = tx.keeps_rule(
    "only its own agent checks in for a host",
    after.last_check_ins.all_changes(before.last_check_ins, (host, _, new) => if new is none {
      by_admin
    } else {
      may(before, caller, host, :check_in)
    }),
  )
  proved require kept_check_ins
}

// Allowances

fn allowance_rules(before: State, after: State, edit tx: Tx, caller: Actor?) {
  kept_own_difference_allowances = tx.keeps_rule(
    "only its own agent uses a host's allowance, and only its retirement removes it",
    after.difference_allowances.all_changes(
      before.difference_allowances,
      (host, _, new) => if new is none {
        not after.hosts.has(host)
      } else {
        may(before, caller, host, :check_in)
      },
    ),
  )
  proved require kept_own_difference_allowances

  kept_own_release_allowances = tx.keeps_rule(
    "only those who look after a host use its releases, and only its retirement removes them",
    after.release_allowances.all_changes(before.release_allowances, (host, _, new) => {
      if new is none { not after.hosts.has(host) } else { may(before, caller, host, :look_after) }
    }),
  )
  proved require kept_own_release_allowances

  kept_release_used = tx.keeps_rule(
    "a contest's record uses one of its host's releases, unless the host is retired",
    after.past_contests.all_changes(before.past_contests, (_, _, new) => {
      past = new else return true
      not after.hosts.has(past.host)
        or after.release_allowance(past.host).is_one_less(before.release_allowance(past.host))
    }),
  )
  proved require kept_release_used
}

// Exceptions

// An exception is never removed or reworded. All that can happen is its approval, by an
// administrator, and its cancellation.
fn keeps_exception_terms(earlier: Exception?, later: Exception?, by_admin: Bool) -> Bool {
  new = later else return false
  was = earlier else return new.approved is none and new.canceled is none
  was.canceled is none
    and new == Exception { ..was, approved: new.approved, canceled: new.canceled }
    and (new.approved == was.approved or (was.approved is none and by_admin))
}

fn exception_rules(before: State, after: State, edit tx: Tx, by_admin: Bool, caller: Actor?) {
  kept_own_exceptions = tx.keeps_rule(
    "only those who look after a host change its exceptions",
    after.exceptions.all_changes(
      before.exceptions,
      (_, _, new) => new is some(row) and may(before, caller, row.host, :look_after),
    ),
  )
  proved require kept_own_exceptions

  kept_terms = tx.keeps_rule(
    "an exception keeps its terms, and only an administrator approves it",
    after.exceptions.all_changes(
      before.exceptions,
      (_, was, new) => keeps_exception_terms(was, new, by_admin),
    ),
  )
  proved require kept_terms

  kept_temporary = tx.keeps_rule(
    "a new exception ends within 366 days",
    after.exceptions.all_changes(before.exceptions, (_, earlier, later) => {
      new = later else return true
      earlier is not none or new.until - tx.now <= 366 * 24h
    }),
  )
  proved require kept_temporary
}

// Watches

fn may_change_watch(
  before: State,
  after: State,
  caller: Actor?,
  key: (Text, Text),
  is_cleared: Bool,
) -> Bool {
  (host, setting) = key
  may(before, caller, host, :check_in)
    or (is_cleared and may(before, caller, host, :look_after))
    or only_moves_reversals(before, after, host, setting)
}

fn watch_rules(before: State, after: State, edit tx: Tx, by_admin: Bool, caller: Actor?) {
  kept_own_watches = tx.keeps_rule(
    "an agent changes only its own host's watches, and an owner only clears their team's",
    after.watches.all_changes(before.watches, (key, _, new) => {
      by_admin or may_change_watch(before, after, caller, key, is_cleared: new is none)
    })
      and after.reversals.all_changes(before.reversals, (key, _, new) => {
        by_admin or may_change_watch(before, after, caller, key, is_cleared: new is none)
      }),
  )
  proved require kept_own_watches

  kept_excepted = tx.keeps_rule(
    "no correction is saved for a setting while its exception is in force",
    after.watches.all_changes(before.watches, ((host, setting), _, new) => {
      new?.correction is none or not after.is_excepted(host, setting, tx.now)
    }),
  )
  proved require kept_excepted
}

// Contests

// Whether the setting's contest, if it has one that goes on, is as it was.
fn keeps_contest(before: State, after: State, host: Str, setting: Str) -> Bool {
  began = before.watches.get((host, setting))?.contested_at else return true
  begins = after.watches.get((host, setting))?.contested_at else return true
  begins == began and after.reversals_of(host, setting) == before.reversals_of(host, setting)
}

fn contest_rules(before: State, after: State, edit tx: Tx, caller: Actor?) {
  kept_until_released = tx.keeps_rule(
    "only a person who looks after the host ends a contest",
    after.watches.all_changes(before.watches, ((host, _), was, new) => {
      was?.contested_at is none
        or new?.contested_at == was?.contested_at
        or may(before, caller, host, :look_after)
    }),
  )
  proved require kept_until_released

  kept_contests = tx.keeps_rule(
    "a contest keeps its date and its evidence",
    after.watches.all_changes(before.watches, ((host, setting), was, _) => {
      was?.contested_at is none or keeps_contest(before, after, host, setting)
    })
      and after.reversals.all_changes(
        before.reversals,
        ((host, setting), _, _) => keeps_contest(before, after, host, setting),
      ),
  )
  proved require kept_contests

  // A setting can have any number of records, so this looks only at its newest. A proof doesn't
  // know what an index on disk has, so the rule is stated again for it.
  tx.guard_rule(
    "a contest leaves a record when it ends",
    after.watches.all_changes(before.watches, (key, was, new) => {
      if was?.contested_at is none or new?.contested_at is not none { return true }
      newest = after.past_contests.all_with_key(it => it.setting, key).reversed().limit(1).keys()
      newest.any(id => not before.past_contests.has(id))
    }),
  )
  if not tx.skips_proof {
    proved require every key: (Text, Text) {
      before.watches.row(key)?.contested_at is none
        or after.watches.row(key)?.contested_at is not none
        or after.has_new_record(before, key)
    }
  }

  kept_evidence = tx.keeps_rule(
    "a contest's record has its evidence, and is made as it ends",
    after.past_contests.all_changes(before.past_contests, (_, _, new) => {
      past = new else return true
      before.watches.get((past.host, past.setting)) is some(was)
        and was.contested_at == some(past.contested_at)
        and before.reversals_of(past.host, past.setting) == past.reversals
        and after.watches.get((past.host, past.setting))?.contested_at is none
        and past.released.at == tx.now
    }),
  )
  proved require kept_evidence

  kept_past_contests = tx.keeps_rule(
    "a past contest is never changed",
    only_grows(before.past_contests, after.past_contests),
  )
  proved require kept_past_contests
}

// Differences

// A difference begins now, or is seen again now. It never gets shorter, even if the clock is set
// back, and it never forgets that it was left alone.
pub fn is_next_sighting(earlier: Difference?, new: Difference, now: Moment) -> Bool {
  was = earlier else return new.first.at == now and new.last.at == now
  new.id == was.id
    and new.first == was.first
    and new.last.at == max(was.last.at, now)
    and (new.was_excepted or not was.was_excepted)
    and (new.was_contested or not was.was_contested)
}

fn difference_rules(before: State, after: State, edit tx: Tx, by_admin: Bool, caller: Actor?) {
  kept_own_differences = tx.keeps_rule(
    "only an administrator or a host's own agent changes its differences",
    after.differences.all_changes(
      before.differences,
      ((host, _), _, _) => by_admin or may(before, caller, host, :check_in),
    ),
  )
  proved require kept_own_differences

  kept_lengths = tx.keeps_rule(
    "a difference keeps its beginning and its length, and goes into the history when it ends",
    after.differences.all_changes(before.differences, ((host, setting), earlier, later) => {
      if later is some(new) { return is_next_sighting(earlier, new, tx.now) }
      was = earlier else return true
      after.past_differences.get(was.id) is some(past)
        and (past.host, past.setting) == (host, setting)
        and past.difference == was
    }),
  )
  proved require kept_lengths

  kept_endings = tx.keeps_rule(
    "the history only gains a difference that has just ended",
    after.past_differences.all_changes(before.past_differences, (id, _, new) => {
      past = new else return true
      before.differences.get((past.host, past.setting)) == some(past.difference)
        and not after.differences.has((past.host, past.setting))
        and id == past.difference.id
        and past.ended_at == max(past.difference.last.at, tx.now)
    }),
  )
  proved require kept_endings

  kept_history = tx.keeps_rule(
    "a past difference is never changed",
    only_grows(before.past_differences, after.past_differences),
  )
  proved require kept_history
}
