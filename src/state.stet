// The stored data, and the rules that every change to it has to pass.
import error
import server/saved_state { Tx }
import server/store
import ./access { Actor, Key }
import ./allowance { Allowance }
import ./differences { Difference, Ending, PastDifference }
import ./drift { PastContest, Reversal, Watch }
import ./exceptions { Exception, Remark, Stamp, Status }
import ./hosts { Host }
import ./layers { Layer, LayerId, Version }
import ./merge { Contribution }
import ./versions

pub type State {
  pub layers: store.Table<(Text, Text), Layer> = store.Table(),  // by `layer_key`
  // by `layer_key` and number
  pub versions: store.Table<(Text, Text, Int), Version, store.OnDisk> = store.Table(),
  pub hosts: store.Table<Text, Host, store.InMemory, HostIndexes> = store.Table(),
  pub keys: store.Table<Text, Key, store.InMemory, KeyIndexes> = store.Table(),
  pub last_check_ins: store.Table<Text, Moment> = store.Table(),                        // by host
  pub allowances: store.Table<Text, Allowance, store.Unsaved> = store.Table(),          // by host
  pub release_allowances: store.Table<Text, Allowance, store.Unsaved> = store.Table(),  // by host
  pub exceptions: store.Table<Text, Exception, store.InMemory, ExceptionIndexes> = store.Table(),
  // A watch's reversals are large, and outlast its setting, so they're saved apart from it. Only a
  // row from an earlier build has its own. Both tables are by host and setting.
  pub watches: store.Table<(Text, Text), Watch, store.InMemory, WatchIndexes> = store.Table(),
  pub reversals: store.Table<(Text, Text), List<Reversal>, store.OnDisk> = store.Table(),
  pub past_contests: store.Table<Text, PastContest, store.OnDisk, ContestIndexes> = store.Table(),
  pub differences: store.Table<(Text, Text), Difference> = store.Table(),  // by host and setting
  pub past_differences: store.Table<Text, PastDifference, store.OnDisk, PastIndexes> =
    store.Table(),
}

pub State is store.Tables

pub data HostIndexes { team: store.Index<Text>, role: store.Index<Text> }

pub HostIndexes is store.Indexes<Text, Host> {
  fn add_keys(edit self, _name: Text, host: Host) {
    claim every team: Text {
      @team.has(team) == ((old @team).has(team) or team == host.team)
    }

    claim every role: Text {
      @role.has(role) == ((old @role).has(role) or host.has_role(role))
    }

    @team.add(host.team)
    for role in host.roles { @role.add(role) }
  }
}

pub data KeyIndexes { hash: store.Index<Text>, agent_of: store.Index<Text> }

pub KeyIndexes is store.Indexes<Text, Key> {
  fn add_keys(edit self, _id: Text, key: Key) {
    @hash.add_unique(key.hash)
    if key.grant is :agent(host) { @agent_of.add(host) }
  }
}

// Exceptions are kept for good, so a retirement looks only at those that haven't ended, and a
// check-in only at those that an administrator granted.
pub data ExceptionIndexes {
  host: store.Index<Text>,
  uncanceled: store.Index<(Text, Moment)>,
  granted: store.Index<(Text, Text)>,
}

pub ExceptionIndexes is store.Indexes<Text, Exception> {
  fn add_keys(edit self, _id: Text, exception: Exception) {
    @host.add(exception.host)
    if exception.canceled is not none { return }
    @uncanceled.add((exception.host, exception.until))
    if exception.approved is not none { @granted.add((exception.host, exception.setting)) }
  }
}

// Watches outlast their settings, so a check-in looks only for those that have a correction.
pub data WatchIndexes { contested: store.Index<(Text, Text)>, corrected: store.Index<Text> }

pub WatchIndexes is store.Indexes<(Text, Text), Watch> {
  fn add_keys(edit self, host_and_setting: (Text, Text), watch: Watch) {
    if watch.contested_at is not none { @contested.add(host_and_setting) }
    if watch.correction is not none { @corrected.add(host_and_setting.0) }
  }
}

pub data ContestIndexes { host: store.Index<Text>, setting: store.Index<(Text, Text)> }

pub ContestIndexes is store.Indexes<Text, PastContest> {
  fn add_keys(edit self, _id: Text, past: PastContest) {
    @host.add(past.host)
    @setting.add((past.host, past.setting))
  }
}

pub data PastIndexes { host: store.Index<Text> }

pub PastIndexes is store.Indexes<Text, PastDifference> {
  fn add_keys(edit self, _id: Text, past: PastDifference) { @host.add(past.host) }
}

pub const database = saved_state.Database<State>.new()

// A retirement is one change, which copies the host's contests into the history. They outlast their
// settings, so nothing else limits how many there are.
const max_closing_size = 128 << 20

// This leaves that change ample room for the host's differences, exceptions and other watches.
pub const store_options = saved_state.Options { max_change_bytes: 4 * max_closing_size }

pub fn layer_key(id: LayerId) -> (Text, Text) { (id.rank.name, id.name) }

// Whether a saved layer that applies to the host says this about the setting.
pub spec fn State.says(self, name: Str, host: Host, setting: Str, one: Contribution) -> Bool {
  host.is_under(name, one.layer)
    and @layers.row(layer_key(one.layer)) is some(saved)
    and saved.version == one.version
    and saved.entries.get(setting) == some(one.entry)
}

// The layers that have been written for a host, from the lowest rank to the highest.
pub fn State.stack_for(self, name: Str, host: Host) -> List<Layer> {
  // It has each saved layer that applies to the host, and no other.
  claim every id: LayerId {
    if host.is_under(name, id) and @layers.row(layer_key(id)) is not none {
      any layer in result { layer.id == id }
    }
  }

  claim every layer in result {
    host.is_under(name, layer.id) and identical(@layers.row(layer_key(layer.id)), some(layer))
  }

  host.layer_ids(name).filter_map(id => @layer(id))
}

pub fn State.layer(self, id: LayerId) -> Layer? {
  layer = try @layers.get(layer_key(id))
  if layer.id != id { panic("a layer is saved under its own id") }
  layer
}

// Whether the record with this id is about the host that has this name now.
pub spec fn State.is_current(self, name: Str, id: Str) -> Bool {
  @hosts.row(name) is some(host) and id > host.registration
}

// A retired host's exceptions stay over, even if the clock is set back to before their end.
pub fn State.exception_status(self, id: Str, exception: Exception, now: Moment) -> Status {
  claim (result is :in_force)
    == (@is_current(exception.host, id) and exceptions.protects(exception, now))
  claim if result is :pending | :in_force {
    @is_current(exception.host, id) and exception.canceled is none
  }

  if @hosts.get(exception.host) is some(host) and id > host.registration {
    return exception.status(now)
  }

  if exception.canceled is none { :expired } else { :canceled }
}

pub spec fn State.has_exception(self, host: Str, setting: Str, now: Moment) -> Bool {
  any id: Text {
    @exceptions.row(id) is some(row)
      and row.host == host
      and row.setting == setting
      and @is_current(host, id)
      and exceptions.protects(row, now)
  }
}

pub fn State.is_excepted(self, host: Str, setting: Str, now: Moment) -> Bool {
  claim result == @has_exception(host, setting, now)

  ids = @exceptions.all_with_key(it => it.granted, (host, setting)).keys()
  ids.any(id => @exception_status(id, @indexed_exception(id), now) is :in_force)
}

fn State.indexed_exception(self, id: Str) -> Exception {
  @exceptions.get(id) else panic("an index only has saved rows")
}

// The ids of the exceptions under this host's name that aren't canceled and haven't ended.
fn State.unended_exceptions(self, host: Str, now: Moment) -> List<Text> {
  @exceptions.all_by(it => it.uncanceled).under(host).after((host, now)).keys()
}

// Whether the host has at least this many that are pending or in force. The quick count may include
// a retired host's, if the clock has been set back.
pub fn State.has_open_exceptions(self, host: Str, count: Size, now: Moment) -> Bool {
  most = @exceptions.all_by(it => it.uncanceled).under(host).after((host, now)).count()
  if most < count { return false }
  registration = @hosts.get(host)?.registration else return false
  @unended_exceptions(host, now).count(id => id > registration) >= count
}

// The watch, with the reversals on disk if it has none of its own.
pub spec fn State.completed(self, host: Str, setting: Str, watch: Watch) -> Watch {
  if not watch.reversals.is_empty() { return watch }
  Watch { ..watch, reversals: @reversals.row((host, setting)) else [] }
}

// All that's remembered about the setting.
pub spec fn State.watch(self, host: Str, setting: Str) -> Watch {
  @completed(host, setting, @watches.row((host, setting)) else Watch {})
}

pub fn State.reversals_of(self, host: Str, setting: Str) -> List<Reversal> {
  claim result == @watch(host, setting).reversals

  if @watches.get((host, setting)) is some(watch) and not watch.reversals.is_empty() {
    return watch.reversals
  }

  @reversals.get((host, setting)) else []
}

// Whether a check-in has nothing to close for this setting, once it has left the layers.
pub spec fn State.is_at_rest(self, host: Str, setting: Str) -> Bool {
  @differences.row((host, setting)) is none and @watches.row((host, setting))?.correction is none
}

// The host's settings that have a correction or an open difference. One may be listed twice.
pub fn State.settings_on_record(self, host: Str) -> List<Text> {
  claim every setting: Text { result.has(setting) or @is_at_rest(host, setting) }

  corrected = @watches.all_with_key(it => it.corrected, host).keys()
  keys = corrected + @differences.all().under(host).keys()
  prove every setting: Text { keys.has((host, setting)) or @is_at_rest(host, setting) }

  keys.map(key => key.1)
}

// If the watch has no reversals, those on disk stay. Most check-ins change nothing, and then this
// writes nothing. An empty watch has no row.
pub fn State.save_watch(edit self, host: Str, setting: Str, watch: Watch) {
  if watch == (@watches.get((host, setting)) else Watch {}) { return }
  @put_watch(host, setting, watch)
}

fn State.put_watch(edit self, host: Str, setting: Str, watch: Watch) {
  if not watch.reversals.is_empty() { @reversals.put((host, setting), watch.reversals) }
  rest = Watch { correction: watch.correction, contested_at: watch.contested_at }
  if rest == Watch {} {
    @watches.remove((host, setting))
  } else {
    @watches.put((host, setting), rest)
  }
}

// The watches that an earlier build saved with their reversals. A check-in moves those of a watch
// that has a correction, when it next changes that.
pub fn State.unmoved_watches(self) -> List<(Text, Text)> {
  var keys = List<(Text, Text)>()
  for row in @watches.all() {
    watch = row.value()
    if watch.correction is none and not watch.reversals.is_empty() { keys.push(row.key()) }
  }

  keys
}

pub fn State.move_reversals(edit self, host: Str, setting: Str) {
  claim @watch(host, setting) == (old self).watch(host, setting)

  if @watches.get((host, setting)) is some(watch) and watch.correction is none {
    @put_watch(host, setting, watch)
  }
}

// An exception may begin and end between two check-ins. What changes under it undoes nothing.
pub fn State.forget_correction(edit self, host: Str, setting: Str) {
  watch = @watches.get((host, setting)) else return
  @save_watch(host, setting, Watch { ..watch, correction: none })
}

// Ends a contest for a person, and returns its record, or none if the setting isn't contested.
// Fails if the host has no releases left at `steady_at`.
pub fn State.release(
  edit self,
  id: Str,
  host: Str,
  setting: Str,
  released: Stamp,
  note: Remark,
  steady_at: MonotonicTime,
) -> PastContest? {
  spec is_contested = (old self).watches.row((host, setting))?.contested_at is not none
  spec had = (old self).release_allowance(host).parts_left(steady_at)
  claim fails == (is_contested and had < allowance.parts(1))
  claim if succeeds { (result is not none) == is_contested }
  claim if fails or not is_contested { identical(self, old self) }

  // It uses one of the host's releases, and nothing of any other allowance.
  claim if succeeds and is_contested {
    @release_allowance(host).parts_left(steady_at) == had - allowance.parts(1)
  }

  claim @release_allowances.differs_only_at((old self).release_allowances, host)
  claim identical(@allowances, (old self).allowances)

  if @watches.get((host, setting))?.contested_at is none { return none }
  left = @release_allowance(host).spend(1, steady_at)
  @release_allowances.put(host, left)
  @close_contest(id, host, setting, released, note)
}

// Moves the setting's contest, if it has one, into the history. The count of reversals starts
// again.
fn State.close_contest(
  edit self,
  id: Str,
  host: Str,
  setting: Str,
  released: Stamp,
  note: Remark,
) -> PastContest? {
  past = PastContest {
    host,
    setting,
    contested_at: try @watches.get((host, setting))?.contested_at,
    reversals: @reversals_of(host, setting),
    released,
    note,
  }

  @watches.remove((host, setting))
  @reversals.remove((host, setting))
  @past_contests.insert(id, past)
  past
}

// A host that has begun no difference since the server started has no row.
pub fn State.allowance(self, host: Str) -> Allowance { @allowances.get(host) else Allowance {} }

// Nor has one with no release since then.
pub fn State.release_allowance(self, host: Str) -> Allowance {
  @release_allowances.get(host) else Allowance {}
}

// Moves the setting's open difference, if it has one, into the history.
pub fn State.end_difference(edit self, host: Str, setting: Str, ending: Ending, now: Moment) {
  difference = @differences.get((host, setting)) else return
  @differences.remove((host, setting))
  past = PastDifference { host, setting, difference, ending, ended_at: difference.reach(now) }
  @past_differences.insert(difference.id, past)
}

spec fn State.has_new_record(self, before: State, key: (Text, Text)) -> Bool {
  any id: Text {
    before.past_contests.row(id) is none
      and @past_contests.row(id) is some(past)
      and (past.host, past.setting) == key
  }
}

fn State.has_too_many_contests(self, host: Str) -> Bool {
  var size = 0
  for row in @watches.all_by(it => it.contested).under(host) {
    (_, setting) = row.key()
    size += drift.closing_size(host, setting, @reversals_of(host, setting))
    if size > max_closing_size { return true }
  }

  false
}

// Closes all that's open for the host, so that another machine which takes its name inherits no
// key, exception or contest. Its history and its layer are kept. Fails if it has too many contests.
pub fn State.retire(edit self, edit tx: Tx, host: Str) {
  claim if fails { identical(self, old self) }
  claim if succeeds { @hosts.row(host) is none and @allowances.row(host) is none }
  claim if succeeds { @release_allowances.row(host) is none }
  claim if succeeds {
    every id: Text {
      if @keys.row(id)?.grant is some(:agent(own)) { own != host }
    }
  }

  claim if succeeds {
    every setting: Text {
      @watches.row((host, setting)) is none
        and @reversals.row((host, setting)) is none
        and @differences.row((host, setting)) is none
    }
  }

  // It only cancels exceptions, and a watch that it leaves is as it was. `State.rules` needs both.
  claim every id: Text {
    @exceptions.row(id) == (old self).exceptions.row(id)
      or is_next_step((old self).exceptions.row(id), @exceptions.row(id), false)
  }

  claim every key: (Text, Text) {
    @watches.row(key) is none
      or (@watches.row(key) == (old self).watches.row(key)
        and @reversals.row(key) == (old self).reversals.row(key))
  }

  if @has_too_many_contests(host) {
    fail error.conflict(
      "That host has more contests than one retirement can close. Release some first.",
      code: "too_many_contests",
    )
  }

  stamp = Stamp { by: tx.user_id, at: tx.now }
  for id in @keys.all_with_key(it => it.agent_of, host).keys() { @keys.remove(id) }
  for id in @unended_exceptions(host, tx.now) {
    exception = @indexed_exception(id)
    if @exception_status(id, exception, tx.now).is_open() {
      @exceptions.put(id, Exception { ..exception, canceled: stamp })
    }
  }

  spec before = self
  for (_, setting) in @watches.all().under(host).keys() {
    // Each contest that has ended has a new record, and each new record is of such a contest.
    invariant every key: (Text, Text) {
      (identical(@watches.row(key), before.watches.row(key))
          and identical(@reversals.row(key), before.reversals.row(key)))
        or (@watches.row(key) is none
          and (before.watches.row(key)?.contested_at is none or @has_new_record(before, key)))
    }

    invariant every id: Text {
      identical(@past_contests.row(id), before.past_contests.row(id))
        or (before.past_contests.row(id) is none
          and @past_contests.row(id) is some(past)
          and past.host == host
          and before.watches.row((past.host, past.setting)) is some(was)
          and was.contested_at == some(past.contested_at)
          and before.watch(past.host, past.setting).reversals == past.reversals
          and @watches.row((past.host, past.setting)) is none
          and past.released.at == stamp.at)
    }

    _ = @close_contest(tx.new_id(), host, setting, stamp, "The host was retired.")
    @watches.remove((host, setting))
  }

  for key in @reversals.all().under(host).keys() { @reversals.remove(key) }
  prove every key: (Text, Text) {
    @watches.row(key) is none or identical(@reversals.row(key), before.reversals.row(key))
  }

  open = @differences.all().under(host).keys()
  for at, (_, setting) in open {
    invariant every other: Text {
      @differences.row((host, other)) is none or any i in at..open.size { open[i] == (host, other) }
    }

    @end_difference(host, setting, :host_retired, tx.now)
  }

  @last_check_ins.remove(host)
  @allowances.remove(host)
  @release_allowances.remove(host)
  @hosts.remove(host)
}

// An exception is never removed or reworded. All that can happen is its approval, by an
// administrator, and its cancellation.
fn is_next_step(earlier: Exception?, later: Exception?, by_admin: Bool) -> Bool {
  new = later else return false
  was = earlier else return new.approved is none and new.canceled is none
  was.canceled is none
    and new == Exception { ..was, approved: new.approved, canceled: new.canceled }
    and (new.approved == was.approved or (was.approved is none and by_admin))
}

// A difference begins now, or is seen again now. It never gets shorter, even if the clock is set
// back, and it never forgets that it was left alone.
pub fn is_next_sighting(earlier: Difference?, new: Difference, now: Moment) -> Bool {
  was = earlier else return new.first.at == now and new.last.at == now
  new.id == was.id
    and new.first == was.first
    and new.last.at == max(was.last.at, now)
    and (new.was_excepted or not was.was_excepted)
    and (new.was_contested or not was.was_contested)
}

// Whether none of a history's rows has been changed or removed. It only grows, so it has to be on
// disk.
fn only_grows<K: store.SavedKey, V: store.DiskRow + Copy + Owned + Equal, By: store.Indexes<K, V>>(
  before: store.Table<K, V, store.OnDisk, By>,
  after: store.Table<K, V, store.OnDisk, By>,
) -> Bool {
  after.all_old_rows(before, _ => false)
}

fn may(state: State, caller: Actor?, host: Str, action: access.Action) -> Bool {
  caller is some(actor) and actor.may(state, host, action)
}

// Anyone may move its reversals to the disk, since that changes nothing that's remembered.
fn may_change_watch(
  before: State,
  after: State,
  caller: Actor?,
  key: (Text, Text),
  is_cleared: Bool,
) -> Bool {
  (host, setting) = key
  if may(before, caller, host, :check_in) { return true }
  if is_cleared and may(before, caller, host, :look_after) { return true }
  (was, new) = (before.watches.get(key), after.watches.get(key))
  new?.correction == was?.correction
    and new?.contested_at == was?.contested_at
    and after.reversals_of(host, setting) == before.reversals_of(host, setting)
}

// Whether the setting's contest, if it has one that goes on, is as it was.
fn keeps_contest(before: State, after: State, host: Str, setting: Str) -> Bool {
  began = before.watches.get((host, setting))?.contested_at else return true
  begins = after.watches.get((host, setting))?.contested_at else return true
  begins == began and after.reversals_of(host, setting) == before.reversals_of(host, setting)
}

pub State is saved_state.Stored {
  // A key can be revoked while a request that used it is waiting for its turn.
  fn check_caller(self, user: saved_state.AppUser, _now: Moment) {
    if access.find_actor(self, user.id, user.role) is none {
      fail error.new(401, code: "key_revoked")
    }
  }

  fn rules(before: State, after: State, edit tx: Tx) {
    // A new table won't compile until it's listed here.
    State {
      layers: _,
      versions: _,
      hosts: _,
      keys: _,
      last_check_ins: _,
      allowances: _,
      release_allowances: _,
      exceptions: _,
      watches: _,
      reversals: _,
      past_contests: _,
      differences: _,
      past_differences: _,
    } = after

    by_admin = tx.role >= access.admin_role
    caller = access.find_actor(before, tx.user_id, tx.role)
    kept_layers = tx.keeps_rule(
      "only an administrator changes a layer",
      after.layers.all_changes(before.layers, (_, _, _) => by_admin),
    )
    proved require kept_layers

    kept_layer_ids = tx.keeps_rule(
      "a layer is saved under its own id",
      after.layers.all_changes(before.layers, (key, _, new) => {
        layer = new else return true
        key == layer_key(layer.id)
      }),
    )
    proved require kept_layer_ids

    kept_versions =
      tx.keeps_rule("a version is never changed", only_grows(before.versions, after.versions))
    proved require kept_versions

    kept_replaced = tx.keeps_rule(
      "a layer only changes by gaining a version, and the one that it had can still be read",
      after.layers.all_changes(before.layers, (key, _, _) => {
        had = versions.latest(before, key)
        versions.latest(after, key) == had + 1
          and versions.find(after, key, had) == versions.find(before, key, had)
      }),
    )
    proved require kept_replaced

    kept_latest = tx.keeps_rule(
      "a new version is an administrator's, comes next, and is what its layer now is",
      after.versions.all_changes(before.versions, ((rank, name, number), _, later) => {
        new = later else return true
        by_admin
          and (later == versions.find(before, (rank, name), number)
            or (number == versions.latest(before, (rank, name)) + 1
              and new.written_by == tx.user_id
              and new.written_at == tx.now
              and versions.is_at(after.layers.get((rank, name)), number, new)))
      }),
    )
    proved require kept_latest

    kept_hosts = tx.keeps_rule(
      "only an administrator changes a host",
      after.hosts.all_changes(before.hosts, (_, _, _) => by_admin),
    )
    proved require kept_hosts

    kept_registrations = tx.keeps_rule(
      "a host keeps its registration until it's retired",
      after.hosts.all_changes(before.hosts, (_, earlier, later) => {
        was = earlier else return true
        new = later else return true
        new.registration == was.registration
      }),
    )
    proved require kept_registrations

    kept_keys = tx.keeps_rule(
      "only an administrator changes a key",
      after.keys.all_changes(before.keys, (_, _, _) => by_admin),
    )
    proved require kept_keys

    kept_check_ins = tx.keeps_rule(
      "only its own agent checks in for a host",
      after.last_check_ins.all_changes(before.last_check_ins, (host, _, new) => if new is none {
        by_admin
      } else {
        may(before, caller, host, :check_in)
      }),
    )
    proved require kept_check_ins

    kept_own_allowances = tx.keeps_rule(
      "only its own agent uses a host's allowance, and only its retirement removes it",
      after.allowances.all_changes(before.allowances, (host, _, new) => if new is none {
        not after.hosts.has(host)
      } else {
        may(before, caller, host, :check_in)
      }),
    )
    proved require kept_own_allowances

    kept_own_releases = tx.keeps_rule(
      "only those who look after a host use its releases, and only its retirement removes them",
      after.release_allowances.all_changes(before.release_allowances, (host, _, new) => {
        if new is none { not after.hosts.has(host) } else { may(before, caller, host, :look_after) }
      }),
    )
    proved require kept_own_releases

    kept_own_watches = tx.keeps_rule(
      "an agent changes only its own host's watches, and an owner only clears their team's",
      after.watches.all_changes(before.watches, (key, _, new) => {
        by_admin or may_change_watch(before, after, caller, key, is_cleared: new is none)
      })
        and after.reversals.all_changes(before.reversals, (key, _, new) => {
          by_admin or may_change_watch(before, after, caller, key, is_cleared: new is none)
        }),
    )
    proved require kept_own_watches

    kept_own_differences = tx.keeps_rule(
      "only an administrator or a host's own agent changes its differences",
      after.differences.all_changes(
        before.differences,
        ((host, _), _, _) => by_admin or may(before, caller, host, :check_in),
      ),
    )
    proved require kept_own_differences

    kept_own_exceptions = tx.keeps_rule(
      "only those who look after a host change its exceptions",
      after.exceptions.all_changes(
        before.exceptions,
        (_, _, new) => new is some(row) and may(before, caller, row.host, :look_after),
      ),
    )
    proved require kept_own_exceptions

    kept_terms = tx.keeps_rule(
      "an exception keeps its terms, and only an administrator approves it",
      after.exceptions.all_changes(
        before.exceptions,
        (_, was, new) => is_next_step(was, new, by_admin),
      ),
    )
    proved require kept_terms

    kept_temporary = tx.keeps_rule(
      "a new exception ends within 366 days",
      after.exceptions.all_changes(before.exceptions, (_, earlier, later) => {
        new = later else return true
        earlier is not none or new.until - tx.now <= 366 * 24h
      }),
    )
    proved require kept_temporary

    kept_excepted = tx.keeps_rule(
      "no correction is saved for a setting while its exception is in force",
      after.watches.all_changes(before.watches, ((host, setting), _, new) => {
        new?.correction is none or not after.is_excepted(host, setting, tx.now)
      }),
    )
    proved require kept_excepted

    kept_until_released = tx.keeps_rule(
      "only a person who looks after the host ends a contest",
      after.watches.all_changes(before.watches, ((host, _), was, new) => {
        was?.contested_at is none
          or new?.contested_at == was?.contested_at
          or may(before, caller, host, :look_after)
      }),
    )
    proved require kept_until_released

    kept_contests = tx.keeps_rule(
      "a contest keeps its date and its evidence",
      after.watches.all_changes(before.watches, ((host, setting), was, _) => {
        was?.contested_at is none or keeps_contest(before, after, host, setting)
      })
        and after.reversals.all_changes(
          before.reversals,
          ((host, setting), _, _) => keeps_contest(before, after, host, setting),
        ),
    )
    proved require kept_contests

    // A setting can have any number of records, so this looks only at its newest. A proof doesn't
    // know what an index on disk has, so the rule is stated again for it.
    tx.guard_rule(
      "a contest leaves a record when it ends",
      after.watches.all_changes(before.watches, (key, was, new) => {
        if was?.contested_at is none or new?.contested_at is not none { return true }
        newest = after.past_contests.all_with_key(it => it.setting, key).reversed().limit(1).keys()
        newest.any(id => not before.past_contests.has(id))
      }),
    )
    if not tx.skips_proof {
      proved require every key: (Text, Text) {
        before.watches.row(key)?.contested_at is none
          or after.watches.row(key)?.contested_at is not none
          or after.has_new_record(before, key)
      }
    }

    kept_releases = tx.keeps_rule(
      "a contest's record has its evidence, and is made as it ends",
      after.past_contests.all_changes(before.past_contests, (_, _, new) => {
        past = new else return true
        before.watches.get((past.host, past.setting)) is some(was)
          and was.contested_at == some(past.contested_at)
          and before.reversals_of(past.host, past.setting) == past.reversals
          and after.watches.get((past.host, past.setting))?.contested_at is none
          and past.released.at == tx.now
      }),
    )
    proved require kept_releases

    kept_rationed = tx.keeps_rule(
      "a contest's record uses one of its host's releases, unless the host is retired",
      after.past_contests.all_changes(before.past_contests, (_, _, new) => {
        past = new else return true
        not after.hosts.has(past.host)
          or after.release_allowance(past.host).is_one_less(before.release_allowance(past.host))
      }),
    )
    proved require kept_rationed

    kept_past_contests = tx.keeps_rule(
      "a past contest is never changed",
      only_grows(before.past_contests, after.past_contests),
    )
    proved require kept_past_contests

    kept_lengths = tx.keeps_rule(
      "a difference keeps its beginning and its length, and goes into the history when it ends",
      after.differences.all_changes(before.differences, ((host, setting), earlier, later) => {
        if later is some(new) { return is_next_sighting(earlier, new, tx.now) }
        was = earlier else return true
        after.past_differences.get(was.id) is some(past)
          and (past.host, past.setting) == (host, setting)
          and past.difference == was
      }),
    )
    proved require kept_lengths

    kept_endings = tx.keeps_rule(
      "the history only gains a difference that has just ended",
      after.past_differences.all_changes(before.past_differences, (id, _, new) => {
        past = new else return true
        before.differences.get((past.host, past.setting)) == some(past.difference)
          and not after.differences.has((past.host, past.setting))
          and id == past.difference.id
          and past.ended_at == max(past.difference.last.at, tx.now)
      }),
    )
    proved require kept_endings

    kept_history = tx.keeps_rule(
      "a past difference is never changed",
      only_grows(before.past_differences, after.past_differences),
    )
    proved require kept_history
  }
}
