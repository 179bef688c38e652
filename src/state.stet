// The stored data: its tables and their indexes. Each part in state/ reads and edits one kind of
// row, and state/rules.stet has the rules that every change has to pass.
import error
import server/rules
import server/saved_state { Tx }
import server/store
import ./access { Actor, Key }
import ./allowance { Allowance }
import ./differences { Difference, Ending, PastDifference }
import ./drift { Issued, Observation, PastContest, Reversal, Verdict, Watch }
import ./exceptions { Exception, Remark, Stamp, Status }
import ./hosts { Host }
import ./layers { Layer, LayerId, Version }
import ./merge { Contribution }
import ./versions

part state/layers, state/exceptions, state/watches, state/old_watches, state/contests
part state/differences, state/retirement, state/rules

pub type State {
  // A layer is found by its `layer_key`, and a version by that and its number.
  pub layers: store.Table<(Text, Text), Layer> = store.Table(),
  pub versions: store.Table<(Text, Text, Int), Version, store.OnDisk> = store.Table(),

  // These are found by a host's name.
  pub hosts: store.Table<Text, Host, store.InMemory, HostIndexes> = store.Table(),
  pub last_check_ins: store.Table<Text, Moment> = store.Table(),
  pub difference_allowances: store.Table<Text, Allowance, store.Unsaved> = store.Table(),
  pub release_allowances: store.Table<Text, Allowance, store.Unsaved> = store.Table(),

  // These are found by host and setting. The first two have the watches.
  pub watches: store.Table<(Text, Text), WatchRow, store.InMemory, WatchIndexes> = store.Table(),
  pub reversals: store.Table<(Text, Text), List<Reversal>, store.OnDisk> = store.Table(),
  pub differences: store.Table<(Text, Text), Difference> = store.Table(),

  // These are found by id.
  pub keys: store.Table<Text, Key, store.InMemory, KeyIndexes> = store.Table(),
  pub exceptions: store.Table<Text, Exception, store.InMemory, ExceptionIndexes> = store.Table(),
  pub past_contests: store.Table<Text, PastContest, store.OnDisk, ContestIndexes> = store.Table(),
  pub past_differences: store.Table<Text, PastDifference, store.OnDisk, PastIndexes> =
    store.Table(),
}

pub State is store.Tables

pub data HostIndexes { team: store.Index<Text>, role: store.Index<Text> }

pub HostIndexes is store.Indexes<Text, Host> {
  fn add_keys(edit self, _name: Text, host: Host) {
    claim every team: Text {
      @team.has(team) == ((old @team).has(team) or team == host.team)
    }

    claim every role: Text {
      @role.has(role) == ((old @role).has(role) or host.has_role(role))
    }

    @team.add(host.team)
    for role in host.roles { @role.add(role) }
  }
}

pub data KeyIndexes { hash: store.Index<Text>, agent_of: store.Index<Text> }

pub KeyIndexes is store.Indexes<Text, Key> {
  fn add_keys(edit self, _id: Text, key: Key) {
    @hash.add_unique(key.hash)
    if key.grant is :agent(host) { @agent_of.add(host) }
  }
}

// Exceptions are kept for good, so a retirement looks only at those that haven't ended, and a
// check-in only at those that an administrator granted.
pub data ExceptionIndexes {
  host: store.Index<Text>,
  uncanceled: store.Index<(Text, Moment)>,
  granted: store.Index<(Text, Text)>,
}

pub ExceptionIndexes is store.Indexes<Text, Exception> {
  fn add_keys(edit self, _id: Text, exception: Exception) {
    @host.add(exception.host)
    if exception.canceled is not none { return }
    @uncanceled.add((exception.host, exception.until))
    if exception.approved is not none { @granted.add((exception.host, exception.setting)) }
  }
}

// Watches outlast their settings, so a check-in looks only for those that have a correction.
pub data WatchIndexes { contested: store.Index<(Text, Text)>, corrected: store.Index<Text> }

pub WatchIndexes is store.Indexes<(Text, Text), WatchRow> {
  fn add_keys(edit self, host_and_setting: (Text, Text), watch: WatchRow) {
    if watch.contested_at is not none { @contested.add(host_and_setting) }
    if watch.correction is not none { @corrected.add(host_and_setting.0) }
  }
}

pub data ContestIndexes { host: store.Index<Text>, setting: store.Index<(Text, Text)> }

pub ContestIndexes is store.Indexes<Text, PastContest> {
  fn add_keys(edit self, _id: Text, past: PastContest) {
    @host.add(past.host)
    @setting.add((past.host, past.setting))
  }
}

pub data PastIndexes { host: store.Index<Text> }

pub PastIndexes is store.Indexes<Text, PastDifference> {
  fn add_keys(edit self, _id: Text, past: PastDifference) { @host.add(past.host) }
}

pub const database = saved_state.Database<State>.new()

// This leaves a retirement ample room for the host's differences, exceptions and other watches.
pub const store_options = saved_state.Options { max_change_bytes: 4 * max_closing_size }
