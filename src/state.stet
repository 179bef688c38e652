// The stored data, and the rules that every change to it has to pass.
import error
import server/saved_state { Tx }
import server/store
import ./access { Key }
import ./hosts { Host }
import ./layers { Layer, LayerId }

pub type State {
  pub layers: store.Table<(Text, Text), Layer> = store.Table(),  // by `layer_key`
  pub hosts: store.Table<Text, Host, store.InMemory, HostIndexes> = store.Table(),
  pub keys: store.Table<Text, Key, store.InMemory, KeyIndexes> = store.Table(),
  pub last_check_ins: store.Table<Text, Moment> = store.Table(),  // by host
}

pub State is store.Tables

pub data HostIndexes { team: store.Index<Text> }

pub HostIndexes is store.Indexes<Text, Host> {
  fn add_keys(edit self, _name: Text, host: Host) { @team.add(host.team) }
}

pub data KeyIndexes { hash: store.Index<Text> }

pub KeyIndexes is store.Indexes<Text, Key> {
  fn add_keys(edit self, _id: Text, key: Key) { @hash.add_unique(key.hash) }
}

pub const database = saved_state.Database<State>.new()

pub fn layer_key(id: LayerId) -> (Text, Text) { (id.rank.name, id.name) }

// The layers that have been written for a host, from the lowest rank to the highest.
pub fn State.stack_for(self, name: Str, host: Host) -> List<Layer> {
  host.layer_ids(name).filter_map(id => @layers.get(layer_key(id)))
}

fn may(state: State, tx: Tx, host: Str, action: access.Action) -> Bool {
  access.find_actor(state, tx.user_id, tx.role) is some(actor) and actor.may(state, host, action)
}

pub State is saved_state.Stored {
  // A key can be revoked while a request that used it is waiting for its turn.
  fn check_caller(self, user: saved_state.AppUser, _now: Moment) {
    if access.find_actor(self, user.id, user.role) is none {
      fail error.new(401, code: "key_revoked")
    }
  }

  fn rules(before: State, after: State, edit tx: Tx) {
    // A new table won't compile until it's listed here.
    State { layers: _, hosts: _, keys: _, last_check_ins: _ } = after

    by_admin = tx.role >= access.admin_role
    tx.guard_rule(
      "only an administrator changes a layer",
      after.layers.all_changes(before.layers, (_, _, _) => by_admin),
    )

    tx.guard_rule(
      "only an administrator changes a host",
      after.hosts.all_changes(before.hosts, (_, _, _) => by_admin),
    )

    tx.guard_rule(
      "only an administrator changes a key",
      after.keys.all_changes(before.keys, (_, _, _) => by_admin),
    )

    tx.guard_rule(
      "only its own agent checks in for a host",
      after.last_check_ins.all_changes(
        before.last_check_ins,
        (host, _, _) => may(before, tx, host, :check_in),
      ),
    )
  }
}
