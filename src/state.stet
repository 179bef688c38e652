// The stored data, and the rules that every change to it has to pass.
import server/saved_state { Tx }
import server/store
import ./access
import ./hosts { Host }
import ./layers { Layer, LayerId }

pub type State {
  pub layers: store.Table<(Text, Text), Layer> = store.Table(),  // by `layer_key`
  pub hosts: store.Table<Text, Host> = store.Table(),
}

pub State is store.Tables

pub const database = saved_state.Database<State>.new()

pub fn layer_key(id: LayerId) -> (Text, Text) { (id.rank.name, id.name) }

// The layers that have been written for a host, from the lowest rank to the highest.
pub fn State.stack_for(self, name: Str, host: Host) -> List<Layer> {
  host.layer_ids(name).filter_map(id => @layers.get(layer_key(id)))
}

pub State is saved_state.Stored {
  fn rules(before: State, after: State, edit tx: Tx) {
    // A new table won't compile until it's listed here.
    State { layers: _, hosts: _ } = after

    by_admin = tx.role >= access.admin_role
    tx.guard_rule(
      "only an administrator changes a layer",
      after.layers.all_changes(before.layers, (_, _, _) => by_admin),
    )

    tx.guard_rule(
      "only an administrator changes a host",
      after.hosts.all_changes(before.hosts, (_, _, _) => by_admin),
    )
  }
}
