// Finding the saved layers that apply to a host. versions.stet writes them.
part of state

pub fn layer_key(id: LayerId) -> (Text, Text) { (id.rank.name, id.name) }

// Whether a saved layer that applies to the host says this about the setting.
pub spec fn State.says(self, name: Str, host: Host, setting: Str, one: Contribution) -> Bool {
  host.is_under(name, one.layer)
    and @layers.row(layer_key(one.layer)) is some(saved)
    and saved.version == one.version
    and saved.entries.get(setting) == some(one.entry)
}

// The layers that have been written for a host, from the lowest rank to the highest.
pub fn State.stack_for(self, name: Str, host: Host) -> List<Layer> {
  // It has each saved layer that applies to the host, and no other.
  claim every id: LayerId {
    if host.is_under(name, id) and @layers.row(layer_key(id)) is not none {
      any layer in result { layer.id == id }
    }
  }

  claim every layer in result {
    host.is_under(name, layer.id) and identical(@layers.row(layer_key(layer.id)), some(layer))
  }

  host.layer_ids(name).filter_map(id => @layer(id))
}

pub fn State.layer(self, id: LayerId) -> Layer? {
  layer = try @layers.get(layer_key(id))
  if layer.id != id { panic("a layer is saved under its own id") }
  layer
}
