// The machines, and which layers apply to each.
import ./layers { LayerId, Name }

// With the limit on a layer's size, this keeps a check-in small enough for one change to the store.
pub type Roles = List<Name> where it.size <= 10, "can't have more than 10 roles"

// `registration` is an id from when it was first registered. Later ids sort after earlier ones,
// whatever the clock does, so a record with a lower one is about a retired host that had its name.
pub data Host { site: Name, roles: Roles, team: Name, registration: Text = "" }

pub spec fn Host.has_role(self, name: Str) -> Bool {
  any role in @roles { role == name }
}

// Whether this layer applies to the host, which has this name.
pub spec fn Host.is_under(self, name: Str, id: LayerId) -> Bool {
  match id.rank {
    :company => id.name == ""
    :site => id.name == @site
    :role => any role in @roles { role == id.name }
    :host => id.name == name
  }
}

// From the lowest rank to the highest. The order in which the roles were listed doesn't matter.
pub fn Host.layer_ids(self, name: Str) -> List<LayerId> {
  claim every id: LayerId { result.has(id) == @is_under(name, id) }

  var ids: List<LayerId> = [layers.company(), LayerId { rank: :site, name: @site }]
  ids.append(Set.of(@roles).keys().sorted().map(role => LayerId { rank: :role, name: role }))
  ids.push(LayerId { rank: :host, name })
  ids
}
