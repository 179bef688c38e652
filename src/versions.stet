// Every version of every layer. They're on disk, and a merge reads only `State.layers`, which has
// the latest of each layer that isn't deleted.
//
// A layer from before versions were kept has no row in `State.versions` until it's next written, so
// read them through `latest`, `find` and `page`.
import error
import server/store
import ./layers { Layer, LayerId, Version }
import ./paging { PageQuery }
import ./state { State, layer_key }

spec fn count_of(state: State, key: (Text, Text)) -> Int {
  max(state.versions.count_in(:under(key)), if state.layers.row(key) is none { 0 } else { 1 })
}

spec fn kept(state: State, key: (Text, Text), number: Int) -> Version? {
  if number == 1 and state.versions.count_in(:under(key)) == 0 {
    return (try state.layers.row(key)).as_version()
  }

  state.versions.row((key.0, key.1, number))
}

// The number of the layer's latest version, or 0 if it has none.
pub fn latest(state: State, key: (Text, Text)) -> Int {
  claim result == count_of(state, key)

  count = state.versions.count_under(key)
  if count == 0 and state.layers.has(key) { 1 } else { count }
}

pub fn find(state: State, key: (Text, Text), number: Int) -> Version? {
  claim result == kept(state, key, number)

  if number == 1 and state.versions.count_under(key) == 0 {
    return state.layers.get(key).map(layer => layer.as_version())
  }

  state.versions.get((key.0, key.1, number))
}

// One page of the layer's versions, newest first. Fails if it has none.
pub fn page<T: Owned>(
  state: State,
  key: (Text, Text),
  query: PageQuery,
  to_item: fn(Int, Version) -> T,
) -> store.Page<T> {
  if state.versions.count_under(key) == 0 {
    return store.Page { items: [to_item(1, error.found(find(state, key, 1)))], next: none }
  }

  rows = state.versions.all().under(key).reversed()
  rows.page(query.from, query.limit, ((_, _, number), version) => some(to_item(number, version)))
}

// Whether a layer, or the lack of one, is what this version says.
pub fn is_at(layer: Layer?, number: Int, version: Version) -> Bool {
  saved = layer else return version.entries is none
  version.as_layer(saved.id, number) == layer
}

// Makes this the layer's next version, and returns the layer, or none if that deletes it. Fails if
// it's based on any version but the latest.
pub fn save(edit state: State, id: LayerId, new: Version, based_on: Int?) -> Layer? {
  // Only a write that's based on the latest version succeeds, and then that's no longer the latest.
  spec had = count_of(old state, layer_key(id))
  claim succeeds == (if based_on is some(base) { base == had })
  claim if succeeds { count_of(state, layer_key(id)) == had + 1 }
  claim if fails { identical(state, old state) }

  // It adds that version, keeps every other, and leaves the layer as the new one says.
  claim if succeeds {
    every n in 0..Int.max_value() {
      kept(state, layer_key(id), n)
        == if n == had + 1 { some(new) } else { kept(old state, layer_key(id), n) }
    }
  }

  claim if succeeds {
    state.layers.row(layer_key(id)) == result and result?.entries == new.entries
  }

  claim if succeeds and result is some(written) { written.id == id and written.version == had + 1 }
  claim state.layers.differs_only_at((old state).layers, layer_key(id))

  key = layer_key(id)
  previous = latest(state, key)
  if based_on is some(base) and base != previous {
    fail error.conflict("That isn't the layer's latest version.", code: "stale_version")
  }

  number = previous + 1
  if state.versions.count_under(key) == 0 and state.layers.get(key) is some(first) {
    state.versions.insert((key.0, key.1, 1), first.as_version())
  }

  state.versions.insert((key.0, key.1, number), new)
  layer = new.as_layer(id, number)
  if layer is some(written) { state.layers.put(key, written) } else { state.layers.remove(key) }
  layer
}
