// Writing and reading layers.
import error
import json { Json }
import server/http { Request, Response, SignedIn, Staff }
import server/verbs { Verbs }
import ./access
import ./layers { Entries, Layer, LayerId, Name, Rank }
import ./paging { Wanted }
import ./state { database, layer_key }

pub fn add_routes(edit router: http.Router<Text>) {
  router.read("GET /layers", list)
  router.read("GET /layers/company", show_company)
  router.read("GET /layers/:rank/:name", show_named)
  router.write("DELETE /layers/company", delete_company)
  router.write("DELETE /layers/:rank/:name", delete_named)
  router.with(http.Options { max_body: 128 << 10 }, group => {
    group.write("PUT /layers/company", put_company)
    group.write("PUT /layers/:rank/:name", put_named)
  })
}

data NewLayer is Json { settings: Entries }
data LayerView is Json { layer: Text, settings: Entries, written_by: Text, written_at: Moment }
data LayerPage is Json { layers: List<LayerView>, next: Text? }

fn view(layer: Layer) -> LayerView {
  LayerView {
    layer: layer.id.label(),
    settings: layer.entries,
    written_by: layer.written_by,
    written_at: layer.written_at,
  }
}

fn named(rank: Rank, name: Name) -> LayerId {
  if rank is :company { fail error.not_found() }
  LayerId { rank, name }
}

fn list(caller: SignedIn<Text>, request: Request, wanted: Wanted) -> LayerPage {
  database.read(request, state => {
    access.actor(state, caller).check_sees_all()
    page = state.layers.all().page(wanted.from, wanted.limit, (_, layer) => view(layer))
    LayerPage { layers: page.items, next: page.next }
  })
}

fn show_company(caller: SignedIn<Text>, request: Request) -> LayerView {
  show(caller, request, layers.company())
}

fn show_named(caller: SignedIn<Text>, request: Request, rank: Rank, name: Name) -> LayerView {
  show(caller, request, named(rank, name))
}

fn show(caller: SignedIn<Text>, request: Request, id: LayerId) -> LayerView {
  database.read(request, state => {
    access.actor(state, caller).check_sees_all()
    view(error.found(state.layers.get(layer_key(id))))
  })
}

fn put_company(admin: Staff<Text>, request: Request, new: NewLayer) -> Response {
  put(admin, request, layers.company(), new)
}

fn put_named(
  admin: Staff<Text>,
  request: Request,
  rank: Rank,
  name: Name,
  new: NewLayer,
) -> Response {
  put(admin, request, named(rank, name), new)
}

fn put(admin: Staff<Text>, request: Request, id: LayerId, new: NewLayer) -> Response {
  database.write(request, admin, (state, tx) => {
    layer = Layer { id, entries: new.settings, written_by: tx.user_id, written_at: tx.now }
    status: u16 = if state.layers.has(layer_key(id)) { 200 } else { 201 }
    state.layers.put(layer_key(id), layer)
    http.json_of(status, view(layer))
  })
}

fn delete_company(admin: Staff<Text>, request: Request) -> Response {
  delete(admin, request, layers.company())
}

fn delete_named(admin: Staff<Text>, request: Request, rank: Rank, name: Name) -> Response {
  delete(admin, request, named(rank, name))
}

fn delete(admin: Staff<Text>, request: Request, id: LayerId) -> Response {
  database.write(request, admin, (state, _) => {
    if not state.layers.has(layer_key(id)) { fail error.not_found() }
    state.layers.remove(layer_key(id))
    http.empty(204)
  })
}
