// Writing, previewing and restoring layers, and reading them and their versions.
import error
import format
import json { Json }
import server/http { Request, Response, SignedIn, Staff }
import server/verbs { Verbs }
import ./access
import ./layers { Entries, Layer, LayerId, Name, Rank, Version }
import ./paging { PageQuery }
import ./preview { Change }
import ./state { database, layer_key }
import ./versions

pub fn add_routes(edit router: http.Router<Text>) {
  router.read("GET /layers", list)
  router.read("GET /layers/company", show_company)
  router.read("GET /layers/:rank/:name", show_named)
  router.read("GET /layers/company/versions", list_company_versions)
  router.read("GET /layers/:rank/:name/versions", list_named_versions)
  router.write("DELETE /layers/company", delete_company)
  router.write("DELETE /layers/:rank/:name", delete_named)
  router.write("POST /layers/company/restore", restore_company)
  router.write("POST /layers/:rank/:name/restore", restore_named)
  router.with(http.Options { max_body: 128 << 10 }, group => {
    group.write("PUT /layers/company", put_company)
    group.write("PUT /layers/:rank/:name", put_named)
    group.read("POST /layers/company/preview", preview_company)
    group.read("POST /layers/:rank/:name/preview", preview_named)
  })
}

data NewLayer is Json { settings: Entries }

data LayerView is Json {
  layer: Text,
  settings: Entries,
  version: Int,
  written_by: Text,
  written_at: Moment,
}

data LayerPage is Json { layers: List<LayerView>, next: Text? }

fn view(layer: Layer) -> LayerView {
  LayerView {
    layer: layer.id.label(),
    settings: layer.entries,
    version: layer.version,
    written_by: layer.written_by,
    written_at: layer.written_at,
  }
}

type VersionNumber = Int where it >= 0

data AtVersion { version: VersionNumber? }
AtVersion is http.Query { null_is_none = false }

// An empty one is refused, so that a script's unset variable can't turn the check off.
data Base { based_on: VersionNumber? }
Base is http.Query { null_is_none = false }

data Restore is Json { version: VersionNumber }

data VersionView is Json {
  version: Int,
  written_by: Text,
  written_at: Moment,
  deleted: Bool,
  restored_from: Int?,
}

data WholeVersion is Json { layer: Text, settings: Entries, about: format.Flat<VersionView> }
data VersionPage is Json { versions: List<VersionView>, next: Text? }

fn version_view(number: Int, version: Version) -> VersionView {
  Version { entries, written_by, written_at, restored_from } = version
  VersionView { version: number, written_by, written_at, deleted: entries is none, restored_from }
}

fn named(rank: Rank, name: Name) -> LayerId {
  if rank is :company { fail error.not_found() }
  LayerId { rank, name }
}

fn list(caller: SignedIn<Text>, request: Request, query: PageQuery) -> LayerPage {
  database.read(request, state => {
    access.actor(state, caller).check_sees_all()
    page = state.layers.all().page(query.from, query.limit, (_, layer) => view(layer))
    LayerPage { layers: page.items, next: page.next }
  })
}

fn show_company(caller: SignedIn<Text>, request: Request, at: AtVersion) -> Response {
  show(caller, request, layers.company(), at)
}

fn show_named(
  caller: SignedIn<Text>,
  request: Request,
  rank: Rank,
  name: Name,
  at: AtVersion,
) -> Response {
  show(caller, request, named(rank, name), at)
}

fn show(caller: SignedIn<Text>, request: Request, id: LayerId, at: AtVersion) -> Response {
  database.read(request, state => {
    access.actor(state, caller).check_sees_all()
    key = layer_key(id)
    number = at.version else return http.json_of(200, view(error.found(state.layers.get(key))))
    version = error.found(versions.find(state, key, number))
    http.json_of(200, WholeVersion {
      layer: id.label(),
      settings: version.entries else Map(),
      about: format.Flat { value: version_view(number, version) },
    })
  })
}

fn list_company_versions(
  caller: SignedIn<Text>,
  request: Request,
  query: PageQuery,
) -> VersionPage {
  list_versions(caller, request, layers.company(), query)
}

fn list_named_versions(
  caller: SignedIn<Text>,
  request: Request,
  rank: Rank,
  name: Name,
  query: PageQuery,
) -> VersionPage {
  list_versions(caller, request, named(rank, name), query)
}

fn list_versions(
  caller: SignedIn<Text>,
  request: Request,
  id: LayerId,
  query: PageQuery,
) -> VersionPage {
  database.read(request, state => {
    access.actor(state, caller).check_sees_all()
    page = versions.page(state, layer_key(id), query, version_view)
    VersionPage { versions: page.items, next: page.next }
  })
}

fn put_company(admin: Staff<Text>, request: Request, base: Base, new: NewLayer) -> Response {
  put(admin, request, layers.company(), base, new)
}

fn put_named(
  admin: Staff<Text>,
  request: Request,
  rank: Rank,
  name: Name,
  base: Base,
  new: NewLayer,
) -> Response {
  put(admin, request, named(rank, name), base, new)
}

fn put(admin: Staff<Text>, request: Request, id: LayerId, base: Base, new: NewLayer) -> Response {
  database.write(request, admin, (state, tx) => {
    version = Version { entries: new.settings, written_by: tx.user_id, written_at: tx.now }
    status: u16 = if state.layers.has(layer_key(id)) { 200 } else { 201 }
    layer = versions.save(edit state, id, version, base.based_on) else panic("it has entries")
    http.json_of(status, view(layer))
  })
}

fn delete_company(admin: Staff<Text>, request: Request, base: Base) -> Response {
  delete(admin, request, layers.company(), base)
}

fn delete_named(
  admin: Staff<Text>,
  request: Request,
  rank: Rank,
  name: Name,
  base: Base,
) -> Response {
  delete(admin, request, named(rank, name), base)
}

fn delete(admin: Staff<Text>, request: Request, id: LayerId, base: Base) -> Response {
  if request.has_body() {
    fail error.bad_request("A deletion takes no body. `based_on` goes in the query.")
  }

  database.write(request, admin, (state, tx) => {
    if not state.layers.has(layer_key(id)) { fail error.not_found() }
    deletion = Version { entries: none, written_by: tx.user_id, written_at: tx.now }
    _ = versions.save(edit state, id, deletion, base.based_on)
    http.empty(204)
  })
}

fn restore_company(admin: Staff<Text>, request: Request, base: Base, given: Restore) -> Response {
  restore(admin, request, layers.company(), base, given)
}

fn restore_named(
  admin: Staff<Text>,
  request: Request,
  rank: Rank,
  name: Name,
  base: Base,
  given: Restore,
) -> Response {
  restore(admin, request, named(rank, name), base, given)
}

fn restore(
  admin: Staff<Text>,
  request: Request,
  id: LayerId,
  base: Base,
  given: Restore,
) -> Response {
  database.write(request, admin, (state, tx) => {
    entries = error.found(versions.find(state, layer_key(id), given.version)).entries
      else fail error.conflict("That version is a deletion.", code: "nothing_to_restore")

    version = Version {
      entries,
      written_by: tx.user_id,
      written_at: tx.now,
      restored_from: given.version,
    }

    layer = versions.save(edit state, id, version, base.based_on) else panic("it has entries")
    http.json_of(200, view(layer))
  })
}

data HostChanges is Json { host: Text, changes: List<Change> }
data PreviewPage is Json { based_on: Int, hosts: List<HostChanges>, next: Text? }

fn preview_company(
  admin: Staff<Text>,
  request: Request,
  query: PageQuery,
  new: NewLayer,
) -> PreviewPage {
  show_preview(admin, request, layers.company(), query, new)
}

fn preview_named(
  admin: Staff<Text>,
  request: Request,
  rank: Rank,
  name: Name,
  query: PageQuery,
  new: NewLayer,
) -> PreviewPage {
  show_preview(admin, request, named(rank, name), query, new)
}

// As for /conflicts, `limit` counts the hosts that are examined, and each item has the layers that
// were merged for it, so that a page ends early if they're large.
fn show_preview(
  admin: Staff<Text>,
  request: Request,
  id: LayerId,
  query: PageQuery,
  new: NewLayer,
) -> PreviewPage {
  now = Clock.now()
  database.read(request, state => {
    based_on = versions.latest(state, layer_key(id))
    draft = Layer {
      id,
      entries: new.settings,
      written_by: admin.id,
      written_at: now,
      version: based_on + 1,
    }

    page = state.hosts.all().page<(HostChanges, List<Layer>)>(
      query.from,
      query.limit,
      (name, host) => {
        if not host.layer_ids(name).has(id) { return (HostChanges { host: name, changes: [] }, []) }
        changes = preview.changes(state, name, host, draft, now)
        (HostChanges { host: name, changes }, state.stack_for(name, host) + [draft])
      },
    )

    hosts = page.items.map(((found, _)) => found).filter(found => not found.changes.is_empty())
    PreviewPage { based_on, hosts, next: page.next }
  })
}
