// Issuing and revoking the keys of auditors, team owners and agents.
import codec
import error
import json { Json }
import server/auth
import server/http { Request, Response, Staff }
import server/verbs { Verbs }
import ./access { Grant, Key }
import ./layers { Name }
import ./paging { PageQuery }
import ./state { database }

pub fn add_routes(edit router: http.Router<Text>) {
  router.read("GET /keys", list)
  router.write("POST /keys", issue)
  router.write("DELETE /keys/:id", revoke)
}

data NewKey is Json { holder: Name, grant: Grant }
data KeyView is Json { id: Text, holder: Text, grant: Grant, issued_by: Text, issued_at: Moment }
data KeyPage is Json { keys: List<KeyView>, next: Text? }

fn view(id: Str, key: Key) -> KeyView {
  KeyView {
    id,
    holder: key.holder,
    grant: key.grant,
    issued_by: key.issued_by,
    issued_at: key.issued_at,
  }
}

fn list(_: Staff<Text>, request: Request, query: PageQuery) -> KeyPage {
  database.read(request, state => {
    page = state.keys.all().page(query.from, query.limit, (id, key) => view(id, key))
    KeyPage { keys: page.items, next: page.next }
  })
}

fn issue(admin: Staff<Text>, request: Request, new: NewKey) -> Response {
  token = auth.new_token()
  database.write(request, admin, (state, tx) => {
    if new.grant is :agent(host) and not state.hosts.has(host) {
      fail error.conflict("Register the host first.", code: "unknown_host")
    }

    id = tx.new_id()
    key = Key {
      holder: new.holder,
      grant: new.grant,
      hash: codec.hex(token.hash),
      issued_by: tx.user_id,
      issued_at: tx.now,
    }

    state.keys.insert(id, key)
    http.json_of(201, view(id, key)).with_token("key", token)
  })
}

fn revoke(admin: Staff<Text>, request: Request, id: Str) -> Response {
  database.write(request, admin, (state, _) => {
    if not state.keys.has(id) { fail error.not_found() }
    state.keys.remove(id)
    http.empty(204)
  })
}
