// Writing layers, and reading and restoring their versions.
import tasks
import server/scenarios { anonymous, kill, start }
import ./helpers {
  admin, auditor, complaint, port_22, port_of, preview, put_layer, refusal, restore, versions_of,
  with_server,
}

with scenarios

// Layers

test "a layer is saved, replaced and deleted, and outlasts a crash" {
  with_server(() => {
    label = each("company", "site/oslo", "role/web", "host/web1.example.com")
    entries =
      `{"a":{"set":true},"b":{"set":-7},"c":{"set":"x"},"d":{"set":["x"]},"e":{"extend":["y"]}}`
    expect put_layer(label, `{"old":{"set":1}}`).status() == 201
    expect put_layer(label, entries).status() == 200

    kill()
    start([])
    saved = admin().get("/layers/{label}")
    expect saved.json_at("settings") == entries and saved.text_at("written_by") == "ada"
    expect admin().get("/layers").text_at("layers.0.layer") == label
    expect admin().delete("/layers/{label}").status() == 204
    expect admin().get("/layers/{label}").status() == 404
    expect admin().delete("/layers/{label}").status() == 404
  })
}

test "a malformed layer is refused" {
  with_server(() => {
    for entries in [
      `{"a":1}`,
      `{"":{"set":1}}`,
      `{"a":{"set":null}}`,
      `{"a":{"set":1.5}}`,
      `{"a":{"set":[1]}}`,
      `{"a":{"extend":"x"}}`,
      `{"a":{"set":["x"],"extend":["y"]}}`,
      `{"a":{"set":1},"a":{"set":2}}`,
    ] {
      expect put_layer("company", entries).status() == 400
      expect preview("company", entries).status() == 400
    }

    for label in ["company/x", "planet/x", "role/Web", "role/-x"] {
      expect put_layer(label, `{}`).status() == 404
      expect preview(label, `{}`).status() == 404
    }

    expect anonymous().put("/layers/company", `{"settings":{}}`).status() == 401
    expect admin().get("/layers").int_at("layers.size") == 0
  })
}

// Versions

test "each write saves a version, which outlasts the layer's deletion and a crash" {
  with_server(() => {
    label = each("company", "site/oslo", "role/versions", "host/web1")
    _ = put_layer("host/web10", `{}`)
    first = put_layer(label, port_22)
    expect first.int_at("version") == 1 and put_layer(label, port_22).int_at("version") == 2
    expect admin().get("/layers/{label}").int_at("version") == 2
    for status in [204, 404] { expect admin().delete("/layers/{label}").status() == status }

    kill()
    start([])
    expect versions_of(label) == "3:ada:deleted 2:ada 1:ada"
    expect admin().get("/layers").int_at("layers.size") == 1
    kept = admin().get("/layers/{label}?version=1")
    for field in ["layer", "settings", "version", "written_by", "written_at"] {
      expect kept.json_at(field) == first.json_at(field)
    }

    expect kept.json_at("deleted") == "false" and not kept.contains("restored_from")
    deletion = admin().get("/layers/{label}?version=3")
    expect deletion.json_at("deleted") == "true" and deletion.json_at("settings") == `{}`

    again = put_layer(label, `{}`)
    expect again.status() == 201 and again.int_at("version") == 4
    expect versions_of(label) == "4:ada 3:ada:deleted 2:ada 1:ada"
  })
}

test "an unknown version gets 404, and a malformed one 400" {
  with_server(() => {
    _ = put_layer("company", port_22)
    for path in [
      "company?version=0",
      "company?version=2",
      "company/x/versions",
      "role/web?version=1",
      "role/web/versions",
    ] {
      expect admin().get("/layers/{path}").status() == 404
    }

    for number in ["", "x", "-1", "1.5"] {
      expect admin().get("/layers/company?version={number}").status() == 400
    }
  })
}

test "a write that isn't based on the latest version changes nothing" {
  with_server(() => {
    label = each("company", "role/web")
    for entries in [`{}`, port_22] { _ = put_layer(label, entries) }
    (method, path, body, status) = each(
      ("PUT", "", `{"settings":{}}`, 200),
      ("DELETE", "", "", 204),
      ("POST", "/restore", `{"version":1}`, 200),
    )

    target = "/layers/{label}{path}?based_on="
    for stale in [0, 1, 3] {
      expect refusal(admin().call(method, "{target}{stale}", body)) == "409 stale_version"
    }

    for malformed in ["", "x", "-1", "2.5"] {
      expect admin().call(method, "{target}{malformed}", body).status() == 400
    }

    expect versions_of(label) == "2:ada 1:ada"
    expect admin().get("/layers/{label}").json_at("settings") == port_22

    // A retry isn't made stale by its own first try.
    retrier = admin().with_header("idempotency-key", "same")
    for _ in 0..2 {
      expect retrier.call(method, "{target}2", body).status() == status
    }

    expect admin().get("/layers/{label}/versions").int_at("versions.size") == 3
  })
}

test "a write whose `based_on` is misspelled or misplaced changes nothing" {
  with_server(() => {
    label = each("company", "role/web")
    _ = put_layer(label, port_22)
    for (query, name) in [
      ("basedon=0", "basedon"),
      ("based-on=0", "based-on"),
      ("based_on=1&x=1", "x"),
    ] {
      expect complaint(put_layer("{label}?{query}", `{}`)) == "400 unknown_name {name}"
    }

    for reply in [admin().delete("/layers/{label}?basedon=0"), restore(label, 1, "?basedon=0")] {
      expect complaint(reply) == "400 unknown_name basedon"
    }

    for body in [`{"based_on":0}`, `{}`, " "] {
      expect admin().call("DELETE", "/layers/{label}", body).status() == 400
    }

    // A name that's taken is never ignored, however it's written.
    expect refusal(put_layer("{label}?based%5Fon=0", `{}`)) == "409 stale_version"
    for query in ["based_on", "based_on=1&based_on=0", "based_on=1;x=1", "=0"] {
      expect put_layer("{label}?{query}", `{}`).status() == 400
    }

    expect versions_of(label) == "1:ada"
    expect put_layer("{label}?based_on=1&", `{}`).status() == 200
  })
}

test "a list refuses a filter that it doesn't have" {
  with_server(() => {
    ida = auditor()
    for (path, name) in [
      ("/differences?setting=zz", "setting"),
      ("/differences?hots=h", "hots"),
      ("/hosts?team=bank", "team"),
    ] {
      expect complaint(ida.get(path)) == "400 unknown_name {name}"
      expect anonymous().get(path).status() == 401
    }

    for method in ["GET", "HEAD"] {
      expect ida.call(method, "/differences?host=h&limit=5&from=", "").status() == 200
    }

    expect anonymous().get("/healthz?probe=1").status() == 200
    for base in ["0", "x"] {
      expect preview("company", `{}`, "?based_on={base}").status() == 200
    }
  })
}

test "a deleted layer can be restored, but a deletion can't" {
  with_server(() => {
    _ = put_layer("role/pci", port_22)
    expect admin().delete("/layers/role/pci?based_on=1").status() == 204
    expect admin().get("/layers/role/pci").status() == 404
    expect refusal(put_layer("role/pci?based_on=0", `{}`)) == "409 stale_version"

    // A request that's wrong in another way is told that, even if it's stale too.
    for query in ["", "?based_on=1", "?based_on=2"] {
      expect admin().delete("/layers/role/pci{query}").status() == 404
      expect put_layer("role/pci{query}", `{"a":1}`).status() == 400
      expect refusal(restore("role/pci", 2, query)) == "409 nothing_to_restore"
      for unknown in [0, 9] { expect restore("role/pci", unknown, query).status() == 404 }
      expect restore("role/web", 1, query).status() == 404
    }

    for body in [`{}`, `{"version":-1}`, `{"version":1.5}`, `{"version":"1"}`, `{"version":null}`] {
      expect admin().post("/layers/role/pci/restore", body).status() == 400
    }

    restored = restore("role/pci", 1)
    expect restored.status() == 200 and restored.int_at("version") == 3
    expect restored.json_at("settings") == port_22 and restored.text_at("written_by") == "bo"
    expect admin().get("/layers/role/pci").body == restored.body
    expect versions_of("role/pci") == "3:bo:from1 2:ada:deleted 1:ada"
  })
}

test "of ten writes at once that are based on one version, one succeeds" {
  set_time_limit(2m)
  with_server(() => {
    statuses = simulate(only: [], () => tasks.map_index(10, at => {
      put_layer("site/bergen?based_on=0", port_of(at)).status()
    }))

    expect statuses.count(status => status == 409) == 9
    winner = statuses.find(201) else panic("one should succeed")
    expect versions_of("site/bergen") == "1:ada"
    expect admin().get("/layers/site/bergen").json_at("settings") == port_of(winner)
  })
}
