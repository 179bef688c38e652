// These tests run the real server on a simulated network, disk and clock.
import server/scenarios { Reply, TestClient, anonymous, as_user, kill, start }

with scenarios

const admin_token = "the-token-of-ada-for-tests"

fn with_server(scene: fn()) {
  scenarios.run(main, settings: ["ADMIN_TOKENS=ada:{admin_token}"], scene)
}

fn admin() -> TestClient {
  as_user("ada").with_header("authorization", "Bearer {admin_token}")
}

fn put_layer(label: Str, entries: Str) -> Reply {
  admin().put("/layers/{label}", "\{\"settings\":{entries}}")
}

// Layers

test "a layer is saved, replaced and deleted, and outlasts a crash" {
  with_server(() => {
    label = each("company", "site/oslo", "role/web", "host/web1.example.com")
    entries =
      `{"a":{"set":true},"b":{"set":-7},"c":{"set":"x"},"d":{"set":["x"]},"e":{"extend":["y"]}}`
    expect put_layer(label, `{"old":{"set":1}}`).status() == 201
    expect put_layer(label, entries).status() == 200

    kill()
    start([])
    saved = admin().get("/layers/{label}")
    expect saved.json_at("settings") == entries and saved.text_at("written_by") == "ada"
    expect admin().get("/layers").text_at("layers.0.layer") == label
    expect admin().delete("/layers/{label}").status() == 204
    expect admin().get("/layers/{label}").status() == 404
    expect admin().delete("/layers/{label}").status() == 404
  })
}

test "a malformed layer is refused" {
  with_server(() => {
    for entries in [
      `{"a":1}`,
      `{"":{"set":1}}`,
      `{"a":{"set":null}}`,
      `{"a":{"set":1.5}}`,
      `{"a":{"set":[1]}}`,
      `{"a":{"extend":"x"}}`,
      `{"a":{"set":["x"],"extend":["y"]}}`,
      `{"a":{"set":1},"a":{"set":2}}`,
    ] {
      expect put_layer("company", entries).status() == 400
    }

    for label in ["company/x", "planet/x", "role/Web", "role/-x"] {
      expect put_layer(label, `{}`).status() == 404
    }

    expect anonymous().put("/layers/company", `{"settings":{}}`).status() == 401
    expect admin().get("/layers").int_at("layers.size") == 0
  })
}
