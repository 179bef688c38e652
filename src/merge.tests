import json
import ./layers { Rank }

// Reads lines such as `role/web {"set":1}`.
fn said(lines: [Str]) -> List<Contribution> {
  lines.map(line => {
    (label, entry) = line.cut(' ')
    (rank, name) = label.cut('/')
    Contribution {
      layer: LayerId { rank: Rank.from_name(rank) else panic("no such rank"), name: name else "" },
      version: 1,
      entry: json.decode<Entry>(entry else ""),
    }
  })
}

fn labels(contributions: [Contribution]) -> Text {
  contributions.map(one => one.layer.label()).join(", ")
}

fn merged(lines: [Str]) -> Text {
  match resolve(said(lines)) {
    :unmanaged => "unmanaged"
    :conflict(conflict) => "{conflict.reason.name}: {labels(conflict.sides)}"
    :desired(desired) => "{json.encode(desired.value)} from {labels(desired.sources)}"
  }
}

test "the highest rank that sets a value wins" {
  lines = [
    `company {"set":1}`,
    `site/oslo {"set":2}`,
    `role/web {"set":"x"}`,
    `host/a {"set":true}`,
  ]
  expect merged(lines[..0]) == "unmanaged"
  expect merged(lines[..1]) == "1 from company"
  expect merged(lines[..2]) == "2 from site/oslo"
  expect merged(lines[..3]) == `"x" from role/web`
  expect merged(lines) == "true from host/a"
}

test "a list is extended in order, with no item added twice" {
  expect merged([
    `company {"set":["b","a","b"]}`,
    `role/db {"extend":["c","a"]}`,
    `role/web {"extend":["d","c","d"]}`,
  ]) == `["b","a","b","c","d"] from company, role/db, role/web`

  expect merged([`site/oslo {"extend":["a"]}`]) == `["a"] from site/oslo`
  expect merged([`site/oslo {"extend":[]}`]) == `[] from site/oslo`
}

test "replacing a list drops what's below, and can be extended from above" {
  expect merged([
    `company {"set":["a"]}`,
    `site/oslo {"extend":["b"]}`,
    `role/web {"set":[]}`,
    `host/a {"extend":["c"]}`,
  ]) == `["c"] from role/web, host/a`
}

test "equal ranks that agree both supply the value" {
  expect merged([`role/db {"set":1}`, `role/web {"set":1}`]) == "1 from role/db, role/web"
}

test "equal ranks that disagree conflict, even under a higher layer" {
  (db, web) = each(
    (`{"set":1}`, `{"set":2}`),
    (`{"set":1}`, `{"set":"1"}`),
    (`{"set":["a","b"]}`, `{"set":["b","a"]}`),
    (`{"set":["a"]}`, `{"extend":["a"]}`),
  )

  (one, other) = ("role/db {db}", "role/web {web}")
  expect merged([one, other]) == "equal_ranks_disagree: role/db, role/web"
  expect merged([`company {"set":0}`, one, other, `host/a {"set":3}`])
    == "equal_ranks_disagree: role/db, role/web"
}

test "only a list can be extended" {
  lines = [`company {"set":1}`, `site/oslo {"extend":["a"]}`, `host/a {"set":2}`]
  expect merged(lines[..2]) == "extends_a_non_list: company, site/oslo"
  expect merged(lines) == "2 from host/a"
}
