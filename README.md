# Layered Settings and Drift

An HTTP service that builds each machine's settings from layers, says where every value came from,
sends agents their corrections, and notices when something keeps undoing one.

## Running it

    stet build
    ADMIN_TOKENS=ada:a-long-random-token-of-your-own tmp/main

`ADMIN_TOKENS` is a comma-separated list of `name:token`. It listens on `HOST` (127.0.0.1) and `PORT`
(8080), and keeps its data in `DATA` (data). Once it's deployed, `HOSTS` lists the names it answers to.

```sh
api() { curl -s -H "Authorization: Bearer $1" -X "$2" "127.0.0.1:8080$3" ${4:+--json "$4"}; echo; }
ADMIN=a-long-random-token-of-your-own

api $ADMIN PUT /layers/company '{"settings": {"ssh.port": {"set": 22}, "dns": {"set": ["10.0.0.1"]}}}'
api $ADMIN PUT /layers/site/oslo '{"settings": {"dns": {"extend": ["10.1.0.1"]}}}'
api $ADMIN PUT /hosts/web1 '{"site": "oslo", "roles": ["web"], "team": "shop"}'
api $ADMIN GET /hosts/web1/settings

AGENT=$(api $ADMIN POST /keys '{"holder": "web1", "grant": {"agent": "web1"}}' | sed 's/.*"key":"\([^"]*\)".*/\1/')
api $AGENT POST /hosts/web1/check-ins '{"actual": {"ssh.port": 22, "dns": ["10.0.0.1"]}}'
api $ADMIN GET /differences
```

The check-in answers:

    {"corrections":[{"id":"…","setting":"dns","value":["10.0.0.1","10.1.0.1"]}],"left_alone":[]}

## How it works

**Layers** rank company, site, role, host, from lowest to highest. A value is a boolean, an integer,
a text or a list of texts. `set` replaces what the lower ranks say, and `extend` adds to their list.
A host's roles rank equally. If they disagree, or a layer extends something that isn't a list, the
setting is in conflict and has no desired value.

**An agent** reports all its values as `actual`, and applies the corrections that it gets back. In
its next check-in it lists their ids as `applied`. That's how the service tells a correction that
was undone between two check-ins from one that never arrived. A check-in is safe to retry.

**A value is contested** once three corrections to it have been undone within 30 days. It gets no
more until an administrator or the host's team owner releases it.

**An exception** covers one setting of one host, from an administrator's approval until it ends.

**A difference** lasts from the first check-in that shows it to the first that doesn't.

| Route | Who | Body or query |
|-|-|-|
| `PUT`, `DELETE /layers/company`, `/layers/{site,role,host}/NAME` | admin | `{settings}` |
| `GET` those, and `GET /layers` | admin, auditor | |
| `PUT`, `DELETE /hosts/NAME` | admin | `{site, roles, team}` |
| `GET /hosts`, `/hosts/NAME`, `/hosts/NAME/settings`, `/conflicts` | admin, auditor, owner | |
| `POST /hosts/NAME/check-ins` | that host's agent | `{actual, applied}` |
| `POST /exceptions` | admin, owner | `{host, setting, reason, until}`, with an RFC 3339 time |
| `POST /exceptions/ID/approve` | admin | |
| `POST /exceptions/ID/cancel` (deny, withdraw or end early) | admin, owner | |
| `GET /exceptions`, `/exceptions/ID` | admin, auditor, owner | `?host=`, `?status=` pending, in_force, expired or canceled |
| `GET /contests`, `/contests/released` | admin, auditor, owner | `?host=` |
| `POST /contests/release` | admin, owner | `{host, setting, note}` |
| `GET /differences`, `/differences/ended` | admin, auditor, owner | `?host=` |
| `GET`, `POST /keys`, `DELETE /keys/ID` | admin | `{holder, grant}`, where the grant is `"auditor"`, `{"owner": TEAM}` or `{"agent": HOST}` |
| `GET /healthz` | anyone | |

An owner reaches only their team's hosts, and has to give `?host=` where a list takes it. Lists take
`?limit=` (up to 200) and `?from=`, which is the previous page's `next`. Go on until there's no
`next`, since a page of `/conflicts` examines `limit` hosts and may find nothing.

## What's proved, and what's only tested

**Proved,** for every input, taking the store's word for its rows:
- No correction in a check-in's answer is for a setting that has an exception in force, is
  contested, already has that value, or on which two of the host's equally ranked layers disagree.
  Each asks for exactly the merged value.
- A merged value's sources are just the entries that no higher rank replaces, and they account for
  the whole value, including every item of a list. There's a conflict exactly when equal ranks
  disagree or something that isn't a list is extended.
- An exception is in force only if it's approved, isn't canceled and hasn't reached its end.
- Given what's remembered about a setting, a contest begins exactly when a correction is undone with
  two other reversals on record from the last 30 days, and no report ends one. Any other wrong value
  that has no exception gets the verdict "correct it".
- A report opens or continues a setting's difference exactly when its value isn't the desired one,
  and doesn't move that difference's beginning.

**Checked on every change to the store:** only administrators change layers, hosts and keys, or
approve exceptions. Only its agent checks in for a host, and only an administrator or its owner
changes its exceptions or ends its contests. An exception's terms, a past contest and a past
difference never change, and an open difference can't be dropped.

**Only tested:** fetching a host's layers, the order of a list's items, that a check-in goes through
every setting, what's remembered from one check-in to the next, the lengths of differences, the
traces and conflicts as they're shown, the JSON, and who may read what. The tests include a plain
model, simultaneous requests, crashes and disk faults, and the largest inputs on the built server.
