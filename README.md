# Layered Settings and Drift

An HTTP service that builds each machine's settings from layers, says where every value came from,
sends agents their corrections, and notices when something keeps undoing one.

## Running it

    stet build
    ADMIN_TOKENS=ada:a-long-random-token-of-your-own tmp/main

`ADMIN_TOKENS` is a comma-separated list of `name:token`. It listens on `HOST` (127.0.0.1) and `PORT`
(8080), and keeps its data in `DATA` (data). Once it's deployed, `HOSTS` lists the names it answers to.

```sh
api() { curl -s -H "Authorization: Bearer $1" -X "$2" "127.0.0.1:8080$3" ${4:+--json "$4"}; echo; }
ADMIN=a-long-random-token-of-your-own

api $ADMIN PUT /layers/company '{"settings": {"ssh.port": {"set": 22}, "dns": {"set": ["10.0.0.1"]}}}'
api $ADMIN PUT /layers/site/oslo '{"settings": {"dns": {"extend": ["10.1.0.1"]}}}'
api $ADMIN PUT /hosts/web1 '{"site": "oslo", "roles": ["web"], "team": "shop"}'
api $ADMIN GET /hosts/web1/settings

AGENT=$(api $ADMIN POST /keys '{"holder": "web1", "grant": {"agent": "web1"}}' | sed 's/.*"key":"\([^"]*\)".*/\1/')
api $AGENT POST /hosts/web1/check-ins '{"actual": {"ssh.port": 22, "dns": ["10.0.0.1"]}}'
api $ADMIN GET /differences
```

The check-in answers:

    {"corrections":[{"id":"…","setting":"dns","value":["10.0.0.1","10.1.0.1"]}],"left_alone":[]}

## How it works

**Layers** rank company, site, role, host, from lowest to highest. A value is a boolean, an integer,
a text or a list of texts. `set` replaces what the lower ranks say, and `extend` adds to their list.
A host's roles rank equally. If they disagree, or a layer extends something that isn't a list, the
setting is in conflict and has no desired value.

**Every write to a layer is a version,** even a deletion, and versions are kept for good. A preview
takes the same body as `PUT`, and lists each host's settings whose merged result would change. Empty
settings preview a deletion. Pass its `based_on` to the write, which then gets 409 `stale_version` if
anyone has written that layer since. A restore writes an earlier version's settings as a new one.

**An agent** reports all its values as `actual`, and applies the corrections that it gets back. In
its next check-in it lists their ids as `applied`. That's how the service tells a correction that
was undone between two check-ins from one that never arrived. A check-in is safe to retry, but
only until the next one. After that, a late copy can count as a reversal.

**A value is contested** once three corrections to it have been undone within 30 days. It gets no
more until an administrator or the host's team owner releases it.

**An exception** covers one setting of one host, from an administrator's approval until it ends.
Its end can be at most 366 days after its request.

**A request for a role** gives `role` in place of `host`. It makes an ordinary pending exception for
each host that has the role at that moment, or none if it's refused. An owner's covers only their
team's hosts. Each exception is then approved or canceled on its own.

```sh
api $ADMIN POST /exceptions '{"role": "web", "setting": "dns", "reason": "a migration", "until": "2027-06-01T00:00:00Z"}'
```

It answers 201, with all of the hosts in order of name:

    {"exceptions":[{"id":"…","host":"web1"}]}

It gets 404 if there are no such hosts, 409 `too_many_hosts` if there are over 5,000, and 409
`too_many_open` if one has 2,000 open exceptions. Each exception is one of the caller's 5,000 a day,
and it gets 429 if they don't all fit. Send an `idempotency-key` to make it safe to retry.

**A difference** lasts from the first check-in that shows it to the first that doesn't. Its `first`
and `last` sightings have `sources`, the versions of the layers that supplied the desired value.

**A retired host's layer stays,** since a rebuilt machine needs it. Administrators should delete
`/layers/host/NAME` before they give the name to another team, which would get and see its values.

| Route | Who | Body or query |
|-|-|-|
| `PUT`, `DELETE /layers/company`, `/layers/{site,role,host}/NAME` | admin | `{settings}`, `?based_on=` |
| `GET LAYER`, which is any of those | admin, auditor | `?version=` |
| `GET /layers`, `LAYER/versions` | admin, auditor | |
| `POST LAYER/preview` | admin | `{settings}` |
| `POST LAYER/restore` | admin | `{version}`, `?based_on=` |
| `PUT`, `DELETE /hosts/NAME` | admin | `{site, roles, team}` |
| `GET /hosts`, `/hosts/NAME`, `/hosts/NAME/settings`, `/conflicts` | admin, auditor, owner | |
| `POST /hosts/NAME/check-ins` | that host's agent | `{actual, applied}` |
| `POST /exceptions` | admin, owner | `{host, setting, reason, until}`, with an RFC 3339 time, or `role` in place of `host` |
| `POST /exceptions/ID/approve` | admin | |
| `POST /exceptions/ID/cancel` (deny, withdraw or end early) | admin, owner | |
| `GET /exceptions`, `/exceptions/ID` | admin, auditor, owner | `?host=`, `?status=` pending, in_force, expired or canceled |
| `GET /contests`, `/contests/released` | admin, auditor, owner | `?host=` |
| `POST /contests/release` | admin, owner | `{host, setting, note}` |
| `GET /differences`, `/differences/ended` | admin, auditor, owner | `?host=` |
| `GET`, `POST /keys`, `DELETE /keys/ID` | admin | `{holder, grant}`, where the grant is `"auditor"`, `{"owner": TEAM}` or `{"agent": HOST}` |
| `GET /healthz` | anyone | |

An owner reaches only their team's hosts, and has to give `?host=` where a list takes it. Lists take
`?limit=` (up to 200) and `?from=`, which is the previous page's `next`. Go on until there's no
`next`, since a page of `/conflicts` or a preview examines up to `limit` hosts and may find nothing.
Any other query name gets 400 `unknown_name`, with that name as `field`, and changes nothing. But a
preview ignores `?based_on=`, and `/healthz` its whole query.

## Limits and disk space

**A host may begin 20,000 differences at once,** and that allowance refills evenly, at 20,000 a day.
A difference that goes on or ends costs nothing. A report that would begin more than are left gets
429 `too_many_differences`, with a `retry-after` that says when it would fit, and saves nothing.
All of a host's keys share its allowance. A new host's is full, and a restart refills them all.

**A host may have 20,000 releases at once,** whoever makes them. That's a separate allowance, which
refills in the same way. Past it, a release gets 429 `too_many_releases` with a `retry-after`.

**So one host can add at most about 820 MB of history a day,** or 1.6 GB on a day that it begins
with full allowances. That's with the largest names and values, at 16 KB for a release and 25 KB for
a difference, of which 7 KB is 13 sources in each sighting. The history is on disk, and is kept for
good. A release that has an `idempotency-key` takes as much again for a day.

**A setting that has left the layers costs a check-in nothing,** after the first that finds it gone.
Its reversals take up to 13 KB of disk, until its contest is released or its host is retired. An
open contest also takes about 1 KB of memory. Exceptions are all kept in memory, at up to 4 KB each.

**Keep 5 GB of disk spare for each agent's burst, or 20 GB if layers have very long names,** since
every check-in rewrites the host's open differences. 290 reports of 4 MB took 4.7 GB without
sources, which came back within a minute. Each source adds about 20 bytes and its layer's name to
every rewrite. With nearly the most sources that a host can have, and names of 253 letters, 290
reports took 18 GB.

**Each version of a layer takes about the size of its settings,** so up to about 130 KB, even if
nothing differs. Nothing limits their number. They're on disk, and a check-in reads none of them.

**One retirement can close 128 MiB of contests.** Each counts as 1 KiB, plus its host's and
setting's names, the texts in its reversals and 8 bytes for each item of a list. That's about 10,000
contests with the longest texts, 4,000 with the longest lists, or 130,000 with numbers. Past that,
whenever they were saved, it gets 409 `too_many_contests` and changes nothing, so release some
first. The largest retirements hold up other writes for up to 15 seconds, and need memory for a copy
of the contests. A retirement also deletes former settings' reversals, at a second for 7,000 with
the longest lists or 80,000 with numbers, and it fails if it takes over 25 seconds.

**The first start on an earlier build's data** moves its released contests and reversals to the
disk, which took 7 seconds for 16,000 large ones. That build can't open the data again, so back it
up first.

## What's proved, and what's only tested

The numbers are those of the rules in NOTES.md. The proofs cover every input, but not a call that
crashes or runs out of time or memory. They assume that the store gives back what was saved.

**Proved of the merge** (rules 1 and 2):
- A host's settings are merged from all of the saved layers that apply to it, and from no others.
- A merged value's sources are just the entries that no higher rank replaces, and they account for
  the whole value, including every item of a list.
- There's a conflict exactly when equal ranks disagree, or when a layer extends something that isn't
  a list and no higher rank replaces that value.
- A host's explanation has each setting that its layers mention, and its list of conflicts has just
  those in conflict. Each shows the merged value or the reason for the conflict, and whether it's
  excepted or contested. Its trace has just the layers that mention it, with each one's entry,
  version, author and effect.
- Merging just a value's sources gives that value again (12).

**Proved of writing a layer** (10): it's refused exactly when it's based on a version that isn't the
latest, and then it changes nothing. Otherwise it adds the next version, keeps the earlier ones,
leaves the layer with that number and those settings, and changes no other layer.

**Proved of a preview, for one host** (11): it lists just the settings whose merged result differs
once the draft takes the saved layer's place, with both results and the right `left_alone`. The
compiler checks that its route saves nothing.

**Proved of a check-in,** from the saved rows and the report to the answer and what's saved:
- It's refused exactly when it would begin more differences than its host has left, and then it
  changes nothing. Otherwise it uses just that many, and no other host's (8, 9). The rest of this
  list is about one that's accepted.
- Between restarts, a host begins at most 20,000 differences, and 20,000 more a day, however its
  reports are spaced (8). The same goes for its releases.
- A setting gets a correction exactly when it has a desired value that the host lacks, has no
  exception in force, and isn't contested. The correction asks for the merged value (1, 2, 3, 5).
- `left_alone` has just the settings that are in conflict, or that differ and are excepted or
  contested, each with its reason (2 to 5).
- An exception is in force exactly when it's approved, isn't canceled, hasn't reached its end, and
  was requested since its host was registered (3).
- A correction counts as undone when the value is wrong again, after the host reported having it or
  its agent listed it as `applied`. Each time, a reversal is saved, and it counts for 30 days. The
  third begins a contest, nothing else does, and no report ends one (4).
- So a value that's undone in that way three times in 30 days is contested. A correction that's
  never seen on the host or listed as `applied` is sent again for good, even if something keeps
  undoing it between check-ins. Both are proved of a series of reports about one setting, with no
  other change between them (4, 5).
- Afterward, a setting has an open difference exactly when it differs, and that says whether a
  check-in has left it alone as excepted or contested. Its `seconds` run from its first sighting to
  its end, or to now while it's open, and never stop short of its last sighting (6).
- That difference's last sighting names just the layers that supplied the desired value, each at the
  version that was merged. So does the first sighting of one that it begins (12).

**Proved of a request for a role** (7, 13): if it's refused, it changes nothing. Otherwise it lists,
once each, just the hosts that have the role and that the caller looks after. Each gets a new
exception with the given terms, neither approved nor canceled, and no other is added or changed.

**Proved of a release** (8, 9): it's refused for the allowance exactly when the setting is contested
and its host has none left. That changes nothing, and nor does a setting that isn't contested.
Otherwise it uses just one of that host's releases, and nothing of any other allowance.

**Proved of a retirement:** if it's refused, it changes nothing (9). Otherwise it leaves none of the
host's agent keys, open contests, remembered corrections and reversals, open differences or used
allowances. Its exceptions are never again pending or in force, even for a new host with its name.

**Proved of every route,** and also checked on every change to the store:
- Only administrators change layers, hosts and keys, or approve exceptions (7). Changing a host's
  site, roles or team doesn't count as registering a new host.
- Only a host's own agent checks in for it or uses its allowance of differences, and no other agent
  changes its reversals or differences. Only an administrator or its team's owner changes its
  exceptions, ends its contests or uses its releases (7, 8).
- A version is never changed or removed. A layer only changes by gaining one, and the one that it
  had can still be read. A new version has the next number, its writer's name and the change's time,
  and matches the layer as it now stands (10). A layer is never saved under another's name.
- A new exception ends within 366 days of the change that saves it. Its terms never change, and no
  correction is saved while it's in force (3).
- A contest keeps its date and its reversals. When it ends, it leaves a record that has them. No
  such record is made otherwise, or is ever changed or removed (4, 9). A change that makes one uses
  one of the host's releases, unless it retires the host (8).
- A difference begins at the time of the change that opens it. Its beginning never moves, its last
  sighting never moves back, and it never forgets that it was excepted or contested. It only ends by
  going into the history as it was, with the time of that change, or of its last sighting if the
  clock has gone back. The history gains nothing else, and is never changed (6).

**Where the proofs stop.** They begin once the caller is known and the request is parsed, and end
before the reply is written. Those of every route say what can't be saved, and not that a request
succeeds. The others are about the functions that the routes call, and take the host, the report,
the draft and the time as given.

**Only tested:**
- Signing in, the JSON, paging, the limits, and that each route calls those functions with the right
  values and accepts a valid request.
- That the ranks go company, site, role, host. The proofs take that order from the code.
- That each new correction gets a new id, which keeps a retried report from counting as a second
  reversal.
- That each route refuses just the query names that it doesn't take (14).
- That releases and former settings don't fill the memory or slow a check-in (15). The compiler
  checks that the records of contests and differences, and versions, are on disk.
- That `retry-after` is when a refused report or release would fit, and that a repeated release uses
  none. The figures for disk space, memory and time aren't tested. They were worked out from the
  limits, and checked by hand.
- The order of a list's items and of a trace, how layers are labeled, the values that are kept in a
  sighting or a reversal, the reason that's saved for a difference's end, and whose name is on a
  record.
- That a preview's pages cover every host, in order, and agree with a real write or deletion. That a
  restore writes the version that was asked for, and that a difference's sources can be read back.
  Opening an earlier build's data, and a check-in's speed with 40,000 versions, were checked by hand.
- When a request for an exception is refused and with what, which exceptions count toward a host's
  2,000, the order of a role's hosts, how much of the caller's 5,000 a request uses, and what a
  repeat gets. That a kill leaves all of a role's exceptions or none rests on its being one change
  to the store.
- That an approval forgets the last correction, and that a release starts the count again.
- That retiring a host marks its open exceptions as canceled, and leaves other hosts alone.
- That a record made before a host was registered is told apart from one made since. The proofs
  compare their ids, and rely on the store's ids only going up.
- That a retirement is refused just when its contests are over the limit, and otherwise fits in one
  change. That lists stay quick.
- Who may read what. The checks for one host and for its records are proved, but not that each route
  makes them. Two tests run the server with and without another team's host, in use or retired, and
  compare all that an outsider is sent.

The tests include a plain model of two hosts with two settings, which move, change roles and retire.
It's compared on answers, traces, previews, conflicts, differences, their sources and contests. There
are also simultaneous requests, crashes and disk faults, and the largest inputs on the built server.
The gate doesn't run the scripts in slow/, which try the largest retirements, 120,000 releases, and
large contests on former settings.
