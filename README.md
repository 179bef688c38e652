# Layered Settings and Drift

This HTTP service keeps a fleet of machines set up as they should be. You write settings in layers,
for the whole company, for a site, for a role and for a single host. The service merges those into
the values that each host should have, and can say where every value came from. Each host reports
its actual values, and gets back corrections for those that have drifted. If something keeps undoing
a correction, the service stops sending it and leaves the setting for a person to investigate.

It has four kinds of caller:
- An **administrator** writes the layers, registers hosts, approves exceptions and issues keys to
  the other three.
- An **agent** is your program on a host. It reports that host's values, and applies its corrections.
- A team's **owner** looks after that team's hosts, and can ask for a setting to be left alone.
- An **auditor** can read everything but the keys, including how long each difference lasted.

## Running it

Build the server, and start it with an administrator's name and token:

```sh
stet build
ADMIN_TOKENS=ada:a-long-random-token-of-your-own tmp/main
```

Separate several administrators with commas. The server listens on `HOST` (127.0.0.1) and `PORT`
(8080), and keeps its data in the folder `DATA` (data). When you deploy it, set `HOSTS` to the names
that it answers to.

**Back up the data before you upgrade.** A new build may convert it as it starts, and the earlier
build then can't open it again.

In another terminal, with bash and curl, write two layers, register a host and see its settings:

```sh
api() { curl -s -H "Authorization: Bearer $1" -X "$2" "127.0.0.1:8080$3" ${4:+--json "$4"}; echo; }
ADMIN=a-long-random-token-of-your-own

api $ADMIN PUT /layers/company '{"settings": {"ssh.port": {"set": 22}, "dns": {"set": ["10.0.0.1"]}}}'
api $ADMIN PUT /layers/site/oslo '{"settings": {"dns": {"extend": ["10.1.0.1"]}}}'
api $ADMIN PUT /hosts/web1 '{"site": "oslo", "roles": ["web"], "team": "shop"}'
api $ADMIN GET /hosts/web1/settings
```

Then issue a key for the host's agent, and check in with it:

```sh
AGENT=$(api $ADMIN POST /keys '{"holder": "web1", "grant": {"agent": "web1"}}' | sed 's/.*"key":"\([^"]*\)".*/\1/')
api $AGENT POST /hosts/web1/check-ins '{"actual": {"ssh.port": 22, "dns": ["10.0.0.1"]}}'
```

The host lacks its site's DNS server, so the answer has one correction:

    {"corrections":[{"id":"…","setting":"dns","value":["10.0.0.1","10.1.0.1"]}],"left_alone":[]}

Finally, see the difference on record, and request a week's exception for every host with the role:

```sh
api $ADMIN GET /differences
UNTIL=$(date -u -d '+7 days' +%FT%TZ 2>/dev/null || date -u -v+7d +%FT%TZ)
api $ADMIN POST /exceptions '{"role": "web", "setting": "dns", "reason": "a migration", "until": "'$UNTIL'"}'
```

That answers 201, and lists the new exceptions in order of their hosts' names:

    {"exceptions":[{"id":"…","host":"web1"}]}

## How it works

**Layers** rank company, site, role and host, from lowest to highest. A value is a boolean, an
integer, a text or a list of texts. `set` replaces what the lower ranks say, and `extend` adds to
their list. A host's roles rank equally. If they disagree, or a layer extends something that isn't a
list, the setting is in conflict and is left alone.

**Every write to a layer is a version,** even a deletion or one that changes nothing, and versions
are kept for good. A restore writes an earlier version's settings as a new one. A preview takes the
same body as `PUT`, and lists each host's settings whose merged result would change. Empty settings
preview a deletion. Pass the preview's `based_on` to the write, which then gets 409 `stale_version`
if anyone has written that layer since.

**An agent** reports all its values as `actual`. In its next check-in it lists the ids of the
corrections that it made as `applied`, so that the service can tell one that was undone from one
that never arrived. A check-in is safe to retry until the next one. After that, a late copy can
count as an undone correction, which is called a reversal.

**A setting is contested** after three reversals within 30 days. It gets no more corrections until
an administrator or the host's owner releases it.

**An exception** stops corrections to one setting of one host, from an administrator's approval
until it ends. A request for a role makes one for each host that has the role at that moment, and
each is then approved or canceled on its own. An owner's request covers only their team's hosts.
Send an `idempotency-key` header to make a request safe to retry.

**A difference** lasts from the first check-in that shows it to the first that doesn't. Its `first`
and `last` sightings have `sources`, the versions of the layers that supplied the desired value.

**Deleting a host retires it.** Its layer stays, since a rebuilt machine needs it. So delete
`/layers/host/NAME` before you give the name to another team, which would get and see its values.

## Routes

`LAYER` stands for `/layers/company`, `/layers/site/NAME`, `/layers/role/NAME` or `/layers/host/NAME`.

| Route | Who | Body or query |
|-|-|-|
| `PUT LAYER` | administrator | `{settings}`, `?based_on=` |
| `DELETE LAYER` | administrator | `?based_on=` |
| `GET LAYER` | administrator, auditor | `?version=` |
| `GET /layers`, `LAYER/versions` | administrator, auditor | |
| `POST LAYER/preview` | administrator | `{settings}` |
| `POST LAYER/restore` | administrator | `{version}`, `?based_on=` |
| `PUT`, `DELETE /hosts/NAME` | administrator | `{site, roles, team}` for `PUT` |
| `GET /hosts`, `/hosts/NAME`, `/hosts/NAME/settings`, `/conflicts` | administrator, auditor, owner | |
| `POST /hosts/NAME/check-ins` | that host's agent | `{actual, applied}` |
| `POST /exceptions` | administrator, owner | `{host, setting, reason, until}`, with an RFC 3339 time, or `role` in place of `host` |
| `POST /exceptions/ID/approve` | administrator | |
| `POST /exceptions/ID/cancel` (deny, withdraw or end early) | administrator, owner | |
| `GET /exceptions` | administrator, auditor, owner | `?host=`, `?status=` pending, in_force, expired or canceled |
| `GET /exceptions/ID` | administrator, auditor, owner | |
| `GET /contests`, `/contests/released` | administrator, auditor, owner | `?host=` |
| `POST /contests/release` | administrator, owner | `{host, setting, note}` |
| `GET /differences`, `/differences/ended` | administrator, auditor, owner | `?host=` |
| `GET`, `POST /keys`, `DELETE /keys/ID` | administrator | `{holder, grant}` for `POST`, where the grant is `"auditor"`, `{"owner": TEAM}` or `{"agent": HOST}` |
| `GET /healthz` | anyone | |

An owner reaches only their team's hosts, and has to give `?host=` where a list takes it. Lists take
`?limit=` (up to 200) and `?from=`, which is the previous page's `next`. Go on until there's no
`next`, since a page of `/conflicts` or of a preview examines up to `limit` hosts and may find
nothing. Any other query name gets 400 `unknown_name`, with that name as `field`. But a preview
ignores `?based_on=`, and `/healthz` ignores its whole query.

## Limits

| What | Limit | Past it |
|-|-|-|
| A layer | 1,000 settings, and 128 KiB | 400 and 413 |
| A host's roles | 10 | 400 |
| A report | 8 MiB, and 768 MiB of memory to handle it | 413 |
| An agent's check-ins | 1,200 an hour, in bursts of 300 | 429 |
| The differences that a host begins | 20,000 at once, and 20,000 more a day | 429 `too_many_differences` |
| A host's releases, whoever makes them | 20,000 at once, and 20,000 more a day | 429 `too_many_releases` |
| An exception's end | 366 days of 24 hours after its request | 400 `too_long` |
| The exceptions that a caller requests | 5,000 at once, and 5,000 more a day | 429 |
| The hosts in a request for a role | 5,000 | 409 `too_many_hosts` |
| A host's pending or in-force exceptions | 2,000 | 409 `too_many_open` |
| The contests that one retirement closes | 128 MiB | 409 `too_many_contests`, so release some first |

The daily allowances refill evenly, and a restart fills them. A 429 has a `retry-after` that says
when the request would fit. All of a host's keys share its allowances, a new host's are full, and a
difference that goes on or ends costs nothing.

At a retirement, each contest counts as 1 KiB, plus its host's and setting's names, the texts in its
reversals and 8 bytes for each item of a list. So the limit is about 130,000 contests over numbers,
or 4,000 over the longest lists.

## Sizing a server

These figures are for the largest names and values, so most fleets need far less.

- **History** is kept on disk for good. One host can add about 820 MB a day, or 1.6 GB on a day that
  it begins with full allowances. That's 25 KB for a difference and 16 KB for a release. A release
  that has an `idempotency-key` takes as much again for a day.
- **Spare disk** should be 5 GB for each agent's burst of check-ins, or 20 GB if layers have very
  long names, since every check-in rewrites the host's open differences. That space soon comes back.
- **Each version of a layer** takes up to 130 KB of disk, and nothing limits their number.
- **A setting's reversals** take up to 13 KB of disk, until its contest is released or its host is
  retired. They stay if it leaves the layers, but it then no longer slows a check-in.
- **Memory** holds every exception for good, at up to 4 KB each, and each open contest, at about 1 KB.
- **A retirement** needs memory for a copy of its contests, and can hold up other writes for 15
  seconds. It fails if it takes over 25. Deleting the reversals of settings that have left the
  layers adds a second for every 7,000 with the longest lists, or every 80,000 with numbers.

## What's proved, and what's only tested

`stet prove` proves the following for every input. The numbers are those of the rules in NOTES.md.

- **Merging (1, 2, 12).** A host's values are merged from just the saved layers that apply to it.
  Each value's sources account for all of it, and merging just those gives it again. There's a
  conflict exactly when equal ranks disagree, or a layer extends a non-list that no higher rank
  replaces. A host's explanation and its list of conflicts show those results, with a true trace.
- **Layers (10, 11).** A write is refused as stale exactly when its `based_on` is a version other
  than the latest. Otherwise it adds the next version, and keeps the others. For one host, a preview
  lists just the settings whose merged result would change.
- **Corrections (1 to 5).** In an accepted check-in, a setting is corrected exactly when the host lacks
  its desired value, and it's neither excepted nor contested. The correction asks for the merged
  value, and the answer says what was left alone and why.
- **Contests (4, 9).** The third reversal in 30 days begins a contest, and no report ends one. A
  correction that's never seen on the host or listed as `applied` is sent again, and never counts.
  A contest keeps its evidence, and leaves a record that's never changed.
- **Differences (6, 12).** After an accepted check-in, a setting has an open difference exactly when
  it differs, and that names the versions which supplied the desired value. Its beginning never
  moves and it never gets shorter. It ends only by going into the history, which is never changed.
- **Allowances (8, 9).** A report or a release is refused for its host's allowance exactly when it
  doesn't fit, and then changes nothing. Otherwise it uses just its share, and no other host's.
  Between restarts, a host gets at most 20,000 of each, and 20,000 more a day.
- **Exceptions (3, 13).** A refused request changes nothing. An accepted one adds a pending exception
  for just the named host, or the role's hosts, that the caller looks after. A new exception ends
  within 366 days, its terms never change, and no correction is saved while it's in force.
- **Retirement (9).** A refused one changes nothing. Otherwise it leaves the host no agent's key,
  reversal, open contest or open difference, and its exceptions are never in force again.
- **Who may write (7).** On every route, only administrators change layers, hosts and keys, or approve
  exceptions. Only a host's own agent checks in for it, and only an administrator or its owner
  changes its exceptions or ends its contests. This is also checked on every change to the store.

The proofs begin once the caller is known and the request is parsed, and end before the reply is
written. They don't cover a call that crashes or runs out of time or memory, and they assume that
the store gives back what was saved. The rest is only tested, by `stet test --scripts`:

- Signing in, who may read what, the JSON, paging, query names (14), repeated requests and the other
  limits are tested. So is that each route accepts a valid request, and passes the right values to
  the proved functions.
- The order of the ranks is tested, since the proofs take it from the code. So are the order of a
  list's items and of a trace, and the values, names and reasons that a record keeps.
- Tests check that a preview's pages cover every host, that a restore writes the right version, and
  that a difference's sources can be read back.
- Tests check that each new correction gets a new id, that an approval forgets the last correction,
  and that a release starts the count again.
- Tests check that a retirement cancels the host's exceptions and leaves other hosts alone, and that
  its records are told apart from its successor's, which relies on the store's ids only going up.
- Scripts check that releases and former settings don't fill the memory or slow a check-in (15), and
  that a kill leaves all of a role's exceptions or none (13).

The tests compare the server with a plain model, and try simultaneous requests, crashes, disk faults
and the largest inputs. The longest runs are in slow/, and are run by hand. The figures for sizing
and the opening of an earlier build's data were checked by hand, and aren't tested.
