# Notes

## Open questions about the spec
None.

## Rules that must always hold
1. Every desired value can be traced to the layers that supplied it, and a correction never asks for
   anything else.
2. If two equally ranked layers disagree, I can see the conflict, and that setting is left alone.
3. No correction is issued for a setting while its exception is in force, and every exception ends.
   None is requested for more than 366 days.
4. A value that keeps changing back is marked as contested, and is left alone until a person
   releases it.
5. Any other setting that's wrong gets its correction at the next check-in that's accepted.
6. The record of how long a difference lasted is never lost or rewritten.
7. Only administrators change layers or approve exceptions. An agent speaks only for its own host,
   and a team owner only for their team's hosts.
8. No host begins more differences or has more releases than its allowances, and one host's use of
   them never affects another.
9. A refused report, release or retirement changes nothing. No record of a difference or a contest
   is ever changed, or dropped to make room.
10. No version of a layer is ever changed or lost, and a layer is always its latest version. Of
    several writes based on one version, one at most succeeds.
11. A preview changes nothing, and lists exactly what writing that layer at that moment would change.
12. Every desired value that a difference records can be traced for good: its sources can be read,
    and merging them gives that value. Only a sighting from before versions were kept has none.
13. A request for a role makes all of its exceptions or none, even if the server is killed.
14. A request with a query name that its route doesn't take is refused, and changes nothing.
15. No host's releases or former settings stop another host's corrections, and former settings don't
    stop its own.

## Other rules
- `unknown_name` names the first such name. It comes after 401, and after the 403 of a route that's
  only for administrators, but before any other check. `/healthz` ignores its query.
- `/healthz` doesn't check the history's files, so it answers 200 even if one is damaged.
- A `DELETE` of a layer gets 400 if it has a body, even an empty one that's sent in chunks.
- Two roles that both extend a list don't disagree. Their items go in the order of the roles' names.
  One that sets a list does disagree with one that extends it.
- A conflict between roles stands even under the host's own layer, until the roles agree or the host
  loses one of them.
- Extending adds only the items that the list lacks, and starts from an empty list if nothing is
  below. The order of a list's items matters when it's compared.
- There's one layer for each site, role or host. It may be written before any host uses it, and
  `PUT` replaces all of it. The last writer wins, unless they give `based_on`.
- Each accepted `PUT`, `DELETE` or restore saves the layer's next version, even if nothing differs.
  A layer from before versions were kept is version 1, and one that was deleted by then has none.
- `stale_version` is the last refusal. Deleting a layer that isn't there, or restoring an unknown
  version or a deletion, gets its own answer whatever number `based_on` is.
- A `based_on` or a `version` that's empty, or too large for a 64-bit integer, gets 400.
- A restore is a `PUT` of an earlier version's settings, but answers 200 even for a deleted layer.
- A preview compares only merged results. It doesn't list a value that just gets other sources, or a
  conflict that keeps its reason. It ignores `?based_on=`, and each page is of its own moment.
- `based_on` covers only its own layer. Other layers, hosts, exceptions and contests may have changed
  since the preview.
- A setting that a report leaves out, or gives as null, is one that the host doesn't have. A setting
  that no layer mentions is ignored, and no correction ever removes one.
- A reported value that no layer could hold, such as a fraction or an object, counts as the text of
  its JSON. So `0.5` matches a layer's `"0.5"`, and differs from anything else. But `1.0` is the
  integer 1.
- A report's `applied` may be left out, but can't be null. A malformed or repeated name refuses the
  whole report, even if no layer mentions it.
- A correction is undone if the host had the value, or the agent said that it applied it, and the
  host now has any other. That doesn't count if a check-in since has found another desired value or
  none, or an exception has been approved. A correction that's never made is sent again, and is
  never contested.
- A contest is three undone corrections within 30 days. One that's only repeated doesn't count, so
  an agent that never sends `applied` and is never seen with the value is corrected for good.
- A contest outlasts a match, a new desired value and the setting's removal from the layers.
  Releasing it starts the count of reversals again.
- A setting that leaves the layers keeps its reversals, and those of the last 30 days count if it
  comes back.
- Check-ins ignore `idempotency-key`, since a stored answer could hold a correction that's now
  barred.
- Any other write that repeats an `idempotency-key` within a day gets the first answer, even if the
  caller's team has since lost the host. A revoked key gets 401. A repeated `POST /keys` gets 409
  `already_done`, since a key is shown only once.
- An exception needs an administrator's approval, and corrections go on until then.
- A request whose `until` is more than 366 days of 24 hours away gets 400 `too_long`, whoever asks.
  A longer exception that's already saved keeps its end, and can be approved if it's pending.
- An exception's end goes by the server's clock. So setting that back revives one that has expired,
  unless its host has been retired.
- An exception may name a setting that no layer has yet. An administrator may approve their own
  request. It stays with the host if that changes team, or if the requester's key is revoked.
- Approving or canceling an exception whose host is gone gets 404.
- Records' times and lengths go by the server's clock, right or wrong.
- A difference goes on through an exception, a contest or a new desired value. It ends at a check-in
  that finds the setting matching, in conflict or in no layer, or when the host is retired. It goes
  on for as long as a host is silent.
- A report that's over its host's allowance is as if the host had been silent, so it gets no
  corrections and ends no differences. It still counts toward the limit on check-ins an hour.
- `too_many_releases` is a release's last refusal. A refusal, a repeat or a retirement uses none of
  the host's releases.
- An allowance refills as time passes, and setting the server's clock doesn't affect it.
- A difference's `was_excepted` and `was_contested` say why a check-in left it alone. An exception
  that no check-in met isn't shown there, and an exception hides a contest.
- Records of differences and reversals keep only the size and beginning of a value over 4 KiB. If a
  host's layers have over 1,024 entries in all, the limit is 4 MiB divided by their number. A
  sighting's sources are never abridged, so merging them gives the whole desired value.
- Retiring a host revokes its agents' keys, cancels its exceptions, and closes its contests and
  differences. Its history stays under its name, for administrators and auditors alone. A host that
  only changes team takes its history with it.
- A retired host's layer stays, since a rebuilt machine needs it. The next host with that name gets
  those values, and its owner sees them, even in another team.
- Keys outlast the administrator who issued them. They work until they're revoked, and `GET /keys`
  shows who issued each.
- Names of hosts, sites, roles, teams and key holders are up to 253 lower-case letters, digits,
  dots, dashes and underscores. A setting's name is any 1 to 255 bytes, and its case matters.
- A layer has at most 1,000 settings and 128 KiB, a host 10 roles, and a report 8 MiB. A smaller
  report may get 413 too if handling it takes over 768 MiB of memory. An agent may check in
  1,200 times an hour, in bursts of 300.
- A caller may request 5,000 exceptions a day, in one burst if they like. A host may have 2,000
  that are pending or in force, and the next request gets 409. A retired host's don't count toward
  its successor's, whatever the clock says.
- A request for a role makes an ordinary pending exception for each host that has the role as it's
  saved. An owner's covers only their team's hosts, and the others count for nothing, even in a
  refusal. An administrator's covers every team's.
- Each new exception uses one of the caller's 5,000, and a restart refills them. A request that's
  refused or is a repeat uses none, and gets its own answer even if none are left. One that fails and
  may have been saved uses all that it asked for.
- A request for a role is refused in this order: 403 for an auditor or any agent, 404 if it covers no
  host, 400 for its `until`, 409 `too_many_hosts` for over 5,000 hosts, 409 `too_many_open`, which
  names the first full host, and 429 if the exceptions don't all fit in what's left of the 5,000.
- A request needs just one of `host` and `role`. One that's null counts as left out.
