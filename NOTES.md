# Notes

## Open questions about the spec
None.

## Rules that must always hold
1. Every desired value can be traced to the layers that supplied it, and a correction never asks for
   anything else.
2. If two equally ranked layers disagree, I can see the conflict, and that setting is left alone.
3. No correction is issued for a setting while its exception is in force, and every exception ends.
   None is requested for more than 366 days.
4. A value that keeps changing back is marked as contested, and is left alone until a person
   releases it.
5. Any other setting that's wrong gets its correction at the next check-in that's accepted.
6. The record of how long a difference lasted is never lost or rewritten.
7. Only administrators change layers or approve exceptions. An agent speaks only for its own host,
   and a team owner only for their team's hosts.
8. No host begins more differences or has more releases than its allowances, and one host's use of
   them never affects another.
9. A refused report, release or retirement changes nothing. No record of a difference or a contest
   is ever changed, or dropped to make room.
10. No version of a layer is ever changed or lost, and a layer is always its latest version. Of
    several writes based on one version, one at most succeeds.
11. A preview changes nothing, and lists exactly what writing that layer at that moment would change.
12. Every desired value that a difference records can be traced for good: its sources can be read,
    and merging them gives that value. Only a sighting from before versions were kept has none.
13. A request for a role makes all of its exceptions or none, even if the server is killed.
14. A request with a query name that its route doesn't take is refused, and changes nothing.
15. No host's releases or former settings stop another host's corrections, and former settings don't
    stop its own.

## Other rules
These are the ones that neither SPEC.md nor README.md gives.

### Requests and keys
- Names of hosts, sites, roles, teams and key holders are up to 253 lower-case letters, digits,
  dots, dashes and underscores. A setting's name is any 1 to 255 bytes, and its case matters.
- Of several unknown query names, the first is reported. That comes after 401, and after the 403 of a
  route that's only for administrators, but before any other check.
- A write that repeats an `idempotency-key` within a day gets the first answer, even if the caller's
  team has since lost the host, but a revoked key gets 401. A repeated `POST /keys` gets 409
  `already_done`, since a key is shown only once. Check-ins ignore the header, since a stored answer
  could hold a correction that's now barred.
- A refusal or a repeat uses none of a host's releases or a caller's 5,000 exceptions, and gets its
  own answer even if none are left. A retirement uses no releases. A request for exceptions that
  fails, but may have been saved, uses all that it asked for.
- Keys outlast the administrator who issued them, and `GET /keys` shows who that was.
- Records' times and lengths, and an exception's end, go by the server's clock, right or wrong. So
  setting it back revives an expired exception, unless its host has been retired. It doesn't affect
  an allowance.
- `/healthz` doesn't check the history's files, so it answers 200 even if one is damaged.

### Layers
- Two roles that both extend a list don't disagree, and their items go in the order of the roles'
  names. One that sets a list does disagree with one that extends it.
- A conflict between roles stands even under the host's own layer, until the roles agree or the host
  loses one of them.
- Extending adds only the items that the list lacks, and starts from an empty list if nothing is
  below. The order of a list's items matters when it's compared.
- There's one layer for each site, role or host. It may be written before any host uses it, and
  `PUT` replaces all of it. The last writer wins, unless they give `based_on`.
- `stale_version` is a write's last refusal. Deleting a layer that isn't there, or restoring an
  unknown version or a deletion, gets its own answer whatever `based_on` is.
- A `based_on` or a `version` that's empty, or too large for a 64-bit integer, gets 400. So does a
  layer's `DELETE` that has a body, even an empty one that's sent in chunks.
- A restore answers 200, even for a deleted layer.
- A layer from before versions were kept is version 1, and one that was deleted by then has none.
- A preview doesn't list a value that just gets other sources, or a conflict that keeps its reason.
  Each page is of its own moment, and `based_on` covers only its own layer, so other layers, hosts,
  exceptions and contests may change before the write.

### Check-ins, contests and differences
- A setting that a report leaves out, or gives as null, is one that the host doesn't have. A setting
  that no layer mentions is ignored, and no correction ever removes one.
- A reported value that no layer could hold, such as a fraction or an object, counts as the text of
  its JSON. So `0.5` matches a layer's `"0.5"`, and differs from anything else. But `1.0` is the
  integer 1.
- A report's `applied` may be left out, but can't be null. A malformed or repeated name refuses the
  whole report, even if no layer mentions it.
- A report that's over its host's allowance gets no corrections and ends no differences, but still
  counts toward the limit on check-ins an hour.
- A correction is undone if the host had the value, or the agent said that it applied it, and the
  host now has any other. That doesn't count if a check-in since has found another desired value or
  none, or an exception has been approved.
- A contest outlasts a match and a new desired value. A setting that leaves the layers keeps its
  contest, and its reversals of the last 30 days count if it comes back. A release starts the count
  again.
- A difference goes on through an exception, a contest, a new desired value or a host's silence. It
  ends at a check-in that finds the setting matching, in conflict or in no layer.
- A difference's `was_excepted` and `was_contested` say why a check-in left it alone. An exception
  that no check-in met isn't shown there, and an exception hides a contest.
- Records of differences and reversals keep only the size and beginning of a value over 4 KiB. If a
  host's layers have over 1,024 entries in all, the limit is 4 MiB divided by their number. A
  sighting's sources are never abridged.

### Exceptions
- A request needs just one of `host` and `role`. One that's null counts as left out.
- A request for a role is refused in this order: 403 for an auditor or any agent, 404 if it covers no
  host, 400 for its `until`, 409 `too_many_hosts`, 409 `too_many_open`, which names the first full
  host, and 429 if its exceptions don't all fit. Other teams' hosts count for nothing in an owner's
  request, even in a refusal.
- An exception may name a setting that no layer has yet, and an administrator may approve their own
  request. It outlasts its requester's key.
- The limit of 366 days applies to administrators too. A longer exception that's already saved keeps
  its end, and can be approved if it's pending.

### Hosts that move or retire
- A host that changes team takes its exceptions and its history with it.
- Retiring a host revokes its agents' keys, cancels its exceptions, and closes its contests and
  differences. Its history stays under its name, for administrators and auditors alone.
- Approving or canceling an exception whose host is gone gets 404. A retired host's exceptions don't
  count toward its successor's 2,000, whatever the clock says.
