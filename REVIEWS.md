# Reviews

## 2027-01-07, of 6a6ffab

I read all of the code, and tried these on the built server. Nothing panicked.
- Odd JSON, times, paths and setting names, and other hosts' cursors. Reports of 8 MB in several
  shapes, also on a host with 13,000 settings.
- Strangers, repeats, and a host that changes team or is retired and registered again.
- 40 writes at once based on one version, and 30 owners racing for a host's last open exceptions.
- Requests for roles among 62,000 hosts, 800 at once from one owner, and eight kills around one for
  3,000 hosts. Each kill left all of its exceptions or none, and a retry made no extra ones.
- A second server on the same data, which is refused. A journal cut in half, which the store logs
  and then opens without the lost half.

I didn't try setting the clock back, or the largest retirements.

### Bugs

**1. One host's released contests can fill the server's memory, and stop other teams' corrections.**
- Input: start with `STET_MEMORY=2G`. The company layer sets `s0` to `s999` to 1. Host `h` is in team
  shop, and `other` is in bank. Repeat these two steps, waiting out any 429:
  1. The agent of `h` sends four reports that give each setting a new 4,000-byte text. The last three
     list the previous answer's corrections as `applied`.
  2. Shop's owner releases the 1,000 contests, each with a 2,000-byte note.

  After the first 507, go on with fewer settings at a time, to use up the last of the room. It takes
  one team's two keys, and no administrator.
- Right answer: README.md says that one host can add at most about 500 MB of history a day, or 1 GB
  on its first. By rule 5, and the owner's ticket "One host can fill the disk", `other` should still
  be corrected.
- What it did: it kept 89,000 released contests, about 1.2 GB, in three minutes. `h` had used just
  1,000 of its 20,000 differences, and no limit refused a release. In a second run, after seven
  minutes and 94,646 releases, a report from `other` with one wrong setting got 507 `memory` and no
  correction. So did a request for an exception from bank's owner. They still did a minute later,
  and after `h` was retired. A restart let them through, but came back with 1.5 GB in use, since the
  records are kept for good.

**2. Two kinds of repeated write don't get the first answer.** This is minor, and nothing is made
twice. NOTES.md says that, but for a check-in, any write that repeats an `idempotency-key` within a
day gets the first answer. It may be that sentence which should change.
- Send `POST /keys` with `{"holder":"x","grant":"auditor"}` twice under one key. The first got 201,
  and the second 409 `already_done`, with no id. So an administrator who lost the first reply has a
  live key to find and revoke.
- Make the last of a caller's 5,000 requests for exceptions with `host`, and repeat it under its key.
  The first got 201, and the second 429 `too_many`, as if it had been refused. NOTES.md does say that
  such a repeat uses one of the 5,000. A repeat with `role` got its 201.

### For the owner to decide
I saw each of these. They may well be as wanted.
- **An owner's request for a role silently leaves out other teams' hosts.** It gets 201, and only the
  list shows it. This is the open question in NOTES.md.
- **A write can cause a conflict that its preview didn't show, even with `based_on`.** I previewed
  role/web with `x` set to 1, wrote role/pci with `x` set to 2, and then wrote role/web with the
  preview's `based_on`. That got 201, and a host with both roles was in conflict.
- **A pending exception follows its host to another team,** and can be approved there, though its
  requester no longer looks after the host.
- **A reported `1.0` is the integer 1, while `1.2` is the text `"1.2"`.** So with `"1.0"` in a layer, a
  host that reports `1.0` is corrected and then contested. The evidence shows that it had `1`.
- **`"applied": null` gets 400,** and so no corrections. Go writes an empty list that way by default.
- **`based_on` is ignored if it's misplaced.** A `DELETE` with a stale `{"based_on":0}` as its body got
  204, and a `PUT` with `?basedon=0` got 200. Either can be undone by a restore.
- **A restart gives each caller their 5,000 exceptions again.** The documents only say that of hosts'
  allowances.
