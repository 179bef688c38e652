# Reviews

The bugs below have since been fixed, or settled by the owner along with the questions. NOTES.md and
README.md say what holds today.

## 2027-01-07, of 6a6ffab

I read all of the code, and tried these on the built server. Nothing panicked.
- Odd JSON, times, paths and setting names, and other hosts' cursors. Reports of 8 MB in several
  shapes, also on a host with 13,000 settings.
- Strangers, repeats, and a host that changes team or is retired and registered again.
- 40 writes at once based on one version, and 30 owners racing for a host's last open exceptions.
- Requests for roles among 62,000 hosts, 800 at once from one owner, and eight kills around one for
  3,000 hosts. Each kill left all of its exceptions or none, and a retry made no extra ones.
- A second server on the same data, which is refused. A journal cut in half, which the store logs
  and then opens without the lost half.

I didn't try setting the clock back, or the largest retirements.

### Bugs

**1. One host's released contests can fill the server's memory, and stop other teams' corrections.**
- Input: start with `STET_MEMORY=2G`. The company layer sets `s0` to `s999` to 1. Host `h` is in team
  shop, and `other` is in bank. Repeat these two steps, waiting out any 429:
  1. The agent of `h` sends four reports that give each setting a new 4,000-byte text. The last three
     list the previous answer's corrections as `applied`.
  2. Shop's owner releases the 1,000 contests, each with a 2,000-byte note.

  After the first 507, go on with fewer settings at a time, to use up the last of the room. It takes
  one team's two keys, and no administrator.
- Right answer: README.md says that one host can add at most about 500 MB of history a day, or 1 GB
  on its first. By rule 5, and the owner's ticket "One host can fill the disk", `other` should still
  be corrected.
- What it did: it kept 89,000 released contests, about 1.2 GB, in three minutes. `h` had used just
  1,000 of its 20,000 differences, and no limit refused a release. In a second run, after seven
  minutes and 94,646 releases, a report from `other` with one wrong setting got 507 `memory` and no
  correction. So did a request for an exception from bank's owner. They still did a minute later,
  and after `h` was retired. A restart let them through, but came back with 1.5 GB in use, since the
  records are kept for good.

**2. Two kinds of repeated write don't get the first answer.** This is minor, and nothing is made
twice. NOTES.md says that, but for a check-in, any write that repeats an `idempotency-key` within a
day gets the first answer. It may be that sentence which should change.
- Send `POST /keys` with `{"holder":"x","grant":"auditor"}` twice under one key. The first got 201,
  and the second 409 `already_done`, with no id. So an administrator who lost the first reply has a
  live key to find and revoke.
- Make the last of a caller's 5,000 requests for exceptions with `host`, and repeat it under its key.
  The first got 201, and the second 429 `too_many`, as if it had been refused. NOTES.md does say that
  such a repeat uses one of the 5,000. A repeat with `role` got its 201.

### For the owner to decide
I saw each of these. They may well be as wanted.
- **An owner's request for a role silently leaves out other teams' hosts.** It gets 201, and only the
  list shows it. This is the open question in NOTES.md.
- **A write can cause a conflict that its preview didn't show, even with `based_on`.** I previewed
  role/web with `x` set to 1, wrote role/pci with `x` set to 2, and then wrote role/web with the
  preview's `based_on`. That got 201, and a host with both roles was in conflict.
- **A pending exception follows its host to another team,** and can be approved there, though its
  requester no longer looks after the host.
- **A reported `1.0` is the integer 1, while `1.2` is the text `"1.2"`.** So with `"1.0"` in a layer, a
  host that reports `1.0` is corrected and then contested. The evidence shows that it had `1`.
- **`"applied": null` gets 400,** and so no corrections. Go writes an empty list that way by default.
- **`based_on` is ignored if it's misplaced.** A `DELETE` with a stale `{"based_on":0}` as its body got
  204, and a `PUT` with `?basedon=0` got 200. Either can be undone by a restore.
- **A restart gives each caller their 5,000 exceptions again.** The documents only say that of hosts'
  allowances.

## 2027-01-07, a second review, of f2ff866

The code is as it was for the review above, so its two bugs are still open. I read all of it, and
tried what that review didn't. Nothing panicked, and no confirmed write was lost.
- The clock set back and ahead, in scenario tests that I didn't commit. The rest was on the built server.
- The largest retirements, by slow/retirement.py. All five passed, and each took under 5 seconds.
- Data from the builds of 325406f, 60336dc and fa94ccd. Every list read as before, and versions,
  requests for roles and retirements worked on it.
- 3,000 hosts with 1,000 settings each, 600 check-ins at once, and previews of them all.
- Up to 250 reports of 8 MB at once from one agent, with `STET_MEMORY=2G`. Another host's all got 200.
- Twelve kills during check-ins and writes to a layer. The store's table files missing or cut short,
  and its journal missing, which each stop it from starting. Its data reached through a link.
- Numbers at the edges, a host named `null`, paging by names with NULs and emoji, and a retired
  host's cursors in the hands of the next team.

I didn't try a full disk, or restoring a backup.

### Bugs

**1. Settings that were undone twice, and have left the layers, can stop a host's corrections.** It
takes many renamed settings and large values, and I saw it stop only that host.
- Input: host `h` is at site oslo. Begin with n at 1,000, and repeat these steps:
  1. Replace site/oslo with n newly named settings, each set to 1.
  2. Send three reports that give each of them a list of 1,360 empty texts. The last two list the
     previous answer's corrections as `applied`, so each is undone twice and none is contested.
  3. If a report gets 413, halve n, and stop once it's 0.

  That's about 12,200 settings, within one allowance. Then have site/oslo set just `p0` to `p999` to
  22, and report each as 80, which is 10 KB.
- Right answer: 200 with 1,000 corrections, as a new host gets in 10 ms. NOTES.md says that a setting
  which no layer mentions is ignored. It does allow 413 past 768 MiB, but nothing in this report or
  these layers needs that, and dc12bdf treats the same harm from old contests as a bug.
- What it did: 413 `over_memory`, "ask for less at once", and no corrections, in both of two runs and
  after a restart. `/contests` was empty and a release got 409 `not_contested`, so nobody can see why.
  With 100 settings or fewer it got 200, but each check-in took 0.7 s, and other hosts' waited behind
  them. The host could still be retired. I didn't wait 30 days to see whether it clears by itself.
- The first 413 came in the eighth round, or in the 89th with 4,000-byte texts and restarts to refill
  the allowance. With four reports a round, so that they were contested, 13,000 settings got none.

**2. With the clock set back, a retired host's exceptions count against its successor.** This is minor.
- Input, in a scenario test: shop's owner requests 2,000 exceptions for `web1`, each for an hour. Two
  hours later, retire `web1`, and register it for team bank. Set the clock back two hours, and have
  bank's owner request an exception for it.
- Right answer: 201. NOTES.md's limit is on those that are pending or in force, and README.md says
  that a retired host's never are again, even for a new host with its name.
- What it did: 409 `too_many_open`, though bank's list was empty and an administrator saw none pending.
  Canceling one of the old ones got 409. The request got 201 once the clock had passed their end.

### For the owner to decide
I saw each of these. They may well be as wanted.
- **A wrong clock gives a difference a wrong length for good, with no warning.** One check-in while it
  was a year ahead recorded a one-minute difference as 31,536,000 seconds, ending next year. With it
  set back two hours, one that lasted an hour was recorded as 0 seconds.
- **A reversal that's dated in the future counts for more than 30 days.** After one while the clock
  was a year ahead, two more, 100 days later, made a contest.
- **A late copy of a report counts as a reversal.** README.md says that a check-in is safe to retry,
  but that's only until the next one. I sent a wrong report, a right one, and the first again under
  its `idempotency-key`. That added a difference and a reversal, and three such copies made a contest.
- **One odd name refuses a whole report, even if no layer mentions it.** `"caf\udce9"`, which is how
  Python writes a name that isn't UTF-8, got 400 and so no corrections. So did a name given twice.
- **An auditor's mistyped host looks clean.** `/contests?host=gg`, for a host that never existed, got
  200 and an empty list. An empty `?host=`, or `?hots=g`, listed every host's differences.
- **`/healthz` stays 200 when a file of the history is damaged.** With four bytes changed in one, the
  server started, and `/differences/ended` got 500 on reaching them.
