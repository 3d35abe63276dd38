# Reviews

## 2027-01-07, of d9c8bdb
I found two bugs, both in who waits for a large rename. I saw no lost data, wrong comparison, wrong verdict or panic, and nobody could read or change another team's windows.

**Tried,** on the built server with its default settings:
- 9,000 random stores, deletions, renames and reads against a separate model, with many ties. Every pair, count, status and `worst` agreed.
- Odd times, mixes, figures, names, filters and parameters, and repeated or unknown JSON fields.
- Strangers, keys on people's routes, a demoted and then removed owner, and keys after a logout or a new password.
- A batch and a rename repeated under their idempotency keys, and a batch repeated after a rename.
- Renames of 5,000 to 200,000 windows, with many metrics and the longest names, beside other writes, on two copies, with a caller who hangs up, and with the server killed. Each moved all or none, and the quota's count stayed right.

### Bugs
Both use one copy of the server. Team A has a release of 100,000 windows, which takes 17 to 20 s to rename. Team B has nothing to do with it, and usually stores a window in 0.01 s.

**1. A rename still holds up other teams on the same copy.**
- Input: A's key opens 16 requests to `POST /windows`, and sends the headers and the first 10 bytes of each body. A's owner starts the rename. 0.3 s later the rest of each body arrives, as it would over a slow link. B then stores a window, counts its windows and asks for a verdict.
- Right: B is answered at once. NOTES.md says that during a rename, "writes that are sent to the same copy of the server hold up no other team".
- Seen: all three of B's requests took 19.6 s, until the rename ended.
- Another way in: once the rename has begun, someone sends `POST /invitations/accept` 16 times, with one of A's codes. B's store took 18 s.
- It didn't happen with 30 batches sent after the rename began, or with 16 busy pipelines whose bodies arrived at once.

**2. An outsider can hold up a team's writes, including the revoking of a key.** They only need its id, which anyone who was removed from it knows.
- Input: A's owner, who isn't in B, starts A's rename with `Idempotency-Key: K`. Half a second later they send `POST /teams/B/releases/rename` three times, with any valid names and the same header. B's pipeline then stores a window, and B's owner revokes a key.
- Right: the outsider gets 404, and B doesn't wait, since it isn't renaming anything. NOTES.md says that "someone outside a team gets 404 from its routes", and that writes during a rename hold up no other team.
- Seen: B's store and its revocation each took 16.5 s. The outsider got one 503 after 10 s, and two 404s after 17 s. A single such request held B up for 9.5 s.
- An outsider can also tell when a team is renaming. Their `PUT /teams/A/thresholds` got its 404 after 18 s, when A's rename ended, and at once for a team that doesn't exist.

### For the owner to decide
README.md or NOTES.md allows each of these, but each could hurt a user.
- **A figure that's exactly at its allowance can fail a release.** With `allowed_percent` 10, a rise from 1 to 1.1 or from 0.3 to 0.33 gave `fail`, with a `percent` of 10.000000000000009. A rise from 200 to 220, 3 to 3.3 or 0.1 to 0.11 gave `pass`.
- **A rename can hold up a second copy.** With 16 of A's batches sent to that copy, B's store there took 17 s.
- **A team can't revoke a leaked key while its own rename runs,** which may be for 30 s.
- **Releases can be too large to rename sooner than README.md suggests.** It says that 200,000 windows took 20 s. On this 4-core machine, they took 29.8 s in a new database, and renaming them again got 503 three times running. 150,000 got 503 too, after three earlier renames. There's no way to rename part of a release.
- **A rename that overlaps doesn't say where.** Its 409 names no window, so the owner has to find the pair to delete one. A pipeline that resends a batch under the old name, with no idempotency key, makes such pairs.
- **An owner who is made an engineer keeps a working key,** and so can still store windows that sway a verdict.
- **Pages that span a rename repeat windows.** With `sort=release`, 300 windows came back as 400.
- **Anyone who can join can stall the server.** Slow searches from four new accounts held up another team's store for 29 s.
- **A search's time hints at other teams' names.** With `sort=id`, a filter for a service that's common in another team took 20 ms, and one for an unused name took 2 ms.

## 2027-01-07, of 50d3470
A second review, of what the first left out. I found one bug, in how long an overlap takes to refuse. I saw no lost data, wrong answer or panic. The code is unchanged, so the two bugs above are still open.

**Tried,** on the built server or under `stet run`, on Postgres 15:
- Verdicts on up to 1,000,000 canaries (20 s), and on 60,000 with 100 figures and 100 thresholds (15 s). A caller who hung up left no work running, and a verdict that lost its database connection got 503, never a partial count.
- Sorted pages of 1,200,000 windows, and services with thousands of mixes, metrics or lengths, before Postgres had statistics on them.
- The largest windows, with names of quotes, backslashes and CJK, stored, paged and compared. Batches of 1.9 MB from 16 teams at once.
- Six pipelines that retried under idempotency keys, while the database's connections were cut every 0.4 s. All 12,000 windows were stored once, and the quota's count agreed.
- Four copies started together on an empty schema, `SQL_POOL` from 1 to 4, a lowered quota, and a restore from a dump.
- Races for the last of a quota and for one invitation, another team's `after`, and a batch repeated after a deletion or with a new key.

### Bugs
**1. In a large archive, refusing a new service's repeated batch can take 30 s, and its team's writes wait for that.**
- Input: on the built server with its default settings, a team stores 600,000 windows of `checkout`, as ten releases of 20 metrics. After 70 s, by when Postgres has analyzed the table by itself, it stores 50,000 one-minute canaries of one release of a new service, `cart`, in batches of 1,000, with the same metrics. It then sends the last batch again, with no idempotency key, as a backfill might after a lost reply. 1.5 s later, it stores one window of `checkout`.
- Right: the repeat gets 409 `overlap`, as NOTES.md says, in about the 0.3 s that storing it took. The other store hardly waits.
- Seen: the 409 took 19.6 s, and the one window took 18 s. When `cart` had 10,000 windows, the 409 took 2.5 s.
- In an archive of 1,650,000 windows, where the new service had 60,000 of one metric, the repeat got **503 `unavailable` after 30.6 s**, and the team's other store took 29 s. A 503 invites a retry, which took another 28 s.
- The same repeat took 0.2 s after `analyze metric_window`. It also turned quick after nine repeats in a row, so try it on a server that has just started. Another team's store wasn't held up.

### For the owner to decide
No document rules these out, but each could hurt a user.
- **An invitation outlasts its maker's change of password, and no route lists open ones.** Someone who has learned an owner's password can make an owner's code and keep it for a week. After the owner changed their password, I accepted such a code and removed them from their team. Setting anyone's role cancels the codes, but README.md doesn't advise that after a leak.
- **A restore brings back used invitations.** I took a dump while an owner's code was open, used the code, removed that person, and restored the dump, marked as a copy as `stet doc SQL-OPERATIONS.backups` says. Sessions ended, and the log said that "sessions and codes" had been cleared, but the code made a new account an owner.
- **A canary with a mistyped year can pass later trials.** With one good canary dated 2072, a verdict with a `since` in 2027 was `pass`, though that trial had stored nothing.
- **A newer release's baseline can turn a `fail` into a `pass`.** v2's canary of 200 failed against v1's baseline of 100. Once v3 stored a nearer baseline of 200, v2 passed.
- **A person's queued verdicts shut out their own searches.** With six verdicts on 1,000,000 canaries open, of which two could run, their search for one window got 429 after 25 s. NOTES.md gives the limit of four reads, but also says that large verdicts hold up "nothing else" than verdicts.
- **A retry with a new key isn't recognized.** Under the same `Idempotency-Key`, it got 409 `overlap` and no ids, though its windows were stored. README.md's advice on retries doesn't say that it has to be the same key.
- **Deleting a window can end someone's paging.** With `sort=figures` and 100 figures to a window, the next page got 400 once the last window of the previous one was deleted. With `sort=starts_at` it carried on.
- **The largest page of comparisons is near the server's limit of 250 ms of CPU time.** With 100 classes and 100 figures, each named with 198 quotes, a page took 0.15 to 0.25 s on the built server. Under `stet run` it got 500 `over_cpu`, as it might on a slower machine. `limit=25` worked.
