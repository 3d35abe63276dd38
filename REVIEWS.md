# Reviews

## 2027-01-07, of d9c8bdb
I found two bugs, both in who waits for a large rename. I saw no lost data, wrong comparison, wrong verdict or panic, and nobody could read or change another team's windows.

**Tried,** on the built server with its default settings:
- 9,000 random stores, deletions, renames and reads against a separate model, with many ties. Every pair, count, status and `worst` agreed.
- Odd times, mixes, figures, names, filters and parameters, and repeated or unknown JSON fields.
- Strangers, keys on people's routes, a demoted and then removed owner, and keys after a logout or a new password.
- A batch and a rename repeated under their idempotency keys, and a batch repeated after a rename.
- Renames of 5,000 to 200,000 windows, with many metrics and the longest names, beside other writes, on two copies, with a caller who hangs up, and with the server killed. Each moved all or none, and the quota's count stayed right.

### Bugs
Both use one copy of the server. Team A has a release of 100,000 windows, which takes 17 to 20 s to rename. Team B has nothing to do with it, and usually stores a window in 0.01 s.

**1. A rename still holds up other teams on the same copy.**
- Input: A's key opens 16 requests to `POST /windows`, and sends the headers and the first 10 bytes of each body. A's owner starts the rename. 0.3 s later the rest of each body arrives, as it would over a slow link. B then stores a window, counts its windows and asks for a verdict.
- Right: B is answered at once. NOTES.md says that during a rename, "writes that are sent to the same copy of the server hold up no other team".
- Seen: all three of B's requests took 19.6 s, until the rename ended.
- Another way in: once the rename has begun, someone sends `POST /invitations/accept` 16 times, with one of A's codes. B's store took 18 s.
- It didn't happen with 30 batches sent after the rename began, or with 16 busy pipelines whose bodies arrived at once.

**2. An outsider can hold up a team's writes, including the revoking of a key.** They only need its id, which anyone who was removed from it knows.
- Input: A's owner, who isn't in B, starts A's rename with `Idempotency-Key: K`. Half a second later they send `POST /teams/B/releases/rename` three times, with any valid names and the same header. B's pipeline then stores a window, and B's owner revokes a key.
- Right: the outsider gets 404, and B doesn't wait, since it isn't renaming anything. NOTES.md says that "someone outside a team gets 404 from its routes", and that writes during a rename hold up no other team.
- Seen: B's store and its revocation each took 16.5 s. The outsider got one 503 after 10 s, and two 404s after 17 s. A single such request held B up for 9.5 s.
- An outsider can also tell when a team is renaming. Their `PUT /teams/A/thresholds` got its 404 after 18 s, when A's rename ended, and at once for a team that doesn't exist.

### For the owner to decide
README.md or NOTES.md allows each of these, but each could hurt a user.
- **A figure that's exactly at its allowance can fail a release.** With `allowed_percent` 10, a rise from 1 to 1.1 or from 0.3 to 0.33 gave `fail`, with a `percent` of 10.000000000000009. A rise from 200 to 220, 3 to 3.3 or 0.1 to 0.11 gave `pass`.
- **A rename can hold up a second copy.** With 16 of A's batches sent to that copy, B's store there took 17 s.
- **A team can't revoke a leaked key while its own rename runs,** which may be for 30 s.
- **Releases can be too large to rename sooner than README.md suggests.** It says that 200,000 windows took 20 s. On this 4-core machine, they took 29.8 s in a new database, and renaming them again got 503 three times running. 150,000 got 503 too, after three earlier renames. There's no way to rename part of a release.
- **A rename that overlaps doesn't say where.** Its 409 names no window, so the owner has to find the pair to delete one. A pipeline that resends a batch under the old name, with no idempotency key, makes such pairs.
- **An owner who is made an engineer keeps a working key,** and so can still store windows that sway a verdict.
- **Pages that span a rename repeat windows.** With `sort=release`, 300 windows came back as 400.
- **Anyone who can join can stall the server.** Slow searches from four new accounts held up another team's store for 29 s.
- **A search's time hints at other teams' names.** With `sort=id`, a filter for a service that's common in another team took 20 ms, and one for an unused name took 2 ms.
