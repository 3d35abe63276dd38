# Notes

## Rules that must always hold
1. My canary is only compared with a baseline window of another release of the same service and metric, with its traffic mix and length, that ended no later than it started.
2. The baseline is the nearest such window. My canary is reported as unpaired exactly when there is none.
3. The differences that I'm shown are the canary's figures minus the baseline's. A figure that's missing is never taken for zero.
4. Two windows of one release and metric never overlap, even if pipelines store them at the same moment, or an owner renames a release.
5. Nobody outside my team sees or changes its windows. Once someone is out of it, neither they nor any key that they made can. My searches, counts and pages come out as if other teams' services didn't exist.
6. Windows that my pipeline was told are stored stay stored, once each, until an owner deletes them. If it was refused, none of that batch is stored.
7. A session alone, without its password, can never give anyone a place, a role or a key in my team.
8. A search never ignores a parameter that it doesn't know, and nor does a request for thresholds or a verdict.
9. A release never passes for want of evidence. If it passes, it would still pass if every canary that couldn't be judged had breached.
10. A verdict's counts agree with the comparisons that I can read.
11. My thresholds and verdicts never depend on another team's, or on its windows.
12. A rename moves all of a release's windows, or, if it's refused, none. No reply shows it half done.
13. A rename changes nothing about a window but its release, and neither loses nor repeats one.
14. Once I'm told that my password has changed, no unused code that was made with the old one lets anyone in, even if it was being made at that moment.
15. A canary breaches exactly when it exceeds every allowance. A move exceeds one only if it's beyond it by more than a billionth of that allowance.
16. On one copy of the server, a rename never makes another team wait, and an outsider's request never makes my team wait for one. This has two limits:
    - There's no cap on renames, and each takes one of its copy's connections to the database. So more than a dozen at once can hold up other teams. With 20 teams renaming 5,000 windows each at once, another team's store took 3.6 s. Set `SQL_POOL` to give a copy more than its 16 connections.
    - On another copy, each write of the renaming team takes a connection while it waits, so a dozen of them can hold up that copy until the rename ends.

## Other rules

### Windows
- A window includes its start and not its end, so two may touch. It starts in the years 1970 to 8999, to the microsecond, and lasts from a second to 366 days.
- An overlap gets 409 `overlap`, whatever the windows' kinds or mixes, and so does the same window sent again without an idempotency key. The refusal names the batch's first overlapping window, and takes about as long as storing the batch would.
- A mix has up to 100 classes, whose percentages have up to two decimal places and add up to exactly 100. Their order doesn't matter, and a class at 0 counts as absent.
- A window has 1 to 100 named figures, each between -1e100 and 1e100.
- A name in a window, a threshold or a rename has 1 to 200 bytes, with no control characters and no space at either end, in ASCII or beyond it. A request for thresholds or a verdict only refuses ASCII's. Names are matched exactly and sorted by bytes, so v10 comes before v9.
- A service or a release exists by having windows, though a service may have thresholds before that. Two teams may each have a "checkout".
- A batch that would take a team over its quota gets 409 `too_many_windows`.

### Comparisons
- The pipeline says which windows are baselines, window by window. Release names are never ranked by age, and an earlier canary is never used as a baseline. A baseline window of the canary's own release is passed over, so it may lie between the canary and its baseline.
- Of two equally near baselines, the one whose release name sorts last by bytes wins, whichever arrived first.
- Pairs are worked out on each read, so storing a nearer baseline, deleting one or renaming a release changes them. A baseline may be of any age, and may serve several canaries. A search's filter picks canaries, and never limits their baselines.
- `percent` ignores the baseline's sign. It's null if the baseline is zero, or so near it that the result overflows.
- Asking for the comparison of a baseline window gets 404 `not_a_canary`.

### Thresholds and verdicts
- A threshold's allowances are from 0 to 1e100, `tolerated` from 0 to 1,000,000, and `min_windows` from 1 to 1,000,000. No two of a service's share a metric, figure and `worse`. A bad list gets 400, and changes nothing. A service that has none has an empty list.
- Rule 15 goes by the `change` and `percent` that a canary's comparison reports. Where `percent` is null, any move the worse way exceeds `allowed_percent`.
- Only about 16 digits of a figure are kept. So a move of exactly the allowance is `within` if the allowance is at least a millionth of each figure's size, and can go either way with a smaller one: 1,000,000,000.1 to 1,000,000,000.2 breaches an `allowed_change` of 0.1. Allow a little more for such figures, or store them with fewer digits.
- A verdict covers all of the release's canaries, however many, from the thresholds and windows as they stood at one moment. It may take an hour, and is refused if its caller has left the team by the time that it's ready.
- `since` never limits the canaries' baselines. An empty one gets 400, so that a pipeline's unset variable can't bring back an earlier trial.
- A threshold's `worst` is the breached canary with the largest change, the earliest if several tie, or null.

### Renames
- A rename moves windows of either kind and every metric, and uses none of the quota. A missing or bad name gets 400, and so does a `to` that equals `from`. Otherwise, if the service has no windows of `from`, it gets 404.
- A rename that runs out of its 30 s gets 503, and moves nothing unless it was already committing, so count the windows of `from` to be sure.

### Searches
- A request that rule 8 covers gets 400 for its first unknown parameter, even an empty one, whatever else is wrong with it. A caller who would get 401, or 404 for being outside the team, still gets that. A request for thresholds or a verdict also names a parameter that's missing or malformed. A count ignores `limit` and `after`.
- Windows that a sort leaves tied are ordered by `id`, in the direction of the sort's last field.
- A filter or a sort sees `mix` and `figures` as a reply writes them, as in `{"read":80.00,"write":20.00}`.
- In a filter, `contains`, `starts_with` and `like` ignore the case of ASCII letters. A `like` has `%` for any run of characters and `_` for one, and no escape.
- Each page is of one moment. So if a search filters or sorts by `release`, pages that are read on either side of a rename may miss or repeat its windows.
- With `sort=figures` and large windows, the next page gets 400 if the previous page's last window was deleted.
- A page of 100 of the very largest comparisons can get 500. A smaller `limit` avoids that.

### People and keys
- Anyone may start any number of teams. So the limits only stop accidents: each new team has a fresh quota, and slow searches from four accounts can hold up every team.
- Someone outside a team gets 404 from its routes, without waiting for any rename, and someone whose role is too low gets 403. A key gets 401 on a route that's only for people, and so does a person on one that's only for keys.
- When an owner makes a key, invites someone or sets a role, a missing `password` gets 400 and a wrong one 403 `bad_password`, and neither changes anything. After five wrong guesses on any of those routes, there's one every 30 s, and the rest wait or get 429.
- A change of password gets 403 `bad_password` if the current one is wrong, and otherwise 400 `bad_password` if the new one is too weak.
- A key is shown once, and works until it's revoked, even if its maker's role changes. A removal revokes the person's keys for that team in the same step, whatever their role is by then. Those stay revoked if they rejoin, and the windows that the keys stored remain.
- An invitation works once, for whoever has its code, within a week. Removing anyone or setting their role cancels the team's open invitations.
- A team always has an owner, so the last one can't leave or step down (409 `last_owner`). An engineer can't leave unless an owner removes them.

### Requests, and who waits
- A batch or a list of thresholds may have a body of up to 2,000,000 bytes, and the other writes 65,536. A larger one gets 413 `too_large`.
- The reply to a request that has a password isn't kept. So a change of role that's repeated under its `Idempotency-Key` gets 409 `already_done`.
- Each copy of the server runs four of a person's or a key's reads at a time, counting verdicts. The rest wait, and get 429 `busy` after 25 s.
- Each copy works out two of a team's verdicts at a time, and four in all unless `SQL_POOL` is set. The rest wait, so two teams' very large verdicts can hold up other verdicts, though no write.
- A write waits for its team's rename, and for any other write that has the same caller and `Idempotency-Key`, even in another team. If it's still waiting at the end of its 30 s, it gets 429 `busy` or 503. Reads don't wait for a rename, and nor does accepting an invitation.
- A person's logout or change of password waits for the renames that they've already sent, and any that they send after it may wait for it. Their other writes don't, and nor do their keys'.

### Backups
- Restoring a backup brings back invitations that were used since. Setting anyone's role cancels them.
