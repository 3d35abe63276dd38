# Notes

## Open questions
- What should happen if more than a dozen teams rename at the same moment? Each rename needs one of its copy's connections to the database, so that many can take them all, and hold up other teams in spite of rule 16. A cap on renames would break that rule too, by making one team's rename wait for another's. For now there's no cap, and `SQL_POOL` gives a copy more connections.

## Rules that must always hold
1. My canary is only compared with a baseline window of another release of the same service and metric, with its traffic mix and length, that ended no later than it started.
2. The baseline is the nearest such window. My canary is reported as unpaired exactly when there is none.
3. The differences that I'm shown are the canary's figures minus the baseline's. A figure that's missing is never taken for zero.
4. Two windows of one release and metric never overlap, even if pipelines store them at the same moment, or an owner renames a release.
5. Nobody outside my team sees or changes its windows. Once someone is out of it, neither they nor any key that they made can. My searches, counts and pages come out as if other teams' services didn't exist.
6. Windows that my pipeline was told are stored stay stored, once each, until an owner deletes them. If it was refused, none of that batch is stored.
7. A session alone, without its password, can never give anyone a place, a role or a key in my team.
8. A search never ignores a parameter that it doesn't know, and nor does a request for thresholds or a verdict.
9. A release never passes for want of evidence. If it passes, it would still pass if every canary that couldn't be judged had breached.
10. A verdict's counts agree with the comparisons that I can read.
11. My thresholds and verdicts never depend on another team's, or on its windows.
12. A rename moves all of a release's windows, or, if it's refused, none. No reply shows it half done.
13. A rename changes nothing about a window but its release, and neither loses nor repeats one.
14. Once I'm told that my password has changed, no unused code that was made with the old one lets anyone in, even if it was being made at that moment.
15. A canary breaches exactly when it exceeds every allowance. A move exceeds one only if it's beyond it by more than a billionth of that allowance.
16. On one copy of the server, a rename never makes another team wait, and an outsider's request never makes my team wait for one.

## Other rules
- A window includes its start and not its end, so two may touch. An overlap gets 409 `overlap`, whatever the windows' kinds or mixes, and so does the same window sent again without an idempotency key. The refusal names the batch's first overlapping window, and takes about as long as storing the batch would, however large the archive is.
- A window starts in the years 1970 to 8999, to the microsecond, and lasts from a second to 366 days. It may be in the future.
- A mix has up to 100 classes, whose percentages have up to two decimal places and add up to exactly 100. Mixes match only if every share is equal. Their order doesn't matter, and a class at 0 counts as absent.
- A window has 1 to 100 named figures, each between -1e100 and 1e100. A batch's body may be up to 2 MB.
- `percent` is the change as a share of the baseline's size, ignoring its sign. It's null if the baseline is zero, or so near it that the result overflows.
- The pipeline says which windows are baselines, window by window. So a release has canary windows while it's on trial, and baseline windows once it's the old version. Release names are never ranked by age, and an earlier canary window is never used as a baseline.
- A canary is never compared with its own release, since that would hide a regression. So one of that release's baseline windows may lie between a canary and its baseline.
- Of two equally near baselines, the one whose release name sorts last by bytes wins, whichever arrived first.
- Pairs are worked out on each read, so storing a nearer baseline, deleting one or renaming a release changes them. A baseline may be of any age, and may serve several canaries. A search's filter picks canaries, and never limits their baselines.
- Asking for the comparison of a baseline window gets 404 `not_a_canary`.
- A threshold's `metric` and `figure` are named as in a window. Its allowances are from 0 to 1e100, `tolerated` from 0 to 1,000,000, and `min_windows` from 1 to 1,000,000. No two of a service's share a metric, figure and `worse`. A bad list gets 400, and changes nothing.
- Rule 15 goes by the `change` and `percent` that a canary's comparison reports, which aren't rounded to suit it. Where `percent` is null, any move the worse way exceeds `allowed_percent`.
- A verdict covers all of the release's canaries, however many. It's worked out on each request, from the thresholds and windows as they stood at one moment, and doesn't hold up the team's writes.
- A verdict's `since` leaves out canaries that start before it, and never limits their baselines. An empty `since` gets 400, so that a pipeline's unset variable can't bring back an earlier trial.
- A service that has no thresholds has an empty list of them, and its releases are `inconclusive`. So is a release that has no canaries. Neither gets 404.
- A service or a release exists by having windows, though a service may have thresholds before that. Its name belongs to the team, so two teams may each have a "checkout".
- An owner's rename gives every window of one service's release `from`, of either kind, to the release `to`, which may already have some. It takes no password, and uses none of the quota. The old name isn't remembered, so a later batch that's sent under it is stored under it.
- A rename that would make two windows overlap is refused whole, with 409 `overlap`.
- A rename that takes over 30 s gets 503, so a release of some hundreds of thousands of windows can be too large to rename.
- Each page of a search is of one moment, so pages that are read on either side of a rename may miss or repeat its windows, if the search filters or sorts by `release`.
- A rename's three names follow the rules for names in a window. A missing or bad one gets 400, and so does a `to` that equals `from`. Otherwise, if the service has no windows of `from`, it gets 404.
- Names in a window have 1 to 200 bytes, with no control characters and no space at either end, in ASCII or beyond it. They're matched exactly and sorted by bytes, so v10 comes before v9.
- A request that rule 8 covers is refused for its first unknown parameter, whatever else is wrong with it. A caller who would get 401, or 404 for being outside the team, still gets that.
- Windows that a sort leaves tied are ordered by `id`, in the direction of the sort's last field.
- A filter or a sort sees `mix` and `figures` as a reply writes them, as in `{"read":80.00,"write":20.00}`.
- In a filter, `contains`, `starts_with` and `like` ignore the case of ASCII letters. A `like` has `%` for any run of characters and `_` for one, and no escape.
- Anyone who can reach the server may join and start any number of teams. So the limits only stop accidents: each new team has a fresh quota, and slow searches from four accounts can hold up every team.
- The time that a search takes may hint that a service, release or metric is common in other teams, though not in which.
- Someone outside a team gets 404 from its routes, without waiting for any rename, and someone whose role is too low gets 403.
- A pipeline's key only stores windows and asks for verdicts, and a person's session never stores windows. Either gets 401 on a route that's only for the other.
- Making a key, inviting someone and setting a role each take the caller's own `password`, whatever the role. Removing someone doesn't. A missing one gets 400 and a wrong one 403 `bad_password`, and neither changes anything. After five wrong guesses on any of those routes, there's one every 30 s, and the rest wait or get 429.
- The reply to a request that has a password isn't kept. So a change of role that's repeated under its `Idempotency-Key` gets 409 `already_done`.
- A write waits for any other that has the same caller and `Idempotency-Key`, even if that's for another team. If it's still waiting at the end of its 30 s, it gets 429 `busy` or 503.
- A key is shown once, and works until it's revoked.
- Removing a person revokes every key that they made for that team, in the same step, whatever their role is by then, and even if they remove themselves. Those keys stay revoked if they rejoin, and the windows that the keys stored remain. A change of role revokes nothing, and nor does a removal that's refused.
- An invitation works once, for whoever has its code, within a week. Removing anyone or setting their role cancels the team's open invitations. Those that an older version made without a password work out their week.
- A change of password cancels the open invitations of every team that the person owns, whoever made them. It cancels none of a team where they're an engineer, or if it's refused, and it revokes no key.
- Only an owner can remove someone, so an engineer can't leave alone.
- A team always has an owner, so the last one can't leave or step down (409 `last_owner`).
- A batch that would take a team over its quota gets 409 `too_many_windows`.
- Each copy of the server runs four of a person's reads at a time. The rest wait, and get 429 `busy` after 25 s. The same goes for a key's.
- Each copy also works out two of a team's verdicts at a time, and four in all unless `SQL_POOL` is set. The rest wait, so two teams' very large verdicts can hold up other verdicts, though nothing else. A request for one may take an hour, and is refused if its caller has left the team by the time that it's ready.
- While a rename runs, its team's other writes wait. Its reads don't, and nor does accepting one of its invitations. A write that's still waiting at the end of its 30 s gets 429 `busy` or 503. On another copy of the server, each such write takes a connection to the database, so a dozen of them can hold up that copy until the rename ends.
- A person's logout or change of password waits for the renames that they've already sent, and any that they send after it may wait for it. Their other writes don't, and nor do their keys'.
