# Baseline Window Archive

An HTTP service that stores each release's metric windows in Postgres. Pipelines store windows, and engineers search them. For each canary window, the archive picks the nearest earlier baseline window with the same traffic mix and length, and reports the differences. Owners set thresholds on those, and a pipeline asks whether its release passes them. A team sees only its own services.

The pipeline says which windows are baselines, and a canary is never compared with its own release. Of two equally near baselines, the one whose release name sorts last by bytes wins, so v9 beats v10.

## Running it
**The archive belongs on an organization's own network.** Anyone who can reach the server may join, and a search's timing may hint at other teams' names.

Build it with `stet build`, and start it on a database of Postgres 14 or later. It creates its own tables and the `btree_gist` extension, and several copies can share the database.

    DATABASE_URL=postgres://archive@localhost/archive tmp/main

It listens on `HOST` and `PORT`, which default to 127.0.0.1 and 8080. `HOSTS` lists the names that it answers to, and `MAX_WINDOWS_PER_TEAM` defaults to 10,000,000.

**Before you upgrade from a version whose keys outlasted their makers, have owners give their pipelines new keys.** The first start revokes every key whose maker has since been removed from its team, even if they've rejoined, so deployments that still use one will break. From then on, an older copy can't make a key, or remove someone who has one. Stop the older copies soon, since they still invite people without a password. Invitations that they made work for their week, unless an owner cancels them by setting anyone's role.

## An example
Join, start a team, and make a key for its pipeline:

```sh
field() { python3 -c "import json, sys; print(json.load(sys.stdin)['$1'])"; }
url=http://127.0.0.1:8080
token=$(curl -s $url/join --json '{"name": "ann", "password": "a long password"}' | field token)
team=$url/teams/$(curl -s $url/teams --oauth2-bearer $token --json '{"name": "Payments"}' | field id)
key=$(curl -s $team/keys --oauth2-bearer $token --json '{"label": "deploys", "password": "a long password"}' | field key)
```

Store a baseline and a canary, and compare them:

```sh
curl -s $team/windows --oauth2-bearer $key --json '{"service": "checkout", "release": "v1", "windows": [
  {"metric": "latency_ms", "kind": "baseline", "starts_at": "2027-01-07T09:00:00Z", "length_seconds": 600,
   "mix": {"read": 80, "write": 20}, "figures": {"mean": 40, "p99": 200}}]}'
curl -s $team/windows --oauth2-bearer $key --json '{"service": "checkout", "release": "v2", "windows": [
  {"metric": "latency_ms", "kind": "canary", "starts_at": "2027-01-07T09:30:00Z", "length_seconds": 600,
   "mix": {"read": 80, "write": 20}, "figures": {"mean": 38, "p99": 250}}]}'
curl -sG $team/comparisons --oauth2-bearer $token --data-urlencode 'filter=service = "checkout" and release = "v2"'
```

Each item has a `status` of `paired` or `unpaired`, the `canary`, the `baseline`, and `differences` such as `{"figure":"p99","baseline":200,"canary":250,"change":50,"percent":25}`.

**Round measured mixes to whole percents** before you store them, and keep their total at 100. Mixes only match if every share is equal, so a canary at 80.13% reads isn't paired with a baseline at 79.94%, and an unpaired canary can't be judged.

## Gating a pipeline on the verdict
An owner sets a service's thresholds once. This one lets p99 rise by up to 10%:

```sh
curl -s -X PUT $team/thresholds --oauth2-bearer $token --json '{"service": "checkout", "thresholds": [
  {"metric": "latency_ms", "figure": "p99", "worse": "higher", "allowed_percent": 10}]}'
```

After it has stored its canaries, the pipeline asks with its key. It should **only go on for `pass`,** since `inconclusive` means that there's too little evidence, and a request that fails gives no verdict at all. Here it stops, because p99 rose by 25%:

```sh
trial_started=2027-01-07T09:30:00Z
verdict=$(curl -fsSG $team/verdict --oauth2-bearer $key --data-urlencode service=checkout \
  --data-urlencode release=v2 --data-urlencode since=$trial_started | field verdict)
if [ "$verdict" != pass ]; then
  echo "Stopping the rollout: ${verdict:-no verdict}"
  exit 1
fi
```

`since` is optional. It leaves out canaries that start before it, so that a second trial is judged alone, and never limits their baselines. A canary with a mistyped future year counts in every later trial of its release, and can pass one that stored nothing.

| A threshold's field | What it says |
|-|-|
| `metric`, `figure` | Which figure it judges |
| `worse` | Whether `higher` or `lower` is worse |
| `allowed_change`, `allowed_percent` | How far the figure may move that way. Give either or both |
| `tolerated` | How many bad canaries to put up with, by default 0 |
| `min_windows` | How many good ones are needed, by default 1 |

Each canary of the threshold's metric counts as one of these:
- `unpaired`, if it has no baseline;
- `missing`, if it or its baseline lacks the figure;
- `breached`, if the figure moved the worse way, and that move exceeds every allowance that's given. Where the comparison's `percent` is null, any such move exceeds `allowed_percent`;
- `within`, otherwise.

**A move exceeds an allowance only if it's beyond it by more than a billionth of that allowance.** So 1 to 1.1 is within 10%, though rounding makes its `percent` 10.000000000000009, and any move the worse way exceeds an allowance of 0.

That has a limit for figures with very many digits, since only about 16 are kept. A move of exactly the allowance is `within` if the allowance is at least a millionth of each figure's size. With a smaller one it can go either way: 1,000,000,000.1 to 1,000,000,000.2 breaches an `allowed_change` of 0.1. Allow a little more for such figures, or store them in a form with fewer digits.

A threshold's `status` is `fail` if `breached` exceeds `tolerated`. It's `pass` if `breached`, `unpaired` and `missing` together don't, and `within` is at least `min_windows`. The `verdict` is `fail` if any threshold fails, and `pass` if there's at least one and all pass. Anything else is `inconclusive`, as is an unknown service or release.

The reply has `service`, `release`, `verdict` and `thresholds`. Each of those has its settings, its `status`, the four counts, and `worst`. That's the id of the breached canary with the largest change, the earliest if several tie, or null. `GET /windows/:id/comparison` shows what happened to it.

## Correcting a release's name
If a pipeline stored a rollout under the wrong name, an owner can move all of its windows to the right one, which may already have some:

```sh
curl -s $team/releases/rename --oauth2-bearer $token --json '{"service": "checkout", "from": "HEAD", "to": "v2"}'
```

The reply's `renamed` says how many windows moved, or it's 404 if the service has none of `from`. Each keeps its id and all else but its release. The old name isn't remembered, so mend the pipeline too.

If a window of `from` overlaps one of `to` that has the same metric, the rename gets 409 `overlap`, and nothing moves. Delete one of the two, and ask again.

**A release can be too large to rename.** There's no limit on the number of windows, but a rename has 30 seconds, like any other write. One that runs out of time gets 503, and moves nothing unless it was already committing, so count the windows of `from` to be sure. On a 4-core machine, 5,000 windows took under half a second, 200,000 took 20 seconds, and 400,000 were too many. The team's other writes wait until it ends, including the revoking of keys, so choose a quiet time for a large one. Other teams don't wait on that copy of the server, though they can on a second one (see NOTES.md).

## Routes
| Route | Who | What it does |
|-|-|-|
| `POST /join`, `POST /login` | anyone | Takes `name` and `password`, and returns a `token` |
| `POST /logout`, `POST /password` | a person | Ends the session, or takes `password` and `new_password` |
| `POST /teams`, `GET /teams` | a person | Starts a team with a `name`, or lists theirs |
| `POST /invitations/accept` | a person | Takes a `code`, and joins its team |
| `GET /healthz` | anyone | Says whether the server is ready |

These are under `/teams/:team`. An owner can do all that an engineer can.

| Route | Who | What it does |
|-|-|-|
| `POST /windows` | pipeline | Stores up to 1,000 windows of one release, all or none, and returns their `ids` |
| `GET /windows`, `GET /windows/count` | engineer | Searches or counts the windows |
| `GET /windows/:id` | engineer | Returns one window |
| `GET /comparisons` | engineer | Searches the canary windows, and compares each with its baseline |
| `GET /windows/:id/comparison` | engineer | Compares one canary window |
| `GET /verdict` | pipeline or engineer | Takes `service`, `release` and optionally `since`, and judges that release's canaries |
| `GET /thresholds` | engineer | Takes `service`, and returns its thresholds in the order set |
| `GET /people` | engineer | Lists the team's people |
| `PUT /thresholds` | owner | Takes a `service` and up to 100 `thresholds`, and replaces its whole list. An empty list clears it |
| `DELETE /windows/:id` | owner | Deletes a window |
| `POST /releases/rename` | owner | Takes `service`, `from` and `to`, gives all of that service's windows of the release `from` to `to`, and returns how many it `renamed` |
| `POST /invitations` | owner | Takes a `role` of `engineer` or `owner` and the caller's `password`, and returns a `code` |
| `PUT /people/:id` | owner | Takes a `role` and the caller's `password`, and gives a person that role |
| `DELETE /people/:id` | owner | Removes a person, and revokes the keys that they made for the team |
| `POST /keys`, `GET /keys`, `DELETE /keys/:id` | owner | Makes, lists or revokes pipeline keys |

**Before you remove someone, or leave a team yourself, give its pipelines new keys,** made by an owner who is staying. A removal revokes every key that the person made for the team, so deployments that still use one will break. `GET /keys` shows each key's `creator`.

**If an owner's password has leaked, change it, and then check each of their teams' people and keys.** The change ends their sessions, and cancels every open invitation of the teams that they own, whoever made it. But anyone who has already joined stays, and keys keep working. So read `GET /people` and `GET /keys`, and remove or revoke any that you don't know.

A search takes a `filter`, such as `metric in ("errors", "latency_ms") and starts_at >= 2027-01-07T09:00:00Z`, and a `sort`, such as `service,-starts_at`. Both can use `id`, `service`, `release`, `metric`, `kind`, `starts_at`, `ends_at` and `length_seconds`, and `mix` and `figures` as JSON text. A filter has `=`, `!=`, `<`, `<=`, `>`, `>=`, `in`, `contains`, `starts_with`, `like`, `and`, `or` and `not`. The default order is by `starts_at`.

`GET /windows`, `GET /windows/count` and `GET /comparisons` take only `filter`, `sort`, `limit` and `after`, and the count ignores the last two. Any other parameter, even an empty one, gets 400 with a message that names it. So to find one service, write `filter=service = "checkout"`, and not `service=checkout`. `GET /thresholds` and `GET /verdict` also name any parameter that's missing, malformed or unknown.

A list has up to 100 `items`, or fewer if you pass a `limit`. Pass its `next` as `after` to get the following page. An error has an `error` code and a `message`. To retry a batch safely, send the same `Idempotency-Key` header within a day. It's only recognized if the same pipeline key sends it.

## What's proved, and what's tested
The proofs cover the server's own code, and not its SQL. So for every rule below, it's only tested that the database finds or changes the right rows. Reading requests and writing the JSON of replies are only tested too.

**Proved:**
- **Pairs.** A canary is only compared with a baseline window of another release, with the same service, metric, traffic mix and length, that ends no later than the canary starts.
- **The nearest baseline.** Of the windows that the database finds, the nearest such one is chosen, and the canary is unpaired exactly when there's none. Both comparison routes do this for every canary that they found, and keep their order. That the database finds the nearest is only tested.
- **Differences.** Each figure of either window is reported once, in order of name. Its `change` is the canary's value minus the baseline's, and its `percent` is that as a share of the baseline's size. Both are null if one window lacks the figure. Otherwise, `percent` is only null if the baseline is zero or the result overflows. A rise is never shown as a fall or as a `change` of zero, and likewise for a fall.
- **Mixes.** A mix keeps each class's share, and drops only classes with no traffic. Equal mixes are written with their shares in the same order, so that the database can match them.
- **Storing.** A pipeline only gets its ids, in order, if each window of its batch went to the database once, as it was sent, with an end that fits its start and length. The database must also have accepted the batch, and the quota check passed for that many windows. The quota check itself is only tested. So is that a refusal names the first overlap, and leaves nothing stored.
- **Judging a canary.** It's `unpaired`, `missing`, `breached` or `within` by the rules under "Gating a pipeline on the verdict". It's only `within` or `breached` if it has a baseline and both have the figure. It's never `breached` if the figure got no worse. The rule of a billionth is applied in floating point, to the `change` and `percent` that the comparison reports. That it lets a move of exactly the allowance through is only tested.
- **Counting a canary.** It adds one to the right count of a threshold on its metric, and changes no other. The largest breach so far is kept, or the earliest if several tie.
- **The verdict.** Each threshold's status follows from its counts, and the verdict follows from the statuses. A threshold only passes if it counted a canary as `within`, and would still pass if all those counted as `unpaired` or `missing` had breached. The route that puts these steps together is only tested: that it uses the thresholds that were set, counts every canary once with its own baseline, and replies with that verdict and the right `worst`.
- **Renaming.** A rename only succeeds if the two names differ and the database reports at least one changed row, and `renamed` is the database's count. The rest is only tested: that the right windows get the new name, and that all of them move or none.
- **Access.** A route only gets a team's windows or thresholds from src/access.stet after the caller was looked up in that team, and found to have an allowed role. The lookup itself, and that the rows are only that team's, are only tested. For a verdict, it's only proved that a lookup succeeded, and not that it was for the same team as the rows.

**Checked when it's built or tested:** only src/access.stet can name a table. Only the routes that store, delete and rename windows use its methods for writing them, and no statement updates anything of a stored window but its release. Only the verdict's route uses its methods for a caller who may be either a key or a person. A route can't invite someone, set a role or make a key without a `Confirmed`, which only `Owner.confirm` can make. That function is proved to succeed only if the library accepted a password for its owner. The library's check, its limit on guesses, and that the password is the one in this request are only tested.

**Checked by the database on every write:** windows of one release and metric never overlap. Every new key has a maker, who can't be removed from its team while the key is still in it.

**Only tested:**
- **Against a plain list of windows,** with times that differ by a microsecond and results of several pages: the database's search for the nearest baseline, overlaps, quotas, renames, reading windows back, and random filters, sorts, counts and pages. Filters and sorts on `mix` and `figures` only have a few examples.
- **Against the comparisons that an engineer can read:** a verdict's counts, statuses and `worst`, for random windows, thresholds and `since`.
- **Against decimal arithmetic,** with figures and allowances of up to six digits: that a move of exactly the allowance is `within`, and the next larger one is `breached`.
- **Against a plain list of people, codes and keys:** who gets into a team, and which codes are open, after random invitations, changes of role or password, removals and revocations.
- **With random names and escapes:** that a search refuses each parameter that it doesn't know.
- **That no reply depends on another team's windows or thresholds.** One scene is played with and without their windows, and then every route is tried and its replies compared byte for byte, including refusals and stores. Random requests are compared in the same way, apart from new ids and the date header. Only those cover thresholds and verdicts, since the scene has none. How long a reply takes does depend on other teams, and can hint at their names (see NOTES.md).
- **On the built server,** by scripts that need `psql`: that a search, a page of comparisons or a verdict reads only a few times as many rows as its team has, even beside a much larger team; that storing or refusing a batch reads only a few rows for each of its windows, whatever statistics Postgres has (slow/large_archive.py times that among 650,000, and is run by hand); that one person's slow reads don't hold up other teams; that a verdict on 20,000 canaries takes under ten seconds; that a rename of 5,000 does too, and another copy never shows it half done; that on one copy, other teams are answered during a rename, whichever writes were sent before or during it, by whom, and under whichever idempotency key; that an outsider's 404 doesn't wait for a rename; that slow verdicts hold up no write, and aren't sent to a key that was revoked or a person who was removed meanwhile; and that busy keys can't hold up their revocation or their maker's removal, and store nothing after it.
- **By examples and simulations:** that every route keeps roles apart; that a batch is stored whole and once, through crashes and races; that a release is renamed whole, and that a person and their keys go together, through those too; that a list of thresholds is checked, and replaced whole; that a verdict is of one moment, while others set thresholds, store and delete; that a code that's made as its maker's password changes is refused or canceled; the upgrade of old keys; and names, accounts, invitations and keys.
