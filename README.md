# Baseline Window Archive

This HTTP service tells a deployment pipeline whether a new release is doing worse than the old one.

Pipelines store *windows*, each of which summarizes one metric over a stretch of time. A *canary* window is from a release that's on trial, and a *baseline* window is from an old version. The archive compares each canary with the nearest earlier baseline of another release that has the same traffic mix and length. Owners set thresholds on the differences, and the pipeline asks whether its release passes them. Engineers can search the windows and comparisons. A team sees only its own services.

## Running it
You need Stet, and a database on Postgres 14 or later. The server creates its own tables and the `btree_gist` extension, and several copies can share the database.

    stet build
    DATABASE_URL=postgres://archive@localhost/archive tmp/main

It listens on `HOST` and `PORT`, which default to 127.0.0.1 and 8080. `HOSTS` lists the names that it answers to, and `MAX_WINDOWS_PER_TEAM` defaults to 10,000,000.

**Keep it on your organization's own network.** Anyone who can reach it may join, and a search's timing may hint that a name is common in other teams, though not in which.

## Judging a release
Paste these examples in order into a second shell. They need python3, and curl 7.82 or later. First join, start a team, and make a key for its pipeline:

```sh
field() { python3 -c "import json, sys; print(json.load(sys.stdin)['$1'])"; }
url=http://127.0.0.1:8080
token=$(curl -s $url/join --json '{"name": "ann", "password": "a long password"}' | field token)
team=$url/teams/$(curl -s $url/teams --oauth2-bearer $token --json '{"name": "Payments"}' | field id)
key=$(curl -s $team/keys --oauth2-bearer $token --json '{"label": "deploys", "password": "a long password"}' | field key)
```

The pipeline stores a baseline of v1 and a canary of v2, and gets their `ids`:

```sh
curl -s $team/windows --oauth2-bearer $key --json '{"service": "checkout", "release": "v1", "windows": [
  {"metric": "latency_ms", "kind": "baseline", "starts_at": "2027-01-07T09:00:00Z", "length_seconds": 600,
   "mix": {"read": 80, "write": 20}, "figures": {"mean": 40, "p99": 200}}]}'
curl -s $team/windows --oauth2-bearer $key --json '{"service": "checkout", "release": "v2", "windows": [
  {"metric": "latency_ms", "kind": "canary", "starts_at": "2027-01-07T09:30:00Z", "length_seconds": 600,
   "mix": {"read": 80, "write": 20}, "figures": {"mean": 38, "p99": 250}}]}'
```

**Round measured mixes to whole percents,** and keep their total at 100. Mixes only match if every share is equal, and a canary that has no baseline can't be judged.

An engineer compares the two:

```sh
curl -sG $team/comparisons --oauth2-bearer $token --data-urlencode 'filter=service = "checkout" and release = "v2"'
```

Each item has a `status` of `paired` or `unpaired`, the `canary`, the `baseline`, and `differences` such as `{"figure":"p99","baseline":200,"canary":250,"change":50,"percent":25}`.

An owner sets the service's thresholds once. This one lets p99 rise by up to 10%:

```sh
curl -s -X PUT $team/thresholds --oauth2-bearer $token --json '{"service": "checkout", "thresholds": [
  {"metric": "latency_ms", "figure": "p99", "worse": "higher", "allowed_percent": 10}]}'
```

The pipeline then asks for a verdict. It should **only go on for `pass`,** since `inconclusive` means that there's too little evidence, and a request that fails gives no verdict. This prints `Stopping the rollout: fail`, because p99 rose by 25%:

```sh
gate() {
  verdict=$(curl -fsSG $team/verdict --oauth2-bearer $key --data-urlencode service=checkout \
    --data-urlencode "release=$1" --data-urlencode "since=$2" | field verdict)
  if [ "$verdict" != pass ]; then
    echo "Stopping the rollout: ${verdict:-no verdict}"
    return 1
  fi
}
gate v2 2027-01-07T09:30:00Z
```

In a pipeline's script, end that last line with `|| exit 1`. The optional `since` leaves out canaries that start before it, so that a second trial is judged alone. But a canary with a mistyped future year counts in every later trial of its release, and can pass one that stored nothing.

## Correcting a release's name
An owner can move all of a release's windows to another name, which may already have some. Here the pipeline stores a canary under `HEAD` by mistake, and the rename replies `{"renamed":1}`:

```sh
curl -s $team/windows --oauth2-bearer $key --json '{"service": "checkout", "release": "HEAD", "windows": [
  {"metric": "latency_ms", "kind": "canary", "starts_at": "2027-01-07T09:40:00Z", "length_seconds": 600,
   "mix": {"read": 80, "write": 20}, "figures": {"mean": 39, "p99": 210}}]}'
curl -s $team/releases/rename --oauth2-bearer $token --json '{"service": "checkout", "from": "HEAD", "to": "v2"}'
```

The old name isn't remembered, so mend the pipeline too. If two windows of one metric would overlap, the rename gets 409 `overlap` and nothing moves, so delete one and ask again.

**Choose a quiet time for a large rename.** The team's other writes wait for it, including the revoking of keys, and it has only 30 seconds. On four cores, 5,000 windows took under half a second, but 200,000 took 20 seconds or more. So a release of that size can be too large to rename.

## How a verdict is reached
| A threshold's field | What it says |
|-|-|
| `metric`, `figure` | Which figure it judges |
| `worse` | Whether `higher` or `lower` is worse |
| `allowed_change`, `allowed_percent` | How far the figure may move that way. Give either or both |
| `tolerated` | How many bad canaries to put up with, by default 0 |
| `min_windows` | How many good ones are needed, by default 1 |

Each canary of the threshold's metric counts as one of these:
- `unpaired`, if it has no baseline;
- `missing`, if it or its baseline lacks the figure;
- `breached`, if the figure moved the worse way, beyond every allowance by more than a billionth of that allowance;
- `within`, otherwise. So 1 to 1.1 is within 10%, though rounding makes its `percent` 10.000000000000009.

A threshold's `status` is `fail` if `breached` exceeds `tolerated`. It's `pass` if `breached`, `unpaired` and `missing` together don't, and `within` is at least `min_windows`. The `verdict` is `fail` if any threshold fails, and `pass` if there's at least one and all pass. Anything else is `inconclusive`, as is an unknown service or release.

The reply also lists the `thresholds`, each with its settings, its `status`, the four counts, and the id of its `worst` canary.

## Routes
| Route | Who | What it does |
|-|-|-|
| `POST /join`, `POST /login` | anyone | Takes `name` and `password`, and returns a `token` |
| `POST /logout`, `POST /password` | a person | Ends the session, or takes `password` and `new_password` |
| `POST /teams`, `GET /teams` | a person | Starts a team with a `name`, or lists theirs |
| `POST /invitations/accept` | a person | Takes a `code`, and joins its team |
| `GET /healthz` | anyone | Says whether the server is ready |

The rest are under `/teams/:team`. An owner can do all that an engineer can.

| Route | Who | What it does |
|-|-|-|
| `POST /windows` | pipeline | Stores up to 1,000 windows of one release, all or none |
| `GET /windows`, `GET /windows/count`, `GET /comparisons` | engineer | Searches or counts the windows, or compares the canaries among them |
| `GET /windows/:id`, `GET /windows/:id/comparison` | engineer | Returns one window, or compares one canary |
| `GET /verdict` | pipeline or engineer | Judges a `release` of a `service` |
| `GET /thresholds` | engineer | Returns a `service`'s thresholds, in the order set |
| `GET /people` | engineer | Lists the team's people |
| `PUT /thresholds` | owner | Replaces a service's whole list with up to 100, or with none |
| `DELETE /windows/:id` | owner | Deletes a window |
| `POST /releases/rename` | owner | Renames a release |
| `POST /invitations` | owner | Takes a `role` of `engineer` or `owner` and the caller's `password`, and returns a `code` |
| `PUT /people/:id`, `DELETE /people/:id` | owner | Takes the same and sets a person's role, or removes them |
| `POST /keys`, `GET /keys`, `DELETE /keys/:id` | owner | Makes, lists or revokes pipeline keys |

A search takes only `filter`, `sort`, `limit` and `after`. A filter looks like `metric in ("errors", "latency_ms") and starts_at >= 2027-01-07T09:00:00Z`, and has `=`, `!=`, `<`, `<=`, `>`, `>=`, `in`, `contains`, `starts_with`, `like`, `and`, `or` and `not`. A sort looks like `service,-starts_at`, and defaults to `starts_at`. Both can use `id`, `service`, `release`, `metric`, `kind`, `starts_at`, `ends_at`, `length_seconds`, `mix` and `figures`.

A list has up to 100 `items`, or fewer if you pass a `limit`. Pass its `next` as `after` to get the following page. An error has an `error` code and a `message`. To retry a batch safely, send the same `Idempotency-Key` header within a day, and with the same pipeline key, or it won't be recognized. NOTES.md has the finer rules and limits.

## What's proved, and what's tested
`stet prove --thorough` runs the proofs, and `stet test --thorough --scripts` runs the tests, some of which need `psql`. The proofs cover the server's own code, and not its SQL. So it's only tested that the database finds or changes the right rows, and that requests are read and replies are written correctly.

**These are proved:**
- **Pairs.** A canary is only compared with a baseline of another release, with the same service, metric, mix and length, that ends no later than the canary starts. Of the windows that the database finds, the nearest such one is chosen, and the canary is unpaired exactly when there's none. Both comparison routes do this for every canary that they found.
- **Differences.** Each figure of either window is reported once. Where they aren't null, its `change` is the canary's value minus the baseline's, and its `percent` is that as a share of the baseline's size. A missing figure is never taken for zero, and a rise is never shown as a fall.
- **Mixes.** A mix keeps every share but those of zero, and equal mixes are written in the same order.
- **Storing.** A pipeline only gets its ids if the database accepted each window once, as it was sent, and the quota check passed. That check itself is only tested.
- **Verdicts.** Judging one canary, adding it to a threshold's counts, and turning the counts into a verdict each follow the rules above, in floating point. A threshold only passes if it counted a canary as `within`, and would still pass if all those counted as `unpaired` or `missing` had breached. It's only tested that the route uses the right thresholds, counts every canary once with its own baseline, and replies with the result.
- **Renaming.** A rename only succeeds if the two names differ and the database changed some rows, and `renamed` is the database's count.
- **Access.** A route only gets windows or thresholds after a lookup found that its caller has an allowed role in that team. For a verdict, it isn't proved that the lookup was for the same team. Confirming a password only succeeds if the server library accepted one for that owner. The lookup and the library's check are only tested.

**These are enforced by the tools or the database.** Only the module `access` can name a table. Only the routes that store, delete and rename windows can write them, and no statement updates anything of a window but its release. No route can invite someone, set a role or make a key without confirming a password. The database refuses overlapping windows, a new key that has no maker, and a removal that leaves a key behind.

**The rest is only tested:**
- Random stores, renames, searches, comparisons, verdicts and changes to a team are compared with slow, plain models. Filters and sorts on `mix` and `figures` only have a few examples.
- A move of exactly the allowance is checked against decimal arithmetic, with up to six digits.
- Every route is tried in every role, and with and without another team's windows. Only random requests check that verdicts don't depend on another team's thresholds.
- Simulated crashes and races check that batches, renames and removals are whole, and that a verdict is of one moment.
- Scripts run the built server. They check the largest requests, how many rows a request reads, who waits for a rename or a slow read, and this page's examples. slow/large_archive.py times an archive of 650,000 windows, and is run by hand.
- Names, parameters, accounts, invitations, keys and the upgrade of old keys have tests of their own.

## Looking after a team
**Before you remove someone or leave a team, give its pipelines new keys,** made by an owner who is staying. A removal revokes every key that the person made for the team. `GET /keys` shows each key's `creator`.

**If an owner's password has leaked, change it.** That ends their sessions, and cancels every open invitation of the teams that they own, whoever made it. Anyone who has already joined stays, and keys keep working, so check `GET /people` and `GET /keys` in each team.

**Before you upgrade from a version whose keys outlasted their makers, give pipelines new keys too.** The first start revokes every key whose maker has since been removed from its team, even if they've rejoined. Stop the older copies soon. They can no longer make a key or remove someone who has one, but they still invite people without a password. Setting anyone's role cancels those invitations.
