#!/usr/bin/env python3
# Counts the rows that Postgres reads to answer a request. Unlike a time, that's the same on any
# machine, and a small archive shows what would take minutes in a large one.
import contextlib
import itertools
import random

from client import PORT, Team, batch_of_20_metrics, send, sql, start, threshold, wait_for_no_connections, window

ROWS_READ = """
    select seq_tup_read + (select sum(idx_tup_read) from pg_stat_user_indexes where relid = t.relid)
    from pg_stat_user_tables t where relname = 'metric_window'
"""


# A connection may only report what it read as it closes, so each measurement has its own server.
@contextlib.contextmanager
def server():
    running = start(PORT)
    try:
        yield
    finally:
        running.kill()
        running.wait()
    wait_for_no_connections()


def rows_read_by(request):
    """Returns how many rows a request reads, and its result."""
    before = int(sql(ROWS_READ))
    with server():
        result = request()
    return int(sql(ROWS_READ)) - before, result


def measure(team, path, **query):
    rows, (status, reply) = rows_read_by(lambda: team.get(path, **query))
    assert status == 200, reply
    return rows, reply


def store_run(team, release, first_minute, count=1000, service="checkout", **fields):
    windows = [window(first_minute + i, **fields) for i in range(count)]
    assert team.store(release, windows, service)[0] == 201


def release_that_goes_back_on_trial():
    with server():
        team = Team("retrial")
        store_run(team, "v1", 0, count=1)
        store_run(team, "v2", 1)
        store_run(team, "v2", 1001, count=100, kind="canary")
    sql("analyze metric_window")
    rows, page = measure(team, "/comparisons")
    assert [each["baseline"]["release"] for each in page["items"]] == ["v1"] * 100
    assert 100 <= rows <= 4 * 1101, rows


# Each is a way for a window not to suit a canary of v2.
NEAR_MISSES = [
    {"release": "v2"},
    {"service": "search"},
    {"metric": "errors"},
    {"mix": {"write": 100}},
    {"length_seconds": 59},
    {"kind": "canary"},
    {"first_minute": 9000},
]


def pages_cost_no_more_than_the_archive():
    """However many windows the canaries have to pass over, a page only does that a few times."""
    with server():
        team = Team("crowded")
        store_run(team, "v1", 0)
        for number, difference in enumerate(NEAR_MISSES):
            store_run(team, **{"release": f"r{number}", "first_minute": 1000, **difference})
        store_run(team, "v2", 2000, count=100, kind="canary")
        windows = team.get("/windows/count")[1]["count"]
        team.set_thresholds([threshold()])

    # The first plans are made before Postgres knows of this team.
    for _ in range(2):
        for sort in ["starts_at", "-starts_at", "id"]:
            rows, page = measure(team, "/comparisons", filter='release = "v2"', sort=sort)
            assert [each["baseline"]["figures"]["mean"] for each in page["items"]] == [999] * 100
            assert rows <= 4 * windows, (sort, rows)
        rows, verdict = measure(team, "/verdict", service="checkout", release="v2")
        assert verdict["thresholds"][0]["breached"] == 100 and rows <= 4 * windows, (rows, verdict)
        sql("analyze metric_window")


def beside_a_large_team():
    """Returns a team that has 1,000 windows, which share no name with the other team's 20,000."""
    with server():
        ours, theirs = Team("small"), Team("large")
        ours.set_thresholds([threshold(metric="our metric")], "our service")
        ours.set_thresholds([threshold(metric="their metric")], "their service")
        store_run(ours, "ours", 0, 900, "our service", metric="our metric")
        store_run(ours, "ours", 900, 100, "our service", metric="our metric", kind="canary")
        for batch in range(20):
            store_run(theirs, "theirs", 1000 * batch, service="their service", metric="their metric")
    sql("analyze metric_window")
    return ours


def search_by_id_for_another_teams_service(team):
    rows, page = measure(team, "/windows", filter='service = "their service"', sort="id", limit=1)
    assert page["items"] == [] and rows <= 2 * 1000, rows


def verdicts_cost_no_more_than_the_teams_own_windows(team):
    for service, release in [("our service", "ours"), ("their service", "theirs")]:
        rows, _ = measure(team, "/verdict", service=service, release=release)
        assert rows <= 4 * 1000, (service, rows)


FIELDS = "id service release metric kind starts_at ends_at length_seconds mix figures".split()


def searches_cost_no_more_than_the_teams_own_windows(team):
    """Postgres expects the second filter to pass most rows, and the third to pass none."""
    for filter in ["", 'release = "theirs" and starts_at > 2027-01-02', 'metric = "nobody has it"']:
        requests = [("/windows", field) for field in FIELDS]
        requests += [("/windows/count", ""), ("/comparisons", ""), ("/comparisons", "-id")]
        for path, sort in requests:
            rows, _ = measure(team, path, filter=filter, sort=sort, limit=1)
            assert rows <= 4 * 1000, (path, filter, sort, rows)


def verdict_in_an_archive_that_has_grown():
    """Postgres mustn't keep a plan that only suited the table when it had one row."""
    sql("truncate metric_window")
    before = int(sql(ROWS_READ))
    with server():
        team = Team("growing")
        team.set_thresholds([threshold()])
        store_run(team, "v1", 0, count=1)
        sql("analyze metric_window")
        for _ in range(100):
            assert team.get("/verdict", service="checkout", release="v2")[0] == 200
        store_run(team, "v1", 1, count=999)
        store_run(team, "v2", 1, kind="canary")
        verdict = team.get("/verdict", service="checkout", release="v2")[1]
    assert verdict["thresholds"][0]["unpaired"] == 0, verdict
    rows = int(sql(ROWS_READ)) - before
    assert rows <= 4 * 2000, rows


def archive_with_a_new_service():
    """Postgres has statistics on the team's ten releases of checkout, and none on cart."""
    sql("truncate metric_window")
    with server():
        team = Team("backfill")
        for number in range(20):
            assert team.store(f"v{number // 2}", batch_of_20_metrics(number))[0] == 201
        sql("analyze metric_window")
        for number in range(3):
            assert team.store("first", batch_of_20_metrics(number), "cart")[0] == 201
    return team


def check_refusal(team, service, release, windows, position):
    rows, (status, reply) = rows_read_by(lambda: team.store(release, windows, service))
    assert status == 409 and reply["message"].startswith(f"windows[{position}] "), reply
    assert rows <= 4 * len(windows), (service, release, position, rows)


def repeated_batch_of_a_new_service(team):
    check_refusal(team, "cart", "first", batch_of_20_metrics(2), 0)
    check_refusal(team, "cart", "first", batch_of_20_metrics(3)[:999] + batch_of_20_metrics(2)[:1], 999)
    assert measure(team, "/windows/count", filter='service = "cart"')[1] == {"count": 3000}


def writes_cost_no_more_than_their_own_windows(team):
    """That's whatever Postgres knows of their names, and wherever a batch overlaps."""
    rng, numbers = random.Random(1), itertools.count(100)
    names = [("checkout", "v9"), ("checkout", "new"), ("cart", "first"), ("search", "v9")]
    for _ in range(2):
        for service, release in names:
            stored = batch_of_20_metrics(next(numbers))
            rows, (status, reply) = rows_read_by(lambda: team.store(release, stored, service))
            assert status == 201 and rows <= 4 * 1000, (service, release, rows)
            path = f"{team.path}/windows/{reply['ids'].pop()}"
            rows, status = rows_read_by(lambda: send(team.owner, "DELETE", path).getresponse().status)
            assert status == 204 and rows <= 4, (service, release, rows)

            for overlaps_its_own_batch in [False, True]:
                windows = batch_of_20_metrics(next(numbers))
                positions = sorted(rng.sample(range(1, 1000), 3))
                for position in positions:
                    windows[position] = rng.choice(windows[:position] if overlaps_its_own_batch else stored[:-1])
                check_refusal(team, service, release, windows, positions[0])
        sql("analyze metric_window")


with server():
    sql("alter table metric_window set (autovacuum_enabled = false)")  # The tests say when to analyze.
release_that_goes_back_on_trial()
pages_cost_no_more_than_the_archive()
small_team = beside_a_large_team()
search_by_id_for_another_teams_service(small_team)
searches_cost_no_more_than_the_teams_own_windows(small_team)
verdicts_cost_no_more_than_the_teams_own_windows(small_team)
verdict_in_an_archive_that_has_grown()
backfilling_team = archive_with_a_new_service()
repeated_batch_of_a_new_service(backfilling_team)
writes_cost_no_more_than_their_own_windows(backfilling_team)
