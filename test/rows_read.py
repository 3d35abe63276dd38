#!/usr/bin/env python3
# Counts the rows that Postgres reads to answer a request. Unlike a time, that's the same on any
# machine, and a small archive shows what would take minutes in a large one.
import contextlib
import time

from client import PORT, Team, sql, start, window

CONNECTIONS = """
    select count(*) from pg_stat_activity
    where datname = current_database() and backend_type = 'client backend' and pid <> pg_backend_pid()
"""

ROWS_READ = """
    select seq_tup_read + (select sum(idx_tup_read) from pg_stat_user_indexes where relid = t.relid)
    from pg_stat_user_tables t where relname = 'metric_window'
"""


# A connection may only report what it read as it closes, so each measurement has its own server.
@contextlib.contextmanager
def server():
    running = start(PORT)
    try:
        yield
    finally:
        running.kill()
        running.wait()
    while sql(CONNECTIONS) != "0":
        time.sleep(0.02)


def measure(team, path, **query):
    """Returns how many rows a request reads, and its reply."""
    before = int(sql(ROWS_READ))
    with server():
        status, reply = team.get(path, **query)
    assert status == 200, reply
    return int(sql(ROWS_READ)) - before, reply


def store_run(team, release, first_minute, count=1000, service="checkout", **fields):
    windows = [window(first_minute + i, **fields) for i in range(count)]
    assert team.store(release, windows, service)[0] == 201


def release_that_goes_back_on_trial():
    with server():
        team = Team("retrial")
        store_run(team, "v1", 0, count=1)
        store_run(team, "v2", 1)
        store_run(team, "v2", 1001, count=100, kind="canary")
    sql("analyze metric_window")
    rows, page = measure(team, "/comparisons")
    assert [each["baseline"]["release"] for each in page["items"]] == ["v1"] * 100
    assert 100 <= rows <= 4 * 1101, rows


with server():
    sql("alter table metric_window set (autovacuum_enabled = false)")  # The tests say when to analyze.
release_that_goes_back_on_trial()
