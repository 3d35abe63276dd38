#!/usr/bin/env python3
# One caller sends more slow requests than the server has connections to the database. Another team
# has to be answered while those are all still waiting.
import select
import time
import urllib.parse

from client import PORT, Team, long_name, send, sql, start, window

MANY = 40

RUNNING = """
    select count(*) from pg_stat_activity
    where datname = current_database() and state = 'active' and pid <> pg_backend_pid()
"""


def let_them_start():
    while sql(RUNNING) == "0":
        time.sleep(0.02)
    time.sleep(0.5)


def are_all_waiting(connections):
    return select.select([each.sock for each in connections], [], [], 0)[0] == []


def slow_searches(ours, theirs):
    figures = {long_name(i): 1 for i in range(100)}
    for first in range(0, 1800, 90):
        assert theirs.store("wide", [window(first + i, figures=figures) for i in range(90)])[0] == 201
    query = urllib.parse.urlencode({"filter": " or ".join(f'figures contains "z{i}"' for i in range(490))})
    slow = [send(theirs.owner, "GET", f"{theirs.path}/windows/count?{query}") for _ in range(MANY)]
    let_them_start()
    assert ours.store("v1", [window(0)])[0] == 201
    assert ours.get("/windows/count") == (200, {"count": 1})
    assert are_all_waiting(slow)

    for each in slow:
        each.close()  # This cancels the search.
    while sql(RUNNING) != "0":
        time.sleep(0.02)


server = start(PORT)
try:
    teams = Team("quiet"), Team("noisy")
    slow_searches(*teams)
finally:
    server.kill()
