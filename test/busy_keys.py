#!/usr/bin/env python3
# Keys are revoked, or their maker is removed, while they're storing windows as fast as they can. Each
# deadlock would hold the team and most of the database's connections for a second.
import concurrent.futures
import itertools
import time

from client import PORT, Team, call, join, send, sql, start, wait_for_no_connections, window

MANY = 40


def store_until_refused(team, key, release, deadline):
    """Returns how many batches were stored."""
    for stored in itertools.count():
        assert time.monotonic() < deadline, "the key still works"
        batch = {"service": "checkout", "release": release, "windows": [window(stored)]}
        status, reply = call(key["key"], "POST", f"{team.path}/windows", batch)
        if status != 201:
            assert status == 401, reply  # Its code depends on how far the request had got.
            assert call(key["key"], "POST", f"{team.path}/windows", batch)[1]["error"] == "bad_key"
            return stored


def delete_while_busy(team, path, keys):
    before, deadline = team.get("/windows/count")[1]["count"], time.monotonic() + 45
    with concurrent.futures.ThreadPoolExecutor(len(keys)) as pool:
        runs = [
            pool.submit(store_until_refused, team, key, f"{key['id']}-{number}", deadline)
            for number, key in enumerate(keys)
        ]
        time.sleep(0.5)
        status = send(team.owner, "DELETE", team.path + path).getresponse().status
        assert status == 204, status
        once_deleted = team.get("/windows/count")[1]["count"]
        stored = sum(run.result() for run in runs)
    assert once_deleted == before + stored == team.get("/windows/count")[1]["count"]
    assert len(team.all("/keys")) == 1


def remove_person(team, name):
    person = join(name)
    team.add_person(person["token"], "owner")
    keys = [team.add_key(person["token"]) for _ in range(MANY)]
    delete_while_busy(team, f"/people/{person['id']}", keys)


def revoke_one_key(team):
    key = team.add_key()
    delete_while_busy(team, f"/keys/{key['id']}", [key] * MANY)


server = start(PORT)
try:
    busy_team = Team("ann")
    for leaver in ["bob", "cy", "di"]:
        remove_person(busy_team, leaver)
    revoke_one_key(busy_team)
finally:
    server.kill()
wait_for_no_connections()
deadlocks = sql("select deadlocks from pg_stat_database where datname = current_database()")
assert deadlocks == "0", f"{deadlocks} deadlocks"
