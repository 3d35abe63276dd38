#!/usr/bin/env python3
# Someone is removed while their keys are storing windows as fast as they can. A deadlock would hold
# the team and most of the database's connections for a second, and there could be one for each key.
import concurrent.futures
import itertools
import time

from client import PASSWORD, PORT, Team, call, send, sql, start, wait_for_no_connections, window

KEYS = 40


def add_owner(team, name):
    person = call(None, "POST", "/join", {"name": name, "password": PASSWORD})[1]
    grant = {"role": "owner", "password": PASSWORD}
    invitation = call(team.owner, "POST", f"{team.path}/invitations", grant)[1]
    assert call(person["token"], "POST", "/invitations/accept", invitation)[0] == 200
    return person


def store_until_refused(team, key, deadline):
    """Returns how many batches were stored."""
    for stored in itertools.count():
        assert time.monotonic() < deadline, "the key still works"
        batch = {"service": "checkout", "release": key["id"], "windows": [window(stored)]}
        status, reply = call(key["key"], "POST", f"{team.path}/windows", batch)
        if status != 201:
            assert status == 401, reply  # Its code depends on how far the request had got.
            assert call(key["key"], "POST", f"{team.path}/windows", batch)[1]["error"] == "bad_key"
            return stored


def remove_while_busy(team, name):
    person, new_key = add_owner(team, name), {"label": "deploys", "password": PASSWORD}
    keys = [call(person["token"], "POST", f"{team.path}/keys", new_key)[1] for _ in range(KEYS)]
    before = team.get("/windows/count")[1]["count"]
    with concurrent.futures.ThreadPoolExecutor(KEYS) as pool:
        runs = [pool.submit(store_until_refused, team, key, time.monotonic() + 45) for key in keys]
        time.sleep(0.5)
        removal = send(team.owner, "DELETE", f"{team.path}/people/{person['id']}").getresponse()
        assert removal.status == 204, removal.status
        once_removed = team.get("/windows/count")[1]["count"]
        stored = sum(run.result() for run in runs)
    assert once_removed == before + stored == team.get("/windows/count")[1]["count"]
    assert len(team.all("/keys")) == 1


server = start(PORT)
try:
    busy_team = Team("ann")
    for leaver in ["bob", "cy", "di"]:
        remove_while_busy(busy_team, leaver)
finally:
    server.kill()
wait_for_no_connections()
deadlocks = sql("select deadlocks from pg_stat_database where datname = current_database()")
assert deadlocks == "0", f"{deadlocks} deadlocks"
