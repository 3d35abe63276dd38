#!/usr/bin/env python3
# Who waits for a rename. Each one here is stuck on a locked window until the test lets it go, so a
# request that's answered meanwhile hasn't waited for it.
import contextlib
import itertools
import select
import time

from client import PASSWORD, PORT, Team, call, send, sql, start, threshold, window
from waiting import RUNNING, are_all_waiting, holding

LOCKED_OUT = RUNNING + "and wait_event_type = 'Lock'"
RENAME = {"service": "checkout", "from": "HEAD", "to": "v2"}
numbers = itertools.count()


def new_team():
    return Team(f"team{next(numbers)}")


def status_at_once(connection):
    """This allows for a busy machine, but not for the 10 s that a repeat waits in the database."""
    assert select.select([connection.sock], [], [], 5)[0], "it's waiting"
    return connection.getresponse().status


def send_store(team):
    batch = {"service": "checkout", "release": "v1", "windows": [window(next(numbers))]}
    return send(team.key, "POST", f"{team.path}/windows", batch)


def add_key(team):
    return call(team.owner, "POST", f"{team.path}/keys", {"label": "spare", "password": PASSWORD})[1]


@contextlib.contextmanager
def renaming(team):
    """The team's owner is renaming throughout the block, under the idempotency key K."""
    [id] = team.store("HEAD", [window(next(numbers))])[1]["ids"]
    with holding(f"update metric_window set release = release where id = '{id}'"):
        rename = send(team.owner, "POST", f"{team.path}/releases/rename", RENAME, idempotency_key="K")
        while sql(LOCKED_OUT) == "0":
            time.sleep(0.02)
        yield
        assert are_all_waiting([rename])
    assert rename.getresponse().status == 200


def outsider_who_is_renaming():
    a, b = new_team(), new_team()
    spare = add_key(b)
    with renaming(a):
        renames = [send(a.owner, "POST", f"{b.path}/releases/rename", RENAME, idempotency_key="K") for _ in range(3)]
        time.sleep(0.2)
        assert status_at_once(send_store(b)) == 201
        assert status_at_once(send(b.owner, "DELETE", f"{b.path}/keys/{spare['id']}")) == 204
        assert [status_at_once(each) for each in renames] == [404] * 3
        thresholds = {"service": "checkout", "thresholds": [threshold()]}
        assert status_at_once(send(b.owner, "PUT", f"{a.path}/thresholds", thresholds)) == 404


server = start(PORT)
try:
    outsider_who_is_renaming()
finally:
    server.kill()
