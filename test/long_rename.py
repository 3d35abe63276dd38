#!/usr/bin/env python3
# Who waits for a rename. Each one here is stuck on a locked window until the test lets it go, so a
# request that's answered meanwhile hasn't waited for it.
import concurrent.futures
import contextlib
import copy
import http.client
import itertools
import json
import pathlib
import re
import select
import threading
import time

from client import PASSWORD, PORT, Team, call, headers_for, send, sql, start, threshold, window
from waiting import LOCKED_OUT, are_all_waiting, holding, let_them_start

MANY = 20  # The server has 16 connections to the database.
RENAME = {"service": "checkout", "from": "HEAD", "to": "v2"}
numbers = itertools.count()


def new_team():
    return Team(f"team{next(numbers)}")


def other_team_of(team):
    """Returns a new team that has the same owner, with a session of its own."""
    other = copy.copy(team)
    other.owner = call(None, "POST", "/login", {"name": team.name, "password": PASSWORD})[1]["token"]
    other.path = "/teams/" + call(other.owner, "POST", "/teams", {"name": "other"})[1]["id"]
    other.key = other.add_key()["key"]
    return other


def status_at_once(connection):
    """This allows for a busy machine, but not for the 10 s that a repeat waits in the database."""
    assert select.select([connection.sock], [], [], 5)[0], "it's waiting"
    return connection.getresponse().status


def new_batch(team, size=1):
    """Returns the arguments of `send`."""
    batch = {"service": "checkout", "release": "v1", "windows": [window(next(numbers)) for _ in range(size)]}
    return team.key, "POST", f"{team.path}/windows", batch


def send_store(team):
    return send(*new_batch(team))


class Upload:
    """A request that stops ten bytes into its body."""

    def __init__(self, token, method, path, body, idempotency_key=None):
        content = json.dumps(body or {}).ljust(20).encode()
        headers = {**headers_for(token, idempotency_key), "Content-Length": len(content)}
        self.connection = http.client.HTTPConnection("127.0.0.1", PORT, timeout=60)
        self.connection.request(method, path, content[:10], headers)
        self.rest = content[10:]

    def finish(self):
        self.connection.send(self.rest)
        return self.connection


def check_is_answered(team):
    assert status_at_once(send_store(team)) == 201
    assert status_at_once(send(team.owner, "GET", f"{team.path}/windows/count")) == 200
    assert status_at_once(send(team.key, "GET", f"{team.path}/verdict?service=checkout&release=v2")) == 200


# Every route that writes, with a valid body.
WRITES = {
    "POST /join": {"name": "a name", "password": PASSWORD},
    "POST /login": {"name": "a name", "password": PASSWORD},
    "POST /logout": None,
    "POST /password": {"password": PASSWORD, "new_password": PASSWORD},
    "POST /teams": {"name": "another"},
    "POST /invitations/accept": {"code": "no such code"},
    "POST /teams/:team/invitations": {"role": "engineer", "password": PASSWORD},
    "PUT /teams/:team/people/:id": {"role": "owner", "password": PASSWORD},
    "DELETE /teams/:team/people/:id": None,
    "POST /teams/:team/keys": {"label": "spare", "password": PASSWORD},
    "DELETE /teams/:team/keys/:id": None,
    "POST /teams/:team/windows": {"service": "checkout", "release": "v0", "windows": [window(0)]},
    "DELETE /teams/:team/windows/:id": None,
    "POST /teams/:team/releases/rename": {**RENAME, "from": "no such release"},
    "PUT /teams/:team/thresholds": {"service": "checkout", "thresholds": [threshold()]},
}
TEAM_WRITES = [route for route in WRITES if ":team" in route]


def check_that_no_write_is_left_out():
    source = "".join(path.read_text() for path in pathlib.Path(__file__).parent.parent.glob("src/**/*.stet"))
    assert set(re.findall(r'"((?:POST|PUT|PATCH|DELETE) /[^"]*)"', source)) == set(WRITES)


def request_for(route, caller, team):
    """Returns the arguments of `send`, for the owner or the key of the team `caller`."""
    method, path = route.split()
    path = path.replace("/teams/:team", team.path).replace(":id", "00000000-0000-4000-8000-000000000000")
    return caller.key if path.endswith("/windows") else caller.owner, method, path, WRITES[route]


@contextlib.contextmanager
def renaming(team, just_before=lambda: None, idempotency_key="K"):
    """The team's owner is renaming throughout the block. It's given the id of the one window, at minute 0."""
    [id] = team.store("HEAD", [window(0)])[1]["ids"]
    with holding(f"update metric_window set release = release where id = '{id}'"):
        just_before()
        rename = send(team.owner, "POST", f"{team.path}/releases/rename", RENAME, idempotency_key=idempotency_key)
        while sql(LOCKED_OUT + "and query like '%set release%'") == "0":
            time.sleep(0.02)
        yield id
        assert are_all_waiting([rename])
    assert rename.getresponse().status == 200


def own_writes_wait_outside_the_database():
    """A team's writes wait for its rename without taking the connections that other teams need."""
    a, b, count = new_team(), new_team(), 2 * MANY
    batches = [{"service": "checkout", "release": "v2", "windows": [window(minute)]} for minute in range(count)]
    with renaming(a, idempotency_key=None) as id:
        stuck = [send(a.key, "POST", f"{a.path}/windows", batch) for batch in batches]
        stuck += [send(a.owner, "POST", f"{a.path}/releases/rename", RENAME) for _ in range(count)]
        let_them_start()
        assert sql(LOCKED_OUT) == "1"
        check_is_answered(b)
        assert a.get(f"/windows/{id}")[1]["release"] == "HEAD"
        assert are_all_waiting(stuck)
    statuses = [each.getresponse().status for each in stuck]
    assert statuses == [409] + [201] * (count - 1) + [404] * count, statuses


def slow_upload_of_a_rename():
    """A rename only holds up the team's writes once all of it has arrived."""
    team = new_team()
    upload = Upload(team.owner, "POST", f"{team.path}/releases/rename", RENAME)
    time.sleep(0.5)
    assert status_at_once(send_store(team)) == 201
    assert are_all_waiting([upload.connection])
    upload.connection.close()


def outsider_who_is_renaming():
    a, b = new_team(), new_team()
    spare = b.add_key()
    with renaming(a):
        renames = [send(a.owner, "POST", f"{b.path}/releases/rename", RENAME, idempotency_key="K") for _ in range(3)]
        time.sleep(0.2)
        assert status_at_once(send_store(b)) == 201
        assert status_at_once(send(b.owner, "DELETE", f"{b.path}/keys/{spare['id']}")) == 204
        assert [status_at_once(each) for each in renames] == [404] * 3
        thresholds = {"service": "checkout", "thresholds": [threshold()]}
        assert status_at_once(send(b.owner, "PUT", f"{a.path}/thresholds", thresholds)) == 404


def outsiders_never_wait():
    """That's whether it's the outsider who is renaming, or the team that they write to."""
    a, b = new_team(), new_team()
    with renaming(a):
        for route, (caller, team), key in itertools.product(TEAM_WRITES, [(a, b), (b, a)], [None, "K"]):
            sent = [send(*request_for(route, caller, team), idempotency_key=key) for _ in range(MANY)]
            check_is_answered(b)
            assert [status_at_once(each) for each in sent] == [404] * MANY, (route, key)


def repeats_hold_up_nobody():
    """A request under the rename's key may wait to see how that ends, but even its own team mustn't."""
    a, b = new_team(), new_team()
    b.add_person(a.owner, "owner")
    routes = ["POST /teams", "POST /invitations/accept"] + TEAM_WRITES
    routes.remove("POST /teams/:team/windows")  # That's for keys, whose idempotency keys are their own.
    with renaming(a):
        sent = []
        for route in routes:
            sent += [send(*request_for(route, a, b), idempotency_key="K") for _ in range(MANY)]
            time.sleep(0.1)
            check_is_answered(b)
    statuses = {each.getresponse().status for each in sent}
    assert statuses == {201, 409}, statuses  # Only an invitation ignores the key.


def retry_passes_an_upload_that_has_stalled():
    team = new_team()
    request = new_batch(team, 1000)
    stalled = Upload(*request, idempotency_key="K")
    time.sleep(0.2)
    assert status_at_once(send(*request, idempotency_key="K")) == 201
    assert status_at_once(stalled.finish()) == 201
    assert team.get("/windows/count")[1]["count"] == 1000


def batches_that_were_on_their_way():
    a, b = new_team(), new_team()
    uploads = [Upload(*new_batch(a)) for _ in range(16)]
    time.sleep(0.3)
    with renaming(a):
        sent = [each.finish() for each in uploads]
        time.sleep(0.3)
        check_is_answered(b)
    assert [each.getresponse().status for each in sent] == [201] * 16
    assert a.get("/windows/count", filter='release = "v1"')[1]["count"] == 16


def one_code_sent_many_times():
    a, b, newcomer = new_team(), new_team(), new_team().owner
    code = a.invite("owner")
    with renaming(a):
        sent = [send(newcomer, "POST", "/invitations/accept", code) for _ in range(16)]
        time.sleep(0.3)
        check_is_answered(b)
    assert sorted(each.getresponse().status for each in sent) == [200] + [404] * 15


def only_the_rename_waits_in_the_database():
    """That's however far the team's other writes had got when it began."""
    b = new_team()
    for route in TEAM_WRITES:
        alone = new_team()
        usual = [send(*request_for(route, alone, alone)).getresponse().status for _ in range(2)]
        a, sent = new_team(), []
        request = request_for(route, a, a)

        def send_many():
            sent.extend(send(*request) for _ in range(MANY))

        uploads = [Upload(*request) for _ in range(MANY)]
        with renaming(a, just_before=send_many):
            sent.extend(each.finish() for each in uploads)
            send_many()
            time.sleep(0.3)
            assert sql(LOCKED_OUT) == "1", route
            check_is_answered(b)
        statuses = sorted(each.getresponse().status for each in sent)
        assert statuses == usual[:1] + usual[1:] * (len(sent) - 1), (route, statuses)


def renaming_owners_other_team():
    """Whatever they do to their own account meanwhile, their other team and its keys go on."""
    for route in [route for route in WRITES if route not in TEAM_WRITES + ["POST /join", "POST /login"]]:
        a = new_team()
        b = other_team_of(a)
        with renaming(a):
            assert b.store("HEAD", [window(0)])[0] == 201
            assert status_at_once(send(b.owner, "POST", f"{b.path}/releases/rename", RENAME)) == 200
            sent = [send(*request_for(route, a, a)) for _ in range(MANY)]
            time.sleep(0.3)
            assert sql(LOCKED_OUT) == "1", route
            check_is_answered(b)
            assert status_at_once(send(*request_for("PUT /teams/:team/thresholds", b, b))) == 204
        statuses = sorted(each.getresponse().status for each in sent)
        assert statuses == {
            "POST /logout": [204] * MANY,
            "POST /password": [200] + [401] * (MANY - 1),
            "POST /teams": [201] * MANY,
            "POST /invitations/accept": [404] * MANY,
        }[route], (route, statuses)


def rename_gets_a_turn_among_busy_pipelines():
    team, done = new_team(), threading.Event()
    assert team.store("HEAD", [window(0)])[0] == 201

    def keep_storing():
        while not done.is_set():
            assert call(*new_batch(team, 20))[0] == 201

    with concurrent.futures.ThreadPoolExecutor(MANY) as pool:
        runs = [pool.submit(keep_storing) for _ in range(MANY)]
        try:
            time.sleep(0.3)
            assert status_at_once(send(team.owner, "POST", f"{team.path}/releases/rename", RENAME)) == 200
        finally:
            done.set()
    for run in runs:
        run.result()


def changes_to_people_who_share_a_team():
    """Neither another team of the renaming owner's, nor another owner of the renaming team, waits."""
    a, b, c = new_team(), new_team(), new_team()
    b.add_person(a.owner, "owner")
    a.add_person(c.owner, "owner")
    [person] = [f"{b.path}/people/{each['id']}" for each in b.all("/people") if each["name"] == a.name]
    keys = [b.add_key(a.owner) for _ in range(2)]
    code = a.invite("owner")
    with renaming(a):
        assert status_at_once(send(b.owner, "DELETE", f"{b.path}/keys/{keys[0]['id']}")) == 204
        assert status_at_once(send(b.owner, "PUT", person, {"role": "engineer", "password": PASSWORD})) == 204
        assert status_at_once(send(b.owner, "DELETE", person)) == 204
        assert status_at_once(send(*request_for("POST /password", c, c))) == 200
        assert status_at_once(send(b.owner, "POST", "/invitations/accept", code)) == 404


check_that_no_write_is_left_out()
server = start(PORT)
try:
    own_writes_wait_outside_the_database()
    slow_upload_of_a_rename()
    outsider_who_is_renaming()
    outsiders_never_wait()
    repeats_hold_up_nobody()
    retry_passes_an_upload_that_has_stalled()
    batches_that_were_on_their_way()
    one_code_sent_many_times()
    only_the_rename_waits_in_the_database()
    renaming_owners_other_team()
    rename_gets_a_turn_among_busy_pipelines()
    changes_to_people_who_share_a_team()
finally:
    server.kill()
