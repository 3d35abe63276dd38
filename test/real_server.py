#!/usr/bin/env python3
# Runs two copies of the built server on one database, with the largest requests that it allows. It
# needs the program's path in PROGRAM, a free port in PORT, and an empty database in DATABASE_URL.
import concurrent.futures
import datetime
import http.client
import json
import os
import socket
import subprocess
import time
import urllib.parse

PORTS = [int(os.environ["PORT"]), int(os.environ["PORT"]) + 1]


def start(port):
    server = subprocess.Popen([os.environ["PROGRAM"]], env={**os.environ, "PORT": str(port)})
    while server.poll() is None:
        try:
            socket.create_connection(("127.0.0.1", port)).close()
            return server
        except ConnectionRefusedError:
            time.sleep(0.05)
    raise AssertionError("the server didn't start")


def call(token, method, path, body=None, port=PORTS[0]):
    """Returns the response's status and its JSON."""
    headers = {"Content-Type": "application/json"}
    if token:
        headers["Authorization"] = f"Bearer {token}"
    connection = http.client.HTTPConnection("127.0.0.1", port, timeout=60)
    connection.request(method, path, None if body is None else json.dumps(body), headers)
    response = connection.getresponse()
    reply = response.status, json.loads(response.read())
    connection.close()
    return reply


def window(minute, kind="baseline", **fields):
    starts_at = datetime.datetime(2027, 1, 1) + datetime.timedelta(minutes=minute)
    return {
        "metric": "latency",
        "kind": kind,
        "starts_at": starts_at.isoformat() + "Z",
        "length_seconds": 60,
        "mix": {"read": 100},
        "figures": {"mean": minute},
        **fields,
    }


def long_name(number):
    """Returns a name of the greatest length, which doesn't compress."""
    return f"{number:04}" + os.urandom(98).hex()


class Team:
    def __init__(self, name):
        password = "a password for tests"
        self.owner = call(None, "POST", "/join", {"name": name, "password": password})[1]["token"]
        self.path = "/teams/" + call(self.owner, "POST", "/teams", {"name": name})[1]["id"]
        new_key = {"label": "deploys", "password": password}
        self.key = call(self.owner, "POST", f"{self.path}/keys", new_key)[1]["key"]

    def store(self, release, windows, service="checkout", port=PORTS[0]):
        batch = {"service": service, "release": release, "windows": windows}
        return call(self.key, "POST", f"{self.path}/windows", batch, port)

    def get(self, path, **query):
        return call(self.owner, "GET", f"{self.path}{path}?{urllib.parse.urlencode(query)}")

    def all(self, path, **query):
        items, after = [], ""
        while after is not None:
            status, page = self.get(path, after=after, **query)
            assert status == 200, page
            items += page["items"]
            after = page.get("next")
        return items


def longest_batches():
    team = Team("long")
    assert team.store("v1", [window(2 * i) for i in range(1001)])[0] == 400
    assert team.store("v1", [window(2 * i) for i in range(1000)])[0] == 201
    status, refusal = team.store("v1", [window(2 * i + 1) for i in range(999)] + [window(0)])
    assert status == 409 and refusal["message"].startswith("windows[999] "), refusal
    assert team.store("v2", [window(2 * i + 1, "canary") for i in range(1000)])[0] == 201
    assert [each["differences"][0]["change"] for each in team.all("/comparisons")] == [1] * 1000


def widest_windows():
    team, service, releases = Team("wide"), long_name(0), [long_name(1), long_name(2)]
    wide = {"metric": long_name(3), "mix": {long_name(i): 1 for i in range(100)}}
    for offset, kind in enumerate(["baseline", "canary"]):
        figures = {long_name(i): -1.2345678901234567e99 for i in range(100)}
        windows = [window(2 * i + offset, kind, figures=figures, **wide) for i in range(100)]
        for first in range(0, 100, 45):  # 45 of these nearly fill a body.
            status, reply = team.store(releases[offset], windows[first : first + 45], service)
            assert status == 201, reply
    assert [len(each["differences"]) for each in team.all("/comparisons")] == [200] * 100
    assert len(team.all("/windows", sort="mix,figures,service", limit=70)) == 200


def extreme_times():
    team, year = Team("extreme"), 366 * 86400
    first = window(0, starts_at="1970-01-01T01:00:00+01:00", length_seconds=year)
    last = window(0, "canary", starts_at="8999-12-31T23:59:59.999999Z", length_seconds=year)
    assert team.store("v1", [first])[0] == 201 and team.store("v2", [last])[0] == 201
    [pair] = team.all("/comparisons", filter="starts_at > 0001-01-01 and ends_at < 9999-12-31")
    assert pair["baseline"]["starts_at"] == "1970-01-01T00:00:00.000Z", pair
    assert pair["canary"]["ends_at"] == "9001-01-01T23:59:59.999999Z", pair


def hostile_filters():
    team = Team("hostile")
    for text in ["(" * 5000, "not " * 2000, " or ".join(["id = id"] * 501), "service = '\0'"]:
        status, reply = team.get("/windows", filter=text)
        assert status == 400, (text[:20], reply)
    assert team.all("/windows", filter='service = "\'; drop table metric_window; --"') == []


def racing_copies():
    team = Team("racing")

    def send(number):
        windows = [window(number // 4 * 10 + number % 4, length_seconds=300)]
        return team.store("v1", windows, port=PORTS[number % 2])[0]

    with concurrent.futures.ThreadPoolExecutor(8) as pool:
        statuses = list(pool.map(send, range(80)))
    assert sorted(statuses) == [201] * 20 + [409] * 60, statuses
    return team


servers = []
try:
    servers += [start(port) for port in PORTS]
    longest_batches()
    widest_windows()
    extreme_times()
    hostile_filters()
    raced = racing_copies()

    servers[0].kill()
    servers[0].wait()
    servers[0] = start(PORTS[0])
    assert raced.get("/windows/count") == (200, {"count": 20})
finally:
    for each in servers:
        each.kill()
