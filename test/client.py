# What the scripts share. They need the program's path in PROGRAM, a free port in PORT, and an empty
# database in DATABASE_URL.
import datetime
import http.client
import json
import os
import socket
import subprocess
import time
import urllib.parse

PORT = int(os.environ["PORT"])
PASSWORD = "a password for tests"


def start(port):
    server = subprocess.Popen([os.environ["PROGRAM"]], env={**os.environ, "PORT": str(port)})
    while server.poll() is None:
        try:
            socket.create_connection(("127.0.0.1", port)).close()
            return server
        except ConnectionRefusedError:
            time.sleep(0.05)
    raise AssertionError("the server didn't start")


def headers_for(token, idempotency_key):
    headers = {"Content-Type": "application/json"}
    if token:
        headers["Authorization"] = f"Bearer {token}"
    if idempotency_key:
        headers["Idempotency-Key"] = idempotency_key
    return headers


def send(token, method, path, body=None, port=PORT, idempotency_key=None):
    """Returns the connection, without waiting for a response."""
    headers = headers_for(token, idempotency_key)
    connection = http.client.HTTPConnection("127.0.0.1", port, timeout=60)
    connection.request(method, path, None if body is None else json.dumps(body), headers)
    return connection


def call(token, method, path, body=None, port=PORT):
    """Returns the response's status and its JSON."""
    connection = send(token, method, path, body, port)
    response = connection.getresponse()
    reply = response.status, json.loads(response.read())
    connection.close()
    return reply


def window(minute, kind="baseline", **fields):
    starts_at = datetime.datetime(2027, 1, 1) + datetime.timedelta(minutes=minute)
    return {
        "metric": "latency",
        "kind": kind,
        "starts_at": starts_at.isoformat() + "Z",
        "length_seconds": 60,
        "mix": {"read": 100},
        "figures": {"mean": minute},
        **fields,
    }


def batch_of_20_metrics(number):
    return [window(50 * number + i // 20, metric=f"metric {i % 20}") for i in range(1000)]


def long_name(number):
    """Returns a name of the greatest length, which doesn't compress."""
    return f"{number:04}" + os.urandom(98).hex()


def threshold(**fields):
    return {"metric": "latency", "figure": "mean", "worse": "higher", "allowed_percent": 10, **fields}


def join(name):
    """Returns the new account, which has an `id` and a `token`."""
    return call(None, "POST", "/join", {"name": name, "password": PASSWORD})[1]


class Team:
    """`owner` is the token of its first owner, and `key` is a key that they made."""

    def __init__(self, name):
        self.name = name
        self.owner = join(name)["token"]
        self.path = "/teams/" + call(self.owner, "POST", "/teams", {"name": name})[1]["id"]
        self.key = self.add_key()["key"]

    def add_key(self, maker=None):
        """Returns its `id` and the `key` itself. `maker` is an owner's token."""
        body = {"label": "deploys", "password": PASSWORD}
        return call(maker or self.owner, "POST", f"{self.path}/keys", body)[1]

    def invite(self, role):
        """Returns the body that accepts the invitation."""
        return call(self.owner, "POST", f"{self.path}/invitations", {"role": role, "password": PASSWORD})[1]

    def add_person(self, token, role):
        assert call(token, "POST", "/invitations/accept", self.invite(role))[0] == 200

    def store(self, release, windows, service="checkout", port=PORT):
        batch = {"service": service, "release": release, "windows": windows}
        return call(self.key, "POST", f"{self.path}/windows", batch, port)

    def rename(self, old, new, service="checkout", port=PORT):
        body = {"service": service, "from": old, "to": new}
        return call(self.owner, "POST", f"{self.path}/releases/rename", body, port)

    def set_thresholds(self, thresholds, service="checkout"):
        body = {"service": service, "thresholds": thresholds}
        assert send(self.owner, "PUT", f"{self.path}/thresholds", body).getresponse().status == 204

    def get(self, path, **query):
        return call(self.owner, "GET", f"{self.path}{path}?{urllib.parse.urlencode(query)}")

    def all(self, path, **query):
        items, after = [], ""
        while after is not None:
            status, page = self.get(path, after=after, **query)
            assert status == 200, page
            items += page["items"]
            after = page.get("next")
        return items


def psql_command():
    return ["psql", "-XAtq", "-v", "ON_ERROR_STOP=1", os.environ["DATABASE_URL"]]


def sql(statement):
    return subprocess.check_output(psql_command() + ["-c", statement], text=True).strip()


CONNECTIONS = """
    select count(*) from pg_stat_activity
    where datname = current_database() and backend_type = 'client backend' and pid <> pg_backend_pid()
"""


def wait_for_no_connections():
    """A connection may only add to Postgres's statistics as it closes."""
    while sql(CONNECTIONS) != "0":
        time.sleep(0.02)
