#!/usr/bin/env python3
# One caller sends more slow requests than the server has connections to the database. Another team
# has to be answered while those are all still waiting.
import select
import socket
import time
import urllib.parse

from client import PASSWORD, PORT, Team, call, long_name, send, sql, start, threshold, window
from waiting import RUNNING, are_all_waiting, holding, let_them_start

MANY = 40


def slow_searches(ours, theirs):
    figures = {long_name(i): 1 for i in range(100)}
    for first in range(0, 1800, 90):
        assert theirs.store("wide", [window(first + i, figures=figures) for i in range(90)])[0] == 201
    query = urllib.parse.urlencode({"filter": " or ".join(f'figures contains "z{i}"' for i in range(490))})
    slow = [send(theirs.owner, "GET", f"{theirs.path}/windows/count?{query}") for _ in range(MANY)]
    let_them_start()
    assert ours.store("v1", [window(0)])[0] == 201
    assert ours.get("/windows/count") == (200, {"count": 1})
    assert are_all_waiting(slow)

    for each in slow:
        each.close()  # This cancels the search.
    while sql(RUNNING) != "0":
        time.sleep(0.02)


def locked(table):
    return holding(f"lock table {table}")


def stuck_reads(ours, theirs):
    """Whichever read is slow, other teams go on, and its own caller's reads all get a turn."""
    [id] = theirs.store("v1", [window(0, "canary")])[1]["ids"]
    for path in ["/windows", "/windows/count", f"/windows/{id}", f"/windows/{id}/comparison", "/comparisons"]:
        with locked("metric_window"):
            stuck = [send(theirs.owner, "GET", theirs.path + path) for _ in range(MANY)]
            let_them_start()
            assert ours.get("/people")[0] == 200
            assert call(ours.owner, "POST", "/teams", {"name": "another"})[0] == 201
            assert are_all_waiting(stuck), path
        assert [each.getresponse().status for each in stuck] == [200] * MANY, path


def read_that_gets_no_turn(team):
    with locked("metric_window"):
        stuck = [send(team.owner, "GET", f"{team.path}/windows") for _ in range(4)]
        while sql(RUNNING + "and wait_event_type = 'Lock'") != "4":
            time.sleep(0.02)
        assert call(team.owner, "POST", "/teams", {"name": "writes don't wait"})[0] == 201
        status, reply = team.get("/people")
        assert status == 429 and reply["error"] == "busy", reply
    for each in stuck:
        each.close()
    assert team.get("/people")[0] == 200


def add_engineer(team, name):
    """Returns their token, and their path in the team."""
    token = call(None, "POST", "/join", {"name": name, "password": PASSWORD})[1]["token"]
    known = {each["id"] for each in team.all("/people")}
    code = call(team.owner, "POST", f"{team.path}/invitations", {"role": "engineer", "password": PASSWORD})[1]["code"]
    call(token, "POST", "/invitations/accept", {"code": code})
    [id] = {each["id"] for each in team.all("/people")} - known
    return token, f"/people/{id}"


def stuck_verdicts(team):
    """Verdicts hold up no write, leave room for other teams' verdicts, and only go to those still in the team."""
    team.set_thresholds([threshold()])
    new_key = {"label": "gates", "password": PASSWORD}
    keys = [call(team.owner, "POST", f"{team.path}/keys", new_key)[1] for _ in range(MANY)]
    (removed, removed_path), (promoted, promoted_path) = add_engineer(team, "removed"), add_engineer(team, "promoted")

    def ask(token):
        return send(token, "GET", f"{team.path}/verdict?service=checkout&release=v2")

    with locked("threshold_list"):
        running = [ask(key["key"]) for key in keys[:2]]
        let_them_start()
        queued = [ask(token) for token in [key["key"] for key in keys[2:]] + [removed, promoted]]
        let_them_start()
        [id] = team.store("v2", [window(0, "canary")])[1]["ids"]
        for path in [f"/windows/{id}", f"/keys/{keys[0]['id']}", f"/keys/{keys[2]['id']}", removed_path]:
            assert send(team.owner, "DELETE", team.path + path).getresponse().status == 204
        promotion = {"role": "owner", "password": PASSWORD}
        assert send(team.owner, "PUT", team.path + promoted_path, promotion).getresponse().status == 204
        assert are_all_waiting(running + queued)
        assert sql(RUNNING + "and wait_event_type = 'Lock'") == "2"
    statuses = [each.getresponse().status for each in running + queued]
    assert statuses == [401, 200, 401] + [200] * (MANY - 3) + [404, 200], statuses


def stuck_verdicts_of_many_teams():
    teams = [Team(f"asker{number}") for number in range(10)]
    with locked("threshold_list"):
        stuck = [send(each.key, "GET", f"{each.path}/verdict?service=a&release=b") for each in teams * 2]
        let_them_start()
        assert [each.store("v1", [window(0)])[0] for each in teams] == [201] * 10
        assert are_all_waiting(stuck)
        assert sql(RUNNING + "and wait_event_type = 'Lock'") == "4"
    assert [each.getresponse().status for each in stuck] == [200] * 20


def stuck_rename(ours, theirs):
    """A team's writes wait for its rename without taking the connections that other teams need."""
    [id] = theirs.store("HEAD", [window(0)], "renamed")[1]["ids"]
    body = {"service": "renamed", "from": "HEAD", "to": "v2"}

    def rename():
        return send(theirs.owner, "POST", f"{theirs.path}/releases/rename", body)

    def store(minute):
        batch = {"service": "renamed", "release": "v2", "windows": [window(minute)]}
        return send(theirs.key, "POST", f"{theirs.path}/windows", batch)

    with holding(f"update metric_window set release = release where id = '{id}'"):
        stuck = [rename()]
        let_them_start()
        stuck += [store(minute) for minute in range(MANY)] + [rename() for _ in range(MANY)]
        let_them_start()
        assert sql(RUNNING + "and wait_event_type = 'Lock'") == "1"
        assert ours.store("v3", [window(0)])[0] == 201
        assert theirs.get(f"/windows/{id}")[1]["release"] == "HEAD"
        assert are_all_waiting(stuck)
    statuses = [each.getresponse().status for each in stuck]
    assert statuses == [200, 409] + [201] * (MANY - 1) + [404] * MANY, statuses


def slow_upload_of_a_rename(team):
    """A rename only holds up the team's writes once all of it has arrived."""
    with socket.create_connection(("127.0.0.1", PORT)) as slow:
        head = f"POST {team.path}/releases/rename HTTP/1.1\r\nHost: 127.0.0.1\r\nAuthorization: Bearer {team.owner}"
        slow.sendall(f"{head}\r\nContent-Type: application/json\r\nContent-Length: 99\r\n\r\n{{".encode())
        time.sleep(0.5)
        assert team.store("v4", [window(0)])[0] == 201
        assert select.select([slow], [], [], 0)[0] == []


server = start(PORT)
try:
    teams = Team("quiet"), Team("noisy")
    stuck_reads(*teams)
    read_that_gets_no_turn(teams[1])
    stuck_verdicts(teams[1])
    stuck_verdicts_of_many_teams()
    stuck_rename(Team("bystander"), Team("renaming"))
    slow_upload_of_a_rename(Team("uploading"))
    slow_searches(*teams)
finally:
    server.kill()
