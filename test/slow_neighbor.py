#!/usr/bin/env python3
# One caller sends more slow requests than the server has connections to the database. Another team
# has to be answered while those are all still waiting. long_rename.py does that for renames.
import time
import urllib.parse

from client import PASSWORD, PORT, Team, call, join, long_name, send, sql, start, threshold, window
from waiting import LOCKED_OUT, RUNNING, are_all_waiting, holding, let_them_start

MANY = 40


def slow_searches(ours, theirs):
    figures = {long_name(i): 1 for i in range(100)}
    for first in range(0, 1800, 90):
        assert theirs.store("wide", [window(first + i, figures=figures) for i in range(90)])[0] == 201
    query = urllib.parse.urlencode({"filter": " or ".join(f'figures contains "z{i}"' for i in range(490))})
    slow = [send(theirs.owner, "GET", f"{theirs.path}/windows/count?{query}") for _ in range(MANY)]
    let_them_start()
    assert ours.store("v1", [window(0)])[0] == 201
    assert ours.get("/windows/count") == (200, {"count": 1})
    assert are_all_waiting(slow)

    for each in slow:
        each.close()  # This cancels the search.
    while sql(RUNNING) != "0":
        time.sleep(0.02)


def locked(table):
    return holding(f"lock table {table}")


def stuck_reads(ours, theirs):
    """Whichever read is slow, other teams go on, and its own caller's reads all get a turn."""
    [id] = theirs.store("v1", [window(0, "canary")])[1]["ids"]
    for path in ["/windows", "/windows/count", f"/windows/{id}", f"/windows/{id}/comparison", "/comparisons"]:
        with locked("metric_window"):
            stuck = [send(theirs.owner, "GET", theirs.path + path) for _ in range(MANY)]
            let_them_start()
            assert ours.get("/people")[0] == 200
            assert call(ours.owner, "POST", "/teams", {"name": "another"})[0] == 201
            assert are_all_waiting(stuck), path
        assert [each.getresponse().status for each in stuck] == [200] * MANY, path


def read_that_gets_no_turn(team):
    with locked("metric_window"):
        stuck = [send(team.owner, "GET", f"{team.path}/windows") for _ in range(4)]
        while sql(LOCKED_OUT) != "4":
            time.sleep(0.02)
        assert call(team.owner, "POST", "/teams", {"name": "writes don't wait"})[0] == 201
        status, reply = team.get("/people")
        assert status == 429 and reply["error"] == "busy", reply
    for each in stuck:
        each.close()
    assert team.get("/people")[0] == 200


def stuck_verdicts(team):
    """Verdicts hold up no write, leave room for other teams' verdicts, and only go to those still in the team."""
    team.set_thresholds([threshold()])
    keys = [team.add_key() for _ in range(MANY)]
    removed, promoted = join("removed"), join("promoted")
    for person in [removed, promoted]:
        team.add_person(person["token"], "engineer")

    def ask(token):
        return send(token, "GET", f"{team.path}/verdict?service=checkout&release=v2")

    with locked("threshold_list"):
        running = [ask(key["key"]) for key in keys[:2]]
        let_them_start()
        queued = [ask(token) for token in [key["key"] for key in keys[2:]] + [removed["token"], promoted["token"]]]
        let_them_start()
        [id] = team.store("v2", [window(0, "canary")])[1]["ids"]
        for path in [f"/windows/{id}", f"/keys/{keys[0]['id']}", f"/keys/{keys[2]['id']}", f"/people/{removed['id']}"]:
            assert send(team.owner, "DELETE", team.path + path).getresponse().status == 204
        promotion = {"role": "owner", "password": PASSWORD}
        assert send(team.owner, "PUT", f"{team.path}/people/{promoted['id']}", promotion).getresponse().status == 204
        assert are_all_waiting(running + queued)
        assert sql(LOCKED_OUT) == "2"
    statuses = [each.getresponse().status for each in running + queued]
    assert statuses == [401, 200, 401] + [200] * (MANY - 3) + [404, 200], statuses


def stuck_verdicts_of_many_teams():
    teams = [Team(f"asker{number}") for number in range(10)]
    with locked("threshold_list"):
        stuck = [send(each.key, "GET", f"{each.path}/verdict?service=a&release=b") for each in teams * 2]
        let_them_start()
        assert [each.store("v1", [window(0)])[0] for each in teams] == [201] * 10
        assert are_all_waiting(stuck)
        assert sql(LOCKED_OUT) == "4"
    assert [each.getresponse().status for each in stuck] == [200] * 20


server = start(PORT)
try:
    teams = Team("quiet"), Team("noisy")
    stuck_reads(*teams)
    read_that_gets_no_turn(teams[1])
    stuck_verdicts(teams[1])
    stuck_verdicts_of_many_teams()
    slow_searches(*teams)
finally:
    server.kill()
