#!/usr/bin/env python3
# Times a repeated batch, and another team's requests during a rename, in an archive of 650,000
# windows. It takes a couple of minutes, so the gate leaves it out. test/client.py says what it needs.
import pathlib
import sys
import time

sys.path.append(str(pathlib.Path(__file__).parent.parent / "test"))
from client import PORT, Team, batch_of_20_metrics, call, send, sql, start, window
from waiting import are_all_waiting


def within(seconds, what, request):
    began = time.monotonic()
    result = request()
    took = time.monotonic() - began
    print(f"{took:.3f} s: {what}")
    assert took < seconds, what
    return result


def backfill(team):
    """Postgres has statistics on checkout, and none on cart."""
    sql("alter table metric_window set (autovacuum_enabled = false)")
    for number in range(600):
        assert team.store(f"v{number // 60}", batch_of_20_metrics(number))[0] == 201
    sql("analyze metric_window")
    for number in range(50):
        assert team.store("first", batch_of_20_metrics(number), "cart")[0] == 201


def repeated_batches(team):
    stored, new = batch_of_20_metrics(49), batch_of_20_metrics(50)
    for position, windows in [(0, stored), (999, new[:999] + stored[:1])]:
        status, reply = within(2, f"an overlap at {position}", lambda: team.store("first", windows, "cart"))
        assert status == 409 and reply["message"].startswith(f"windows[{position}] "), reply
        assert within(2, "the next store", lambda: team.store("v10", [window(position)]))[0] == 201
    assert team.get("/windows/count", filter='service = "cart"')[1] == {"count": 50_000}
    assert within(2, "a batch that fits", lambda: team.store("second", batch_of_20_metrics(0), "cart"))[0] == 201


def rename_beside(team, other):
    body = {"service": "cart", "from": "first", "to": "renamed"}
    rename = send(team.owner, "POST", f"{team.path}/releases/rename", body, idempotency_key="K")
    time.sleep(0.5)
    batches = [{"service": "cart", "release": "third", "windows": [window(minute)]} for minute in range(20)]
    stores = [send(team.key, "POST", f"{team.path}/windows", each) for each in batches]
    outsider = send(team.owner, "POST", f"{other.path}/releases/rename", body, idempotency_key="K")
    assert within(1, "an outsider's rename", outsider.getresponse).status == 404
    assert within(1, "another team's store", lambda: other.store("v1", [window(0)]))[0] == 201
    verdict = f"{other.path}/verdict?service=checkout&release=v2"
    assert within(1, "its verdict", lambda: call(other.key, "GET", verdict))[0] == 200
    assert are_all_waiting([rename])
    assert within(30, "the rest of the rename", rename.getresponse).status == 200
    assert [each.getresponse().status for each in stores] == [201] * 20


server = start(PORT)
try:
    large = Team("large")
    backfill(large)
    repeated_batches(large)
    rename_beside(large, Team("small"))
finally:
    server.kill()
