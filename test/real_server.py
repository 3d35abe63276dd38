#!/usr/bin/env python3
# Runs two copies of the built server on one database, with the largest requests that it allows.
import concurrent.futures
import time

from client import PORT, Team, long_name, start, threshold, window

PORTS = [PORT, PORT + 1]


def longest_batches():
    team = Team("long")
    assert team.store("v1", [window(2 * i) for i in range(1001)])[0] == 400
    assert team.store("v1", [window(2 * i) for i in range(1000)])[0] == 201
    status, refusal = team.store("v1", [window(2 * i + 1) for i in range(999)] + [window(0)])
    assert status == 409 and refusal["message"].startswith("windows[999] "), refusal
    assert team.store("v2", [window(2 * i + 1, "canary") for i in range(1000)])[0] == 201
    assert [each["differences"][0]["change"] for each in team.all("/comparisons")] == [1] * 1000


def widest_windows():
    team, service, releases = Team("wide"), long_name(0), [long_name(1), long_name(2)]
    wide = {"metric": long_name(3), "mix": {long_name(i): 1 for i in range(100)}}
    for offset, kind in enumerate(["baseline", "canary"]):
        figures = {long_name(i): -1.2345678901234567e99 for i in range(100)}
        windows = [window(2 * i + offset, kind, figures=figures, **wide) for i in range(100)]
        for first in range(0, 100, 45):  # 45 of these nearly fill a body.
            status, reply = team.store(releases[offset], windows[first : first + 45], service)
            assert status == 201, reply
    assert [len(each["differences"]) for each in team.all("/comparisons")] == [200] * 100
    assert len(team.all("/windows", sort="mix,figures,service", limit=70)) == 200

    team.set_thresholds([threshold(metric=wide["metric"], figure=name) for name in figures], service)
    verdict = team.get("/verdict", service=service, release=releases[1])[1]
    assert [each["missing"] for each in verdict["thresholds"]] == [100] * 100, verdict
    assert team.rename(releases[1], long_name(4), service) == (200, {"renamed": 100})


def longest_thresholds():
    team, names = Team("strict"), [f"{number:02}" + "é" * 99 for number in range(100)]  # Sent as \u00e9.
    team.set_thresholds([threshold(metric=name, figure=name, allowed_change=1e100) for name in names])
    shown = team.get("/thresholds", service="checkout")[1]["thresholds"]
    assert [(each["figure"], each["allowed_change"]) for each in shown] == [(name, 1e100) for name in names]


def verdict_on_many_canaries():
    team = Team("many")
    team.set_thresholds([threshold(figure="p99")])
    assert team.store("v1", [window(0, figures={"p99": 200})])[0] == 201
    canaries = [window(1 + i, "canary", figures={"p99": 200}) for i in range(20_000)]
    canaries[-1]["figures"]["p99"] = 221
    for first in range(0, 20_000, 1000):
        ids = team.store("v2", canaries[first : first + 1000])[1]["ids"]
    started = time.monotonic()
    verdict = team.get("/verdict", service="checkout", release="v2")[1]
    assert time.monotonic() - started < 10
    [judged] = verdict["thresholds"]
    assert verdict["verdict"] == "fail" and judged["worst"] == ids[-1], verdict
    assert [judged[name] for name in ["within", "breached", "unpaired", "missing"]] == [19_999, 1, 0, 0]


def rename_of_many_canaries():
    """One copy renames them, while the other is asked how many it has renamed."""
    team, fields = Team("misnamed"), {"length_seconds": 600, "figures": {"p99": 200}}
    team.set_thresholds([threshold(figure="p99")])
    assert team.store("v1", [window(0, **fields)])[0] == 201
    for first in range(1, 5001, 1000):
        assert team.store("HEAD", [window(10 * (first + i), "canary", **fields) for i in range(1000)])[0] == 201

    started = time.monotonic()
    with concurrent.futures.ThreadPoolExecutor(1) as pool:
        rename = pool.submit(team.rename, "HEAD", "v2", port=PORTS[1])
        while not rename.done():
            assert team.get("/windows/count", filter='release = "v2"')[1]["count"] in (0, 5000)
    assert rename.result() == (200, {"renamed": 5000}) and time.monotonic() - started < 10
    verdict = team.get("/verdict", service="checkout", release="v2")[1]
    assert verdict["verdict"] == "pass" and verdict["thresholds"][0]["within"] == 5000, verdict


def extreme_times():
    team, year = Team("extreme"), 366 * 86400
    first = window(0, starts_at="1970-01-01T01:00:00+01:00", length_seconds=year)
    last = window(0, "canary", starts_at="8999-12-31T23:59:59.999999Z", length_seconds=year)
    assert team.store("v1", [first])[0] == 201 and team.store("v2", [last])[0] == 201
    [pair] = team.all("/comparisons", filter="starts_at > 0001-01-01 and ends_at < 9999-12-31")
    assert pair["baseline"]["starts_at"] == "1970-01-01T00:00:00.000Z", pair
    assert pair["canary"]["ends_at"] == "9001-01-01T23:59:59.999999Z", pair


def hostile_filters():
    team = Team("hostile")
    for text in ["(" * 5000, "not " * 2000, " or ".join(["id = id"] * 501), "service = '\0'"]:
        status, reply = team.get("/windows", filter=text)
        assert status == 400, (text[:20], reply)
    assert team.all("/windows", filter='service = "\'; drop table metric_window; --"') == []


def racing_copies():
    team = Team("racing")

    def send(number):
        windows = [window(number // 4 * 10 + number % 4, length_seconds=300)]
        return team.store("v1", windows, port=PORTS[number % 2])[0]

    with concurrent.futures.ThreadPoolExecutor(8) as pool:
        statuses = list(pool.map(send, range(80)))
    assert sorted(statuses) == [201] * 20 + [409] * 60, statuses
    return team


servers = []
try:
    servers += [start(port) for port in PORTS]
    longest_batches()
    widest_windows()
    longest_thresholds()
    verdict_on_many_canaries()
    rename_of_many_canaries()
    extreme_times()
    hostile_filters()
    raced = racing_copies()

    servers[0].kill()
    servers[0].wait()
    servers[0] = start(PORTS[0])
    assert raced.get("/windows/count") == (200, {"count": 20})
finally:
    for each in servers:
        each.kill()
