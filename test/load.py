#!/usr/bin/env python3
"""Runs the built server with full catalogs, its largest requests, engineers who race, and deletions."""
import http.client
import json
import os
import re
import subprocess
import threading
import time
from concurrent.futures import ThreadPoolExecutor
from contextlib import contextmanager

MAX_PARTS = 10_000
CRYSTAL = {
    "band": {"low_hz": 1_000, "high_hz": 1_000_000_000},
    "motional_resistance_mohm": 1_000_000_000,
    "shunt_capacitance_ff": 1_000_000,
    "load_capacitance_ff": 1_000_000,
    "max_drive_uw": 1_000_000,
}
AMPLIFIER = {
    "transconductance_na_per_v": 1_000_000_000,
    "input_capacitance_ff": 1_000_000,
    "output_capacitance_ff": 1_000_000,
    "swing_mv": 20_000,
}

# With a factor of 1, this pair's candidates fail far from the top of the band, so its search works
# out about 11,000 points. That's the most that a random search for slow pairs found.
SLOW_CRYSTAL = {
    "band": {"low_hz": 1_000, "high_hz": 597_173},
    "motional_resistance_mohm": 16_336_863,
    "shunt_capacitance_ff": 4_058,
    "load_capacitance_ff": 1_000_000,
    "max_drive_uw": 2,
}
SLOW_AMPLIFIER = {**AMPLIFIER, "output_capacitance_ff": 3, "swing_mv": 8_353}

local = threading.local()


def connect():
    return http.client.HTTPConnection("127.0.0.1", int(os.environ["PORT"]), timeout=60)


def call(method, path, values=None, headers={}):
    if not hasattr(local, "connection"):
        local.connection = connect()
    body = values and json.dumps(values)
    local.connection.request(method, path, body, {"content-type": "application/json", **headers})
    response = local.connection.getresponse()
    return response, response.read().decode()


def expect(status, method, path, values=None):
    response, body = call(method, path, values)
    assert response.status == status, (method, path[:100], response.status, body[:200])
    return body


def part(number):
    return f"{number:064}"


def fill_catalogs():
    for kind, values in [("crystals", CRYSTAL), ("amplifiers", AMPLIFIER)]:
        with ThreadPoolExecutor(32) as pool:
            list(pool.map(lambda n: expect(201, "PUT", f"/{kind}/{part(n)}", values), range(MAX_PARTS)))
        expect(507, "PUT", f"/{kind}/{part(MAX_PARTS)}", values)


def make_room():
    for kind, values in [("crystals", CRYSTAL), ("amplifiers", AMPLIFIER)]:
        expect(507, "PUT", f"/{kind}/Y1", values)
        assert expect(204, "DELETE", f"/{kind}/{part(MAX_PARTS - 1)}") == ""
        assert json.loads(expect(201, "PUT", f"/{kind}/Y1", values))["revision"] == 1
        expect(507, "PUT", f"/{kind}/Y2", values)

        # Being refused for want of room costs the deleted part no revision.
        expect(507, "PUT", f"/{kind}/{part(MAX_PARTS - 1)}", values)
        expect(204, "DELETE", f"/{kind}/Y1")
        assert json.loads(expect(201, "PUT", f"/{kind}/{part(MAX_PARTS - 1)}", values))["revision"] == 2


def empty_catalogs():
    """Deletes half of each page while it goes through each list, and then the rest."""
    for kind, values in [("crystals", CRYSTAL), ("amplifiers", AMPLIFIER)]:
        with ThreadPoolExecutor(32) as pool:

            def delete(parts):
                list(pool.map(lambda name: expect(204, "DELETE", f"/{kind}/{name}"), parts))

            listed, cursor = [], ""
            while cursor is not None:
                page = json.loads(expect(200, "GET", f"/{kind}?limit=200&from={cursor}"))
                parts, cursor = [item["part"] for item in page["items"]], page["next"]
                listed += parts
                delete(parts[1::2])
            assert listed == [part(n) for n in range(MAX_PARTS)]
            delete(listed[::2])

        # More than 10,000 part numbers have now been deleted, and they take no room.
        expect(201, "PUT", f"/{kind}/Y2", values)
        expect(204, "DELETE", f"/{kind}/Y2")


def compare_twice(name, query):
    for cache in ["cold", "warm"]:
        began = time.monotonic()
        page = expect(200, "GET", f"/compare?{query}")
        assert page.count("sweep.csv") == 200
        print(f"200 pairs, {name}, {cache}: {time.monotonic() - began:.3f} s")
    return page


def send_largest_reads():
    assert expect(200, "GET", "/").count("<option>") == 2 * MAX_PARTS
    assert len(json.loads(expect(200, "GET", "/crystals?limit=200"))["items"]) == 200
    assert len(expect(200, "GET", f"/pairs/{part(0)}/{part(0)}/sweep.csv").splitlines()) == 202

    query = f"amplifier={part(0)}" + "".join(f"&crystal={part(n)}" for n in range(200))
    largest = "stray_ff=100000&series_resistor_ohm=10000000"
    response, _ = call("GET", f"/pairs/{part(0)}/{part(0)}/sweep.csv?{largest}")
    assert f'"{part(0)}-r1_{part(0)}-r1_10000000ohm_100000ff.csv"' in response.getheader("content-disposition")

    compare_twice("a bare board", query)
    compare_twice("the largest fields", f"{query}&{largest}")
    assert compare_twice("auto", f"{query}&series_resistor_ohm=auto").count("no resistor helps") == 200

    stream = connect()
    stream.request("GET", f"/compare/events?{query}")
    changes = (line for line in stream.getresponse() if b"changed" in line)
    next(changes)
    expect(200, "PUT", f"/crystals/{part(199)}", {**CRYSTAL, "max_drive_uw": 1})
    next(changes)
    expect(204, "DELETE", f"/crystals/{part(199)}")
    next(changes)
    assert part(199) in json.loads(expect(404, "GET", f"/compare?{query}"))["message"]
    expect(201, "PUT", f"/crystals/{part(199)}", CRYSTAL)
    next(changes)
    stream.close()


def send_slowest_searches():
    expect(200, "PUT", f"/amplifiers/{part(2)}", SLOW_AMPLIFIER)
    for n in range(200, 400):
        expect(200, "PUT", f"/crystals/{part(n)}", SLOW_CRYSTAL)
    query = f"amplifier={part(2)}" + "".join(f"&crystal={part(n)}" for n in range(200, 400))
    compare_twice("the slowest searches", f"{query}&series_resistor_ohm=auto&required_margin=1")


def revisions_in_report(_, body):
    report = json.loads(body)
    revision = report["crystal_revision"]
    assert revision == 1 or report["max_drive_uw"] == revision
    return revision, report["amplifier_revision"]


def revisions_in_sheet(response, _):
    return tuple(map(int, re.findall(r"-r(\d+)", response.getheader("content-disposition"))[:2]))


def revisions_in_page(_, body):
    crystal, amplifier = map(int, re.findall(r" rev (\d+)<", body))
    assert crystal == 1 or f" of {crystal} µW" in body
    return crystal, amplifier


def race_revisions():
    """Each crystal revision's maximum drive level is its own number, which ties an answer to it."""
    acknowledged = (1, 1)
    is_done = False

    def read(path, revisions_in):
        answered = 0
        while not is_done:
            at_least = acknowledged
            response, body = call("GET", path)
            if response.status == 503 and json.loads(body)["error"] == "being_revised":
                continue
            assert response.status == 200, body
            served = revisions_in(response, body)
            assert served[0] >= at_least[0] and served[1] >= at_least[1], (path, served, at_least)
            answered += 1
        assert answered > 0, path

    routes = [
        (f"/pairs/{part(1)}/{part(1)}", revisions_in_report),
        (f"/pairs/{part(1)}/{part(1)}/sweep.csv", revisions_in_sheet),
        (f"/compare?crystal={part(1)}&amplifier={part(1)}", revisions_in_page),
    ]
    auto = [(path + ("&" if "?" in path else "?") + "series_resistor_ohm=auto", check) for path, check in routes]
    with ThreadPoolExecutor(12) as pool:
        readers = [pool.submit(read, *route) for route in routes * 3 + auto]
        try:
            for revision in range(2, 500):
                expect(200, "PUT", f"/crystals/{part(1)}", {**CRYSTAL, "max_drive_uw": revision})
                acknowledged = (revision, revision - 1)
                expect(200, "PUT", f"/amplifiers/{part(1)}", {**AMPLIFIER, "swing_mv": revision})
                acknowledged = (revision, revision)
        finally:
            is_done = True
        for reader in readers:
            reader.result()


def race_conditions():
    """32 engineers at once revise the revision that they all read, on however many cores there are."""
    path = f"/amplifiers/{part(3)}"
    with ThreadPoolExecutor(32) as pool:
        for revision in range(1, 21):
            seen = {"if-match": call("GET", path)[0].getheader("etag")}
            swings = range(32 * revision, 32 * revision + 32)
            replies = pool.map(lambda swing: call("PUT", path, {**AMPLIFIER, "swing_mv": swing}, seen), swings)
            statuses = [response.status for response, _ in replies]
            assert sorted(statuses) == [200] + [412] * 31, statuses
            stored = json.loads(expect(200, "GET", path))
            assert (stored["revision"], stored["values"]["swing_mv"]) == (revision + 1, swings[statuses.index(200)])


@contextmanager
def running_server():
    with open("server.log", "a") as log:
        server = subprocess.Popen([os.environ["PROGRAM"]], stdout=subprocess.PIPE, stderr=log)
    try:
        assert server.stdout.readline().startswith(b"ready")
        local.connection = connect()
        yield
    finally:
        server.kill()
        server.wait()


with running_server():
    fill_catalogs()
    make_room()
    send_largest_reads()
    send_slowest_searches()
    race_revisions()
    race_conditions()
    empty_catalogs()

with running_server():
    assert "<option>" not in expect(200, "GET", "/")
    assert json.loads(expect(201, "PUT", f"/crystals/{part(1)}", CRYSTAL))["revision"] == 500
