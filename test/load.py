#!/usr/bin/env python3
"""Runs the built server with full catalogs, its largest requests, and engineers who race."""
import http.client
import json
import os
import subprocess
import threading
import time
from concurrent.futures import ThreadPoolExecutor

MAX_PARTS = 10_000
CRYSTAL = {
    "band": {"low_hz": 1_000, "high_hz": 1_000_000_000},
    "motional_resistance_mohm": 1_000_000_000,
    "shunt_capacitance_ff": 1_000_000,
    "load_capacitance_ff": 1_000_000,
    "max_drive_uw": 1_000_000,
}
AMPLIFIER = {
    "transconductance_na_per_v": 1_000_000_000,
    "input_capacitance_ff": 1_000_000,
    "output_capacitance_ff": 1_000_000,
    "swing_mv": 20_000,
}

local = threading.local()


def connect():
    return http.client.HTTPConnection("127.0.0.1", int(os.environ["PORT"]), timeout=60)


def call(method, path, values=None):
    if not hasattr(local, "connection"):
        local.connection = connect()
    body = values and json.dumps(values)
    local.connection.request(method, path, body, {"content-type": "application/json"})
    response = local.connection.getresponse()
    return response.status, response.read().decode()


def expect(status, method, path, values=None):
    got, body = call(method, path, values)
    assert got == status, (method, path[:100], got, body[:200])
    return body


def part(number):
    return f"{number:064}"


def fill_catalogs():
    for kind, values in [("crystals", CRYSTAL), ("amplifiers", AMPLIFIER)]:
        with ThreadPoolExecutor(32) as pool:
            list(pool.map(lambda n: expect(201, "PUT", f"/{kind}/{part(n)}", values), range(MAX_PARTS)))
        expect(507, "PUT", f"/{kind}/{part(MAX_PARTS)}", values)


def send_largest_reads():
    assert expect(200, "GET", "/").count("<option>") == 2 * MAX_PARTS
    assert len(json.loads(expect(200, "GET", "/crystals?limit=200"))["items"]) == 200
    assert len(expect(200, "GET", f"/pairs/{part(0)}/{part(0)}/sweep.csv").splitlines()) == 202

    query = f"amplifier={part(0)}" + "".join(f"&crystal={part(n)}" for n in range(200))
    for cache in ["cold", "warm"]:
        began = time.monotonic()
        assert expect(200, "GET", f"/compare?{query}").count("sweep.csv") == 200
        print(f"200 pairs, {cache}: {time.monotonic() - began:.3f} s")

    stream = connect()
    stream.request("GET", f"/compare/events?{query}")
    changes = (line for line in stream.getresponse() if b"changed" in line)
    next(changes)
    expect(200, "PUT", f"/crystals/{part(199)}", {**CRYSTAL, "max_drive_uw": 1})
    next(changes)
    stream.close()


def race_revisions():
    """Each revision's maximum drive level is its own number, which ties an answer to its values."""
    acknowledged = 1
    is_done = False

    def read():
        while not is_done:
            at_least = acknowledged
            status, body = call("GET", f"/pairs/{part(1)}/{part(1)}")
            report = json.loads(body)
            if status == 503 and report["error"] == "being_revised":
                continue
            assert status == 200, body
            revision = report["crystal_revision"]
            assert revision >= at_least, f"revision {revision} was served after {at_least}"
            assert revision == 1 or report["max_drive_uw"] == revision

    with ThreadPoolExecutor(8) as pool:
        readers = [pool.submit(read) for _ in range(8)]
        try:
            for revision in range(2, 500):
                expect(200, "PUT", f"/crystals/{part(1)}", {**CRYSTAL, "max_drive_uw": revision})
                acknowledged = revision
        finally:
            is_done = True
        for reader in readers:
            reader.result()


with open("server.log", "w") as log:
    server = subprocess.Popen([os.environ["PROGRAM"]], stdout=subprocess.PIPE, stderr=log)
try:
    assert server.stdout.readline().startswith(b"ready")
    fill_catalogs()
    send_largest_reads()
    race_revisions()
finally:
    server.terminate()
    server.wait()
