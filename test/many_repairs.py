#!/usr/bin/env python3
"""Runs the built server with the thousands of repairs that years of service leave behind."""
import json
import random

from client import default_drawings, empty_server, for_each, post, publish, refusal, send
from costs import cost, expect_no_slower


def swap_mechanism(serial, part, revision, contents_serial):
    fields = {"part": part, "revision": revision, "contents_serial": contents_serial}
    post(f"/units/{serial}/repairs", position="mechanism", **fields)


def test_a_mistyped_part_can_still_be_withdrawn():
    """A rocker has 400 parts with 10 revisions each, and 4,000 have been swapped."""
    serials = range(4_000)
    for_each(serials, lambda serial: publish(f"link{serial % 400}", serial))
    publish("rocker", 0, [f"link{i}" for i in range(400)])
    post("/runs", first_serial=0, last_serial=serials[-1], mechanism="rocker")
    for_each(serials, lambda serial: swap_mechanism(serial, "rocker", "r0", serial))

    publish("lnik", 0)
    error = refusal(send, "/parts/lnik/revisions/r0", method="DELETE")
    assert error is None, error


def costs_of_requests(parts):
    """Makes each request about parts, runs and chairs five times, and returns its least cost."""
    costs = {}

    def measure(method, path, **fields):
        body = json.dumps(fields).encode() if fields else None
        costs.setdefault(f"{method} {path}", []).append(cost(server, send, path, body, method))

    for _ in range(5):
        for part, serial in parts:
            path = f"/parts/{part}/revisions"
            measure("POST", path, label="new", from_serial=9_999, drawings=default_drawings)
            measure("PUT", f"{path}/new/effectivity", from_serial=serial)
            measure("GET", f"/parts/{part}")
            measure("GET", f"{path}/new")
            measure("DELETE", f"{path}/new")

        measure("POST", "/runs", first_serial=9_000, last_serial=9_000, mechanism="p0")
        swap = {"position": "mechanism", "part": "p0", "revision": "r0", "contents_serial": 0}
        measure("POST", "/units/9000/repairs", **swap)
        for view in ["as-built", "as-repaired", "spares", "repairs"]:
            measure("GET", f"/units/9000/{view}")
        measure("GET", "/parts")
        measure("GET", "/runs")
        measure("DELETE", "/runs/9000")

    return {request: min(tries) for request, tries in costs.items()}


def test_no_request_pays_for_other_chairs_repairs(seed):
    """Draws a nested design whose parts change all through the run, and repairs every chair."""
    rng, serials, count = random.Random(seed), range(1_000), 200
    parents = {f"p{i}": f"p{rng.randrange(i)}" for i in range(1, count)}
    lists = {f"p{i}": [part for part in parents if parents[part] == f"p{i}"] for i in range(count)}
    changes = [(rng.choice(list(parents)), serial) for serial in serials[1:]]
    revisions = [(part, 0) for part in lists] + changes
    for_each(revisions, lambda revision: publish(*revision, lists[revision[0]]))
    publish("p0", len(serials), lists["p0"] + ["listed-later"])
    publish("glider", 0, ["listed-elsewhere"])
    post("/runs", first_serial=0, last_serial=serials[-1], mechanism="p0")

    parts = [(part, 0) for part in ["unlisted", "listed-later", "listed-elsewhere"]]
    parts += [(part, len(serials)) for part in rng.sample(list(parents), 3)]
    before = costs_of_requests(parts)
    for_each(serials, lambda serial: swap_mechanism(serial, "p0", "r0", serial))
    expect_no_slower(before, costs_of_requests(parts), slack=0.015)


for seed in range(3):
    with empty_server() as server:
        test_no_request_pays_for_other_chairs_repairs(seed)
with empty_server():
    test_a_mistyped_part_can_still_be_withdrawn()
