#!/usr/bin/env python3
"""Runs the built server with the thousands of repairs that years of service leave behind."""
import json
from concurrent.futures import ThreadPoolExecutor

from client import log_in, post, refusal, send, start


def for_each(items, call):
    with ThreadPoolExecutor(16) as pool:
        list(pool.map(call, items))


def publish(part, serial, inside=()):
    lines = [{"name": each, "part": each} for each in inside]
    fields = {"from_serial": serial, "drawings": [drawing], "components": lines}
    post(f"/parts/{part}/revisions", label=f"r{serial}", **fields)


def swap_mechanism(serial, part, revision, contents_serial):
    fields = {"part": part, "revision": revision, "contents_serial": contents_serial}
    post(f"/units/{serial}/repairs", position="mechanism", **fields)


def test_a_mistyped_part_can_still_be_withdrawn():
    """A rocker has 400 parts with 10 revisions each, and 4,000 have been swapped."""
    serials = range(4_000)
    for_each(serials, lambda serial: publish(f"link{serial % 400}", serial))
    publish("rocker", 0, [f"link{i}" for i in range(400)])
    post("/runs", first_serial=0, last_serial=serials[-1], mechanism="rocker")
    for_each(serials, lambda serial: swap_mechanism(serial, "rocker", "r0", serial))

    publish("lnik", 0)
    error = refusal(send, "/parts/lnik/revisions/r0", method="DELETE")
    assert error is None, error


server = start()
try:
    log_in()
    drawing = json.loads(send("/drawings?name=link.dwg", b"lines"))["id"]
    test_a_mistyped_part_can_still_be_withdrawn()
finally:
    server.kill()
