#!/usr/bin/env python3
"""Runs the built server on factories with long histories, many mechanisms or a large catalog."""
import sys
import time
from itertools import product
from pathlib import Path

sys.path.append(str(Path(__file__).resolve().parent.parent / "test"))
from client import empty_server, for_each, get, post, publish, refusal, send


def get_within(limit, path):
    began = time.monotonic()
    found = get(path)
    seconds = time.monotonic() - began
    print(f"{seconds:.1f} s for {path}")
    assert seconds < limit
    return found


def totals(found):
    return found["chairs"], found["uncertain_chairs"], found["revisions"][0]["pieces"]


def test_a_recall_is_quick_though_parts_have_long_histories():
    parts, groups = [f"p{i}" for i in range(579)], [f"group{i}" for i in range(20)]
    for_each(product(range(100), parts), lambda each: publish(each[1], each[0]))
    for i, group in enumerate(groups):
        publish(group, 0, parts[i::20])
    publish("rocker", 0, groups)
    post("/runs", first_serial=0, last_serial=1_999_999, mechanism="rocker")
    swap = {"position": "mechanism/group0/p0", "part": "p0", "revision": "r1"}
    repaired = [*range(100, 1_000_000, 200), *range(1_000_000, 1_020_000)]
    for_each(repaired, lambda serial: post(f"/units/{serial}/repairs", **swap))

    path = "/parts/p0/units/as-repaired?revisions=r1&first_serial=100&last_serial="
    assert totals(get_within(10, f"{path}999999")) == (5_000, 0, 5_000)
    assert totals(get_within(30, f"{path}1019999")) == (25_000, 0, 25_000)


def test_a_recall_is_quick_though_the_line_builds_many_mechanisms_in_turn():
    plain, mechanisms = [f"p{i}" for i in range(299)], [f"m{i}" for i in range(40)]
    for_each(["link", *plain], lambda part: publish(part, 0))

    def publish_side(side, i):
        serial = i and 2_000 * i + (1_000 if side == "right" else 0)
        publish(side, serial, [*plain[:297], plain[297 + i % 2]])

    for_each(product(["left", "right"], range(500)), lambda each: publish_side(*each))
    for_each(mechanisms, lambda part: publish(part, 0, ["link", "left", "right"]))

    def add_run(i):
        post("/runs", first_serial=25 * i, last_serial=25 * i + 24, mechanism=mechanisms[i % 40])

    for_each(range(40_000), add_run)
    swap = {"position": "mechanism/link", "part": "link", "revision": "r0"}
    for_each(range(100, 1_000_000, 200), lambda serial: post(f"/units/{serial}/repairs", **swap))

    for kind, part in product(["as-built", "as-repaired"], ["link", "p0"]):
        found = get_within(10, f"/parts/{part}/units/{kind}?revisions=r0")
        assert len(found["ranges"]) == 40_000
        assert totals(found) == (1_000_000, 0, 1_000_000 if part == "link" else 2_000_000)


def withdraw(label):
    return refusal(send, f"/parts/rivet/revisions/{label}", method="DELETE")


def test_a_revision_is_withdrawn_from_a_large_catalog():
    publish("rivet", 0, label="A")
    publish("rivet", 2_000_000, label="B", replaces="A")
    publish("rivet", 3_000_000, label="C", replaces="B")
    groups = [f"group{i}" for i in range(100)]
    for_each(groups, lambda part: publish(part, 0, {"rivet": 4}))
    revisions = list(product(range(100), [f"m{i}" for i in range(300)]))
    for_each(revisions, lambda each: publish(each[1], 10_000 * each[0], groups))

    assert withdraw("B") is None
    assert get("/parts/rivet/revisions/C")["replaces"] == "A"
    post("/runs", first_serial=0, last_serial=999, mechanism="m0")
    swap = {"part": "group0", "revision": "r0", "contents_serial": 3_000_000}
    post("/units/5/repairs", position="mechanism/group0", **swap)
    assert withdraw("C") == "revision_was_fitted"

    def swap_mechanism(revision, number):
        serial, part = 1_000 + 300 * revision + number, f"m{number}"
        first = 10_000 * revision
        swap = {"part": part, "revision": f"r{first}", "contents_serial": first + 1}
        post("/runs", first_serial=serial, last_serial=serial, mechanism=part)
        post(f"/units/{serial}/repairs", position="mechanism", **swap)

    # With 3,000 of the mechanisms' revisions swapped in, only the design puts D inside them.
    for_each(product(range(10), range(300)), lambda each: swap_mechanism(*each))
    publish("rivet", 1, label="D")
    publish("rivet", 2_000_000, label="E")
    assert (withdraw("D"), withdraw("E")) == ("revision_was_fitted", None)


for test in [
    test_a_recall_is_quick_though_parts_have_long_histories,
    test_a_recall_is_quick_though_the_line_builds_many_mechanisms_in_turn,
    test_a_revision_is_withdrawn_from_a_large_catalog,
]:
    with empty_server():
        test()
