#!/usr/bin/env python3
"""Has the built server search a million chairs of 600 pieces, with 1,000 design changes and 5,000
chairs repaired, while more repairs are recorded."""
import sys
import time
from concurrent.futures import ThreadPoolExecutor
from pathlib import Path

sys.path.append(str(Path(__file__).resolve().parent.parent / "test"))
from client import empty_server, for_each, get, post, publish, refusal

CHAIRS = 1_000_000
REPAIRED = range(100, CHAIRS, 200)
LINK_SERIALS = range(0, CHAIRS, 2_000)


def design_rocker():
    """Nearly every piece has the longest history that a part may have. A rocker has 299 links."""
    for_each(LINK_SERIALS, lambda serial: publish("link", serial))
    for_each([0, *range(3_000, CHAIRS, 2_000)], lambda serial: publish("arm", serial, ["link"]))
    publish("rocker", 0, {"arm": 299, "spring": 1})
    for serial in [0, 500, 1_000]:
        publish("spring", serial)
    post("/runs", first_serial=0, last_serial=CHAIRS - 1, mechanism="rocker")


def fit_first_rocker(serial):
    swap = {"position": "mechanism", "part": "rocker", "revision": "r0", "contents_serial": 0}
    post(f"/units/{serial}/repairs", **swap)


def timed(call, *arguments):
    began = time.monotonic()
    return call(*arguments), time.monotonic() - began


def test_a_large_recall_is_quick_and_holds_up_no_repair():
    labels = ",".join(f"r{serial}" for serial in LINK_SERIALS[1:])
    delays = []
    with ThreadPoolExecutor(1) as pool:
        search = pool.submit(timed, get, f"/parts/link/units/as-repaired?revisions={labels}")
        while not search.done():
            delays.append(timed(fit_first_rocker, REPAIRED[len(delays) % len(REPAIRED)])[1])

    found, seconds = search.result()
    print(f"{seconds:.1f} s, during which {len(delays)} repairs took up to {max(delays):.3f} s each")
    assert seconds < 10
    assert len(delays) >= 10

    chairs = sum(serial not in REPAIRED for serial in range(LINK_SERIALS[1], CHAIRS))
    assert (found["chairs"], found["uncertain_chairs"]) == (chairs, 0)
    assert sum(each["last_serial"] - each["first_serial"] + 1 for each in found["ranges"]) == chairs
    assert sum(each["pieces"] for each in found["revisions"]) == 299 * chairs


def add_bench(serial):
    """Each is a mechanism of its own. Its 9,990 pieces and its repair count as 10,000."""
    publish(f"bench{serial}", 0, {"strip": 98, "spring": 91})
    post("/runs", first_serial=serial, last_serial=serial, mechanism=f"bench{serial}")
    post(f"/units/{serial}/repairs", position="mechanism/spring:1", part="spring", revision="r1000")


def test_a_recall_may_walk_twenty_million_pieces_and_no_more():
    publish("strip", 0, {"spring": 100})
    for_each(range(CHAIRS, CHAIRS + 2_001), add_bench)
    path = "/parts/spring/units/as-repaired?revisions=r1000&first_serial="
    assert get(f"{path}{CHAIRS + 1}")["revisions"][0]["pieces"] == 2_000 * 9_891
    assert refusal(get, f"{path}{CHAIRS}") == "too_large"
    assert get(f"{path}{CHAIRS}".replace("as-repaired", "as-built"))["chairs"] == 2_001


def test_a_large_recall_is_quick_in_a_large_catalog():
    """The catalog has 10,000 other parts, and nearly every piece has 125 revisions."""
    first, pins = 2 * CHAIRS, [f"pin{i}" for i in range(8)]
    for_each(range(10_000), lambda i: publish(f"other{i}", 0))
    for_each(range(1_000), lambda i: publish(pins[i % 8], i // 8))
    publish("glider", 0, {"spring": 7} | dict.fromkeys(pins, 74))
    post("/runs", first_serial=first, last_serial=first + CHAIRS - 1, mechanism="glider")
    swap = {"position": "mechanism/pin0:1", "part": "pin0", "revision": "r0"}
    for_each(range(6_000), lambda i: post(f"/units/{first + 100 * i}/repairs", **swap))

    found, seconds = timed(get, f"/parts/pin0/units/as-repaired?revisions=r0&first_serial={first}")
    print(f"{seconds:.1f} s in a large catalog")
    assert seconds < 10
    assert found["chairs"] == len(found["ranges"]) == 6_000


with empty_server():
    design_rocker()
    for_each(REPAIRED, fit_first_rocker)
    test_a_large_recall_is_quick_and_holds_up_no_repair()
    test_a_recall_may_walk_twenty_million_pieces_and_no_more()
    test_a_large_recall_is_quick_in_a_large_catalog()
