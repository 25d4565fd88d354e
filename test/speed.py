#!/usr/bin/env python3
"""Checks what the cost of a request may depend on, in factories small enough to set up in seconds.
slow/ has the full-sized ones."""
import random
from itertools import product

from client import empty_server, for_each, get, post, publish, refusal, send
from costs import cost, expect_no_slower


def costs_of_reading(paths):
    return {path: min(cost(server, send, path) for _ in range(5)) for path in paths}


def test_no_chair_costs_more_for_revisions_that_it_does_not_have(seed):
    """Draws a nested design and repairs, and then files revisions from before and after its runs."""
    rng, parts, serials = random.Random(seed), [f"p{i}" for i in range(6)], range(1_000, 2_000)
    parents = {part: rng.choice(parts[:i]) for i, part in enumerate(parts) if i > 0}
    for part in parts:
        publish(part, serials[0], [each for each in parents if parents[each] == part])
    post("/runs", first_serial=serials[0], last_serial=serials[-1], mechanism="p0")
    publish("bench", 0, {parts[-1]: 1_000})
    post("/runs", first_serial=2_000, last_serial=2_000, mechanism="bench")

    pieces = get(f"/units/{serials[0]}/as-built")["parts"]
    swaps = [(serial, dict(rng.choice(pieces), contents_serial=serial)) for serial in serials]
    for_each(swaps, lambda swap: post(f"/units/{swap[0]}/repairs", **swap[1]))

    paths = [f"/parts/{part}/units/as-repaired?revisions=r{serials[0]}" for part in parts]
    paths += [f"/units/2000/{view}" for view in ["as-built", "as-repaired"]]
    before = costs_of_reading(paths)
    others = [*range(200), *range(3_000, 3_200)]
    for_each(product(others, parts), lambda each: publish(each[1], each[0]))
    expect_no_slower(before, costs_of_reading(paths))


def test_mechanisms_that_take_turns_cost_no_more_than_one(seed):
    """Draws shared assemblies of 600 pieces that change 50 times, and 40 mechanisms that hold them
    at any depth. The first 1,000 runs are of one mechanism, and the next 1,000 take turns."""
    rng, shared = random.Random(seed), [f"s{i}" for i in range(4)]
    plain = [f"p{i}" for i in range(150)]
    parents = {part: rng.choice(shared[:i]) for i, part in enumerate(shared) if i > 0}
    lists = {part: plain + [each for each in parents if parents[each] == part] for part in shared}
    for_each(["link", *plain], lambda part: publish(part, 0))
    changes = [(rng.choice(shared), 1_000 * i) for i in range(1, 50)]
    for part, serial in [*product(shared, [0]), *changes]:
        lists[part] = sorted(set(lists[part]) ^ {"link"})
        publish(part, serial, lists[part])
    for i in range(40):
        nest = [f"m{i}", *(f"frame{i}-{level}" for level in range(rng.randrange(3))), "s0"]
        for outer, inner in zip(nest, nest[1:]):
            publish(outer, 0, [inner, "link"])

    def add_run(i):
        mechanism = f"m{i % 40 if i >= 1_000 else 0}"
        post("/runs", first_serial=25 * i, last_serial=25 * i + 24, mechanism=mechanism)

    for_each(range(2_000), add_run)
    paths = [f"/parts/{part}/units/as-built?revisions=r0" for part in ["link", "p0", "m0"]]
    alone = costs_of_reading(f"{path}&last_serial=24999" for path in paths)
    in_turn = costs_of_reading(f"{path}&first_serial=25000" for path in paths)
    expect_no_slower(dict(zip(in_turn, alone.values())), in_turn)

    # That's a fortieth of the runs and changes that have to be searched in 10 s.
    assert max(in_turn.values()) < 10 / 40, in_turn


def costs_of_withdrawing(parts, serials):
    """Files a revision of each part at each of these serial numbers, and withdraws it again."""

    def measure(part, serial):
        publish(part, serial)
        return cost(server, send, f"/parts/{part}/revisions/r{serial}", method="DELETE")

    return {each: min(measure(*each) for _ in range(5)) for each in product(parts, serials)}


def test_no_withdrawal_pays_for_assemblies_that_were_never_swapped(seed):
    """Draws a nested design, of which 400 more mechanism revisions then list every part. Each
    withdrawal covers no swap's contents_serial, or those of swaps that don't have the part."""
    rng, groups = random.Random(seed), [f"group{i}" for i in range(100)]
    for part in ["rivet", "spring"]:
        publish(part, 0)
    for i, group in enumerate(groups):
        publish(group, 0, ["rivet", *rng.sample(groups[:i], min(i, 1))])
    publish("arm", 0, ["spring"])
    publish("rocker", 0, ["arm", groups[0]])
    post("/runs", first_serial=0, last_serial=99, mechanism="rocker")
    for serial in range(20):
        part, path, first = rng.choice([("arm", "/arm", 2_000), ("rocker", "", 0)])
        swap = {"position": f"mechanism{path}", "part": part, "revision": "r0"}
        post(f"/units/{serial}/repairs", contents_serial=first + serial, **swap)

    parts, serials = ["rivet", *rng.sample(groups, 3)], [1_000, 3_000]
    before = costs_of_withdrawing(parts, serials)
    revisions = product(range(20), range(0, 4_000, 200))
    for_each(revisions, lambda each: publish(f"m{each[0]}", each[1], groups))
    expect_no_slower(before, costs_of_withdrawing(parts, serials))

    # The design now puts this one inside the rockers that were swapped.
    publish("rivet", 1)
    assert refusal(send, "/parts/rivet/revisions/r1", method="DELETE") == "revision_was_fitted"


for test in [
    test_no_chair_costs_more_for_revisions_that_it_does_not_have,
    test_mechanisms_that_take_turns_cost_no_more_than_one,
    test_no_withdrawal_pays_for_assemblies_that_were_never_swapped,
]:
    with empty_server() as server:
        test(seed=0)
