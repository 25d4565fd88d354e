#!/usr/bin/env python3
"""Runs the built server on the largest drawing and the slowest mechanism that its limits allow,
and checks that both survive a kill."""
import hashlib
import json

from client import get, log_in, post, publish, refusal, send, start


def longest(name):
    return str(name).ljust(40, "_")


def design_mechanism(drawing):
    """Makes 10,000 pieces, most of them inside 20 assemblies and with 500 revisions."""
    for serial in range(500):
        labels = {"label": longest(serial), "replaces": longest(serial - 1)}
        publish(longest("rivet"), serial, drawings=[drawing], **labels)

    inside = [(level + 1, 1) for level in range(18)] + [(19, 10), ("rivet", 997)]
    for level, (part, quantity) in enumerate(inside):
        lines = [{"name": longest(part), "part": longest(part), "quantity": quantity}]
        if level == 0:
            lines.append({"name": "last", "part": longest("rivet")})
        publish(longest(level), 0, label=longest(0), components=lines)

    post("/runs", first_serial=0, last_serial=999_999_999_999_999, mechanism=longest(0))


server = start()
try:
    log_in()
    contents = bytes(range(256)) * (1 << 20)
    drawing = json.loads(send("/drawings?name=rivet.dwg", contents))
    assert drawing["sha256"] == hashlib.sha256(contents).hexdigest()

    design_mechanism(drawing["id"])
    built = get("/units/0/as-built")
    assert built["complete"] and len(built["parts"]) == 10_000
    swapped = dict(built["parts"][-1], revision=longest(7))
    post("/units/0/repairs", note="n" * 2_000, **swapped)

    # This is the slowest repair, since the chair is walked both with it and without it.
    rivets = {"name": "rivet", "part": longest("rivet"), "quantity": 998}
    publish(longest(19), 1, label=longest(1), components=[rivets])
    strip = next(piece for piece in reversed(built["parts"]) if piece["part"] == longest(19))
    larger = dict(strip, revision=longest(1), contents_serial=1)
    assert refusal(post, "/units/0/repairs", **larger) == "too_large"

    # Voiding a swap of the whole mechanism brings back the first repair.
    post("/units/0/repairs", contents_serial=0, **built["parts"][0])
    assert get("/units/0/as-repaired") == built
    post("/units/0/repairs/2/void", reason="r" * 2_000)

    server.kill()
    server.wait()
    server = start()
    assert get("/units/0/as-built") == built
    assert get("/units/0/as-repaired")["parts"] == built["parts"][:-1] + [swapped]
    [spare] = get("/units/0/spares")["files"]
    assert spare["revision"] == longest(499)
    assert send(spare["url"]) == contents

    # Each withdrawal closes up the longest history, until only the fitted and the newest are left.
    for serial in sorted(set(range(500)) - {0, 7, 499}):
        send(f"/parts/{longest('rivet')}/revisions/{longest(serial)}", method="DELETE")
    left = get(f"/parts/{longest('rivet')}")["revisions"]
    links = [(revision["from_serial"], revision["replaces"]) for revision in left]
    assert links == [(0, longest(-1)), (7, longest(0)), (499, longest(7))]
    assert get("/units/0/spares")["files"] == [spare]

    server.terminate()
    assert server.wait(30) == 0, "the server didn't stop cleanly"
finally:
    server.kill()
