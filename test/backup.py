#!/usr/bin/env python3
"""Backs up the built server as README.md says to, and starts it on the copy."""
import json
import os
import shutil

from client import get, log_in, post, publish, send, start


def design_rocker():
    for part, label, serial, inside, replaces in [
        ("link", "A", 100, {}, None),
        ("link", "B", 300, {}, "A"),
        ("link", "C", 600, {}, "B"),
        ("side", "A", 100, {"link": 2}, None),
        ("rocker", "A", 100, {"side": 1}, None),
    ]:
        drawing = json.loads(send(f"/drawings?name={part}.dwg", f"{part} {label}".encode()))
        publish(part, serial, inside, label=label, replaces=replaces, drawings=[drawing["id"]])
    post("/runs", first_serial=100, last_serial=999, mechanism="rocker")


def read_chair():
    return [get(f"/units/150/{view}") for view in ["as-built", "as-repaired", "spares", "repairs"]]


os.environ["DATA"] = "original"
server = start()
try:
    log_in()
    design_rocker()
    post("/units/150/repairs", position="mechanism/side/link:1", part="link", revision="B")
    before = read_chair()
    server.terminate()
    assert server.wait(30) == 0, "the server didn't stop cleanly"

    shutil.copytree("original", "copy")
    shutil.rmtree("original")
    os.environ["DATA"] = "copy"
    server = start()
    assert read_chair() == before
    drawings = [send(file["url"]) for file in get("/units/150/as-repaired")["files"]]
    assert drawings == [b"rocker A", b"side A", b"link B", b"link A"]
finally:
    server.kill()
    server.wait()
