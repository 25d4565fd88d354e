"""Starts the built server and calls it, for the scripts in this folder."""
import contextlib
import json
import os
import subprocess
import tempfile
import urllib.error
import urllib.request
from collections import Counter
from concurrent.futures import ThreadPoolExecutor

OWNER = {"name": "olive", "password": "olive password"}
headers = {"content-type": "application/json"}
opener = urllib.request.build_opener(urllib.request.ProxyHandler({}))
default_drawings = []


def start():
    environment = dict(os.environ, OWNER_NAME=OWNER["name"], OWNER_PASSWORD=OWNER["password"])
    server = subprocess.Popen([os.environ["PROGRAM"]], env=environment, stdout=subprocess.PIPE)
    assert server.stdout.readline(), "the server didn't start"
    return server


def log_in():
    headers["authorization"] = "Bearer " + post("/login", **OWNER)["token"]


def send(path, body=None, method=None):
    request = urllib.request.Request(os.environ["URL"] + path, body, headers, method=method)
    with opener.open(request, timeout=120) as response:
        return response.read()


def get(path):
    return json.loads(send(path))


def post(path, **fields):
    return json.loads(send(path, json.dumps(fields).encode()))


def refusal(call, *arguments, **fields):
    try:
        call(*arguments, **fields)
    except urllib.error.HTTPError as error:
        return json.load(error)["error"]


def for_each(items, call):
    with ThreadPoolExecutor(16) as pool:
        list(pool.map(call, items))


def publish(part, serial, inside=(), **fields):
    """Files the revision rSERIAL, unless it's given a label. `inside` is a list of parts, or a dict
    of their quantities."""
    lines = [{"name": each, "part": each, "quantity": n} for each, n in Counter(inside).items()]
    usual = {"label": f"r{serial}", "drawings": default_drawings, "components": lines}
    post(f"/parts/{part}/revisions", from_serial=serial, **(usual | fields))


@contextlib.contextmanager
def empty_server():
    """Starts a server that has just one drawing, which `publish` then gives to each revision."""
    with tempfile.TemporaryDirectory(dir=os.getcwd()) as os.environ["DATA"]:
        server = start()
        try:
            log_in()
            default_drawings[:] = [json.loads(send("/drawings?name=link.dwg", b"lines"))["id"]]
            yield server
        finally:
            server.kill()
            server.wait()
