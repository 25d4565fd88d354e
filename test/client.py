"""Starts the built server and calls it, for the scripts in this folder."""
import contextlib
import ctypes
import json
import os
import subprocess
import tempfile
import time
import urllib.error
import urllib.request
from concurrent.futures import ThreadPoolExecutor

OWNER = {"name": "olive", "password": "olive password"}
headers = {"content-type": "application/json"}
opener = urllib.request.build_opener(urllib.request.ProxyHandler({}))


def start():
    environment = dict(os.environ, OWNER_NAME=OWNER["name"], OWNER_PASSWORD=OWNER["password"])
    server = subprocess.Popen([os.environ["PROGRAM"]], env=environment, stdout=subprocess.PIPE)
    assert server.stdout.readline(), "the server didn't start"
    return server


def log_in():
    headers["authorization"] = "Bearer " + post("/login", **OWNER)["token"]


def send(path, body=None, method=None):
    request = urllib.request.Request(os.environ["URL"] + path, body, headers, method=method)
    with opener.open(request, timeout=120) as response:
        return response.read()


def get(path):
    return json.loads(send(path))


def post(path, **fields):
    return json.loads(send(path, json.dumps(fields).encode()))


def refusal(call, *arguments, **fields):
    try:
        call(*arguments, **fields)
    except urllib.error.HTTPError as error:
        return json.load(error)["error"]


def for_each(items, call):
    with ThreadPoolExecutor(16) as pool:
        list(pool.map(call, items))


@contextlib.contextmanager
def empty_server():
    """Starts a server that has just one drawing, and gives it with the drawing's id."""
    with tempfile.TemporaryDirectory(dir=os.getcwd()) as os.environ["DATA"]:
        server = start()
        try:
            log_in()
            yield server, json.loads(send("/drawings?name=link.dwg", b"lines"))["id"]
        finally:
            server.kill()
            server.wait()


def cpu_seconds(server):
    """The server's own CPU time, which a busy machine disturbs less than a reply's delay."""
    clock = ctypes.c_int()
    assert ctypes.CDLL(None).clock_getcpuclockid(server.pid, ctypes.byref(clock)) == 0
    return time.clock_gettime(clock.value)
