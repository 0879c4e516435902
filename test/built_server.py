"""Starts and calls the built server, for the scripts beside this file. With no #! line, it isn't
run as one of them."""
import contextlib
import json
import os
import subprocess
import time
import urllib.request

CODE = "pepper-and-crayfish"
ADA = {"name": "ada", "password": "a long password"}
token = ""


@contextlib.contextmanager
def running():
    """Runs the server on the data in the current folder."""
    server = subprocess.Popen(
        [os.environ["PROGRAM"]], env={**os.environ, "HOUSEHOLD_CODE": CODE}, stdout=subprocess.PIPE
    )
    try:
        assert server.stdout.readline(), "the server didn't start"
        yield
    finally:
        server.terminate()
        server.wait()


def call(path, status, body=None):
    """Gets the path, or posts the body to it, and expects that status. Prints how long it took."""
    headers = {"content-type": "application/json"}
    if token:
        headers["authorization"] = f"Bearer {token}"
    data = None if body is None else json.dumps(body).encode()
    request = urllib.request.Request(os.environ["URL"] + path, data, headers)
    began = time.monotonic()
    try:
        reply = urllib.request.build_opener(urllib.request.ProxyHandler({})).open(request, timeout=60)
    except urllib.error.HTTPError as refusal:
        reply = refusal
    text = reply.read().decode()
    print(f"{time.monotonic() - began:6.3f} s {len(text):9} chars {reply.status} {path}")
    assert reply.status == status, text[:500]
    return json.loads(text) if text.startswith("{") else text


def join_as_ada():
    global token
    token = call("/join", 201, {**ADA, "code": CODE})["token"]


def log_in_as_ada():
    global token
    token = call("/login", 200, ADA)["token"]
