"""Runs the built program and calls it, for the scripts beside this file."""
import contextlib
import json
import os
import subprocess
import time
import urllib.error
import urllib.request

ADMIN_TOKEN = "the-admin-token-for-this-script"


def send(method, path, body=None, token=ADMIN_TOKEN):
    """Returns the reply's status and body. A GET is sent without a token, unless it's for a forecast."""
    is_public = method == "GET" and not path.endswith("/forecast")
    request = urllib.request.Request(
        os.environ["URL"] + path,
        method=method,
        data=None if body is None else json.dumps(body, ensure_ascii=False).encode(),
        headers={} if is_public else {
            "Authorization": f"Bearer {token}",
            "Content-Type": "application/json",
        },
    )
    try:
        reply = urllib.request.urlopen(request, timeout=60)
    except urllib.error.HTTPError as refusal:
        reply = refusal
    return reply.status, reply.read()


def call(method, path, body=None, expect=200, token=ADMIN_TOKEN):
    status, text = send(method, path, body, token)
    assert status == expect, (method, path, status, text[:200])
    return text


def enter(path, body, token=ADMIN_TOKEN):
    """Posts a document, and returns its path."""
    return f"{path}/{json.loads(call('POST', path, body, 201, token))['id']}"


def wait_until_up():
    for _ in range(600):
        try:
            return call("GET", "/healthz")
        except (OSError, AssertionError):
            time.sleep(0.05)
    raise SystemExit("the server didn't start")


@contextlib.contextmanager
def running():
    server = subprocess.Popen([os.environ["PROGRAM"]], env={**os.environ, "ADMIN_TOKEN": ADMIN_TOKEN})
    try:
        wait_until_up()
        yield
    finally:
        server.terminate()
        server.wait()
