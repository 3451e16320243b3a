"""Starts the built server and calls it, for the scripts beside this file."""
import contextlib
import json
import os
import subprocess
import sys
import time
import urllib.error
import urllib.request

MAX_LINES = 10_000
MAX_BODY = 1 << 20
FEW_SECONDS = 5
PASSWORD = "a password for this script"


@contextlib.contextmanager
def server(**settings):
    """Gives an administrator's token."""
    env = {**os.environ, "ADMIN_NAME": "root", "ADMIN_PASSWORD": PASSWORD, **settings}
    process = subprocess.Popen([os.environ["PROGRAM"]], env=env, stdout=subprocess.PIPE, text=True)
    try:
        if not process.stdout.readline().startswith("ready"):
            sys.exit("the server didn't start")
        yield call("POST", "/login", body={"name": "root", "password": PASSWORD})[1]["token"]
    finally:
        process.terminate()
        process.wait()


def call(method, path, token=None, body=None, content_type="application/json"):
    headers = {"content-type": content_type}
    if token:
        headers["authorization"] = f"Bearer {token}"
    if isinstance(body, dict):
        body = json.dumps(body).encode()
    request = urllib.request.Request(os.environ["URL"] + path, body, headers, method=method)
    began = time.monotonic()
    try:
        reply = urllib.request.urlopen(request, timeout=150)
    except urllib.error.HTTPError as refusal:
        reply = refusal
    answer = json.load(reply)
    print(f"{method} {path}: {reply.status} in {time.monotonic() - began:.2f} s")
    return reply.status, answer


def field(name, value):
    return f'--edge\r\ncontent-disposition: form-data; name="{name}"\r\n\r\n{value}\r\n'


def upload(token, lines, partner=None, skip=False):
    form = (
        (field("partner", partner) if partner else "")
        + (field("skip_imported", "true") if skip else "")
        + '--edge\r\ncontent-disposition: form-data; name="file"; filename="large.csv"\r\n\r\n'
        + "\n".join(["reference,currency,amount" if partner else "currency,amount", *lines])
        + "\r\n--edge--\r\n"
    ).encode()
    assert len(form) <= MAX_BODY
    return call("POST", "/uploads", token, form, "multipart/form-data; boundary=edge")


def commit(token, id):
    return call("POST", f"/uploads/{id}/commit", token)


def with_references(rng, count=MAX_LINES):
    """The references are as long as they may be, and leading zeros fill the body."""
    return [f"{rng.getrandbits(140):035x},USD,{'1.5':0>63}" for _ in range(count)]
