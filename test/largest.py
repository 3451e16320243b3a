#!/usr/bin/env python3
"""Sends the built server the largest batches that it allows, and checks them against Python's
exact fractions."""
import json
import os
import random
import subprocess
import sys
import time
import urllib.error
import urllib.request
from concurrent.futures import ThreadPoolExecutor
from fractions import Fraction

MAX_LINES = 10_000
MAX_BODY = 1 << 20
AT_ONCE = 8
EXPONENTS = {"JPY": 0, "USD": 2, "BHD": 3, "ETH": 18}
PASSWORD = "a password for this script"


def call(method, path, token=None, body=None, content_type="application/json"):
    headers = {"content-type": content_type}
    if token:
        headers["authorization"] = f"Bearer {token}"
    if isinstance(body, dict):
        body = json.dumps(body).encode()
    request = urllib.request.Request(os.environ["URL"] + path, body, headers, method=method)
    began = time.monotonic()
    try:
        reply = urllib.request.urlopen(request, timeout=150)
    except urllib.error.HTTPError as refusal:
        reply = refusal
    answer = json.load(reply)
    print(f"{method} {path}: {reply.status} in {time.monotonic() - began:.2f} s")
    return reply.status, answer


def upload(token, lines):
    form = (
        '--edge\r\ncontent-disposition: form-data; name="file"; filename="large.csv"\r\n\r\n'
        + "\n".join(["currency,amount", *lines])
        + "\r\n--edge--\r\n"
    ).encode()
    assert len(form) <= MAX_BODY
    return call("POST", "/uploads", token, form, "multipart/form-data; boundary=edge")


def random_line(rng):
    """Leading zeros make the lines fill the body."""
    currency, exponent = rng.choice(list(EXPONENTS.items()))
    places = rng.randint(0, exponent)
    digits = str(rng.randrange(10**14) // 10 ** (exponent - places)).zfill(97)
    written = f"{digits[:-places]}.{digits[-places:]}" if places else digits
    return currency, rng.choice(["", "-"]) + written


def check_clean_batch(token):
    rng = random.Random(1)
    entries = [random_line(rng) for _ in range(MAX_LINES)]
    status, shown = upload(token, [",".join(entry) for entry in entries])
    assert status == 201, shown
    assert call("POST", f"/uploads/{shown['id']}/commit", token)[0] == 201
    status, stored = call("GET", f"/batches/{shown['id']}", token)
    assert status == 200 and stored["lines"] == shown["lines"]

    totals = dict.fromkeys(EXPONENTS, 0)
    assert len(stored["lines"]) == MAX_LINES
    for (currency, written), line in zip(entries, stored["lines"]):
        units = Fraction(written) * 10 ** EXPONENTS[currency]
        assert line["currency"] == currency and int(line["minor_units"]) == units, line
        assert Fraction(line["amount"]) == Fraction(written), line
        assert len(line["amount"].partition(".")[2]) == EXPONENTS[currency], line
        totals[currency] += units
    assert {total["currency"]: int(total["minor_units"]) for total in stored["totals"]} == totals


def check_commits_at_once(token):
    ids = [upload(token, ["USD,1.5"] * MAX_LINES)[1]["id"] for _ in range(AT_ONCE)]
    with ThreadPoolExecutor(AT_ONCE) as pool:
        replies = list(pool.map(lambda id: call("POST", f"/uploads/{id}/commit", token), ids))
    assert [status for status, _ in replies] == [201] * AT_ONCE, replies


def check_refused_batches(token):
    status, shown = upload(token, ["JPY,1"] * (MAX_LINES - 1) + [f"JPY,{2**63 - MAX_LINES + 1}"])
    assert status == 422 and shown["lines"][-1]["reason"] == "total_out_of_range"
    status, shown = upload(token, ["\x01" * 100] * MAX_LINES)
    assert status == 422 and len(shown["lines"]) == MAX_LINES
    status, shown = upload(token, ["USD," + "9" * (MAX_BODY - 200)])
    assert status == 422 and shown["lines"][0]["reason"] == "amount_out_of_range"
    assert upload(token, ["," * (MAX_BODY - 200)])[0] == 422
    assert upload(token, [""] * (MAX_BODY - 200))[0] == 400
    assert upload(token, ["JPY,1"] * (MAX_LINES + 1))[0] == 413


settings = {**os.environ, "ADMIN_NAME": "root", "ADMIN_PASSWORD": PASSWORD}
server = subprocess.Popen([os.environ["PROGRAM"]], env=settings, stdout=subprocess.PIPE, text=True)
try:
    if not server.stdout.readline().startswith("ready"):
        sys.exit("the server didn't start")
    token = call("POST", "/login", body={"name": "root", "password": PASSWORD})[1]["token"]
    for code, exponent in EXPONENTS.items():
        assert call("PUT", f"/currencies/{code}", token, {"exponent": exponent})[0] == 200
    check_clean_batch(token)
    check_commits_at_once(token)
    check_refused_batches(token)
    assert len(call("GET", "/batches", token)[1]["items"]) == 1 + AT_ONCE
finally:
    server.terminate()
    server.wait()
