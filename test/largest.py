#!/usr/bin/env python3
"""Sends the built server the largest batches that it allows, and checks them against Python's
exact fractions. With a number as its argument, it first puts that many batches of 10,000 references
on record, and checks that none of those is slow, and that several desks can keep importing them."""
import hashlib
import random
import sys
import time
from concurrent.futures import ThreadPoolExecutor
from fractions import Fraction

sys.dont_write_bytecode = True
from client import FEW_SECONDS, MAX_BODY, MAX_LINES, call, commit, server, upload, with_references

AT_ONCE = 8
EXPONENTS = {"JPY": 0, "USD": 2, "BHD": 3, "ETH": 18}


def random_line(rng):
    """Leading zeros make the lines fill the body."""
    currency, exponent = rng.choice(list(EXPONENTS.items()))
    places = rng.randint(0, exponent)
    digits = str(rng.randrange(10**14) // 10 ** (exponent - places)).zfill(97)
    written = f"{digits[:-places]}.{digits[-places:]}" if places else digits
    return currency, rng.choice(["", "-"]) + written


def check_clean_batch(token):
    rng = random.Random(1)
    entries = [random_line(rng) for _ in range(MAX_LINES)]
    status, shown = upload(token, [",".join(entry) for entry in entries])
    assert status == 201, shown
    assert call("POST", f"/uploads/{shown['id']}/commit", token)[0] == 201
    status, stored = call("GET", f"/batches/{shown['id']}", token)
    assert status == 200 and stored["lines"] == shown["lines"]

    totals = dict.fromkeys(EXPONENTS, 0)
    assert len(stored["lines"]) == MAX_LINES
    for (currency, written), line in zip(entries, stored["lines"]):
        units = Fraction(written) * 10 ** EXPONENTS[currency]
        assert line["currency"] == currency and int(line["minor_units"]) == units, line
        assert Fraction(line["amount"]) == Fraction(written), line
        assert len(line["amount"].partition(".")[2]) == EXPONENTS[currency], line
        totals[currency] += units
    assert {total["currency"]: int(total["minor_units"]) for total in stored["totals"]} == totals


def commit_at_once(token, ids):
    with ThreadPoolExecutor(len(ids)) as pool:
        return list(pool.map(lambda id: commit(token, id), ids))


def check_commits_at_once(token):
    ids = [upload(token, ["USD,1.5"] * MAX_LINES)[1]["id"] for _ in range(AT_ONCE)]
    replies = commit_at_once(token, ids)
    assert [status for status, _ in replies] == [201] * AT_ONCE, replies


def check_refused_batches(token):
    status, shown = upload(token, ["JPY,1"] * (MAX_LINES - 1) + [f"JPY,{2**63 - MAX_LINES + 1}"])
    assert status == 422 and shown["lines"][-1]["reason"] == "total_out_of_range"
    status, shown = upload(token, ["\x01" * 100] * MAX_LINES)
    assert status == 422 and len(shown["lines"]) == MAX_LINES
    status, shown = upload(token, ["USD," + "9" * (MAX_BODY - 200)])
    assert status == 422 and shown["lines"][0]["reason"] == "amount_out_of_range"
    assert upload(token, ["," * (MAX_BODY - 200)])[0] == 422
    assert upload(token, [""] * (MAX_BODY - 200))[0] == 400
    assert upload(token, ["JPY,1"] * (MAX_LINES + 1))[0] == 413


def put_on_record(token, batches):
    """Small batches come first, so that Postgres plans its statements while the tables are small."""
    rng = random.Random(2)
    for count in [1] * 50 + [MAX_LINES] * batches:
        began = time.monotonic()
        partner = rng.choice(["ACME"] * 9 + ["BETA"])
        id = upload(token, with_references(rng, count), partner)[1]["id"]
        assert commit(token, id)[0] == 201 and time.monotonic() - began < FEW_SECONDS


def check_references(token):
    lines = with_references(random.Random(3))
    references = [line.partition(",")[0] for line in lines]
    status, shown = upload(token, lines, "ACME")
    assert status == 201 and [line["reference"] for line in shown["lines"]] == references
    first, late = shown["id"], upload(token, lines[::-1], "ACME")[1]["id"]
    assert commit(token, first)[0] == 201
    assert call("GET", f"/batches/{first}", token)[1]["lines"] == shown["lines"]
    assert commit(token, late)[1]["code"] == "already_imported"

    status, shown = upload(token, lines, "ACME")
    assert status == 422 and [line["batch_id"] for line in shown["lines"]] == [first] * MAX_LINES
    status, shown = upload(token, lines[:1] * MAX_LINES, "BETA")
    assert status == 422 and {line["first_line"] for line in shown["lines"][1:]} == {2}
    status, shown = upload(token, ["A" * (MAX_BODY - 300) + ",USD,1"], "ACME")
    assert status == 422 and shown["lines"][0]["reason"] == "malformed_reference"

    assert call("POST", f"/batches/{first}/void", token, {"reason": "x" * 200})[0] == 200
    assert commit(token, late)[0] == 201
    traced = call("GET", f"/partners/ACME/payments?reference={references[0]}", token)[1]["items"]
    assert [(item["batch_id"], item["line"]) for item in traced] == [(late, MAX_LINES + 1), (first, 2)]
    assert call("GET", "/batches?partner=ACME", token)[1]["items"][0]["id"] == late


def check_skipping(token):
    """Each file repeats the last, until the largest has just one new line, and then none."""
    lines = with_references(random.Random(5))
    holders = []
    for count in [1, MAX_LINES // 2, MAX_LINES - 1, MAX_LINES]:
        began = time.monotonic()
        status, shown = upload(token, lines[:count], "ACME", skip=True)
        old, new = shown["lines"][: len(holders)], shown["lines"][len(holders) :]
        assert status == 201 and [line["batch_id"] for line in old] == holders
        assert commit(token, shown["id"])[0] == 201 and time.monotonic() - began < 2 * FEW_SECONDS

        stored = call("GET", f"/batches/{shown['id']}", token)[1]
        assert stored["lines"] == new and stored.get("skipped_count", 0) == len(holders)
        listed = [{"line": line["line"], "reference": line["reference"]} for line in old]
        assert stored.get("skipped", []) == listed
        file = "\n".join(["reference,currency,amount", *lines[:count]])
        assert stored["file_sha256"] == hashlib.sha256(file.encode()).hexdigest()
        holders += [shown["id"]] * len(new)

    status, shown = upload(token, lines, "ACME", skip=True)
    assert (status, shown["code"]) == (422, "nothing_new")
    assert [line["batch_id"] for line in shown["lines"]] == holders
    status, shown = upload(token, [line[:-1] + "6" for line in lines], "ACME", skip=True)
    assert status == 422 and {line["reason"] for line in shown["lines"]} == {"already_imported"}

    late = upload(token, lines[:-1] + ["NEW,USD,1"], "ACME", skip=True)[1]["id"]
    status, voided = call("POST", f"/batches/{holders[-2]}/void", token, {"reason": "wrong"})
    assert status == 200 and voided["voided"]["skipped_by"] == [holders[-1]]
    assert commit(token, late)[1]["code"] == "skip_changed"


def check_skipped_lines_count_toward_the_limit(token):
    """A file that's too long is refused for that before its partner is looked at."""
    assert call("PUT", "/currencies/CLP", token, {"exponent": 0})[0] == 200
    lines = ["C-1,CLP,5"] + [f"N-{number},USD,1" for number in range(MAX_LINES)]
    assert commit(token, upload(token, lines[:1], "ACME")[1]["id"])[0] == 201

    status, shown = upload(token, lines[:-1], "ACME", skip=True)
    statuses = [line["status"] for line in shown["lines"]]
    assert status == 201 and statuses == ["skipped"] + ["converted"] * (MAX_LINES - 1)
    for partner in ["ACME", "NOBODY"]:
        status, refusal = upload(token, lines, partner, skip=True)
        assert (status, refusal["code"]) == (413, "too_many_lines")


def check_overlapping_commits_at_once(token):
    """Each file of the first half has the lines of one in the second, in the opposite order."""
    rng = random.Random(4)
    files = [with_references(rng) for _ in range(AT_ONCE // 2)]
    files += [lines[::-1] for lines in files]
    replies = commit_at_once(token, [upload(token, lines, "BETA")[1]["id"] for lines in files])
    for pair in zip(replies, replies[AT_ONCE // 2 :]):
        outcomes = {(status, reply.get("code")) for status, reply in pair}
        assert outcomes == {(201, None), (409, "already_imported")}, pair


def check_steady_commits(token):
    """No commit keeps losing to the others until it gets 503."""

    def import_several(desk):
        rng = random.Random(100 + desk)
        for _ in range(4):
            assert commit(token, upload(token, with_references(rng), "ACME")[1]["id"])[0] == 201

    with ThreadPoolExecutor(AT_ONCE) as pool:
        list(pool.map(import_several, range(AT_ONCE)))


with server() as token:
    for code, exponent in EXPONENTS.items():
        assert call("PUT", f"/currencies/{code}", token, {"exponent": exponent})[0] == 200
    check_clean_batch(token)
    check_commits_at_once(token)
    check_refused_batches(token)
    assert len(call("GET", "/batches", token)[1]["items"]) == 1 + AT_ONCE

    for code in ["ACME", "BETA"]:
        assert call("PUT", f"/partners/{code}", token)[0] == 200
    if len(sys.argv) > 1:
        put_on_record(token, int(sys.argv[1]))
        check_steady_commits(token)
    check_references(token)
    check_skipping(token)
    check_skipped_lines_count_toward_the_limit(token)
    check_overlapping_commits_at_once(token)
