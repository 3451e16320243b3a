#!/usr/bin/env python3
"""Checks that the largest file uploads and commits within 5 seconds, after histories that leave
Postgres with misleading statistics. Some are drawn, and an argument says how many. It needs psql."""
import contextlib
import os
import random
import subprocess
import sys
import time

sys.dont_write_bytecode = True
from client import FEW_SECONDS, MAX_LINES, call, commit, server, upload, with_references

DATABASE_URL = os.environ["DATABASE_URL"]


def in_time(status, send, *arguments):
    began = time.monotonic()
    answer = send(*arguments)
    took = time.monotonic() - began
    assert answer[0] == status and took < FEW_SECONDS, f"{send.__name__}: {answer[0]} in {took:.1f} s"
    return answer[1]


class History:
    """Has a schema to itself, whose statistics change only when it says so."""

    def __init__(self, schema, token):
        self.schema, self.token, self.rng = schema, token, random.Random(schema)
        self.for_each_table("alter table %s set (autovacuum_enabled = false)")
        assert call("PUT", "/currencies/USD", token, {"exponent": 2})[0] == 200
        assert call("PUT", "/partners/ACME", token)[0] == 200

    def for_each_table(self, statement):
        run_sql(f"""
            select format('{statement}', schemaname || '.' || tablename) from pg_tables
            where schemaname = '{self.schema}' \\gexec""")

    def pause(self):
        """Does what Postgres would do by itself in a quiet minute or so."""
        self.for_each_table("vacuum analyze %s")

    def new_lines(self, count):
        return with_references(self.rng, count)

    def import_file(self, lines, partner="ACME", skip=False):
        id = in_time(201, upload, self.token, lines, partner, skip)["id"]
        in_time(201, commit, self.token, id)
        return id

    def void(self, id):
        return in_time(200, call, "POST", f"/batches/{id}/void", self.token, {"reason": "wrong"})


def run_sql(script):
    command = ["psql", "--no-psqlrc", "--quiet", "--set=ON_ERROR_STOP=1", DATABASE_URL]
    subprocess.run(command, input=script, text=True, check=True)


@contextlib.contextmanager
def new_history(schema):
    print(f"== {schema}")
    run_sql(f"create schema {schema}")
    url = f"{DATABASE_URL}{'&' if '?' in DATABASE_URL else '?'}schema={schema}"
    with server(DATABASE_URL=url) as token:
        yield History(schema, token)


def check_after_a_large_void(left):
    with new_history(f"void_leaves_{left}") as history:
        first = history.import_file(history.new_lines(MAX_LINES))
        history.import_file(history.new_lines(left))
        history.void(first)
        history.pause()
        for _ in range(3):
            history.import_file(history.new_lines(MAX_LINES))


def check_after_many_small_files():
    with new_history("small_files") as history:
        for count in [1, 2] * 200:
            history.import_file(["USD,1"] * count, partner=None)
        history.import_file(history.new_lines(1))
        history.pause()
        lines = history.new_lines(MAX_LINES)
        history.import_file(lines[:-1])
        history.import_file(lines, skip=True)


def check_after_a_drawn_history(seed):
    """Postgres looks at some imports and voids, and doesn't see those that follow."""
    with new_history(f"drawn_{seed}") as history:
        rng, live = history.rng, []

        def import_small_files():
            for _ in range(rng.choice([1, 100])):
                history.import_file(["USD,1"] * rng.randint(1, 2), partner=None)

        def import_references():
            lines = history.new_lines(rng.choice([1, 2, MAX_LINES]))
            live.append((history.import_file(lines), lines))

        def resend_a_file():
            old, new = (rng.choice(live)[1][: MAX_LINES - 1] if live else []), history.new_lines(1)
            live.append((history.import_file(old + new, skip=True), new))

        def void_a_batch():
            if live:
                history.void(live.pop(rng.randrange(len(live)))[0])

        steps = [import_small_files, import_references, resend_a_file, void_a_batch]
        for step in rng.choices(steps, k=5) + [history.pause] + rng.choices(steps, k=2):
            step()

        lines = history.new_lines(MAX_LINES)
        first = history.import_file(lines[:-1])
        second = history.import_file(lines, skip=True)
        assert history.void(first)["voided"]["skipped_by"] == [second]


check_after_a_large_void(left=2)
check_after_a_large_void(left=1)
check_after_many_small_files()
for seed in range(int(sys.argv[1]) if len(sys.argv) > 1 else 4):
    check_after_a_drawn_history(seed)
