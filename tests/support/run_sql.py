#!/usr/bin/env python3
"""Runs a JSON list of statements on a new database in memory, for database.stet."""

import json
import math
import sqlite3
import sys
import time

database = sqlite3.connect(":memory:", isolation_level=None)


def attempt(sql, seconds):
    """Returns None if the statement takes too long."""
    # This counts CPU time, so that a busy machine doesn't fail a test.
    deadline = time.process_time() + (math.inf if seconds is None else seconds)

    def is_late():
        return time.process_time() > deadline

    database.set_progress_handler(is_late, 100_000)
    try:
        result = {"rows": [str(row[-1]) for row in database.execute(sql)]}
    except sqlite3.Error as error:
        result = {"rows": [], "error": str(error)}
    return None if is_late() else result


def answer(sql, seconds=None):
    # Even CPU time varies from run to run, so a late query is timed once more. The added space
    # keeps it out of Python's cache, so that SQLite has to prepare it again.
    result = attempt(sql, seconds) or attempt(sql + " ", seconds)
    return result or {"rows": [], "error": f"over {seconds} s: {sql[:200]}"}


print(json.dumps([answer(**statement) for statement in json.load(sys.stdin.buffer)]))
