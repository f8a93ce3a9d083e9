#!/usr/bin/env python3
"""Runs a JSON list of statements on a new database in memory, for database.stet."""

import json
import sqlite3
import sys

database = sqlite3.connect(":memory:", isolation_level=None)


def answer(statement):
    try:
        return {"rows": [str(row[-1]) for row in database.execute(statement)]}
    except sqlite3.Error as error:
        return {"rows": [], "error": str(error)}


print(json.dumps([answer(statement) for statement in json.load(sys.stdin.buffer)]))
