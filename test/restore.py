#!/usr/bin/env python3
"""Restores backups with Postgres's own tools under a running server, and loads rows as README.md says."""
import sys
from pathlib import Path

sys.dont_write_bytecode = True
from harness import DATABASE, ReadmeCourt, psql, run, server, week

RAISE_VERSIONS = "update court set history_version = history_version + 1, areas_version = areas_version + 1"


def back_up():
    run("pg_dump", "-Fc", "-f", "backup", DATABASE)


def restore():
    run("pg_restore", "--clean", "--single-transaction", "-d", DATABASE, "backup")


def restore_part(entries, *first):
    Path("list").write_text("".join(entries))
    run("pg_restore", "-L", "list", "-f", "part.sql", "backup")
    psql("begin", *first, r"\i part.sql", "commit")


def load(court, qualified, is_raised_last):
    """With `is_raised_last` false, no trigger sees README.md's statement, as in an older build's backup."""
    ending = [f"alter table {table} enable trigger user" for table in ("mailing", "court")]
    psql("alter table mailing disable trigger user",
         "alter table court disable trigger user",
         f"insert into mailing values ({court.id}, 'north', '{week(-2)}', 900, 0, 0, 0, {qualified})",
         *(ending + [RAISE_VERSIONS] if is_raised_last else [RAISE_VERSIONS] + ending))


def north(court):
    totals = court.get("yields")["areas"][0]
    return totals["qualified"], totals["mailed"]


def correct_a_load(court, is_raised_last):
    back_up()
    load(court, 725, is_raised_last)
    assert north(court) == (750, 1000) and court.plan() == (150, 50)
    restore()
    load(court, 225, is_raised_last)
    assert north(court) == (250, 1000) and court.plan() == (300, 100), north(court)


def read_during_a_restore(court):
    """A restore fills the tables one by one, and then adds their triggers. A clerk reads before the last."""
    assert court.call("POST", f"weeks/{week(4)}/orders", {"total": 400})[0] == 201
    assert court.call("PUT", f"weeks/{week(4)}/orders/1/returns", {"closed": True, "areas": {}})[0] == 204
    back_up()
    entries = run("pg_restore", "-l", "backup").splitlines(keepends=True)
    late = [entry for entry in entries if " TABLE DATA public order_line " in entry or " TRIGGER " in entry]

    restore_part([entry for entry in entries if entry not in late], "drop owned by current_user")
    assert north(court) == (25, 100)
    restore_part(late)
    assert north(court) == (25, 400), north(court)


with server():
    correct_a_load(ReadmeCourt("Superior"), is_raised_last=True)
    correct_a_load(ReadmeCourt("District"), is_raised_last=False)
    read_during_a_restore(ReadmeCourt("County"))
