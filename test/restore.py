#!/usr/bin/env python3
"""Restores backups with Postgres's own tools under a running server, and loads rows as README.md says."""
import sys

sys.dont_write_bytecode = True
from harness import DATABASE, Court, psql, run, server, week

RAISE_VERSIONS = "update court set history_version = history_version + 1, areas_version = areas_version + 1"


def back_up():
    run("pg_dump", "-Fc", "-f", "backup", DATABASE)


def restore():
    run("pg_restore", "--clean", "--if-exists", "-d", DATABASE, "backup")


def load(court, qualified):
    psql("alter table mailing disable trigger user",
         f"insert into mailing values ({court.id}, 'north', '{week(-2)}', 900, 0, 0, 0, {qualified})",
         "alter table mailing enable trigger user",
         RAISE_VERSIONS)


def north(court):
    totals = court.get("yields")["areas"][0]
    return totals["qualified"], totals["mailed"]


def correct_a_load(court):
    back_up()
    load(court, 725)
    assert north(court) == (750, 1000) and court.plan() == (150, 50)
    restore()
    load(court, 225)
    assert north(court) == (250, 1000) and court.plan() == (300, 100), north(court)


with server():
    correct_a_load(Court("Superior"))
