#!/usr/bin/env python3
"""Holds an import open for one court, and times the other courts while that one's clerks wait for it."""
import subprocess
import sys
import time
from concurrent.futures import ThreadPoolExecutor

sys.dont_write_bytecode = True
from harness import DATABASE, PORT, ReadmeCourt, mailing, psql, server, week


def within_two_seconds(request, *arguments):
    began = time.monotonic()
    answer = request(*arguments)
    took = time.monotonic() - began
    assert took < 2, f"another court's request took {took:.1f} s"
    return answer


def weeks_recorded(court):
    return {item["week"] for item in court.get("mailings?area=north&limit=500")["items"]}


def record_week(court, offset):
    return court.record(mailing("north", offset, 100, 30, 20, 25, 25))


def import_while_clerks_wait(clerks, seconds):
    importer, other = ReadmeCourt(f"Importer with {clerks}"), ReadmeCourt(f"Other with {clerks}")
    offsets = range(-3, -3 - clerks, -1)
    statements = ["begin", f"insert into mailing values ({importer.id}, 'north', '{week(-2)}', 100, 30, 20, 25, 25)",
                  r"\! echo inserted", f"select pg_sleep({seconds})", "commit"]
    command = ["psql", "-XqAt", "-d", DATABASE, *(f"-c{s}" for s in statements)]
    with subprocess.Popen(command, stdout=subprocess.PIPE) as program, ThreadPoolExecutor(clerks) as pool:
        program.stdout.readline()
        statuses = pool.map(lambda offset: record_week(importer, offset), offsets)
        time.sleep(2)
        assert program.poll() is None
        while program.poll() is None:  # A few writes may get through where thousands don't.
            assert within_two_seconds(other.plan) == (300, 100)
            for _ in range(20):
                assert within_two_seconds(record_week, other, -2) == 204
        assert program.returncode == 0

    statuses = dict(zip(offsets, statuses))
    assert set(statuses.values()) <= {204, 429, 503}, statuses
    saved = [offset for offset, status in statuses.items() if status == 204]
    assert weeks_recorded(importer) == {week(offset) for offset in [-1, -2, *saved]}


def record_with_no_import():
    court = ReadmeCourt("Busy")
    with ThreadPoolExecutor(20) as pool:
        assert list(pool.map(lambda offset: record_week(court, offset), range(-21, -1))) == [204] * 20
    assert len(weeks_recorded(court)) == 21


def write_through_two_copies():
    """One copy's slow write isn't taken for an import by the other, and erases none of its returns."""
    court = ReadmeCourt("Slow")
    assert court.call("POST", f"weeks/{week(4)}/orders", {"total": 400})[0] == 201
    psql("create function dawdle() returns trigger language plpgsql as 'begin perform pg_sleep(1.5); return null; end'",
         "create trigger dawdle after update on order_line execute function dawdle()")

    def report(area, counts, port):
        returns = {area: dict(zip(("undeliverable", "disqualified", "excused", "qualified"), counts))}
        return court.call("PUT", f"weeks/{week(4)}/orders/1/returns", {"closed": False, "areas": returns}, port)[0]

    with server(PORT + 1), ThreadPoolExecutor(2) as pool:
        statuses = pool.map(report, ("north", "south"), ((120, 30, 20, 30), (10, 5, 5, 60)), (PORT, PORT + 1))
        assert list(statuses) == [204, 204]
    assert court.plan() == (41, 13)


with server():
    import_while_clerks_wait(clerks=20, seconds=20)
    import_while_clerks_wait(clerks=100, seconds=8)
    record_with_no_import()
    write_through_two_copies()
