#!/usr/bin/env python3
"""Runs two copies of the built server on one database, with a court of the largest size, and checks
its plans with Python's own fractions."""
import csv
import io
import json
import os
import random
import subprocess
import sys
import time
import urllib.error
import urllib.request
from concurrent.futures import ThreadPoolExecutor
from datetime import datetime, timedelta, timezone
from fractions import Fraction

ADMIN = "the-admin-token-of-this-test"
AREAS, MOST, HISTORY_WEEKS, BATCH = 1000, 100_000_000, 260, 6500
PORTS = [int(os.environ["PORT"]), int(os.environ["PORT"]) + 1]
TODAY = datetime.now(timezone.utc).date()
sys.set_int_max_str_digits(0)
rng = random.Random(1)


def week(offset):
    return str(TODAY + timedelta(days=-TODAY.weekday(), weeks=offset))


def call(token, method, path, body=None, copy=0):
    request = urllib.request.Request(
        f"http://127.0.0.1:{PORTS[copy]}{path}",
        data=None if body is None else json.dumps(body).encode(),
        method=method,
        headers={"Authorization": f"Bearer {token}", "Content-Type": "application/json"},
    )
    try:
        with urllib.request.urlopen(request, timeout=60) as reply:
            text = reply.read().decode("utf-8-sig")
            return json.loads(text) if "json" in reply.headers.get("Content-Type", "") else text
    except urllib.error.HTTPError as error:
        raise AssertionError(f"{method} {path}: {error.code} {error.read()}") from None


def wait_until_up(copy):
    for _ in range(600):
        try:
            return call(ADMIN, "GET", "/courts", copy=copy)
        except OSError:
            time.sleep(0.1)
    raise AssertionError("the server didn't start")


class Court:
    """Sends requests, and keeps its own record of what it has sent."""

    def __init__(self):
        account = call(ADMIN, "POST", "/accounts", {"name": "ann", "role": "member"})["id"]
        self.token = call(ADMIN, "POST", f"/accounts/{account}/token")["token"]
        self.path = f"/courts/{call(ADMIN, 'POST', '/courts', {'name': 'Largest'})['id']}"
        call(ADMIN, "PUT", f"{self.path}/members/{account}", {"duty": "administrator"})
        self.areas, self.mailed, self.qualified = {}, {}, {}

    def call(self, method, path, body=None, copy=0):
        return call(self.token, method, f"{self.path}/{path}", body, copy)

    def add_area(self, code, population, addresses):
        body = {"name": "é" * 100, "population": population, "eligible_addresses": addresses}
        self.call("PUT", f"areas/{code}", body)
        self.areas[code] = (population, addresses)
        self.mailed[code] = self.qualified[code] = 0

    def new_mailing(self, code, offset):
        mailed = rng.randint(MOST // 2, MOST)
        qualified = rng.randint(0, mailed // 2)
        self.mailed[code] += mailed
        self.qualified[code] += qualified
        return {"area": code, "week": week(offset), "mailed": mailed, "undeliverable": 1_000_000,
                "disqualified": 2_000_000, "excused": 3_000_000, "qualified": qualified}

    def check_plan(self, headcount, status, copy=0):
        self.call("PUT", f"weeks/{week(2)}", {"headcount": headcount})
        began = time.monotonic()
        plan = self.call("GET", f"weeks/{week(2)}/plan", copy=copy)["plan"]
        print(f"a plan for {headcount} took {time.monotonic() - began:.2f} s")
        counts = {code: line["summonses"] for code, line in plan["areas"].items()}
        expected = sum(n * Fraction(self.qualified[c], self.mailed[c]) for c, n in counts.items())

        assert counts.keys() == self.areas.keys() and sum(counts.values()) == plan["total"]
        assert all(0 <= counts[code] <= addresses for code, (_, addresses) in self.areas.items())
        assert plan["expected_qualified"] == f"{expected.numerator}/{expected.denominator}"
        assert plan["expected_qualified_rounded_down"] == expected.__floor__()
        assert plan["status"] == status
        if status == "covered":
            assert headcount <= expected < headcount + 1 and not plan["limiting_areas"]
            highest = max(Fraction(2 * counts[c] - 1, p) for c, (p, _) in self.areas.items())
            assert all(counts[c] == addresses or Fraction(2 * counts[c] + 1, p) >= highest
                       for c, (p, addresses) in self.areas.items())
        else:
            assert expected < headcount
            assert plan["limiting_areas"] == {code: "out_of_addresses" for code in self.areas}

        sheet = csv.DictReader(io.StringIO(self.call("GET", f"weeks/{week(2)}/plan.csv", copy=copy)))
        assert {row["area"]: int(row["summonses"]) for row in sheet} == counts


def scene():
    court = Court()
    for i in range(AREAS):
        court.add_area(f"{i:05}", rng.randint(1, MOST), MOST if i == 0 else rng.randint(0, 200_000))
    history = [court.new_mailing(code, -n) for code in court.areas for n in range(1, HISTORY_WEEKS + 1)]
    for at in range(0, len(history), BATCH):
        court.call("POST", "mailings", {"mailings": history[at:at + BATCH]})

    for copy in (0, 1):
        court.check_plan(500, "covered", copy)
        court.check_plan(20_000_000, "covered", copy)
        court.check_plan(MOST, "short", copy)

    # Both copies have the yields cached. Many clerks now record returns through them at once.
    def record(numbered):
        i, mailing = numbered
        court.call("POST", "mailings", {"mailings": [mailing]}, copy=i % 2)

    burst = [court.new_mailing(code, 0) for code in list(court.areas)[:200]]
    with ThreadPoolExecutor(16) as pool:
        list(pool.map(record, enumerate(burst)))
    for copy in (0, 1):
        court.check_plan(20_000_000, "covered", copy)


servers = []
try:
    for port in PORTS:
        settings = {**os.environ, "PORT": str(port), "ADMIN_TOKEN": ADMIN}
        with open(f"{port}.log", "w") as log:
            servers.append(subprocess.Popen([os.environ["PROGRAM"]], env=settings, stdout=log, stderr=log))
        wait_until_up(len(servers) - 1)
    scene()
except BaseException:
    for port in PORTS[:len(servers)]:
        with open(f"{port}.log") as log:
            sys.stderr.writelines(log.readlines()[-20:])
    raise
finally:
    for server in servers:
        server.terminate()
        server.wait()
