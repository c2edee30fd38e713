#!/usr/bin/env python3
"""Runs two copies of the built server on one database, with a court of the largest size, and checks
its plans and orders with Python's own fractions."""
import csv
import io
import math
import random
import sys
import time
from concurrent.futures import ThreadPoolExecutor
from fractions import Fraction

sys.dont_write_bytecode = True
from harness import PORT, Court, mailing, server, week

AREAS, MOST, HISTORY_WEEKS, BATCH = 1000, 100_000_000, 260, 5000
KINDS = ("undeliverable", "disqualified", "excused", "qualified")
PORTS = [PORT, PORT + 1]
sys.set_int_max_str_digits(0)
rng = random.Random(1)


class LargestCourt(Court):
    """Keeps its own record of what it has sent."""

    def __init__(self):
        super().__init__("Largest")
        self.areas, self.mailed, self.returned, self.qualified = {}, {}, {}, {}
        self.orders, self.placed = [], 0

    def add_area(self, code, population, addresses):
        body = {"name": "é" * 100, "population": population, "eligible_addresses": addresses}
        self.succeed("PUT", f"areas/{code}", body)
        self.areas[code] = (population, addresses)
        self.mailed[code] = self.returned[code] = self.qualified[code] = 0

    def new_mailing(self, code, offset):
        mailed = rng.randint(MOST // 2, MOST)
        qualified = rng.randint(0, mailed // 2)
        self.mailed[code] += mailed
        self.returned[code] += 6_000_000 + qualified
        self.qualified[code] += qualified
        return mailing(code, offset, mailed, 1_000_000, 2_000_000, 3_000_000, qualified)

    def outlook(self, code):
        """Returns what's ordered for the area, the jurors expected from that, and its yield."""
        mailed, returned, qualified = self.mailed[code], self.returned[code], self.qualified[code]
        lines = [(order["closed"], order["areas"][code]) for order in self.orders if code in order["areas"]]
        for closed, line in lines:
            if closed:
                mailed += line["summonses"]
                returned += sum(line[kind] for kind in KINDS)
                qualified += line["qualified"]
        awaited = sum(
            max(0, line["summonses"] - math.ceil(sum(line[kind] for kind in KINDS) * Fraction(mailed, returned)))
            for closed, line in lines if not closed)
        rate = Fraction(qualified, mailed)
        jurors = sum(line["qualified"] for _, line in lines) + awaited * rate
        return sum(line["summonses"] for _, line in lines), jurors, rate

    def in_bundles(self, code, count, bundle):
        room = self.areas[code][1] - self.outlook(code)[0]
        return min(count + -count % bundle, room)

    def order(self, counts, bundle=None):
        """Eight clerks order the plan at once, through both copies, and just one of them may."""
        body = {"total": sum(counts.values())}
        if bundle:
            body["bundle"] = bundle
            counts = {code: self.in_bundles(code, n, bundle) for code, n in counts.items()}

        def attempt(i):
            status, reply = self.call("POST", f"weeks/{week(2)}/orders", body, PORTS[i % 2])
            assert status == 201 or (status, reply["code"]) == (409, "plan_changed"), reply
            return reply if status == 201 else None

        began = time.monotonic()
        with ThreadPoolExecutor(8) as pool:
            placed = [order for order in pool.map(attempt, range(8)) if order]
        print(f"eight tries at an order took {time.monotonic() - began:.2f} s")
        lines = {code: {"summonses": n, **dict.fromkeys(KINDS, 0)} for code, n in counts.items() if n}
        number = self.placed = self.placed + 1
        self.orders.append({"number": number, "closed": False, "total": sum(counts.values()), "areas": lines})
        assert placed == self.orders[-1:]

        sheet = csv.DictReader(io.StringIO(self.get(f"weeks/{week(2)}/orders/{number}/sheet.csv")))
        assert [(row["area"], int(row["summonses"])) for row in sheet] == sorted((c, counts[c]) for c in lines)

    def cancel_last(self):
        self.succeed("DELETE", f"weeks/{week(2)}/orders/{self.orders.pop()['number']}")

    def record_returns(self, order, closed):
        order["closed"] = closed
        for line in order["areas"].values():
            line.update({kind: rng.randint(0, line["summonses"] // 8) for kind in KINDS[:3]})
            line["qualified"] = rng.randint(0, line["summonses"] // 50)
        returns = {code: {kind: line[kind] for kind in KINDS} for code, line in order["areas"].items()}
        began = time.monotonic()
        self.succeed("PUT", f"weeks/{week(2)}/orders/{order['number']}/returns", {"closed": closed, "areas": returns})
        print(f"returns for {len(returns)} areas took {time.monotonic() - began:.2f} s")

    def check_plan(self, headcount, status, copy=0):
        self.succeed("PUT", f"weeks/{week(2)}", {"headcount": headcount})
        began = time.monotonic()
        plan = self.get(f"weeks/{week(2)}/plan", PORTS[copy])["plan"]
        print(f"a plan for {headcount} took {time.monotonic() - began:.2f} s")
        counts = {code: line["summonses"] for code, line in plan["areas"].items()}
        outlooks = {code: self.outlook(code) for code in self.areas}
        from_orders = sum(jurors for _, jurors, _ in outlooks.values())
        expected = from_orders + sum(counts[code] * rate for code, (_, _, rate) in outlooks.items())
        sent = {code: ordered + counts[code] for code, (ordered, _, _) in outlooks.items()}

        assert counts.keys() == self.areas.keys() and sum(counts.values()) == plan["total"]
        assert all(0 <= counts[code] <= sent[code] <= addresses for code, (_, addresses) in self.areas.items())
        assert all(line["ordered"] == outlooks[code][0] for code, line in plan["areas"].items())
        assert plan["expected_from_orders"] == f"{from_orders.numerator}/{from_orders.denominator}"
        assert plan["expected_qualified"] == f"{expected.numerator}/{expected.denominator}"
        assert plan["expected_qualified_rounded_down"] == expected.__floor__()
        assert plan["status"] == status
        if status == "covered":
            assert headcount <= expected < headcount + 1 and not plan["limiting_areas"]
            highest = max(Fraction(2 * sent[c] - 1, p) for c, (p, _) in self.areas.items())
            assert all(sent[c] == addresses or Fraction(2 * sent[c] + 1, p) >= highest
                       for c, (p, addresses) in self.areas.items())
        else:
            assert expected < headcount
            assert plan["limiting_areas"] == {code: "out_of_addresses" for code in self.areas}

        sheet = csv.DictReader(io.StringIO(self.get(f"weeks/{week(2)}/plan.csv", PORTS[copy])))
        assert {row["area"]: int(row["summonses"]) for row in sheet} == counts
        return counts


def scene():
    court = LargestCourt()
    for i in range(AREAS):
        court.add_area(f"{i:040}", rng.randint(1, MOST), MOST if i == 0 else rng.randint(0, 200_000))
    history = [court.new_mailing(code, -n) for code in court.areas for n in range(1, HISTORY_WEEKS + 1)]
    for at in range(0, len(history), BATCH):
        court.succeed("POST", "mailings", {"mailings": history[at:at + BATCH]})

    for copy in (0, 1):
        court.check_plan(500, "covered", copy)
        court.check_plan(20_000_000, "covered", copy)
        court.check_plan(MOST, "short", copy)

    # Both copies have the yields cached. Many clerks now record returns through them at once.
    def record(numbered):
        i, returns = numbered
        court.succeed("POST", "mailings", {"mailings": [returns]}, PORTS[i % 2])

    burst = [court.new_mailing(code, 0) for code in list(court.areas)[:200]]
    with ThreadPoolExecutor(16) as pool:
        list(pool.map(record, enumerate(burst)))
    for copy in (0, 1):
        court.check_plan(20_000_000, "covered", copy)

    # An order in the largest bundles fills them in some areas, and runs out of addresses in others.
    counts = court.check_plan(20_000_000, "covered")
    court.order(counts, bundle=1000)
    raised = [line["summonses"] for code, line in court.orders[0]["areas"].items()
              if line["summonses"] > counts[code]]
    assert any(n % 1000 == 0 for n in raised) and any(n % 1000 for n in raised)
    assert court.get(f"weeks/{week(2)}/plan", PORTS[1])["plan"]["total"] == 0
    court.check_plan(MOST, "short", 1)
    court.cancel_last()

    # The next order goes to every area. Its returns are low, so it's topped up.
    court.order(court.check_plan(20_000_000, "covered"))
    assert len(court.orders[0]["areas"]) == AREAS
    assert not any(court.check_plan(20_000_000, "covered", 1).values())
    for closed in (False, True):
        court.record_returns(court.orders[0], closed)
        top_up = court.check_plan(20_000_000, "covered", 1)
    court.order(top_up)
    court.record_returns(court.orders[1], False)
    court.order(court.check_plan(MOST, "short"))
    assert not any(court.check_plan(MOST, "short", 1).values())

    court.cancel_last()
    assert any(court.check_plan(MOST, "short", 1).values())
    assert court.get(f"weeks/{week(2)}/orders")["items"] == court.orders


with server(PORTS[0]), server(PORTS[1]):
    scene()
