"""What the scripts use to run the built server, set up a court and write to its database."""
import contextlib
import json
import os
import subprocess
import sys
import time
import urllib.error
import urllib.request
from datetime import datetime, timedelta, timezone

ADMIN = "the-admin-token-of-this-test"
DATABASE = os.environ["DATABASE_URL"]
PORT = int(os.environ["PORT"])
TODAY = datetime.now(timezone.utc).date()


def week(offset):
    return str(TODAY + timedelta(days=-TODAY.weekday(), weeks=offset))


def run(*command):
    return subprocess.run(command, check=True, stdout=subprocess.PIPE, text=True).stdout


def psql(*statements):
    return run("psql", "-XqAt", "-v", "ON_ERROR_STOP=1", "-d", DATABASE, *(f"-c{s}" for s in statements))


def call(token, method, path, body=None, port=PORT):
    """Returns the reply's status and body."""
    request = urllib.request.Request(
        f"http://127.0.0.1:{port}{path}",
        data=None if body is None else json.dumps(body).encode(),
        method=method,
        headers={"Authorization": f"Bearer {token}", "Content-Type": "application/json"},
    )
    try:
        reply = urllib.request.urlopen(request, timeout=60)
    except urllib.error.HTTPError as refusal:
        reply = refusal
    with reply:
        text = reply.read().decode("utf-8-sig")
        return reply.status, json.loads(text) if "json" in reply.headers.get("Content-Type", "") else text


def succeed(token, method, path, body=None, port=PORT):
    """Returns the reply's body. A refusal fails the script."""
    status, reply = call(token, method, path, body, port)
    assert 200 <= status < 300, (method, path, status, reply)
    return reply


@contextlib.contextmanager
def server(port=PORT):
    with open(f"{port}.log", "w") as log:
        settings = {**os.environ, "PORT": str(port), "ADMIN_TOKEN": ADMIN}
        process = subprocess.Popen([os.environ["PROGRAM"]], env=settings, stdout=log, stderr=log)
    try:
        for _ in range(600):
            with contextlib.suppress(OSError):
                call(ADMIN, "GET", "/healthz", port=port)
                break
            assert process.poll() is None, "the server didn't start"
            time.sleep(0.1)
        yield
    except BaseException:
        with open(f"{port}.log") as log:
            sys.stderr.writelines(log.readlines()[-20:])
        raise
    finally:
        process.terminate()
        process.wait()


def mailing(area, offset, mailed, undeliverable, disqualified, excused, qualified):
    return {"area": area, "week": week(offset), "mailed": mailed, "undeliverable": undeliverable,
            "disqualified": disqualified, "excused": excused, "qualified": qualified}


class Court:
    """A new court with no areas, and its administrator."""

    def __init__(self, name):
        account = succeed(ADMIN, "POST", "/accounts", {"name": name, "role": "member"})["id"]
        self.token = succeed(ADMIN, "POST", f"/accounts/{account}/token")["token"]
        self.id = succeed(ADMIN, "POST", "/courts", {"name": name})["id"]
        succeed(ADMIN, "PUT", f"/courts/{self.id}/members/{account}", {"duty": "administrator"})

    def call(self, method, path, body=None, port=PORT):
        return call(self.token, method, f"/courts/{self.id}/{path}", body, port)

    def succeed(self, method, path, body=None, port=PORT):
        return succeed(self.token, method, f"/courts/{self.id}/{path}", body, port)

    def get(self, path, port=PORT):
        status, body = self.call("GET", path, port=port)
        assert status == 200, (path, status, body)
        return body


class ReadmeCourt(Court):
    """README.md's court, whose plan for week 4 is north 300, south 100."""

    def __init__(self, name):
        super().__init__(name)
        self.call("PUT", "areas/north", {"name": "North", "population": 30_000, "eligible_addresses": 600})
        self.call("PUT", "areas/south", {"name": "South", "population": 10_000, "eligible_addresses": 300})
        self.record(mailing("north", -1, 100, 30, 20, 25, 25), mailing("south", -1, 100, 10, 5, 10, 75))
        self.call("PUT", f"weeks/{week(4)}", {"headcount": 150})
        assert self.plan() == (300, 100)

    def record(self, *mailings):
        return self.call("POST", "mailings", {"mailings": mailings})[0]

    def plan(self):
        return tuple(line["summonses"] for line in self.get(f"weeks/{week(4)}/plan")["plan"]["areas"].values())
