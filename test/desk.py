"""What the scripts share: two copies of the built server on one database, and calls to them."""
import contextlib
import datetime
import json
import os
import subprocess
import time
import urllib.error
import urllib.request
from collections import namedtuple
from concurrent.futures import ThreadPoolExecutor
from decimal import Decimal

ADMIN = "a-token-for-the-administrator"
PORTS = [int(os.environ["PORT"]) + copy for copy in (0, 1)]
PSQL = ["psql", "--no-psqlrc", "--quiet", "--tuples-only", os.environ["DATABASE_URL"]]
CLIENT = urllib.request.build_opener(urllib.request.ProxyHandler({}))
Person = namedtuple("Person", "id token")
servers = []


def call(token, method, path, body=None, copy=0):
    request = urllib.request.Request(
        f"http://127.0.0.1:{PORTS[copy % 2]}{path}",
        data=None if body is None else json.dumps(body).encode(),
        headers={"Authorization": f"Bearer {token}", "Content-Type": "application/json"},
        method=method,
    )
    try:
        reply = CLIENT.open(request, timeout=60)
    except urllib.error.HTTPError as refusal:
        reply = refusal
    with reply:
        return reply.status, json.loads(reply.read() or "null", parse_float=Decimal)


def must(*args, **options):
    status, body = call(*args, **options)
    assert status < 300, (args[1:], status, body)
    return body


def at_once(count, action, threads):
    with ThreadPoolExecutor(threads) as pool:
        return list(pool.map(action, range(count)))


def start_copy(port, zone, **options):
    settings = {**os.environ, "PORT": str(port), "ADMIN_TOKEN": ADMIN, "TZ": zone}
    servers.append(subprocess.Popen([os.environ["PROGRAM"]], env=settings, **options))
    return servers[-1]


def wait_until_up(port):
    for _ in range(600):
        try:
            return CLIENT.open(f"http://127.0.0.1:{port}/healthz", timeout=5).close()
        except OSError:
            time.sleep(0.1)
    raise SystemExit("the server didn't start")


def hire(role):
    account = must(ADMIN, "POST", "/accounts", {"name": role, "role": role})["id"]
    return Person(account, must(ADMIN, "POST", f"/accounts/{account}/token")["token"])


def in_days(count):
    return str(datetime.date.today() + datetime.timedelta(days=count))


class Museum:
    def __init__(self):
        self.curator = hire("curator").token
        self.registrars = [hire("registrar").token for _ in range(4)]
        self.registrar = self.registrars[0]
        self.store = must(self.registrar, "POST", "/locations", {"name": "Store"})["id"]

    def register(self, number, budget, copy=0):
        body = {"accession_number": number, "title": "é" * 300, "location_id": self.store,
                "budget_lux_hours": budget}
        return call(self.registrars[copy], "POST", "/objects", body, copy)

    def add_object(self, number, budget):
        status, body = self.register(number, budget)
        assert status == 201, (number, status, body)
        return body["id"]

    def add_keeper(self, *places):
        keeper = hire("custodian")
        for place in places:
            must(self.registrar, "PUT", f"/locations/{place}/custodians/{keeper.id}")
        return keeper

    def add_exhibition(self):
        return must(self.curator, "POST", "/exhibitions", {"title": "Silk"})["id"]

    def request(self, object_id, exhibition_id, starts_on, ends_on, lux=50, hours=8):
        body = {"object_id": object_id, "exhibition_id": exhibition_id, "starts_on": starts_on,
                "ends_on": ends_on, "lux": lux, "hours_per_day": hours}
        return call(self.curator, "POST", "/requests", body)


def reading(days_ago, days, lux, hours=8, **more):
    return {"starts_on": in_days(1 - days_ago - days), "ends_on": in_days(-days_ago), "lux": lux,
            "hours_per_day": hours, **more}


def run_sql(statement):
    return subprocess.check_output([*PSQL, "--command", statement], text=True).strip()


@contextlib.contextmanager
def open_museum():
    try:
        for port in PORTS:
            start_copy(port, "Europe/London")
        for port in PORTS:
            wait_until_up(port)
        yield Museum()
    finally:
        for server in servers:
            server.terminate()
        for server in servers:
            server.wait()
