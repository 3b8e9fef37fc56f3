#!/usr/bin/env python3
"""Runs two copies of the built server on one database: races between them, and the largest inputs."""
import datetime
import json
import os
import subprocess
import threading
import time
import urllib.error
import urllib.request
from collections import Counter
from concurrent.futures import ThreadPoolExecutor
from decimal import Decimal

ADMIN = "a-token-for-the-administrator"
PORTS = [int(os.environ["PORT"]) + copy for copy in (0, 1)]
PSQL = ["psql", "--no-psqlrc", "--quiet", "--tuples-only", os.environ["DATABASE_URL"]]
CLIENT = urllib.request.build_opener(urllib.request.ProxyHandler({}))
servers = []


def call(token, method, path, body=None, copy=0):
    request = urllib.request.Request(
        f"http://127.0.0.1:{PORTS[copy % 2]}{path}",
        data=None if body is None else json.dumps(body).encode(),
        headers={"Authorization": f"Bearer {token}", "Content-Type": "application/json"},
        method=method,
    )
    try:
        reply = CLIENT.open(request, timeout=60)
    except urllib.error.HTTPError as refusal:
        reply = refusal
    with reply:
        return reply.status, json.loads(reply.read() or "null", parse_float=Decimal)


def must(*args, **options):
    status, body = call(*args, **options)
    assert status < 300, (args[1:], status, body)
    return body


def at_once(count, action, threads):
    with ThreadPoolExecutor(threads) as pool:
        return list(pool.map(action, range(count)))


def start_copy(port, zone, **options):
    settings = {**os.environ, "PORT": str(port), "ADMIN_TOKEN": ADMIN, "TZ": zone}
    servers.append(subprocess.Popen([os.environ["PROGRAM"]], env=settings, **options))
    return servers[-1]


def wait_until_up(port):
    for _ in range(600):
        try:
            return CLIENT.open(f"http://127.0.0.1:{port}/healthz", timeout=5).close()
        except OSError:
            time.sleep(0.1)
    raise SystemExit("the server didn't start")


def hire(role):
    account = must(ADMIN, "POST", "/accounts", {"name": role, "role": role})
    return must(ADMIN, "POST", f"/accounts/{account['id']}/token")["token"]


def in_days(count):
    return str(datetime.date.today() + datetime.timedelta(days=count))


class Museum:
    def __init__(self):
        self.curator = hire("curator")
        self.registrars = [hire("registrar") for _ in range(4)]
        self.registrar = self.registrars[0]
        self.store = must(self.registrar, "POST", "/locations", {"name": "Store"})["id"]

    def register(self, number, budget, copy=0):
        body = {"accession_number": number, "title": "é" * 300, "location_id": self.store,
                "budget_lux_hours": budget}
        return call(self.registrars[copy], "POST", "/objects", body, copy)

    def add_object(self, number, budget):
        status, body = self.register(number, budget)
        assert status == 201, (number, status, body)
        return body["id"]

    def add_exhibition(self):
        return must(self.curator, "POST", "/exhibitions", {"title": "Silk"})["id"]

    def request(self, object_id, exhibition_id, starts_on, ends_on, lux=50, hours=8):
        body = {"object_id": object_id, "exhibition_id": exhibition_id, "starts_on": starts_on,
                "ends_on": ends_on, "lux": lux, "hours_per_day": hours}
        return call(self.curator, "POST", "/requests", body)


def start_a_third_copy():
    """Another zone is refused, and an empty TZ counts as none. A scene can't set an empty one."""
    port = PORTS[-1] + 1
    refused = start_copy(port, "Pacific/Pago_Pago", stderr=subprocess.PIPE, text=True)
    _, errors = refused.communicate(timeout=60)
    assert refused.returncode == 2, errors
    assert "Europe/London" in errors and "Pacific/Pago_Pago" in errors, errors

    start_copy(port, "")
    wait_until_up(port)


def race_for_one_budget(museum):
    """Of 24 requests that are approved at once, exactly the 10 that fit get through."""
    exhibition = museum.add_exhibition()
    for turn in range(5):
        object_id = museum.add_object(f"raced {turn}", 4000)
        days = [in_days(5 + n) for n in range(24)]
        ids = [museum.request(object_id, exhibition, day, day)[1]["id"] for day in days]

        def approve(n):
            return call(museum.registrars[n % 4], "POST", f"/requests/{ids[n]}/approve", copy=n)

        outcomes = Counter((status, body.get("code")) for status, body in at_once(24, approve, 24))
        assert outcomes == {(200, None): 10, (409, "over_budget"): 14}, outcomes
        light = must(museum.curator, "GET", f"/objects/{object_id}/light")
        assert (light["booked_lux_hours"], light["remaining_lux_hours"]) == (4000, 0), light


def race_for_one_number(museum):
    """Of two spellings that are registered at once through two copies, one gets through."""
    start = threading.Barrier(2)
    for turn in range(30):
        def register(n):
            start.wait()
            return museum.register(f"{'Xx'[n]}.{turn}", 4000, copy=n)

        outcomes = Counter((status, body.get("code")) for status, body in at_once(2, register, 2))
        assert outcomes == {(201, None): 1, (409, "number_taken"): 1}, outcomes


def reading(days_ago, days, lux, hours=8, **more):
    return {"starts_on": in_days(1 - days_ago - days), "ends_on": in_days(-days_ago), "lux": lux,
            "hours_per_day": hours, **more}


def race_a_reading_and_an_approval(museum):
    """Each takes 1,200 of the 2,000 that remains, so one has to give way."""
    exhibition, start = museum.add_exhibition(), threading.Barrier(2)
    for turn in range(40):
        object_id, shorten = museum.add_object(f"metered {turn}", 2000), turn >= 20
        request = museum.request(object_id, exhibition, in_days(40), in_days(42))[1]["id"]
        calls = [(f"/objects/{object_id}/readings", reading(3, 5, 30, shorten=shorten)),
                 (f"/requests/{request}/approve", None)]

        def post(n):
            start.wait()
            status, body = call(museum.registrars[n], "POST", *calls[n], copy=n + turn)
            return body.get("code", body.get("shortened", status))

        outcome = at_once(2, post, 2)
        outcome.append(must(museum.curator, "GET", f"/objects/{object_id}/light")["remaining_lux_hours"])
        cut = {"showing_id": request, "last_day": in_days(41)}
        if_approved_first = [[cut], 200, 0] if shorten else ["light_is_booked", 200, 800]
        assert outcome in ([[], "over_budget", 800], if_approved_first), outcome


def race_readings_and_voids(museum):
    """Of 24 readings of the same days, the brighter half are voided as soon as they're recorded."""
    object_id = museum.add_object("much metered", 0)

    def record(n):
        registrar = museum.registrars[n % 4]
        saved = must(registrar, "POST", f"/objects/{object_id}/readings", reading(3, 5, n + 1), copy=n)
        if n >= 12:
            must(registrar, "POST", f"/readings/{saved['id']}/void", {"reason": "Misread"}, copy=n + 1)

    at_once(24, record, 24)
    assert must(museum.curator, "GET", f"/objects/{object_id}/light")["extra_lux_hours"] == 12 * 8 * 5


def add_keeper(museum, *places):
    account = must(ADMIN, "POST", "/accounts", {"name": "keeper", "role": "custodian"})["id"]
    for place in places:
        must(museum.registrar, "PUT", f"/locations/{place}/custodians/{account}")
    return {"id": account, "token": must(ADMIN, "POST", f"/accounts/{account}/token")["token"]}


def race(turn, *calls):
    """Posts each (token, path) at one moment, to the two copies in turn, and returns the outcomes."""
    start = threading.Barrier(len(calls))

    def post(n):
        start.wait()
        status, body = call(calls[n][0], "POST", calls[n][1], copy=n + turn)
        return "ok" if status == 200 else body.get("code", status)

    return at_once(len(calls), post, len(calls))


def race_reinstatements(museum):
    """A cancelled showing comes back once, and not if an approval has just taken its light."""
    exhibition, (rita, rob, *_) = museum.add_exhibition(), museum.registrars
    for turn in range(30):
        object_id = museum.add_object(f"reinstated {turn}", 6000)
        showing, rival = (museum.request(object_id, exhibition, in_days(n), in_days(n + 9))[1]["id"]
                          for n in (15, 40))
        must(rita, "POST", f"/requests/{showing}/approve")
        reinstate = f"/showings/{showing}/reinstate"

        for other, code in (reinstate, "nothing_to_reinstate"), (f"/requests/{rival}/approve", "over_budget"):
            must(museum.curator, "POST", f"/showings/{showing}/cancel")
            outcomes = race(turn, (rita, reinstate), (rob, other))
            assert outcomes in (["ok", code], [code, "ok"]), outcomes
            assert must(rita, "GET", f"/objects/{object_id}/light")["remaining_lux_hours"] == 2000


def race_signatures(museum):
    """Whichever call wins, the handover and the object's location agree with the replies."""
    gallery = must(museum.registrar, "POST", "/locations", {"name": "Gallery"})["id"]
    sam, gus, ida = (add_keeper(museum, museum.store, gallery) for _ in range(3))

    def open_handover(number):
        body = {"object_id": museum.add_object(number, 1), "to_location_id": gallery}
        return f"/handovers/{must(museum.registrar, 'POST', '/handovers', body)['id']}"

    def expect(path, status, releaser, receiver):
        handover = must(museum.curator, "GET", path)
        found = [handover.get(name) for name in ("status", "released_by", "received_by")]
        assert found == [status, releaser and releaser["id"], receiver and receiver["id"]], handover
        place = must(museum.curator, "GET", f"/objects/{handover['object_id']}")["location_id"]
        assert place == (gallery if status == "completed" else museum.store), (place, handover)

    for turn in range(30):
        path = open_handover(f"two people {turn}")
        outcomes = race(turn, (sam["token"], f"{path}/release"), (gus["token"], f"{path}/receive"))
        assert outcomes == ["ok", "ok"], outcomes
        expect(path, "completed", sam, gus)

        path = open_handover(f"one person {turn}")
        outcomes = race(turn, (sam["token"], f"{path}/release"), (sam["token"], f"{path}/receive"))
        assert outcomes in (["ok", "same_person"], ["same_person", "ok"]), outcomes
        expect(path, "open", *(sam if outcome == "ok" else None for outcome in outcomes))

        path = open_handover(f"one side {turn}")
        outcomes = race(turn, (sam["token"], f"{path}/release"), (ida["token"], f"{path}/release"))
        assert outcomes in (["ok", "already_signed"], ["already_signed", "ok"]), outcomes
        releaser = sam if outcomes[0] == "ok" else ida
        expect(path, "open", releaser, None)

        outcomes = race(turn, (gus["token"], f"{path}/receive"), (museum.registrar, f"{path}/cancel"))
        assert outcomes in (["ok", "not_open"], ["not_open", "ok"]), outcomes
        if outcomes[0] == "ok":
            expect(path, "completed", releaser, gus)
        else:
            expect(path, "cancelled", releaser, None)


def run_sql(statement):
    return subprocess.check_output([*PSQL, "--command", statement], text=True).strip()


def begin_plain_write(statement):
    """Returns a psql that has made this write, and has yet to commit it."""
    pipes = {name: subprocess.PIPE for name in ("stdin", "stdout", "stderr")}
    psql = subprocess.Popen(PSQL, text=True, **pipes)
    psql.stdin.write(f"begin; {statement};\n\\echo written\n")
    psql.stdin.flush()
    assert psql.stdout.readline() == "written\n"
    return psql


def overtake_a_plain_budget_cut(museum):
    """Another program cuts a budget at read committed, and commits once light has been booked."""
    object_id = museum.add_object("cut", 400)
    request = museum.request(object_id, museum.add_exhibition(), in_days(5), in_days(5))[1]["id"]
    with begin_plain_write(f"update object set budget_lux_hours = 1 where id = {object_id}") as psql:
        must(museum.registrar, "POST", f"/requests/{request}/approve")
        _, errors = psql.communicate("commit;\n", timeout=60)
    assert "budget_covers_booked_light" in errors, errors
    assert must(museum.curator, "GET", f"/objects/{object_id}/light")["remaining_lux_hours"] == 0


def revoke_a_busy_token(museum):
    """A revocation waits for the write that's under way, and a later one can't go ahead of it."""
    account = must(ADMIN, "POST", "/accounts", {"name": "busy", "role": "registrar"})["id"]
    token = must(ADMIN, "POST", f"/accounts/{account}/token")["token"]
    held, free = museum.add_object("held", 1), museum.add_object("free", 1)
    calls = [
        (token, "PATCH", f"/objects/{held}/light", {"budget_lux_hours": 2}),
        (ADMIN, "DELETE", f"/accounts/{account}/token"),
        (token, "PATCH", f"/objects/{free}/light", {"budget_lux_hours": 2}),
    ]
    count_waiting = """select count(*) from pg_stat_activity
        where datname = current_database() and wait_event_type = 'Lock'"""

    replies = []
    with ThreadPoolExecutor(len(calls)) as pool:
        with begin_plain_write(f"update object set title = 'Held' where id = {held}") as psql:
            for n, args in enumerate(calls):
                replies.append(pool.submit(call, *args, copy=n))
                while int(run_sql(count_waiting)) <= n:
                    assert not replies[n].done(), (args[1:], replies[n].result())
            psql.communicate("rollback;\n", timeout=60)
    assert [reply.result()[0] for reply in replies] == [200, 204, 401]


def ask_the_most_of_one_object(museum):
    """The longest and brightest request, as many times as may wait, still adds up exactly."""
    object_id, exhibition = museum.add_object("coveted", 10**12), museum.add_exhibition()
    start = in_days(5)
    replies = [museum.request(object_id, exhibition, start, "9999-12-31", 200_000, 24)
               for _ in range(1001)]
    assert [status for status, _ in replies] == [201] * 1000 + [409]

    days = (datetime.date.max - datetime.date.fromisoformat(start)).days + 1
    [item] = must(museum.registrar, "GET", f"/exhibitions/{exhibition}/over-budget")["items"]
    assert item["excess_lux_hours"] == 1000 * days * 200_000 * 24 - 10**12, item
    status, body = call(museum.registrar, "POST", f"/requests/{replies[0][1]['id']}/approve")
    assert (status, body["code"]) == (409, "over_budget"), body


def forecast_a_large_exhibition(museum):
    exhibition = museum.add_exhibition()

    def add(n):
        object_id = museum.add_object(f"large {n}", 400 - n % 2)
        return museum.request(object_id, exhibition, in_days(5), in_days(5))[0]

    assert Counter(at_once(2000, add, 4)) == {201: 2000}
    items = must(museum.registrar, "GET", f"/exhibitions/{exhibition}/over-budget")["items"]
    assert [item["excess_lux_hours"] for item in items] == [1] * 1000


def use_a_crowded_exhibition(museum):
    """Each of 500 objects has as many requests waiting as it may."""
    exhibition = museum.add_exhibition()

    # Adding these through the routes, or checking the rules for each, would take too long.
    run_sql(f"""
        alter table request disable trigger user;
        with added as (
          insert into object (accession_number, title, location_id, budget_lux_hours, prior_lux_hours)
          select 'crowded ' || n, 'Robe', {museum.store}, 999, 0 from generate_series(1, 500) n
          returning id)
        insert into request
          (object_id, exhibition_id, curator_id, starts_on, ends_on, lux, hours_per_day)
        select added.id, exhibition.id, curator_id, '{in_days(5)}', '{in_days(5)}', 1, 1
        from added, exhibition, generate_series(1, 1000) where exhibition.id = {exhibition};
        alter table request enable trigger user""")

    for path in ("/objects?", "/requests?", "/requests?status=waiting&",
                 f"/requests?exhibition_id={exhibition}&"):
        page = must(museum.registrar, "GET", path)
        assert len(must(museum.registrar, "GET", f"{path}after={page['next']}")["items"]) == 100

    for counts_elsewhere in ("false", "true"):
        path = f"/exhibitions/{exhibition}/over-budget?count_waiting_elsewhere={counts_elsewhere}"
        items = must(museum.registrar, "GET", path)["items"]
        assert [item["excess_lux_hours"] for item in items] == [1] * 500

    crowded = items[0]
    must(museum.registrar, "POST", f"/requests/{crowded['request_ids'][0]}/approve")
    light = must(museum.curator, "GET", f"/objects/{crowded['object_id']}/light")
    assert light["remaining_lux_hours"] == 998, light


def use_an_object_with_many_readings(museum, days_apart):
    """Each call takes under a second, beside 5,000 of the longest and brightest readings."""
    object_id = museum.add_object(f"{days_apart} days apart", 10**12)
    request = museum.request(object_id, museum.add_exhibition(), in_days(5), "9999-12-31")[1]["id"]
    extra = (366 + 4999 * days_apart) * 199_999 * 24
    run_sql(f"""
        insert into reading (object_id, starts_on, ends_on, lux, hours_per_day, recorded_by)
        select {object_id}, day - 365, day, 199999, 24, 2
        from (select date '{in_days(-3)}' - n * {days_apart} as day from generate_series(0, 4999) n) ends;
        update object set extra_lux_hours = {extra} where id = {object_id}""")

    def timed(*args):
        began = time.monotonic()
        body = must(museum.registrar, *args)
        assert time.monotonic() - began < 1, args
        return body

    path = f"/objects/{object_id}"
    timed("POST", f"/requests/{request}/approve")
    showing = timed("GET", f"/showings/{request}")
    timed("POST", f"/showings/{request}/close", {"last_day": in_days(9)})
    assert timed("POST", f"/showings/{request}/reinstate") == showing
    saved = timed("POST", f"{path}/readings", reading(3, 366, 200_000, 24, note="é" * 300))
    assert timed("GET", f"{path}/light")["extra_lux_hours"] == extra + 366 * 24
    timed("POST", f"/readings/{saved['id']}/void", {"reason": "é" * 300})
    assert timed("GET", f"{path}/light")["extra_lux_hours"] == extra
    assert len(timed("GET", f"{path}/readings")["items"]) == 100


try:
    for port in PORTS:
        start_copy(port, "Europe/London")
    for port in PORTS:
        wait_until_up(port)
    start_a_third_copy()
    museum = Museum()
    race_for_one_budget(museum)
    race_for_one_number(museum)
    race_a_reading_and_an_approval(museum)
    race_readings_and_voids(museum)
    race_reinstatements(museum)
    race_signatures(museum)
    overtake_a_plain_budget_cut(museum)
    revoke_a_busy_token(museum)
    ask_the_most_of_one_object(museum)
    forecast_a_large_exhibition(museum)
    use_a_crowded_exhibition(museum)
    for days_apart in (0, 1, 30):
        use_an_object_with_many_readings(museum, days_apart)
finally:
    for server in servers:
        server.terminate()
    for server in servers:
        server.wait()
