#!/usr/bin/env python3
"""Races two copies of the built server on one database."""
import re
import subprocess
import threading
from collections import Counter
from concurrent.futures import ThreadPoolExecutor

from desk import (ADMIN, PORTS, PSQL, at_once, call, hire, in_days, must, open_museum, reading,
                  run_sql, start_copy, wait_until_up)


def race(turn, *actions):
    """Runs the actions at one moment, and returns their outcomes. Each is given a copy to call."""
    start = threading.Barrier(len(actions))

    def run(n):
        start.wait()
        return actions[n](n + turn)

    return at_once(len(actions), run, len(actions))


def post(token, path):
    """Returns an action for `race`, whose outcome is "ok" or the refusal's code."""
    def send(copy):
        status, body = call(token, "POST", path, copy=copy)
        return "ok" if status == 200 else body.get("code", status)

    return send


def start_a_third_copy():
    """Another zone is refused, and an empty TZ counts as none. A scene can't set an empty one."""
    port = PORTS[-1] + 1
    refused = start_copy(port, "Pacific/Pago_Pago", stderr=subprocess.PIPE, text=True)
    _, errors = refused.communicate(timeout=60)
    assert refused.returncode == 2, errors
    assert "Europe/London" in errors and "Pacific/Pago_Pago" in errors, errors

    start_copy(port, "")
    wait_until_up(port)


def race_for_one_budget(museum):
    """Of 24 requests that are approved at once, exactly the 10 that fit get through."""
    exhibition = museum.add_exhibition()
    for turn in range(5):
        object_id = museum.add_object(f"raced {turn}", 4000)
        days = [in_days(5 + n) for n in range(24)]
        ids = [museum.request(object_id, exhibition, day, day)[1]["id"] for day in days]

        def approve(n):
            return call(museum.registrars[n % 4], "POST", f"/requests/{ids[n]}/approve", copy=n)

        outcomes = Counter((status, body.get("code")) for status, body in at_once(24, approve, 24))
        assert outcomes == {(200, None): 10, (409, "over_budget"): 14}, outcomes
        light = must(museum.curator, "GET", f"/objects/{object_id}/light")
        assert (light["booked_lux_hours"], light["remaining_lux_hours"]) == (4000, 0), light


def race_for_one_number(museum):
    """Of two spellings that are registered at once through two copies, one gets through."""
    for turn in range(30):
        replies = race(0, lambda copy: museum.register(f"X.{turn}", 4000, copy),
                       lambda copy: museum.register(f"x.{turn}", 4000, copy))
        outcomes = Counter((status, body.get("code")) for status, body in replies)
        assert outcomes == {(201, None): 1, (409, "number_taken"): 1}, outcomes


def race_a_reading_and_an_approval(museum):
    """Each takes 1,200 of the 2,000 that remains, so one has to give way."""
    exhibition, (rita, rob, *_) = museum.add_exhibition(), museum.registrars
    for turn in range(40):
        object_id, shorten = museum.add_object(f"metered {turn}", 2000), turn >= 20
        request = museum.request(object_id, exhibition, in_days(40), in_days(42))[1]["id"]

        def record(copy):
            metered = reading(3, 5, 30, shorten=shorten)
            status, body = call(rita, "POST", f"/objects/{object_id}/readings", metered, copy)
            return body.get("code", body.get("shortened", status))

        outcome = race(turn, record, post(rob, f"/requests/{request}/approve"))
        outcome.append(must(museum.curator, "GET", f"/objects/{object_id}/light")["remaining_lux_hours"])
        cut = {"showing_id": request, "last_day": in_days(41)}
        if_approved_first = [[cut], "ok", 0] if shorten else ["light_is_booked", "ok", 800]
        assert outcome in ([[], "over_budget", 800], if_approved_first), outcome


def race_readings_and_voids(museum):
    """Of 24 readings of the same days, the brighter half are voided as soon as they're recorded."""
    object_id = museum.add_object("much metered", 0)

    def record(n):
        registrar = museum.registrars[n % 4]
        saved = must(registrar, "POST", f"/objects/{object_id}/readings", reading(3, 5, n + 1), copy=n)
        if n >= 12:
            must(registrar, "POST", f"/readings/{saved['id']}/void", {"reason": "Misread"}, copy=n + 1)

    at_once(24, record, 24)
    assert must(museum.curator, "GET", f"/objects/{object_id}/light")["extra_lux_hours"] == 12 * 8 * 5


def race_a_held_reading_and_an_approval(museum):
    """The reading never fits. Once it has been answered, the object gets no more light."""
    exhibition, keeper = museum.add_exhibition(), museum.add_keeper(museum.store).token
    for turn in range(40):
        object_id = museum.add_object(f"held {turn}", 10_000)
        booked, waiting = (museum.request(object_id, exhibition, in_days(n), in_days(n + 9))[1]["id"]
                           for n in (5, 20))
        must(museum.registrar, "POST", f"/requests/{booked}/approve")

        def remaining():
            return must(museum.curator, "GET", f"/objects/{object_id}/light")["remaining_lux_hours"]

        def record(copy):
            saved = must(keeper, "POST", f"/objects/{object_id}/readings", reading(3, 5, 170), copy=copy)
            return saved["held"], remaining()

        outcome = [*race(turn, record, post(museum.registrar, f"/requests/{waiting}/approve")), remaining()]
        assert outcome in ([(True, 2000), "ok", 2000], [(True, 6000), "reading_held", 6000]), outcome


def race_reinstatements(museum):
    """A cancelled showing comes back once, and not if an approval has just taken its light."""
    exhibition, (rita, rob, *_) = museum.add_exhibition(), museum.registrars
    for turn in range(30):
        object_id = museum.add_object(f"reinstated {turn}", 6000)
        showing, rival = (museum.request(object_id, exhibition, in_days(n), in_days(n + 9))[1]["id"]
                          for n in (15, 40))
        must(rita, "POST", f"/requests/{showing}/approve")
        reinstate = f"/showings/{showing}/reinstate"

        for other, code in (reinstate, "nothing_to_reinstate"), (f"/requests/{rival}/approve", "over_budget"):
            must(museum.curator, "POST", f"/showings/{showing}/cancel")
            outcomes = race(turn, post(rita, reinstate), post(rob, other))
            assert outcomes in (["ok", code], [code, "ok"]), outcomes
            assert must(rita, "GET", f"/objects/{object_id}/light")["remaining_lux_hours"] == 2000


def race_signatures(museum):
    """Whichever call wins, the handover and the object's location agree with the replies."""
    gallery = must(museum.registrar, "POST", "/locations", {"name": "Gallery"})["id"]
    sam, gus, ida = (museum.add_keeper(museum.store, gallery) for _ in range(3))

    def open_handover(number):
        body = {"object_id": museum.add_object(number, 1), "to_location_id": gallery}
        return f"/handovers/{must(museum.registrar, 'POST', '/handovers', body)['id']}"

    def expect(path, status, releaser, receiver):
        handover = must(museum.curator, "GET", path)
        found = [handover.get(name) for name in ("status", "released_by", "received_by")]
        assert found == [status, releaser and releaser.id, receiver and receiver.id], handover
        place = must(museum.curator, "GET", f"/objects/{handover['object_id']}")["location_id"]
        assert place == (gallery if status == "completed" else museum.store), (place, handover)

    for turn in range(30):
        path = open_handover(f"two people {turn}")
        outcomes = race(turn, post(sam.token, f"{path}/release"), post(gus.token, f"{path}/receive"))
        assert outcomes == ["ok", "ok"], outcomes
        expect(path, "completed", sam, gus)

        path = open_handover(f"one person {turn}")
        outcomes = race(turn, post(sam.token, f"{path}/release"), post(sam.token, f"{path}/receive"))
        assert outcomes in (["ok", "same_person"], ["same_person", "ok"]), outcomes
        expect(path, "open", *(sam if outcome == "ok" else None for outcome in outcomes))

        path = open_handover(f"one side {turn}")
        outcomes = race(turn, post(sam.token, f"{path}/release"), post(ida.token, f"{path}/release"))
        assert outcomes in (["ok", "already_signed"], ["already_signed", "ok"]), outcomes
        releaser = sam if outcomes[0] == "ok" else ida
        expect(path, "open", releaser, None)

        outcomes = race(turn, post(gus.token, f"{path}/receive"), post(museum.registrar, f"{path}/cancel"))
        assert outcomes in (["ok", "not_open"], ["not_open", "ok"]), outcomes
        if outcomes[0] == "ok":
            expect(path, "completed", releaser, gus)
        else:
            expect(path, "cancelled", releaser, None)


def begin_plain_write(statement):
    """Returns a psql that has made this write, and has yet to commit it."""
    pipes = {name: subprocess.PIPE for name in ("stdin", "stdout", "stderr")}
    psql = subprocess.Popen(PSQL, text=True, **pipes)
    psql.stdin.write(f"begin; {statement};\n\\echo written\n")
    psql.stdin.flush()
    assert psql.stdout.readline() == "written\n"
    return psql


def overtake_a_plain_budget_cut(museum):
    """Another program cuts a budget at read committed, and commits once light has been booked."""
    object_id = museum.add_object("cut", 400)
    request = museum.request(object_id, museum.add_exhibition(), in_days(5), in_days(5))[1]["id"]
    with begin_plain_write(f"update object set budget_lux_hours = 1 where id = {object_id}") as psql:
        must(museum.registrar, "POST", f"/requests/{request}/approve")
        _, errors = psql.communicate("commit;\n", timeout=60)
    assert "budget_covers_booked_light_with_extra" in re.findall(r"\w+", errors), errors
    assert must(museum.curator, "GET", f"/objects/{object_id}/light")["remaining_lux_hours"] == 0


def revoke_a_busy_token(museum):
    """A revocation waits for the write that's under way, and a later one can't go ahead of it."""
    account, token = hire("registrar")
    locked, free = museum.add_object("locked", 1), museum.add_object("free", 1)
    calls = [
        (token, "PATCH", f"/objects/{locked}/light", {"budget_lux_hours": 2}),
        (ADMIN, "DELETE", f"/accounts/{account}/token"),
        (token, "PATCH", f"/objects/{free}/light", {"budget_lux_hours": 2}),
    ]
    count_waiting = """select count(*) from pg_stat_activity
        where datname = current_database() and wait_event_type = 'Lock'"""

    replies = []
    with ThreadPoolExecutor(len(calls)) as pool:
        with begin_plain_write(f"update object set title = 'Locked' where id = {locked}") as psql:
            for n, args in enumerate(calls):
                replies.append(pool.submit(call, *args, copy=n))
                while int(run_sql(count_waiting)) <= n:
                    assert not replies[n].done(), (args[1:], replies[n].result())
            psql.communicate("rollback;\n", timeout=60)
    assert [reply.result()[0] for reply in replies] == [200, 204, 401]


with open_museum() as museum:
    start_a_third_copy()
    race_for_one_budget(museum)
    race_for_one_number(museum)
    race_a_reading_and_an_approval(museum)
    race_a_held_reading_and_an_approval(museum)
    race_readings_and_voids(museum)
    race_reinstatements(museum)
    race_signatures(museum)
    overtake_a_plain_budget_cut(museum)
    revoke_a_busy_token(museum)
