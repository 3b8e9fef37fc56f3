#!/usr/bin/env python3
"""Sends the largest inputs to the built server."""
import datetime
import time
from collections import Counter

from desk import at_once, call, in_days, must, open_museum, reading, run_sql


def quickly(send, museum, *args):
    """Sends a registrar's call, which has to take under a second."""
    began = time.monotonic()
    reply = send(museum.registrar, *args)
    assert time.monotonic() - began < 1, args
    return reply


def ask_the_most_of_one_object(museum):
    """The longest and brightest request, as many times as may wait, still adds up exactly."""
    object_id, exhibition = museum.add_object("coveted", 10**12), museum.add_exhibition()
    start = in_days(5)
    replies = [museum.request(object_id, exhibition, start, "9999-12-31", 200_000, 24)
               for _ in range(1001)]
    assert [status for status, _ in replies] == [201] * 1000 + [409]

    days = (datetime.date.max - datetime.date.fromisoformat(start)).days + 1
    [item] = must(museum.registrar, "GET", f"/exhibitions/{exhibition}/over-budget")["items"]
    assert item["excess_lux_hours"] == 1000 * days * 200_000 * 24 - 10**12, item
    status, body = call(museum.registrar, "POST", f"/requests/{replies[0][1]['id']}/approve")
    assert (status, body["code"]) == (409, "over_budget"), body


def forecast_a_large_exhibition(museum):
    exhibition = museum.add_exhibition()

    def add(n):
        object_id = museum.add_object(f"large {n}", 400 - n % 2)
        return museum.request(object_id, exhibition, in_days(5), in_days(5))[0]

    assert Counter(at_once(2000, add, 4)) == {201: 2000}
    items = must(museum.registrar, "GET", f"/exhibitions/{exhibition}/over-budget")["items"]
    assert [item["excess_lux_hours"] for item in items] == [1] * 1000


def use_a_crowded_exhibition(museum):
    """Each of 500 objects has as many requests waiting as it may."""
    exhibition = museum.add_exhibition()

    # Adding these through the routes, or checking the rules for each, would take too long.
    run_sql(f"""
        alter table request disable trigger user;
        with added as (
          insert into object (accession_number, title, location_id, budget_lux_hours, prior_lux_hours)
          select 'crowded ' || n, 'Robe', {museum.store}, 999, 0 from generate_series(1, 500) n
          returning id)
        insert into request
          (object_id, exhibition_id, curator_id, starts_on, ends_on, lux, hours_per_day)
        select added.id, exhibition.id, curator_id, '{in_days(5)}', '{in_days(5)}', 1, 1
        from added, exhibition, generate_series(1, 1000) where exhibition.id = {exhibition};
        alter table request enable trigger user""")

    for path in ("/objects?", "/requests?", "/requests?status=waiting&",
                 f"/requests?exhibition_id={exhibition}&"):
        page = must(museum.registrar, "GET", path)
        assert len(must(museum.registrar, "GET", f"{path}after={page['next']}")["items"]) == 100

    for counts_elsewhere in ("false", "true"):
        path = f"/exhibitions/{exhibition}/over-budget?count_waiting_elsewhere={counts_elsewhere}"
        items = must(museum.registrar, "GET", path)["items"]
        assert [item["excess_lux_hours"] for item in items] == [1] * 500

    crowded = items[0]
    must(museum.registrar, "POST", f"/requests/{crowded['request_ids'][0]}/approve")
    light = must(museum.curator, "GET", f"/objects/{crowded['object_id']}/light")
    assert light["remaining_lux_hours"] == 998, light


def use_an_object_with_many_readings(museum, days_apart):
    """Each call takes under a second, beside 5,000 of the longest and brightest readings."""
    object_id = museum.add_object(f"{days_apart} days apart", 10**12)
    request = museum.request(object_id, museum.add_exhibition(), in_days(5), "9999-12-31")[1]["id"]
    extra = (366 + 4999 * days_apart) * 199_999 * 24
    run_sql(f"""
        insert into reading (object_id, starts_on, ends_on, lux, hours_per_day, recorded_by)
        select {object_id}, day - 365, day, 199999, 24, 2
        from (select date '{in_days(-3)}' - n * {days_apart} as day from generate_series(0, 4999) n) ends;
        update object set extra_lux_hours = {extra} where id = {object_id}""")

    def timed(*args):
        return quickly(must, museum, *args)

    path = f"/objects/{object_id}"
    timed("POST", f"/requests/{request}/approve")
    showing = timed("GET", f"/showings/{request}")
    timed("POST", f"/showings/{request}/close", {"last_day": in_days(9)})
    assert timed("POST", f"/showings/{request}/reinstate") == showing
    saved = timed("POST", f"{path}/readings", reading(3, 366, 200_000, 24, note="é" * 300))
    assert timed("GET", f"{path}/light")["extra_lux_hours"] == extra + 366 * 24
    timed("POST", f"/readings/{saved['id']}/void", {"reason": "é" * 300})
    assert timed("GET", f"{path}/light")["extra_lux_hours"] == extra
    assert len(timed("GET", f"{path}/readings")["items"]) == 100


def use_an_object_with_many_held_readings(museum):
    """Each call takes under a second beside 5,000 held readings, and the earliest is named."""
    object_id = museum.add_object("much held", 400)
    request = museum.request(object_id, museum.add_exhibition(), in_days(5), in_days(5))[1]["id"]
    first = int(run_sql(f"""
        with added as (
          insert into reading (object_id, starts_on, ends_on, lux, hours_per_day, recorded_by, held)
          select {object_id}, '{in_days(-368)}', '{in_days(-3)}', 200000, 24, 2, true
          from generate_series(1, 5000) returning id)
        select min(id) from added"""))

    for held in (first, first + 1):
        status, body = quickly(call, museum, "POST", f"/requests/{request}/approve")
        assert status == 409 and body["error"].startswith(f"reading {held} "), body
        quickly(must, museum, "POST", f"/readings/{held}/void", {"reason": "Misread"})

    blocked = quickly(must, museum, "GET", "/objects?held_readings=true")["items"]
    assert [item["id"] for item in blocked] == [object_id], blocked
    assert len(quickly(must, museum, "GET", "/objects?held_readings=false")["items"]) == 100


def list_showings_with_long_histories(museum):
    """A page has 100 showings, whose terms have each changed on every one of 1,000 days."""
    exhibition = museum.add_exhibition()
    for n in range(100):
        request = museum.request(museum.add_object(f"changed {n}", 10**6), exhibition, in_days(5), in_days(5))
        must(museum.registrar, "POST", f"/requests/{request[1]['id']}/approve")
    run_sql(f"""
        alter table period disable trigger user;
        insert into period select object_id, id, starts_on - n, starts_on - n, 1 + n % 2, 1
        from request, generate_series(1, 1000) n where exhibition_id = {exhibition};
        alter table period enable trigger user""")

    items = quickly(must, museum, "GET", f"/requests?exhibition_id={exhibition}")["items"]
    assert [(item["showing_stage"], item["showing_last_day"]) for item in items] == [("on_show", in_days(5))] * 100


with open_museum() as museum:
    ask_the_most_of_one_object(museum)
    forecast_a_large_exhibition(museum)
    use_a_crowded_exhibition(museum)
    for days_apart in (0, 1, 30):
        use_an_object_with_many_readings(museum, days_apart)
    use_an_object_with_many_held_readings(museum)
    list_showings_with_long_histories(museum)
