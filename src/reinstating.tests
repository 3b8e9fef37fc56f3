import json
import sql
import tasks
import time { Date }
import server/scenarios { Reply, day, move_clock }
import ./day_six {
  exhibition, five_days_at, object, on_day_six, report, showing_a, showing_b, while_b_waits,
}
import ./scenes {
  Museum, Terms, admin, expect_refusal, hire, open_museum, shorten, upgrade, with_database_before,
  with_server, with_server_in,
}

with scenarios

fn Museum.has_left(self, lux_hours: Int) -> Bool {
  @light(object).ends_with(", {lux_hours}.00 left")
}

// A showing's periods, by their days in March.
fn days_of(reply: Reply) -> Text {
  expect reply.status() == 200
  showing = json.parse(reply.body)
  periods = showing.at("periods").items().map(period => {
    (from, to) = (period.at("starts_on").decode<Date>(), period.at("ends_on").decode<Date>())
    "{from.day} to {to.day} at {period.at("lux").int()}"
  })

  periods.join(", ")
}

test "a cancelled showing comes back as it was, once, with no new request" {
  with_server(() => {
    museum = on_day_six()
    (before, requests) =
      (museum.curator.get("/showings/{showing_b}"), museum.curator.get("/requests"))
    museum.cancel(showing_b)
    expect museum.has_left(6000)

    reply = museum.reinstate(showing_b)
    expect days_of(reply) == "21 to 30 at 50" and reply.body == before.body
    expect reply.int_at("id") == showing_b and reply.text_at("stage") == "upcoming"
    expect reply.json_at("lux_hours") == "4000.00" and museum.has_left(2000)
    expect museum.curator.get("/requests").body == requests.body
    for id in [showing_b, showing_a] {
      expect_refusal(museum.reinstate(id), "nothing_to_reinstate")
    }
  })
}

test "one reinstatement undoes several endings, and a later ending can be undone too" {
  with_server(() => {
    museum = on_day_six()
    museum.close(showing_a, 8)
    museum.cancel(showing_a)
    expect museum.has_left(3600)
    expect days_of(museum.reinstate(showing_a)) == "1 to 10 at 50" and museum.has_left(2000)

    museum.close(showing_a, 9)
    expect museum.has_left(2400)
    expect days_of(museum.reinstate(showing_a)) == "1 to 10 at 50" and museum.has_left(2000)
  })
}

test "the days that a mistaken reading took come back once it's void" {
  with_server(() => {
    museum = on_day_six()
    reading = report(museum.registrar, five_days_at(800), shorten)
    cuts = `[{"showing_id":1,"last_day":"2027-03-06"},{"showing_id":2}]`
    expect reading.json_at("shortened") == cuts
    for id in [showing_b, showing_a] { expect_refusal(museum.reinstate(id), "over_budget") }

    expect museum.void(reading.int_at("id")).status() == 200
    for id in [showing_b, showing_a] { expect museum.reinstate(id).status() == 200 }
    expect museum.light(object) == "2400.00 past, 5600.00 booked, 2000.00 left"
    expect museum.curator.get("/objects/{object}/readings").json_at("items.0.shortened") == cuts
  })
}

test "a showing comes back on the terms of its latest approved change" {
  with_server(() => {
    museum = on_day_six()
    _ = museum.change(showing_a, `{"lux":60,"ends_on":"2027-03-13"}`)
    _ = museum.change(showing_a, `{"lux":40,"ends_on":"2027-03-12"}`)
    declined = museum.request_change(showing_a, `{"lux":45}`).int_at("id")
    expect museum.registrar.post("/requests/{declined}/decline", "").status() == 200
    expect museum.request_change(showing_a, `{"lux":46}`).status() == 201
    museum.cancel(showing_a)

    reply = museum.reinstate(showing_a)
    expect days_of(reply) == "1 to 6 at 50, 7 to 12 at 40"
    expect reply.json_at("lux_hours") == "4320.00" and museum.has_left(1680)
  })
}

test "a change that's approved after a closing leaves nothing to reinstate" {
  with_server(() => {
    museum = on_day_six()
    museum.close(showing_a, 8)
    _ = museum.change(showing_a, `{"lux":40}`)
    expect_refusal(museum.reinstate(showing_a), "nothing_to_reinstate")
  })
}

test "lost days that have passed stay unlit" {
  with_server(() => {
    museum = on_day_six()
    museum.cancel(showing_a)
    move_clock(day * 3)
    reply = museum.reinstate(showing_a)
    expect days_of(reply) == "1 to 6 at 50, 9 to 10 at 50"
    expect reply.text_at("stage") == "on_show" and reply.json_at("lux_hours") == "3200.00"
    expect museum.light(object) == "2800.00 past, 4400.00 booked, 2800.00 left"

    _ = museum.change(showing_a, `{"lux":40}`)
    museum.cancel(showing_a)
    expect days_of(museum.reinstate(showing_a)) == "1 to 6 at 50, 9 to 9 at 50, 10 to 10 at 40"
  })
}

test "days before a reinstatement count only if a reading covers them, and then at its greatest" {
  with_server(() => {
    museum = while_b_waits()
    museum.cancel(showing_a)
    move_clock(day * 3)
    expect museum.reinstate(showing_a).status() == 200
    expect museum.light(object) == "2800.00 past, 400.00 booked, 6800.00 left"

    for (terms, extra, left) in [
      (Terms { from: 7, to: 8 }, "800.00", 6000),
      (Terms { from: 8, to: 8, hours: "4" }, "800.00", 6000),
      (Terms { from: 8, to: 8, hours: "12" }, "1000.00", 5800),
    ] {
      expect report(museum.registrar, terms).status() == 201
      expect museum.curator.get("/objects/{object}/light").json_at("extra_lux_hours") == extra
      expect museum.has_left(left)
    }
  })
}

test "there's nothing to reinstate once every lost day has passed" {
  with_server(() => {
    museum = on_day_six()
    museum.cancel(showing_a)
    move_clock(day * 5)
    expect_refusal(museum.reinstate(showing_a), "nothing_to_reinstate")
  })
}

test "reinstating withdraws just that showing's waiting change, in the registrar's name" {
  with_server(() => {
    (museum, rob) = (on_day_six(), hire("rob", :registrar))
    museum.close(showing_a, 8)
    change = museum.request_change(showing_a, `{"lux":40}`).int_at("id")
    other = museum.request_change(showing_b, `{"lux":40}`).int_at("id")

    expect days_of(museum.via(rob.client).reinstate(showing_a)) == "1 to 10 at 50"
    settled = museum.curator.get("/requests/{change}")
    expect settled.text_at("status") == "withdrawn" and settled.int_at("settled_by") == rob.id
    expect museum.status_of(other) == "waiting"
  })
}

test "a change to a reinstated showing applies to all of its days to come" {
  with_server(() => {
    museum = on_day_six()
    for (id, last_day) in [(showing_a, 8), (showing_b, 25)] {
      museum.close(id, last_day)
      expect museum.reinstate(id).status() == 200
    }

    _ = museum.change(showing_a, `{"lux":40}`)
    _ = museum.change(showing_b, `{"ends_on":"2027-03-23"}`)
    expect days_of(museum.curator.get("/showings/{showing_a}")) == "1 to 6 at 50, 7 to 10 at 40"
    expect days_of(museum.curator.get("/showings/{showing_b}")) == "21 to 23 at 50"
  })
}

test "a showing whose days or light have been taken doesn't come back, and nothing changes" {
  (from, lux, code) = each((10, 1, "clash"), (40, 251, "over_budget"))
  with_server(() => {
    museum = on_day_six()
    museum.close(showing_a, 8)
    change = museum.request_change(showing_a, `{"lux":40}`).int_at("id")
    other = museum.book(object, exhibition, Terms { from, to: from, lux })
    before = museum.curator.get("/objects/{object}/light")

    expect_refusal(museum.reinstate(showing_a), code)
    expect museum.curator.get("/objects/{object}/light").body == before.body
    expect museum.status_of(change) == "waiting"

    museum.cancel(other)
    expect days_of(museum.reinstate(showing_a)) == "1 to 10 at 50"
  })
}

test "an object that's over budget doesn't get even today back" {
  with_server(() => {
    museum = on_day_six()
    for id in [showing_a, showing_b] { museum.cancel(id) }
    expect museum.registrar.patch("/objects/{object}/light", `{"budget_lux_hours":1}`).status()
      == 200
    move_clock(day * 4)
    expect_refusal(museum.reinstate(showing_a), "over_budget")
    move_clock(day)
    expect_refusal(museum.reinstate(showing_a), "nothing_to_reinstate")
  })
}

test "only a registrar reinstates, and only a showing" {
  with_server(() => {
    museum = on_day_six()
    museum.cancel(showing_b)
    for client in [museum.curator, museum.add_keeper("sam", [museum.store]).client, admin()] {
      expect museum.via(client).reinstate(showing_b).status() == 403
    }

    waiting = museum.request(object, exhibition, Terms { from: 40, to: 40 }).int_at("id")
    change = museum.change(showing_a, `{"lux":40}`)
    museum.cancel(showing_a)
    for id in [99, waiting, change] { expect museum.reinstate(id).status() == 404 }
    expect museum.light(object) == "2400.00 past, 0.00 booked, 7600.00 left"
  })
}

// At 10:30 UTC it's already the next day 14 hours ahead, and still the day before 11 hours behind.
test "lost days come back from the museum's date, in any time zone" {
  (zone, today) = each(("Pacific/Kiritimati", 7), ("Pacific/Pago_Pago", 5))
  with_server_in(zone, () => {
    museum = open_museum()
    id = museum.book(museum.add_object("A", 4000), museum.add_exhibition("Silk"), Terms {
      from: 1,
      to: 10,
    })

    museum.close(id, 2)
    move_clock(day * 5 + 90m)
    expect days_of(museum.reinstate(id)) == "1 to 2 at 50, {today} to 10 at 50"
  })
}

// These are the rows that a cancellation has always left: its request, and no period.
test "a showing that was cancelled in an older database is reinstated" {
  inserts: List<Sql> = [
    "insert into account (name, role) values ('rose', 'registrar'), ('cleo', 'curator')",
    "insert into location (name) values ('Attic')",
    "insert into object values (default, 'A', 'Robe', 1, 10000, 0)",
    "insert into exhibition values (default, 'Silk', 2)",
    "insert into request values (default, 1, 1, 2, '2027-03-01', '2027-03-10', 50, 8, 'approved', 1)",
    "insert into request values (default, 1, 1, 2, '2027-03-21', '2027-03-30', 50, 8, 'approved', 1)",
    "insert into period values (1, 1, '2027-03-01', '2027-03-10', 50, 8)",
  ]
  with_database_before(:date_stamps, inserts, () => {
    upgrade()
    museum = open_museum()
    move_clock(day * 5)
    expect museum.has_left(6000)
    expect days_of(museum.reinstate(showing_b)) == "21 to 30 at 50" and museum.has_left(2000)
    expect_refusal(museum.reinstate(showing_b), "nothing_to_reinstate")
  })
}

test "when two registrars reinstate a showing at once, it comes back once" {
  with_server(() => {
    museum = on_day_six()
    registrars = [museum.registrar, hire("rob", :registrar).client]
    museum.cancel(showing_b)
    replies = simulate(only: [], () => {
      tasks.map_index(2, i => museum.via(registrars[i]).reinstate(showing_b))
    }).sorted_by(reply => reply.status())

    expect replies[0].status() == 200 and museum.has_left(2000)
    expect_refusal(replies[1], "nothing_to_reinstate")
  })
}

// Each fits alone. The request wants either one of B's days, or some of its light.
test "a reinstatement and an approval that are made at once don't overlook each other" {
  (from, lux, code) = each((30, 50, "clash"), (40, 300, "over_budget"))
  with_server(() => {
    museum = on_day_six()
    museum.cancel(showing_b)
    id = museum.request(object, exhibition, Terms { from, to: from, lux }).int_at("id")
    (reinstated, approval) = simulate(only: [], () => {
      tasks.all(() => museum.reinstate(showing_b), () => museum.approve(id))
    })

    if reinstated.status() == 200 {
      expect_refusal(approval, code)
      expect museum.has_left(2000)
    } else {
      expect_refusal(reinstated, code)
      expect approval.status() == 200 and museum.has_left(6000 - lux * 8)
    }
  })
}

test "a reinstatement and a reading that are made at once don't overlook each other" {
  with_server(() => {
    museum = on_day_six()
    museum.cancel(showing_b)
    (reinstated, reading) = simulate(only: [], () => {
      tasks.all(
        () => museum.reinstate(showing_b),
        () => report(museum.registrar, five_days_at(125)),
      )
    })

    if reinstated.status() == 200 {
      expect_refusal(reading, "light_is_booked")
      expect museum.has_left(2000)
    } else {
      expect_refusal(reinstated, "over_budget")
      expect reading.status() == 201 and museum.has_left(3000)
    }
  })
}

test "when a showing is reinstated as its change is approved, just one of them happens" {
  with_server(() => {
    museum = on_day_six()
    museum.close(showing_a, 8)
    change = museum.request_change(showing_a, `{"lux":40}`).int_at("id")
    (reinstated, approval) = simulate(only: [], () => {
      tasks.all(() => museum.reinstate(showing_a), () => museum.approve(change))
    })

    days = days_of(museum.curator.get("/showings/{showing_a}"))
    if reinstated.status() == 200 {
      expect_refusal(approval, "already_settled")
      expect days == "1 to 10 at 50"
    } else {
      expect_refusal(reinstated, "nothing_to_reinstate")
      expect days == "1 to 6 at 50, 7 to 8 at 40"
    }
  })
}

test "whatever fails, a reinstatement is whole or not made, and can be retried" {
  set_time_limit(5m)
  with_server(() => {
    museum = on_day_six()
    museum.close(showing_a, 8)
    change = museum.request_change(showing_a, `{"lux":40}`).int_at("id")
    keyed = museum.via(museum.registrar.with_header("idempotency-key", "once"))

    reply = simulate(() => keyed.reinstate(showing_a))
    if museum.has_left(2000) {
      expect museum.status_of(change) == "withdrawn"
    } else {
      expect reply.end is not :status(200)
      expect museum.has_left(2800) and museum.status_of(change) == "waiting"
    }

    expect days_of(keyed.reinstate(showing_a)) == "1 to 10 at 50" and museum.has_left(2000)
  })
}
