import tasks
import server/scenarios { day, move_clock }
import ./day_six
import ./scenes { Terms, expect_refusal, force_budget, hire, is_accepted, open_museum, with_server }

with scenarios

test "cancelling a showing before it opens frees all of its light" {
  with_server(() => {
    museum = open_museum()
    (object, exhibition) = (museum.add_object("A", 800), museum.add_exhibition("Silk"))
    id = museum.book(object, exhibition, Terms { from: 2, to: 3 })
    other = museum.request(object, exhibition, Terms { from: 3, to: 4 }).int_at("id")
    expect museum.curator.get("/showings/{id}").text_at("stage") == "upcoming"
    expect museum.curator.get("/showings/{other}").status() == 404
    expect museum.via(hire("carl", :curator).client).try_cancel(id).status() == 403

    expect museum.try_cancel(id).text_at("stage") == "cancelled"
    expect_refusal(museum.try_cancel(id), "showing_is_over")
    expect museum.approve(other).status() == 200
  })
}

test "a showing that has opened keeps the days that were lit, however it ends" {
  with_server(() => {
    museum = open_museum()
    (object, exhibition) = (museum.add_object("A", 4000), museum.add_exhibition("Silk"))
    id = museum.book(object, exhibition, Terms { from: 1, to: 10 })
    move_clock(day * 2)
    expect_refusal(museum.try_close(id, 2), "day_has_passed")
    expect museum.try_close(id, 11).status() == 400
    expect museum.try_close(id, 5).json_at("lux_hours") == "2000.00"
    expect museum.light(object) == "1200.00 past, 800.00 booked, 2000.00 left"

    expect museum.via(museum.registrar).try_cancel(id).text_at("stage") == "on_show"
    move_clock(day)
    expect museum.curator.get("/showings/{id}").text_at("stage") == "over"
    expect museum.light(object) == "1200.00 past, 0.00 booked, 2800.00 left"
  })
}

test "an object that's over budget can be taken off show, and gets no new light" {
  with_server(() => {
    museum = open_museum()
    (object, exhibition) = (museum.add_object("A", 4000), museum.add_exhibition("Silk"))
    id = museum.book(object, exhibition, Terms { from: 1, to: 10 })
    force_budget(object, 100)

    museum.close(id, 5)
    expect museum.light(object) == "400.00 past, 1600.00 booked, -1900.00 left"
    museum.cancel(id)
    expect museum.light(object) == "400.00 past, 0.00 booked, -300.00 left"

    new = museum.request(object, exhibition, Terms { from: 20, to: 20 })
    expect_refusal(museum.approve(new.int_at("id")), "over_budget")
    expect not is_accepted("update period set ends_on = '2027-03-10'")
    expect not is_accepted("insert into period values (1, 1, '2027-03-02', '2027-03-10', 50, 8)")
  })
}

test "extending or brightening needs an approval, which faces the budget" {
  with_server(() => {
    museum = open_museum()
    (object, exhibition) = (museum.add_object("A", 4400), museum.add_exhibition("Silk"))
    id = museum.book(object, exhibition, Terms { from: 2, to: 11 })
    for body in [`{"ends_on":"2027-03-13"}`, `{"lux":56}`, `{"hours_per_day":8.81}`] {
      change = museum.request_change(id, body).int_at("id")
      expect_refusal(museum.request_change(id, body), "change_waiting")
      expect_refusal(museum.approve(change), "over_budget")
      expect museum.registrar.post("/requests/{change}/decline", "").status() == 200
    }

    change = museum.request_change(id, `{"ends_on":"2027-03-12"}`).int_at("id")
    expect museum.light(object) == "0.00 past, 4000.00 booked, 400.00 left"
    expect museum.approve(change).int_at("amends") == id
    expect museum.light(object) == "0.00 past, 4400.00 booked, 0.00 left"
    expect museum.curator.get("/showings/{change}").status() == 404
  })
}

test "a change takes effect on the day after it's approved, however long it waited" {
  with_server(() => {
    museum = open_museum()
    (object, exhibition) = (museum.add_object("A", 4000), museum.add_exhibition("Silk"))
    id = museum.book(object, exhibition, Terms { from: 1, to: 10 })
    for body in [`{}`, `{"ends_on":"2027-03-01"}`, `{"ends_on":"2027-02-01"}`] {
      expect museum.request_change(id, body).status() == 400
    }

    change = museum.request_change(id, `{"lux":25}`).int_at("id")
    move_clock(day * 4)
    expect museum.approve(change).status() == 200
    expect museum.light(object) == "2000.00 past, 1000.00 booked, 1000.00 left"
    expect museum.curator.get("/showings/{id}").text_at("periods.1.starts_on") == "2027-03-06"
  })
}

test "a change doesn't bring back a showing that has been closed or is over" {
  with_server(() => {
    museum = open_museum()
    (object, exhibition) = (museum.add_object("A", 50_000), museum.add_exhibition("Silk"))
    id = museum.book(object, exhibition, Terms { from: 1, to: 10 })
    brighter = museum.request_change(id, `{"lux":60}`).int_at("id")
    museum.close(id, 2)
    expect_refusal(museum.approve(brighter), "already_settled")

    longer = museum.request_change(id, `{"ends_on":"2027-03-20"}`).int_at("id")
    move_clock(day * 2)
    expect_refusal(museum.approve(longer), "showing_is_over")
    expect museum.light(object) == "800.00 past, 0.00 booked, 49200.00 left"
  })
}

test "when an extension and a new showing are approved at once, only one gets the last light" {
  with_server(() => {
    museum = open_museum()
    registrars = [museum.registrar, hire("rob", :registrar).client]
    (object, exhibition) = (museum.add_object("A", 800), museum.add_exhibition("Silk"))
    showing = museum.book(object, exhibition, Terms { from: 1, to: 1 })
    ids = [
      museum.request_change(showing, `{"ends_on":"2027-03-02"}`).int_at("id"),
      museum.request(object, exhibition, Terms { from: 9, to: 9 }).int_at("id"),
    ]

    statuses = simulate(only: [], () => {
      tasks.map_index(2, i => registrars[i].post("/requests/{ids[i]}/approve", "").status())
    })

    expect statuses.sorted() == [200, 409]
    expect museum.light(object) == "400.00 past, 400.00 booked, 0.00 left"
  })
}

test "when a showing is cancelled as its extension is approved, it stays cancelled" {
  with_server(() => {
    museum = open_museum()
    (object, exhibition) = (museum.add_object("A", 4000), museum.add_exhibition("Silk"))
    id = museum.book(object, exhibition, Terms { from: 1, to: 3 })
    longer = museum.request_change(id, `{"ends_on":"2027-03-09"}`).int_at("id")

    (approval, cancellation) = simulate(only: [], () => {
      tasks.all(() => museum.approve(longer), () => museum.try_cancel(id))
    })

    expect cancellation.status() == 200
    if approval.status() != 200 { expect_refusal(approval, "already_settled") }
    expect museum.light(object) == "400.00 past, 0.00 booked, 3600.00 left"
  })
}

test "whatever fails, cancelling a showing that has opened keeps the days that were lit" {
  set_time_limit(5m)
  with_server(() => {
    museum = open_museum()
    (object, exhibition) = (museum.add_object("A", 1200), museum.add_exhibition("Silk"))
    id = museum.book(object, exhibition, Terms { from: 1, to: 3 })
    move_clock(2h)  // It's now tomorrow in places, so the database has to be told the date.

    reply = simulate(() => museum.try_cancel(id))
    cancelled = "400.00 past, 0.00 booked, 800.00 left"
    if museum.light(object) != cancelled {
      expect reply.end is not :status(200)
      expect museum.light(object) == "400.00 past, 800.00 booked, 0.00 left"
    }

    museum.cancel(id)
    expect museum.light(object) == cancelled
  })
}

test "an extension keeps a dimming, even if the showing was cancelled before that began" {
  with_server(() => {
    (museum, id) = (day_six.while_b_waits(), day_six.showing_a)
    _ = museum.change(id, `{"lux":10}`)
    museum.cancel(id)

    longer = museum.request_change(id, `{"ends_on":"2027-03-12"}`)
    expect ["lux", "hours_per_day", "starts_on", "ends_on"].map(name => longer.json_at(name))
      == ["10", "8.00", `"2027-03-07"`, `"2027-03-12"`]
    expect museum.approve(longer.int_at("id")).status() == 200
    expect museum.light(day_six.object) == "2400.00 past, 480.00 booked, 7120.00 left"
  })
}

test "an extension keeps the hours of the latest approved change, and not those of a declined one" {
  with_server(() => {
    (museum, id) = (day_six.while_b_waits(), day_six.showing_a)
    for (hours, verb) in [(6, "approve"), (4, "approve"), (2, "decline")] {
      change = museum.request_change(id, "\{\"hours_per_day\":{hours}}").int_at("id")
      expect museum.registrar.post("/requests/{change}/{verb}", "").status() == 200
    }

    museum.cancel(id)
    expect museum.request_change(id, `{"ends_on":"2027-03-12"}`).json_at("hours_per_day") == "4.00"
  })
}

test "another curator's change stands in the way until the showing's own curator closes it" {
  with_server(() => {
    (museum, id) = (day_six.while_b_waits(), day_six.showing_a)
    carl = hire("carl", :curator).client
    brighter = museum.via(carl).request_change(id, `{"lux":60}`)
    expect brighter.status() == 201
    change = "/requests/{brighter.int_at("id")}"
    expect_refusal(museum.request_change(id, `{"lux":10}`), "change_waiting")
    expect museum.curator.post("{change}/withdraw", "").status() == 403

    expect museum.via(carl).try_close(id, 8).status() == 403
    museum.close(id, 8)
    settled = carl.get(change)
    expect settled.text_at("status") == "withdrawn"
    expect settled.int_at("settled_by") == carl.get("/requests/{id}").int_at("curator_id")
  })
}
