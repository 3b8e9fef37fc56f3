import json
import tasks
import server/scenarios { Reply, day, move_clock }
import ./day_six { exhibition, five_days_at, object, on_day_six, report, showing_a, showing_b }
import ./scenes {
  Museum, Terms, add_place, admin, expect_invalid, expect_refusal, force_budget, is_accepted, march,
  open_museum, send_reading, send_to, shorten, with_server,
}

with scenarios

fn Museum.extra(self) -> Text {
  @curator.get("/objects/{object}/light").json_at("extra_lux_hours")
}

fn Museum.readings(self) -> Reply { @curator.get("/objects/{object}/readings") }

// Each is a showing, with its new last day.
fn expect_shortened(reply: Reply, cuts: [(Int, Int?)]) {
  expected = cuts.map(((id, last_day)) => match last_day {
    some(on) => json.object().put("showing_id", id).put("last_day", march(on)).finish()
    none => json.object().put("showing_id", id).finish()
  })

  expect reply.status() == 201 and reply.json_at("shortened") == "[{expected.join(",")}]"
}

test "a reading counts once, wherever past light does" {
  with_server(() => {
    museum = on_day_six()
    for _ in 0..2 {
      expect_shortened(report(museum.registrar, five_days_at(80)), [])
      expect museum.extra() == "1200.00"
      expect museum.light(object) == "3600.00 past, 5600.00 booked, 800.00 left"
    }

    expect museum.curator.get("/showings/{showing_a}").json_at("lux_hours") == "4000.00"
    for body in [`{"budget_lux_hours":9199.99}`, `{"prior_lux_hours":800.01}`] {
      expect_refusal(museum.registrar.patch("/objects/{object}/light", body), "light_is_booked")
    }

    too_long = museum.request(object, exhibition, Terms { from: 40, to: 42 }).int_at("id")
    forecast = museum.registrar.get("/exhibitions/{exhibition}/over-budget")
    expect forecast.json_at("items.0.committed_lux_hours") == "9200.00"
    expect forecast.json_at("items.0.excess_lux_hours") == "400.00"
    expect_refusal(museum.approve(too_long), "over_budget")
    too_bright = museum.request_change(showing_b, `{"lux":61}`).int_at("id")
    expect_refusal(museum.approve(too_bright), "over_budget")

    _ = museum.book(object, exhibition, Terms { from: 40, to: 41 })
    expect museum.light(object) == "3600.00 past, 6400.00 booked, 0.00 left"
  })
}

test "a custodian records how an object that's with them was lit, on show or not" {
  with_server(() => {
    museum = on_day_six()
    gallery = add_place(museum.registrar, "Gallery")
    (sam, gus) = (museum.add_keeper("sam", [museum.store]), museum.add_keeper("gus", [gallery]))
    handover = send_to(sam.client, object, gallery).int_at("id")
    expect sam.sign(handover, "release").status() == 200

    terms = Terms { from: -1, to: 2, lux: 60, hours: "7.5" }
    for client in [museum.curator, admin(), gus.client] {
      expect report(client, terms).status() == 403
    }

    expect report(sam.client, terms, shorten).status() == 403
    expect report(sam.client, terms, `, "shorten": false`).int_at("recorded_by") == sam.id
    expect museum.extra() == "1000.00"
    expect museum.light(object) == "3400.00 past, 5600.00 booked, 1000.00 left"

    expect gus.sign(handover, "receive").status() == 200
    expect report(sam.client, terms).status() == 403
    expect report(gus.client, terms).status() == 201
  })
}

test "an object's readings are listed as they were recorded, a page at a time" {
  with_server(() => {
    museum = on_day_six()
    first = report(museum.registrar, five_days_at(80), `, "note": "Case 4"`)
    expect first.body
      == """
        \{"id":1,"object_id":1,"starts_on":"2027-03-01","ends_on":"2027-03-05","lux":80,
        "hours_per_day":8.00,"note":"Case 4","recorded_by":1,
        "recorded_at":{first.json_at("recorded_at")},"held":false,"shortened":[]}
        """.replace("\n", "")
    expect first.text_at("recorded_at").starts_with("2027-03-06T09:")

    other = museum.add_object("B", 0)
    expect send_reading(museum.registrar, other, five_days_at(80)).status() == 201
    expect museum.light(other) == "3200.00 past, 0.00 booked, -3200.00 left"
    second = report(museum.registrar, Terms { from: -9, to: -9, lux: 1 })

    page = museum.curator.get("/objects/{object}/readings?limit=1")
    expect page.json_at("items") == "[{first.body}]"
    rest = admin().get("/objects/{object}/readings?after={page.text_at("next")}")
    expect rest.json_at("items") == "[{second.body}]"
    expect museum.curator.get("/objects/99/readings").status() == 404
    expect send_reading(museum.registrar, 99, five_days_at(80)).status() == 404
  })
}

test "a reading covers 1 to 366 days before today, within a request's limits" {
  with_server(() => {
    museum = on_day_six()
    expect_invalid(report(museum.registrar, Terms { from: 1, to: 6 }), "ends_on")
    expect_invalid(report(museum.registrar, Terms { from: 2, to: 1 }), "ends_on")
    expect_invalid(report(museum.registrar, Terms { from: -361, to: 5 }), "ends_on")
    for lux in [0, 200_001] {
      expect_invalid(report(museum.registrar, five_days_at(lux)), "lux")
    }

    for hours in ["0", "24.01", "1.001"] {
      expect_invalid(report(museum.registrar, Terms { from: 1, to: 1, hours }), "hours_per_day")
    }

    for note in ["", " ", "x".repeat(301)] {
      expect_invalid(report(museum.registrar, five_days_at(1), ", \"note\": \"{note}\""), "note")
    }

    earliest = -740_039
    expect march(earliest) == "0001-01-01"
    expect_invalid(
      report(museum.registrar, Terms { from: earliest - 1, to: earliest }),
      "starts_on",
    )
    expect museum.readings().int_at("items.size") == 0

    expect report(museum.registrar, Terms { from: earliest, to: earliest }).status() == 201
    expect report(museum.registrar, Terms { from: -360, to: 5, lux: 1, hours: "0.01" }).status()
      == 201
    expect museum.extra() == "403.61"
  })
}

test "no reading leaves an object over budget with light to come, even one that adds nothing" {
  with_server(() => {
    museum = on_day_six()
    expect_refusal(report(museum.registrar, five_days_at(101)), "light_is_booked")
    force_budget(object, 7999)
    expect_refusal(report(museum.registrar, five_days_at(1)), "light_is_booked")
    expect museum.extra() == "0.00" and museum.readings().int_at("items.size") == 0
    expect_shortened(report(museum.registrar, five_days_at(1), shorten), [(showing_b, 29)])
  })
}

test "each day counts at its greatest in any order, and a void reading as if it had never been" {
  order = each([0, 1, 2], [0, 2, 1], [1, 0, 2], [1, 2, 0], [2, 0, 1], [2, 1, 0])
  with_server(() => {
    museum = on_day_six()
    terms = [five_days_at(80), Terms { from: 4, to: 5, lux: 70, hours: "10" }, five_days_at(30)]
    var ids = [0, 0, 0]
    for at in order { ids[at] = report(museum.registrar, terms[at]).int_at("id") }
    expect museum.extra() == "1320.00"

    expect museum.void(ids[0]).status() == 200 and museum.extra() == "600.00"
    voided = museum.void(ids[1])
    expect museum.extra() == "0.00"
    expect_refusal(museum.void(ids[1]), "already_void")
    expect museum.light(object) == "2400.00 past, 5600.00 booked, 2000.00 left"

    expect voided.int_at("voided_by") == 1 and voided.text_at("reason") == "Wrong case"
    expect voided.text_at("voided_at").starts_with("2027-03-06T09:")
    listed = museum.readings()
    expect listed.int_at("items.size") == 3 and listed.body.count("voided_by") == 2
    expect listed.json_at("items.{ids[1] - 1}") == voided.body
  })
}

test "only a registrar voids a reading, with a reason, and its double still counts" {
  with_server(() => {
    museum = on_day_six()
    sam = museum.add_keeper("sam", [museum.store]).client
    for _ in 0..2 { expect report(sam, five_days_at(80)).status() == 201 }

    expect sam.post("/readings/1/void", `{"reason":"Mine"}`).status() == 403
    for body in [`{}`, `{"reason":null}`, `{"reason":""}`, `{"reason":" "}`, ""] {
      expect_invalid(museum.registrar.post("/readings/1/void", body), "reason")
    }

    expect museum.void(99).status() == 404

    force_budget(object, 1)  // Being over budget doesn't stop a correction.
    expect museum.void(1).status() == 200 and museum.extra() == "1200.00"
    expect museum.void(2).status() == 200 and museum.extra() == "0.00"
  })
}

test "shortening withdraws only the changes of showings that lose days, and a void restores none" {
  with_server(() => {
    museum = on_day_six()
    waiting = [
      museum.request_change(showing_a, `{"lux":40}`),
      museum.request_change(showing_b, `{"lux":40}`),
      museum.request(object, exhibition, Terms { from: 40, to: 41 }),
    ].map(reply => reply.int_at("id"))

    refused = report(museum.registrar, five_days_at(125))
    expect_refusal(refused, "light_is_booked")
    expect refused.contains("be 1000.00 lux-hours over") and refused.contains("from 2027-03-28 on")
    expect museum.readings().int_at("items.size") == 0
    expect waiting.all(id => museum.status_of(id) == "waiting")

    recorded = report(museum.registrar, five_days_at(125), shorten)
    expect_shortened(recorded, [(showing_b, 27)])
    expect museum.light(object) == "5400.00 past, 4400.00 booked, 200.00 left"
    expect waiting.map(id => museum.status_of(id)) == ["waiting", "withdrawn", "waiting"]

    expect museum.void(recorded.int_at("id")).status() == 200
    expect museum.light(object) == "2400.00 past, 4400.00 booked, 3200.00 left"
    expect museum.curator.get("/showings/{showing_b}").text_at("periods.0.ends_on") == march(27)
    expect museum.readings().json_at("items.0.shortened") == recorded.json_at("shortened")
  })
}

data Outcome { lux: Int, first_lost: Int?, cuts: List<(Int, Int?)>, left: Int }

const outcomes: List<Outcome> = [
  Outcome { lux: 100, first_lost: none, cuts: [], left: 0 },
  Outcome { lux: 200, first_lost: 21, cuts: [(showing_b, none)], left: 0 },
  Outcome { lux: 225, first_lost: 8, cuts: [(showing_a, 7), (showing_b, none)], left: 200 },
  Outcome { lux: 300, first_lost: 7, cuts: [(showing_a, 6), (showing_b, none)], left: -2400 },
]

test "shortening drops the latest days, until the rest fits or none is left" {
  Outcome { lux, first_lost, cuts, left } = outcomes[each(0..outcomes.size)]
  with_server(() => {
    museum = on_day_six()
    if first_lost is some(on) {
      expect report(museum.registrar, five_days_at(lux)).text_at("error").contains(march(on))
    }

    expect_shortened(report(museum.registrar, five_days_at(lux), shorten), cuts)
    expect museum.light(object).ends_with(", {left}.00 left")
    for (id, last_day) in cuts {
      stage = museum.curator.get("/showings/{id}").text_at("stage")
      expect stage == if last_day is none { "cancelled" } else { "on_show" }
    }
  })
}

test "with nothing booked, a reading may put an object over budget, and it gets no day back" {
  with_server(() => {
    museum = on_day_six()
    expect report(museum.registrar, five_days_at(300), shorten).status() == 201
    expect_shortened(report(museum.registrar, five_days_at(310)), [])
    expect museum.light(object) == "12800.00 past, 0.00 booked, -2800.00 left"

    expect not is_accepted("insert into period values (1, 1, '2027-03-08', '2027-03-08', 50, 8)")
    expect not is_accepted("update period set ends_on = '2027-03-08'")
  })
}

test "a showing that was changed is listed once, with the last day that it has left" {
  with_server(() => {
    museum = on_day_six()
    _ = museum.change(showing_a, `{"lux":25}`)
    expect_shortened(report(museum.registrar, five_days_at(230), shorten), [
      (showing_a, 8),
      (showing_b, none),
    ])
    expect_shortened(report(museum.registrar, five_days_at(240), shorten), [(showing_a, 6)])
    expect museum.light(object) == "10000.00 past, 0.00 booked, 0.00 left"
  })
}

// Each fits alone. Every run tries another order of the two transactions.
test "a reading and an approval that are made at once don't overlook each other" {
  more = each("", shorten)
  with_server(() => {
    museum = on_day_six()
    id = museum.request(object, exhibition, Terms { from: 40, to: 42 }).int_at("id")
    (reading, approval) = simulate(only: [], () => {
      tasks.all(() => report(museum.registrar, five_days_at(80), more), () => museum.approve(id))
    })

    if approval.status() != 200 {
      expect_refusal(approval, "over_budget")
      expect_shortened(reading, [])
      expect museum.light(object) == "3600.00 past, 5600.00 booked, 800.00 left"
    } else if more == shorten {
      expect_shortened(reading, [(id, 41)])
      expect museum.light(object) == "3600.00 past, 6400.00 booked, 0.00 left"
    } else {
      expect_refusal(reading, "light_is_booked")
      expect museum.light(object) == "2400.00 past, 6800.00 booked, 800.00 left"
    }
  })
}

test "a reading and two voids that are made at once each count once" {
  with_server(() => {
    museum = on_day_six()
    id = report(museum.registrar, five_days_at(80)).int_at("id")
    replies = simulate(only: [], () => {
      tasks.map_index(3, i => if i == 0 {
        report(museum.registrar, five_days_at(70))
      } else {
        museum.void(id)
      })
    })

    expect replies.map(reply => reply.status()).sorted() == [200, 201, 409]
    expect museum.extra() == "800.00"
  })
}

test "whatever fails, a reading that's retried is saved once, with all of its shortening" {
  set_time_limit(5m)
  with_server(() => {
    museum = on_day_six()
    change = museum.request_change(showing_b, `{"lux":40}`).int_at("id")
    registrar = museum.registrar.with_header("idempotency-key", "once")

    _ = simulate(() => report(registrar, five_days_at(125), shorten))
    expect_shortened(report(registrar, five_days_at(125), shorten), [(showing_b, 27)])
    expect museum.readings().int_at("items.size") == 1 and museum.status_of(change) == "withdrawn"
    expect museum.light(object).ends_with(", 200.00 left")
  })
}

type DaysBack = Int where 0 <= it <= 1100
type ExtraDays = Int where 0 <= it <= 365
data LongReading { days_back: DaysBack, extra_days: ExtraDays, lux: Lux }
type LongReadings = List<LongReading> where it.size <= 6

// The database counts by blocks of days, which these cross. It refuses a total that isn't its own.
test "long readings add up as they do day by day" (readings: LongReadings) {
  set_time_limit(5m)
  with_server(() => {
    museum = open_museum()
    _ = museum.book(museum.add_object("A", 400_000), museum.add_exhibition("Silk"), Terms {
      from: 1,
      to: 1000,
    })

    move_clock(day * 1100)

    var brightest = Map<Int, Int>()
    for on in 1..=1000 { brightest[on] = 50 }
    for reading in readings {
      (to, lux) = (1100 - reading.days_back, reading.lux)
      from = to - reading.extra_days
      expect report(museum.registrar, Terms { from, to, lux }).status() == 201
      for on in from..=to { brightest[on] = max(brightest.get(on) else 0, lux) }
      expect museum.extra() == "{brightest.values().sum() * 8 - 400_000}.00"
    }
  })
}
