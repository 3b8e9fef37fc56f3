// A custodian's reading that doesn't fit the budget is held, and stops new light until it's voided.
import tasks
import server/scenarios { Reply, TestClient }
import ./day_six { exhibition, five_days_at, object, report, showing_a, showing_b, while_b_waits }
import ./scenes {
  Museum, Terms, expect_invalid, expect_refusal, force_budget, shorten, with_server,
}

with scenarios

fn Museum.keeper(self) -> TestClient { @add_keeper("sam", [@store]).client }

// This adds 6,800, which is 800 more than remains while B waits.
const too_bright = five_days_at(220)

fn expect_saved(reply: Reply, held: Bool) {
  expect reply.status() == 201 and reply.json_at("held") == "{held}"
}

test "a custodian's reading that doesn't fit is held, until a registrar has dealt with it" {
  with_server(() => {
    museum = while_b_waits()
    other = museum.add_object("B", 10_000)
    held = report(museum.keeper(), too_bright)
    expect_saved(held, held: true)
    expect held.json_at("shortened") == "[]"
    expect museum.curator.get("/objects/{object}/readings").json_at("items") == "[{held.body}]"
    expect museum.light(object) == "2400.00 past, 1600.00 booked, 6000.00 left"
    expect museum.ids_at("/objects?held_readings=true") == [object]
    expect museum.ids_at("/objects?held_readings=false") == [other]

    expect_refusal(museum.approve(showing_b), "reading_held")
    expect museum.status_of(showing_b) == "waiting"

    expect_refusal(report(museum.registrar, too_bright), "light_is_booked")
    counted = report(museum.registrar, too_bright, shorten)
    expect_saved(counted, held: false)
    expect counted.json_at("shortened") == `[{"showing_id":1,"last_day":"2027-03-08"}]`
    expect museum.light(object) == "9200.00 past, 800.00 booked, 0.00 left"

    expect museum.void(held.int_at("id")).json_at("held") == "true"
    expect museum.light(object) == "9200.00 past, 800.00 booked, 0.00 left"
    expect museum.ids_at("/objects?held_readings=true").is_empty()
    expect_refusal(museum.approve(showing_b), "over_budget")
  })
}

test "a reading stays held once it would fit, and stops a reinstatement" {
  with_server(() => {
    museum = while_b_waits()
    sam = museum.keeper()
    id = report(sam, too_bright).int_at("id")
    museum.close(showing_a, 8)
    expect museum.light(object) == "2400.00 past, 800.00 booked, 6800.00 left"

    expect_refusal(museum.reinstate(showing_a), "reading_held")
    expect museum.void(id).status() == 200 and museum.reinstate(showing_a).status() == 200
    expect_saved(report(sam, five_days_at(80)), held: false)
    expect museum.light(object) == "3600.00 past, 1600.00 booked, 4800.00 left"
  })
}

test "a held reading stops only what would have succeeded, until the last one is voided" {
  with_server(() => {
    museum = while_b_waits()
    sam = museum.keeper()
    expect_saved(report(sam, five_days_at(80)), held: false)
    held = [too_bright, five_days_at(300)].map(terms => report(sam, terms).int_at("id"))

    expect_refusal(museum.reinstate(showing_a), "nothing_to_reinstate")
    for (from, to, code) in [(10, 11, "clash"), (40, 60, "over_budget")] {
      id = museum.request(object, exhibition, Terms { from, to }).int_at("id")
      expect_refusal(museum.approve(id), code)
      expect museum.registrar.post("/requests/{id}/decline", "").status() == 200
    }

    _ = museum.book(museum.add_object("B", 400), exhibition, Terms { from: 7, to: 7 })
    expect_saved(report(sam, five_days_at(90)), held: false)
    raised = museum.registrar.patch("/objects/{object}/light", `{"budget_lux_hours":90000}`)
    expect raised.json_at("extra_lux_hours") == "1600.00"

    dimming = museum.request_change(showing_a, `{"lux":10}`).int_at("id")
    for id in held {
      refused = museum.approve(dimming)
      expect_refusal(refused, "reading_held")
      expect refused.text_at("error").starts_with("reading {id} ")
      expect museum.void(id).status() == 200
    }

    expect museum.approve(dimming).status() == 200
    expect museum.light(object) == "4000.00 past, 320.00 booked, 85680.00 left"
  })
}

test "a custodian's reading is held only while light is booked, even if it adds nothing" {
  with_server(() => {
    museum = while_b_waits()
    sam = museum.keeper()
    force_budget(object, 3999)
    expect_saved(report(sam, five_days_at(1)), held: true)

    museum.cancel(showing_a)
    expect_saved(report(sam, too_bright), held: false)
    expect museum.light(object) == "9200.00 past, 0.00 booked, -5201.00 left"
  })
}

test "the filter on held readings takes true or false, along with the others" {
  with_server(() => {
    museum = while_b_waits()
    expect_saved(report(museum.keeper(), too_bright), held: true)
    expect museum.ids_at("/objects?held_readings=true&accession_number=a") == [object]
    expect museum.ids_at("/objects?held_readings=true&location_id=9").is_empty()
    for value in ["", "=", "=maybe"] {
      expect museum.curator.get("/objects?held_readings{value}").text_at("field") == "held_readings"
    }

    expect_invalid(museum.curator.get("/objects?held_readings=%ff&location_id=x"), "location_id")
  })
}

// Every run tries another order of the two transactions.
test "a reading that's held as new light is asked for either follows that, or stops it" {
  is_approval = each(true, false)
  with_server(() => {
    museum = while_b_waits()
    sam = museum.keeper()
    if not is_approval {
      expect museum.approve(showing_b).status() == 200
      museum.cancel(showing_b)
    }

    ((reading, light_when_held), reply) = simulate(only: [], () => {
      tasks.all(
        () => (report(sam, too_bright), museum.light(object)),
        () => if is_approval { museum.approve(showing_b) } else { museum.reinstate(showing_b) },
      )
    })

    expect_saved(reading, held: true)
    expect museum.light(object) == light_when_held
    if reply.status() == 200 {
      expect light_when_held == "2400.00 past, 5600.00 booked, 2000.00 left"
    } else {
      expect_refusal(reply, "reading_held")
      expect light_when_held == "2400.00 past, 1600.00 booked, 6000.00 left"
    }
  })
}

// At 120 lux it fits until B is approved, and then B doesn't fit beside it.
test "a custodian's reading that an approval overtakes is held, and not lost" {
  with_server(() => {
    museum = while_b_waits()
    sam = museum.keeper()
    (reading, approval) = simulate(only: [], () => {
      tasks.all(() => report(sam, five_days_at(120)), () => museum.approve(showing_b))
    })

    expect_saved(reading, held: approval.status() == 200)
    if approval.status() != 200 { expect_refusal(approval, "over_budget") }
  })
}
