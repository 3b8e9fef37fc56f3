import json
import server/scenarios { day, move_clock }
import ./day_six { showing_a, showing_b, while_b_waits }
import ./scenes {
  Museum, Terms, expect_refusal, is_accepted, open_museum, with_server, with_server_in,
}

with scenarios

test "a curator's request waits, with the terms that they gave" {
  with_server(() => {
    museum = open_museum()
    (object, exhibition) = (museum.add_object("A", budget: 1), museum.add_exhibition("Silk"))
    id = museum.request(object, exhibition, Terms { from: 1, to: 3, hours: "7.5" }).int_at("id")

    shown = museum.registrar.get("/requests/{id}")
    expect shown.text_at("status") == "waiting" and shown.text_at("ends_on") == "2027-03-03"
    expect shown.json_at("hours_per_day") == "7.50"
    expect museum.registrar.get("/requests?object_id={object}&status=waiting").int_at("items.size")
      == 1
    for other in ["object_id=9", "exhibition_id=9", "status=approved"] {
      expect museum.registrar.get("/requests?{other}").int_at("items.size") == 0
    }
  })
}

test "a request that makes no sense is refused, and names the field at fault" {
  with_server(() => {
    museum = open_museum()
    (object, exhibition) = (museum.add_object("A", budget: 1), museum.add_exhibition("Silk"))
    fine = Terms { from: 2, to: 3 }
    cases = [
      ("starts_on", museum.request(object, exhibition, Terms { from: 0, to: 3 })),
      ("ends_on", museum.request(object, exhibition, Terms { from: 3, to: 2 })),
      ("lux", museum.request(object, exhibition, Terms { from: 2, to: 3, lux: 0 })),
      ("lux", museum.request(object, exhibition, Terms { from: 2, to: 3, lux: -50 })),
      ("hours_per_day", museum.request(object, exhibition, Terms { from: 2, to: 3, hours: "0" })),
      (
        "hours_per_day",
        museum.request(object, exhibition, Terms { from: 2, to: 3, hours: "24.01" }),
      ),
      ("object_id", museum.request(99, exhibition, fine)),
      ("exhibition_id", museum.request(object, 99, fine)),
    ]
    for (field, reply) in cases {
      expect reply.status() == 400 and reply.text_at("field") == field
    }
  })
}

test "today is the day in the museum's own time zone" {
  // In Hawaii it's still the last day of February.
  with_server_in("Pacific/Honolulu", () => {
    museum = open_museum()
    (object, exhibition) = (museum.add_object("A", budget: 1), museum.add_exhibition("Silk"))
    expect museum.request(object, exhibition, Terms { from: 0, to: 3 }).status() == 201
    expect museum.request(object, exhibition, Terms { from: -1, to: 3 }).status() == 400
  })
}

// Those of a request's fields on its showing that it has. The list has to show it in the same way.
fn Museum.showing_of(self, request: Int) -> List<Text> {
  shown = @curator.get("/requests/{request}")
  expect @curator.get("/requests").json_at("items.{request - 1}") == shown.body
  fields = json.parse(shown.body)
  ["showing_stage", "showing_last_day"].filter_map(name => fields.at(name).opt_text())
}

test "an approved request says how its showing now stands, and keeps its own status and dates" {
  with_server(() => {
    museum = while_b_waits()
    expect museum.showing_of(showing_b).is_empty()
    approved = museum.approve(showing_b)
    expect approved.body == museum.curator.get("/requests/{showing_b}").body
    expect museum.showing_of(showing_b) == ["upcoming", "2027-03-30"]

    museum.cancel(showing_b)
    expect museum.curator.get("/requests?status=approved").json_at("items.1")
      == approved.body.replace(`"upcoming","showing_last_day":"2027-03-30"`, `"cancelled"`)
    expect museum.showing_of(showing_b) == ["cancelled"]

    expect museum.reinstate(showing_b).status() == 200
    expect museum.showing_of(showing_b) == ["upcoming", "2027-03-30"]
  })
}

test "an approved change says how its showing now stands, and no other change does" {
  with_server(() => {
    museum = while_b_waits()
    for verb in ["decline", "withdraw"] {
      asked = museum.request_change(showing_a, `{"lux":40}`)
      dropped = museum.registrar.post("/requests/{asked.int_at("id")}/{verb}", "")
      expect not asked.contains("showing_") and not dropped.contains("showing_")
      expect museum.showing_of(dropped.int_at("id")).is_empty()
    }

    change = museum.request_change(showing_a, `{"lux":40}`).int_at("id")
    expect museum.approve(change).text_at("showing_last_day") == "2027-03-10"
    museum.close(showing_a, 8)
    for stage in ["on_show", "over"] {
      for id in [showing_a, change] { expect museum.showing_of(id) == [stage, "2027-03-08"] }
      move_clock(day * 3)
    }
  })
}

test "an object with 1,000 requests waiting takes no change until one of them is settled" {
  with_server(() => {
    museum = while_b_waits()
    expect is_accepted("""
      insert into request
        (object_id, exhibition_id, curator_id, starts_on, ends_on, lux, hours_per_day)
      select object_id, exhibition_id, curator_id, starts_on, ends_on, lux, hours_per_day
      from request, generate_series(1, 999) where id = {showing_b}
      """)

    expect_refusal(museum.request_change(showing_a, `{"lux":10}`), "too_many_requests")
    expect museum.registrar.post("/requests/{showing_b}/decline", "").status() == 200
    expect museum.request_change(showing_a, `{"lux":10}`).status() == 201
  })
}
