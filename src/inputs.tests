// Input that a route doesn't take, or can't use, is refused by its name.
import server/scenarios { Reply }
import ./day_six { exhibition, object, showing_a, showing_b, while_b_waits }
import ./scenes { Museum, Terms, expect_invalid, send_reading, with_server }

with scenarios

fn Museum.state(self) -> List<Text> {
  ["/requests", "/objects/{object}/light"].map(path => copy @curator.get(path).body)
}

test "a field or a query name that a route doesn't take is refused, and changes nothing" {
  with_server(() => {
    museum = while_b_waits()
    (rita, before) = (museum.registrar, museum.state())
    last_day = `{"last_day":"2027-03-08"}`

    expect_invalid(rita.post("/requests/{showing_b}/approve", `{"lux": 10}`), "lux")
    expect_invalid(rita.post("/requests/{showing_b}/decline", `{"reason":"Frail"}`), "reason")
    expect_invalid(rita.post("/showings/{showing_a}/cancel", last_day), "last_day")
    expect_invalid(rita.post("/showings/{showing_a}/cancel?last_day=2027-03-08", ""), "last_day")
    expect_invalid(rita.post("/showings/{showing_a}/reinstate", last_day), "last_day")
    forecast = "/exhibitions/{exhibition}/over-budget"
    expect_invalid(rita.get("{forecast}?count_waiting_elswhere=true"), "count_waiting_elswhere")
    expect_invalid(rita.get("/requests?objectid=1"), "objectid")
    expect rita.post("/requests/{showing_b}/withdraw", "please").status() == 400
    expect museum.state() == before

    expect rita.post("/requests/{showing_b}/approve", `{}`).status() == 200
    next = rita.get("/requests?limit=1").text_at("next")
    expect museum.ids_at("/requests?after={next}&limit=1") == [showing_b]
  })
}

test "a NUL is refused by its field's name" {
  with_server(() => {
    museum = while_b_waits()
    expect_invalid(museum.curator.post("/exhibitions", `{"title":"Silk\u0000"}`), "title")
    noted = send_reading(museum.registrar, object, Terms { from: 1, to: 5 }, `, "note":"\u0000"`)
    expect_invalid(noted, "note")
    body = `{"accession_number":"B\u0000","title":"Robe","location_id":1,"budget_lux_hours":1}`
    expect_invalid(museum.registrar.post("/objects", body), "accession_number")
    expect_invalid(museum.curator.get("/objects?accession_number=A%00"), "accession_number")
  })
}

test "a refusal has its field's name just once" {
  with_server(() => {
    museum = while_b_waits()
    expect_invalid(museum.request(object, exhibition, Terms { from: 5, to: 9 }), "starts_on")
    expect_invalid(museum.request(99, exhibition, Terms { from: 40, to: 41 }), "object_id")
    expect_invalid(send_reading(museum.registrar, object, Terms { from: 1, to: 6 }), "ends_on")
    id = send_reading(museum.registrar, object, Terms { from: 1, to: 5 }).int_at("id")
    for body in ["", `{}`] {
      expect_invalid(museum.registrar.post("/readings/{id}/void", body), "reason")
    }
  })
}
