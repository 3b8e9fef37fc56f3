// Input that a route doesn't take, or can't use, is refused by its name.
import json
import server/scenarios { TestClient }
import ./access { Role }
import ./all_routes { Route, all_routes }
import ./day_six { exhibition, five_days_at, object, report, showing_a, showing_b, while_b_waits }
import ./scenes {
  Museum, Terms, add_place, admin, expect_invalid, hire, is_accepted, send_to, with_server,
}

with scenarios

fn Museum.state(self) -> List<Text> {
  ["/requests", "/objects/{object}/light"].map(path => copy @curator.get(path).body)
}

test "a field or a query name that a route doesn't take is refused, and changes nothing" {
  with_server(() => {
    museum = while_b_waits()
    (rita, before) = (museum.registrar, museum.state())
    last_day = `{"last_day":"2027-03-08"}`

    expect_invalid(rita.post("/requests/{showing_b}/approve", `{"lux": 10}`), "lux")
    expect_invalid(rita.post("/requests/{showing_b}/decline", `{"reason":"Frail"}`), "reason")
    expect_invalid(rita.post("/showings/{showing_a}/cancel", last_day), "last_day")
    expect_invalid(rita.post("/showings/{showing_a}/cancel?last_day=2027-03-08", ""), "last_day")
    expect_invalid(rita.post("/showings/{showing_a}/reinstate", last_day), "last_day")
    forecast = "/exhibitions/{exhibition}/over-budget"
    expect_invalid(rita.get("{forecast}?count_waiting_elswhere=true"), "count_waiting_elswhere")
    expect_invalid(rita.get("/requests?objectid=1"), "objectid")
    expect rita.post("/requests/{showing_b}/withdraw", "please").status() == 400
    expect museum.state() == before

    expect rita.post("/requests/{showing_b}/approve", `{}`).status() == 200
    next = rita.get("/requests?limit=1").text_at("next")
    expect museum.ids_at("/requests?after={next}&limit=1") == [showing_b]
  })
}

test "a NUL is refused by its field's name" {
  with_server(() => {
    museum = while_b_waits()
    expect_invalid(museum.curator.post("/exhibitions", `{"title":"Silk\u0000"}`), "title")
    noted = report(museum.registrar, five_days_at(50), `, "note":"\u0000"`)
    expect_invalid(noted, "note")
    body = `{"accession_number":"B\u0000","title":"Robe","location_id":1,"budget_lux_hours":1}`
    expect_invalid(museum.registrar.post("/objects", body), "accession_number")
    expect_invalid(museum.curator.get("/objects?accession_number=A%00"), "accession_number")
  })
}

test "a refusal has its field's name just once" {
  with_server(() => {
    museum = while_b_waits()
    expect_invalid(museum.request(object, exhibition, Terms { from: 5, to: 9 }), "starts_on")
    expect_invalid(museum.request(99, exhibition, Terms { from: 40, to: 41 }), "object_id")
    expect_invalid(report(museum.registrar, Terms { from: 1, to: 6 }), "ends_on")
    id = report(museum.registrar, five_days_at(50)).int_at("id")
    for body in ["", `{}`] {
      expect_invalid(museum.registrar.post("/readings/{id}/void", body), "reason")
    }
  })
}

// Tries each route as someone who may call it.
fn on_every_route(try_it: fn(TestClient, Route)) {
  with_server(() => {
    staff = Role.all.map(role => (role.name, hire(role.name, role).client))

    // An `after` is only judged once its list has been found, so the readings need their object.
    expect is_accepted("insert into location values (99, 'Store')")
    expect is_accepted("insert into object values (99, 'A', 'Robe', 99, 0, 0)")
    for route in all_routes {
      try_it(staff.first_where(((role, _)) => route.allowed.contains(role))?.1 else admin(), route)
    }
  })
}

// Those that some route takes, in its path, its query or its body, and one that none does.
const names: Str = """
  account_id accession_number after budget_lux_hours count_waiting_elsewhere ends_on exhibition_id
  held_readings hours_per_day last_day limit location_id lux name note object_id prior_lux_hours
  reason role shorten starts_on status title to_location_id colour
  """

// No input can hold a NUL, so a route that doesn't refuse one by its name has ignored it.
test "no route passes over any name, in its query or its body" {
  set_time_limit(2m)
  on_every_route((client, route) => {
    for name in names.words() {
      expect_invalid(client.call(route.method, "{route.path}?{name}=a%00", ""), name)
      body = json.object().put(name, "a\0").finish()
      expect_invalid(client.call(route.method, route.path, body), name)
    }
  })
}

test "every route refuses a body that isn't a JSON object, and takes none as it does an empty one" {
  on_every_route((client, route) => {
    for body in ["please", " ", "null", "[]", `[{"lux":10}]`, `"lux"`, `{}{"lux":10}`] {
      expect client.call(route.method, route.path, body).status() == 400
    }

    [with_none, with_empty] = ["", `{ }`].map(body => client.call(route.method, route.path, body))
      else panic("two were sent")
    if with_empty.contains(`"field"`) { expect_invalid(with_none, with_empty.text_at("field")) }
    if with_none.status() != 400 { expect with_empty.body == with_none.body }
  })
}

test "an empty filter or a null counts as left out, where it's accepted" {
  with_server(() => {
    museum = while_b_waits()
    expect send_to(museum.registrar, object, add_place(museum.registrar, "Gallery")).status() == 201
    for (path, query) in [
      ("/requests", "status=&object_id=&exhibition_id="),
      ("/objects", "accession_number=&location_id="),
      ("/handovers", "status=&object_id="),
    ] {
      whole = museum.curator.get(path)
      expect whole.int_at("items.size") > 0
      expect museum.curator.get("{path}?{query}").body == whole.body
    }

    expect museum.request_change(showing_a, `{"lux":null}`).status() == 400
    longer = museum.request_change(showing_a, `{"lux":null,"ends_on":"2027-03-12"}`)
    expect longer.status() == 201 and longer.int_at("lux") == 50

    body = `{"budget_lux_hours":null,"prior_lux_hours":100}`
    light = museum.registrar.patch("/objects/{object}/light", body)
    expect light.json_at("budget_lux_hours") == "10000.00"
    expect light.json_at("remaining_lux_hours") == "5900.00"
  })
}

test "an empty value or a null is refused for an input that has a default" {
  with_server(() => {
    rita = while_b_waits().registrar
    expect_invalid(rita.get("/requests?limit="), "limit")
    forecast = rita.get("/exhibitions/{exhibition}/over-budget?count_waiting_elsewhere=")
    expect_invalid(forecast, "count_waiting_elsewhere")
    expect_invalid(report(rita, five_days_at(50), `, "shorten": null`), "shorten")
    body = `{"accession_number":"B","title":"Robe","location_id":1,"budget_lux_hours":1,`
      + `"prior_lux_hours":null}`
    expect_invalid(rita.post("/objects", body), "prior_lux_hours")
  })
}

test "an input that's out of range, given twice or too large is refused" {
  with_server(() => {
    museum = while_b_waits()
    for limit in [0, 101] {
      expect_invalid(museum.curator.get("/requests?limit={limit}"), "limit")
    }

    expect_invalid(museum.curator.get("/requests?object_id=1&object_id=2"), "object_id")
    expect_invalid(museum.request_change(showing_a, `{"lux":10,"lux":20}`), "lux")
    long_title = json.object().put("title", "x".repeat(70_000)).finish()
    expect museum.curator.post("/exhibitions", long_title).status() == 413
  })
}
