import server/scenarios
import ./scenes { expect_refusal, open_museum, with_server }

with scenarios

test "a registrar records an object once, at a location that exists" {
  with_server(() => {
    museum = open_museum()
    body = `{"accession_number":"1921.4","title":"Silk","location_id":1,"budget_lux_hours":900.5}`
    expect museum.curator.post("/objects", body).status() == 403
    expect museum.registrar.post("/objects", body.replace(":1,", ":9,")).text_at("field")
      == "location_id"
    for bad in ["-1", "0.001", "1000000000001"] {
      expect museum.registrar.post("/objects", body.replace("900.5", bad)).status() == 400
    }

    id = museum.registrar.post("/objects", body).int_at("id")
    expect_refusal(museum.registrar.post("/objects", body), "number_taken")
    expect museum.curator.get("/objects/{id}").json_at("budget_lux_hours") == "900.50"
    expect museum.curator.get("/objects/99").status() == 404
  })
}

test "objects are found by their location or their number" {
  with_server(() => {
    museum = open_museum()
    _ = museum.add_object("A", budget: 1)
    id = museum.add_object("B", budget: 1)
    expect museum.curator.get("/objects?location_id={museum.store}").int_at("items.size") == 2
    expect museum.curator.get("/objects?location_id=99").int_at("items.size") == 0
    expect museum.curator.get("/objects?accession_number=B").int_at("items.0.id") == id
  })
}

test "a number is taken however it's cased or spaced" {
  with_server(() => {
    museum = open_museum()
    for number in ["1921.4a", "1921.4b", "192.14a", "1921.04a", "Ä 12"] {
      expect museum.register(number).status() == 201
    }

    for number in ["1921.4A", "1921.4 a", "1921.4a ", "1921.4a\t", "1921.4a\u{a0}", "ä12"] {
      expect_refusal(museum.register(number), "number_taken")
    }
  })
}
