import server/scenarios { day, move_clock }
import ./scenes { Terms, expect_refusal, open_museum, with_server }

with scenarios

test "an object is listed if its other showings leave too little for what's requested" {
  with_server(() => {
    museum = open_museum()
    (silk, other) = (museum.add_exhibition("Silk"), museum.add_exhibition("Other"))
    (tight, exact) =
      (museum.add_object("A", 1699, prior: 100), museum.add_object("B", 1700, prior: 100))
    for object in [tight, exact] {
      _ = museum.book(object, other, Terms { from: 1, to: 1 })
      _ = museum.book(object, other, Terms { from: 20, to: 20 })
      for on in [10, 12] { _ = museum.request(object, silk, Terms { from: on, to: on }) }
    }

    move_clock(day * 3)
    listed = museum.registrar.get("/exhibitions/{silk}/over-budget")
    expect listed.json_at("items")
      == `[{"object_id":1,"accession_number":"A","title":"Object A",`
        + `"request_ids":[3,4],"budget_lux_hours":1699.00,"committed_lux_hours":900.00,`
        + `"requested_lux_hours":800.00,"excess_lux_hours":1.00}]`
    expect museum.registrar.get("/exhibitions/{other}/over-budget").json_at("items") == "[]"
    expect museum.registrar.get("/exhibitions/99/over-budget").status() == 404
    expect museum.curator.get("/exhibitions/{silk}/over-budget").status() == 403
  })
}

test "requests waiting for other exhibitions count only if the registrar asks" {
  with_server(() => {
    museum = open_museum()
    (silk, other) = (museum.add_exhibition("Silk"), museum.add_exhibition("Other"))
    object = museum.add_object("A", 500)
    _ = museum.request(object, silk, Terms { from: 2, to: 2 })
    elsewhere = museum.request(object, other, Terms { from: 9, to: 9 }).int_at("id")

    path = "/exhibitions/{silk}/over-budget"
    expect museum.registrar.get(path).int_at("items.size") == 0
    expect museum.registrar.get("{path}?count_waiting_elsewhere=true").int_at("items.size") == 1
    expect museum.registrar.post("/requests/{elsewhere}/decline", "").status() == 200
    expect museum.registrar.get("{path}?count_waiting_elsewhere=true").int_at("items.size") == 0
  })
}

test "a waiting change counts for what it adds, and frees nothing until it's approved" {
  with_server(() => {
    museum = open_museum()
    (object, silk) = (museum.add_object("A", 1700), museum.add_exhibition("Silk"))
    longer = museum.book(object, silk, Terms { from: 1, to: 2 })
    dimmer = museum.book(object, silk, Terms { from: 10, to: 11 })
    _ = museum.request_change(longer, `{"ends_on":"2027-03-03"}`)
    dimming = museum.request_change(dimmer, `{"lux":10}`).int_at("id")

    path = "/exhibitions/{silk}/over-budget"
    expect museum.registrar.get(path).json_at("items.0.excess_lux_hours") == "300.00"
    expect museum.approve(dimming).status() == 200
    expect museum.registrar.get(path).int_at("items.size") == 0
  })
}

test "a request that's too late to approve isn't counted on top of the one that replaces it" {
  with_server(() => {
    museum = open_museum()
    (object, silk) = (museum.add_object("A", 4000), museum.add_exhibition("Silk"))
    late = museum.request(object, silk, Terms { from: 1, to: 10 }).int_at("id")
    move_clock(day)
    expect_refusal(museum.approve(late), "day_has_passed")
    again = museum.request(object, silk, Terms { from: 2, to: 10 }).int_at("id")

    expect museum.registrar.get("/exhibitions/{silk}/over-budget").json_at("items") == "[]"
    expect museum.approve(again).status() == 200
  })
}

test "an extension of a showing that's over isn't counted" {
  with_server(() => {
    museum = open_museum()
    (object, silk) = (museum.add_object("A", 800), museum.add_exhibition("Silk"))
    showing = museum.book(object, silk, Terms { from: 1, to: 1 })
    longer = museum.request_change(showing, `{"ends_on":"2027-03-10"}`).int_at("id")
    path = "/exhibitions/{silk}/over-budget"
    expect museum.registrar.get(path).int_at("items.size") == 1

    move_clock(day)
    expect_refusal(museum.approve(longer), "showing_is_over")
    expect museum.registrar.get(path).json_at("items") == "[]"
  })
}
