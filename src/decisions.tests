import server/scenarios { day, move_clock }
import ./scenes { Terms, admin, expect_refusal, hire, open_museum, with_server }

with scenarios

test "an approval counts prior exposure, past showings and future ones" {
  with_server(() => {
    museum = open_museum()
    (object, exhibition) =
      (museum.add_object("A", 5000, prior: 1000), museum.add_exhibition("Silk"))
    _ = museum.book(object, exhibition, Terms { from: 1, to: 3 })
    _ = museum.book(object, exhibition, Terms { from: 20, to: 23 })
    move_clock(day * 5)
    expect museum.light(object) == "2200.00 past, 1600.00 booked, 1200.00 left"

    too_long = museum.request(object, exhibition, Terms { from: 10, to: 13 }).int_at("id")
    refused = museum.approve(too_long)
    expect_refusal(refused, "over_budget")
    expect refused.contains("400.00 lux-hours over")
    expect museum.curator.get("/requests/{too_long}").text_at("status") == "waiting"

    _ = museum.book(object, exhibition, Terms { from: 10, to: 12 })
    expect museum.light(object) == "2200.00 past, 2800.00 booked, 0.00 left"
  })
}

test "only a registrar approves, and only once" {
  with_server(() => {
    museum = open_museum()
    (object, exhibition) = (museum.add_object("A", 5000), museum.add_exhibition("Silk"))
    id = museum.request(object, exhibition, Terms { from: 2, to: 2 }).int_at("id")
    for client in [museum.curator, hire("cal", :custodian).client, admin()] {
      expect client.post("/requests/{id}/approve", "").status() == 403
    }

    expect museum.approve(id).int_at("settled_by") == 1
    expect_refusal(museum.approve(id), "already_settled")
    expect museum.approve(99).status() == 404
    expect museum.light(object) == "0.00 past, 400.00 booked, 4600.00 left"
  })
}

test "a request isn't approved if its days are taken, or its first has passed" {
  with_server(() => {
    museum = open_museum()
    (object, exhibition) = (museum.add_object("A", 50_000), museum.add_exhibition("Silk"))
    _ = museum.book(object, exhibition, Terms { from: 10, to: 12 })
    overlapping = museum.request(object, exhibition, Terms { from: 12, to: 14 }).int_at("id")
    late = museum.request(object, exhibition, Terms { from: 1, to: 5 }).int_at("id")
    move_clock(day)
    expect_refusal(museum.approve(overlapping), "clash")
    expect_refusal(museum.approve(late), "day_has_passed")
  })
}
