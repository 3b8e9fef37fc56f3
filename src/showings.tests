import server/scenarios { day, move_clock }
import ./scenes { Terms, expect_refusal, hire, open_museum, with_server }

with scenarios

test "cancelling a showing before it opens frees all of its light" {
  with_server(() => {
    museum = open_museum()
    (object, exhibition) = (museum.add_object("A", 800), museum.add_exhibition("Silk"))
    id = museum.book(object, exhibition, Terms { from: 2, to: 3 })
    other = museum.request(object, exhibition, Terms { from: 3, to: 4 }).int_at("id")
    expect museum.curator.get("/showings/{id}").text_at("stage") == "upcoming"
    expect museum.curator.get("/showings/{other}").status() == 404
    expect hire("carl", :curator).client.post("/showings/{id}/cancel", "").status() == 403

    expect museum.curator.post("/showings/{id}/cancel", "").text_at("stage") == "cancelled"
    expect_refusal(museum.curator.post("/showings/{id}/cancel", ""), "showing_is_over")
    expect museum.approve(other).status() == 200
  })
}

test "a showing that has opened keeps the days that were lit, however it ends" {
  with_server(() => {
    museum = open_museum()
    (object, exhibition) = (museum.add_object("A", 4000), museum.add_exhibition("Silk"))
    id = museum.book(object, exhibition, Terms { from: 1, to: 10 })
    move_clock(day * 2)
    close = "/showings/{id}/close"
    expect_refusal(museum.curator.post(close, `{"last_day":"2027-03-02"}`), "day_has_passed")
    expect museum.curator.post(close, `{"last_day":"2027-03-11"}`).status() == 400
    expect museum.curator.post(close, `{"last_day":"2027-03-05"}`).json_at("lux_hours") == "2000.00"
    expect museum.light(object) == "1200.00 past, 800.00 booked, 2000.00 left"

    expect museum.registrar.post("/showings/{id}/cancel", "").text_at("stage") == "on_show"
    move_clock(day)
    expect museum.curator.get("/showings/{id}").text_at("stage") == "over"
    expect museum.light(object) == "1200.00 past, 0.00 booked, 2800.00 left"
  })
}
