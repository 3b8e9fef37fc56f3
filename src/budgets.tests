import tasks
import server/scenarios { day, move_clock }
import ./scenes { Terms, expect_refusal, open_museum, with_server }

with scenarios

test "a budget only goes below what's counted once no more light is booked" {
  with_server(() => {
    museum = open_museum()
    (object, exhibition) = (museum.add_object("A", 9000), museum.add_exhibition("Silk"))
    id = museum.book(object, exhibition, Terms { from: 1, to: 10 })
    move_clock(day * 2)
    path = "/objects/{object}/light"
    expect museum.curator.patch(path, `{"budget_lux_hours":99999}`).status() == 403
    expect museum.registrar.patch(path, `{"budget_lux_hours":4000}`).status() == 200
    expect_refusal(museum.registrar.patch(path, `{"budget_lux_hours":3999.99}`), "light_is_booked")
    expect_refusal(museum.registrar.patch(path, `{"prior_lux_hours":0.01}`), "light_is_booked")

    museum.via(museum.registrar).cancel(id)
    expect museum.registrar.patch(path, `{"budget_lux_hours":1000,"prior_lux_hours":50}`).status()
      == 200
    expect museum.light(object) == "1250.00 past, 0.00 booked, -250.00 left"

    dim = museum.request(object, exhibition, Terms { from: 9, to: 9, lux: 1, hours: "0.01" })
    expect_refusal(museum.approve(dim.int_at("id")), "over_budget")
  })
}

test "when a budget is cut during an approval, one of them is refused" {
  with_server(() => {
    museum = open_museum()
    (object, exhibition) = (museum.add_object("A", 400), museum.add_exhibition("Silk"))
    id = museum.request(object, exhibition, Terms { from: 2, to: 2 }).int_at("id")

    (approval, cut) = simulate(
      only: [],
      () => tasks.all(
        () => museum.approve(id).status(),
        () => museum.registrar.patch("/objects/{object}/light", `{"budget_lux_hours":0}`).status(),
      ),
    )
    expect (approval, cut) == (200, 409) or (approval, cut) == (409, 200)
    expect museum.light(object).ends_with(", 0.00 left")
  })
}
