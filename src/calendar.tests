import server/scenarios { move_clock, start }
import ./scenes { Terms, open_museum, with_server_in }

with scenarios

test "a copy on a machine that's a day behind gives back no light" {
  with_server_in("LINT-14", () => {
    move_clock(2h)  // It's now 2 March in the museum, and still the first in the machine's own UTC.
    museum = open_museum()
    object = museum.add_object("A", 4000)
    id = museum.book(object, museum.add_exhibition("Silk"), Terms { from: 2, to: 11 })

    start(["TZ="])
    expect museum.curator.post("/showings/{id}/cancel", "").status() == 200
    expect museum.light(object) == "400.00 past, 0.00 booked, 3600.00 left"
  })
}
