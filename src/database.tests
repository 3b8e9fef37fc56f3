// These write straight to the database, as a route with a bug or another program would.
import server/scenarios
import ./scenes { Terms, add_place, is_accepted, open_museum, send_to, with_server }

with scenarios

test "the database refuses light over the budget, or on a day that's taken" {
  with_server(() => {
    museum = open_museum()
    (object, exhibition) = (museum.add_object("A", 1000, prior: 100), museum.add_exhibition("Silk"))
    _ = museum.book(object, exhibition, Terms { from: 2, to: 3 })

    expect not is_accepted("insert into period values (1, 1, '2027-03-04', '2027-03-04', 101, 1)")
    expect not is_accepted("insert into period values (1, 1, '2027-03-03', '2027-03-03', 100, 1)")
    expect not is_accepted("update period set lux = 500")
    expect is_accepted("insert into period values (1, 1, '2027-03-04', '2027-03-04', 100, 1)")
  })
}

test "the database refuses a move that two different people haven't signed for" {
  with_server(() => {
    museum = open_museum()
    (object, gallery) = (museum.add_object("A", 1), add_place(museum.registrar, "Gallery"))
    (sam, gus) = (museum.add_keeper("sam", [museum.store]), museum.add_keeper("gus", [gallery]))
    there = send_to(museum.registrar, object, gallery).int_at("id")
    expect sam.sign(there, "release").status() == 200
    expect not is_accepted("update object set location_id = {gallery}")
    expect not is_accepted("update handover set status = 'completed'")
    expect not is_accepted("update handover set status = 'completed', received_by = released_by")

    // Once it has been there and back, the first handover can't be used again.
    expect gus.sign(there, "receive").status() == 200
    back = send_to(museum.registrar, object, museum.store).int_at("id")
    expect gus.sign(back, "release").status() == 200 and sam.sign(back, "receive").status() == 200
    expect not is_accepted("update object set location_id = {gallery}")
    expect not is_accepted("update handover set status = 'open', received_by = null")
    expect is_accepted("update object set title = 'Renamed'")
  })
}
