import server/scenarios { day, move_clock }
import ./scenes { Terms, is_accepted, open_museum, with_server }

with scenarios

test "an object's whole history counts, however many periods it has" {
  with_server(() => {
    museum = open_museum()
    (object, exhibition) = (museum.add_object("A", 2400), museum.add_exhibition("Silk"))
    id = museum.book(object, exhibition, Terms { from: 1, to: 1 })
    expect is_accepted("""
      insert into period
      select {object}, {id}, date '2027-03-01' + n, date '2027-03-01' + n, 1, 1
      from generate_series(1, 1999) n
      """)

    move_clock(day * 2000)
    expect museum.light(object) == "2399.00 past, 0.00 booked, 1.00 left"
    too_much =
      museum.request(object, exhibition, Terms { from: 2002, to: 2003, lux: 1, hours: "1" })
    expect museum.approve(too_much.int_at("id")).text_at("code") == "over_budget"
    _ = museum.book(object, exhibition, Terms { from: 2002, to: 2002, lux: 1, hours: "1" })
  })
}

test "an approval is undone if what's stored isn't what the ledger decided" {
  with_server(() => {
    museum = open_museum()
    (object, exhibition) = (museum.add_object("A", 1000), museum.add_exhibition("Silk"))
    id = museum.request(object, exhibition, Terms { from: 2, to: 2 }).int_at("id")
    expect is_accepted("""
      create function dim() returns trigger language plpgsql
      as 'begin new.lux = 1; return new; end'
      """)
    expect is_accepted(
      "create trigger dim before insert on period for each row execute function dim()"
    )

    expect museum.approve(id).status() == 500
    expect museum.curator.get("/requests/{id}").text_at("status") == "waiting"
    expect museum.light(object) == "0.00 past, 0.00 booked, 1000.00 left"
  })
}
