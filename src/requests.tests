import server/scenarios
import ./scenes { Terms, open_museum, with_server, with_server_in }

with scenarios

test "a curator's request waits, with the terms that they gave" {
  with_server(() => {
    museum = open_museum()
    (object, exhibition) = (museum.add_object("A", budget: 1), museum.add_exhibition("Silk"))
    id = museum.request(object, exhibition, Terms { from: 1, to: 3, hours: "7.5" }).int_at("id")

    shown = museum.registrar.get("/requests/{id}")
    expect shown.text_at("status") == "waiting" and shown.text_at("ends_on") == "2027-03-03"
    expect shown.json_at("hours_per_day") == "7.50"
    expect museum.registrar.get("/requests?object_id={object}&status=waiting").int_at("items.size")
      == 1
    for other in ["object_id=9", "exhibition_id=9", "status=approved"] {
      expect museum.registrar.get("/requests?{other}").int_at("items.size") == 0
    }
  })
}

test "a request that makes no sense is refused, and names the field at fault" {
  with_server(() => {
    museum = open_museum()
    (object, exhibition) = (museum.add_object("A", budget: 1), museum.add_exhibition("Silk"))
    fine = Terms { from: 2, to: 3 }
    cases = [
      ("starts_on", museum.request(object, exhibition, Terms { from: 0, to: 3 })),
      ("ends_on", museum.request(object, exhibition, Terms { from: 3, to: 2 })),
      ("lux", museum.request(object, exhibition, Terms { from: 2, to: 3, lux: 0 })),
      ("lux", museum.request(object, exhibition, Terms { from: 2, to: 3, lux: -50 })),
      ("hours_per_day", museum.request(object, exhibition, Terms { from: 2, to: 3, hours: "0" })),
      (
        "hours_per_day",
        museum.request(object, exhibition, Terms { from: 2, to: 3, hours: "24.01" }),
      ),
      ("object_id", museum.request(99, exhibition, fine)),
      ("exhibition_id", museum.request(object, 99, fine)),
    ]
    for (field, reply) in cases {
      expect reply.status() == 400 and reply.text_at("field") == field
    }
  })
}

test "today is the day in the museum's own time zone" {
  // In Hawaii it's still the last day of February.
  with_server_in("Pacific/Honolulu", () => {
    museum = open_museum()
    (object, exhibition) = (museum.add_object("A", budget: 1), museum.add_exhibition("Silk"))
    expect museum.request(object, exhibition, Terms { from: 0, to: 3 }).status() == 201
    expect museum.request(object, exhibition, Terms { from: -1, to: 3 }).status() == 400
  })
}
