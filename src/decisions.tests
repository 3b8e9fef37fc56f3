import tasks
import server/scenarios { day, move_clock }
import ./scenes { Terms, admin, expect_refusal, hire, open_museum, with_server }

with scenarios

test "an approval counts prior exposure, past showings and future ones" {
  with_server(() => {
    museum = open_museum()
    (object, exhibition) =
      (museum.add_object("A", 5000, prior: 1000), museum.add_exhibition("Silk"))
    _ = museum.book(object, exhibition, Terms { from: 1, to: 3 })
    _ = museum.book(object, exhibition, Terms { from: 20, to: 23 })
    move_clock(day * 5)
    expect museum.light(object) == "2200.00 past, 1600.00 booked, 1200.00 left"

    too_long = museum.request(object, exhibition, Terms { from: 10, to: 13 }).int_at("id")
    refused = museum.approve(too_long)
    expect_refusal(refused, "over_budget")
    expect refused.contains("400.00 lux-hours over")
    expect museum.curator.get("/requests/{too_long}").text_at("status") == "waiting"

    _ = museum.book(object, exhibition, Terms { from: 10, to: 12 })
    expect museum.light(object) == "2200.00 past, 2800.00 booked, 0.00 left"
  })
}

test "only a registrar approves, and only once" {
  with_server(() => {
    museum = open_museum()
    (object, exhibition) = (museum.add_object("A", 5000), museum.add_exhibition("Silk"))
    id = museum.request(object, exhibition, Terms { from: 2, to: 2 }).int_at("id")
    for client in [museum.curator, hire("cal", :custodian).client, admin()] {
      expect client.post("/requests/{id}/approve", "").status() == 403
    }

    expect museum.approve(id).int_at("settled_by") == 1
    expect_refusal(museum.approve(id), "already_settled")
    expect museum.approve(99).status() == 404
    expect museum.light(object) == "0.00 past, 400.00 booked, 4600.00 left"
  })
}

test "a request isn't approved if its days are taken, or its first has passed" {
  with_server(() => {
    museum = open_museum()
    (object, exhibition) = (museum.add_object("A", 50_000), museum.add_exhibition("Silk"))
    _ = museum.book(object, exhibition, Terms { from: 10, to: 12 })
    overlapping = museum.request(object, exhibition, Terms { from: 12, to: 14 }).int_at("id")
    late = museum.request(object, exhibition, Terms { from: 1, to: 5 }).int_at("id")
    move_clock(day)
    expect_refusal(museum.approve(overlapping), "clash")
    expect_refusal(museum.approve(late), "day_has_passed")
  })
}

test "a request that's declined or withdrawn uses no light, and can't then be approved" {
  with_server(() => {
    museum = open_museum()
    (object, exhibition) = (museum.add_object("A", 5000), museum.add_exhibition("Silk"))
    ids = [2, 3, 4].map(
      on => museum.request(object, exhibition, Terms { from: on, to: on }).int_at("id")
    )
    expect museum.curator.post("/requests/{ids[0]}/decline", "").status() == 403
    for other in [hire("carl", :curator), hire("cal", :custodian)] {
      expect other.client.post("/requests/{ids[0]}/withdraw", "").status() == 403
    }

    expect museum.registrar.post("/requests/{ids[0]}/decline", "").text_at("status") == "declined"
    expect museum.curator.post("/requests/{ids[1]}/withdraw", "").text_at("status") == "withdrawn"
    expect museum.registrar.post("/requests/{ids[2]}/withdraw", "").text_at("status") == "withdrawn"
    for id in ids { expect_refusal(museum.approve(id), "already_settled") }
    expect museum.light(object) == "0.00 past, 0.00 booked, 5000.00 left"
  })
}

test "when a request is approved and withdrawn at once, its light follows whichever won" {
  with_server(() => {
    museum = open_museum()
    (object, exhibition) = (museum.add_object("A", 400), museum.add_exhibition("Silk"))
    id = museum.request(object, exhibition, Terms { from: 2, to: 2 }).int_at("id")

    (approval, withdrawal) = simulate(only: [], () => {
      tasks.all(() => museum.approve(id), () => museum.curator.post("/requests/{id}/withdraw", ""))
    })

    if approval.status() == 200 {
      expect_refusal(withdrawal, "already_settled")
      expect museum.light(object) == "0.00 past, 400.00 booked, 0.00 left"
    } else {
      expect withdrawal.status() == 200
      expect museum.light(object) == "0.00 past, 0.00 booked, 400.00 left"
    }
  })
}

// Each request fits alone. Every run tries another order of the two transactions.
test "when two registrars approve at once, only what fits is approved" {
  with_server(() => {
    museum = open_museum()
    registrars = [museum.registrar, hire("rob", :registrar).client]
    (object, exhibition) = (museum.add_object("A", 1000), museum.add_exhibition("Silk"))
    ids = [2, 10].map(
      from => museum.request(object, exhibition, Terms { from, to: from + 1 }).int_at("id")
    )

    replies = simulate(only: [], () => {
      tasks.map_index(2, i => registrars[i].post("/requests/{ids[i]}/approve", ""))
    })

    expect replies.count(reply => reply.status() == 200) == 1
    for reply in replies {
      if reply.status() != 200 { expect_refusal(reply, "over_budget") }
    }

    expect museum.light(object) == "0.00 past, 800.00 booked, 200.00 left"
  })
}

test "whatever fails, an approval that's retried is counted once" {
  set_time_limit(5m)
  with_server(() => {
    museum = open_museum()
    (object, exhibition) = (museum.add_object("A", 1000), museum.add_exhibition("Silk"))
    id = museum.request(object, exhibition, Terms { from: 20, to: 20 }).int_at("id")
    registrar = museum.registrar.with_header("idempotency-key", "once")

    _ = simulate(() => registrar.post("/requests/{id}/approve", ""))
    expect registrar.post("/requests/{id}/approve", "").text_at("status") == "approved"
    expect museum.light(object) == "0.00 past, 400.00 booked, 600.00 left"
  })
}
