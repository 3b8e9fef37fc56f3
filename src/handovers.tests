import tasks
import server/scenarios
import ./scenes { Museum, Person, add_place, expect_refusal, open_museum, send_to, with_server }

with scenarios

test "a registrar, or a custodian at either end, opens and cancels a handover" {
  with_server(() => {
    museum = open_museum()
    (object, gallery) = (museum.add_object("A", 1), add_place(museum.registrar, "Gallery"))
    (sam, gus) = (museum.add_keeper("sam", [museum.store]), museum.add_keeper("gus", [gallery]))
    outsiders = [museum.curator, museum.add_keeper("otto", []).client]
    for client in outsiders { expect send_to(client, object, gallery).status() == 403 }

    for client in [museum.registrar, sam.client, gus.client] {
      cancel = "/handovers/{send_to(client, object, gallery).int_at("id")}/cancel"
      for outsider in outsiders { expect outsider.post(cancel, "").status() == 403 }
      expect client.post(cancel, "").text_at("status") == "cancelled"
      expect_refusal(client.post(cancel, ""), "not_open")
    }

    expect museum.curator.get("/handovers?object_id={object}").int_at("items.size") == 3
    expect museum.curator.get("/handovers?status=open").int_at("items.size") == 0
  })
}

test "an object has one open handover, which goes from where it is to somewhere else" {
  with_server(() => {
    museum = open_museum()
    (object, gallery) = (museum.add_object("A", 1), add_place(museum.registrar, "Gallery"))
    expect send_to(museum.registrar, 99, gallery).text_at("field") == "object_id"
    expect send_to(museum.registrar, object, 99).text_at("field") == "to_location_id"
    expect_refusal(send_to(museum.registrar, object, museum.store), "already_there")

    id = send_to(museum.registrar, object, gallery).int_at("id")
    expect museum.curator.get("/handovers/{id}").int_at("from_location_id") == museum.store
    expect_refusal(send_to(museum.registrar, object, gallery), "handover_open")
  })
}

test "an object moves only once both custodians have signed" {
  with_server(() => {
    museum = open_museum()
    (object, gallery) = (museum.add_object("A", 1), add_place(museum.registrar, "Gallery"))
    sam = museum.add_keeper("sam", [museum.store, gallery])
    gus = museum.add_keeper("gus", [gallery])
    id = send_to(museum.registrar, object, gallery).int_at("id")

    expect gus.sign(id, "release").status() == 403
    expect museum.registrar.post("/handovers/{id}/release", "").status() == 403
    expect sam.sign(id, "release").text_at("status") == "open"
    expect_refusal(sam.sign(id, "release"), "already_signed")
    expect_refusal(sam.sign(id, "receive"), "same_person")
    expect museum.location_of(object) == museum.store

    expect gus.sign(id, "receive").text_at("status") == "completed"
    expect museum.location_of(object) == gallery
    expect_refusal(gus.client.post("/handovers/{id}/cancel", ""), "not_open")
  })
}

test "a signature isn't carried to another handover, and a former custodian can't give one" {
  with_server(() => {
    museum = open_museum()
    (object, gallery) = (museum.add_object("A", 1), add_place(museum.registrar, "Gallery"))
    (sam, gus) = (museum.add_keeper("sam", [museum.store]), museum.add_keeper("gus", [gallery]))
    first = send_to(sam.client, object, gallery).int_at("id")
    expect sam.sign(first, "release").status() == 200
    expect sam.client.post("/handovers/{first}/cancel", "").status() == 200
    expect_refusal(gus.sign(first, "receive"), "not_open")

    second = send_to(sam.client, object, gallery).int_at("id")
    expect gus.sign(second, "receive").text_at("status") == "open"
    expect museum.registrar.delete("/locations/{museum.store}/custodians/{sam.id}").status() == 204
    expect sam.sign(second, "release").status() == 403
    expect museum.location_of(object) == museum.store
  })
}

test "two people who sign at once move the object, and one who signs both sides at once doesn't" {
  receiver = each(0, 1)
  with_server(() => {
    museum = open_museum()
    (object, gallery) = (museum.add_object("A", 1), add_place(museum.registrar, "Gallery"))
    keepers = ["sam", "gus"].map(name => museum.add_keeper(name, [museum.store, gallery]))
    id = send_to(museum.registrar, object, gallery).int_at("id")

    (released, received) = simulate(
      only: [],
      () => tasks.all(
        () => keepers[0].sign(id, "release").status(),
        () => keepers[receiver].sign(id, "receive").status(),
      ),
    )
    expect min(released, received) == 200
    expect max(released, received) == if receiver == 0 { 409 } else { 200 }
    expect museum.location_of(object) == if receiver == 0 { museum.store } else { gallery }
  })
}

test "when two handovers of one object are opened at once, one is refused" {
  with_server(() => {
    museum = open_museum()
    object = museum.add_object("A", 1)
    places = ["East", "West"].map(name => add_place(museum.registrar, name))
    replies = simulate(only: [], () => {
      tasks.map_index(2, i => send_to(museum.registrar, object, places[i]))
    })

    expect replies.count(reply => reply.status() == 201) == 1
    for reply in replies {
      if reply.status() != 201 { expect_refusal(reply, "handover_open") }
    }
  })
}

// An object in the store, whose handover to the gallery waits only for its receiver.
data Released { museum: Museum, object: Int, gallery: Int, id: Int, receiver: Person }

fn release_an_object() -> Released {
  museum = open_museum()
  (object, gallery) = (museum.add_object("A", 1), add_place(museum.registrar, "Gallery"))
  id = send_to(museum.registrar, object, gallery).int_at("id")
  expect museum.add_keeper("sam", [museum.store]).sign(id, "release").status() == 200
  Released { receiver: museum.add_keeper("gus", [gallery]), museum, object, gallery, id }
}

test "when the last signature meets a cancellation, the object moves only if the signature won" {
  with_server(() => {
    Released { museum, object, gallery, id, receiver } = release_an_object()
    (signature, cancellation) = simulate(only: [], () => {
      tasks.all(
        () => receiver.sign(id, "receive"),
        () => museum.registrar.post("/handovers/{id}/cancel", ""),
      )
    })

    is_signed = signature.status() == 200
    expect_refusal(if is_signed { cancellation } else { signature }, "not_open")
    expect museum.curator.get("/handovers/{id}").text_at("status")
      == if is_signed { "completed" } else { "cancelled" }
    expect museum.location_of(object) == if is_signed { gallery } else { museum.store }
  })
}

test "a custodian who signs as they're taken off the location is either in time or refused" {
  with_server(() => {
    Released { museum, object, gallery, id, receiver } = release_an_object()
    (signature, removal) = simulate(only: [], () => {
      tasks.all(
        () => receiver.sign(id, "receive").status(),
        () => museum.registrar.delete("/locations/{gallery}/custodians/{receiver.id}").status(),
      )
    })

    expect removal == 204
    expect (signature, museum.location_of(object))
      == if signature == 200 { (200, gallery) } else { (403, museum.store) }
  })
}

test "whatever fails, the last signature and the move are saved together or not at all" {
  set_time_limit(5m)
  with_server(() => {
    Released { museum, object, gallery, id, receiver } = release_an_object()
    reply = simulate(() => receiver.sign(id, "receive"))

    is_completed = museum.curator.get("/handovers/{id}").text_at("status") == "completed"
    expect museum.location_of(object) == if is_completed { gallery } else { museum.store }
    expect is_completed or reply.end is not :status(200)
    expect receiver.sign(id, "receive").status() == if is_completed { 409 } else { 200 }
    expect museum.location_of(object) == gallery
  })
}
