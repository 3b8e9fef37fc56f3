import server/scenarios
import ./scenes { add_place, expect_refusal, open_museum, send_to, with_server }

with scenarios

test "a registrar, or a custodian at either end, opens and cancels a handover" {
  with_server(() => {
    museum = open_museum()
    (object, gallery) = (museum.add_object("A", 1), add_place(museum.registrar, "Gallery"))
    (sam, gus) = (museum.add_keeper("sam", [museum.store]), museum.add_keeper("gus", [gallery]))
    outsiders = [museum.curator, museum.add_keeper("otto", []).client]
    for client in outsiders { expect send_to(client, object, gallery).status() == 403 }

    for client in [museum.registrar, sam.client, gus.client] {
      cancel = "/handovers/{send_to(client, object, gallery).int_at("id")}/cancel"
      for outsider in outsiders { expect outsider.post(cancel, "").status() == 403 }
      expect client.post(cancel, "").text_at("status") == "cancelled"
      expect_refusal(client.post(cancel, ""), "not_open")
    }

    expect museum.curator.get("/handovers?object_id={object}").int_at("items.size") == 3
    expect museum.curator.get("/handovers?status=open").int_at("items.size") == 0
  })
}

test "an object has one open handover, which goes from where it is to somewhere else" {
  with_server(() => {
    museum = open_museum()
    (object, gallery) = (museum.add_object("A", 1), add_place(museum.registrar, "Gallery"))
    expect send_to(museum.registrar, 99, gallery).text_at("field") == "object_id"
    expect send_to(museum.registrar, object, 99).text_at("field") == "to_location_id"
    expect_refusal(send_to(museum.registrar, object, museum.store), "already_there")

    id = send_to(museum.registrar, object, gallery).int_at("id")
    expect museum.curator.get("/handovers/{id}").int_at("from_location_id") == museum.store
    expect_refusal(send_to(museum.registrar, object, gallery), "handover_open")
  })
}
