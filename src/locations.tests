import server/scenarios
import ./scenes { add_place, admin, expect_refusal, hire, with_server }

with scenarios

test "a registrar adds locations, and says which custodians look after them" {
  with_server(() => {
    (rita, cal) = (hire("rita", :registrar), hire("cal", :custodian))
    store = add_place(rita.client, "Store")
    expect_refusal(rita.client.post("/locations", `{"name":"Store"}`), "name_taken")

    path = "/locations/{store}/custodians"
    expect cal.client.put("{path}/{cal.id}", "").status() == 403
    expect admin().put("{path}/{cal.id}", "").status() == 403
    expect_refusal(rita.client.put("{path}/{rita.id}", ""), "not_a_custodian")
    expect rita.client.put("/locations/99/custodians/{cal.id}", "").status() == 404
    for _ in 0..2 {
      expect rita.client.put("{path}/{cal.id}", "").status() == 204
    }

    expect cal.client.get("/locations").json_at("items.0.custodian_ids") == "[{cal.id}]"

    expect rita.client.delete("{path}/{cal.id}").status() == 204
    expect cal.client.get("/locations").json_at("items.0.custodian_ids") == "[]"
  })
}
