// What a write gets when it's repeated under its idempotency key.
import server/scenarios
import ./day_six { object, showing_b, while_b_waits }
import ./scenes { admin, expect_refusal, hire, with_server, with_token }

with scenarios

test "a repeated approval gets its first reply, and doesn't bring back a cancelled showing" {
  with_server(() => {
    museum = while_b_waits()
    keyed = museum.via(museum.registrar.with_header("idempotency-key", "once"))
    first = keyed.approve(showing_b)
    museum.cancel(showing_b)

    again = keyed.approve(showing_b)
    expect again.body == first.body and again.text_at("showing_stage") == "upcoming"
    expect museum.curator.get("/requests/{showing_b}").text_at("showing_stage") == "cancelled"
    expect museum.light(object) == "2400.00 past, 1600.00 booked, 6000.00 left"
    expect_refusal(keyed.reinstate(showing_b), "key_reused")
  })
}

test "an approval that was refused is tried again under the same key" {
  with_server(() => {
    museum = while_b_waits()
    keyed = museum.via(museum.registrar.with_header("idempotency-key", "once"))
    path = "/objects/{object}/light"
    expect museum.registrar.patch(path, `{"budget_lux_hours":7999}`).status() == 200
    expect_refusal(keyed.approve(showing_b), "over_budget")

    expect museum.registrar.patch(path, `{"budget_lux_hours":8000}`).status() == 200
    expect keyed.approve(showing_b).status() == 200
    expect museum.light(object) == "2400.00 past, 5600.00 booked, 0.00 left"
  })
}

test "a token that's asked for twice under one key is replaced" {
  with_server(() => {
    (ann, keyed) = (hire("ann", :curator), admin().with_header("idempotency-key", "once"))
    first = keyed.post("/accounts/{ann.id}/token", "").text_at("token")
    second = keyed.post("/accounts/{ann.id}/token", "").text_at("token")
    expect with_token("ann", first).get("/accounts").status() == 401
    expect with_token("ann", second).get("/accounts").status() == 200
  })
}
