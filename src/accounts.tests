import tasks
import server/scenarios { anonymous, wait }
import ./scenes { Person, admin, hire, open_museum, with_server, with_token }

with scenarios

test "the administrator adds an account, and a stranger can't" {
  with_server(() => {
    body = `{"name":"Ann","role":"curator"}`
    expect admin().post("/accounts", body).body == `{"id":1,"name":"Ann","role":"curator"}`
    expect admin().post("/accounts", `{"name":" ","role":"curator"}`).status() == 400
    expect admin().post("/accounts", `{"name":"Ann","role":"admin"}`).status() == 400
    expect anonymous().post("/accounts", body).status() == 401
    expect with_token("eve", "a token that nobody issued").post("/accounts", body).status() == 401
  })
}

test "only the administrator adds accounts and hands out tokens" {
  with_server(() => {
    for role in Role.all {
      Person { id, client } = hire(role.name, role)
      expect client.post("/accounts", `{"name":"Eve","role":"registrar"}`).status() == 403
      expect client.post("/accounts/{id}/token", "").status() == 403
      expect client.delete("/accounts/{id}/token").status() == 403
      expect client.get("/accounts").int_at("items.size") == id
    }
  })
}

test "a token stops working once it's replaced or revoked" {
  with_server(() => {
    ann = hire("ann", :curator)
    renewed = with_token("ann", admin().post("/accounts/{ann.id}/token", "").text_at("token"))
    expect ann.client.get("/accounts").status() == 401
    expect renewed.get("/accounts").json_at("items") == `[{"id":1,"name":"ann","role":"curator"}]`

    expect admin().delete("/accounts/{ann.id}/token").status() == 204
    expect renewed.get("/accounts").status() == 401
    expect admin().post("/accounts/99/token", "").status() == 404
  })
}

test "a token that's revoked while its request is still arriving can't raise a budget" {
  with_server(() => {
    museum = open_museum()
    (object, rob) = (museum.add_object("A", 400), hire("rob", :registrar))
    slow = rob.client.with_slow_body(2s)

    (reply, revoked) = tasks.all(
      () => slow.patch("/objects/{object}/light", `{"budget_lux_hours":999999}`),
      () => {
        wait(1s)
        admin().delete("/accounts/{rob.id}/token")
      },
    )

    expect revoked.status() == 204 and reply.status() == 401
    expect museum.light(object) == "0.00 past, 0.00 booked, 400.00 left"
  })
}

test "once a revocation has been answered, nothing more is saved with that token" {
  with_server(() => {
    museum = open_museum()
    (object, rob) = (museum.add_object("A", 400), hire("rob", :registrar))

    (reply, light_when_revoked) = simulate(only: [], () => {
      tasks.all(
        () => rob.client.patch("/objects/{object}/light", `{"budget_lux_hours":900}`),
        () => {
          expect admin().delete("/accounts/{rob.id}/token").status() == 204
          museum.light(object)
        },
      )
    })

    expect museum.light(object) == light_when_revoked
    expect (reply.status(), light_when_revoked)
      == if reply.status() == 200 {
        (200, "0.00 past, 0.00 booked, 900.00 left")
      } else {
        (401, "0.00 past, 0.00 booked, 400.00 left")
      }
  })
}
