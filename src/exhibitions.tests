import server/scenarios
import ./scenes { open_museum, with_server }

with scenarios

test "a curator adds an exhibition, which all the staff can see" {
  with_server(() => {
    museum = open_museum()
    expect museum.registrar.post("/exhibitions", `{"title":"Silk"}`).status() == 403
    id = museum.add_exhibition("Silk")
    expect museum.registrar.get("/exhibitions/{id}").body
      == `{"id":1,"title":"Silk","curator_id":2}`
    expect museum.registrar.get("/exhibitions").int_at("items.size") == 1
    expect museum.registrar.get("/exhibitions/99").status() == 404
  })
}
