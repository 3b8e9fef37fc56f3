import tasks
import server/access_test { Customer }
import server/request_search
import server/scenarios { anonymous, wait }
import ./all_routes { Route, all_routes }
import ./scenes { Museum, Terms, add_place, admin, hire, send_reading, send_to, with_server }

with scenarios

test "each route is for just its own roles, and none is for a stranger" {
  with_server(() => {
    var callers = Role.all.map(role => (role.name, hire(role.name, role).client))
    callers.push(("admin", admin()))
    for route in all_routes {
      Route { method, path, allowed } = route
      expect anonymous().call(method, path, "").status() == 401
      for (name, client) in callers {
        for (query, body) in [("", ""), ("?colour=red", `{"colour":"red"}`)] {
          status = client.call(method, "{path}{query}", body).status()
          expect (status == 403) == not allowed.contains(name)
        }
      }
    }
  })
}

test "no route takes a write from a token that ended while the request was arriving" {
  ending = each("DELETE", "POST")  // The token is revoked, or replaced.
  with_server(() => {
    for route in all_routes {
      Route { method, path, allowed } = route
      for role in Role.all.filter(role => method != "GET" and allowed.contains(role.name)) {
        person = hire(role.name, role)
        (reply, _) = tasks.all(
          () => person.client.with_slow_body(2s).call(method, path, "\{  }"),
          () => {
            wait(1s)
            admin().call(ending, "/accounts/{person.id}/token", "")
          },
        )

        expect reply.status() == 401
      }
    }
  })
}

// Leaves a request, a showing and a handover in each of the states that they can wait in, and two
// readings.
fn set_up_museum(name: Str) -> Customer {
  registrar = hire("{name}'s registrar", :registrar).client
  curator = hire("{name}'s curator", :curator).client
  museum = Museum { store: add_place(registrar, "{name}'s store"), registrar, curator }
  gallery = add_place(museum.registrar, "{name}'s gallery")
  (sam, gus) =
    (museum.add_keeper("sam", [museum.store, gallery]), museum.add_keeper("gus", [gallery]))
  (object, exhibition) = (museum.add_object(name, 3000), museum.add_exhibition(name))

  showing = museum.book(object, exhibition, Terms { from: 1, to: 4 })
  _ = museum.request(object, exhibition, Terms { from: 8, to: 9 })
  museum.close(showing, 3)
  _ = museum.request_change(showing, `{"lux":60}`)
  _ = sam.sign(send_to(sam.client, object, gallery).int_at("id"), "release")
  _ = send_to(sam.client, museum.add_object("{name} 2", 0), gallery)
  for lux in [10, 20] {
    _ = send_reading(sam.client, object, Terms { from: -1, to: 0, lux })
  }

  Customer { people: [museum.registrar, museum.curator, sam.client, gus.client, admin()] }
}

// Each search takes seconds, so only a few of the seeds are tried.
type Seed = u8 where it < 12

test "no sequence of requests gets a 500" (seed: Seed) {
  set_time_limit(5m)
  request_search.run(with_server, seed, set_up_museum, requests: 150)
}
