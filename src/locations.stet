// Galleries, stores and workshops, and the custodians who look after them.
import error
import json { Json }
import sql { Row }
import server/db { Page, Tx }
import server/http { Created, SignedIn }
import server/row_ids { Id }
import ./access { Identity, Locations, Registrar, Role }
import ./fields { Name, Paging }
import ./routes { Router }

pub fn add_routes(edit router: Router) {
  routes.query(edit router, "GET /locations", list_locations)
  routes.change(edit router, "POST /locations", add_location)
  routes.change(edit router, "PUT /locations/:id/custodians/:account_id", assign_custodian)
  routes.change(edit router, "DELETE /locations/:id/custodians/:account_id", remove_custodian)
}

data Location is Json, Row { id: Id<Locations>, name: Text, custodian_ids: List<Int> }

fn list_locations(_: SignedIn<Identity>, edit tx: Tx, paging: Paging) -> Page<Location> {
  rows: sql.Rows<Location> = """
    select id, name, array(
      select custodian_id from {access.custody()} where location_id = location.id order by 1
    ) as custodian_ids
    from {access.locations()}
    """
  fields.page<Location>(edit tx, rows, paging)
}

data NewLocation is Json { name: Name }

fn add_location(registrar: Registrar, edit tx: Tx, new: NewLocation) -> Created<Location> {
  id = tx.execute_one<Id<Locations>>("""
    insert into {access.locations_to_manage(registrar)} (name) values ({new.name})
    on conflict (name) do nothing returning id
    """)
    else fail error.conflict("another location has that name", code: "name_taken")

  Created(Location { id, name: new.name, custodian_ids: [] })
}

fn assign_custodian(registrar: Registrar, edit tx: Tx, id: Int, account_id: Int) {
  if not exists(edit tx, id) { fail error.not_found() }
  role = error.found(tx.one<Role>("select role from {access.accounts()} where id = {account_id}"))
  if role != :custodian {
    fail error.conflict("only a custodian can look after a location", code: "not_a_custodian")
  }

  tx.execute("""
    insert into {access.custody_to_manage(registrar)} (location_id, custodian_id)
    values ({id}, {account_id}) on conflict do nothing
    """)
}

fn remove_custodian(registrar: Registrar, edit tx: Tx, id: Int, account_id: Int) {
  tx.must_change("""
    delete from {access.custody_to_manage(registrar)}
    where location_id = {id} and custodian_id = {account_id}
    """)
}

pub fn exists(edit tx: Tx, id: Int) -> Bool {
  tx.one<Int>("select id from {access.locations()} where id = {id}") is not none
}
