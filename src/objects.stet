// The objects in the collection.
import error
import json { Json }
import sql { Row }
import server/db { Page, Tx }
import server/http { Created, SignedIn }
import server/row_ids { Id }
import ./access { Identity, Objects, Registrar }
import ./fields { DatabaseText, Name, Paging }
import ./light { Amount }
import ./locations
import ./routes { Router }

pub fn add_routes(edit router: Router) {
  routes.query(edit router, "GET /objects", list_objects)
  routes.query(edit router, "GET /objects/:id", show_object)
  routes.change(edit router, "POST /objects", add_object)
}

data Object is Json, Row {
  id: Id<Objects>,
  accession_number: Text,
  title: Text,
  location_id: Int,
  budget_lux_hours: Amount,
  prior_lux_hours: Amount,
}

data Filter is http.Query { location_id: Int? = none, accession_number: DatabaseText? = none }

// An empty value is refused, since a bare `?held_readings` would otherwise list every object.
// This can't be part of Filter, whose fields do take an empty value, since the option is the whole
// record's. One record with `??` fields comes close, but changes which of two bad filters is named.
data HeldFilter { held_readings: Bool? = none }
HeldFilter is http.Query { null_is_none = false }

fn list_objects(
  _: SignedIn<Identity>,
  edit tx: Tx,
  filter: Filter,
  held: HeldFilter,
  paging: Paging,
) -> Page<Object> {
  var rows = access.objects()
  if filter.location_id is some(id) { rows = rows.where("location_id = {id}") }
  if filter.accession_number is some(number) {
    rows = rows.where("accession_key(accession_number) = accession_key({number})")
  }

  if held.held_readings is some(is_blocked) {
    readings = access.held_readings()
    rows = rows.where(
      if is_blocked {
        "exists (select 1 from {readings} where reading.object_id = object.id)"
      } else {
        "not exists (select 1 from {readings} where reading.object_id = object.id)"
      }
    )
  }

  fields.page<Object>(edit tx, rows, paging)
}

fn show_object(_: SignedIn<Identity>, edit tx: Tx, id: Int) -> Object {
  error.found(tx.find<Object>(access.objects(), id))
}

data NewObject is Json {
  accession_number: Name,
  title: Name,
  location_id: Int,
  budget_lux_hours: Amount,
  prior_lux_hours: Amount = 0,
}

fn add_object(registrar: Registrar, edit tx: Tx, new: NewObject) -> Created<Object> {
  if not locations.exists(edit tx, new.location_id) { fail fields.unknown("location_id") }
  added = tx.execute_one<Object>("""
    insert into {access.objects_to_add(registrar)}
      (accession_number, title, location_id, budget_lux_hours, prior_lux_hours)
    values ({new.accession_number}, {new.title}, {new.location_id}, {new.budget_lux_hours},
      {new.prior_lux_hours})
    on conflict do nothing returning *
    """)

  Created(added else fail error.conflict("another object has that number", code: "number_taken"))
}

pub fn exists(edit tx: Tx, id: Int) -> Bool {
  tx.one<Int>("select id from {access.objects()} where id = {id}") is not none
}
