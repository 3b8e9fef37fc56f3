// The exhibitions that objects are requested for. Each request has its own dates.
import error
import json { Json }
import sql { Row }
import server/db { Page, Tx }
import server/http { Created, SignedIn }
import server/row
import server/row_ids { Id }
import ./access { Curator, Exhibitions, Identity }
import ./fields { Name, Paging }
import ./routes { Router }

pub fn add_routes(edit router: Router) {
  routes.query(edit router, "GET /exhibitions", list_exhibitions)
  routes.query(edit router, "GET /exhibitions/:id", show_exhibition)
  routes.change(edit router, "POST /exhibitions", add_exhibition)
}

data Exhibition is Json, Row { id: Id<Exhibitions>, title: Text, curator_id: Int }

fn list_exhibitions(_: SignedIn<Identity>, edit tx: Tx, paging: Paging) -> Page<Exhibition> {
  fields.page<Exhibition>(edit tx, access.exhibitions(), paging)
}

fn show_exhibition(_: SignedIn<Identity>, edit tx: Tx, id: Int) -> Exhibition {
  error.found(tx.find<Exhibition>(access.exhibitions(), id))
}

data NewExhibition is Json { title: Name }

fn add_exhibition(curator: Curator, edit tx: Tx, new: NewExhibition) -> Created<Exhibition> {
  Created(row.required(tx.execute_one<Exhibition>("""
    insert into {access.exhibitions_to_add(curator)} (title, curator_id)
    values ({new.title}, {curator.id}) returning *
    """)))
}

pub fn exists(edit tx: Tx, id: Int) -> Bool {
  tx.one<Int>("select id from {access.exhibitions()} where id = {id}") is not none
}
