// Handovers, which are the only way that an object's recorded location changes.
import error
import format { Flat }
import json { Json }
import sql { Row }
import server/db { Page, Tx }
import server/http { Created, SignedIn }
import server/row
import server/row_ids { Id }
import ./access { Custodian, CustodianOrRegistrar, Handovers, Identity }
import ./fields { Paging }
import ./locations
import ./routes { Router }
import ./signing { Refusal, Sheet, Side, Signer, Status }

pub fn add_routes(edit router: Router) {
  routes.query(edit router, "GET /handovers", list_handovers)
  routes.query(edit router, "GET /handovers/:id", show_handover)
  routes.change(edit router, "POST /handovers", open_handover)
  routes.change(edit router, "POST /handovers/:id/release", release)
  routes.change(edit router, "POST /handovers/:id/receive", receive)
  routes.change(edit router, "POST /handovers/:id/cancel", cancel)
}

data Handover is Json, Row {
  id: Id<Handovers>,
  object_id: Int,
  opened_by: Int,
  sheet: Flat<Sheet>,
  closed_at: Moment?,
}

data Filter is http.Query { object_id: Int? = none, status: Status? = none }

fn list_handovers(
  _: SignedIn<Identity>,
  edit tx: Tx,
  filter: Filter,
  paging: Paging,
) -> Page<Handover> {
  var rows = access.handovers()
  if filter.object_id is some(id) { rows = rows.where("object_id = {id}") }
  if filter.status is some(status) { rows = rows.where("status = {status}") }
  fields.page<Handover>(edit tx, rows, paging)
}

fn show_handover(_: SignedIn<Identity>, edit tx: Tx, id: Int) -> Handover { find(edit tx, id) }

fn find(edit tx: Tx, id: Int) -> Handover { error.found(tx.find<Handover>(access.handovers(), id)) }

data NewHandover is Json { object_id: Int, to_location_id: Int }

// An object has one open handover at most, so it's still where that starts from when it's signed.
fn open_handover(caller: CustodianOrRegistrar, edit tx: Tx, new: NewHandover) -> Created<Handover> {
  from = tx.one<Int>("select location_id from {access.objects()} where id = {new.object_id}")
    else fail fields.unknown("object_id")
  if not locations.exists(edit tx, new.to_location_id) { fail fields.unknown("to_location_id") }
  caller.check_may_arrange(from, new.to_location_id)
  if from == new.to_location_id {
    fail error.conflict("the object is already there", code: "already_there")
  }

  pending = tx.one<Int>(
    "select id from {access.handovers()} where object_id = {new.object_id} and status = 'open'"
  )
  if pending is some(id) {
    fail error.conflict("handover {id} of that object is still open", code: "handover_open")
  }

  Created(row.required(tx.execute_one<Handover>("""
    insert into {access.handovers_to_save()}
      (object_id, from_location_id, to_location_id, opened_by)
    values ({new.object_id}, {from}, {new.to_location_id}, {caller.id}) returning *
    """)))
}

fn release(custodian: Custodian, edit tx: Tx, id: Int) -> Handover {
  sign(custodian, edit tx, id, :release)
}

fn receive(custodian: Custodian, edit tx: Tx, id: Int) -> Handover {
  sign(custodian, edit tx, id, :receive)
}

fn sign(custodian: Custodian, edit tx: Tx, id: Int, side: Side) -> Handover {
  handover = find(edit tx, id)
  signer = Signer { id: custodian.id, location_ids: custodian.location_ids }
  sheet = handover.sheet.value.signed(side, signer) catch refusal { fail explain(refusal) }
  if sheet.status == :completed { move_object(edit tx, handover.object_id, sheet) }
  save(edit tx, id, sheet)
}

// No other statement changes an object's location.
fn move_object(edit tx: Tx, object_id: Int, sheet: Sheet) {
  proved require sheet.is_signed_by_two()

  tx.must_change("""
    update {access.objects_to_save()}
    set location_id = {sheet.to_location_id} where id = {object_id}
    """)
}

fn explain(refusal: Refusal) -> error.Error {
  match refusal {
    :not_their_location => error.forbidden("you don't look after that location")
    :not_open => error.conflict("the handover isn't open", code: "not_open")
    :already_signed => error.conflict("that side has already signed", code: "already_signed")
    :same_person => error.conflict("someone else has to sign for this side", code: "same_person")
  }
}

fn cancel(caller: CustodianOrRegistrar, edit tx: Tx, id: Int) -> Handover {
  sheet = find(edit tx, id).sheet.value
  caller.check_may_arrange(sheet.from_location_id, sheet.to_location_id)
  if sheet.status != :open { fail explain(:not_open) }

  save(edit tx, id, Sheet { ..sheet, status: :cancelled })
}

fn save(edit tx: Tx, id: Int, sheet: Sheet) -> Handover {
  row.required(tx.execute_one<Handover>("""
    update {access.handovers_to_save()}
    set status = {sheet.status},
      released_by = {sheet.released_by}, received_by = {sheet.received_by},
      closed_at = case when {sheet.status != :open} then now() end
    where id = {id} returning *
    """))
}
