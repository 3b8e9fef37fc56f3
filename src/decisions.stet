// What becomes of a request that's waiting.
import error
import server/db { Tx }
import server/row
import ./access { CuratorOrRegistrar, Registrar }
import ./ledger { Ledger }
import ./ledger_store
import ./requests { Request, ShownRequest, Status }
import ./routes { Router }

pub fn add_routes(edit router: Router) {
  routes.change(edit router, "POST /requests/:id/approve", approve)
  routes.change(edit router, "POST /requests/:id/decline", decline)
  routes.change(edit router, "POST /requests/:id/withdraw", withdraw)
}

fn approve(registrar: Registrar, edit tx: Tx, id: Int) -> ShownRequest {
  // The request is never left approved without its light.
  claim if succeeds { Ledger.approve returned _ and ledger_store.save returned _ }

  request = settle(edit tx, id, :approved, registrar.id)
  ledger_store.update(edit tx, request.object_id, ledger => ledger.approve(request.proposal()))
  requests.view(edit tx, request)
}

fn decline(registrar: Registrar, edit tx: Tx, id: Int) -> Request {
  settle(edit tx, id, :declined, registrar.id)
}

fn withdraw(caller: CuratorOrRegistrar, edit tx: Tx, id: Int) -> Request {
  caller.check_may_end(requests.find(edit tx, id).curator_id)
  settle(edit tx, id, :withdrawn, caller.id)
}

// A change was asked of the showing as it was, so it mustn't undo a later closing, cancellation or
// reinstatement, or a reading's shortening.
pub fn withdraw_change(edit tx: Tx, showing_id: Int, by: Int) {
  if requests.waiting_change(edit tx, showing_id) is some(id) {
    _ = settle(edit tx, id, :withdrawn, by)
  }
}

// A request is settled only once.
fn settle(edit tx: Tx, id: Int, status: Status, by: Int) -> Request {
  request = requests.find(edit tx, id)
  if request.status != :waiting {
    fail error.conflict("the request has already been {request.status}", code: "already_settled")
  }

  row.required(tx.execute_one<Request>("""
    update {access.requests_to_settle()}
    set status = {status}, settled_by = {by}, settled_at = now()
    where id = {id} returning *
    """))
}
