// Which of the objects requested for an exhibition would go over budget.
import error
import json { Json }
import sql { Row }
import time { Date }
import server/db { Tx }
import server/http
import ./access { ReadOnlyRegistrar }
import ./calendar
import ./exhibitions
import ./ledger { Ledger, Proposal }
import ./ledger_store
import ./light { Amount, LuxHours }
import ./requests { Request }
import ./routes { Router }

pub fn add_routes(edit router: Router) {
  routes.query(edit router, "GET /exhibitions/:id/over-budget", list_over_budget)
}

// Objects are taken a batch at a time, so that a large exhibition doesn't hold up its core. Each
// may have all the waiting requests that it's allowed.
const max_requests_per_batch = 25_000
const batch_size = max_requests_per_batch / requests.max_waiting_per_object

data Options is http.Query { count_waiting_elsewhere: Bool = false }

data Overrun is Json {
  object_id: Int,
  accession_number: Text,
  title: Text,
  request_ids: List<Int>,  // The waiting requests that were counted.
  budget_lux_hours: Amount,
  committed_lux_hours: LuxHours,  // Prior exposure, extra light and every approved showing.
  requested_lux_hours: LuxHours,
  excess_lux_hours: LuxHours,
}

data Overruns is Json { items: List<Overrun> }
data Label is Row { id: Int, accession_number: Text, title: Text }

fn list_over_budget(_: ReadOnlyRegistrar, edit tx: Tx, id: Int, options: Options) -> Overruns {
  if not exhibitions.exists(edit tx, id) { fail error.not_found() }
  objects = tx.all<Label>("""
    select id, accession_number, title from {access.objects()}
    where id in (
      select object_id from {access.requests()} where exhibition_id = {id} and status = 'waiting')
    order by id
    """)

  today = calendar.today(edit tx)
  var items = List<Overrun>()
  for batch in objects.chunks(batch_size) {
    items.append(overruns(edit tx, batch, id, options, today))
  }

  Overruns { items }
}

fn overruns(
  edit tx: Tx,
  objects: [Label],
  exhibition_id: Int,
  options: Options,
  today: Date,
) -> List<Overrun> {
  object_ids = objects.map(object => object.id)
  ledgers = ledger_store.load_all(edit tx, object_ids, today)
  waiting = tx.all<Request>("""
    select * from {access.requests()}
    where object_id = any({object_ids}) and status = 'waiting'
      and (exhibition_id = {exhibition_id} or {options.count_waiting_elsewhere})
    order by id
    """)
    .group_by(request => request.object_id)

  objects.filter_map(object => {
    ledger = ledgers.get(object.id) else panic("the object was read in the same snapshot")
    asked = waiting.get(object.id) else panic("the object was found by a waiting request")
    overrun(object, ledger, asked, exhibition_id)
  })
}

fn overrun(object: Label, ledger: Ledger, waiting: [Request], exhibition_id: Int) -> Overrun? {
  var asked = List<Request>(), proposals = List<Proposal>()
  for request in waiting {
    proposal = request.proposal()
    if ledger.has_lapsed(proposal) { continue }
    asked.push(request)
    proposals.push(proposal)
  }

  if not asked.any(request => request.exhibition_id == exhibition_id) { return none }
  excess = try ledger.excess_with(proposals)
  committed = ledger.total()
  Overrun {
    object_id: object.id,
    accession_number: object.accession_number,
    title: object.title,
    request_ids: asked.map(request => request.id.value),
    budget_lux_hours: ledger.budget,
    committed_lux_hours: committed,
    requested_lux_hours: ledger.budget + excess - committed,
    excess_lux_hours: excess,
  }
}
