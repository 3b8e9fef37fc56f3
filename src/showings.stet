// A showing is an approved request, and has its id. It can be cancelled or closed early.
import error
import json { Json }
import time { Date }
import server/db { Tx }
import server/http { SignedIn }
import server/row_ids { Id }
import server/verbs { Verbs }
import ./access { CuratorOrRegistrar, Requests }
import ./fields
import ./ledger_store
import ./light { LuxHours, Period }
import ./requests { Request }

pub fn add_routes(edit router: http.Router<Text>) {
  router.query("GET /showings/:id", show_showing)
  router.change("POST /showings/:id/close", close_early)
  router.change("POST /showings/:id/cancel", cancel)
}

// Returns the request that began the showing.
fn find(edit tx: Tx, id: Int) -> Request {
  request = requests.find(edit tx, id)
  if request.status != :approved { fail error.not_found() }
  request
}

// Fails with 409 if the showing is over.
fn current_terms(edit tx: Tx, showing: Request) -> Period {
  ledger_store.load(edit tx, showing.object_id).current_terms(showing.id.value)
    else fail ledger_store.explain(:showing_is_over)
}

type Stage = upcoming | on_show | over | cancelled

fn stage_of(periods: [Period], today: Date) -> Stage {
  if periods.is_empty() { return :cancelled }
  if periods.all(period => period.starts_on > today) { return :upcoming }
  if periods.all(period => period.ends_on < today) { :over } else { :on_show }
}

data Showing is Json {
  id: Id<Requests>,
  object_id: Int,
  exhibition_id: Int,
  stage: Stage,
  lux_hours: LuxHours,
  periods: List<Period>,
}

fn view(edit tx: Tx, showing: Request) -> Showing {
  ledger = ledger_store.load(edit tx, showing.object_id)
  periods = ledger.periods.filter(period => period.showing_id == showing.id.value)
  Showing {
    id: showing.id,
    object_id: showing.object_id,
    exhibition_id: showing.exhibition_id,
    stage: stage_of(periods, ledger.today),
    lux_hours: periods.sum(period => period.lux_hours()),
    periods,
  }
}

fn show_showing(_: SignedIn<Text>, edit tx: Tx, id: Int) -> Showing {
  showing = find(edit tx, id)
  view(edit tx, showing)
}

data Closing is Json { last_day: Date }

fn close_early(caller: CuratorOrRegistrar, edit tx: Tx, id: Int, closing: Closing) -> Showing {
  end(caller, edit tx, id, closing.last_day)
}

// If the showing has begun, it keeps the days that were lit, including today.
fn cancel(caller: CuratorOrRegistrar, edit tx: Tx, id: Int) -> Showing {
  end(caller, edit tx, id, none)
}

// With no `last_day`, it's today.
fn end(caller: CuratorOrRegistrar, edit tx: Tx, id: Int, last_day: Date?) -> Showing {
  showing = find(edit tx, id)
  caller.check_may_end(showing.curator_id)
  terms = current_terms(edit tx, showing)
  if last_day is some(day) and day > terms.ends_on {
    fail fields.invalid("last_day", "is after the showing's end")
  }

  ledger_store.update(edit tx, showing.object_id, ledger => {
    ledger.close(id, last_day else ledger.today)
  })

  view(edit tx, showing)
}
