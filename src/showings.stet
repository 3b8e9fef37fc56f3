// A showing is an approved request, and has its id. It can be changed, cancelled, closed early or
// reinstated.
import error
import json { Json }
import time { Date }
import server/db { Tx }
import server/http { Created, SignedIn }
import server/row_ids { Id }
import ./access { Curator, CuratorOrRegistrar, Identity, Registrar, Requests }
import ./calendar
import ./decisions
import ./fields
import ./ledger_store
import ./light { DailyHours, Lux, LuxHours, Period }
import ./requests { NewRequest, Request }
import ./routes { Router }
import ./stage { Stage }

pub fn add_routes(edit router: Router) {
  routes.query(edit router, "GET /showings/:id", show_showing)
  routes.change(edit router, "POST /showings/:id/changes", request_change)
  routes.change(edit router, "POST /showings/:id/close", close_early)
  routes.change(edit router, "POST /showings/:id/cancel", cancel)
  routes.change(edit router, "POST /showings/:id/reinstate", reinstate)
}

// Returns the request that began the showing.
fn find(edit tx: Tx, id: Int) -> Request {
  request = requests.find(edit tx, id)
  if request.status != :approved or request.amends is not none { fail error.not_found() }
  request
}

// Fails with 409 if the showing is over.
fn last_period(edit tx: Tx, showing: Request) -> Period {
  ledger_store.load(edit tx, showing.object_id).last_period_unless_over(showing.id.value)
    else fail ledger_store.explain(:showing_is_over)
}

data Showing is Json {
  id: Id<Requests>,
  object_id: Int,
  exhibition_id: Int,
  stage: Stage,
  lux_hours: LuxHours,
  periods: List<Period>,
}

fn view(edit tx: Tx, showing: Request) -> Showing {
  ledger = ledger_store.load(edit tx, showing.object_id)
  periods = ledger.periods.filter(period => period.showing_id == showing.id.value)
  Showing {
    id: showing.id,
    object_id: showing.object_id,
    exhibition_id: showing.exhibition_id,
    stage: Stage.of(periods, ledger.today),
    lux_hours: periods.sum(period => period.lux_hours()),
    periods,
  }
}

fn show_showing(_: SignedIn<Identity>, edit tx: Tx, id: Int) -> Showing {
  showing = find(edit tx, id)
  view(edit tx, showing)
}

// An `ends_on` that's left out is the showing's present last day.
data Change is Json { ends_on: Date? = none, lux: Lux? = none, hours_per_day: DailyHours? = none }

// This makes a request, which a registrar approves or declines like any other.
fn request_change(curator: Curator, edit tx: Tx, id: Int, change: Change) -> Created<Request> {
  // It never asks for lux or hours other than those it gives, or those last approved.
  claim before requests.add(_, _, new, _) {
    last requests.latest_approval(_, approved) returned latest
      and last find(_, id) returned named
      and approved == named
      and new.lux == (change.lux else latest.lux)
      and new.hours_per_day == (change.hours_per_day else latest.hours_per_day)
  }

  if change == (Change {}) { fail error.bad_request("give ends_on, lux or hours_per_day") }
  showing = find(edit tx, id)
  last = last_period(edit tx, showing)
  if requests.waiting_change(edit tx, id) is some(other) {
    fail error.conflict("request {other} is waiting to change that showing", code: "change_waiting")
  }

  ends_on = change.ends_on else last.ends_on
  if ends_on < last.starts_on { fail fields.invalid("ends_on", "is too early") }
  to_come = Period { ..last, ends_on }.after(calendar.today(edit tx))
    else fail fields.invalid("ends_on", "must be after today")

  // The showing may have lost all of its latest approval's days, so its periods can't give these.
  approval = requests.latest_approval(edit tx, showing)
  new = NewRequest {
    object_id: showing.object_id,
    exhibition_id: showing.exhibition_id,
    starts_on: to_come.starts_on,
    ends_on,
    lux: change.lux else approval.lux,
    hours_per_day: change.hours_per_day else approval.hours_per_day,
  }

  Created(requests.add(edit tx, curator, new, amends: id))
}

data Closing is Json { last_day: Date }

fn close_early(caller: CuratorOrRegistrar, edit tx: Tx, id: Int, closing: Closing) -> Showing {
  end(caller, edit tx, id, closing.last_day)
}

// If the showing has begun, it keeps the days that were lit, including today.
fn cancel(caller: CuratorOrRegistrar, edit tx: Tx, id: Int) -> Showing {
  end(caller, edit tx, id, none)
}

// With no `last_day`, it's today.
fn end(caller: CuratorOrRegistrar, edit tx: Tx, id: Int, last_day: Date?) -> Showing {
  showing = find(edit tx, id)
  caller.check_may_end(showing.curator_id)
  last = last_period(edit tx, showing)
  if last_day is some(day) and day > last.ends_on {
    fail fields.invalid("last_day", "is after the showing's end")
  }

  ledger_store.update(edit tx, showing.object_id, ledger => {
    ledger.close(id, last_day else ledger.today)
  })

  decisions.withdraw_change(edit tx, id, caller.id)
  view(edit tx, showing)
}

fn reinstate(registrar: Registrar, edit tx: Tx, id: Int) -> Showing {
  showing = find(edit tx, id)
  approval = requests.latest_approval(edit tx, showing)
  ledger_store.update(edit tx, approval.object_id, ledger => ledger.reinstate(approval.proposal()))
  decisions.withdraw_change(edit tx, id, registrar.id)
  view(edit tx, showing)
}
