// Curators' requests to show an object, or to change a showing.
import error
import format { Flat }
import json { Json }
import sql { Row }
import time { Date }
import server/db { Page, Tx }
import server/http { Created, SignedIn }
import server/row
import server/row_ids { Id }
import ./access { Curator, Identity, Requests }
import ./calendar
import ./exhibitions
import ./fields { Paging }
import ./ledger { Proposal }
import ./light { DailyHours, Lux, Period }
import ./objects
import ./routes { Router }
import ./schedule
import ./stage { Stage }

pub fn add_routes(edit router: Router) {
  routes.query(edit router, "GET /requests", list_requests)
  routes.query(edit router, "GET /requests/:id", show_request)
  routes.change(edit router, "POST /requests", request_showing)
}

// This also keeps the sum of what's asked of one object from overflowing.
pub const max_waiting_per_object = 1000

pub type Status = waiting | approved | declined | withdrawn
pub Status is Json
pub Status is Row

pub data Request is Json, Row {
  id: Id<Requests>,
  object_id: Int,
  exhibition_id: Int,
  curator_id: Int,
  amends: Int?,  // The showing that this would change, if it isn't for a new one.
  starts_on: Date,
  ends_on: Date,
  lux: Lux,
  hours_per_day: DailyHours,
  status: Status,
  settled_by: Int?,
  settled_at: Moment?,
}

// A new showing takes the id of its request.
fn Request.showing_id(self) -> Int { @amends else @id.value }

pub fn Request.proposal(self) -> Proposal {
  claim match result {
    :showing(wanted) => @amends is none and wanted.showing_id == @id.value and @asks_for(wanted)
    :change(wanted) => @amends == wanted.showing_id and @asks_for(wanted)
  }

  wanted = Period {
    showing_id: @showing_id(),
    starts_on: @starts_on,
    ends_on: @ends_on,
    lux: @lux,
    hours_per_day: @hours_per_day,
  }

  if @amends is none { :showing(wanted) } else { :change(wanted) }
}

spec fn Request.asks_for(self, period: Period) -> Bool {
  (period.starts_on, period.ends_on) == (@starts_on, @ends_on)
    and (period.lux, period.hours_per_day) == (@lux, @hours_per_day)
}

// A request keeps the dates that it asked for, so an approved one also says how its showing stands.
pub data ShownRequest is Json {
  request: Flat<Request>,
  showing_stage: Stage?,
  showing_last_day: Date?,
}

pub fn view(edit tx: Tx, request: Request) -> ShownRequest { view_all(edit tx, [request])[0] }

fn view_all(edit tx: Tx, all: [Request]) -> List<ShownRequest> {
  standings = standings_of(edit tx, all.filter(request => request.status == :approved))
  all.map(request => {
    standing = standings.get(request.id.value)
    ShownRequest {
      request: Flat(request),
      showing_stage: standing?.stage,
      showing_last_day: standing?.last_day,
    }
  })
}

data Standing { stage: Stage, last_day: Date? }

// How each of these requests' showings now stands, by the request's id.
fn standings_of(edit tx: Tx, approved: [Request]) -> Map<Int, Standing> {
  if approved.is_empty() { return Map() }

  today = calendar.today(edit tx)
  by_showing = tx.all<Period>("""
    select * from {access.periods()}
    where object_id = any({approved.map(request => request.object_id)})
      and showing_id = any({approved.map(request => request.showing_id())})
    """)
    .group_by(period => period.showing_id)

  Map.of(approved, request => {
    periods = by_showing.get(request.showing_id()) else []
    last_day = schedule.last_period(periods, request.showing_id())?.ends_on
    (request.id.value, Standing { stage: Stage.of(periods, today), last_day })
  })
}

data Filter is http.Query {
  object_id: Int? = none,
  exhibition_id: Int? = none,
  status: Status? = none,
}

fn list_requests(
  _: SignedIn<Identity>,
  edit tx: Tx,
  filter: Filter,
  paging: Paging,
) -> Page<ShownRequest> {
  var rows = access.requests()
  if filter.object_id is some(id) { rows = rows.where("object_id = {id}") }
  if filter.exhibition_id is some(id) { rows = rows.where("exhibition_id = {id}") }
  if filter.status is some(status) { rows = rows.where("status = {status}") }
  page = fields.page<Request>(edit tx, rows, paging)
  Page { items: view_all(edit tx, page.items), next: page.next }
}

fn show_request(_: SignedIn<Identity>, edit tx: Tx, id: Int) -> ShownRequest {
  request = find(edit tx, id)
  view(edit tx, request)
}

pub fn find(edit tx: Tx, id: Int) -> Request {
  error.found(tx.find<Request>(access.requests(), id))
}

pub data NewRequest is Json {
  object_id: Int,
  exhibition_id: Int,
  starts_on: Date,
  ends_on: Date,
  lux: Lux,
  hours_per_day: DailyHours,
}

// The budget isn't looked at until the approval, since it may have changed by then.
fn request_showing(curator: Curator, edit tx: Tx, new: NewRequest) -> Created<Request> {
  if new.starts_on < calendar.today(edit tx) { fail fields.invalid("starts_on", "has passed") }
  if new.ends_on < new.starts_on { fail fields.invalid("ends_on", "is before starts_on") }
  if not objects.exists(edit tx, new.object_id) { fail fields.unknown("object_id") }
  if not exhibitions.exists(edit tx, new.exhibition_id) { fail fields.unknown("exhibition_id") }
  Created(add(edit tx, curator, new, amends: none))
}

pub fn add(edit tx: Tx, curator: Curator, new: NewRequest, amends: Int?) -> Request {
  waiting = row.required(tx.one<Int>("""
    select count(*) from {access.requests()}
    where object_id = {new.object_id} and status = 'waiting'
    """))
  if waiting >= max_waiting_per_object {
    fail error.conflict("too many requests for that object are waiting", code: "too_many_requests")
  }

  row.required(tx.execute_one<Request>("""
    insert into {access.requests_of(curator)}
      (object_id, exhibition_id, curator_id, amends, starts_on, ends_on, lux, hours_per_day)
    values ({new.object_id}, {new.exhibition_id}, {curator.id}, {amends}, {new.starts_on},
      {new.ends_on}, {new.lux}, {new.hours_per_day})
    returning *
    """))
}

// A showing's latest approved change, or else its first request. Only one change waits at a time,
// so they're approved in the order of their ids.
pub fn latest_approval(edit tx: Tx, showing: Request) -> Request {
  row.required(tx.one<Request>("""
    select * from {access.requests()}
    where object_id = {showing.object_id} and coalesce(amends, id) = {showing.id}
      and status = 'approved'
    order by id desc limit 1
    """))
}

// The id of the request to change a showing that's waiting, if there is one.
pub fn waiting_change(edit tx: Tx, showing_id: Int) -> Int? {
  tx.one<Int>(
    "select id from {access.requests()} where amends = {showing_id} and status = 'waiting'"
  )
}
