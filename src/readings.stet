// Meter readings, which say how an object was really lit on days that have passed.
import error
import format { Flat }
import json { Json }
import sql { Row }
import time { Date }
import server/db { Page, Tx }
import server/http { Created, SignedIn }
import server/row
import server/row_ids { Id }
import ./access { CustodianOrRegistrar, Identity, Readings, Registrar }
import ./calendar
import ./decisions
import ./fields { Name, Paging }
import ./ledger { Cut, Ledger }
import ./ledger_store
import ./light { DailyHours, Lux }
import ./meter { Exposure }
import ./objects
import ./routes { Router }

pub fn add_routes(edit router: Router) {
  routes.query(edit router, "GET /objects/:id/readings", list_readings)
  routes.change(edit router, "POST /objects/:id/readings", record)
  routes.change(edit router, "POST /readings/:id/void", void)
}

const max_days = 366

data Reading is Json, Row {
  id: Id<Readings>,
  object_id: Int,
  exposure: Flat<Exposure>,
  note: Text?,
  recorded_by: Int,
  recorded_at: Moment,
  held: Bool,  // It didn't fit the budget, and is never counted.
  shortened: json.AsText<List<Cut>>,
  voided_by: Int?,
  voided_at: Moment?,
  reason: Text?,
}

fn list_readings(_: SignedIn<Identity>, edit tx: Tx, id: Int, paging: Paging) -> Page<Reading> {
  if not objects.exists(edit tx, id) { fail error.not_found() }
  fields.page<Reading>(edit tx, access.readings().where("object_id = {id}"), paging)
}

data NewReading is Json {
  starts_on: Date,
  ends_on: Date,
  lux: Lux,
  hours_per_day: DailyHours,
  note: Name? = none,
  shorten: Bool = false,
}

// Fails with 400 unless a reading may cover these days.
fn NewReading.exposure(self, today: Date) -> Exposure {
  if @starts_on.year == 0 {
    fail fields.invalid("starts_on", "is in the year 0, which never was")
  }

  if @ends_on >= today { fail fields.invalid("ends_on", "must be before today") }
  if @ends_on < @starts_on { fail fields.invalid("ends_on", "is before starts_on") }
  if time.days_between(@starts_on, @ends_on) >= max_days {
    fail fields.invalid("ends_on", "makes more than 366 days from starts_on")
  }

  Exposure { starts_on: @starts_on, ends_on: @ends_on, lux: @lux, hours_per_day: @hours_per_day }
}

fn record(caller: CustodianOrRegistrar, edit tx: Tx, id: Int, new: NewReading) -> Created<Reading> {
  // A reading is either counted or held, and shortens nothing unless it asks to.
  claim if succeeds { add returned _ and ledger_store.save returned _ }
  claim before add(_, entry) {
    match entry.verdict {
      :counted(_) => Ledger.record returned _
      :held => Ledger.record failed and not caller.is_registrar
    }
  }

  claim before Ledger.record(_, _, _, may_shorten) { may_shorten == new.shorten }

  // What's saved is what the ledger judged.
  claim before add(_, entry) { Ledger.record(_, entry.exposure, _, _) called }

  location_id =
    error.found(tx.one<Int>("select location_id from {access.objects()} where id = {id}"))
  caller.check_may_record(location_id, new.shorten)
  today = calendar.today(edit tx)
  exposure = new.exposure(today)

  others = overlapping(edit tx, id, exposure)
  verdict = ledger_store.update(edit tx, id, ledger => {
    count_or_hold(edit ledger, exposure, others, new.shorten, may_hold: not caller.is_registrar)
  })

  for cut in verdict.shortened() {
    decisions.withdraw_change(edit tx, cut.showing_id, caller.id)
  }

  entry = Entry { object_id: id, exposure, note: new.note, verdict, by: caller.id, on: today }
  Created(add(edit tx, entry))
}

type Verdict = counted(shortened: List<Cut>) | held

fn Verdict.shortened(self) -> List<Cut> {
  match self {
    :counted(shortened) => shortened
    :held => []
  }
}

// A custodian can't make room for a reading that doesn't fit, and it mustn't be lost, so theirs may
// be held.
fn count_or_hold(
  edit ledger: Ledger,
  exposure: Exposure,
  others: [Exposure],
  may_shorten: Bool,
  may_hold: Bool,
) -> Verdict {
  claim if succeeds and result is :held { ledger == old ledger }
  claim if succeeds and result is :counted(_) { Ledger.record returned _ }
  claim ledger.adds_no_light_to(old ledger) and ledger.extra >= (old ledger).extra

  shortened = ledger.record(exposure, others, may_shorten) catch refusal {
    if may_hold and refusal is :needs_shortening(..) { return :held }
    fail refusal
  }

  :counted(shortened)
}

// A reading that has been checked and judged, and is ready to save.
data Entry { object_id: Int, exposure: Exposure, note: Name?, verdict: Verdict, by: Int, on: Date }

fn add(edit tx: Tx, entry: Entry) -> Reading {
  Exposure { starts_on, ends_on, lux, hours_per_day } = entry.exposure
  row.required(tx.execute_one<Reading>("""
    insert into {access.readings_to_save()}
      (object_id, starts_on, ends_on, lux, hours_per_day, note, held, shortened, recorded_by,
        recorded_on)
    values ({entry.object_id}, {starts_on}, {ends_on}, {lux}, {hours_per_day}, {entry.note},
      {entry.verdict is :held}, {json.AsText(entry.verdict.shortened())}, {entry.by}, {entry.on})
    returning *
    """))
}

data Voiding is Json { reason: Name }

fn void(registrar: Registrar, edit tx: Tx, id: Int, voiding: Voiding) -> Reading {
  reading = mark_void(edit tx, id, registrar.id, voiding.reason)
  if reading.held { return reading }

  exposure = reading.exposure.value
  others = overlapping(edit tx, reading.object_id, exposure)
  ledger_store.update(edit tx, reading.object_id, ledger => ledger.void(exposure, others))
  reading
}

// A reading is voided only once.
fn mark_void(edit tx: Tx, id: Int, by: Int, reason: Name) -> Reading {
  if error.found(tx.find<Reading>(access.readings(), id)).voided_by is not none {
    fail error.conflict("the reading is already void", code: "already_void")
  }

  row.required(tx.execute_one<Reading>("""
    update {access.readings_to_save()}
    set voided_by = {by}, voided_at = now(), reason = {reason}
    where id = {id} returning *
    """))
}

// The object's counted readings that share a day with this one.
fn overlapping(edit tx: Tx, object_id: Int, exposure: Exposure) -> List<Exposure> {
  tx.all<Exposure>("""
    select starts_on, ends_on, lux, hours_per_day from {access.counted_readings()}
    where object_id = {object_id}
      and starts_on <= {exposure.ends_on} and {exposure.starts_on} <= ends_on
    """)
}
