// Loads and saves objects' ledgers. No other module writes a period, a budget or extra light.
import error { Sentence }
import sql { Row }
import time { Date }
import server/db { Tx }
import ./access
import ./calendar
import ./ledger { Ledger, Refusal }
import ./light { Amount, LuxHours, Period }

data Allowance is Row {
  id: Int,
  budget_lux_hours: Amount,
  prior_lux_hours: Amount,
  extra_lux_hours: LuxHours,
  held_reading: Int?,
}

data StoredPeriod is Row { object_id: Int, period: Period }

// Fails with 404 if there's no such object.
pub fn load(edit tx: Tx, object_id: Int) -> Ledger {
  today = calendar.today(edit tx)
  error.found(load_all(edit tx, [object_id], today).swap_remove(object_id))
}

// Returns the ledgers of those objects that exist, by their ids.
pub fn load_all(edit tx: Tx, object_ids: [Int], today: Date) -> Map<Int, Ledger> {
  allowances = tx.all<Allowance>("""
    select id, budget_lux_hours, prior_lux_hours, extra_lux_hours,
      (select min(reading.id) from {access.held_readings()} where reading.object_id = object.id)
        as held_reading
    from {access.objects()} where id = any({object_ids})
    """)
  stored = tx.all<StoredPeriod>("""
    select * from {access.periods()} where object_id = any({object_ids}) order by starts_on
    """)
    .group_by(row => row.object_id)

  Map.of(allowances, object => {
    periods = stored.get(object.id)?.map(row => row.period) else []
    ledger = Ledger.of(
      object.budget_lux_hours, object.prior_lux_hours, object.extra_lux_hours, periods, today,
      object.held_reading,
    ) else panic("the database lets no two of an object's periods share a day")
    (object.id, ledger)
  })
}

// Changes an object's ledger, saves the difference and returns what the change did. It fails with
// 409 if the ledger refuses. Transactions are serializable, so if two change one ledger at once,
// one of them is run again and sees what the other saved.
pub fn update<R>(edit tx: Tx, object_id: Int, change: fn(edit Ledger) -> R fails Refusal) -> R {
  before = load(edit tx, object_id)
  var after = copy before
  outcome = change(edit after) catch refusal { fail explain(refusal) }
  save(edit tx, object_id, before, after)
  outcome
}

// main.stet claims that `before` was just loaded, and that `after` may follow it.
fn save(edit tx: Tx, object_id: Int, before: Ledger, after: Ledger) {
  Difference { removed, shortened, added } = difference(before, after)

  // The database's rules for new totals and for days that are freed go by the stamped date.
  frees_days = not removed.is_empty() or not shortened.is_empty()
  has_new_totals =
    (after.budget, after.prior, after.extra) != (before.budget, before.prior, before.extra)
  if has_new_totals or frees_days {
    tx.must_change("""
      update {access.objects_to_save()}
      set budget_lux_hours = {after.budget}, prior_lux_hours = {after.prior},
        extra_lux_hours = {after.extra}, stamped_on = {after.today}, stamped_at = now()
      where id = {object_id}
      """)
  }

  for period in removed {
    tx.must_change("""
      delete from {access.periods_to_save()}
      where object_id = {object_id} and starts_on = {period.starts_on}
      """)
  }

  for period in shortened {
    tx.must_change("""
      update {access.periods_to_save()} set ends_on = {period.ends_on}
      where object_id = {object_id} and starts_on = {period.starts_on}
      """)
  }

  for period in added {
    tx.insert(access.periods_to_save(), StoredPeriod { object_id, period })
  }

  // This doesn't go through `load`, so that it also notices a period which that left out.
  stored = tx.all<Period>("select * from {access.periods()} where object_id = {object_id}")
  if Set.of(stored) != Set.of(after.periods) {
    fail error.other("object {object_id}'s stored periods aren't those of its ledger")
  }
}

// The database takes an added row for new light, which has to fit the budget. So a period that only
// ends earlier keeps its row.
data Difference { removed: List<Period>, shortened: List<Period>, added: List<Period> }

fn difference(before: Ledger, after: Ledger) -> Difference {
  // Deleting and shortening rows by their first day, and then adding the new ones, leaves just
  // `after`'s periods.
  claim every period: Period {
    is_deleted = any gone in result.removed { gone.starts_on == period.starts_on }
    is_updated = any part in result.shortened { part.starts_on == period.starts_on }
    is_kept = if is_updated { result.shortened.has(period) } else { before.periods.has(period) }
    after.periods.has(period) == (result.added.has(period) or (is_kept and not is_deleted))
  }

  // A shortened period differs from its row only by ending earlier, and no added one does.
  claim every part in result.shortened {
    any whole in before.periods { part.is_start_of(whole) }
  }

  claim every new in result.added {
    every whole in before.periods { not new.is_start_of(whole) }
  }

  (had, has) = (Set.of(before.periods), Set.of(after.periods))
  lost = before.periods.filter(period => not has.has(period))
  gained = after.periods.filter(period => not had.has(period))
  shortened = gained.filter(part => before.periods.any(whole => part.is_start_of(whole)))
  removed = lost.filter(period => not shortened.any(part => part.starts_on == period.starts_on))
  added = gained.filter(period => not shortened.has(period))

  // A first day picks out one of a ledger's periods, so no statement touches a row that's to stay.
  prove have_own_starts(before.periods) and have_own_starts(after.periods)
  prove every period: Period {
    gained.has(period) == (after.periods.has(period) and not before.periods.has(period))
  }

  prove every period: Period {
    lost.has(period) == (before.periods.has(period) and not after.periods.has(period))
  }

  prove every period: Period {
    gained.has(period) == (added.has(period) or shortened.has(period))
  }

  prove every period: Period {
    removed.has(period)
      == (lost.has(period) and not any part in shortened { part.starts_on == period.starts_on })
  }

  Difference { removed, shortened, added }
}

spec fn have_own_starts(periods: [Period]) -> Bool {
  every one in periods {
    every other in periods { one.starts_on != other.starts_on or one == other }
  }
}

pub fn explain(refusal: Refusal) -> error.Error {
  match refusal {
    :over_budget(excess) =>
      error.conflict("the object would be {excess} lux-hours over its budget", code: "over_budget")
    :clash(showing_id) =>
      error.conflict("showing {showing_id} has the object on some of those days", code: "clash")
    :reading_held(reading_id) => error.conflict(
      "reading {reading_id} of the object is held, so record it again if it's true, and then void it",
      code: "reading_held",
    )
    :light_is_booked(excess) => error.conflict(
      "the object would be {excess} lux-hours over its budget, so first end its showings",
      code: "light_is_booked",
    )
    :needs_shortening(excess, first_lost) => {
      remedy: Sentence = "shortening would drop its booked days from {as_iso_date(first_lost)} on"
      error.conflict(
        "the object would be {excess} lux-hours over its budget, and {remedy}",
        code: "light_is_booked",
      )
    }
    :day_has_passed => error.conflict("it's too late for those dates", code: "day_has_passed")
    :showing_is_over => error.conflict("the showing has no days left", code: "showing_is_over")
    :nothing_to_reinstate =>
      error.conflict("the showing has no lost days from today on", code: "nothing_to_reinstate")
  }
}

// A sentence can hold numbers, but not a date or any other text.
fn as_iso_date(date: Date) -> Sentence {
  "{date.year}-{date.month / 10}{date.month % 10}-{date.day / 10}{date.day % 10}"
}
