// One object's light, past and booked, and the rules for changing it. Nothing here reads the
// database or the clock.
import time { Date }
import ./light { Amount, LuxHours, Period }

pub type Refusal = over_budget(excess: LuxHours) | clash(showing_id: Int) | day_has_passed

// `today` counts as already lit, and only the days after it can be changed.
pub type Ledger {
  pub readonly budget: Amount,
  pub readonly prior: Amount,  // Exposure that isn't from a showing in this service.
  pub readonly periods: List<Period>,
  pub readonly today: Date,
}
  claim every method {
    if (old self).keeps_to_budget() { @keeps_to_budget() }
  }
  claim every method {
    if (old self).has_no_clash() { @has_no_clash() }
  }

// An object may already have had too much light, but then it has no more to come.
spec fn Ledger.keeps_to_budget(self) -> Bool {
  @prior + @periods.sum(period => period.lux_hours()) <= @budget
    or every period in @periods { period.ends_on <= @today }
}

spec fn Ledger.has_no_clash(self) -> Bool {
  every i in 0..@periods.size {
    every j in 0..i { not @periods[i].overlaps(@periods[j]) }
  }
}

pub fn Ledger.new(
  budget: Amount,
  prior: Amount,
  take periods: List<Period>,
  today: Date,
) -> Ledger {
  Ledger { budget, prior, periods, today }
}

// What the object will have had once its last showing is over.
pub fn Ledger.total(self) -> LuxHours { @prior + @periods.sum(period => period.lux_hours()) }

// Adds a period to the object's showings.
pub fn Ledger.book(edit self, wanted: Period) {
  claim succeeds
    == (wanted.starts_on >= @today
      and (old self).total() + wanted.lux_hours() <= @budget
      and every period in old @periods { not period.overlaps(wanted) })
  claim if succeeds {
    self == Ledger { ..old self, periods: old @periods + [wanted] }
  }

  claim if succeeds { @total() <= @budget }
  claim if fails { self == old self }

  if wanted.starts_on < @today { fail Refusal.day_has_passed }
  excess = @total() + wanted.lux_hours() - @budget
  if excess > 0 { fail Refusal.over_budget(excess) }
  if @periods.first_where(period => period.overlaps(wanted)) is some(other) {
    fail Refusal.clash(other.showing_id)
  }

  @periods.push(wanted)
}
