// One object's light, past and booked, and the rules for changing it. Nothing here reads the
// database or the clock.
import time { Date }
import ./light { Amount, LuxHours, Period }

pub type Refusal = over_budget(excess: LuxHours) | clash(showing_id: Int) | day_has_passed

// `today` counts as already lit, and only the days after it can be changed.
pub type Ledger {
  pub readonly budget: Amount,
  pub readonly prior: Amount,  // Exposure that isn't from a showing in this service.
  pub readonly periods: List<Period>,
  pub readonly today: Date,
}
  claim every method {
    if (old self).keeps_to_budget() { @keeps_to_budget() }
  }
  claim every method {
    if are_apart(old @periods) { are_apart(@periods) }
  }
  // Light that a showing has given is never taken back.
  claim every method {
    @today == old @today and @lit_so_far() >= (old self).lit_so_far()
  }
  claim every method {
    every day: Date {
      if day < @today { @light_on(day) == (old self).light_on(day) }
    }
  }

spec fn Ledger.light_on(self, day: Date) -> Int { @periods.sum(period => period.light_on(day)) }

// An object may already have had too much light, but then it has no more to come.
spec fn Ledger.keeps_to_budget(self) -> Bool {
  @prior + @periods.sum(period => period.lux_hours()) <= @budget
    or every period in @periods { period.ends_on <= @today }
}

spec fn are_apart(periods: [Period]) -> Bool {
  every i in 0..periods.size {
    every j in 0..i {
      periods[i].ends_on < periods[j].starts_on or periods[j].ends_on < periods[i].starts_on
    }
  }
}

pub fn Ledger.new(
  budget: Amount,
  prior: Amount,
  take periods: List<Period>,
  today: Date,
) -> Ledger {
  Ledger { budget, prior, periods, today }
}

// What its showings have given the object, up to the end of today.
pub fn Ledger.lit_so_far(self) -> LuxHours {
  @periods.sum(period => period.lux_hours_through(@today))
}

// What the object will have had once its last showing is over.
pub fn Ledger.total(self) -> LuxHours { @prior + @periods.sum(period => period.lux_hours()) }

// Adds a period to the object's showings.
pub fn Ledger.book(edit self, wanted: Period) {
  claim succeeds
    == (wanted.starts_on >= @today
      and (old self).total() + wanted.lux_hours() <= @budget
      and every period in old @periods { not period.overlaps(wanted) })
  claim if succeeds {
    self == Ledger { ..old self, periods: old @periods + [wanted] }
  }

  claim if succeeds { @total() <= @budget }
  claim if fails { self == old self }

  if wanted.starts_on < @today { fail Refusal.day_has_passed }
  excess = @total() + wanted.lux_hours() - @budget
  if excess > 0 { fail Refusal.over_budget(excess) }
  if @periods.first_where(period => period.overlaps(wanted)) is some(other) {
    fail Refusal.clash(other.showing_id)
  }

  @periods.push(wanted)
}

// Ends a showing on `last_day`, which frees the light of the days after it. If the showing would
// only have begun later, that cancels it.
pub fn Ledger.close(edit self, showing_id: Int, last_day: Date) {
  claim succeeds == (last_day >= @today)
  claim if fails { self == old self }
  claim self == Ledger { ..old self, periods: @periods }
  claim @total() <= (old self).total()
  claim if succeeds {
    every day: Date {
      @light_on(day) == (old @periods).sum(period => {
        if period.showing_id == showing_id and day > last_day { 0 } else { period.light_on(day) }
      })
    }
  }

  if last_day < @today { fail Refusal.day_has_passed }
  @periods = cut_short(@periods, showing_id, last_day)
}

// Returns the periods, without the days that one showing has after `last_day`.
fn cut_short(periods: [Period], showing_id: Int, last_day: Date) -> List<Period> {
  claim is_cut_from(result, periods, showing_id, last_day)
  claim if are_apart(periods) { are_apart(result) }

  var kept = List<Period>()
  for at, period in periods {
    invariant is_cut_from(kept, periods[..at], showing_id, last_day)
    invariant if are_apart(periods) { are_apart(kept) }

    if period.showing_id != showing_id {
      kept.push(period)
    } else if period.through(last_day) is some(part) {
      kept.push(part)
    }
  }

  kept
}

// What's kept has all of the light but that of the days that were cut, and has no new days.
spec fn is_cut_from(kept: [Period], periods: [Period], showing_id: Int, last_day: Date) -> Bool {
  kept.sum(period => period.lux_hours()) == periods.sum(period => {
    if period.showing_id == showing_id {
      period.lux_hours_through(last_day)
    } else {
      period.lux_hours()
    }
  })
    and every day: Date {
      kept.sum(period => period.light_on(day)) == periods.sum(period => {
        if period.showing_id == showing_id and day > last_day { 0 } else { period.light_on(day) }
      })
    }
    and every day: Date {
      if day <= last_day {
        kept.sum(period => period.lux_hours_through(day))
          == periods.sum(period => period.lux_hours_through(day))
      }
    }
    and every part in kept {
      any period in periods {
        period.starts_on <= part.starts_on and part.ends_on <= period.ends_on
      }
    }
}
