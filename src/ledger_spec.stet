// The terms for the claims about a ledger, which count light in hundredths of a lux-hour. They're
// written apart from the code that they check, so that one slip can't change both.
part of ledger

// How much more light counts with this reading than without it.
spec fn light_from(reading: Exposure, others: [Exposure], periods: [Period]) -> Int {
  meter.extra_light(others + [reading], periods) - meter.extra_light(others, periods)
}

spec fn Ledger.lifetime_light(self) -> Int { @prior.units + @extra.units + all_light(@periods) }

spec fn Ledger.room_for_showings(self) -> Int { @budget.units - @prior.units - @extra.units }

spec fn Ledger.added_light(self, proposal: Proposal) -> Int {
  match proposal {
    :showing(wanted) => wanted.light()
    :change(wanted) => wanted.light()
      - wanted.light_through(@today)
      - light_after(@periods, wanted.showing_id, @today)
  }
}

// Whether this day was approved, hasn't passed, and is later than all that its showing still has.
spec fn Ledger.has_lost(self, approved: Period, day: Date) -> Bool {
  approved.has(day) and day >= @today and every period in @periods {
    if period.showing_id == approved.showing_id { period.ends_on < day }
  }
}

// Whether a period has just those days, on the approved terms.
spec fn Ledger.are_lost_days(self, lost: Period, approved: Period) -> Bool {
  (lost.showing_id, lost.lux, lost.hours_per_day)
      == (approved.showing_id, approved.lux, approved.hours_per_day)
    and every day: Date { lost.has(day) == @has_lost(approved, day) }
}

// What every change keeps to, whatever the ledger held before it.
pub spec fn Ledger.may_follow(self, earlier: Ledger) -> Bool {
  (@today, @held_reading) == (earlier.today, earlier.held_reading)
    and @keeps_the_past_of(earlier)
    and @adds_no_excess_to(earlier)
    and (earlier.held_reading is none or @adds_no_light_to(earlier))
}

// Light that a showing has given is never taken back, and none is added to a day that has passed.
spec fn Ledger.keeps_the_past_of(self, earlier: Ledger) -> Bool {
  light_through(@periods, @today) >= light_through(earlier.periods, @today)
    and every day: Date {
      if day < @today { light_on(@periods, day) == light_on(earlier.periods, day) }
    }
    and every lit: LitDay {
      if lit.day <= @today and gives(earlier.periods, lit) { gives(@periods, lit) }
    }
}

// If the object is left over its budget, it was given no new light. And if its budget or its prior
// exposure was changed too, or its extra light went up, it has no light still to come.
spec fn Ledger.adds_no_excess_to(self, earlier: Ledger) -> Bool {
  is_reassessed = (@budget, @prior) != (earlier.budget, earlier.prior) or @extra > earlier.extra
  @lifetime_light() <= @budget.units
    or (@adds_no_light_to(earlier) and (not is_reassessed or @keeps_to_budget()))
}

pub spec fn Ledger.adds_no_light_to(self, earlier: Ledger) -> Bool {
  all_light(@periods) <= all_light(earlier.periods) and every lit: LitDay {
    if gives(@periods, lit) { gives(earlier.periods, lit) }
  }
}

// Each day's light was there before, or is what the proposal asks for.
pub spec fn Ledger.adds_only(self, proposal: Proposal, earlier: Ledger) -> Bool {
  wanted = match proposal {
    :showing(period) | :change(period) => period
  }

  every lit: LitDay {
    if gives(@periods, lit) { gives(earlier.periods, lit) or wanted.gives(lit) }
  }
}

// An object may already have had too much light, but then it has no more to come.
spec fn Ledger.keeps_to_budget(self) -> Bool {
  @lifetime_light() <= @budget.units or every period in @periods { period.ends_on <= @today }
}
