// One object's light, past and booked, and the rules for changing it. Nothing here reads the
// database or the clock. The terms that its claims use are in ledger_spec and schedule_spec.
part ledger_spec

import json { Json }
import time { Date }
import ./light { Amount, LitDay, LuxHours, Period }
import ./meter { Exposure }
import ./schedule
import ./schedule_spec {
  all_light, are_apart, are_in_order, cuts_only, gives, has_all_but, light_after, light_on,
  light_through, share_a_day_after,
}

pub type Refusal =
  | over_budget(excess: LuxHours)
  | clash(showing_id: Int)
  | reading_held(reading_id: Int)
  | day_has_passed
  | showing_is_over
  | nothing_to_reinstate
  | light_is_booked(excess: LuxHours)
  | needs_shortening(excess: LuxHours, first_lost: Date)

// What a curator asks for. A change replaces the days that its showing has after today.
pub type Proposal = showing(Period) | change(Period)

pub fn Proposal.period(self) -> Period {
  match self {
    :showing(period) | :change(period) => period
  }
}

// A showing that lost days to a reading. It has no last day if it lost them all.
pub data Cut is Json { showing_id: Int, last_day: Date? }

// Earlier days never change. `today` counts as already lit, so light that it has is never taken
// away or dimmed, but if it has none, a new or reinstated showing can take it.
pub type Ledger {
  pub readonly budget: Amount,
  pub readonly prior: Amount,    // Exposure that isn't from a showing in this service.
  pub readonly extra: LuxHours,  // What readings add to the light that was approved.
  pub readonly periods: List<Period>,
  pub readonly today: Date,
  // One that isn't void. It counts for nothing, but stops new light.
  pub readonly held_reading: Int?,
}
  // No two showings have the object on one day.
  claim are_apart(@periods)
  claim every method { @may_follow(old self) }
  claim every method {
    if (old self).keeps_to_budget() { @keeps_to_budget() }
  }

// Returns none unless each period ends before the next one starts. A ledger may be over its budget,
// so that its showings can still be ended.
pub fn Ledger.of(
  budget: Amount,
  prior: Amount,
  extra: LuxHours,
  take periods: List<Period>,
  today: Date,
  held_reading: Int?,
) -> Ledger? {
  claim (result is not none) == are_in_order(old periods)
  claim if result is some(ledger) {
    (ledger.budget, ledger.prior, ledger.extra, ledger.today) == (budget, prior, extra, today)
      and ledger.periods == old periods
      and ledger.held_reading == held_reading
  }

  for at, period in periods {
    if at > 0 and period.starts_on <= periods[at - 1].ends_on { return none }
  }

  Ledger { budget, prior, extra, periods, today, held_reading }
}

// What its showings have given the object, up to the end of today.
pub fn Ledger.lit_so_far(self) -> LuxHours {
  claim result.units == light_through(@periods, @today)

  @periods.sum(period => period.lux_hours_through(@today))
}

// What the object will have had once its last showing is over.
pub fn Ledger.total(self) -> LuxHours {
  claim result.units == @lifetime_light()

  @prior + @extra + @periods.sum(period => period.lux_hours())
}

// Only a showing that's on now or still to come can be changed or ended.
pub fn Ledger.last_period_unless_over(self, showing_id: Int) -> Period? {
  claim (result is not none)
    == @periods.any(period => period.showing_id == showing_id and period.ends_on >= @today)
  claim if result is some(last) {
    @periods.has(last) and last.showing_id == showing_id and every period in @periods {
      if period.showing_id == showing_id { period.ends_on <= last.ends_on }
    }
  }

  last = try schedule.last_period(@periods, showing_id)
  if last.ends_on >= @today { last } else { none }
}

// Whether it's too late to approve this, whatever becomes of the budget and the other showings.
pub fn Ledger.has_lapsed(self, proposal: Proposal) -> Bool {
  match proposal {
    :showing(wanted) => wanted.starts_on < @today
    :change(wanted) => wanted.ends_on <= @today
      or not @periods.any(
        period => period.showing_id == wanted.showing_id and period.ends_on >= @today
      )
  }
}

// How far over its budget these would put the object, if they would. A change that saves light
// frees none here, since it may be approved last or not at all.
pub fn Ledger.excess_with(self, proposals: [Proposal]) -> LuxHours? {
  proved require every proposal in proposals { not @has_lapsed(proposal) }
  spec asked = @lifetime_light() + proposals.sum(proposal => max(@added_light(proposal), 0))
  claim (result is not none) == (asked > @budget.units)
  claim if result is some(excess) { excess.units == asked - @budget.units }

  var total = @total()
  for at, proposal in proposals {
    invariant total.units
      == @lifetime_light() + proposals[..at].sum(each_one => max(@added_light(each_one), 0))

    total += max(@increase(proposal), 0)
  }

  if total > @budget { total - @budget } else { none }
}

// How much approving this would add to the total. For a change, that may be less than nothing.
fn Ledger.increase(self, proposal: Proposal) -> LuxHours {
  claim result.units == @added_light(proposal)

  match proposal {
    :showing(wanted) => wanted.lux_hours()
    :change(wanted) =>
      wanted.lux_hours_after(@today) - schedule.left_in_showing(@periods, wanted.showing_id, @today)
  }
}

// Both kinds of proposal are booked in the same way, so a change faces the same check as a request.
pub fn Ledger.approve(edit self, proposal: Proposal) {
  spec asked = (old self).lifetime_light() + (old self).added_light(proposal)
  claim if succeeds { @lifetime_light() == asked and asked <= @budget.units }
  claim if fails Refusal.over_budget(excess) {
    excess > 0 and excess.units == asked - @budget.units
  }

  // A held reading stops whatever nothing else has.
  claim if succeeds { @held_reading is none }
  claim if fails Refusal.reading_held(id) { @held_reading == id }

  claim (fails Refusal.day_has_passed or fails Refusal.showing_is_over)
    == (old self).has_lapsed(proposal)
  claim if proposal is :showing(wanted) {
    (succeeds or fails Refusal.reading_held(..))
      == (wanted.starts_on >= @today
        and asked <= @budget.units
        and every period in old @periods { not period.overlaps(wanted) })
  }

  // But for that, a change is approved exactly when its showing isn't over, and it has a day after
  // today, fits the budget, and takes none of those days from another showing.
  claim if proposal is :change(wanted) {
    (succeeds or fails Refusal.reading_held(..))
      == (any period in old @periods {
        period.showing_id == wanted.showing_id and period.ends_on >= @today
      }
        and wanted.ends_on > @today
        and asked <= @budget.units
        and every period in old @periods {
          period.showing_id == wanted.showing_id or not share_a_day_after(period, wanted, @today)
        })
  }

  // The object is then lit as was asked, and otherwise as it was before.
  claim if succeeds and proposal is :showing(wanted) {
    every lit: LitDay {
      gives(@periods, lit) == (wanted.gives(lit) or gives(old @periods, lit))
    }
  }

  claim if succeeds and proposal is :change(wanted) {
    every lit: LitDay {
      is_replaced = lit.showing_id == wanted.showing_id and lit.day > @today
      gives(@periods, lit) == if is_replaced { wanted.gives(lit) } else { gives(old @periods, lit) }
    }
  }

  claim @adds_only(proposal, old self)
  claim self == Ledger { ..old self, periods: @periods }
  claim if fails { self == old self }

  match proposal {
    :showing(wanted) => @book(wanted)
    :change(wanted) => {
      if @last_period_unless_over(wanted.showing_id) is none { fail Refusal.showing_is_over }
      to_come = wanted.after(@today) else fail Refusal.day_has_passed
      var changed = copy self
      changed.close(wanted.showing_id, @today)
      spec cut = changed.periods

      // Cutting the showing at today and booking the rest comes to what the change asks for.
      prove all_light(cut) + to_come.light() == all_light(@periods) + @added_light(proposal)

      prove every period in @periods {
        if period.showing_id != wanted.showing_id { cut.has(period) }
      }

      changed.book(to_come)
      self = changed
    }
  }
}

// Gives a showing back the days of its latest approval that it has lost, from today on. Their light
// and their dates were freed, so they face the same check as a new request.
pub fn Ledger.reinstate(edit self, approval: Proposal) {
  spec had = old self
  spec approved = approval.period()
  claim (fails Refusal.nothing_to_reinstate) == not any day: Date { had.has_lost(approved, day) }

  // Otherwise it's refused exactly when they don't fit the budget, another showing has one, or
  // failing those, a reading is held.
  claim if succeeds { @held_reading is none }
  claim if fails Refusal.reading_held(id) { @held_reading == id }
  claim every lost: Period {
    if had.are_lost_days(lost, approved) {
      (succeeds or fails Refusal.reading_held(..))
        == (had.lifetime_light() + lost.light() <= @budget.units
          and every period in had.periods { not period.overlaps(lost) })
    }
  }

  // Every lost day comes back on the approved terms, and the other days stay as they were.
  claim if succeeds {
    every lit: LitDay {
      is_back = approved.gives(lit) and had.has_lost(approved, lit.day)
      gives(@periods, lit) == (is_back or gives(had.periods, lit))
    }
  }

  // The object gets no light that wasn't approved or doesn't fit, and its past isn't rewritten.
  claim @adds_only(approval, had)
  claim if succeeds { @lifetime_light() <= @budget.units }
  claim every lit: LitDay {
    if lit.day < @today { gives(@periods, lit) == gives(had.periods, lit) }
  }

  claim self == Ledger { ..had, periods: @periods }
  claim if fails { self == had }

  lost = @lost_from(approval.period()) else fail Refusal.nothing_to_reinstate
  @check_may_book(lost)
  @periods = schedule.joined(@periods, lost)
}

// The approved days from today on that come after the showing's last. A showing only ever loses its
// latest days, so no others can be missing.
fn Ledger.lost_from(self, approved: Period) -> Period? {
  claim (result is none) == not any day: Date { @has_lost(approved, day) }
  claim if result is some(lost) { @are_lost_days(lost, approved) }

  left = try approved.since(@today)
  last = schedule.last_period(@periods, approved.showing_id) else return left
  left.after(last.ends_on)
}

// Sets the budget and the prior exposure. They may put the object over budget, since that can be
// the truth, but only once it has no light booked after today.
pub fn Ledger.reassess(edit self, budget: Amount, prior: Amount) {
  claim succeeds
    == (prior.units + @extra.units + all_light(@periods) <= budget.units
      or every period in @periods { period.ends_on <= @today })
  claim self == if succeeds { Ledger { ..old self, budget, prior } } else { old self }

  excess = @total() - @prior + prior - budget
  if excess > 0 and @periods.any(period => period.ends_on > @today) {
    fail Refusal.light_is_booked(excess)
  }

  @budget = budget
  @prior = prior
}

// Counts a reading, given the others that cover any of its days. If the bookings then don't fit, it
// either drops their latest days and returns the showings that lost some, or else is refused.
pub fn Ledger.record(
  edit self,
  reading: Exposure,
  others: [Exposure],
  may_shorten: Bool,
) -> List<Cut> {
  spec had = old @periods
  spec room = (old self).room_for_showings() - light_from(reading, others, had)
  claim if succeeds {
    @extra.units == (old @extra).units + light_from(reading, others, had)
  }

  claim if succeeds { @extra >= old @extra and @keeps_to_budget() }
  claim self == Ledger { ..old self, extra: @extra, periods: @periods }
  claim if fails { self == old self }

  // It's refused, or takes days, only if the bookings don't fit. It takes them only if it may.
  spec fits = all_light(had) <= room or every period in had { period.ends_on <= old @today }
  claim succeeds == (fits or may_shorten)
  claim if fits or not may_shorten { @periods == had }

  // A day is kept exactly when it has been lit, or fits the budget along with all those before it.
  claim @adds_no_light_to(old self)
  claim if succeeds {
    every lit: LitDay {
      gives(@periods, lit)
        == (gives(had, lit) and (lit.day <= @today or light_through(had, lit.day) <= room))
    }
  }

  added = meter.added_by(reading, others, @periods)
  excess = @total() + added - @budget
  var cuts = List<Cut>()
  if excess > 0 {
    last_day = schedule.last_day_that_frees(@periods, excess, @today)
    if not may_shorten and schedule.first_day_after(@periods, last_day) is some(first_lost) {
      fail Refusal.needs_shortening(excess, first_lost)
    }

    kept = schedule.cut_short(@periods, :all, last_day)
    cuts = schedule.showings_after(@periods, last_day)
      .map(id => Cut { showing_id: id, last_day: schedule.last_period(kept, id)?.ends_on })
    @periods = kept
  }

  prove every day: Date { light_through(had, day) <= all_light(had) }

  @extra += added
  cuts
}

// Stops counting a reading, given the others that cover any of its days.
pub fn Ledger.void(edit self, reading: Exposure, others: [Exposure]) {
  claim @extra.units == (old @extra).units - light_from(reading, others, @periods)
  claim self == Ledger { ..old self, extra: @extra }

  @extra -= meter.added_by(reading, others, @periods)
}

// Adds a period to the object's showings.
fn Ledger.book(edit self, wanted: Period) {
  claim if succeeds { @held_reading is none }
  claim if fails Refusal.reading_held(id) { @held_reading == id }
  claim (succeeds or fails Refusal.reading_held(..))
    == (wanted.starts_on >= @today
      and (old self).lifetime_light() + wanted.light() <= @budget.units
      and every period in old @periods { not period.overlaps(wanted) })
  claim if succeeds {
    self == Ledger { ..old self, periods: old @periods + [wanted] }
  }

  claim if fails { self == old self }
  claim (fails Refusal.day_has_passed) == (wanted.starts_on < @today)
  claim never fails Refusal.showing_is_over

  @check_may_book(wanted)
  @periods.push(wanted)
}

// All of an object's new light has to pass this.
fn Ledger.check_may_book(self, wanted: Period) {
  if wanted.starts_on < @today { fail Refusal.day_has_passed }
  excess = @total() + wanted.lux_hours() - @budget
  if excess > 0 { fail Refusal.over_budget(excess) }
  if @periods.first_where(period => period.overlaps(wanted)) is some(other) {
    fail Refusal.clash(other.showing_id)
  }

  if @held_reading is some(id) { fail Refusal.reading_held(id) }
}

// Ends a showing on `last_day`, which frees the light of the days after it. If the showing would
// only have begun later, that cancels it.
pub fn Ledger.close(edit self, showing_id: Int, last_day: Date) {
  claim succeeds == (last_day >= @today)
  claim if fails { self == old self }
  claim self == Ledger { ..old self, periods: @periods }
  claim all_light(@periods) <= all_light(old @periods)
  claim if succeeds {
    all_light(@periods) == all_light(old @periods) - light_after(old @periods, showing_id, last_day)
  }

  claim if succeeds {
    every day: Date {
      light_on(@periods, day) == (old @periods).sum(period => {
        if period.showing_id == showing_id and day > last_day { 0 } else { period.light_on(day) }
      })
    }
  }

  claim if succeeds {
    has_all_but(@periods, old @periods, :only(showing_id), last_day)
  }

  claim if succeeds {
    cuts_only(@periods, old @periods, :only(showing_id), last_day)
  }

  if last_day < @today { fail Refusal.day_has_passed }
  @periods = schedule.cut_short(@periods, :only(showing_id), last_day)
}
