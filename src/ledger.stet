// One object's light, past and booked, and the rules for changing it. Nothing here reads the
// database or the clock.
import json { Json }
import time { Date }
import ./light { Amount, LitDay, LuxHours, Period }
import ./meter { Exposure }

pub type Refusal =
  | over_budget(excess: LuxHours)
  | clash(showing_id: Int)
  | reading_held(reading_id: Int)
  | day_has_passed
  | showing_is_over
  | nothing_to_reinstate
  | light_is_booked(excess: LuxHours)
  | needs_shortening(excess: LuxHours, first_lost: Date)

// What a curator asks for. A change replaces the days that its showing has after today.
pub type Proposal = showing(Period) | change(Period)

pub fn Proposal.period(self) -> Period {
  match self {
    :showing(period) | :change(period) => period
  }
}

// A showing that lost days to a reading. It has no last day if it lost them all.
pub data Cut is Json { showing_id: Int, last_day: Date? }

// `today` counts as already lit, and only the days after it can be changed.
pub type Ledger {
  pub readonly budget: Amount,
  pub readonly prior: Amount,    // Exposure that isn't from a showing in this service.
  pub readonly extra: LuxHours,  // What readings add to the light that was approved.
  pub readonly periods: List<Period>,
  pub readonly today: Date,
  // One that isn't void. It counts for nothing, but stops new light.
  pub readonly held_reading: Int?,
}
  // No two showings have the object on one day.
  claim are_apart(@periods)
  claim every method { @may_follow(old self) }
  claim every method {
    if (old self).keeps_to_budget() { @keeps_to_budget() }
  }

// Returns none unless each period ends before the next one starts. A ledger may be over its budget,
// so that its showings can still be ended.
pub fn Ledger.of(
  budget: Amount,
  prior: Amount,
  extra: LuxHours,
  take periods: List<Period>,
  today: Date,
  held_reading: Int?,
) -> Ledger? {
  claim (result is not none) == are_in_order(old periods)
  claim if result is some(ledger) {
    (ledger.budget, ledger.prior, ledger.extra, ledger.today) == (budget, prior, extra, today)
      and ledger.periods == old periods
      and ledger.held_reading == held_reading
  }

  for at, period in periods {
    if at > 0 and period.starts_on <= periods[at - 1].ends_on { return none }
  }

  Ledger { budget, prior, extra, periods, today, held_reading }
}

// What its showings have given the object, up to the end of today.
pub fn Ledger.lit_so_far(self) -> LuxHours {
  claim result.units == light_through(@periods, @today)

  @periods.sum(period => period.lux_hours_through(@today))
}

// What the object will have had once its last showing is over.
pub fn Ledger.total(self) -> LuxHours {
  claim result.units == @lifetime_light()

  @prior + @extra + @periods.sum(period => period.lux_hours())
}

// The last period of a showing that's on now or still to come. Only such a showing can be changed.
pub fn Ledger.current_terms(self, showing_id: Int) -> Period? {
  claim (result is not none)
    == @periods.any(period => period.showing_id == showing_id and period.ends_on >= @today)
  claim if result is some(terms) {
    @periods.has(terms) and terms.showing_id == showing_id and every period in @periods {
      if period.showing_id == showing_id { period.ends_on <= terms.ends_on }
    }
  }

  @periods
    .filter(period => period.showing_id == showing_id and period.ends_on >= @today)
    .max_by(period => period.ends_on)
}

// Whether it's too late to approve this, whatever becomes of the budget and the other showings.
pub fn Ledger.has_lapsed(self, proposal: Proposal) -> Bool {
  match proposal {
    :showing(wanted) => wanted.starts_on < @today
    :change(wanted) => wanted.ends_on <= @today
      or not @periods.any(
        period => period.showing_id == wanted.showing_id and period.ends_on >= @today
      )
  }
}

// How far over its budget these would put the object, if they would. A change that saves light
// frees none here, since it may be approved last or not at all.
pub fn Ledger.excess_with(self, proposals: [Proposal]) -> LuxHours? {
  proved require every proposal in proposals { not @has_lapsed(proposal) }
  spec asked = @lifetime_light() + proposals.sum(proposal => max(@added_light(proposal), 0))
  claim (result is not none) == (asked > @budget.units)
  claim if result is some(excess) { excess.units == asked - @budget.units }

  var total = @total()
  for at, proposal in proposals {
    invariant total.units
      == @lifetime_light() + proposals[..at].sum(each_one => max(@added_light(each_one), 0))

    total += max(@increase(proposal), 0)
  }

  if total > @budget { total - @budget } else { none }
}

// How much approving this would add to the total. For a change, that may be less than nothing.
fn Ledger.increase(self, proposal: Proposal) -> LuxHours {
  claim result.units == @added_light(proposal)

  match proposal {
    :showing(wanted) => wanted.lux_hours()
    :change(wanted) => wanted.lux_hours_after(@today) - @booked_for(wanted.showing_id)
  }
}

// The light that one showing has still to give, after today.
fn Ledger.booked_for(self, showing_id: Int) -> LuxHours {
  claim result.units == light_after(@periods, showing_id, @today)

  var booked: LuxHours = 0
  for period in @periods {
    if period.showing_id == showing_id { booked += period.lux_hours_after(@today) }
  }

  booked
}

// Both kinds of proposal are booked in the same way, so a change faces the same check as a request.
pub fn Ledger.approve(edit self, proposal: Proposal) {
  spec asked = (old self).lifetime_light() + (old self).added_light(proposal)
  claim if succeeds { @lifetime_light() == asked and asked <= @budget.units }
  claim if fails Refusal.over_budget(excess) {
    excess > 0 and excess.units == asked - @budget.units
  }

  // A held reading stops whatever nothing else has.
  claim if succeeds { @held_reading is none }
  claim if fails Refusal.reading_held(id) { @held_reading == id }

  claim (fails Refusal.day_has_passed or fails Refusal.showing_is_over)
    == (old self).has_lapsed(proposal)
  claim if proposal is :showing(wanted) {
    (succeeds or fails Refusal.reading_held(..))
      == (wanted.starts_on >= @today
        and asked <= @budget.units
        and every period in old @periods { not period.overlaps(wanted) })
  }

  // But for that, a change is approved exactly when its showing isn't over, and it has a day after
  // today, fits the budget, and takes none of those days from another showing.
  claim if proposal is :change(wanted) {
    (succeeds or fails Refusal.reading_held(..))
      == (any period in old @periods {
        period.showing_id == wanted.showing_id and period.ends_on >= @today
      }
        and wanted.ends_on > @today
        and asked <= @budget.units
        and every period in old @periods {
          period.showing_id == wanted.showing_id or not share_a_day_after(period, wanted, @today)
        })
  }

  // The object is then lit as was asked, and otherwise as it was before.
  claim if succeeds and proposal is :showing(wanted) {
    every lit: LitDay {
      gives(@periods, lit) == (wanted.gives(lit) or gives(old @periods, lit))
    }
  }

  claim if succeeds and proposal is :change(wanted) {
    every lit: LitDay {
      is_replaced = lit.showing_id == wanted.showing_id and lit.day > @today
      gives(@periods, lit) == if is_replaced { wanted.gives(lit) } else { gives(old @periods, lit) }
    }
  }

  claim @adds_only(proposal, old self)
  claim self == Ledger { ..old self, periods: @periods }
  claim if fails { self == old self }

  match proposal {
    :showing(wanted) => @book(wanted)
    :change(wanted) => {
      if @current_terms(wanted.showing_id) is none { fail Refusal.showing_is_over }
      to_come = wanted.after(@today) else fail Refusal.day_has_passed
      var changed = copy self
      changed.close(wanted.showing_id, @today)
      spec cut = changed.periods

      // Cutting the showing at today and booking the rest comes to what the change asks for.
      prove all_light(cut) + to_come.light() == all_light(@periods) + @added_light(proposal)
      prove every lit: LitDay {
        to_come.gives(lit) == (wanted.gives(lit) and lit.day > @today)
      }

      prove every period in @periods {
        if period.showing_id != wanted.showing_id { cut.has(period) }
      }

      prove every part in cut {
        if part.showing_id == wanted.showing_id {
          part.ends_on <= @today
        } else {
          @periods.has(part)
        }
      }

      changed.book(to_come)
      self = changed
    }
  }
}

// Gives a showing back the days of its latest approval that it has lost, from today on. Their light
// and their dates were freed, so they face the same check as a new request.
pub fn Ledger.reinstate(edit self, approval: Proposal) {
  spec had = old self
  spec approved = approval.period()
  claim (fails Refusal.nothing_to_reinstate) == not any day: Date { had.has_lost(approved, day) }

  // Otherwise it's refused exactly when they don't fit the budget, another showing has one, or
  // failing those, a reading is held.
  claim if succeeds { @held_reading is none }
  claim if fails Refusal.reading_held(id) { @held_reading == id }
  claim every lost: Period {
    if had.are_lost_days(lost, approved) {
      (succeeds or fails Refusal.reading_held(..))
        == (had.lifetime_light() + lost.light() <= @budget.units
          and every period in had.periods { not period.overlaps(lost) })
    }
  }

  // Every lost day comes back on the approved terms, and the other days stay as they were.
  claim if succeeds {
    every lit: LitDay {
      is_back = approved.gives(lit) and had.has_lost(approved, lit.day)
      gives(@periods, lit) == (is_back or gives(had.periods, lit))
    }
  }

  // The object gets no light that wasn't approved or doesn't fit, and its past isn't rewritten.
  claim @adds_only(approval, had)
  claim if succeeds { @lifetime_light() <= @budget.units }
  claim every lit: LitDay {
    if lit.day < @today { gives(@periods, lit) == gives(had.periods, lit) }
  }

  claim self == Ledger { ..had, periods: @periods }
  claim if fails { self == had }

  lost = @lost_from(approval.period()) else fail Refusal.nothing_to_reinstate
  @check_may_book(lost)
  @periods = joined(@periods, lost)
}

// The approved days from today on that come after the showing's last. A showing only ever loses its
// latest days, so no others can be missing.
fn Ledger.lost_from(self, approved: Period) -> Period? {
  claim (result is none) == not any day: Date { @has_lost(approved, day) }
  claim if result is some(lost) { @are_lost_days(lost, approved) }

  left = try approved.since(@today)
  if end_of(@periods, approved.showing_id) is some(last_day) { left.after(last_day) } else { left }
}

// Sets the budget and the prior exposure. They may put the object over budget, since that can be
// the truth, but only once it has no light booked after today.
pub fn Ledger.reassess(edit self, budget: Amount, prior: Amount) {
  claim succeeds
    == (prior.units + @extra.units + all_light(@periods) <= budget.units
      or every period in @periods { period.ends_on <= @today })
  claim self == if succeeds { Ledger { ..old self, budget, prior } } else { old self }

  excess = @total() - @prior + prior - budget
  if excess > 0 and @periods.any(period => period.ends_on > @today) {
    fail Refusal.light_is_booked(excess)
  }

  @budget = budget
  @prior = prior
}

// Counts a reading, given the others that cover any of its days. If the bookings then don't fit, it
// either drops their latest days and returns the showings that lost some, or else is refused.
pub fn Ledger.record(
  edit self,
  reading: Exposure,
  others: [Exposure],
  may_shorten: Bool,
) -> List<Cut> {
  spec had = old @periods
  spec room = (old self).room_for_showings() - light_from(reading, others, had)
  claim if succeeds {
    @extra.units == (old @extra).units + light_from(reading, others, had)
  }

  claim if succeeds { @extra >= old @extra and @keeps_to_budget() }
  claim self == Ledger { ..old self, extra: @extra, periods: @periods }
  claim if fails { self == old self }

  // It's refused, or takes days, only if the bookings don't fit. It takes them only if it may.
  spec fits = all_light(had) <= room or every period in had { period.ends_on <= old @today }
  claim succeeds == (fits or may_shorten)
  claim if fits or not may_shorten { @periods == had }

  // A day is kept exactly when it has been lit, or fits the budget along with all those before it.
  claim @adds_no_light_to(old self)
  claim if succeeds {
    every lit: LitDay {
      gives(@periods, lit)
        == (gives(had, lit) and (lit.day <= @today or light_through(had, lit.day) <= room))
    }
  }

  added = meter.added_by(reading, others, @periods)
  excess = @total() + added - @budget
  var cuts = List<Cut>()
  if excess > 0 {
    last_day = @last_day_that_frees(excess)
    if not may_shorten and first_day_after(@periods, last_day) is some(first_lost) {
      fail Refusal.needs_shortening(excess, first_lost)
    }

    kept = cut_all_short(@periods, last_day)
    cuts = showings_after(@periods, last_day)
      .map(id => Cut { showing_id: id, last_day: end_of(kept, id) })
    @periods = kept
  }

  prove every day: Date { light_through(had, day) <= all_light(had) }

  @extra += added
  cuts
}

// The latest day with at least this much light booked after it, or today if there's none.
fn Ledger.last_day_that_frees(self, excess: LuxHours) -> Date {
  proved require excess > 0
  spec room = all_light(@periods) - excess.units
  claim every day: Date {
    (day <= result) == (day <= @today or light_through(@periods, day) <= room)
  }

  claim result >= @today and (result == @today or light_through(@periods, result) <= room)

  var enough = @today, too_late = @periods.map(period => period.ends_on).max() else @today
  while time.days_between(enough, too_late) > 1 {
    invariant enough >= @today and (enough == @today or light_through(@periods, enough) <= room)
    invariant light_through(@periods, too_late) > room

    middle = Date.from_day_number(enough.day_number() + time.days_between(enough, too_late) / 2)
    if @booked_after(middle) >= excess { enough = middle } else { too_late = middle }
  }

  prove every day: Date {
    (day <= enough) == (day <= @today or light_through(@periods, day) <= room)
  } by {
    light_only_grows(@periods, day, enough)
    light_only_grows(@periods, too_late, day)
  }

  enough
}

fn Ledger.booked_after(self, day: Date) -> LuxHours {
  claim result.units == all_light(@periods) - light_through(@periods, day)

  @periods.sum(period => period.lux_hours()) - @periods.sum(period => period.lux_hours_through(day))
}

// Stops counting a reading, given the others that cover any of its days.
pub fn Ledger.void(edit self, reading: Exposure, others: [Exposure]) {
  claim @extra.units == (old @extra).units - light_from(reading, others, @periods)
  claim self == Ledger { ..old self, extra: @extra }

  @extra -= meter.added_by(reading, others, @periods)
}

// Adds a period to the object's showings.
fn Ledger.book(edit self, wanted: Period) {
  claim if succeeds { @held_reading is none }
  claim if fails Refusal.reading_held(id) { @held_reading == id }
  claim (succeeds or fails Refusal.reading_held(..))
    == (wanted.starts_on >= @today
      and (old self).lifetime_light() + wanted.light() <= @budget.units
      and every period in old @periods { not period.overlaps(wanted) })
  claim if succeeds {
    self == Ledger { ..old self, periods: old @periods + [wanted] }
  }

  claim if fails { self == old self }
  claim (fails Refusal.day_has_passed) == (wanted.starts_on < @today)
  claim never fails Refusal.showing_is_over

  @check_may_book(wanted)
  @periods.push(wanted)
}

// All of an object's new light has to pass this.
fn Ledger.check_may_book(self, wanted: Period) {
  if wanted.starts_on < @today { fail Refusal.day_has_passed }
  excess = @total() + wanted.lux_hours() - @budget
  if excess > 0 { fail Refusal.over_budget(excess) }
  if @periods.first_where(period => period.overlaps(wanted)) is some(other) {
    fail Refusal.clash(other.showing_id)
  }

  if @held_reading is some(id) { fail Refusal.reading_held(id) }
}

// Ends a showing on `last_day`, which frees the light of the days after it. If the showing would
// only have begun later, that cancels it.
pub fn Ledger.close(edit self, showing_id: Int, last_day: Date) {
  claim succeeds == (last_day >= @today)
  claim if fails { self == old self }
  claim self == Ledger { ..old self, periods: @periods }
  claim all_light(@periods) <= all_light(old @periods)
  claim if succeeds {
    all_light(@periods) == all_light(old @periods) - light_after(old @periods, showing_id, last_day)
  }

  claim if succeeds {
    every day: Date {
      light_on(@periods, day) == (old @periods).sum(period => {
        if period.showing_id == showing_id and day > last_day { 0 } else { period.light_on(day) }
      })
    }
  }

  claim if succeeds { has_all_but(@periods, old @periods, showing_id, last_day) }
  claim if succeeds { cuts_only(@periods, old @periods, showing_id, last_day) }

  if last_day < @today { fail Refusal.day_has_passed }
  @periods = cut_short(@periods, showing_id, last_day)
}

// Returns the periods with these days added, to the one that they continue if there is one. A
// change is asked of a showing's last period, so that has to hold all of its days after today.
fn joined(periods: [Period], more: Period) -> List<Period> {
  claim all_light(result) == all_light(periods) + more.light()
  claim every day: Date {
    light_on(result, day) == light_on(periods, day) + more.light_on(day)
  }

  claim every day: Date {
    light_through(result, day) == light_through(periods, day) + more.light_through(day)
  }

  claim every lit: LitDay {
    gives(result, lit) == (gives(periods, lit) or more.gives(lit))
  }

  claim if are_apart(periods) and every period in periods { not period.overlaps(more) } {
    are_apart(result)
  }

  var all = copy periods
  match periods.find_where(period => more.continues(period)) {
    some(at) => all[at] = periods[at].followed_by(more)
    none => all.push(more)
  }

  all
}

// Returns the periods, without the days that one showing has after `last_day`.
fn cut_short(periods: [Period], showing_id: Int, last_day: Date) -> List<Period> {
  claim is_cut_from(result, periods, showing_id, last_day)
  claim has_all_but(result, periods, showing_id, last_day)
  claim cuts_only(result, periods, showing_id, last_day)
  claim if are_apart(periods) { are_apart(result) }

  var kept = List<Period>()
  for at, period in periods {
    invariant is_cut_from(kept, periods[..at], showing_id, last_day)
    invariant has_all_but(kept, periods[..at], showing_id, last_day)
    invariant cuts_only(kept, periods[..at], showing_id, last_day)
    invariant if are_apart(periods) { are_apart(kept) }

    if period.showing_id != showing_id {
      kept.push(period)
    } else if period.through(last_day) is some(part) {
      kept.push(part)
    }
  }

  kept
}

// Returns the periods, without any days after `last_day`.
fn cut_all_short(periods: [Period], last_day: Date) -> List<Period> {
  claim has_all_through(result, periods, last_day)
  claim if are_apart(periods) { are_apart(result) }

  var kept = List<Period>()
  for at, period in periods {
    invariant has_all_through(kept, periods[..at], last_day)
    invariant if are_apart(periods) { are_apart(kept) }

    if period.through(last_day) is some(part) { kept.push(part) }
  }

  kept
}

// The first lit day after this one, if there is any.
fn first_day_after(periods: [Period], day: Date) -> Date? {
  periods.filter_map(period => period.after(day)?.starts_on).min()
}

// The showings that have a day after this one, in date order.
fn showings_after(periods: [Period], day: Date) -> List<Int> {
  var ids = List<Int>()
  for period in periods.sorted_by(period => period.starts_on) {
    if period.ends_on > day { ids.push_unique(period.showing_id) }
  }

  ids
}

fn end_of(periods: [Period], showing_id: Int) -> Date? {
  claim every period in periods {
    if period.showing_id == showing_id { result is some(last_day) and period.ends_on <= last_day }
  }

  claim if result is some(last_day) {
    any period in periods {
      period.showing_id == showing_id and period.ends_on == last_day
    }
  }

  periods
    .filter(period => period.showing_id == showing_id)
    .max_by(period => period.ends_on)?.ends_on
}

// ## Terms for claims
// These count light in hundredths of a lux-hour.

spec fn all_light(periods: [Period]) -> Int { periods.sum(period => period.light()) }

spec fn light_on(periods: [Period], day: Date) -> Int {
  periods.sum(period => period.light_on(day))
}

spec fn light_through(periods: [Period], day: Date) -> Int {
  periods.sum(period => period.light_through(day))
}

// The light that one showing has booked for the days after `day`.
spec fn light_after(periods: [Period], showing_id: Int, day: Date) -> Int {
  periods.sum(period => {
    if period.showing_id == showing_id { period.light() - period.light_through(day) } else { 0 }
  })
}

// How much more light counts with this reading than without it.
spec fn light_from(reading: Exposure, others: [Exposure], periods: [Period]) -> Int {
  meter.extra_light(others + [reading], periods) - meter.extra_light(others, periods)
}

spec fn Ledger.lifetime_light(self) -> Int { @prior.units + @extra.units + all_light(@periods) }

spec fn Ledger.room_for_showings(self) -> Int { @budget.units - @prior.units - @extra.units }

spec fn Ledger.added_light(self, proposal: Proposal) -> Int {
  match proposal {
    :showing(wanted) => wanted.light()
    :change(wanted) => wanted.light()
      - wanted.light_through(@today)
      - light_after(@periods, wanted.showing_id, @today)
  }
}

// Whether this day was approved, hasn't passed, and is later than all that its showing still has.
spec fn Ledger.has_lost(self, approved: Period, day: Date) -> Bool {
  approved.has(day) and day >= @today and every period in @periods {
    if period.showing_id == approved.showing_id { period.ends_on < day }
  }
}

// Whether a period has just those days, on the approved terms.
spec fn Ledger.are_lost_days(self, lost: Period, approved: Period) -> Bool {
  (lost.showing_id, lost.lux, lost.hours_per_day)
      == (approved.showing_id, approved.lux, approved.hours_per_day)
    and every day: Date { lost.has(day) == @has_lost(approved, day) }
}

// What every change keeps to, whatever the ledger held before it.
pub spec fn Ledger.may_follow(self, earlier: Ledger) -> Bool {
  (@today, @held_reading) == (earlier.today, earlier.held_reading)
    and @keeps_the_past_of(earlier)
    and @adds_no_excess_to(earlier)
    and (earlier.held_reading is none or @adds_no_light_to(earlier))
}

// Light that a showing has given is never taken back, and none is added to a day that has passed.
spec fn Ledger.keeps_the_past_of(self, earlier: Ledger) -> Bool {
  light_through(@periods, @today) >= light_through(earlier.periods, @today)
    and every day: Date {
      if day < @today { light_on(@periods, day) == light_on(earlier.periods, day) }
    }
    and every lit: LitDay {
      if lit.day <= @today and gives(earlier.periods, lit) { gives(@periods, lit) }
    }
}

// If the object is left over its budget, it was given no new light. And if its budget or its prior
// exposure was changed too, or its extra light went up, it has no light still to come.
spec fn Ledger.adds_no_excess_to(self, earlier: Ledger) -> Bool {
  is_reassessed = (@budget, @prior) != (earlier.budget, earlier.prior) or @extra > earlier.extra
  @lifetime_light() <= @budget.units
    or (@adds_no_light_to(earlier) and (not is_reassessed or @keeps_to_budget()))
}

pub spec fn Ledger.adds_no_light_to(self, earlier: Ledger) -> Bool {
  all_light(@periods) <= all_light(earlier.periods) and every lit: LitDay {
    if gives(@periods, lit) { gives(earlier.periods, lit) }
  }
}

// Each day's light was there before, or is what the proposal asks for.
pub spec fn Ledger.adds_only(self, proposal: Proposal, earlier: Ledger) -> Bool {
  wanted = match proposal {
    :showing(period) | :change(period) => period
  }

  every lit: LitDay {
    if gives(@periods, lit) { gives(earlier.periods, lit) or wanted.gives(lit) }
  }
}

// An object may already have had too much light, but then it has no more to come.
spec fn Ledger.keeps_to_budget(self) -> Bool {
  @lifetime_light() <= @budget.units or every period in @periods { period.ends_on <= @today }
}

spec fn are_in_order(periods: [Period]) -> Bool {
  every i in 0..periods.size {
    every j in 0..i { periods[j].ends_on < periods[i].starts_on }
  }
}

spec fn are_apart(periods: [Period]) -> Bool {
  every i in 0..periods.size {
    every j in 0..i {
      periods[i].ends_on < periods[j].starts_on or periods[j].ends_on < periods[i].starts_on
    }
  }
}

spec fn gives(periods: [Period], lit: LitDay) -> Bool {
  any period in periods { period.gives(lit) }
}

spec fn share_a_day_after(one: Period, other: Period, day: Date) -> Bool {
  claim result == any later: Date { later > day and one.has(later) and other.has(later) }

  last = if one.ends_on < other.ends_on { one.ends_on } else { other.ends_on }
  last > day and one.has(last) and other.has(last)
}

// What's kept has the same days on the same terms, except for one showing's after `last_day`.
spec fn has_all_but(kept: [Period], periods: [Period], showing_id: Int, last_day: Date) -> Bool {
  every lit: LitDay {
    is_cut = lit.showing_id == showing_id and lit.day > last_day
    gives(kept, lit) == (gives(periods, lit) and not is_cut)
  }
}

// One showing's periods end by `last_day`, and the others are just as they were.
spec fn cuts_only(kept: [Period], periods: [Period], showing_id: Int, last_day: Date) -> Bool {
  every period in periods { period.showing_id == showing_id or kept.has(period) }
    and every part in kept {
      if part.showing_id == showing_id { part.ends_on <= last_day } else { periods.has(part) }
    }
}

// What's kept has all of the light but that of the days that were cut, and has no new days.
spec fn is_cut_from(kept: [Period], periods: [Period], showing_id: Int, last_day: Date) -> Bool {
  all_light(kept) == all_light(periods) - light_after(periods, showing_id, last_day)
    and all_light(kept) <= all_light(periods)
    and every day: Date {
      light_on(kept, day) == periods.sum(period => {
        if period.showing_id == showing_id and day > last_day { 0 } else { period.light_on(day) }
      })
    }
    and every day: Date {
      if day <= last_day { light_through(kept, day) == light_through(periods, day) }
    }
    and every part in kept {
      any period in periods {
        period.starts_on <= part.starts_on and part.ends_on <= period.ends_on
      }
    }
}

// What's kept has the same days on the same terms up to `last_day`, and none after it.
spec fn has_all_through(kept: [Period], periods: [Period], last_day: Date) -> Bool {
  all_light(kept) == light_through(periods, last_day)
    and all_light(kept) <= all_light(periods)
    and every lit: LitDay {
      gives(kept, lit) == (gives(periods, lit) and lit.day <= last_day)
    }
    and every day: Date {
      if day <= last_day { light_on(kept, day) == light_on(periods, day) }
    }
    and every day: Date {
      if day <= last_day { light_through(kept, day) == light_through(periods, day) }
    }
    and every part in kept {
      part.ends_on <= last_day and any period in periods {
        period.starts_on <= part.starts_on and part.ends_on <= period.ends_on
      }
    }
    and (kept == periods or any period in periods { period.ends_on > last_day })
}

proof fn light_only_grows(periods: [Period], day: Date, later: Date) {
  claim if day <= later { light_through(periods, day) <= light_through(periods, later) }
  claim light_through(periods, day) <= all_light(periods)
}
