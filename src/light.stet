// The arithmetic of light. Amounts are exact, to a hundredth of a lux-hour.
import json { Json }
import sql { Row }
import time { Date }

pub type LuxHours = Decimal(2)

// A budget, or an exposure that a registrar enters. The limit only keeps sums from overflowing.
pub type Amount = LuxHours where 0 <= it <= 1_000_000_000_000

pub type Lux = Int where 1 <= it <= 200_000  // Direct sunlight is about 100,000.

pub type Hours = Decimal(2)
pub type DailyHours = Hours where 0 < it <= 24

// A run of days on which a showing lights its object in the same way. Both ends are included.
pub data Period {
  showing_id: Int,
  starts_on: Date,
  ends_on: Date,
  lux: Lux,
  hours_per_day: DailyHours,
} where starts_on <= ends_on

pub Period is Json
pub Period is Row

pub fn Period.lux_hours(self) -> LuxHours {
  claim result.units == @light() and result > 0

  days = time.days_between(@starts_on, @ends_on) + 1
  LuxHours.units(@lux * @hours_per_day.units * days)
}

pub fn Period.lux_hours_on(self, day: Date) -> LuxHours {
  claim result.units == @light_on(day) and result >= 0

  if @starts_on <= day <= @ends_on { LuxHours.units(@lux * @hours_per_day.units) } else { 0 }
}

pub fn Period.lux_hours_after(self, day: Date) -> LuxHours {
  claim result.units == @light() - @light_through(day) and result >= 0

  if @after(day) is some(part) { part.lux_hours() } else { 0 }
}

pub fn Period.lux_hours_through(self, day: Date) -> LuxHours {
  claim result.units == @light_through(day) and result >= 0

  if @through(day) is some(part) { part.lux_hours() } else { 0 }
}

pub fn Period.overlaps(self, other: Period) -> Bool {
  claim result == any day: Date { @has(day) and other.has(day) }

  @starts_on <= other.ends_on and other.starts_on <= @ends_on
}

// Whether this is `whole` with an earlier end.
pub fn Period.is_start_of(self, whole: Period) -> Bool {
  @ends_on < whole.ends_on and whole.through(@ends_on) == self
}

// Whether this carries on from the day after `earlier`, for the same showing and on the same terms.
pub fn Period.continues(self, earlier: Period) -> Bool {
  time.days_between(earlier.ends_on, @starts_on) == 1
    and (@showing_id, @lux, @hours_per_day)
      == (earlier.showing_id, earlier.lux, earlier.hours_per_day)
}

// The one period that has the days of both.
pub fn Period.followed_by(self, more: Period) -> Period {
  proved require more.continues(self)
  claim result.light() == @light() + more.light()
  claim every day: Date { result.has(day) == (@has(day) or more.has(day)) }
  claim every day: Date { result.light_on(day) == @light_on(day) + more.light_on(day) }
  claim every day: Date {
    result.light_through(day) == @light_through(day) + more.light_through(day)
  }

  claim every lit: LitDay { result.gives(lit) == (@gives(lit) or more.gives(lit)) }

  prove every day: Date { (more.starts_on <= day) == (@ends_on < day) }

  Period { ..self, ends_on: more.ends_on }
}

// The part of the period that's on or after `first_day`, if any is.
pub fn Period.since(self, first_day: Date) -> Period? {
  if @ends_on < first_day { return none }
  if first_day <= @starts_on { return self }
  Period { ..self, starts_on: first_day }
}

// The part of the period that's on or before `last_day`, if any is.
pub fn Period.through(self, last_day: Date) -> Period? {
  if last_day < @starts_on { return none }
  if @ends_on <= last_day { return self }
  Period { ..self, ends_on: last_day }
}

// The part of the period that's after `day`, if any is.
pub fn Period.after(self, day: Date) -> Period? {
  claim (result is none) == (@ends_on <= day)
  claim if result is some(part) {
    part == Period { ..self, starts_on: part.starts_on }
      and part.starts_on > day
      and part.light() == @light() - @light_through(day)
      and every later: Date { part.has(later) == (@has(later) and later > day) }
  }

  if @ends_on <= day { return none }
  if day < @starts_on { return self }
  next = Date.from_day_number(day.day_number() + 1)
  prove every later: Date { (next <= later) == (day < later) } by {
    prove (next <= later) == (next.day_number() <= later.day_number())
  }

  Period { ..self, starts_on: next }
}

// ## Terms for claims
// These count light in hundredths of a lux-hour.

pub spec fn Period.has(self, day: Date) -> Bool { @starts_on <= day <= @ends_on }

// One day of one showing, with its terms.
pub spec data LitDay { day: Date, showing_id: Int, lux: Lux, hours_per_day: DailyHours }

pub spec fn Period.gives(self, lit: LitDay) -> Bool {
  @has(lit.day)
    and @showing_id == lit.showing_id
    and @lux == lit.lux
    and @hours_per_day == lit.hours_per_day
}

pub spec fn Period.light_on(self, day: Date) -> Int {
  if @has(day) { @lux * @hours_per_day.units } else { 0 }
}

pub spec fn Period.light_through(self, day: Date) -> Int {
  days = min(day.day_number(), @ends_on.day_number()) - @starts_on.day_number() + 1
  if days > 0 { @lux * @hours_per_day.units * days } else { 0 }
}

pub spec fn Period.light(self) -> Int {
  @lux * @hours_per_day.units * (@ends_on.day_number() - @starts_on.day_number() + 1)
}
