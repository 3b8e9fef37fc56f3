// What a meter's readings add to the light that was approved. Each day counts once, at its
// greatest.
import sql { Row }
import time { Date, DayNumber }
import ./light { DailyHours, Lux, LuxHours, Period }

// How a reading says that an object was lit, on show or not. Both ends are included.
pub data Exposure { starts_on: Date, ends_on: Date, lux: Lux, hours_per_day: DailyHours }

pub Exposure is Row

// How much more light counts with this reading than without it.
pub fn added_by(reading: Exposure, others: [Exposure], periods: [Period]) -> LuxHours {
  claim result.units == extra_light(others + [reading], periods) - extra_light(others, periods)
  claim result >= 0

  first = reading.starts_on.day_number()
  var counted = approved_by_day(periods, reading.starts_on, reading.ends_on)
  for done, other in others {
    invariant every at, light in counted {
      light.units == counted_on(first + at, others[..done], periods)
    }

    raise_to(edit counted, first, other)
  }

  proof only_its_days_change(reading, others, periods)
  counted.sum(so_far => max(reading.daily() - so_far, 0))
}

fn approved_by_day(periods: [Period], from: Date, to: Date) -> List<LuxHours> {
  claim result.size == max(to.day_number() - from.day_number() + 1, 0)
  claim every at, light in result { light.units == approved_on(from.day_number() + at, periods) }

  near = periods.filter(period => period.starts_on <= to and from <= period.ends_on)

  from.through(to).map(day => approved_for(day, near))
}

fn approved_for(day: Date, periods: [Period]) -> LuxHours {
  claim result.units == approved_on(day.day_number(), periods)

  periods.sum(period => period.lux_hours_on(day))
}

// `counted` has the light of each day from the one numbered `first`.
fn raise_to(edit counted: List<LuxHours>, first: DayNumber, reading: Exposure) {
  claim counted.size == old counted.size
  claim every at, light in counted {
    light.units
      == if reading.covers(first + at) {
        max((old counted)[at].units, reading.light())
      } else {
        (old counted)[at].units
      }
  }

  from = max(reading.starts_on.day_number() - first, 0)
  to = min(reading.ends_on.day_number() - first + 1, counted.size)
  for at in from..to { counted[at] = max(counted[at], reading.daily()) }
}

fn Exposure.daily(self) -> LuxHours { LuxHours.units(@lux * @hours_per_day.units) }

// ## Terms for claims
// These count light in hundredths of a lux-hour, and know a day by its number.

const calendar_start = -719_528  // The first day of the year 0.
const calendar_end = 2_932_897   // The day after the last of 9999.

// What readings add to the approved light, over the whole calendar.
pub spec fn extra_light(readings: [Exposure], periods: [Period]) -> Int {
  extra_between(calendar_start, calendar_end, readings, periods)
}

spec fn extra_between(from: Int, to: Int, readings: [Exposure], periods: [Period]) -> Int {
  range_list(from, to).sum(day => counted_on(day, readings, periods) - approved_on(day, periods))
}

spec fn counted_on(day: Int, readings: [Exposure], periods: [Period]) -> Int {
  // It's the greatest among what was approved and the readings that cover the day.
  claim result >= approved_on(day, periods)
  claim every reading in readings {
    if reading.covers(day) { result >= reading.light() }
  }

  claim result == approved_on(day, periods)
    or any reading in readings { reading.covers(day) and result == reading.light() }

  last = readings.last() else return approved_on(day, periods)
  before = counted_on(day, readings[..readings.size - 1], periods)
  if last.covers(day) { max(before, last.light()) } else { before }
}

spec fn approved_on(day: Int, periods: [Period]) -> Int {
  periods.sum(period => {
    is_lit = period.starts_on.day_number() <= day <= period.ends_on.day_number()
    if is_lit { period.lux * period.hours_per_day.units } else { 0 }
  })
}

spec fn Exposure.covers(self, day: Int) -> Bool {
  @starts_on.day_number() <= day <= @ends_on.day_number()
}

spec fn Exposure.light(self) -> Int { @lux * @hours_per_day.units }

// Neither the order of readings matters, nor how often one is repeated.
pub proof fn order_is_ignored(one: [Exposure], other: [Exposure], periods: [Period]) {
  require every reading in one { other.has(reading) }, every reading in other { one.has(reading) }
  claim extra_light(one, periods) == extra_light(other, periods)

  prove every day: Int {
    counted_on(day, one, periods) == counted_on(day, other, periods)
  }
}

proof fn only_its_days_change(reading: Exposure, others: [Exposure], periods: [Period]) {
  spec first = reading.starts_on.day_number()
  spec end = max(reading.ends_on.day_number() + 1, first)
  claim extra_light(others + [reading], periods) - extra_light(others, periods)
    == range_list(first, end).sum(day => max(reading.light() - counted_on(day, others, periods), 0))

  spec all = others + [reading]
  prove every day: Int {
    counted_on(day, all, periods)
      == if reading.covers(day) {
        max(counted_on(day, others, periods), reading.light())
      } else {
        counted_on(day, others, periods)
      }
  }

  prove extra_between(calendar_start, first, all, periods)
    == extra_between(calendar_start, first, others, periods)
  prove extra_between(end, calendar_end, all, periods)
    == extra_between(end, calendar_end, others, periods)
  prove extra_between(first, end, all, periods) - extra_between(first, end, others, periods)
    == range_list(first, end).sum(day => max(reading.light() - counted_on(day, others, periods), 0))
}
