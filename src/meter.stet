// What a meter's readings add to the light that was approved. Each day counts once, at its
// greatest.
import sql { Row }
import time { Date, DayNumber }
import ./light { DailyHours, Lux, LuxHours, Period }

// How a reading says that an object was lit, on show or not. Both ends are included.
pub data Exposure { starts_on: Date, ends_on: Date, lux: Lux, hours_per_day: DailyHours }

pub Exposure is Row

// How much more light counts with this reading than without it.
pub fn added_by(reading: Exposure, others: [Exposure], periods: [Period]) -> LuxHours {
  first = reading.starts_on.day_number()
  var counted = approved_by_day(periods, reading.starts_on, reading.ends_on)
  for other in others { raise_to(edit counted, first, other) }

  counted.sum(so_far => max(reading.daily() - so_far, 0))
}

fn approved_by_day(periods: [Period], from: Date, to: Date) -> List<LuxHours> {
  near = periods.filter(period => period.starts_on <= to and from <= period.ends_on)
  from.through(to).map(day => near.sum(period => period.lux_hours_on(day)))
}

// `counted` has the light of each day from the one numbered `first`.
fn raise_to(edit counted: List<LuxHours>, first: DayNumber, reading: Exposure) {
  from = max(reading.starts_on.day_number() - first, 0)
  to = min(reading.ends_on.day_number() - first + 1, counted.size)
  for at in from..to { counted[at] = max(counted[at], reading.daily()) }
}

fn Exposure.daily(self) -> LuxHours { LuxHours.units(@lux * @hours_per_day.units) }
