// What a meter's readings add to the light that was approved. Each day counts once, at its
// greatest.
import sql { Row }
import time { Date }
import ./light { DailyHours, Lux, LuxHours, Period }

// How a reading says that an object was lit, on show or not. Both ends are included.
pub data Exposure { starts_on: Date, ends_on: Date, lux: Lux, hours_per_day: DailyHours }

pub Exposure is Row

// How much more light counts with this reading than without it.
pub fn added_by(reading: Exposure, others: [Exposure], periods: [Period]) -> LuxHours {
  var added: LuxHours = 0
  for day in reading.starts_on.through(reading.ends_on) {
    added += max(reading.lux_hours_on(day) - counted_on(day, others, periods), 0)
  }

  added
}

fn counted_on(day: Date, readings: [Exposure], periods: [Period]) -> LuxHours {
  var greatest = periods.sum(period => period.lux_hours_on(day))
  for reading in readings { greatest = max(greatest, reading.lux_hours_on(day)) }
  greatest
}

fn Exposure.lux_hours_on(self, day: Date) -> LuxHours {
  if @starts_on <= day <= @ends_on { LuxHours.units(@lux * @hours_per_day.units) } else { 0 }
}
