// The terms for claims about lists of periods, which count light in hundredths of a lux-hour.
// They're written apart from schedule.stet, so that one slip can't change both.
import time { Date }
import ./light { LitDay, Period }
import ./schedule { Showings }

pub spec fn all_light(periods: [Period]) -> Int { periods.sum(period => period.light()) }

pub spec fn light_on(periods: [Period], day: Date) -> Int {
  periods.sum(period => period.light_on(day))
}

pub spec fn light_through(periods: [Period], day: Date) -> Int {
  periods.sum(period => period.light_through(day))
}

// The light that one showing has booked for the days after `day`.
pub spec fn light_after(periods: [Period], showing_id: Int, day: Date) -> Int {
  periods.sum(period => {
    if period.showing_id == showing_id { period.light() - period.light_through(day) } else { 0 }
  })
}

pub spec fn are_in_order(periods: [Period]) -> Bool {
  every i in 0..periods.size {
    every j in 0..i { periods[j].ends_on < periods[i].starts_on }
  }
}

pub spec fn are_apart(periods: [Period]) -> Bool {
  every i in 0..periods.size {
    every j in 0..i {
      periods[i].ends_on < periods[j].starts_on or periods[j].ends_on < periods[i].starts_on
    }
  }
}

pub spec fn gives(periods: [Period], lit: LitDay) -> Bool {
  any period in periods { period.gives(lit) }
}

pub spec fn share_a_day_after(one: Period, other: Period, day: Date) -> Bool {
  claim result == any later: Date { later > day and one.has(later) and other.has(later) }

  last = if one.ends_on < other.ends_on { one.ends_on } else { other.ends_on }
  last > day and one.has(last) and other.has(last)
}

spec fn is_among(which: Showings, showing_id: Int) -> Bool {
  match which {
    :all => true
    :only(id) => id == showing_id
  }
}

// What's kept has the same days on the same terms, except for these showings' after `last_day`.
pub spec fn has_all_but(
  kept: [Period],
  periods: [Period],
  which: Showings,
  last_day: Date,
) -> Bool {
  every lit: LitDay {
    is_cut = is_among(which, lit.showing_id) and lit.day > last_day
    gives(kept, lit) == (gives(periods, lit) and not is_cut)
  }
}

// These showings' periods end by `last_day`, and the others are just as they were.
pub spec fn cuts_only(kept: [Period], periods: [Period], which: Showings, last_day: Date) -> Bool {
  every period in periods { is_among(which, period.showing_id) or kept.has(period) }
    and every part in kept {
      if is_among(which, part.showing_id) { part.ends_on <= last_day } else { periods.has(part) }
    }
}

// What's kept has all of the light but that of the days that were cut, and has no new days.
pub spec fn is_cut_from(
  kept: [Period],
  periods: [Period],
  which: Showings,
  last_day: Date,
) -> Bool {
  light_left = match which {
    :all => light_through(periods, last_day)
    :only(id) => all_light(periods) - light_after(periods, id, last_day)
  }

  all_light(kept) == light_left
    and all_light(kept) <= all_light(periods)
    and every day: Date {
      light_on(kept, day) == periods.sum(period => {
        if is_among(which, period.showing_id) and day > last_day { 0 } else { period.light_on(day) }
      })
    }
    and every day: Date {
      if day <= last_day { light_through(kept, day) == light_through(periods, day) }
    }
    and every part in kept {
      any period in periods {
        period.starts_on <= part.starts_on and part.ends_on <= period.ends_on
      }
    }
    and (kept == periods or any period in periods { period.ends_on > last_day })
}

pub proof fn light_only_grows(periods: [Period], day: Date, later: Date) {
  claim if day <= later { light_through(periods, day) <= light_through(periods, later) }
  claim light_through(periods, day) <= all_light(periods)
}
