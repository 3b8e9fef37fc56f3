// Sums, searches and edits on a schedule, which is the list of an object's periods. The rules on
// when one may change are in ledger.stet.
import time { Date }
import ./light { LitDay, LuxHours, Period }
import ./schedule_spec {
  all_light, are_apart, cuts_only, gives, has_all_but, is_cut_from, light_after, light_on,
  light_only_grows, light_through,
}

// The period that has a showing's last day, unless it has no days.
pub fn last_period(periods: [Period], showing_id: Int) -> Period? {
  claim every period in periods {
    if period.showing_id == showing_id { result is some(last) and period.ends_on <= last.ends_on }
  }

  claim if result is some(last) { periods.has(last) and last.showing_id == showing_id }

  periods.filter(period => period.showing_id == showing_id).max_by(period => period.ends_on)
}

// The light that all of the showings give after this day.
fn lux_hours_after(periods: [Period], day: Date) -> LuxHours {
  claim result.units == all_light(periods) - light_through(periods, day)

  periods.sum(period => period.lux_hours()) - periods.sum(period => period.lux_hours_through(day))
}

// The light that one showing has still to give, after today.
pub fn left_in_showing(periods: [Period], showing_id: Int, today: Date) -> LuxHours {
  claim result.units == light_after(periods, showing_id, today)

  var left: LuxHours = 0
  for period in periods {
    if period.showing_id == showing_id { left += period.lux_hours_after(today) }
  }

  left
}

// The latest day with at least this much light booked after it, or today if there's none.
pub fn last_day_that_frees(periods: [Period], excess: LuxHours, today: Date) -> Date {
  proved require excess > 0
  spec room = all_light(periods) - excess.units
  claim every day: Date {
    (day <= result) == (day <= today or light_through(periods, day) <= room)
  }

  claim result >= today and (result == today or light_through(periods, result) <= room)

  var enough = today, too_late = periods.map(period => period.ends_on).max() else today
  while time.days_between(enough, too_late) > 1 {
    invariant enough >= today and (enough == today or light_through(periods, enough) <= room)
    invariant light_through(periods, too_late) > room

    middle = Date.from_day_number(enough.day_number() + time.days_between(enough, too_late) / 2)
    if lux_hours_after(periods, middle) >= excess { enough = middle } else { too_late = middle }
  }

  prove every day: Date {
    (day <= enough) == (day <= today or light_through(periods, day) <= room)
  } by {
    light_only_grows(periods, day, enough)
    light_only_grows(periods, too_late, day)
  }

  enough
}

// Returns the periods with these days added, to the one that they continue if there is one. A
// change is asked of a showing's last period, so that has to hold all of its days after today.
pub fn joined(periods: [Period], more: Period) -> List<Period> {
  claim all_light(result) == all_light(periods) + more.light()
  claim every day: Date {
    light_on(result, day) == light_on(periods, day) + more.light_on(day)
  }

  claim every day: Date {
    light_through(result, day) == light_through(periods, day) + more.light_through(day)
  }

  claim every lit: LitDay {
    gives(result, lit) == (gives(periods, lit) or more.gives(lit))
  }

  claim if are_apart(periods) and every period in periods { not period.overlaps(more) } {
    are_apart(result)
  }

  var all = copy periods
  match periods.find_where(period => more.continues(period)) {
    some(at) => all[at] = periods[at].followed_by(more)
    none => all.push(more)
  }

  all
}

pub type Showings = all | only(showing_id: Int)

// Returns the periods, without the days that these showings have after `last_day`.
pub fn cut_short(periods: [Period], which: Showings, last_day: Date) -> List<Period> {
  claim is_cut_from(result, periods, which, last_day)
  claim has_all_but(result, periods, which, last_day)
  claim cuts_only(result, periods, which, last_day)
  claim if are_apart(periods) { are_apart(result) }

  var kept = List<Period>()
  for at, period in periods {
    invariant is_cut_from(kept, periods[..at], which, last_day)
    invariant has_all_but(kept, periods[..at], which, last_day)
    invariant cuts_only(kept, periods[..at], which, last_day)
    invariant if are_apart(periods) { are_apart(kept) }

    if which is :only(id) and period.showing_id != id {
      kept.push(period)
    } else if period.through(last_day) is some(part) {
      kept.push(part)
    }
  }

  kept
}

// The first lit day after this one, if there is any.
pub fn first_day_after(periods: [Period], day: Date) -> Date? {
  periods.filter_map(period => period.after(day)?.starts_on).min()
}

// The showings that have a day after this one, in date order.
pub fn showings_after(periods: [Period], day: Date) -> List<Int> {
  var ids = List<Int>()
  for period in periods.sorted_by(period => period.starts_on) {
    if period.ends_on > day { ids.push_unique(period.showing_id) }
  }

  ids
}
