// The rules that the database checks at each commit, whoever writes. All of these are in force. The
// server has already decided the same things, so they only stop a bug or another program's write.
// The tables' own constraints, and the one on accession numbers, are in database.stet.
//
// The database doesn't work out the museum's date. So a transaction whose rules depend on the date
// stamps the object with it, and with its own `now()`. For one that doesn't, a rule takes the
// strictest date that it is anywhere, from 12 hours behind UTC to 14 ahead.
part of database

// ## Budgets

// New light has to fit, along with prior exposure, extra light and every other period.
const period_is_within_budget_with_extra = db_rules.on_insert(
  "period_is_within_budget_with_extra",
  "period",
  """
    (select budget_lux_hours - prior_lux_hours - extra_lux_hours
      from object where object.id = new.object_id)
      >= (select coalesce(sum(lux * hours_per_day * (ends_on - starts_on + 1)), 0)
          from period where period.object_id = new.object_id)
    """,
)

// A new budget, a new prior exposure or more extra light may leave an object over budget, since
// that can be the truth, but only if it has no light booked after today.
const budget_covers_booked_light_with_extra = db_rules.on_update(
  "budget_covers_booked_light_with_extra",
  "object",
  """
    (new.budget_lux_hours = old.budget_lux_hours and new.prior_lux_hours = old.prior_lux_hours
        and new.extra_lux_hours <= old.extra_lux_hours)
      or new.budget_lux_hours - new.prior_lux_hours - new.extra_lux_hours
        >= (select coalesce(sum(lux * hours_per_day * (ends_on - starts_on + 1)), 0)
            from period where period.object_id = new.id)
      or not exists (
        select 1 from period where period.object_id = new.id
          and period.ends_on > coalesce(
            case when new.stamped_at = now() then new.stamped_on end,
            (now() at time zone 'UTC' - interval '12 hours')::date))
    """,
)

// Not even a reading that adds nothing may leave its object over budget with light to come.
const unheld_reading_leaves_room_for_bookings = db_rules.on_insert(
  "unheld_reading_leaves_room_for_bookings",
  "reading",
  """
    new.held or (select budget_lux_hours - prior_lux_hours - extra_lux_hours
      from object where object.id = new.object_id)
      >= (select coalesce(sum(lux * hours_per_day * (ends_on - starts_on + 1)), 0)
          from period where period.object_id = new.object_id)
      or not exists (
        select 1 from period
        where period.object_id = new.object_id and period.ends_on > new.recorded_on)
    """,
)

// ## Periods

// An object has one showing a day at most.
const period_has_its_days_alone = db_rules.on_insert(
  "period_has_its_days_alone",
  "period",
  """
    (select count(*) from period where period.object_id = new.object_id
      and period.starts_on <= new.ends_on and new.starts_on <= period.ends_on) <= 1
    """,
)

// Light is booked for a showing, which is a request that was approved.
const period_is_a_showings = db_rules.on_insert(
  "period_is_a_showings",
  "period",
  """
    exists (
      select 1 from request
      where request.id = new.showing_id and request.object_id = new.object_id
        and request.status = 'approved' and request.amends is null)
    """,
)

// A period that has begun may only be replaced by one that has the same days up to today.
const lit_days_are_kept = db_rules.on_delete(
  "lit_days_are_kept",
  "period",
  """
    coalesce(
      (select ends_on from period
        where period.object_id = old.object_id and period.starts_on = old.starts_on
          and period.showing_id = old.showing_id
          and period.lux = old.lux and period.hours_per_day = old.hours_per_day),
      old.starts_on - 1)
    >= least(
      old.ends_on,
      coalesce(
        (select stamped_on from object where object.id = old.object_id and stamped_at = now()),
        (now() at time zone 'UTC' + interval '14 hours')::date))
    """,
)

// A period may lose days that are still to come. That adds no light, so it needs no budget.
const period_only_loses_days_to_come = db_rules.on_update(
  "period_only_loses_days_to_come",
  "period",
  """
    new.object_id = old.object_id and new.showing_id = old.showing_id
      and new.starts_on = old.starts_on
      and new.lux = old.lux and new.hours_per_day = old.hours_per_day
      and new.ends_on < old.ends_on
      and new.ends_on >= coalesce(
        (select stamped_on from object where object.id = old.object_id and stamped_at = now()),
        (now() at time zone 'UTC' + interval '14 hours')::date)
    """,
)

// ## Requests

// A request can't skip its decision by starting with one, and only a registrar makes that.
const request_starts_waiting =
  db_rules.on_insert("request_starts_waiting", "request", "new.status = 'waiting'")

const decision_is_a_registrars = db_rules.on_update(
  "decision_is_a_registrars",
  "request",
  """
    new.status in ('waiting', 'withdrawn')
      or exists (select 1 from account where account.id = new.settled_by and role = 'registrar')
    """,
)

// A request only changes while it waits. The budget only counts periods, so an approval that added
// none would go uncounted.
const approval_books_its_light = db_rules.on_update(
  "approval_books_its_light",
  "request",
  """
    old.status = 'waiting' and (new.status <> 'approved' or exists (
      select 1 from period
      where period.object_id = new.object_id
        and period.showing_id = coalesce(new.amends, new.id)
        and (period.starts_on = new.starts_on or new.amends is not null)
        and period.ends_on = new.ends_on
        and period.lux = new.lux and period.hours_per_day = new.hours_per_day))
    """,
)

// ## Readings

// What an object's readings add is kept with it, so that a budget check needn't go through them.
// That's the light of each day at its brightest, less what was approved, and with held and void
// readings left out.
//
// A row for each day of each reading would be too slow, so the calendar is cut into blocks of 512
// days, with a bit for each. From the brightest down, a period or a reading counts for the days
// that aren't yet taken.
const extra_light_is_what_unheld_readings_add = db_rules.always(
  "extra_light_is_what_unheld_readings_add",
  "object",
  """
    extra_lux_hours = case
      when not exists (select 1 from reading where reading.object_id = object.id) then 0
      else (
        select coalesce(sum(ranked.daily * (
          bit_count(coalesce(ranked.days & ~ranked.taken, ranked.days))
            - case when ranked.is_approved then bit_count(ranked.days) else 0 end)), 0)
        from (
          select lit.daily, lit.is_approved, bits.days, bit_or(bits.days) over (
            partition by blocks.block order by lit.daily desc
            rows between unbounded preceding and 1 preceding) as taken
          from (
            select starts_on - date '0001-01-01' as first_day,
              ends_on - date '0001-01-01' as last_day,
              lux * hours_per_day as daily, true as is_approved
            from period where period.object_id = object.id
            union all
            select starts_on - date '0001-01-01', ends_on - date '0001-01-01',
              lux * hours_per_day, false
            from reading where reading.object_id = object.id and voided_by is null and not held) lit,
          lateral (select generate_series(lit.first_day / 512, lit.last_day / 512) as block) blocks,
          lateral (
            select (~0::bit(512) >> greatest(lit.first_day - blocks.block * 512, 0))
              & (~0::bit(512) << greatest(blocks.block * 512 + 511 - lit.last_day, 0)) as days) bits) ranked)
      end
    """,
)

// The table only takes days that were over at `recorded_at`, so that has to be the true time.
const reading_is_recorded_now = db_rules.on_insert(
  "reading_is_recorded_now",
  "reading",
  "new.recorded_at = now() and new.voided_by is null",
)

// A reading is a record of what happened, so a registrar's void is the only way to correct one.
const reading_is_kept = db_rules.on_delete("reading_is_kept", "reading", "false")

const reading_is_only_voided = db_rules.on_update(
  "reading_is_only_voided",
  "reading",
  """
    old.voided_by is null
      and exists (select 1 from account where account.id = new.voided_by and role = 'registrar')
      and new.id = old.id and new.object_id = old.object_id
      and new.starts_on = old.starts_on and new.ends_on = old.ends_on
      and new.lux = old.lux and new.hours_per_day = old.hours_per_day
      and new.note is not distinct from old.note and new.shortened = old.shortened
      and new.recorded_by = old.recorded_by
      and new.recorded_at = old.recorded_at and new.recorded_on = old.recorded_on
    """,
)

const held_is_final = db_rules.on_update("held_is_final", "reading", "new.held = old.held")

// A held reading may be true, so its object gets no more light until it has been dealt with. That
// takes two rules, since a reinstatement only adds a period, and the approval of an earlier end may
// add none.
const held_reading_stops_new_light = db_rules.on_insert(
  "held_reading_stops_new_light",
  "period",
  """
    not exists (
      select 1 from reading
      where reading.object_id = new.object_id and held and voided_by is null)
    """,
)

const held_reading_stops_approvals = db_rules.on_update(
  "held_reading_stops_approvals",
  "request",
  """
    new.status <> 'approved' or not exists (
      select 1 from reading
      where reading.object_id = new.object_id and held and voided_by is null)
    """,
)

// ## Handovers

// Only the latest completed handover counts, so an earlier one can't be used again.
const object_moves_by_handover = db_rules.on_update(
  "object_moves_by_handover",
  "object",
  """
    new.location_id = old.location_id or exists (
      select 1 from handover
      where handover.object_id = new.id
        and handover.from_location_id = old.location_id
        and handover.to_location_id = new.location_id
        and handover.id = (
          select max(done.id) from handover done
          where done.object_id = new.id and done.status = 'completed'))
    """,
)

// Custody is looked at when a side signs, since a signature stands if that ends later.
const handover_starts_unsigned = db_rules.on_insert(
  "handover_starts_unsigned",
  "handover",
  "new.released_by is null and new.received_by is null",
)

const releaser_has_custody = db_rules.on_update(
  "releaser_has_custody",
  "handover",
  """
    new.released_by is not distinct from old.released_by
      or old.released_by is null and exists (
        select 1 from custody
        where custody.location_id = new.from_location_id
          and custody.custodian_id = new.released_by)
    """,
)

const receiver_has_custody = db_rules.on_update(
  "receiver_has_custody",
  "handover",
  """
    new.received_by is not distinct from old.received_by
      or old.received_by is null and exists (
        select 1 from custody
        where custody.location_id = new.to_location_id
          and custody.custodian_id = new.received_by)
    """,
)

// Otherwise a signature could be turned to another move, or an earlier handover used again.
const handover_keeps_its_subject = db_rules.on_update(
  "handover_keeps_its_subject",
  "handover",
  """
    new.id = old.id and new.object_id = old.object_id
      and new.from_location_id = old.from_location_id
      and new.to_location_id = old.to_location_id
    """,
)

const closed_handover_is_final =
  db_rules.on_update("closed_handover_is_final", "handover", "old.status = 'open'")

const completed_handover_is_kept =
  db_rules.on_delete("completed_handover_is_kept", "handover", "old.status <> 'completed'")

// ## Accounts

// The rules above go by the role of whoever decided, voided or signed.
const role_is_final = db_rules.on_update("role_is_final", "account", "new.role = old.role")

const custody_is_a_custodians = db_rules.always(
  "custody_is_a_custodians",
  "custody",
  "(select role from account where account.id = custody.custodian_id) = 'custodian'",
)

// ## Rows that have to stay

// A rule about a row's updates doesn't see another row being put in its place.
const object_is_kept = db_rules.on_delete("object_is_kept", "object", "false")
const object_keeps_its_id = db_rules.on_update("object_keeps_its_id", "object", "new.id = old.id")
const account_is_kept = db_rules.on_delete("account_is_kept", "account", "false")

const account_keeps_its_id =
  db_rules.on_update("account_keeps_its_id", "account", "new.id = old.id")

const settled_request_is_kept =
  db_rules.on_delete("settled_request_is_kept", "request", "old.status = 'waiting'")

// Otherwise the next start could fix another zone, and so turn the date back.
const time_zone_is_kept = db_rules.on_delete("time_zone_is_kept", "museum", "false")
