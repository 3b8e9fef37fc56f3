// Rules that are no longer in force. A step that has run can't be edited or removed, so the
// migrations still add each of these, and later drop it. database_rules.stet has their successors.
import server/db_rules

// Replaced by period_only_loses_days_to_come, so that an object that's over budget can have its
// showing ended.
pub const period_is_replaced_not_edited =
  db_rules.on_update("period_is_replaced_not_edited", "period", "false")

// Replaced by period_is_within_budget_with_extra, which counts extra light.
pub const period_is_within_budget = db_rules.on_insert(
  "period_is_within_budget",
  "period",
  """
    (select budget_lux_hours - prior_lux_hours from object where object.id = new.object_id)
      >= (select coalesce(sum(lux * hours_per_day * (ends_on - starts_on + 1)), 0)
          from period where period.object_id = new.object_id)
    """,
)

// Replaced by budget_covers_booked_light_with_extra, which counts extra light.
pub const budget_covers_booked_light = db_rules.on_update(
  "budget_covers_booked_light",
  "object",
  """
    (new.budget_lux_hours = old.budget_lux_hours and new.prior_lux_hours = old.prior_lux_hours)
      or new.budget_lux_hours - new.prior_lux_hours
        >= (select coalesce(sum(lux * hours_per_day * (ends_on - starts_on + 1)), 0)
            from period where period.object_id = new.id)
      or not exists (
        select 1 from period where period.object_id = new.id
          and period.ends_on > coalesce(
            case when new.stamped_at = now() then new.stamped_on end,
            (now() at time zone 'UTC' - interval '12 hours')::date))
    """,
)

// Replaced by extra_light_is_what_unheld_readings_add, which leaves out held readings.
pub const extra_light_is_what_readings_add = db_rules.always(
  "extra_light_is_what_readings_add",
  "object",
  """
    extra_lux_hours = case
      when not exists (select 1 from reading where reading.object_id = object.id) then 0
      else (
        select coalesce(sum(ranked.daily * (
          bit_count(coalesce(ranked.days & ~ranked.taken, ranked.days))
            - case when ranked.is_approved then bit_count(ranked.days) else 0 end)), 0)
        from (
          select lit.daily, lit.is_approved, bits.days, bit_or(bits.days) over (
            partition by blocks.block order by lit.daily desc
            rows between unbounded preceding and 1 preceding) as taken
          from (
            select starts_on - date '0001-01-01' as first_day,
              ends_on - date '0001-01-01' as last_day,
              lux * hours_per_day as daily, true as is_approved
            from period where period.object_id = object.id
            union all
            select starts_on - date '0001-01-01', ends_on - date '0001-01-01',
              lux * hours_per_day, false
            from reading where reading.object_id = object.id and voided_by is null) lit,
          lateral (select generate_series(lit.first_day / 512, lit.last_day / 512) as block) blocks,
          lateral (
            select (~0::bit(512) >> greatest(lit.first_day - blocks.block * 512, 0))
              & (~0::bit(512) << greatest(blocks.block * 512 + 511 - lit.last_day, 0)) as days) bits) ranked)
      end
    """,
)

// Replaced by unheld_reading_leaves_room_for_bookings, which lets a held reading in.
pub const reading_leaves_room_for_booked_light = db_rules.on_insert(
  "reading_leaves_room_for_booked_light",
  "reading",
  """
    (select budget_lux_hours - prior_lux_hours - extra_lux_hours
      from object where object.id = new.object_id)
      >= (select coalesce(sum(lux * hours_per_day * (ends_on - starts_on + 1)), 0)
          from period where period.object_id = new.object_id)
      or not exists (
        select 1 from period
        where period.object_id = new.object_id and period.ends_on > new.recorded_on)
    """,
)
