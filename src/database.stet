// The tables, and the rules that the database keeps by itself.
import sql
import server/db
import server/db_rules
import server/idempotency_sql

pub type Migrations {}

const create_accession_key: Sql = embed "accession_key.sql"

// At startup the server runs any of these that it hasn't run before. To change a table, add a step
// at the end, and never edit one that has run.
pub Migrations is db.Schema {
  steps = [
    // Another app has another id, so neither starts on the other's database.
    db.app_id("37e3d9f8940318aa"),
    idempotency_sql.create_table,
    db.step(
      "create_account",
      """
        create table account (
          id bigserial primary key,
          name text not null,
          role text not null check (role in ('curator', 'registrar', 'custodian')),
          token_hash bytea unique)
        """,
    ),
    db.step(
      "create_location",
      """
        create table location (id bigserial primary key, name text not null unique);
        create table custody (
          location_id bigint not null references location,
          custodian_id bigint not null references account,
          primary key (location_id, custodian_id))
        """,
    ),
    db.step(
      "create_object",
      """
        create table object (
          id bigserial primary key,
          accession_number text not null unique,
          title text not null,
          location_id bigint not null references location,
          budget_lux_hours numeric(15, 2) not null check (budget_lux_hours >= 0),
          prior_lux_hours numeric(15, 2) not null check (prior_lux_hours >= 0));
        create index object_by_location on object (location_id, id)
        """,
    ),
    db.step(
      "create_exhibition",
      """
        create table exhibition (
          id bigserial primary key,
          title text not null,
          curator_id bigint not null references account)
        """,
    ),
    db.step(
      "create_request",
      """
        create table request (
          id bigserial primary key,
          object_id bigint not null references object,
          exhibition_id bigint not null references exhibition,
          curator_id bigint not null references account,
          starts_on date not null,
          ends_on date not null check (starts_on <= ends_on),
          lux integer not null check (lux > 0),
          hours_per_day numeric(4, 2) not null check (hours_per_day > 0 and hours_per_day <= 24),
          status text not null default 'waiting'
            check (status in ('waiting', 'approved', 'declined', 'withdrawn')),
          settled_by bigint references account,
          settled_at timestamptz,
          check ((status = 'waiting') = (settled_by is null)));
        create index request_by_object on request (object_id, id);
        create index request_by_exhibition on request (exhibition_id, id);
        create index request_by_status on request (status, id)
        """,
    ),
    db.step(
      "create_period",
      """
        create table period (
          object_id bigint not null references object,
          showing_id bigint not null references request,
          starts_on date not null,
          ends_on date not null check (starts_on <= ends_on),
          lux integer not null check (lux > 0),
          hours_per_day numeric(4, 2) not null check (hours_per_day > 0 and hours_per_day <= 24),
          primary key (object_id, starts_on))
        """,
    ),

    // The ledger has already decided these, so they only stop a bug or another program's write.
    db_rules.on_insert(
      "period_is_within_budget",
      "period",
      """
        (select budget_lux_hours - prior_lux_hours from object where object.id = new.object_id)
          >= (select coalesce(sum(lux * hours_per_day * (ends_on - starts_on + 1)), 0)
              from period where period.object_id = new.object_id)
        """,
    ),
    db_rules.on_insert(
      "period_has_its_days_alone",
      "period",
      """
        (select count(*) from period where period.object_id = new.object_id
          and period.starts_on <= new.ends_on and new.starts_on <= period.ends_on) <= 1
        """,
    ),
    db_rules.on_update("period_is_replaced_not_edited", "period", "false"),

    db.step(
      "add_request_amends",
      """
        alter table request add column amends bigint references request;
        create unique index one_waiting_change on request (amends) where status = 'waiting'
        """,
    ),

    db.step(
      "create_handover",
      """
        create table handover (
          id bigserial primary key,
          object_id bigint not null references object,
          from_location_id bigint not null references location,
          to_location_id bigint not null references location,
          opened_by bigint not null references account,
          status text not null default 'open' check (status in ('open', 'completed', 'cancelled')),
          released_by bigint references account,
          received_by bigint references account,
          closed_at timestamptz,
          check (from_location_id <> to_location_id),
          check (released_by <> received_by),
          check ((status = 'completed') = (released_by is not null and received_by is not null)));
        create index handover_by_object on handover (object_id, id);
        create unique index one_open_handover on handover (object_id) where status = 'open'
        """,
    ),

    db_rules.on_update(
      "object_moves_by_handover",
      "object",
      """
        new.location_id = old.location_id or exists (
          select 1 from handover
          where handover.object_id = new.id
            and handover.from_location_id = old.location_id
            and handover.to_location_id = new.location_id
            and handover.id = (
              select max(done.id) from handover done
              where done.object_id = new.id and done.status = 'completed'))
        """,
    ),
    db_rules.on_update("closed_handover_is_final", "handover", "old.status = 'open'"),

    // The database doesn't work out the museum's date. So a transaction whose rules depend on the
    // date stamps the object with it, and with its own `now()`. For one that doesn't, a rule takes
    // the strictest date that it is anywhere, from 12 hours behind UTC to 14 ahead.
    db.step(
      "add_object_date_stamp",
      """
        alter table object add column stamped_on date, add column stamped_at timestamptz,
          add constraint stamp_is_a_date_somewhere check (stamped_on
            between (stamped_at at time zone 'UTC' - interval '12 hours')::date
            and (stamped_at at time zone 'UTC' + interval '14 hours')::date)
        """,
    ),
    db_rules.on_update(
      "budget_covers_booked_light",
      "object",
      """
        (new.budget_lux_hours = old.budget_lux_hours and new.prior_lux_hours = old.prior_lux_hours)
          or new.budget_lux_hours - new.prior_lux_hours
            >= (select coalesce(sum(lux * hours_per_day * (ends_on - starts_on + 1)), 0)
                from period where period.object_id = new.id)
          or not exists (
            select 1 from period where period.object_id = new.id
              and period.ends_on > coalesce(
                case when new.stamped_at = now() then new.stamped_on end,
                (now() at time zone 'UTC' - interval '12 hours')::date))
        """,
    ),

    // A period that has begun may only be replaced by one that has the same days up to today.
    db_rules.on_delete(
      "lit_days_are_kept",
      "period",
      """
        coalesce(
          (select ends_on from period
            where period.object_id = old.object_id and period.starts_on = old.starts_on
              and period.showing_id = old.showing_id
              and period.lux = old.lux and period.hours_per_day = old.hours_per_day),
          old.starts_on - 1)
        >= least(
          old.ends_on,
          coalesce(
            (select stamped_on from object where object.id = old.object_id and stamped_at = now()),
            (now() at time zone 'UTC' + interval '14 hours')::date))
        """,
    ),

    db_rules.on_update("role_is_final", "account", "new.role = old.role"),
    db_rules.always(
      "custody_is_a_custodians",
      "custody",
      "(select role from account where account.id = custody.custodian_id) = 'custodian'",
    ),

    // Custody is looked at when a side signs, since a signature stands if that ends later.
    db_rules.on_insert(
      "handover_starts_unsigned",
      "handover",
      "new.released_by is null and new.received_by is null",
    ),
    db_rules.on_update(
      "releaser_has_custody",
      "handover",
      """
        new.released_by is not distinct from old.released_by
          or old.released_by is null and exists (
            select 1 from custody
            where custody.location_id = new.from_location_id
              and custody.custodian_id = new.released_by)
        """,
    ),
    db_rules.on_update(
      "receiver_has_custody",
      "handover",
      """
        new.received_by is not distinct from old.received_by
          or old.received_by is null and exists (
            select 1 from custody
            where custody.location_id = new.to_location_id
              and custody.custodian_id = new.received_by)
        """,
    ),

    // Otherwise a signature could be turned to another move, or an earlier handover used again.
    db_rules.on_update(
      "handover_keeps_its_subject",
      "handover",
      """
        new.id = old.id and new.object_id = old.object_id
          and new.from_location_id = old.from_location_id
          and new.to_location_id = old.to_location_id
        """,
    ),
    db_rules.on_delete("completed_handover_is_kept", "handover", "old.status <> 'completed'"),

    // The budget only counts periods, so an approval that added none would go uncounted.
    db_rules.on_update(
      "approval_books_its_light",
      "request",
      """
        old.status = 'waiting' and (new.status <> 'approved' or exists (
          select 1 from period
          where period.object_id = new.object_id
            and period.showing_id = coalesce(new.amends, new.id)
            and (period.starts_on = new.starts_on or new.amends is not null)
            and period.ends_on = new.ends_on
            and period.lux = new.lux and period.hours_per_day = new.hours_per_day))
        """,
    ),

    // A rule about a row's updates doesn't see another row being put in its place.
    db_rules.on_delete("object_is_kept", "object", "false"),
    db_rules.on_update("object_keeps_its_id", "object", "new.id = old.id"),
    db_rules.on_delete("account_is_kept", "account", "false"),
    db_rules.on_update("account_keeps_its_id", "account", "new.id = old.id"),
    db_rules.on_delete("settled_request_is_kept", "request", "old.status = 'waiting'"),

    // Light is booked for a showing, which is a request that was approved in a registrar's name.
    db_rules.on_insert("request_starts_waiting", "request", "new.status = 'waiting'"),
    db_rules.on_update(
      "decision_is_a_registrars",
      "request",
      """
        new.status in ('waiting', 'withdrawn')
          or exists (select 1 from account where account.id = new.settled_by and role = 'registrar')
        """,
    ),
    db_rules.on_insert(
      "period_is_a_showings",
      "period",
      """
        exists (
          select 1 from request
          where request.id = new.showing_id and request.object_id = new.object_id
            and request.status = 'approved' and request.amends is null)
        """,
    ),

    // No two objects have the same accession number, apart from the twins that were stored before
    // this step. Those are ranked from 0, so that the index takes them.
    db.step("create_accession_key", create_accession_key),
    db.step(
      "one_object_for_a_number",
      """
        alter table object add column twin_rank bigint not null default 0;
        update object set twin_rank = ranked.rank
        from (
          select id, rank() over (partition by accession_key(accession_number) order by id) - 1 as rank
          from object) ranked
        where ranked.id = object.id and ranked.rank > 0;
        set constraints all immediate;
        create unique index object_by_number on object (accession_key(accession_number), twin_rank);
        create index twin_by_number on object (accession_key(accession_number)) where twin_rank > 0
        """,
    ),

    // No writer chooses a rank. A new number gets that of any twin which still has the number, or
    // else 0, so the index refuses it if it's taken.
    db.step(
      "no_more_twins",
      """
        create function set_twin_rank() returns trigger
        language plpgsql set search_path from current as $$
        begin
          if new.accession_number = old.accession_number then
            new.twin_rank := old.twin_rank;
          else
            new.twin_rank := coalesce(
              (select twin_rank from object
                where twin_rank > 0 and id <> new.id
                  and accession_key(accession_number) = accession_key(new.accession_number)
                limit 1 for share),
              0);
          end if;
          return new;
        end
        $$;
        create trigger set_twin_rank before insert or update of accession_number, twin_rank on object
        for each row execute function set_twin_rank()
        """,
    ),

    db.step(
      "create_museum",
      """
        create table museum (
          id integer primary key default 1 check (id = 1),
          time_zone text not null)
        """,
    ),
    db_rules.on_delete("time_zone_is_kept", "museum", "false"),

    // A period may lose days that are still to come. That adds no light, so it needs no budget.
    db_rules.on_update(
      "period_only_loses_days_to_come",
      "period",
      """
        new.object_id = old.object_id and new.showing_id = old.showing_id
          and new.starts_on = old.starts_on
          and new.lux = old.lux and new.hours_per_day = old.hours_per_day
          and new.ends_on < old.ends_on
          and new.ends_on >= coalesce(
            (select stamped_on from object where object.id = old.object_id and stamped_at = now()),
            (now() at time zone 'UTC' + interval '14 hours')::date)
        """,
    ),
    db_rules.drop("period_is_replaced_not_edited"),

    // `recorded_on` is the museum's date. As with an object's stamp, a writer that doesn't give it
    // gets the strictest.
    db.step(
      "create_reading",
      """
        create table reading (
          id bigserial primary key,
          object_id bigint not null references object,
          starts_on date not null check (starts_on >= '0001-01-01'),
          ends_on date not null check (ends_on - starts_on between 0 and 365),
          lux integer not null check (lux between 1 and 200000),
          hours_per_day numeric(4, 2) not null check (hours_per_day > 0 and hours_per_day <= 24),
          note text,
          shortened jsonb not null default '[]',
          recorded_by bigint not null references account,
          recorded_at timestamptz not null default now(),
          recorded_on date not null default (now() at time zone 'UTC' - interval '12 hours')::date,
          voided_by bigint references account,
          voided_at timestamptz,
          reason text,
          check (ends_on < recorded_on),
          check (recorded_on <= (recorded_at at time zone 'UTC' + interval '14 hours')::date),
          check (num_nulls(voided_by, voided_at, reason) in (0, 3)));
        create index reading_by_object on reading (object_id, id)
        """,
    ),

    // What an object's readings add is kept with it, so that a budget check needn't go through
    // them.
    db.step(
      "add_object_extra_light",
      "alter table object add column extra_lux_hours numeric(16, 2) not null default 0",
    ),

    // That's the light of each day at its brightest, less what was approved. A row for each day of
    // each reading would be too slow, so the calendar is cut into blocks of 512 days, with a bit
    // for each. From the brightest down, a period or a reading counts for the days that aren't yet
    // taken.
    db_rules.always(
      "extra_light_is_what_readings_add",
      "object",
      """
        extra_lux_hours = case
          when not exists (select 1 from reading where reading.object_id = object.id) then 0
          else (
            select coalesce(sum(ranked.daily * (
              bit_count(coalesce(ranked.days & ~ranked.taken, ranked.days))
                - case when ranked.is_approved then bit_count(ranked.days) else 0 end)), 0)
            from (
              select lit.daily, lit.is_approved, bits.days, bit_or(bits.days) over (
                partition by blocks.block order by lit.daily desc
                rows between unbounded preceding and 1 preceding) as taken
              from (
                select starts_on - date '0001-01-01' as first_day,
                  ends_on - date '0001-01-01' as last_day,
                  lux * hours_per_day as daily, true as is_approved
                from period where period.object_id = object.id
                union all
                select starts_on - date '0001-01-01', ends_on - date '0001-01-01',
                  lux * hours_per_day, false
                from reading where reading.object_id = object.id and voided_by is null) lit,
              lateral (select generate_series(lit.first_day / 512, lit.last_day / 512) as block) blocks,
              lateral (
                select (~0::bit(512) >> greatest(lit.first_day - blocks.block * 512, 0))
                  & (~0::bit(512) << greatest(blocks.block * 512 + 511 - lit.last_day, 0)) as days) bits) ranked)
          end
        """,
    ),

    db_rules.on_insert(
      "reading_is_recorded_now",
      "reading",
      "new.recorded_at = now() and new.voided_by is null",
    ),
    db_rules.on_delete("reading_is_kept", "reading", "false"),
    db_rules.on_update(
      "reading_is_only_voided",
      "reading",
      """
        old.voided_by is null
          and exists (select 1 from account where account.id = new.voided_by and role = 'registrar')
          and new.id = old.id and new.object_id = old.object_id
          and new.starts_on = old.starts_on and new.ends_on = old.ends_on
          and new.lux = old.lux and new.hours_per_day = old.hours_per_day
          and new.note is not distinct from old.note and new.shortened = old.shortened
          and new.recorded_by = old.recorded_by
          and new.recorded_at = old.recorded_at and new.recorded_on = old.recorded_on
        """,
    ),

    // These are the two budget rules again, with extra light counted.
    db_rules.on_insert(
      "period_is_within_budget_with_extra",
      "period",
      """
        (select budget_lux_hours - prior_lux_hours - extra_lux_hours
          from object where object.id = new.object_id)
          >= (select coalesce(sum(lux * hours_per_day * (ends_on - starts_on + 1)), 0)
              from period where period.object_id = new.object_id)
        """,
    ),
    db_rules.drop("period_is_within_budget"),
    db_rules.on_update(
      "budget_covers_booked_light_with_extra",
      "object",
      """
        (new.budget_lux_hours = old.budget_lux_hours and new.prior_lux_hours = old.prior_lux_hours
            and new.extra_lux_hours <= old.extra_lux_hours)
          or new.budget_lux_hours - new.prior_lux_hours - new.extra_lux_hours
            >= (select coalesce(sum(lux * hours_per_day * (ends_on - starts_on + 1)), 0)
                from period where period.object_id = new.id)
          or not exists (
            select 1 from period where period.object_id = new.id
              and period.ends_on > coalesce(
                case when new.stamped_at = now() then new.stamped_on end,
                (now() at time zone 'UTC' - interval '12 hours')::date))
        """,
    ),
    db_rules.drop("budget_covers_booked_light"),

    // Not even a reading that adds nothing may leave its object over budget with light to come.
    db_rules.on_insert(
      "reading_leaves_room_for_booked_light",
      "reading",
      """
        (select budget_lux_hours - prior_lux_hours - extra_lux_hours
          from object where object.id = new.object_id)
          >= (select coalesce(sum(lux * hours_per_day * (ends_on - starts_on + 1)), 0)
              from period where period.object_id = new.object_id)
          or not exists (
            select 1 from period
            where period.object_id = new.object_id and period.ends_on > new.recorded_on)
        """,
    ),

    db.step(
      "add_reading_held",
      """
        alter table reading add column held boolean not null default false,
          add constraint held_reading_shortens_nothing check (not held or shortened = '[]');
        create index held_reading_by_object on reading (object_id, id)
          where held and voided_by is null
        """,
    ),
    db_rules.on_update("held_is_final", "reading", "new.held = old.held"),

    // These are the two rules on what readings add again, with held ones left out.
    db_rules.always(
      "extra_light_is_what_unheld_readings_add",
      "object",
      """
        extra_lux_hours = case
          when not exists (select 1 from reading where reading.object_id = object.id) then 0
          else (
            select coalesce(sum(ranked.daily * (
              bit_count(coalesce(ranked.days & ~ranked.taken, ranked.days))
                - case when ranked.is_approved then bit_count(ranked.days) else 0 end)), 0)
            from (
              select lit.daily, lit.is_approved, bits.days, bit_or(bits.days) over (
                partition by blocks.block order by lit.daily desc
                rows between unbounded preceding and 1 preceding) as taken
              from (
                select starts_on - date '0001-01-01' as first_day,
                  ends_on - date '0001-01-01' as last_day,
                  lux * hours_per_day as daily, true as is_approved
                from period where period.object_id = object.id
                union all
                select starts_on - date '0001-01-01', ends_on - date '0001-01-01',
                  lux * hours_per_day, false
                from reading where reading.object_id = object.id and voided_by is null and not held) lit,
              lateral (select generate_series(lit.first_day / 512, lit.last_day / 512) as block) blocks,
              lateral (
                select (~0::bit(512) >> greatest(lit.first_day - blocks.block * 512, 0))
                  & (~0::bit(512) << greatest(blocks.block * 512 + 511 - lit.last_day, 0)) as days) bits) ranked)
          end
        """,
    ),
    db_rules.drop("extra_light_is_what_readings_add"),
    db_rules.on_insert(
      "unheld_reading_leaves_room_for_bookings",
      "reading",
      """
        new.held or (select budget_lux_hours - prior_lux_hours - extra_lux_hours
          from object where object.id = new.object_id)
          >= (select coalesce(sum(lux * hours_per_day * (ends_on - starts_on + 1)), 0)
              from period where period.object_id = new.object_id)
          or not exists (
            select 1 from period
            where period.object_id = new.object_id and period.ends_on > new.recorded_on)
        """,
    ),
    db_rules.drop("reading_leaves_room_for_booked_light"),

    // A reinstatement only adds a period, and the approval of an earlier end may add none.
    db_rules.on_insert(
      "held_reading_stops_new_light",
      "period",
      """
        not exists (
          select 1 from reading
          where reading.object_id = new.object_id and held and voided_by is null)
        """,
    ),
    db_rules.on_update(
      "held_reading_stops_approvals",
      "request",
      """
        new.status <> 'approved' or not exists (
          select 1 from reading
          where reading.object_id = new.object_id and held and voided_by is null)
        """,
    ),
  ]
}
