// The migrations, in the order that they run. The tables are written out here. The rules that are
// in force are in database_rules.stet, by subject and with their reasons.
part database_rules

import sql
import server/db
import server/db_rules
import server/idempotency_sql
import ./dropped_rules

pub type Migrations {}

const create_accession_key: Sql = embed "accession_key.sql"

// At startup the server runs any of these that it hasn't run before. To change a table, add a step
// at the end, and never edit one that has run. To change a rule, add its successor, drop it, and
// move it to dropped_rules.stet.
pub Migrations is db.Schema {
  steps = [
    // Another app has another id, so neither starts on the other's database.
    db.app_id("37e3d9f8940318aa"),
    idempotency_sql.create_table,
    db.step(
      "create_account",
      """
        create table account (
          id bigserial primary key,
          name text not null,
          role text not null check (role in ('curator', 'registrar', 'custodian')),
          token_hash bytea unique)
        """,
    ),
    db.step(
      "create_location",
      """
        create table location (id bigserial primary key, name text not null unique);
        create table custody (
          location_id bigint not null references location,
          custodian_id bigint not null references account,
          primary key (location_id, custodian_id))
        """,
    ),
    db.step(
      "create_object",
      """
        create table object (
          id bigserial primary key,
          accession_number text not null unique,
          title text not null,
          location_id bigint not null references location,
          budget_lux_hours numeric(15, 2) not null check (budget_lux_hours >= 0),
          prior_lux_hours numeric(15, 2) not null check (prior_lux_hours >= 0));
        create index object_by_location on object (location_id, id)
        """,
    ),
    db.step(
      "create_exhibition",
      """
        create table exhibition (
          id bigserial primary key,
          title text not null,
          curator_id bigint not null references account)
        """,
    ),
    db.step(
      "create_request",
      """
        create table request (
          id bigserial primary key,
          object_id bigint not null references object,
          exhibition_id bigint not null references exhibition,
          curator_id bigint not null references account,
          starts_on date not null,
          ends_on date not null check (starts_on <= ends_on),
          lux integer not null check (lux > 0),
          hours_per_day numeric(4, 2) not null check (hours_per_day > 0 and hours_per_day <= 24),
          status text not null default 'waiting'
            check (status in ('waiting', 'approved', 'declined', 'withdrawn')),
          settled_by bigint references account,
          settled_at timestamptz,
          check ((status = 'waiting') = (settled_by is null)));
        create index request_by_object on request (object_id, id);
        create index request_by_exhibition on request (exhibition_id, id);
        create index request_by_status on request (status, id)
        """,
    ),
    db.step(
      "create_period",
      """
        create table period (
          object_id bigint not null references object,
          showing_id bigint not null references request,
          starts_on date not null,
          ends_on date not null check (starts_on <= ends_on),
          lux integer not null check (lux > 0),
          hours_per_day numeric(4, 2) not null check (hours_per_day > 0 and hours_per_day <= 24),
          primary key (object_id, starts_on))
        """,
    ),

    dropped_rules.period_is_within_budget,
    period_has_its_days_alone,
    dropped_rules.period_is_replaced_not_edited,

    db.step(
      "add_request_amends",
      """
        alter table request add column amends bigint references request;
        create unique index one_waiting_change on request (amends) where status = 'waiting'
        """,
    ),

    db.step(
      "create_handover",
      """
        create table handover (
          id bigserial primary key,
          object_id bigint not null references object,
          from_location_id bigint not null references location,
          to_location_id bigint not null references location,
          opened_by bigint not null references account,
          status text not null default 'open' check (status in ('open', 'completed', 'cancelled')),
          released_by bigint references account,
          received_by bigint references account,
          closed_at timestamptz,
          check (from_location_id <> to_location_id),
          check (released_by <> received_by),
          check ((status = 'completed') = (released_by is not null and received_by is not null)));
        create index handover_by_object on handover (object_id, id);
        create unique index one_open_handover on handover (object_id) where status = 'open'
        """,
    ),

    object_moves_by_handover,
    closed_handover_is_final,

    // The stamp tells the rules the museum's date, as database_rules.stet explains.
    db.step(
      "add_object_date_stamp",
      """
        alter table object add column stamped_on date, add column stamped_at timestamptz,
          add constraint stamp_is_a_date_somewhere check (stamped_on
            between (stamped_at at time zone 'UTC' - interval '12 hours')::date
            and (stamped_at at time zone 'UTC' + interval '14 hours')::date)
        """,
    ),
    dropped_rules.budget_covers_booked_light,
    lit_days_are_kept,
    role_is_final,
    custody_is_a_custodians,
    handover_starts_unsigned,
    releaser_has_custody,
    receiver_has_custody,
    handover_keeps_its_subject,
    completed_handover_is_kept,
    approval_books_its_light,
    object_is_kept,
    object_keeps_its_id,
    account_is_kept,
    account_keeps_its_id,
    settled_request_is_kept,
    request_starts_waiting,
    decision_is_a_registrars,
    period_is_a_showings,

    // No two objects have the same accession number, apart from the twins that were stored before
    // this step. Those are ranked from 0, so that the index takes them.
    db.step("create_accession_key", create_accession_key),
    db.step(
      "one_object_for_a_number",
      """
        alter table object add column twin_rank bigint not null default 0;
        update object set twin_rank = ranked.rank
        from (
          select id, rank() over (partition by accession_key(accession_number) order by id) - 1 as rank
          from object) ranked
        where ranked.id = object.id and ranked.rank > 0;
        set constraints all immediate;
        create unique index object_by_number on object (accession_key(accession_number), twin_rank);
        create index twin_by_number on object (accession_key(accession_number)) where twin_rank > 0
        """,
    ),

    // No writer chooses a rank. A new number gets that of any twin which still has the number, or
    // else 0, so the index refuses it if it's taken.
    db.step(
      "no_more_twins",
      """
        create function set_twin_rank() returns trigger
        language plpgsql set search_path from current as $$
        begin
          if new.accession_number = old.accession_number then
            new.twin_rank := old.twin_rank;
          else
            new.twin_rank := coalesce(
              (select twin_rank from object
                where twin_rank > 0 and id <> new.id
                  and accession_key(accession_number) = accession_key(new.accession_number)
                limit 1 for share),
              0);
          end if;
          return new;
        end
        $$;
        create trigger set_twin_rank before insert or update of accession_number, twin_rank on object
        for each row execute function set_twin_rank()
        """,
    ),

    db.step(
      "create_museum",
      """
        create table museum (
          id integer primary key default 1 check (id = 1),
          time_zone text not null)
        """,
    ),
    time_zone_is_kept,
    period_only_loses_days_to_come,
    db_rules.drop("period_is_replaced_not_edited"),

    // `recorded_on` is the museum's date. As with an object's stamp, a writer that doesn't give it
    // gets the strictest.
    db.step(
      "create_reading",
      """
        create table reading (
          id bigserial primary key,
          object_id bigint not null references object,
          starts_on date not null check (starts_on >= '0001-01-01'),
          ends_on date not null check (ends_on - starts_on between 0 and 365),
          lux integer not null check (lux between 1 and 200000),
          hours_per_day numeric(4, 2) not null check (hours_per_day > 0 and hours_per_day <= 24),
          note text,
          shortened jsonb not null default '[]',
          recorded_by bigint not null references account,
          recorded_at timestamptz not null default now(),
          recorded_on date not null default (now() at time zone 'UTC' - interval '12 hours')::date,
          voided_by bigint references account,
          voided_at timestamptz,
          reason text,
          check (ends_on < recorded_on),
          check (recorded_on <= (recorded_at at time zone 'UTC' + interval '14 hours')::date),
          check (num_nulls(voided_by, voided_at, reason) in (0, 3)));
        create index reading_by_object on reading (object_id, id)
        """,
    ),

    db.step(
      "add_object_extra_light",
      "alter table object add column extra_lux_hours numeric(16, 2) not null default 0",
    ),

    dropped_rules.extra_light_is_what_readings_add,
    reading_is_recorded_now,
    reading_is_kept,
    reading_is_only_voided,
    period_is_within_budget_with_extra,
    db_rules.drop("period_is_within_budget"),
    budget_covers_booked_light_with_extra,
    db_rules.drop("budget_covers_booked_light"),
    dropped_rules.reading_leaves_room_for_booked_light,

    db.step(
      "add_reading_held",
      """
        alter table reading add column held boolean not null default false,
          add constraint held_reading_shortens_nothing check (not held or shortened = '[]');
        create index held_reading_by_object on reading (object_id, id)
          where held and voided_by is null
        """,
    ),
    held_is_final,
    extra_light_is_what_unheld_readings_add,
    db_rules.drop("extra_light_is_what_readings_add"),
    unheld_reading_leaves_room_for_bookings,
    db_rules.drop("reading_leaves_room_for_booked_light"),
    held_reading_stops_new_light,
    held_reading_stops_approvals,
  ]
}
