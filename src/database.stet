// The migrations, in the order that they were added. tables.sql shows what they leave, which is
// today's tables and the rules in force, so read that first and keep it up to date.
//
// Each rule of db_rules that's written out here is in force. Those that a later step drops are in
// retired_rules.stet.
import server/db
import server/db_rules
import server/idempotency_sql
import ./retired_rules

pub type Migrations {}

// At startup the server runs any of these that it hasn't run before. To change a table, add a list
// of steps at the end, and never edit a step that has run.
pub Migrations is db.Schema {
  steps = first_steps + city_tax_steps + line_limit_steps + list_steps + fast_pairing_steps
}

pub const first_steps: List<db.Step> = [
  // Another app has another id, so neither starts on the other's database. Only change it if you
  // copy this project to begin a new app.
  db.app_id("e03c735b9a02e0ee"),
  idempotency_sql.create_table,
  db.step(
    "create_account",
    """
      create table account (
        id bigserial primary key,
        name text not null,
        role text not null check (role in ('employee', 'finance', 'admin')),
        manager_id bigint references account check (manager_id <> id),
        token_hash bytea unique);
      create index account_by_manager on account (manager_id);
      insert into account (name, role) values ('admin', 'admin')
      """,
  ),
  db.step(
    "create_trip",
    """
      create table trip (
        id bigserial primary key,
        employee_id bigint not null references account,
        purpose text not null,
        status text not null default 'requested',
        first_day date not null,
        last_day date not null check (last_day >= first_day),
        nightly_room_limit numeric(12, 2) not null,
        daily_meal_allowance numeric(12, 2) not null,
        airfare_limit numeric(12, 2) not null,
        ground_limit numeric(12, 2) not null,
        lodging_limit numeric(12, 2) not null,
        fees_limit numeric(12, 2) not null,
        other_limit numeric(12, 2) not null,
        decided_by bigint references account check (decided_by <> employee_id),
        unique (employee_id, id));
      create index trip_by_status on trip (status, id)
      """,
  ),
  db.step(
    "create_report",
    """
      create table report (
        id bigserial primary key,
        employee_id bigint not null,
        trip_id bigint not null,
        status text not null default 'submitted',
        decided_by bigint references account,
        check (status = 'withdrawn' or decided_by <> employee_id),
        foreign key (employee_id, trip_id) references trip (employee_id, id),
        unique (employee_id, trip_id, id));
      create index report_by_trip on report (trip_id, id);
      create index report_by_status on report (status, id);
      create table line (
        id bigserial primary key,
        employee_id bigint not null,
        trip_id bigint not null,
        report_id bigint not null,
        category text not null,
        day date not null,
        first_day date not null,
        last_day date not null,
        merchant text not null,
        amount numeric(12, 2) not null check (amount > 0),
        paid_with text not null,
        bill jsonb not null,
        foreign key (employee_id, trip_id, report_id) references report (employee_id, trip_id, id));
      create index line_by_trip on line (trip_id);
      create index line_by_report on line (report_id)
      """,
  ),
  db.step(
    "create_meal_day",
    """
      create table meal_day (
        employee_id bigint not null,
        trip_id bigint not null,
        report_id bigint not null,
        day date not null,
        provided text[] not null,
        is_void boolean not null default false,
        primary key (report_id, day),
        foreign key (employee_id, trip_id, report_id) references report (employee_id, trip_id, id));
      create unique index one_allowance_a_day on meal_day (employee_id, day) where not is_void;
      create index meal_day_by_trip on meal_day (trip_id)
      """,
  ),
  db_rules.always(
    "meal_days_are_in_the_trip",
    "trip",
    """
      not exists (
        select 1 from meal_day where meal_day.trip_id = trip.id
          and not is_void and (day < trip.first_day or day > trip.last_day))
      """,
    message: "A meal allowance is claimed for a day outside those dates.",
  ),
  db.step(
    "create_charge",
    """
      create table charge (
        id bigserial primary key,
        reference text not null unique,
        employee_id bigint not null references account,
        day date not null,
        merchant text not null,
        amount numeric(12, 2) not null,
        unique (employee_id, amount, id));
      create index charge_by_employee on charge (employee_id, id)
      """,
  ),

  // Two parts of this don't last. `create_listed_charge` replaces its first check, and
  // `check_pairs_once_a_statement` replaces its foreign key to `charge` with a trigger.
  db.step(
    "pair_lines_with_charges",
    """
      alter table line
        add status text default 'needs_choice',
        add charge_id bigint,
        add constraint one_line_for_a_charge unique (charge_id) deferrable initially deferred,
        add foreign key (employee_id, amount, charge_id) references charge (employee_id, amount, id),
        add check ((status is not distinct from 'paired') = (charge_id is not null)),
        add check (status <> 'out_of_pocket' or paid_with = 'own_money');
      create index line_by_amount on line (employee_id, amount);
      alter table charge
        add note text,
        add noted_by bigint references account check (noted_by <> employee_id)
      """,
  ),
  db.step(
    "record_choices",
    """
      alter table line
        add chosen_by bigint references account,
        add check (chosen_by is null or charge_id is not null);
      create table ruled_out (
        employee_id bigint not null references account,
        line_id bigint not null references line,
        charge_id bigint not null references charge,
        decided_by bigint not null references account check (decided_by <> employee_id),
        primary key (line_id, charge_id))
      """,
  ),
  db.step(
    "create_payment",
    """
      create table payment (
        id bigserial primary key,
        employee_id bigint not null,
        trip_id bigint not null,
        kind text not null,
        amount numeric(18, 2) not null,
        recorded_by bigint not null references account check (recorded_by <> employee_id),
        recorded_at timestamptz not null default now(),
        foreign key (employee_id, trip_id) references trip (employee_id, id));
      create index payment_by_trip on payment (trip_id)
      """,
  ),
  db_rules.on_update("payment_never_changes", "payment", "false"),
  db_rules.on_delete("payment_is_never_deleted", "payment", "false"),
  db_rules.on_update("settled_report_is_final", "report", "old.status <> 'settled'"),

  // A report's lines and meal days stay as they were filed, and count until it's rejected or
  // withdrawn. Only a line's pairing can change, since a charge may come after it's settled.
  db_rules.on_update(
    "report_only_moves_forward",
    "report",
    """
      (old.status, new.status) in (
        ('submitted', 'approved'), ('submitted', 'rejected'), ('submitted', 'withdrawn'),
        ('approved', 'settled'), ('approved', 'rejected'), ('approved', 'withdrawn'))
      """,
  ),
  db_rules.on_insert(
    "line_is_filed_before_approval",
    "line",
    "exists (select 1 from report where report.id = new.report_id and status = 'submitted')",
  ),
  db_rules.on_update(
    "line_stays_as_filed",
    "line",
    """
      (new.id, new.report_id, new.category, new.day, new.first_day, new.last_day, new.merchant,
        new.amount, new.paid_with, new.bill)
      = (old.id, old.report_id, old.category, old.day, old.first_day, old.last_day, old.merchant,
        old.amount, old.paid_with, old.bill)
      """,
  ),
  db_rules.on_delete("line_is_never_deleted", "line", "false"),
  retired_rules.line_is_void_with_its_report,
  db_rules.on_insert(
    "meal_day_is_filed_before_approval",
    "meal_day",
    "exists (select 1 from report where report.id = new.report_id and status = 'submitted')",
  ),
  db_rules.on_update(
    "meal_day_stays_as_filed",
    "meal_day",
    "(new.report_id, new.day, new.provided) = (old.report_id, old.day, old.provided)",
  ),
  db_rules.on_delete("meal_day_is_never_deleted", "meal_day", "false"),
  db_rules.always(
    "meal_day_is_void_with_its_report",
    "meal_day",
    """
      meal_day.is_void = exists (
        select 1 from report
        where report.id = meal_day.report_id and report.status in ('rejected', 'withdrawn'))
      """,
  ),

  // A trip is settled along with its payment, and whatever could change its balance after that
  // has to reopen it. A new report does, since it's an open item.
  db_rules.on_update(
    "trip_is_settled_by_a_payment",
    "trip",
    """
      new.status <> 'settled' or old.status = 'settled' or exists (
        select 1 from payment
        where payment.trip_id = new.id and kind = 'settlement' and recorded_at = now())
      """,
  ),
  retired_rules.settled_trip_has_nothing_open,
  // This one has to be reopened first, or by the same statement, which saves a subquery.
  db_rules.on_update(
    "new_terms_reopen_the_trip",
    "trip",
    """
      new.status <> 'settled'
      or (new.first_day, new.last_day, new.nightly_room_limit, new.daily_meal_allowance,
        new.airfare_limit, new.ground_limit, new.lodging_limit, new.fees_limit, new.other_limit)
      = (old.first_day, old.last_day, old.nightly_room_limit, old.daily_meal_allowance,
        old.airfare_limit, old.ground_limit, old.lodging_limit, old.fees_limit, old.other_limit)
      """,
  ),
  retired_rules.new_line_status_reopens_the_trip,
  db_rules.on_insert(
    "payment_settles_or_reopens_the_trip",
    "payment",
    """
      (new.kind = 'settlement')
      = exists (select 1 from trip where trip.id = new.trip_id and trip.status = 'settled')
      """,
  ),

  // The checks against deciding on your own expenses pass if nobody is named, or if a ruling
  // names the wrong employee.
  db.step(
    "trip_names_its_approver",
    "alter table trip add constraint trip_has_decider check (status = 'requested' or decided_by is not null)",
  ),
  db.step(
    "report_names_its_approver",
    "alter table report add constraint report_has_decider check (status = 'submitted' or decided_by is not null)",
  ),
  db.step(
    "note_names_its_author",
    "alter table charge add constraint note_has_author check (note is null or noted_by is not null)",
  ),
  db.step(
    "index_line_by_employee",
    "create unique index concurrently if not exists line_by_employee on line (employee_id, id)",
  ),
  db.step(
    "ruling_names_the_traveler",
    """
      alter table ruled_out add constraint ruling_has_traveler
        foreign key (employee_id, line_id) references line (employee_id, id)
      """,
  ),

  // A charge only leaves the unexplained list for a line or a note.
  db_rules.on_update(
    "charge_stays_as_uploaded",
    "charge",
    """
      (new.id, new.reference, new.employee_id, new.day, new.merchant, new.amount)
      = (old.id, old.reference, old.employee_id, old.day, old.merchant, old.amount)
      """,
  ),
  db_rules.on_delete("charge_is_never_deleted", "charge", "false"),

  // The charge that finance had chosen for a line when its report was rejected or withdrawn.
  db.step(
    "void_line_keeps_finances_choice",
    "alter table line add former_charge_id bigint references charge",
  ),
]

pub const city_tax_steps: List<db.Step> = [
  // These trips were settled while tax on a bill with no room was personal. An older build would
  // settle them again without it, so it must not start.
  db.step(
    "reopen_trips_with_city_tax",
    """
      update trip set status = 'reopened'
      where status = 'settled' and exists (
        select 1 from line, jsonb_array_elements(line.bill) as item
        where line.trip_id = trip.id and line.status is not null
          and not line.bill @> '[\{"kind": "room"}]'
          and item ->> 'kind' = 'room_tax'
          and (item ->> 'day')::date between trip.first_day and trip.last_day)
      """,
  ).block_rollback(),
]

pub const line_limit_steps: List<db.Step> = [retired_rules.report_keeps_to_lines_per_amount]

pub const list_steps: List<db.Step> = [
  // A line with a list is paired, and has no `charge_id`. A void line's list is kept, since it
  // still holds other lines. A charge that's listed for no line is its trip's private spending.
  // An older build would give listed charges away, so it must not start.
  db.step(
    "create_listed_charge",
    """
      create table listed_charge (
        id bigserial primary key,
        employee_id bigint not null,
        trip_id bigint not null,
        line_id bigint,
        charge_id bigint not null,
        amount numeric(12, 2) not null,
        listed_by bigint not null references account check (listed_by <> employee_id),
        is_void boolean not null default false,
        foreign key (employee_id, trip_id) references trip (employee_id, id),
        foreign key (employee_id, line_id) references line (employee_id, id),
        foreign key (employee_id, amount, charge_id) references charge (employee_id, amount, id));
      create unique index one_list_for_a_charge on listed_charge (charge_id) where not is_void;
      create index listed_charge_by_amount on listed_charge (employee_id, amount);
      create index listed_charge_by_line on listed_charge (line_id);
      create index listed_charge_by_trip on listed_charge (trip_id, line_id);
      alter table line
        drop constraint line_check,
        add constraint line_check check (charge_id is null or status is not distinct from 'paired')
      """,
  ).block_rollback(),

  retired_rules.paired_line_has_a_charge_or_a_list,
  retired_rules.list_is_void_with_its_line,
  retired_rules.listed_charge_has_no_pair,

  // A list is replaced by deleting its rows and adding new ones.
  db_rules.on_update(
    "listed_charge_stays_as_listed",
    "listed_charge",
    "(new.trip_id, new.line_id, new.charge_id) = (old.trip_id, old.line_id, old.charge_id)",
  ),
  db_rules.on_delete("void_line_keeps_its_list", "listed_charge", "not old.is_void"),
  db_rules.on_insert(
    "listing_a_charge_reopens_the_trip",
    "listed_charge",
    "exists (select 1 from trip where trip.id = new.trip_id and trip.status <> 'settled')",
  ),
  db_rules.on_delete(
    "freeing_a_charge_reopens_the_trip",
    "listed_charge",
    "exists (select 1 from trip where trip.id = old.trip_id and trip.status <> 'settled')",
  ),
]

const fast_pairing_steps: List<db.Step> = [
  // One card file can move 250,000 pairs, and a rule of db_rules does some work for each row in
  // which a column that it reads has changed. So the four `_v2` rules below say what the retired
  // ones did, but read two columns that pairing leaves alone.
  db.step(
    "line_says_if_it_is_live_or_has_a_list",
    """
      alter table line
        add is_live boolean not null generated always as (status is not null) stored,
        add has_list boolean not null
          generated always as (status is not distinct from 'paired' and charge_id is null) stored
      """,
  ),
  db_rules.always(
    "line_is_void_with_its_report_v2",
    "line",
    """
      line.is_live <> exists (
        select 1 from report
        where report.id = line.report_id and report.status in ('rejected', 'withdrawn'))
      """,
  ),
  db_rules.drop("line_is_void_with_its_report"),

  // Only a new report's own amounts count, since an employee may already be past the limit. Each
  // is counted by itself, because a join here gets slower with every other line that they have.
  db_rules.on_insert(
    "report_keeps_to_lines_per_amount_v2",
    "report",
    """
      not exists (
        select 1 from (select distinct amount from line where report_id = new.id) as filed
        where 5000 < (
          select count(*) from line
          where line.employee_id = new.employee_id and line.amount = filed.amount
            and line.is_live))
      """,
  ),
  db_rules.drop("report_keeps_to_lines_per_amount"),

  // These two compare whole sets. A rule that ties one row to another is checked for each row
  // that's written, which takes seconds for a large report.
  db_rules.always(
    "paired_line_has_a_charge_or_a_list_v2",
    "trip",
    """
      array(select id from line where trip_id = trip.id and has_list order by id)
      = array(
        select distinct line_id from listed_charge
        where trip_id = trip.id and line_id is not null and not is_void order by line_id)
      """,
  ),
  db_rules.drop("paired_line_has_a_charge_or_a_list"),
  db_rules.always(
    "list_is_void_with_its_line_v2",
    "trip",
    """
      not exists (
        select line_id from listed_charge where trip_id = trip.id and is_void
        except select id from line where trip_id = trip.id and not is_live)
      """,
  ),
  db_rules.drop("list_is_void_with_its_line"),

  // The other retired rules can't be said in that way, so they're triggers, which fail as a rule
  // does. No line changes its status on a settled trip, and a new line needs an undecided report.
  // So a trip's lines only have to be checked as it's settled. The locks stop a race between the
  // two.
  db.step(
    "check_statuses_only_as_they_change",
    """
      create function new_line_status_reopens_the_trip() returns trigger language plpgsql
      set search_path from current set enable_seqscan = off as $$
      begin
        perform from trip where id = new.trip_id and status <> 'settled' for share;
        if not found then
          raise sqlstate '23R01' using constraint = 'new_line_status_reopens_the_trip';
        end if;
        return null;
      end $$;
      create constraint trigger trip_is_reopened after update on line initially deferred
        for each row when (new.status is distinct from old.status)
        execute function new_line_status_reopens_the_trip();

      create function settled_trip_has_no_open_line() returns trigger language plpgsql
      set search_path from current set enable_seqscan = off as $$
      begin
        perform from line where trip_id = new.id for share;
        if exists (
          select from line join trip on trip.id = line.trip_id
          where trip.id = new.id and trip.status = 'settled'
            and line.status in ('needs_choice', 'awaiting_charge'))
        then
          raise sqlstate '23R01' using constraint = 'settled_trip_has_nothing_open';
        end if;
        return null;
      end $$;
      create constraint trigger trip_has_no_open_line after update on trip initially deferred
        for each row when (new.status = 'settled' and old.status <> 'settled')
        execute function settled_trip_has_no_open_line()
      """,
  ),
  db_rules.always(
    "settled_trip_has_nothing_open_v2",
    "trip",
    """
      trip.status <> 'settled' or not exists (
        select 1 from report
        where report.trip_id = trip.id and report.status in ('submitted', 'approved'))
      """,
  ),
  db_rules.drop("new_line_status_reopens_the_trip"),
  db_rules.drop("settled_trip_has_nothing_open"),

  // A statement that pairs or lists charges writes each cardholder's turn, once, and the rule is
  // checked for those at the commit. So two transactions for one cardholder can't overlap.
  db.step(
    "check_listed_charges_once_a_statement",
    """
      create table pairing_turn (employee_id bigint primary key);
      create function take_pairing_turns() returns trigger language plpgsql
      set search_path from current as $$
      begin
        insert into pairing_turn
        select distinct employee_id from written where charge_id is not null order by 1
        on conflict (employee_id) do update set employee_id = excluded.employee_id;
        return null;
      end $$;
      create trigger turn_to_insert after insert on line
        referencing new table as written execute function take_pairing_turns();
      create trigger turn_to_update after update on line
        referencing new table as written execute function take_pairing_turns();
      create trigger turn_to_insert after insert on listed_charge
        referencing new table as written execute function take_pairing_turns();
      create trigger turn_to_update after update on listed_charge
        referencing new table as written execute function take_pairing_turns();

      create function listed_charge_has_no_pair() returns trigger language plpgsql
      set search_path from current set enable_seqscan = off set jit = off as $$
      begin
        if exists (
          select charge_id from listed_charge where employee_id = new.employee_id and not is_void
          intersect select charge_id from line where employee_id = new.employee_id)
        then
          raise sqlstate '23R01' using constraint = 'listed_charge_has_no_pair';
        end if;
        return null;
      end $$;
      create constraint trigger listed_charge_has_no_pair after insert or update on pairing_turn
        initially deferred for each row execute function listed_charge_has_no_pair()
      """,
  ),
  db_rules.drop("listed_charge_has_no_pair"),

  // A foreign key also works row by row, and locks each charge. A charge never changes and is
  // never deleted, so checking what each statement writes to lines says as much.
  db.step(
    "check_pairs_once_a_statement",
    """
      create function pair_has_one_holder_and_amount() returns trigger language plpgsql
      set search_path from current set enable_seqscan = off set jit = off as $$
      begin
        if exists (
          select from written where charge_id is not null and (
            select (employee_id, amount) = (written.employee_id, written.amount)
            from charge where id = written.charge_id) is not true)
        then
          raise sqlstate '23R01' using constraint = 'pair_has_one_holder_and_amount';
        end if;
        return null;
      end $$;
      create trigger pairs_inserted after insert on line
        referencing new table as written execute function pair_has_one_holder_and_amount();
      create trigger pairs_updated after update on line
        referencing new table as written execute function pair_has_one_holder_and_amount();
      alter table line drop constraint line_employee_id_amount_charge_id_fkey
      """,
  ),
]
