-- The database as it is today, with every rule that it keeps. The server never runs this file. It
-- runs the migrations in database.stet, and a test checks that those leave just what's shown here.
--
-- Constraints and indexes are written out. Each table's other rules are named below it, and
-- database.stet has their text under the same names:
--   a `rule` is a step of server/db_rules, which is checked at the commit;
--   a `trigger` is a function of our own, which fails as a rule does.
-- A rule does some work for each row in which a column that it reads has changed, and one card file
-- can move 250,000 pairs. So whatever reads a line's `status` or `charge_id` has to be a trigger.

create table account (
  id bigserial primary key,
  name text not null,
  role text not null check (role in ('employee', 'finance', 'admin')),
  manager_id bigint references account check (manager_id <> id),
  token_hash bytea unique);
create index account_by_manager on account (manager_id);

create table trip (
  id bigserial primary key,
  employee_id bigint not null references account,
  purpose text not null,
  status text not null default 'requested',
  first_day date not null,
  last_day date not null check (last_day >= first_day),
  nightly_room_limit numeric(12, 2) not null,
  daily_meal_allowance numeric(12, 2) not null,
  airfare_limit numeric(12, 2) not null,
  ground_limit numeric(12, 2) not null,
  lodging_limit numeric(12, 2) not null,
  fees_limit numeric(12, 2) not null,
  other_limit numeric(12, 2) not null,
  decided_by bigint references account check (decided_by <> employee_id),
  constraint trip_has_decider check (status = 'requested' or decided_by is not null),
  unique (employee_id, id));
create index trip_by_status on trip (status, id);
-- rule trip_is_settled_by_a_payment: It only becomes settled along with a settlement payment.
-- rule settled_trip_has_nothing_open_v2: A settled trip has no submitted or approved report.
-- trigger settled_trip_has_no_open_line: Nor has it a line that needs a choice or awaits a charge.
--   This is the other half of that rule, and also fails as `settled_trip_has_nothing_open`.
-- rule new_terms_reopen_the_trip: Its terms can't change while it's settled.

create table report (
  id bigserial primary key,
  employee_id bigint not null,
  trip_id bigint not null,
  status text not null default 'submitted',
  decided_by bigint references account,
  check (status = 'withdrawn' or decided_by <> employee_id),
  constraint report_has_decider check (status = 'submitted' or decided_by is not null),
  foreign key (employee_id, trip_id) references trip (employee_id, id),
  unique (employee_id, trip_id, id));
create index report_by_trip on report (trip_id, id);
create index report_by_status on report (status, id);
-- rule report_only_moves_forward: It goes from submitted to approved to settled, unless it's
--   rejected or withdrawn on the way.
-- rule settled_report_is_final: A settled one never changes.
-- rule report_keeps_to_lines_per_amount_v2: A new one leaves its employee with at most 5,000 live
--   lines of each of its amounts.

create table charge (
  id bigserial primary key,
  reference text not null unique,
  employee_id bigint not null references account,
  day date not null,
  merchant text not null,
  amount numeric(12, 2) not null,
  note text,
  noted_by bigint references account check (noted_by <> employee_id),
  constraint note_has_author check (note is null or noted_by is not null),
  unique (employee_id, amount, id));
create index charge_by_employee on charge (employee_id, id);
-- rule charge_stays_as_uploaded: Only its note can change.
-- rule charge_is_never_deleted

create table line (
  id bigserial primary key,
  employee_id bigint not null,
  trip_id bigint not null,
  report_id bigint not null,
  category text not null,
  day date not null,
  first_day date not null,  -- These two span the days of its bill too.
  last_day date not null,
  merchant text not null,
  amount numeric(12, 2) not null check (amount > 0),
  paid_with text not null,
  bill jsonb not null,
  status text default 'needs_choice',  -- null once it's void
  charge_id bigint,
  chosen_by bigint references account,
  former_charge_id bigint references charge,  -- finance's choice, if it had one as it became void
  is_live boolean not null generated always as (status is not null) stored,
  has_list boolean not null
    generated always as (status is not distinct from 'paired' and charge_id is null) stored,
  check (charge_id is null or status is not distinct from 'paired'),
  check (status <> 'out_of_pocket' or paid_with = 'own_money'),
  check (chosen_by is null or charge_id is not null),
  constraint one_line_for_a_charge unique (charge_id) deferrable initially deferred,
  foreign key (employee_id, trip_id, report_id) references report (employee_id, trip_id, id));
create index line_by_trip on line (trip_id);
create index line_by_report on line (report_id);
create index line_by_amount on line (employee_id, amount);
create unique index line_by_employee on line (employee_id, id);
-- rule line_is_filed_before_approval: It can only be added to a submitted report.
-- rule line_stays_as_filed: Only its pairing can change.
-- rule line_is_never_deleted
-- rule line_is_void_with_its_report_v2: It's void exactly when its report is rejected or withdrawn.
-- rule paired_line_has_a_charge_or_a_list_v2: It has a list exactly if it's paired with no charge.
-- trigger pair_has_one_holder_and_amount: Its charge exists, and has its employee and amount. This
--   takes the place of a foreign key, and is checked at the end of each statement.
-- trigger new_line_status_reopens_the_trip: Its status can't change while its trip is settled.

create table meal_day (
  employee_id bigint not null,
  trip_id bigint not null,
  report_id bigint not null,
  day date not null,
  provided text[] not null,
  is_void boolean not null default false,
  primary key (report_id, day),
  foreign key (employee_id, trip_id, report_id) references report (employee_id, trip_id, id));
create unique index one_allowance_a_day on meal_day (employee_id, day) where not is_void;
create index meal_day_by_trip on meal_day (trip_id);
-- rule meal_day_is_filed_before_approval: It can only be added to a submitted report.
-- rule meal_day_stays_as_filed: Only `is_void` can change.
-- rule meal_day_is_never_deleted
-- rule meal_day_is_void_with_its_report: It's void exactly when that's rejected or withdrawn.
-- rule meal_days_are_in_the_trip: Unless it's void, it's on one of its trip's days.

-- Finance's word that a charge isn't for a line.
create table ruled_out (
  employee_id bigint not null references account,
  line_id bigint not null references line,
  charge_id bigint not null references charge,
  decided_by bigint not null references account check (decided_by <> employee_id),
  primary key (line_id, charge_id),
  constraint ruling_has_traveler
    foreign key (employee_id, line_id) references line (employee_id, id));

-- A list is replaced by deleting its rows and adding new ones.
create table listed_charge (
  id bigserial primary key,
  employee_id bigint not null,
  trip_id bigint not null,
  line_id bigint,  -- null for the trip's private spending
  charge_id bigint not null,
  amount numeric(12, 2) not null,
  listed_by bigint not null references account check (listed_by <> employee_id),
  is_void boolean not null default false,
  foreign key (employee_id, trip_id) references trip (employee_id, id),
  foreign key (employee_id, line_id) references line (employee_id, id),
  foreign key (employee_id, amount, charge_id) references charge (employee_id, amount, id));
create unique index one_list_for_a_charge on listed_charge (charge_id) where not is_void;
create index listed_charge_by_amount on listed_charge (employee_id, amount);
create index listed_charge_by_line on listed_charge (line_id);
create index listed_charge_by_trip on listed_charge (trip_id, line_id);
-- rule listed_charge_stays_as_listed: Its trip, line and charge never change.
-- rule list_is_void_with_its_line_v2: It's only void if its line is.
-- rule void_line_keeps_its_list: A void one is never deleted, since it still holds other lines.
-- rule listing_a_charge_reopens_the_trip: It can't be added while its trip is settled.
-- rule freeing_a_charge_reopens_the_trip: Nor can it be deleted then.
-- trigger listed_charge_has_no_pair: Unless it's void, its charge isn't also paired with a line.

create table pairing_turn (employee_id bigint primary key);
-- trigger take_pairing_turns: A statement that pairs or lists charges writes each cardholder's row
--   here, and `listed_charge_has_no_pair` is checked for those at the commit. So two such
--   transactions for one cardholder can't overlap.

create table payment (
  id bigserial primary key,
  employee_id bigint not null,
  trip_id bigint not null,
  kind text not null,
  amount numeric(18, 2) not null,
  recorded_by bigint not null references account check (recorded_by <> employee_id),
  recorded_at timestamptz not null default now(),
  foreign key (employee_id, trip_id) references trip (employee_id, id));
create index payment_by_trip on payment (trip_id);
-- rule payment_settles_or_reopens_the_trip: A new one leaves its trip settled exactly if it's a
--   settlement.
-- rule payment_never_changes
-- rule payment_is_never_deleted
