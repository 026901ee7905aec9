// Rules that are no longer in force in this form. Each read a line's status or charge, which made
// moving many pairs slow. The migrations still add them and then drop them, since a step that has
// run can't change.
import server/db
import server/db_rules

// Replaced by `line_is_void_with_its_report_v2`.
pub const line_is_void_with_its_report: db.Step = db_rules.always(
  "line_is_void_with_its_report",
  "line",
  """
    (line.status is null) = exists (
      select 1 from report
      where report.id = line.report_id and report.status in ('rejected', 'withdrawn'))
    """,
)

// Replaced by `settled_trip_has_nothing_open_v2` for reports, and the trigger
// `settled_trip_has_no_open_line` for lines.
pub const settled_trip_has_nothing_open: db.Step = db_rules.always(
  "settled_trip_has_nothing_open",
  "trip",
  """
    trip.status <> 'settled' or (
      not exists (
        select 1 from report
        where report.trip_id = trip.id and report.status in ('submitted', 'approved'))
      and not exists (
        select 1 from line
        where line.trip_id = trip.id and line.status in ('needs_choice', 'awaiting_charge')))
    """,
)

// Replaced by the trigger of this name.
pub const new_line_status_reopens_the_trip: db.Step = db_rules.on_update(
  "new_line_status_reopens_the_trip",
  "line",
  """
    new.status is not distinct from old.status
    or exists (select 1 from trip where trip.id = new.trip_id and trip.status <> 'settled')
    """,
)

// Replaced by `report_keeps_to_lines_per_amount_v2`.
pub const report_keeps_to_lines_per_amount: db.Step = db_rules.on_insert(
  "report_keeps_to_lines_per_amount",
  "report",
  """
    not exists (
      select 1 from (select distinct amount from line where report_id = new.id) as filed
      where 5000 < (
        select count(*) from line
        where line.employee_id = new.employee_id and line.amount = filed.amount
          and line.status is not null))
    """,
)

// Replaced by `paired_line_has_a_charge_or_a_list_v2`.
pub const paired_line_has_a_charge_or_a_list: db.Step = db_rules.always(
  "paired_line_has_a_charge_or_a_list",
  "trip",
  """
    array(
      select id from line
      where trip_id = trip.id and status = 'paired' and charge_id is null order by id)
    = array(
      select distinct line_id from listed_charge
      where trip_id = trip.id and line_id is not null and not is_void order by line_id)
    """,
)

// Replaced by `list_is_void_with_its_line_v2`.
pub const list_is_void_with_its_line: db.Step = db_rules.always(
  "list_is_void_with_its_line",
  "trip",
  """
    not exists (
      select line_id from listed_charge where trip_id = trip.id and is_void
      except select id from line where trip_id = trip.id and status is null)
    """,
)

// Replaced by the trigger of this name.
pub const listed_charge_has_no_pair: db.Step = db_rules.always(
  "listed_charge_has_no_pair",
  "account",
  """
    not exists (
      select charge_id from listed_charge where employee_id = account.id and not is_void
      intersect select charge_id from line where employee_id = account.id)
    """,
)
