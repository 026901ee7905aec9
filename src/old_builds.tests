// Helpers for the tests that start the server on a database that an older build has left.
import sql
import server/db
import server/scenarios { becomes_true, start }
import server/test_db
import ./database
import ./main
import ./scenes { Office, admin, march, save, signed_in }
import ./terms { Money }

// The migrations that each of those builds had.
pub const before_city_tax: List<db.Step> = database.first_steps
pub const before_line_limit: List<db.Step> = before_city_tax + database.city_tax_steps

pub const before_fast_pairing: List<db.Step> =
  before_line_limit + database.line_limit_steps + database.list_steps

// The old rows are Ann's, and the admin made each decision on them.
pub const ann_id = 2

pub fn after_upgrade(old_steps: [db.Step], add_old_rows: fn(), scene: fn(Office)) {
  test_db.run(main.main, old_steps, autostart: false, () => {
    save([
      """
        insert into account (name, role, manager_id)
        values ('ann', 'employee', 3), ('max', 'employee', null), ('fay', 'finance', null)
        """,
    ])

    add_old_rows()
    start([])
    expect becomes_true(10s, () => admin().get("/healthz").end is :status(200))
    scene(Office {
      ann: signed_in("ann", ann_id),
      max: signed_in("max", 3),
      fay: signed_in("fay", 4),
    })
  })
}

// An approved trip from March 1, with the nightly limit and the allowance of `terms_json`. Trips'
// ids count from 1.
pub fn old_trip(last: Int, ground: Int, airfare: Int = 0, lodging: Int = 0) -> sql.Statement {
  """
    insert into trip (employee_id, purpose, status, decided_by, first_day, last_day,
      nightly_room_limit, daily_meal_allowance, airfare_limit, ground_limit, lodging_limit,
      fees_limit, other_limit)
    values ({ann_id}, 'A fair', 'approved', 1, '2027-03-01', {march(last)}::text::date, 150, 60,
      {airfare}::bigint, {ground}::bigint, {lodging}::bigint, 0, 0)
    """
}

// A submitted report. Its lines have to be added before it's decided.
pub fn old_report(id: Int, trip: Int) -> sql.Statement {
  "insert into report (id, employee_id, trip_id) values ({id}, {ann_id}, {trip})"
}

pub fn old_charge(id: Int, date: Str, merchant: Str, amount: Money) -> sql.Statement {
  reference: Text = "old {id}"
  """
    insert into charge (id, reference, employee_id, day, merchant, amount)
    values ({id}, {reference}, {ann_id}, {date}::text::date, {merchant}, {amount})
    """
}

// Settles the trip's approved reports, with this payment.
pub fn settle_old_trip(trip: Int, paid: Money) {
  save([
    "update report set status = 'settled' where trip_id = {trip} and status = 'approved'",
    "update trip set status = 'settled' where id = {trip}",
    """
      insert into payment (employee_id, trip_id, kind, amount, recorded_by)
      values ({ann_id}, {trip}, 'settlement', {paid}, 1)
      """,
  ])
}
