// The days for which a report claims the meal allowance. A unique index gives a person one claim
// for each day, whichever trip it's on.
import error
import sql { Row }
import time { Date }
import server/db { Tx }
import server/row_ids { Id }
import ./access { Reports, User }
import ./meals { MealDay }
import ./trips { Trip }

data NewRow is Row { employee_id: Int, trip_id: Int, report_id: Int, claimed: MealDay }

pub fn add(user: User, edit tx: Tx, trip: Trip, report_id: Id<Reports>, new: [MealDay]) {
  rows = access.meal_days(user)
  var taken = Set.of(tx.all<Date>("""
    select day from {rows}
    where employee_id = {trip.employee_id} and day = any({new.map(each => each.day)}::date[])
      and not is_void
    """))

  for at, each in new {
    field = "meal_days[{at}].day"
    if not trip.terms.has_day(each.day) {
      fail error.with_field(
        error.bad_request("that isn't a day of the trip", code: "outside_trip"),
        field,
      )
    }

    if taken.has(each.day) {
      fail error.with_field(
        error.conflict("that day is already claimed", code: "day_claimed"),
        field,
      )
    }

    taken.add(each.day)
  }

  _ = tx.insert_all(rows, new.map(claimed => NewRow {
    employee_id: trip.employee_id,
    trip_id: trip.id.value,
    report_id: report_id.value,
    claimed,
  }))
}

// Frees a report's days, so that another report can claim them.
pub fn void(user: User, edit tx: Tx, report_id: Id<Reports>) {
  tx.execute("update {access.meal_days(user)} set is_void = true where report_id = {report_id}")
}

pub fn of_report(user: User, edit tx: Tx, report_id: Id<Reports>) -> List<MealDay> {
  tx.all<MealDay>(
    "select * from {access.meal_days(user)} where report_id = {report_id} order by day"
  )
}

pub fn of_trip(user: User, edit tx: Tx, trip: Trip) -> List<MealDay> {
  tx.all<MealDay>(
    "select * from {access.meal_days(user)} where trip_id = {trip.id} and not is_void order by day"
  )
}
