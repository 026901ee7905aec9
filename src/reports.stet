// An employee files a trip's expenses in any number of reports. A report is filed whole, and one
// with a mistake is withdrawn or rejected, and filed again.
import error
import format
import json { Json }
import sql { Row }
import server/db { Page, Tx }
import server/http { Created }
import server/owned
import server/row
import server/row_ids { Id }
import server/verbs { Verbs }
import ./access { Finance, Reports, Trips, User }
import ./lines { Line, NewLine }
import ./meal_days
import ./meals { MealDay }
import ./pairing
import ./trips { Trip }

pub fn add_routes(edit router: http.Router<access.Login>) {
  // These pair lines with charges again, which can take a while.
  router.with(http.Options { max_body: 1 << 20, cpu: 10s }, group => {
    group.change("POST /trips/:id/reports", file)
    group.change("POST /reports/:id/reject", reject)
    group.change("POST /reports/:id/withdraw", withdraw)
  })

  router.query("GET /reports", list_reports)
  router.query("GET /reports/:id", show)
  router.change("POST /reports/:id/approve", approve)
}

const max_reports_per_trip = 100

pub type Status = submitted | approved | settled | rejected | withdrawn
pub Status is Json
pub Status is Row

data Report is Json, Row {
  id: Id<Reports>,
  trip_id: Id<Trips>,
  employee_id: Int,
  status: Status,
  decided_by: Int?,
}

data Filed is Json { report: format.Flat<Report>, lines: List<Line>, meal_days: List<MealDay> }

fn find(user: User, edit tx: Tx, id: Id<Reports>) -> Report {
  error.found(tx.find<Report>(access.reports(user), id))
}

fn show(user: User, edit tx: Tx, id: Id<Reports>) -> Filed {
  Filed {
    report: format.Flat(find(user, edit tx, id)),
    lines: lines.of_report(user, edit tx, id),
    meal_days: meal_days.of_report(user, edit tx, id),
  }
}

data Filter is http.Query { trip_id: Int? = none, status: Status? = none }

fn list_reports(
  user: User,
  edit tx: Tx,
  filter: Filter,
  paging: owned.Wanted<100>,
) -> Page<Report> {
  var rows = access.reports(user)
  if filter.trip_id is some(trip_id) { rows = rows.where("trip_id = {trip_id}") }
  if filter.status is some(status) { rows = rows.where("status = {status}") }
  tx.page<Report>(rows, "id", paging.page())
}

type NewMealDays = List<MealDay> where it.size <= 366

data NewReport is Json { lines: List<NewLine> = [], meal_days: NewMealDays = [] }
  where not lines.is_empty() or not meal_days.is_empty(), "claims nothing"

fn file(user: User, edit tx: Tx, id: Id<Trips>, new: NewReport) -> Created<Filed> {
  trip = trips.find(user, edit tx, id)
  user.must_be(trip.employee_id)
  trip.must_be_approved()

  reports = access.reports(user)
  filed = row.required(tx.one<Int>("select count(*) from {reports} where trip_id = {id}"))
  if filed >= max_reports_per_trip {
    fail error.conflict("the trip has too many reports", code: "over_quota")
  }

  report = row.required(
    tx.execute_one<Report>(
      "insert into {reports} (employee_id, trip_id) values ({user.id}, {id}) returning *"
    )
  )

  lines.add(user, edit tx, trip, report.id, new.lines)
  meal_days.add(user, edit tx, trip, report.id, new.meal_days)
  trips.reopen(edit tx, access.trips(user), [id.value])
  Created(show(user, edit tx, report.id))
}

// Finance can still reject a report that a manager has approved. Once it's settled it's final, or
// its meal days could be paid again on another trip.
table may_become(from: Status, to: Status) -> Bool {
  :submitted | :approved or :rejected or :withdrawn => true
  :approved  | :rejected or :withdrawn              => true
  _          | _                                    => false
}

fn set_status(user: User, edit tx: Tx, report: Report, status: Status) -> Report {
  if not may_become(report.status, status) {
    fail error.conflict("the report has already been decided", code: "already_decided")
  }

  decided = Report { ..copy report, status, decided_by: user.id }
  tx.save(access.reports(user), report, decided)
  if status is :rejected | :withdrawn {
    lines.void(user, edit tx, report.id)
    meal_days.void(user, edit tx, report.id)
  }

  decided
}

fn approve(user: User, edit tx: Tx, id: Id<Reports>) -> Report {
  report = find(user, edit tx, id)
  user.must_not_be(report.employee_id)
  set_status(user, edit tx, report, :approved)
}

fn reject(user: User, edit tx: Tx, id: Id<Reports>) -> Report {
  report = find(user, edit tx, id)
  user.must_not_be(report.employee_id)
  set_status(user, edit tx, report, :rejected)
}

fn withdraw(user: User, edit tx: Tx, id: Id<Reports>) -> Report {
  report = find(user, edit tx, id)
  user.must_be(report.employee_id)
  set_status(user, edit tx, report, :withdrawn)
}

// Returns the reports that have to be decided before the trip is settled: its own, and other trips'
// that may be all that releases one of its lines.
pub fn to_approve(user: User, edit tx: Tx, trip: Trip) -> List<Int> {
  if trip.status is :settled { return [] }
  undecided = tx.all<Report>("""
    select * from {access.reports(user)}
    where employee_id = {trip.employee_id} and status = 'submitted' order by id
    """)

  elsewhere = undecided.filter(each => each.trip_id != trip.id).map(each => each.id.value)
  relied_on = pairing.reports_relied_on(edit tx, trip.id.value, elsewhere)
  undecided
    .filter(each => each.trip_id == trip.id or relied_on.has(each.id.value))
    .map(each => each.id.value)
}

pub fn mark_settled(finance: Finance, edit tx: Tx, trip: Trip) {
  tx.execute("""
    update {access.reports(finance.user)} set status = 'settled'
    where trip_id = {trip.id} and status = 'approved'
    """)
}
