// An employee asks for a trip, and their manager or finance approves or rejects it.
import error
import json { Json }
import sql { Row }
import server/db { Page, Tx }
import server/http { Created }
import server/owned
import server/row
import server/row_ids { Id }
import server/verbs { Verbs }
import ./access { Trips, User }
import ./terms { Terms }

pub fn add_routes(edit router: http.Router<access.Login>) {
  router.change("POST /trips", request_trip)
  router.query("GET /trips", list_trips)
  router.query("GET /trips/:id", find)
  router.change("POST /trips/:id/approve", approve)
  router.change("POST /trips/:id/reject", reject)
}

const max_open_requests = 100

// A settled trip is reopened by anything that could change its balance.
pub type Status = requested | rejected | approved | settled | reopened
pub Status is Json
pub Status is Row

pub data Trip is Json, Row {
  id: Id<Trips>,
  employee_id: Int,
  purpose: Text,
  status: Status,
  terms: Terms,
  decided_by: Int?,
}

pub fn Trip.must_be_approved(self) {
  if @status is :requested | :rejected {
    fail error.conflict("the trip hasn't been approved", code: "not_approved")
  }
}

// A trip that the user may not see gets 404, as if it didn't exist.
pub fn find(user: User, edit tx: Tx, id: Id<Trips>) -> Trip {
  error.found(tx.find<Trip>(access.trips(user), id))
}

pub fn reopen(edit tx: Tx, trips: sql.Writable<Trips, sql.Everyone>, ids: [Int]) {
  tx.execute("update {trips} set status = 'reopened' where id = any({ids}) and status = 'settled'")
}

type Purpose = Text where 1 <= it.char_count() <= 500
data NewTrip is Json { purpose: Purpose, terms: Terms }

fn request_trip(user: User, edit tx: Tx, new: NewTrip) -> Created<Trip> {
  trips = access.trips(user)
  open_requests = row.required(
    tx.one<Int>(
      "select count(*) from {trips} where employee_id = {user.id} and status = 'requested'"
    )
  )

  if open_requests >= max_open_requests {
    fail error.conflict("too many of your trips are waiting for approval", code: "over_quota")
  }

  asked = new.terms
  Created(row.required(tx.execute_one<Trip>("""
    insert into {trips} (
      employee_id, purpose, first_day, last_day, nightly_room_limit, daily_meal_allowance,
      airfare_limit, ground_limit, lodging_limit, fees_limit, other_limit)
    values (
      {user.id}, {new.purpose}, {asked.first_day}, {asked.last_day}, {asked.nightly_room_limit},
      {asked.daily_meal_allowance}, {asked.limits.airfare}, {asked.limits.ground},
      {asked.limits.lodging}, {asked.limits.fees}, {asked.limits.other})
    returning *
    """)))
}

data Filter is http.Query { employee_id: Int? = none, status: Status? = none }

fn list_trips(user: User, edit tx: Tx, filter: Filter, paging: owned.Wanted<100>) -> Page<Trip> {
  var rows = access.trips(user)
  if filter.employee_id is some(employee_id) { rows = rows.where("employee_id = {employee_id}") }
  if filter.status is some(status) { rows = rows.where("status = {status}") }
  tx.page<Trip>(rows, "id", paging.page())
}

// Without terms, the trip is approved as it stands.
data Approval is Json { terms: Terms? = none }

// Approving a trip again is how its terms are amended.
fn approve(user: User, edit tx: Tx, id: Id<Trips>, approval: Approval) -> Trip {
  trip = find(user, edit tx, id)
  user.must_not_be(trip.employee_id)

  terms = approval.terms else trip.terms
  status: Status = match trip.status {
    :rejected => fail error.conflict("the trip was rejected", code: "rejected")
    :requested | :approved => :approved
    :settled if terms == trip.terms => :settled
    :settled | :reopened => :reopened
  }

  approved = Trip { ..copy trip, status, terms, decided_by: user.id }
  tx.save(access.trips(user), trip, approved)
  approved
}

fn reject(user: User, edit tx: Tx, id: Id<Trips>) -> Trip {
  trip = find(user, edit tx, id)
  user.must_not_be(trip.employee_id)
  if trip.status is not :requested {
    fail error.conflict("the trip has already been decided", code: "already_decided")
  }

  rejected = Trip { ..copy trip, status: :rejected, decided_by: user.id }
  tx.save(access.trips(user), trip, rejected)
  rejected
}
