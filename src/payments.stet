// The money that has changed hands for a trip. The service records payments, and doesn't make them.
import error
import json { Json }
import sql { Row }
import server/db { Tx }
import server/http { Created }
import server/row
import server/row_ids { Id }
import server/verbs { Verbs }
import ./access { Finance, Trips, User }
import ./terms { Money, Price }
import ./trips { Trip }

pub fn add_routes(edit router: http.Router<access.Login>) {
  router.change("POST /trips/:id/advances", add_advance)
}

pub type Kind = advance | settlement
pub Kind is Json
pub Kind is Row

pub data Payment is Json, Row {
  id: Int,
  kind: Kind,
  amount: Money,  // to the employee, so it's negative if they paid the company
  recorded_by: Int,
  recorded_at: Moment,
}

pub fn of_trip(user: User, edit tx: Tx, trip: Trip) -> List<Payment> {
  tx.all<Payment>("select * from {access.payments(user)} where trip_id = {trip.id} order by id")
}

pub fn record(finance: Finance, edit tx: Tx, trip: Trip, kind: Kind, amount: Money) -> Payment {
  row.required(tx.execute_one<Payment>("""
    insert into {access.payments_to_record(finance)} (employee_id, trip_id, kind, amount, recorded_by)
    values ({trip.employee_id}, {trip.id}, {kind}, {amount}, {finance.user.id}) returning *
    """))
}

data Advance is Json { amount: Price }

fn add_advance(finance: Finance, edit tx: Tx, id: Id<Trips>, new: Advance) -> Created<Payment> {
  trip = trips.find(finance.user, edit tx, id)
  finance.user.must_not_be(trip.employee_id)
  trip.must_be_approved()

  advances = of_trip(finance.user, edit tx, trip).filter(each => each.kind is :advance)
  if advances.sum(each => each.amount) + new.amount > trip.terms.budget() {
    fail error.conflict("the advances would be more than the trip's budget", code: "over_budget")
  }

  trips.reopen(edit tx, access.trips(finance.user), [id.value])
  Created(record(finance, edit tx, trip, :advance, new.amount))
}
