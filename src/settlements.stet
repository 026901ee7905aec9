// Shows each trip's settlement, and records that finance has paid or collected it.
import error
import format
import json { Json }
import server/db { Tx }
import server/http { Created }
import server/row_ids { Id }
import server/verbs { Verbs }
import ./access { Finance, Trips, User }
import ./charge_lists { NewList }
import ./lines
import ./meal_days
import ./pairing
import ./payments { Payment }
import ./reports
import ./statement { Statement }
import ./terms { Money }
import ./trips { Trip }

pub fn add_routes(edit router: http.Router<access.Login>) {
  router.with(http.Options { cpu: 10s }, group => {
    group.query("GET /trips/:id/settlement", show)
    group.change("POST /trips/:id/settle", settle)
    group.change("PUT /trips/:id/private-charges", set_private_list)
  })
}

// While any of these is left, the balance is only a forecast.
data OpenItems is Json {
  reports_to_approve: List<Int>,
  lines_needing_choice: List<Int>,
  lines_awaiting_charge: List<Int>,
}

fn OpenItems.is_empty(self) -> Bool {
  @reports_to_approve.is_empty()
    and @lines_needing_choice.is_empty()
    and @lines_awaiting_charge.is_empty()
}

data Settlement is Json {
  trip_id: Id<Trips>,
  status: trips.Status,
  statement: format.Flat<Statement>,
  private_charge_ids: List<Int>,
  payments: List<Payment>,
  open_items: OpenItems,
}

// Nothing of a settlement is stored but its payments, so it can't fall behind its lines.
fn settlement_of(user: User, edit tx: Tx, trip: Trip) -> Settlement {
  // The statement is of this trip's terms, lines, meal days, private spending and payments, with
  // none left out.
  claim before statement.work_out(terms, claimed, days, private_total, already_paid) {
    terms == trip.terms
      and last lines.to_settle(trip: trip) returned claimed
      and last meal_days.of_trip(trip: trip) returned days
      and any charge_lists.of_owner(_, _, owner) returned list {
        owner.trip_id == trip.id.value
          and owner.line_id is none
          and private_total == list.sum(entry => entry.amount)
      }
      and any payments.of_trip(_, _, paid_for) returned paid {
        paid_for == trip and already_paid == paid.sum(each => each.amount)
      }
  }

  claim if succeeds {
    last statement.work_out returned worked_out and identical(worked_out, result.statement.value)
  }

  trip.must_be_approved()
  claimed = lines.to_settle(user, edit tx, trip)
  days = meal_days.of_trip(user, edit tx, trip)
  private = charge_lists.of_owner(user, edit tx, charge_lists.private_to(trip))
  paid = payments.of_trip(user, edit tx, trip)
  Settlement {
    trip_id: trip.id,
    status: trip.status,
    statement: format.Flat(
      statement.work_out(
        trip.terms,
        claimed,
        days,
        charge_lists.total(private),
        paid.sum(each => each.amount),
      )
    ),
    private_charge_ids: private.map(entry => entry.charge_id),
    payments: paid,
    open_items: OpenItems {
      reports_to_approve: reports.to_approve(user, edit tx, trip),
      lines_needing_choice: claimed
        .filter(line => line.status is :needs_choice)
        .map(line => line.id),
      lines_awaiting_charge: claimed
        .filter(line => line.status is :awaiting_charge)
        .map(line => line.id),
    },
  }
}

fn show(user: User, edit tx: Tx, id: Id<Trips>) -> Settlement {
  settlement_of(user, edit tx, trips.find(user, edit tx, id))
}

fn set_private_list(finance: Finance, edit tx: Tx, id: Id<Trips>, new: NewList) -> Settlement {
  trip = trips.find(finance.user, edit tx, id)
  finance.user.must_not_be(trip.employee_id)
  trip.must_be_approved()

  owner = charge_lists.private_to(trip)
  if charge_lists.check_change(finance, edit tx, owner, new) is some(change) {
    pairing.change(
      edit tx,
      change.groups(),
      (same, scope) => change.save(finance, edit same, scope),
    )
  }

  show(finance.user, edit tx, id)
}

// Finance names the balance that it saw, so that a later change can't be settled unseen.
data Agreed is Json { balance: Money }

fn settle(finance: Finance, edit tx: Tx, id: Id<Trips>, agreed: Agreed) -> Created<Payment> {
  claim payments.record.calls.size <= 1

  user = finance.user
  trip = trips.find(user, edit tx, id)
  user.must_not_be(trip.employee_id)
  if trip.status is :settled {
    fail error.conflict("the trip is settled", code: "already_settled")
  }

  settlement = settlement_of(user, edit tx, trip)
  if not settlement.open_items.is_empty() {
    fail error.conflict("the settlement has open items", code: "open_items")
  }

  if agreed.balance != settlement.statement.value.balance {
    fail error.conflict("that isn't the trip's balance", code: "balance_changed")
  }

  reports.mark_settled(finance, edit tx, trip)
  tx.save(access.trips(user), trip, Trip { ..copy trip, status: :settled })
  Created(payments.record(finance, edit tx, trip, :settlement, agreed.balance))
}
