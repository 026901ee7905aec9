// Finance lists the charges that make up a line, such as a deposit, a final payment and a refund.
// It also lists each trip's private spending, which the settlement collects.
import error
import json { Json }
import sql { Row }
import server/db { Tx }
import ./access { Finance, User }
import ./charges { Charge }
import ./pairing { Group, Scope }
import ./terms { Amount, Money }
import ./trips { Trip }

type ChargeIds = List<Int>
  where it.size <= 100, "can have at most 100 charges",
    it.all(id => it.count(other => other == id) == 1), "can't repeat a charge"

pub data NewList is Json { charge_ids: ChargeIds }

// What a list is for. With no line, it's the trip's private spending.
pub data Owner is Row { employee_id: Int, trip_id: Int, line_id: Int? }

pub fn private_to(trip: Trip) -> Owner {
  Owner { employee_id: trip.employee_id, trip_id: trip.id.value, line_id: none }
}

pub data Entry is Row { owner: Owner, charge_id: Int, amount: Money, listed_by: Int }

fn Entry.group(self) -> Group { Group { employee_id: @owner.employee_id, amount: @amount } }

// Returns the entries of all of a trip's lists, in the order of their charges.
pub fn of_trip(user: User, edit tx: Tx, trip_id: Int) -> List<Entry> {
  tx.all<Entry>("""
    select * from {access.listed_charges(user)}
    where trip_id = {trip_id} and not is_void order by charge_id
    """)
}

pub fn of_owner(user: User, edit tx: Tx, owner: Owner) -> List<Entry> {
  which: sql.Fragment<Entry> = if owner.line_id is some(id) {
    "line_id = {id} and not is_void"
  } else {
    "trip_id = {owner.trip_id} and line_id is null"
  }

  tx.all<Entry>("select * from {access.listed_charges(user)} where {which} order by charge_id")
}

pub fn total(list: [Entry]) -> Amount { list.sum(entry => entry.amount) }

fn must_fit(employee_id: Int, charges: [Charge]) {
  claim succeeds
    == (charges.all(charge => charge.employee_id == employee_id)
      and 0 <= charges.sum(charge => charge.amount) <= 1_000_000_000)

  if charges.any(charge => charge.employee_id != employee_id) {
    fail error.conflict("a charge has another cardholder", code: "does_not_fit")
  }

  if Amount.of(charges.sum(charge => charge.amount)) is none {
    fail error.conflict("the sum is below zero or above the largest amount", code: "does_not_fit")
  }
}

// Only an automatic pair gives way to a person's decision.
pub fn must_not_be_taken(user: User, edit tx: Tx, owner: Owner, ids: [Int]) {
  rival = tx.one<Int>("""
    select id from {access.lines(user)}
    where charge_id = any({ids}) and chosen_by is not null and id is distinct from {owner.line_id}
    limit 1
    """)

  if rival is some(other) {
    fail error.conflict("the charge was chosen for line {other}", code: "charge_taken")
  }

  listed = tx.all<Entry>(
    "select * from {access.listed_charges(user)} where charge_id = any({ids}) and not is_void"
  )

  if listed.first_where(entry => entry.owner != owner) is some(entry) {
    fail error.conflict("charge {entry.charge_id} is in another list", code: "charge_taken")
  }
}

// A new list that has passed its checks.
pub type Change { owner: Owner, before: List<Entry>, after: List<Entry> }

// Returns none if that's the owner's list already.
pub fn check_change(finance: Finance, edit tx: Tx, owner: Owner, new: NewList) -> Change? {
  (user, ids) = (finance.user, new.charge_ids.sorted())
  found = tx.all<Charge>("select * from {access.charges(user)} where id = any({ids})")
  if found.size != ids.size { fail error.not_found() }
  must_fit(owner.employee_id, found)
  must_not_be_taken(user, edit tx, owner, ids)

  before = of_owner(user, edit tx, owner)
  if before.map(entry => entry.charge_id) == ids { return none }
  after = found.map(charge => {
    Entry { owner, charge_id: charge.id.value, amount: charge.amount, listed_by: user.id }
  })

  Change { owner, before, after }
}

// The groups of the charges that it takes or frees.
pub fn Change.groups(self) -> List<Group> { (@before + @after).map(entry => entry.group()) }

pub fn Change.save(self, finance: Finance, edit tx: Tx, scope: Scope) {
  rows = scope.listed_charges(finance.user)
  freed = @before.map(entry => entry.charge_id)
  tx.execute("delete from {rows} where charge_id = any({freed}) and not is_void")
  _ = tx.insert_all(rows, @after)
  trips.reopen(edit tx, access.trips(finance.user), [@owner.trip_id])
}
