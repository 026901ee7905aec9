// The expenses that a report claims. What a line says never changes once it's filed.
import error
import json { Json }
import sql { Row }
import server/db { Tx }
import server/row
import server/row_ids { Id }
import ./access { Lines, Reports, User }
import ./charge_lists
import ./hotel
import ./matching
import ./pairing { Group }
import ./statement
import ./terms { Category, Day, Price }
import ./trips { Trip }

const max_lines_per_trip = 1_000

// An employee's lines of one amount are all paired together, whichever trips they're on.
const max_lines_per_amount = 5_000

// Cash from an advance counts as the employee's own, since they owe the whole advance back.
pub type PaidWith = company_card | own_money
pub PaidWith is Json
pub PaidWith is Row

pub type Merchant = Text where 1 <= it.char_count() <= 200
type Bill = List<hotel.Item> where it.size <= 500

pub data NewLine is Json {
  category: Category,
  day: Day,
  merchant: Merchant,
  amount: Price,
  paid_with: PaidWith,
  bill: Bill = [],
}
  where (category is :lodging) != bill.is_empty(), "needs a bill if it's lodging, and only then",
    bill.is_empty() or bill.sum(item => item.amount) == amount,
    "has a bill that doesn't add up to its amount"

fn NewLine.days(self) -> List<Day> { @bill.map(item => item.day) + [@day] }

pub data Line is Json, Row {
  id: Id<Lines>,
  category: Category,
  day: Day,
  merchant: Text,
  amount: Price,
  paid_with: PaidWith,
  bill: json.AsText<List<hotel.Item>>,
  status: matching.Status?,  // none once its report is rejected or withdrawn
  charge_id: Int?,
  chosen_by: Int?,
  charge_ids: List<Int>,  // finance's list, which takes the place of those two
}

fn load(user: User, edit tx: Tx, which: sql.Fragment<Line>) -> List<Line> {
  tx.all<Line>("""
    select *, array(
      select charge_id from {access.listed_charges(user)}
      where line_id = line.id and not is_void order by charge_id) as charge_ids
    from {access.lines(user)} where {which} order by id
    """)
}

pub fn show(user: User, edit tx: Tx, id: Id<Lines>) -> Line {
  error.found(load(user, edit tx, "id = {id}").pop())
}

data NewRow is Row {
  employee_id: Int,
  trip_id: Int,
  report_id: Int,
  category: Category,
  day: Day,
  first_day: Day,  // These two span the bill's days too, so that pairing needn't read the bill.
  last_day: Day,
  merchant: Text,
  amount: Price,
  paid_with: PaidWith,
  bill: json.AsText<List<hotel.Item>>,
}

fn must_be_within_quota(user: User, edit tx: Tx, trip: Trip, new: [NewLine]) {
  lines = access.lines(user)
  filed = row.required(tx.one<Int>("select count(*) from {lines} where trip_id = {trip.id}"))
  if filed + new.size > max_lines_per_trip {
    fail error.conflict("the trip has too many lines", code: "over_quota")
  }

  amounts = new.map(line => line.amount)
  too_common = tx.one<Price>("""
    select amount from (
      select amount from {lines}
      where employee_id = {trip.employee_id} and amount = any({amounts}::numeric[])
        and is_live
      union all select unnest({amounts}::numeric[])) as with_new
    group by amount having count(*) > {max_lines_per_amount} limit 1
    """)

  if too_common is not none {
    fail error.conflict("you would have too many lines of one amount", code: "over_quota")
  }
}

pub fn add(user: User, edit tx: Tx, trip: Trip, report_id: Id<Reports>, new: [NewLine]) {
  must_be_within_quota(user, edit tx, trip, new)

  rows = new.map(line => NewRow {
    employee_id: trip.employee_id,
    trip_id: trip.id.value,
    report_id: report_id.value,
    category: line.category,
    day: line.day,
    first_day: line.days().min() else panic("a line has a day"),
    last_day: line.days().max() else panic("a line has a day"),
    merchant: line.merchant,
    amount: line.amount,
    paid_with: line.paid_with,
    bill: json.AsText(copy line.bill),
  })

  groups = new.map(line => Group { employee_id: trip.employee_id, amount: line.amount })
  pairing.change(edit tx, groups, (same, scope) => { _ = same.insert_all(scope.lines(user), rows) })
}

// Takes a report's lines out of matching, and frees their charges. Finance's choices, lists and
// rulings are remembered, since the same lines may be filed again as cash.
pub fn void(user: User, edit tx: Tx, report_id: Id<Reports>) {
  filed = access.lines(user).where("report_id = {report_id}")
  groups = tx.all<Group>("""
    select employee_id, amount from {filed}
    union select employee_id, amount from {access.listed_charges(user)}
    where line_id in (select line.id from {filed})
    """)

  pairing.change(edit tx, groups, (same, scope) => {
    same.execute("""
      update {scope.lines(user)} set status = null, charge_id = null, chosen_by = null,
        former_charge_id = case when chosen_by <> employee_id then charge_id end
      where report_id = {report_id}
      """)

    same.execute("""
      update {scope.listed_charges(user)} set is_void = true
      where line_id in (select line.id from {filed})
      """)
  })
}

pub fn of_report(user: User, edit tx: Tx, report_id: Id<Reports>) -> List<Line> {
  load(user, edit tx, "report_id = {report_id}")
}

// Returns the lines of the trip's reports, but for those that were rejected or withdrawn.
pub fn to_settle(user: User, edit tx: Tx, trip: Trip) -> List<statement.Line> {
  filed = load(user, edit tx, "trip_id = {trip.id} and is_live")
  lists = charge_lists.of_trip(user, edit tx, trip.id.value).group_by(entry => entry.owner.line_id)
  filed.map(line => statement.Line {
    id: line.id.value,
    category: line.category,
    amount: line.amount,
    cost: if lists.get(line.id.value) is some(list) {
      charge_lists.total(list)
    } else {
      line.amount
    },
    bill: line.bill.value,
    is_claimed_as_card: line.paid_with is :company_card,
    status: line.status else panic("a live line has a status"),
  })
}
