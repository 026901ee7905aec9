// Keeps the stored pairs of lines and charges up to date. Every change to a line or a charge ends
// by calling `refresh` in the same transaction.
import json
import sql { Row }
import server/db { Tx }
import ./access
import ./hotel
import ./lines { PaidWith }
import ./matching { Status }
import ./merchants { Name }
import ./terms { Day, Money }

// Only lines and charges of the same employee and amount can affect each other.
pub data Group is Row { employee_id: Int, amount: Money }

data Pairing is Row { id: Int, status: Status?, charge_id: Int? }

data StoredLine is Row {
  pairing: Pairing,
  group: Group,
  day: Day,
  merchant: Text,
  paid_with: PaidWith,
  bill: json.AsText<List<hotel.Item>>,
}

data StoredCharge is Row { id: Int, group: Group, day: Day, merchant: Text }

fn StoredLine.to_match(self) -> matching.Line {
  var first_day = @day, last_day = @day
  for item in @bill.value {
    if item.day < first_day { first_day = item.day }
    if item.day > last_day { last_day = item.day }
  }

  matching.Line {
    amount: @group.amount,
    first_day,
    last_day,
    merchant: Name(@merchant),
    is_claimed_as_card: @paid_with is :company_card,
  }
}

fn StoredCharge.to_match(self) -> matching.Charge {
  matching.Charge { id: @id, amount: @group.amount, day: @day, merchant: Name(@merchant) }
}

type InGroups {}

fn in_groups(groups: [Group]) -> sql.Fragment<InGroups> {
  (employees, amounts) = (groups.map(each => each.employee_id), groups.map(each => each.amount))
  "(employee_id, amount) in (select * from unnest({employees}::bigint[], {amounts}::numeric[]))"
}

// Pairs these groups again from the start, so that a late charge can undo an automatic pair.
pub fn refresh(edit tx: Tx, groups: [Group]) {
  lines_by_group = tx.all<StoredLine>(
    "select * from {access.all_lines()} where status is not null and {in_groups(groups)}"
  ).group_by(line => line.group)

  charges_by_group = tx.all<StoredCharge>(
    "select * from {access.all_charges()} where {in_groups(lines_by_group.keys())}"
  ).group_by(charge => charge.group)

  for group, stored in lines_by_group {
    refresh_group(edit tx, stored, charges_by_group.get(group) else [])
  }
}

fn refresh_group(edit tx: Tx, stored: [StoredLine], charges: [StoredCharge]) {
  outcomes =
    matching.pair(stored.map(line => line.to_match()), charges.map(charge => charge.to_match()))
  for at, outcome in outcomes {
    before = stored[at].pairing
    charge_id = outcome.charge.map(position => charges[position].id)
    after = Pairing { ..before, status: outcome.status, charge_id }
    if after != before { tx.save(access.all_lines(), before, after) }
  }
}
