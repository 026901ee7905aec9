// What a person decides when matching can't: which charges paid for a line, or that one didn't.
import error
import json { Json }
import sql { Row }
import server/db { Page, Tx }
import server/http
import server/owned
import server/row_ids { Id }
import server/verbs { Verbs }
import ./access { Finance, Lines, User }
import ./charge_lists { NewList }
import ./charges { Charge }
import ./lines { Line }
import ./matching { Status }
import ./pairing { Group, Scope }
import ./trips

pub fn add_routes(edit router: http.Router<access.Login>) {
  // These pair lines with charges again, which can take a while.
  router.with(http.Options { cpu: 10s }, group => {
    group.query("GET /lines/:id/candidates", list_candidates)
    group.change("PUT /lines/:id/choice", choose)
    group.change("DELETE /lines/:id/choice", undo_choice)
    group.change("POST /lines/:id/rule-out", rule_out)
    group.change("PUT /lines/:id/charges", set_list)
  })
}

data Choice is Row {
  id: Id<Lines>,
  trip_id: Int,
  group: Group,
  status: Status?,
  charge_id: Int?,
  chosen_by: Int?,

  // The database works these two out, so they're never set here.
  is_live: Bool,
  has_list: Bool,
}

data WhichCharge is Json { charge_id: Int }

// A manager doesn't see charges, so this is for the traveler and finance.
fn find(user: User, edit tx: Tx, id: Id<Lines>) -> Choice {
  line = error.found(tx.find<Choice>(access.lines(user), id))
  if not user.is_finance { user.must_be(line.group.employee_id) }
  if not line.is_live {
    fail error.conflict("the line's report was rejected or withdrawn", code: "void_line")
  }

  line
}

// On their own lines, someone in finance is a traveler like any other.
fn is_traveler(user: User, line: Choice) -> Bool { user.id == line.group.employee_id }

fn must_be_able_to_change(user: User, line: Choice) {
  if is_traveler(user, line) and line.chosen_by is some(chooser) and chooser != user.id {
    fail error.forbidden("finance chose this line's charge", code: "chosen_by_finance")
  }
}

fn must_have_no_list(line: Choice) {
  if line.has_list {
    fail error.conflict("finance has listed this line's charges", code: "has_charges")
  }
}

fn is_in_group(user: User, edit tx: Tx, line: Choice, charge_id: Int) -> Bool {
  charge = error.found(tx.find<Charge>(access.charges(user), charge_id))
  charge.employee_id == line.group.employee_id and charge.amount == line.group.amount
}

fn not_in_group() -> error.Error {
  error.conflict("the charge has another amount or cardholder", code: "does_not_fit")
}

// The line's status is provisional until its group has been paired again.
fn save(user: User, edit tx: Tx, scope: Scope, before: Choice, after: Choice) {
  tx.save(scope.lines(user), before, after)
  if after.status != before.status { trips.reopen(edit tx, access.trips(user), [before.trip_id]) }
}

fn Choice.owner(self) -> charge_lists.Owner {
  charge_lists.Owner { employee_id: @group.employee_id, trip_id: @trip_id, line_id: @id.value }
}

fn Choice.undone(self) -> Choice {
  Choice { ..copy self, status: :needs_choice, charge_id: none, chosen_by: none }
}

fn list_candidates(
  user: User,
  edit tx: Tx,
  id: Id<Lines>,
  paging: owned.Wanted<100>,
) -> Page<Charge> {
  ids = pairing.candidates(edit tx, id.value, find(user, edit tx, id).group)
  tx.page<Charge>(access.charges(user).where("id = any({ids})"), "id", paging.page())
}

// The traveler chooses among the candidates. Finance can also choose a charge of any other date.
fn choose(user: User, edit tx: Tx, id: Id<Lines>, which: WhichCharge) -> Line {
  claim before save(_, _, _, line, chosen) {
    chosen.charge_id == some(which.charge_id)
      and (user.id != line.group.employee_id
        or any pairing.candidates(_, line_id, group) returned ids {
          line_id == id.value and group == line.group and ids.has(which.charge_id)
        })
  }

  line = find(user, edit tx, id)
  charge_id = which.charge_id
  must_have_no_list(line)
  must_be_able_to_change(user, line)
  if not is_in_group(user, edit tx, line, charge_id) { fail not_in_group() }
  if is_traveler(user, line)
      and not pairing.candidates(edit tx, id.value, line.group).has(charge_id) {
    fail error.conflict("the charge isn't one of the line's candidates", code: "does_not_fit")
  }

  charge_lists.must_not_be_taken(user, edit tx, line.owner(), [charge_id])
  after = Choice { ..copy line, status: :paired, charge_id, chosen_by: user.id }
  pairing.change(edit tx, [line.group], (same, scope) => save(user, edit same, scope, line, after))
  lines.show(user, edit tx, id)
}

fn undo_choice(user: User, edit tx: Tx, id: Id<Lines>) -> Line {
  line = find(user, edit tx, id)
  must_have_no_list(line)
  must_be_able_to_change(user, line)
  after = if line.chosen_by is none { line } else { line.undone() }
  pairing.change(edit tx, [line.group], (same, scope) => save(user, edit same, scope, line, after))
  lines.show(user, edit tx, id)
}

// This can get a line reimbursed, so it's never up to the traveler.
fn rule_out(finance: Finance, edit tx: Tx, id: Id<Lines>, which: WhichCharge) -> Line {
  user = finance.user
  line = find(user, edit tx, id)
  user.must_not_be(line.group.employee_id)
  must_have_no_list(line)

  // A charge of another amount can only hold the line through a list.
  if not is_in_group(user, edit tx, line, which.charge_id)
      and not pairing.is_ruled_out(edit tx, id.value, which.charge_id)
      and not pairing.candidates(edit tx, id.value, line.group).has(which.charge_id) {
    fail not_in_group()
  }

  after = if line.charge_id == some(which.charge_id) { line.undone() } else { line }
  pairing.change(edit tx, [line.group], (same, scope) => {
    same.execute("""
      insert into {scope.rulings(finance)} (employee_id, line_id, charge_id, decided_by)
      values ({line.group.employee_id}, {id}, {which.charge_id}, {user.id})
      on conflict (line_id, charge_id) do nothing
      """)

    save(user, edit same, scope, line, after)
  })

  lines.show(user, edit tx, id)
}

fn set_list(finance: Finance, edit tx: Tx, id: Id<Lines>, new: NewList) -> Line {
  user = finance.user
  line = find(user, edit tx, id)
  user.must_not_be(line.group.employee_id)

  if charge_lists.check_change(finance, edit tx, line.owner(), new) is some(change) {
    var after = line.undone()
    if not new.charge_ids.is_empty() { after.status = :paired }
    pairing.change(edit tx, change.groups() + [line.group], (same, scope) => {
      change.save(finance, edit same, scope)
      save(user, edit same, scope, line, after)
    })
  }

  lines.show(user, edit tx, id)
}
