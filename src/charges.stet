// Finance uploads the company cards' charges, as CSV, and follows up the ones that nobody has
// explained.
import csv
import error
import json { Json }
import sql { Row }
import server/db { Page, Tx }
import server/http
import server/owned
import server/row_ids { Id }
import server/verbs { Verbs }
import ./access { Charges, Finance, User }
import ./lines { Merchant }
import ./pairing { Group }
import ./terms { Day, Money }

pub fn add_routes(edit router: http.Router<access.Login>) {
  router.with(http.Options { max_body: 4 << 20, cpu: 10s }, group => {
    group.change("POST /charges", upload)
  })

  router.query("GET /charges", list_charges)
  router.query("GET /charges/unexplained", list_unexplained)
  router.change("POST /charges/:id/explain", explain)
}

const max_charges_per_upload = 10_000

type Reference = Text where 1 <= it.char_count() <= 100

// A refund is negative.
type SignedAmount = Money where -1_000_000_000 <= it <= 1_000_000_000

// The reference is the card issuer's own id for the charge.
data Uploaded is csv.Csv, Row {
  reference: Reference,
  employee_id: Int,
  day: Day,
  merchant: Merchant,
  amount: SignedAmount,
}

pub data Charge is Json, Row {
  id: Id<Charges>,
  reference: Text,
  employee_id: Int,
  day: Day,
  merchant: Text,
  amount: Money,
  note: Text?,
  noted_by: Int?,
}

fn read_file(body: [u8]) -> List<Uploaded> {
  text = body.utf8() else fail error.bad_request("the file isn't UTF-8")
  rows = csv.decode<Uploaded>(text, ',') catch e {
    match e {
      csv.ParseError(problem) => fail problem.error()
      csv.RecordError(problem) => fail problem.error()
    }
  }

  if rows.size > max_charges_per_upload {
    fail error.new(413, "a file can have at most {max_charges_per_upload} charges")
  }

  rows
}

// Leaves out the charges that are already known, since one statement often overlaps the last.
fn new_charges(known: [Uploaded], rows: [Uploaded]) -> List<Uploaded> {
  var seen = Map.of(known, each => (copy each.reference, copy each)), new = List<Uploaded>()
  for at, charge in rows {
    if seen.get(charge.reference) is some(earlier) {
      if earlier == charge { continue }
      fail error.conflict("charge {at + 1} has another charge's reference", code: "reference_taken")
    }

    seen[charge.reference] = charge
    new.push(charge)
  }

  new
}

data UploadResult is Json { added: Int, already_known: Int }

// A file is saved whole or not at all.
fn upload(finance: Finance, edit tx: Tx, body: http.Body) -> UploadResult {
  rows = read_file(body.bytes)
  ids = rows.map(each => each.employee_id)
  accounts = Set.of(
    tx.all<Int>("select id from {access.accounts_for_finance(finance)} where id = any({ids})")
  )
  if rows.find_where(each => not accounts.has(each.employee_id)) is some(at) {
    fail error.bad_request("charge {at + 1} isn't any employee's", code: "unknown_employee")
  }

  charges = access.charges(finance.user)
  references = rows.map(each => copy each.reference)
  known = tx.all<Uploaded>("select * from {charges} where reference = any({references}::text[])")
  new = new_charges(known, rows)
  groups = new.map(each => Group { employee_id: each.employee_id, amount: each.amount })
  pairing.change(edit tx, groups, (same, scope) => {
    _ = same.insert_all(scope.charges(finance), new)
  })

  UploadResult { added: new.size, already_known: rows.size - new.size }
}

data Filter is http.Query { employee_id: Int? = none }

fn filtered(user: User, filter: Filter) -> sql.Rows<Charges> {
  rows = access.charges(user)
  if filter.employee_id is some(id) { rows.where("employee_id = {id}") } else { rows }
}

fn list_charges(
  user: User,
  edit tx: Tx,
  filter: Filter,
  paging: owned.Wanted<100>,
) -> Page<Charge> {
  tx.page<Charge>(filtered(user, filter), "id", paging.page())
}

fn list_unexplained(
  user: User,
  edit tx: Tx,
  filter: Filter,
  paging: owned.Wanted<100>,
) -> Page<Charge> {
  rows = filtered(user, filter).where("""
    note is null
    and not exists (select 1 from {access.lines(user)} where line.charge_id = charge.id)
    and not exists (
      select 1 from {access.listed_charges(user)}
      where listed_charge.charge_id = charge.id and not listed_charge.is_void)
    """)

  tx.page<Charge>(rows, "id", paging.page())
}

type Note = Text where it.char_count() <= 500 and not it.is_blank()
data Explanation is Json { note: Note }

// This is for a charge that no line will claim, such as a card's fee. It still takes
// part in matching, so a note can't get an expense reimbursed that the card paid for.
fn explain(finance: Finance, edit tx: Tx, id: Id<Charges>, explanation: Explanation) -> Charge {
  charge = error.found(tx.find<Charge>(access.charges(finance.user), id))
  finance.user.must_not_be(charge.employee_id)

  access.save_note(finance, edit tx, id, explanation.note)
  Charge { ..charge, note: explanation.note, noted_by: finance.user.id }
}
