// Sends the statements that a faulty route might, to see that the database refuses them by itself.
import keys
import sql
import tasks
import server/scenarios { wait }
import server/test_db
import ./main
import ./scenes { Office, attempt, meal_day, must_break, taxi, with_office }

with scenarios
with Keys, keys.KeyChecks = scenes.test_keys()

// Files report 1 on trip 1, with a taxi of 30 as line 1, and a meal day.
fn file_report(office: Office) {
  claims = "\{\"lines\":[{taxi(1, "30")}],\"meal_days\":[{meal_day(1)}]}"
  expect office.ann.post("/trips/{office.trip()}/reports", claims).status() == 201
}

fn settle_report(office: Office) {
  file_report(office)
  expect office.max.post("/reports/1/approve").status() == 200
  expect office.fay.settle(1, "90").status() == 201
}

fn another_line() -> sql.Statement {
  """
    insert into line (employee_id, trip_id, report_id, category, day, first_day, last_day, merchant,
      amount, paid_with, bill, status)
    select employee_id, trip_id, report_id, category, day, first_day, last_day, merchant, amount,
      paid_with, bill, status from line
    """
}

fn another_meal_day() -> sql.Statement {
  """
    insert into meal_day (employee_id, trip_id, report_id, day, provided)
    select employee_id, trip_id, report_id, day + 1, provided from meal_day
    """
}

test "a settled report's lines stay as they were" {
  with_office(office => {
    settle_report(office)
    must_break("line_stays_as_filed", "update line set amount = 31")
    must_break("line_stays_as_filed", "update line set category = 'fees'")
    must_break("line_stays_as_filed", "update line set merchant = 'Sixt'")
    must_break("line_stays_as_filed", "update line set day = day + 1")
    must_break("line_stays_as_filed", "update line set first_day = day - 1")
    must_break("line_stays_as_filed", "update line set last_day = day + 1")
    must_break("line_stays_as_filed", "update line set bill = '[1]'")
    must_break("line_is_never_deleted", "delete from line")
    must_break("line_is_filed_before_approval", another_line())
    must_break("line_is_void_with_its_report", "update line set status = null")
  })
}

test "a settled report's meal days stay as they were" {
  with_office(office => {
    settle_report(office)
    must_break("meal_day_stays_as_filed", "update meal_day set day = day + 1")
    must_break("meal_day_stays_as_filed", "update meal_day set provided = array['lunch']")
    must_break("meal_day_is_never_deleted", "delete from meal_day")
    must_break("meal_day_is_filed_before_approval", another_meal_day())
    must_break("meal_day_is_void_with_its_report", "update meal_day set is_void = true")
  })
}

test "a card payment can't be turned into the employee's own" {
  with_office(office => {
    _ = office.ann.file(office.trip(), [taxi(1, "30", "company_card")])
    must_break("line_stays_as_filed", "update line set paid_with = 'own_money'")
  })
}

test "a report can't be withdrawn without all of its claims, or come back, or skip its approval" {
  with_office(office => {
    file_report(office)
    must_break("report_only_moves_forward", "update report set status = 'settled', decided_by = 1")

    withdraw: sql.Statement = "update report set status = 'withdrawn', decided_by = employee_id"
    void_lines: sql.Statement = "update line set status = null"
    void_days: sql.Statement = "update meal_day set is_void = true"
    expect attempt([copy withdraw, copy void_days]).contains("line_is_void_with_its_report")
    expect attempt([copy withdraw, copy void_lines]).contains("meal_day_is_void_with_its_report")
    expect attempt([withdraw, void_lines, void_days]) == "saved"

    must_break("report_only_moves_forward", "update report set status = 'rejected', decided_by = 1")
  })
}

fn payment(kind: Str) -> sql.Statement {
  """
    insert into payment (employee_id, trip_id, kind, amount, recorded_by)
    select employee_id, id, {kind}, 5, 1 from trip
    """
}

fn must_reopen(rule: Str, statement: sql.Statement) {
  must_break(rule, statement)
  expect attempt(["update trip set status = 'reopened'", copy statement]) == "saved"
}

test "a new report, an advance or a line's new status has to reopen a settled trip" {
  change = each(0..3)
  with_office(office => {
    settle_report(office)
    _ = office.upload([office.charge("far", 20, "YELLOW CAB", "30")])
    match change {
      0 => must_reopen(
        "settled_trip_has_nothing_open",
        "insert into report (employee_id, trip_id) select employee_id, id from trip",
      )
      1 => must_reopen("payment_settles_or_reopens_the_trip", payment("advance"))
      else => must_reopen(
        "new_line_status_reopens_the_trip",
        "update line set status = 'paired', charge_id = 1",
      )
    }
  })
}

test "a change to any of its terms has to reopen a settled trip" {
  with_office(office => {
    settle_report(office)
    rule = "new_terms_reopen_the_trip"
    must_break(rule, "update trip set first_day = first_day - 1")
    must_break(rule, "update trip set last_day = last_day + 1")
    must_break(rule, "update trip set nightly_room_limit = 1")
    must_break(rule, "update trip set daily_meal_allowance = 1")
    must_break(rule, "update trip set airfare_limit = 1")
    must_break(rule, "update trip set ground_limit = 1")
    must_break(rule, "update trip set lodging_limit = 1")
    must_break(rule, "update trip set fees_limit = 1")
    must_reopen(rule, "update trip set other_limit = 1")
  })
}

test "a trip is only settled with a new payment, and with nothing open" {
  with_office(office => {
    settle_report(office)
    _ = office.fay.advance(1, "10")
    wait(1s)

    settle: sql.Statement = "update trip set status = 'settled'"
    must_break("trip_is_settled_by_a_payment", settle)
    must_break("payment_settles_or_reopens_the_trip", payment("settlement"))

    both = [settle, payment("settlement")]
    expect attempt(["update line set status = 'needs_choice'"]) == "saved"
    expect attempt(both).contains("settled_trip_has_nothing_open")
    expect attempt(["update line set status = 'out_of_pocket'"]) == "saved"
    expect attempt(both) == "saved"
  })
}

test "a decision names someone other than the traveler" {
  with_office(office => {
    file_report(office)
    _ = office.upload([office.charge("far", 20, "YELLOW CAB", "30")])
    must_break("trip_has_decider", "update trip set decided_by = null")
    must_break("trip_check", "update trip set decided_by = employee_id")
    must_break("report_has_decider", "update report set status = 'approved'")
    must_break("report_check", "update report set status = 'approved', decided_by = employee_id")
    must_break("note_has_author", "update charge set note = 'Mine'")
    must_break("charge_check", "update charge set note = 'Mine', noted_by = employee_id")
    must_break(
      "payment_check",
      """
        insert into payment (employee_id, trip_id, kind, amount, recorded_by)
        select employee_id, id, 'advance', 5, employee_id from trip
        """,
    )

    (ann, fay) = (office.ann.id, office.fay.id)
    must_break("ruled_out_check", "insert into ruled_out values ({ann}, 1, 1, {ann})")
    must_break("ruling_has_traveler", "insert into ruled_out values ({fay}, 1, 1, {ann})")
    expect attempt(["insert into ruled_out values ({ann}, 1, 1, {fay})"]) == "saved"
    must_break("ruling_has_traveler", "update ruled_out set employee_id = 1, decided_by = {ann}")
  })
}

// Files a report with so many copies of line 1.
fn copies(report: Int, count: Int) -> List<sql.Statement> {
  [
    "insert into report (id, employee_id, trip_id) select {report}, employee_id, id from trip",
    """
      insert into line (employee_id, trip_id, report_id, category, day, first_day, last_day,
        merchant, amount, paid_with, bill, status)
      select employee_id, trip_id, {report}, category, day, first_day, last_day, merchant, amount,
        paid_with, bill, status from line, generate_series(1, {count}::int) where id = 1
      """,
  ]
}

test "no report takes an employee past 5,000 lines of one amount" {
  with_office(office => {
    file_report(office)
    expect attempt(copies(2, 4_998)) == "saved"
    expect attempt(copies(3, 2)).contains("report_keeps_to_lines_per_amount")
    expect attempt(copies(3, 1)) == "saved"
    expect attempt(copies(4, 1)).contains("report_keeps_to_lines_per_amount")
  })
}

// Returns whether the statement has left a rule of db_rules anything to check at the commit.
fn leaves_work(statement: sql.Statement) -> Bool {
  with db.Pool = db.new_pool(), db.Db = test_db.of_scene() {
    db.transaction(tx => {
      tx.execute(statement)
      tx.one<Bool>("select coalesce(current_setting('stet.notes', true), '') <> ''") == some(true)
    })
  }
}

// That work is for each row, and one card file can move 250,000 pairs.
test "moving a pair leaves no work for the rules that go by rows" {
  with_office(office => {
    file_report(office)
    upload_far_charges(office)
    expect leaves_work(another_line())
    expect not leaves_work("update line set status = 'paired', charge_id = 1 where id = 1")
    expect not leaves_work("update line set charge_id = 2 where id = 1")
    expect not leaves_work("update line set status = 'needs_choice', charge_id = null")
  })
}

test "a charge can't be changed or deleted" {
  with_office(office => {
    _ = office.upload([office.charge("a", 1, "YELLOW CAB", "30")])
    must_break("charge_stays_as_uploaded", "update charge set reference = 'b'")
    must_break("charge_stays_as_uploaded", "update charge set employee_id = 1")
    must_break("charge_stays_as_uploaded", "update charge set day = day + 1")
    must_break("charge_stays_as_uploaded", "update charge set merchant = 'SIXT'")
    must_break("charge_stays_as_uploaded", "update charge set amount = 31")
    must_break("charge_is_never_deleted", "delete from charge")
  })
}

fn listing(charge: Int, line: Int?, trip: Int = 1, listed_by: Int = 1) -> sql.Statement {
  """
    insert into listed_charge (employee_id, trip_id, line_id, charge_id, amount, listed_by)
    select employee_id, {trip}, {line}, id, amount, {listed_by} from charge where id = {charge}
    """
}

fn upload_far_charges(office: Office) {
  _ = office.upload(["a", "b", "c"].map(reference => office.charge(reference, 20, "XQZ", "30")))
}

test "a charge is in one list or one pair, and a paired line has one of the two" {
  with_office(office => {
    file_report(office)
    upload_far_charges(office)
    expect attempt([listing(1, none)]) == "saved"
    must_break("one_list_for_a_charge", listing(1, 1))
    must_break("listed_charge_has_no_pair", "update line set status = 'paired', charge_id = 1")
    must_break("paired_line_has_a_charge_or_a_list", listing(2, 1))
    must_break("paired_line_has_a_charge_or_a_list", "update line set status = 'paired'")
    must_break("line_check", "update line set charge_id = 2")

    expect attempt(["update line set status = 'paired', charge_id = 2"]) == "saved"
    must_break("listed_charge_has_no_pair", listing(2, none))
    must_break("paired_line_has_a_charge_or_a_list", listing(3, 1))
  })
}

fn paired_copy(charge: Int) -> sql.Statement {
  """
    insert into line (employee_id, trip_id, report_id, category, day, first_day, last_day, merchant,
      amount, paid_with, bill, status, charge_id)
    select employee_id, trip_id, report_id, category, day, first_day, last_day, merchant, amount,
      paid_with, bill, 'paired', {charge} from line where id = 1
    """
}

test "a line's charge exists, has its cardholder and amount, and is in no list" {
  with_office(office => {
    file_report(office)
    _ = office.upload([
      office.charge("fits", 20, "XQZ", "30"),
      office.charge("more", 20, "XQZ", "30.01"),
      "his,{office.max.id},2027-03-20,XQZ,30\n",
      office.charge("private", 20, "XQZ", "30"),
    ])

    expect office.fay.list_private(1, [4]).status() == 200
    expect attempt(["update line set status = 'paired', charge_id = 1"]) == "saved"
    for charge in 2..=5 {
      rule = if charge == 4 {
        "listed_charge_has_no_pair"
      } else {
        "pair_has_one_holder_and_amount"
      }

      must_break(rule, "update line set charge_id = {charge}")
      must_break(rule, paired_copy(charge))
    }
  })
}

// Sends two transactions that overlap, and returns how many were saved.
fn race(first: [sql.Statement], second: [sql.Statement]) -> Int {
  with db.Pool = db.new_pool(), db.Db = test_db.of_scene() {
    are_saved = tasks.map_index(2, i => {
      db.transaction(tx => {
        for statement in if i == 0 { first } else { second } { _ = tx.execute_and_count(statement) }
      }) catch _ {
        return false
      }

      true
    })

    are_saved.count(is_saved => is_saved)
  }
}

test "a charge can't be paired and listed at once" {
  with_office(office => {
    file_report(office)
    upload_far_charges(office)
    expect race(["update line set status = 'paired', charge_id = 1"], [listing(1, none)]) == 1
  })
}

test "a trip can't be settled as one of its lines comes to need a choice" {
  with_office(office => {
    settle_report(office)
    _ = office.fay.advance(1, "10")
    settle: List<sql.Statement> = ["update trip set status = 'settled'", payment("settlement")]
    expect race(settle, ["update line set status = 'needs_choice'"]) == 1
  })
}

test "a list is of its traveler's charges, by someone else, and stays with its line" {
  with_office(office => {
    file_report(office)
    upload_far_charges(office)
    _ = office.upload(["his,{office.max.id},2027-03-01,XQZ,30\n"])
    _ = office.fay.list(1, [1, 2])
    must_break("listed_charge_employee_id_trip_id_fkey", listing(4, none))
    must_break("listed_charge_check", listing(3, 1, listed_by: office.ann.id))
    must_break("paired_line_has_a_charge_or_a_list", listing(3, 1, trip: office.trip()))

    rule = "listed_charge_stays_as_listed"
    must_break(rule, "update listed_charge set charge_id = 3 where charge_id = 1")
    must_break(rule, "update listed_charge set line_id = null where charge_id = 1")
    must_break(
      "list_is_void_with_its_line",
      "update listed_charge set is_void = true where charge_id = 1",
    )

    _ = office.ann.post("/reports/1/withdraw")
    must_break("void_line_keeps_its_list", "delete from listed_charge")
    must_break("paired_line_has_a_charge_or_a_list", "update listed_charge set is_void = false")
  })
}

test "a change to a list has to reopen a settled trip" {
  is_added = each(false, true)
  with_office(office => {
    settle_report(office)
    upload_far_charges(office)
    _ = office.fay.list_private(1, [1])
    expect office.fay.settle(1, "-30").status() == 201
    if is_added {
      must_reopen("listing_a_charge_reopens_the_trip", listing(2, none))
    } else {
      must_reopen("freeing_a_charge_reopens_the_trip", "delete from listed_charge")
    }
  })
}

// ## tables.sql

const described: Sql = embed "tables.sql"
const described_text: Str = embed "tables.sql"

// Has a row for each column, constraint and index, apart from those of the library's tables.
const shape_view: Sql = """
  create view st_shape as
  select nspname as schema, replace(replace(part, 'migrated.', ''), 'public.', '') as part
  from pg_class join pg_namespace on pg_namespace.oid = relnamespace, lateral (
    select concat_ws(' ', relname, attname, format_type(atttypid, atttypmod), attnotnull,
      attgenerated, pg_get_expr(adbin, adrelid))
    from pg_attribute left join pg_attrdef on (adrelid, adnum) = (attrelid, attnum)
    where attrelid = pg_class.oid and attnum > 0 and not attisdropped
    union all select concat_ws(' ', relname, conname, pg_get_constraintdef(oid))
    from pg_constraint where conrelid = pg_class.oid and contype <> 't'
    union all select pg_get_indexdef(indexrelid) from pg_index where indrelid = pg_class.oid
  ) as parts (part)
  where relkind = 'r' and relname !~ '^st_' and relname <> 'acted_once'
  """

fn texts(query: Sql) -> List<Text> {
  test_db.rows(query).map(row => row[0] else panic("it's text"))
}

test "tables.sql has the columns, constraints and indexes that the migrations leave" {
  // The migrated tables are moved aside, to make room for the described ones.
  inserts: List<Sql> = [
    "alter schema public rename to migrated",
    "create schema public",
    described,
    shape_view,
  ]
  test_db.run(main.main, Migrations.steps, autostart: false, inserts: inserts, () => {
    shown = texts("select part from st_shape where schema = 'public'")
    migrated = texts("select part from st_shape where schema = 'migrated'")
    expect not migrated.is_empty()
    expect migrated.filter(part => not shown.has(part)) == []
    expect shown.filter(part => not migrated.has(part)) == []
  })
}

test "tables.sql names just the rules and triggers that are in force" {
  named = described_text.lines()
    .filter(line => line.starts_with("-- rule ") or line.starts_with("-- trigger "))
  scenes.with_server(() => {
    in_force = texts("""
      select distinct coalesce(
        '-- rule ' || substring(tgname from '^st_rule_(.*)_[0-9]+$'), '-- trigger ' || tgfoid::regproc)
      from pg_trigger where not tgisinternal
      """)

    expect named.map(line => Text(line.cut(':').0)).sorted() == in_force.sorted()
  })
}
