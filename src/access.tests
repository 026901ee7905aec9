import keys
import server/access_test { Customer }
import server/db
import server/request_search
import server/scenarios
import server/test_db
import ./database
import ./hotel
import ./main
import ./pairing { Group, Scope }
import ./scenes { Office, add_person, hotel_line, line, meal_day, taxi, with_office }
import ./terms { Money }

with scenarios
with Keys, keys.KeyChecks = scenes.test_keys()

// The access test knows whose a row is by its id, so no two tables may give out the same one.
const ids_apart: Sql = """
  alter sequence account_id_seq restart with 10000001;
  alter sequence trip_id_seq restart with 20000001;
  alter sequence report_id_seq restart with 30000001;
  alter sequence line_id_seq restart with 40000001;
  alter sequence charge_id_seq restart with 50000001;
  alter sequence payment_id_seq restart with 60000001;
  alter sequence listed_charge_id_seq restart with 70000001
  """

fn with_server(scene: fn()) {
  test_db.run(main.main, database.Migrations.steps, inserts: [ids_apart], scene)
}

// A traveler and their manager, with something for each route to work on.
fn set_up_team(name: Str) -> Customer {
  max = add_person("{name} manager")
  ann = add_person(name, manager_id: max.id)
  fay = add_person("clerk", "finance")
  office = Office { ann: copy ann, max: copy max, fay: copy fay }

  _ = max.post("/trips/{ann.request_trip().int_at("id")}/reject")
  _ = fay.settle(office.trip(), "0")
  trip = office.trip()
  _ = fay.advance(trip, "10")
  _ = office.upload(
    [1, 2, 20, 21, 22, 23, 24].map(day => office.charge("{name} {day}", day, "{name} cab", "30"))
  )

  ride = line("ground", 1, "{name} cab", "30", "company_card")
  _ = ann.post("/reports/{ann.file(trip, [copy ride]).int_at("id")}/withdraw")
  _ = max.post("/reports/{ann.file_meals(trip, [meal_day(1)]).int_at("id")}/reject")
  filed = ann.file(trip, [ride])
  office.approve(filed)
  _ = ann.choose(filed.int_at("lines.0.id"), office.charge_id("{name} 2"))
  _ = ann.request_trip()

  bill = hotel.Kind.all.map(kind => (1, kind.name, "10"))
  stay = ann.file(trip, [hotel_line("90", "own_money", bill)])
  expect stay.status() == 201

  late = [21, 22, 23, 24].map(day => office.charge_id("{name} {day}"))
  expect fay.list(stay.int_at("lines.0.id"), late[..2]).status() == 200
  expect fay.list_private(trip, late[2..]).status() == 200
  expect fay.post("/charges/{late[0]}/explain", "\{\"note\":\"{name} deposit\"}").status() == 200

  Customer {
    people: [ann.client, max.client],
    staff: [scenes.admin(), fay.client],
    staff_only: [
      "/accounts/*",
      "POST /charges",
      "/charges/:id/explain",
      "/lines/:id/charges",
      "/lines/:id/rule-out",
      "/trips/:id/advances",
      "/trips/:id/private-charges",
      "/trips/:id/settle",
    ],
    never_changes: [
      ([ann.client, max.client], "select * from payment"),
      ([ann.client, max.client], "select * from charge"),
      ([ann.client, max.client], "select id, trip_id, line_id, charge_id from listed_charge"),
      ([ann.client], "select * from trip where decided_by is not null"),
    ],
    never_sees: [([max.client], "select reference from charge")],
  }
}

// This finds each route by itself, including any that's added later.
test "each route keeps teams apart" {
  set_time_limit(10m)
  access_test.run(with_server, set_up_team, read_rows: test_db.rows)
}

// A seed takes over half a minute, so this doesn't try all 128. Widen the range to search longer.
test "no request gets a 500, as one would if it broke a rule of the database" {
  set_time_limit(10m)
  request_search.run(with_server, u8(each(0..2)), set_up_team)
}

// The access test can't make these next two requests up, and says so in its report.

fn stored_rows() -> List<List<List<Text?>>> {
  [
    test_db.rows("select * from trip order by id"),
    test_db.rows("select * from report order by id"),
    test_db.rows("select * from line order by id"),
    test_db.rows("select * from charge order by id"),
    test_db.rows("select * from payment order by id"),
  ]
}

test "only finance settles a trip, and anyone else who tries learns and changes nothing" {
  with_office(office => {
    (trip, bo) = (office.trip(), add_person("bo"))
    _ = office.upload([office.charge("a private reference", 1, "YELLOW CAB", "30")])
    office.approve(office.ann.file(trip, [taxi(1, "30"), taxi(2, "12")]))

    before = stored_rows()
    for person in [office.ann, office.max, bo] {
      for reply in [person.settle(trip, "12"), person.settle(trip, "13"), person.settle(99, "12")] {
        expect reply.status() == 403 and reply.body == bo.get("/accounts").body
      }
    }

    expect stored_rows() == before
    expect office.fay.settle(trip, "12").status() == 201
  })
}

test "only the traveler files a hotel bill, and only an approver sees it too" {
  with_office(office => {
    (trip, bo) = (office.trip(), add_person("bo"))
    stay = hotel_line("90", "own_money", [(1, "room", "80"), (1, "minibar", "10")])

    before = stored_rows()
    expect [bo, office.max, office.fay].map(person => person.file(trip, [copy stay]).status())
      == [404, 403, 403]
    expect stored_rows() == before

    report = office.ann.file(trip, [stay]).int_at("id")
    for person in [office.ann, office.max, office.fay] {
      expect person.get("/reports/{report}").text_at("lines.0.bill.1.kind") == "minibar"
      expect person.get("/trips/{trip}/settlement").text_at("lines.0.personal") == "10.00"
    }

    expect bo.get("/reports/{report}").status() == 404
    expect bo.get("/trips/{trip}/settlement").status() == 404
  })
}

// Returns the status that a new route would answer with, if it made this change to Ann's rows.
fn try_change(office: Office, amount: Money, write: fn(Scope, Finance) -> sql.Statement) -> Int {
  finance = Finance { user: User { id: office.fay.id, is_finance: true } }
  groups = [Group { employee_id: office.ann.id, amount }]
  with db.Pool = db.new_pool(), db.Db = test_db.of_scene() {
    db.transaction(tx => {
      pairing.change(edit tx, groups, (same, scope) => same.execute(write(scope, finance)))
    }) catch e {
      return e.status
    }
  }

  200
}

test "a route can't add a charge or a ruling without its lines being paired again" {
  (amount, status, after_charge, after_ruling) =
    each((Money(30), 200, "paired", "out_of_pocket"), (Money(31), 403, "out_of_pocket", "paired"))

  with_office(office => {
    report = office.ann.file(office.trip(), [taxi(1, "30")]).int_at("id")
    expect status == try_change(office, amount, (scope, finance) => """
        insert into {scope.charges(finance)} (reference, employee_id, day, merchant, amount)
        values ('a', {office.ann.id}, '2027-03-01', 'YELLOW CAB', 30)
        """)

    expect office.statuses(report) == [after_charge]

    _ = office.upload([office.charge("a", 1, "YELLOW CAB", "30")])
    charge = office.charge_id("a")
    expect status == try_change(office, amount, (scope, finance) => """
        insert into {scope.rulings(finance)} (employee_id, line_id, charge_id, decided_by)
        values ({office.ann.id}, 1, {charge}, {office.fay.id})
        """)

    expect office.statuses(report) == [after_ruling]
  })
}

test "a route can't change a list without both its line and its charge being paired again" {
  (line_amount, charge_amount, status) =
    each(("30", "30", 200), ("31", "30", 403), ("30", "31", 403))
  with_office(office => {
    _ = office.ann.file(office.trip(), [taxi(1, line_amount)])
    _ = office.upload(
      ["a", "b"].map(reference => office.charge(reference, 1, "XQZ", charge_amount))
    )
    _ = office.fay.list(1, [1])
    expect status == try_change(office, 30, (scope, finance) => """
        insert into {scope.listed_charges(finance.user)}
          (employee_id, trip_id, line_id, charge_id, amount, listed_by)
        values ({office.ann.id}, 1, 1, 2, {charge_amount}::text::numeric, {office.fay.id})
        """)
  })
}
