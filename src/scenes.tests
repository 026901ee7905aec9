// Helpers for the tests that run the real server beside an empty database, on a simulated network
// and clock.
import json
import keys { FakeKeys }
import sql
import server/db { Schema }
import server/scenarios { Reply, TestClient, as_user }
import server/test_db
import ./database
import ./main

const admin_token: Str = "the admin's token for tests"

// The test database accepts any client, so its password is empty.
pub fn test_keys() -> FakeKeys {
  FakeKeys.with_keys([("DATABASE_URL", "".bytes), ("ADMIN_TOKEN", admin_token.bytes)])
}

pub fn with_server(scene: fn()) { test_db.run(main.main, database.Migrations.steps, scene) }

// Sends the statements in one transaction, as another build or a faulty route might. Returns why it
// was refused, or else "saved".
pub fn attempt(statements: [sql.Statement]) -> Text {
  with db.Pool = db.new_pool(), db.Db = test_db.of_scene() {
    db.transaction(tx => {
      for statement in statements { tx.execute(statement) }
    }) catch e {
      return "{e.detail()}"
    }
  }

  "saved"
}

pub fn save(statements: [sql.Statement]) { expect attempt(statements) == "saved" }

pub fn must_break(rule: Str, statement: sql.Statement) {
  expect attempt([statement]).contains(rule)
}

fn with_token(name: Str, token: Str) -> TestClient {
  as_user(name).with_header("authorization", "Bearer {token}")
}

pub fn admin() -> TestClient { with_token("admin", admin_token) }

pub data Person { id: Int, client: TestClient }

pub fn add_person(name: Str, role: Str = "employee", manager_id: Int? = none) -> Person {
  body = json.object().put("name", name).put("role", role).put("manager_id", manager_id).finish()
  signed_in(name, admin().post("/accounts", body).int_at("id"))
}

pub fn signed_in(name: Str, id: Int) -> Person {
  Person { id, client: with_token(name, admin().post("/accounts/{id}/token", "").text_at("token")) }
}

pub fn Person.get(self, path: Str) -> Reply { @client.get(path) }
pub fn Person.post(self, path: Str, body: Str = "") -> Reply { @client.post(path, body) }

// Ann is an employee, Max is her manager, and Fay is in finance.
pub data Office { ann: Person, max: Person, fay: Person }

pub fn new_office() -> Office {
  max = add_person("max")
  Office { ann: add_person("ann", manager_id: max.id), max, fay: add_person("fay", "finance") }
}

pub fn with_office(scene: fn(Office)) { with_server(() => scene(new_office())) }

// The scenes' trips are in March 2027.
pub fn march(day: Int) -> Text { "2027-03-{day.zero_pad(2)}" }

pub fn terms_json(
  first: Int = 1,
  last: Int = 4,
  ground: Int = 100,
  airfare: Int = 500,
  lodging: Int = 600,
  allowance: Int = 60,
) -> Text {
  """
    \{"first_day":"{march(first)}","last_day":"{march(last)}",
    "limits":\{"airfare":{airfare},"ground":{ground},"lodging":{lodging}},
    "nightly_room_limit":150,"daily_meal_allowance":{allowance}}
    """
}

pub fn Person.request_trip(self, terms: Str = terms_json()) -> Reply {
  @post("/trips", "\{\"purpose\":\"{@client.name} visits a customer\",\"terms\":{terms}}")
}

fn Person.approved_trip(self, approver: TestClient, terms: Str) -> Int {
  id = @request_trip(terms).int_at("id")
  expect approver.post("/trips/{id}/approve", `{}`).status() == 200
  id
}

// Returns the id of a trip of Ann's, which Max has approved.
pub fn Office.trip(self, terms: Str = terms_json()) -> Int {
  @ann.approved_trip(@max.client, terms)
}

// Returns the id of anyone's trip, which Fay has approved, or the admin if it's her own.
pub fn Office.trip_of(self, traveler: Person, terms: Str = terms_json()) -> Int {
  approver = if traveler.id == @fay.id { admin() } else { copy @fay.client }
  traveler.approved_trip(approver, terms)
}

pub fn line(category: Str, day: Int, merchant: Str, amount: Str, paid_with: Str) -> Text {
  line_on(category, march(day), merchant, amount, paid_with)
}

pub fn line_on(category: Str, date: Str, merchant: Str, amount: Str, paid_with: Str) -> Text {
  """
    \{"category":"{category}","day":"{date}","merchant":{json.quote(merchant)},
    "amount":{amount},"paid_with":"{paid_with}"}
    """
}

pub fn taxi(day: Int, amount: Str, paid_with: Str = "own_money") -> Text {
  line("ground", day, "Yellow Cab", amount, paid_with)
}

pub fn bill_item(day: Int, kind: Str, price: Str) -> Text { bill_item_on(march(day), kind, price) }

pub fn bill_item_on(date: Str, kind: Str, price: Str) -> Text {
  "\{\"day\":\"{date}\",\"kind\":\"{kind}\",\"amount\":{price}}"
}

pub fn with_bill(plain: Str, items: [Text]) -> Text {
  "{plain.trim_suffix("}")},\"bill\":[{items.join(",")}]}"
}

// Each of the bill's items is a day, a kind and an amount. The guest checks out on March 4.
pub fn hotel_line(amount: Str, paid_with: Str, bill: [(Int, Str, Str)]) -> Text {
  items = bill.map(((day, kind, price)) => bill_item(day, kind, price))
  with_bill(line("lodging", 4, "Hotel Adlon", amount, paid_with), items)
}

pub fn Person.file(self, trip: Int, lines: [Text]) -> Reply {
  @post("/trips/{trip}/reports", "\{\"lines\":[{lines.join(",")}]}")
}

pub fn meal_day(day: Int, provided: [Str] = []) -> Text {
  "\{\"day\":\"{march(day)}\",\"provided\":{json.encode(provided)}}"
}

pub fn Person.file_meals(self, trip: Int, days: [Text]) -> Reply {
  @post("/trips/{trip}/reports", "\{\"meal_days\":[{days.join(",")}]}")
}

pub const csv_header: Str = "reference,employee_id,day,merchant,amount\n"

// A row of a card file, for Ann's card.
pub fn Office.charge(self, reference: Str, day: Int, merchant: Str, amount: Str) -> Text {
  @charge_on(reference, march(day), merchant, amount)
}

pub fn Office.charge_on(self, reference: Str, date: Str, merchant: Str, amount: Str) -> Text {
  "{reference},{@ann.id},{date},{merchant},{amount}\n"
}

pub fn Office.upload(self, rows: [Text]) -> Reply {
  @fay.client.post("/charges", csv_header + rows.join(""), :text)
}

// Uploads a file whose charges all have to be new.
pub fn Office.add_charges(self, rows: [Text]) { expect @upload(rows).int_at("added") == rows.size }

// Adds a charge to Ann's card, and returns its id. Without a reference, it goes by its amount.
pub fn Office.add_charge(
  self,
  merchant: Str,
  amount: Str,
  date: Str = "2027-03-01",
  reference: Str? = none,
) -> Int {
  name = reference else amount
  @add_charges([@charge_on(name, date, merchant, amount)])
  @charge_id(name)
}

// Returns the status of each of a report's lines.
pub fn Office.statuses(self, report: Int) -> List<Text> {
  reply = @fay.get("/reports/{report}")
  List.filled_by(reply.int_at("lines.size"), at => reply.text_at("lines.{at}.status"))
}

// Returns the references of the unexplained charges.
pub fn Office.unexplained(self) -> List<Text> {
  reply = @fay.get("/charges/unexplained")
  List.filled_by(reply.int_at("items.size"), at => reply.text_at("items.{at}.reference"))
}

// Returns the references of a line's candidates.
pub fn Office.candidates(self, line_id: Int) -> List<Text> {
  reply = @ann.get("/lines/{line_id}/candidates")
  List.filled_by(reply.int_at("items.size"), at => reply.text_at("items.{at}.reference"))
}

pub fn Office.charge_id(self, reference: Str) -> Int {
  reply = @fay.get("/charges")
  for at in 0..reply.int_at("items.size") {
    if reply.text_at("items.{at}.reference") == reference { return reply.int_at("items.{at}.id") }
  }

  panic("that charge wasn't uploaded")
}

pub fn Person.choose(self, line_id: Int, charge_id: Int) -> Reply {
  @client.put("/lines/{line_id}/choice", json.object().put("charge_id", charge_id).finish())
}

pub fn Person.rule_out(self, line_id: Int, charge_id: Int) -> Reply {
  @post("/lines/{line_id}/rule-out", json.object().put("charge_id", charge_id).finish())
}

pub fn Person.list(self, line_id: Int, charge_ids: [Int]) -> Reply {
  @client.put("/lines/{line_id}/charges", json.object().put("charge_ids", charge_ids).finish())
}

pub fn Person.list_private(self, trip: Int, charge_ids: [Int]) -> Reply {
  body = json.object().put("charge_ids", charge_ids).finish()
  @client.put("/trips/{trip}/private-charges", body)
}

pub fn Person.advance(self, trip: Int, amount: Str) -> Reply {
  @post("/trips/{trip}/advances", "\{\"amount\":{amount}}")
}

pub fn Office.approve(self, filed: Reply) {
  expect @max.post("/reports/{filed.int_at("id")}/approve").status() == 200
}

// An approved report of Ann's, with the ids of its lines.
pub data Claimed { trip: Int, report: Int, lines: List<Int> }

// Most have only one.
pub fn Claimed.line(self) -> Int { @lines[0] }

pub fn Office.file_approved(self, trip: Int, lines: [Text]) -> Claimed {
  filed = @ann.file(trip, lines)
  @approve(filed)

  report = json.parse(filed.body)
  ids = report.at("lines").items().map(each => each.at("id").int())
  Claimed { trip, report: report.at("id").int(), lines: ids }
}

pub fn Office.settlement(self, trip: Int) -> Reply { @ann.get("/trips/{trip}/settlement") }

// Returns the trip's status and balance, as in "settled 0.00".
pub fn Office.standing(self, trip: Int) -> Text {
  reply = @settlement(trip)
  "{reply.text_at("status")} {reply.text_at("balance")}"
}

pub fn Person.settle(self, trip: Int, balance: Str) -> Reply {
  @post("/trips/{trip}/settle", "\{\"balance\":{balance}}")
}

// Returns the status and the error's code, as in "409 rejected".
pub fn refusal(reply: Reply) -> Text { "{reply.status()} {reply.text_at("code")}" }
