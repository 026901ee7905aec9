// Who is calling, and which rows they may reach. A statement takes each table from one of these
// functions, so a handler can't forget whose rows they are.

import error
import json { Json }
import keys
import sql { Row }
import server/auth
import server/db { Tx }
import server/http { SignedIn }
import server/row_ids
import server/tables
import server/verbs

// ## Callers

// In order of rank, since the library knows a role by its number. A manager isn't a role: it's
// whoever another account names as its manager.
pub type Role = employee | finance | admin
pub Role is Json
pub Role is Row

// The first migration adds this account, which is an admin.
pub const admin_id = 1

data Identity is Row { id: Int, role: Role }

// What a request signed in with. The hash is none for the admin's token.
pub type Login { account_id: Int, token_hash: [u8; 32]? }

fn Login.account(self) -> Text { "{@account_id}" }

// The admin's token is a setting. Every other is stored, as its hash.
pub fn sign_in(request: http.SignInRequest, admin_token: keys.Key) -> auth.SignIn<Login> {
  proof = auth.verify_key("ADMIN_TOKEN", request.bearer(), admin_token) catch e {
    return auth.key_unavailable(e)
  }

  if proof is not none {
    admin = Login { account_id: admin_id, token_hash: none }
    return auth.by_proof_lookup_with_id(proof, _ => :found(admin, Int(Role.admin)), Login.account)
  }

  auth.by_hash_with_id(request.bearer(), find_login, Login.account)
}

fn find_login(take hash: [u8; 32]) -> auth.LookupResult<Login> {
  owner = Accounts.whole().find_by_token<Identity>("token_hash", hash) else return :unknown
  :found(Login { account_id: owner.id, token_hash: hash }, Int(owner.role))
}

// A request signs in before its body has come, and the sender may lose their token or their role
// meanwhile. So each caller below checks both again, in the request's transaction.
fn current_role(login: Login, edit tx: Tx) -> Role {
  var accounts = Accounts.rows()
  if login.token_hash is some(hash) { accounts = accounts.where("token_hash = {hash}") }
  account = tx.find<Identity>(accounts, login.account_id) else fail error.new(401)
  account.role
}

// Anyone who's signed in.
pub check User { pub readonly id: Int, pub readonly is_finance: Bool }

pub User is verbs.Caller<Login> {
  checks = ["signed in"]
  fn admit(take by: SignedIn<Login>, _given: (), edit tx: Tx) -> User { user_of(by.id, edit tx) }
}

pub check Finance { pub readonly user: User }

pub Finance is verbs.Caller<Login> {
  checks = ["finance"]
  role = Int(Role.finance)
  fn admit(take by: SignedIn<Login>, _given: (), edit tx: Tx) -> Finance {
    user = user_of(by.id, edit tx)
    if not user.is_finance { fail error.forbidden() }
    Finance { user }
  }
}

pub check Admin {}

pub Admin is verbs.Caller<Login> {
  checks = ["admin"]
  role = Int(Role.admin)
  fn admit(take by: SignedIn<Login>, _given: (), edit tx: Tx) -> Admin {
    if current_role(by.id, edit tx) is not :admin { fail error.forbidden() }
    Admin {}
  }
}

fn user_of(login: Login, edit tx: Tx) -> User {
  User { id: login.account_id, is_finance: current_role(login, edit tx) is :finance | :admin }
}

pub fn User.must_be(self, employee_id: Int) {
  if @id != employee_id {
    fail error.forbidden("only the traveler can do that", code: "not_yours")
  }
}

// Whoever else can see an employee's rows is their manager or in finance, and may decide on them.
pub fn User.must_not_be(self, employee_id: Int) {
  if @id == employee_id {
    fail error.forbidden("someone else has to decide on your own expenses", code: "own_expenses")
  }
}

// ## Tables

pub type Accounts {}

Accounts is tables.Shared { name = "account" }

pub fn accounts_for_admin(_: Admin) -> sql.Writable<Accounts, sql.Everyone> { Accounts.rows() }

pub fn accounts_for_finance(_: Finance) -> sql.Rows<Accounts> { Accounts.rows().read_only() }

// Finance sees everyone's rows. Anyone else sees their own, and those of the people they manage.
fn seen_by<T: sql.Named>(
  user: User,
  take rows: sql.Writable<T, sql.Everyone>,
) -> sql.Writable<T, sql.Everyone> {
  if user.is_finance { return rows }
  rows.where("""
    employee_id in (
      select account.id from {Accounts.rows()}
      where account.id = {user.id} or account.manager_id = {user.id})
    """)
}

pub type Trips {}

Trips is tables.Shared {
  name = "trip"
  fixed = ["employee_id"]
}

pub Trips is row_ids.Table {
  Key = Int
  fn column() -> row_ids.Column { Trips.whole().ids_in("id") }
}

pub fn trips(user: User) -> sql.Writable<Trips, sql.Everyone> { seen_by(user, Trips.rows()) }

pub type Reports {}

Reports is tables.Shared {
  name = "report"
  fixed = ["employee_id"]
}

pub Reports is row_ids.Table {
  Key = Int
  fn column() -> row_ids.Column { Reports.whole().ids_in("id") }
}

pub fn reports(user: User) -> sql.Writable<Reports, sql.Everyone> { seen_by(user, Reports.rows()) }

pub type Lines {}

Lines is tables.Shared {
  name = "line"
  fixed = ["employee_id"]
}

pub Lines is row_ids.Table {
  Key = Int
  fn column() -> row_ids.Column { Lines.whole().ids_in("id") }
}

pub fn lines(user: User) -> sql.Rows<Lines> { lines_to_change(user).read_only() }

pub type MealDays {}

MealDays is tables.Shared {
  name = "meal_day"
  fixed = ["employee_id"]
}

pub fn meal_days(user: User) -> sql.Writable<MealDays, sql.Everyone> {
  seen_by(user, MealDays.rows())
}

pub type Charges {}

Charges is tables.Shared {
  name = "charge"
  fixed = ["employee_id"]
}

pub Charges is row_ids.Table {
  Key = Int
  fn column() -> row_ids.Column { Charges.whole().ids_in("id") }
}

// A card's charges may be private, so a manager doesn't see them.
pub fn charges(user: User) -> sql.Rows<Charges> {
  rows = Charges.rows().read_only()
  if user.is_finance { rows } else { rows.where("employee_id = {user.id}") }
}

// Matching ignores a note, so this is the one write to a charge that doesn't go through pairing.
pub fn save_note(finance: Finance, edit tx: Tx, id: row_ids.Id<Charges>, note: Str) {
  tx.must_change(
    "update {Charges.rows()} set note = {note}, noted_by = {finance.user.id} where id = {id}"
  )
}

pub type ListedCharges {}

ListedCharges is tables.Shared {
  name = "listed_charge"
  fixed = ["employee_id"]
}

// A manager needs these for a settlement.
pub fn listed_charges(user: User) -> sql.Rows<ListedCharges> {
  listed_charges_to_change(user).read_only()
}

pub type Payments {}
Payments is tables.Shared { name = "payment" }

pub fn payments(user: User) -> sql.Rows<Payments> { seen_by(user, Payments.rows()).read_only() }
pub fn payments_to_record(_: Finance) -> sql.Writable<Payments, sql.Everyone> { Payments.rows() }

pub type Rulings {}
Rulings is tables.Shared { name = "ruled_out" }

// ## For pairing.stet alone, as package.stet says

// A route gets these from `pairing.change`, so it can't write without pairing again.
pub fn lines_to_change(user: User) -> sql.Writable<Lines, sql.Everyone> {
  seen_by(user, Lines.rows())
}

pub fn listed_charges_to_change(user: User) -> sql.Writable<ListedCharges, sql.Everyone> {
  seen_by(user, ListedCharges.rows())
}

pub fn charges_to_add(_: Finance) -> sql.Writable<Charges, sql.Everyone> { Charges.rows() }
pub fn rulings_to_add(_: Finance) -> sql.Writable<Rulings, sql.Everyone> { Rulings.rows() }

// Pairing sees every row, whoever set it off.
pub fn all_lines() -> sql.Writable<Lines, sql.Everyone> { Lines.rows() }
pub fn all_charges() -> sql.Rows<Charges> { Charges.rows().read_only() }
pub fn all_listed_charges() -> sql.Rows<ListedCharges> { ListedCharges.rows().read_only() }
pub fn all_rulings() -> sql.Rows<Rulings> { Rulings.rows().read_only() }
pub fn all_trips() -> sql.Writable<Trips, sql.Everyone> { Trips.rows() }
