// An expense service, which matches claims to travel approvals and company card charges, and works
// out who owes whom after each trip. Any number of copies can share the database.
//
// The rules are pure functions, in terms, hotel, meals, merchants, runs, matching and statement.
// The other modules have the routes and their SQL, and access.stet says who may reach which rows.
//
// What must never happen, and what stops it:
// - A card payment is also reimbursed. See the claims on `matching.pair` and `statement.work_out`.
//   A route can only write lines, charges, lists and rulings inside `pairing.change`, which pairs
//   them again.
// - A traveler releases their own held line by choosing its charge for another merchant's. See the
//   claims on `matching.pair`.
// - A line that nobody has approved gets a held one paid. `reports.to_approve` has the trip wait.
// - A cash line is held though no charge puts it in doubt. See the claims on `matching.pair`.
// - Someone rules out a charge that holds their own line. A check constraint refuses that.
// - A person gets two meal allowances for a day. A unique index refuses the second claim, and a
//   settled report can't give its days up.
// - A filed line or meal day is changed, or outlives its report. Rules in database.stet refuse
//   that.
// - A tie between charges is broken automatically. See the claims on `matching.pair`.
// - An automatic pair, even a run's, overrules a choice or a list. See the claims on
//   `matching.pair`.
// - A cash line is paired with an unrelated merchant's charge, or with one that finance ruled out
//   before it was filed again. See the claims on `matching.pair`, and the names in matching.tests.
// - The pairs depend on the order in which lines and charges arrived. `pairing.change` works them
//   out afresh, and matching.tests shuffles them.
// - One employee has so many lines of one amount that pairing them stalls a card file. `lines.add`
//   refuses the report before it's paired, and a rule in database.stet does at the commit.
// - A card file that moves many pairs runs out of time. No rule of db_rules reads a line's status
//   or charge, as database.tests checks, and slow/largest.sh times 250,000 pairs.
// - A charge counts twice, on lines or as private spending. Two unique keys and the rule
//   `listed_charge_has_no_pair` refuse that. Nor can one be changed or deleted.
// - A settled trip has cost the company more or less than its share. See the claims on
//   `statement.work_out`.
// - A traveler takes a charge that can't be for their line. See the claims on
//   `candidates.of`.
// - The company bears more than was approved. See the claims on `statement.work_out` and
//   `Nights.allow_bill`.
// - A traveler bears part of a stay that kept to its terms. See the claims on `Nights.allow_bill`.
// - A settled trip has a balance. The database refuses any change to one that doesn't reopen it. A
//   new rule for balances needs a migration that does, such as `reopen_trips_with_city_tax`.
// - A trip is paid twice. Its balance counts every payment, and those never change. See the claim
//   below on `payments.record`.
// - Someone decides on their own expenses, or sees a stranger's. Check constraints refuse the
//   first, and a statement can only name a table through access.stet.
// - A request is saved after its sender has lost their role or their token. Each route takes a
//   caller from access.stet, as package.stet says, and those check both in its transaction.

import cores
import keys
import settings
import system
import server/config
import server/db { Db, Tx }
import server/http
import ./access { Role }
import ./accounts
import ./database
import ./settlements
import ./payments
import ./choices
import ./charges
import ./reports
import ./trips

// Whichever route records a settlement, it's the trip's balance as that request last worked it out,
// with nothing open.
claim before payments.record(_, _, trip, kind, amount) inside http.run_route {
  kind is :advance
    or (last settlements.settlement_of(_, _, worked_out_for) returned settlement
      and worked_out_for == trip
      and settlement.statement.value.balance == amount
      and settlement.open_items.reports_to_approve.is_empty()
      and settlement.open_items.lines_needing_choice.is_empty()
      and settlement.open_items.lines_awaiting_charge.is_empty())
}

claim never uses access.payments_to_record except [payments.record]

fn add_routes(edit router: http.Router<access.Login>) {
  accounts.add_routes(edit router)
  trips.add_routes(edit router)
  reports.add_routes(edit router)
  charges.add_routes(edit router)
  choices.add_routes(edit router)
  payments.add_routes(edit router)
  settlements.add_routes(edit router)
  router.health("/healthz", () => true)
}

// HOSTS lists the names that the server answers to, and DATABASE_URL names the database.
pub fn main() {
  system.private_file_modes()  // so that this machine's other users can't read what it saves
  host = settings.host("HOST") else "127.0.0.1"
  port = settings.port("PORT") else 8080
  admin_token = Keys.get("ADMIN_TOKEN") else fail config.invalid("ADMIN_TOKEN", "it isn't set")
  if not keys.has_min_size(admin_token, 16) {
    fail config.invalid("ADMIN_TOKEN", "it's under 16 bytes, so it could be guessed")
  }

  http_config = http.Config { max_body: 65_536, staff_role: Int(Role.admin) }

  // Check the settings first, since a migration can't be undone.
  http_config.validate(host)

  // Transactions behave as if they ran one at a time, across all copies of the server. So what a
  // handler has checked is still true when it commits.
  var opened = db.open_from_settings(db.all_serializable())

  // Pairing can compute between two statements for as long as its routes' CPU limit allows.
  opened.idle_transaction_timeout = 15s

  // A large card file conflicts with any report that's filed meanwhile, so it's only saved if other
  // writes can wait for the whole of it. They may wait for half of their 30 s.
  opened.max_write_pause = 15s
  opened.migrate<database.Migrations>()

  // Up to four cores serve requests. They share what's created above, and the database's
  // connections. Each has its own copy of anything that's created inside this call.
  cores.each(config.core_count(port), _ => {
    with Db = opened {
      http.serve(
        host,
        port,
        http_config,
        request => access.sign_in(request, admin_token),
        http.json_errors,
        add_routes,
      )
    }
  })
}
