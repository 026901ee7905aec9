// An expense service, which matches claims to travel approvals and company card charges, and works
// out who owes whom after each trip. Any number of copies can share the database.
//
// The calculations are pure functions. terms, hotel, meals and statement work out a settlement.
// matching pairs lines with charges, using merchants, runs, automatic and holds, and candidates
// finds what a traveler may choose. The other modules have the routes and their SQL, and
// access.stet says who may reach which rows.
//
// What keeps each of the rules that must always hold, by its number in NOTES.md. A lemma is in
// guarantees.stet, and what the database keeps is in tables.sql.
//
// 1. A card payment is never also reimbursed.
//    - The lemma `a_doubtful_line_is_not_reimbursed`, and the claim on `statement.work_out` that
//      only out-of-pocket lines are paid back.
//    - A route can only write lines, charges, lists and rulings inside `pairing.change`, which
//      pairs them again.
//    - `reports.to_approve` has a trip wait if an unapproved line is all that releases its own.
// 2. A person gets one meal allowance a day.
//    - The unique index `one_allowance_a_day` refuses a second claim.
//    - By `settled_report_is_final` and `meal_day_is_void_with_its_report`, a day that's been paid
//      can't be given up.
// 3. A tie between charges needs a person.
//    - The lemma `a_tie_needs_a_person`.
// 4. A charge counts at most once, and is only explained for a reason.
//    - The lemma `a_charge_gets_one_line`, and in the database `one_line_for_a_charge`,
//      `one_list_for_a_charge` and `listed_charge_has_no_pair`.
//    - `charge_stays_as_uploaded` and `charge_is_never_deleted`.
//    - The lemma `a_pair_is_plausible`, with the names in matching.tests, keeps a line from an
//      unrelated merchant's charge.
//    - The claims on `candidates.of` and `choices.choose` keep a traveler from taking a charge that
//      can't be for their line.
// 5. Every cent is the company's or the employee's, and the company's part is what was approved.
//    - The claims on `statement.work_out` and `Nights.allow_bill`. The latter also says that a
//      traveler bears no part of a stay that kept to its terms.
//    - By the rules that end in `_stays_as_filed` and `_is_void_with_its_report`, a line or a meal
//      day can't change once it's filed, or outlive its report.
// 6. Nobody is paid twice, and a settled trip has cost the company just its share.
//    - The claims on `statement.work_out`, whose balance counts every payment, and the claim below
//      on `payments.record`. By `payment_never_changes` and `payment_is_never_deleted`, those stay.
//    - The database refuses any change to a settled trip that doesn't reopen it. A new rule for
//      balances needs a migration that does, such as `reopen_trips_with_city_tax`.
// 7. Nobody approves, pays or rules on their own expenses.
//    - `User.must_not_be` in each such route, and a check constraint on each column that says who
//      decided.
// 8. Nobody sees a stranger's expenses.
//    - A statement can only name a table through access.stet.
//    - Each route takes a caller from access.stet, as package.stet says. Those check the sender's
//      token and role in its transaction, so nothing is saved for someone who has lost either.
// 9. A cash expense that no charge puts in doubt is reimbursed.
//    - The claims on `matching.pair`, by which a line is only held as `holds.is_held_by` says.
//    - The lemma `decisions_stand` keeps it from a charge that finance had ruled out for it.
// 10. An employee has at most 5,000 lines of one amount, so that pairing can't stall a card file.
//     - `lines.add` refuses the report before it's paired, and the database does at the commit, by
//       `report_keeps_to_lines_per_amount_v2`.
//     - Nor does moving many pairs stall one. No rule of db_rules reads a line's status or charge,
//       as database.tests checks, and `slow/largest.sh fares` times 250,000 pairs.
// 11. The pairs don't depend on the order in which lines and charges arrived.
//     - `pairing.change` works them out afresh, and matching.tests shuffles them.
// 12. An automatic pair, even a run's, never overrules a choice or a list.
//     - The lemma `decisions_stand`.
// 13. A traveler can't release a held line by choosing its charge for an unlike merchant's.
//     - The lemma `a_travelers_word_releases_no_line`, and the random choices in matching.tests.
// 14. The README's example always runs as shown, and never changes the development data.
//     - It has its own database and port, and takes none of the shell's settings. It can't use
//       `stet run`, which uses the development data whatever DATA is. test/readme.py follows it.

import cores
import keys
import settings
import system
import server/config
import server/db { Db, Tx }
import server/http
import ./access { Role }
import ./accounts
import ./database
import ./settlements
import ./payments
import ./choices
import ./charges
import ./reports
import ./trips

// Whichever route records a settlement, it's the trip's balance as that request last worked it out,
// with nothing open.
claim before payments.record(_, _, trip, kind, amount) inside http.run_route {
  kind is :advance
    or (last settlements.settlement_of(_, _, worked_out_for) returned settlement
      and worked_out_for == trip
      and settlement.statement.value.balance == amount
      and settlement.open_items.reports_to_approve.is_empty()
      and settlement.open_items.lines_needing_choice.is_empty()
      and settlement.open_items.lines_awaiting_charge.is_empty())
}

claim never uses access.payments_to_record except [payments.record]

fn add_routes(edit router: http.Router<access.Login>) {
  accounts.add_routes(edit router)
  trips.add_routes(edit router)
  reports.add_routes(edit router)
  charges.add_routes(edit router)
  choices.add_routes(edit router)
  payments.add_routes(edit router)
  settlements.add_routes(edit router)
  router.health("/healthz", () => true)
}

// HOSTS lists the names that the server answers to, and DATABASE_URL names the database.
pub fn main() {
  system.private_file_modes()  // so that this machine's other users can't read what it saves
  host = settings.host("HOST") else "127.0.0.1"
  port = settings.port("PORT") else 8080
  admin_token = Keys.get("ADMIN_TOKEN") else fail config.invalid("ADMIN_TOKEN", "it isn't set")
  if not keys.has_min_size(admin_token, 16) {
    fail config.invalid("ADMIN_TOKEN", "it's under 16 bytes, so it could be guessed")
  }

  http_config = http.Config { max_body: 65_536, staff_role: Int(Role.admin) }

  // Check the settings first, since a migration can't be undone.
  http_config.validate(host)

  // Transactions behave as if they ran one at a time, across all copies of the server. So what a
  // handler has checked is still true when it commits.
  var opened = db.open_from_settings(db.all_serializable())

  // Pairing can compute between two statements for as long as its routes' CPU limit allows.
  opened.idle_transaction_timeout = 15s

  // A large card file conflicts with any report that's filed meanwhile, so it's only saved if other
  // writes can wait for the whole of it. They may wait for half of their 30 s.
  opened.max_write_pause = 15s
  opened.migrate<database.Migrations>()

  // Up to four cores serve requests. They share what's created above, and the database's
  // connections. Each has its own copy of anything that's created inside this call.
  cores.each(config.core_count(port), _ => {
    with Db = opened {
      http.serve(
        host,
        port,
        http_config,
        request => access.sign_in(request, admin_token),
        http.json_errors,
        add_routes,
      )
    }
  })
}
