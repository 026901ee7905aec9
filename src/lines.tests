import keys
import tasks
import server/scenarios
import ./old_builds { after_upgrade, before_line_limit, old_trip }
import ./scenes {
  Claimed, Office, bill_item, line, meal_day, refusal, save, terms_json, with_bill, with_office,
}

with scenarios
with Keys, keys.KeyChecks = scenes.test_keys()

fn ticket(amount: Str = "3.50") -> Text { line("ground", 1, "BVG", amount, "own_money") }

const trip_terms: Text = terms_json(ground: 5_000)

// Files so many tickets for Ann, on a trip of their own.
fn file_tickets(office: Office, count: Size) -> Claimed {
  office.file_approved(office.trip(trip_terms), List.filled(count, ticket()))
}

test "a withdrawn report's lines still count towards its trip's 1,000" {
  with_office(office => {
    first = file_tickets(office, 501)
    expect office.ann.post("/reports/{first.report}/withdraw").status() == 200
    expect refusal(office.ann.file(first.trip, List.filled(500, ticket()))) == "409 over_quota"
    expect office.ann.file(first.trip, List.filled(499, ticket())).status() == 201
  })
}

test "a bill has at most 500 items" {
  (count, status) = each((501, 400), (500, 201))
  with_office(office => {
    bill = List.filled(count, bill_item(1, "parking", "1.00"))
    stay = with_bill(line("lodging", 1, "Adlon", "{count}.00", "own_money"), bill)
    expect office.ann.file(office.trip(trip_terms), [stay]).status() == status
  })
}

test "an employee has at most 5,000 lines of one amount" {
  set_time_limit(120s)
  with_office(office => {
    filed = List.filled_by(5, _ => file_tickets(office, 1_000))
    trip = office.trip(trip_terms)
    refused = office.ann.file(trip, [ticket(), ticket("4.00")])
    expect refused.status() == 409 and refused.text_at("code") == "over_quota"
    expect office.ann.get("/reports?trip_id={trip}").int_at("items.size") == 0
    expect office.ann.file(trip, [ticket("4.00")]).status() == 201

    // Max sees Ann's lines, but they aren't his.
    his = office.trip_of(office.max)
    expect office.max.file(his, [ticket()]).status() == 201

    expect office.ann.post("/reports/{filed[0].report}/withdraw").status() == 200
    expect office.ann.file(trip, [ticket()]).status() == 201
  })
}

test "of two reports that are sent at once, only one gets the last lines of one amount" {
  set_time_limit(120s)
  with_office(office => {
    for count in [1_000, 1_000, 1_000, 1_000, 997] { _ = file_tickets(office, count) }
    trips = [office.trip(trip_terms), office.trip(trip_terms)]
    replies = tasks.map_index(2, at => office.ann.file(trips[at], [ticket(), ticket("3.5")]))
    expect replies.map(reply => reply.status()).sorted() == [201, 409]
    expect office.ann.file(trips[0], [ticket()]).status() == 201
    expect refusal(office.ann.file(trips[1], [ticket()])) == "409 over_quota"
  })
}

test "settled lines of one amount count, and rejected ones don't" {
  set_time_limit(120s)
  with_office(office => {
    filed = List.filled_by(5, _ => file_tickets(office, 1_000))
    expect office.fay.settle(filed[0].trip, "3500").status() == 201
    trip = office.trip(trip_terms)
    on_card = line("other", 20, "Kiosk", "3.50", "company_card")
    expect refusal(office.ann.file(trip, [on_card])) == "409 over_quota"

    expect office.fay.post("/reports/{filed[1].report}/reject").status() == 200
    expect office.ann.file(trip, List.filled(1_000, on_card)).status() == 201
  })
}

// Gives Ann six trips, each with a report of 1,000 tickets.
fn add_6000_tickets() {
  save(List.filled_by(6, _ => old_trip(last: 4, ground: 5_000, lodging: 700)))
  save([
    "insert into report (employee_id, trip_id) select employee_id, id from trip order by id",
    """
      insert into line (employee_id, trip_id, report_id, category, day, first_day, last_day,
        merchant, amount, paid_with, bill, status)
      select employee_id, trip_id, id, 'ground', '2027-03-01', '2027-03-01', '2027-03-01', 'BVG',
        3.50, 'own_money', '[]', 'out_of_pocket'
      from report, generate_series(1, 1000)
      """,
  ])
}

test "someone who already has too many lines of one amount keeps them, and can file others" {
  set_time_limit(120s)
  after_upgrade(
    before_line_limit,
    () => add_6000_tickets(),
    office => {
      trip = office.trip()
      expect refusal(office.ann.file(trip, [ticket()])) == "409 over_quota"
      expect office.ann.file(trip, [ticket("4.00")]).status() == 201
      expect office.ann.file_meals(trip, [meal_day(1)]).status() == 201

      expect office.fay.post("/reports/6/approve").status() == 200
      expect office.fay.settle(6, "3500").status() == 201
      expect office.upload([office.charge("a", 20, "BVG", "3.50")]).int_at("added") == 1
    },
  )
}
