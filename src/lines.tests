import keys
import server/scenarios
import ./scenes { Office, add_person, line, refusal, terms_json, with_office }

with scenarios
with Keys, keys.KeyChecks = scenes.test_keys()

fn ticket(amount: Str = "3.50") -> Text { line("ground", 1, "BVG", amount, "own_money") }

fn new_trip(office: Office) -> Int { office.trip(terms_json(ground: 5_000)) }

// Files so many tickets for Ann on a trip of their own, and returns their report's id.
fn file_tickets(office: Office, count: Size) -> Int {
  filed = office.ann.file(new_trip(office), List.filled(count, ticket()))
  office.approve(filed)
  filed.int_at("id")
}

test "an employee has at most 5,000 lines of one amount" {
  set_time_limit(120s)
  with_office(office => {
    reports = List.filled_by(5, _ => file_tickets(office, 1_000))
    trip = new_trip(office)
    refused = office.ann.file(trip, [ticket(), ticket("4.00")])
    expect refused.status() == 409 and refused.text_at("code") == "over_quota"
    expect office.ann.get("/reports?trip_id={trip}").int_at("items.size") == 0
    expect office.ann.file(trip, [ticket("4.00")]).status() == 201

    // Max sees Ann's lines, but they aren't his.
    his = office.max.request_trip().int_at("id")
    _ = office.fay.post("/trips/{his}/approve", `{}`)
    expect office.max.file(his, [ticket()]).status() == 201

    expect office.ann.post("/reports/{reports[0]}/withdraw").status() == 200
    expect office.ann.file(trip, [ticket()]).status() == 201
  })
}
