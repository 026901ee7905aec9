import keys
import server/scenarios
import ./scenes { add_person, hotel_line, line, refusal, taxi, with_office }

with scenarios
with Keys, keys.KeyChecks = scenes.test_keys()

test "a trip's expenses are filed over several reports" {
  with_office(office => {
    trip = office.trip()
    first = office.ann.file(trip, [taxi(1, "30"), taxi(4, "32.50")])
    expect first.status() == 201 and first.text_at("lines.1.amount") == "32.50"

    hotel = hotel_line("110", "company_card", [(1, "room", "100"), (1, "minibar", "10")])
    second = office.ann.file(trip, [hotel]).int_at("id")
    expect office.max.get("/reports/{second}").text_at("lines.0.bill.1.kind") == "minibar"
    expect office.max.post("/reports/{second}/approve").text_at("status") == "approved"
    expect office.fay.get("/reports?trip_id={trip}").int_at("items.size") == 2
    expect office.fay.get("/reports?status=submitted").int_at("items.size") == 1
    expect add_person("bo").get("/reports/{second}").status() == 404
  })
}

test "only the traveler files, and only on an approved trip" {
  with_office(office => {
    requested = office.ann.request_trip().int_at("id")
    expect refusal(office.ann.file(requested, [taxi(1, "30")])) == "409 not_approved"
    expect refusal(office.max.file(office.trip(), [taxi(1, "30")])) == "403 not_yours"
  })
}

test "the traveler can withdraw a report, and someone else decides on it" {
  with_office(office => {
    trip = office.trip()
    path = "/reports/{office.ann.file(trip, [taxi(1, "30")]).int_at("id")}"
    expect refusal(office.ann.post("{path}/approve")) == "403 own_expenses"
    expect refusal(office.max.post("{path}/withdraw")) == "403 not_yours"
    expect office.ann.post("{path}/withdraw").text_at("status") == "withdrawn"
    expect refusal(office.max.post("{path}/approve")) == "409 already_decided"

    other = "/reports/{office.ann.file(trip, [taxi(1, "30")]).int_at("id")}"
    expect office.max.post("{other}/approve").status() == 200
    expect office.fay.post("{other}/reject").text_at("status") == "rejected"
    expect refusal(office.max.post("{other}/approve")) == "409 already_decided"
  })
}

test "a line that makes no sense is refused" {
  with_office(office => {
    trip = office.trip()
    bad_lines = [
      taxi(1, "0"),
      taxi(1, "-5"),
      taxi(32, "5"),
      line("lodging", 4, "Hotel Adlon", "100", "own_money"),
      hotel_line("101", "own_money", [(1, "room", "100")]),
      hotel_line("100", "own_money", [(1, "room", "100")]).replace("lodging", "other"),
    ]

    for bad in bad_lines { expect office.ann.file(trip, [bad]).status() == 400 }
    expect office.ann.file(trip, []).status() == 400
  })
}

test "a trip has only so many lines and reports" {
  with_office(office => {
    trip = office.trip()
    expect refusal(office.ann.file(trip, List.filled(1_001, taxi(1, "5")))) == "409 over_quota"
    for _ in 0..max_reports_per_trip {
      expect office.ann.file(trip, [taxi(1, "5")]).status() == 201
    }

    expect refusal(office.ann.file(trip, [taxi(1, "5")])) == "409 over_quota"
  })
}
