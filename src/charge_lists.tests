import keys
import tasks
import server/scenarios
import ./scenes {
  Office, add_person, bill_item, hotel_line, line, refusal, taxi, terms_json, with_bill,
  with_office,
}

with scenarios
with Keys, keys.KeyChecks = scenes.test_keys()

const trip_terms: Text = terms_json(ground: 200, airfare: 800, lodging: 700)

fn by_card(category: Str, merchant: Str, amount: Str) -> Text {
  line(category, 1, merchant, amount, "company_card")
}

// Returns the cost of the trip's first line, and its allowed and personal parts.
fn parts(office: Office, trip: Int) -> List<Text> {
  reply = office.settlement(trip)
  ["cost", "allowed", "personal"].map(name => reply.text_at("lines.0.{name}"))
}

// ## A line's list

test "the traveler bears a tip, and gains nothing from a fare that was less" {
  (charged, allowed, personal, balance) =
    each(("34.50", "30.00", "4.50", "-4.50"), ("28.70", "28.70", "0.00", "0.00"))

  with_office(office => {
    trip = office.trip(trip_terms)
    charge = office.add_charge("YELLOW CAB", charged)
    ride = office.file_approved(trip, [taxi(1, "30.00", "company_card")])
    listed = office.fay.list(ride.line(), [charge])
    expect listed.status() == 200 and listed.text_at("status") == "paired"
    expect parts(office, trip) == [charged, allowed, personal]
    expect office.settlement(trip).text_at("categories.1.claimed") == charged
    expect office.standing(trip) == "approved {balance}" and office.unexplained().is_empty()
    expect office.max.get("/trips/{trip}/settlement").body == office.settlement(trip).body

    for person in [office.ann, office.fay] {
      expect refusal(person.client.delete("/lines/{ride.line()}/choice")) == "409 has_charges"
      expect refusal(person.choose(ride.line(), charge)) == "409 has_charges"
    }

    expect refusal(office.fay.rule_out(ride.line(), charge)) == "409 has_charges"
  })
}

test "a deposit and a final payment overrule a cash claim, and only a new list reopens its trip" {
  with_office(office => {
    trip = office.trip(trip_terms)
    deposit = office.add_charge("ADLON", "140.00", "2027-02-08")
    rest = office.add_charge("ADLON", "322.00", "2027-03-04")
    bill = [(1, "room", "140"), (2, "room", "140"), (3, "room", "140"), (1, "room_tax", "42")]
    stay = office.file_approved(trip, [hotel_line("462.00", "own_money", bill)])
    expect office.fay.settle(trip, "462").status() == 201

    expect office.fay.list(stay.line(), [rest, deposit]).json_at("charge_ids")
      == "[{deposit},{rest}]"
    expect office.standing(trip) == "reopened -462.00"
    expect office.fay.settle(trip, "-462").status() == 201
    expect office.fay.list(stay.line(), [deposit, rest]).status() == 200
    expect office.standing(trip) == "settled 0.00"

    emptied = office.fay.list(stay.line(), [])
    expect emptied.text_at("status") == "out_of_pocket" and emptied.json_at("charge_ids") == "[]"
    expect office.standing(trip) == "reopened 462.00"
    expect office.unexplained() == ["140.00", "322.00"]
  })
}

test "a refund comes off what was over the limit" {
  with_office(office => {
    trip = office.trip(trip_terms)
    ids = ["900.00", "-60.00", "-840.00"].map(amount => office.add_charge("LUFTHANSA", amount))
    flight = office.file_approved(trip, [by_card("airfare", "Lufthansa", "900.00")])
    expect office.standing(trip) == "approved -100.00"

    _ = office.fay.list(flight.line(), ids[..2])
    expect parts(office, trip)[0] == "840.00" and office.standing(trip) == "approved -40.00"
    _ = office.fay.list(flight.line(), ids)
    expect parts(office, trip)[0] == "0.00" and office.standing(trip) == "approved 0.00"

    expect refusal(office.fay.list(flight.line(), ids[1..])) == "409 does_not_fit"
    expect office.ann.get("/reports/{flight.report}").json_at("lines.0.charge_ids") == "[1,2,3]"

    // The line's status stays as it is, and the trip is reopened all the same.
    expect office.fay.settle(trip, "0").status() == 201
    _ = office.fay.list(flight.line(), ids[..2])
    expect office.standing(trip) == "reopened -40.00"
  })
}

fn three_nights(merchant: Str, amount: Str, nightly: Str, paid_with: Str) -> Text {
  rooms = [1, 2, 3].map(day => bill_item(day, "room", nightly))
  with_bill(line("lodging", 1, merchant, amount, paid_with), rooms)
}

test "a hotel that was refunded leaves its nights to another" {
  with_office(office => {
    trip = office.trip(trip_terms)
    ids = ["420.00", "-420.00"].map(amount => office.add_charge("ADLON", amount))
    adlon = office.file_approved(trip, [three_nights("Adlon", "420.00", "140.00", "company_card")])
    _ = office.file_approved(trip, [three_nights("Ibis", "390.00", "130.00", "own_money")])
    expect office.settlement(trip).text_at("lines.1.allowed") == "30.00"
    expect office.standing(trip) == "approved 30.00"

    _ = office.fay.list(adlon.line(), ids)
    expect office.settlement(trip).text_at("lines.1.allowed") == "390.00"
    expect office.standing(trip) == "approved 390.00"
  })
}

test "a list takes a charge from an automatic pair, but not from a person's choice" {
  is_chosen = each(false, true)
  with_office(office => {
    (first, second) = (office.trip(trip_terms), office.trip(trip_terms))
    ids = ["25.00", "15.00"].map(amount => office.add_charge("UBER", amount))
    short = office.file_approved(first, [by_card("ground", "Uber", "25.00")])
    if is_chosen {
      expect office.ann.choose(short.line(), ids[0]).status() == 200
    }

    expect office.fay.settle(first, "0").status() == 201

    long = office.file_approved(second, [by_card("ground", "Uber", "40.00")])
    listed = office.fay.list(long.line(), ids)
    if is_chosen {
      expect refusal(listed) == "409 charge_taken" and office.unexplained() == ["15.00"]
      expect office.standing(first) == "settled 0.00"
      return
    }

    expect parts(office, second)[0] == "40.00" and office.standing(second) == "approved 0.00"
    expect office.standing(first) == "reopened 0.00"
    expect office.statuses(short.report) == ["awaiting_charge"]
    expect refusal(office.ann.choose(short.line(), ids[0])) == "409 charge_taken"
    expect refusal(office.fay.list(short.line(), ids[..1])) == "409 charge_taken"

    expect office.max.post("/reports/{long.report}/reject").status() == 200
    expect office.statuses(short.report) == ["paired"] and office.unexplained() == ["15.00"]
    expect office.ann.get("/reports/{long.report}").json_at("lines.0.charge_ids") == "[]"
    expect refusal(office.fay.list(long.line(), ids)) == "409 void_line"
    expect office.fay.list(short.line(), ids).status() == 200
  })
}

test "a list replaces its line's choice, which an empty one leaves alone" {
  with_office(office => {
    (fare, tip) = (office.add_charge("XQZ", "30.00"), office.add_charge("XQZ", "4.50"))
    ride = office.file_approved(office.trip(trip_terms), [taxi(1, "30.00", "company_card")])
    chosen = office.ann.choose(ride.line(), fare)
    expect office.fay.list(ride.line(), []).body == chosen.body

    listed = office.fay.list(ride.line(), [fare, tip])
    expect listed.status() == 200
    expect not listed.contains("chosen_by") and not listed.contains(`"charge_id"`)
    expect office.fay.list(ride.line(), []).text_at("status") == "needs_choice"
  })
}

test "a list that's refused changes nothing" {
  with_office(office => {
    trip = office.trip(trip_terms)
    (most, cent) = (office.add_charge("XQZ", "1000000000.00"), office.add_charge("XQZ", "0.01"))
    _ = office.upload(["his,{office.max.id},2027-03-01,YELLOW CAB,30\n"])
    ride = office.file_approved(trip, [taxi(1, "30.00", "company_card")])
    expect office.fay.list(ride.line(), [most]).status() == 200
    expect office.fay.settle(trip, "-999999970").status() == 201

    expect office.fay.list(ride.line(), [cent, most, cent]).status() == 400
    expect office.fay.list(ride.line(), List.filled_by(101, at => 1 + at)).status() == 400
    expect office.fay.client.put("/lines/{ride.line()}/charges", `{}`).status() == 400
    expect office.fay.list(ride.line(), List.filled_by(100, at => 1 + at)).status() == 404
    expect office.fay.list(99, [cent]).status() == 404
    expect refusal(office.fay.list(ride.line(), [office.charge_id("his")])) == "409 does_not_fit"
    expect refusal(office.fay.list(ride.line(), [most, cent])) == "409 does_not_fit"
    expect office.standing(trip) == "settled 0.00" and office.unexplained() == ["0.01", "his"]
  })
}

test "a list with several faults is refused for the first of them, in a fixed order" {
  with_office(office => {
    ride = office.file_approved(office.trip(trip_terms), [
      line("ground", 1, "Uber", "30.00", "company_card"),
    ])
    private = office.add_charge("XQZ", "5.00", "2027-03-20")
    expect office.fay.list_private(ride.trip, [private]).status() == 200
    office.add_charges(["his,{office.max.id},2027-03-01,UBER,30.00\n"])
    (his, unknown) = (office.charge_id("his"), 99)

    expect office.fay.list(ride.line(), [private, his, unknown, private]).status() == 400
    expect office.fay.list(ride.line(), [private, his, unknown]).status() == 404
    expect refusal(office.fay.list(ride.line(), [private, his])) == "409 does_not_fit"
    expect refusal(office.fay.list(ride.line(), [private])) == "409 charge_taken"
  })
}

// ## The lines that a list holds

test "a list holds a like cash line, even once its report is void, until finance rules it out" {
  decision = each("withdraw", "reject")
  with_office(office => {
    trip = office.trip(trip_terms)
    charge = office.add_charge("YELLOW CAB", "34.50")
    ride = office.file_approved(trip, [taxi(1, "30.00", "company_card")])
    _ = office.fay.list(ride.line(), [charge])
    cash = office.file_approved(trip, [taxi(2, "30.00")])
    expect office.statuses(cash.report) == ["needs_choice"]
    expect office.candidates(cash.line()) == ["34.50"] and office.standing(trip) == "approved -4.50"

    person = if decision == "withdraw" { office.ann } else { office.max }
    expect person.post("/reports/{ride.report}/{decision}").status() == 200
    expect office.unexplained() == ["34.50"] and office.statuses(cash.report) == ["needs_choice"]
    expect refusal(office.ann.choose(cash.line(), charge)) == "409 does_not_fit"
    expect refusal(office.fay.choose(cash.line(), charge)) == "409 does_not_fit"

    for _ in 0..2 {
      expect office.fay.rule_out(cash.line(), charge).text_at("status") == "out_of_pocket"
    }

    expect office.standing(trip) == "approved 30.00"
  })
}

test "each positive charge of a list holds a cash twin, and reopens its trip" {
  with_office(office => {
    trip = office.trip(trip_terms)
    cash = office.file_approved(trip, [taxi(1, "30.00")])
    expect office.fay.settle(trip, "30").status() == 201

    ids = ["20.00", "15.00", "-5.00", "0.00"].map(
      each => office.add_charge("XQZ", each, "2027-06-01")
    )
    ride = office.file_approved(office.trip(trip_terms), [taxi(4, "30.00", "company_card")])
    _ = office.fay.list(ride.line(), ids)
    expect office.standing(trip) == "reopened -30.00"
    expect office.candidates(cash.line()) == ["20.00", "15.00"]

    // A list that finance has removed holds nothing.
    _ = office.fay.list(ride.line(), [])
    expect office.statuses(cash.report) == ["out_of_pocket"]
    expect refusal(office.fay.rule_out(cash.line(), ids[0])) == "409 does_not_fit"

    _ = office.fay.list(ride.line(), ids)
    expect refusal(office.fay.rule_out(cash.line(), ids[2])) == "409 does_not_fit"
    expect office.fay.rule_out(cash.line(), ids[0]).text_at("status") == "needs_choice"
    expect office.fay.rule_out(cash.line(), ids[1]).text_at("status") == "out_of_pocket"
  })
}

test "a ride isn't reimbursed by claiming it again with its tip, whatever its charge is called" {
  with_office(office => {
    trip = office.trip(trip_terms)
    charge = office.add_charge("XQZ PAYMENTS", "34.50", "2027-03-20")
    ride = office.file_approved(trip, [taxi(1, "30.00", "company_card")])
    _ = office.fay.list(ride.line(), [charge])

    other_shop = line("ground", 1, "Sixt", "34.50", "own_money")
    cash = office.ann.file(trip, [taxi(4, "34.50"), taxi(5, "34.50"), taxi(1, "34.00"), other_shop])
    statuses: List<Text> = ["needs_choice", "out_of_pocket", "out_of_pocket", "out_of_pocket"]
    expect office.statuses(cash.int_at("id")) == statuses
    expect office.ann.post("/reports/{ride.report}/withdraw").status() == 200
    expect office.statuses(cash.int_at("id")) == statuses
  })
}

test "a trip waits for another trip's report whose list releases one of its lines" {
  (decision, status) = each(("approve", 201), ("reject", 409))
  with_office(office => {
    trip = office.trip(trip_terms)
    charge = office.add_charge("XQZ", "30.00")
    cash = office.file_approved(trip, [taxi(1, "30.00")])
    other = office.ann.file(office.trip(trip_terms), [by_card("ground", "Xqz", "25.00")])
    _ = office.fay.list(other.int_at("lines.0.id"), [charge])
    expect office.statuses(cash.report) == ["out_of_pocket"]
    expect office.settlement(trip).int_at("open_items.reports_to_approve.0") == other.int_at("id")
    expect refusal(office.fay.settle(trip, "30")) == "409 open_items"

    expect office.max.post("/reports/{other.int_at("id")}/{decision}").status() == 200
    expect office.fay.settle(trip, "30").status() == status
  })
}

// ## Private spending

test "private spending comes off the balance, and no line can take its charges" {
  with_office(office => {
    trip = office.trip(trip_terms)
    ids = ["255.00", "-55.00"].map(amount => office.add_charge("DUTY FREE", amount))
    _ = office.file_approved(trip, [line("ground", 1, "Uber", "30.00", "own_money")])
    listed = office.fay.list_private(trip, ids.reversed())
    expect listed.status() == 200 and listed.body == office.max.get("/trips/{trip}/settlement").body
    expect listed.json_at("private_charge_ids") == "[1,2]"
    expect listed.text_at("private_total") == "200.00" and listed.text_at("owed_for_card") == "0.00"
    expect office.standing(trip) == "approved -170.00" and office.unexplained().is_empty()

    shopping = office.file_approved(trip, [by_card("personal", "Duty Free", "255.00")])
    expect office.statuses(shopping.report) == ["awaiting_charge"]
    for person in [office.ann, office.fay] {
      expect refusal(person.choose(shopping.line(), ids[0])) == "409 charge_taken"
    }

    expect refusal(office.fay.list(shopping.line(), ids)) == "409 charge_taken"
    expect refusal(office.fay.list_private(office.trip(trip_terms), ids)) == "409 charge_taken"

    expect office.fay.list_private(trip, []).json_at("private_charge_ids") == "[]"
    expect office.statuses(shopping.report) == ["paired"]
    expect office.standing(trip) == "approved -225.00" and office.unexplained() == ["-55.00"]

    _ = office.ann.choose(shopping.line(), ids[0])
    expect refusal(office.fay.list_private(trip, ids)) == "409 charge_taken"
  })
}

test "only a new private list reopens its trip, which has to have been approved" {
  with_office(office => {
    trip = office.trip(trip_terms)
    ids = ["255.00", "-55.00"].map(amount => office.add_charge("DUTY FREE", amount))
    _ = office.fay.post("/charges/{ids[0]}/explain", `{"note":"Perfume"}`)
    expect office.fay.settle(trip, "0").status() == 201
    expect office.fay.list_private(trip, []).text_at("status") == "settled"
    expect office.fay.list_private(trip, ids).text_at("status") == "reopened"
    expect office.fay.settle(trip, "-200").status() == 201

    expect office.fay.list_private(trip, [ids[0], ids[0]]).status() == 400
    expect office.fay.list_private(trip, [99]).status() == 404
    expect refusal(office.fay.list_private(trip, ids[1..])) == "409 does_not_fit"
    expect office.fay.list_private(trip, ids.reversed()).status() == 200
    expect office.standing(trip) == "settled 0.00"
    _ = office.fay.list_private(trip, [])
    expect office.standing(trip) == "reopened 200.00"

    asked = office.ann.request_trip().int_at("id")
    expect refusal(office.fay.list_private(asked, ids)) == "409 not_approved"
    _ = office.max.post("/trips/{asked}/reject")
    expect refusal(office.fay.list_private(asked, ids)) == "409 not_approved"
  })
}

test "a private charge still holds a like cash line, and releases any other" {
  with_office(office => {
    trip = office.trip(trip_terms)
    charge = office.add_charge("YELLOW CAB", "30.00")
    ride = office.file_approved(trip, [taxi(1, "30.00")])
    expect office.fay.settle(trip, "0").status() == 201

    _ = office.fay.list_private(office.trip(trip_terms), [charge])
    expect office.standing(trip) == "reopened 0.00"
    expect office.statuses(ride.report) == ["needs_choice"]
    other = office.file_approved(trip, [line("ground", 1, "Sixt", "30.00", "own_money")])
    expect office.statuses(other.report) == ["out_of_pocket"]
    expect office.fay.rule_out(ride.line(), charge).text_at("status") == "out_of_pocket"
  })
}

// ## Who may list, and requests that race

test "only finance lists charges, and never its own" {
  with_office(office => {
    trip = office.trip(trip_terms)
    charge = office.add_charge("YELLOW CAB", "34.50")
    ride = office.file_approved(trip, [taxi(1, "30.00", "company_card")])
    for person in [office.ann, office.max, add_person("bo")] {
      expect person.list(ride.line(), [charge]).status() == 403
      expect person.list_private(trip, [charge]).status() == 403
    }

    own = office.trip_of(office.fay)
    own_line = office.fay.file(own, [taxi(1, "30")]).int_at("lines.0.id")
    expect refusal(office.fay.list(own_line, [])) == "403 own_expenses"
    expect refusal(office.fay.list_private(own, [])) == "403 own_expenses"
  })
}

test "when two people take one charge at once, it only counts once" {
  set_time_limit(120s)
  ways = each([0, 1], [0, 2], [1, 2])
  with_office(office => {
    trip = office.trip(trip_terms)
    charge = office.add_charge("XQZ", "34.50")
    ride = office.file_approved(trip, [taxi(1, "30.00", "company_card")])
    other = office.file_approved(trip, [by_card("ground", "Sixt", "34.50")])
    replies = simulate(only: [], () => tasks.map_index(2, i => match ways[i] {
      0 => office.fay.list(ride.line(), [charge])
      1 => office.fay.list_private(trip, [charge])
      else => office.ann.choose(other.line(), charge)
    }))

    winner = if replies[0].status() == 200 { 0 } else { 1 }
    expect replies[winner].status() == 200 and refusal(replies[1 - winner]) == "409 charge_taken"
    expect office.standing(trip) == "approved {["-4.50", "-34.50", "0.00"][ways[winner]]}"
  })
}

test "a list that comes as its trip is settled isn't missed" {
  set_time_limit(120s)
  is_private = each(false, true)
  with_office(office => {
    trip = office.trip(trip_terms)
    charge = office.add_charge("XQZ", "34.50")
    ride = office.file_approved(trip, [taxi(1, "30.00")])
    statuses = simulate(only: [], () => tasks.map_index(2, i => {
      if i == 0 { return office.fay.settle(trip, "30").status() }
      if is_private { return office.fay.list_private(trip, [charge]).status() }
      office.fay.list(ride.line(), [charge]).status()
    }))

    expect statuses[1] == 200
    expect office.standing(trip)
      == if statuses[0] == 201 { "reopened -34.50" } else { "approved -4.50" }
  })
}
