// A line that's claimed as `own_money` is held for a person while the card may have paid for it.
import keys
import tasks
import server/scenarios
import ./old_builds {
  after_upgrade, ann_id, before_fast_pairing, old_charge, old_report, old_trip, settle_old_trip,
}
import ./scenes {
  Claimed, Office, bill_item, hotel_line, line, line_on, refusal, save, taxi, terms_json, with_bill,
  with_office,
}

with scenarios
with Keys, keys.KeyChecks = scenes.test_keys()

const trip_terms: Text = terms_json(last: 14, ground: 900, airfare: 900, lodging: 900)

fn balance(office: Office, trip: Int) -> Text { office.settlement(trip).text_at("balance") }

// ## A ticket that was bought ahead

fn flight(day: Int = 1) -> Text { line("airfare", day, "Lufthansa", "412.37", "own_money") }

fn upload_ticket(office: Office, reference: Str = "ticket", date: Str = "2027-02-08") -> Int {
  office.add_charge("LUFTHANSA 220", "412.37", date, reference)
}

test "a flight waits for a person if the card paid for a ticket weeks before" {
  with_office(office => {
    (trip, ticket) = (office.trip(trip_terms), upload_ticket(office))
    claimed = office.file_approved(trip, [flight()])
    expect office.statuses(claimed.report) == ["needs_choice"]
    expect office.candidates(claimed.line()) == ["ticket"] and balance(office, trip) == "0.00"
    expect refusal(office.fay.settle(trip, "0")) == "409 open_items"

    expect office.ann.choose(claimed.line(), ticket).text_at("status") == "paired"
    expect balance(office, trip) == "0.00" and office.unexplained().is_empty()
    expect office.fay.settle(trip, "0").status() == 201
  })
}

test "finance's note doesn't release a held flight, but its ruling does" {
  with_office(office => {
    (trip, ticket) = (office.trip(trip_terms), upload_ticket(office))
    expect office.fay.post("/charges/{ticket}/explain", `{"note":"A flight"}`).status() == 200
    claimed = office.file_approved(trip, [flight()])
    expect office.statuses(claimed.report) == ["needs_choice"]

    expect office.ann.rule_out(claimed.line(), ticket).status() == 403
    expect office.max.rule_out(claimed.line(), ticket).status() == 403
    expect office.fay.rule_out(claimed.line(), ticket).text_at("status") == "out_of_pocket"
    expect balance(office, trip) == "412.37" and office.candidates(claimed.line()).is_empty()
  })
}

test "someone in finance can't release their own held flight" {
  with_office(office => {
    trip = office.trip_of(office.fay)
    _ = office.upload(["ticket,{office.fay.id},2027-02-08,LUFTHANSA 220,412.37\n"])
    filed = office.fay.file(trip, [flight()])
    ruling = office.fay.rule_out(filed.int_at("lines.0.id"), office.charge_id("ticket"))
    expect refusal(ruling) == "403 own_expenses"
    expect office.statuses(filed.int_at("id")) == ["needs_choice"]
  })
}

test "a ticket's charge that's uploaded late reopens the trip" {
  with_office(office => {
    trip = office.trip(trip_terms)
    claimed = office.file_approved(trip, [flight()])
    expect office.fay.settle(trip, "412.37").status() == 201

    ticket = upload_ticket(office)
    expect office.settlement(trip).text_at("status") == "reopened"
    expect office.statuses(claimed.report) == ["needs_choice"]
    expect office.ann.choose(claimed.line(), ticket).status() == 200
    expect balance(office, trip) == "-412.37"
  })
}

test "a flight is held even if its ticket's charge comes at the same time" {
  with_office(office => {
    trip = office.trip(trip_terms)
    ids = tasks.map_index(2, i => match i {
      0 => office.file_approved(trip, [flight()]).report
      else => upload_ticket(office)
    })

    expect office.statuses(ids[0]) == ["needs_choice"]
  })
}

test "only a charge from the 365 days before holds a flight" {
  (date, merchant, status) = each(
    ("2026-03-01", "LUFTHANSA", "needs_choice"),
    ("2026-02-28", "LUFTHANSA", "out_of_pocket"),
    ("2027-03-05", "LUFTHANSA", "out_of_pocket"),
    ("2027-02-08", "SIXT", "needs_choice"),
  )

  with_office(office => {
    _ = office.add_charge(merchant, "412.37", date, "a")
    expect office.statuses(office.file_approved(office.trip(trip_terms), [flight()]).report)
      == [status]
  })
}

test "a hotel's 365 days count back from the first day of its bill" {
  (date, status) = each(("2026-03-01", "needs_choice"), ("2026-02-28", "out_of_pocket"))
  with_office(office => {
    _ = office.add_charge("ADLON BERLIN", "100", date, "deposit")
    stay = hotel_line("100", "own_money", [(1, "room", "100")])
    expect office.statuses(office.file_approved(office.trip(trip_terms), [stay]).report) == [status]
  })
}

test "an earlier charge holds a line only while it's on no other line" {
  with_office(office => {
    trip = office.trip(trip_terms)
    _ = office.add_charge("UBER", "25.00", "2027-02-08", "ride")
    by_card = line_on("ground", "2027-02-08", "Uber", "25.00", "company_card")
    first = office.file_approved(trip, [by_card])
    second = office.file_approved(trip, [line("ground", 1, "Uber", "25.00", "own_money")])
    expect office.statuses(first.report) == ["paired"]
    expect office.statuses(second.report) == ["out_of_pocket"] and balance(office, trip) == "25.00"
    expect office.candidates(second.line()).is_empty()

    expect office.ann.post("/reports/{first.report}/withdraw").status() == 200
    expect office.statuses(second.report) == ["needs_choice"]
  })
}

test "a traveler can repeat, change and undo her choice of an earlier charge" {
  with_office(office => {
    (a, b) = (upload_ticket(office, "a"), upload_ticket(office, "b"))
    claimed = office.file_approved(office.trip(trip_terms), [flight()])
    for charge in [a, a, b] {
      expect office.ann.choose(claimed.line(), charge).int_at("charge_id") == charge
      expect office.candidates(claimed.line()) == ["a", "b"]
    }

    undone = office.ann.client.delete("/lines/{claimed.line()}/choice")
    expect undone.text_at("status") == "needs_choice"
  })
}

test "a line that has its own charge can't take the one that holds another line" {
  with_office(office => {
    trip = office.trip(trip_terms)
    (early, near) = (upload_ticket(office, "early"), upload_ticket(office, "near", "2027-03-20"))
    held = office.file_approved(trip, [flight(1)])
    paired = office.file_approved(trip, [flight(20)])
    expect refusal(office.ann.choose(paired.line(), early)) == "409 does_not_fit"
    expect office.ann.choose(paired.line(), near).status() == 200
    expect refusal(office.ann.choose(paired.line(), early)) == "409 does_not_fit"
    expect office.statuses(held.report) == ["needs_choice"]
  })
}

// ## A booking that the statement calls something else

const klm_ticket: Str = "KLM0742134567890"

// It's on March 1. Lodging has one room.
fn cash_line(category: Str, merchant: Str, amount: Str) -> Text {
  plain = line(category, 1, merchant, amount, "own_money")
  if category == "lodging" { with_bill(plain, [bill_item(1, "room", amount)]) } else { plain }
}

test "a flight, a hotel or a large expense waits for a person, whatever its charge is called" {
  (category, merchant, amount, charged_as) = each(
    ("airfare", "KLM", "412.37", "KLM0742134567890"),
    ("airfare", "United Airlines", "89.00", "UNITED0162345678901"),
    ("lodging", "Hotel 41", "80.00", "HOTEL 41 LONDON"),
    ("ground", "Deutsche Bahn", "100.00", "DB VERTRIEB GMBH"),
    ("airfare", "Lufthansa", "412.37", "SIXT"),
  )

  is_ruled_out = each(false, true)
  with_office(office => {
    trip = office.trip(trip_terms)
    booking = office.add_charge(charged_as, amount, "2027-02-08", "a")
    claimed = office.file_approved(trip, [cash_line(category, merchant, amount)])
    expect office.statuses(claimed.report) == ["needs_choice"]

    expect office.fay.post("/charges/{booking}/explain", `{"note":"A booking"}`).status() == 200
    expect office.statuses(claimed.report) == ["needs_choice"]
    expect office.candidates(claimed.line()) == ["a"] and balance(office, trip) == "0.00"
    expect refusal(office.fay.settle(trip, "0")) == "409 open_items"

    if is_ruled_out {
      expect office.fay.rule_out(claimed.line(), booking).text_at("status") == "out_of_pocket"
      expect office.fay.settle(trip, amount).status() == 201
    } else {
      expect office.ann.choose(claimed.line(), booking).text_at("status") == "paired"
      expect office.fay.settle(trip, "0").status() == 201
    }
  })
}

test "a smaller expense under another name is reimbursed" {
  with_office(office => {
    _ = office.add_charge("DB VERTRIEB GMBH", "99.99", "2027-02-08", "a")
    train = cash_line("ground", "Deutsche Bahn", "99.99")
    claimed = office.file_approved(office.trip(trip_terms), [train])
    expect office.statuses(claimed.report) == ["out_of_pocket"]
  })
}

test "a charge under another name holds a flight only from the 365 days before it" {
  (date, status) = each(
    ("2026-03-01", "needs_choice"),
    ("2026-02-28", "out_of_pocket"),
    ("2027-03-05", "out_of_pocket"),
  )

  with_office(office => {
    _ = office.add_charge(klm_ticket, "412.37", date, "a")
    claimed = office.file_approved(office.trip(trip_terms), [cash_line("airfare", "KLM", "412.37")])
    expect office.statuses(claimed.report) == [status]
  })
}

test "nor does it hold the flight while it's private spending, or on a line of its own" {
  is_private = each(false, true)
  with_office(office => {
    charge =
      office.add_charge(if is_private { klm_ticket } else { "SIXT" }, "412.37", "2027-02-08", "a")
    if is_private {
      expect office.fay.list_private(office.trip(trip_terms), [charge]).status() == 200
    } else {
      by_card = line_on("ground", "2027-02-08", "Sixt", "412.37", "company_card")
      _ = office.file_approved(office.trip(trip_terms), [by_card])
    }

    claimed = office.file_approved(office.trip(trip_terms), [cash_line("airfare", "KLM", "412.37")])
    expect office.statuses(claimed.report) == ["out_of_pocket"]
  })
}

// ## One expense that's claimed both ways

test "a flight that finance paired with an earlier charge isn't reimbursed when claimed again" {
  with_office(office => {
    trip = office.trip(trip_terms)
    ticket = office.add_charge("LUFTHANSA", "300.00", "2027-02-08", "ticket")
    card = office.file_approved(trip, [line("airfare", 1, "Lufthansa", "300.00", "company_card")])
    expect office.statuses(card.report) == ["awaiting_charge"]
    expect office.candidates(card.line()).is_empty()
    expect office.fay.choose(card.line(), ticket).status() == 200

    cash = office.file_approved(trip, [line("airfare", 1, "Lufthansa", "300.00", "own_money")])
    expect office.statuses(cash.report) == ["needs_choice"]
    expect office.candidates(cash.line()) == ["ticket"] and balance(office, trip) == "0.00"
    expect refusal(office.ann.choose(cash.line(), ticket)) == "409 charge_taken"

    expect office.fay.rule_out(cash.line(), ticket).text_at("status") == "out_of_pocket"
    expect office.statuses(card.report) == ["paired"] and balance(office, trip) == "300.00"
  })
}

test "choosing an oddly named charge for the card line doesn't release its cash twin" {
  with_office(office => {
    trip = office.trip(trip_terms)
    ride = office.add_charge("XQZ PAYMENTS", "80.00", "2027-03-01", "ride")
    claimed = office.file_approved(trip, [taxi(1, "80.00", "company_card"), taxi(1, "80.00")])
    expect office.ann.choose(claimed.line(), ride).status() == 200
    expect office.statuses(claimed.report) == ["paired", "needs_choice"]
    expect balance(office, trip) == "0.00"
    expect refusal(office.fay.settle(trip, "0")) == "409 open_items"
  })
}

// Pairs a line of 80.00, on a trip of its own, with a charge that's like no line in date or name.
fn pair_on_another_trip(office: Office, by_card: Text) {
  charge = office.add_charge("XQZ PAYMENTS", "80.00", "2027-06-01", "odd")
  claimed = office.file_approved(office.trip(trip_terms), [by_card])
  expect office.fay.choose(claimed.line(), charge).status() == 200
}

test "only a like merchant's paired line within three days holds a line, on any trip" {
  (day, merchant, paid_with, status) = each(
    (7, "Yellow Cab", "own_money", "needs_choice"),
    (13, "Yellow Cab Berlin", "own_money", "needs_choice"),
    (6, "Yellow Cab", "own_money", "out_of_pocket"),
    (14, "Yellow Cab", "own_money", "out_of_pocket"),
    (10, "Sixt", "own_money", "out_of_pocket"),
    (10, "Yellow Cab", "company_card", "awaiting_charge"),
  )

  with_office(office => {
    pair_on_another_trip(office, taxi(10, "80.00", "company_card"))
    second = line("ground", day, merchant, "80.00", paid_with)
    claimed = office.file_approved(office.trip(trip_terms), [second])
    expect office.statuses(claimed.report) == [status]
    expect office.candidates(claimed.line()).size == if status == "needs_choice" { 1 } else { 0 }
  })
}

test "any day of a hotel's bill counts, whichever line has it" {
  (date, status) = each(("2027-02-26", "needs_choice"), ("2027-02-25", "out_of_pocket"))
  stay = hotel_line("80.00", "own_money", [(1, "room", "80.00")])
  deposit = line_on("other", date, "Adlon", "80.00", "own_money")
  (first, second) = each((copy stay, copy deposit), (copy deposit, copy stay))
  with_office(office => {
    pair_on_another_trip(office, first)
    expect office.statuses(office.file_approved(office.trip(trip_terms), [second]).report)
      == [status]
  })
}

test "pairing a line reopens the settled trip of its cash twin" {
  with_office(office => {
    trip = office.trip(trip_terms)
    cash = office.file_approved(trip, [taxi(1, "80.00")])
    expect office.fay.settle(trip, "80").status() == 201

    pair_on_another_trip(office, taxi(1, "80.00", "company_card"))
    expect office.settlement(trip).text_at("status") == "reopened"
    expect office.statuses(cash.report) == ["needs_choice"] and balance(office, trip) == "-80.00"
  })
}

test "an automatic pair holds a cash twin too, and the traveler can choose its charge" {
  with_office(office => {
    trip = office.trip(trip_terms)
    card = office.file_approved(trip, [taxi(4, "30", "company_card")])
    cash = office.file_approved(trip, [taxi(1, "30")])
    ride = office.add_charge("YELLOW CAB", "30", "2027-03-07", "ride")
    expect office.statuses(card.report) == ["paired"]
    expect office.statuses(cash.report) == ["needs_choice"]

    for _ in 0..2 {
      expect office.ann.choose(cash.line(), ride).text_at("status") == "paired"
    }

    expect office.statuses(card.report) == ["awaiting_charge"]
  })
}

// ## A charge that the traveler chose for another merchant's line

// Settles a Sixt card line of February 3, which is paired with its charge.
fn settle_rental(office: Office, amount: Str) -> Claimed {
  trip = office.trip(trip_terms)
  _ = office.add_charge("SIXT", amount, "2027-02-03", "sixt")
  by_card = line_on("ground", "2027-02-03", "Sixt", amount, "company_card")
  rental = office.file_approved(trip, [by_card])
  expect office.fay.settle(trip, "0").status() == 201
  rental
}

test "a ride stays held when the traveler chooses its charge for a rental, until finance decides" {
  is_ruled_out = each(false, true)
  with_office(office => {
    (rental, trip) = (settle_rental(office, "40.00"), office.trip(trip_terms))
    uber = office.add_charge("UBER", "40.00", "2027-02-04", "uber")
    ride = office.file_approved(trip, [line("ground", 10, "Uber", "40.00", "own_money")])
    expect office.ann.choose(rental.line(), uber).status() == 200
    expect office.statuses(ride.report) == ["needs_choice"]
    expect office.candidates(ride.line()) == ["uber"]
    expect refusal(office.fay.settle(trip, "40")) == "409 open_items"

    decided = if is_ruled_out {
      office.fay.rule_out(ride.line(), uber)
    } else {
      office.fay.choose(rental.line(), uber)
    }

    expect decided.status() == 200
    expect office.statuses(ride.report) == ["out_of_pocket"] and balance(office, trip) == "40.00"
  })
}

test "a flight is then held by that charge, and by the one that the rental gave up" {
  with_office(office => {
    rental = settle_rental(office, "400.00")
    ticket = office.add_charge("LUFTHANSA", "400.00", "2027-02-04", "ticket")
    by_cash = line("airfare", 10, "Lufthansa", "400.00", "own_money")
    held = office.file_approved(office.trip(trip_terms), [by_cash])
    expect office.ann.choose(rental.line(), ticket).status() == 200
    expect office.candidates(held.line()) == ["sixt", "ticket"]

    ruled = office.fay.rule_out(held.line(), office.charge_id("sixt"))
    expect ruled.text_at("status") == "needs_choice"
  })
}

test "an oddly named charge that the traveler chose holds a near cash line, but no card line" {
  with_office(office => {
    rides = [taxi(1, "20.00"), taxi(1, "20.00", "company_card")]
    rental = office.file_approved(office.trip(trip_terms), [
      line("ground", 1, "Sixt", "20.00", "company_card"),
    ])

    held = office.file_approved(office.trip(trip_terms), rides)
    odd = office.add_charge("XQZ PAYMENTS", "20.00", "2027-03-01", "odd")
    expect office.ann.choose(rental.line(), odd).status() == 200
    expect office.statuses(held.report) == ["needs_choice", "awaiting_charge"]
    expect office.fay.rule_out(held.line(), odd).text_at("status") == "out_of_pocket"
  })
}

test "a cash twin stays held when the traveler takes the card line's charge for a rental" {
  with_office(office => {
    trip = office.trip(trip_terms)
    ride = office.add_charge("YELLOW CAB", "30", "2027-03-07", "ride")
    card = office.file_approved(trip, [taxi(4, "30", "company_card")])
    cash = office.file_approved(trip, [taxi(1, "30")])
    rental = office.file_approved(trip, [line("ground", 7, "Sixt", "30", "company_card")])
    expect office.ann.choose(rental.line(), ride).status() == 200
    expect office.statuses(card.report) == ["awaiting_charge"]
    expect office.statuses(cash.report) == ["needs_choice"]
    expect office.candidates(cash.line()) == ["ride"]

    expect office.fay.choose(rental.line(), ride).status() == 200
    expect office.statuses(cash.report) == ["out_of_pocket"]
  })
}

test "charges that the traveler chose under a like name hold no later ride" {
  with_office(office => {
    ids = ["a", "b"].map(reference => office.add_charge("UBER", "25.00", "2027-02-08", reference))
    for id in ids {
      by_card = line_on("ground", "2027-02-08", "Uber", "25.00", "company_card")
      earlier = office.file_approved(office.trip(trip_terms), [by_card])
      expect office.ann.choose(earlier.line(), id).status() == 200
    }

    ride = office.file_approved(office.trip(trip_terms), [cash_line("ground", "Uber", "25.00")])
    expect office.statuses(ride.report) == ["out_of_pocket"]
  })
}

// ## Lines that nobody has approved

test "a line on another trip can't get a held flight paid before it's approved" {
  (decision, status) = each(("approve", 201), ("reject", 409))
  with_office(office => {
    (trip, _) = (office.trip(trip_terms), upload_ticket(office))
    _ = office.file_approved(trip, [flight()])
    by_card = line_on("airfare", "2027-02-08", "Lufthansa", "412.37", "company_card")
    other = office.ann.file(office.trip(trip_terms), [by_card]).int_at("id")
    expect office.fay.settle(trip, "412.37").status() == 409
    expect office.settlement(trip).json_at("open_items.reports_to_approve") == "[{other}]"

    expect office.max.post("/reports/{other}/{decision}").status() == 200
    expect office.fay.settle(trip, "412.37").status() == status
  })
}

// Ann's ride is on March 10. The other line has its amount, and takes its charge if it can.
test "however a ride is held, only an approved line releases it" {
  (charge_day, charged_as) = each((2, "YELLOW CAB"), (10, "XQZ"), (16, "YELLOW CAB"))
  (merchant, paid_with) = (each("Yellow Cab", "Xqz"), each("company_card", "own_money"))
  with_office(office => {
    trip = office.trip(trip_terms)
    charge = office.add_charge(charged_as, "30", scenes.march(charge_day), "a")
    _ = office.file_approved(trip, [taxi(10, "30")])
    if charge_day == 16 {
      _ = office.file_approved(office.trip(trip_terms), [taxi(13, "30")])
    }

    expect office.fay.settle(trip, balance(office, trip)).status() == 409

    other = line("ground", charge_day, merchant, "30", paid_with)
    filed = office.ann.file(office.trip(trip_terms), [other])
    expect office.ann.choose(filed.int_at("lines.0.id"), charge).status() == 200
    expect office.fay.settle(trip, balance(office, trip)).status() == 409
  })
}

test "a ride that no charge puts in doubt doesn't wait for another trip's report" {
  with_office(office => {
    trip = office.trip(trip_terms)
    _ = office.add_charge("YELLOW CAB", "30", "2027-03-20", "a")
    _ = office.file_approved(trip, [taxi(10, "30")])
    _ = office.ann.file(office.trip(trip_terms), [taxi(10, "30"), taxi(20, "30", "company_card")])
    expect office.fay.settle(trip, "30").status() == 201
  })
}

// ## A report that's filed again

test "a flight that finance paired isn't reimbursed by withdrawing it and filing it again" {
  with_office(office => {
    (trip, ticket) = (office.trip(trip_terms), upload_ticket(office, date: "2027-03-20"))
    first = office.file_approved(trip, [flight()])
    expect office.fay.choose(first.line(), ticket).text_at("status") == "paired"
    expect office.ann.post("/reports/{first.report}/withdraw").status() == 200

    again = office.file_approved(trip, [flight()])
    expect office.statuses(again.report) == ["needs_choice"]
    expect office.candidates(again.line()) == ["ticket"] and balance(office, trip) == "0.00"
    expect office.ann.choose(again.line(), ticket).text_at("status") == "paired"
    expect office.fay.rule_out(again.line(), ticket).text_at("status") == "out_of_pocket"
  })
}

test "finance's choice holds a cash twin however its report ends, unless finance has undone it" {
  (decision, paid_with) = (each("withdraw", "reject"), each("own_money", "company_card"))
  (is_twin_first, is_undone) = (each(false, true), each(false, true))
  with_office(office => {
    trip = office.trip(trip_terms)
    charge = office.add_charge("XQZ PAYMENTS", "80.00", "2027-06-01", "odd")
    first = office.file_approved(trip, [taxi(1, "80.00", paid_with)])
    expect office.fay.choose(first.line(), charge).status() == 200
    if is_undone { _ = office.fay.client.delete("/lines/{first.line()}/choice") }

    // The second ride is too long after the first to be its twin.
    rides = [taxi(4, "80.00"), taxi(5, "80.00")]
    early = if is_twin_first { some(office.file_approved(trip, rides)) } else { none }
    person = if decision == "withdraw" { office.ann } else { office.max }
    expect person.post("/reports/{first.report}/{decision}").status() == 200

    twins = early else office.file_approved(trip, rides)
    status = if is_undone { "out_of_pocket" } else { "needs_choice" }
    expect office.statuses(twins.report) == [status, "out_of_pocket"]
  })
}

fn uber(day: Int = 1, paid_with: Str = "own_money") -> Text {
  line("ground", day, "Uber", "30.00", paid_with)
}

// Files the line, has finance rule the charge out for it, and then ends its report.
fn rule_out_and_void(office: Office, trip: Int, first: Text, charge: Int, decision: Str) {
  claimed = office.file_approved(trip, [first])
  expect office.fay.rule_out(claimed.line(), charge).status() == 200
  person = if decision == "withdraw" { office.ann } else { office.max }
  expect person.post("/reports/{claimed.report}/{decision}").status() == 200
}

test "a charge that finance ruled out isn't paired with the line when that's filed again" {
  (decision, paid_with) = (each("withdraw", "reject"), each("own_money", "company_card"))
  with_office(office => {
    trip = office.trip(trip_terms)
    ride = office.add_charge("UBER *TRIP", "30.00", "2027-03-02", "ride")
    rule_out_and_void(office, trip, uber(1, paid_with), ride, decision)

    again = office.file_approved(trip, [uber()])
    expect office.statuses(again.report) == ["needs_choice"]
    expect office.candidates(again.line()) == ["ride"] and office.unexplained() == ["ride"]
    expect office.fay.rule_out(again.line(), ride).text_at("status") == "out_of_pocket"
    expect office.fay.settle(trip, "30.00").status() == 201
  })
}

test "it's paired with a card line, or one of another day or merchant" {
  (again, status) = each(
    (uber(1, "company_card"), "paired"),
    (uber(2), "paired"),
    (cash_line("ground", "Uber Trip", "30.00"), "paired"),
    (cash_line("other", "UBER 12", "30.00"), "needs_choice"),
  )

  with_office(office => {
    trip = office.trip(trip_terms)
    ride = office.add_charge("UBER *TRIP", "30.00", "2027-03-02", "ride")
    rule_out_and_void(office, trip, uber(), ride, "reject")
    expect office.statuses(office.file_approved(office.trip(trip_terms), [again]).report)
      == [status]
  })
}

test "a hotel keeps finance's ruling when it's filed again with its bill mended" {
  with_office(office => {
    trip = office.trip(trip_terms)
    stay = office.add_charge("ADLON", "100", "2027-03-04", "stay")
    rule_out_and_void(
      office,
      trip,
      hotel_line("100", "own_money", [(1, "room", "100")]),
      stay,
      "reject",
    )
    again = office.file_approved(trip, [hotel_line("100", "own_money", [(3, "room", "100")])])
    expect office.statuses(again.report) == ["needs_choice"]
    expect office.ann.choose(again.line(), stay).text_at("status") == "paired"
  })
}

test "it makes no difference if the line is filed again before the first is withdrawn, or meanwhile" {
  is_at_once = each(false, true)
  with_office(office => {
    trip = office.trip(trip_terms)
    ride = office.add_charge("UBER *TRIP", "30.00", "2027-03-02", "ride")
    first = office.file_approved(trip, [uber()])
    expect office.fay.rule_out(first.line(), ride).status() == 200

    reports = tasks.map_index(if is_at_once { 2 } else { 1 }, i => match i {
      0 => office.file_approved(trip, [uber()]).report
      else => office.ann.post("/reports/{first.report}/withdraw").int_at("id")
    })

    if not is_at_once { _ = office.ann.post("/reports/{first.report}/withdraw") }
    expect office.statuses(reports[0]) == ["needs_choice"] and office.unexplained() == ["ride"]
  })
}

// ## Lines from before these rules

// A settled trip has a flight that was reimbursed, a ride that was paired with a drugstore, and a
// line with a list. A fourth line was withdrawn.
fn add_old_trip() {
  save([
    old_trip(last: 14, ground: 900, airfare: 900),
    old_report(1, trip: 1),
    old_report(2, trip: 1),
    old_charge(11, "2027-02-08", klm_ticket, 412.37),
    old_charge(12, "2027-03-03", "ROSSMANN 0042 BERLIN", 20),
    old_charge(13, "2027-03-01", "XQZ", 5),
    """
      insert into line (id, employee_id, trip_id, report_id, category, day, first_day, last_day,
        merchant, amount, paid_with, bill, status, charge_id)
      select id, {ann_id}, 1, report, category, day, day, day, merchant, amount, 'own_money', '[]',
        status, charge
      from (values (date '2027-03-01')) as first (day), (values
        (1, 1, 'airfare', 'KLM', 412.37, 'out_of_pocket', null),
        (2, 1, 'ground', 'Berlin Taxi', 20, 'paired', 12),
        (3, 1, 'ground', 'Sixt', 5, 'paired', null),
        (4, 2, 'ground', 'Sixt', 5, 'out_of_pocket', null)
      ) as filed (id, report, category, merchant, amount, status, charge)
      """,
    """
      insert into listed_charge (employee_id, trip_id, line_id, charge_id, amount, listed_by)
      values ({ann_id}, 1, 3, 13, 5, 1)
      """,
  ])

  save([
    "update report set status = case id when 1 then 'approved' else 'withdrawn' end, decided_by = 1",
    "update line set status = null where id = 4",
  ])

  settle_old_trip(1, paid: 412.37)
}

test "the upgrade leaves stored lines alone, until one of their amount changes" {
  after_upgrade(
    before_fast_pairing,
    () => add_old_trip(),
    office => {
      expect office.ann.get("/trips/1").text_at("status") == "settled"
      expect office.statuses(1) == ["out_of_pocket", "paired", "paired"]

      office.add_charges(
        ["412.37", "20"].map(amount => office.charge_on(amount, "2027-06-01", "KIOSK", amount))
      )
      expect office.ann.get("/trips/1").text_at("status") == "reopened"
      expect office.statuses(1) == ["needs_choice", "needs_choice", "paired"]
    },
  )
}
