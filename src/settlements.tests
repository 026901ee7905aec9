import keys
import tasks
import server/scenarios
import ./scenes {
  Office, hotel_line, line, meal_day, must_break, refusal, taxi, terms_json, with_office,
}

with scenarios
with Keys, keys.KeyChecks = scenes.test_keys()

test "a whole trip, from its advance to its settlement" {
  with_office(office => {
    trip = office.trip()
    _ = office.fay.advance(trip, "200")
    bill = [(1, "room", "200"), (2, "room", "100"), (4, "room_tax", "30"), (2, "minibar", "12")]
    flight = line("airfare", 1, "Lufthansa", "420", "own_money")
    _ = office.file_approved(trip, [flight, hotel_line("342", "company_card", bill)])
    _ = office.file_approved(trip, [taxi(1, "70"), taxi(4, "45")])
    office.approve(office.ann.file_meals(trip, [meal_day(1), meal_day(2, ["breakfast", "lunch"])]))
    _ = office.max.post("/reports/{office.ann.file(trip, [taxi(2, "99")]).int_at("id")}/reject")
    _ = office.upload([
      office.charge("flight", 2, "LUFTHANSA 220123", "420"),
      office.charge("hotel", 4, "ADLON BERLIN", "342"),
      office.charge("shop", 3, "DUTY FREE", "55"),
    ])

    settlement = office.settlement(trip)
    expect settlement.text_at("lines.0.payer") == "card"      // whatever Ann said
    expect settlement.text_at("lines.1.personal") == "67.00"  // 50 of the room, 5 of tax, and 12
    expect settlement.text_at("reimbursed") == "100.00"       // the limit for ground transport
    expect settlement.text_at("meal_allowance") == "90.00"
    expect settlement.text_at("owed_by") == "employee"
      and office.standing(trip) == "approved -77.00"
    expect office.unexplained() == ["shop"]

    expect office.max.settle(trip, "-77").status() == 403
    expect refusal(office.fay.settle(trip, "77")) == "409 balance_changed"
    expect office.fay.settle(trip, "-77").text_at("amount") == "-77.00"
    expect office.standing(trip) == "settled 0.00"
  })
}

test "a trip isn't settled while anything is open" {
  with_office(office => {
    trip = office.trip()
    filed = office.ann.file(trip, [taxi(1, "30", "company_card")])
    id = filed.int_at("lines.0.id")
    _ = office.upload([office.charge("a", 1, "YELLOW CAB", "30")])
    expect office.settlement(trip).int_at("open_items.reports_to_approve.0") == filed.int_at("id")
    expect refusal(office.fay.settle(trip, "0")) == "409 open_items"

    office.approve(filed)
    _ = office.fay.rule_out(id, office.charge_id("a"))
    expect office.settlement(trip).int_at("open_items.lines_awaiting_charge.0") == id
    expect refusal(office.fay.settle(trip, "0")) == "409 open_items"

    _ = office.upload(["b", "c"].map(reference => office.charge(reference, 1, "YELLOW CAB", "30")))
    expect office.settlement(trip).int_at("open_items.lines_needing_choice.0") == id
    expect refusal(office.fay.settle(trip, "0")) == "409 open_items"

    _ = office.ann.choose(id, office.charge_id("c"))
    expect office.fay.settle(trip, "0").status() == 201
  })
}

// Returns a trip on which Ann has been paid back 30 for a taxi.
fn settled_trip(office: Office) -> Int {
  trip = office.trip()
  _ = office.file_approved(trip, [taxi(1, "30")])
  expect office.fay.settle(trip, "30").status() == 201
  trip
}

test "a late charge for a reimbursed line reopens the trip, and the money is owed back" {
  with_office(office => {
    trip = settled_trip(office)
    _ = office.upload([office.charge("other", 20, "YELLOW CAB", "30")])
    expect office.standing(trip) == "settled 0.00"

    _ = office.upload([office.charge("late", 1, "YELLOW CAB", "30")])
    expect office.standing(trip) == "reopened -30.00"
    expect office.fay.get("/trips?status=reopened").int_at("items.0.id") == trip
    expect office.fay.settle(trip, "-30").status() == 201
    expect office.standing(trip) == "settled 0.00"
  })
}

test "a late report, an advance, new terms or a choice reopens a trip too" {
  with_office(office => {
    trips = List.filled_by(4, _ => settled_trip(office))
    _ = office.file_approved(trips[0], [taxi(2, "5")])
    _ = office.fay.advance(trips[1], "7")
    _ = office.max.post("/trips/{trips[2]}/approve", `{}`)
    expect office.standing(trips[2]) == "settled 0.00"
    _ = office.max.post("/trips/{trips[2]}/approve", "\{\"terms\":{terms_json(ground: 20)}}")
    _ = office.upload([office.charge("far", 20, "CAB", "30")])
    expect trips.map(trip => office.standing(trip))
      == ["reopened 5.00", "reopened -7.00", "reopened -10.00", "settled 0.00"]

    // The four rides look alike, so pairing one holds the others.
    _ = office.fay.choose(
      office.settlement(trips[3]).int_at("lines.0.line_id"),
      office.charge_id("far"),
    )

    expect trips.map(trip => office.standing(trip))
      == ["reopened -25.00", "reopened -37.00", "reopened -30.00", "reopened -30.00"]
  })
}

test "a meal day that's been paid can't be freed for another trip" {
  with_office(office => {
    trip = office.trip()
    filed = office.ann.file_meals(trip, [meal_day(1)])
    office.approve(filed)
    _ = office.fay.settle(trip, "60")
    expect refusal(office.ann.post("/reports/{filed.int_at("id")}/withdraw"))
      == "409 already_decided"
    expect refusal(office.fay.post("/reports/{filed.int_at("id")}/reject")) == "409 already_decided"
    must_break("settled_report_is_final", "update report set status = 'rejected'")
    expect refusal(office.ann.file_meals(office.trip(), [meal_day(1)])) == "409 day_claimed"
  })
}

test "a trip that's settled twice at once is paid once" {
  with_office(office => {
    trip = office.trip()
    _ = office.file_approved(trip, [taxi(1, "30")])
    expect tasks.map_index(2, _ => office.fay.settle(trip, "30").status()).sorted() == [201, 409]
    expect office.settlement(trip).text_at("already_paid") == "30.00"
  })
}

test "a charge that arrives as its trip is settled isn't missed" {
  with_office(office => {
    trip = office.trip()
    _ = office.file_approved(trip, [taxi(1, "30")])
    statuses = tasks.map_index(2, i => match i {
      0 => office.fay.settle(trip, "30").status()
      else => office.upload([office.charge("a", 1, "YELLOW CAB", "30")]).status()
    })

    expect office.standing(trip)
      == if statuses[0] == 201 { "reopened -30.00" } else { "approved 0.00" }
  })
}

test "nothing that happens as a trip is settled leaves it settled with a balance" {
  set_time_limit(120s)
  (rival, changed) = each((0, "35.00"), (1, "23.00"), (2, "20.00"), (3, "0.00"), (4, "0.00"))
  with_office(office => {
    trip = office.trip()
    filed = office.ann.file(trip, [taxi(1, "30")])
    office.approve(filed)
    _ = office.upload([office.charge("far", 20, "YELLOW CAB", "30")])
    far = office.charge_id("far")

    statuses = simulate(only: [], () => tasks.map_index(3, i => {
      if i > 0 { return office.fay.settle(trip, "30").status() }
      reply = match rival {
        0 => office.ann.file(trip, [taxi(2, "5")])
        1 => office.fay.advance(trip, "7")
        2 => office.max.post("/trips/{trip}/approve", "\{\"terms\":{terms_json(ground: 20)}}")
        3 => office.fay.choose(filed.int_at("lines.0.id"), far)
        else => office.ann.post("/reports/{filed.int_at("id")}/withdraw")
      }

      reply.status()
    }))

    is_paid = statuses[1..].has(201)
    expect statuses[1..].sorted() == if is_paid { [201, 409] } else { [409, 409] }
    expect statuses[0] == if rival < 2 { 201 } else if rival == 4 and is_paid { 409 } else { 200 }

    after_paying = [
      "reopened 5.00", "reopened -7.00", "reopened -10.00", "reopened -30.00", "settled 0.00",
    ]
    expect office.standing(trip) == if is_paid { after_paying[rival] } else { "approved {changed}" }
  })
}

test "nobody settles their own trip" {
  with_office(office => {
    trip = office.trip_of(office.fay)
    expect refusal(office.fay.settle(trip, "0")) == "403 own_expenses"
  })
}
