import keys
import tasks
import server/scenarios
import ./scenes { Office, add_person, line, refusal, taxi, terms_json, with_office }

with scenarios
with Keys, keys.KeyChecks = scenes.test_keys()

// Two rides and two charges, all alike.
data Tie { report: Int, first: Int, second: Int, a: Int, b: Int }

fn add_tie(office: Office) -> Tie {
  _ = office.upload(["a", "b"].map(reference => office.charge(reference, 1, "YELLOW CAB", "30")))
  filed = office.ann.file(office.trip(), List.filled(2, taxi(1, "30", "company_card")))
  Tie {
    report: filed.int_at("id"),
    first: filed.int_at("lines.0.id"),
    second: filed.int_at("lines.1.id"),
    a: office.charge_id("a"),
    b: office.charge_id("b"),
  }
}

test "a person settles a tie, and the rest follows" {
  with_office(office => {
    Tie { report, first, second, a, b } = add_tie(office)
    expect office.statuses(report) == ["needs_choice", "needs_choice"]
    expect office.ann.get("/lines/{first}/candidates").int_at("items.size") == 2
    expect refusal(office.max.choose(first, b)) == "403 not_yours"
    expect office.ann.choose(first, b).int_at("chosen_by") == office.ann.id
    expect office.ann.get("/reports/{report}").int_at("lines.1.charge_id") == a
    expect refusal(office.ann.choose(second, b)) == "409 charge_taken"

    // A choice can take a charge that was only paired automatically.
    expect office.ann.choose(first, a).int_at("charge_id") == a
    expect office.ann.get("/reports/{report}").int_at("lines.1.charge_id") == b

    expect office.ann.client.delete("/lines/{first}/choice").status() == 200
    expect office.statuses(report) == ["needs_choice", "needs_choice"]
  })
}

test "when two people choose one charge at once, only one line gets it" {
  with_office(office => {
    Tie { first, second, a, .. } = add_tie(office)
    (people, ids) = ([office.ann, office.fay], [first, second])
    expect tasks.map_index(2, i => people[i].choose(ids[i], a).status()).sorted() == [200, 409]
  })
}

test "a choice outlasts later charges, but not its report" {
  with_office(office => {
    Tie { report, first, a, .. } = add_tie(office)
    _ = office.ann.choose(first, a)
    _ = office.upload([office.charge("c", 1, "YELLOW CAB", "30")])
    expect office.statuses(report) == ["paired", "needs_choice"]

    _ = office.max.post("/reports/{report}/reject")
    expect office.unexplained() == ["a", "b", "c"]
    expect refusal(office.ann.choose(first, a)) == "409 void_line"
  })
}

test "only finance pairs a charge that's far from the line, and the traveler can't undo that" {
  with_office(office => {
    _ = office.upload([
      office.charge("far", 20, "CAB", "30"),
      office.charge("more", 1, "CAB", "31"),
    ])
    id = office.ann.file(office.trip(), [taxi(1, "30")]).int_at("lines.0.id")
    far = office.charge_id("far")
    expect office.ann.get("/lines/{id}/candidates").int_at("items.size") == 0
    expect refusal(office.ann.choose(id, far)) == "409 does_not_fit"
    expect refusal(office.fay.choose(id, office.charge_id("more"))) == "409 does_not_fit"
    expect office.fay.choose(id, far).text_at("status") == "paired"
    expect refusal(office.ann.client.delete("/lines/{id}/choice")) == "403 chosen_by_finance"
    expect office.fay.rule_out(id, far).text_at("status") == "out_of_pocket"
  })
}

test "a cash line that looks like a card payment waits until finance rules the charge out" {
  with_office(office => {
    _ = office.upload([office.charge("a", 1, "YELLOW CAB", "30")])
    filed = office.ann.file(office.trip(), [taxi(1, "30", "company_card"), taxi(1, "30")])
    (report, cash, a) = (filed.int_at("id"), filed.int_at("lines.1.id"), office.charge_id("a"))
    _ = office.ann.choose(filed.int_at("lines.0.id"), a)
    expect office.statuses(report) == ["paired", "needs_choice"]
    expect office.ann.rule_out(cash, a).status() == 403
    expect office.fay.rule_out(cash, a).text_at("status") == "out_of_pocket"

    // The ruling is about that charge alone.
    _ = office.upload([office.charge("b", 2, "YELLOW CAB", "30")])
    expect office.statuses(report) == ["paired", "paired"]
  })
}

test "someone in finance can't clear their own line" {
  with_office(office => {
    trip = office.trip_of(office.fay)
    _ = office.upload(["a,{office.fay.id},2027-03-01,YELLOW CAB,30\n"])
    id = office.fay.file(trip, [taxi(1, "30")]).int_at("lines.0.id")
    expect refusal(office.fay.rule_out(id, office.charge_id("a"))) == "403 own_expenses"
  })
}

// ## Decisions that reopen a trip, or release a line

const trip_terms: Text =
  terms_json(last: 14, ground: 900, airfare: 900, lodging: 900, allowance: 50)

fn by_card(merchant: Str, amount: Str) -> Text {
  line("ground", 1, merchant, amount, "company_card")
}

test "a traveler in finance needs a colleague to confirm her choice under another name" {
  with_office(office => {
    (fay, flo) = (office.fay, add_person("flo", "finance"))
    trip = office.trip_of(fay, trip_terms)
    filed = fay.file(trip, [by_card("Sixt", "20.00"), taxi(1, "20.00")])
    (report, rental) = (filed.int_at("id"), filed.int_at("lines.0.id"))
    expect flo.post("/reports/{report}/approve").status() == 200
    office.add_charges(["odd,{fay.id},2027-03-01,XQZ PAYMENTS,20.00\n"])

    expect fay.choose(rental, office.charge_id("odd")).status() == 200
    expect office.statuses(report) == ["paired", "needs_choice"]
    expect flo.choose(rental, office.charge_id("odd")).status() == 200
    expect office.statuses(report) == ["paired", "out_of_pocket"]
    expect fay.get("/trips/{trip}/settlement").text_at("balance") == "20.00"
  })
}

test "undoing a choice reopens the trip even if the pair stays, and undoing none doesn't" {
  with_office(office => {
    charge = office.add_charge("UBER", "30.00")
    ride = office.file_approved(office.trip(trip_terms), [by_card("Uber", "30.00")])
    expect office.ann.choose(ride.line(), charge).int_at("chosen_by") == office.ann.id
    expect office.fay.settle(ride.trip, "0.00").status() == 201

    undone = office.ann.client.delete("/lines/{ride.line()}/choice")
    expect undone.status() == 200 and undone.text_at("status") == "paired"
    expect undone.int_at("charge_id") == charge and not undone.contains("chosen_by")
    expect office.standing(ride.trip) == "reopened 0.00"
    expect office.fay.settle(ride.trip, "0.00").status() == 201

    expect office.ann.client.delete("/lines/{ride.line()}/choice").status() == 200
    expect office.standing(ride.trip) == "settled 0.00"
  })
}

test "a settled card line whose charge is ruled out awaits another, until finance lists one" {
  with_office(office => {
    charge = office.add_charge("UBER", "30.00", reference: "ride")
    ride = office.file_approved(office.trip(trip_terms), [by_card("Uber", "30.00")])
    expect office.statuses(ride.report) == ["paired"]
    expect office.fay.settle(ride.trip, "0.00").status() == 201

    expect office.fay.rule_out(ride.line(), charge).text_at("status") == "awaiting_charge"
    expect office.standing(ride.trip) == "reopened 0.00" and office.unexplained() == ["ride"]
    expect refusal(office.fay.settle(ride.trip, "0.00")) == "409 open_items"

    expect office.fay.list(ride.line(), [charge]).status() == 200
    expect office.statuses(ride.report) == ["paired"] and office.unexplained().is_empty()
    expect office.fay.settle(ride.trip, "0.00").status() == 201
  })
}
