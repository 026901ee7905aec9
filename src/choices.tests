import keys
import tasks
import server/scenarios
import ./scenes { Office, refusal, taxi, with_office }

with scenarios
with Keys, keys.KeyChecks = scenes.test_keys()

// Two rides and two charges, all alike.
data Twins { report: Int, first: Int, second: Int, a: Int, b: Int }

fn twins(office: Office) -> Twins {
  _ = office.upload(["a", "b"].map(reference => office.charge(reference, 1, "YELLOW CAB", "30")))
  filed = office.ann.file(office.trip(), List.filled(2, taxi(1, "30", "company_card")))
  Twins {
    report: filed.int_at("id"),
    first: filed.int_at("lines.0.id"),
    second: filed.int_at("lines.1.id"),
    a: office.charge_id("a"),
    b: office.charge_id("b"),
  }
}

test "a person settles a tie, and the rest follows" {
  with_office(office => {
    Twins { report, first, second, a, b } = twins(office)
    expect office.statuses(report) == ["needs_choice", "needs_choice"]
    expect office.ann.get("/lines/{first}/candidates").int_at("items.size") == 2
    expect refusal(office.max.choose(first, b)) == "403 not_yours"
    expect office.ann.choose(first, b).int_at("chosen_by") == office.ann.id
    expect office.ann.get("/reports/{report}").int_at("lines.1.charge_id") == a
    expect refusal(office.ann.choose(second, b)) == "409 charge_taken"

    // A choice can take a charge that was only paired automatically.
    expect office.ann.choose(first, a).int_at("charge_id") == a
    expect office.ann.get("/reports/{report}").int_at("lines.1.charge_id") == b

    expect office.ann.client.delete("/lines/{first}/choice").status() == 200
    expect office.statuses(report) == ["needs_choice", "needs_choice"]
  })
}

test "when two people choose one charge at once, only one line gets it" {
  with_office(office => {
    Twins { first, second, a, .. } = twins(office)
    (people, ids) = ([office.ann, office.fay], [first, second])
    expect tasks.map_index(2, i => people[i].choose(ids[i], a).status()).sorted() == [200, 409]
  })
}

test "a choice outlasts later charges, but not its report" {
  with_office(office => {
    Twins { report, first, a, .. } = twins(office)
    _ = office.ann.choose(first, a)
    _ = office.upload([office.charge("c", 1, "YELLOW CAB", "30")])
    expect office.statuses(report) == ["paired", "needs_choice"]

    _ = office.max.post("/reports/{report}/reject")
    expect office.unexplained() == ["a", "b", "c"]
    expect refusal(office.ann.choose(first, a)) == "409 void_line"
  })
}

test "only finance pairs a charge that's far from the line, and the traveler can't undo that" {
  with_office(office => {
    _ = office.upload([
      office.charge("far", 20, "CAB", "30"),
      office.charge("more", 1, "CAB", "31"),
    ])
    line = office.ann.file(office.trip(), [taxi(1, "30")]).int_at("lines.0.id")
    far = office.charge_id("far")
    expect office.ann.get("/lines/{line}/candidates").int_at("items.size") == 0
    expect refusal(office.ann.choose(line, far)) == "409 does_not_fit"
    expect refusal(office.fay.choose(line, office.charge_id("more"))) == "409 does_not_fit"
    expect office.fay.choose(line, far).text_at("status") == "paired"
    expect refusal(office.ann.client.delete("/lines/{line}/choice")) == "403 chosen_by_finance"
    expect office.fay.rule_out(line, far).text_at("status") == "out_of_pocket"
  })
}

test "a cash line that looks like a card payment waits until finance rules the charge out" {
  with_office(office => {
    _ = office.upload([office.charge("a", 1, "YELLOW CAB", "30")])
    filed = office.ann.file(office.trip(), [taxi(1, "30", "company_card"), taxi(1, "30")])
    (report, cash, a) = (filed.int_at("id"), filed.int_at("lines.1.id"), office.charge_id("a"))
    _ = office.ann.choose(filed.int_at("lines.0.id"), a)
    expect office.statuses(report) == ["paired", "needs_choice"]
    expect office.ann.rule_out(cash, a).status() == 403
    expect office.fay.rule_out(cash, a).text_at("status") == "out_of_pocket"

    // The ruling is about that charge alone.
    _ = office.upload([office.charge("b", 2, "YELLOW CAB", "30")])
    expect office.statuses(report) == ["paired", "paired"]
  })
}

test "someone in finance can't clear their own line" {
  with_office(office => {
    trip = office.trip_of(office.fay)
    _ = office.upload(["a,{office.fay.id},2027-03-01,YELLOW CAB,30\n"])
    line = office.fay.file(trip, [taxi(1, "30")]).int_at("lines.0.id")
    expect refusal(office.fay.rule_out(line, office.charge_id("a"))) == "403 own_expenses"
  })
}
