import keys
import tasks
import server/scenarios
import ./scenes { database_refuses, hotel_line, refusal, taxi, with_office }

with scenarios
with Keys, keys.KeyChecks = scenes.test_keys()

test "a line and its charge are paired, whichever comes first" {
  with_office(office => {
    _ = office.upload([office.charge("early", 1, "YELLOW CAB 17", "30.00")])
    expect office.unexplained() == ["early"]

    claimed = [taxi(1, "30"), taxi(4, "35", "company_card"), taxi(4, "8")]
    report = office.ann.file(office.trip(), claimed).int_at("id")
    expect office.statuses(report) == ["paired", "awaiting_charge", "out_of_pocket"]

    _ = office.upload([
      office.charge("late", 5, "YELLOW CAB", "35"),
      office.charge("shop", 5, "SHOP", "9"),
    ])
    expect office.statuses(report) == ["paired", "paired", "out_of_pocket"]
    expect office.unexplained() == ["shop"]
  })
}

test "a line and its charge are paired even if they come at once" {
  with_office(office => {
    trip = office.trip()
    _ = tasks.map_index(2, i => match i {
      0 => office.ann.file(trip, [taxi(1, "30")]).status()
      else => office.upload([office.charge("a", 1, "YELLOW CAB", "30")]).status()
    })

    expect office.statuses(office.ann.get("/reports").int_at("items.0.id")) == ["paired"]
  })
}

test "a late twin undoes an automatic pair" {
  with_office(office => {
    report = office.ann.file(office.trip(), [taxi(2, "30", "company_card")]).int_at("id")
    _ = office.upload([office.charge("a", 1, "YELLOW CAB", "30")])
    _ = office.upload([office.charge("b", 3, "YELLOW CAB", "30")])
    expect office.statuses(report) == ["needs_choice"] and office.unexplained() == ["a", "b"]
  })
}

test "a hotel's charge at check-in pairs with its bill" {
  with_office(office => {
    stay = hotel_line("100", "company_card", [(1, "room", "100")])
    report = office.ann.file(office.trip(), [stay]).int_at("id")
    _ = office.upload(["a,{office.ann.id},2027-02-27,ADLON BERLIN,100\n"])
    expect office.statuses(report) == ["paired"]
  })
}

test "a colleague's charge is never paired" {
  with_office(office => {
    report = office.ann.file(office.trip(), [taxi(1, "30")]).int_at("id")
    _ = office.upload(["a,{office.max.id},2027-03-01,YELLOW CAB,30\n"])
    expect office.statuses(report) == ["out_of_pocket"]
    expect office.ann.get("/charges/unexplained").int_at("items.size") == 0
    expect database_refuses(
      "update line set status = 'paired', charge_id = (select id from charge)"
    )
  })
}

test "a rejected report's charge goes to another line, or is unexplained again" {
  with_office(office => {
    _ = office.upload([office.charge("a", 1, "YELLOW CAB", "30")])
    first = office.ann.file(office.trip(), [taxi(1, "30", "company_card")]).int_at("id")
    second = office.ann.file(office.trip(), [taxi(2, "30")]).int_at("id")
    expect office.statuses(second) == ["needs_choice"]
    expect database_refuses(
      "update line set status = 'paired', charge_id = (select id from charge)"
    )
    expect database_refuses("update line set status = 'out_of_pocket', charge_id = null")

    _ = office.max.post("/reports/{first}/reject")
    expect office.statuses(second) == ["paired"] and office.unexplained().is_empty()
    _ = office.ann.post("/reports/{second}/withdraw")
    expect office.unexplained() == ["a"]
  })
}

test "finance can explain someone else's charge, and it still pairs" {
  with_office(office => {
    _ = office.upload([
      office.charge("a", 1, "YELLOW CAB", "30"),
      "b,{office.fay.id},2027-03-01,SHOP,5\n",
    ])
    listed = office.fay.get("/charges")
    (anns, fays) = (listed.int_at("items.0.id"), listed.int_at("items.1.id"))
    note = `{"note":"A customer's ride"}`
    expect office.ann.post("/charges/{anns}/explain", note).status() == 403
    expect refusal(office.fay.post("/charges/{fays}/explain", note)) == "403 own_expenses"
    expect office.fay.post("/charges/{anns}/explain", `{"note":" "}`).status() == 400
    expect office.fay.post("/charges/{anns}/explain", note).status() == 200
    expect office.unexplained() == ["b"]
    expect office.ann.file(office.trip(), [taxi(1, "30")]).text_at("lines.0.status") == "paired"
  })
}
