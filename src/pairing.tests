import keys
import tasks
import server/scenarios
import ./scenes { Office, hotel_line, line, must_break, refusal, taxi, with_office }

with scenarios
with Keys, keys.KeyChecks = scenes.test_keys()

test "a line and its charge are paired, whichever comes first" {
  with_office(office => {
    _ = office.upload([office.charge("early", 1, "YELLOW CAB 17", "30.00")])
    expect office.unexplained() == ["early"]

    claimed = [taxi(1, "30"), taxi(4, "35", "company_card"), taxi(4, "8")]
    report = office.ann.file(office.trip(), claimed).int_at("id")
    expect office.statuses(report) == ["paired", "awaiting_charge", "out_of_pocket"]

    _ = office.upload([
      office.charge("late", 5, "YELLOW CAB", "35"),
      office.charge("shop", 5, "SHOP", "9"),
    ])
    expect office.statuses(report) == ["paired", "paired", "out_of_pocket"]
    expect office.unexplained() == ["shop"]
  })
}

test "a line and its charge are paired even if they come at once" {
  with_office(office => {
    trip = office.trip()
    _ = tasks.map_index(2, i => match i {
      0 => office.ann.file(trip, [taxi(1, "30")]).status()
      else => office.upload([office.charge("a", 1, "YELLOW CAB", "30")]).status()
    })

    expect office.statuses(office.ann.get("/reports").int_at("items.0.id")) == ["paired"]
  })
}

test "a late charge that fits as well undoes an automatic pair" {
  with_office(office => {
    report = office.ann.file(office.trip(), [taxi(2, "30", "company_card")]).int_at("id")
    _ = office.upload([office.charge("a", 1, "YELLOW CAB", "30")])
    _ = office.upload([office.charge("b", 3, "YELLOW CAB", "30")])
    expect office.statuses(report) == ["needs_choice"] and office.unexplained() == ["a", "b"]
  })
}

test "a hotel's charge at check-in pairs with its bill" {
  with_office(office => {
    stay = hotel_line("100", "company_card", [(1, "room", "100")])
    report = office.ann.file(office.trip(), [stay]).int_at("id")
    _ = office.upload(["a,{office.ann.id},2027-02-27,ADLON BERLIN,100\n"])
    expect office.statuses(report) == ["paired"]
  })
}

// Returns the status of a cash line of March 1, whose amount was charged on this date.
fn status_with(office: Office, merchant: Str, charged_as: Str, date: Str) -> Text {
  _ = office.upload([office.charge_on("a", date, charged_as, "20.00")])
  filed = office.ann.file(office.trip(), [line("ground", 1, merchant, "20.00", "own_money")])
  filed.text_at("lines.0.status")
}

test "names that don't begin alike are left to a person" {
  (merchant, charged_as) = each(
    ("टैक्सी", "मेट्रो"),
    ("दिल्ली मेट्रो", "दुबई ड्यूटी फ्री"),
    ("バスタ新宿", "パチンコ マルハン"),
    ("ドトール", "ドン・キホーテ"),
    ("Berlin Taxi", "ROSSMANN 0042 BERLIN"),
    ("Hotel Berlin", "DUTY FREE BERLIN"),
    ("S-Bahn Berlin", "S.OLIVER"),
    ("La Poste", "LA PERLA"),
    ("Marriott Downtown", "COURTYARD BY MARRIOTT"),
    ("Hotel 41", "HOTEL 77"),
  )

  with_office(office => {
    expect status_with(office, merchant, charged_as, "2027-03-03") == "needs_choice"
    expect office.unexplained() == ["a"]
  })
}

test "names that begin alike are paired" {
  (merchant, charged_as) = each(
    ("Uber", "UBER *TRIP HELP.UBER.COM"),
    ("BVG", "BVG TICKET APP"),
    ("Hotel Adlon", "ADLON BERLIN 0042"),
    ("Lufthansa", "LUFTHAN 2201234"),
    ("दिल्ली मेट्रो", "दिल्ली मेट्रो 12"),
    ("ドトール", "ドトール 新宿店"),
  )

  with_office(office => {
    expect status_with(office, merchant, charged_as, "2027-03-03") == "paired"
  })
}

// README.md gives this as a limit.
test "so are unrelated names that begin alike, or only differ in their vowel signs" {
  (merchant, charged_as) = each(("Berlin Taxi", "BERLIN DUTY FREE"), ("バス", "パス"))
  with_office(office => {
    expect status_with(office, merchant, charged_as, "2027-03-03") == "paired"
  })
}

test "an earlier charge holds a line through a whole word, but not through a part of one" {
  (merchant, charged_as, status) = each(
    ("Marriott Downtown", "COURTYARD BY MARRIOTT", "needs_choice"),
    ("टैक्सी", "मेट्रो", "out_of_pocket"),
  )

  with_office(office => {
    expect status_with(office, merchant, charged_as, "2027-02-08") == status
  })
}

test "a colleague's charge is never paired" {
  with_office(office => {
    report = office.ann.file(office.trip(), [taxi(1, "30")]).int_at("id")
    _ = office.upload(["a,{office.max.id},2027-03-01,YELLOW CAB,30\n"])
    expect office.statuses(report) == ["out_of_pocket"]
    expect office.ann.get("/charges/unexplained").int_at("items.size") == 0
    must_break(
      "pair_has_one_holder_and_amount",
      "update line set status = 'paired', charge_id = (select id from charge)",
    )
  })
}

test "a rejected report's charge goes to another line, or is unexplained again" {
  with_office(office => {
    _ = office.upload([office.charge("a", 1, "YELLOW CAB", "30")])
    first = office.ann.file(office.trip(), [taxi(1, "30", "company_card")]).int_at("id")
    second = office.ann.file(office.trip(), [taxi(2, "30")]).int_at("id")
    expect office.statuses(second) == ["needs_choice"]
    must_break(
      "one_line_for_a_charge",
      "update line set status = 'paired', charge_id = (select id from charge)",
    )
    must_break("line_check1", "update line set status = 'out_of_pocket', charge_id = null")

    _ = office.max.post("/reports/{first}/reject")
    expect office.statuses(second) == ["paired"] and office.unexplained().is_empty()
    _ = office.ann.post("/reports/{second}/withdraw")
    expect office.unexplained() == ["a"]
  })
}

test "finance can explain someone else's charge, and it still pairs" {
  with_office(office => {
    _ = office.upload([
      office.charge("a", 1, "YELLOW CAB", "30"),
      "b,{office.fay.id},2027-03-01,SHOP,5\n",
    ])
    listed = office.fay.get("/charges")
    (anns, fays) = (listed.int_at("items.0.id"), listed.int_at("items.1.id"))
    note = `{"note":"A customer's ride"}`
    expect office.ann.post("/charges/{anns}/explain", note).status() == 403
    expect refusal(office.fay.post("/charges/{fays}/explain", note)) == "403 own_expenses"
    expect office.fay.post("/charges/{anns}/explain", `{"note":" "}`).status() == 400
    expect office.fay.post("/charges/{anns}/explain", note).status() == 200
    expect office.unexplained() == ["b"]
    expect office.ann.file(office.trip(), [taxi(1, "30")]).text_at("lines.0.status") == "paired"
  })
}
