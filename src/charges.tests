import keys
import tasks
import server/scenarios
import ./scenes { csv_header, refusal, with_office }

with scenarios
with Keys, keys.KeyChecks = scenes.test_keys()

test "files that overlap add each charge once" {
  with_office(office => {
    cab = office.charge("a", 1, "YELLOW CAB", "30.00")
    refund = office.charge("b", 2, `"AIR, INC"`, "-120.50")
    expect office.upload([cab]).body == `{"added":1,"already_known":0}`
    expect office.upload([cab, refund, refund]).body == `{"added":1,"already_known":2}`

    listed = office.fay.get("/charges")
    expect listed.int_at("items.size") == 2 and listed.text_at("items.1.merchant") == "AIR, INC"
  })
}

test "a file that's uploaded twice at once is saved once" {
  with_office(office => {
    rows = [office.charge("a", 1, "YELLOW CAB", "30.00")]
    expect tasks.map_index(2, _ => office.upload(rows).int_at("added")).sorted() == [0, 1]
  })
}

test "one bad row refuses the whole file" {
  with_office(office => {
    good = office.charge("a", 1, "YELLOW CAB", "30.00")
    expect refusal(office.upload([good, office.charge("a", 1, "YELLOW CAB", "31.00")]))
      == "409 reference_taken"
    expect refusal(office.upload([good, "b,99,2027-03-01,SHOP,1.00\n"])) == "400 unknown_employee"
    expect office.upload([good, office.charge("b", 32, "SHOP", "1.00")]).status() == 400
    expect office.upload([good, office.charge("b", 1, "SHOP", "1.005")]).status() == 400
    expect office.upload([good, office.charge("b", 1, `"SHOP`, "1.00")]).status() == 400
    expect office.fay.client.call_with_bytes("POST", "/charges", [0xff]).status() == 400
    expect office.fay.get("/charges").int_at("items.size") == 0
  })
}

test "only finance uploads, and a charge is seen by finance and its cardholder" {
  with_office(office => {
    row = office.charge("a", 1, "YELLOW CAB", "30.00")
    expect office.ann.client.post("/charges", csv_header + row, :text).status() == 403
    _ = office.upload([row])
    counts =
      [office.ann, office.max, office.fay].map(who => who.get("/charges").int_at("items.size"))
    expect counts == [1, 0, 1]
    expect office.fay.get("/charges?employee_id={office.max.id}").int_at("items.size") == 0
  })
}

test "a file is read as a spreadsheet exports it" {
  with_office(office => {
    header = "\u{feff}day,card,merchant,amount,reference,employee_id\r\n"
    row = "2027-03-01,4242,\"JOE'S \"\"CAB\"\", INC\",30.5,T-1,{office.ann.id}\r\n"
    expect office.fay.client.post("/charges", "{header}{row}\r\n", :text).int_at("added") == 1

    listed = office.fay.get("/charges")
    expect listed.text_at("items.0.merchant") == `JOE'S "CAB", INC`
    expect listed.text_at("items.0.amount") == "30.50"
  })
}
