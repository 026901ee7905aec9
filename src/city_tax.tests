// A hotel often takes its city tax in cash, so that it's on a bill with no room. Each trip here is
// from 1 to 4 March.
import keys
import server/scenarios
import ./old_builds {
  after_upgrade, ann_id, before_city_tax, old_report, old_trip, settle_old_trip,
}
import ./scenes { Office, bill_item, bill_item_on, line, save, terms_json, with_bill, with_office }
import ./terms { Money }

with scenarios
with Keys, keys.KeyChecks = scenes.test_keys()

const eve: Str = "2027-02-28"

fn adlon(amount: Str, bill: [Text], paid_with: Str = "own_money") -> Text {
  with_bill(line("lodging", 4, "Adlon", amount, paid_with), bill)
}

fn each_night(kind: Str, price: Str) -> List<Text> {
  List.filled_by(3, night => bill_item(1 + night, kind, price))
}

// Returns a trip on which the lines have been approved.
fn trip_with(office: Office, lines: [Text], lodging: Int = 700) -> Int {
  office.file_approved(office.trip(terms_json(ground: 5_000, lodging: lodging)), lines).trip
}

test "a city tax that's paid in cash is paid back, up to the lodging limit" {
  (limit, balance) = each((700, "21.00"), (430, "10.00"))
  with_office(office => {
    _ = office.upload([office.charge("stay", 4, "ADLON", "420.00")])
    rooms = adlon("420.00", each_night("room", "140.00"), "company_card")
    trip = trip_with(office, [rooms, adlon("21.00", each_night("room_tax", "7.00"))], limit)
    settlement = office.settlement(trip)
    expect settlement.text_at("lines.1.allowed") == "21.00"
    expect settlement.text_at("balance") == balance
    expect office.fay.settle(trip, balance).status() == 201
  })
}

test "a city tax is allowed from the trip's first day to its last" {
  with_office(office => {
    bill = [
      bill_item_on(eve, "room_tax", "7.00"),
      bill_item(1, "room_tax", "7.00"),
      bill_item(4, "room_tax", "7.00"),
      bill_item(5, "room_tax", "7.00"),
      bill_item(1, "minibar", "5.00"),
    ]

    settlement = office.settlement(trip_with(office, [adlon("33.00", bill)]))
    expect settlement.text_at("lines.0.allowed") == "14.00"
    expect settlement.text_at("lines.0.personal") == "19.00"
    expect settlement.text_at("balance") == "14.00"
  })
}

test "beside any room, a city tax follows that room" {
  with_office(office => {
    dear = adlon("220.00", [bill_item(1, "room", "200.00"), bill_item(2, "room_tax", "20.00")])
    early =
      adlon("110.00", [bill_item_on(eve, "room", "100.00"), bill_item(1, "room_tax", "10.00")])
    settlement = office.settlement(trip_with(office, [dear, early]))
    expect settlement.text_at("lines.0.allowed") == "165.00"
    expect settlement.text_at("lines.1.allowed") == "0.00"
  })
}

// ## Trips that were settled while such a tax was personal

data OldLine { bill: List<Text>, is_on_card: Bool = false, is_void: Bool = false }

// Adds an approved trip, which has to get this id. Each line is on a report of its own.
fn add_old_trip(trip: Int, lines: [OldLine]) {
  save([old_trip(last: 4, ground: 5_000, lodging: 700)])
  for at, each in lines {
    (id, bill) = (trip * 10 + at, "[{each.bill.join(",")}]")
    save([
      old_report(id, trip),
      """
        insert into line (id, employee_id, trip_id, report_id, category, day, first_day, last_day,
          merchant, amount, paid_with, bill, status)
        select {id}, {ann_id}, {trip}, {id}, 'lodging', '2027-03-04', '2027-02-28', '2027-03-05',
          'Adlon', sum((item ->> 'amount')::numeric), 'own_money', {bill}::text::jsonb,
          'out_of_pocket'
        from jsonb_array_elements({bill}::text::jsonb) as item
        """,
    ])

    if each.is_on_card {
      save([
        """
          insert into charge (id, reference, employee_id, day, merchant, amount)
          select id, id::text, employee_id, day, 'ADLON', amount from line where id = {id}
          """,
        "update line set status = 'paired', charge_id = id where id = {id}",
      ])
    }

    status = if each.is_void { "rejected" } else { "approved" }
    save([
      "update report set status = {status}, decided_by = 1 where id = {id}",
      "update line set status = null where id = {id} and {each.is_void}",
    ])
  }
}

fn add_settled_trip(trip: Int, paid: Money, lines: [OldLine]) {
  add_old_trip(trip, lines)
  settle_old_trip(trip, paid)
}

test "a trip that was settled without its city tax is reopened, and paid the difference" {
  rooms = OldLine { bill: each_night("room", "140.00"), is_on_card: true }
  tax = OldLine { bill: each_night("room_tax", "7.00") }
  dear = OldLine { bill: [bill_item(1, "room", "200.00"), bill_item(2, "room_tax", "20.00")] }
  early = OldLine { bill: [bill_item_on(eve, "room", "100.00"), bill_item(1, "room_tax", "10.00")] }
  after_upgrade(
    before_city_tax,
    () => {
      add_settled_trip(1, 0, [copy rooms, copy tax])
      add_settled_trip(2, 165, [copy dear, copy early])
      add_old_trip(3, [copy tax])
    },
    office => {
      expect [1, 2, 3].map(trip => office.standing(trip))
        == ["reopened 21.00", "settled 0.00", "approved 21.00"]
      expect office.fay.settle(1, "21.00").status() == 201
      expect office.standing(1) == "settled 0.00"
    },
  )
}

test "a settled trip is reopened exactly if a city tax of its own is now allowed" {
  tax = OldLine { bill: [bill_item(2, "room_tax", "7.00")] }
  parking = bill_item(2, "parking", "700.00")

  // Each has what the trip was paid, its line, and how it stands now.
  trips: List<(Money, OldLine, Str)> = [
    (0, OldLine { bill: [bill_item_on(eve, "room_tax", "7.00")] }, "settled 0.00"),
    (0, OldLine { bill: [bill_item(1, "room_tax", "7.00")] }, "reopened 7.00"),
    (0, OldLine { bill: [bill_item(4, "room_tax", "7.00")] }, "reopened 7.00"),
    (0, OldLine { bill: [bill_item(5, "room_tax", "7.00")] }, "settled 0.00"),
    (0, OldLine { ..copy tax, is_void: true }, "settled 0.00"),
    (-7, OldLine { ..copy tax, is_on_card: true }, "reopened 7.00"),
    (0, OldLine { bill: tax.bill + [bill_item(5, "room", "100.00")] }, "settled 0.00"),
    (700, OldLine { bill: [copy parking, bill_item(5, "room_tax", "7.00")] }, "settled 0.00"),
    (700, OldLine { bill: tax.bill + [copy parking] }, "reopened 0.00"),  // It's at its limit.
  ]

  after_upgrade(
    before_city_tax,
    () => {
      for at, (paid, old_line, _) in trips { add_settled_trip(1 + at, paid, [copy old_line]) }
    },
    office => {
      for at, (_, _, now) in trips { expect office.standing(1 + at) == now }
    },
  )
}
