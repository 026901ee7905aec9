// A hotel often takes its city tax in cash, so that it's on a bill with no room. Each trip here is
// from 1 to 4 March.
import keys
import server/scenarios
import ./scenes { Office, bill_item, bill_item_on, line, terms_json, with_bill, with_office }

with scenarios
with Keys, keys.KeyChecks = scenes.test_keys()

const eve: Str = "2027-02-28"

fn adlon(amount: Str, bill: [Text], paid_with: Str = "own_money") -> Text {
  with_bill(line("lodging", 4, "Adlon", amount, paid_with), bill)
}

fn each_night(kind: Str, price: Str) -> List<Text> {
  List.filled_by(3, night => bill_item(1 + night, kind, price))
}

// Returns a trip on which the lines have been approved.
fn trip_with(office: Office, lines: [Text], lodging: Int = 700) -> Int {
  trip = office.trip(terms_json(ground: 5_000, lodging: lodging))
  office.approve(office.ann.file(trip, lines))
  trip
}

test "a city tax that's paid in cash is paid back, up to the lodging limit" {
  (limit, balance) = each((700, "21.00"), (430, "10.00"))
  with_office(office => {
    _ = office.upload([office.charge("stay", 4, "ADLON", "420.00")])
    rooms = adlon("420.00", each_night("room", "140.00"), "company_card")
    trip = trip_with(office, [rooms, adlon("21.00", each_night("room_tax", "7.00"))], limit)
    settlement = office.settlement(trip)
    expect settlement.text_at("lines.1.allowed") == "21.00"
    expect settlement.text_at("balance") == balance
    expect office.fay.settle(trip, balance).status() == 201
  })
}

test "a city tax is allowed from the trip's first day to its last" {
  with_office(office => {
    bill = [
      bill_item_on(eve, "room_tax", "7.00"),
      bill_item(1, "room_tax", "7.00"),
      bill_item(4, "room_tax", "7.00"),
      bill_item(5, "room_tax", "7.00"),
      bill_item(1, "minibar", "5.00"),
    ]

    settlement = office.settlement(trip_with(office, [adlon("33.00", bill)]))
    expect settlement.text_at("lines.0.allowed") == "14.00"
    expect settlement.text_at("lines.0.personal") == "19.00"
    expect settlement.text_at("balance") == "14.00"
  })
}

test "beside any room, a city tax follows that room" {
  with_office(office => {
    dear = adlon("220.00", [bill_item(1, "room", "200.00"), bill_item(2, "room_tax", "20.00")])
    early =
      adlon("110.00", [bill_item_on(eve, "room", "100.00"), bill_item(1, "room_tax", "10.00")])
    settlement = office.settlement(trip_with(office, [dear, early]))
    expect settlement.text_at("lines.0.allowed") == "165.00"
    expect settlement.text_at("lines.1.allowed") == "0.00"
  })
}
