import ./samples { march, sample_terms }

fn item(day: Int, kind: Kind, amount: Price) -> Item { Item { day: march(day), kind, amount } }

fn allowed(bill: [Item]) -> Money {
  var nights = Nights(sample_terms())
  nights.allow_bill(bill)
}

test "a room within the limit is allowed with its tax, parking and internet" {
  expect allowed([
    item(10, :room, 150),
    item(12, :room, 120),
    item(13, :room_tax, 27),
    item(10, :internet, 5),
    item(13, :parking, 20),
  ]) == 322
}

test "extras are personal" {
  kind = each(Kind.meals, Kind.minibar, Kind.laundry, Kind.leisure, Kind.other)
  expect allowed([item(10, :room, 100), item(10, kind, 30)]) == 100
}

test "a room over the limit is personal above it, and so is that share of the tax" {
  expect allowed([item(10, :room, 200), item(10, :room_tax, 20)]) == 165
  expect allowed([item(10, :room, 300), item(10, :room_tax, 0.01)]) == 150.01
}

test "a cheap night doesn't make up for a dear one" {
  expect allowed([item(10, :room, 100), item(11, :room, 200)]) == 250
}

test "nights and services outside the trip are personal" {
  expect allowed([item(each(9, 13), :room, 100), item(12, :room, 100), item(13, :room_tax, 20)])
    == 110
  expect allowed([item(9, :parking, 10), item(14, :internet, 10)]) == 0
}

test "tax with no room is allowed on the trip's days, whatever the nightly limit" {
  expect allowed([item(each(10, 13), :room_tax, 200), item(11, :parking, 5)]) == 205
  expect allowed([item(each(9, 14), :room_tax, 20)]) == 0
}

test "tax with no room leaves a night's limit for its room" {
  var nights = Nights(sample_terms())
  expect nights.allow_bill([item(10, :room_tax, 7)]) == 7
  expect nights.allow_bill([item(10, :room, 150)]) == 150
  expect nights.allow_bill([item(10, :room_tax, 7)]) == 7
}

test "two bills for one night share its limit" {
  var nights = Nights(sample_terms())
  expect nights.allow_bill([item(10, :room, 100)]) == 100
  expect nights.allow_bill([item(10, :room, 100), item(11, :room, 100)]) == 150
}

test "the order of a bill's items doesn't matter" (drawn: [(u8, Kind, Price)]) {
  bill = drawn.map(((day, kind, amount)) => item(9 + day % 6, kind, amount))
  expect allowed(bill) == allowed(bill.reversed())
}
