// Splits hotel bills into the part that the company allows and the part that's personal.
import json { Json }
import time { Date }
import ./terms { Amount, Day, Money, Price, Terms }

pub type Kind = room | room_tax | parking | internet | meals | minibar | laundry | leisure | other
pub Kind is Json

pub data Item is Json { day: Day, kind: Kind, amount: Price }

type Treatment = room | tax | service | personal

// Meals on a bill are personal, since the daily allowance has already paid for them. A tax with no
// room to follow, such as a city tax that's paid at the desk, goes by its day as parking does.
table treatment(kind: Kind, bill_has_room: Bool) -> Treatment {
  :room                 | _                                => :room
  :room_tax             | true                             => :tax
  :room_tax             | false                            => :service
  :parking or :internet | _                                => :service
  :meals or :minibar or :laundry or :leisure or :other | _ => :personal
}

// ## The rules, for the claims. `earlier` has the items that the trip was billed for before.

spec fn rooms_on(items: [Item], night: Date) -> Money {
  items.sum(item => if item.kind is :room and item.day == night { item.amount } else { 0 })
}

// However many rooms are billed for a night, it's allowed up to its limit, if it's the trip's.
spec fn allowed_on(terms: Terms, items: [Item], night: Date) -> Money {
  is_trips = terms.first_day <= night and night < terms.last_day
  if is_trips { min(rooms_on(items, night), terms.nightly_room_limit) } else { 0 }
}

// Each item is allowed what it adds to its night.
spec fn allowed_rooms_of(terms: Terms, earlier: [Item], bill: [Item]) -> Money {
  last = bill.last() else return 0
  rest = bill[..bill.size - 1]
  allowed_rooms_of(terms, earlier, rest)
    + allowed_on(terms, earlier + bill, last.day)
    - allowed_on(terms, earlier + rest, last.day)
}

spec fn total_of(bill: [Item], kind: Kind) -> Money {
  bill.sum(item => if item.kind == kind { item.amount } else { 0 })
}

spec fn is_in_trip(terms: Terms, item: Item) -> Bool {
  terms.first_day <= item.day and item.day <= terms.last_day
}

spec fn total_in_trip(terms: Terms, bill: [Item], kind: Kind) -> Money {
  bill.sum(item => if item.kind == kind and is_in_trip(terms, item) { item.amount } else { 0 })
}

spec fn allowed_services(terms: Terms, bill: [Item]) -> Money {
  total_in_trip(terms, bill, :parking) + total_in_trip(terms, bill, :internet)
}

// Returns `part / whole` of an amount, in cents, rounded half up.
spec fn cents_in_share(amount: Money, part: Money, whole: Money) -> Int {
  if whole <= 0 {
    0
  } else {
    (2 * amount.units * part.units + whole.units) / (2 * whole.units)
  }
}

pub spec fn allowed_cents(terms: Terms, earlier: [Item], bill: [Item]) -> Int {
  rooms = allowed_rooms_of(terms, earlier, bill)
  tax = if any item in bill { item.kind is :room } {
    cents_in_share(total_of(bill, :room_tax), rooms, total_of(bill, :room))
  } else {
    total_in_trip(terms, bill, :room_tax).units
  }

  rooms.units + tax + allowed_services(terms, bill).units
}

// Whether the trip was approved for all of this item. `billed` has every item so far, and this one.
spec fn keeps_to(terms: Terms, billed: [Item], item: Item) -> Bool {
  is_in_trip(terms, item)
    and if item.kind is :room {
      item.day < terms.last_day and rooms_on(billed, item.day) <= terms.nightly_room_limit
    } else {
      item.kind is :room_tax | :parking | :internet
    }
}

// ## Splitting a bill

// What the company has allowed for each night of one trip. All of the trip's bills share it, so
// that a room which is billed in two parts doesn't get the nightly limit twice.
pub type Nights {
  pub readonly terms: Terms,
  pub readonly billed: ProofOnly<List<Item>>,  // every item so far
  allowed: Map<Date, Amount>,
}
  claim every night, amount in @allowed {
    @terms.first_day <= night and night < @terms.last_day and amount <= @terms.nightly_room_limit
  }
  claim every night: Date {
    (@allowed.get(night) else 0) == allowed_on(@terms, @billed, night)
  }

pub fn Nights.new(terms: Terms) -> Nights {
  claim result.terms == terms and result.billed.is_empty()

  Nights { terms, billed: proof_only([]), allowed: Map() }
}

// Returns how much of a room's price fits in what's left of that night's limit.
fn Nights.allow_room(edit self, room: Item) -> Amount {
  proved require room.kind is :room
  claim result <= room.amount
  claim (@allowed.get(room.day) else 0) == ((old @allowed).get(room.day) else 0) + result
  claim @terms == old @terms and @billed == old @billed + [room]

  @billed = proof_only(@billed + [room])
  if not @terms.has_night(room.day) { return 0 }
  so_far = @allowed.get(room.day) else 0
  allowed = min(room.amount, @terms.nightly_room_limit - so_far)
  @allowed[room.day] = so_far + allowed
  allowed
}

// The tax follows the rooms: if a quarter of their price is personal, so is a quarter of the tax.
fn allowed_tax(tax: Money, allowed_rooms: Money, rooms: Money) -> Money {
  require 0 <= tax and 0 <= allowed_rooms <= rooms
  claim 0 <= result <= tax
  claim result.units == cents_in_share(tax, allowed_rooms, rooms)

  if rooms == 0 { return 0 }
  tax.mul_div(allowed_rooms.units, rooms.units, :half_up) else panic("it's no more than the tax")
}

spec fn business_amount(item: Item) -> Money {
  if item.kind is :room | :room_tax | :parking | :internet { item.amount } else { 0 }
}

// Returns the part of the bill that the company allows. The rest is personal.
pub fn Nights.allow_bill(edit self, bill: [Item]) -> Money {
  claim @terms == old @terms and @billed == old @billed + bill
  claim result.units == allowed_cents(@terms, old @billed, bill)
  claim 0 <= result

  // The company never pays more than the bill, or for anything but rooms, tax, parking and
  // internet.
  claim result <= bill.sum(item => business_amount(item))

  // A traveler who keeps to the terms bears nothing, however the hotel divides up its bills.
  claim if every item in bill { keeps_to(@terms, @billed, item) } {
    result == bill.sum(item => item.amount)
  }

  has_room = bill.any(item => item.kind is :room)
  var rooms: Money = 0, allowed_rooms: Money = 0, tax: Money = 0, services: Money = 0
  for at, item in bill {
    invariant rooms + tax + services <= bill[..at].sum(each => business_amount(each))
    invariant @terms == old @terms and @billed == old @billed + bill[..at]
    invariant allowed_rooms == allowed_rooms_of(@terms, old @billed, bill[..at])
    invariant rooms == total_of(bill[..at], :room)
    invariant tax == if has_room { total_of(bill[..at], :room_tax) } else { 0 }
    invariant services
      == allowed_services(@terms, bill[..at])
        + if has_room { 0 } else { total_in_trip(@terms, bill[..at], :room_tax) }

    invariant if every each in bill[..at] { keeps_to(@terms, @billed, each) } {
      allowed_rooms == rooms and rooms + tax + services == bill[..at].sum(each => each.amount)
    }

    match treatment(item.kind, has_room) {
      :room => {
        rooms += item.amount
        allowed_rooms += @allow_room(item)
      }
      :tax => tax += item.amount
      :service => if @terms.has_day(item.day) { services += item.amount }
      :personal => {}
    }

    if item.kind is not :room { @billed = proof_only(@billed + [item]) }
  }

  allowed_rooms + allowed_tax(tax, allowed_rooms, rooms) + services
}
