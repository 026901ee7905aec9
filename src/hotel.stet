// Splits hotel bills into the part that the company allows and the part that's personal.
import json { Json }
import time { Date }
import ./terms { Amount, Day, Money, Price, Terms }

pub type Kind = room | room_tax | parking | internet | meals | minibar | laundry | leisure | other
pub Kind is Json

pub data Item is Json { day: Day, kind: Kind, amount: Price }

type Treatment = room | tax | service | personal

// Meals on a bill are personal, since the daily allowance has already paid for them.
table treatment(kind: Kind) -> Treatment {
  :room                 => :room
  :room_tax             => :tax
  :parking or :internet => :service
  :meals or :minibar or :laundry or :leisure or :other => :personal
}

// What the company has allowed for each night of one trip. All of the trip's bills share it, so
// that a room which is billed in two parts doesn't get the nightly limit twice.
pub type Nights { pub readonly terms: Terms, allowed: Map<Date, Amount> }
  claim every night, amount in @allowed {
    @terms.first_day <= night and night < @terms.last_day and amount <= @terms.nightly_room_limit
  }

pub fn Nights.new(terms: Terms) -> Nights { Nights { terms, allowed: Map() } }

// Returns how much of a room's price fits in what's left of that night's limit.
fn Nights.allow_room(edit self, night: Date, price: Price) -> Amount {
  claim result <= price
  claim (@allowed.get(night) else 0) == ((old @allowed).get(night) else 0) + result
  claim @terms == old @terms

  if not @terms.has_night(night) { return 0 }
  so_far = @allowed.get(night) else 0
  allowed = min(price, @terms.nightly_room_limit - so_far)
  @allowed[night] = so_far + allowed
  allowed
}

// The tax follows the rooms: if a quarter of their price is personal, so is a quarter of the tax.
fn allowed_tax(tax: Money, allowed_rooms: Money, rooms: Money) -> Money {
  require 0 <= tax and 0 <= allowed_rooms <= rooms
  claim 0 <= result <= tax

  if rooms == 0 { return 0 }
  tax.mul_div(allowed_rooms.units, rooms.units, :half_up) else panic("it's no more than the tax")
}

spec fn business_amount(item: Item) -> Money {
  if item.kind is :room | :room_tax | :parking | :internet { item.amount } else { 0 }
}

// Returns the part of the bill that the company allows. The rest is personal.
pub fn Nights.allow_bill(edit self, bill: [Item]) -> Money {
  claim 0 <= result

  // The company never pays more than the bill, or for anything but rooms, tax, parking and
  // internet.
  claim result <= bill.sum(item => business_amount(item))

  var rooms: Money = 0, allowed_rooms: Money = 0, tax: Money = 0, services: Money = 0
  for at, item in bill {
    invariant rooms + tax + services <= bill[..at].sum(each => business_amount(each))

    match treatment(item.kind) {
      :room => {
        rooms += item.amount
        allowed_rooms += @allow_room(item.day, item.amount)
      }
      :tax => tax += item.amount
      :service => if @terms.has_day(item.day) { services += item.amount }
      :personal => {}
    }
  }

  allowed_rooms + allowed_tax(tax, allowed_rooms, rooms) + services
}
