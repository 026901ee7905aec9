// What an approval allows: the trip's days, and how much the company bears in each category.
import json { Json }
import sql { Row }
import time { Date }

// All money is in the company's one currency.
pub type Money = Decimal(2)
pub type Amount = Money where 0 <= it <= 1_000_000_000
pub type Price = Money where 0 < it <= 1_000_000_000

// This catches a year that was written with two digits.
pub type Day = Date where 1900 <= it.year <= 9999

pub type Category = airfare | ground | lodging | fees | other | meals | personal
pub Category is Json
pub Category is Row

// A category that's left out isn't approved.
pub data Limits {
  airfare: Amount = 0,
  ground: Amount = 0,
  lodging: Amount = 0,
  fees: Amount = 0,
  other: Amount = 0,
}

pub Limits is Json

pub Limits is Row {
  airfare as "airfare_limit"
  ground as "ground_limit"
  lodging as "lodging_limit"
  fees as "fees_limit"
  other as "other_limit"
}

pub fn Limits.of(self, category: Category) -> Amount {
  claim if category is :airfare { result == @airfare }
  claim if category is :ground { result == @ground }
  claim if category is :lodging { result == @lodging }
  claim if category is :fees { result == @fees }
  claim if category is :other { result == @other }
  claim if category is :meals | :personal { result == 0 }

  match category {
    :airfare => @airfare
    :ground => @ground
    :lodging => @lodging
    :fees => @fees
    :other => @other
    // The daily allowance pays for meals, so paying their receipts too would pay twice.
    :meals | :personal => 0
  }
}

pub data Terms {
  first_day: Day,
  last_day: Day,
  limits: Limits,
  nightly_room_limit: Amount,
  daily_meal_allowance: Amount,
} where first_day <= last_day, "can't end before it begins"

pub Terms is Json
pub Terms is Row

// The most that the trip can cost the company.
pub fn Terms.budget(self) -> Money {
  days = time.days_between(@first_day, @last_day) + 1
  Category.all.sum(category => @limits.of(category)) + @daily_meal_allowance * days
}

pub fn Terms.has_day(self, day: Date) -> Bool { @first_day <= day and day <= @last_day }

// A night goes by the day that it begins on, and the traveler is home for the last day's.
pub fn Terms.has_night(self, day: Date) -> Bool { @first_day <= day and day < @last_day }
