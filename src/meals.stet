// The daily meal allowance, less the meals that someone else provided.
import json { Json }
import sql { Row }
import ./terms { Amount, Day, Money }

pub table Meal | percent: Int {
  breakfast    | 20
  lunch        | 30
  dinner       | 50
}

pub Meal is Json
pub Meal is Row

type Provided = List<Meal> where it.size <= 3

pub data MealDay is Json, Row { day: Day, provided: Provided = [] }

pub fn allowance(full: Amount, provided: [Meal]) -> Money {
  // A provided meal never raises the allowance, or makes the employee owe anything.
  claim 0 <= result <= full
  claim if provided.is_empty() { result == full }

  // It's within half a cent of the unprovided meals' share.
  claim (100 * result.units - percent_left(provided) * full.units).abs() <= 50

  var percent = 0
  for meal in Meal.all {
    if not provided.has(meal) { percent += meal.percent }
  }

  full.mul_div(percent, 100, :half_up) else panic("it's no more than the full allowance")
}

spec fn percent_left(provided: [Meal]) -> Int {
  breakfast = if provided.has(:breakfast) { 20 } else { 0 }
  lunch = if provided.has(:lunch) { 30 } else { 0 }
  dinner = if provided.has(:dinner) { 50 } else { 0 }
  100 - breakfast - lunch - dinner
}

expect allowance(60, [:breakfast]) == 48
expect allowance(60, [:dinner, :lunch]) == 12
expect allowance(60, [:lunch, :lunch]) == 42
expect allowance(60, Meal.all) == 0
expect allowance(0.05, [:dinner]) == 0.03
