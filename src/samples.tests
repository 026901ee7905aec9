// Values for the tests of the pure rules.
import time { Date }
import ./terms { Day, Limits, Terms }

pub fn march(day: Int) -> Day { Date.of(2027, 3, day) else panic("March has that day") }

// A trip of four days and three nights.
pub fn sample_terms() -> Terms {
  Terms {
    first_day: march(10),
    last_day: march(13),
    limits: Limits { airfare: 500, ground: 100, lodging: 600 },
    nightly_room_limit: 150,
    daily_meal_allowance: 60,
  }
}
