import ./merchants { Name }
import ./samples { march }

fn fare(day: Int, ruled_out: List<Int> = []) -> Line {
  Line {
    category: :ground,
    amount: 3.50,
    day: march(day).day_number(),
    first_day: march(day).day_number(),
    last_day: march(day).day_number(),
    merchant: Name("BVG"),
    is_claimed_as_card: true,
    ruled_out,
  }
}

fn fares(days: [Int]) -> List<Line> { days.map(day => fare(day)) }

// Each charge's id is its position.
fn charged(days: [Int], merchant: Str = "BVG 0042", amount: Money = 3.50) -> List<Charge> {
  List.filled_by(days.size, id => {
    Charge { id, amount, day: march(days[id]).day_number(), merchant: Name(merchant) }
  })
}

// Returns a digit for each line's delay, or a dash.
fn shown(lines: [Line], charges: [Charge]) -> Text {
  delays(lines, charges).map(delay => delay.map(days => "{days}") else "-").join("")
}

test "a run has the smallest delay at which every line has a charge" {
  expect shown(fares([1, 2]), charged([1, 2, 3])) == "00"
  expect shown(fares([3, 1, 2]), charged([5, 4, 3, 2])) == "111"
  expect shown(fares([1, 2]), charged([1, 4, 5])) == "33"
  expect shown(fares([1, 2]), charged([5, 6])) == "--"
  expect shown(fares([2, 3]), charged([1, 2])) == "--"
  expect shown(fares([1, 2]), charged([2, 4])) == "--"
}

test "a run goes as far as it can, and one line isn't a run" {
  expect shown(fares([1, 4, 8, 9, 13]), charged([2, 5, 10, 11, 14])) == "1122-"
  expect shown(fares([1, 4, 7]), charged([2, 5])) == "---"
}

test "a line that's left out neither stops a run nor joins two" {
  odd = each(
    Line { ..fare(4), category: :lodging },
    Line { ..fare(4), decision: :finances_choice },
    Line { ..fare(4), amount: 3.51 },
    Line { ..fare(4), merchant: Name("BVG Ticket App") },
  )

  expect shown([fare(3), odd, fare(5)], charged([4, 6])) == "1-1"
  expect shown([fare(2), odd, fare(6)], charged([3, 5, 7])) == "---"
}

test "a run's charges have its amount and merchant, and nobody has decided otherwise" {
  expect shown(fares([1, 2]), charged([2, 3], "BVG TICKET APP")) == "--"
  expect shown(fares([1, 2]), charged([2, 3], amount: 3.51)) == "--"
  expect shown([fare(1, [0]), fare(2)], charged([2, 3, 4])) == "22"
  expect shown([fare(1), fare(2, [0])], charged([2, 3, 4])) == "11"

  var charges = charged([2, 3, 4])
  charges[0].place = each(:private, :on_line(2))
  expect shown([fare(1), fare(2), Line { ..fare(9), decision: :finances_choice }], charges) == "22-"
}

test "lines of one day need a charge each" {
  expect shown(fares([1, 1, 2]), charged([2, 3])) == "---"
  expect shown(fares([1, 1, 2]), charged([2, 3, 3, 4])) == "222"
  expect shown([fare(1), fare(1, [1])], charged([2, 2])) == "11"
  expect shown([fare(1, [1]), fare(1, [1])], charged([2, 2])) == "--"
  expect shown([fare(1, [2]), fare(1, [0]), fare(1, [1, 2])], charged([2, 2, 2])) == "111"
  expect shown([fare(1), fare(1, [1, 2]), fare(1, [1, 2])], charged([2, 2, 2])) == "---"
}

test "the search for a charge each can go through the most lines that one day has" {
  lines = List.filled(5_000, fare(1, [0]))
  expect delays(lines, charged(List.filled(5_000, 2))).all(delay => delay is none)
  expect delays(lines, charged(List.filled(5_001, 2))).all(delay => delay == some(1))
}
