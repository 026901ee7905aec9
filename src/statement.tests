import ./samples { march, sample_terms }

fn line(
  category: Category,
  amount: Price,
  status: Status,
  is_claimed_as_card: Bool = false,
) -> Line {
  Line { id: 1, category, amount, cost: amount, bill: [], is_claimed_as_card, status }
}

fn balance(lines: [Line]) -> Money { work_out(sample_terms(), lines, [], 0, 0).balance }

test "only what the employee paid is reimbursed" {
  expect balance([line(:ground, 30, :out_of_pocket)]) == 30
  status = each(Status.paired, Status.needs_choice, Status.awaiting_charge)
  expect balance([line(:ground, 30, status, each(true, false))]) == 0
}

test "spending over a limit is the employee's, whoever paid" {
  expect balance([line(:ground, 130, :out_of_pocket)]) == 100
  expect balance([line(:ground, 130, :paired)]) == -30
  expect balance([line(:ground, 50, :out_of_pocket), line(:ground, 80, :paired)]) == 20
  expect balance([line(:fees, 10, :paired), line(:airfare, 10, :paired)]) == -10
}

test "a meal on the card comes out of the allowance" {
  days = [MealDay { day: march(10) }, MealDay { day: march(11), provided: [:lunch] }]
  statement = work_out(
    sample_terms(),
    [line(:meals, 25, :paired), line(:meals, 9, :out_of_pocket)],
    days,
    0,
    0,
  )
  expect statement.meal_allowance == 102 and statement.balance == 77
}

test "the personal part of a hotel bill is owed back, or isn't reimbursed" {
  bill = [
    hotel.Item { day: march(10), kind: :room, amount: 200 },
    hotel.Item { day: march(10), kind: :minibar, amount: 15 },
  ]

  expect balance([Line { ..line(:lodging, 215, :paired), bill: copy bill }]) == -65
  expect balance([Line { ..line(:lodging, 215, :out_of_pocket), bill: copy bill }]) == 150
}

test "a trip's hotel bills share each night's limit, in the order they were filed" {
  stay = Line {
    ..line(:lodging, 100, :out_of_pocket),
    bill: [hotel.Item { day: march(10), kind: :room, amount: 100 }],
  }

  statement = work_out(sample_terms(), List.filled(3, stay), [], 0, 0)
  expect statement.lines.map(each => each.allowed) == [100, 50, 0]
}

test "a tip is personal, and a refund comes off the personal part first" {
  ride = line(:ground, 30, :paired)
  expect balance([Line { ..copy ride, cost: 34.50 }]) == -4.50
  expect balance([Line { ..copy ride, cost: 28.70 }]) == 0

  stay = Line {
    ..line(:lodging, 200, :paired),
    bill: [hotel.Item { day: march(10), kind: :room, amount: 200 }],
  }

  costs: List<Amount> = [210, 170, 150, 20, 0]
  expect costs.map(cost => balance([Line { ..copy stay, cost }])) == [-60, -20, 0, 0, 0]
}

test "only a bill that costs nothing leaves its nights to the next" {
  stay = Line {
    ..line(:lodging, 100, :paired),
    bill: [hotel.Item { day: march(10), kind: :room, amount: 100 }],
  }

  lines = [Line { ..copy stay, cost: 0 }, Line { ..copy stay, cost: 0.01 }, copy stay]
  expect work_out(sample_terms(), lines, [], 0, 0).lines.map(each => each.allowed) == [0, 0.01, 50]
}

test "an advance decides who owes whom" {
  lines = [line(:ground, 30, :out_of_pocket)]
  expect work_out(sample_terms(), lines, [], 0, 20).owed_by == :company
  expect work_out(sample_terms(), lines, [], 0, 30).owed_by == :nobody
  expect work_out(sample_terms(), lines, [], 0, 40).owed_by == :employee
}
