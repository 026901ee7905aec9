import random
import ./candidates
import ./model
import ./samples { march }

fn cash(day: Int, merchant: Str = "Yellow Cab", amount: Money = 30) -> Line {
  Line {
    category: :ground,
    amount,
    day: march(day).day_number(),
    first_day: march(day).day_number(),
    last_day: march(day).day_number(),
    merchant: Name(merchant),
    is_claimed_as_card: false,
  }
}

fn card(day: Int, merchant: Str = "Yellow Cab") -> Line {
  Line { ..cash(day, merchant), is_claimed_as_card: true }
}

fn charged(id: Int, day: Int, merchant: Str = "YELLOW CAB 17", amount: Money = 30) -> Charge {
  Charge { id, amount, day: march(day).day_number(), merchant: Name(merchant) }
}

// Returns the id of each line's charge, or else its status.
fn results(lines: [Line], charges: [Charge]) -> List<Text> {
  pair(lines, charges).map(outcome => {
    if outcome.charge is some(at) { "{charges[at].id}" } else { Text(outcome.status.name) }
  })
}

test "a charge pairs if it has the amount and is within three days" {
  expect results([card(10)], [charged(1, each(7, 10, 13))]) == ["1"]
  expect results([card(10)], [charged(1, each(6, 14))]) == ["awaiting_charge"]
  expect results([card(10)], [charged(1, 10, amount: 30.01)]) == ["awaiting_charge"]
  expect results([cash(10)], []) == ["out_of_pocket"]
}

test "a line that's claimed as cash pairs too" {
  expect results([cash(10)], [charged(1, 11)]) == ["1"]
}

test "a hotel may charge on any day of the stay" {
  stay = Line { ..card(20), first_day: march(10).day_number() }
  expect results([stay], [charged(1, each(7, 15, 23))]) == ["1"]
}

test "the better merchant wins, and then the nearer day" {
  expect results([card(10)], [charged(1, 10, "YELLOW BUS"), charged(2, 13)]) == ["2"]
  expect results([card(10)], [charged(1, 12), charged(2, 9)]) == ["2"]
  expect results([card(10), card(11)], [charged(1, 11), charged(2, 10)]) == ["2", "1"]
}

test "two charges that fit equally well need a person" {
  expect results([card(10)], [charged(1, 10), charged(2, 10)]) == ["needs_choice"]
  expect results([cash(10)], [charged(1, 9), charged(2, 11)]) == ["needs_choice"]
  expect results([card(10)], [charged(1, 9), charged(2, 11), charged(3, 10)]) == ["3"]
}

test "two lines that fit a charge equally well need a person" {
  expect results([card(10), cash(10)], [charged(1, 10)]) == ["needs_choice", "needs_choice"]
}

test "a second claim for a card payment isn't reimbursed" {
  expect results([card(10), cash(11)], [charged(1, 10)]) == ["1", "needs_choice"]
  expect results([card(10), card(11)], [charged(1, 10)]) == ["1", "awaiting_charge"]
}

test "another merchant's charge holds a line up only while it has no pair" {
  expect results([each(cash(10, "Lunch"), card(10, "Lunch"))], [charged(1, 10)]) == ["needs_choice"]
  expect results([cash(10, "Lunch"), card(10)], [charged(1, 10)]) == ["out_of_pocket", "1"]
}

test "people's decisions stand" {
  expect results([Line { ..cash(10), ruled_out: [1] }], [charged(1, 10)]) == ["out_of_pocket"]

  lines = [Line { ..card(10), decision: :finances_choice }, card(10)]
  charges = [Charge { ..charged(1, 10), place: :on_line(0) }, charged(2, 10)]
  expect results(lines, charges) == ["paired", "2"]
}

// Their ids count from 1.
fn charged_on(days: [Int]) -> List<Charge> {
  List.filled_by(days.size, at => charged(at + 1, days[at]))
}

test "a run's charge beats one that's as near, or nearer" {
  expect results([card(10), card(12)], charged_on([11, 13, each(9, 10, 12)])) == ["1", "2"]
}

test "other lines are matched among the charges that runs leave" {
  lines = [card(10), card(11), cash(12, "Yellow Bus")]
  expect results(lines, charged_on([11, 12, 15])) == ["1", "2", "3"]
  expect results(lines, charged_on([11, 12])) == ["1", "2", "needs_choice"]
  expect results([card(9), card(10), card(14)], charged_on([12, 13, 15])) == ["1", "2", "3"]
}

test "two charges at a run's delay need a person, and the rest of the run is paired" {
  expect results([card(1), card(2), cash(3)], charged_on([2, 3, 3, 4]))
    == ["1", "needs_choice", "4"]
  expect results([card(1), card(4)], charged_on([2, 4, 5, 5])) == ["1", "needs_choice"]

  twice = charged_on([2, 2, 3])
  expect results([card(1), cash(1), card(2)], twice) == ["needs_choice", "needs_choice", "3"]
  expect results([card(1), Line { ..card(1), ruled_out: [1] }, card(2)], twice)
    == ["needs_choice", "2", "3"]
}

test "another line can't take a charge that a run has left to a person" {
  other = Line { ..card(8), ruled_out: [2] }
  expect results([card(1), card(4), other], charged_on([4, 7, 7]))
    == ["1", "needs_choice", "needs_choice"]
}

test "a far charge is a candidate only for a cash line that it holds" {
  charges = [charged(1, 1), charged(2, 12, "Deli"), charged(3, 1, "Deli"), charged(4, 20)]
  expect candidates.of([cash(10)], charges, 0) == [0, 1]
  expect candidates.of([card(10)], charges, 0) == [1]
  expect candidates.of([Line { ..cash(10), ruled_out: [1, 2] }], charges, 0).is_empty()
}

test "a line with a pair keeps its far candidates only if the traveler chose one of them" {
  charges = [charged(1, 1), charged(2, 2), charged(3, 10)]
  chosen = Line { ..cash(10), decision: :travelers_choice }
  expect candidates.of([copy chosen], with_pairs(charges, [0]), 0) == [0, 1, 2]
  expect candidates.of([cash(10)], with_pairs(charges, [0]), 0) == [2]
  expect candidates.of([each(chosen, cash(10))], with_pairs(charges, [2]), 0) == [2]
}

// The words of some merchants' names. Those with no letters to count are skipped.
table Word | written: Str | unmarked: Str | letters: Int {
  berlin   | "Berlin"     | "berlin"      | 6
  berliner | "Berliner"   | "berliner"    | 8
  bvg      | "BVG"        | "bvg"         | 3
  la       | "La"         | "la"          | 2
  o2o      | "O2o"        | "o2o"         | 2
  delhi    | "दिल्ली"      | "दलल"         | 3
  dalal    | "दलाल"       | "दलल"         | 3
  dubai    | "दुबई"        | "दबई"         | 3
  ola      | "ओला"        | "ओल"          | 2
  doutor   | "ドトール"   | "トトール"    | 4
  don      | "ドン"       | "トン"        | 2
  seoul    | "서울"       | "서울"        | 2
  hotel    | "Hotel"      | ""            | 0
  number   | "0042"       | ""            | 0
}

fn draw_name(edit rng: random.Rng) -> List<Word> {
  loop {
    words = List.filled_by(1 + rng.below(3), _ => Word.all[rng.below(Word.all.size)])
    if words.any(word => word.letters > 0) { return words }
  }
}

fn begins_like(a: [Word], b: [Word]) -> Bool {
  (whole, start) = (a.map(word => word.unmarked).join(""), b.map(word => word.unmarked).join(""))
  whole == start
    or (start.size >= 5 and whole.starts_with(start))
    or (a[0] == b[0] and a[0].letters >= 3)
}

test "only names that begin alike are paired, and only whole words hold a line" (seed: u64) {
  var rng = random.new(seed)
  for _ in 0..50 {
    names = [draw_name(edit rng), draw_name(edit rng)]
    written = names.map(words => words.map(word => word.written).join(" "))
    [a, b] = names.map(words => words.filter(word => word.letters > 0)) else panic("there are two")
    begin_alike = begins_like(a, b) or begins_like(b, a)
    are_alike = begin_alike or a.has(b[0]) or b.has(a[0])

    line = cash(10, written[0])
    expect results([copy line], [charged(1, 10, written[1])])
      == [if begin_alike { "1" } else { "needs_choice" }]
    expect results([line], [charged(1, 1, written[1])])
      == [if are_alike { "needs_choice" } else { "out_of_pocket" }]
  }
}

// With so few values, ties are common.
type Shop = cab | bus | deli
data Drawn { day: u8, shop: Shop, is_card: Bool }

fn Drawn.merchant(self) -> Str {
  match @shop {
    :cab => "Yellow Cab"
    :bus => "Yellow Bus"
    :deli => "Deli"
  }
}

test "the order of lines and charges doesn't matter" (claimed: [Drawn], uploaded: [Drawn]) {
  lines = claimed.map(each => Line {
    ..cash(1 + each.day % 9, each.merchant()),
    is_claimed_as_card: each.is_card,
  })

  charges = List.filled_by(uploaded.size, at => {
    charged(at, 1 + uploaded[at].day % 9, uploaded[at].merchant())
  })

  expect results(lines, charges) == results(lines.reversed(), charges.reversed()).reversed()
}

test "nor does it in a run, even with ties and rulings" (seed: u64) {
  var rng = random.new(seed)
  days = List.filled_by(2 + rng.below(5), _ => 1 + rng.below(8))
  delay = rng.below(4)
  strays = List.filled_by(rng.below(3), _ => 1 + rng.below(12))
  var charges = charged_on(days.map(day => day + delay) + strays)
  lines = days.map(day => Line {
    ..card(day),
    ruled_out: charges.map(charge => charge.id).filter(_ => rng.below(8) == 0),
  })

  before = results(lines, charges)
  var order = List.filled_by(lines.size, at => at)
  rng.shuffle(edit order)
  rng.shuffle(edit charges)
  expect results(order.map(at => copy lines[at]), charges) == order.map(at => copy before[at])
}

// Returns the positions of the cash lines that this charge holds.
fn held_by(lines: [Line], charges: [Charge], charge: Size) -> List<Size> {
  outcomes = pair(lines, charges)
  placed = with_pairs(charges, outcomes.map(outcome => outcome.charge))
  List.filled_by(lines.size, at => Size(at)).filter(at => {
    not lines[at].is_claimed_as_card
      and outcomes[at].status is :needs_choice
      and candidates.of(lines, placed, at).has(charge)
  })
}

test "no charge lets a line go because the traveler chose it for another merchant" (seed: u64) {
  var rng = random.new(seed)
  names: List<Text> = ["Yellow Cab", "Yellow Cab", "Yellow Bus", "Big Yellow Van", "Deli"]
  amount: Money = if rng.below(4) == 0 { 100 } else { 30 }
  var charges = List.filled_by(1 + rng.below(4), id => {
    charged(id, 1 + rng.below(14), names[rng.below(5)], amount)
  })

  var lines = List.filled_by(2 + rng.below(6), _ => Line {
    ..cash(1 + rng.below(14), names[rng.below(5)], amount),
    is_claimed_as_card: rng.below(3) == 0,
    ruled_out: charges.map(charge => charge.id).filter(_ => rng.below(8) == 0),
  })

  for at in 0..charges.size {
    held = held_by(lines, charges, at)
    charges[at].place = :on_line(lines.size)
    lines.push(Line { ..cash(20, "Sixt", amount), decision: :travelers_choice })

    // A tie may have gone, and left the line with a pair.
    (still_held, outcomes) = (held_by(lines, charges, at), pair(lines, charges))
    expect held.all(line => still_held.has(line) or outcomes[line].status is :paired)
  }
}

// Most fares have one merchant, and most are charged with one delay.
fn draw_fares(seed: u64) -> model.Books {
  var rng = random.new(seed), books = model.Books { trips: [] }
  delay = rng.below(4)
  for id in 0..2 + rng.below(6) {
    shop = if rng.below(4) == 0 { model.Shop.all[rng.below(4)] } else { model.Shop.cab }
    category = if rng.below(12) == 0 { "lodging" } else { "ground" }
    (day, is_card) = (1 + rng.below(12), rng.below(2) == 0)
    books.lines.push(model.Line { id, trip: 0, category, day, shop, cents: 30_00, is_card })
    for _ in 0..[0, 1, 1, 1, 1, 1, 2, 2][rng.below(8)] {
      late = if rng.below(6) == 0 { rng.below(5) } else { delay }
      books.charges.push(model.Charge {
        id: books.charges.size,
        day: day + late,
        shop,
        cents: 30_00,
      })
    }
  }

  for edit line in books.lines {
    line.ruled_out = books.charges.map(charge => charge.id).filter(_ => rng.below(12) == 0)
  }

  // Some lines were filed before, with other rulings.
  for line in books.lines.filter(_ => rng.below(4) == 0) {
    ruled_out = books.charges.map(charge => charge.id).filter(_ => rng.below(3) == 0)
    books.void_lines.push(model.Line { ..copy line, is_card: rng.below(2) == 0, ruled_out })
  }

  books
}

fn to_match(line: model.Line) -> Line {
  Line {
    ..cash(line.day, line.shop.written),
    is_claimed_as_card: line.is_card,
    category: if line.category == "lodging" { :lodging } else { :ground },
    ruled_out: line.ruled_out,
  }
}

test "daily fares are paired as the model pairs them" (seed: u64) {
  books = draw_fares(seed)
  void_lines = books.void_lines.map(line => to_match(line))
  charges = books.charges.map(charge => Charge {
    ..charged(charge.id, charge.day, charge.shop.charged),
    once_ruled_out_for: void_lines.filter(line => line.ruled_out.has(charge.id)),
  })

  expect results(books.lines.map(line => to_match(line)), charges)
    == books.lines.map(line => books.charge_of(line).map(id => "{id}") else books.status(line))
}
