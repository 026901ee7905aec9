// Pairs one employee's claimed lines with their card charges. The answer depends only on the lines,
// the charges and people's decisions, and not on the order in which those arrived.
import json { Json }
import sql { Row }
import time { DayNumber }
import ./merchants { Name }
import ./terms { Category, Money }

pub const max_days_apart = 3
const max_days_ahead = 365
const min_large_amount: Money = 100

// How many days late the card dates the charges of a run of fares.
pub type Delay = Int where 0 <= it <= max_days_apart

// A hotel can charge on any day of the stay, so a line has a range of days.
pub data Line {
  category: Category,
  amount: Money,
  day: DayNumber,
  first_day: DayNumber,
  last_day: DayNumber,
  merchant: Name,
  is_claimed_as_card: Bool,
  is_chosen: Bool = false,  // A person has paired it, by a choice or a list.
  is_travelers_choice: Bool = false,
  ruled_out: List<Int> = [],  // the ids of charges that finance says aren't for this line
  delay: Delay? = none,       // that of its run, from `runs.delays`
} where first_day <= last_day

pub data Charge {
  id: Int,
  amount: Money,
  day: DayNumber,
  merchant: Name,
  chosen_for: Size? = none,             // the position of the line that a person has paired it with
  is_private: Bool = false,             // Finance has listed it as a trip's private spending.
  once_paid_for: List<Line> = [],       // void lines that finance had paired it with
  once_ruled_out_for: List<Line> = [],  // void lines that finance had ruled it out for
}

pub fn Charge.is_chosen(self) -> Bool { @chosen_for is not none or @is_private }

pub type Status = paired | needs_choice | awaiting_charge | out_of_pocket
pub Status is Json
pub Status is Row

// `charge` is the position of the charge that was paired with the line here, and not by a person.
pub data Outcome { status: Status, charge: Size? = none }

fn days_apart(line: Line, charge: Charge) -> Int {
  claim result == days_outside(line, charge.day)

  max(max(line.first_day - charge.day, charge.day - line.last_day), 0)
}

spec fn days_outside(line: Line, day: Int) -> Int {
  if day < line.first_day { return line.first_day - day }
  if day > line.last_day { day - line.last_day } else { 0 }
}

// Whether the charge could be for this line, going by all but the merchant.
fn is_near(line: Line, charge: Charge) -> Bool {
  claim result == could_be_for(line, charge)

  line.amount == charge.amount
    and days_apart(line, charge) <= max_days_apart
    and not line.ruled_out.has(charge.id)
}

spec fn could_be_for(line: Line, charge: Charge) -> Bool {
  line.amount == charge.amount
    and line.first_day - 3 <= charge.day <= line.last_day + 3
    and not line.ruled_out.has(charge.id)
}

fn has_like_merchant(line: Line, charge: Charge) -> Bool {
  merchants.likeness(line.merchant, charge.merchant) != :different
}

// Any like name is enough to ask a person, but not to pair without one.
fn names_begin_alike(line: Line, charge: Charge) -> Bool {
  merchants.likeness(line.merchant, charge.merchant) is :same | :similar
}

// Finance ruled the charge out for this cash line, as that was filed before.
spec fn was_ruled_out(line: Line, charge: Charge) -> Bool {
  not line.is_claimed_as_card and any void in charge.once_ruled_out_for {
    void.day == line.day
      and void.amount == line.amount
      and merchants.likeness(void.merchant, line.merchant) is :same
  }
}

// Only a person may pair the two. The charge still holds the line, until finance rules again.
pub fn is_barred(line: Line, charge: Charge) -> Bool {
  claim result == was_ruled_out(line, charge)

  not line.is_claimed_as_card and charge.once_ruled_out_for.any(void => {
    (void.day, void.amount) == (line.day, line.amount)
      and merchants.likeness(void.merchant, line.merchant) is :same
  })
}

// Whether the line could get the charge automatically, if nobody had chosen that.
spec fn may_be_paired(line: Line, charge: Charge) -> Bool {
  not line.is_chosen
    and could_be_for(line, charge)
    and names_begin_alike(line, charge)
    and not was_ruled_out(line, charge)
}

fn may_get(line: Line, charge: Charge) -> Bool {
  claim result == may_be_paired(line, charge)

  not line.is_chosen
    and is_near(line, charge)
    and names_begin_alike(line, charge)
    and not is_barred(line, charge)
}

// Whether the line's run could give it this charge.
spec fn is_at_delay(line: Line, charge: Charge) -> Bool {
  line.delay is some(delay)
    and charge.day == line.first_day + delay
    and line.amount == charge.amount
    and has_same_merchant(line, charge)
    and not line.is_chosen
    and not charge.is_chosen()
    and not line.ruled_out.has(charge.id)
    and not was_ruled_out(line, charge)
}

// How well a charge fits a line, or 0 if the two mustn't be paired automatically. A run's delay
// counts first, then the merchant, and then the date.
fn fit(line: Line, charge: Charge) -> Int {
  claim result >= 0
  claim (result > 0)
    == (may_be_paired(line, charge)
      and not charge.is_chosen()
      and (line.delay is none or is_at_delay(line, charge)))

  if line.is_chosen or charge.is_chosen() or not is_near(line, charge) { return 0 }
  if is_barred(line, charge) { return 0 }
  likeness = merchants.likeness(line.merchant, charge.merchant)
  if line.delay is some(delay) {
    return if likeness is :same and charge.day == line.first_day + delay { 300 } else { 0 }
  }

  match likeness {
    :same => 200 - days_apart(line, charge)
    :similar => 100 - days_apart(line, charge)
    :related | :different => 0
  }
}

// A fit at a run's delay beats any other. Among the others, the same merchant beats a similar one,
// and then the nearer day wins. Nothing else breaks a tie.
pub proof fn fits_are_ranked(line: Line, charge: Charge, other_line: Line, other_charge: Charge) {
  require fit(line, charge) > 0, fit(other_line, other_charge) > 0

  claim (fit(line, charge) > fit(other_line, other_charge))
    == if line.delay is not none or other_line.delay is not none {
      other_line.delay is none
    } else if has_same_merchant(line, charge) == has_same_merchant(other_line, other_charge) {
      days_outside(line, charge.day) < days_outside(other_line, other_charge.day)
    } else {
      has_same_merchant(line, charge)
    }
}

spec fn has_same_merchant(line: Line, charge: Charge) -> Bool {
  merchants.likeness(line.merchant, charge.merchant) is :same
}

spec fn is_sole_best(fits: [Int], at: Int) -> Bool {
  0 <= at < fits.size
    and fits[at] > 0
    and every other in 0..fits.size { other == at or fits[other] < fits[at] }
}

// Returns the position of the best fit, unless nothing fits or there's a tie.
fn sole_best(fits: [Int]) -> Size? {
  claim every at in 0..fits.size { (result == some(at)) == is_sole_best(fits, at) }
  claim if result is some(at) { at < fits.size }

  best = try fits.find_max_by(each => each)
  if fits[best] <= 0 { return none }
  for at, each in fits {
    if at != best and each == fits[best] { return none }
  }

  best
}

// The line is in a run, and this is the only charge at its delay.
spec fn is_sole_fare(line: Line, charges: [Charge], charge: Int) -> Bool {
  0 <= charge < charges.size
    and is_at_delay(line, charges[charge])
    and every other in 0..charges.size { other == charge or not is_at_delay(line, charges[other]) }
}

spec fn are_paired_by_run(lines: [Line], charges: [Charge], line: Int, charge: Int) -> Bool {
  0 <= line < lines.size
    and is_sole_fare(lines[line], charges, charge)
    and every other in 0..lines.size {
      other == line or not is_sole_fare(lines[other], charges, charge)
    }
}

spec fn is_taken_by_run(lines: [Line], charges: [Charge], charge: Int) -> Bool {
  any line in 0..lines.size { are_paired_by_run(lines, charges, line, charge) }
}

// Each fits the other better than anything else does, leaving out the charges that runs have taken.
spec fn are_best_fits(lines: [Line], charges: [Charge], line: Int, charge: Int) -> Bool {
  0 <= line < lines.size
    and 0 <= charge < charges.size
    and lines[line].delay is none
    and not is_taken_by_run(lines, charges, charge)
    and fit(lines[line], charges[charge]) > 0
    and every other in 0..charges.size {
      other == charge
        or is_taken_by_run(lines, charges, other)
        or fit(lines[line], charges[other]) < fit(lines[line], charges[charge])
    }
    and every other in 0..lines.size {
      other == line or fit(lines[other], charges[charge]) < fit(lines[line], charges[charge])
    }
}

fn sole_fare(line: Line, charges: [Charge]) -> Size? {
  claim every at in 0..charges.size { (result == some(at)) == is_sole_fare(line, charges, at) }
  claim if result is some(at) { at < charges.size }

  if line.delay is none { return none }
  sole_best(charges.map(charge => fit(line, charge)))
}

// Returns the charge that this line wants, unless another line wants it too.
fn unshared(wanted: [Size?], line: Size) -> Size? {
  require line < wanted.size
  claim result
    == if every other in 0..wanted.size { other == line or wanted[other] != wanted[line] } {
      wanted[line]
    } else {
      none
    }

  charge = try wanted[line]
  for other, found in wanted {
    if other != line and found == some(charge) { return none }
  }

  charge
}

// Returns the position of the charge that each line gets from its run.
fn run_pairs(lines: [Line], charges: [Charge]) -> List<Size?> {
  claim result.size == lines.size
  claim every found in result {
    if found is some(charge) { charge < charges.size }
  }

  claim every line in 0..lines.size {
    every charge in 0..charges.size {
      (result[line] == some(charge)) == are_paired_by_run(lines, charges, line, charge)
    }
  }

  // A run's delay leaves each line a charge of its own. That's only tested, so it isn't relied on.
  wanted = lines.map(line => sole_fare(line, charges))
  List.filled_by(lines.size, line => unshared(wanted, line))
}

fn best_charge(line: Line, charges: [Charge], is_left: [Bool]) -> Size? {
  require is_left.size == charges.size

  if line.delay is not none { return none }
  sole_best(List.filled_by(charges.size, at => if is_left[at] {
    fit(line, charges[at])
  } else {
    0
  }))
}

fn best_line(charge: Charge, lines: [Line]) -> Size? {
  sole_best(lines.map(line => fit(line, charge)))
}

// Returns the position of each line's charge.
fn automatic_pairs(lines: [Line], charges: [Charge]) -> List<Size?> {
  claim result.size == lines.size
  claim every found in result {
    if found is some(charge) { charge < charges.size }
  }

  claim every line in 0..lines.size {
    every charge in 0..charges.size {
      (result[line] == some(charge))
        == (are_paired_by_run(lines, charges, line, charge)
          or are_best_fits(lines, charges, line, charge))
    }
  }

  by_run = run_pairs(lines, charges)
  is_left = List.filled_by(charges.size, at => not by_run.has(some(at)))

  // A charge's best line is only looked for if some line wants that charge, and then only once.
  wanted = lines.map(line => best_charge(line, charges, is_left))
  best_lines = List.filled_by(charges.size, at => {
    if wanted.has(some(at)) { best_line(charges[at], lines) } else { none }
  })

  List.filled_by(lines.size, line => {
    if wanted[line] is some(charge) and best_lines[charge] == some(line) {
      wanted[line]
    } else {
      by_run[line]
    }
  })
}

// Whether the charge could have paid for this line in advance, going by its amount and date.
fn is_ahead(line: Line, charge: Charge) -> Bool {
  line.amount == charge.amount and 0 < line.first_day - charge.day <= max_days_ahead
}

// A statement's name for a booking may have a ticket number or a town, or be an agent's. No rule
// for names catches them all, so these lines don't rely on one.
fn may_be_booking(line: Line) -> Bool {
  line.category is :airfare | :lodging or line.amount >= min_large_amount
}

// Whether the line may claim again what this charge paid for `other`. With a list, it could do that
// by the other line's amount or by the charge's.
fn look_alike(line: Line, other: Line, charge: Charge) -> Bool {
  charge.amount > 0
    and (line.amount == other.amount or line.amount == charge.amount)
    and are_near_and_alike(line, other)
}

fn are_near_and_alike(line: Line, other: Line) -> Bool {
  max(line.first_day - other.last_day, other.first_day - line.last_day) <= max_days_apart
    and merchants.likeness(line.merchant, other.merchant) != :different
}

// Whether the traveler chose the charge for another merchant's line, and finance hasn't.
fn is_unconfirmed(charge: Charge, paired_with: Size?, lines: [Line]) -> Bool {
  require if paired_with is some(other) { other < lines.size }
  claim result == (paired_with is some(other) and rests_on_travelers_word(lines[other], charge))

  chosen_for = paired_with else return false
  lines[chosen_for].is_travelers_choice and not has_like_merchant(lines[chosen_for], charge)
}

// An unconfirmed choice may have taken its charge from `twin`, so it still holds what it would from
// there.
fn holds_through(twin: Line, line: Line, charge: Charge) -> Bool {
  not line.is_claimed_as_card
    and not line.ruled_out.has(charge.id)
    and may_get(twin, charge)
    and look_alike(line, twin, charge)
}

// Returns whether an unconfirmed choice holds each line through a twin.
fn held_through_twins(lines: [Line], charges: [Charge]) -> List<Bool> {
  require every charge in charges {
    if charge.chosen_for is some(line) { line < lines.size }
  }

  claim result.size == lines.size
  claim every line in 0..lines.size {
    result[line] == any charge in charges {
      is_unconfirmed(charge, charge.chosen_for, lines)
        and could_pay_for_twin(lines, lines[line], charge)
    }
  }

  // Trying every line with every twin and every charge would take too long.
  unconfirmed = charges.filter(charge => is_unconfirmed(charge, charge.chosen_for, lines))
  displaced = lines.filter(twin => unconfirmed.any(charge => may_get(twin, charge)))
  lines.map(line => {
    not line.is_claimed_as_card and displaced.any(twin => {
      are_near_and_alike(line, twin)
        and unconfirmed.any(charge => holds_through(twin, line, charge))
    })
  })
}

// Whether a person has to look at this charge before the line, which has no pair, can be settled.
// `paired_with` is the position in `lines` of the line that the charge is on.
fn raises_doubt(line: Line, charge: Charge, paired_with: Size?, lines: [Line]) -> Bool {
  require if paired_with is some(other) { other < lines.size }
  claim result == is_held_by(lines, line, charge, paired_with)

  // A statement may call a merchant something else entirely, so the name doesn't clear it.
  is_free = paired_with is none and not charge.is_private
  if is_free and is_near(line, charge) { return true }
  if line.is_claimed_as_card or line.ruled_out.has(charge.id) { return false }

  // A report with any mistake is filed again, and that doesn't change what the card paid for.
  if charge.once_paid_for.any(void => look_alike(line, void, charge)) { return true }

  if is_free or is_unconfirmed(charge, paired_with, lines) {
    if is_near(line, charge) { return true }

    // A ticket is often bought weeks before the day that's claimed.
    if is_ahead(line, charge) and (may_be_booking(line) or has_like_merchant(line, charge)) {
      return true
    }
  }

  // The same expense may have been claimed twice, once as a card payment and once for repayment.
  (paired_with is some(other) and look_alike(line, lines[other], charge))
    or (is_near(line, charge) and has_like_merchant(line, charge))
}

fn unpaired_status(line: Line, charges: [Charge], paired_with: [Size?], lines: [Line]) -> Status {
  require paired_with.size == charges.size
  require every found in paired_with {
    if found is some(other) { other < lines.size }
  }

  claim result != :paired
  claim if result is :out_of_pocket { not line.is_claimed_as_card }
  claim if result is :awaiting_charge { line.is_claimed_as_card }
  claim (result is :needs_choice)
    == any at in 0..charges.size { raises_doubt(line, charges[at], paired_with[at], lines) }

  for at, charge in charges {
    if raises_doubt(line, charge, paired_with[at], lines) { return :needs_choice }
  }

  if line.is_claimed_as_card { :awaiting_charge } else { :out_of_pocket }
}

spec fn are_twins(line: Line, charge: Charge, other: Charge) -> Bool {
  not other.is_chosen()
    and not line.ruled_out.has(other.id)
    and not was_ruled_out(line, other)
    and other.amount == charge.amount
    and days_apart(line, other) == days_apart(line, charge)
    and (line.delay is none or other.day == charge.day)
    and merchants.likeness(line.merchant, other.merchant)
      == merchants.likeness(line.merchant, charge.merchant)
}

// It has the line's amount, and is from a year before the line to just after it. Its name only
// clears it of a small expense that's neither a flight nor a hotel.
spec fn may_have_paid_for(line: Line, charge: Charge) -> Bool {
  line.amount == charge.amount
    and (has_like_merchant(line, charge)
      or line.category is :airfare | :lodging
      or line.amount >= 100)
    and line.first_day - 365 <= charge.day <= line.last_day + 3
    and not line.ruled_out.has(charge.id)
}

// Whether it's on a line, or is private spending. Any other charge is free.
spec fn is_taken(charges: [Charge], outcomes: [Outcome], charge: Int) -> Bool {
  0 <= charge < charges.size
    and (charges[charge].is_chosen() or any outcome in outcomes { outcome.charge == some(charge) })
}

spec fn is_on(charges: [Charge], outcomes: [Outcome], charge: Int, line: Int) -> Bool {
  0 <= charge < charges.size
    and 0 <= line < outcomes.size
    and (charges[charge].chosen_for == some(line) or outcomes[line].charge == some(charge))
}

// The charge is one that paid for `other`.
spec fn could_be_one_expense(line: Line, other: Line, charge: Charge) -> Bool {
  (line.amount == other.amount or line.amount == charge.amount)
    and charge.amount > 0
    and merchants.likeness(line.merchant, other.merchant) != :different
    and other.first_day <= line.last_day + 3
    and line.first_day <= other.last_day + 3
}

spec fn paid_for_void_twin(line: Line, charge: Charge) -> Bool {
  not line.ruled_out.has(charge.id)
    and any void in charge.once_paid_for { could_be_one_expense(line, void, charge) }
}

// Whether a free charge holds this line, which has no pair.
spec fn holds_while_free(line: Line, charge: Charge) -> Bool {
  could_be_for(line, charge)
    or (not line.is_claimed_as_card
      and (may_have_paid_for(line, charge) or paid_for_void_twin(line, charge)))
}

// The charge is on this line, and only the traveler says that it belongs there.
spec fn rests_on_travelers_word(line: Line, charge: Charge) -> Bool {
  line.is_travelers_choice and not has_like_merchant(line, charge)
}

// The same for a charge that's on the line `other`.
spec fn holds_from(other: Line, line: Line, charge: Charge) -> Bool {
  not line.is_claimed_as_card
    and not line.ruled_out.has(charge.id)
    and (could_be_one_expense(line, other, charge)
      or paid_for_void_twin(line, charge)
      or (could_be_for(line, charge) and has_like_merchant(line, charge))
      or (rests_on_travelers_word(other, charge) and holds_while_free(line, charge)))
}

// Whether the charge, if it were free, could be paired with a twin of this line, and so hold it.
spec fn could_pay_for_twin(lines: [Line], line: Line, charge: Charge) -> Bool {
  not line.is_claimed_as_card and not line.ruled_out.has(charge.id) and any twin in lines {
    may_be_paired(twin, charge) and could_be_one_expense(line, twin, charge)
  }
}

// The same for private spending, which is like a charge on a line that looks like no other.
spec fn holds_while_private(line: Line, charge: Charge) -> Bool {
  not line.is_claimed_as_card
    and (paid_for_void_twin(line, charge)
      or (could_be_for(line, charge) and has_like_merchant(line, charge)))
}

spec fn puts_in_doubt(
  lines: [Line],
  charges: [Charge],
  outcomes: [Outcome],
  line: Int,
  charge: Int,
) -> Bool {
  if not (0 <= line < lines.size and 0 <= charge < charges.size) { return false }
  if not is_taken(charges, outcomes, charge) {
    return holds_while_free(lines[line], charges[charge])
  }

  if charges[charge].is_private and charges[charge].chosen_for is none {
    return holds_while_private(lines[line], charges[charge])
  }

  any other in 0..lines.size {
    is_on(charges, outcomes, charge, other)
      and (holds_from(lines[other], lines[line], charges[charge])
        or (rests_on_travelers_word(lines[other], charges[charge])
          and could_pay_for_twin(lines, lines[line], charges[charge])))
  }
}

// Returns an outcome for each line.
pub fn pair(lines: [Line], charges: [Charge]) -> List<Outcome> {
  require every charge in charges {
    if charge.chosen_for is some(line) { line < lines.size }
  }

  claim result.size == lines.size

  // A line is paired automatically exactly when its run gives it a charge, or else it and a charge
  // are each other's best fit.
  claim every line in 0..lines.size {
    every charge in 0..charges.size {
      (result[line].charge == some(charge))
        == (are_paired_by_run(lines, charges, line, charge)
          or are_best_fits(lines, charges, line, charge))
    }
  }

  claim every line in 0..lines.size {
    (result[line].status is :paired) == (lines[line].is_chosen or result[line].charge is not none)
  }

  // However fits are scored, it never picks one of two charges that look alike, unless a run has
  // taken the other before a line with no delay is matched.
  claim every line in 0..lines.size {
    every charge in 0..charges.size {
      if result[line].charge == some(charge) {
        every other in 0..charges.size {
          other == charge
            or not are_twins(lines[line], charges[charge], charges[other])
            or (lines[line].delay is none and is_taken_by_run(lines, charges, other))
        }
      }
    }
  }

  // No charge is given to two lines, or taken from where a person put it.
  claim every line in 0..lines.size {
    if result[line].charge is some(charge) {
      charge < charges.size
        and not charges[charge].is_chosen()
        and every other in 0..lines.size { other == line or result[other].charge != some(charge) }
    }
  }

  // Whatever the delays, a line never loses what a person gave it, or gets a charge that's ruled
  // out, of another amount, over three days away, or with a name that begins otherwise.
  claim every line in 0..lines.size {
    every charge in 0..charges.size {
      if result[line].charge == some(charge) {
        not lines[line].is_chosen
          and could_be_for(lines[line], charges[charge])
          and names_begin_alike(lines[line], charges[charge])
      }
    }
  }

  // Filing a line again doesn't get it paired against finance's ruling.
  claim every line in 0..lines.size {
    every charge in 0..charges.size {
      if result[line].charge == some(charge) { not was_ruled_out(lines[line], charges[charge]) }
    }
  }

  // A line isn't left to be reimbursed if the card may have paid for it.
  claim every line in 0..lines.size {
    if result[line].status is :out_of_pocket {
      not lines[line].is_claimed_as_card and every charge in charges {
        not (could_be_for(lines[line], charge) and has_like_merchant(lines[line], charge))
      }
    }
  }

  // Nor while a charge that may have paid for it, even months ahead, is free.
  claim every line in 0..lines.size {
    if result[line].status is :out_of_pocket {
      every charge in 0..charges.size {
        not may_have_paid_for(lines[line], charges[charge]) or is_taken(charges, result, charge)
      }
    }
  }

  // Nor because its traveler chose the charge that held it for another merchant's line.
  claim every line in 0..lines.size {
    if result[line].status is :out_of_pocket {
      every charge in charges {
        if charge.chosen_for is some(other) and rests_on_travelers_word(lines[other], charge) {
          not holds_while_free(lines[line], charge)
            and not could_pay_for_twin(lines, lines[line], charge)
        }
      }
    }
  }

  // Nor while the card has paid for a line that looks like it, whatever that charge looks like.
  claim every line in 0..lines.size {
    if result[line].status is :out_of_pocket {
      every other in 0..lines.size {
        every charge in 0..charges.size {
          if other != line and is_on(charges, result, charge, other) {
            not could_be_one_expense(lines[line], lines[other], charges[charge])
              or lines[line].ruled_out.has(charges[charge].id)
          }
        }
      }
    }
  }

  // Nor if finance ever left a charge on such a line, though that line's report is now void.
  claim every line in 0..lines.size {
    if result[line].status is :out_of_pocket {
      every charge in charges {
        lines[line].ruled_out.has(charge.id) or every void in charge.once_paid_for {
          not could_be_one_expense(lines[line], void, charge)
        }
      }
    }
  }

  // A free charge of a line's amount and days is never passed over, whatever its name. So two that
  // tie are left to a person, and a card line doesn't wait for a charge that has already come.
  claim every line in 0..lines.size {
    if result[line].status is :awaiting_charge | :out_of_pocket {
      every charge in 0..charges.size {
        not could_be_for(lines[line], charges[charge]) or is_taken(charges, result, charge)
      }
    }
  }

  // A line with no pair needs a choice exactly when some charge puts it in doubt.
  claim every line in 0..lines.size {
    if result[line].status is :needs_choice {
      any charge in 0..charges.size { puts_in_doubt(lines, charges, result, line, charge) }
    }
  }

  claim every line in 0..lines.size {
    if result[line].status is :awaiting_charge | :out_of_pocket {
      every charge in 0..charges.size { not puts_in_doubt(lines, charges, result, line, charge) }
    }
  }

  // Otherwise a cash line is reimbursed, and only a card line waits for its charge.
  claim every line in 0..lines.size {
    if result[line].status is :awaiting_charge { lines[line].is_claimed_as_card }
  }

  pairs = automatic_pairs(lines, charges)
  var paired_with = charges.map(charge => charge.chosen_for)
  for at, found in pairs {
    invariant paired_with.size == charges.size
    invariant every charge in 0..charges.size {
      if paired_with[charge] is some(line) {
        charges[charge].chosen_for == some(line) or (line < at and pairs[line] == some(charge))
      } else {
        charges[charge].chosen_for is none
      }
    }

    invariant every charge in 0..charges.size {
      if charges[charge].is_chosen() { paired_with[charge] == charges[charge].chosen_for }
    }

    invariant every line in 0..at {
      if pairs[line] is some(charge) { paired_with[charge] == some(line) }
    }

    if found is some(charge) { paired_with[charge] = at }
  }

  is_held_through_twin = held_through_twins(lines, charges)
  var outcomes = List<Outcome>()
  for at, line in lines {
    has_pair = line.is_chosen or pairs[at] is not none
    status = if has_pair {
      Status.paired
    } else if is_held_through_twin[at] {
      Status.needs_choice
    } else {
      unpaired_status(line, charges, paired_with, lines)
    }

    outcomes.push(Outcome { status, charge: pairs[at] })
  }

  prove every charge in 0..charges.size {
    (paired_with[charge] is not none or charges[charge].is_private)
      == is_taken(charges, outcomes, charge)
  }

  prove every charge in 0..charges.size {
    every line in 0..lines.size {
      (paired_with[charge] == some(line)) == is_on(charges, outcomes, charge, line)
    }
  }

  // Without this step, the claim about charges that are months ahead takes a long search.
  prove every line in 0..lines.size {
    every charge in 0..charges.size {
      if outcomes[line].status is :out_of_pocket
          and may_have_paid_for(lines[line], charges[charge]) {
        paired_with[charge] is not none or charges[charge].is_private
      }
    }
  }

  // So the charges that were found to hold a line are the ones that the claims name.
  prove every line in 0..lines.size {
    every charge in 0..charges.size {
      (is_held_by(lines, lines[line], charges[charge], paired_with[charge])
          or (is_unconfirmed(charges[charge], charges[charge].chosen_for, lines)
            and could_pay_for_twin(lines, lines[line], charges[charge])))
        == puts_in_doubt(lines, charges, outcomes, line, charge)
    }
  }

  outcomes
}

// A line keeps to the charges near it if it has one of them, or one that finance chose.
spec fn is_tied_down(lines: [Line], charges: [Charge], paired_with: [Size?], line: Size) -> Bool {
  line < lines.size and paired_with.size == charges.size and any own in 0..charges.size {
    paired_with[own] == some(line)
      and (could_be_for(lines[line], charges[own]) or not lines[line].is_travelers_choice)
  }
}

spec fn is_held_by(lines: [Line], line: Line, charge: Charge, paired_with: Size?) -> Bool {
  if paired_with is none and charge.is_private { return holds_while_private(line, charge) }
  other = paired_with else return holds_while_free(line, charge)
  other < lines.size and holds_from(lines[other], line, charge)
}

// Returns the positions of the charges that could be for the line at this position.
// `paired_with` has the position of each charge's line.
pub fn candidates(
  lines: [Line],
  charges: [Charge],
  paired_with: [Size?],
  line: Size,
) -> List<Size> {
  require line < lines.size and paired_with.size == charges.size
  require every found in paired_with {
    if found is some(other) { other < lines.size }
  }

  claim every at in result { at < charges.size }

  // They're the charges near the line, whatever their merchants. Unless it's tied down, they're
  // also its own, and those that hold it or would if it had none.
  claim every at in 0..charges.size {
    result.has(at)
      == (could_be_for(lines[line], charges[at])
        or (not is_tied_down(lines, charges, paired_with, line)
          and (paired_with[at] == some(line)
            or is_held_by(lines, lines[line], charges[at], paired_with[at])
            or (paired_with[at] is some(other)
              and rests_on_travelers_word(lines[other], charges[at])
              and could_pay_for_twin(lines, lines[line], charges[at])))))
  }

  // Choosing a free charge releases the lines that it held. So a traveler can't take one from afar,
  // except for a cash line that it may have paid for, and which then isn't reimbursed.
  claim every at in result {
    if paired_with[at] is none and days_outside(lines[line], charges[at].day) > 3 {
      not lines[line].is_claimed_as_card
        and (may_have_paid_for(lines[line], charges[at])
          or paid_for_void_twin(lines[line], charges[at]))
    }
  }

  // Nor can they overrule finance by choosing a charge that it has ruled out.
  claim every at in result {
    paired_with[at] == some(line) or not lines[line].ruled_out.has(charges[at].id)
  }

  // A line with a pair isn't held, and mustn't take the charge that holds another. But a traveler
  // who chose a far charge for a held line can still choose again.
  positions = List.filled_by(charges.size, at => Size(at))
  only_near = positions.any(at => {
    paired_with[at] == some(line)
      and (is_near(lines[line], charges[at]) or not lines[line].is_travelers_choice)
  })

  positions.filter(at => {
    if is_near(lines[line], charges[at]) { return true }
    not only_near
      and (paired_with[at] == some(line)
        or raises_doubt(lines[line], charges[at], paired_with[at], lines)
        or (is_unconfirmed(charges[at], paired_with[at], lines)
          and lines.any(twin => holds_through(twin, lines[line], charges[at]))))
  })
}
