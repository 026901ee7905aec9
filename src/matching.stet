// Pairs one employee's claimed lines with their card charges. The answer depends only on the lines,
// the charges and people's decisions, and not on the order in which those arrived.
//
// automatic.stet finds the pairs, and holds.stet the lines that have to wait for a person.
part guarantees

import json { Json }
import sql { Row }
import time { DayNumber }
import ./automatic {
  are_best_fits, are_paired_by_run, fit_equally, is_taken_by_run, names_begin_alike, was_ruled_out,
}
import ./holds {
  could_be_one_expense, could_pay_for_twin, holds_while_free, is_held_by, may_have_paid_for,
  rests_on_travelers_word,
}
import ./merchants { Name }
import ./runs
import ./terms { Category, Money }

pub const max_days_apart = 3

// How a person has paired a line. Someone in finance is the traveler on their own lines.
pub type Decision = travelers_choice | finances_choice | finances_list

// A hotel can charge on any day of the stay, so a line has a range of days.
pub data Line {
  category: Category,
  amount: Money,
  day: DayNumber,
  first_day: DayNumber,
  last_day: DayNumber,
  merchant: Name,
  is_claimed_as_card: Bool,
  decision: Decision? = none,
  ruled_out: List<Int> = [],  // the ids of charges that finance says aren't for this line
} where first_day <= last_day

pub fn Line.is_decided(self) -> Bool { @decision is not none }

// Where a charge counts. `on_line` has the line's position, and `private` is in a trip's list of
// private spending.
pub type Place = free | on_line(Size) | private

pub data Charge {
  id: Int,
  amount: Money,
  day: DayNumber,
  merchant: Name,
  place: Place = :free,
  once_paid_for: List<Line> = [],       // void lines that finance had paired it with
  once_ruled_out_for: List<Line> = [],  // void lines that finance had ruled it out for
}

pub fn Charge.is_free(self) -> Bool { @place is :free }

// Whether the charge's line, if it has one, is among these.
pub fn Charge.has_place_in(self, lines: [Line]) -> Bool {
  if @place is :on_line(line) { line < lines.size } else { true }
}

pub type Status = paired | needs_choice | awaiting_charge | out_of_pocket
pub Status is Json
pub Status is Row

// `charge` is the position of the charge that was paired with the line here, and not by a person.
pub data Outcome { status: Status, charge: Size? = none }

// ## Comparing a line with a charge

pub spec fn days_outside(line: Line, day: Int) -> Int {
  if day < line.first_day { return line.first_day - day }
  if day > line.last_day { day - line.last_day } else { 0 }
}

pub spec fn could_be_for(line: Line, charge: Charge) -> Bool {
  line.amount == charge.amount
    and line.first_day - 3 <= charge.day <= line.last_day + 3
    and not line.ruled_out.has(charge.id)
}

pub fn days_apart(line: Line, charge: Charge) -> Int {
  claim result == days_outside(line, charge.day)

  max(max(line.first_day - charge.day, charge.day - line.last_day), 0)
}

// Whether the charge could be for this line, going by all but the merchant.
pub fn is_near(line: Line, charge: Charge) -> Bool {
  claim result == could_be_for(line, charge)

  line.amount == charge.amount
    and days_apart(line, charge) <= max_days_apart
    and not line.ruled_out.has(charge.id)
}

pub fn Charge.is_named_like(self, line: Line) -> Bool {
  merchants.likeness(line.merchant, @merchant) != :different
}

// ## Matching

// The charge at this position, as it is once the automatic pairs are made.
spec fn once_paired(charge: Charge, at: Int, outcomes: [Outcome]) -> Charge {
  line = outcomes.find_where(outcome => outcome.charge == some(at)) else return charge
  Charge { ..charge, place: :on_line(line) }
}

spec fn puts_in_doubt(
  lines: [Line],
  charges: [Charge],
  outcomes: [Outcome],
  line: Int,
  charge: Int,
) -> Bool {
  0 <= line < lines.size
    and 0 <= charge < charges.size
    and is_held_by(lines, lines[line], once_paired(charges[charge], charge, outcomes))
}

table status_of(has_pair: Bool, is_held: Bool, is_claimed_as_card: Bool) -> Status {
  true  | _     | _     => :paired
  false | true  | _     => :needs_choice
  false | false | true  => :awaiting_charge
  false | false | false => :out_of_pocket
}

// Whether `moved` is the charge at this position, on a line that `pairs` gives it to if there is
// one.
spec fn is_moved(charges: [Charge], pairs: [Size?], at: Size, moved: Charge) -> Bool {
  at < charges.size
    and if pairs.has(some(at)) {
      moved.place is :on_line(line)
        and line < pairs.size
        and pairs[line] == some(at)
        and identical(moved, Charge { ..charges[at], place: :on_line(line) })
    } else {
      identical(moved, charges[at])
    }
}

// Puts each charge that was paired automatically on its line.
fn with_pairs(take charges: List<Charge>, pairs: [Size?]) -> List<Charge> {
  require every found in pairs {
    if found is some(charge) { charge < charges.size }
  }

  claim result.size == (old charges).size
  claim every at in 0..result.size { is_moved(old charges, pairs, at, result[at]) }

  for line, found in pairs {
    if found is some(charge) { charges[charge].place = :on_line(line) }
  }

  charges
}

// Returns an outcome for each line. Only the free charges are paired, so pass the others in the
// places that people have given them.
//
// These claims define the whole answer. What follows from them is in guarantees.stet.
pub fn pair(lines: [Line], take charges: List<Charge>) -> List<Outcome> {
  require every charge in charges { charge.has_place_in(lines) }

  spec given = old charges
  spec delays = runs.delays(lines, given)
  claim result.size == lines.size
  claim every outcome in result {
    if outcome.charge is some(charge) { charge < given.size }
  }

  // A line is paired automatically exactly when its run gives it a charge, or else it and a charge
  // are each other's best fit.
  claim every line in 0..lines.size {
    every charge in 0..given.size {
      (result[line].charge == some(charge))
        == (are_paired_by_run(lines, delays, given, line, charge)
          or are_best_fits(lines, delays, given, line, charge))
    }
  }

  claim every line in 0..lines.size {
    (result[line].status is :paired)
      == (lines[line].is_decided() or result[line].charge is not none)
  }

  // A line with no pair needs a choice exactly when some charge puts it in doubt.
  claim every line in 0..lines.size {
    if result[line].status is :needs_choice {
      any charge in 0..given.size { puts_in_doubt(lines, given, result, line, charge) }
    }
  }

  claim every line in 0..lines.size {
    if result[line].status is :awaiting_charge | :out_of_pocket {
      every charge in 0..given.size { not puts_in_doubt(lines, given, result, line, charge) }
    }
  }

  // Otherwise a cash line is reimbursed, and only a card line waits for its charge.
  claim every line in 0..lines.size {
    if result[line].status is :awaiting_charge { lines[line].is_claimed_as_card }
  }

  claim every line in 0..lines.size {
    if result[line].status is :out_of_pocket { not lines[line].is_claimed_as_card }
  }

  pairs = automatic.pairs(lines, runs.delays(lines, charges), charges)
  has_pair = List.filled_by(lines.size, at => lines[at].is_decided() or pairs[at] is not none)
  placed = with_pairs(take charges, pairs)
  is_held = holds.held_lines(lines, has_pair, placed)
  outcomes = List.filled_by(lines.size, at => Outcome {
    status: status_of(has_pair[at], is_held[at], lines[at].is_claimed_as_card),
    charge: pairs[at],
  })

  // So the charges that were searched for holds are the ones that the claims name.
  prove every at in 0..given.size { identical(placed[at], once_paired(given[at], at, outcomes)) }

  outcomes
}
