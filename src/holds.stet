// Decides which charges hold a line that has no pair, so that a person has to look at it before
// it's settled. `is_held_by` is the whole rule, and both public functions are proved to follow it.
//
// A line's twin is another line that may be the same expense, claimed a second time.
import ./automatic { may_be_paired, may_get }
import ./matching { Charge, Line, Outcome, Status, could_be_for, is_near, max_days_apart }
import ./merchants
import ./terms { Money }

const max_days_ahead = 365
const min_large_amount: Money = 100

// ## The rules, for the claims

// It has the line's amount, and is from a year before the line to just after it. Its name only
// clears it of a small expense that's neither a flight nor a hotel.
pub spec fn may_have_paid_for(line: Line, charge: Charge) -> Bool {
  line.amount == charge.amount
    and (charge.is_named_like(line) or line.category is :airfare | :lodging or line.amount >= 100)
    and line.first_day - 365 <= charge.day <= line.last_day + 3
    and not line.ruled_out.has(charge.id)
}

// The charge is one that paid for `other`.
pub spec fn could_be_one_expense(line: Line, other: Line, charge: Charge) -> Bool {
  (line.amount == other.amount or line.amount == charge.amount)
    and charge.amount > 0
    and merchants.likeness(line.merchant, other.merchant) != :different
    and other.first_day <= line.last_day + 3
    and line.first_day <= other.last_day + 3
}

pub spec fn paid_for_void_twin(line: Line, charge: Charge) -> Bool {
  not line.ruled_out.has(charge.id)
    and any void in charge.once_paid_for { could_be_one_expense(line, void, charge) }
}

// The charge is on this line, and only the traveler says that it belongs there.
pub spec fn rests_on_travelers_word(line: Line, charge: Charge) -> Bool {
  line.decision == :travelers_choice and not charge.is_named_like(line)
}

// Whether the charge, if it were free, could be paired with a twin of this line, and so hold it.
pub spec fn could_pay_for_twin(lines: [Line], line: Line, charge: Charge) -> Bool {
  not line.is_claimed_as_card and not line.ruled_out.has(charge.id) and any twin in lines {
    may_be_paired(twin, charge) and could_be_one_expense(line, twin, charge)
  }
}

pub spec fn holds_while_free(line: Line, charge: Charge) -> Bool {
  could_be_for(line, charge)
    or (not line.is_claimed_as_card
      and (may_have_paid_for(line, charge) or paid_for_void_twin(line, charge)))
}

// The charge is on the line `other`.
spec fn holds_while_on(other: Line, lines: [Line], line: Line, charge: Charge) -> Bool {
  not line.is_claimed_as_card
    and not line.ruled_out.has(charge.id)
    and (could_be_one_expense(line, other, charge)
      or paid_for_void_twin(line, charge)
      or (could_be_for(line, charge) and charge.is_named_like(line))
      or (rests_on_travelers_word(other, charge)
        and (holds_while_free(line, charge) or could_pay_for_twin(lines, line, charge))))
}

// Private spending is like a charge on a line that looks like no other.
spec fn holds_while_private(line: Line, charge: Charge) -> Bool {
  not line.is_claimed_as_card
    and (paid_for_void_twin(line, charge)
      or (could_be_for(line, charge) and charge.is_named_like(line)))
}

// Whether the charge holds this line, or would if the line had no pair.
pub spec fn is_held_by(lines: [Line], line: Line, charge: Charge) -> Bool {
  match charge.place {
    :free => holds_while_free(line, charge)
    :private => holds_while_private(line, charge)
    :on_line(other) => other < lines.size and holds_while_on(lines[other], lines, line, charge)
  }
}

// ## Finding the holds

// Whether the charge could have paid for this line in advance, going by its amount and date.
fn is_ahead(line: Line, charge: Charge) -> Bool {
  line.amount == charge.amount and 0 < line.first_day - charge.day <= max_days_ahead
}

// A statement's name for a booking may have a ticket number or a town, or be an agent's. No rule
// for names catches them all, so these lines don't rely on one.
fn may_be_booking(line: Line) -> Bool {
  line.category is :airfare | :lodging or line.amount >= min_large_amount
}

// This leaves out their amounts, since a list can make those differ.
fn are_twin_lines(line: Line, other: Line) -> Bool {
  max(line.first_day - other.last_day, other.first_day - line.last_day) <= max_days_apart
    and merchants.likeness(line.merchant, other.merchant) != :different
}

// Whether the line may claim again what this charge paid for `other`. With a list, it could do that
// by the other line's amount or by the charge's.
fn may_claim_twice(line: Line, other: Line, charge: Charge) -> Bool {
  charge.amount > 0
    and (line.amount == other.amount or line.amount == charge.amount)
    and are_twin_lines(line, other)
}

// Whether the traveler chose the charge for another merchant's line, and finance hasn't.
fn is_unconfirmed(charge: Charge, lines: [Line]) -> Bool {
  require charge.has_place_in(lines)
  claim result
    == (charge.place is :on_line(other) and rests_on_travelers_word(lines[other], charge))

  :on_line(at) = charge.place else return false
  lines[at].decision == :travelers_choice and not charge.is_named_like(lines[at])
}

// An unconfirmed choice may have taken its charge from `twin`, so it still holds what it would from
// there.
fn holds_through(twin: Line, line: Line, charge: Charge) -> Bool {
  not line.is_claimed_as_card
    and not line.ruled_out.has(charge.id)
    and may_get(twin, charge)
    and may_claim_twice(line, twin, charge)
}

fn is_held_through_twin(line: Line, twins: [Line], unconfirmed: [Charge]) -> Bool {
  not line.is_claimed_as_card and twins.any(twin => {
    are_twin_lines(line, twin) and unconfirmed.any(charge => holds_through(twin, line, charge))
  })
}

// Every way to hold a line that doesn't take a search for its twins.
fn holds_directly(charge: Charge, line: Line, lines: [Line]) -> Bool {
  require charge.has_place_in(lines)

  // A statement may call a merchant something else entirely, so the name doesn't clear it.
  if charge.is_free() and is_near(line, charge) { return true }
  if line.is_claimed_as_card or line.ruled_out.has(charge.id) { return false }

  // A report with any mistake is filed again, and that doesn't change what the card paid for.
  if charge.once_paid_for.any(void => may_claim_twice(line, void, charge)) { return true }

  if charge.is_free() or is_unconfirmed(charge, lines) {
    if is_near(line, charge) { return true }

    // A ticket is often bought weeks before the day that's claimed.
    if is_ahead(line, charge) and (may_be_booking(line) or charge.is_named_like(line)) {
      return true
    }
  }

  // The same expense may have been claimed twice, once as a card payment and once for repayment.
  (charge.place is :on_line(other) and may_claim_twice(line, lines[other], charge))
    or (is_near(line, charge) and charge.is_named_like(line))
}

pub fn holds_line(charge: Charge, line: Line, lines: [Line]) -> Bool {
  require charge.has_place_in(lines)
  claim result == is_held_by(lines, line, charge)

  holds_directly(charge, line, lines)
    or (is_unconfirmed(charge, lines) and lines.any(twin => holds_through(twin, line, charge)))
}

// Returns whether any charge holds each line. One that has a pair is never held.
pub fn held_lines(lines: [Line], has_pair: [Bool], charges: [Charge]) -> List<Bool> {
  require has_pair.size == lines.size
  require every charge in charges { charge.has_place_in(lines) }

  claim result.size == lines.size
  claim every at in 0..lines.size {
    result[at]
      == (not has_pair[at] and any charge in charges { is_held_by(lines, lines[at], charge) })
  }

  // Trying every line with every twin and every charge would take too long.
  unconfirmed = charges.filter(charge => is_unconfirmed(charge, lines))
  displaced = lines.filter(twin => unconfirmed.any(charge => may_get(twin, charge)))
  List.filled_by(lines.size, at => {
    not has_pair[at]
      and (is_held_through_twin(lines[at], displaced, unconfirmed)
        or charges.any(charge => holds_directly(charge, lines[at], lines)))
  })
}
