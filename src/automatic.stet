// Decides which lines are paired with which charges without asking anyone. A line's `delay` is
// that of its run, from runs.stet.
import ./matching { Charge, Line, could_be_for, days_apart, days_outside, is_near, max_days_apart }
import ./merchants
import ./runs { Delay }

// ## The rules, for the claims

spec fn has_same_merchant(line: Line, charge: Charge) -> Bool {
  merchants.likeness(line.merchant, charge.merchant) is :same
}

// Any like name is enough to ask a person, but not to pair without one.
pub spec fn names_begin_alike(line: Line, charge: Charge) -> Bool {
  merchants.likeness(line.merchant, charge.merchant) is :same | :similar
}

// Finance ruled the charge out for this cash line, as that was filed before.
pub spec fn was_ruled_out(line: Line, charge: Charge) -> Bool {
  not line.is_claimed_as_card and any void in charge.once_ruled_out_for {
    void.day == line.day
      and void.amount == line.amount
      and merchants.likeness(void.merchant, line.merchant) is :same
  }
}

// Whether the line could get the charge automatically, if that were free.
pub spec fn may_be_paired(line: Line, charge: Charge) -> Bool {
  not line.is_decided()
    and could_be_for(line, charge)
    and names_begin_alike(line, charge)
    and not was_ruled_out(line, charge)
}

// Whether the line's run could give it this charge.
spec fn is_at_delay(line: Line, delay: Delay?, charge: Charge) -> Bool {
  delay is some(days)
    and charge.day == line.first_day + days
    and line.amount == charge.amount
    and has_same_merchant(line, charge)
    and not line.is_decided()
    and charge.is_free()
    and not line.ruled_out.has(charge.id)
    and not was_ruled_out(line, charge)
}

// The line is in a run, and this is the only charge at its delay.
spec fn is_sole_fare(line: Line, delay: Delay?, charges: [Charge], charge: Int) -> Bool {
  0 <= charge < charges.size
    and is_at_delay(line, delay, charges[charge])
    and every other in 0..charges.size {
      other == charge or not is_at_delay(line, delay, charges[other])
    }
}

pub spec fn are_paired_by_run(
  lines: [Line],
  delays: [Delay?],
  charges: [Charge],
  line: Int,
  charge: Int,
) -> Bool {
  0 <= line < lines.size
    and delays.size == lines.size
    and is_sole_fare(lines[line], delays[line], charges, charge)
    and every other in 0..lines.size {
      other == line or not is_sole_fare(lines[other], delays[other], charges, charge)
    }
}

pub spec fn is_taken_by_run(
  lines: [Line],
  delays: [Delay?],
  charges: [Charge],
  charge: Int,
) -> Bool {
  any line in 0..lines.size { are_paired_by_run(lines, delays, charges, line, charge) }
}

// Each fits the other better than anything else does, leaving out the charges that runs have taken.
pub spec fn are_best_fits(
  lines: [Line],
  delays: [Delay?],
  charges: [Charge],
  line: Int,
  charge: Int,
) -> Bool {
  0 <= line < lines.size
    and delays.size == lines.size
    and 0 <= charge < charges.size
    and delays[line] is none
    and not is_taken_by_run(lines, delays, charges, charge)
    and fit(lines[line], delays[line], charges[charge]) > 0
    and every other in 0..charges.size {
      other == charge
        or is_taken_by_run(lines, delays, charges, other)
        or fit(lines[line], delays[line], charges[other])
          < fit(lines[line], delays[line], charges[charge])
    }
    and every other in 0..lines.size {
      other == line
        or fit(lines[other], delays[other], charges[charge])
          < fit(lines[line], delays[line], charges[charge])
    }
}

spec fn is_sole_best(fits: [Int], at: Int) -> Bool {
  0 <= at < fits.size
    and fits[at] > 0
    and every other in 0..fits.size { other == at or fits[other] < fits[at] }
}

// Whether `other` is as good a charge for the line as `charge` is, however fits are scored.
pub spec fn fit_equally(line: Line, delay: Delay?, charge: Charge, other: Charge) -> Bool {
  other.is_free()
    and not line.ruled_out.has(other.id)
    and not was_ruled_out(line, other)
    and other.amount == charge.amount
    and days_apart(line, other) == days_apart(line, charge)
    and (delay is none or other.day == charge.day)
    and merchants.likeness(line.merchant, other.merchant)
      == merchants.likeness(line.merchant, charge.merchant)
}

// ## How well a charge fits a line

// Only a person may pair the two. The charge still holds the line, until finance rules again.
pub fn is_barred(line: Line, charge: Charge) -> Bool {
  claim result == was_ruled_out(line, charge)

  not line.is_claimed_as_card and charge.once_ruled_out_for.any(void => {
    (void.day, void.amount) == (line.day, line.amount)
      and merchants.likeness(void.merchant, line.merchant) is :same
  })
}

// The kinds of fit, from the worst to the best.
type Grade = similar_merchant | same_merchant | at_runs_delay

// Returns none if the line can't get the charge automatically, even if that's free. This can run
// 50 million times for one change, so it's inlined.
inline fn grade_by_name(line: Line, charge: Charge) -> Grade? {
  if line.is_decided() or not is_near(line, charge) or is_barred(line, charge) { return none }
  match merchants.likeness(line.merchant, charge.merchant) {
    :same => :same_merchant
    :similar => :similar_merchant
    :related | :different => none
  }
}

pub fn may_get(line: Line, charge: Charge) -> Bool {
  claim result == may_be_paired(line, charge)

  grade_by_name(line, charge) is not none
}

// Each grade is worth more than any difference in days.
fn score(grade: Grade, days_off: Int) -> Int { (Int(grade) + 1) * (max_days_apart + 1) - days_off }

// How well a charge fits a line, or 0 if the two mustn't be paired automatically. A run's delay
// counts first, then the merchant, and then the date.
fn fit(line: Line, delay: Delay?, charge: Charge) -> Int {
  claim result >= 0
  claim (result > 0)
    == (may_be_paired(line, charge)
      and charge.is_free()
      and (delay is none or is_at_delay(line, delay, charge)))

  if not charge.is_free() { return 0 }
  grade = grade_by_name(line, charge) else return 0
  days_late = delay else return score(grade, days_apart(line, charge))

  // A line with a delay takes nothing else.
  is_runs_fare = grade is :same_merchant and charge.day == line.first_day + days_late
  if is_runs_fare { score(:at_runs_delay, 0) } else { 0 }
}

// A fit at a run's delay beats any other. Among the others, the same merchant beats a similar one,
// and then the nearer day wins. Nothing else breaks a tie.
pub proof fn fits_are_ranked(
  line: Line,
  delay: Delay?,
  charge: Charge,
  other_line: Line,
  other_delay: Delay?,
  other_charge: Charge,
) {
  require fit(line, delay, charge) > 0, fit(other_line, other_delay, other_charge) > 0

  claim (fit(line, delay, charge) > fit(other_line, other_delay, other_charge))
    == if delay is not none or other_delay is not none {
      other_delay is none
    } else if has_same_merchant(line, charge) == has_same_merchant(other_line, other_charge) {
      days_outside(line, charge.day) < days_outside(other_line, other_charge.day)
    } else {
      has_same_merchant(line, charge)
    }
}

// ## Finding the pairs

// Returns the position of the best fit, unless nothing fits or there's a tie.
fn sole_best(fits: [Int]) -> Size? {
  claim every at in 0..fits.size { (result == some(at)) == is_sole_best(fits, at) }
  claim if result is some(at) { at < fits.size }

  best = try fits.find_max_by(each => each)
  if fits[best] <= 0 { return none }
  for at, each in fits {
    if at != best and each == fits[best] { return none }
  }

  best
}

fn sole_fare(line: Line, delay: Delay?, charges: [Charge]) -> Size? {
  claim every at in 0..charges.size {
    (result == some(at)) == is_sole_fare(line, delay, charges, at)
  }

  claim if result is some(at) { at < charges.size }

  if delay is none { return none }
  sole_best(charges.map(charge => fit(line, delay, charge)))
}

// Returns the charge that this line wants, unless another line wants it too.
fn unshared(wanted: [Size?], line: Size) -> Size? {
  require line < wanted.size
  claim result
    == if every other in 0..wanted.size { other == line or wanted[other] != wanted[line] } {
      wanted[line]
    } else {
      none
    }

  charge = try wanted[line]
  for other, found in wanted {
    if other != line and found == some(charge) { return none }
  }

  charge
}

// Returns the position of the charge that each line gets from its run.
fn run_pairs(lines: [Line], delays: [Delay?], charges: [Charge]) -> List<Size?> {
  require delays.size == lines.size

  claim result.size == lines.size
  claim every found in result {
    if found is some(charge) { charge < charges.size }
  }

  claim every line in 0..lines.size {
    every charge in 0..charges.size {
      (result[line] == some(charge)) == are_paired_by_run(lines, delays, charges, line, charge)
    }
  }

  // A run's delay leaves each line a charge of its own. That's only tested, so it isn't relied on.
  wanted = List.filled_by(lines.size, line => sole_fare(lines[line], delays[line], charges))
  List.filled_by(lines.size, line => unshared(wanted, line))
}

fn best_charge(line: Line, delay: Delay?, charges: [Charge], is_left: [Bool]) -> Size? {
  require is_left.size == charges.size
  claim if result is some(at) { at < charges.size }
  claim every at in 0..charges.size {
    (result == some(at))
      == (delay is none
        and is_left[at]
        and fit(line, delay, charges[at]) > 0
        and every other in 0..charges.size {
          other == at
            or not is_left[other]
            or fit(line, delay, charges[other]) < fit(line, delay, charges[at])
        })
  }

  if delay is not none { return none }
  sole_best(List.filled_by(charges.size, at => if is_left[at] {
    fit(line, delay, charges[at])
  } else {
    0
  }))
}

fn best_line(charge: Charge, lines: [Line], delays: [Delay?]) -> Size? {
  require delays.size == lines.size
  claim every at in 0..lines.size {
    (result == some(at))
      == (fit(lines[at], delays[at], charge) > 0 and every other in 0..lines.size {
        other == at or fit(lines[other], delays[other], charge) < fit(lines[at], delays[at], charge)
      })
  }

  sole_best(List.filled_by(lines.size, line => fit(lines[line], delays[line], charge)))
}

// Returns the position of each line's charge.
pub fn pairs(lines: [Line], delays: [Delay?], charges: [Charge]) -> List<Size?> {
  require delays.size == lines.size

  claim result.size == lines.size
  claim every found in result {
    if found is some(charge) { charge < charges.size }
  }

  // No charge is given to two lines.
  claim every line in 0..lines.size {
    every other in 0..lines.size {
      other == line or result[line] is none or result[other] != result[line]
    }
  }

  claim every line in 0..lines.size {
    every charge in 0..charges.size {
      (result[line] == some(charge))
        == (are_paired_by_run(lines, delays, charges, line, charge)
          or are_best_fits(lines, delays, charges, line, charge))
    }
  }

  by_run = run_pairs(lines, delays, charges)
  is_left = List.filled_by(charges.size, at => not by_run.has(some(at)))
  prove every at in 0..charges.size {
    is_left[at] == not is_taken_by_run(lines, delays, charges, at)
  }

  // A charge's best line is only looked for if some line wants that charge, and then only once.
  wanted =
    List.filled_by(lines.size, line => best_charge(lines[line], delays[line], charges, is_left))
  best_lines = List.filled_by(charges.size, at => {
    if wanted.has(some(at)) { best_line(charges[at], lines, delays) } else { none }
  })

  prove every line in 0..lines.size {
    every charge in 0..charges.size {
      (wanted[line] == some(charge) and best_lines[charge] == some(line))
        == are_best_fits(lines, delays, charges, line, charge)
    }
  }

  List.filled_by(lines.size, line => {
    if wanted[line] is some(charge) and best_lines[charge] == some(line) {
      wanted[line]
    } else {
      by_run[line]
    }
  })
}
