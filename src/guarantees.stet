// What `matching.pair` never does. Its own claims define its answer, and each of these follows from
// those. They're worded from the side of who would be harmed, so that a slip in a rule breaks one.
part of matching

// Whether it's on a line, or is private spending. Any other charge is free.
spec fn is_taken(charges: [Charge], outcomes: [Outcome], charge: Int) -> Bool {
  0 <= charge < charges.size
    and (not charges[charge].is_free()
      or any outcome in outcomes { outcome.charge == some(charge) })
}

spec fn is_on(charges: [Charge], outcomes: [Outcome], charge: Int, line: Int) -> Bool {
  0 <= charge < charges.size
    and 0 <= line < outcomes.size
    and ((charges[charge].place is :on_line(at) and at == line)
      or outcomes[line].charge == some(charge))
}

// ## Pairs

pub proof fn a_charge_gets_one_line(lines: [Line], charges: List<Charge>) {
  require every charge in charges { charge.has_place_in(lines) }

  claim if pair(lines, charges) returns outcomes {
    every line in 0..lines.size {
      if outcomes[line].charge is some(charge) {
        every other in 0..lines.size { other == line or outcomes[other].charge != some(charge) }
      }
    }
  }
}

pub proof fn decisions_stand(lines: [Line], charges: List<Charge>) {
  require every charge in charges { charge.has_place_in(lines) }

  // A charge isn't taken from where a person put it, and a line never loses what a person gave it.
  claim if pair(lines, charges) returns outcomes {
    every line in 0..lines.size {
      if outcomes[line].charge is some(charge) {
        charge < charges.size and charges[charge].is_free() and not lines[line].is_decided()
      }
    }
  }

  // Filing a line again doesn't get it paired against finance's ruling.
  claim if pair(lines, charges) returns outcomes {
    every line in 0..lines.size {
      every charge in 0..charges.size {
        if outcomes[line].charge == some(charge) { not was_ruled_out(lines[line], charges[charge]) }
      }
    }
  }
}

// Even in a run, a line never gets a charge that's ruled out, of another amount, over three days
// away, or with a name that begins otherwise.
pub proof fn a_pair_is_plausible(lines: [Line], charges: List<Charge>) {
  require every charge in charges { charge.has_place_in(lines) }

  claim if pair(lines, charges) returns outcomes {
    every line in 0..lines.size {
      every charge in 0..charges.size {
        if outcomes[line].charge == some(charge) {
          could_be_for(lines[line], charges[charge])
            and names_begin_alike(lines[line], charges[charge])
        }
      }
    }
  }
}

pub proof fn a_tie_needs_a_person(lines: [Line], charges: List<Charge>) {
  require every charge in charges { charge.has_place_in(lines) }

  spec delays = runs.delays(lines, charges)

  // However fits are scored, it never picks one of two charges that fit equally, unless a run has
  // taken the other before a line with no delay is matched.
  claim if pair(lines, charges) returns outcomes {
    every line in 0..lines.size {
      every charge in 0..charges.size {
        if outcomes[line].charge == some(charge) {
          every other in 0..charges.size {
            other == charge
              or not fit_equally(lines[line], delays[line], charges[charge], charges[other])
              or (delays[line] is none and is_taken_by_run(lines, delays, charges, other))
          }
        }
      }
    }
  }

  // A free charge of a line's amount and days is never passed over, whatever its name. So two that
  // tie are left to a person, and a card line doesn't wait for a charge that has already come.
  claim if pair(lines, charges) returns outcomes {
    every line in 0..lines.size {
      if outcomes[line].status is :awaiting_charge | :out_of_pocket {
        every charge in 0..charges.size {
          not could_be_for(lines[line], charges[charge]) or is_taken(charges, outcomes, charge)
        }
      }
    }
  }
}

// ## Reimbursing

pub proof fn a_doubtful_line_is_not_reimbursed(lines: [Line], charges: List<Charge>) {
  require every charge in charges { charge.has_place_in(lines) }

  // A line isn't left to be reimbursed if the card may have paid for it.
  claim if pair(lines, charges) returns outcomes {
    every line in 0..lines.size {
      if outcomes[line].status is :out_of_pocket {
        not lines[line].is_claimed_as_card and every charge in charges {
          not (could_be_for(lines[line], charge) and charge.is_named_like(lines[line]))
        }
      }
    }
  }

  // Nor while a charge that may have paid for it, even months ahead, is free.
  claim if pair(lines, charges) returns outcomes {
    every line in 0..lines.size {
      if outcomes[line].status is :out_of_pocket {
        every charge in 0..charges.size {
          not may_have_paid_for(lines[line], charges[charge]) or is_taken(charges, outcomes, charge)
        }
      }
    }
  }

  // Nor while the card has paid for a line that looks like it, whatever that charge looks like.
  claim if pair(lines, charges) returns outcomes {
    every line in 0..lines.size {
      if outcomes[line].status is :out_of_pocket {
        every other in 0..lines.size {
          every charge in 0..charges.size {
            if other != line and is_on(charges, outcomes, charge, other) {
              not could_be_one_expense(lines[line], lines[other], charges[charge])
                or lines[line].ruled_out.has(charges[charge].id)
            }
          }
        }
      }
    }
  }

  // Nor if finance ever left a charge on such a line, though that line's report is now void.
  claim if pair(lines, charges) returns outcomes {
    every line in 0..lines.size {
      if outcomes[line].status is :out_of_pocket {
        every charge in charges {
          lines[line].ruled_out.has(charge.id) or every void in charge.once_paid_for {
            not could_be_one_expense(lines[line], void, charge)
          }
        }
      }
    }
  }

  // Without this step, the claim about lines that look alike takes a long search.
  prove if pair(lines, charges) returns outcomes {
    every charge in 0..charges.size {
      every other in 0..lines.size {
        if is_on(charges, outcomes, charge, other) {
          once_paired(charges[charge], charge, outcomes).place == :on_line(other)
        }
      }
    }
  }
}

// A line isn't reimbursed because its traveler chose the charge that held it for another merchant's
// line.
pub proof fn a_travelers_word_releases_no_line(lines: [Line], charges: List<Charge>) {
  require every charge in charges { charge.has_place_in(lines) }

  claim if pair(lines, charges) returns outcomes {
    every line in 0..lines.size {
      if outcomes[line].status is :out_of_pocket {
        every charge in charges {
          if charge.place is :on_line(other) and rests_on_travelers_word(lines[other], charge) {
            not holds_while_free(lines[line], charge)
              and not could_pay_for_twin(lines, lines[line], charge)
          }
        }
      }
    }
  }
}
