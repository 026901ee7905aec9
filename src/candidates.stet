// Finds the charges that a traveler may choose among for a line.
import ./holds { is_held_by, may_have_paid_for, paid_for_void_twin }
import ./matching { Charge, Line, could_be_for, days_outside, is_near }

// A line keeps to the charges near it if it has one of them, or one that finance chose.
spec fn is_tied_down(lines: [Line], charges: [Charge], line: Size) -> Bool {
  line < lines.size and any own in charges {
    own.place == :on_line(line)
      and (could_be_for(lines[line], own) or lines[line].decision != :travelers_choice)
  }
}

// Returns the positions of the charges that could be for the line at this position. Each charge has
// to be in its place, whether a person put it there or it was paired automatically.
pub fn of(lines: [Line], charges: [Charge], line: Size) -> List<Size> {
  require line < lines.size
  require every charge in charges { charge.has_place_in(lines) }

  claim every at in result { at < charges.size }

  // They're the charges near the line, whatever their merchants. Unless it's tied down, they're
  // also its own, and those that hold it or would if it had none.
  claim every at in 0..charges.size {
    result.has(at)
      == (could_be_for(lines[line], charges[at])
        or (not is_tied_down(lines, charges, line)
          and (charges[at].place == :on_line(line) or is_held_by(lines, lines[line], charges[at]))))
  }

  // Choosing a free charge releases the lines that it held. So a traveler can't take one from afar,
  // except for a cash line that it may have paid for, and which then isn't reimbursed.
  claim every at in result {
    if charges[at].place is not :on_line(_) and days_outside(lines[line], charges[at].day) > 3 {
      not lines[line].is_claimed_as_card
        and (may_have_paid_for(lines[line], charges[at])
          or paid_for_void_twin(lines[line], charges[at]))
    }
  }

  // Nor can they overrule finance by choosing a charge that it has ruled out.
  claim every at in result {
    charges[at].place == :on_line(line) or not lines[line].ruled_out.has(charges[at].id)
  }

  // A line with a pair isn't held, and mustn't take the charge that holds another. But a traveler
  // who chose a far charge for a held line can still choose again.
  only_near = charges.any(own => {
    own.place == :on_line(line)
      and (is_near(lines[line], own) or lines[line].decision != :travelers_choice)
  })

  List.filled_by(charges.size, at => Size(at)).filter(at => {
    if is_near(lines[line], charges[at]) { return true }
    not only_near
      and (charges[at].place == :on_line(line) or holds.holds_line(charges[at], lines[line], lines))
  })
}
