// Fares that the card charges a day or two late. Each is BVG, 3.50, and days are in March.
import json
import keys
import tasks
import server/scenarios
import ./database
import ./old_builds { after_upgrade, ann_id, old_charge, old_report, old_trip }
import ./scenes {
  Claimed, Office, bill_item, line, refusal, save, terms_json, with_bill, with_office,
}

with scenarios
with Keys, keys.KeyChecks = scenes.test_keys()

const trip_terms: Text = terms_json(last: 14, ground: 200)

fn fares(days: [Int], paid_with: Str = "company_card") -> List<Text> {
  days.map(day => line("ground", day, "BVG", "3.50", paid_with))
}

// Each charge's reference is its day.
fn charged(office: Office, days: [Int], merchant: Str = "BVG") -> List<Text> {
  days.map(day => office.charge("{day}", day, merchant, "3.50"))
}

// Returns the reference of each line's charge, or else its status, as in "awaiting_charge 2 3".
// A star marks a charge that a person chose.
fn pairs(office: Office, claimed: Claimed) -> Text {
  charges = json.parse(office.fay.get("/charges").body)
  report = json.parse(office.fay.get("/reports/{claimed.report}").body)
  var shown = List<Text>()
  for each in report.at("lines").items() {
    var word = each.at("status").text()
    for charge in charges.at("items").items() {
      if word == "paired" and each.at("charge_id").opt_int() == some(charge.at("id").int()) {
        word = charge.at("reference").text()
      }
    }

    shown.push(if each.at("chosen_by").opt_int() is none { word } else { "{word}*" })
  }

  shown.join(" ")
}

test "each fare gets the next day's charge, whichever came first" {
  are_charges_first = each(false, true)
  with_office(office => {
    if are_charges_first {
      for day in [5, 4, 3, 2] { office.add_charges(charged(office, [day])) }
    }

    claimed = office.file_approved(office.trip(trip_terms), fares([1, 2, 3, 4]))
    if not are_charges_first { office.add_charges(charged(office, [2, 3, 4, 5])) }
    expect pairs(office, claimed) == "2 3 4 5" and office.unexplained().is_empty()
    expect office.fay.settle(claimed.trip, "0.00").status() == 201
  })
}

test "a run goes on across trips, even if its lines and charges come at once" {
  is_at_once = each(false, true)
  with_office(office => {
    filed = tasks.map_index(if is_at_once { 3 } else { 2 }, i => {
      if i < 2 {
        return some(office.file_approved(office.trip(trip_terms), fares([1 + 2 * i, 2 + 2 * i])))
      }

      office.add_charges(charged(office, [2, 3, 4, 5]))
      none
    })

    if not is_at_once { office.add_charges(charged(office, [2, 3, 4, 5])) }
    both = filed.filter_map(claimed => copy claimed)
    expect both.map(claimed => pairs(office, claimed)) == ["2 3", "4 5"]
    expect office.unexplained().is_empty()
    for claimed in both {
      expect office.fay.settle(claimed.trip, "0.00").status() == 201
    }
  })
}

test "fares can be charged two days late" {
  with_office(office => {
    claimed = office.file_approved(office.trip(trip_terms), fares([1, 3, 5]))
    office.add_charges(charged(office, [3, 5, 7]))
    expect pairs(office, claimed) == "3 5 7"
  })
}

test "fares can be charged three days late, but not four" {
  (first, paired, left) = each((4, "4 5", ""), (5, "awaiting_charge 5", "6"))
  with_office(office => {
    claimed = office.file_approved(office.trip(trip_terms), fares([1, 2]))
    office.add_charges(charged(office, [first, first + 1]))
    expect pairs(office, claimed) == paired and office.unexplained().join(" ") == left
  })
}

test "a late charge can shorten the delay, and the trip stays settled" {
  with_office(office => {
    claimed = office.file_approved(office.trip(trip_terms), fares([1, 2, 3]))
    office.add_charges(charged(office, [2, 3, 4, 5]))
    expect pairs(office, claimed) == "2 3 4"
    expect office.fay.settle(claimed.trip, "0.00").status() == 201

    office.add_charges(charged(office, [1]))
    expect pairs(office, claimed) == "1 2 3" and office.unexplained() == ["4", "5"]
    expect office.standing(claimed.trip) == "settled 0.00"
  })
}

test "a fare with no charge only stops the run that it's in" {
  (last, paired) = each((12, "5 6 9 awaiting_charge"), (11, "needs_choice 5 9 awaiting_charge"))
  with_office(office => {
    claimed = office.file_approved(office.trip(trip_terms), fares([4, 5, 8, last]))
    office.add_charges(charged(office, [5, 6, 9]))
    expect pairs(office, claimed) == paired
  })
}

test "fares that are claimed as own money are paired once the last charge comes" {
  with_office(office => {
    claimed = office.file_approved(office.trip(trip_terms), fares([1, 2, 3], "own_money"))
    office.add_charges(charged(office, [2, 3]))
    expect pairs(office, claimed) == "needs_choice 2 3"

    office.add_charges(charged(office, [4]))
    expect pairs(office, claimed) == "2 3 4" and office.standing(claimed.trip) == "approved 0.00"
  })
}

test "ruling out one of a run's charges undoes its pairs, and reopens the trip" {
  with_office(office => {
    claimed = office.file_approved(office.trip(trip_terms), fares([1, 2, 3, 4]))
    office.add_charges(charged(office, [2, 3, 4, 5]))
    expect office.fay.settle(claimed.trip, "0.00").status() == 201

    expect office.fay.rule_out(claimed.lines[0], office.charge_id("2")).status() == 200
    expect pairs(office, claimed) == "awaiting_charge 2 3 4" and office.unexplained() == ["5"]
    expect office.standing(claimed.trip) == "reopened 0.00"
  })
}

test "a run doesn't give a fare the charge that was ruled out before it was filed again" {
  with_office(office => {
    first = office.file_approved(office.trip(trip_terms), fares([1, 2, 3], "own_money"))
    office.add_charges(charged(office, [2, 3, 4]))
    expect office.fay.rule_out(first.lines[0], office.charge_id("2")).status() == 200
    expect office.max.post("/reports/{first.report}/reject").status() == 200

    // The fare of March 1 is left to choose among the charges of March 2 to 4.
    again = office.file_approved(office.trip(trip_terms), fares([1, 2, 3], "own_money"))
    expect pairs(office, again) == "needs_choice 2 3" and office.unexplained() == ["4"]
    expect office.candidates(again.lines[0]) == ["2", "3", "4"]
  })
}

test "a run gives way to a choice or a list" {
  is_listed = each(false, true)
  with_office(office => {
    claimed = office.file_approved(office.trip(trip_terms), fares([1, 2, 3, 4]))
    office.add_charges(charged(office, [2, 3, 4, 5]))
    (last, charge) = (claimed.lines[3], office.charge_id("2"))
    if is_listed {
      expect office.fay.list(last, [charge]).json_at("charge_ids") == "[{charge}]"
      expect pairs(office, claimed) == "3 4 5 paired"
    } else {
      expect office.ann.choose(last, charge).status() == 200
      expect pairs(office, claimed) == "3 4 5 2*"
    }
  })
}

test "a run's charges need the same merchant, and not just a similar one" {
  (merchant, paired, left) =
    each(("BVG TICKET APP", "needs_choice 2", "3"), ("BVG 0042", "2 3", ""))
  with_office(office => {
    claimed = office.file_approved(office.trip(trip_terms), fares([1, 2]))
    office.add_charges(charged(office, [2, 3], merchant))
    expect pairs(office, claimed) == paired and office.unexplained().join(" ") == left
  })
}

test "a fare whose charge is still to come reopens a settled trip of its run" {
  with_office(office => {
    claimed = office.file_approved(office.trip(trip_terms), fares([1, 2]))
    office.add_charges(charged(office, [2, 3]))
    expect office.fay.settle(claimed.trip, "0.00").status() == 201

    later = office.file_approved(office.trip(trip_terms), fares([3]))
    expect pairs(office, claimed) == "awaiting_charge 2" and pairs(office, later) == "3"
    office.add_charges(charged(office, [4]))
    expect pairs(office, claimed) == "2 3" and office.standing(claimed.trip) == "reopened 0.00"
    expect office.fay.settle(claimed.trip, "0.00").status() == 201
  })
}

test "lodging is in no run" {
  with_office(office => {
    stays = [1, 2].map(day => {
      with_bill(line("lodging", day, "BVG", "3.50", "company_card"), [
        bill_item(day, "room", "3.50"),
      ])
    })

    claimed = office.file_approved(office.trip(trip_terms), stays)
    office.add_charges(charged(office, [2, 3]))
    expect pairs(office, claimed) == "needs_choice 2"
  })
}

test "a fare leaves its run when its report is rejected or withdrawn" {
  decision = each("reject", "withdraw")
  with_office(office => {
    (claimed, extra) = (
      office.file_approved(office.trip(trip_terms), fares([1, 2])),
      office.file_approved(office.trip(trip_terms), fares([3])),
    )
    office.add_charges(charged(office, [2, 3]))
    expect pairs(office, claimed) == "awaiting_charge 2"

    person = if decision == "reject" { office.max } else { office.ann }
    expect person.post("/reports/{extra.report}/{decision}").status() == 200
    expect pairs(office, claimed) == "2 3"
  })
}

test "a person chooses between two charges at the delay" {
  with_office(office => {
    claimed = office.file_approved(office.trip(trip_terms), fares([1, 2, 3]))
    office.add_charges(charged(office, [2, 3, 4]))
    _ = office.upload([office.charge("extra", 3, "BVG", "3.50")])
    expect pairs(office, claimed) == "2 needs_choice 4" and office.unexplained() == ["3", "extra"]

    expect office.ann.choose(claimed.lines[1], office.charge_id("extra")).status() == 200
    expect pairs(office, claimed) == "2 extra* 4" and office.unexplained() == ["3"]
  })
}

test "a run's pair holds a like cash line, though the charge is far from it" {
  with_office(office => {
    cash = line("ground", 1, "BVG Ticket App", "3.50", "own_money")
    claimed = office.file_approved(office.trip(trip_terms), fares([4, 5]) + [cash])
    office.add_charges(charged(office, [7, 8]))
    expect pairs(office, claimed) == "7 8 needs_choice"
  })
}

test "a trip waits for a report whose fare completes a run, and so releases a cash line" {
  with_office(office => {
    claimed = office.file_approved(
      office.trip(trip_terms),
      fares([2]) + [line("ground", 6, "Kiosk", "3.50", "own_money")],
    )
    office.add_charges(charged(office, [2, 3]))
    expect pairs(office, claimed) == "2 needs_choice"

    undecided = office.ann.file(office.trip(trip_terms), fares([1]))
    expect pairs(office, claimed) == "3 out_of_pocket"
    expect refusal(office.fay.settle(claimed.trip, "3.50")) == "409 open_items"
    office.approve(undecided)
    expect office.fay.settle(claimed.trip, "3.50").status() == 201
  })
}

// Fares on 1 and 2, with charges on 2 and 3, as they were paired before there were runs.
fn add_old_fares() {
  save([
    old_trip(last: 14, ground: 200),
    old_report(1, trip: 1),
    old_charge(12, "2027-03-02", "BVG", 3.50),
    old_charge(13, "2027-03-03", "BVG", 3.50),
    """
      insert into line (id, employee_id, trip_id, report_id, category, day, first_day, last_day,
        merchant, amount, paid_with, bill, status, charge_id)
      select id, {ann_id}, 1, 1, 'ground', day, day, day, 'BVG', 3.50, 'company_card', '[]',
        status, charge
      from (values
        (1, date '2027-03-01', 'awaiting_charge', null), (2, date '2027-03-02', 'paired', 12)
      ) as fare (id, day, status, charge)
      """,
  ])
}

test "fares that an older build paired stay as they are, until one of their amount changes" {
  after_upgrade(
    database.Migrations.steps,
    () => add_old_fares(),
    office => {
      before = office.ann.get("/reports/1")
      expect before.text_at("lines.0.status") == "awaiting_charge"
      expect before.int_at("lines.1.charge_id") == 12

      _ = office.add_charge("KIOSK", "3.50", "2027-03-14")
      after = office.ann.get("/reports/1")
      expect (after.int_at("lines.0.charge_id"), after.int_at("lines.1.charge_id")) == (12, 13)
    },
  )
}
