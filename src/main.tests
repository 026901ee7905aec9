// Takes random steps on two trips that overlap, and checks the rules of NOTES.md after each. The
// model keeps its own books, in whole units, and calls none of the service's code.
import keys
import random
import server/scenarios
import server/test_db
import ./scenes { Office, meal_day, taxi, terms_json, with_office }

with scenarios
with Keys, keys.KeyChecks = scenes.test_keys()

const ground_limit = 100
const daily_allowance = 60

data Ride { id: Int, report: Int, trip: Int, day: Int, amount: Int, is_card: Bool }
data Swipe { id: Int, reference: Text, day: Int, amount: Int, is_cab: Bool }
data MealClaim { report: Int, trip: Int, day: Int }

data Books {
  trips: List<Int>,
  paid: Map<Int, Int>,
  reports: List<Int> = [],
  rides: List<Ride> = [],
  swipes: List<Swipe> = [],
  meals: List<MealClaim> = [],
  ruled_out: List<(Int, Int)> = [],
}

fn pick<T: Copy>(edit rng: random.Rng, items: [T]) -> T? {
  if items.is_empty() { none } else { items[rng.below(items.size)] }
}

fn Books.take_step(edit self, office: Office, edit rng: random.Rng) {
  (trip, day, amount) = (@trips[rng.below(2)], 1 + rng.below(8), [30, 45, 80][rng.below(3)])
  match rng.below(10) {
    0 | 1 => {
      is_card = rng.below(4) == 0
      paid_with = if is_card { "company_card" } else { "own_money" }
      filed = office.ann.file(trip, [taxi(day, "{amount}", paid_with)])
      report = filed.int_at("id")
      @reports.push(report)
      @rides.push(Ride { id: filed.int_at("lines.0.id"), report, trip, day, amount, is_card })
    }
    2 => {
      reference = "r{@swipes.size}"
      is_cab = rng.below(3) > 0
      merchant = if is_cab { "YELLOW CAB" } else { "XQZ PAYMENTS" }
      _ = office.upload([office.charge(reference, day, merchant, "{amount}")])
      @swipes.push(Swipe { id: office.charge_id(reference), reference, day, amount, is_cab })
    }
    3 => {
      filed = office.ann.file_meals(trip, [meal_day(day)])
      expect filed.status() == if @meals.any(each => each.day == day) { 409 } else { 201 }
      if filed.status() != 201 { return }
      @reports.push(filed.int_at("id"))
      @meals.push(MealClaim { report: filed.int_at("id"), trip, day })
    }
    4 => {
      report = pick(edit rng, @reports) else return
      if office.max.post("/reports/{report}/reject").status() != 200 { return }
      @rides.retain(each => each.report != report)
      @meals.retain(each => each.report != report)
    }
    5 | 6 => {
      ride = pick(edit rng, @rides) else return
      swipe = pick(edit rng, @swipes.filter(each => each.amount == ride.amount)) else return
      match rng.below(3) {
        0 => _ = office.ann.choose(ride.id, swipe.id)
        1 => _ = office.fay.choose(ride.id, swipe.id)
        else => {
          expect office.fay.rule_out(ride.id, swipe.id).status() == 200
          @ruled_out.push((ride.id, swipe.id))
        }
      }
    }
    7 => {
      expect office.fay.advance(trip, "10").status() == 201
      @paid.get_or_insert(trip, 0) += 10
    }
    else => {
      for report in @reports { _ = office.max.post("/reports/{report}/approve") }
      balance = office.settlement(trip).text_at("balance")
      if office.fay.settle(trip, balance).status() != 201 { return }
      @paid.get_or_insert(trip, 0) += balance.trim_suffix(".00").to_int() else panic("it's whole")
    }
  }
}

fn Books.rivals(self, ride: Ride) -> List<Swipe> {
  @swipes.filter(swipe => {
    swipe.amount == ride.amount
      and (swipe.day - ride.day).abs() <= 3
      and not @ruled_out.has((ride.id, swipe.id))
  })
}

// Whether a person has to look at the charge before this ride, which has no pair, is settled.
fn Books.is_held_by(self, ride: Ride, swipe: Swipe) -> Bool {
  if swipe.amount != ride.amount or @ruled_out.has((ride.id, swipe.id)) { return false }
  is_near = (swipe.day - ride.day).abs() <= 3
  other = line_of(swipe)
    else return is_near or (not ride.is_card and swipe.is_cab and swipe.day < ride.day)

  is_double = @rides.any(each => each.id == other and (each.day - ride.day).abs() <= 3)
  not ride.is_card and (is_double or (is_near and swipe.is_cab))
}

// Returns the ids of the charges that are paired with the trip's lines.
fn Books.check_trip(self, office: Office, trip: Int) -> List<Int> {
  var by_card = 0, by_ann = 0, is_open = false, paired = List<Int>()
  for ride in @rides.filter(each => each.trip == trip) {
    shown = office.ann.get("/reports/{ride.report}")
    status = shown.text_at("lines.0.status")
    rivals = @rivals(ride)
    if status == "paired" {
      charge = shown.int_at("lines.0.charge_id")
      paired.push(charge)
      if not shown.contains("chosen_by") {
        mine = rivals.first_where(swipe => swipe.id == charge) else panic("a pair has to fit")
        twins = rivals.filter(swipe => swipe.is_cab and swipe.day == mine.day)
        expect mine.is_cab and twins.count(swipe => not is_chosen(swipe.id)) == 1
      }
    } else {
      holding = @swipes.filter(swipe => @is_held_by(ride, swipe))
      unheld = if ride.is_card { "awaiting_charge" } else { "out_of_pocket" }
      expect status == if holding.is_empty() { unheld } else { "needs_choice" }

      candidates = @swipes.filter(swipe => rivals.has(swipe) or holding.has(swipe))
      expect office.candidates(ride.id) == candidates.map(swipe => swipe.reference)
    }

    if status == "paired" or ride.is_card { by_card += ride.amount }
    if status == "out_of_pocket" { by_ann += ride.amount }
    if status != "paired" and status != "out_of_pocket" { is_open = true }
  }

  meals = daily_allowance * @meals.count(each => each.trip == trip)
  balance = min(by_card + by_ann, ground_limit) + meals - by_card - (@paid.get(trip) else 0)
  settlement = office.settlement(trip)
  expect settlement.text_at("balance") == "{balance}.00"
  if settlement.text_at("status") == "settled" { expect balance == 0 and not is_open }
  paired
}

fn is_chosen(charge: Int) -> Bool {
  chosen = test_db.rows("select charge_id from line where chosen_by is not null")
  chosen.any(row => row[0] == some("{charge}"))
}

fn line_of(swipe: Swipe) -> Int? {
  pairs = test_db.rows("select charge_id, id from line where charge_id is not null")
  pair = try pairs.first_where(row => row[0] == some("{swipe.id}"))
  (try pair[1]).to_int()
}

test "the rules hold after every step" {
  set_time_limit(120s)
  var rng = random.new(u64(each(0..12)))
  with_office(office => {
    var books = Books { trips: List.filled_by(2, _ => office.trip(terms_json(1, 8))), paid: Map() }
    for _ in 0..40 {
      books.take_step(office, edit rng)

      // Every charge is on exactly one line or on the unexplained list.
      paired = books.trips.flat_map(trip => books.check_trip(office, trip))
      listed = office.fay.get("/charges/unexplained")
      unexplained =
        List.filled_by(listed.int_at("items.size"), at => listed.int_at("items.{at}.id"))
      expect (paired + unexplained).sorted() == books.swipes.map(swipe => swipe.id)
    }
  })
}
