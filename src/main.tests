// Takes random steps on two trips that overlap, in the service and in the books of model.tests. It
// compares each reply, and after each step every line, settlement and unexplained charge.
import json
import keys
import random { Rng }
import server/scenarios { Reply }
import ./model { Books, Charge, Item, Line, Meals, Report, Shop, Terms, Trip }
import ./scenes { Office, march, with_office }

with scenarios
with Keys, keys.KeyChecks = scenes.test_keys()

// ## Random inputs. There are few values of each, so that ties and overlaps are common.

fn pick<T: Copy>(edit rng: Rng, items: [T]) -> T? {
  if items.is_empty() { none } else { items[rng.below(items.size)] }
}

fn one_of<T: Copy>(edit rng: Rng, items: [T]) -> T { items[rng.below(items.size)] }

const limited: List<Text> = ["airfare", "ground", "lodging", "fees", "other"]
const prices: List<Int> = [45_05, 45_05, 45_05, 45_06, 180_33]

fn draw_terms(edit rng: Rng) -> Terms {
  var limits = Map<Text, Int>()
  for category in limited {
    limits[category] = one_of(edit rng, [0, 60_01, 100_00, 400_00])
  }

  Terms {
    first: 3 + rng.below(3),
    last: 7 + rng.below(3),
    limits,
    nightly: one_of(edit rng, [20_00, 70_50]),
    daily: one_of(edit rng, [60_00, 33_35]),
  }
}

// One bill in three has no rooms.
fn draw_bill(edit rng: Rng, total: Int) -> List<Item> {
  night = 2 + rng.below(7)
  kind = one_of<Text>(edit rng, ["room", "room", "room_tax"])
  extra = one_of<Text>(edit rng, ["parking", "internet", "minibar", "meals"])
  [
    Item { day: night, kind, cents: total - 19_18 },
    Item { day: night + rng.below(2), kind, cents: 10_00 },
    Item { day: night, kind: "room_tax", cents: 5_17 },
    Item { day: night + rng.below(3), kind: extra, cents: 4_01 },
  ]
}

fn draw_line(edit rng: Rng, trip: Int) -> Line {
  category = one_of(edit rng, limited + ["ground", "lodging", "lodging", "meals", "personal"])
  cents = one_of(edit rng, prices)
  bill = if category == "lodging" { draw_bill(edit rng, cents) } else { [] }
  (day, shop, is_card) = (1 + rng.below(12), one_of(edit rng, Shop.all), rng.below(4) == 0)
  Line { trip, category, day, shop, cents, is_card, bill }
}

// ## Requests and replies

fn money(cents: Int) -> Text {
  "{if cents < 0 { "-" } else { "" }}{cents.abs() / 100}.{(cents.abs() % 100).zero_pad(2)}"
}

fn terms_json(terms: Terms) -> Text {
  limits = terms.limits.map((category, cents) => "\"{category}\":{money(cents)}")
  """
    \{"first_day":"{march(terms.first)}","last_day":"{march(terms.last)}",
    "limits":\{{limits.join(",")}},
    "nightly_room_limit":{money(terms.nightly)},"daily_meal_allowance":{money(terms.daily)}}
    """
}

fn line_json(line: Line) -> Text {
  paid_with = if line.is_card { "company_card" } else { "own_money" }
  plain = scenes.line(line.category, line.day, line.shop.written, money(line.cents), paid_with)
  scenes.with_bill(
    plain,
    line.bill.map(item => scenes.bill_item(item.day, item.kind, money(item.cents))),
  )
}

fn ids_in(page: Reply) -> List<Int> {
  List.filled_by(page.int_at("items.size"), at => page.int_at("items.{at}.id"))
}

// ## Steps

data Run { office: Office, books: Books, rng: Rng, has_lists: Bool }

fn Run.reopen(edit self, id: Int) {
  for edit trip in @books.trips {
    if trip.id == id and trip.status == "settled" { trip.status = "reopened" }
  }
}

fn Run.add_report(edit self, trip: Int, filed: Reply) -> Int {
  expect filed.status() == 201
  @books.reports.push(Report { id: filed.int_at("id"), trip })
  @reopen(trip)
  filed.int_at("id")
}

fn Run.file_lines(edit self, trip: Int) {
  @file(trip, List.filled_by(1 + @rng.below(2), _ => draw_line(edit @rng, trip)))
}

fn Run.file(edit self, trip: Int, new: [Line]) {
  filed = @office.ann.file(trip, new.map(line => line_json(line)))
  report = @add_report(trip, filed)
  for at, line in new {
    @books.lines.push(Line { ..copy line, id: filed.int_at("lines.{at}.id"), report })
  }
}

fn Run.file_meals(edit self, trip: Trip) {
  day = 3 + @rng.below(7)
  all_meals: List<Text> = ["breakfast", "lunch", "dinner"]
  provided = all_meals.filter(_ => @rng.below(3) == 0)
  filed = @office.ann.file_meals(trip.id, [scenes.meal_day(day, provided.map(meal => meal[..]))])
  if day < trip.terms.first or day > trip.terms.last {
    expect filed.status() == 400
  } else if @books.meals.any(each => each.day == day) {
    expect filed.status() == 409
  } else {
    report = @add_report(trip.id, filed)
    @books.meals.push(Meals { report, trip: trip.id, day, provided })
  }
}

// Some charges copy a line, and some are a colleague's, which must make no difference.
fn Run.upload(edit self, reference: Str) {
  var like = draw_line(edit @rng, 0)
  if @rng.below(2) == 0 and pick(edit @rng, @books.lines) is some(line) { like = line }
  if @has_lists and @rng.below(3) == 0 {
    like.cents = one_of(edit @rng, [-45_05, -10_00, 0, 5_00, 45_06])
  }

  @charge(reference, like, max(like.day + @rng.below(5) - 2, 1))
}

fn Run.charge(edit self, reference: Str, like: Line, day: Int) {
  rest = "{march(day)},{like.shop.charged},{money(like.cents)}\n"
  rows = ["{reference},{@office.ann.id},{rest}", "{reference} too,{@office.max.id},{rest}"]
  expect @office.upload(rows.first_items(1 + @rng.below(2))).status() == 200
  id = @office.charge_id(reference)
  @books.charges.push(Charge { id, day, shop: like.shop, cents: like.cents })
}

// Files a fare on each of a few days, over both trips, and has the card charge them all as late.
fn Run.ride_daily(edit self) {
  (delay, shop) = (@rng.below(4), one_of(edit @rng, Shop.all))
  var day = 1 + @rng.below(3)
  for number in 0..2 + @rng.below(3) {
    trip = @books.trips[@rng.below(2)].id
    fare = Line { trip, category: "ground", day, shop, cents: 45_05, is_card: @rng.below(2) == 0 }
    @file(trip, [copy fare])
    @charge("fare {number}", fare, day + delay)
    day += one_of(edit @rng, [0, 1, 1, 1, 2, 3])
  }
}

fn Run.note_charge(edit self) {
  if @books.charges.is_empty() { return }
  edit charge = @books.charges[@rng.below(@books.charges.size)]
  expect @office.fay.post("/charges/{charge.id}/explain", `{"note":"A fee"}`).status() == 200
  charge.has_note = true
}

table Decision | status: Str {
  approve      | "approved"
  reject       | "rejected"
  withdraw     | "withdrawn"
}

fn Run.decide(edit self, id: Int, decision: Decision) {
  edit report = @books.reports.first_where(each => each.id == id) else panic("it was filed")
  person = if decision is :withdraw { @office.ann } else { @office.max }
  is_allowed =
    report.status == "submitted" or (report.status == "approved" and decision is not :approve)
  expect person.post("/reports/{id}/{decision.name}").status() == if is_allowed { 200 } else { 409 }
  if not is_allowed { return }

  report.status = Text(decision.status)
  if decision is :approve { return }
  @books.void_lines += @books.lines.filter(each => each.report == id)
  @books.lines.retain(each => each.report != id)
  @books.meals.retain(each => each.report != id)
}

fn Run.choose(edit self, at: Int, charge: Charge, is_finance: Bool) {
  line = @books.lines[at]
  is_refused = charge.cents != line.cents
    or (not is_finance and not @books.candidates(line).has(charge.id))
    or (@books.is_taken(charge.id) and not line.was_given(charge.id))
    or not line.listed.is_empty()

  status = if line.is_finances_choice and not is_finance {
    403
  } else if is_refused {
    409
  } else {
    200
  }

  person = if is_finance { @office.fay } else { @office.ann }
  expect person.choose(line.id, charge.id).status() == status
  if status != 200 { return }
  @books.lines[at].chosen = charge.id
  @books.lines[at].is_finances_choice = is_finance
}

// This reopens the trip even if the line is then paired again.
fn Run.unpair(edit self, at: Int) {
  @books.lines[at].chosen = none
  @books.lines[at].is_finances_choice = false
  @reopen(@books.lines[at].trip)
}

fn Run.undo_choice(edit self, at: Int, is_finance: Bool) {
  line = @books.lines[at]
  status = if line.is_finances_choice and not is_finance {
    403
  } else if line.listed.is_empty() {
    200
  } else {
    409
  }

  person = if is_finance { @office.fay } else { @office.ann }
  expect person.client.delete("/lines/{line.id}/choice").status() == status
  if status == 200 and line.chosen is not none { @unpair(at) }
}

fn Run.rule_out(edit self, at: Int, charge: Charge) {
  line = @books.lines[at]
  fits = charge.cents == line.cents or (@books.candidates(line) + line.ruled_out).has(charge.id)
  status = if fits and line.listed.is_empty() { 200 } else { 409 }
  expect @office.fay.rule_out(line.id, charge.id).status() == status
  if status != 200 { return }
  if @books.charge_of(line) == some(charge.id) { @unpair(at) }
  @books.lines[at].ruled_out.push(charge.id)
}

fn Run.act_on_a_line(edit self) {
  charge = pick(edit @rng, @books.charges) else return
  if @books.lines.is_empty() { return }
  (at, is_finance) = (@rng.below(@books.lines.size), @rng.below(3) == 0)
  match @rng.below(5) {
    0 => @undo_choice(@books.lines.find_where(line => line.chosen is not none) else at, is_finance)
    1 => @rule_out(at, charge)
    else => @choose(at, charge, is_finance)
  }
}

fn Run.draw_list(edit self) -> List<Int> {
  var ids = @books.charges.map(charge => charge.id)
  @rng.shuffle(edit ids)
  ids.truncate(one_of(edit @rng, [0, 1, 1, 1, 2, 2, 3]))
  ids
}

fn Run.list_for_a_line(edit self) {
  if @books.lines.is_empty() { return }
  (at, ids) = (@rng.below(@books.lines.size), @draw_list())
  line = @books.lines[at]
  fits = @books.total(ids) >= 0 and ids.all(id => line.was_given(id) or not @books.is_taken(id))
  expect @office.fay.list(line.id, ids).status() == if fits { 200 } else { 409 }
  if not fits or ids.sorted() == line.listed { return }
  @books.lines[at].listed = ids.sorted()
  @unpair(at)
}

fn Run.list_private(edit self, at: Int) {
  (trip, ids) = (copy @books.trips[at], @draw_list())
  fits = @books.total(ids) >= 0 and ids.all(id => trip.private.has(id) or not @books.is_taken(id))
  expect @office.fay.list_private(trip.id, ids).status() == if fits { 200 } else { 409 }
  if not fits or ids.sorted() == trip.private { return }
  @books.trips[at].private = ids.sorted()
  @reopen(trip.id)
}

fn Run.advance(edit self, at: Int) {
  cents = one_of(edit @rng, [10_01, 400_00])
  edit trip = @books.trips[at]
  fits = trip.advanced + cents <= trip.terms.budget()
  expect @office.fay.advance(trip.id, money(cents)).status() == if fits { 201 } else { 409 }
  if not fits { return }
  trip.advanced += cents
  trip.paid += cents
  @reopen(@books.trips[at].id)
}

fn Run.amend(edit self, at: Int) {
  trip = @books.trips[at]
  terms = if @rng.below(4) == 0 { trip.terms } else { draw_terms(edit @rng) }
  fits = @books.meals.all(each => each.trip != trip.id or terms.first <= each.day <= terms.last)
  amended = @office.max.post("/trips/{trip.id}/approve", "\{\"terms\":{terms_json(terms)}}")
  expect amended.status() == if fits { 200 } else { 409 }
  if not fits or terms == trip.terms { return }
  @books.trips[at].terms = terms
  @reopen(trip.id)
}

fn Run.settle(edit self, at: Int) {
  trip = @books.trips[at]
  is_ready = trip.status != "settled"
    and @books.open_lines(trip).is_empty()
    and not @books.waits_for_approval(trip)

  balance = @books.balance(trip)
  expect @office.fay.settle(trip.id, money(balance)).status() == if is_ready { 201 } else { 409 }
  if not is_ready { return }
  @books.trips[at].paid += balance
  @books.trips[at].status = "settled"
  for edit report in @books.reports {
    if report.trip == trip.id and report.status == "approved" { report.status = "settled" }
  }
}

// Has finance rule out a line's pair, and then files that line again.
fn Run.file_again(edit self) {
  if @books.lines.is_empty() { return }
  at = @rng.below(@books.lines.size)
  line = copy @books.lines[at]
  pair = @books.charge_of(line)
  if @books.charges.filter(charge => pair == some(charge.id)).first() is some(charge) {
    @watching(run => run.rule_out(at, charge))
  }

  @watching(run => run.decide(line.report, one_of<Decision>(edit run.rng, [:reject, :withdraw])))
  (is_card, trip) = (@rng.below(4) == 0, @books.trips[@rng.below(2)].id)
  @watching(run => run.file(trip, [
    Line {
      trip,
      category: line.category,
      day: line.day,
      shop: line.shop,
      cents: line.cents,
      is_card,
      bill: line.bill,
    },
  ]))
}

// Does what people would to get the trip settled, which random steps alone would seldom manage.
fn Run.close_out(edit self, at: Int) {
  trip = @books.trips[at]
  for line in @books.open_lines(trip) {
    @watching(run => {
      place = run.books.lines.find_where(each => each.id == line.id) else return
      candidates = run.books.candidates(run.books.lines[place])
      charge = run.books.charges.first_where(each => candidates.has(each.id))
        else return run.decide(line.report, :withdraw)

      if line.is_card {
        run.choose(place, copy charge, false)
      } else {
        run.rule_out(place, copy charge)
      }
    })
  }

  for report in @books.reports.filter(each => each.trip == trip.id and each.status == "submitted") {
    @decide(report.id, :approve)
  }

  @settle(at)
}

// Takes a step, and reopens the trip of each line whose status it changes.
fn Run.watching(edit self, step: fn(edit Run)) {
  before = Map.of(@books.lines, line => (line.id, @books.status(line)))
  step(edit self)
  for line in copy @books.lines {
    if before.get(line.id) is some(status) and status != @books.status(line) { @reopen(line.trip) }
  }
}

fn Run.take_step(edit self, number: Int) {
  at = @rng.below(2)
  trip = @books.trips[at]
  kind = @rng.below(if @has_lists { 31 } else { 24 })
  if 21 <= kind <= 23 { return @close_out(at) }
  if kind <= 3 and @rng.below(3) == 0 { return @file_again() }
  @watching(run => match kind {
    0..=3 => run.file_lines(trip.id)
    4..=7 | 24 | 25 => run.upload("r{number}")
    8..=12 => run.act_on_a_line()
    13 | 14 => run.file_meals(trip)
    15 | 16 => if pick(edit run.rng, run.books.reports) is some(report) {
      run.decide(report.id, one_of(edit run.rng, Decision.all))
    }
    17 => run.note_charge()
    18 => run.advance(at)
    19 => run.amend(at)
    20 => run.settle(at)
    26 => run.list_private(at)
    else => run.list_for_a_line()
  })
}

// ## Comparing

fn cents_at(reply: Reply, path: Str) -> Int {
  reply.text_at(path).replace(".", "").to_int() else panic("it's an amount")
}

fn sum_at(reply: Reply, list: Str, field: Str) -> Int {
  List.filled_by(reply.int_at("{list}.size"), at => cents_at(reply, "{list}.{at}.{field}")).sum()
}

// What has left the company for a settled trip, by card or in cash, is exactly what it bears.
fn Run.check_money_spent(self, trip: Trip, shown: Reply) {
  lines = @books.lines_of(trip)
  paired = lines.filter_map(line => @books.charge_of(line))
  charged = @books.total(paired + lines.flat_map(line => copy line.listed) + trip.private)
  expect charged + sum_at(shown, "payments", "amount")
    == sum_at(shown, "categories", "company_share") + cents_at(shown, "meal_allowance")
}

fn Run.check_trip(self, trip: Trip) {
  shown = @office.settlement(trip.id)
  expect shown.text_at("status") == trip.status
  expect shown.text_at("balance") == money(@books.balance(trip))
  expect (shown.int_at("open_items.reports_to_approve.size") > 0) == @books.waits_for_approval(trip)
  if trip.status == "settled" {
    expect @books.balance(trip) == 0 and @books.open_lines(trip).is_empty()
    @check_money_spent(trip, shown)
  }

  expect shown.json_at("private_charge_ids") == json.encode(trip.private)
  lines = @books.lines_of(trip)
  expect shown.int_at("lines.size") == lines.size
  for at, line in lines {
    expect shown.text_at("lines.{at}.allowed") == money(@books.allowed(trip, line))
    expect shown.text_at("lines.{at}.cost") == money(@books.cost(line))
  }
}

fn Run.check_report(self, report: Report) {
  lines = @books.lines.filter(line => line.report == report.id)
  if lines.is_empty() { return }
  shown = @office.ann.get("/reports/{report.id}")
  expect shown.text_at("status") == report.status
  for at, line in lines {
    expect shown.text_at("lines.{at}.status") == @books.status(line)
    expect shown.json_at("lines.{at}.charge_ids") == json.encode(line.listed)
    if @books.charge_of(line) is some(charge) {
      expect shown.int_at("lines.{at}.charge_id") == charge
    }

    expect ids_in(@office.ann.get("/lines/{line.id}/candidates")) == @books.candidates(line)
  }
}

fn Run.check(self) {
  for trip in @books.trips { @check_trip(trip) }
  for report in @books.reports { @check_report(report) }
  expect ids_in(@office.ann.get("/charges/unexplained")) == @books.unexplained()
}

fn new_run(office: Office, seed: Int, has_lists: Bool) -> Run {
  var rng = random.new(u64(seed))
  trips = List.filled_by(2, _ => {
    terms = draw_terms(edit rng)
    Trip { id: office.trip(terms_json(terms)), terms }
  })

  Run { office: copy office, books: Books { trips }, rng, has_lists }
}

// Lists take charges out of matching, so half of the runs do without them.
test "the service agrees with the model after every step" {
  set_time_limit(5m)
  (has_lists, seed) = (each(false, true), each(0..12))
  with_office(office => {
    var run = new_run(office, seed, has_lists)
    for number in 0..50 {
      run.take_step(number)
      run.check()
    }
  })
}

// Random steps alone would seldom make a run of fares that has a delay.
test "it also does when the steps start from daily fares" {
  set_time_limit(5m)
  seed = each(100..112)
  with_office(office => {
    var run = new_run(office, seed, has_lists: seed % 2 == 0)
    run.ride_daily()
    run.check()
    for number in 0..20 {
      run.take_step(number)
      run.check()
    }
  })
}
