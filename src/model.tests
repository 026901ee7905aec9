// A slow, plain version of the rules in NOTES.md, for main.tests to compare the service with. It
// keeps its own books, in cents and days of March, and calls none of the service's code.

// The cab's and the bus's names begin alike, and the van's only has their first word. Any other two
// are different.
pub table Shop | written: Str     | charged: Str {
  cab          | "Yellow Cab"     | "YELLOW CAB 17"
  bus          | "Yellow Bus"     | "YELLOW BUS"
  van          | "Big Yellow Van" | "BIG YELLOW VAN"
  hotel        | "Hotel Adlon"    | "ADLON"
  odd          | "Xqz"            | "SQ *XQZ"
}

fn likeness(a: Shop, b: Shop) -> Int {
  if a == b { return 3 }
  if a is :cab | :bus and b is :cab | :bus { return 2 }
  if a is :cab | :bus | :van and b is :cab | :bus | :van { 1 } else { 0 }
}

pub data Terms { first: Int, last: Int, limits: Map<Text, Int>, nightly: Int, daily: Int }

pub data Trip {
  id: Int,
  terms: Terms,
  status: Text = "approved",
  advanced: Int = 0,
  paid: Int = 0,
  private: List<Int> = [],
}

pub data Report { id: Int, trip: Int, status: Text = "submitted" }
pub data Item { day: Int, kind: Text, cents: Int }
pub data Meals { report: Int, trip: Int, day: Int, provided: List<Text> }
pub data Charge { id: Int, day: Int, shop: Shop, cents: Int, has_note: Bool = false }

pub data Line {
  id: Int = 0,
  report: Int = 0,
  trip: Int,
  category: Text,
  day: Int,
  shop: Shop,
  cents: Int,
  is_card: Bool,
  bill: List<Item> = [],
  chosen: Int? = none,
  is_finances_choice: Bool = false,
  ruled_out: List<Int> = [],
  listed: List<Int> = [],
}

// The lines and meals of a report that's rejected or withdrawn are taken out, and its lines go to
// `void_lines`.
pub data Books {
  trips: List<Trip>,
  reports: List<Report> = [],
  lines: List<Line> = [],
  void_lines: List<Line> = [],
  meals: List<Meals> = [],
  charges: List<Charge> = [],
}

// ## Matching

// Every day from the earliest to the latest of the line and its bill.
fn Line.days(self) -> List<Int> {
  named = @bill.map(item => item.day) + [@day]
  var days = List<Int>()
  for day in 1..=31 {
    if named.any(each => each <= day) and named.any(each => each >= day) { days.push(day) }
  }

  days
}

fn Line.distance(self, day: Int) -> Int {
  @days().map(each => (each - day).abs()).min() else panic("a line has a day")
}

fn Line.is_open_to(self, charge: Charge) -> Bool {
  @cents == charge.cents and not @ruled_out.has(charge.id)
}

fn Line.is_near(self, charge: Charge) -> Bool { @is_open_to(charge) and @distance(charge.day) <= 3 }

fn Books.is_private(self, charge: Int) -> Bool { @trips.any(trip => trip.private.has(charge)) }

pub fn Line.was_given(self, charge: Int) -> Bool { @chosen == some(charge) or @listed.has(charge) }

pub fn Books.is_taken(self, charge: Int) -> Bool {
  @is_private(charge) or @lines.any(line => line.was_given(charge))
}

fn Line.is_undecided(self) -> Bool { @chosen is none and @listed.is_empty() }

fn Books.may_get(self, line: Line, charge: Charge) -> Bool {
  was_ruled_out = @void_lines.any(void => {
    (void.day, void.cents, void.shop) == (line.day, line.cents, line.shop)
      and void.ruled_out.has(charge.id)
  })

  line.is_undecided()
    and line.is_near(charge)
    and likeness(line.shop, charge.shop) >= 2
    and (line.is_card or not was_ruled_out)
}

// Returns the fares that can be reached from this line, in steps of up to three days.
fn Books.run_of(self, line: Line) -> List<Line> {
  fares = @lines.filter(each => {
    each.is_undecided()
      and each.category != "lodging"
      and (each.shop, each.cents) == (line.shop, line.cents)
  })

  var run = fares.filter(each => each.id == line.id)
  loop {
    reached = fares.filter(each => run.any(other => (each.day - other.day).abs() <= 3))
    if reached.size == run.size { return run }
    run = reached
  }
}

// Tries every way to pick a different charge from each of these lists.
fn can_share(options: [List<Int>], used: [Int]) -> Bool {
  first = options.first() else return true
  first.any(id => not used.has(id) and can_share(options[1..], used + [id]))
}

fn Books.charged_after(self, line: Line, delay: Int) -> List<Int> {
  @charges
    .filter(each => each.day == line.day + delay and each.shop == line.shop)
    .filter(each => @may_get(line, each) and not @is_taken(each.id))
    .map(each => each.id)
}

// Returns the line's charges at its run's delay. There are none if it has no run, or that has no
// delay.
pub fn Books.run_charges(self, line: Line) -> List<Int> {
  run = @run_of(line)
  if run.size < 2 { return [] }
  for delay in 0..=3 {
    if can_share(run.map(each => @charged_after(each, delay)), []) {
      return @charged_after(line, delay)
    }
  }

  []
}

// Returns every line and charge that runs leave and that could be paired, with how well they fit.
fn Books.fits(self) -> List<(Int, Int, (Int, Int))> {
  by_runs = @lines.map(line => @run_charges(line))
  var fits = List<(Int, Int, (Int, Int))>()
  for at, line in @lines {
    if not line.is_undecided() or not by_runs[at].is_empty() { continue }
    for charge in @charges.filter(each => not @is_taken(each.id) and not by_runs.has([each.id])) {
      if @may_get(line, charge) {
        alike = likeness(line.shop, charge.shop)
        fits.push((line.id, charge.id, (alike, -line.distance(charge.day))))
      }
    }
  }

  fits
}

pub fn Books.charge_of(self, line: Line) -> Int? {
  if line.chosen is not none { return line.chosen }
  by_run = @run_charges(line)
  if by_run.size == 1 { return by_run[0] }

  fits = @fits()
  for (id, charge, rank) in fits {
    rivals = fits.count(other => (other.0 == id or other.1 == charge) and other.2 >= rank)
    if id == line.id and rivals == 1 and not @lines.any(other => @run_charges(other).has(charge)) {
      return charge
    }
  }

  none
}

fn Books.line_of(self, charge: Charge) -> Line? {
  @lines
    .filter(line => {
      line.listed.has(charge.id)
        or (line.cents == charge.cents and @charge_of(line) == some(charge.id))
    })
    .first()
    .map(line => copy line)
}

fn Line.is_double_of(self, other: Line) -> Bool {
  likeness(@shop, other.shop) > 0 and other.days().any(day => @distance(day) <= 3)
}

fn Books.holds(self, charge: Charge, line: Line) -> Bool {
  is_in_twins_list = (@lines + @void_lines).any(other => {
    other.listed.has(charge.id)
      and [other.cents, charge.cents].has(line.cents)
      and line.is_double_of(other)
  })

  if is_in_twins_list and charge.cents > 0 and not line.is_card {
    return not line.ruled_out.has(charge.id)
  }

  if not line.is_open_to(charge) { return false }
  was_paid = @void_lines.any(void => {
    void.is_finances_choice and void.chosen == some(charge.id) and line.is_double_of(void)
  })

  if was_paid and not line.is_card { return true }
  is_like = likeness(line.shop, charge.shop) > 0
  if @is_private(charge.id) { return not line.is_card and line.is_near(charge) and is_like }
  is_earlier = line.days().all(day => charge.day < day)
  is_booking = ["airfare", "lodging"].has(line.category) or line.cents >= 100_00
  holds_if_free =
    line.is_near(charge) or (not line.is_card and (is_like or is_booking) and is_earlier)
  other = @line_of(charge) else return holds_if_free
  if line.is_card { return false }
  if line.is_double_of(other) or (line.is_near(charge) and is_like) { return true }

  // The traveler's choice under another name releases nothing that the charge might have held.
  other.chosen is not none
    and not other.is_finances_choice
    and likeness(other.shop, charge.shop) == 0
    and (holds_if_free or @lines.any(twin => @may_get(twin, charge) and line.is_double_of(twin)))
}

pub fn Books.status(self, line: Line) -> Text {
  if @charge_of(line) is not none or not line.listed.is_empty() { return "paired" }
  if @charges.any(charge => @holds(charge, line)) { return "needs_choice" }
  if line.is_card { "awaiting_charge" } else { "out_of_pocket" }
}

pub fn Books.candidates(self, line: Line) -> List<Int> {
  near = @charges.filter(charge => line.is_near(charge)).map(charge => charge.id)
  if not line.listed.is_empty() { return near }
  own = @charge_of(line)
  if own is some(id) and (near.has(id) or line.is_finances_choice) { return near }
  @charges
    .filter(charge => near.has(charge.id) or own == some(charge.id) or @holds(charge, line))
    .map(charge => charge.id)
}

pub fn Books.unexplained(self) -> List<Int> {
  @charges
    .filter(
      charge => not charge.has_note and not @is_private(charge.id) and @line_of(charge) is none
    )
    .map(each => each.id)
}

// ## Money

fn half_up(amount: Int, part: Int, whole: Int) -> Int { (2 * amount * part + whole) / (2 * whole) }

pub fn Terms.budget(self) -> Int { @limits.values().sum() + @daily * (@last - @first + 1) }

pub fn Books.lines_of(self, trip: Trip) -> List<Line> {
  @lines.filter(line => line.trip == trip.id)
}

fn rooms_on(lines: [Line], night: Int) -> Int {
  lines.sum(line => line.bill.sum(item => {
    if item.kind == "room" and item.day == night { item.cents } else { 0 }
  }))
}

pub fn Books.total(self, ids: [Int]) -> Int {
  @charges.filter(charge => ids.has(charge.id)).sum(charge => charge.cents)
}

pub fn Books.cost(self, line: Line) -> Int {
  if line.listed.is_empty() { line.cents } else { @total(line.listed) }
}

// Returns the part of a line that isn't personal.
pub fn Books.allowed(self, trip: Trip, line: Line) -> Int {
  min(@allowed_as_claimed(trip, line), @cost(line))
}

fn Books.allowed_as_claimed(self, trip: Trip, line: Line) -> Int {
  if line.category == "meals" or line.category == "personal" { return 0 }
  if line.category != "lodging" { return line.cents }

  terms = trip.terms
  earlier = @lines_of(trip).filter(other => other.id < line.id and @cost(other) != 0)
  var rooms = 0
  for night in terms.first..terms.last {
    rooms += min(rooms_on([copy line], night), max(terms.nightly - rooms_on(earlier, night), 0))
  }

  billed = line.bill.filter(item => item.kind == "room").sum(item => item.cents)
  taxes = line.bill.filter(item => item.kind == "room_tax")
  services = line.bill.filter(item => {
    (item.kind == "parking" or item.kind == "internet") and terms.first <= item.day <= terms.last
  })

  allowed_tax = if line.bill.any(item => item.kind == "room") {
    half_up(taxes.sum(item => item.cents), rooms, billed)
  } else {
    taxes.filter(item => terms.first <= item.day <= terms.last).sum(item => item.cents)
  }

  rooms + services.sum(item => item.cents) + allowed_tax
}

table percent_off(meal: Str) -> Int {
  "breakfast" => 20
  "lunch"     => 30
  else        => 50
}

// What the company bears, less what has already left it, by card or in cash.
pub fn Books.balance(self, trip: Trip) -> Int {
  decided = @lines_of(trip).filter(line => line.is_card or @status(line) != "needs_choice")
  var borne = 0
  for category, limit in trip.terms.limits {
    allowed = decided.filter(line => line.category == category).sum(line => @allowed(trip, line))
    borne += min(allowed, limit)
  }

  for day in @meals.filter(each => each.trip == trip.id) {
    borne += half_up(trip.terms.daily, 100 - day.provided.sum(meal => percent_off(meal)), 100)
  }

  by_card = decided.filter(line => @status(line) != "out_of_pocket").sum(line => @cost(line))
  borne - by_card - @total(trip.private) - trip.paid
}

pub fn Books.open_lines(self, trip: Trip) -> List<Line> {
  @lines_of(trip).filter(line => ["needs_choice", "awaiting_charge"].has(@status(line)))
}

// Whether the trip has a report to approve, or a line that's only reimbursed thanks to one.
pub fn Books.waits_for_approval(self, trip: Trip) -> Bool {
  if trip.status == "settled" { return false }
  undecided = @reports.filter(report => report.status == "submitted")
  if undecided.any(report => report.trip == trip.id) { return true }

  var approved = copy self
  approved.lines.retain(line => not undecided.any(report => report.id == line.report))
  @lines_of(trip).any(line => {
    @status(line) == "out_of_pocket" and approved.status(line) != "out_of_pocket"
  })
}
