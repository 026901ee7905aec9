// Finds one employee's runs of fares, and how late the card charged each. A run is two or more
// lines of one amount and merchant, each at most three days after the one before.
import ./automatic
import ./matching { Charge, Line, max_days_apart }
import ./terms { Money }

// How many days late the card dates the charges of a run of fares.
pub type Delay = Int where 0 <= it <= max_days_apart

data Fare { amount: Money, merchant: Text }

fn fare_of(line: Line) -> Fare { Fare { amount: line.amount, merchant: line.merchant.joined } }

// What a run needs of the line at this position.
data Ride { at: Size, day: Int, ruled_out: List<Int> }

// Returns the delay of each line's run, or none if it's in no run or its run has no delay.
pub fn delays(lines: [Line], charges: [Charge]) -> List<Delay?> {
  claim result.size == lines.size

  charged = free_charges(charges)
  var found = List<Delay?>.filled(lines.size, none)
  for fare, rides in rides_by_fare(lines, charges) {
    ids_by_day = charged.get(fare) else continue
    for run in runs_of(rides) {
      delay = smallest_delay(run, ids_by_day)
      for ride in run { found[ride.at] = delay }
    }
  }

  found
}

// Returns the ids of the free charges, by their fare and day.
fn free_charges(charges: [Charge]) -> Map<Fare, Map<Int, List<Int>>> {
  var ids = Map<Fare, Map<Int, List<Int>>>()
  for charge in charges {
    if not charge.is_free() { continue }
    fare = Fare { amount: charge.amount, merchant: charge.merchant.joined }
    ids.get_or_insert(fare, Map()).get_or_insert(charge.day, []).push(charge.id)
  }

  ids
}

fn rides_by_fare(lines: [Line], charges: [Charge]) -> Map<Fare, List<Ride>> {
  once_ruled_out = charges.filter(charge => not charge.once_ruled_out_for.is_empty())
  var rides = Map<Fare, List<Ride>>()
  for at, line in lines {
    if line.category is :lodging or line.is_decided() { continue }
    barred = once_ruled_out.filter_map(charge => if automatic.is_barred(line, charge) {
      some(charge.id)
    } else {
      none
    })

    // Only lodging has more than one day.
    ride = Ride { at, day: line.first_day, ruled_out: line.ruled_out + barred }
    rides.get_or_insert(fare_of(line), []).push(ride)
  }

  rides
}

fn runs_of(rides: [Ride]) -> List<List<Ride>> {
  var runs = List<List<Ride>>(), last_day: Int? = none
  for ride in rides.sorted_by(each => each.day) {
    if last_day is some(day) and ride.day - day <= max_days_apart {
      runs[runs.size - 1].push(ride)
    } else {
      runs.push([ride])
    }

    last_day = ride.day
  }

  runs.filter(run => run.size >= 2)
}

fn smallest_delay(run: [Ride], ids_by_day: Map<Int, List<Int>>) -> Delay? {
  days = run.group_by(ride => ride.day)
  for delay in 0..=max_days_apart {
    is_covered = days.all((day, rides) => {
      ids_by_day.get(day + delay) is some(ids) and can_each_have_one(rides, ids)
    })

    if is_covered { return delay }
  }

  none
}

// Whether each ride can have a charge of its own, among those with these ids. The graph library
// would need an edge for each ride and charge, and one day can have 50 million of those.
fn can_each_have_one(rides: [Ride], ids: [Int]) -> Bool {
  if ids.size < rides.size { return false }

  // A ride with no rulings can have any charge that the others leave.
  var sharing = Sharing { takers: List<Size?>.filled(ids.size, none) }
  for at, ride in rides {
    if ride.ruled_out.is_empty() { continue }
    sharing.is_asked = List.filled(ids.size, false)
    if not sharing.give_one(at, rides, ids) { return false }
  }

  true
}

data Sharing {
  takers: List<Size?>,        // the position of the ride that has each charge so far
  is_asked: List<Bool> = [],  // whether this search has tried to move each charge's taker
}

spec fn Sharing.unasked(self) -> Int { @is_asked.count(each => not each) }

// Gives the ride a charge that's left, or else one whose taker can be given another.
fn Sharing.give_one(edit self, ride: Size, rides: [Ride], ids: [Int]) -> Bool {
  claim terminates
  claim @unasked() <= (old self).unasked()
  decreases @unasked()

  ruled_out = rides[ride].ruled_out
  for at, id in ids {
    if @takers[at] is none and not ruled_out.has(id) {
      @takers[at] = ride
      return true
    }
  }

  for at, id in ids {
    invariant @unasked() <= (old self).unasked()

    taker = @takers[at] else continue
    if ruled_out.has(id) or @is_asked[at] { continue }
    @is_asked[at] = true

    // allow(deep-input): each level has another line with a ruling, of at most 5,000 of one amount
    if @give_one(taker, rides, ids) {
      @takers[at] = ride
      return true
    }
  }

  false
}
