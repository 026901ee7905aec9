// Keeps the stored pairs of lines and charges up to date. The only way to write a line, a charge, a
// list or a ruling is through `change`, which pairs them again in the same transaction.
import error
import sql { Row }
import server/db { Tx }
import ./access { Charges, Finance, Lines, ListedCharges, Rulings, User }
import ./candidates
import ./lines { PaidWith }
import ./matching { Decision, Place, Status }
import ./merchants { Name }
import ./terms { Category, Day, Money }
import ./trips

// Only lines and charges of the same employee and amount can affect each other, unless a list joins
// them. So a line with a list is also in the groups of its charges, and they're in its group.
pub data Group is Row { employee_id: Int, amount: Money }

data Pairing is Row { id: Int, status: Status?, charge_id: Int? }

// A line as one of its groups sees it. A line with a list is loaded for its own amount, and again
// for each other amount among its charges. So `group.amount` says which group this copy is in, and
// `own_amount` is what the line claims, which is the one that matching compares.
data StoredLine is Row {
  pairing: Pairing,
  trip_id: Int,
  report_id: Int,
  group: Group,
  own_amount: Money,
  category: Category,
  day: Day,
  first_day: Day,
  last_day: Day,
  merchant: Text,
  paid_with: PaidWith,
  chosen_by: Int?,
  former_charge_id: Int?,
  ruled_out: List<Int>,
  listed: List<Int>,  // the charges of its list that are in this group
}

// A charge as one of its groups sees it. One that's listed for a line of another amount is loaded
// for that line's group too, where `group.amount` is the line's and `own_amount` is the charge's.
data StoredCharge is Row {
  id: Int,
  group: Group,
  own_amount: Money,
  day: Day,
  merchant: Text,
  is_private: Bool,
}

fn StoredLine.decision(self) -> Decision? {
  if not @listed.is_empty() { return :finances_list }
  chooser = try @chosen_by
  if chooser == @group.employee_id { :travelers_choice } else { :finances_choice }
}

fn StoredLine.to_match(self) -> matching.Line {
  matching.Line {
    category: @category,
    amount: @own_amount,
    day: @day.day_number(),
    first_day: @first_day.day_number(),
    last_day: @last_day.day_number(),
    merchant: Name(@merchant),
    is_claimed_as_card: @paid_with is :company_card,
    decision: @decision(),
    ruled_out: @ruled_out,
  }
}

fn StoredLine.chosen_charge(self) -> Int? {
  if @chosen_by is none { none } else { @pairing.charge_id }
}

// The void lines that finance had chosen or listed a charge for, and those it had ruled it out for.
data Past { paid_for: List<matching.Line> = [], ruled_out_for: List<matching.Line> = [] }

// A `matching.Charge` takes far more memory, so those are only made for one group at a time.
data LoadedCharge { stored: StoredCharge, past: Past }

fn LoadedCharge.to_match(self, place: Place) -> matching.Charge {
  matching.Charge {
    id: @stored.id,
    amount: @stored.own_amount,
    day: @stored.day.day_number(),
    merchant: Name(@stored.merchant),
    place,
    once_paid_for: @past.paid_for,
    once_ruled_out_for: @past.ruled_out_for,
  }
}

type InGroups {}

fn in_groups(groups: [Group]) -> sql.Fragment<InGroups> {
  (employees, amounts) = (groups.map(each => each.employee_id), groups.map(each => each.amount))
  "(employee_id, amount) in (select * from unnest({employees}::bigint[], {amounts}::numeric[]))"
}

fn lines_in(edit tx: Tx, groups: [Group], which: sql.Fragment<StoredLine>) -> List<StoredLine> {
  tx.all<StoredLine>("""
    select id, status, charge_id, trip_id, report_id, employee_id, group_amount as amount,
      amount as own_amount, category, day, first_day, last_day, merchant, paid_with, chosen_by,
      former_charge_id, listed, ruled_out
    from (
      select line.*, amount as group_amount,
        array(select charge_id from {access.all_listed_charges()} where line_id = line.id) as listed
      from {access.all_lines()} where {in_groups(groups)}
      union all
      select line.*, part.amount, part.listed from {access.all_lines()} join (
        select line_id, amount, array_agg(charge_id) as listed from {access.all_listed_charges()}
        where {in_groups(groups)} group by line_id, amount
      ) as part on part.line_id = line.id and part.amount <> line.amount
    ) as line cross join lateral (
      select array(select charge_id from {access.all_rulings()} where line_id = line.id) as ruled_out
    ) as rulings where {which}
    """)
}

fn live_lines(edit tx: Tx, groups: [Group]) -> List<StoredLine> {
  lines_in(edit tx, groups, "is_live")
}

// Returns each charge's past, by its group and id.
fn pasts_in(edit tx: Tx, groups: [Group]) -> Map<(Group, Int), Past> {
  had_decisions: sql.Fragment<StoredLine> = """
    not is_live
    and (former_charge_id is not null or cardinality(listed) > 0 or cardinality(ruled_out) > 0)
    """

  var pasts = Map<(Group, Int), Past>()
  for stored in lines_in(edit tx, groups, had_decisions) {
    line = stored.to_match()
    ids: List<Int> = if stored.former_charge_id is some(id) { [id] } else { stored.listed }
    for id in ids {
      pasts.get_or_insert((stored.group, id), Past {}).paid_for.push(line)
    }

    for id in stored.ruled_out {
      pasts.get_or_insert((stored.group, id), Past {}).ruled_out_for.push(line)
    }
  }

  pasts
}

// A group with no charges is left out.
fn charges_in(edit tx: Tx, groups: [Group]) -> Map<Group, List<LoadedCharge>> {
  var pasts = pasts_in(edit tx, groups)
  stored = tx.all<StoredCharge>("""
    select *, exists (
      select 1 from {access.all_listed_charges()}
      where charge_id = member.id and line_id is null and not is_void) as is_private
    from (
      select id, employee_id, amount, amount as own_amount, day, merchant
      from {access.all_charges()} where {in_groups(groups)}
      union all
      select distinct charge.id, charge.employee_id, line.amount, charge.amount, day, merchant
      from (select id, amount from {access.all_lines()} where {in_groups(groups)}) as line
      join {access.all_listed_charges()} on line_id = line.id and listed_charge.amount <> line.amount
      join {access.all_charges()} on charge.id = charge_id
    ) as member
    """)

  var by_group = Map<Group, List<LoadedCharge>>()
  for charge in take stored {
    past = pasts.swap_remove((charge.group, charge.id)) else Past {}
    by_group.get_or_insert(charge.group, []).push(LoadedCharge { stored: charge, past })
  }

  by_group
}

// The rows that one call of `change` may write. Any other group's are out of its reach, so none can
// be changed and then left as it was paired before.
pub type Scope { groups: [Group] }

pub fn Scope.lines(self, user: User) -> sql.Writable<Lines, sql.Everyone> {
  access.lines_to_change(user).restrict_to("{in_groups(@groups)}")
}

pub fn Scope.charges(self, finance: Finance) -> sql.Writable<Charges, sql.Everyone> {
  access.charges_to_add(finance).restrict_to("{in_groups(@groups)}")
}

pub fn Scope.rulings(self, finance: Finance) -> sql.Writable<Rulings, sql.Everyone> {
  access.rulings_to_add(finance).restrict_to("""
    exists (
      select 1 from {access.all_lines()} where line.id = ruled_out.line_id and {in_groups(@groups)})
    """)
}

// Both the charge and any line that it's listed for have to be in the groups.
pub fn Scope.listed_charges(self, user: User) -> sql.Writable<ListedCharges, sql.Everyone> {
  access.listed_charges_to_change(user).restrict_to("""
    {in_groups(@groups)} and (line_id is null
      or line_id in (select line.id from {access.all_lines()} where {in_groups(@groups)}))
    """)
}

pub fn change(edit tx: Tx, groups: [Group], write: fn(edit Tx, Scope) fails error.Error) {
  claim if succeeds { refresh(groups: groups) returned _ }

  write(edit tx, Scope { groups })
  refresh(edit tx, groups)
}

// Pairs these groups again from the start, so that a late charge can undo an automatic pair.
fn refresh(edit tx: Tx, groups: [Group]) {
  // For many groups, Postgres would take longer to compile these queries than to run them.
  tx.execute("set local jit = off")

  lines_by_group = live_lines(edit tx, groups).group_by(line => line.group)
  charges_by_group = charges_in(edit tx, lines_by_group.keys())
  var changes = List<Change>()
  for group, stored in lines_by_group {
    changes += changes_in(stored, charges_by_group.get(group) else [])
  }

  save(edit tx, changes.map(each => each.after))
  new_statuses = changes.filter(each => each.after.status != each.before.status)
  trips.reopen(edit tx, access.all_trips(), Set.of(new_statuses.map(each => each.trip_id)).keys())
}

// Puts each charge in its place. `charge_of` says which pairs count, and every list does.
fn placed(
  charges: [LoadedCharge],
  stored: [StoredLine],
  charge_of: fn(StoredLine) -> Int?,
) -> List<matching.Charge> {
  var places = Map<Int, Place>()
  for at, line in stored {
    if charge_of(line) is some(id) { places[id] = :on_line(at) }
    for id in line.listed { places[id] = :on_line(at) }
  }

  charges.map(charge => {
    if charge.stored.is_private { return charge.to_match(:private) }
    charge.to_match(places.get(charge.stored.id) else :free)
  })
}

// The automatic pairs are worked out afresh, so only people's decisions are passed on.
fn pair(stored: [StoredLine], charges: [LoadedCharge]) -> List<matching.Outcome> {
  charged = placed(charges, stored, line => line.chosen_charge())
  matching.pair(stored.map(line => line.to_match()), charged)
}

data Change { trip_id: Int, before: Pairing, after: Pairing }

fn changes_in(stored: [StoredLine], charges: [LoadedCharge]) -> List<Change> {
  var changes = List<Change>()
  for at, outcome in pair(stored, charges) {
    before = stored[at].pairing
    charge_id =
      stored[at].chosen_charge() else outcome.charge.map(position => charges[position].stored.id)
    after = Pairing { ..before, status: outcome.status, charge_id }
    if after != before {
      changes.push(Change { trip_id: stored[at].trip_id, before, after })
    }
  }

  changes
}

// Each statement has to set up all of the table's rules, so one for each line would be slow.
fn save(edit tx: Tx, pairings: [Pairing]) {
  for status, alike in pairings.sorted_by(each => each.id).group_by(each => each.status) {
    for batch in alike.chunks(10_000) {
      (ids, charge_ids) = (batch.map(each => each.id), batch.map(each => each.charge_id))

      // `width_bucket` finds an id's position by a binary search.
      tx.execute("""
        update {access.all_lines()} set
          status = {status}, charge_id = ({charge_ids}::bigint[])[width_bucket(id, {ids}::bigint[])]
        where id = any({ids})
        """)
    }
  }
}

// A line can release another by taking the charge that held it. Returns those of the `undecided`
// reports that have a line in a group where, without them, this trip would be reimbursed less.
pub fn reports_relied_on(edit tx: Tx, trip_id: Int, undecided: [Int]) -> Set<Int> {
  theirs = access.all_lines().where("report_id = any({undecided})")
  groups = tx.all<Group>("""
    select employee_id, amount from {access.all_lines()}
    where trip_id = {trip_id} and status = 'out_of_pocket'
    intersect (
      select employee_id, amount from {theirs}
      union select employee_id, amount from {access.all_listed_charges()}
      where line_id in (select line.id from {theirs}))
    """)

  charges_by_group = charges_in(edit tx, groups)
  lines_by_group = live_lines(edit tx, charges_by_group.keys()).group_by(line => line.group)
  var relied_on = Set<Int>()
  for group, stored in lines_by_group {
    rest = stored.filter(line => not undecided.has(line.report_id))
    for at, outcome in pair(rest, charges_by_group.get(group) else []) {
      is_reimbursed = rest[at].trip_id == trip_id and rest[at].pairing.status == :out_of_pocket
      if is_reimbursed and outcome.status != :out_of_pocket {
        relied_on.extend(stored.map(line => line.report_id).filter(id => undecided.has(id)))
        break
      }
    }
  }

  relied_on
}

pub fn is_ruled_out(edit tx: Tx, line_id: Int, charge_id: Int) -> Bool {
  tx.one<Int>("""
    select 1 from {access.all_rulings()} where line_id = {line_id} and charge_id = {charge_id}
    """)
    is not none
}

// Returns the ids of the charges that could be for a live line: those that are near it, whatever
// their merchants, and those that hold it.
pub fn candidates(edit tx: Tx, line_id: Int, group: Group) -> List<Int> {
  in_group = live_lines(edit tx, [group])
  line = error.found(in_group.find_where(each => each.pairing.id == line_id))
  loaded = charges_in(edit tx, [group]).swap_remove(group) else []
  charges = placed(loaded, in_group, each => each.pairing.charge_id)
  candidates.of(in_group.map(each => each.to_match()), charges, line).map(at => charges[at].id)
}
