// Works out who owes whom for one trip.
import format
import json { Json }
import ./hotel { Nights }
import ./matching { Status }
import ./meals { MealDay }
import ./terms { Amount, Category, Money, Price, Terms }

pub data Line {
  id: Int,
  category: Category,
  amount: Price,
  cost: Amount,  // what was really paid, with any tip and less any refund
  bill: List<hotel.Item>,
  is_claimed_as_card: Bool,
  status: Status,
}

pub type Payer = card | employee | undecided
pub Payer is Json

// A charge overrules what the employee said, but the lack of one doesn't.
table payer(status: Status, is_claimed_as_card: Bool) -> Payer {
  :paired or :awaiting_charge | _     => :card
  _                           | true  => :card
  :needs_choice               | false => :undecided
  :out_of_pocket              | false => :employee
}

// A line's allowed and personal parts, before its category's limit.
pub data Split is Json {
  line_id: Int,
  category: Category,
  payer: Payer,
  amount: Money,
  cost: Money,
  allowed: Money,
  personal: Money,
} where 0 <= allowed <= amount, allowed <= cost, personal == cost - allowed

spec fn bill_of(line: Line) -> [hotel.Item] {
  if line.category is :lodging and line.cost > 0 { line.bill[..] } else { [] }
}

// `earlier` has the items of the trip's earlier bills.
spec fn allowed_cents(terms: Terms, earlier: [hotel.Item], line: Line) -> Int {
  if line.cost == 0 or line.category is :meals | :personal { return 0 }
  if line.category is not :lodging { return min(line.amount.units, line.cost.units) }
  min(hotel.allowed_cents(terms, earlier, line.bill), line.cost.units)
}

spec fn billed_by(lines: [Line]) -> [hotel.Item] { lines.flat_map(line => bill_of(line)) }

fn split(line: Line, edit nights: Nights) -> Split {
  claim result.line_id == line.id
    and result.category == line.category
    and result.amount == line.amount
    and result.cost == line.cost
  claim (result.payer is :employee) == is_out_of_pocket(line)
  claim (result.payer is :undecided) == is_held(line)
  claim result.allowed.units == allowed_cents(nights.terms, old nights.billed, line)
  claim nights.terms == old nights.terms and nights.billed == old nights.billed + bill_of(line)

  as_claimed: Money = match line.category {
    :lodging if line.cost == 0 => 0  // A stay that was refunded leaves its nights to another.
    :lodging => nights.allow_bill(line.bill)
    :meals | :personal => 0
    :airfare | :ground | :fees | :other => line.amount
  }

  allowed = min(as_claimed, line.cost)
  Split {
    line_id: line.id,
    category: line.category,
    payer: payer(line.status, line.is_claimed_as_card),
    amount: line.amount,
    cost: line.cost,
    allowed,
    personal: line.cost - allowed,
  }
}

pub data CategoryTotal is Json {
  category: Category,
  limit: Money,
  claimed: Money,
  company_share: Money,
  employee_share: Money,  // what's personal or over the limit
  on_hold: Money,         // what the card may or may not have paid for
  reimbursed: Money,
  owed_for_card: Money,  // the employee's share of what the card paid for
}

spec fn paid_by(splits: [Split], category: Category, who: Payer) -> Money {
  splits.sum(each => if each.category == category and each.payer == who { each.cost } else { 0 })
}

spec fn allowed_of(splits: [Split], category: Category, who: Payer) -> Money {
  splits.sum(each => if each.category == category and each.payer == who { each.allowed } else { 0 })
}

spec fn is_fair(total: CategoryTotal, splits: [Split]) -> Bool {
  by_card = paid_by(splits, total.category, :card)
  by_employee = paid_by(splits, total.category, :employee)
  allowed =
    allowed_of(splits, total.category, :card) + allowed_of(splits, total.category, :employee)

  total.company_share == min(allowed, total.limit)
    and total.on_hold == paid_by(splits, total.category, :undecided)
    and total.claimed == by_card + by_employee + total.on_hold
    and total.company_share + total.employee_share + total.on_hold == total.claimed
    // Once it's settled, the company has spent exactly its share.
    and by_card - total.owed_for_card + total.reimbursed == total.company_share
    // Card payments use the limit first.
    and by_card - total.owed_for_card == min(allowed_of(splits, total.category, :card), total.limit)
    and 0 <= total.reimbursed <= by_employee
    and 0 <= total.owed_for_card <= by_card
}

fn total_category(category: Category, limit: Money, splits: [Split]) -> CategoryTotal {
  require limit >= 0
  claim result.category == category and result.limit == limit
  claim is_fair(result, splits)

  var by_card: Money = 0, by_employee: Money = 0, on_hold: Money = 0
  var card_allowed: Money = 0, employee_allowed: Money = 0
  for each in splits {
    if each.category != category { continue }
    match each.payer {
      :card => {
        by_card += each.cost
        card_allowed += each.allowed
      }
      :employee => {
        by_employee += each.cost
        employee_allowed += each.allowed
      }
      :undecided => on_hold += each.cost
    }
  }

  // Card payments use the limit first, since that money has already left the company.
  card_share = min(card_allowed, limit)
  reimbursed = min(employee_allowed, limit - card_share)
  CategoryTotal {
    category,
    limit,
    claimed: by_card + by_employee + on_hold,
    company_share: card_share + reimbursed,
    employee_share: by_card + by_employee - card_share - reimbursed,
    on_hold,
    reimbursed,
    owed_for_card: by_card - card_share,
  }
}

pub data Allowance is Json { claimed: format.Flat<MealDay>, amount: Money }

pub type Party = company | employee | nobody
pub Party is Json

pub data Statement is Json {
  lines: List<Split>,
  categories: List<CategoryTotal>,
  meal_days: List<Allowance>,
  reimbursed: Money,
  meal_allowance: Money,
  owed_for_card: Money,
  private_total: Money,  // what the card paid for that's on no line
  already_paid: Money,  // advances and earlier settlements, less what the employee has paid back
  balance: Money,  // what the company owes the employee, so it's negative if the employee owes
  owed_by: Party,
}

spec fn is_out_of_pocket(line: Line) -> Bool {
  line.status is :out_of_pocket and not line.is_claimed_as_card
}

spec fn is_held(line: Line) -> Bool { line.status is :needs_choice and not line.is_claimed_as_card }

spec fn out_of_pocket(lines: [Line]) -> Money {
  lines.sum(line => if is_out_of_pocket(line) { line.cost } else { 0 })
}

spec fn paid_by_employee(splits: [Split]) -> Money {
  Category.all.sum(category => paid_by(splits, category, :employee))
}

spec fn on_card(lines: [Line]) -> Money {
  lines.sum(line => if is_out_of_pocket(line) or is_held(line) { 0 } else { line.cost })
}

spec fn paid_by_card(splits: [Split]) -> Money {
  Category.all.sum(category => paid_by(splits, category, :card))
}

pub fn work_out(
  terms: Terms,
  lines: [Line],
  days: [MealDay],
  private_total: Amount,
  already_paid: Money,
) -> Statement {
  // Each line counts once, and as the employee's only if no charge is in question.
  claim result.lines.size == lines.size
  claim every at in 0..lines.size {
    result.lines[at].line_id == lines[at].id
      and result.lines[at].amount == lines[at].amount
      and result.lines[at].cost == lines[at].cost
      and result.lines[at].category == lines[at].category
      and (lines[at].category is :lodging | :meals | :personal
        or result.lines[at].personal == max(lines[at].cost - lines[at].amount, 0))
      and (result.lines[at].payer is :employee) == is_out_of_pocket(lines[at])
      and (result.lines[at].payer is :undecided) == is_held(lines[at])
  }

  // A hotel bill gets what the lines before it have left of each night's limit, and no line gets
  // more than it cost.
  claim every at in 0..lines.size {
    result.lines[at].allowed.units == allowed_cents(terms, billed_by(lines[..at]), lines[at])
  }

  // Without looking at any category: nothing that the card may have paid for is paid back.
  claim result.reimbursed <= out_of_pocket(lines)
  claim result.reimbursed == result.categories.sum(total => total.reimbursed)

  claim result.categories.map(total => total.category) == Category.all
  claim every total in result.categories {
    total.limit == terms.limits.of(total.category) and is_fair(total, result.lines)
  }

  claim result.balance
    == result.categories.sum(total => total.reimbursed)
      - result.categories.sum(total => total.owed_for_card)
      + days.sum(day => meals.allowance(terms.daily_meal_allowance, day.provided))
      - private_total
      - already_paid

  // Once the balance is paid, all that has left the company, by card or in cash, is what it bears.
  claim on_card(lines) + private_total + already_paid + result.balance
    == result.categories.sum(total => total.company_share) + result.meal_allowance

  // The figures that people read are the ones in the balance.
  claim result.meal_days.size == days.size
  claim every at, day in days {
    result.meal_days[at].claimed.value == day
      and result.meal_days[at].amount == meals.allowance(terms.daily_meal_allowance, day.provided)
  }

  claim result.meal_allowance == result.meal_days.sum(day => day.amount)
    and result.owed_for_card == result.categories.sum(total => total.owed_for_card)
    and result.private_total == private_total
    and result.already_paid == already_paid

  claim (result.owed_by is :company) == (result.balance > 0)
    and (result.owed_by is :employee) == (result.balance < 0)

  var nights = Nights(terms), splits = List<Split>()
  for at, line in lines {
    invariant paid_by_employee(splits) == out_of_pocket(lines[..at])
    invariant paid_by_card(splits) == on_card(lines[..at])
    invariant nights.terms == terms and nights.billed == billed_by(lines[..at])

    splits.push(split(line, edit nights))
  }

  categories = Category.all.map(each => total_category(each, terms.limits.of(each), splits))
  meal_days = days.map(day => Allowance {
    claimed: format.Flat(copy day),
    amount: meals.allowance(terms.daily_meal_allowance, day.provided),
  })

  reimbursed = categories.sum(total => total.reimbursed)
  prove every at in 0..Category.all.size {
    categories[at].reimbursed <= paid_by(splits, Category.all[at], :employee)
  }

  prove reimbursed <= paid_by_employee(splits)
  prove paid_by_employee(splits) == out_of_pocket(lines)

  owed_for_card = categories.sum(total => total.owed_for_card)
  meal_allowance = meal_days.sum(day => day.amount)
  balance = reimbursed + meal_allowance - owed_for_card - private_total - already_paid
  Statement {
    lines: splits,
    categories,
    meal_days,
    reimbursed,
    meal_allowance,
    owed_for_card,
    private_total,
    already_paid,
    balance,
    owed_by: if balance > 0 { :company } else if balance < 0 { :employee } else { :nobody },
  }
}
